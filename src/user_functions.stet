// Follows a call of a function that the program defines, as if its arguments, body and results were
// assigned in its place.
part of checker

// The program, or a function, while it waits for the call on `line`.
data Caller { line: Int, values: Map<Text, Value> }

// Returns the function's results, of which the caller takes `wanted`.
fn Checker.follow_call(
  edit self,
  function: Definition,
  arguments: [Argument],
  span: Span,
  wanted: Int,
) -> List<Array> {
  if function.results.size != wanted {
    given = function.results.size.with_noun("result", "results")
    fail mistake(span, "`{function.name.text}` gives {given}, but this takes {wanted}")
  }

  names = function.parameters.map(parameter => parameter.name.text[..])
  call = bind(function.name.text, names, names.size, arguments, span)
  values = function.parameters.map(parameter => @argument(parameter, call.get(parameter.name.text)))

  @callers.push(Caller { line: @lines.line_at(span.start), values: replace(edit @values, Map()) })
  @check_arguments(@pass(function.parameters, values, call))

  // The results' shapes need the arguments, even those that the body is about to assign over.
  originals = Map.of(function.reassigned, name => (copy name, copy @values[name]))
  for statement in function.body { @follow(statement) }
  results = function.results.map(returned => @give(returned, function.return_span, originals))
  @values = (@callers.pop() else panic("this call pushed one")).values
  results
}

fn Checker.argument(edit self, parameter: Parameter, expr: Expr) -> Value {
  if parameter.is_size { @size_value(expr) } else { :array(@operand(expr)) }
}

// An argument whose parameter declares a shape. The site is the parameter's row.
data Passed { shape: Shape, declared: Declared, site: Site }

// Gives the parameters their values and their rows, and returns the arguments that need a check.
fn Checker.pass(edit self, parameters: [Parameter], values: [Value], call: Call) -> List<Passed> {
  var passed = List<Passed>()
  for at, parameter in parameters {
    name = parameter.name
    :array(array) = values[at] else {
      @declare(name, values[at])
      continue
    }

    site = @store(name, array, call.get(name.text).span)
    if parameter.declared is some(declared) {
      passed.push(Passed { shape: array.shape, declared, site })
    }
  }

  passed
}

fn Checker.check_arguments(edit self, passed: [Passed]) {
  for argument in passed { @check_rank(argument, passed) }
  for argument in passed { @take_own_sizes(argument) }
  for argument in passed {
    @check_declared(argument.shape, argument.declared, argument.site)
  }
}

// Returns the names that are a whole axis, each with its place from the end, where the last is 1.
fn named_axes(declared: Declared) -> List<(Int, Text)> {
  var named = List<(Int, Text)>()
  :list(items) = declared.shape.form else return named
  for at, item in items {
    if item.form is :name(name) { named.push((items.size - at, name)) }
  }

  named
}

// Returns none for a shape that has to be worked out, or that's an own size's, since those have no
// values yet.
fn Checker.declared_rank(edit self, declared: Expr, passed: [Passed]) -> Int? {
  if declared.form is :list(items) { return items.size }
  :attribute(array, "shape") = declared.form else return none
  :name(name) = array.form else return none
  is_own_size = not @values.has(name)
    and passed.any(argument => named_axes(argument.declared).any(((_, axis)) => axis == name))
  if is_own_size { none } else { @evaluate(array).shape.size }
}

fn Checker.check_rank(edit self, argument: Passed, passed: [Passed]) {
  rank = @declared_rank(argument.declared.shape, passed) else return
  if shapes.has_rank(argument.shape, rank, argument.declared.is_open) { return }
  @findings.site = argument.site
  fail shapes.not_as_declared(argument.shape, @quote(argument.declared.shape.span))
}

// A name that has a value already is a parameter, or was an earlier axis.
fn Checker.take_own_sizes(edit self, argument: Passed) {
  for (back, name) in named_axes(argument.declared) {
    if not @values.has(name) {
      @values[name] = :size(argument.shape[argument.shape.size - back], is_numeric: false)
    }
  }
}

// Works out a result, lists it and checks its shape. `originals` has the arguments of the
// parameters that the body assigned again.
fn Checker.give(
  edit self,
  returned: Returned,
  return_span: Span,
  originals: Map<Text, Value>,
) -> Array {
  array = @evaluate(returned.value)
  row = @add_row(return_span, "return", returned.value.span, array)
  if returned.declared is some(declared) {
    // In this shape a parameter's name means its argument, but in the next result it doesn't.
    var latest = Map<Text, Value>()
    for name, original in originals { latest[name] = replace(edit @values[name], original) }
    @check_declared(array.shape, declared, row)
    for name, value in take latest { @values[name] = value }
  }

  array.stored()
}
