// The grammar of a function, from its `def` to its `return`.
part of syntax

// A parameter's or a result's shape. If it starts with `...` it `is_open`, and `shape` lists the
// rest.
pub data Declared { shape: Expr, is_open: Bool = false }

pub data Parameter { name: Name, is_size: Bool = false, declared: Declared? = none }

pub data Returned { value: Expr, declared: Declared? }

pub data Definition {
  name: Name,
  parameters: List<Parameter>,
  body: List<Statement>,
  reassigned: List<Text>,  // the parameters that the body assigns again
  return_span: Span,
  results: List<Returned>,
  height: Int,  // the greatest `full_height` of its expressions
  end: Size,    // only the calls from here on mean this function
}

// Reads what follows `def`.
fn Parser.define(edit self) {
  name = @name()
  if @definitions.has(name.text) {
    fail Mistake { at: name.span.start, message: "there's already a function named `{name.text}`" }
  }

  @function_height = 0
  parameters = @parameters()
  shapes = @result_shapes()
  @demand(":")
  @end_line()
  body = @body(name)
  reassigned = assigned_by(body, parameters)
  return_span = @span_from(@tokens[@at - 1].span.start)
  results = @results(shapes, return_span)
  height = @function_height.take() else panic("functions don't nest")
  end = @next().span.start
  @definitions[name.text] =
    Frozen.of(Definition { name, parameters, body, reassigned, return_span, results, height, end })
}

fn Parser.parameters(edit self) -> List<Parameter> {
  @demand("(")
  var parameters = List<Parameter>(), taken = Set<Text>()
  if @eat(")") { return parameters }
  loop {
    name = @name()
    if taken.has(name.text) {
      fail Mistake { at: name.span.start, message: "two parameters are named `{name.text}`" }
    }

    taken.add(name.text)
    parameters.push(@parameter(name))
    if not @has_more(")") { return parameters }
  }
}

// Reads what follows a parameter's name.
fn Parser.parameter(edit self, name: Name) -> Parameter {
  if not @eat(":") { return Parameter { name } }
  declared = @declared()
  @refuse_constants(declared.shape)
  if declared.shape.form is :name("size") {
    Parameter { name, is_size: true }
  } else {
    Parameter { name, declared }
  }
}

fn Parser.declared(edit self) -> Declared {
  if not (@next().text == "[" and @is_second("...")) { return Declared { shape: @expression() } }
  start = @next().span.start
  @at += 2
  var items = List<Expr>()
  while @has_more("]") { items.push(@expression()) }
  Declared { shape: @node(start, :list(items)), is_open: true }
}

fn Parser.result_shapes(edit self) -> List<Declared> {
  if not @eat_arrow() { return [] }
  var shapes: List<Declared> = [@declared()]
  while @eat(",") { shapes.push(@declared()) }
  shapes
}

// `->` isn't a token, since it only means something here.
fn Parser.eat_arrow(edit self) -> Bool {
  is_arrow =
    @next().text == "-" and @is_second(">") and @next().span.end == @tokens[@at + 1].span.start
  if is_arrow { @at += 2 }
  is_arrow
}

// Reads a function's statements, and the word `return` that ends them.
fn Parser.body(edit self, function: Name) -> List<Statement> {
  var body = List<Statement>()
  while @at < @tokens.size {
    start = @next().span.start
    if @eat_keyword("return") { return body }
    if @eat_keyword("def") { fail misplaced("a `def`", start, function) }
    if @next().kind is not :line_end {
      statement = @statement()
      if statement is :input(_, _) { fail misplaced("an `input`", start, function) }
      if statement is :free_sizes(_) { fail misplaced("an unknown `size`", start, function) }
      body.push(statement)
    }

    @end_line()
  }

  fail Mistake { at: function.span.start, message: "`{function.text}` has no `return`" }
}

// Returns the names of the parameters that a body assigns.
fn assigned_by(body: [Statement], parameters: [Parameter]) -> List<Text> {
  var assigned = Set<Text>()
  for statement in body {
    match statement {
      :assign(name, _, _) => assigned.add(name.text)
      :unpack(names, _) => for name in names { assigned.add(name.text) }
      :input(_, _) | :free_sizes(_) | :size(_, _) | :assume(_, _, _, _) => {}
    }
  }

  parameters.map(parameter => copy parameter.name.text).filter(name => assigned.has(name))
}

// Reads what follows `return`, and pairs it with the shapes after `->`, if there are any.
fn Parser.results(edit self, shapes: [Declared], return_span: Span) -> List<Returned> {
  var values: List<Expr> = [@expression()]
  while @eat(",") { values.push(@expression()) }
  if not shapes.is_empty() and shapes.size != values.size {
    given = values.size.with_noun("result", "results")
    fail Mistake {
      at: return_span.start,
      message: "this `return` gives {given}, but `->` declares {shapes.size}",
    }
  }

  List.filled_by(values.size, at => Returned { value: values[at], declared: shapes.get(at) })
}

fn misplaced(what: Str, at: Size, function: Name) -> Mistake {
  Mistake {
    at,
    message: "{what} can't be inside a function, and `{function.text}` has had no `return`",
  }
}
