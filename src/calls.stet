// Works out which function a call means, and which argument each parameter gets. builtins.stet and
// user_functions.stet do the rest.
part of checker

// A call, with its arguments by the names of their parameters.
data Call { span: Span, arguments: Map<Text, read Expr> }

fn Call.get(self, parameter: Str) -> read Expr {
  @arguments.get(parameter) else panic("required arguments were checked")
}

// The first `required` parameters have to be given.
fn bind(name: Str, parameters: [Str], required: Int, arguments: [Argument], span: Span) -> Call {
  usage = "`{name}({parameters.join(", ")})`"
  var call = Call { span, arguments: Map() }
  for at, argument in arguments {
    place = argument.value.span
    parameter: Text = argument.label
      else (parameters.get(at) else fail mistake(place, "too many arguments for {usage}"))
    if not parameters.has(parameter) { fail mistake(place, "{usage} has no `{parameter}`") }
    if call.arguments.has(parameter) { fail mistake(place, "`{parameter}` is given twice") }
    call.arguments[parameter] = argument.value
  }

  for parameter in parameters[..required] {
    if not call.arguments.has(parameter) { fail mistake(span, "{usage} needs `{parameter}`") }
  }

  call
}

// Returns the function that a call at `span` means, unless that's a built-in one.
fn Checker.defined(self, name: Str, span: Span) -> Frozen<Definition>? {
  function = try @definitions.get(name)
  if function.end <= span.start { function } else { none }
}

fn Checker.call(edit self, name: Str, arguments: [Argument], span: Span) -> Array {
  function = @defined(name, span) else return @call_builtin(name, arguments, span)
  @follow_call(function, arguments, span, wanted: 1)[0]
}

// Follows `p, q = f(x)`.
fn Checker.unpack(edit self, names: [Name], call: Expr) {
  for name in names { @need_assignable(name) }
  :call(called, arguments) = call.form else fail syntax.not_several(call)
  function = @defined(called, call.span) else fail syntax.not_several(call)
  for at, array in @follow_call(function, arguments, call.span, wanted: names.size) {
    _ = @store(names[at], array, call.span)
  }
}
