// Follows a call of a function that the program defines, as if its arguments, body and results were
// assigned in its place.
part of checker

// The program, or a function, while it waits for the call on `line`.
data Caller { line: Int, values: Map<Text, Value> }

// Returns the function that a call at `span` means, unless that's a built-in one.
fn Checker.defined(self, name: Str, span: Span) -> Frozen<Definition>? {
  function = try @definitions.get(name)
  if function.end <= span.start { function } else { none }
}

fn Checker.follow_call(
  edit self,
  function: Definition,
  arguments: [Argument],
  span: Span,
) -> Array {
  names = function.parameters.map(parameter => parameter.text[..])
  call = bind(function.name.text, names, names.size, arguments, span)
  passed = names.map(name => @operand(call.get(name)))

  @callers.push(Caller { line: @lines.line_at(span.start), values: replace(edit @values, Map()) })
  for at, parameter in function.parameters {
    site = @assignment_site(parameter, call.get(parameter.text).span)
    @steps.push(Step { site, value: :array(passed[at]) })
    @values[parameter.text] = :array(passed[at].stored())
  }

  for statement in function.body { @follow(statement) }
  array = @give(function.result, function.return_span)
  @values = (@callers.pop() else panic("this call pushed one")).values
  array
}

fn Checker.give(edit self, value: Expr, return_span: Span) -> Array {
  array = @evaluate(value)
  site = Site { ..@site(return_span), text: "return {@quote(value.span)}" }
  @steps.push(Step { site, value: :array(array) })
  array.stored()
}
