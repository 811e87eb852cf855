// The functions that a program can call.
part of checker

// Functions that take the same arguments and treat shapes the same way.
table Function | names: Str                                        | parameters: Str     | required: Int {
  each_element | "abs cos exp log relu sigmoid sign sin sqrt tanh" | "array"             | 1
  each_pair    | "maximum minimum"                                 | "left right"        | 2
  filled       | "ones zeros"                                      | "shape"             | 1
  broadcast_to | "broadcast_to"                                    | "array shape"       | 2
  transpose    | "transpose"                                       | "array axes"        | 1
  swap_axes    | "swapaxes"                                        | "array axis1 axis2" | 3
}

// A call, with its arguments by the names of their parameters.
data Call { span: Span, arguments: Map<Text, read Expr> }

fn Call.get(self, parameter: Str) -> read Expr {
  @arguments.get(parameter) else panic("required arguments were checked")
}

fn bind(function: Function, name: Str, arguments: [Argument], span: Span) -> Call {
  parameters = function.parameters.words().list()
  usage = "`{name}({parameters.join(", ")})`"
  var call = Call { span, arguments: Map() }
  for at, argument in arguments {
    place = argument.value.span
    parameter: Text = argument.label
      else (parameters.get(at) else fail mistake(place, "too many arguments for {usage}"))
    if not parameters.has(parameter) { fail mistake(place, "{usage} has no `{parameter}`") }
    if call.arguments.has(parameter) { fail mistake(place, "`{parameter}` is given twice") }
    call.arguments[parameter] = argument.value
  }

  for parameter in parameters[..function.required] {
    if not call.arguments.has(parameter) { fail mistake(span, "{usage} needs `{parameter}`") }
  }

  call
}

fn Checker.call(edit self, name: Str, arguments: [Argument], span: Span) -> Shape {
  function = Function.all.first_where(each => each.names.words().has(name))
    else fail mistake(span, "there's no function named `{name}`")
  call = bind(function, name, arguments, span)
  match function {
    :each_element => @operand(call.get("array"))
    :each_pair => @combine(call.get("left"), call.get("right"), span)
    :filled => @shape(call.get("shape"))
    :broadcast_to => @broadcast_to(call)
    :transpose => @transpose(call)
    :swap_axes => @swap_axes(call)
  }
}

fn Checker.broadcast_to(edit self, call: Call) -> Shape {
  array = @operand(call.get("array"))
  target = @shape(call.get("shape"))
  @focus(call.span)
  broadcasting.stretch_to(edit @findings, array, target)
  target
}

fn Checker.transpose(edit self, call: Call) -> Shape {
  array = @operand(call.get("array"))
  order = @numbers(call.arguments.get("axes") else return array.reversed())
  @focus(call.span)
  shapes.transpose(array, order)
}

fn Checker.swap_axes(edit self, call: Call) -> Shape {
  array = @operand(call.get("array"))
  first = @number(call.get("axis1"))
  second = @number(call.get("axis2"))
  @focus(call.span)
  shapes.swap_axes(array, first, second)
}
