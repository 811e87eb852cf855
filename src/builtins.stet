// The built-in functions.
part of checker

// Functions that take the same arguments and treat shapes the same way.
table Builtin  | names: Str            | parameters: Str                     | required: Int {
  each_element | "abs cos exp log relu sigmoid sign sin sqrt tanh" | "array" | 1
  each_pair    | "maximum minimum"     | "left right"                        | 2
  filled       | "ones zeros"          | "shape"                             | 1
  broadcast_to | "broadcast_to"        | "array shape"                       | 2
  transpose    | "transpose"           | "array axes"                        | 1
  swap_axes    | "swapaxes"            | "array axis1 axis2"                 | 3
  reshape      | "reshape"             | "array shape"                       | 2
  flatten      | "flatten"             | "array"                             | 1
  squeeze      | "squeeze"             | "array axis"                        | 1
  concatenate  | "concat concatenate"  | "arrays axis"                       | 1
  stack        | "stack"               | "arrays axis"                       | 1
  reduce       | "argmax argmin max mean min norm prod std sum var" | "array axis keepdims" | 1
  along_axis   | "cumsum softmax sort" | "array axis"                        | 2
}

fn Checker.call_builtin(edit self, name: Str, arguments: [Argument], span: Span) -> Array {
  function = Builtin.all.first_where(each => each.names.words().has(name))
    else fail mistake(span, "there's no function named `{name}`")
  call = bind(name, function.parameters.words().list(), function.required, arguments, span)
  shape = match function {
    :each_element => return @operand(call.get("array"))
    :each_pair => return @combine(call.get("left"), call.get("right"), span)
    :reduce => return @reduce(call)
    :filled => @shape(call.get("shape"))
    :broadcast_to => @broadcast_to(call)
    :transpose => @transpose(call)
    :swap_axes => @swap_axes(call)
    :reshape => @reshape(call)
    :flatten => @flatten(call)
    :squeeze => @squeeze(call)
    :concatenate | :stack => @join(function, call)
    :along_axis => @along_axis(call)
  }

  Array { shape }
}

fn Checker.broadcast_to(edit self, call: Call) -> Shape {
  array = @operand(call.get("array"))
  target = @shape(call.get("shape"))
  @focus(call.span)
  stretching.stretch_to(edit @findings, array, target)
  target
}

fn Checker.transpose(edit self, call: Call) -> Shape {
  array = @operand(call.get("array")).shape
  order = @numbers(call.arguments.get("axes") else return array.reversed())
  @focus(call.span)
  shapes.transpose(array, order)
}

fn Checker.swap_axes(edit self, call: Call) -> Shape {
  array = @operand(call.get("array")).shape
  first = @number(call.get("axis1"))
  second = @number(call.get("axis2"))
  @focus(call.span)
  shapes.swap_axes(array, first, second)
}

fn Checker.reshape(edit self, call: Call) -> Shape {
  array = @operand(call.get("array")).shape
  target = call.get("shape")
  var given: Shape = [], gap: Size? = none
  if target.form is :list(items) {
    for item in items {
      length = @size(item)
      if length != poly.int(-1) or not @is_numeric(item) {
        given.push(@as_axis(length, item.span))
      } else if gap is none {
        gap = given.size
      } else {
        fail mistake(item.span, "only one axis can be -1")
      }
    }
  } else {
    given = @shape(target)
  }

  @focus(call.span)
  reshaping.reshape(edit @findings, array, given, gap)
}

fn Checker.flatten(edit self, call: Call) -> Shape {
  array = @operand(call.get("array")).shape
  @focus(call.span)
  reshaping.reshape(edit @findings, array, [], gap: 0)
}

fn Checker.squeeze(edit self, call: Call) -> Shape {
  array = @operand(call.get("array")).shape
  axes = call.arguments.get("axis").map(given => @numbers(given))
  @focus(call.span)
  match axes {
    some(numbers) => reshaping.squeeze(edit @findings, array, numbers)
    none => reshaping.squeeze_all(edit @findings, array)
  }
}

fn Checker.join(edit self, function: Builtin, call: Call) -> Shape {
  list = call.get("arrays")
  items = if list.form is :list(found) and not found.is_empty() {
    found
  } else {
    fail mistake(list.span, "expected a list of arrays, such as `[a, b]`")
  }

  parts = items.map(item => @operand(item).shape)
  axis = if call.arguments.get("axis") is some(given) { @number(given) } else { 0 }
  @focus(call.span)
  if function is :stack { return joining.stack(edit @findings, parts, axis) }
  joining.concatenate(edit @findings, parts, axis)
}

fn truth_of(expr: Expr) -> Bool {
  match expr.form {
    :name("True") => true
    :name("False") => false
    else => fail mistake(expr.span, "expected `True` or `False`")
  }
}

fn Checker.reduce(edit self, call: Call) -> Array {
  array = @operand(call.get("array")).shape
  numbers = match call.arguments.get("axis") {
    some(given) => @numbers(given)
    none => List.filled_by(array.size, axis => Int(axis))
  }

  keeps_axes = call.arguments.get("keepdims") is some(flag) and truth_of(flag)
  @focus(call.span)
  axes = shapes.find_axes(array, numbers)
  if keeps_axes { return Array { shape: shapes.collapsed(array, axes) } }
  Array { shape: shapes.without_axes(array, axes), reductions: [Reduction { source: array, axes }] }
}

fn Checker.along_axis(edit self, call: Call) -> Shape {
  array = @operand(call.get("array")).shape
  number = @number(call.get("axis"))
  @focus(call.span)
  _ = shapes.find_axis(array, number)
  array
}
