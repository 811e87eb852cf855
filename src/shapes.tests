import ./helpers { outcome }

fn of_cube(expression: Str) -> Text { outcome("input x: [a, b, c]; y = {expression}") }

test "transposing reverses the axes, or puts them in a given order" {
  expect of_cube("x.T") == "[c, b, a]"
  expect of_cube("transpose(x)") == "[c, b, a]"
  expect of_cube("transpose(x, [1, -1, 0])") == "[b, c, a]"
  expect of_cube("swapaxes(x, -1, -2)") == "[a, c, b]"
}

test "an order has to name each axis once" {
  expect of_cube("transpose(x, [0, 2, -1])") == "transpose(x, [0, 2, -1]): axis 2 is named twice"
  expect of_cube("transpose(x, [0, 1])")
    == "transpose(x, [0, 1]): the order must name all 3 axes of [a, b, c]"
  expect of_cube("swapaxes(x, 0, 3)") == "swapaxes(x, 0, 3): there's no axis 3 in [a, b, c]"
  expect of_cube("swapaxes(x, -4, 0)") == "swapaxes(x, -4, 0): there's no axis -4 in [a, b, c]"
}

test "an array's shape can be read" {
  expect of_cube("zeros(x.T.shape)") == "[c, b, a]"
  expect of_cube("zeros([2*x.shape[-1]]) / x.shape[0]") == "[2*c]"
  expect of_cube("zeros([x.shape[3]])") == "x.shape[3]: there's no axis 3 in [a, b, c]"
  expect of_cube("x.t") == "mistake: expected `.T` or `.shape[axis]`"
}

test "a reduction removes its axes, or keeps them at length 1" {
  expect of_cube("sum(x)") == "[]"
  expect of_cube("mean(x, 1)") == "[a, c]"
  expect of_cube("max(x, axis=[-1, 0], keepdims=True)") == "[1, b, 1]"
  expect of_cube("sum(x, 3)") == "sum(x, 3): there's no axis 3 in [a, b, c]"
  expect of_cube("sum(x, keepdims=1)") == "mistake: expected `True` or `False`"
}

test "a function along an axis keeps the shape, but the axis has to exist" {
  expect of_cube("softmax(x, -1)") == "[a, b, c]"
  expect of_cube("softmax(x, 3)") == "softmax(x, 3): there's no axis 3 in [a, b, c]"
}
