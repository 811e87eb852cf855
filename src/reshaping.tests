import ./helpers { outcome }

fn reshaped(source: Str, target: Str) -> Text {
  outcome("size b, d, h, m, n; input x: {source}; y = reshape(x, {target})")
}

test "the order of factors doesn't matter to a reshape" {
  expect reshaped("[m, n, 6]", "[2*n, m*3]") == "[2*n, 3*m]"
  expect reshaped("[m + 1, m + 1]", "[m*m + 2*m + 1]") == "[m*m + 2*m + 1]"
  expect reshaped("[1, 1]", "[]") == "[]"
}

test "counts that differ give a condition, without the axes that they share" {
  expect reshaped("[b, m, n]", "[b, 784]") == "[b, 784] if m*n == 784"
  expect reshaped("[b + 1, m]", "[n, b + 1]") == "[n, b + 1] if m == n"
  expect reshaped("[m, n]", "[m]") == "[m] if n == 1"
}

test "counts that can never match are refused" {
  expect reshaped("[n, 3]", "[n, 4]")
    == "reshape(x, [n, 4]): the element counts, 3*n and 4*n, must match"
  expect reshaped("[2*m + 1]", "[2, n]")
    == "reshape(x, [2, n]): the element counts, 2*m + 1 and 2*n, must match"
}

test "a -1 is inferred" {
  expect reshaped("[b, m, n]", "[n, -1]") == "[n, b*m]"
  expect reshaped("[b + 1, d]", "[b + 1, -1, h]") == "[b + 1, d / h, h] if d % h == 0"
  expect reshaped("[10]", "[-1, 3]")
    == "reshape(x, [-1, 3]): the element count, 10, must be a multiple of 3"
  expect reshaped("[n]", "[-1, -1]") == "mistake: only one axis can be -1"
  expect reshaped("[n]", "[-2]") == "-2: an axis of -2 must not be empty"
}

test "splitting an axis and merging it again gives it back" {
  expect outcome("size h; input x: [t, d]; y = reshape(reshape(x, [t, h, -1]), [t, -1])")
    == "[t, d] if d % h == 0"
}

test "flatten merges all axes, and squeeze removes axes of 1" {
  expect outcome("input x: [m, 2, n]; y = flatten(x)") == "[2*m*n]"
  expect outcome("input x: [1, m, n]; y = squeeze(x, [0, -1])") == "[m] if n == 1"
  expect outcome("input x: [2]; y = squeeze(x, 0)")
    == "squeeze(x, 0): axis 0, of length 2, must be 1 to be removed"
}

test "a count that isn't a square can't fill one" {
  expect reshaped("[784]", "[n, n]") == "[n, n] if n*n == 784"
  expect reshaped("[785]", "[n, n]")
    == "reshape(x, [n, n]): the element counts, 785 and n*n, must match"
}

test "a count's condition is stated without a quotient that cancels" {
  expect outcome("size h; input x: [d]; y = reshape(reshape(x, [h, -1]), [12])")
    == "[12] if d % h == 0, d == 12"
}
