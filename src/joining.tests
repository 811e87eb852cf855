import ./helpers { outcome }

fn joined(left: Str, right: Str, call: Str) -> Text {
  outcome("input a: {left}; input b: {right}; c = {call}")
}

test "concatenating adds up one axis, and the others have to match" {
  expect joined("[m, k]", "[n, k]", "concatenate([a, b, a])") == "[2*m + n, k]"
  expect joined("[m, j]", "[n, k]", "concat([a, b], axis=-1)") == "[m, j + k] if m == n"
  expect joined("[m, 1]", "[n, 3]", "concat([a, b])")
    == "concat([a, b]): the lengths of axis 1, 1 and 3, must match"
}

test "stacking adds an axis" {
  expect joined("[m, k]", "[m, 3]", "stack([a, b, a])") == "[3, m, 3] if k == 3"
  expect joined("[m]", "[m]", "stack([a, b], -1)") == "[m, 2]"
  expect joined("[]", "[]", "stack([a, b], 1)")
    == "stack([a, b], 1): a new axis can't be number 1 in []"
}

test "the parts need as many axes, and there has to be a part" {
  expect joined("[m]", "[m, 1]", "concat([a, b])")
    == "concat([a, b]): the shapes [m] and [m, 1] must have as many axes"
  expect joined("[]", "[]", "concat([a, b])") == "concat([a, b]): there's no axis 0 in []"
  expect joined("[m]", "[m]", "concat([])")
    == "mistake: expected a list of arrays, such as `[a, b]`"
}
