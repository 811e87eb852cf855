import ./helpers { outcome }

fn product(left: Str, right: Str) -> Text {
  outcome("input a: {left}; input b: {right}; c = a @ b")
}

test "the inner axes have to match" {
  expect product("[m, k]", "[k, n]") == "[m, n]"
  expect product("[m, j]", "[k, n]") == "[m, n] if j == k"
  expect product("[m, 3]", "[4, n]") == "a @ b: the inner axes, 3 and 4, must match"
}

test "an inner axis of 1 doesn't stretch" {
  expect product("[m, 1]", "[4, n]") == "a @ b: the inner axes, 1 and 4, must match"
}

test "a vector adds no axis, and a scalar is refused" {
  expect product("[k]", "[k]") == "[]"
  expect product("[m, k]", "[k]") == "[m]"
  expect product("[k]", "[t, k, n]") == "[t, n]"
  expect product("[]", "[k]").contains("needs an axis on each side")
}

test "batch axes broadcast" {
  expect product("[s, 1, m, k]", "[t, k, n]") == "[s, t, m, n]"
  expect product("[s, m, k]", "[t, k, n]") == "[s, m, n] if s == t"
}

test "a condition from one product counts in the next" {
  expect outcome("input a: [m, n]; b = a @ a; c = b + b.T") == "[m, n] if n == m"
  expect outcome("input a: [n]; b = a @ ones([3]); c = a @ ones([4])")
    == "a @ ones([4]): the inner axes, n and 4, must match"
}
