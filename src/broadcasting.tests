import ./helpers { outcome, warnings_in }

fn adding(left: Str, right: Str) -> Text { "input a: {left}; input b: {right}; c = a + b" }

test "shapes line up at their last axes, and a 1 stretches" {
  expect outcome(adding("[m, n]", "[n]")) == "[m, n]"
  expect outcome(adding("[m, 1, k]", "[n, 1]")) == "[m, n, k]"
  expect outcome(adding("[]", "[n]")) == "[n]"
  expect outcome(adding("[m*n]", "[n*m]")) == "[m*n]"
}

test "different names have to be equal, and the report says so" {
  expect outcome(adding("[m]", "[n]")) == "[m] if m == n"
  expect outcome(adding("[n]", "[3]")) == "[3] if n == 3"
  expect outcome(adding("[3]", "[4]")) == "a + b: the lined-up axes, 3 and 4, must match"
}

test "a name that's known to be 1 stretches" {
  expect outcome("size n; assume n < 2; " + adding("[n]", "[3]")) == "[3] if n <= 1"
}

test "sizes that can never be equal only work if one is 1, which gets a warning" {
  expect outcome(adding("[n]", "[n + 1]")) == "[n + 1] if n == 1"
  expect outcome(adding("[2*n]", "[n]")) == "[2*n] if n == 1"
  expect warnings_in(adding("[n]", "[n + 1]")) == ["a + b only works by stretching"]
  expect outcome(adding("[n + 1]", "[n + 2]"))
    == "a + b: the lined-up axes, n + 1 and n + 2, must match"
}

test "broadcast_to only stretches its array" {
  expect outcome("size m; input a: [n, 1]; b = broadcast_to(a, [2, n, m])") == "[2, n, m]"
  expect outcome("input a: [n]; b = broadcast_to(a, [1])") == "[1] if n == 1"
  expect outcome("input a: [n]; b = broadcast_to(a, [2*n])") == "[2*n] if n == 1"
  expect outcome("input a: [1, n]; b = broadcast_to(a, [n])")
    == "broadcast_to(a, [n]): it has more axes, [1, n], than [n]"
}
