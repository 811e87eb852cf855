import ./helpers { analyze, warnings_in }

const inputs = "input column: [n, 1]; input v: [n]; input x: [n, k]; input square: [n, n]; y = "

fn warnings_for(expression: Str) -> List<Text> { warnings_in(inputs + expression) }

fn advice_for(expression: Str) -> List<Text> {
  analyze(inputs + expression).findings.warnings[0].details
}

test "a column with a row gets a warning" {
  for expression in [
    "column - v",
    "v - column",
    "column - column.T",
    "maximum(column, v)",
    "v[:, None] - v",
    "sum(x, 1, keepdims=True) / v",
    "ones([n, 1, 2, 2]) @ ones([n, 2, 2])",
  ] {
    expect warnings_for(expression) == ["{expression} stretches both sides"]
  }
}

test "ordinary broadcasting gets none, and nor does an outer product that's spelled out" {
  for expression in [
    "x + x[0]",
    "x * column + 1",
    "x - mean(x, 0)",
    "square - mean(square, 0)",
    "x / sum(x, 1, keepdims=True)",
    "x / sum(x, 1)[:, None]",
    "2 * exp(v[:, None]) - v[None, :]",
    "column - v[None]",
    "broadcast_to(column, [n, n]) - v",
    "x @ x.T + sum(x * x, 1)",
    "column + ones([1])",
  ] {
    expect warnings_for(expression) == []
  }
}

test "a vector that matches another axis by name gets a warning" {
  expect warnings_for("x + v") == ["x + v may line up the wrong axes"]
  expect advice_for("ones([2, n, 3, 4]) * v") == [
    "[n] lines up with the end of [2, n, 3, 4], but matches it from axis 1.",
    "To line it up there, index it with [..., None, None].",
  ]
}

test "a sum that's lined up with the wrong axis gets a warning, even if the array is square" {
  expect warnings_for("square / sum(square, 1)").size == 1
  expect advice_for("square / sqrt(1e-6 + sum(square**2, 1))") == [
    "[n] was reduced from [n, n], and acts as [1, n] here.",
    "To have it act as [n, 1], reduce with keepdims=True.",
  ]
}
