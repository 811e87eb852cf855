// Tests `squeeze(x)`, which reshaping.stet works out, when no axis is named.
import server/scenarios { CommandResult, run_command }
import ./helpers { analyze, outcome, warnings_in }
import ./main { with_tool }

pub fn squeezed(shape: Str, assumed: Str = "") -> Text {
  outcome("size m, n; {assumed}; input x: {shape}; y = squeeze(x)")
}

test "squeeze without an axis keeps an axis that could be 1, on the condition that it isn't" {
  expect squeezed("[n, 1]") == "[n] if n >= 2"
  expect squeezed("[n, 1, m, n]") == "[n, m, n] if n >= 2, m >= 2"
  expect squeezed("[m*n]") == "[m*n] if m*n >= 2"
  expect squeezed("[n - 2]") == "[n - 2] if n >= 3, n >= 4"
  expect squeezed("[n // 2]") == "[n // 2] if n >= 2, n >= 4"
}

test "squeeze without an axis asks nothing of an axis that the conditions settle" {
  expect squeezed("[n + 1, 1, m + n]") == "[n + 1, m + n]"
  expect squeezed("[n*n - 3*n + 4]") == outcome("input x: [n*n - 3*n + 4]")
  expect squeezed("[n, 3]", "assume n > 4") == "[n, 3] if n >= 5"
  expect squeezed("[n, 3]", "assume n == 1") == "[3] if n == 1"
  expect squeezed("[n, 3]", "assume n < 2") == "[3] if n <= 1"
  expect squeezed("[n - m, 3]", "assume n == m + 1") == "[3] if n == m + 1"
  expect squeezed("[m, 3, n]", "assume m*n == 1") == "[3] if m*n == 1"
  expect squeezed("[m, n]", "assume m + n == 3") == "[m] if m + n == 3, m >= 2"
}

test "squeeze without an axis needs its array" {
  expect outcome("y = squeeze({each("", "axis=0")})")
    == "mistake: `squeeze(array, axis)` needs `array`"
}

test "squeeze without an axis can be part of a size or a declared shape" {
  expect outcome("input x: [1, 3]; size k = squeeze(x).shape[0]") == "3"
  expect outcome("def f(a) -> squeeze(a).shape:; a = a[0]; return a; y = f(ones([1, 3]))") == "[3]"
}

test "given sizes keep the warnings after a squeeze, though they change its number of axes" {
  program = "input c: [n, 1]; y = squeeze(c) - c"
  expect warnings_in(program, each([], [("n", 1)], [("n", 2)]))
    == ["squeeze(c) - c stretches both sides"]
  expect analyze(program, [("n", 1)]).verdict is :fits(_)
}

test "squeeze removes every axis of 1, or only those that are named" with scenarios {
  with_tool(() => {
    input = """
      input x: [1, 3, 1, 4]
      y = squeeze(x)
      z = squeeze(x, 0)
      v = squeeze(x, [])
      """
    stdout = """
      Shapes
        1  x                   [1, 3, 1, 4]
        2  y = squeeze(x)      [3, 4]
        3  z = squeeze(x, 0)   [3, 1, 4]
        4  v = squeeze(x, [])  [1, 3, 1, 4]

      The shapes fit for all sizes of 1 or more.

      """
    expect run_command("", input: input) == CommandResult { stdout }
  })
}

test "squeeze can leave no axes, or all of them" with scenarios {
  with_tool(() => {
    input = """
      input a: [1, 1, 1]
      input b: [2, 5]
      p = squeeze(a)
      q = squeeze(p)
      r = squeeze(array=b)
      """
    stdout = """
      Shapes
        1  a                     [1, 1, 1]
        2  b                     [2, 5]
        3  p = squeeze(a)        []
        4  q = squeeze(p)        []
        5  r = squeeze(array=b)  [2, 5]

      The shapes fit for all sizes of 1 or more.

      """
    expect run_command("", input: input) == CommandResult { stdout }
  })
}

test "squeeze turns a column of predictions into a vector" with scenarios {
  with_tool(() => {
    input = """
      input x: [32, features]
      input w: [features, 1]
      input truth: [32]
      loss = mean((squeeze(x @ w) - truth)**2)
      """
    stdout = """
      Shapes
        1  x                                         [32, features]
        2  w                                         [features, 1]
        3  truth                                     [32]
        4    x @ w                                   [32, 1]
        4    squeeze(x @ w)                          [32]
        4    squeeze(x @ w) - truth                  [32]
        4    (squeeze(x @ w) - truth)**2             [32]
        4  loss = mean((squeeze(x @ w) - truth)**2)  []

      The shapes fit for all sizes of 1 or more.

      """
    expect run_command("--strict", input: input) == CommandResult { stdout }
  })
}

test "squeeze asks nothing of a length that can't be 1" with scenarios {
  with_tool(() => {
    input = """
      input a: [n, 1]
      b = squeeze(concat([a, a]))
      c = squeeze(sum(a, 0, keepdims=True))
      """
    stdout = """
      Shapes
        1  a                                      [n, 1]
        2    concat([a, a])                       [2*n, 1]
        2  b = squeeze(concat([a, a]))            [2*n]
        3    sum(a, 0, keepdims=True)             [1, 1]
        3  c = squeeze(sum(a, 0, keepdims=True))  []

      The shapes fit for all sizes of 1 or more.

      """
    expect run_command("", input: input) == CommandResult { stdout }
  })
}

test "squeeze in a function goes by each call's shape" with scenarios {
  with_tool(() => {
    input = """
      def pool(x):
          m = mean(x, [-2, -1], keepdims=True)
          return squeeze(m)

      input one: [1, 16, h, w]
      input many: [8, 16, h, w]
      input head: [10, 16]
      a = pool(one)
      b = pool(many) @ head
      """
    stdout = """
      Shapes
          5  one                                   [1, 16, h, w]
          6  many                                  [8, 16, h, w]
          7  head                                  [10, 16]
        8>1  x = one                               [1, 16, h, w]
        8>2  m = mean(x, [-2, -1], keepdims=True)  [1, 16, 1, 1]
        8>3  return squeeze(m)                     [16]
          8  a = pool(one)                         [16]
        9>1  x = many                              [8, 16, h, w]
        9>2  m = mean(x, [-2, -1], keepdims=True)  [8, 16, 1, 1]
        9>3  return squeeze(m)                     [8, 16]
          9    pool(many)                          [8, 16]

      Error on line 9: pool(many) @ head cannot work
        The inner axes, 16 and 10, must match.

      """
    expect run_command("", input: input) == CommandResult { exit_code: 1, stdout }
  })
}

test "an error that contradicts an axis that squeeze kept says how to remove it" with scenarios {
  with_tool(() => {
    input = "input x: [n, 1]\ny = squeeze(x)\nz: [1, 1] = x\n"
    stdout = """
      Shapes
        1  x               [n, 1]
        2  y = squeeze(x)  [n]
        3  z = x           [n, 1]

      Conditions
        2  n >= 2  squeeze(x): axis 0, of length n, must be 2 or more to be kept

      Error on line 3: z = x cannot work
        Axis 0 and its declared length, n and 1, must match.
        That needs n == 1, which contradicts:
          n >= 2  from line 2: squeeze(x)
        Line 2 could also remove an axis, if it were 1. If it is, say so with `assume` first.

      """
    expect run_command("", input: input) == CommandResult { exit_code: 1, stdout }

    for settled in [
      run_command("", input: "size n\nassume n == 1\n{input}"),
      run_command("--size n=1", input: input),
    ] {
      expect settled.exit_code == 0 and settled.stdout.contains("y = squeeze(x)  []\n")
    }
  })
}

test "an assumption that contradicts an axis that squeeze kept says how to remove it"
    with scenarios {
  with_tool(() => {
    input = """
      input x: [n, 1]
      y = squeeze(x)
      assume n < 2
      """
    stdout = """
      Shapes
        1  x               [n, 1]
        2  y = squeeze(x)  [n]

      Conditions
        2  n >= 2  squeeze(x): axis 0, of length n, must be 2 or more to be kept

      Error on line 3: n < 2 cannot work
        The program assumes it.
        That needs n <= 1, which contradicts:
          n >= 2  from line 2: squeeze(x)
        Line 2 could also remove an axis, if it were 1. If it is, say so with `assume` first.

      """
    expect run_command("", input: input) == CommandResult { exit_code: 1, stdout }
  })
}
