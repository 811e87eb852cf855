import server/scenarios { CommandResult, run_command }
import ../helpers { analyze, warnings_in }
import ../main { with_tool }

const misaligned = "input x: [m, n]; input b: [m]"

test "given sizes keep the warnings up to the operation that cannot work, and no later ones" {
  given = [("m", 2), ("n", 2)]
  expect warnings_in("{misaligned}; y = x @ ones([3]) + (x + b)", given) == []
  expect warnings_in("{misaligned}; y = maximum(right=x + b, left=x @ ones([3]))", given) == []
  expect warnings_in("{misaligned}; y = (x + b) @ ones([3])", given)
    == ["x + b may line up the wrong axes"]

  failing = "input x: [n]; y = x[1:] - x"
  expect analyze(failing, [("n", 5)]).verdict is :cannot_work(_)
  expect warnings_in(failing, [("n", 5)]) == ["x[1:] - x only works by stretching"]
}

test "an operation that's warned about in numbers isn't warned about again in names" {
  warnings = analyze("{misaligned}; y = x + b", [("m", 2)]).findings.warnings
  expect warnings.map(warning => copy warning.details[0])
    == ["[2] lines up with the end of [2, n], but matches it from axis 0."]
}

test "operations on one line keep their own warnings, in order" {
  inputs = "input c: [n, 1]; input v: [n]; input d: [k, 1]; input w: [k]"
  expect warnings_in("{inputs}; y = sum(c - v) + sum(d - w) + sum(c - v)", [("n", 1)])
    == ["c - v", "d - w", "c - v"].map(text => "{text} stretches both sides")
}

test "a program that only works with its sizes fits, and keeps its earlier warnings" {
  last = each("z = ones([2**k])", "z = ones([k]) + ones([3]) + ones([k]) @ ones([1, 3])")
  analysis = analyze("{misaligned}; size k; y = x + b; {last}", [("m", 2), ("n", 2), ("k", 1)])
  expect analysis.verdict is :fits(_) and analysis.findings.warnings.size == 1
}

test "--size keeps the warning for the wrong axes" with scenarios {
  with_tool(() => {
    input = "input x: [m, n]\ninput b: [m]\ny = x + b"
    stdout = """
      Shapes
        1  x          [512, 512]
        2  b          [512]
        3  y = x + b  [512, 512]

      Conditions
        1  m == 512  m: --size gives it
        1  n == 512  n: --size gives it

      Warning on line 3: x + b may line up the wrong axes
        [m] lines up with the end of [m, n], but matches it from axis 0.
        To line it up there, index it with [..., None].

      The shapes fit for all sizes of 1 or more that meet the 2 conditions, with 1 warning.
        For example, m = 512, n = 512.

      """
    expect run_command("--strict --size m=512 --size n=512", input: input)
      == CommandResult { exit_code: 1, stdout }
  })
}

test "--size keeps the warning for what only works by stretching" with scenarios {
  with_tool(() => {
    input = "input x: [n]\ny = x[1:] - x"
    stdout = """
      Shapes
        1  x              [2]
        2    x[1:]        [1]
        2  y = x[1:] - x  [2]

      Conditions
        1  n == 2  n: --size gives it

      Warning on line 2: x[1:] - x only works by stretching
        n - 1 can never equal n, so this only runs if one of them is 1.

      The shapes fit for all sizes of 1 or more that meet the condition, with 1 warning.
        For example, n = 2.

      """
    expect run_command("--strict --size n=2", input: input)
      == CommandResult { exit_code: 1, stdout }
  })
}

test "--size keeps the warning for a column with a row" with scenarios {
  with_tool(() => {
    input = "input x: [n, 1]\ninput y: [n]\nz = x - y"
    stdout = """
      Shapes
        1  x          [1, 1]
        2  y          [1]
        3  z = x - y  [1, 1]

      Conditions
        1  n == 1  n: --size gives it

      Warning on line 3: x - y stretches both sides
        [n, 1] and [n] are both repeated to fill a larger array.
        If that's meant, give both sides as many axes by using None, as in a[:, None] * b[None, :].

      The shapes fit for all sizes of 1 or more that meet the condition, with 1 warning.
        For example, n = 1.

      """
    expect run_command("--strict --size n=1", input: input)
      == CommandResult { exit_code: 1, stdout }
  })
}

test "equal sizes add no warning where the names line up" with scenarios {
  with_tool(() => {
    input = "input x: [m, n]\ninput s: [n, n]\ninput b: [n]\ny = x + b\nz = s + b"
    stdout = """
      Shapes
        1  x          [512, 512]
        2  s          [512, 512]
        3  b          [512]
        4  y = x + b  [512, 512]
        5  z = s + b  [512, 512]

      Conditions
        1  m == 512  m: --size gives it
        1  n == 512  n: --size gives it

      The shapes fit for all sizes of 1 or more that meet the 2 conditions.
        For example, m = 512, n = 512.

      """
    expect run_command("--strict --size m=512 --size n=512", input: input)
      == CommandResult { stdout }
  })
}
