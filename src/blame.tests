import server/scenarios { CommandResult, run_command }
import ./helpers { analyze }
import ./main { with_tool }
import ./report

fn error_in(program: Str) -> Text {
  report.write(analyze(program)).cut_text("Error on ").1 else panic("the program has an error")
}

test "an error lists just the conditions that it contradicts" {
  program =
    "size a, b, c; assume a > b; assume a < 99; assume c > 2; assume b == c; y: [a] = ones([c])"
  expect error_in(program) == """
    line 6: y = ones([c]) cannot work
      Axis 0 and its declared length, c and a, must match.
      That needs c == a, which contradicts:
        a >= b + 1  from line 2: a > b
        b == c      from line 5: b == c

    """
}

test "a condition that's impossible by itself blames nothing" {
  expect error_in("input x: [n]; assume n > 3; y = x @ ones([2*n])") == """
    line 3: x @ ones([2*n]) cannot work
      The inner axes, n and 2*n, must match.

    """
}

test "an error says when an earlier line could have stretched instead" {
  expect error_in("input x: [n]; y = x + ones([3]); z = x + ones([4])") == """
    line 3: x + ones([4]) cannot work
      The lined-up axes, n and 4, must match.
      That needs n == 4, which contradicts:
        n == 3  from line 2: x + ones([3])
      Line 2 could also stretch an axis, if it were 1. If it is, say so with `assume` first.

    """
}

test "a quotient's definition doesn't take the place of the condition on its dividend" {
  expect error_in("size n; input x: [(n - 3) // 2 + 1]; assume n < 2") == """
    line 3: n < 2 cannot work
      The program assumes it.
      That needs n <= 1, which contradicts:
        n >= 3  from line 2: (n - 3) // 2 + 1

    """
}

test "an error's capital letter never changes a size's name" {
  expect error_in("size n, N; assume n == 3; size half = n / 2")
    .contains("The dividend, n, must be a multiple of 2.")
}

test "an error lists the condition that makes a quotient positive, if it rests on that" {
  program = "size c; input x: [b // 2, a]; y = reshape(x, [-1, 2*c, b]); assume a == 2"
  expect error_in(program).contains("b >= 2 ")
}

test "a divisibility doesn't take the place of the condition on its divisor" {
  expect error_in("size n, k; assume n % (k - 2) == 0; assume k == 1")
    .ends_with("contradicts:\n    k >= 3  from line 2: n % (k - 2)\n")
}

test "a refused division lists the condition that keeps its dividend above 0" {
  expect error_in("size n; assume n > 1; assume n < 4; size m = (n - 1) / 4")
    .ends_with("    n >= 2  from line 2: n > 1\n    n <= 3  from line 3: n < 4\n")
}

test "an error lists the condition that keeps a quotient from being negative, if it rests on that" {
  divisor = each("2", "s")
  expect error_in("size n, k, s; assume n >= k; assume (n - k) // {divisor} == -1")
    .ends_with("contradicts:\n    n >= k  from line 2: n >= k\n")
}

test "the advice to assume a 1 gives the path too" {
  program = "def f(a, b):; return a + b; input x: [m]; input y: [n]; z = f(x, y); assume m > n"
  expect report.write(analyze(program)).contains("Line 5>2 could also stretch")
}

test "an error that contradicts an unstretched axis says how to stretch it" with scenarios {
  with_tool(() => {
    input = """
      input x: [n]
      y = x + ones([3])
      z = x + ones([4])
      """
    stdout = """
      Shapes
        1  x                  [n]
        2    ones([3])        [3]
        2  y = x + ones([3])  [3]
        3    ones([4])        [4]

      Conditions
        2  n == 3  x + ones([3]): the lined-up axes, n and 3, must match

      Error on line 3: x + ones([4]) cannot work
        The lined-up axes, n and 4, must match.
        That needs n == 4, which contradicts:
          n == 3  from line 2: x + ones([3])
        Line 2 could also stretch an axis, if it were 1. If it is, say so with `assume` first.

      """
    expect run_command("", input: input) == CommandResult { exit_code: 1, stdout }
  })
}
