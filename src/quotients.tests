import server/scenarios { CommandResult, run_command }
import ./helpers { analyze, outcome }
import ./main { with_tool }
import ./report

fn size_of(expression: Str) -> Text { outcome("size d, h, n; size result = {expression}") }

test "a quotient that's a polynomial needs no condition" {
  expect size_of("(6*n*h + 2*h) / (2*h)") == "3*n + 1"
  expect size_of("(2*n + 3) // 2") == "n + 1"
  expect size_of("(2*n + 3) % 2") == "1"
}

test "any other exact quotient needs its divisor to divide" {
  expect size_of("n*d / (n*h)") == "d / h if d % h == 0"
  expect size_of("3*(d / h) + d / h") == "4*(d / h) if d % h == 0"
  expect size_of("7 / 2") == "7 / 2: the dividend, 7, must be a multiple of 2"
  expect size_of("(2*n + 1) / 2") == "(2*n + 1) / 2: the dividend, 2*n + 1, must be a multiple of 2"
  expect outcome("size n; assume n % 2 == 0; size m = (n + 1) // 2") == "n / 2 if n % 2 == 0"
}

test "a quotient and its divisor recombine" {
  expect size_of("n*h*(d / h)") == "d*n if d % h == 0"
  expect size_of("n // 2 + (n + 1) // 2") == "n"
  expect size_of("2*(n // 2)") == "2*(n // 2)"
}

test "rounding down twice is one division" {
  expect size_of("((n + 1) // 2 + 1) // 2") == "(n + 3) // 4"
}

test "a dividend can have any sign, but a divisor is positive" {
  expect size_of("(n - 3) // 2 + 1") == "((n - 3) // 2) + 1"
  expect size_of("n // (h - 1)") == "n // (h - 1) if h >= 2"
  expect size_of("n / 0") == "n / 0: the divisor, 0, must be positive"
}

test "a bound on a rounded quotient is stated as one on the input" {
  expect outcome("input x: [n // 2]") == "[n // 2] if n >= 2"
  expect outcome("input x: [n]; y = x[::2][::2][2:]") == "[((n + 3) // 4) - 2] if n >= 9"
  expect outcome("input x: [n]; assume n // 3 <= 4") == "[n] if n <= 14"
}

test "a long quotient gets a short name, which the report explains" {
  text = report.write(analyze("input x: [(training_samples + validation_samples + 9) // 10]"))
  expect text.contains("x  [$1]")
  expect text.contains("where $1 = (training_samples + validation_samples + 9) // 10")

  without_arrays =
    "size training_samples, test_samples; assume (training_samples + test_samples + 9) // 1000 == 5"
  expect report.write(analyze(without_arrays)).contains("where $1 = ")
}

test "rounding down is never blamed for conditions that were already impossible" {
  // No `n` meets the first line's condition, though the checker can't show that.
  analysis = analyze("input x: [(n + 4) / (4*n)]; size left_over = 4 % n")
  expect analysis.verdict is :undecided
}

test "a high power is divided by a long sum without multiplying it out" {
  (sizes, sum) = ("size a, b, c, d, e, f, g, h", "(a + b + c + d + e + f + g + h)")
  expect outcome("{sizes}; size q = a**30*{sum} / {sum}") == "a" + "*a".repeat(29)
  expect outcome("{sizes}; size q = a**30 // {sum}") == "$1"
}

const padding = "input x: [n]; size k; size pad = -n % k; size blocks = -(-n // k)"

test "rounding up by a negative dividend needs no condition" {
  expect outcome("{padding}; y = x[-n//2:]") == "[(n + 1) // 2]"
  expect outcome("{padding}; y = ones([blocks, k])") == "[(k + n - 1) // k, k]"
  expect outcome("{padding}; y = reshape(zeros([n + pad]), [-1, k])") == "[(k + n - 1) // k, k]"
}

fn conditions_for(program: Str) -> Text {
  outcome("size c, k, n, s; {program}").cut_text(" if ").1 else ""
}

test "a quotient that becomes an axis asks for just what its dividend needs" {
  expect outcome("size k, n, s; y = ones([(n - k) // s + 1])") == "[((n - k) // s) + 1] if n >= k"
  expect conditions_for("size out = (n - k) // s + 1; y = ones([out, out])") == "n >= k"
  expect conditions_for("y = ones([c*((n - k) // s + 1)])") == "n >= k"
  expect conditions_for("y = ones([(n - k) / s + 1])") == "(n - k) % s == 0, n >= k"
  expect conditions_for("y = ones([(n - k) // s])") == "n >= k + s"
  expect conditions_for("y = ones([(n - k) // s + 2])") == "n + s >= k"
  expect conditions_for("y = ones([-((k - n) // s) + 1])") == "n + s >= k + 1"
  expect conditions_for("y = ones([(n - k) % s + 1])") == ""
}

test "what's learned of a dividend later holds for its quotient" {
  open = "size q = (n - k) // s"
  expect conditions_for("{open}; assume n >= k; y = ones([q + 1]); z = ones([(q + 1)**2])")
    == "n >= k"
  expect conditions_for("{open}; assume n >= k + 3*s; y = ones([q - 2])") == "n >= k + 3*s"
  expect conditions_for("{open}; assume n < k; y = ones([-q]) + ones([-((n - k) // s)])")
    == "k >= n + 1"
  expect analyze("size k, n, s; {open}; assume n < k + 3*s; y = ones([q - 2])").verdict
    is :cannot_work(_)
}

test "sizes are found that make a quotient negative" {
  program = "size k, n, s; assume k > 100; assume s > 10; assume (n - k) // s == -7"
  expect analyze(program).verdict is :fits(_)
}

test "the blocks of an axis are as many as a slice picks from it" {
  expect outcome("{padding}; y: [blocks] = x[::k]") == "[(k + n - 1) // k]"
}

test "each layer's condition is about the layer before it" {
  expect conditions_for("x = ones([(n - k) // s + 1]); y = ones([(x.shape[0] - c) // s + 1])")
    == "n >= k, ((n - k) // s) + 1 >= c"
}

test "quotients that no condition depends on never leave a program undecided" {
  var program = "size k, n; assume n > 100; assume k > 100"
  for i in 1..=6 {
    program.add(
      "; size s#; size r# = (n - k - #) % s#; size t# = (k - n - #) // s#".replace("#", "{i}")
    )
  }

  expect analyze(program).verdict is :fits(_)
}

test "a negative dividend is rounded down" with scenarios {
  with_tool(() => {
    input = "input x: [n]\nsize k\ny = x[-n//2:]\nsize pad = -n % k\nsize blocks = -(-n // k)"
    stdout = """
      Shapes
        1  x              [7]
        3  y = x[-n//2:]  [4]
        4  pad            = 2
        5  blocks         = 3

      Conditions
        1  n == 7  n: --size gives it
        2  k == 3  k: --size gives it

      The shapes fit for all sizes of 1 or more that meet the 2 conditions.
        For example, k = 3, n = 7.

      """
    expect run_command("--size n=7 --size k=3", input: input) == CommandResult { stdout }
  })
}

test "a negative quotient can be a polynomial" with scenarios {
  with_tool(() => {
    input = "input x: [2*n]\nsize q = (1 - 2*n) // 2\nsize r = (1 - 2*n) % 2\ny = x[-2*n/2:]"
    stdout = """
      Shapes
        1  x               [2*n]
        2  q               = -n
        3  r               = 1
        4  y = x[-2*n/2:]  [n]

      The shapes fit for all sizes of 1 or more.

      """
    expect run_command("", input: input) == CommandResult { stdout }
  })
}

test "a negative divisor is refused" with scenarios {
  with_tool(() => {
    input = "input x: [n]\nsize q = -n // -2"
    stdout = """
      Shapes
        1  x  [n]

      Error on line 2: -n // -2 cannot work
        The divisor, -2, must be positive.

      """
    expect run_command("", input: input) == CommandResult { exit_code: 1, stdout }
  })
}

test "a limit on a quotient is listed as a condition on its dividend" with scenarios {
  with_tool(() => {
    input = """
      size n, k, s, m
      y = ones([(n - k) // s + 1])
      z = ones([m // 4 - 2])
      """
    stdout = """
      Shapes
        2  y = ones([(n - k) // s + 1])  [((n - k) // s) + 1]
        3  z = ones([m // 4 - 2])        [(m // 4) - 2]

      Conditions
        2  n >= k   (n - k) // s + 1: an axis of ((n - k) // s) + 1 must not be empty
        3  m >= 12  m // 4 - 2: an axis of (m // 4) - 2 must not be empty

      The shapes fit for all sizes of 1 or more that meet the 2 conditions.
        For example, k = 1, m = 12, n = 1, s = 1.

      """
    expect run_command("", input: input) == CommandResult { stdout }
  })
}
