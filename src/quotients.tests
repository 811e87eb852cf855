import ./helpers { analyze, outcome }
import ./report

fn size_of(expression: Str) -> Text { outcome("size d, h, n; size result = {expression}") }

test "a quotient that's a polynomial needs no condition" {
  expect size_of("(6*n*h + 2*h) / (2*h)") == "3*n + 1"
  expect size_of("(2*n + 3) // 2") == "n + 1"
  expect size_of("(2*n + 3) % 2") == "1"
}

test "any other exact quotient needs its divisor to divide" {
  expect size_of("n*d / (n*h)") == "d / h if d % h == 0"
  expect size_of("3*(d / h) + d / h") == "4*(d / h) if d % h == 0"
  expect size_of("7 / 2") == "7 / 2: the dividend, 7, must be a multiple of 2"
  expect size_of("(2*n + 1) / 2") == "(2*n + 1) / 2: the dividend, 2*n + 1, must be a multiple of 2"
  expect outcome("size n; assume n % 2 == 0; size m = (n + 1) // 2") == "n / 2 if n % 2 == 0"
}

test "a quotient and its divisor recombine" {
  expect size_of("n*h*(d / h)") == "d*n if d % h == 0"
  expect size_of("n // 2 + (n + 1) // 2") == "n"
  expect size_of("2*(n // 2)") == "2*(n // 2)"
}

test "rounding down twice is one division" {
  expect size_of("((n + 1) // 2 + 1) // 2") == "(n + 3) // 4"
}

test "a dividend can have any sign, but a divisor is positive" {
  expect size_of("(n - 3) // 2 + 1") == "((n - 3) // 2) + 1"
  expect size_of("n // (h - 1)") == "n // (h - 1) if h >= 2"
  expect size_of("n / 0") == "n / 0: the divisor, 0, must be positive"
}

test "a bound on a rounded quotient is stated as one on the input" {
  expect outcome("input x: [n // 2]") == "[n // 2] if n >= 2"
  expect outcome("input x: [n]; y = x[::2][::2][2:]") == "[((n + 3) // 4) - 2] if n >= 9"
  expect outcome("input x: [n]; assume n // 3 <= 4") == "[n] if n <= 14"
}

test "a long quotient gets a short name, which the report explains" {
  text = report.write(analyze("input x: [(training_samples + validation_samples + 9) // 10]"))
  expect text.contains("x  [$1]")
  expect text.contains("where $1 = (training_samples + validation_samples + 9) // 10")

  without_arrays =
    "size training_samples, test_samples; assume (training_samples + test_samples + 9) // 1000 == 5"
  expect report.write(analyze(without_arrays)).contains("where $1 = ")
}

test "rounding down is never blamed for conditions that were already impossible" {
  // No `n` meets the first line's condition, though the checker can't show that.
  analysis = analyze("input x: [(n + 4) / (4*n)]; size left_over = 4 % n")
  expect analysis.verdict is :undecided
}

test "a high power is divided by a long sum without multiplying it out" {
  (sizes, sum) = ("size a, b, c, d, e, f, g, h", "(a + b + c + d + e + f + g + h)")
  expect outcome("{sizes}; size q = a**30*{sum} / {sum}") == "a" + "*a".repeat(29)
  expect outcome("{sizes}; size q = a**30 // {sum}") == "$1"
}

const padding = "input x: [n]; size k; size pad = -n % k; size blocks = -(-n // k)"

test "rounding up by a negative dividend needs no condition" {
  expect outcome("{padding}; y = x[-n//2:]") == "[(n + 1) // 2]"
  expect outcome("{padding}; y = ones([blocks, k])") == "[(k + n - 1) // k, k]"
  expect outcome("{padding}; y = reshape(zeros([n + pad]), [-1, k])") == "[(k + n - 1) // k, k]"
}

fn conditions_for(program: Str) -> Text {
  outcome("size c, k, n, s; {program}").cut_text(" if ").1 else ""
}

test "a quotient that becomes an axis asks for just what its dividend needs" {
  expect outcome("size k, n, s; y = ones([(n - k) // s + 1])") == "[((n - k) // s) + 1] if n >= k"
  expect conditions_for("size out = (n - k) // s + 1; y = ones([out, out])") == "n >= k"
  expect conditions_for("y = ones([c*((n - k) // s + 1)])") == "n >= k"
  expect conditions_for("y = ones([(n - k) / s + 1])") == "(n - k) % s == 0, n >= k"
  expect conditions_for("y = ones([(n - k) // s])") == "n >= k + s"
  expect conditions_for("y = ones([(n - k) // s + 2])") == "n + s >= k"
  expect conditions_for("y = ones([-((k - n) // s) + 1])") == "n + s >= k + 1"
  expect conditions_for("y = ones([(n - k) % s + 1])") == ""
}

test "what's learned of a dividend later holds for its quotient" {
  open = "size q = (n - k) // s"
  expect conditions_for("{open}; assume n >= k; y = ones([q + 1]); z = ones([(q + 1)**2])")
    == "n >= k"
  expect conditions_for("{open}; assume n >= k + 3*s; y = ones([q - 2])") == "n >= k + 3*s"
  expect conditions_for("{open}; assume n < k; y = ones([-q]) + ones([-((n - k) // s)])")
    == "k >= n + 1"
  expect analyze("size k, n, s; {open}; assume n < k + 3*s; y = ones([q - 2])").verdict
    is :cannot_work(_)
}

test "sizes are found that make a quotient negative" {
  program = "size k, n, s; assume k > 100; assume s > 10; assume (n - k) // s == -7"
  expect analyze(program).verdict is :fits(_)
}

test "the blocks of an axis are as many as a slice picks from it" {
  expect outcome("{padding}; y: [blocks] = x[::k]") == "[(k + n - 1) // k]"
}

test "each layer's condition is about the layer before it" {
  expect conditions_for("x = ones([(n - k) // s + 1]); y = ones([(x.shape[0] - c) // s + 1])")
    == "n >= k, ((n - k) // s) + 1 >= c"
}

test "quotients that no condition depends on never leave a program undecided" {
  var program = "size k, n; assume n > 100; assume k > 100"
  for i in 1..=6 {
    program.add(
      "; size s#; size r# = (n - k - #) % s#; size t# = (k - n - #) // s#".replace("#", "{i}")
    )
  }

  expect analyze(program).verdict is :fits(_)
}
