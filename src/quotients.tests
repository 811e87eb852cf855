import ./helpers { analyze, outcome }
import ./report

fn size_of(expression: Str) -> Text { outcome("size d, h, n; size result = {expression}") }

test "a quotient that's a polynomial needs no condition" {
  expect size_of("(6*n*h + 2*h) / (2*h)") == "3*n + 1"
  expect size_of("(2*n + 3) // 2") == "n + 1"
  expect size_of("(2*n + 3) % 2") == "1"
}

test "any other exact quotient needs its divisor to divide" {
  expect size_of("n*d / (n*h)") == "d / h if d % h == 0"
  expect size_of("3*(d / h) + d / h") == "4*(d / h) if d % h == 0"
  expect size_of("7 / 2") == "7 / 2: the dividend, 7, must be a multiple of 2"
  expect size_of("(2*n + 1) / 2") == "(2*n + 1) / 2: the dividend, 2*n + 1, must be a multiple of 2"
  expect outcome("size n; assume n % 2 == 0; size m = (n + 1) // 2") == "n / 2 if n % 2 == 0"
}

test "a quotient and its divisor recombine" {
  expect size_of("n*h*(d / h)") == "d*n if d % h == 0"
  expect size_of("n // 2 + (n + 1) // 2") == "n"
  expect size_of("2*(n // 2)") == "2*(n // 2)"
}

test "rounding down twice is one division" {
  expect size_of("((n + 1) // 2 + 1) // 2") == "(n + 3) // 4"
}

test "only sizes that aren't negative are divided, and never by 0" {
  expect size_of("(n - 3) // 2 + 1") == "((n - 3) // 2) + 1 if n >= 3"
  expect size_of("n // (h - 1)") == "n // (h - 1) if h >= 2"
  expect size_of("n / 0") == "n / 0: the divisor, 0, must be positive"
}

test "a bound on a rounded quotient is stated as one on the input" {
  expect outcome("input x: [n // 2]") == "[n // 2] if n >= 2"
  expect outcome("input x: [n]; y = x[::2][::2][2:]") == "[((n + 3) // 4) - 2] if n >= 9"
  expect outcome("input x: [n]; assume n // 3 <= 4") == "[n] if n <= 14"
}

test "a long quotient gets a short name, which the report explains" {
  text = report.write(analyze("input x: [(training_samples + validation_samples + 9) // 10]"))
  expect text.contains("x  [$1]")
  expect text.contains("where $1 = (training_samples + validation_samples + 9) // 10")

  without_arrays =
    "size training_samples, test_samples; assume (training_samples + test_samples + 9) // 1000 == 5"
  expect report.write(analyze(without_arrays)).contains("where $1 = ")
}

test "rounding down is never blamed for conditions that were already impossible" {
  // No `n` meets the first line's condition, though the checker can't show that.
  analysis = analyze("input x: [(n + 4) / (4*n)]; size left_over = 4 % n")
  expect analysis.verdict is :undecided
}

test "a high power is divided by a long sum without multiplying it out" {
  (sizes, sum) = ("size a, b, c, d, e, f, g, h", "(a + b + c + d + e + f + g + h)")
  expect outcome("{sizes}; size q = a**30*{sum} / {sum}") == "a" + "*a".repeat(29)
  expect outcome("{sizes}; size q = a**30 // {sum}") == "$1"
}

const padding = "input x: [n]; size k; size pad = -n % k; size blocks = -(-n // k)"

test "rounding up by a negative dividend needs no condition" {
  expect outcome("{padding}; y = x[-n//2:]") == "[(n + 1) // 2]"
  expect outcome("{padding}; y = ones([blocks, k])") == "[(k + n - 1) // k, k]"
  expect outcome("{padding}; y = reshape(zeros([n + pad]), [-1, k])") == "[(k + n - 1) // k, k]"
}
