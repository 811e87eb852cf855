// Only `squeeze(x)` compares dividends, so these tests go through it.
import server/scenarios { CommandResult, run_command }
import ./helpers { analyze, outcome }
import ./main { with_tool }
import ./squeeze { squeezed }

test "squeeze removes a quotient that can only be 1" with scenarios {
  with_tool(() => {
    input = """
      input x: [n, 3]
      size k
      assume n < 2*k
      y = squeeze(mean(reshape(x, [-1, k, 3]), 1))
      z: [3] = y
      """
    stdout = """
      Shapes
        1  x                                             [n, 3]
        4    reshape(x, [-1, k, 3])                      [n / k, k, 3]
        4    mean(reshape(x, [-1, k, 3]), 1)             [n / k, 3]
        4  y = squeeze(mean(reshape(x, [-1, k, 3]), 1))  [3]
        5  z = y                                         [3]

      Conditions
        3  2*k >= n + 1  n < 2*k: the program assumes it
        4  n % k == 0    reshape(x, [-1, k, 3]): the element count, 3*n, must be a multiple of 3*k

      The shapes fit for all sizes of 1 or more that meet the 2 conditions.
        For example, k = 1, n = 1.

      """
    expect run_command("", input: input) == CommandResult { stdout }
  })
}

test "squeeze removes a rounded quotient, or a slice's length, that can only be 1" {
  expect squeezed("[n // m, 3]", "assume n < 2*m") == "[3] if 2*m >= n + 1, n // m >= 1"
  expect outcome("input x: [h]; size k, s; assume h <= k*s; y = squeeze(x[::k][::s])")
    == "[] if k*s >= h"
}

// Ways to make `q`, whose one axis is the quotient of `N` by `D`.
table Route | code: Str {
  rounded   | "q = ones([(N) // (D)])"
  exact     | "q = ones([(N) / (D)])"
  inferred  | "q = mean(reshape(ones([N]), [-1, D]), 1)"
  sliced    | "q = ones([N])[D - 1::D]"
  mirrored  | "q = ones([-((D - 1 - (N)) // (D))])"
  layer     | "q = ones([(N - (D)) // (D) + 1])"
}

// Ways to keep `N` below `LIMIT`.
table Keeping | code: Str {
  plainly     | "assume N < LIMIT"
  at_most     | "assume LIMIT - 1 >= N"
  with_room   | "assume N + j <= LIMIT"
  scaled      | "assume j*(N) < j*(LIMIT)"
}

// What else is known of the sizes.
table Background | code: Str {
  nothing        | ""
  equal          | "assume k == s"
  fixed          | "assume s == 4"
  multiple       | "assume n % k == 0"
  product        | "assume m*s == 12"
}

table Dividend | code: Str {
  single       | "n"
  area         | "m*n"
  padded       | "n + k - 1"
  cropped      | "n - m"
  shared       | "n*s"
  rounded      | "n // m"
  exact        | "n / m"
}

table Divisor | code: Str {
  single      | "k"
  area        | "k*s"
  padded      | "k + 1"
  fixed       | "1000"
}

test "squeeze removes a quotient if its dividend is below twice its divisor, and no sooner" (
  dividend: Dividend,
  divisor: Divisor,
  route: Route,
  keeping: Keeping,
  background: Background,
  order: [u8; 3],
) {
  set_time_limit(120s)
  (limit, rank) = each(("2*(D)", 0), ("3*(D)", 1))
  lines = [(order[0], route.code), (order[1], keeping.code), (order[2], background.code)]
  before = lines
    .sorted_by(line => line.0)
    .map(line => line.1)
    .join("; ")
    .replace("LIMIT", limit)
    .replace("N", dividend.code)
    .replace("D", divisor.code)
  analysis = analyze("size j, k, m, n, s; {before}; y = squeeze(q)")
  expect analysis.verdict is not :cannot_work(_)
  expect analysis.steps.last()?.value is some(:array(array)) and array.shape.size == rank
}

test "squeeze removes a quotient whose dividend is kept down by way of another size" {
  making = each(Route.all).code.replace("N", "n").replace("D", "k")
  expect outcome("size j, k, n; assume n <= j; assume j < 2*k; {making}; y = squeeze(q)")
    .starts_with("[] if ")
}
