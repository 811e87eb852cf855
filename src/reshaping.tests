import ./helpers { analyze, outcome, unquoted, warnings_in }

fn reshaped(source: Str, target: Str) -> Text {
  outcome("size b, d, h, m, n; input x: {source}; y = reshape(x, {target})")
}

test "the order of factors doesn't matter to a reshape" {
  expect reshaped("[m, n, 6]", "[2*n, m*3]") == "[2*n, 3*m]"
  expect reshaped("[m + 1, m + 1]", "[m*m + 2*m + 1]") == "[m*m + 2*m + 1]"
  expect reshaped("[1, 1]", "[]") == "[]"
}

test "counts that differ give a condition, without the axes that they share" {
  expect reshaped("[b, m, n]", "[b, 784]") == "[b, 784] if m*n == 784"
  expect reshaped("[b + 1, m]", "[n, b + 1]") == "[n, b + 1] if m == n"
  expect reshaped("[m, n]", "[m]") == "[m] if n == 1"
}

test "counts that can never match are refused" {
  expect reshaped("[n, 3]", "[n, 4]")
    == "reshape(x, [n, 4]): the element counts, 3*n and 4*n, must match"
  expect reshaped("[2*m + 1]", "[2, n]")
    == "reshape(x, [2, n]): the element counts, 2*m + 1 and 2*n, must match"
}

test "a -1 is inferred" {
  expect reshaped("[b, m, n]", "[n, -1]") == "[n, b*m]"
  expect reshaped("[b + 1, d]", "[b + 1, -1, h]") == "[b + 1, d / h, h] if d % h == 0"
  expect reshaped("[10]", "[-1, 3]")
    == "reshape(x, [-1, 3]): the element count, 10, must be a multiple of 3"
  expect reshaped("[n]", "[-1, -1]") == "mistake: only one axis can be -1"
  expect reshaped("[n]", "[-2]") == "-2: an axis of -2 must not be empty"
}

test "splitting an axis and merging it again gives it back" {
  expect outcome("size h; input x: [t, d]; y = reshape(reshape(x, [t, h, -1]), [t, -1])")
    == "[t, d] if d % h == 0"
}

test "flatten merges all axes, and squeeze removes axes of 1" {
  expect outcome("input x: [m, 2, n]; y = flatten(x)") == "[2*m*n]"
  expect outcome("input x: [1, m, n]; y = squeeze(x, [0, -1])") == "[m] if n == 1"
  expect outcome("input x: [2]; y = squeeze(x, 0)")
    == "squeeze(x, 0): axis 0, of length 2, must be 1 to be removed"
}

fn squeezed(shape: Str, assumed: Str = "") -> Text {
  outcome("size m, n; {assumed}; input x: {shape}; y = squeeze(x)")
}

test "squeeze without an axis keeps an axis that could be 1, on the condition that it isn't" {
  expect squeezed("[n, 1]") == "[n] if n >= 2"
  expect squeezed("[n, 1, m, n]") == "[n, m, n] if n >= 2, m >= 2"
  expect squeezed("[m*n]") == "[m*n] if m*n >= 2"
  expect squeezed("[n - 2]") == "[n - 2] if n >= 3, n >= 4"
  expect squeezed("[n // 2]") == "[n // 2] if n >= 2, n >= 4"
}

test "squeeze without an axis asks nothing of an axis that the conditions settle" {
  expect squeezed("[n + 1, 1, m + n]") == "[n + 1, m + n]"
  expect squeezed("[n*n - 3*n + 4]") == outcome("input x: [n*n - 3*n + 4]")
  expect squeezed("[n, 3]", "assume n > 4") == "[n, 3] if n >= 5"
  expect squeezed("[n, 3]", "assume n == 1") == "[3] if n == 1"
  expect squeezed("[n, 3]", "assume n < 2") == "[3] if n <= 1"
  expect squeezed("[n - m, 3]", "assume n == m + 1") == "[3] if n == m + 1"
  expect squeezed("[m, 3, n]", "assume m*n == 1") == "[3] if m*n == 1"
  expect squeezed("[m, n]", "assume m + n == 3") == "[m] if m + n == 3, m >= 2"
}

test "squeeze without an axis still needs its array" {
  expect outcome("y = squeeze({each("", "axis=0")})")
    == "mistake: `squeeze(array, axis)` needs `array`"
}

test "squeeze without an axis can be part of a size or a declared shape" {
  expect outcome("input x: [1, 3]; size k = squeeze(x).shape[0]") == "3"
  expect outcome("def f(a) -> squeeze(a).shape:; a = a[0]; return a; y = f(ones([1, 3]))") == "[3]"
}

test "given sizes keep the warnings after a squeeze, though they change its number of axes" {
  program = "input c: [n, 1]; y = squeeze(c) - c"
  expect warnings_in(program, each([], [("n", 1)], [("n", 2)]))
    == ["squeeze(c) - c stretches both sides"]
  expect analyze(program, [("n", 1)]).verdict is :fits(_)
}

test "a count that isn't a square can't fill one" {
  expect reshaped("[784]", "[n, n]") == "[n, n] if n*n == 784"
  expect reshaped("[785]", "[n, n]")
    == "reshape(x, [n, n]): the element counts, 785 and n*n, must match"
}

test "a count's condition is stated without a quotient that cancels" {
  expect outcome("size h; input x: [d]; y = reshape(reshape(x, [h, -1]), [12])")
    == "[12] if d % h == 0, d == 12"
}

// Ways to hand on the size `#` as it is.
type Relay = named | worked_out | passed

type Relays = List<Relay> where it.size <= 4

// Reshapes x to `target`, in which `#` is a size that has come by each of the relays in turn.
fn relayed(size: Str, relays: [Relay], target: Str) -> Text {
  var definitions = "", body = "y = reshape(x, {target.replace("#", "s{relays.size}")})"
  for at, relay in reverse relays {
    (from, to) = ("s{at}", "s{at + 1}")
    if relay is :passed {
      definitions.add("def f{at}({to}: size):; {body}; return y; ")
    }

    body = match relay {
      :named => "size {to} = {from}; {body}"
      :worked_out => "size {to} = (4*{from} + 3) // 2**2; {body}"
      :passed => "y = f{at}({from})"
    }
  }

  "{definitions}input x: [6, n]; size s0 = {size}; {body}"
}

test "naming a reshape's -1 never changes the shapes or the verdict" (relays: Relays) {
  target = each("[#]", "[#, 4]", "[n, #, 2]", "[n, 4, #]", "[#, -1]", "[#, #]", "[0, #]")
  expect unquoted(outcome(relayed(each("-1", "2 - 3"), relays, target)))
    == unquoted(outcome("input x: [6, n]; y = reshape(x, {target.replace("#", "-1")})"))
}

test "a -1 that uses an unknown size or an array's axis is an empty axis" (relays: Relays) {
  size = each("n - 2", "n - n - 1", "(-1)**(n**0)", "x.shape[0] - 7", "ones([1]).shape[0] - 2")
  expect analyze(relayed(size, relays, "[#, 2]"), [("n", 1)]).verdict is :cannot_work(misfit)
    and misfit.problem == "an axis of -1 must not be empty"
}

test "squeeze removes a rounded quotient, or a slice's length, that can only be 1" {
  expect squeezed("[n // m, 3]", "assume n < 2*m") == "[3] if 2*m >= n + 1, n // m >= 1"
  expect outcome("input x: [h]; size k, s; assume h <= k*s; y = squeeze(x[::k][::s])")
    == "[] if k*s >= h"
}

// Ways to make `q`, whose one axis is the quotient of `N` by `D`.
table Route | code: Str {
  rounded   | "q = ones([(N) // (D)])"
  exact     | "q = ones([(N) / (D)])"
  inferred  | "q = mean(reshape(ones([N]), [-1, D]), 1)"
  sliced    | "q = ones([N])[D - 1::D]"
  mirrored  | "q = ones([-((D - 1 - (N)) // (D))])"
  layer     | "q = ones([(N - (D)) // (D) + 1])"
}

// Ways to keep `N` below `LIMIT`.
table Keeping | code: Str {
  plainly     | "assume N < LIMIT"
  at_most     | "assume LIMIT - 1 >= N"
  with_room   | "assume N + j <= LIMIT"
  scaled      | "assume j*(N) < j*(LIMIT)"
}

// What else is known of the sizes.
table Background | code: Str {
  nothing        | ""
  equal          | "assume k == s"
  fixed          | "assume s == 4"
  multiple       | "assume n % k == 0"
  product        | "assume m*s == 12"
}

table Dividend | code: Str {
  single       | "n"
  area         | "m*n"
  padded       | "n + k - 1"
  cropped      | "n - m"
  shared       | "n*s"
  rounded      | "n // m"
  exact        | "n / m"
}

table Divisor | code: Str {
  single      | "k"
  area        | "k*s"
  padded      | "k + 1"
  fixed       | "1000"
}

test "squeeze removes a quotient if its dividend is below twice its divisor, and no sooner" (
  dividend: Dividend,
  divisor: Divisor,
  route: Route,
  keeping: Keeping,
  background: Background,
  order: [u8; 3],
) {
  set_time_limit(120s)
  (limit, rank) = each(("2*(D)", 0), ("3*(D)", 1))
  lines = [(order[0], route.code), (order[1], keeping.code), (order[2], background.code)]
  before = lines
    .sorted_by(line => line.0)
    .map(line => line.1)
    .join("; ")
    .replace("LIMIT", limit)
    .replace("N", dividend.code)
    .replace("D", divisor.code)
  analysis = analyze("size j, k, m, n, s; {before}; y = squeeze(q)")
  expect analysis.verdict is not :cannot_work(_)
  expect analysis.steps.last()?.value is some(:array(array)) and array.shape.size == rank
}

test "squeeze removes a quotient whose dividend is kept down by way of another size" {
  making = each(Route.all).code.replace("N", "n").replace("D", "k")
  expect outcome("size j, k, n; assume n <= j; assume j < 2*k; {making}; y = squeeze(q)")
    .starts_with("[] if ")
}
