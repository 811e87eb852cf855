import server/scenarios { CommandResult, run_command }
import ./helpers { analyze, outcome, unquoted }
import ./main { with_tool }

fn reshaped(source: Str, target: Str) -> Text {
  outcome("size b, d, h, m, n; input x: {source}; y = reshape(x, {target})")
}

test "the order of factors doesn't matter to a reshape" {
  expect reshaped("[m, n, 6]", "[2*n, m*3]") == "[2*n, 3*m]"
  expect reshaped("[m + 1, m + 1]", "[m*m + 2*m + 1]") == "[m*m + 2*m + 1]"
  expect reshaped("[1, 1]", "[]") == "[]"
}

test "counts that differ give a condition, without the axes that they share" {
  expect reshaped("[b, m, n]", "[b, 784]") == "[b, 784] if m*n == 784"
  expect reshaped("[b + 1, m]", "[n, b + 1]") == "[n, b + 1] if m == n"
  expect reshaped("[m, n]", "[m]") == "[m] if n == 1"
}

test "counts that can never match are refused" {
  expect reshaped("[n, 3]", "[n, 4]")
    == "reshape(x, [n, 4]): the element counts, 3*n and 4*n, must match"
  expect reshaped("[2*m + 1]", "[2, n]")
    == "reshape(x, [2, n]): the element counts, 2*m + 1 and 2*n, must match"
}

test "a -1 is inferred" {
  expect reshaped("[b, m, n]", "[n, -1]") == "[n, b*m]"
  expect reshaped("[b + 1, d]", "[b + 1, -1, h]") == "[b + 1, d / h, h] if d % h == 0"
  expect reshaped("[10]", "[-1, 3]")
    == "reshape(x, [-1, 3]): the element count, 10, must be a multiple of 3"
  expect reshaped("[n]", "[-1, -1]") == "mistake: only one axis can be -1"
  expect reshaped("[n]", "[-2]") == "-2: an axis of -2 must not be empty"
}

test "splitting an axis and merging it again gives it back" {
  expect outcome("size h; input x: [t, d]; y = reshape(reshape(x, [t, h, -1]), [t, -1])")
    == "[t, d] if d % h == 0"
}

test "flatten merges all axes, and squeeze removes axes of 1" {
  expect outcome("input x: [m, 2, n]; y = flatten(x)") == "[2*m*n]"
  expect outcome("input x: [1, m, n]; y = squeeze(x, [0, -1])") == "[m] if n == 1"
  expect outcome("input x: [2]; y = squeeze(x, 0)")
    == "squeeze(x, 0): axis 0, of length 2, must be 1 to be removed"
}

test "a count that isn't a square can't fill one" {
  expect reshaped("[784]", "[n, n]") == "[n, n] if n*n == 784"
  expect reshaped("[785]", "[n, n]")
    == "reshape(x, [n, n]): the element counts, 785 and n*n, must match"
}

test "a count's condition is stated without a quotient that cancels" {
  expect outcome("size h; input x: [d]; y = reshape(reshape(x, [h, -1]), [12])")
    == "[12] if d % h == 0, d == 12"
}

// Ways to hand on the size `#` as it is.
type Relay = named | worked_out | passed

type Relays = List<Relay> where it.size <= 4

// Reshapes x to `target`, in which `#` is a size that has come by each of the relays in turn.
fn relayed(size: Str, relays: [Relay], target: Str) -> Text {
  var definitions = "", body = "y = reshape(x, {target.replace("#", "s{relays.size}")})"
  for at, relay in reverse relays {
    (from, to) = ("s{at}", "s{at + 1}")
    if relay is :passed {
      definitions.add("def f{at}({to}: size):; {body}; return y; ")
    }

    body = match relay {
      :named => "size {to} = {from}; {body}"
      :worked_out => "size {to} = (4*{from} + 3) // 2**2; {body}"
      :passed => "y = f{at}({from})"
    }
  }

  "{definitions}input x: [6, n]; size s0 = {size}; {body}"
}

test "naming a reshape's -1 never changes the shapes or the verdict" (relays: Relays) {
  target = each("[#]", "[#, 4]", "[n, #, 2]", "[n, 4, #]", "[#, -1]", "[#, #]", "[0, #]")
  expect unquoted(outcome(relayed(each("-1", "2 - 3"), relays, target)))
    == unquoted(outcome("input x: [6, n]; y = reshape(x, {target.replace("#", "-1")})"))
}

test "a -1 that uses an unknown size or an array's axis is an empty axis" (relays: Relays) {
  size = each("n - 2", "n - n - 1", "(-1)**(n**0)", "x.shape[0] - 7", "ones([1]).shape[0] - 2")
  expect analyze(relayed(size, relays, "[#, 2]"), [("n", 1)]).verdict is :cannot_work(misfit)
    and misfit.problem == "an axis of -1 must not be empty"
}

test "a -1 that reaches a reshape by a name means the rest" with scenarios {
  with_tool(() => {
    input = """
      def rows(x, n: size, d: size):
          return reshape(x, [n, d])

      input x: [6, 4]
      y = rows(x, -1, 8)
      input v: [m, 4]
      size rest = -1
      z = reshape(v, [rest, 8])
      """
    stdout = """
      Shapes
          4  x                          [6, 4]
        5>1  x = x                      [6, 4]
        5>1  n                          = -1
        5>1  d                          = 8
        5>2  return reshape(x, [n, d])  [3, 8]
          5  y = rows(x, -1, 8)         [3, 8]
          6  v                          [m, 4]
          7  rest                       = -1
          8  z = reshape(v, [rest, 8])  [m / 2, 8]

      Conditions
        8  m % 2 == 0  reshape(v, [rest, 8]): the element count, 4*m, must be a multiple of 8

      The shapes fit for all sizes of 1 or more that meet the condition.
        For example, m = 2.

      """
    expect run_command("", input: input) == CommandResult { stdout }
  })
}

test "a named -1 and a written one are refused together" with scenarios {
  with_tool(() => {
    input = "size rest = -1\ninput x: [6, 4]\ny = reshape(x, [rest, -1])\n"
    stderr = "shapes: -:3:23: only one axis can be -1\n"
    expect run_command("", input: input) == CommandResult { exit_code: 2, stderr }
  })
}
