import server/scenarios { CommandResult, run_command }
import ./checker { check }
import ./helpers { analyze }
import ./main { with_tool }
import ./report

// A size that's divided by the fixed number `K`, where `#` is the size's name.
table Division | code: Str {
  plain        | "# // K"
  shifted      | "(# - 5) // K"
  scaled       | "(3*# + 1) // K"
  twice        | "2*(# // K) // K"
  squared      | "(#*# + #) // (K*K + K)"
  difference   | "(# - b) // K"
  given        | "# // heads"
}

// Returns the least size that keeps its quotients at 1 or more, while `b` is 1.
fn Division.least(self, divisor: Integer) -> Integer {
  (numerator, denominator) = match self {
    :plain | :squared | :given => (divisor, 1)
    :shifted => (divisor.add_int(5), 1)
    :scaled => (divisor.add_int(1), 3)
    :twice => (divisor.add_int(1).shr(1).mul(divisor), 1)
    :difference => (divisor.add_int(1), 1)
  }

  (numerator.div_rem_floor(Integer.from_int(denominator)) else panic("it isn't 0")).quotient
}

type Base = Int where 4 <= it <= 40
type Exponent = Int where 1 <= it <= 20
type Divisions = List<(Division, Base, Exponent)> where 1 <= it.size <= 3

test "a program fits if the least sizes that keep its quotients at 1 or more meet its conditions" (
  divisions: Divisions,
  is_one_axis: Bool,
  is_capped: Bool,
) {
  set_time_limit(120s)
  var program = "size b", given: Sizes = Map(), names = List<Text>(), quotients = List<Text>()
  var assumed = ""
  for at, (division, base, exponent) in divisions {
    divisor = Integer.from_int(base).pow(exponent)
    if division is :given {
      program.add("\nsize heads{at}")
      given["heads{at}"] = divisor
    }

    names.push("n{at}")
    code = division.code.replace("#", "n{at}").replace("heads", "heads{at}")
    quotients.push("({code.replace("K", "{divisor}")})")
    assumed.add("\nassume n{at} <= {division.least(divisor)}")
  }

  program.add("\ninput x: [b, {names.join(", ")}, 768]")
  lengths = quotients.join(if is_one_axis { "*" } else { ", " })
  program.add("\ny = reshape(x, [b, {lengths}, -1])")

  // Sizes that are larger than the least won't do once they're assumed away.
  if is_capped { program.add(assumed) }
  expect check(program, given).verdict is :fits(_)
}

fn example_for(program: Str) -> Text {
  text = report.write(analyze(program))
  text.cut_text("For example, ").1?.trim_suffix(".\n") else text
}

test "a size that either of two could make up for waits until the others are raised" {
  expect example_for("input x: [h, w, 3]; y = reshape(x, [(h*w) // 256, h // 16, w // 16, -1])")
    == "h = 16, w = 16"
}

test "a chain of differences is raised from its end" {
  expect example_for(
    "input x: [a, b, c]; y = reshape(x, [(a - b) // 40, (b - c) // 40, c // 40, -1])"
  ) == "a = 120, b = 80, c = 40"
}

test "the least sizes are raised further for other conditions" {
  expect example_for("input x: [n, 768]; size m; assume m == n + 1; y = reshape(x, [n // 4, -1])")
    == "m = 5, n = 4"
  expect example_for(
    "input x: [b, t, d]; size h; assume h == 32; y = reshape(x, [b, t, -1, d // h])"
  ) == "d = 32, h = 32"
}

test "the quotient behind a remainder needn't be 1 or more" {
  expect example_for("input x: [n, 768]; size left = n % 1001; y = reshape(x, [n // 4, -1])")
    == "n = 4"
}

test "reshapes by a quotient fit, with the least sizes as their example" with scenarios {
  with_tool(() => {
    input = """
      input x: [b, h, w, 3]
      y = reshape(x, [b, (h // 16)*(w // 16), -1])
      input e: [n, 768]
      z = reshape(e, [n // 4, -1])
      """
    stdout = """
      Shapes
        1  x                                             [b, h, w, 3]
        2  y = reshape(x, [b, (h // 16)*(w // 16), -1])  [b, (h // 16)*(w // 16), 3*h*w / ((h // 16)*(w // 16))]
        3  e                                             [n, 768]
        4  z = reshape(e, [n // 4, -1])                  [n // 4, 768*n / (n // 4)]

      Conditions
        2  (h // 16)*(w // 16) >= 1            (h // 16)*(w // 16): an axis of (h // 16)*(w // 16) must not be empty
        2  3*h*w % ((h // 16)*(w // 16)) == 0  reshape(x, [b, (h // 16)*(w // 16), -1]): the element count, 3*b*h*w, must be a multiple of b*(h // 16)*(w // 16)
        4  n >= 4                              n // 4: an axis of n // 4 must not be empty
        4  768*n % (n // 4) == 0               reshape(e, [n // 4, -1]): the element count, 768*n, must be a multiple of n // 4

      The shapes fit for all sizes of 1 or more that meet the 4 conditions.
        For example, h = 16, n = 4, w = 16.

      """
    expect run_command("", input: input) == CommandResult { stdout }
  })
}

test "a reshape by a quotient fits when its divisor is given" with scenarios {
  with_tool(() => {
    input = """
      input x: [b, t, d]
      size heads
      y = reshape(x, [b, t, -1, d // heads])
      """
    stdout = """
      Shapes
        1  x                                       [b, t, d]
        3  y = reshape(x, [b, t, -1, d // heads])  [b, t, d / (d // 32), d // 32]

      Conditions
        2  heads == 32         heads: --size gives it
        3  d >= 32             d // heads: an axis of d // 32 must not be empty
        3  d % (d // 32) == 0  reshape(x, [b, t, -1, d // heads]): the element count, b*d*t, must be a multiple of b*(d // 32)*t

      The shapes fit for all sizes of 1 or more that meet the 3 conditions.
        For example, d = 32, heads = 32.

      """
    expect run_command("--size heads=32", input: input) == CommandResult { stdout }
  })
}
