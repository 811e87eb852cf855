// These tests run the real main on a simulated machine.
import server/scenarios { CommandResult, run_command, write_file }

// Sets up the machine for `run_command`. Other modules' tests use it too, to check a whole report.
pub fn with_tool(scene: fn()) {
  files = [("fits.shapes", "input x: [m, n]\ny: [n, n] = x\n"), ("typo.shapes", "\ny = z\n")]
  scenarios.run(main, autostart: false, files: files.map(x => (x.0, x.1.bytes)), scene)
}

test "a program that fits lists its shapes and conditions" with scenarios {
  with_tool(() => {
    stdout = """
      Shapes
        1  x      [m, n]
        2  y = x  [m, n]

      Conditions
        2  m == n  y = x: axis 0 and its declared length, m and n, must match

      The shapes fit for all sizes of 1 or more that meet the condition.
        For example, m = 1, n = 1.

      """
    expect run_command("fits.shapes") == CommandResult { stdout }
    expect run_command("", input: "")
      == CommandResult { stdout: "The shapes fit for all sizes of 1 or more.\n" }
  })
}

test "checking stops at the first operation that cannot work" with scenarios {
  with_tool(() => {
    stdout = """
      Shapes
        1  x      [3]
        2  y = x  [3]

      Error on line 2: y = x cannot work
        Axis 0 and its declared length, 3 and 4, must match.

      """
    expect run_command("-", input: "input x: [3]\ny: [4] = x\nz: [5] = x")
      == CommandResult { exit_code: 1, stdout }
  })
}

test "a program that can't be read exits with 2" with scenarios {
  with_tool(() => {
    expect run_command("typo.shapes")
      == CommandResult { exit_code: 2, stderr: "shapes: typo.shapes:2:5: `z` isn't defined\n" }
    expect run_command("x")
      == CommandResult { exit_code: 2, stderr: "shapes: \"x\": no such file or folder\n" }
  })
}

test "a warning only fails the check with --strict" with scenarios {
  with_tool(() => {
    input = "input guess: [n, 1]\ninput truth: [n]\nerror = guess - truth"
    stdout = """
      Shapes
        1  guess                  [n, 1]
        2  truth                  [n]
        3  error = guess - truth  [n, n]

      Warning on line 3: guess - truth stretches both sides
        [n, 1] and [n] are both repeated to fill a larger array.
        If that's meant, give both sides as many axes by using None, as in a[:, None] * b[None, :].

      The shapes fit for all sizes of 1 or more, with 1 warning.

      """
    expect run_command("", input: input) == CommandResult { stdout }
    expect run_command("--strict", input: input) == CommandResult { exit_code: 1, stdout }
    expect run_command("--strict fits.shapes").exit_code == 0
  })
}

test "the shapes are only said to fit if sizes were found that meet the conditions" with scenarios {
  with_tool(() => {
    input = "size side\ninput x: [n, n, k]\ny = reshape(x, [side, side])\nassume k "
    found = run_command("", input: input + "> 1")
    expect found.exit_code == 0 and found.stdout.ends_with("For example, k = 4, n = 1, side = 2.\n")

    // No sizes meet this one, since the square root of 2 isn't a fraction.
    open = run_command("", input: input + "== 2")
    expect open.exit_code == 1 and open.stdout.contains("\nUndecided: ")
  })
}

test "--size checks the program for the sizes that it will really have" with scenarios {
  with_tool(() => {
    both = run_command("fits.shapes --size m=3 -s n=3")
    expect both.exit_code == 0 and both.stdout.contains("y = x  [3, 3]\n")
    expect run_command("fits.shapes --size m=3").stdout.contains("  2  n == 3  ")
    expect run_command("fits.shapes --size m=3 --size n=4").exit_code == 1
  })
}

test "--size refuses what it can't use" with scenarios {
  with_tool(() => {
    for (arguments, message) in [
      ("m=0", "--size m=0: expected NAME=N, where N is 1 or more"),
      ("m=-1", "--size m=-1: expected NAME=N, where N is 1 or more"),
      ("m", "--size m: expected NAME=N, where N is 1 or more"),
      ("m=1 --size m=2", "--size gives `m` twice"),
      ("x=1", "--size: the program has no unknown size named `x`"),
    ] {
      expect run_command("fits.shapes --size {arguments}")
        == CommandResult { exit_code: 2, stderr: "shapes: {message}\n" }
    }
  })
}

const attention: [u8] = embed "../examples/attention.shapes"
const images: [u8] = embed "../examples/images.shapes"
const regression: [u8] = embed "../examples/regression.shapes"
const transformer: [u8] = embed "../examples/transformer.shapes"

test "the examples" with scenarios {
  files = [
    ("attention", attention),
    ("images", images),
    ("regression", regression),
    ("transformer", transformer),
  ]
  scenarios.run(main, autostart: false, files: files, () => {
    fitting = run_command("--strict attention")
    expect fitting.exit_code == 0 and fitting.stdout.contains("  7  width % heads == 0  ")
    expect run_command("attention -s width=768 -s heads=12").stdout
      .contains("[batch, 12, time, 64]")
    expect run_command("attention -s width=768 -s heads=10").exit_code == 1
    expect run_command("images").stdout.ends_with("For example, side = 27.\n")

    layers = run_command("--strict transformer")
    expect layers.exit_code == 0 and layers.stdout.contains("  22>14>6  width % heads == 0  ")
    expect run_command("transformer -s width=768 -s heads=10").stdout
      .contains("Error on line 22>14>6: ")

    failing = run_command("regression")
    expect failing.exit_code == 1 and failing.stdout.contains("Error on line 7: padded @ w")
    expect failing.stdout.contains("Warning on line 5: x @ w - truth stretches both sides")
  })
}

type Edit = delete(at: u16) | change(at: u16, byte: u8) | repeat(at: u16, from: u16)

test "a damaged program is checked or refused, and never crashes the tool" (edits: [Edit; 2]) {
  var input = copy each(attention, images, regression, transformer)
  for damage in edits {
    match damage {
      :delete(at) => _ = input.remove(Int(at) % input.size)
      :change(at, byte) => input[Int(at) % input.size] = byte
      :repeat(at, from) => input.insert(Int(at) % input.size, input[Int(from) % input.size])
    }
  }

  analysis = checker.check(input.utf8_lossy()) catch Mistake(_) { return }
  expect report.write(analysis).ends_with(".\n") or analysis.verdict is :cannot_work(_)
}

test "--size settles what's undecided, with numbers of any length" with scenarios {
  with_tool(() => {
    input = "size side\ninput x: [n, n, 2]\ny = reshape(x, [side, side])"
    expect run_command("", input: input).stdout.contains("\nUndecided: ")

    // The two counts differ by 1, in their 39th digit.
    near = run_command("-s n=11749380235262596085 -s side=16616132878186749607", input: input)
    expect near.exit_code == 1 and near.stdout.contains("Error on line 3: ")
    expect near.stdout.contains(
      "276095871825558675453687433307714654450 and 276095871825558675453687433307714654449"
    )
  })
}

test "a report for given sizes lists them among its conditions" with scenarios {
  with_tool(() => {
    stdout = """
      Shapes
        1  x      [3, 3]
        2  y = x  [3, 3]

      Conditions
        1  m == 3  m: --size gives it
        1  n == 3  n: --size gives it

      The shapes fit for all sizes of 1 or more that meet the 2 conditions.
        For example, m = 3, n = 3.

      """
    expect run_command("fits.shapes --size m=3 --size n=3") == CommandResult { stdout }
  })
}

test "a comment can't hide the lines that follow a lone carriage return" with scenarios {
  with_tool(() => {
    expect run_command("", input: "# weights\rinput x: [3]\ry = x @ ones([4])\r")
      == CommandResult { exit_code: 2, stderr: "shapes: -:1:10: unexpected character U+000D\n" }
  })
}

test "a negative dividend is rounded down" with scenarios {
  with_tool(() => {
    input = "input x: [n]\nsize k\ny = x[-n//2:]\nsize pad = -n % k\nsize blocks = -(-n // k)"
    stdout = """
      Shapes
        1  x              [7]
        3  y = x[-n//2:]  [4]
        4  pad            = 2
        5  blocks         = 3

      Conditions
        1  n == 7  n: --size gives it
        2  k == 3  k: --size gives it

      The shapes fit for all sizes of 1 or more that meet the 2 conditions.
        For example, k = 3, n = 7.

      """
    expect run_command("--size n=7 --size k=3", input: input) == CommandResult { stdout }
  })
}

test "a negative quotient can be a polynomial" with scenarios {
  with_tool(() => {
    input = "input x: [2*n]\nsize q = (1 - 2*n) // 2\nsize r = (1 - 2*n) % 2\ny = x[-2*n/2:]"
    stdout = """
      Shapes
        1  x               [2*n]
        2  q               = -n
        3  r               = 1
        4  y = x[-2*n/2:]  [n]

      The shapes fit for all sizes of 1 or more.

      """
    expect run_command("", input: input) == CommandResult { stdout }
  })
}

test "a negative divisor is refused" with scenarios {
  with_tool(() => {
    input = "input x: [n]\nsize q = -n // -2"
    stdout = """
      Shapes
        1  x  [n]

      Error on line 2: -n // -2 cannot work
        The divisor, -2, must be positive.

      """
    expect run_command("", input: input) == CommandResult { exit_code: 1, stdout }
  })
}

test "`None` isn't a size, even in a function that's never called" with scenarios {
  with_tool(() => {
    message = "`None` can't name a size, so give each unknown length a name, as in `[h, w, 3]`"
    expect run_command("", input: "input img: [None, None, 3]\ny = img + swapaxes(img, 0, 1)\n")
      == CommandResult { exit_code: 2, stderr: "shapes: -:1:13: {message}\n" }
    expect run_command("", input: "def flip(x: [None, 3]):\n    return x.T\n\ninput x: [n, 3]\n")
      == CommandResult { exit_code: 2, stderr: "shapes: -:1:14: {message}\n" }
  })
}

test "reshapes by a quotient fit, with the least sizes as their example" with scenarios {
  with_tool(() => {
    input = """
      input x: [b, h, w, 3]
      y = reshape(x, [b, (h // 16)*(w // 16), -1])
      input e: [n, 768]
      z = reshape(e, [n // 4, -1])
      """
    stdout = """
      Shapes
        1  x                                             [b, h, w, 3]
        2  y = reshape(x, [b, (h // 16)*(w // 16), -1])  [b, (h // 16)*(w // 16), 3*h*w / ((h // 16)*(w // 16))]
        3  e                                             [n, 768]
        4  z = reshape(e, [n // 4, -1])                  [n // 4, 768*n / (n // 4)]

      Conditions
        2  (h // 16)*(w // 16) >= 1            (h // 16)*(w // 16): an axis of (h // 16)*(w // 16) must not be empty
        2  3*h*w % ((h // 16)*(w // 16)) == 0  reshape(x, [b, (h // 16)*(w // 16), -1]): the element count, 3*b*h*w, must be a multiple of b*(h // 16)*(w // 16)
        4  n >= 4                              n // 4: an axis of n // 4 must not be empty
        4  768*n % (n // 4) == 0               reshape(e, [n // 4, -1]): the element count, 768*n, must be a multiple of n // 4

      The shapes fit for all sizes of 1 or more that meet the 4 conditions.
        For example, h = 16, n = 4, w = 16.

      """
    expect run_command("", input: input) == CommandResult { stdout }
  })
}

test "a reshape by a quotient fits when its divisor is given" with scenarios {
  with_tool(() => {
    input = """
      input x: [b, t, d]
      size heads
      y = reshape(x, [b, t, -1, d // heads])
      """
    stdout = """
      Shapes
        1  x                                       [b, t, d]
        3  y = reshape(x, [b, t, -1, d // heads])  [b, t, d / (d // 32), d // 32]

      Conditions
        2  heads == 32         heads: --size gives it
        3  d >= 32             d // heads: an axis of d // 32 must not be empty
        3  d % (d // 32) == 0  reshape(x, [b, t, -1, d // heads]): the element count, b*d*t, must be a multiple of b*(d // 32)*t

      The shapes fit for all sizes of 1 or more that meet the 3 conditions.
        For example, d = 32, heads = 32.

      """
    expect run_command("--size heads=32", input: input) == CommandResult { stdout }
  })
}

test "a file that splits an axis into heads fits, and lists that they divide it" with scenarios {
  with_tool(() => {
    program = """
      input x: [b, t, d]
      size h
      s = reshape(x, [b, t, h, -1])
      q = transpose(s, [0, 2, 1, 3])
      a = q @ swapaxes(q, -1, -2)
      both = stack([a, a], axis=-1)
      flat = flatten(q)

      """
    stdout = """
      Shapes
        1  x                               [b, t, d]
        3  s = reshape(x, [b, t, h, -1])   [b, t, h, d / h]
        4  q = transpose(s, [0, 2, 1, 3])  [b, h, t, d / h]
        5    swapaxes(q, -1, -2)           [b, h, d / h, t]
        5  a = q @ swapaxes(q, -1, -2)     [b, h, t, t]
        6  both = stack([a, a], axis=-1)   [b, h, t, t, 2]
        7  flat = flatten(q)               [b*d*t]

      Conditions
        3  d % h == 0  reshape(x, [b, t, h, -1]): the element count, b*d*t, must be a multiple of b*h*t

      The shapes fit for all sizes of 1 or more that meet the condition.
        For example, d = 1, h = 1.

      """
    write_file("heads.shapes", program)
    expect run_command("--strict heads.shapes") == CommandResult { stdout }
  })
}

test "an undecided report says how to settle it" with scenarios {
  with_tool(() => {
    input = """
      size side
      input x: [n, n, 2]
      y = reshape(x, [side, side])
      """
    stdout = """
      Shapes
        2  x                             [n, n, 2]
        3  y = reshape(x, [side, side])  [side, side]

      Conditions
        3  2*n*n == side*side  reshape(x, [side, side]): the element counts, 2*n*n and side*side, must match

      Undecided: the shapes fit if the conditions are met, but no sizes that meet them all were found.
        They may contradict each other. To settle it, give your sizes with --size NAME=N.

      """
    expect run_command("", input: input) == CommandResult { exit_code: 1, stdout }
  })
}

test "a limit on a quotient is listed as a condition on its dividend" with scenarios {
  with_tool(() => {
    input = """
      size n, k, s, m
      y = ones([(n - k) // s + 1])
      z = ones([m // 4 - 2])
      """
    stdout = """
      Shapes
        2  y = ones([(n - k) // s + 1])  [((n - k) // s) + 1]
        3  z = ones([m // 4 - 2])        [(m // 4) - 2]

      Conditions
        2  n >= k   (n - k) // s + 1: an axis of ((n - k) // s) + 1 must not be empty
        3  m >= 12  m // 4 - 2: an axis of (m // 4) - 2 must not be empty

      The shapes fit for all sizes of 1 or more that meet the 2 conditions.
        For example, k = 1, m = 12, n = 1, s = 1.

      """
    expect run_command("", input: input) == CommandResult { stdout }
  })
}

test "an error that contradicts an unstretched axis says how to stretch it" with scenarios {
  with_tool(() => {
    input = """
      input x: [n]
      y = x + ones([3])
      z = x + ones([4])
      """
    stdout = """
      Shapes
        1  x                  [n]
        2    ones([3])        [3]
        2  y = x + ones([3])  [3]
        3    ones([4])        [4]

      Conditions
        2  n == 3  x + ones([3]): the lined-up axes, n and 3, must match

      Error on line 3: x + ones([4]) cannot work
        The lined-up axes, n and 4, must match.
        That needs n == 4, which contradicts:
          n == 3  from line 2: x + ones([3])
        Line 2 could also stretch an axis, if it were 1. If it is, say so with `assume` first.

      """
    expect run_command("", input: input) == CommandResult { exit_code: 1, stdout }
  })
}
