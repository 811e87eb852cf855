// Tests the command line, the exit codes and the examples, with the real main on a simulated
// machine.
import server/scenarios { CommandResult, run_command, write_file }

// Sets up the machine for `run_command`. Other modules' tests use it too, to check a whole report.
pub fn with_tool(scene: fn()) {
  files = [("fits.shapes", "input x: [m, n]\ny: [n, n] = x\n"), ("typo.shapes", "\ny = z\n")]
  scenarios.run(main, autostart: false, files: files.map(x => (x.0, x.1.bytes)), scene)
}

test "a program that fits lists its shapes and conditions" with scenarios {
  with_tool(() => {
    stdout = """
      Shapes
        1  x      [m, n]
        2  y = x  [m, n]

      Conditions
        2  m == n  y = x: axis 0 and its declared length, m and n, must match

      The shapes fit for all sizes of 1 or more that meet the condition.
        For example, m = 1, n = 1.

      """
    expect run_command("fits.shapes") == CommandResult { stdout }
    expect run_command("", input: "")
      == CommandResult { stdout: "The shapes fit for all sizes of 1 or more.\n" }
  })
}

test "checking stops at the first operation that cannot work" with scenarios {
  with_tool(() => {
    stdout = """
      Shapes
        1  x      [3]
        2  y = x  [3]

      Error on line 2: y = x cannot work
        Axis 0 and its declared length, 3 and 4, must match.

      """
    expect run_command("-", input: "input x: [3]\ny: [4] = x\nz: [5] = x")
      == CommandResult { exit_code: 1, stdout }
  })
}

test "a program that can't be read exits with 2" with scenarios {
  with_tool(() => {
    expect run_command("typo.shapes")
      == CommandResult { exit_code: 2, stderr: "shapes: typo.shapes:2:5: `z` isn't defined\n" }
    expect run_command("x")
      == CommandResult { exit_code: 2, stderr: "shapes: \"x\": no such file or folder\n" }
  })
}

test "a warning only fails the check with --strict" with scenarios {
  with_tool(() => {
    input = "input guess: [n, 1]\ninput truth: [n]\nerror = guess - truth"
    stdout = """
      Shapes
        1  guess                  [n, 1]
        2  truth                  [n]
        3  error = guess - truth  [n, n]

      Warning on line 3: guess - truth stretches both sides
        [n, 1] and [n] are both repeated to fill a larger array.
        If that's meant, give both sides as many axes by using None, as in a[:, None] * b[None, :].

      The shapes fit for all sizes of 1 or more, with 1 warning.

      """
    expect run_command("", input: input) == CommandResult { stdout }
    expect run_command("--strict", input: input) == CommandResult { exit_code: 1, stdout }
    expect run_command("--strict fits.shapes").exit_code == 0
  })
}

test "--size checks the program for the sizes that it will really have" with scenarios {
  with_tool(() => {
    both = run_command("fits.shapes --size m=3 -s n=3")
    expect both.exit_code == 0 and both.stdout.contains("y = x  [3, 3]\n")
    expect run_command("fits.shapes --size m=3").stdout.contains("  2  n == 3  ")
    expect run_command("fits.shapes --size m=3 --size n=4").exit_code == 1
  })
}

test "a report for given sizes lists them among its conditions" with scenarios {
  with_tool(() => {
    stdout = """
      Shapes
        1  x      [3, 3]
        2  y = x  [3, 3]

      Conditions
        1  m == 3  m: --size gives it
        1  n == 3  n: --size gives it

      The shapes fit for all sizes of 1 or more that meet the 2 conditions.
        For example, m = 3, n = 3.

      """
    expect run_command("fits.shapes --size m=3 --size n=3") == CommandResult { stdout }
  })
}

test "--size settles what's undecided, with numbers of any length" with scenarios {
  with_tool(() => {
    input = "size side\ninput x: [n, n, 2]\ny = reshape(x, [side, side])"
    expect run_command("", input: input).stdout.contains("\nUndecided: ")

    // The two counts differ by 1, in their 39th digit.
    near = run_command("-s n=11749380235262596085 -s side=16616132878186749607", input: input)
    expect near.exit_code == 1 and near.stdout.contains("Error on line 3: ")
    expect near.stdout.contains(
      "276095871825558675453687433307714654450 and 276095871825558675453687433307714654449"
    )
  })
}

test "--size refuses what it can't use" with scenarios {
  with_tool(() => {
    for (arguments, message) in [
      ("m=0", "--size m=0: expected NAME=N, where N is 1 or more"),
      ("m=-1", "--size m=-1: expected NAME=N, where N is 1 or more"),
      ("m", "--size m: expected NAME=N, where N is 1 or more"),
      ("m=1 --size m=2", "--size gives `m` twice"),
      ("x=1", "--size: the program has no unknown size named `x`"),
    ] {
      expect run_command("fits.shapes --size {arguments}")
        == CommandResult { exit_code: 2, stderr: "shapes: {message}\n" }
    }
  })
}

test "a file that splits an axis into heads fits, and lists that they divide it" with scenarios {
  with_tool(() => {
    program = """
      input x: [b, t, d]
      size h
      s = reshape(x, [b, t, h, -1])
      q = transpose(s, [0, 2, 1, 3])
      a = q @ swapaxes(q, -1, -2)
      both = stack([a, a], axis=-1)
      flat = flatten(q)

      """
    stdout = """
      Shapes
        1  x                               [b, t, d]
        3  s = reshape(x, [b, t, h, -1])   [b, t, h, d / h]
        4  q = transpose(s, [0, 2, 1, 3])  [b, h, t, d / h]
        5    swapaxes(q, -1, -2)           [b, h, d / h, t]
        5  a = q @ swapaxes(q, -1, -2)     [b, h, t, t]
        6  both = stack([a, a], axis=-1)   [b, h, t, t, 2]
        7  flat = flatten(q)               [b*d*t]

      Conditions
        3  d % h == 0  reshape(x, [b, t, h, -1]): the element count, b*d*t, must be a multiple of b*h*t

      The shapes fit for all sizes of 1 or more that meet the condition.
        For example, d = 1, h = 1.

      """
    write_file("heads.shapes", program)
    expect run_command("--strict heads.shapes") == CommandResult { stdout }
  })
}

const attention: [u8] = embed "../examples/attention.shapes"
const images: [u8] = embed "../examples/images.shapes"
const regression: [u8] = embed "../examples/regression.shapes"
const transformer: [u8] = embed "../examples/transformer.shapes"

test "the examples" with scenarios {
  files = [
    ("attention", attention),
    ("images", images),
    ("regression", regression),
    ("transformer", transformer),
  ]
  scenarios.run(main, autostart: false, files: files, () => {
    fitting = run_command("--strict attention")
    expect fitting.exit_code == 0 and fitting.stdout.contains("  7  width % heads == 0  ")
    expect run_command("attention -s width=768 -s heads=12").stdout
      .contains("[batch, 12, time, 64]")
    expect run_command("attention -s width=768 -s heads=10").exit_code == 1
    expect run_command("images").stdout.ends_with("For example, side = 27.\n")

    layers = run_command("--strict transformer")
    expect layers.exit_code == 0 and layers.stdout.contains("  22>14>6  width % heads == 0  ")
    expect run_command("transformer -s width=768 -s heads=10").stdout
      .contains("Error on line 22>14>6: ")

    failing = run_command("regression")
    expect failing.exit_code == 1 and failing.stdout.contains("Error on line 7: padded @ w")
    expect failing.stdout.contains("Warning on line 5: x @ w - truth stretches both sides")
  })
}

type Edit = delete(at: u16) | change(at: u16, byte: u8) | repeat(at: u16, from: u16)

test "a damaged program is checked or refused, and never crashes the tool" (edits: [Edit; 2]) {
  var input = copy each(attention, images, regression, transformer)
  for damage in edits {
    match damage {
      :delete(at) => _ = input.remove(Int(at) % input.size)
      :change(at, byte) => input[Int(at) % input.size] = byte
      :repeat(at, from) => input.insert(Int(at) % input.size, input[Int(from) % input.size])
    }
  }

  analysis = checker.check(input.utf8_lossy()) catch Mistake(_) { return }
  expect report.write(analysis).ends_with(".\n") or analysis.verdict is :cannot_work(_)
}
