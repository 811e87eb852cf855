import server/scenarios { CommandResult, run_command }
import ../constraint { equal, greater }
import ../facts { knowing, signed }
import ../helpers { analyze, name }
import ../main { with_tool }
import ../poly { int }

test "an example can make a signed unknown negative" {
  (q, n) = (signed("q"), name("n"))
  sizes = searched_example(knowing([equal(q.times(n), int(-7)), greater(n, int(1))]), [])
  expect sizes?.map((unknown, size) => "{unknown}={size}").sorted() == ["n=7", "q=-1"]
}

test "a program that asks nothing of its sizes fits" {
  expect analyze("size step, start; input x: [1000]; y = x[start % 10::step]").verdict is :fits(_)
}

test "two strided layers can feed a layer of a fixed width" {
  layers = "size k0, k1, s0, s1; y = x[k0 - 1::s0, k0 - 1::s0][k1 - 1::s1, k1 - 1::s1]"
  expect analyze("input x: [h, w]; {layers}; z = reshape(y, [49])").verdict is :fits(_)
}

test "a stack of strided layers fits, whichever of its sizes are named" {
  set_time_limit(120s)
  (kernel, stride, padding) = (each("3", "k", "k#"), each("2", "s", "s#"), each("0", "p"))
  var program = "size k, s, p; input x: [h, w]"
  for layer in 0..each(1..=3) {
    lengths = [0, 1].map(axis => "(x.shape[{axis}] + 2*{padding} - {kernel}) // {stride} + 1")
    program.add("; size k#, s#; x = ones([{lengths.join(", ")}])".replace("#", "{layer}"))
  }

  expect analyze("{program}; y = reshape(x, [49])").verdict is :fits(_)
}

test "the shapes are only said to fit if sizes were found that meet the conditions" with scenarios {
  with_tool(() => {
    input = "size side\ninput x: [n, n, k]\ny = reshape(x, [side, side])\nassume k "
    found = run_command("", input: input + "> 1")
    expect found.exit_code == 0 and found.stdout.ends_with("For example, k = 4, n = 1, side = 2.\n")

    // No sizes meet this one, since the square root of 2 isn't a fraction.
    open = run_command("", input: input + "== 2")
    expect open.exit_code == 1 and open.stdout.contains("\nUndecided: ")
  })
}

test "an undecided report says how to settle it" with scenarios {
  with_tool(() => {
    input = """
      size side
      input x: [n, n, 2]
      y = reshape(x, [side, side])
      """
    stdout = """
      Shapes
        2  x                             [n, n, 2]
        3  y = reshape(x, [side, side])  [side, side]

      Conditions
        3  2*n*n == side*side  reshape(x, [side, side]): the element counts, 2*n*n and side*side, must match

      Undecided: the shapes fit if the conditions are met, but no sizes that meet them all were found.
        They may contradict each other. To settle it, give your sizes with --size NAME=N.

      """
    expect run_command("", input: input) == CommandResult { exit_code: 1, stdout }
  })
}
