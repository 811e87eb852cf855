import server/scenarios { CommandResult, run_command }
import ./helpers { analyze, outcome }
import ./main { with_tool }

test "an input's shape declares its names" {
  expect outcome("input x: [rows, 2*(n + 1)**2]") == "[rows, 2*n*n + 4*n + 2]"
  expect outcome("input x: []") == "[]"
  expect outcome("size n; size m = 3*n; input x: [m, n]") == "[3*n, n]"
}

test "no axis is empty" {
  expect outcome("input x: [n - 2]") == "[n - 2] if n >= 3"
  expect outcome("input x: [0]") == "0: an axis of 0 must not be empty"
}

test "an assumption is listed once, and can't contradict another" {
  expect outcome("input x: [m, n]; assume m > n; assume m >= 2") == "[m, n] if m >= n + 1"
  expect outcome("input x: [m, n]; assume m < n; assume n <= m") == "n <= m: the program assumes it"
}

test "a declared shape is checked" {
  expect outcome("input x: [m*n]; y: [n*m] = x") == "[m*n]"
  expect outcome("size k; input x: [m]; y: [k] = x") == "[m] if m == k"
  expect outcome("input x: [m]; y: [m + 1] = x")
    == "y = x: axis 0 and its declared length, m and m + 1, must match"
  expect outcome("input x: [m]; y: [m, 1] = x") == "y = x: its shape is [m], but [m, 1] is declared"
}

test "names are used for one thing" {
  expect outcome("input x: [n]; y: [nn] = x") == "mistake: `nn` isn't defined"
  expect outcome("input n: [n]") == "mistake: `n` is already defined"
  expect outcome("input x: [n]; n = x")
    == "mistake: `n` is a size, so it can't be assigned an array"
  expect outcome("input x: [n]; size m = x")
    == "mistake: `x` is an array, but a size is needed here"
  expect outcome("input x: [n**n]") == "mistake: expected a fixed number"
  expect outcome("input x: [1.5]") == "mistake: expected a size, such as `2*n + 1`"
}

test "every intermediate shape is listed, in the order it's worked out" {
  steps = analyze("input x: [n]; y = -exp(x * -2) + ones([3, # rows; 1])").steps
  expect steps.map(step => copy step.site.text) == [
    "x",
    "x * -2",
    "exp(x * -2)",
    "-exp(x * -2)",
    "ones([3, 1])",
    "y = -exp(x * -2) + ones([3, 1])",
  ]
}

test "an assumption is quoted with its brackets" {
  expect outcome("size n; assume (n + 1)*(n + 1) == (2)")
    == "(n + 1)*(n + 1) == (2): the program assumes it"
  expect outcome("size n; assume (n + 1) < n") == "(n + 1) < n: the program assumes it"
}

test "whatever is assumed is quoted as it's written" {
  sides = ["#", "(#)", "((#))", "(# + 1)*2", "2*(# + 1)", "(# % 5)"]
  left = each(sides).replace("#", "m")
  right = each(sides).replace("#", "n")
  assumed = "{left} {each("==", ">")} {right}"
  expect analyze("size m, n; assume {assumed}").findings.site.text == assumed
}

test "no line is skipped, however the lines end" {
  var source = "", is_standard = true
  for line in ["# three", "input x: [3]  # rows", "y = x @ ones([4])"] {
    ending = each("\n", "\r\n", "\r")
    if ending == "\r" { is_standard = false }
    source.add(line + ending)
  }

  analysis = check(source) catch Mistake(_) {
    expect not is_standard
    return
  }

  expect analysis.verdict is :cannot_work(_) and analysis.findings.site.line == 3
}

test "a comment can't hide the lines that follow a lone carriage return" with scenarios {
  with_tool(() => {
    expect run_command("", input: "# weights\rinput x: [3]\ry = x @ ones([4])\r")
      == CommandResult { exit_code: 2, stderr: "shapes: -:1:10: unexpected character U+000D\n" }
  })
}
