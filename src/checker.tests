import ./helpers { analyze, outcome, warnings_in }
import ./report

test "an input's shape declares its names" {
  expect outcome("input x: [rows, 2*(n + 1)**2]") == "[rows, 2*n*n + 4*n + 2]"
  expect outcome("input x: []") == "[]"
  expect outcome("size n; size m = 3*n; input x: [m, n]") == "[3*n, n]"
}

test "no axis is empty" {
  expect outcome("input x: [n - 2]") == "[n - 2] if n >= 3"
  expect outcome("input x: [0]") == "0: an axis of 0 must not be empty"
}

test "an assumption is listed once, and can't contradict another" {
  expect outcome("input x: [m, n]; assume m > n; assume m >= 2") == "[m, n] if m >= n + 1"
  expect outcome("input x: [m, n]; assume m < n; assume n <= m") == "n <= m: the program assumes it"
}

test "a declared shape is checked" {
  expect outcome("input x: [m*n]; y: [n*m] = x") == "[m*n]"
  expect outcome("size k; input x: [m]; y: [k] = x") == "[m] if m == k"
  expect outcome("input x: [m]; y: [m + 1] = x")
    == "y = x: axis 0 and its declared length, m and m + 1, must match"
  expect outcome("input x: [m]; y: [m, 1] = x") == "y = x: its shape is [m], but [m, 1] is declared"
}

test "names are used for one thing" {
  expect outcome("input x: [n]; y: [nn] = x") == "mistake: `nn` isn't defined"
  expect outcome("input n: [n]") == "mistake: `n` is already defined"
  expect outcome("input x: [n]; n = x")
    == "mistake: `n` is a size, so it can't be assigned an array"
  expect outcome("input x: [n]; size m = x")
    == "mistake: `x` is an array, but a size is needed here"
  expect outcome("input x: [n**n]") == "mistake: expected a fixed number"
  expect outcome("input x: [1.5]") == "mistake: expected a size, such as `2*n + 1`"
}

test "every intermediate shape is listed, in the order it's worked out" {
  steps = analyze("input x: [n]; y = -exp(x * -2) + ones([3, # rows; 1])").steps
  expect steps.map(step => copy step.site.text) == [
    "x",
    "x * -2",
    "exp(x * -2)",
    "-exp(x * -2)",
    "ones([3, 1])",
    "y = -exp(x * -2) + ones([3, 1])",
  ]
}

test "arguments go by position or by name" {
  expect outcome("y = broadcast_to(shape=[2], array=1)") == "[2]"
  expect outcome("y = exp()") == "mistake: `exp(array)` needs `array`"
  expect outcome("y = exp(1, 2)") == "mistake: too many arguments for `exp(array)`"
  expect outcome("y = exp(1, axis=2)") == "mistake: `exp(array)` has no `axis`"
  expect outcome("y = exp(1, array=2)") == "mistake: `array` is given twice"
  expect outcome("y = expo(1)") == "mistake: there's no function named `expo`"
}

test "a program that asks nothing of its sizes fits" {
  expect analyze("size step, start; input x: [1000]; y = x[start % 10::step]").verdict is :fits(_)
}

test "two strided layers can feed a layer of a fixed width" {
  layers = "size k0, k1, s0, s1; y = x[k0 - 1::s0, k0 - 1::s0][k1 - 1::s1, k1 - 1::s1]"
  expect analyze("input x: [h, w]; {layers}; z = reshape(y, [49])").verdict is :fits(_)
}

test "a stack of strided layers fits, whichever of its sizes are named" {
  set_time_limit(120s)
  (kernel, stride, padding) = (each("3", "k", "k#"), each("2", "s", "s#"), each("0", "p"))
  var program = "size k, s, p; input x: [h, w]"
  for layer in 0..each(1..=3) {
    lengths = [0, 1].map(axis => "(x.shape[{axis}] + 2*{padding} - {kernel}) // {stride} + 1")
    program.add("; size k#, s#; x = ones([{lengths.join(", ")}])".replace("#", "{layer}"))
  }

  expect analyze("{program}; y = reshape(x, [49])").verdict is :fits(_)
}

test "an assumption is quoted with its brackets" {
  expect outcome("size n; assume (n + 1)*(n + 1) == (2)")
    == "(n + 1)*(n + 1) == (2): the program assumes it"
  expect outcome("size n; assume (n + 1) < n") == "(n + 1) < n: the program assumes it"
}

test "whatever is assumed is quoted as it's written" {
  sides = ["#", "(#)", "((#))", "(# + 1)*2", "2*(# + 1)", "(# % 5)"]
  left = each(sides).replace("#", "m")
  right = each(sides).replace("#", "n")
  assumed = "{left} {each("==", ">")} {right}"
  expect analyze("size m, n; assume {assumed}").findings.site.text == assumed
}

test "no line is skipped, however the lines end" {
  var source = "", is_standard = true
  for line in ["# three", "input x: [3]  # rows", "y = x @ ones([4])"] {
    ending = each("\n", "\r\n", "\r")
    if ending == "\r" { is_standard = false }
    source.add(line + ending)
  }

  analysis = check(source) catch Mistake(_) {
    expect not is_standard
    return
  }

  expect analysis.verdict is :cannot_work(_) and analysis.findings.site.line == 3
}

const misaligned = "input x: [m, n]; input b: [m]"

test "given sizes keep the warnings up to the operation that cannot work, and no later ones" {
  given = [("m", 2), ("n", 2)]
  expect warnings_in("{misaligned}; y = x @ ones([3]) + (x + b)", given) == []
  expect warnings_in("{misaligned}; y = maximum(right=x + b, left=x @ ones([3]))", given) == []
  expect warnings_in("{misaligned}; y = (x + b) @ ones([3])", given)
    == ["x + b may line up the wrong axes"]

  failing = "input x: [n]; y = x[1:] - x"
  expect analyze(failing, [("n", 5)]).verdict is :cannot_work(_)
  expect warnings_in(failing, [("n", 5)]) == ["x[1:] - x only works by stretching"]
}

test "an operation that's warned about in numbers isn't warned about again in names" {
  warnings = analyze("{misaligned}; y = x + b", [("m", 2)]).findings.warnings
  expect warnings.map(warning => copy warning.details[0])
    == ["[2] lines up with the end of [2, n], but matches it from axis 0."]
}

test "operations on one line keep their own warnings, in order" {
  inputs = "input c: [n, 1]; input v: [n]; input d: [k, 1]; input w: [k]"
  expect warnings_in("{inputs}; y = sum(c - v) + sum(d - w) + sum(c - v)", [("n", 1)])
    == ["c - v", "d - w", "c - v"].map(text => "{text} stretches both sides")
}

test "a program that only works with its sizes still fits, and keeps its earlier warnings" {
  last = each("z = ones([2**k])", "z = ones([k]) + ones([3]) + ones([k]) @ ones([1, 3])")
  analysis = analyze("{misaligned}; size k; y = x + b; {last}", [("m", 2), ("n", 2), ("k", 1)])
  expect analysis.verdict is :fits(_) and analysis.findings.warnings.size == 1
}

// Returns the path and the text of each row after the first `skipped`.
fn rows_of(program: Str, skipped: Size = 0) -> List<Text> {
  analyze(program).steps[skipped..].map(step => "{step.site.path()} {step.site.text}")
}

test "a function that's never called is only checked for syntax" {
  expect rows_of("def f(x):; y = nothing(z) @ 1; return y; input x: [n]") == ["4 x"]
}

test "a call means the function above the line where it's written, or else the built-in one" {
  defined = "input x: [m, n]; def early(x):; return sum(x); def sum(x):; return sum(x, 0)"
  expect outcome("{defined}; y = sum(x)") == "[n]"
  expect outcome("{defined}; y = early(x)") == "[]"
  expect outcome("{defined}; sum = x; y = sum(sum)") == "[n]"
  expect outcome("y = f(); def f():; return 1") == "mistake: there's no function named `f`"
  expect outcome("def f():; return g(); def g():; return 1; y = f()")
    == "mistake: there's no function named `g`"
}

test "a function's arguments go by position or by name" {
  defined = "def f(a, b):; return a @ b; input x: [m, n]; input v: [n]; y = "
  expect outcome(defined + each("f(x, v)", "f(x, b=v)", "f(b=v, a=x)")) == "[m]"
  expect outcome(defined + "f(x)") == "mistake: `f(a, b)` needs `b`"
  expect outcome(defined + "f(x, v, v)") == "mistake: too many arguments for `f(a, b)`"
  expect outcome(defined + "f(x, a=v)") == "mistake: `a` is given twice"
  expect outcome(defined + "f(x, c=v)") == "mistake: `f(a, b)` has no `c`"
}

test "a call's rows follow its parameters' order, and are on the lines where they're written" {
  expect rows_of("def f(a,; b):; return (; -a + b); y = (1 +; f(b=exp(2),; a=abs(3)))") == [
    "7 abs(3)",
    "6 exp(2)",
    "6>1 a = abs(3)",
    "6>2 b = exp(2)",
    "6>4 -a",
    "6>3 return -a + b",
    "6 f(b=exp(2), a=abs(3))",
    "5 y = 1 + f(b=exp(2), a=abs(3))",
  ]
}

test "a call's names hide the program's, of either kind, until it ends" {
  defined = "input x: [m, n]; def f(m):; n = m.T; size x = 3; return n[..., None] * ones([x])"
  expect outcome("{defined}; y = f(x)") == "[n, m, 3]"
  expect outcome("{defined}; y = f(x); z: [m, n] = x") == "[m, n]"
  expect outcome("input x: [m, n]; def f():; x = x.T; return x; y = f() @ x") == "[n, n]"
  expect outcome("def f(a):; b = a; return b; y = f(1) + b") == "mistake: `b` isn't defined"
  expect outcome("def f(a):; size a = 2; return a; y = f(1)") == "mistake: `a` is already defined"
}

test "any other name is the program's as it stands at the call, and never a caller's" {
  defined = "def inner():; return w; def outer(w):; return inner()"
  expect outcome("{defined}; input w: [m, n]; y = outer(1); w = w.T; y = outer(1)") == "[n, m]"
  expect outcome("{defined}; y = outer(1)") == "mistake: `w` isn't defined"
}

test "arguments are worked out before any parameter hides a name" {
  expect outcome("def f(a, b):; return b; input a: [m]; input b: [n]; y = f(b, a)") == "[m]"
}

test "a None that's passed or returned counts as an earlier statement's" {
  defined =
    "input v: [n]; input row: [1, n]; def f(a):; return a - row; def g(a):; return a[:, None]"
  expect warnings_in("{defined}; y = f(v[:, None])") == ["a - row stretches both sides"]
  expect warnings_in("{defined}; y = g(v) - row") == ["g(v) - row stretches both sides"]
  expect warnings_in("{defined}; y = g(v) - v[None]") == []
  expect warnings_in("{defined}; y = v[:, None] - f(row)") == []
}

test "the advice to assume a 1 gives the path too" {
  program = "def f(a, b):; return a + b; input x: [m]; input y: [n]; z = f(x, y); assume m > n"
  expect report.write(analyze(program)).contains("Line 5>2 could also stretch")
}

test "a size parameter takes any size, and no array" {
  defined = "def f(x, k: size):; return sum(x[k:], k); input x: [m, 5]; y = "
  expect outcome(defined + "f(x, 0)") == "[5]"
  expect outcome(defined + "f(x, k=m - m - 1)") == "[1]"
  expect outcome(defined + "f(x, x)") == "mistake: `x` is an array, but a size is needed here"
  expect outcome(defined + "f(x, x.T)") == "mistake: expected a size, such as `2*n + 1`"
  expect outcome("def f(size: size):; return ones([2 - size]); size n; y = f(-n)") == "[n + 2]"
}

test "a size that's passed for an array has no axes, and is no longer a size" {
  expect outcome("def f(x: []):; return x; size n; y = f(n)") == "[]"
  expect outcome("def f(x):; return ones([x]); size n; y = f(n)")
    == "mistake: `x` is an array, but a size is needed here"
}

test "a parameter's shape doesn't stretch, and the array keeps its own" {
  defined = "def f(a: [n], b: [n]):; return b; input x: [j]; input z: [k]; y = "
  expect outcome(defined + "f(x, z)") == "[k] if k == j"
  expect outcome(defined + "f(x, ones([1]))") == "[1] if j == 1"
  expect outcome(defined + "f(ones([2]), ones([1]))")
    == "b = ones([1]): axis 0 and its declared length, 1 and 2, must match"
}

test "an own size is the length of its first whole axis, anew at each call" {
  defined = "input x: [m, d]; def f(a: [2*d, d]):; return ones([d])"
  expect outcome("{defined}; y = f(x.T)") == "[m] if d == 2*m"
  expect outcome("{defined}; y = f(ones([6, 3])); y = f(ones([8, 4]))") == "[4]"
  expect outcome("input x: [m, k]; def f(a: [x, x]):; return ones([x]); y = f(x)")
    == "[m] if k == m"
  expect outcome("def f(a: [n]):; n = a; return n; y = f(ones([2]))")
    == "mistake: `n` is a size, so it can't be assigned an array"
}

test "a parameter, or a name that's only part of an axis, isn't an own size" {
  expect outcome("def f(a: [k], k: size):; return a; input x: [n]; y = f(x, 3)") == "[n] if n == 3"
  expect outcome("def f(a: [2*k]):; return a; size k; input x: [n]; y = f(x)") == "[n] if n == 2*k"
  expect outcome("def f(a: [2*k]):; return a; y = f(ones([2]))") == "mistake: `k` isn't defined"
  expect outcome("def f(a) -> [k]:; return a; y = f(ones([2]))") == "mistake: `k` isn't defined"
}

test "an own size can't be given, and a given size doesn't reach one of its name" {
  program = "def f(a: [n]):; return ones([n]); input x: [m]; y: [m] = f(x)"
  expect analyze(program, [("n", 2)]) fails NoSuchSize { name: "n" }
  expect analyze("size n; {program}", [("n", 2), ("m", 3)]).verdict is :fits(_)
}

test "every parameter's number of axes is checked before any length" {
  call = "return a; input x: [2]; y = f(x, x)"
  expect outcome("def f(a: [3], b: [n,  2 * n]):; {call}")
    == "b = x: its shape is [2], but [n, 2 * n] is declared"
  expect outcome("input w: [2, 2]; def f(a: [3], b: w.shape):; {call}")
    == "b = x: its shape is [2], but w.shape is declared"
  expect outcome("def f(a: [3], b: [4]):; {call}")
    == "a = x: axis 0 and its declared length, 2 and 3, must match"
}

test "a declared shape can be another array's" {
  inputs = "input x: [j]; input z: [k]; y = f(x, z)"
  expect outcome("def f(a, b: a.shape) -> b.shape:; return a; {inputs}") == "[j] if k == j"
  expect outcome("def f(a: ones([n]).shape, b: [n]):; return a; {inputs}") == "[j] if j == k"
  expect outcome("def f(a: x.shape, b: [x]):; return a; {inputs}")
    == "a = x: its shape is [j], but [] is declared"
}

test "a result's shape is read at the `return`, and shown in the program's sizes" {
  call = "input x: [m, n]; y = f(x)"
  expect outcome("def f(a: [p, q]) -> [h]:; size h = p*q; return flatten(a); {call}") == "[m*n]"
  expect outcome("def f(a) -> b.shape:; b = a; b = b.T; return b; {call}") == "[n, m]"
  expect outcome("def f(a) -> x.shape:; x = a.T; return x; {call}") == "[n, m]"
  expect outcome("def f(a: [p, q]) -> [q]:; return a; {call}")
    == "return a: its shape is [m, n], but [n] is declared"
}

test "in a result's shape, a parameter's name means its argument" {
  call = "input x: [m, n]; y = f(x)"
  expect outcome("def f(a) -> a.shape:; a = a.T; return a; {call}") == "[n, m] if n == m"
  expect outcome("def f(a) -> a.T.shape:; a = a.T; return a; {call}") == "[n, m]"
  expect outcome("def f(a) -> [h, a.shape[0]]:; a = a.T; size h = a.shape[0]; return a; {call}")
    == "[n, m]"

  // However the body assigns it, and whatever the shape calls.
  defined = "def two(a):; return a[0], a; def same(a) -> a.shape:; return a"
  expect outcome("{defined}; def f(a) -> same(a).shape:; a, b = two(a); return a; {call}")
    == "return a: its shape is [n], but [m, n] is declared"
}

test "each result is the body's last array, and each one's shape sees the argument" {
  defined = "def f(a) -> [a.shape[1]], [a.shape[1]]:; a = a[0]; return a, a"
  expect outcome("{defined}; input x: [m, n]; p, q = f(x)") == "[n]"
}

test "a None in an argument counts as an earlier statement's in a result's shape too" {
  defined = "input v: [n]; input row: [1, n]; def f(a) -> (a - row).shape:; a = 1"
  expect warnings_in("{defined}; return ones([n, n]); y = f(v[:, None])")
    == ["a - row stretches both sides"]
}

test "working out a declared length is an operation of its own, as in an assignment" {
  expect outcome("def f(a: [4 // k], k: size):; return a; y = f(ones([2]), 0)")
    == "4 // k: the divisor, 0, must be positive"
}

test "a leading `...` stands for any axes or none, and asks nothing of them" {
  defined = "def f(a: [..., n], b: [..., n]) -> [...]:; return b; input x: [j]; input z: [p, q, k]"
  expect outcome("{defined}; y = f(x, z)") == "[p, q, k] if k == j"
  expect outcome("{defined}; y = f(z, ones([2, k]))") == "[2, k]"
  expect outcome("{defined}; y = f(x, 1)") == "b = 1: its shape is [], but [..., n] is declared"
  expect outcome("{defined}; y = f(ones([2]), ones([2, 3]))")
    == "b = ones([2, 3]): axis 1 and its declared length, 3 and 2, must match"
  expect outcome("def f(a: [...,]):; return a; y = f(1)") == "[]"
  expect outcome("def f(a: [n]) -> [..., n, 2]:; return a; input x: [m]; y = f(x)")
    == "return a: its shape is [m], but [..., m, 2] is declared"
}

test "`...` can only lead a parameter's or a result's shape" {
  for program in [
    "def f(a: [n, ...]):; return a",
    "def f(a) -> [..., ...]:; return a",
    "def f(a):; b: [..., 2] = a; return b",
    "input x: [..., n]",
  ] {
    expect outcome(program) == "mistake: expected an expression, but found `...`"
  }
}

test "results are worked out in turn, and all before any is assigned" {
  expect rows_of("def f(a):; return -a + 1, exp(-a); p, q = f(1)") == [
    "3>1 a = 1", "3>2 -a", "3>2 return -a + 1", "3>2 -a", "3>2 return exp(-a)", "3 p = f(1)",
    "3 q = f(1)",
  ]
  swapped = "input p: [m]; input q: [n]; def f():; return q, p; p, q = f()"
  expect outcome("{swapped}; y = p[:, None] * q[None]") == "[n, m]"
  expect outcome("def f() -> [2], [3]:; return ones([2]), ones([4]); p, q = f()")
    == "return ones([4]): axis 0 and its declared length, 4 and 3, must match"
}

test "a call has to give as many results as are taken" {
  defined = "def one():; return 1; def two():; return 1, 2; size n"
  several = "mistake: only a function that's defined above gives several results, and"
  expect outcome(
    "{defined}; {each("y = two()", "y = 1 + two()", "def f():; return two(); y = f()")}"
  ) == "mistake: `two` gives 2 results, but this takes 1"
  expect outcome("{defined}; p, q = one()") == "mistake: `one` gives 1 result, but this takes 2"
  expect outcome("{defined}; p, q, r = two()") == "mistake: `two` gives 2 results, but this takes 3"
  expect outcome("{defined}; p, q = exp(1)") == "{several} `exp` isn't one"
  expect outcome("{defined}; p, q = two() + 1") == "{several} this isn't a call"
  expect outcome("{defined}; p, n = two()")
    == "mistake: `n` is a size, so it can't be assigned an array"
  expect outcome("{defined}; def, return = two()") == "[]"
  expect outcome("def f():; p, q = exp(1); return p; y = 1") == "[]"
}

// A size that's divided by the fixed number `K`, where `#` is the size's name.
table Division | code: Str {
  plain        | "# // K"
  shifted      | "(# - 5) // K"
  scaled       | "(3*# + 1) // K"
  twice        | "2*(# // K) // K"
  squared      | "(#*# + #) // (K*K + K)"
  difference   | "(# - b) // K"
  given        | "# // heads"
}

// Returns the least size that keeps its quotients at 1 or more, while `b` is 1.
fn Division.least(self, divisor: Integer) -> Integer {
  (numerator, denominator) = match self {
    :plain | :squared | :given => (divisor, 1)
    :shifted => (divisor.add_int(5), 1)
    :scaled => (divisor.add_int(1), 3)
    :twice => (divisor.add_int(1).shr(1).mul(divisor), 1)
    :difference => (divisor.add_int(1), 1)
  }

  (numerator.div_rem_floor(Integer.from_int(denominator)) else panic("it isn't 0")).quotient
}

type Base = Int where 4 <= it <= 40
type Exponent = Int where 1 <= it <= 20
type Divisions = List<(Division, Base, Exponent)> where 1 <= it.size <= 3

test "a program fits if the least sizes that keep its quotients at 1 or more meet its conditions" (
  divisions: Divisions,
  is_one_axis: Bool,
  is_capped: Bool,
) {
  set_time_limit(120s)
  var program = "size b", given: Sizes = Map(), names = List<Text>(), quotients = List<Text>()
  var assumed = ""
  for at, (division, base, exponent) in divisions {
    divisor = Integer.from_int(base).pow(exponent)
    if division is :given {
      program.add("\nsize heads{at}")
      given["heads{at}"] = divisor
    }

    names.push("n{at}")
    code = division.code.replace("#", "n{at}").replace("heads", "heads{at}")
    quotients.push("({code.replace("K", "{divisor}")})")
    assumed.add("\nassume n{at} <= {division.least(divisor)}")
  }

  program.add("\ninput x: [b, {names.join(", ")}, 768]")
  lengths = quotients.join(if is_one_axis { "*" } else { ", " })
  program.add("\ny = reshape(x, [b, {lengths}, -1])")

  // Sizes that are larger than the least won't do once they're assumed away.
  if is_capped { program.add(assumed) }
  expect check(program, given).verdict is :fits(_)
}

fn example_for(program: Str) -> Text {
  text = report.write(analyze(program))
  text.cut_text("For example, ").1?.trim_suffix(".\n") else text
}

test "a size that either of two could make up for waits until the others are raised" {
  expect example_for("input x: [h, w, 3]; y = reshape(x, [(h*w) // 256, h // 16, w // 16, -1])")
    == "h = 16, w = 16"
}

test "a chain of differences is raised from its end" {
  expect example_for(
    "input x: [a, b, c]; y = reshape(x, [(a - b) // 40, (b - c) // 40, c // 40, -1])"
  ) == "a = 120, b = 80, c = 40"
}

test "the least sizes are raised further for other conditions" {
  expect example_for("input x: [n, 768]; size m; assume m == n + 1; y = reshape(x, [n // 4, -1])")
    == "m = 5, n = 4"
  expect example_for(
    "input x: [b, t, d]; size h; assume h == 32; y = reshape(x, [b, t, -1, d // h])"
  ) == "d = 32, h = 32"
}

test "the quotient behind a remainder needn't be 1 or more" {
  expect example_for("input x: [n, 768]; size left = n % 1001; y = reshape(x, [n // 4, -1])")
    == "n = 4"
}
