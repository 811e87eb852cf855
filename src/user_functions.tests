import ./helpers { analyze, outcome, warnings_in }

// Returns the path and the text of each row after the first `skipped`.
fn rows_of(program: Str, skipped: Size = 0) -> List<Text> {
  analyze(program).steps[skipped..].map(step => "{step.site.path()} {step.site.text}")
}

test "a function that's never called is only checked for syntax" {
  expect rows_of("def f(x):; y = nothing(z) @ 1; return y; input x: [n]") == ["4 x"]
}

test "a call's rows follow its parameters' order, and are on the lines where they're written" {
  expect rows_of("def f(a,; b):; return (; -a + b); y = (1 +; f(b=exp(2),; a=abs(3)))") == [
    "7 abs(3)",
    "6 exp(2)",
    "6>1 a = abs(3)",
    "6>2 b = exp(2)",
    "6>4 -a",
    "6>3 return -a + b",
    "6 f(b=exp(2), a=abs(3))",
    "5 y = 1 + f(b=exp(2), a=abs(3))",
  ]
}

test "a call's names hide the program's, of either kind, until it ends" {
  defined = "input x: [m, n]; def f(m):; n = m.T; size x = 3; return n[..., None] * ones([x])"
  expect outcome("{defined}; y = f(x)") == "[n, m, 3]"
  expect outcome("{defined}; y = f(x); z: [m, n] = x") == "[m, n]"
  expect outcome("input x: [m, n]; def f():; x = x.T; return x; y = f() @ x") == "[n, n]"
  expect outcome("def f(a):; b = a; return b; y = f(1) + b") == "mistake: `b` isn't defined"
  expect outcome("def f(a):; size a = 2; return a; y = f(1)") == "mistake: `a` is already defined"
}

test "any other name is the program's as it stands at the call, and never a caller's" {
  defined = "def inner():; return w; def outer(w):; return inner()"
  expect outcome("{defined}; input w: [m, n]; y = outer(1); w = w.T; y = outer(1)") == "[n, m]"
  expect outcome("{defined}; y = outer(1)") == "mistake: `w` isn't defined"
}

test "arguments are worked out before any parameter hides a name" {
  expect outcome("def f(a, b):; return b; input a: [m]; input b: [n]; y = f(b, a)") == "[m]"
}

test "a None that's passed or returned counts as an earlier statement's" {
  defined =
    "input v: [n]; input row: [1, n]; def f(a):; return a - row; def g(a):; return a[:, None]"
  expect warnings_in("{defined}; y = f(v[:, None])") == ["a - row stretches both sides"]
  expect warnings_in("{defined}; y = g(v) - row") == ["g(v) - row stretches both sides"]
  expect warnings_in("{defined}; y = g(v) - v[None]") == []
  expect warnings_in("{defined}; y = v[:, None] - f(row)") == []
}

test "a size parameter takes any size, and no array" {
  defined = "def f(x, k: size):; return sum(x[k:], k); input x: [m, 5]; y = "
  expect outcome(defined + "f(x, 0)") == "[5]"
  expect outcome(defined + "f(x, k=m - m - 1)") == "[1]"
  expect outcome(defined + "f(x, x)") == "mistake: `x` is an array, but a size is needed here"
  expect outcome(defined + "f(x, x.T)") == "mistake: expected a size, such as `2*n + 1`"
  expect outcome("def f(size: size):; return ones([2 - size]); size n; y = f(-n)") == "[n + 2]"
}

test "a size that's passed for an array has no axes, and is no longer a size" {
  expect outcome("def f(x: []):; return x; size n; y = f(n)") == "[]"
  expect outcome("def f(x):; return ones([x]); size n; y = f(n)")
    == "mistake: `x` is an array, but a size is needed here"
}

test "a parameter's shape doesn't stretch, and the array keeps its own" {
  defined = "def f(a: [n], b: [n]):; return b; input x: [j]; input z: [k]; y = "
  expect outcome(defined + "f(x, z)") == "[k] if k == j"
  expect outcome(defined + "f(x, ones([1]))") == "[1] if j == 1"
  expect outcome(defined + "f(ones([2]), ones([1]))")
    == "b = ones([1]): axis 0 and its declared length, 1 and 2, must match"
}

test "an own size is the length of its first whole axis, anew at each call" {
  defined = "input x: [m, d]; def f(a: [2*d, d]):; return ones([d])"
  expect outcome("{defined}; y = f(x.T)") == "[m] if d == 2*m"
  expect outcome("{defined}; y = f(ones([6, 3])); y = f(ones([8, 4]))") == "[4]"
  expect outcome("input x: [m, k]; def f(a: [x, x]):; return ones([x]); y = f(x)")
    == "[m] if k == m"
  expect outcome("def f(a: [n]):; n = a; return n; y = f(ones([2]))")
    == "mistake: `n` is a size, so it can't be assigned an array"
}

test "a parameter, or a name that's only part of an axis, isn't an own size" {
  expect outcome("def f(a: [k], k: size):; return a; input x: [n]; y = f(x, 3)") == "[n] if n == 3"
  expect outcome("def f(a: [2*k]):; return a; size k; input x: [n]; y = f(x)") == "[n] if n == 2*k"
  expect outcome("def f(a: [2*k]):; return a; y = f(ones([2]))") == "mistake: `k` isn't defined"
  expect outcome("def f(a) -> [k]:; return a; y = f(ones([2]))") == "mistake: `k` isn't defined"
}

test "an own size can't be given, and a given size doesn't reach one of its name" {
  program = "def f(a: [n]):; return ones([n]); input x: [m]; y: [m] = f(x)"
  expect analyze(program, [("n", 2)]) fails NoSuchSize { name: "n" }
  expect analyze("size n; {program}", [("n", 2), ("m", 3)]).verdict is :fits(_)
}

test "every parameter's number of axes is checked before any length" {
  call = "return a; input x: [2]; y = f(x, x)"
  expect outcome("def f(a: [3], b: [n,  2 * n]):; {call}")
    == "b = x: its shape is [2], but [n, 2 * n] is declared"
  expect outcome("input w: [2, 2]; def f(a: [3], b: w.shape):; {call}")
    == "b = x: its shape is [2], but w.shape is declared"
  expect outcome("def f(a: [3], b: [4]):; {call}")
    == "a = x: axis 0 and its declared length, 2 and 3, must match"
}

test "a declared shape can be another array's" {
  inputs = "input x: [j]; input z: [k]; y = f(x, z)"
  expect outcome("def f(a, b: a.shape) -> b.shape:; return a; {inputs}") == "[j] if k == j"
  expect outcome("def f(a: ones([n]).shape, b: [n]):; return a; {inputs}") == "[j] if j == k"
  expect outcome("def f(a: x.shape, b: [x]):; return a; {inputs}")
    == "a = x: its shape is [j], but [] is declared"
}

test "a result's shape is read at the `return`, and shown in the program's sizes" {
  call = "input x: [m, n]; y = f(x)"
  expect outcome("def f(a: [p, q]) -> [h]:; size h = p*q; return flatten(a); {call}") == "[m*n]"
  expect outcome("def f(a) -> b.shape:; b = a; b = b.T; return b; {call}") == "[n, m]"
  expect outcome("def f(a) -> x.shape:; x = a.T; return x; {call}") == "[n, m]"
  expect outcome("def f(a: [p, q]) -> [q]:; return a; {call}")
    == "return a: its shape is [m, n], but [n] is declared"
}

test "in a result's shape, a parameter's name means its argument" {
  call = "input x: [m, n]; y = f(x)"
  expect outcome("def f(a) -> a.shape:; a = a.T; return a; {call}") == "[n, m] if n == m"
  expect outcome("def f(a) -> a.T.shape:; a = a.T; return a; {call}") == "[n, m]"
  expect outcome("def f(a) -> [h, a.shape[0]]:; a = a.T; size h = a.shape[0]; return a; {call}")
    == "[n, m]"

  // However the body assigns it, and whatever the shape calls.
  defined = "def two(a):; return a[0], a; def same(a) -> a.shape:; return a"
  expect outcome("{defined}; def f(a) -> same(a).shape:; a, b = two(a); return a; {call}")
    == "return a: its shape is [n], but [m, n] is declared"
}

test "each result is the body's last array, and each one's shape sees the argument" {
  defined = "def f(a) -> [a.shape[1]], [a.shape[1]]:; a = a[0]; return a, a"
  expect outcome("{defined}; input x: [m, n]; p, q = f(x)") == "[n]"
}

test "a None in an argument counts as an earlier statement's in a result's shape too" {
  defined = "input v: [n]; input row: [1, n]; def f(a) -> (a - row).shape:; a = 1"
  expect warnings_in("{defined}; return ones([n, n]); y = f(v[:, None])")
    == ["a - row stretches both sides"]
}

test "working out a declared length is an operation of its own, as in an assignment" {
  expect outcome("def f(a: [4 // k], k: size):; return a; y = f(ones([2]), 0)")
    == "4 // k: the divisor, 0, must be positive"
}

test "a leading `...` stands for any axes or none, and asks nothing of them" {
  defined = "def f(a: [..., n], b: [..., n]) -> [...]:; return b; input x: [j]; input z: [p, q, k]"
  expect outcome("{defined}; y = f(x, z)") == "[p, q, k] if k == j"
  expect outcome("{defined}; y = f(z, ones([2, k]))") == "[2, k]"
  expect outcome("{defined}; y = f(x, 1)") == "b = 1: its shape is [], but [..., n] is declared"
  expect outcome("{defined}; y = f(ones([2]), ones([2, 3]))")
    == "b = ones([2, 3]): axis 1 and its declared length, 3 and 2, must match"
  expect outcome("def f(a: [...,]):; return a; y = f(1)") == "[]"
  expect outcome("def f(a: [n]) -> [..., n, 2]:; return a; input x: [m]; y = f(x)")
    == "return a: its shape is [m], but [..., m, 2] is declared"
}

test "`...` can only lead a parameter's or a result's shape" {
  for program in [
    "def f(a: [n, ...]):; return a",
    "def f(a) -> [..., ...]:; return a",
    "def f(a):; b: [..., 2] = a; return b",
    "input x: [..., n]",
  ] {
    expect outcome(program) == "mistake: expected an expression, but found `...`"
  }
}

test "results are worked out in turn, and all before any is assigned" {
  expect rows_of("def f(a):; return -a + 1, exp(-a); p, q = f(1)") == [
    "3>1 a = 1", "3>2 -a", "3>2 return -a + 1", "3>2 -a", "3>2 return exp(-a)", "3 p = f(1)",
    "3 q = f(1)",
  ]
  swapped = "input p: [m]; input q: [n]; def f():; return q, p; p, q = f()"
  expect outcome("{swapped}; y = p[:, None] * q[None]") == "[n, m]"
  expect outcome("def f() -> [2], [3]:; return ones([2]), ones([4]); p, q = f()")
    == "return ones([4]): axis 0 and its declared length, 4 and 3, must match"
}
