import server/scenarios { CommandResult, run_command }
import ./helpers { analyze, outcome, warnings_in }
import ./main { with_tool }

// Returns the path and the text of each row after the first `skipped`.
fn rows_of(program: Str, skipped: Size = 0) -> List<Text> {
  analyze(program).steps[skipped..].map(step => "{step.site.path()} {step.site.text}")
}

test "a function that's never called is only checked for syntax" {
  expect rows_of("def f(x):; y = nothing(z) @ 1; return y; input x: [n]") == ["4 x"]
}

test "a call's rows follow its parameters' order, and are on the lines where they're written" {
  expect rows_of("def f(a,; b):; return (; -a + b); y = (1 +; f(b=exp(2),; a=abs(3)))") == [
    "7 abs(3)",
    "6 exp(2)",
    "6>1 a = abs(3)",
    "6>2 b = exp(2)",
    "6>4 -a",
    "6>3 return -a + b",
    "6 f(b=exp(2), a=abs(3))",
    "5 y = 1 + f(b=exp(2), a=abs(3))",
  ]
}

test "a call's names hide the program's, of either kind, until it ends" {
  defined = "input x: [m, n]; def f(m):; n = m.T; size x = 3; return n[..., None] * ones([x])"
  expect outcome("{defined}; y = f(x)") == "[n, m, 3]"
  expect outcome("{defined}; y = f(x); z: [m, n] = x") == "[m, n]"
  expect outcome("input x: [m, n]; def f():; x = x.T; return x; y = f() @ x") == "[n, n]"
  expect outcome("def f(a):; b = a; return b; y = f(1) + b") == "mistake: `b` isn't defined"
  expect outcome("def f(a):; size a = 2; return a; y = f(1)") == "mistake: `a` is already defined"
}

test "any other name is the program's as it stands at the call, and never a caller's" {
  defined = "def inner():; return w; def outer(w):; return inner()"
  expect outcome("{defined}; input w: [m, n]; y = outer(1); w = w.T; y = outer(1)") == "[n, m]"
  expect outcome("{defined}; y = outer(1)") == "mistake: `w` isn't defined"
}

test "arguments are worked out before any parameter hides a name" {
  expect outcome("def f(a, b):; return b; input a: [m]; input b: [n]; y = f(b, a)") == "[m]"
}

test "a None that's passed or returned counts as an earlier statement's" {
  defined =
    "input v: [n]; input row: [1, n]; def f(a):; return a - row; def g(a):; return a[:, None]"
  expect warnings_in("{defined}; y = f(v[:, None])") == ["a - row stretches both sides"]
  expect warnings_in("{defined}; y = g(v) - row") == ["g(v) - row stretches both sides"]
  expect warnings_in("{defined}; y = g(v) - v[None]") == []
  expect warnings_in("{defined}; y = v[:, None] - f(row)") == []
}

test "a size parameter takes any size, and no array" {
  defined = "def f(x, k: size):; return sum(x[k:], k); input x: [m, 5]; y = "
  expect outcome(defined + "f(x, 0)") == "[5]"
  expect outcome(defined + "f(x, k=m - m - 1)") == "[1]"
  expect outcome(defined + "f(x, x)") == "mistake: `x` is an array, but a size is needed here"
  expect outcome(defined + "f(x, x.T)") == "mistake: expected a size, such as `2*n + 1`"
  expect outcome("def f(size: size):; return ones([2 - size]); size n; y = f(-n)") == "[n + 2]"
}

test "a size that's passed for an array has no axes, and is no longer a size" {
  expect outcome("def f(x: []):; return x; size n; y = f(n)") == "[]"
  expect outcome("def f(x):; return ones([x]); size n; y = f(n)")
    == "mistake: `x` is an array, but a size is needed here"
}

test "a parameter's shape doesn't stretch, and the array keeps its own" {
  defined = "def f(a: [n], b: [n]):; return b; input x: [j]; input z: [k]; y = "
  expect outcome(defined + "f(x, z)") == "[k] if k == j"
  expect outcome(defined + "f(x, ones([1]))") == "[1] if j == 1"
  expect outcome(defined + "f(ones([2]), ones([1]))")
    == "b = ones([1]): axis 0 and its declared length, 1 and 2, must match"
}

test "an own size is the length of its first whole axis, anew at each call" {
  defined = "input x: [m, d]; def f(a: [2*d, d]):; return ones([d])"
  expect outcome("{defined}; y = f(x.T)") == "[m] if d == 2*m"
  expect outcome("{defined}; y = f(ones([6, 3])); y = f(ones([8, 4]))") == "[4]"
  expect outcome("input x: [m, k]; def f(a: [x, x]):; return ones([x]); y = f(x)")
    == "[m] if k == m"
  expect outcome("def f(a: [n]):; n = a; return n; y = f(ones([2]))")
    == "mistake: `n` is a size, so it can't be assigned an array"
}

test "a parameter, or a name that's only part of an axis, isn't an own size" {
  expect outcome("def f(a: [k], k: size):; return a; input x: [n]; y = f(x, 3)") == "[n] if n == 3"
  expect outcome("def f(a: [2*k]):; return a; size k; input x: [n]; y = f(x)") == "[n] if n == 2*k"
  expect outcome("def f(a: [2*k]):; return a; y = f(ones([2]))") == "mistake: `k` isn't defined"
  expect outcome("def f(a) -> [k]:; return a; y = f(ones([2]))") == "mistake: `k` isn't defined"
}

test "an own size can't be given, and a given size doesn't reach one of its name" {
  program = "def f(a: [n]):; return ones([n]); input x: [m]; y: [m] = f(x)"
  expect analyze(program, [("n", 2)]) fails NoSuchSize { name: "n" }
  expect analyze("size n; {program}", [("n", 2), ("m", 3)]).verdict is :fits(_)
}

test "every parameter's number of axes is checked before any length" {
  call = "return a; input x: [2]; y = f(x, x)"
  expect outcome("def f(a: [3], b: [n,  2 * n]):; {call}")
    == "b = x: its shape is [2], but [n, 2 * n] is declared"
  expect outcome("input w: [2, 2]; def f(a: [3], b: w.shape):; {call}")
    == "b = x: its shape is [2], but w.shape is declared"
  expect outcome("def f(a: [3], b: [4]):; {call}")
    == "a = x: axis 0 and its declared length, 2 and 3, must match"
}

test "a declared shape can be another array's" {
  inputs = "input x: [j]; input z: [k]; y = f(x, z)"
  expect outcome("def f(a, b: a.shape) -> b.shape:; return a; {inputs}") == "[j] if k == j"
  expect outcome("def f(a: ones([n]).shape, b: [n]):; return a; {inputs}") == "[j] if j == k"
  expect outcome("def f(a: x.shape, b: [x]):; return a; {inputs}")
    == "a = x: its shape is [j], but [] is declared"
}

test "a result's shape is read at the `return`, and shown in the program's sizes" {
  call = "input x: [m, n]; y = f(x)"
  expect outcome("def f(a: [p, q]) -> [h]:; size h = p*q; return flatten(a); {call}") == "[m*n]"
  expect outcome("def f(a) -> b.shape:; b = a; b = b.T; return b; {call}") == "[n, m]"
  expect outcome("def f(a) -> x.shape:; x = a.T; return x; {call}") == "[n, m]"
  expect outcome("def f(a: [p, q]) -> [q]:; return a; {call}")
    == "return a: its shape is [m, n], but [n] is declared"
}

test "in a result's shape, a parameter's name means its argument" {
  call = "input x: [m, n]; y = f(x)"
  expect outcome("def f(a) -> a.shape:; a = a.T; return a; {call}") == "[n, m] if n == m"
  expect outcome("def f(a) -> a.T.shape:; a = a.T; return a; {call}") == "[n, m]"
  expect outcome("def f(a) -> [h, a.shape[0]]:; a = a.T; size h = a.shape[0]; return a; {call}")
    == "[n, m]"

  // However the body assigns it, and whatever the shape calls.
  defined = "def two(a):; return a[0], a; def same(a) -> a.shape:; return a"
  expect outcome("{defined}; def f(a) -> same(a).shape:; a, b = two(a); return a; {call}")
    == "return a: its shape is [n], but [m, n] is declared"
}

test "each result is the body's last array, and each one's shape sees the argument" {
  defined = "def f(a) -> [a.shape[1]], [a.shape[1]]:; a = a[0]; return a, a"
  expect outcome("{defined}; input x: [m, n]; p, q = f(x)") == "[n]"
}

test "a None in an argument counts as an earlier statement's in a result's shape too" {
  defined = "input v: [n]; input row: [1, n]; def f(a) -> (a - row).shape:; a = 1"
  expect warnings_in("{defined}; return ones([n, n]); y = f(v[:, None])")
    == ["a - row stretches both sides"]
}

test "working out a declared length is an operation of its own, as in an assignment" {
  expect outcome("def f(a: [4 // k], k: size):; return a; y = f(ones([2]), 0)")
    == "4 // k: the divisor, 0, must be positive"
}

test "a leading `...` stands for any axes or none, and asks nothing of them" {
  defined = "def f(a: [..., n], b: [..., n]) -> [...]:; return b; input x: [j]; input z: [p, q, k]"
  expect outcome("{defined}; y = f(x, z)") == "[p, q, k] if k == j"
  expect outcome("{defined}; y = f(z, ones([2, k]))") == "[2, k]"
  expect outcome("{defined}; y = f(x, 1)") == "b = 1: its shape is [], but [..., n] is declared"
  expect outcome("{defined}; y = f(ones([2]), ones([2, 3]))")
    == "b = ones([2, 3]): axis 1 and its declared length, 3 and 2, must match"
  expect outcome("def f(a: [...,]):; return a; y = f(1)") == "[]"
  expect outcome("def f(a: [n]) -> [..., n, 2]:; return a; input x: [m]; y = f(x)")
    == "return a: its shape is [m], but [..., m, 2] is declared"
}

test "`...` can only lead a parameter's or a result's shape" {
  for program in [
    "def f(a: [n, ...]):; return a",
    "def f(a) -> [..., ...]:; return a",
    "def f(a):; b: [..., 2] = a; return b",
    "input x: [..., n]",
  ] {
    expect outcome(program) == "mistake: expected an expression, but found `...`"
  }
}

test "results are worked out in turn, and all before any is assigned" {
  expect rows_of("def f(a):; return -a + 1, exp(-a); p, q = f(1)") == [
    "3>1 a = 1", "3>2 -a", "3>2 return -a + 1", "3>2 -a", "3>2 return exp(-a)", "3 p = f(1)",
    "3 q = f(1)",
  ]
  swapped = "input p: [m]; input q: [n]; def f():; return q, p; p, q = f()"
  expect outcome("{swapped}; y = p[:, None] * q[None]") == "[n, m]"
  expect outcome("def f() -> [2], [3]:; return ones([2]), ones([4]); p, q = f()")
    == "return ones([4]): axis 0 and its declared length, 4 and 3, must match"
}

test "a call lists its arguments, its parameters, its body and its result" with scenarios {
  with_tool(() => {
    input = """
      def dense(x: [..., n], w: [n, m]) -> [..., m]:
          return x @ w

      input x: [batch, time, features]
      input w1: [inputs, hidden]
      input w2: [hidden, classes]
      y = dense(relu(dense(x, w1)), w2)
      """
    stdout = """
      Shapes
          4  x                                  [batch, time, features]
          5  w1                                 [inputs, hidden]
          6  w2                                 [hidden, classes]
        7>1  x = x                              [batch, time, features]
        7>1  w = w1                             [inputs, hidden]
        7>2  return x @ w                       [batch, time, hidden]
          7    dense(x, w1)                     [batch, time, hidden]
          7    relu(dense(x, w1))               [batch, time, hidden]
        7>1  x = relu(dense(x, w1))             [batch, time, hidden]
        7>1  w = w2                             [hidden, classes]
        7>2  return x @ w                       [batch, time, classes]
          7  y = dense(relu(dense(x, w1)), w2)  [batch, time, classes]

      Conditions
        7>1  inputs == features  w = w1: axis 0 and its declared length, inputs and features, must match

      The shapes fit for all sizes of 1 or more that meet the condition.
        For example, features = 1, inputs = 1.

      """
    expect run_command("", input: input) == CommandResult { stdout }
  })
}

test "an error inside a call gives the path of lines that led to it" with scenarios {
  with_tool(() => {
    input = """
      def dense(x, w):
          return x @ w

      def block(x, w):
          y = dense(x, w)
          return x + y

      input x: [rows, d]
      input w: [k, k]
      h = block(x, w)
      h = block(concat([h, ones([rows, 1])], 1), w)
      """
    stdout = """
      Shapes
             8  x                                    [rows, d]
             9  w                                    [k, k]
          10>4  x = x                                [rows, d]
          10>4  w = w                                [k, k]
        10>5>1  x = x                                [rows, d]
        10>5>1  w = w                                [k, k]
        10>5>2  return x @ w                         [rows, k]
          10>5  y = dense(x, w)                      [rows, k]
          10>6  return x + y                         [rows, d]
            10  h = block(x, w)                      [rows, d]
            11    ones([rows, 1])                    [rows, 1]
            11    concat([h, ones([rows, 1])], 1)    [rows, d + 1]
          11>4  x = concat([h, ones([rows, 1])], 1)  [rows, d + 1]
          11>4  w = w                                [k, k]
        11>5>1  x = x                                [rows, d + 1]
        11>5>1  w = w                                [k, k]

      Conditions
        10>5>2  d == k  x @ w: the inner axes, d and k, must match

      Error on line 11>5>2: x @ w cannot work
        The inner axes, d + 1 and k, must match.
        That needs d + 1 == k, which contradicts:
          d == k  from line 10>5>2: x @ w

      """
    expect run_command("", input: input) == CommandResult { exit_code: 1, stdout }
  })
}

test "each call gets its own warnings, and --size keeps them" with scenarios {
  with_tool(() => {
    input = """
      def error(guess, truth):
          return guess - truth

      def total(x):
          return sum(x, 1)

      input p: [n, 1]
      input t: [n]
      input s: [m, m]
      a = error(p[:, 0], t)
      b = error(p, t)
      c = s / total(s)
      """
    stdout = """
      Shapes
           7  p                      [1, 1]
           8  t                      [1]
           9  s                      [m, m]
          10    p[:, 0]              [1]
        10>1  guess = p[:, 0]        [1]
        10>1  truth = t              [1]
        10>2  return guess - truth   [1]
          10  a = error(p[:, 0], t)  [1]
        11>1  guess = p              [1, 1]
        11>1  truth = t              [1]
        11>2  return guess - truth   [1, 1]
          11  b = error(p, t)        [1, 1]
        12>4  x = s                  [m, m]
        12>5  return sum(x, 1)       [m]
          12    total(s)             [m]
          12  c = s / total(s)       [m, m]

      Conditions
        7  n == 1  n: --size gives it

      Warning on line 11>2: guess - truth stretches both sides
        [n, 1] and [n] are both repeated to fill a larger array.
        If that's meant, give both sides as many axes by using None, as in a[:, None] * b[None, :].

      Warning on line 12: s / total(s) may line up the wrong axes
        [m] was reduced from [m, m], and acts as [1, m] here.
        To have it act as [m, 1], reduce with keepdims=True.

      The shapes fit for all sizes of 1 or more that meet the condition, with 2 warnings.
        For example, n = 1.

      """
    expect run_command("--strict --size n=1", input: input)
      == CommandResult { exit_code: 1, stdout }
  })
}

test "an argument with too few axes is refused with the shape as it's written" with scenarios {
  with_tool(() => {
    input = """
      def scale(x: [..., h, w], g: [w]):
          return x * g

      input v: [n]
      y = scale(v, v)
      """
    stdout = """
      Shapes
          4  v      [n]
        5>1  x = v  [n]
        5>1  g = v  [n]

      Error on line 5>1: x = v cannot work
        Its shape is [n], but [..., h, w] is declared.

      """
    expect run_command("", input: input) == CommandResult { exit_code: 1, stdout }
  })
}

test "a result is checked against its declared shape" with scenarios {
  with_tool(() => {
    input = """
      def pool(x: [b, t], k: size) -> [b, t // k]:
          windows = reshape(x, [b, -1, k])
          return max(windows, axis=1)

      input x: [rows, 12]
      y = pool(x, 4)
      """
    stdout = """
      Shapes
          5  x                                 [rows, 12]
        6>1  x = x                             [rows, 12]
        6>1  k                                 = 4
        6>2  windows = reshape(x, [b, -1, k])  [rows, 3, 4]
        6>3  return max(windows, axis=1)       [rows, 4]

      Error on line 6>3: return max(windows, axis=1) cannot work
        Axis 1 and its declared length, 4 and 3, must match.

      """
    expect run_command("", input: input) == CommandResult { exit_code: 1, stdout }
  })
}

test "a function can give several results" with scenarios {
  with_tool(() => {
    input = """
      def gates(w: [2*d, d], x: [d]) -> [d], [d]:
          z = w @ x
          return z[:d], z[d:]

      input weights: [rows, width]
      input v: [width]
      a, b = gates(x=v, w=weights)
      """
    stdout = """
      Shapes
          5  weights                    [rows, width]
          6  v                          [width]
        7>1  w = weights                [rows, width]
        7>1  x = v                      [width]
        7>2  z = w @ x                  [rows]
        7>3  return z[:d]               [width]
        7>3  return z[d:]               [rows - width]
          7  a = gates(x=v, w=weights)  [width]
          7  b = gates(x=v, w=weights)  [rows - width]

      Conditions
        7>1  rows == 2*width  w = weights: axis 0 and its declared length, rows and 2*width, must match

      The shapes fit for all sizes of 1 or more that meet the condition.
        For example, rows = 2, width = 1.

      """
    expect run_command("", input: input) == CommandResult { stdout }
  })
}

test "a function that assigns its parameter promises the argument's shape" with scenarios {
  with_tool(() => {
    input = """
      def trim(x) -> x.shape:
          x = x[1:]
          return x
      input a: [5, 3]
      y = trim(a)
      """
    stdout = """
      Shapes
          4  a          [5, 3]
        5>1  x = a      [5, 3]
        5>2  x = x[1:]  [4, 3]
        5>3  return x   [4, 3]

      Error on line 5>3: return x cannot work
        Axis 0 and its declared length, 4 and 5, must match.

      """
    expect run_command("", input: input) == CommandResult { exit_code: 1, stdout }
  })
}

test "a result's length can be worked out from the argument's" with scenarios {
  with_tool(() => {
    input = """
      def grow(x) -> [x.shape[0] + 1, 3]:
          x = concat([x, x[:1]])
          return x
      input a: [n, 3]
      y = grow(a)
      """
    stdout = """
      Shapes
          4  a                       [n, 3]
        5>1  x = a                   [n, 3]
        5>2    x[:1]                 [1, 3]
        5>2  x = concat([x, x[:1]])  [n + 1, 3]
        5>3  return x                [n + 1, 3]
          5  y = grow(a)             [n + 1, 3]

      The shapes fit for all sizes of 1 or more.

      """
    expect run_command("", input: input) == CommandResult { stdout }
  })
}

test "each result's shape sees the argument, though the body assigns its parameter" with scenarios {
  with_tool(() => {
    input = """
      def rows(a) -> [a.shape[1]], a.shape:
          b = a
          a = a[0]
          return a, b

      input x: [m, n]
      p, q = rows(x)
      """
    stdout = """
      Shapes
          6  x            [m, n]
        7>1  a = x        [m, n]
        7>2  b = a        [m, n]
        7>3  a = a[0]     [n]
        7>4  return a     [n]
        7>4  return b     [m, n]
          7  p = rows(x)  [n]
          7  q = rows(x)  [m, n]

      The shapes fit for all sizes of 1 or more.

      """
    expect run_command("", input: input) == CommandResult { stdout }
  })
}
