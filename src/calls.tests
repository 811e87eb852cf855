import server/scenarios { CommandResult, run_command }
import ./helpers { outcome }
import ./main { with_tool }

test "a call means the function above the line where it's written, or else the built-in one" {
  defined = "input x: [m, n]; def early(x):; return sum(x); def sum(x):; return sum(x, 0)"
  expect outcome("{defined}; y = sum(x)") == "[n]"
  expect outcome("{defined}; y = early(x)") == "[]"
  expect outcome("{defined}; sum = x; y = sum(sum)") == "[n]"
  expect outcome("y = f(); def f():; return 1") == "mistake: there's no function named `f`"
  expect outcome("def f():; return g(); def g():; return 1; y = f()")
    == "mistake: there's no function named `g`"
}

test "a built-in function's arguments go by position or by name" {
  expect outcome("y = broadcast_to(shape=[2], array=1)") == "[2]"
  expect outcome("y = exp()") == "mistake: `exp(array)` needs `array`"
  expect outcome("y = exp(1, 2)") == "mistake: too many arguments for `exp(array)`"
  expect outcome("y = exp(1, axis=2)") == "mistake: `exp(array)` has no `axis`"
  expect outcome("y = exp(1, array=2)") == "mistake: `array` is given twice"
  expect outcome("y = expo(1)") == "mistake: there's no function named `expo`"
}

test "a function's arguments go by position or by name" {
  defined = "def f(a, b):; return a @ b; input x: [m, n]; input v: [n]; y = "
  expect outcome(defined + each("f(x, v)", "f(x, b=v)", "f(b=v, a=x)")) == "[m]"
  expect outcome(defined + "f(x)") == "mistake: `f(a, b)` needs `b`"
  expect outcome(defined + "f(x, v, v)") == "mistake: too many arguments for `f(a, b)`"
  expect outcome(defined + "f(x, a=v)") == "mistake: `a` is given twice"
  expect outcome(defined + "f(x, c=v)") == "mistake: `f(a, b)` has no `c`"
}

test "a call has to give as many results as are taken" {
  defined = "def one():; return 1; def two():; return 1, 2; size n"
  several = "mistake: only a function that's defined above gives several results, and"
  expect outcome(
    "{defined}; {each("y = two()", "y = 1 + two()", "def f():; return two(); y = f()")}"
  ) == "mistake: `two` gives 2 results, but this takes 1"
  expect outcome("{defined}; p, q = one()") == "mistake: `one` gives 1 result, but this takes 2"
  expect outcome("{defined}; p, q, r = two()") == "mistake: `two` gives 2 results, but this takes 3"
  expect outcome("{defined}; p, q = exp(1)") == "{several} `exp` isn't one"
  expect outcome("{defined}; p, q = two() + 1") == "{several} this isn't a call"
  expect outcome("{defined}; p, n = two()")
    == "mistake: `n` is a size, so it can't be assigned an array"
  expect outcome("{defined}; def, return = two()") == "[]"
  expect outcome("def f():; p, q = exp(1); return p; y = 1") == "[]"
}

test "a function can't call itself" with scenarios {
  with_tool(() => {
    input = "def again(x):\n    return again(x[1:])\n\ninput x: [n]\ny = again(x)\n"
    stderr = "shapes: -:2:12: there's no function named `again`\n"
    expect run_command("", input: input) == CommandResult { exit_code: 2, stderr }
  })
}

test "a function hides the program's names and the built-in functions" with scenarios {
  with_tool(() => {
    input = """
      def project(x):
          return x @ w

      def norm(w: [n, d]):
          x = project(w.T)
          return x / norm(x)

      input x: [n, d]
      input w: [d, 3]
      y = norm(x.T)
      z = x @ w
      """
    stdout = """
      Shapes
             8  x                   [n, d]
             9  w                   [d, 3]
            10    x.T               [d, n]
          10>4  w = x.T             [d, n]
          10>5    w.T               [n, d]
        10>5>1  x = w.T             [n, d]
        10>5>2  return x @ w        [n, 3]
          10>5  x = project(w.T)    [n, 3]
          10>6    norm(x)           []
          10>6  return x / norm(x)  [n, 3]
            10  y = norm(x.T)       [n, 3]
            11  z = x @ w           [n, 3]

      The shapes fit for all sizes of 1 or more.

      """
    expect run_command("", input: input) == CommandResult { stdout }
  })
}
