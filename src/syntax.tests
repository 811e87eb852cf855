import server/scenarios { CommandResult, run_command }
import ./main { with_tool }

// Writes an expression with every operation in parentheses.
fn grouped(expr: Expr) -> Text {
  match expr.form {
    :whole(number) => "{number}"
    :fraction => "fraction"
    :name(name) => name
    :list(items) => "[{items.map(item => grouped(item)).join(", ")}]"
    :negation(inner) => "(-{grouped(inner)})"
    :binary(operator, left, right) => "({grouped(left)} {operator.symbol} {grouped(right)})"
    :call(name, arguments) =>
      "{name}({arguments.map(each => "{each.label else "_"}={grouped(each.value)}").join(", ")})"
    :attribute(inner, name) => "{grouped(inner)}.{name}"
    :index(inner, subscripts) => "{grouped(inner)}[{subscripts.size} subscripts]"
  }
}

fn reading_of(text: Str) -> Text {
  [:assign(_, _, value)] = parse("y = {text}").statements else panic("it's one assignment")
  grouped(value)
}

fn mistake_in(source: Str) -> Text {
  _ = parse(source) catch mistake { return "{mistake.at}: {mistake.message}" }
  "none"
}

test "operators group as they do in Python" {
  expect reading_of("a - b - c @ d * e") == "((a - b) - ((c @ d) * e))"
  expect reading_of("-a ** b ** -c * d") == "((-(a ** (b ** (-c)))) * d)"
  expect reading_of("(a + 0.5).T[::2, ..., None, -1]") == "(a + fraction).T[4 subscripts]"
  expect reading_of("f([a, 2,], [], axis=1)") == "f(_=[a, 2], _=[], axis=1)"
}

test "each kind of statement is read, and keywords can be names" {
  statements =
    parse("input x: [n]\n\nsize a, b\nsize c = 2\nassume a < b\ninput: [n] = x").statements
  expect statements is [
    :input(_, _),
    :free_sizes([_, _]),
    :size(_, _),
    :assume(_, :less, _, _),
    :assign(_, some(_), _),
  ]
}

test "a mistake says what was expected" {
  expect mistake_in("y = a +") == "7: expected an expression, but found the end of the line"
  expect mistake_in("y = a b") == "6: expected the end of the line, but found `b`"
  expect mistake_in("y = f(a]") == "7: expected `,` or `)`, but found `]`"
  expect mistake_in("y = x[]") == "6: expected an index, but found `]`"
  expect mistake_in("input x [n]") == "8: expected `:`, but found `[`"
  expect mistake_in("None = 1") == "0: expected a name, but found `None`"
}

test "an expression that's too deep for the stack is refused" {
  expect mistake_in("y = x" + " + x".repeat(1000)) == "none"
  for deep in ["x" + " + x".repeat(5000), "(".repeat(5000) + "x" + ")".repeat(5000)] {
    expect mistake_in("y = {deep}").ends_with("is more than 1000 operations deep")
  }
}

test "`def` and `return` can be names" {
  program = parse("def = 1\nreturn: [] = 2\ndef def(return):\n\nreturn = def\nreturn return")
  expect program.statements is [:assign(_, none, _), :assign(_, some(_), _)]
  expect program.definitions["def"].body is [:assign(_, _, _)]
}

test "a function that's laid out wrongly is refused, though it's never called" {
  expect mistake_in("def f(x):\ny = x\n") == "4: `f` has no `return`"
  expect mistake_in("def f(x):") == "4: `f` has no `return`"
  expect mistake_in("def f(x):\nreturn")
    == "16: expected an expression, but found the end of the line"
  expect mistake_in("def f(x): return x") == "10: expected the end of the line, but found `return`"
  expect mistake_in("def f(x):\nreturn x\nreturn x") == "19: this `return` is outside a function"
  expect mistake_in("def f(x, x):\nreturn x") == "9: two parameters are named `x`"
  expect mistake_in("def f():\nreturn 1\n".repeat(2)) == "22: there's already a function named `f`"
  for (line, what) in [
    ("input y: [n]", "an `input`"),
    ("size n", "an unknown `size`"),
    ("def g():", "a `def`"),
  ] {
    expect mistake_in("def f(x):\n{line}\nreturn x")
      == "10: {what} can't be inside a function, and `f` has had no `return`"
  }
}

// Defines f1 to f`count`, each of which calls the one before.
fn chain(count: Int) -> Text {
  var source = "def f1(x):\nreturn x\n"
  for at in 2..=count { source.add("def f{at}(x):\ny = f{at - 1}(x)\nreturn y\n") }
  source
}

test "the depth counts through calls, and only a call is refused for it" {
  defined = chain(1001) + "def g(x):\nreturn x{" + x".repeat(600)}\n"
  refusal = "{defined.size + 4}: this expression is more than 1000 operations deep"
  for value in ["f1000(x)", "-f999(x)", "f1000(f999(x))", "g(x)" + " + x".repeat(399)] {
    expect mistake_in("{defined}y = {value}") == "none"
  }

  for value in ["f1001(x)", "-f1000(x)", "x[:f1000(x)]", "g(x)" + " + x".repeat(400)] {
    expect mistake_in("{defined}y = {value}") == refusal
  }

  expect mistake_in("def f(x):\nreturn x" + " + x".repeat(5000)).ends_with("operations deep")
}

test "an arrow is written in one piece, and only in a `def`" {
  expect mistake_in("def f() - > []:\nreturn 1") == "8: expected `:`, but found `-`"
  expect mistake_in("assume a->b") == "9: expected an expression, but found `>`"
}

test "`->` declares a shape for each result" {
  expect mistake_in("def f() -> [], []:\nreturn 1")
    == "19: this `return` gives 1 result, but `->` declares 2"
  expect mistake_in("def f() -> []:\nreturn 1, 2")
    == "15: this `return` gives 2 results, but `->` declares 1"
}

test "in a program without functions, assigning several names is a syntax error" {
  expect mistake_in("p, q = f(x)")
    == "7: only a function that's defined above gives several results, and `f` isn't one"
}

test "a stray comma doesn't make a line an assignment" {
  expect mistake_in(each("x,", "x, y", "x, y[0] = z", "x, = z", "x,, y = z"))
    == "0: expected `input`, `size`, `assume` or `name = ...`, but found `x`"
  expect mistake_in("size, n") == "4: expected a name, but found `,`"
}

// Ways to put the size `#` inside a larger one. A bare `None` that starts a subscript is a new
// axis.
table Nesting | code: Str {
  sum         | "2*n + #"
  negation    | "-(#)"
  divisor     | "n // (#)"
  axis        | "x.shape[(#)]"
  argument    | "ones([#]).shape[0]"
  reduced     | "sum(x, axis=#, keepdims=True).shape[0]"
  passed      | "g(x, 1, #).shape[0]"
  labeled     | "g(x, 1, keepdims=#).shape[0]"
  slice_start | "x[(#):, None].shape[0]"
  slice_stop  | "x[:#].T.shape[0]"
  slice_step  | "x[::#].shape[0]"
}

type Nestings = List<Nesting> where it.size <= 3

test "an input's or a parameter's shape takes a name anywhere, and Python's constants nowhere" (
  nestings: Nestings,
) {
  var length: Text = "#"
  for nesting in nestings { length = nesting.code.replace("#", length) }
  program = "def g(x, k: size, keepdims: size):\nreturn x\n" + each(
    "input y: [{length}, 3]",
    "def f(y: [3, {length}]):\nreturn y",
    "def f(k: size, y: [..., {length}]):\nreturn y",
  )

  for word in ["None", "True", "False"] {
    expect mistake_in(program.replace("#", word)).contains("`{word}` can't name a size")
    expect mistake_in(program.replace("#", "{word}_")) == "none"
  }
}

test "an input's or a parameter's shape can add an axis, and keep a reduced one" {
  shape = each("x[:, None].shape", "sum(x, 0, False).shape", "[max(x, keepdims=True).shape[0]]")
  expect mistake_in("input y: {shape}\ndef f(y: {shape}):\nreturn y") == "none"
}

test "`None` isn't a size, even in a function that's never called" with scenarios {
  with_tool(() => {
    message = "`None` can't name a size, so give each unknown length a name, as in `[h, w, 3]`"
    expect run_command("", input: "input img: [None, None, 3]\ny = img + swapaxes(img, 0, 1)\n")
      == CommandResult { exit_code: 2, stderr: "shapes: -:1:13: {message}\n" }
    expect run_command("", input: "def flip(x: [None, 3]):\n    return x.T\n\ninput x: [n, 3]\n")
      == CommandResult { exit_code: 2, stderr: "shapes: -:1:14: {message}\n" }
  })
}
