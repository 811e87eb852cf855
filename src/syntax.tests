// Writes an expression with every operation in parentheses.
fn grouped(expr: Expr) -> Text {
  match expr.form {
    :whole(number) => "{number}"
    :fraction => "fraction"
    :name(name) => name
    :list(items) => "[{items.map(item => grouped(item)).join(", ")}]"
    :negation(inner) => "(-{grouped(inner)})"
    :binary(operator, left, right) => "({grouped(left)} {operator.symbol} {grouped(right)})"
    :call(name, arguments) =>
      "{name}({arguments.map(each => "{each.label else "_"}={grouped(each.value)}").join(", ")})"
    :attribute(inner, name) => "{grouped(inner)}.{name}"
    :index(inner, subscripts) => "{grouped(inner)}[{subscripts.size} subscripts]"
  }
}

fn reading_of(text: Str) -> Text {
  [:assign(_, _, value)] = parse("y = {text}") else panic("it's one assignment")
  grouped(value)
}

fn mistake_in(source: Str) -> Text {
  _ = parse(source) catch mistake { return "{mistake.at}: {mistake.message}" }
  "none"
}

test "operators group as they do in Python" {
  expect reading_of("a - b - c @ d * e") == "((a - b) - ((c @ d) * e))"
  expect reading_of("-a ** b ** -c * d") == "((-(a ** (b ** (-c)))) * d)"
  expect reading_of("(a + 0.5).T[::2, ..., None, -1]") == "(a + fraction).T[4 subscripts]"
  expect reading_of("f([a, 2,], [], axis=1)") == "f(_=[a, 2], _=[], axis=1)"
}

test "each kind of statement is read, and keywords can be names" {
  statements = parse("input x: [n]\n\nsize a, b\nsize c = 2\nassume a < b\ninput: [n] = x")
  expect statements is [
    :input(_, _),
    :free_sizes([_, _]),
    :size(_, _),
    :assume(_, :less, _, _),
    :assign(_, some(_), _),
  ]
}

test "a mistake says what was expected" {
  expect mistake_in("y = a +") == "7: expected an expression, but found the end of the line"
  expect mistake_in("y = a b") == "6: expected the end of the line, but found `b`"
  expect mistake_in("y = f(a]") == "7: expected `,` or `)`, but found `]`"
  expect mistake_in("y = x[]") == "6: expected an index, but found `]`"
  expect mistake_in("input x [n]") == "8: expected `:`, but found `[`"
  expect mistake_in("None = 1") == "0: expected a name, but found `None`"
}

test "an expression that's too deep for the stack is refused" {
  expect mistake_in("y = x" + " + x".repeat(1000)) == "none"
  for deep in ["x" + " + x".repeat(5000), "(".repeat(5000) + "x" + ")".repeat(5000)] {
    expect mistake_in("y = {deep}").ends_with("is more than 1000 operations deep")
  }
}
