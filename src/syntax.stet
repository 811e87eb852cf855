// The array language's grammar. Sizes, shapes and arrays share one kind of expression.
part definitions

import big { Integer }
import ./tokens { Mistake, Span, Token }

// Every walk over an expression is recursive, and this keeps them within the stack.
const max_nesting = 1000

pub table Operator | symbol: Str | level: Int {
  plus             | "+"         | 1
  minus            | "-"         | 1
  times            | "*"         | 2
  divide           | "/"         | 2
  floor_divide     | "//"        | 2
  remainder        | "%"         | 2
  matrix_product   | "@"         | 2
  power            | "**"        | 4
}

const negation_level = 3

pub table Comparison | symbol: Str {
  equal              | "=="
  at_least           | ">="
  at_most            | "<="
  greater            | ">"
  less               | "<"
}

// `full_height` counts through the functions that it calls, and `height` is just as it's written.
pub data Expr { form: Form, span: Span, height: Int, full_height: Int }

pub type Form =
  | whole(Integer)
  | fraction
  | name(Text)
  | list(List<Expr>)
  | negation(Expr)
  | binary(Operator, Expr, Expr)
  | call(Text, List<Argument>)
  | attribute(Expr, Text)
  | index(Expr, List<Subscript>)

pub data Argument { label: Text?, value: Expr }
pub data Range { start: Expr?, stop: Expr?, step: Expr? }
pub type Subscript = position(Expr) | range(Range) | new_axis | ellipsis
pub data Name { text: Text, span: Span }

pub type Statement =
  | input(Name, shape: Expr)
  | free_sizes(List<Name>)
  | size(Name, Expr)
  | assume(Expr, Comparison, Expr, Span)
  | assign(Name, shape: Expr?, value: Expr)
  | unpack(List<Name>, call: Expr)

pub type Definitions = Map<Text, Frozen<Definition>>
pub data Program { statements: List<Statement>, definitions: Definitions }

type Parser {
  tokens: List<Token>,
  at: Size = 0,
  depth: Int = 0,
  definitions: Definitions = Map(),
  function_height: Int? = none,  // inside a function, the greatest `full_height` so far
}

pub fn parse(source: Str) -> Program {
  var parser = Parser { tokens: tokens.split(source) }, statements = List<Statement>()
  while parser.at < parser.tokens.size {
    at = parser.next().span.start
    if parser.eat_keyword("return") {
      fail Mistake { at, message: "this `return` is outside a function" }
    } else if parser.eat_keyword("def") {
      parser.define()
    } else if parser.next().kind is not :line_end {
      statements.push(parser.statement())
    }

    parser.end_line()
  }

  Program { statements, definitions: parser.definitions }
}

fn Parser.next(self) -> read Token { @tokens[@at] }

fn Parser.is_second(self, text: Str) -> Bool { @tokens.get(@at + 1)?.text == text }

// Runs from `start` to the end of the last token that was eaten.
fn Parser.span_from(self, start: Size) -> Span { Span { start, end: @tokens[@at - 1].span.end } }

fn Parser.expected(self, wanted: Str) -> Mistake {
  found = if @next().kind is :line_end { "the end of the line" } else { "`{@next().text}`" }
  Mistake { at: @next().span.start, message: "expected {wanted}, but found {found}" }
}

fn Parser.eat(edit self, text: Str) -> Bool {
  if @next().text != text { return false }
  @at += 1
  true
}

fn Parser.demand(edit self, text: Str) {
  if not @eat(text) { fail @expected("`{text}`") }
}

fn Parser.end_line(edit self) {
  if @next().kind is not :line_end { fail @expected("the end of the line") }
  @at += 1
}

// The keywords aren't reserved, since `input` and `size` are natural names.
fn Parser.is_assignment(self) -> Bool { @is_second("=") or @is_second(":") or @is_unpacking() }

// Returns whether the line starts like `p, q =`.
fn Parser.is_unpacking(self) -> Bool {
  var at = @at + 1
  while @tokens.get(at)?.text == "," and @tokens[at + 1].kind is :name { at += 2 }
  at > @at + 1 and @tokens[at].text == "="
}

fn Parser.eat_keyword(edit self, keyword: Str) -> Bool {
  @next().text == keyword and not @is_assignment() and @eat(keyword)
}

fn is_constant(word: Str) -> Bool { word is "None" | "True" | "False" }

fn Parser.name(edit self) -> Name {
  if @next().kind is not :name or is_constant(@next().text) { fail @expected("a name") }
  name = Name { text: @next().text, span: @next().span }
  @at += 1
  name
}

fn Parser.statement(edit self) -> Statement {
  if @is_assignment() { return @assignment() }
  if @eat("size") { return @size_declaration() }
  if @eat("assume") { return @assumption() }
  if not @eat("input") { fail @expected("`input`, `size`, `assume` or `name = ...`") }

  name = @name()
  @demand(":")
  shape = @expression()
  @refuse_constants(shape)
  :input(name, shape)
}

// Checks the shape of an input or a parameter, where a new name would become a size.
fn Parser.refuse_constants(self, expr: Expr) {
  match expr.form {
    :whole(_) | :fraction => {}
    :name(word) => if is_constant(word) {
      fail Mistake {
        at: expr.span.start,
        message: "`{word}` can't name a size, so give each unknown length a name, as in `[h, w, 3]`",
      }
    }
    :list(items) => for item in items { @refuse_constants(item) }
    :negation(inner) | :attribute(inner, _) => @refuse_constants(inner)
    :binary(_, left, right) => {
      @refuse_constants(left)
      @refuse_constants(right)
    }
    :call(name, arguments) => for at, argument in arguments {
      if @definitions.has(name) or not argument.is_keepdims(at) {
        @refuse_constants(argument.value)
      }
    }
    :index(inner, subscripts) => {
      @refuse_constants(inner)
      for part in subscripts.flat_map(each => each.parts()) { @refuse_constants(part) }
    }
  }
}

// Returns whether a built-in function's argument is the flag in `sum(x, 0, True)`.
fn Argument.is_keepdims(self, position: Size) -> Bool {
  @value.form is :name("True" | "False")
    and (@label == "keepdims" or @label is none and position == 2)
}

fn Parser.assignment(edit self) -> Statement {
  if @is_unpacking() { return @unpacking() }
  name = @name()
  shape: Expr? = if @eat(":") { @expression() } else { none }
  @demand("=")
  :assign(name, shape, @expression())
}

fn Parser.unpacking(edit self) -> Statement {
  var names: List<Name> = [@name()]
  while @eat(",") { names.push(@name()) }
  @demand("=")
  call = @expression()

  // Until a function is begun, nothing could give several results.
  if @definitions.is_empty() and @function_height is none { fail not_several(call) }
  :unpack(names, call)
}

pub fn not_several(value: Expr) -> Mistake {
  problem = if value.form is :call(name, _) { "`{name}` isn't one" } else { "this isn't a call" }
  Mistake {
    at: value.span.start,
    message: "only a function that's defined above gives several results, and {problem}",
  }
}

fn Parser.size_declaration(edit self) -> Statement {
  first = @name()
  if @eat("=") { return :size(first, @expression()) }
  var names: List<Name> = [first]
  while @eat(",") { names.push(@name()) }
  :free_sizes(names)
}

fn Parser.assumption(edit self) -> Statement {
  start = @next().span.start
  left = @expression()
  comparison = Comparison.all.first_where(each => each.symbol == @next().text)
    else fail @expected("a comparison such as `==` or `>=`")
  @at += 1
  right = @expression()
  :assume(left, comparison, right, @span_from(start))
}

fn too_deep(at: Size) -> Mistake {
  Mistake { at, message: "this expression is more than {max_nesting} operations deep" }
}

fn Subscript.parts(self) -> List<read Expr> {
  var parts = List<read Expr>()
  match self {
    :position(position) => parts.push(position)
    :range(range) => {
      if range.start is some(start) { parts.push(start) }
      if range.stop is some(stop) { parts.push(stop) }
      if range.step is some(step) { parts.push(step) }
    }
    :new_axis | :ellipsis => {}
  }

  parts
}

// Returns the measure of the tallest expression that's directly inside this one.
fn Form.tallest(self, measure: fn(Expr) -> Int) -> Int {
  match self {
    :whole(_) | :fraction | :name(_) => 0
    :list(items) => items.map(measure).max() else 0
    :negation(inner) | :attribute(inner, _) => measure(inner)
    :binary(_, left, right) => max(measure(left), measure(right))
    :call(_, arguments) => arguments.map(argument => measure(argument.value)).max() else 0
    :index(inner, subscripts) =>
      max(measure(inner), subscripts.flat_map(each => each.parts()).map(measure).max() else 0)
  }
}

// Makes an expression of the tokens from `start` to the last one that was eaten.
fn Parser.node(edit self, start: Size, take form: Form) -> Expr {
  below = form.tallest(part => part.height)
  if below > max_nesting { fail too_deep(start) }

  called = if form is :call(name, _) { @definitions.get(name)?.height else 0 } else { 0 }
  full_height = max(called, form.tallest(part => part.full_height)) + 1
  if @function_height is some(height) {
    // A function may never be called, so it's only the call that's refused.
    @function_height = max(height, full_height)
  } else if full_height - 1 > max_nesting {
    fail too_deep(start)
  }

  Expr { form, span: @span_from(start), height: below + 1, full_height }
}

// Reads operands that are joined by operators of at least `min_level`.
fn Parser.expression(edit self, min_level: Int = 1) -> Expr {
  start = @next().span.start
  if @depth > max_nesting { fail too_deep(start) }
  @depth += 1

  var left = if @eat("-") {
    inner = @expression(negation_level)
    @node(start, :negation(inner))
  } else {
    @operand()
  }

  while Operator.all.first_where(each => each.symbol == @next().text) is some(operator)
      and operator.level >= min_level {
    @at += 1
    right = @expression(if operator is :power { negation_level } else { operator.level + 1 })
    left = @node(start, :binary(operator, left, right))
  }

  @depth -= 1
  left
}

fn Parser.operand(edit self) -> Expr {
  start = @next().span.start
  var operand = @atom()
  loop {
    form: Form = if @eat(".") {
      :attribute(operand, @name().text)
    } else if @eat("[") {
      var subscripts: List<Subscript> = [@subscript()]
      while @has_more("]") { subscripts.push(@subscript()) }
      :index(operand, subscripts)
    } else {
      return operand
    }

    operand = @node(start, form)
  }
}

// Eats what follows an item in brackets, and returns whether another item comes next.
fn Parser.has_more(edit self, closer: Str) -> Bool {
  if @eat(",") { return not @eat(closer) }
  if not @eat(closer) { fail @expected("`,` or `{closer}`") }
  false
}

fn Parser.atom(edit self) -> Expr {
  start = @next().span.start
  if @eat("(") {
    inner = @expression()
    @demand(")")
    return inner
  }

  form = if @eat("[") { @list() } else { @word() }
  @node(start, form)
}

fn Parser.list(edit self) -> Form {
  if @eat("]") { return :list([]) }
  var items: List<Expr> = [@expression()]
  while @has_more("]") { items.push(@expression()) }
  :list(items)
}

// Reads a number, a name or a call.
fn Parser.word(edit self) -> Form {
  text: Text = @next().text
  kind = @next().kind
  if kind is :symbol | :line_end { fail @expected("an expression") }
  @at += 1
  if kind is :fraction { return :fraction }
  if kind is :whole {
    return :whole(Integer.parse_decimal(text, text.size) else panic("the token is all digits"))
  }

  if not @eat("(") { return :name(text) }
  if @eat(")") { return :call(text, []) }
  var arguments: List<Argument> = [@argument()]
  while @has_more(")") { arguments.push(@argument()) }
  :call(text, arguments)
}

fn Parser.argument(edit self) -> Argument {
  if not @is_second("=") { return Argument { label: none, value: @expression() } }
  label = @name().text
  @demand("=")
  Argument { label, value: @expression() }
}

fn Parser.subscript(edit self) -> Subscript {
  if @eat("...") { return :ellipsis }
  if @eat("None") { return :new_axis }
  start = @bound()
  if not @eat(":") { return :position(start else fail @expected("an index")) }
  stop = @bound()
  :range(Range { start, stop, step: if @eat(":") { @bound() } else { none } })
}

fn Parser.bound(edit self) -> Expr? {
  if @next().text is ":" | "," | "]" { none } else { @expression() }
}
