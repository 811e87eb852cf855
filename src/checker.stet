// Follows a program from top to bottom, and works out the shape of each array.
part builtins, calls, sizes, subscripts, user_functions

import big { Integer }
import scan
import ./constraint
import ./findings { Findings, Misfit, Site, Warning }
import ./formulas { Formula }
import ./joining
import ./poly { Poly, Sizes, Unknown }
import ./quotients
import ./reshaping
import ./shapes { Shape }
import ./slicing
import ./stretching { Array, Origin, Reduction }
import ./syntax {
  Argument, Comparison, Declared, Definition, Expr, Name, Operator, Parameter, Program, Returned,
  Statement,
}
import ./tokens { Mistake, Span }

// A value that the program works out. It's `intermediate` if it has no name.
pub data Step { site: Site, value: Value, is_intermediate: Bool = false }

// A size `is_numeric` if it comes from numbers alone, and not from an unknown size or an axis. That
// doesn't depend on which sizes are given.
pub type Value = size(Poly, is_numeric: Bool) | array(Array)

pub type Verdict =
  | fits(example: Sizes)
  | cannot_work(Misfit)  // checking stopped there, at `findings.site`
  | undecided            // the conditions weren't shown to be either possible or impossible

pub data Analysis { steps: List<Step>, findings: Findings, verdict: Verdict }

type Checker {
  source: Str,
  lines: scan.LineIndex,
  definitions: syntax.Definitions,
  unused_given: Sizes,
  values: Map<Text, Value> = Map(),  // the current call's names, or outside any, the program's
  callers: List<Caller> = [],        // the program comes first
  steps: List<Step> = [],
  findings: Findings,
}

// A value was given for a name that isn't one of the program's unknown sizes.
pub data NoSuchSize { name: Text }

// The `given` sizes are numbers from the start. Fails with a Mistake if the text isn't a program.
pub fn check(source: Str, given: Sizes = Map()) -> Analysis {
  program = syntax.parse(source)
  var checker = Checker.new(source, program.definitions, given)
  verdict = checker.judge(program.statements)
  if not given.is_empty() {
    checker.findings.adopt_warnings(warnings_by_name(source, program))
  }

  Analysis { steps: checker.steps, findings: checker.findings, verdict }
}

fn Checker.new(source: Str, definitions: syntax.Definitions, given: Sizes) -> Checker {
  Checker {
    source,
    lines: scan.LineIndex.new(source),
    definitions,
    unused_given: given,
    findings: Findings.new(has_given_sizes: not given.is_empty()),
  }
}

fn Checker.judge(edit self, statements: [Statement]) -> Verdict {
  for statement in statements {
    @follow(statement) catch Misfit(misfit) { return :cannot_work(misfit) }
  }

  if @unused_given.keys().first() is some(name) { fail NoSuchSize { name } }
  :fits(@findings.example() else return :undecided)
}

// Numbers that happen to be equal, or 1, hide the mistakes that their names show.
fn warnings_by_name(source: Str, program: Program) -> List<Warning> {
  var checker = Checker.new(source, program.definitions, Map())
  for statement in program.statements {
    // What stops this check, such as an exponent that isn't fixed, needn't stop one with sizes.
    checker.follow(statement) catch _ { break }
  }

  checker.findings.warnings
}

fn mistake(span: Span, message: Str) -> Mistake { Mistake { at: span.start, message } }

const max_quote_bytes = 48

// Quotes part of the program on one line, with the middle left out if it's long.
fn Checker.quote(self, span: Span) -> Text {
  code = @source[span.start..span.end].lines().map(line => line.cut('#').0).join(" ")
  text = code.words().list().join(" ")
  if text.size <= max_quote_bytes { return text }
  "{text.first_bytes(max_quote_bytes / 2)}…{text.last_bytes(max_quote_bytes / 2)}"
}

fn Checker.site(self, span: Span) -> Site { @site_showing(span, @quote(span)) }

fn Checker.site_showing(self, span: Span, take text: Text) -> Site {
  Site { line: @lines.line_at(span.start), text, calls: @callers.map(caller => caller.line) }
}

// Lists an array in a row such as `y = x.T` or `return x.T`, and returns the row's site. The row is
// on the line of `place`, and shows `lead` and then the code of the `value`.
fn Checker.add_row(edit self, place: Span, lead: Str, value: Span, array: Array) -> Site {
  row = @site_showing(place, "{lead} {@quote(value)}")
  @steps.push(Step { site: row, value: :array(array) })
  row
}

// Begins the operation that the next conditions and warnings belong to. Two checks of a program are
// matched up by counting these calls, so none may depend on a size.
fn Checker.focus(edit self, span: Span) {
  @findings.site = @site(span)
  @findings.operation += 1
}

fn Checker.follow(edit self, statement: Statement) {
  match statement {
    :input(name, shape) => {
      @introduce_sizes(shape)
      @declare(name, :array(Array { shape: @shape(shape) }))
    }
    :free_sizes(names) => for name in names { @declare_free_size(name) }
    :size(name, definition) => @declare(name, @size_value(definition))
    :assume(left, comparison, right, span) => @assume(left, comparison, right, span)
    :assign(name, declared, value) => @assign(name, declared, value)
    :unpack(names, call) => @unpack(names, call)
  }
}

fn Checker.need_unused(self, name: Name) {
  if @values.has(name.text) { fail mistake(name.span, "`{name.text}` is already defined") }
}

fn Checker.declare(edit self, name: Name, value: Value) {
  @need_unused(name)
  @values[name.text] = value
  @steps.push(Step { site: @site(name.span), value })
}

fn Checker.assume(edit self, left: Expr, comparison: Comparison, right: Expr, span: Span) {
  // Saying that a division is exact lets later shapes use `/`.
  if left.form is :binary(:remainder, dividend, divisor)
      and comparison is :equal
      and right.form is :whole(number)
      and number.is_zero() {
    _ = @divide(:divide, dividend, divisor, left.span)
    return
  }

  first = @size(left)
  second = @size(right)
  assumed = match comparison {
    :equal => constraint.equal(first, second)
    :at_least => constraint.at_least(first, second)
    :at_most => constraint.at_least(second, first)
    :greater => constraint.greater(first, second)
    :less => constraint.greater(second, first)
  }

  @focus(span)
  @findings.need(assumed, "the program assumes it")
}

fn Checker.need_assignable(self, name: Name) {
  if @values.get(name.text) is some(:size(_, _)) {
    fail mistake(name.span, "`{name.text}` is a size, so it can't be assigned an array")
  }
}

fn Checker.assign(edit self, name: Name, declared: Expr?, value: Expr) {
  @need_assignable(name)
  array = @evaluate(value)
  _ = @store(name, array, value.span, declared)
}

// Gives a name its array and its row, and returns the row's site. The `declared` shape is checked
// while the name has its earlier array, which that shape may use.
fn Checker.store(edit self, name: Name, array: Array, value: Span, declared: Expr? = none) -> Site {
  row = @add_row(name.span, "{name.text} =", value, array)
  if declared is some(shape) { @check_declared(array.shape, Declared { shape }, row) }
  @values[name.text] = :array(array.stored())
  row
}

fn Checker.check_declared(edit self, shape: [Poly], declared: Declared, row: Site) {
  lengths = @shape(declared.shape)
  @findings.site = row
  shapes.need_declared(edit @findings, shape, lengths, declared.is_open)
}

// A call sees its own names and then the program's, but never those of a function that called it.
fn Checker.look_up(self, name: Str, span: Span) -> Value {
  if @values.get(name) is some(value) { return value }
  if @callers.first() is some(program) and program.values.get(name) is some(value) { return value }
  fail mistake(span, "`{name}` isn't defined")
}

// Works out an array's shape. A number or a size is an array with no axes.
fn Checker.evaluate(edit self, expr: Expr) -> Array {
  match expr.form {
    :whole(_) | :fraction => Array { shape: [] }
    :name(name) => match @look_up(name, expr.span) {
      :size(_, _) => Array { shape: [] }
      :array(array) => array
    }
    :negation(inner) => @operand(inner)
    :binary(:matrix_product, left, right) => @multiply(left, right, expr.span)
    :binary(_, left, right) => @combine(left, right, expr.span)
    :call(name, arguments) => @call(name, arguments, expr.span)
    :attribute(inner, "T") => Array { shape: @operand(inner).shape.reversed() }
    :attribute(_, _) => fail mistake(expr.span, "expected `.T` or `.shape[axis]`")
    :index(inner, _) if inner.form is :attribute(_, "shape") => {
      _ = @size(expr)
      Array { shape: [] }
    }
    :index(inner, subscripts) => @index(inner, subscripts, expr.span)
    :list(_) => fail mistake(expr.span, "expected an array, but found a list")
  }
}

// Evaluates part of an expression, and lists its shape unless it's just a name or a number.
fn Checker.operand(edit self, expr: Expr) -> Array {
  array = @evaluate(expr)
  if not is_leaf(expr) {
    @steps.push(Step { site: @site(expr.span), value: :array(array), is_intermediate: true })
  }

  array
}

fn is_leaf(expr: Expr) -> Bool {
  match expr.form {
    :whole(_) | :fraction | :name(_) => true
    :negation(inner) => inner.form is :whole(_) | :fraction
    else => false
  }
}

fn Checker.combine(edit self, left: Expr, right: Expr, span: Span) -> Array {
  first = @operand(left)
  second = @operand(right)
  @focus(span)
  stretching.combine(edit @findings, first, second)
}

fn Checker.multiply(edit self, left: Expr, right: Expr, span: Span) -> Array {
  first = @operand(left)
  second = @operand(right)
  @focus(span)
  stretching.multiply(edit @findings, first, second)
}
