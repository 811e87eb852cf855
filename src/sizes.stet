// Reads expressions as sizes and shapes.
part of checker

// A power is multiplied out, so a huge one would never finish.
const max_exponent = 64

fn Checker.declare_free_size(edit self, name: Name) {
  @need_unused(name)
  var size = Unknown { name: name.text }.poly()
  if @unused_given.swap_remove(name.text) is some(number) {
    // The shapes show just the number, so the report needs a condition to say what it holds for.
    @findings.site = @site(name.span)
    @findings.need(constraint.equal(size, poly.constant(number)), "--size gives it")
    size = poly.constant(number)
  }

  @values[name.text] = :size(size, is_numeric: false)
}

// An input's shape declares the names in it that are new. Anywhere else, a new name is a typo.
fn Checker.introduce_sizes(edit self, expr: Expr) {
  match expr.form {
    :name(text) => if not @values.has(text) { @declare_free_size(Name { text, span: expr.span }) }
    :list(items) => for item in items { @introduce_sizes(item) }
    :negation(inner) => @introduce_sizes(inner)
    :binary(_, left, right) => {
      @introduce_sizes(left)
      @introduce_sizes(right)
    }
    else => {}
  }
}

fn Checker.size(edit self, expr: Expr) -> Poly {
  match expr.form {
    :whole(number) => poly.constant(number)
    :name(name) => match @look_up(name, expr.span) {
      :size(size, _) => size
      :array(_) => fail mistake(expr.span, "`{name}` is an array, but a size is needed here")
    }
    :negation(inner) => @size(inner).negated()
    :binary(:plus, left, right) => @tidy(@size(left).plus(@size(right)))
    :binary(:minus, left, right) => @size(left).minus(@size(right))
    :binary(:times, left, right) => @tidy(@size(left).times(@size(right)))
    :binary(:power, base, exponent) => @power(base, exponent)
    :binary(operator, left, right) if operator is :divide | :floor_divide | :remainder =>
      @divide(operator, left, right, expr.span)
    :index(whole, [:position(axis)]) if whole.form is :attribute(_, "shape") => {
      shape = @shape(whole)
      number = @number(axis)
      @focus(expr.span)
      shape[shapes.find_axis(shape, number)]
    }
    else => fail mistake(expr.span, "expected a size, such as `2*n + 1`")
  }
}

// Reads a size that's getting a name.
fn Checker.size_value(edit self, expr: Expr) -> Value {
  size = @size(expr)
  :size(size, is_numeric: @is_numeric(expr))
}

// Returns whether a size comes from numbers alone.
fn Checker.is_numeric(self, expr: Expr) -> Bool {
  match expr.form {
    :whole(_) => true
    :name(name) => @look_up(name, expr.span) is :size(_, is_numeric) and is_numeric
    :negation(inner) => @is_numeric(inner)
    :binary(_, left, right) => @is_numeric(left) and @is_numeric(right)
    else => false
  }
}

fn Checker.tidy(self, size: Poly) -> Poly { quotients.recombined(@findings, size) }

fn Checker.divide(edit self, operator: Operator, left: Expr, right: Expr, span: Span) -> Poly {
  dividend = @size(left)
  divisor = @size(right)
  @focus(span)
  quotient =
    quotients.divide(edit @findings, Formula { dividend, divisor, is_exact: operator is :divide })
  if operator is :remainder { dividend.minus(divisor.times(quotient)) } else { quotient }
}

fn Checker.power(edit self, base: Expr, exponent: Expr) -> Poly {
  factor = @size(base)
  count = @number(exponent)
  if not 0 <= count <= max_exponent {
    fail mistake(exponent.span, "a size's exponent must be from 0 to {max_exponent}")
  }

  var power = poly.int(1)
  for _ in 0..count { power = factor.times(power) }
  power
}

// Reads a size that has no unknowns, such as the number of an axis.
fn Checker.number(edit self, expr: Expr) -> Int {
  number: Integer = @size(expr).as_number() else fail mistake(expr.span, "expected a fixed number")
  number.to_int() else fail mistake(expr.span, "this number is too large here")
}

// Reads a list of numbers, or a single one.
fn Checker.numbers(edit self, expr: Expr) -> List<Int> {
  if expr.form is :list(items) { items.map(item => @number(item)) } else { [@number(expr)] }
}

fn Checker.as_axis(edit self, length: Poly, span: Span) -> Poly {
  @focus(span)
  shapes.need_filled(edit @findings, length)
  length
}

fn Checker.shape(edit self, expr: Expr) -> Shape {
  if expr.form is :attribute(array, "shape") { return @operand(array).shape }
  :list(items) = expr.form else fail mistake(expr.span, "expected a shape, such as `[rows, 3]`")
  items.map(item => @as_axis(@size(item), item.span))
}
