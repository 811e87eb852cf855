// Quotients that aren't polynomials. Each is an unknown of its own, named by its formula.
part proofs/formulas

import ./constraint { Constraint }
import ./poly { Poly, Sizes, Unknown }

// Quotients nest, and their names could double in length each time. So a long one gets a number.
const max_name_bytes = 40

// `dividend / divisor` if it's exact, and otherwise `dividend // divisor`.
pub data Formula { dividend: Poly, divisor: Poly, is_exact: Bool }

pub data Quotient { unknown: Unknown, formula: Formula } where not unknown.is_negated

pub spec fn is_floor(quotient: Int, dividend: Int, divisor: Int) -> Bool {
  0 <= dividend - divisor * quotient < divisor
}

// A divisor is positive, and only a signed unknown can stand for a negative dividend's quotient.
pub spec fn Formula.has_signs(self, is_signed: Bool, sizes: Sizes) -> Bool {
  @divisor.value(sizes) >= 1 and (is_signed or @dividend.value(sizes) >= 0)
}

// Says that a number is the formula's answer.
pub spec fn Formula.gives(self, answer: Int, sizes: Sizes) -> Bool {
  (dividend, divisor) = (@dividend.value(sizes), @divisor.value(sizes))
  if @is_exact { divisor * answer == dividend } else { is_floor(answer, dividend, divisor) }
}

pub spec fn Quotient.is_right(self, sizes: Sizes) -> Bool {
  @formula.gives(@unknown.value(sizes), sizes)
}

// Says that the unknown has the value that a reader would work out from its formula, if that has
// one. No unknown is below its least value, so a `least` that's too high makes the quotient wrong.
pub spec fn Quotient.is_worked_out(self, sizes: Sizes) -> Bool {
  if @formula.divisor.value(sizes) >= 1 {
    answer = @formula.dividend.value(sizes).floor_div(@formula.divisor.value(sizes))
    @unknown.value(sizes) == if @unknown.is_signed { answer } else { max(answer, @unknown.least) }
  }
}

pub spec fn are_worked_out(quotients: [Quotient], sizes: Sizes) -> Bool {
  every quotient in quotients { quotient.is_worked_out(sizes) }
}

fn lack(terms: [poly.Term], name: Str) -> Bool {
  terms.all(term => term.factors.all(factor => factor.name != name))
}

fn Formula.lacks(self, name: Str) -> Bool {
  lack(@dividend.terms, name) and lack(@divisor.terms, name)
}

// Returns whether the quotient's name is new, so that it can be worked out after the others.
pub fn Quotient.can_follow(self, earlier: [Quotient]) -> Bool {
  name = @unknown.name
  @formula.lacks(name)
    and earlier.all(each => each.unknown.name != name and each.formula.lacks(name))
}

pub spec fn are_in_order(quotients: [Quotient]) -> Bool {
  every at in 0..quotients.size { quotients[at].can_follow(quotients[..at]) }
}

// Gives each quotient the value of its formula.
pub fn work_out(quotients: [Quotient], take sizes: Sizes) -> Sizes {
  proved require are_in_order(quotients)

  // That can be done for any inputs, and leaves them as they are.
  claim are_worked_out(quotients, result)
  claim every name: Text {
    quotients.any(each => each.unknown.name == name) or result.get(name) == (old sizes).get(name)
  }

  for at, quotient in quotients {
    invariant are_worked_out(quotients[..at], sizes)
    invariant every name: Text {
      quotients.any(each => each.unknown.name == name) or sizes.get(name) == (old sizes).get(name)
    }

    Formula { dividend, divisor, .. } = quotient.formula
    division = dividend.at(sizes).div_rem_floor(divisor.at(sizes)) else continue
    spec before = sizes
    sizes[quotient.unknown.name] = division.quotient
    proof formula_is_kept(quotient.formula, quotient.unknown.name, before, sizes)
    prove quotient.is_worked_out(sizes)
    prove every each in quotients[..at] { each.is_worked_out(sizes) } by {
      formula_is_kept(each.formula, quotient.unknown.name, before, sizes)
    }
  }

  sizes
}

// Returns what ties the unknown to its formula.
pub fn Quotient.constraints(self) -> List<Constraint> {
  claim every sizes: Sizes {
    @is_right(sizes) == every each in result { each.holds(sizes) }
  }

  Formula { dividend, divisor, is_exact } = @formula
  multiple = divisor.times(@unknown.poly())
  if is_exact { return [constraint.equal(dividend, multiple)] }
  remainder = dividend.minus(multiple)
  [constraint.at_least(remainder, poly.int(0)), constraint.greater(divisor, remainder)]
}

// If a bound just adds or subtracts this quotient, returns the bound that says the same of its
// dividend. So `n // k - 2` gives `n - 2*k`.
pub fn Quotient.bound_on_dividend(self, bound: Poly) -> Poly? {
  claim every sizes: Sizes {
    if result is some(other) and @is_right(sizes) and @formula.divisor.value(sizes) >= 1 {
      (other.value(sizes) >= 0) == (bound.value(sizes) >= 0)
    }
  }

  Formula { dividend, divisor, .. } = @formula
  parts = bound.divide(@unknown.poly())
  match try (try parts.quotient.as_number()).to_int() {
    1 => parts.remainder.times(divisor).plus(dividend)
    -1 => parts.remainder.plus(poly.int(1)).times(divisor).minus(dividend).minus(poly.int(1))
    else => none
  }
}

// Returns `bound_on_dividend` as a constraint, in which any common factor is cancelled.
pub fn Quotient.constraint_on_dividend(self, bound: Poly) -> Constraint? {
  claim every sizes: Sizes {
    if result is some(other) and @is_right(sizes) and @formula.divisor.value(sizes) >= 1 {
      other.holds(sizes) == (bound.value(sizes) >= 0)
    }
  }

  constraint.at_least(try @bound_on_dividend(bound), poly.int(0))
}

// The name of the quotient that follows `count` others.
pub fn Formula.name(self, count: Size) -> Text {
  text = "{self}"
  if text.size <= max_name_bytes { text } else { "${count + 1}" }
}

// What `divisibility` says.
pub spec fn Formula.divides(self, is_signed: Bool, sizes: Sizes) -> Bool {
  @has_signs(is_signed, sizes) and @dividend.value(sizes) % @divisor.value(sizes) == 0
}

pub fn Formula.divisibility(self) -> Text {
  "{as_dividend(@dividend)} % {as_divisor(@divisor)} == 0"
}

pub Formula is Shown {
  fn text(self) -> Text {
    "{as_dividend(@dividend)} {if @is_exact { "/" } else { "//" }} {as_divisor(@divisor)}"
  }
}

// Writes a size so that it can stand on the left of `/`, `//` or `%`.
fn as_dividend(size: Poly) -> Text {
  if size.terms.size > 1 { "({size})" } else { "{size}" }
}

fn as_divisor(size: Poly) -> Text {
  text = "{size}"
  if text.has(' ') or text.has('*') { "({text})" } else { text }
}
