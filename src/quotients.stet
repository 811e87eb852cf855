// Division of sizes. A quotient that isn't a polynomial becomes a new unknown, named as it's
// written, which conditions tie to its dividend and divisor.
import ./constraint
import ./findings { Findings, Quotient }
import ./poly { Poly, Sizes, Unknown }

// Quotients nest, and their names could double in length each time. So a long one gets a number.
const max_name_bytes = 40

// Writes a size so that it can stand on the left of `/`, `//` or `%`.
fn as_dividend(size: Poly) -> Text {
  if size.terms.size > 1 { "({size})" } else { "{size}" }
}

fn as_divisor(size: Poly) -> Text {
  text = "{size}"
  if text.has(' ') or text.has('*') { "({text})" } else { text }
}

// Returns the unknown that stands for a quotient, which is the same one each time.
fn unknown_for(edit findings: Findings, dividend: Poly, divisor: Poly, is_exact: Bool) -> Poly {
  formula = "{as_dividend(dividend)} {if is_exact { "/" } else { "//" }} {as_divisor(divisor)}"
  if findings.quotients.get(formula) is some(earlier) { return earlier.unknown.poly() }

  is_positive =
    findings.know(constraint.at_least(dividend, if is_exact { poly.int(1) } else { divisor }))
  unknown = Unknown {
    name: if formula.size <= max_name_bytes { formula } else { "${findings.quotients.size + 1}" },
    least: if is_positive { 1 } else { 0 },
  }

  findings.quotients[formula] = Quotient { unknown, dividend, divisor, is_exact }
  unknown.poly()
}

fn quotients_in(findings: Findings, size: Poly) -> List<Quotient> {
  unknowns = size.unknowns()
  findings.quotients.filter_map((_, each) => if unknowns.has(each.unknown) { each } else { none })
}

// Returns an equal size with fewer quotients if there's one, such as `d` for `h*(d / h)`.
pub fn recombined(findings: Findings, size: Poly) -> Poly {
  claim every sizes: Sizes {
    if findings.admit(sizes) { result.value(sizes) == size.value(sizes) }
  }

  var simple = copy size
  for quotient in quotients_in(findings, size) {
    parts = simple.divide(quotient.unknown.poly())
    if parts.quotient.is_zero() { continue }
    proposed = match parts.quotient.divide_exactly(quotient.divisor) {
      some(multiple) => multiple.times(quotient.dividend).plus(parts.remainder)
      none => quotient.dividend
    }

    if findings.know(constraint.equal(proposed, simple)) { simple = proposed }
  }

  simple
}

// Sizes are only divided where every language agrees on the answer.
pub fn need_divisible_signs(edit findings: Findings, dividend: Poly, divisor: Poly) {
  findings.need(
    constraint.at_least(divisor, poly.int(1)),
    "the divisor, {divisor}, must be positive",
  )
  findings.need(
    constraint.at_least(dividend, poly.int(0)),
    "the dividend, {dividend}, must not be negative",
  )
}

// Divides, on the condition that nothing is left over. The divisor has to be positive, and the
// dividend 0 or more.
pub fn exact(edit findings: Findings, dividend: Poly, divisor: Poly, purpose: Str) -> Poly {
  claim every sizes: Sizes {
    if succeeds and findings.admit(sizes) {
      (old findings).admit(sizes)
        and result.value(sizes) * divisor.value(sizes) == dividend.value(sizes)
    }
  }

  if dividend.divide_exactly(divisor) is some(quotient) { return quotient }
  if findings.simplified(dividend).divide_exactly(findings.simplified(divisor)) is some(quotient) {
    return recombined(findings, quotient)
  }

  common = poly.common_factor(dividend.terms + divisor.terms)
  (some(top), some(bottom)) = (dividend.divide_exactly(common), divisor.divide_exactly(common))
    else panic("a common factor divides both")
  quotient = unknown_for(edit findings, top, bottom, is_exact: true)
  findings.need(
    constraint.equal(top, bottom.times(quotient)),
    purpose,
    :divisibility("{as_dividend(top)} % {as_divisor(bottom)} == 0"),
  )
  quotient
}

// Returns the quotient, rounded down, if it can be shown to be a polynomial.
fn polynomial_floor(findings: Findings, dividend: Poly, divisor: Poly) -> Poly? {
  division = dividend.divide(divisor)
  if division.remainder.is_zero() { return division.quotient }
  if (division.remainder.as_number(), divisor.as_number()) is (some(left_over), some(number)) {
    return division.quotient.plus(poly.constant((try left_over.div_rem_floor(number)).quotient))
  }

  // Long division can leave a negative remainder, as in `(k*n + n - 1) // n`.
  for guess in [division.quotient, division.quotient.minus(poly.int(1))] {
    remainder = guess.times(divisor).negated().plus(dividend)
    if findings.know(constraint.greater(divisor, remainder))
        and findings.know(constraint.at_least(remainder, poly.int(0))) {
      return guess
    }
  }

  none
}

// Divides and rounds down. The divisor has to be positive, and the dividend 0 or more.
pub fn floor(edit findings: Findings, dividend: Poly, divisor: Poly) -> Poly {
  if polynomial_floor(findings, dividend, divisor) is some(quotient) { return quotient }
  (top, bottom) = (findings.simplified(dividend), findings.simplified(divisor))
  if polynomial_floor(findings, top, bottom) is some(quotient) {
    return recombined(findings, quotient)
  }

  // `(a // b + c) // d` is `(a + b*c) // (b*d)`, which keeps a stack of strided layers readable.
  if quotients_in(findings, dividend) is [inner] and not inner.is_exact {
    rest = dividend.minus(inner.unknown.poly())
    if not rest.mentions(inner.unknown) {
      flat_dividend = inner.divisor.times(rest).plus(inner.dividend)
      return define_floor(edit findings, flat_dividend, inner.divisor.times(divisor))
    }
  }

  define_floor(edit findings, dividend, divisor)
}

fn define_floor(edit findings: Findings, dividend: Poly, divisor: Poly) -> Poly {
  quotient = unknown_for(edit findings, dividend, divisor, is_exact: false)
  remainder = dividend.minus(divisor.times(quotient))
  purpose = "the quotient, {quotient}, must have a value"
  findings.need(constraint.at_least(remainder, poly.int(0)), purpose, :definition)
  findings.need(constraint.greater(divisor, remainder), purpose, :definition)
  quotient
}
