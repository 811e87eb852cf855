// Division of sizes. A quotient that isn't a polynomial becomes a new unknown, named as it's
// written, which conditions tie to its dividend and divisor.
import ./constraint
import ./findings { Findings }
import ./formulas { Formula, Quotient, is_floor }
import ./poly { Poly, Sizes }

fn quotients_in(findings: Findings, size: Poly) -> List<Quotient> {
  claim every sizes: Sizes {
    if findings.admit(sizes) {
      every each in result { each.is_right(sizes) }
    }
  }

  unknowns = size.unknowns()
  findings.quotients.filter(each => unknowns.has(each.unknown))
}

// Returns an equal size with fewer quotients if there's one, such as `d` for `h*(d / h)`.
pub fn recombined(findings: Findings, size: Poly) -> Poly {
  claim every sizes: Sizes {
    if findings.admit(sizes) { result.value(sizes) == size.value(sizes) }
  }

  var simple = copy size
  for quotient in quotients_in(findings, size) {
    parts = simple.divide(quotient.unknown.poly())
    if parts.quotient.is_zero() { continue }
    proposed = match parts.quotient.divide_exactly(quotient.formula.divisor) {
      some(multiple) => multiple.times(quotient.formula.dividend).plus(parts.remainder)
      none => quotient.formula.dividend
    }

    if findings.know(constraint.equal(proposed, simple)) { simple = proposed }
  }

  simple
}

// Sizes are only divided where every language agrees on the answer.
pub spec fn have_signs(findings: Findings, dividend: Poly, divisor: Poly) -> Bool {
  every sizes: Sizes {
    if findings.admit(sizes) { dividend.value(sizes) >= 0 and divisor.value(sizes) >= 1 }
  }
}

pub fn need_divisible_signs(edit findings: Findings, dividend: Poly, divisor: Poly) {
  claim if succeeds { have_signs(findings, dividend, divisor) }

  findings.need(
    constraint.at_least(divisor, poly.int(1)),
    "the divisor, {divisor}, must be positive",
  )
  findings.need(
    constraint.at_least(dividend, poly.int(0)),
    "the dividend, {dividend}, must not be negative",
  )
}

// Divides, on the condition that nothing is left over. The divisor has to be positive, and the
// dividend 0 or more.
pub fn exact(edit findings: Findings, dividend: Poly, divisor: Poly, purpose: Str) -> Poly {
  claim every sizes: Sizes {
    if succeeds and findings.admit(sizes) {
      (old findings).admit(sizes)
        and result.value(sizes) * divisor.value(sizes) == dividend.value(sizes)
    }
  }

  if dividend.divide_exactly(divisor) is some(quotient) { return quotient }
  if findings.simplified(dividend).divide_exactly(findings.simplified(divisor)) is some(quotient) {
    return recombined(findings, quotient)
  }

  common = poly.common_factor(dividend.terms + divisor.terms)
  (some(top), some(bottom)) = (dividend.divide_exactly(common), divisor.divide_exactly(common))
    else panic("a common factor divides both")
  findings.quotient(Formula { dividend: top, divisor: bottom, is_exact: true }, purpose)
}

// Returns the quotient, rounded down, if it can be shown to be a polynomial.
fn polynomial_floor(findings: Findings, dividend: Poly, divisor: Poly) -> Poly? {
  claim every sizes: Sizes {
    if result is some(quotient) and findings.admit(sizes) and divisor.value(sizes) >= 1 {
      is_floor(quotient.value(sizes), dividend.value(sizes), divisor.value(sizes))
    }
  }

  division = dividend.divide(divisor)
  if division.remainder.is_zero() { return division.quotient }
  if (division.remainder.as_number(), divisor.as_number()) is (some(left_over), some(number)) {
    return division.quotient.plus(poly.constant((try left_over.div_rem_floor(number)).quotient))
  }

  // Long division can leave a negative remainder, as in `(k*n + n - 1) // n`.
  for guess in [division.quotient, division.quotient.minus(poly.int(1))] {
    remainder = guess.times(divisor).negated().plus(dividend)
    if findings.know(constraint.greater(divisor, remainder))
        and findings.know(constraint.at_least(remainder, poly.int(0))) {
      return guess
    }
  }

  none
}

// Divides and rounds down.
pub fn floor(edit findings: Findings, dividend: Poly, divisor: Poly) -> Poly {
  proved require have_signs(findings, dividend, divisor)

  claim succeeds
  claim every sizes: Sizes {
    if succeeds and findings.admit(sizes) {
      (old findings).admit(sizes)
        and is_floor(result.value(sizes), dividend.value(sizes), divisor.value(sizes))
    }
  }

  if polynomial_floor(findings, dividend, divisor) is some(quotient) { return quotient }
  (top, bottom) = (findings.simplified(dividend), findings.simplified(divisor))
  if polynomial_floor(findings, top, bottom) is some(quotient) {
    return recombined(findings, quotient)
  }

  // `(a // b + c) // d` is `(a + b*c) // (b*d)`, which keeps a stack of strided layers readable.
  if quotients_in(findings, dividend) is [inner] and not inner.formula.is_exact {
    rest = dividend.minus(inner.unknown.poly())
    if not rest.mentions(inner.unknown) {
      flat_dividend = inner.formula.divisor.times(rest).plus(inner.formula.dividend)
      return define_floor(edit findings, flat_dividend, inner.formula.divisor.times(divisor))
    }
  }

  define_floor(edit findings, dividend, divisor)
}

fn define_floor(edit findings: Findings, dividend: Poly, divisor: Poly) -> Poly {
  proved require have_signs(findings, dividend, divisor)

  findings.quotient(Formula { dividend, divisor, is_exact: false })
}
