// Division of sizes. A quotient that isn't a polynomial becomes a new unknown, named as it's
// written, which conditions tie to its dividend and divisor.
import ./constraint
import ./findings { Findings }
import ./formulas { Formula, Quotient, is_floor }
import ./poly { Poly, Sizes }

fn quotients_in(findings: Findings, size: Poly) -> List<Quotient> {
  claim every sizes: Sizes {
    if findings.admit(sizes) {
      every each in result { each.is_right(sizes) }
    }
  }

  unknowns = size.unknowns()
  findings.quotients.filter(each => unknowns.has(each.unknown))
}

// Returns an equal size with fewer quotients if there's one, such as `d` for `h*(d / h)`.
pub fn recombined(findings: Findings, size: Poly) -> Poly {
  claim every sizes: Sizes {
    if findings.admit(sizes) { result.value(sizes) == size.value(sizes) }
  }

  var simple = copy size
  for quotient in quotients_in(findings, size) {
    parts = simple.divide(quotient.unknown.poly())
    if parts.quotient.is_zero() { continue }
    proposed = match parts.quotient.divide_exactly(quotient.formula.divisor) {
      some(multiple) => multiple.times(quotient.formula.dividend).plus(parts.remainder)
      none => quotient.formula.dividend
    }

    if findings.know(constraint.equal(proposed, simple)) { simple = proposed }
  }

  simple
}

pub spec fn have_signs(findings: Findings, dividend: Poly, divisor: Poly, is_signed: Bool) -> Bool {
  every sizes: Sizes {
    if findings.admit(sizes) {
      divisor.value(sizes) >= 1 and (is_signed or dividend.value(sizes) >= 0)
    }
  }
}

// Works out a program's `/` or `//`, whose dividend can have any sign.
pub fn divide(edit findings: Findings, formula: Formula) -> Poly {
  claim every sizes: Sizes {
    if succeeds and findings.admit(sizes) {
      (old findings).admit(sizes)
        and formula.divisor.value(sizes) >= 1
        and formula.gives(result.value(sizes), sizes)
    }
  }

  // Rounding down asks for a positive divisor, and nothing else.
  claim every sizes: Sizes {
    if not formula.is_exact and (old findings).admit(sizes) and formula.divisor.value(sizes) >= 1 {
      succeeds and findings.ask_no_more_than(old findings, sizes)
    }
  }

  Formula { dividend, divisor, is_exact } = formula
  (zero, one) = (poly.int(0), poly.int(1))
  findings.need(constraint.at_least(divisor, one), "the divisor, {divisor}, must be positive")
  is_signed = not findings.know(constraint.at_least(dividend, zero))

  // `-n // k` is `-((n + k - 1) // k)`, which matches the length of `x[::k]`. But a formula that
  // was met while its sign was open keeps its unknown.
  is_mirrored = is_signed
    and findings.know(constraint.at_least(zero, dividend))
    and not findings.written.any((_, earlier) => earlier == formula)
  purpose = "the dividend, {dividend}, must be a multiple of {divisor}"
  quotient = match (is_exact, is_mirrored) {
    (true, true) => exact(edit findings, dividend.negated(), divisor, purpose).negated()
    (true, false) => exact(edit findings, dividend, divisor, purpose, is_signed)
    (false, true) => floor(edit findings, divisor.minus(one).minus(dividend), divisor).negated()
    (false, false) => floor(edit findings, dividend, divisor, is_signed)
  }

  findings.note_written(quotient, formula)
  quotient
}

// Divides, on the condition that nothing is left over. The divisor has to be positive, and the
// dividend 0 or more unless it `is_signed`.
pub fn exact(
  edit findings: Findings,
  dividend: Poly,
  divisor: Poly,
  purpose: Str,
  is_signed: Bool = false,
) -> Poly {
  claim every sizes: Sizes {
    if succeeds and findings.admit(sizes) {
      (old findings).admit(sizes)
        and result.value(sizes) * divisor.value(sizes) == dividend.value(sizes)
    }
  }

  if dividend.divide_exactly(divisor) is some(quotient) { return quotient }
  if findings.simplified(dividend).divide_exactly(findings.simplified(divisor)) is some(quotient) {
    return recombined(findings, quotient)
  }

  common = poly.common_factor(dividend.terms + divisor.terms)
  (some(top), some(bottom)) = (dividend.divide_exactly(common), divisor.divide_exactly(common))
    else panic("a common factor divides both")
  findings.quotient(Formula { dividend: top, divisor: bottom, is_exact: true }, is_signed, purpose)
}

// Returns the quotient, rounded down, if it can be shown to be a polynomial.
fn polynomial_floor(findings: Findings, dividend: Poly, divisor: Poly) -> Poly? {
  claim every sizes: Sizes {
    if result is some(quotient) and findings.admit(sizes) and divisor.value(sizes) >= 1 {
      is_floor(quotient.value(sizes), dividend.value(sizes), divisor.value(sizes))
    }
  }

  division = dividend.divide(divisor)
  if division.remainder.is_zero() { return division.quotient }
  if (division.remainder.as_number(), divisor.as_number()) is (some(left_over), some(number)) {
    return division.quotient.plus(poly.constant((try left_over.div_rem_floor(number)).quotient))
  }

  // Long division can leave a negative remainder, as in `(k*n + n - 1) // n`.
  for guess in [division.quotient, division.quotient.minus(poly.int(1))] {
    remainder = guess.times(divisor).negated().plus(dividend)
    if findings.know(constraint.greater(divisor, remainder))
        and findings.know(constraint.at_least(remainder, poly.int(0))) {
      return guess
    }
  }

  none
}

// Divides and rounds down.
pub fn floor(
  edit findings: Findings,
  dividend: Poly,
  divisor: Poly,
  is_signed: Bool = false,
) -> Poly {
  proved require have_signs(findings, dividend, divisor, is_signed)

  claim succeeds
  claim every sizes: Sizes { findings.ask_no_more_than(old findings, sizes) }
  claim every sizes: Sizes {
    if succeeds and findings.admit(sizes) {
      (old findings).admit(sizes)
        and is_floor(result.value(sizes), dividend.value(sizes), divisor.value(sizes))
    }
  }

  if polynomial_floor(findings, dividend, divisor) is some(quotient) { return quotient }
  (top, bottom) = (findings.simplified(dividend), findings.simplified(divisor))
  if polynomial_floor(findings, top, bottom) is some(quotient) {
    return recombined(findings, quotient)
  }

  // `(a // b + c) // d` is `(a + b*c) // (b*d)`, which keeps a stack of strided layers readable.
  if quotients_in(findings, dividend) is [inner] and not inner.formula.is_exact {
    rest = dividend.minus(inner.unknown.poly())
    if not rest.mentions(inner.unknown) {
      flat_dividend = inner.formula.divisor.times(rest).plus(inner.formula.dividend)
      return define_floor(
        edit findings,
        flat_dividend,
        inner.formula.divisor.times(divisor),
        is_signed,
      )
    }
  }

  define_floor(edit findings, dividend, divisor, is_signed)
}

fn define_floor(edit findings: Findings, dividend: Poly, divisor: Poly, is_signed: Bool) -> Poly {
  proved require have_signs(findings, dividend, divisor, is_signed)

  findings.quotient(Formula { dividend, divisor, is_exact: false }, is_signed)
}
