// Rules out a bound on a quotient by comparing its dividend with its divisor. The facts miss that
// `n < 2*k` keeps `n / k` below 2, since they never multiply a bound by an unknown.
import ./bounds { all_hold, strongest }
import ./constraint
import ./elimination
import ./findings { Findings }
import ./formulas { Formula, Quotient }
import ./poly { Division, Poly, Sizes, Term }

fn has_positive_divisor(findings: Findings, formula: Formula) -> Bool {
  not formula.is_exact or findings.know(constraint.at_least(formula.divisor, poly.int(1)))
}

// Returns what a bound asks of the dividend of each quotient that it adds or subtracts.
fn bounds_on_dividends(findings: Findings, bound: Poly) -> List<Poly> {
  claim every sizes: Sizes {
    if findings.admit(sizes) and bound.value(sizes) >= 0 { all_hold(result, sizes) }
  }

  var implied = List<Poly>()
  for quotient in findings.quotients {
    if not bound.mentions(quotient.unknown) { continue }
    other = quotient.bound_on_dividend(bound) else continue
    if has_positive_divisor(findings, quotient.formula) { implied.push(other) }
  }

  implied
}

// Goes from a dividend to its quotient, so `n - 2*m*k` gives `n // m - 2*k`. That's the dividend
// that the program wrote, if `n // m // k` was made into one division.
fn bounds_on_quotients(findings: Findings, bound: Poly) -> List<Poly> {
  claim every sizes: Sizes {
    if findings.admit(sizes) and bound.value(sizes) >= 0 { all_hold(result, sizes) }
  }

  var implied = List<Poly>()
  for Quotient { unknown, formula } in findings.quotients {
    rest = formula.dividend.negated().plus(bound).divide_exactly(formula.divisor) else continue
    if has_positive_divisor(findings, formula) { implied.push(rest.plus(unknown.poly())) }
  }

  implied
}

// Divides a bound by the factor that its added terms share with a subtracted one, if the rest only
// takes away. So `2*k - k*q - 1` says that `k*(2 - q)` is positive, and gives `1 - q`.
fn cancelled(bound: Poly, subtracted: Term) -> Poly? {
  claim every sizes: Sizes {
    if result is some(other) and bound.value(sizes) >= 0 { other.value(sizes) >= 0 }
  }

  common = poly.common_factor(
    bound.terms.filter(term => not term.coefficient.negative or term == subtracted)
  )
  if common.as_number() is not none or not common.is_plainly_positive() { return none }
  Division { quotient, remainder } = bound.divide(common)
  if remainder.is_zero() { return quotient }
  if remainder.negated().is_plainly_positive() { quotient.minus(poly.int(1)) } else { none }
}

fn are_contradictory(bounds: [Poly]) -> Bool {
  claim every sizes: Sizes {
    if result { not all_hold(bounds, sizes) }
  }

  var implied = copy bounds
  for bound in bounds {
    invariant every sizes: Sizes {
      if all_hold(bounds, sizes) { all_hold(implied, sizes) }
    }

    for term in bound.terms {
      if term.coefficient.negative and cancelled(bound, term) is some(other) { implied.push(other) }
    }
  }

  elimination.are_contradictory(strongest(implied))
}

// Solving an equation can hide that two bounds contradict each other, as well as show it.
fn cannot_hold(findings: Findings, bounds: [Poly]) -> Bool {
  claim every sizes: Sizes {
    if result and findings.admit(sizes) { not all_hold(bounds, sizes) }
  }

  are_contradictory(bounds) or are_contradictory(bounds.map(each => findings.simplified(each)))
}

// Returns the listed conditions that bear on a size, as bounds.
fn listed_around(findings: Findings, size: Poly) -> List<Poly> {
  claim every sizes: Sizes {
    if findings.admit(sizes) { all_hold(result, sizes) }
  }

  linked = poly.linked_unknowns(size, findings.conditions, each => each.constraint.difference)
  var bounds = List<Poly>()
  for condition in findings.conditions {
    if condition.kind is not :definition and condition.constraint.difference.mentions_any(linked) {
      bounds.append(condition.constraint.bounds())
    }
  }

  bounds
}

// Returns true if what the bound asks of its quotients' dividends contradicts the listed
// conditions. False only means that it wasn't shown to.
pub fn contradict(findings: Findings, bound: Poly) -> Bool {
  claim every sizes: Sizes {
    if result and findings.admit(sizes) { bound.value(sizes) < 0 }
  }

  var supposed: List<Poly> = [bound]
  for restated in bounds_on_dividends(findings, bound) {
    invariant every sizes: Sizes {
      if findings.admit(sizes) and bound.value(sizes) >= 0 { all_hold(supposed, sizes) }
    }

    // The dividend may be a quotient too.
    supposed.append(
      [restated] + bounds_on_dividends(findings, restated) + bounds_on_quotients(findings, restated)
    )
  }

  // Elimination gives up on hundreds of conditions, so each is tried alone too.
  listed = listed_around(findings, bound)
  cannot_hold(findings, listed + supposed)
    or listed.any(condition => cannot_hold(findings, [condition] + copy supposed))
}
