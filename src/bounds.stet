// A *bound* is an inequality that's written as one polynomial. It holds if that's 0 or more, so the
// bound `n - 2` says that `n >= 2`.
import ./poly { Poly, Sizes }

pub spec fn all_hold(bounds: [Poly], sizes: Sizes) -> Bool {
  every bound in bounds { bound.value(sizes) >= 0 }
}

// Divides a bound by what its terms have in common. Sizes are whole numbers, so `2*n - 3` becomes
// `n - 2`.
pub fn tightened(bound: Poly) -> Poly {
  claim every sizes: Sizes { (result.value(sizes) >= 0) == (bound.value(sizes) >= 0) }

  offset = bound.constant_term()
  rest = bound.minus(poly.constant(offset))
  common = poly.common_factor(rest.terms)
  if offset.is_zero() {
    return if common.is_plainly_positive() { rest.divide_exactly(common) else bound } else { bound }
  }

  divisor = common.terms[0].coefficient
  if divisor.negative or divisor.to_int() == 1 { return bound }
  quotient = rest.divide_exactly(poly.constant(divisor)) else return bound
  division = offset.div_rem_floor(divisor) else return bound
  quotient.plus(poly.constant(division.quotient))
}

// Keeps only the strongest of the bounds that differ in just their constant.
pub fn strongest(bounds: [Poly]) -> List<Poly> {
  claim every sizes: Sizes {
    if all_hold(bounds, sizes) { all_hold(result, sizes) }
  }

  var kept = List<Poly>(), positions = Map<List<poly.Term>, Int>()
  for bound in bounds {
    at = positions.get_or_insert(bound.terms.filter(term => term.factors.size > 0), kept.size)
    if at == kept.size {
      kept.push(bound)
    } else if bound.constant_term().compare(kept[at].constant_term()) < 0 {
      kept[at] = bound
    }
  }

  kept
}
