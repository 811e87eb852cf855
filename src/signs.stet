// Reasoning about products needs unknowns that aren't negative. So once a bound gives the sign of
// an unknown that could have either, it's rewritten as such an unknown, or as minus one.
import ./bounds { all_hold }
import ./poly { Poly, Replacements, Sizes, Unknown }

// If a bound is like `q - 2` or `-q`, returns its unknown, and what that equals given its sign.
pub fn given_by(bound: Poly) -> (Unknown, Poly)? {
  claim every sizes: Sizes {
    if result is some((unknown, size)) and bound.value(sizes) >= 0 {
      unknown.value(sizes) == size.value(sizes)
    }
  }

  lead = try bound.terms.first()
  [unknown] = lead.factors else return none
  if not unknown.is_signed { return none }
  is_negative = lead.coefficient.negative
  magnitude = if is_negative { unknown.poly().negated() } else { unknown.poly() }
  lowest = try magnitude.minus(bound).as_number()
  if lowest.sign() < 0 { return none }

  unsigned = Unknown {
    name: unknown.name,
    least: if lowest.is_zero() { 0 } else { 1 },
    is_negated: unknown.is_negated != is_negative,
  }

  (unknown, if is_negative { unsigned.poly().negated() } else { unsigned.poly() })
}

// Rewrites the bounds by every sign that one of them gives.
pub fn applied(take bounds: List<Poly>) -> List<Poly> {
  claim every sizes: Sizes {
    if all_hold(old bounds, sizes) { all_hold(result, sizes) }
  }

  var replacements: Replacements = Map()
  for bound in bounds {
    invariant every sizes: Sizes {
      if all_hold(bounds, sizes) { poly.are_right(replacements, sizes) }
    }

    if given_by(bound) is some((unknown, size)) { replacements[unknown] = size }
  }

  if replacements.is_empty() { return bounds }
  bounds.map(bound => if bound.first_signed() is none {
    bound
  } else {
    bound.replaced(replacements)
  })
}
