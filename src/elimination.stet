// Shows that inequalities contradict each other, by Fourier-Motzkin elimination. Each product of
// unknowns is treated as a variable of its own, so it can miss a contradiction, but it never
// invents one.
import big { Integer }
import ./bounds { all_hold, strongest, tightened }
import ./poly { Poly, Sizes, Unknown }

// Elimination can take exponential time, so it gives up after handling this many bounds.
const max_work = 20_000

// Returns what's known of the products in these bounds: each is at least 1, or 0, and `m*n >= n`.
// Nothing is known of one that has a signed unknown.
fn product_bounds(bounds: [Poly]) -> List<Poly> {
  claim every sizes: Sizes { all_hold(result, sizes) }

  var products = Set<List<Unknown>>()
  products.add([])
  for bound in bounds {
    for term in bound.terms { products.add(term.factors) }
  }

  var known = List<Poly>()
  for whole in products {
    invariant every sizes: Sizes { all_hold(known, sizes) }

    if whole.any(factor => factor.is_signed) { continue }
    if whole.size == 1 {
      known.push(growth_bound([], whole))
      continue
    }

    for part in products {
      if part.size < whole.size and poly.cancel_factors(whole, part) is some(rest) {
        known.push(growth_bound(part, rest))
      }
    }
  }

  known
}

// Returns the bound that `part * rest` is at least `part` times the least that `rest` can be.
fn growth_bound(part: [Unknown], rest: [Unknown]) -> Poly {
  require part.all(factor => not factor.is_signed)

  claim every sizes: Sizes { result.value(sizes) >= 0 }

  multiplier = poly.product_of(rest)
  least = multiplier.least() else panic("no factor is signed")
  poly.product_of(part).times(multiplier.minus(poly.constant(least)))
}

// How many bounds hold a product up from below, and how many limit it from above.
data Usage { lower: Int = 0, upper: Int = 0 }

// Returns the product whose elimination adds the fewest bounds.
fn cheapest_product(bounds: [Poly]) -> List<Unknown>? {
  var usages = Map<List<Unknown>, Usage>()
  for bound in bounds {
    for term in bound.terms {
      if term.factors.is_empty() { continue }
      edit usage = usages.get_or_insert(term.factors, Usage {})
      if term.coefficient.negative { usage.upper += 1 } else { usage.lower += 1 }
    }
  }

  entries = usages.entry_list()
  (try entries.min_by(entry => entry.value.lower * entry.value.upper)).key
}

fn weight_in(bound: Poly, factors: [Unknown]) -> Integer? {
  bound.terms.first_where(term => term.factors == factors)?.coefficient
}

// Adds multiples of two bounds, chosen so that a product cancels out.
fn combined(lower: Poly, upper: Poly, factors: [Unknown]) -> Poly {
  claim every sizes: Sizes {
    if lower.value(sizes) >= 0 and upper.value(sizes) >= 0 { result.value(sizes) >= 0 }
  }

  (some(up), some(down)) = (weight_in(lower, factors), weight_in(upper, factors))
    else panic("both bounds have the product")
  tightened(lower.times(poly.constant(down.abs())).plus(upper.times(poly.constant(up.abs()))))
}

// Returns bounds that follow from these and don't have the product, or none if they'd be too many.
fn eliminated(bounds: [Poly], factors: [Unknown], max_count: Int) -> List<Poly>? {
  claim every sizes: Sizes {
    if result is some(implied) and all_hold(bounds, sizes) { all_hold(implied, sizes) }
  }

  lowers = bounds.filter(bound => weight_in(bound, factors)?.negative == false)
  uppers = bounds.filter(bound => weight_in(bound, factors)?.negative == true)
  if lowers.size * uppers.size > max_count { return none }

  var implied = bounds.filter(bound => weight_in(bound, factors) is none)
  for lower in lowers {
    invariant every sizes: Sizes {
      if all_hold(bounds, sizes) { all_hold(implied, sizes) }
    }

    for upper in uppers { implied.push(combined(lower, upper, factors)) }
  }

  strongest(implied)
}

fn has_negative_number(bounds: [Poly]) -> Bool {
  claim every sizes: Sizes {
    if result { not all_hold(bounds, sizes) }
  }

  for bound in bounds {
    if bound.as_number() is some(number) and number.sign() < 0 { return true }
  }

  false
}

pub fn are_contradictory(bounds: [Poly]) -> Bool {
  claim every sizes: Sizes {
    if result { not all_hold(bounds, sizes) }
  }

  var implied = bounds + product_bounds(bounds), work_left = max_work
  loop {
    invariant every sizes: Sizes {
      if all_hold(bounds, sizes) { all_hold(implied, sizes) }
    }

    if has_negative_number(implied) { return true }
    factors = cheapest_product(implied) else return false
    work_left -= implied.size
    implied = eliminated(implied, factors, work_left) else return false
  }
}
