// Looks for whole numbers that keep some polynomials at 0 or more, by narrowing each unknown's
// range and trying what's left. No method can settle every such question, so the work is limited.
part proofs/search

import big { Integer }
import ./bounds { all_hold }
import ./elimination
import ./poly { Poly, Sizes, Term, Unknown }
import ./signs

pub type Outcome = found(Sizes) | impossible | undecided

const max_visits = 30_000  // to a bound, in one search
const max_rounds = 24      // of narrowing, before a value is tried

// Bounds that contradict each other can square a range's low end in every round. So it's only
// raised this many bits past the coefficients of the bound that raises it.
const max_spare_bits = 64

data Interval { low: Integer, high: Integer? = none }
type Ranges = Map<Unknown, Interval>

spec fn Interval.has(self, number: Int) -> Bool {
  0 <= @low.value() <= number and if @high is some(high) { number <= high.value() }
}

spec fn within(ranges: Ranges, sizes: Sizes) -> Bool {
  every unknown, range in ranges { range.has(unknown.value(sizes)) }
}

// The product of the factors, leaving out every copy of one.
spec fn product_without(factors: [Unknown], without: Unknown?, sizes: Sizes) -> Int {
  claim if without is none { result == poly.product(factors, sizes) }

  last = factors.last() else return 1
  rest = product_without(factors[..factors.size - 1], without, sizes)
  if last == without { rest } else { rest * last.value(sizes) }
}

fn Interval.is_empty(self) -> Bool { @high is some(high) and high.compare(@low) < 0 }

fn Interval.width(self) -> Int { @high?.sub(@low).to_int() else Int.max_value() }

// Returns the largest number whose power isn't above `limit`, which is 0 or more.
fn root(limit: Integer, degree: Size) -> Integer {
  claim if limit.value() >= 0 { result.value() >= 0 }
  claim result.value().power(degree) <= limit.value() < (result.value() + 1).power(degree)

  if degree == 1 { return limit }

  // The library's square root isn't proved, so the answer is checked.
  found = proposed_root(limit, degree)
  proof same_power(found.value(), degree)
  is_right = not found.negative
    and found.pow(degree).compare(limit) <= 0
    and found.add_int(1).pow(degree).compare(limit) > 0
  if is_right { found } else { panic("a root is exact") }
}

fn proposed_root(limit: Integer, degree: Size) -> Integer {
  if degree == 2 { return limit.magnitude.sqrt().to_integer() }
  var found = Integer.from_int(0)
  for bit in reverse 0..limit.magnitude.bit_length() / degree + 1 {
    larger = found.add(Integer.from_int(1).shl(bit))
    if larger.pow(degree).compare(limit) <= 0 { found = larger }
  }

  found
}

// Returns the most that a term can be, or none if it has no limit.
fn most(term: Term, ranges: Ranges, without: Unknown? = none) -> Integer? {
  claim every sizes: Sizes {
    if result is some(limit) and within(ranges, sizes) {
      term.coefficient.value() * product_without(term.factors, without, sizes) <= limit.value()
    }
  }

  var product = term.coefficient
  for at, factor in term.factors {
    invariant every sizes: Sizes {
      if within(ranges, sizes) { product_without(term.factors[..at], without, sizes) >= 0 }
    }

    invariant every sizes: Sizes {
      if within(ranges, sizes) {
        term.coefficient.value() * product_without(term.factors[..at], without, sizes)
            <= product.value()
          and if term.coefficient.negative { product.value() <= 0 }
      }
    }

    if factor == without { continue }
    range = ranges[factor]
    product = product.mul(if term.coefficient.negative { range.low } else { try range.high })
  }

  product
}

// Narrows an unknown to the values at which its term can make up for the rest of a bound, which
// adds at most `rest`. Returns whether that changed it.
fn narrow_unknown(
  edit ranges: Ranges,
  unknown: Unknown,
  term: Term,
  rest: Integer,
  max_low_bits: Int,
) -> Bool {
  claim every sizes: Sizes {
    if within(old ranges, sizes) and term.value(sizes) + rest.value() >= 0 { within(ranges, sizes) }
  }

  weight = most(term, ranges, without: unknown) else return false
  share = (rest.div_rem_floor(weight.abs()) else return false).quotient
  degree = term.factors.count(factor => factor == unknown)
  prove every sizes: Sizes {
    if within(ranges, sizes) and ranges.has(unknown) {
      term.value(sizes) <= weight.value() * unknown.value(sizes).power(degree)
    }
  } by {
    term_at_most(term, unknown, weight.value(), sizes)
  }

  proof sign_of(weight)
  proof sign_of(share)
  edit range = ranges[unknown]
  if weight.negative {
    high = if share.negative { share } else { root(share, degree) }
    prove every sizes: Sizes {
      if within(old ranges, sizes) and term.value(sizes) + rest.value() >= 0 {
        unknown.value(sizes) <= high.value()
      }
    } by {
      prove unknown.value(sizes).power(degree) <= share.value()
      smaller_base(unknown.value(sizes), high.value() + 1, degree)
    }

    if range.high is some(earlier) and earlier.compare(high) <= 0 { return false }
    range.high = high
    return true
  }

  if not share.negative { return false }
  low = root(share.neg().sub_int(1), degree).add_int(1)
  prove every sizes: Sizes {
    if within(old ranges, sizes) and term.value(sizes) + rest.value() >= 0 {
      unknown.value(sizes) >= low.value()
    }
  } by {
    prove unknown.value(sizes).power(degree) >= -share.value()
    smaller_base(low.value() - 1, unknown.value(sizes), degree)
  }

  if low.compare(range.low) <= 0 or low.magnitude.bit_length() > max_low_bits { return false }
  range.low = low
  true
}

// The most that each term can be, how many have no limit, and what the others add up to.
data Limits { each: List<Integer?>, unlimited: Int, total: Integer }

// Says that the limits hold for the terms together, and with any one left out.
spec fn Limits.cover(self, terms: [Term], sizes: Sizes) -> Bool {
  @each.size == terms.size
    and (if @unlimited == 0 { poly.total(terms, sizes) <= @total.value() })
    and every at in 0..terms.size {
      rest = poly.total(terms, sizes) - terms[at].value(sizes)
      match @each[at] {
        some(own) => if @unlimited == 0 { rest <= @total.value() - own.value() }
        none => @unlimited >= 1 and if @unlimited == 1 { rest <= @total.value() }
      }
    }
}

fn limits_of(terms: [Term], ranges: Ranges) -> Limits {
  claim result.unlimited >= 0
  claim every sizes: Sizes {
    if within(ranges, sizes) { result.cover(terms, sizes) }
  }

  var limits = Limits { each: [], unlimited: 0, total: Integer.from_int(0) }
  for at, term in terms {
    invariant every sizes: Sizes {
      if within(ranges, sizes) { limits.cover(terms[..at], sizes) }
    }

    limit = most(term, ranges)
    if limit is some(number) {
      limits.total = limits.total.add(number)
    } else {
      limits.unlimited += 1
    }

    limits.each.push(limit)
  }

  limits
}

type Narrowing = unchanged | narrowed | emptied

fn narrow_by(edit ranges: Ranges, bound: Poly) -> Narrowing {
  claim every sizes: Sizes {
    if within(old ranges, sizes) and bound.value(sizes) >= 0 {
      result is not :emptied and within(ranges, sizes)
    }
  }

  Limits { each: limits, unlimited, total } = limits_of(bound.terms, ranges)
  proof sign_of(total)
  if unlimited == 0 and total.negative { return :emptied }
  max_low_bits = bound.widest_coefficient() + max_spare_bits
  var outcome = Narrowing.unchanged
  for at, term in bound.terms {
    invariant every sizes: Sizes {
      if within(old ranges, sizes) and bound.value(sizes) >= 0 { within(ranges, sizes) }
    }

    if unlimited > (if limits[at] is none { 1 } else { 0 }) { continue }
    rest = if limits[at] is some(own) { total.sub(own) } else { copy total }
    for factor in term.factors {
      if narrow_unknown(edit ranges, factor, term, rest, max_low_bits) { outcome = :narrowed }
      if ranges[factor].is_empty() { return :emptied }
    }
  }

  outcome
}

// If a bound has one unknown and subtracts its highest power, that power outweighs the other terms
// once the unknown passes the sum of the coefficients.
fn ceiling(bound: Poly, unknown: Unknown) -> Integer? {
  claim every sizes: Sizes {
    if result is some(high) and bound.value(sizes) >= 0 { unknown.value(sizes) <= high.value() }
  }

  lead = try bound.terms.first()
  degree = lead.factors.size
  if not lead.coefficient.negative or degree == 0 or not is_power_of(lead, unknown) { return none }
  proof sign_of(lead.coefficient)
  var high = lead.coefficient.abs()
  for at in 1..bound.terms.size {
    invariant high.value() >= 1
    invariant every sizes: Sizes {
      x = unknown.value(sizes)
      if x >= 1 {
        poly.total(bound.terms[..at], sizes) <= (high.value() - x) * x.power(degree - 1)
      }
    }

    term = bound.terms[at]
    if term.factors.size >= degree or not is_power_of(term, unknown) { return none }
    prove every sizes: Sizes {
      x = unknown.value(sizes)
      if x >= 1 {
        term.value(sizes)
          <= max(term.coefficient.value(), -term.coefficient.value()) * x.power(degree - 1)
      }
    } by {
      lower_term(term.coefficient.value(), unknown.value(sizes), term.factors.size, degree)
    }

    high = high.add(term.coefficient.abs())
  }

  high
}

fn is_power_of(term: Term, unknown: Unknown) -> Bool {
  claim every sizes: Sizes {
    if result {
      term.value(sizes) == term.coefficient.value() * unknown.value(sizes).power(term.factors.size)
    }
  } by {
    product_of_copies(term.factors, unknown, sizes)
  }

  term.factors.all(factor => factor == unknown)
}

fn starting_ranges(bounds: [Poly]) -> Ranges {
  claim every sizes: Sizes {
    if all_hold(bounds, sizes) { within(result, sizes) }
  }

  var ranges: Ranges = Map()
  for bound in bounds {
    invariant every sizes: Sizes {
      if all_hold(bounds, sizes) { within(ranges, sizes) }
    }

    for unknown in bound.unknowns() {
      if unknown.is_signed { panic("every sign was chosen") }
      edit range = ranges.get_or_insert(unknown, Interval { low: Integer.from_int(unknown.least) })
      if ceiling(bound, unknown) is some(high) { range.high = high }
    }
  }

  ranges
}

type Search { bounds: [Poly], visits_left: Int }

// Returns false if some unknown has no value left.
fn Search.narrow(edit self, edit ranges: Ranges) -> Bool {
  claim @bounds == old @bounds
  claim every sizes: Sizes {
    if within(old ranges, sizes) and all_hold(@bounds, sizes) { result and within(ranges, sizes) }
  }

  for round in 0..max_rounds {
    invariant every sizes: Sizes {
      if within(old ranges, sizes) and all_hold(@bounds, sizes) { within(ranges, sizes) }
    }

    @visits_left -= @bounds.size
    var has_changed = false
    for at in 0..@bounds.size {
      // Every other round goes backward, so that a chain settles whichever way it points.
      bound = @bounds[if round % 2 == 0 { at } else { @bounds.size - 1 - at }]
      match narrow_by(edit ranges, bound) {
        :emptied => return false
        :narrowed => has_changed = true
        :unchanged => {}
      }
    }

    if not has_changed { break }
  }

  true
}

// Tries at most `tries` values of each unknown, from the lowest up.
fn Search.explore(edit self, take ranges: Ranges, tries: Int) -> Outcome {
  claim @bounds == old @bounds
  claim every sizes: Sizes {
    if within(old ranges, sizes) and all_hold(@bounds, sizes) { result is not :impossible }
  }

  if not @narrow(edit ranges) { return :impossible }
  var lowest: Sizes = Map()
  for unknown, range in ranges {
    lowest[unknown.name] = if unknown.is_negated { range.low.neg() } else { range.low }
  }

  broken = @bounds.first_where(bound => bound.at(lowest).negative) else return :found(lowest)

  // If the bound's unknowns have one value each, narrowing by it settles the matter.
  choices = broken.unknowns().filter(unknown => ranges[unknown].width() > 0).keys()
  chosen = choices.min_by(unknown => ranges[unknown].width())
    else return if narrow_by(edit ranges, broken) is :emptied { :impossible } else { :undecided }
  var is_exhaustive = true
  for _ in 0..tries {
    invariant @bounds == old @bounds
    invariant every sizes: Sizes {
      if is_exhaustive and within(old ranges, sizes) and all_hold(@bounds, sizes) {
        within(ranges, sizes)
      }
    }

    if @visits_left <= 0 { break }
    var trial = copy ranges
    trial[chosen].high = ranges[chosen].low
    match @explore(trial, tries) {
      :found(sizes) => return :found(sizes)
      :undecided => is_exhaustive = false
      :impossible => {}
    }

    ranges[chosen].low = ranges[chosen].low.add_int(1)
    if ranges[chosen].is_empty() or not @narrow(edit ranges) {
      return if is_exhaustive { :impossible } else { :undecided }
    }
  }

  :undecided
}

// A range has no negative values, so a signed unknown is first taken as 0 or more, and then as
// less.
fn explore_signs(bounds: [Poly], tries: Int, edit visits_left: Int) -> Outcome {
  claim every sizes: Sizes {
    if result is :impossible { not all_hold(bounds, sizes) }
  }

  signed = bounds.filter_map(bound => bound.first_signed())
  if signed.is_empty() {
    var search = Search { bounds, visits_left }
    outcome = search.explore(starting_ranges(bounds), tries)
    visits_left = search.visits_left
    return outcome
  }

  var outcome = Outcome.impossible
  for attempt, side in [signed[0].poly(), poly.int(-1).minus(signed[0].poly())] {
    if visits_left <= 0 { return :undecided }
    chosen = signs.applied(bounds + [side])

    // The first signs usually work, so they're only put to the test once all have been chosen.
    if attempt > 0 or signed.all(each => each == signed[0]) {
      visits_left -= bounds.size
      if elimination.are_contradictory(chosen) { continue }
    }

    match explore_signs(chosen, tries, edit visits_left) {
      :found(sizes) => return :found(sizes)
      :undecided => outcome = :undecided
      :impossible => {}
    }
  }

  outcome
}

pub fn find(bounds: [Poly]) -> Outcome {
  // The search may give up, but it never overlooks a solution and calls the bounds impossible.
  claim every sizes: Sizes {
    if result is :impossible { not all_hold(bounds, sizes) }
  }

  var visits_left = max_visits

  // Few tries come first, so that one hopeless value can't use up all the work.
  for tries in [3, 12, 100, max_visits] {
    outcome = explore_signs(bounds, tries, edit visits_left)
    if outcome is not :undecided { return outcome }
  }

  :undecided
}
