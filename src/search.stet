// Looks for whole numbers that keep some polynomials at 0 or more, by narrowing each unknown's
// range and trying what's left. No method can settle every such question, so the work is limited.
import big { Integer }
import ./poly { Poly, Sizes, Term, Unknown }

pub type Outcome = found(Sizes) | impossible | undecided

const max_visits = 30_000  // to a bound, in one search
const max_rounds = 24      // of narrowing, before a value is tried

// Bounds that contradict each other can square a range's low end in every round. So it's only
// raised this many bits past the coefficients of the bound that raises it.
const max_spare_bits = 64

data Interval { low: Integer, high: Integer? = none }
type Ranges = Map<Unknown, Interval>

fn Interval.is_empty(self) -> Bool { @high is some(high) and high.compare(@low) < 0 }

fn Interval.width(self) -> Int { @high?.sub(@low).to_int() else Int.max_value() }

// Returns the largest number whose power isn't above `limit`, which is 0 or more.
fn root(limit: Integer, degree: Size) -> Integer {
  if degree == 1 { return limit }
  if degree == 2 { return limit.magnitude.sqrt().to_integer() }
  var found = Integer.from_int(0)
  for bit in reverse 0..limit.magnitude.bit_length() / degree + 1 {
    larger = found.add(Integer.from_int(1).shl(bit))
    if larger.pow(degree).compare(limit) <= 0 { found = larger }
  }

  found
}

// Returns the most that a term can be, or none if it has no limit.
fn most(term: Term, ranges: Ranges, without: Unknown? = none) -> Integer? {
  var product = term.coefficient
  for factor in term.factors {
    if factor == without { continue }
    range = ranges[factor]
    product = product.mul(if term.coefficient.negative { range.low } else { try range.high })
  }

  product
}

// Narrows an unknown to the values at which its term can make up for the rest of a bound, which
// adds at most `rest`. Returns whether that changed it.
fn narrow_unknown(
  edit ranges: Ranges,
  unknown: Unknown,
  term: Term,
  rest: Integer,
  max_low_bits: Int,
) -> Bool {
  weight = most(term, ranges, without: unknown) else return false
  share = (rest.div_rem_floor(weight.abs()) else return false).quotient
  degree = term.factors.count(factor => factor == unknown)
  edit range = ranges[unknown]
  if weight.negative {
    high = if share.negative { share } else { root(share, degree) }
    if range.high is some(earlier) and earlier.compare(high) <= 0 { return false }
    range.high = high
    return true
  }

  if not share.negative { return false }
  low = root(share.neg().sub_int(1), degree).add_int(1)
  if low.compare(range.low) <= 0 or low.magnitude.bit_length() > max_low_bits { return false }
  range.low = low
  true
}

type Narrowing = unchanged | narrowed | emptied

fn narrow_by(edit ranges: Ranges, bound: Poly) -> Narrowing {
  limits = bound.terms.map(term => most(term, ranges))
  unlimited = limits.count(limit => limit is none)
  var total = Integer.from_int(0)
  for limit in limits {
    if limit is some(number) { total = total.add(number) }
  }

  if unlimited == 0 and total.negative { return :emptied }
  widest = bound.terms.map(term => term.coefficient.magnitude.bit_length()).max() else 0
  max_low_bits = widest + max_spare_bits
  var outcome = Narrowing.unchanged
  for at, term in bound.terms {
    if unlimited > (if limits[at] is none { 1 } else { 0 }) { continue }
    rest = if limits[at] is some(own) { total.sub(own) } else { copy total }
    for factor in term.factors {
      if narrow_unknown(edit ranges, factor, term, rest, max_low_bits) { outcome = :narrowed }
      if ranges[factor].is_empty() { return :emptied }
    }
  }

  outcome
}

// If a bound has one unknown and subtracts its highest power, that power outweighs the other terms
// once the unknown passes the sum of the coefficients.
fn starting_ranges(bounds: [Poly]) -> Ranges {
  var ranges: Ranges = Map()
  for bound in bounds {
    unknowns = bound.unknowns()
    for unknown in unknowns {
      edit range = ranges.get_or_insert(unknown, Interval { low: Integer.from_int(unknown.least) })
      if unknowns.size == 1 and bound.terms[0].coefficient.negative {
        var high = Integer.from_int(0)
        for term in bound.terms { high = high.add(term.coefficient.abs()) }
        range.high = high
      }
    }
  }

  ranges
}

type Search { bounds: [Poly], visits_left: Int = max_visits }

// Returns false if some unknown has no value left.
fn Search.narrow(edit self, edit ranges: Ranges) -> Bool {
  for round in 0..max_rounds {
    @visits_left -= @bounds.size
    var has_changed = false
    for at in 0..@bounds.size {
      // Every other round goes backward, so that a chain settles whichever way it points.
      bound = @bounds[if round % 2 == 0 { at } else { @bounds.size - 1 - at }]
      match narrow_by(edit ranges, bound) {
        :emptied => return false
        :narrowed => has_changed = true
        :unchanged => {}
      }
    }

    if not has_changed { break }
  }

  true
}

// Tries at most `tries` values of each unknown, from the lowest up.
fn Search.explore(edit self, take ranges: Ranges, tries: Int) -> Outcome {
  if not @narrow(edit ranges) { return :impossible }
  var lowest: Sizes = Map()
  for unknown, range in ranges { lowest[unknown.name] = range.low }
  broken = @bounds.first_where(bound => bound.at(lowest).negative) else return :found(lowest)

  choices = broken.unknowns().filter(unknown => ranges[unknown].width() > 0).keys()
  chosen = choices.min_by(unknown => ranges[unknown].width()) else return :impossible
  var is_exhaustive = true
  for _ in 0..tries {
    if @visits_left <= 0 { break }
    var trial = copy ranges
    trial[chosen].high = ranges[chosen].low
    match @explore(trial, tries) {
      :found(sizes) => return :found(sizes)
      :undecided => is_exhaustive = false
      :impossible => {}
    }

    ranges[chosen].low = ranges[chosen].low.add_int(1)
    if ranges[chosen].is_empty() or not @narrow(edit ranges) {
      return if is_exhaustive { :impossible } else { :undecided }
    }
  }

  :undecided
}

pub fn find(bounds: [Poly]) -> Outcome {
  var search = Search { bounds }
  ranges = starting_ranges(bounds)

  // Few tries come first, so that one hopeless value can't use up all the work.
  for tries in [3, 12, 100, max_visits] {
    outcome = search.explore(copy ranges, tries)
    if outcome is not :undecided { return outcome }
  }

  :undecided
}
