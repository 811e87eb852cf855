// What's known about the sizes so far, kept in a form that makes questions about them quick.
import ./bounds { tightened }
import ./constraint { Constraint }
import ./elimination
import ./poly { Poly, Replacements, Sizes, Unknown }
import ./search
import ./signs

pub type Facts {
  // Equations that were solved for an unknown, which then appears nowhere else in the facts.
  solved: Replacements = Map(),
  open: List<Constraint> = [],
}

pub fn Facts.new() -> Facts {
  claim every sizes: Sizes { result.hold(sizes) }

  Facts {}
}

spec fn all_hold(constraints: [Constraint], sizes: Sizes) -> Bool {
  every constraint in constraints { constraint.holds(sizes) }
}

pub spec fn Facts.hold(self, sizes: Sizes) -> Bool {
  poly.are_right(@solved, sizes) and all_hold(@open, sizes)
}

// Rewrites a size by the known equations, so that equal sizes usually come out the same.
pub fn Facts.simplified(self, size: Poly) -> Poly {
  claim every sizes: Sizes {
    if @hold(sizes) { result.value(sizes) == size.value(sizes) }
  }

  var simple = size.replaced(@solved)
  for known in @open {
    if known.relation is :equal { simple = simple.divide(known.difference).remainder }
  }

  simple
}

fn Facts.restated(self, stated: Constraint) -> Constraint {
  claim every sizes: Sizes {
    if @hold(sizes) { result.holds(sizes) == stated.holds(sizes) }
  }

  Constraint { ..stated, difference: @simplified(stated.difference) }.reduced()
}

// Solves `difference == 0` for an unknown that appears just once, alone.
fn solve(difference: Poly) -> (Unknown, Poly)? {
  claim every sizes: Sizes {
    if result is some((unknown, size)) and difference.value(sizes) == 0 {
      unknown.value(sizes) == size.value(sizes)
    }
  }

  for term in reverse difference.terms {
    [unknown] = term.factors else continue
    alone = unknown.poly()
    size = if term.coefficient.negative { alone.plus(difference) } else { alone.minus(difference) }
    if not size.mentions(unknown) { return (unknown, size) }
  }

  none
}

// Replaces an unknown everywhere. Returns the constraints that have to be added again without it.
fn Facts.replace(edit self, unknown: Unknown, size: Poly) -> List<Constraint> {
  claim every sizes: Sizes {
    if (old self).hold(sizes) and unknown.value(sizes) == size.value(sizes) {
      @hold(sizes) and all_hold(result, sizes)
    }
  }

  var replacement: Replacements = Map()
  replacement[unknown] = size
  for _, edit earlier in @solved {
    if earlier.mentions(unknown) { earlier = earlier.replaced(replacement) }
  }

  @solved[unknown] = size
  var affected = @open.filter(known => known.difference.mentions(unknown))
  @open.retain(known => not known.difference.mentions(unknown))
  if not unknown.is_signed {
    affected.push(constraint.at_least(size, poly.int(unknown.least)))
  }

  affected
}

fn is_plainly_true(stated: Constraint) -> Bool {
  claim every sizes: Sizes {
    if result { stated.holds(sizes) }
  }

  match stated.relation {
    :equal => stated.difference.is_zero()
    :at_least => stated.difference.least() is some(least) and least.sign() >= 0
  }
}

pub fn Facts.add(edit self, added: Constraint) {
  claim every sizes: Sizes {
    if (old self).hold(sizes) and added.holds(sizes) { @hold(sizes) }
  }

  var pending: List<Constraint> = [added]
  while not pending.is_empty() {
    invariant every sizes: Sizes {
      if (old self).hold(sizes) and added.holds(sizes) { @hold(sizes) and all_hold(pending, sizes) }
    }

    next = @restated(pending.remove(pending.size - 1))
    if is_plainly_true(next) { continue }
    if next.relation is :equal and solve(next.difference) is some((unknown, size)) {
      pending.append(@replace(unknown, size))
    } else {
      @open.retain(known => not is_weaker(known, next))
      @open.push(next)
    }
  }
}

// Adds the signs that a size's signed unknowns can be shown to have, which later questions rely on.
pub fn Facts.settle_signs(edit self, size: Poly) {
  claim every sizes: Sizes {
    if (old self).hold(sizes) { @hold(sizes) }
  }

  for unknown in @simplified(size).unknowns() {
    if not unknown.is_signed or @open.any(known => signs.given_by(known.difference)?.0 == unknown) {
      continue
    }

    (value, zero) = (unknown.poly(), poly.int(0))
    sides = [constraint.at_least(value, zero), constraint.at_least(zero, value)]
    if sides.first_where(side => @imply(side)) is some(side) { @add(side) }
  }
}

// `n >= 2` is weaker than `n >= 3`.
fn is_weaker(known: Constraint, other: Constraint) -> Bool {
  known.relation is :at_least
    and other.relation is :at_least
    and known.difference.terms.first()?.factors == other.difference.terms.first()?.factors
    and known.difference.minus(other.difference).is_plainly_positive()
}

// Returns just the open facts that bear on a simplified size.
fn Facts.around(self, size: Poly) -> Facts {
  claim every sizes: Sizes {
    if @hold(sizes) { result.hold(sizes) }
  }

  linked = poly.linked_unknowns(size, @open, known => known.difference)
  Facts { open: @open.filter(known => known.difference.mentions_any(linked)) }
}

// Returns the open facts' bounds, ready for elimination or a search.
fn Facts.open_bounds(self) -> List<Poly> {
  claim every sizes: Sizes {
    if @hold(sizes) { bounds.all_hold(result, sizes) }
  }

  signs.applied(@open.flat_map(known => known.bounds()).map(bound => tightened(bound)))
}

// Returns the facts that bear on a constraint, with that constraint added.
fn Facts.supposing(self, supposed: Constraint) -> Facts {
  claim every sizes: Sizes {
    if @hold(sizes) and supposed.holds(sizes) { result.hold(sizes) }
  }

  restated = @restated(supposed)
  var near = @around(restated.difference)
  near.add(restated)
  near
}

// A quicker `rule_out`, with no search.
pub fn Facts.refute(self, supposed: Constraint) -> Bool {
  claim every sizes: Sizes {
    if result and @hold(sizes) { not supposed.holds(sizes) }
  }

  elimination.are_contradictory(@supposing(supposed).open_bounds())
}

// Returns true if the constraint is sure to hold. False only means that it wasn't shown to.
pub fn Facts.imply(self, asked: Constraint) -> Bool {
  claim every sizes: Sizes {
    if result and @hold(sizes) { asked.holds(sizes) }
  }

  if is_plainly_true(asked) or is_plainly_true(@restated(asked)) { return true }
  zero = poly.int(0)
  @refute(constraint.greater(zero, asked.difference))
    and (asked.relation is :at_least or @refute(constraint.greater(asked.difference, zero)))
}

// Returns true if each of two constraints is sure to hold whenever the other does.
pub fn Facts.equate(self, first: Constraint, second: Constraint) -> Bool {
  claim every sizes: Sizes {
    if result and @hold(sizes) { first.holds(sizes) == second.holds(sizes) }
  }

  @supposing(first).imply(@restated(second)) and @supposing(second).imply(@restated(first))
}

// Looks for values of the unknowns in the open facts.
pub fn Facts.search(self) -> search.Outcome {
  claim every sizes: Sizes {
    if result is :impossible { not @hold(sizes) }
  }

  search.find(@open_bounds())
}

// Returns true if the constraint can't hold. False only means that it wasn't shown not to.
pub fn Facts.rule_out(self, asked: Constraint) -> Bool {
  claim every sizes: Sizes {
    if result and @hold(sizes) { not asked.holds(sizes) }
  }

  @refute(asked) or @supposing(asked).search() is :impossible
}

pub fn Facts.without(self, unknowns: Set<Unknown>) -> Facts {
  Facts {
    solved: @solved,
    open: @open.filter(known => not known.difference.mentions_any(unknowns)),
  }
}

// Returns whether an open fact is about the unknown.
pub fn Facts.constrain(self, unknown: Unknown) -> Bool {
  @open.any(known => known.difference.mentions(unknown))
}

// Returns sizes that meet all the facts, if `meet` finds some for each group of open ones. No two
// groups share an unknown.
pub fn Facts.meet_by_groups(self, meet: fn(Facts) -> Sizes?) -> Sizes? {
  var sizes: Sizes = Map()
  for known in @open {
    // A fact whose unknowns have values was in an earlier group.
    first = (try known.difference.terms.first()).factors
    if sizes.has((try first.first()).name) { continue }
    group = @around(known.difference)
    found = try meet(group)
    for member in group.open {
      for unknown in member.difference.unknowns() { sizes[unknown.name] = unknown.at(found) }
    }
  }

  for unknown, size in @solved { sizes[unknown.name] = size.at(sizes) }
  sizes
}
