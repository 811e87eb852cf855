// Proposes sizes for an example, by starting each at 1 and raising it only as far as it has to go.
// A quotient is always worked out from its formula, where the search has to guess it.
import big { Integer }
import ./constraint { Constraint }
import ./formulas { Quotient }
import ./poly { Poly, Sizes, Unknown }

// Bounds can square a size in every round. So a step stops growing once it's this many bits longer
// than all their numbers together.
const max_spare_bits = 64

// Conditions such as `p*p == 2*q*q` can take turns to raise their sizes forever.
const max_condition_rounds = 24

type Proposal { quotients: [Quotient], sizes: Sizes, max_bits: Int }
  claim formulas.are_in_order(@quotients)

// Returns the least sizes that keep the `filled` quotients at 1 or more. If those don't meet the
// conditions, it raises them further. The caller has to check that they do in the end.
pub fn propose(quotients: [Quotient], filled: [Quotient], conditions: [Constraint]) -> Sizes {
  proved require formulas.are_in_order(quotients)

  filling = filled.map(each => each.formula.dividend.minus(each.formula.divisor))
  bounds = filling + conditions.flat_map(each => each.bounds())
  var proposal = Proposal {
    quotients,
    sizes: formulas.work_out(quotients, Map()),
    max_bits: bounds.sum(bound => bound.widest_coefficient()) + max_spare_bits,
  }

  // A chain such as `(a - b) // 4`, `(b - c) // 4` takes a round for each quotient.
  proposal.meet(filling, rounds: filling.size)
  proposal.meet(bounds, rounds: max_condition_rounds)
  proposal.sizes
}

// Raising a size can break a bound that was met, so this goes round again. A bound such as
// `h*w - 256`, which either size could meet, waits until no other can say which to raise.
fn Proposal.meet(edit self, bounds: [Poly], rounds: Int) {
  for _ in 0..rounds {
    if not (@raise_for(bounds, may_choose: false) or @raise_for(bounds, may_choose: true)) {
      return
    }
  }
}

// Returns whether it raised a size.
fn Proposal.raise_for(edit self, bounds: [Poly], may_choose: Bool) -> Bool {
  var has_raised = false
  for bound in bounds {
    if not bound.at(@sizes).negative { continue }
    ways = @names_behind(bound).filter_map(name => @least_raise(bound, name))
    if ways.size == 1 or may_choose and ways.size > 1 {
      @sizes = ways[0]
      has_raised = true
    }
  }

  has_raised
}

// Returns the program's own sizes that a bound depends on.
fn Proposal.names_behind(self, bound: Poly) -> List<Unknown> {
  var names = bound.unknowns()
  for quotient in reverse @quotients {
    if not names.has(quotient.unknown) { continue }
    _ = names.swap_remove(quotient.unknown)
    names.add_all(quotient.formula.dividend.unknowns())
    names.add_all(quotient.formula.divisor.unknowns())
  }

  names.keys().sorted()
}

// Returns the sizes with one raised just enough to meet a bound, or none if no step that's tried
// does. That's the least that will do, as long as the bound grows with the size.
fn Proposal.least_raise(self, bound: Poly, name: Unknown) -> Sizes? {
  var too_little = Integer.from_int(0), enough = Integer.from_int(2)
  while bound.at(@raised(name, enough)).negative {
    if enough.magnitude.bit_length() > @max_bits { return none }
    too_little = enough
    enough = enough.mul(enough)
  }

  loop {
    middle = too_little.add(enough).shr(1)
    if middle == too_little { return @raised(name, enough) }
    if bound.at(@raised(name, middle)).negative { too_little = middle } else { enough = middle }
  }
}

fn Proposal.raised(self, name: Unknown, step: Integer) -> Sizes {
  var sizes = copy @sizes
  sizes[name.name] = name.at(@sizes).add(step)
  formulas.work_out(@quotients, sizes)
}
