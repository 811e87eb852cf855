// An equation or an inequality between sizes.
import ./bounds { all_hold, tightened }
import ./poly { Poly, Sizes }

pub type Relation = equal | at_least

// Compares `difference` with 0.
pub data Constraint { difference: Poly, relation: Relation }

pub spec fn Constraint.holds(self, sizes: Sizes) -> Bool {
  match @relation {
    :equal => @difference.value(sizes) == 0
    :at_least => @difference.value(sizes) >= 0
  }
}

pub fn equal(left: Poly, right: Poly) -> Constraint {
  claim every sizes: Sizes {
    result.holds(sizes) == (left.value(sizes) == right.value(sizes))
  }

  Constraint { difference: left.minus(right), relation: :equal }.reduced()
}

pub fn at_least(left: Poly, right: Poly) -> Constraint {
  claim every sizes: Sizes {
    result.holds(sizes) == (left.value(sizes) >= right.value(sizes))
  }

  Constraint { difference: left.minus(right), relation: :at_least }.reduced()
}

pub fn greater(left: Poly, right: Poly) -> Constraint {
  claim every sizes: Sizes {
    result.holds(sizes) == (left.value(sizes) > right.value(sizes))
  }

  at_least(left, right.plus(poly.int(1)))
}

pub fn Constraint.is_met(self, sizes: Sizes) -> Bool {
  claim result == @holds(sizes)

  difference = @difference.at(sizes)
  if @relation is :equal { difference.is_zero() } else { not difference.negative }
}

// Returns the bounds that say the same. An equation takes two.
pub fn Constraint.bounds(self) -> List<Poly> {
  claim every sizes: Sizes { all_hold(result, sizes) == @holds(sizes) }

  if @relation is :equal { [@difference, @difference.negated()] } else { [@difference] }
}

// Cancels what both sides have in common, so `2*b*m == 4*b*n` becomes `m == 2*n`.
pub fn Constraint.reduced(self) -> Constraint {
  claim result.relation == @relation
  claim every sizes: Sizes { result.holds(sizes) == @holds(sizes) }

  if @relation is :at_least {
    return Constraint { ..self, difference: tightened(@difference) }
  }

  common = poly.common_factor(@difference.terms)
  if not common.is_plainly_positive() { return self }
  Constraint { ..self, difference: @difference.divide_exactly(common) else @difference }
}

table Sign | symbol: Str {
  equal    | "=="
  at_least | ">="
  at_most  | "<="
}

data Comparison { left: Poly, sign: Sign, right: Poly }

// Puts each term on the side where it's added, and a lone number on the right.
fn Constraint.as_written(self) -> Comparison {
  claim every sizes: Sizes {
    (left, right) = (result.left.value(sizes), result.right.value(sizes))
    @holds(sizes) == match result.sign {
      :equal => left == right
      :at_least => left >= right
      :at_most => left <= right
    }
  }

  added = poly.sum_of(@difference.terms.filter(term => not term.coefficient.negative))
  subtracted = added.minus(@difference)
  is_flipped = added.as_number() is not none
  sign: Sign = match @relation {
    :equal => :equal
    :at_least => if is_flipped { :at_most } else { :at_least }
  }

  if is_flipped {
    Comparison { left: subtracted, sign, right: added }
  } else {
    Comparison { left: added, sign, right: subtracted }
  }
}

pub Constraint is Shown {
  fn text(self) -> Text {
    Comparison { left, sign, right } = @as_written()
    "{left} {sign.symbol} {right}"
  }
}
