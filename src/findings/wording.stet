// Rewords a condition on a quotient as one on its dividend, which is closer to the inputs. A
// rewording always says the same.
part of findings

// If a division's answer is a new signed quotient, keeps its formula to word conditions with.
pub fn Findings.note_written(edit self, answer: Poly, formula: Formula) {
  proved require every sizes: Sizes {
    if @admit(sizes) {
      formula.divisor.value(sizes) >= 1 and formula.gives(answer.value(sizes), sizes)
    }
  }

  unknown = answer.first_signed() else return
  if answer == unknown.poly() and not @written.has(unknown) { @written[unknown] = formula }
}

// If an inequality compares a signed quotient with a number, returns what that asks of the dividend
// that the program wrote.
fn Findings.constraint_on_written_dividend(self, stated: Constraint) -> Constraint? {
  claim every sizes: Sizes {
    if result is some(other) and @admit(sizes) { other.holds(sizes) == stated.holds(sizes) }
  }

  unknown = try stated.difference.first_signed()
  if stated.relation is :equal or stated.difference.unknowns().size > 1 { return none }
  Quotient { unknown, formula: try @written.get(unknown) }.constraint_on_dividend(stated.difference)
}

// Words a limit on a signed quotient by its written dividend, so `(n - k) // s >= 0` becomes
// `n >= k`.
fn Findings.reworded_if_signed(self, stated: Constraint) -> Constraint {
  claim every sizes: Sizes {
    if @admit(sizes) { result.holds(sizes) == stated.holds(sizes) }
  }

  if @constraint_on_written_dividend(stated) is some(other) { return other }

  // An axis of `c*(q + 1)` asks no more than one of `q + 1`.
  unknown = stated.difference.first_signed() else return stated
  plain = constraint.at_least(unknown.poly(), poly.int(0))
  if stated.relation is :equal or not @facts.equate(stated, plain) { return stated }
  @constraint_on_written_dividend(plain) else stated
}

// Words an inequality that adds or subtracts a rounded quotient by its dividend, so `n // 2 >= 3`
// becomes `n >= 6`. It may have other unknowns, but the facts have to show that the two agree.
fn Findings.reworded_if_rounded(self, stated: Constraint) -> Constraint {
  claim every sizes: Sizes {
    if @admit(sizes) { result.holds(sizes) == stated.holds(sizes) }
  }

  if stated.relation is :equal { return stated }
  for quotient in @quotients {
    if quotient.formula.is_exact or not stated.difference.mentions(quotient.unknown) { continue }
    proposed = quotient.constraint_on_dividend(stated.difference) else continue
    if @facts.equate(stated, proposed) { return proposed }
  }

  stated
}
