// Gives each quotient an unknown of its own, and records the conditions that tie it to its formula.
part of findings

// Returns a quotient that isn't listed yet.
fn Findings.new_quotient(self, formula: Formula, is_signed: Bool) -> Quotient {
  claim result.formula == formula
    and result.unknown.is_signed == is_signed
    and result.can_follow(@quotients)
  claim every sizes: Sizes {
    if @admit(sizes)
        and result.is_worked_out(sizes)
        and formula.has_signs(is_signed, sizes)
        and (not formula.is_exact or formula.divides(is_signed, sizes)) {
      result.is_right(sizes)
    }
  }

  smallest = if formula.is_exact { poly.int(1) } else { formula.divisor }
  least = if not is_signed and @know(constraint.at_least(formula.dividend, smallest)) {
    1
  } else {
    0
  }

  unknown = Unknown { name: formula.name(@quotients.size), least, is_signed }
  quotient = Quotient { unknown, formula }
  if quotient.can_follow(@quotients) { quotient } else { panic("each formula has its own name") }
}

// Returns the unknown that stands for a quotient, which is the same one each time. `is_signed` says
// that the dividend may be negative, and `purpose` is for the condition that an exact one needs.
pub fn Findings.quotient(edit self, formula: Formula, is_signed: Bool, purpose: Str = "") -> Poly {
  // A definition implies these signs, and isn't printed. So they have to be listed already.
  proved require formula.is_exact or every sizes: Sizes {
    if @admit(sizes) { formula.has_signs(is_signed, sizes) }
  }

  claim succeeds or formula.is_exact
  claim every sizes: Sizes { formula.is_exact or @ask_no_more_than(old self, sizes) }
  claim every sizes: Sizes {
    if succeeds and @admit(sizes) {
      (old self).admit(sizes) and formula.gives(result.value(sizes), sizes)
    }
  }

  if @quotients.first_where(each => each.formula == formula) is some(earlier) {
    return earlier.unknown.poly()
  }

  quotient = @new_quotient(formula, is_signed)
  kind: Kind = if formula.is_exact { :divisibility(quotient) } else { :definition }
  conditions =
    quotient.constraints().map(constraint => Condition { constraint, site: @site, purpose, kind })
  if formula.is_exact and @rule_out(conditions[0].constraint) {
    fail Misfit { problem: purpose, unmet: conditions[0] }
  }

  for condition in conditions { @facts.add(condition.constraint) }
  @conditions.append(conditions)
  @quotients.push(quotient)
  quotient.unknown.poly()
}
