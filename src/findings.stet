// The conditions that a program has been found to need. The facts are private, so the only way to
// assume anything about a size is to list it for the report.
part findings/example, findings/naming, findings/warnings, findings/wording

import ./constraint { Constraint }
import ./facts { Facts }
import ./formulas { Formula, Quotient }
import ./least
import ./poly { Poly, Sizes, Unknown }

// An operation in the program, and the lines of the calls that led to it, outermost first.
pub data Site { line: Int, text: Text, calls: List<Int> = [] }

// Returns `9>5>2` for line 2, called from line 5, called from line 9.
pub fn Site.path(self) -> Text { "{@calls.map(line => "{line}>").join("")}{@line}" }

pub data Condition { constraint: Constraint, site: Site, purpose: Text, kind: Kind }

pub type Kind =
  | comparison
  | chosen(Choice)
  | divisibility(Quotient)
  | definition  // says what a rounded quotient is, and so asks nothing of the inputs

// The operation asks for the condition, though it would also work if an axis were 1.
pub table Choice | other_way: Str {
  unstretched    | "stretch an axis"
  unsqueezed     | "remove an axis"
}

// What a condition asks of someone who reads the report.
pub spec fn Condition.holds_as_printed(self, sizes: Sizes) -> Bool {
  match @kind {
    :comparison | :chosen(_) => @constraint.holds(sizes)
    :divisibility(quotient) => quotient.formula.divides(quotient.unknown.is_signed, sizes)
    :definition => true
  }
}

pub Condition is Shown {
  fn text(self) -> Text {
    if @kind is :divisibility(quotient) { quotient.formula.divisibility() } else { "{@constraint}" }
  }
}

// The current operation can't work. If that's because of a condition on the sizes, it's `unmet`.
pub data Misfit { problem: Text, unmet: Condition? = none }

pub type Findings {
  pub readonly has_given_sizes: Bool,  // `--size` replaces some of the program's names with numbers
  pub site: Site = Site { line: 1, text: "" },  // the operation that's being checked
  pub operation: Int = 0,  // its number, which is the same whatever sizes are given
  pub readonly conditions: List<Condition> = [],
  pub readonly warnings: List<Warning> = [],
  pub readonly quotients: List<Quotient> = [],
  pub readonly written: Map<Unknown, Formula> = Map(),  // the signed quotients, unsimplified
  facts: Facts = Facts.new(),
}
  // Nothing is known but what follows from the listed conditions.
  claim every sizes: Sizes {
    if are_met(@conditions, sizes) { @facts.hold(sizes) }
  }

  // No two quotients share a name, and none is defined by itself or a later one.
  claim formulas.are_in_order(@quotients)

  // The conditions tie each quotient to its formula.
  claim every sizes: Sizes {
    if are_met(@conditions, sizes) {
      every quotient in @quotients { quotient.is_right(sizes) }
    }
  }

  // A signed quotient also answers the division that the program wrote.
  claim every sizes: Sizes {
    if are_met(@conditions, sizes) {
      every unknown, formula in @written {
        formula.divisor.value(sizes) >= 1 and formula.gives(unknown.value(sizes), sizes)
      }
    }
  }

  // A divisibility is printed from the quotient that it was recorded for.
  claim every sizes: Sizes {
    every condition in @conditions {
      if condition.kind is :divisibility(quotient) {
        quotient.formula.is_exact and condition.constraint.holds(sizes) == quotient.is_right(sizes)
      }
    }
  }

  // Sizes that meet the conditions as they're printed meet all that were recorded.
  claim every sizes: Sizes {
    if formulas.are_worked_out(@quotients, sizes) and are_met_as_printed(@conditions, sizes) {
      are_met(@conditions, sizes)
    }
  }

pub spec fn are_met_as_printed(conditions: [Condition], sizes: Sizes) -> Bool {
  every condition in conditions { condition.holds_as_printed(sizes) }
}

pub spec fn are_met(conditions: [Condition], sizes: Sizes) -> Bool {
  every condition in conditions { condition.constraint.holds(sizes) }
}

pub spec fn Findings.admit(self, sizes: Sizes) -> Bool { are_met(@conditions, sizes) }

// Says that sizes which met the earlier conditions meet these, once each quotient has its value.
pub spec fn Findings.ask_no_more_than(self, earlier: Findings, sizes: Sizes) -> Bool {
  if earlier.admit(sizes) and formulas.are_worked_out(@quotients, sizes) { @admit(sizes) }
}

pub fn Findings.new(has_given_sizes: Bool) -> Findings { Findings { has_given_sizes } }

// Returns the conditions that the report lists.
pub fn Findings.demands(self) -> List<Condition> {
  // What's left out asks nothing more of the inputs.
  claim every sizes: Sizes {
    if formulas.are_worked_out(@quotients, sizes) and are_met_as_printed(result, sizes) {
      @admit(sizes)
    }
  }

  // Nor does a wording ask more than was recorded, apart from the signs that any division needs.
  claim every sizes: Sizes {
    if @admit(sizes) {
      every demand in result {
        demand.holds_as_printed(sizes)
          or demand.kind is :divisibility(quotient)
            and not quotient.formula.has_signs(quotient.unknown.is_signed, sizes)
      }
    }
  }

  @conditions.filter(condition => condition.kind is not :definition)
}

pub fn Findings.simplified(self, size: Poly) -> Poly {
  claim every sizes: Sizes {
    if @admit(sizes) { result.value(sizes) == size.value(sizes) }
  }

  @facts.simplified(size)
}

pub fn Findings.know(self, asked: Constraint) -> Bool {
  claim every sizes: Sizes {
    if result and @admit(sizes) { asked.holds(sizes) }
  }

  @facts.imply(asked)
    or @constraint_on_written_dividend(asked) is some(other) and @facts.imply(other)
}

pub fn Findings.rule_out(self, asked: Constraint) -> Bool {
  claim every sizes: Sizes {
    if result and @admit(sizes) { not asked.holds(sizes) }
  }

  @facts.rule_out(asked)
    or @constraint_on_written_dividend(asked) is some(other) and @facts.refute(other)
}

// Lists a condition, unless it follows from the earlier ones. Fails if it contradicts them.
pub fn Findings.need(edit self, needed: Constraint, purpose: Str, choice: Choice? = none) {
  claim every sizes: Sizes {
    if succeeds {
      @admit(sizes) == ((old self).admit(sizes) and needed.holds(sizes))
    }
  }

  // It's only refused if no sizes meet it along with the listed conditions.
  claim if fails { identical(self, old self) and @rule_out(needed) }
  claim every sizes: Sizes {
    if fails and @admit(sizes) { not needed.holds(sizes) }
  }

  has_signed = needed.difference.first_signed() is not none
  if not @know(needed) {
    condition = Condition {
      constraint: @reworded_if_rounded(@reworded_if_signed(needed)),
      site: @site,
      purpose,
      kind: if choice is some(made) { :chosen(made) } else { :comparison },
    }

    if @rule_out(needed) { fail Misfit { problem: purpose, unmet: condition } }
    @conditions.push(condition)
    @facts.add(condition.constraint)

    // The facts can't always work their way back from a dividend to its quotient.
    if has_signed and condition.constraint != needed { @facts.add(needed) }
  }

  if has_signed { @facts.settle_signs(needed.difference) }
}

pub fn Findings.need_equal(edit self, left: Poly, right: Poly, subject: Str) {
  claim every sizes: Sizes {
    if succeeds {
      @admit(sizes) == ((old self).admit(sizes) and left.value(sizes) == right.value(sizes))
    }
  }

  claim every sizes: Sizes {
    if fails and @admit(sizes) {
      (old self).admit(sizes) and left.value(sizes) != right.value(sizes)
    }
  }

  @need(constraint.equal(left, right), "{subject}, {left} and {right}, must match")
}
