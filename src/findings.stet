// The conditions that a program has been found to need. The facts are private, so the only way to
// assume anything about a size is to list it for the report.
import ./constraint { Constraint }
import ./facts { Facts }
import ./poly { Poly, Sizes, Unknown }

// An operation in the program.
pub data Site { line: Int, text: Text }

pub data Condition { constraint: Constraint, site: Site, purpose: Text, kind: Kind }

pub type Kind =
  | comparison
  | unstretched  // makes two axes equal, though it would also do if one were 1
  | divisibility(wording: Text)
  | definition  // says what a rounded quotient is, and so asks nothing of the inputs

pub Condition is Shown {
  fn text(self) -> Text {
    if @kind is :divisibility(wording) { wording } else { "{@constraint}" }
  }
}

pub data Quotient { unknown: Unknown, dividend: Poly, divisor: Poly, is_exact: Bool }

// An operation that can run, but probably isn't what was meant.
pub data Warning { site: Site, summary: Text, details: List<Text> }

// The current operation can't work. If that's because of a condition on the sizes, it's `unmet`.
pub data Misfit { problem: Text, unmet: Condition? = none }

pub type Findings {
  pub site: Site = Site { line: 1, text: "" },  // the operation that's being checked
  pub readonly conditions: List<Condition> = [],
  pub readonly warnings: List<Warning> = [],
  pub quotients: Map<Text, Quotient> = Map(),  // by their formulas
  facts: Facts = Facts.new(),
}
  // Nothing is known but what follows from the listed conditions.
  claim every sizes: Sizes {
    if are_met(@conditions, sizes) { @facts.hold(sizes) }
  }

pub spec fn are_met(conditions: [Condition], sizes: Sizes) -> Bool {
  every condition in conditions { condition.constraint.holds(sizes) }
}

pub spec fn Findings.admit(self, sizes: Sizes) -> Bool { are_met(@conditions, sizes) }

pub fn Findings.new() -> Findings { Findings {} }

pub fn Findings.demands(self) -> List<Condition> {
  @conditions.filter(condition => condition.kind is not :definition)
}

pub fn Findings.simplified(self, size: Poly) -> Poly {
  claim every sizes: Sizes {
    if @admit(sizes) { result.value(sizes) == size.value(sizes) }
  }

  @facts.simplified(size)
}

pub fn Findings.know(self, asked: Constraint) -> Bool {
  claim every sizes: Sizes {
    if result and @admit(sizes) { asked.holds(sizes) }
  }

  @facts.imply(asked)
}

pub fn Findings.rule_out(self, asked: Constraint) -> Bool {
  claim every sizes: Sizes {
    if result and @admit(sizes) { not asked.holds(sizes) }
  }

  @facts.rule_out(asked)
}

pub fn Findings.warn(edit self, summary: Str, details: [Text]) {
  @warnings.push(Warning { site: @site, summary, details })
}

// Restates a bound on a rounded quotient as one on its dividend, so `n // 2 >= 3` becomes `n >= 6`.
fn Findings.unrounded(self, stated: Constraint) -> Constraint {
  claim every sizes: Sizes {
    if @admit(sizes) { result.holds(sizes) == stated.holds(sizes) }
  }

  if stated.relation is :equal { return stated }
  for _, quotient in @quotients {
    if quotient.is_exact or not stated.difference.mentions(quotient.unknown) { continue }
    proposed = quotient.unrounded(stated.difference) else continue
    if @facts.equate(stated, proposed) { return proposed }
  }

  stated
}

// Proposes another way to say `bound >= 0`, if the bound just adds or subtracts this quotient.
fn Quotient.unrounded(self, bound: Poly) -> Constraint? {
  parts = bound.divide(@unknown.poly())
  match try (try parts.quotient.as_number()).to_int() {
    1 => constraint.at_least(@dividend, parts.remainder.negated().times(@divisor))
    -1 => constraint.greater(parts.remainder.plus(poly.int(1)).times(@divisor), @dividend)
    else => none
  }
}

// Lists a condition, unless it follows from the earlier ones. Fails if it contradicts them.
pub fn Findings.need(edit self, needed: Constraint, purpose: Str, kind: Kind = :comparison) {
  claim every sizes: Sizes {
    if succeeds {
      @admit(sizes) == ((old self).admit(sizes) and needed.holds(sizes))
    }
  }

  // It's only refused if no sizes meet it along with the listed conditions.
  claim every sizes: Sizes {
    if fails and @admit(sizes) { not needed.holds(sizes) }
  }

  if @know(needed) { return }
  condition = Condition {
    constraint: if kind is :definition { needed } else { @unrounded(needed) },
    site: @site,
    purpose,
    kind,
  }

  if @rule_out(needed) { fail Misfit { problem: purpose, unmet: condition } }
  @conditions.push(condition)
  @facts.add(condition.constraint)
}

pub fn Findings.need_equal(edit self, left: Poly, right: Poly, subject: Str) {
  claim every sizes: Sizes {
    if succeeds {
      @admit(sizes) == ((old self).admit(sizes) and left.value(sizes) == right.value(sizes))
    }
  }

  @need(constraint.equal(left, right), "{subject}, {left} and {right}, must match")
}

// Returns sizes that meet every condition, or none if the search found none.
pub fn Findings.example(self) -> Sizes? {
  claim if result is some(sizes) { @admit(sizes) }

  sizes = try @facts.example()
  for condition in @conditions {
    if not condition.constraint.is_met(sizes) { panic("the facts imply every condition") }
  }

  sizes
}

// Returns the program's own names for the sizes that the conditions are about.
pub fn Findings.constrained_names(self) -> List<Unknown> {
  var names = Set<Unknown>()
  for condition in @conditions { names.add_all(condition.constraint.difference.unknowns()) }
  for _, quotient in @quotients { _ = names.swap_remove(quotient.unknown) }
  names.keys().sorted()
}
