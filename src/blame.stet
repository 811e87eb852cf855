// Picks out the earlier conditions that make a new one impossible.
import ./constraint { Constraint }
import ./facts { Facts }
import ./findings { Condition, Findings }
import ./poly { Replacements, Unknown }

// Each trial adds up the facts again. Stopping early only makes the answer longer than it need be.
const max_trials = 100

// A quotient that was known to be positive, or not negative, carries that with it. These
// replacements forget it, so that the conditions which made it so are listed if they matter.
fn without_least_values(findings: Findings, unmet: Condition) -> Replacements {
  var quotients = copy findings.quotients, replacements: Replacements = Map()
  if unmet.kind is :divisibility(refused) { quotients.push(refused) }
  for quotient in quotients {
    least = quotient.formula.dividend.replaced(replacements).least()
    is_signed = least?.negative != false
    replacements[quotient.unknown] = Unknown { ..quotient.unknown, least: 0, is_signed }.poly()
  }

  replacements
}

data Trial { unmet: Condition, replacements: Replacements }

fn Trial.restated(self, condition: Condition) -> Constraint {
  stated = condition.constraint
  Constraint { ..stated, difference: stated.difference.replaced(@replacements) }
}

fn Trial.is_ruled_out_by(self, conditions: [Condition]) -> Bool {
  var known = Facts.new()
  for condition in conditions { known.add(@restated(condition)) }
  known.rule_out(@restated(@unmet))
}

// Leaves out long runs of conditions first, and then ever shorter ones.
fn thin_out(edit kept: List<Condition>, trial: Trial, must_stay: fn(Condition) -> Bool) {
  var run = kept.size, trials = 0
  while run > 0 {
    var at = 0
    while at < kept.size and trials < max_trials {
      end = min(at + run, kept.size)
      staying = kept[at..end].filter(must_stay)
      if staying.size < end - at {
        trials += 1
        shorter = kept[..at] + staying + kept[end..]
        if trial.is_ruled_out_by(shorter) {
          kept = shorter
          at += staying.size
          continue
        }
      }

      at = end
    }

    run /= 2
  }
}

// The conditions have to contradict `unmet`. Returns a few of them that still do.
pub fn conflicts(findings: Findings, unmet: Condition) -> List<Condition> {
  conditions = findings.conditions
  linked = poly.linked_unknowns(
    unmet.constraint.difference,
    conditions,
    each => each.constraint.difference,
  )
  var kept = conditions.filter(each => each.constraint.difference.mentions_any(linked))
  trial = Trial { unmet, replacements: without_least_values(findings, unmet) }

  // What's recorded for a division implies the sign of its divisor, though it isn't printed that
  // way. So it goes first, or it could stand in for the condition that says so.
  thin_out(edit kept, trial, each => each.kind is :comparison | :chosen(_))
  thin_out(edit kept, trial, _ => false)
  kept.filter(each => each.kind is not :definition)
}
