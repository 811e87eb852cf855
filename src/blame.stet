// Picks out the earlier conditions that make a new one impossible.
import ./facts { Facts }
import ./findings { Condition }
import ./poly

// Each trial adds up the facts again. Stopping early only makes the answer longer than it need be.
const max_trials = 100

fn rule_out(conditions: [Condition], unmet: Condition) -> Bool {
  var known = Facts.new()
  for condition in conditions { known.add(condition.constraint) }
  known.rule_out(unmet.constraint)
}

// `conditions` have to contradict `unmet`. Returns a few of them that still do.
pub fn conflicts(conditions: [Condition], unmet: Condition) -> List<Condition> {
  linked = poly.linked_unknowns(
    unmet.constraint.difference,
    conditions,
    each => each.constraint.difference,
  )
  var kept = conditions.filter(each => each.constraint.difference.mentions_any(linked))
  var run = kept.size, trials = 0

  // Leave out long runs of conditions first, and then ever shorter ones.
  while run > 0 {
    var at = 0
    while at < kept.size and trials < max_trials {
      trials += 1
      shorter = kept[..at] + kept[min(at + run, kept.size)..]
      if rule_out(shorter, unmet) { kept = shorter } else { at += run }
    }

    run /= 2
  }

  kept.filter(each => each.kind is not :definition)
}
