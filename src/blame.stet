// Picks out the earlier conditions that make a new one impossible.
import ./facts { Facts }
import ./findings { Condition }
import ./poly

// Each trial adds up the facts again. Stopping early only makes the answer longer than it need be.
const max_trials = 100

fn rule_out(conditions: [Condition], unmet: Condition) -> Bool {
  var known = Facts.new()
  for condition in conditions { known.add(condition.constraint) }
  known.rule_out(unmet.constraint)
}

// Leaves out long runs of conditions first, and then ever shorter ones.
fn thin_out(edit kept: List<Condition>, unmet: Condition, must_stay: fn(Condition) -> Bool) {
  var run = kept.size, trials = 0
  while run > 0 {
    var at = 0
    while at < kept.size and trials < max_trials {
      end = min(at + run, kept.size)
      staying = kept[at..end].filter(must_stay)
      if staying.size < end - at {
        trials += 1
        shorter = kept[..at] + staying + kept[end..]
        if rule_out(shorter, unmet) {
          kept = shorter
          at += staying.size
          continue
        }
      }

      at = end
    }

    run /= 2
  }
}

// `conditions` have to contradict `unmet`. Returns a few of them that still do.
pub fn conflicts(conditions: [Condition], unmet: Condition) -> List<Condition> {
  linked = poly.linked_unknowns(
    unmet.constraint.difference,
    conditions,
    each => each.constraint.difference,
  )
  var kept = conditions.filter(each => each.constraint.difference.mentions_any(linked))

  // Definitions go first. They aren't printed, and one could stand in for a condition that is.
  thin_out(edit kept, unmet, each => each.kind is not :definition)
  thin_out(edit kept, unmet, _ => false)
  kept.filter(each => each.kind is not :definition)
}
