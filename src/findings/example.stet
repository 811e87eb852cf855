// Looks for sizes that meet every condition. It tries these in turn, until one does:
// 1. All ones.
// 2. A search of the facts.
// 3. Where the search gives up, a guess at one size, and a search for the others.
// 4. The least sizes that keep the quotients at 1 or more.
part of findings

const max_guess = 3

// Returns sizes that meet every condition, or none if none were found.
pub fn Findings.example(self) -> Sizes? {
  claim if result is some(sizes) { @admit(sizes) and formulas.are_worked_out(@quotients, sizes) }

  // A program that asks nothing of its inputs is never left undecided.
  claim if @demands().is_empty() { result is not none }

  all_ones = formulas.work_out(@quotients, Map())
  if @are_met_by(all_ones) { return all_ones }

  // The report's example leaves out the quotients, so the search's values for them don't count.
  found = searched_example(@facts.without(@idle_quotients()), guessable: @constrained_names())
    else return @least_example()
  sizes = formulas.work_out(@quotients, found)
  if @are_met_by(sizes) { sizes } else { panic("the facts imply every condition") }
}

fn searched_example(known: Facts, guessable: [Unknown]) -> Sizes? {
  known.meet_by_groups(group => match group.search() {
    :found(sizes) => sizes
    :undecided => guessed_example(group, guessable)
    :impossible => none
  })
}

// Products are what defeat the search, and fixing a size such as a stride takes some of them away.
// A guess is never taken back, so this searches at most once more for each unknown.
fn guessed_example(group: Facts, guessable: [Unknown]) -> Sizes? {
  for at, unknown in guessable {
    if not group.constrain(unknown) { continue }
    for value in 1..=max_guess {
      guess = constraint.equal(unknown.poly(), poly.int(value))
      if group.rule_out(guess) { continue }
      var guessed = copy group
      guessed.add(guess)
      return searched_example(guessed, guessable[at + 1..])
    }
  }

  none
}

// The search gives up if a quotient is large even for the least sizes, as in `768*n / (n // 4)`.
fn Findings.least_example(self) -> Sizes? {
  constraints = @conditions.map(condition => condition.constraint)
  by_number = @quotients.filter(each => each.formula.divisor.as_number() is not none)

  // The quotient behind `n % 30` may have to be 0, so a second try only fills those in divisors.
  in_divisors = Set.of(@quotients.flat_map(each => each.formula.divisor.unknowns().keys()))
  for filled in [by_number, by_number.filter(each => in_divisors.has(each.unknown))] {
    sizes = formulas.work_out(@quotients, least.propose(@quotients, filled, constraints))
    if @are_met_by(sizes) { return sizes }
  }

  none
}

// Returns the signed quotients that no listed condition depends on. Any inputs give them a value,
// so a search needn't choose their signs.
fn Findings.idle_quotients(self) -> Set<Unknown> {
  var used = Set<Unknown>(), idle = Set<Unknown>()
  for demand in @demands() { used.add_all(demand.constraint.difference.unknowns()) }
  for quotient in reverse @quotients {
    if used.has(quotient.unknown) {
      used.add_all(quotient.formula.dividend.unknowns())
      used.add_all(quotient.formula.divisor.unknowns())
    } else if quotient.unknown.is_signed {
      idle.add(quotient.unknown)
    }
  }

  idle
}

fn Findings.are_met_by(self, sizes: Sizes) -> Bool {
  claim result == @admit(sizes)

  @conditions.all(condition => condition.constraint.is_met(sizes))
}

// Returns the program's own names for the sizes that the conditions are about.
pub fn Findings.constrained_names(self) -> List<Unknown> {
  var names = Set<Unknown>()
  for condition in @conditions { names.add_all(condition.constraint.difference.unknowns()) }
  for quotient in @quotients { _ = names.swap_remove(quotient.unknown) }
  names.keys().sorted()
}
