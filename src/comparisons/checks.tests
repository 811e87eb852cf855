// Holds a program's printed report against the model, for all small values of a, b and c. The rules
// are those of NOTES.md.
import ../checker { Analysis, NoSuchSize }
import ../helpers { analyze }
import ../model { Statement, Values }
import ../report
import ../tokens { Mistake }
import ./reading {
  Demand, Reading, numbers_in, read_report, values_of, warnings_about, with_definitions,
}

// Returns whether a statement got past a condition that it breaks by going the other way at one of
// the choices that NOTES.md lists.
fn is_other_choice(broken: Demand, step: model.Step) -> Bool {
  if broken.purpose.contains(" to count ") { return step.has_doubtful_sign }
  if broken.purpose.ends_with(" to be kept") { return step.finds_ones }
  (broken.purpose.contains("the lined-up axes") or broken.purpose.contains(" to stretch "))
    and step.stretches
}

fn check_run(program: [Statement], reading: Reading, inputs: Values) {
  values = with_definitions(inputs, reading.shape_rows)
  steps = model.run(program, inputs)
  broken = reading.demands.first_where(demand => model.truth_of(demand.condition, values) != true)

  // A condition can always be worked out once those above it are met.
  if broken is some(demand) { expect model.truth_of(demand.condition, values) == false }

  // Rule 1: as far as the conditions are met, the program runs and has the printed shapes.
  stop = broken?.at else (reading.error_at else program.size)
  expect steps.size >= stop
  for at, step in steps[..stop] {
    shape = step.shape else continue
    expect numbers_in(reading.shape(at), values) == shape.map(length => some(length))

    // Rule 7: a column with a row gets a warning.
    if step.spreads_by_accident { expect reading.warned_at.has(at) }
  }

  // Rule 5: it gets no further than an error, nor than a condition that it breaks.
  if steps.size > stop {
    expect broken is some(demand) and is_other_choice(demand, steps[stop])
  }

  if not reading.conflicts.is_empty() {
    expect not reading.conflicts.all(condition => model.truth_of(condition, values) == true)
  }
}

pub fn analysis_of(source: Str, given: Values) -> Analysis {
  analyze(source, given.map((name, size) => (name[..], size)))
}

fn text_for(program: [Statement], given: Values) -> Text {
  report.write(analysis_of(model.source_of(program), given))
}

pub fn report_for(program: [Statement], given: Values) -> Reading {
  read_report(text_for(program, given))
}

fn overridden(take values: Values, given: Values) -> Values {
  for name, value in given { values[name] = value }
  values
}

// Returns none if `check` meets a reshape with two -1s, which is the only mistake that a generated
// program can make. Any other fails the test.
pub fn unless_two_rests<T>(check: fn() -> T fails Mistake | NoSuchSize) -> T? {
  check() catch Mistake(mistake) {
    expect mistake.message == "only one axis can be -1"
    return none
  }
}

// Tries every size up to `largest`, and the ones that are `given`. Returns whether the report says
// that the program fits.
pub fn check_against_model(program: [Statement], largest: Int = 5, given: Values = Map()) -> Bool {
  reading = unless_two_rests(() => report_for(program, given)) else {
    expect model.run(program, overridden(values_of(1, 1, 1), given)).size < program.size
    return false
  }

  var tried = Set<List<Int>>()
  for choice in 0..largest.pow(3) {
    (a, b, c) = (choice % largest, choice / largest % largest, choice / largest / largest)
    free = values_of(a + 1, b + 1, c + 1)
    values = overridden(free, given)

    // The report only speaks for the given sizes, so its conditions have to leave out all others.
    if free != values {
      expect reading.demands.any(demand => model.truth_of(demand.condition, free) == false)
    }

    if tried.has(values.values()) { continue }
    tried.add(values.values())
    check_run(program, reading, values)
  }

  // Giving every size settles the answer, and leaves nothing else to ask.
  if given.size == 3 {
    expect reading.demands.all(demand => demand.is_given())
    expect (reading.example is none) == (reading.error_at is not none)
  }

  // Rule 6: the program runs on the report's own example.
  example = reading.example else return false
  expect model.run(program, example).size == program.size
  true
}

// Rule 8. A generated statement has at most one operation that can be warned about.
pub fn check_warnings_kept(program: [Statement], given: Values) {
  (named, sized) = (text_for(program, Map()), text_for(program, given))
  stop = read_report(sized).error_at else program.size
  for at in 0..program.size {
    (before, after) = (warnings_about(at, named), warnings_about(at, sized))
    expect Set.of(after).size == after.size
    if at > stop { expect after.is_empty() }
    if at < stop and not before.is_empty() { expect not after.is_empty() }
  }

  // The statement that cannot work may have failed before it got to that operation.
  (_, some(error)) = sized.cut_text("\nError on ") else return
  heading = "Warning on {error.cut_text(" cannot work").0} "
  if named.contains(heading) { expect sized.contains(heading) }
}

pub fn some_of(sizes: [model.Small?; 3]) -> Values {
  var given: Values = Map()
  for letter in model.Letter.all {
    if sizes[Int(letter)] is some(size) { given[letter.name] = size }
  }

  given
}

pub const cube: Statement = :input([:named(:a), :named(:b), :named(:c)])

// Returns every list of up to `max_size` of these items.
pub fn lists_of<T: Copy>(items: [T], max_size: Size) -> List<List<T>> {
  var lists: List<List<T>> = [[]], at = 0
  while lists[at].size < max_size {
    for item in items { lists.push(lists[at] + [item]) }
    at += 1
  }

  lists
}
