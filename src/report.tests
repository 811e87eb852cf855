// Holds the printed report against the model, for every a, b and c up to `largest`.
import ./checker
import ./model { Lengths, Operation, Values }

const largest = 5

// Returns the cells of the rows under a heading.
fn rows_under(heading: Str, text: Str) -> List<List<Text>> {
  section = (text.cut_text("{heading}\n").1 else return []).cut_text("\n\n").0
  section.lines().map(
    line => line.trim().split_text("  ").filter(cell => cell != "").map(cell => copy cell.trim())
  )
}

fn with_definitions(take values: Values, shape_rows: [List<Text>]) -> Values {
  for row in shape_rows {
    (name, some(formula)) =
      (row[0].strip_prefix("where ") else continue).cut_text(" = ") else continue
    if model.value_of(formula, values) is some(value) { values[name] = value }
  }

  values
}

fn numbers_in(shape: Str, values: Values) -> List<Int?> {
  shape.trim_chars(ascii_set("[]"))
    .split(',')
    .filter(length => length != "")
    .map(length => model.value_of(length, values))
}

// The first operation is on this line, after the one that declares the sizes.
const first_line = 2

data Demand { at: Int, condition: Text, purpose: Text }

// What a report says, read back from its text. Operations are numbered from 0.
data Reading {
  shape_rows: List<List<Text>>,
  demands: List<Demand>,
  error_at: Int?,
  conflicts: List<Text>,  // conditions that are said to contradict each other
  example: Values?,       // none unless the shapes are said to fit
}

fn operation_on(line: Str) -> Int {
  (line.to_int() else panic("lines are numbered")) - first_line
}

fn conflicts_in(text: Str) -> List<Text> {
  (_, some(rest)) = text.cut_text("  That needs ") else return []
  (unmet, some(rows)) = rest.cut_text(", which contradicts:\n") else panic("it says what")
  var conflicts: List<Text> = [unmet]
  for row in rows.lines() {
    if row.cut_text("  from line ") is (condition, some(_)) { conflicts.push(condition.trim()) }
  }

  conflicts
}

// A size that the example leaves out can be anything, so it's 1.
fn example_in(text: Str) -> Values? {
  if not text.contains("The shapes fit for all") { return none }
  var values: Values = Map.of_pairs([("a", 1), ("b", 1), ("c", 1)])
  (_, some(listed)) = text.cut_text("For example, ") else return values
  for pair in listed.trim_suffix(".\n").split_text(", ") {
    (name, some(digits)) = pair.cut_text(" = ") else panic("it gives a value")
    values[name] = digits.to_int() else panic("it's a number")
  }

  values
}

fn read_report(text: Str) -> Reading {
  Reading {
    shape_rows: rows_under("Shapes", text),
    demands: rows_under("Conditions", text)
      .map(row => Demand { at: operation_on(row[0]), condition: row[1], purpose: row[2] }),
    error_at: text.cut_text("Error on line ").1.map(rest => operation_on(rest.cut(':').0)),
    conflicts: conflicts_in(text),
    example: example_in(text),
  }
}

// Returns the shape that's printed for an operation's result.
fn Reading.shape(self, at: Int) -> Text {
  line = "{at + first_line}"
  (@shape_rows.last_where(row => row[0] == line) else panic("it's listed"))[2]
}

// Runs the program until it fails, and returns the shapes so far.
fn run(program: [Operation], values: Values) -> List<List<Int>> {
  var arrays = List<List<Int>>()
  for operation in program { arrays.push(operation.run(arrays, values) else break) }
  arrays
}

// Returns whether the operation got past a condition that it breaks by taking the other way at one
// of the choices that NOTES.md lists.
fn is_other_choice(
  broken: Demand,
  operation: Operation,
  arrays: [List<Int>],
  values: Values,
) -> Bool {
  if broken.purpose.contains(" to count ") { return operation.has_doubtful_sign(values) }
  (broken.purpose.contains("the lined-up axes") or broken.purpose.contains(" to stretch "))
    and operation.stretches(arrays, values)
}

fn check_run(program: [Operation], reading: Reading, inputs: Values) {
  values = with_definitions(inputs, reading.shape_rows)
  arrays = run(program, values)
  broken = reading.demands.first_where(demand => not model.is_true(demand.condition, values))

  // Rule 1: as far as the conditions are met, the program runs and has the printed shapes.
  stop = broken?.at else (reading.error_at else program.size)
  expect arrays.size >= stop
  for at in 0..stop {
    expect numbers_in(reading.shape(at), values) == arrays[at].map(length => some(length))
  }

  // Rule 5: it gets no further than an error, nor than a condition that it breaks.
  if arrays.size > stop {
    expect broken is some(demand) and is_other_choice(demand, program[stop], arrays[..stop], values)
  }

  if not reading.conflicts.is_empty() {
    expect not reading.conflicts.all(condition => model.is_true(condition, values))
  }
}

fn source_of(program: [Operation]) -> Text {
  var source = "size a, b, c\n"
  for at, operation in program { source.add("x{at} = {operation.code(at)}\n") }
  source
}

// Returns whether the report says that the program fits.
fn check_against_model(program: [Operation]) -> Bool {
  reading = read_report(write(checker.check(source_of(program))))
  for choice in 0..largest.pow(3) {
    check_run(program, reading, Map.of_pairs([
      ("a", choice % largest + 1),
      ("b", choice / largest % largest + 1),
      ("c", choice / largest / largest + 1),
    ]))
  }

  // Rule 6: the program runs on the report's own example.
  example = reading.example else return false
  expect run(program, example).size == program.size
  true
}

type Operations = List<Operation> where it.size <= 12

test "the report agrees with running the program" (
  first: Lengths,
  second: Lengths,
  operations: Operations,
) {
  set_time_limit(120s)
  var program: List<Operation> = [:ones([:named(:a), :named(:b)])]
  for operation in [Operation.ones(first), :ones(second)] + operations {
    // An operation that can't work is checked and then dropped, so that programs get long.
    program.push(operation)
    if not check_against_model(program) { _ = program.pop() }
  }
}
