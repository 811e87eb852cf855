// Holds the printed report against the model, for every a, b and c up to `largest`.
import ./checker
import ./model { Lengths, Operation, Values }

const largest = 5

// Returns the cells of the rows under a heading.
fn rows_under(heading: Str, text: Str) -> List<List<Text>> {
  section = (text.cut_text("{heading}\n").1 else return []).cut_text("\n\n").0
  section.lines().map(
    line => line.trim().split_text("  ").filter(cell => cell != "").map(cell => copy cell.trim())
  )
}

fn with_definitions(take values: Values, shape_rows: [List<Text>]) -> Values {
  for row in shape_rows {
    (name, some(formula)) =
      (row[0].strip_prefix("where ") else continue).cut_text(" = ") else continue
    if model.value_of(formula, values) is some(value) { values[name] = value }
  }

  values
}

fn numbers_in(shape: Str, values: Values) -> List<Int?> {
  shape.trim_chars(ascii_set("[]"))
    .split(',')
    .filter(length => length != "")
    .map(length => model.value_of(length, values))
}

// Runs the program until it fails, and returns the shapes so far.
fn run(program: [Operation], values: Values) -> List<List<Int>> {
  var arrays = List<List<Int>>()
  for operation in program { arrays.push(operation.run(arrays, values) else break) }
  arrays
}

// Returns whether the report says that the program fits.
fn check_against_model(program: [Operation]) -> Bool {
  var source = "size a, b, c\n"
  for at, operation in program { source.add("x{at} = {operation.code(at)}\n") }
  analysis = checker.check(source)
  text = write(analysis)
  shape_rows = rows_under("Shapes", text)
  results = shape_rows.filter(row => row.size == 3 and row[1].contains(" = "))
  conditions = rows_under("Conditions", text).map(row => copy row[1])

  // Unless the checker had to choose how to stretch or which way to count, it asks for no more than
  // the program needs.
  has_chosen = analysis.findings.conditions.any(
    each => each.kind is :unstretched
      or each.purpose.contains("to stretch")
      or each.purpose.contains("to count")
  ) or text.contains("to count")

  for choice in 0..largest.pow(3) {
    given: Values = Map.of_pairs([
      ("a", choice % largest + 1),
      ("b", choice / largest % largest + 1),
      ("c", choice / largest / largest + 1),
    ])
    values = with_definitions(given, shape_rows)
    arrays = run(program, values)
    if not conditions.all(condition => model.is_true(condition, values)) {
      expect has_chosen or arrays.size < program.size
      continue
    }

    expect arrays.size == results.size
    for at, array in arrays {
      expect numbers_in(results[at][2], values) == array.map(length => some(length))
    }
  }

  if analysis.verdict is :fits(example) {
    values: Values =
      Map.of(["a", "b", "c"], name => (copy name, example.get(name)?.to_int() else 1))
    expect run(program, values).size == program.size
  }

  analysis.verdict is :fits(_)
}

type Operations = List<Operation> where it.size <= 12

test "the report agrees with running the program" (
  first: Lengths,
  second: Lengths,
  operations: Operations,
) {
  set_time_limit(120s)
  var program: List<Operation> = [:ones([:named(:a), :named(:b)])]
  for operation in [Operation.ones(first), :ones(second)] + operations {
    // An operation that can't work is checked and then dropped, so that programs get long.
    program.push(operation)
    if not check_against_model(program) { _ = program.pop() }
  }
}
