// Reads a printed report back, so that the comparisons judge what a user sees.
import ../model { Values }

pub fn values_of(a: Int, b: Int, c: Int) -> Values { Map.of_pairs([("a", a), ("b", b), ("c", c)]) }

// Returns the cells of the rows under a heading.
fn rows_under(heading: Str, text: Str) -> List<List<Text>> {
  section = (text.cut_text("{heading}\n").1 else return []).cut_text("\n\n").0
  section.lines().map(
    line => line.trim().split_text("  ").filter(cell => cell != "").map(cell => copy cell.trim())
  )
}

pub fn with_definitions(take values: Values, shape_rows: [List<Text>]) -> Values {
  for row in shape_rows {
    (name, some(formula)) =
      (row[0].strip_prefix("where ") else continue).cut_text(" = ") else continue
    if model.value_of(formula, values) is some(value) { values[name] = value }
  }

  values
}

pub fn numbers_in(shape: Str, values: Values) -> List<Int?> {
  shape.trim_chars(ascii_set("[]"))
    .split(',')
    .filter(length => length != "")
    .map(length => model.value_of(length, values))
}

// The generated statements follow the model's input, which has the first row.
fn first_line_in(text: Str) -> Int {
  (rows_under("Shapes", text)[0][0].to_int() else panic("lines are numbered")) + 1
}

pub data Demand { at: Int, condition: Text, purpose: Text }

pub fn Demand.is_given(self) -> Bool { @purpose.ends_with("--size gives it") }

// What a report says, read back from its text. Statements are numbered from 0.
pub data Reading {
  first_line: Int,
  shape_rows: List<List<Text>>,
  demands: List<Demand>,
  warned_at: List<Int>,
  error_at: Int?,
  conflicts: List<Text>,  // conditions that are said to contradict each other
  example: Values?,       // none unless the shapes are said to fit
}

fn statement_on(path: Str, first_line: Int) -> Int {
  (path.cut('>').0.to_int() else panic("lines are numbered")) - first_line
}

fn conflicts_in(text: Str) -> List<Text> {
  (_, some(rest)) = text.cut_text("  That needs ") else return []
  (unmet, some(rows)) = rest.cut_text(", which contradicts:\n") else panic("it says what")
  var conflicts: List<Text> = [unmet]
  for row in rows.lines() {
    if row.cut_text("  from line ") is (condition, some(_)) { conflicts.push(condition.trim()) }
  }

  conflicts
}

// A size that the example leaves out can be anything, so it's 1.
fn example_in(text: Str) -> Values? {
  if not text.contains("The shapes fit for all") { return none }
  var values = values_of(1, 1, 1)
  (_, some(listed)) = text.cut_text("For example, ") else return values
  for pair in listed.trim_suffix(".\n").split_text(", ") {
    (name, some(digits)) = pair.cut_text(" = ") else panic("it gives a value")
    values[name] = digits.to_int() else panic("it's a number")
  }

  values
}

pub fn read_report(text: Str) -> Reading {
  first_line = first_line_in(text)
  Reading {
    first_line,
    shape_rows: rows_under("Shapes", text),
    demands: rows_under("Conditions", text).map(row => Demand {
      at: statement_on(row[0], first_line),
      condition: row[1],
      purpose: row[2],
    }),
    warned_at: text.lines()
      .filter_map(line => line.strip_prefix("Warning on line "))
      .map(rest => statement_on(rest.cut(':').0, first_line)),
    error_at: text.cut_text("Error on line ").1
      .map(rest => statement_on(rest.cut(':').0, first_line)),
    conflicts: conflicts_in(text),
    example: example_in(text),
  }
}

// Returns the shape that's printed for a statement's result.
pub fn Reading.shape(self, at: Int) -> Text {
  line = "{at + @first_line}"
  (@shape_rows.last_where(row => row[0] == line) else panic("it's listed"))[2]
}

// Returns the lines of each warning about a statement.
pub fn warnings_about(at: Int, text: Str) -> List<Text> {
  text.split_text("\n\n")
    .filter(section => section.starts_with("Warning on line {at + first_line_in(text)}: "))
    .map(section => copy section)
}
