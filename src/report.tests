// Holds the printed report against the model, for all small values of a, b and c.
import ./checker { NoSuchSize }
import ./helpers { analyze }
import ./model {
  Axis, Call, Length, Lengths, Offset, Operation, Passed, Statement, Subscript, Values,
}
import ./tokens { Mistake }

// Returns the cells of the rows under a heading.
fn rows_under(heading: Str, text: Str) -> List<List<Text>> {
  section = (text.cut_text("{heading}\n").1 else return []).cut_text("\n\n").0
  section.lines().map(
    line => line.trim().split_text("  ").filter(cell => cell != "").map(cell => copy cell.trim())
  )
}

fn with_definitions(take values: Values, shape_rows: [List<Text>]) -> Values {
  for row in shape_rows {
    (name, some(formula)) =
      (row[0].strip_prefix("where ") else continue).cut_text(" = ") else continue
    if model.value_of(formula, values) is some(value) { values[name] = value }
  }

  values
}

fn numbers_in(shape: Str, values: Values) -> List<Int?> {
  shape.trim_chars(ascii_set("[]"))
    .split(',')
    .filter(length => length != "")
    .map(length => model.value_of(length, values))
}

// The generated statements follow the model's input, which has the first row.
fn first_line_in(text: Str) -> Int {
  (rows_under("Shapes", text)[0][0].to_int() else panic("lines are numbered")) + 1
}

data Demand { at: Int, condition: Text, purpose: Text }

// What a report says, read back from its text. Statements are numbered from 0.
data Reading {
  first_line: Int,
  shape_rows: List<List<Text>>,
  demands: List<Demand>,
  warned_at: List<Int>,
  error_at: Int?,
  conflicts: List<Text>,  // conditions that are said to contradict each other
  example: Values?,       // none unless the shapes are said to fit
}

fn statement_on(path: Str, first_line: Int) -> Int {
  (path.cut('>').0.to_int() else panic("lines are numbered")) - first_line
}

fn conflicts_in(text: Str) -> List<Text> {
  (_, some(rest)) = text.cut_text("  That needs ") else return []
  (unmet, some(rows)) = rest.cut_text(", which contradicts:\n") else panic("it says what")
  var conflicts: List<Text> = [unmet]
  for row in rows.lines() {
    if row.cut_text("  from line ") is (condition, some(_)) { conflicts.push(condition.trim()) }
  }

  conflicts
}

// A size that the example leaves out can be anything, so it's 1.
fn example_in(text: Str) -> Values? {
  if not text.contains("The shapes fit for all") { return none }
  var values = values_of(1, 1, 1)
  (_, some(listed)) = text.cut_text("For example, ") else return values
  for pair in listed.trim_suffix(".\n").split_text(", ") {
    (name, some(digits)) = pair.cut_text(" = ") else panic("it gives a value")
    values[name] = digits.to_int() else panic("it's a number")
  }

  values
}

fn read_report(text: Str) -> Reading {
  first_line = first_line_in(text)
  Reading {
    first_line,
    shape_rows: rows_under("Shapes", text),
    demands: rows_under("Conditions", text).map(row => Demand {
      at: statement_on(row[0], first_line),
      condition: row[1],
      purpose: row[2],
    }),
    warned_at: text.lines()
      .filter_map(line => line.strip_prefix("Warning on line "))
      .map(rest => statement_on(rest.cut(':').0, first_line)),
    error_at: text.cut_text("Error on line ").1
      .map(rest => statement_on(rest.cut(':').0, first_line)),
    conflicts: conflicts_in(text),
    example: example_in(text),
  }
}

// Returns the shape that's printed for a statement's result.
fn Reading.shape(self, at: Int) -> Text {
  line = "{at + @first_line}"
  (@shape_rows.last_where(row => row[0] == line) else panic("it's listed"))[2]
}

// Returns whether a statement got past a condition that it breaks by going the other way at one of
// the choices that NOTES.md lists.
fn is_other_choice(broken: Demand, step: model.Step) -> Bool {
  if broken.purpose.contains(" to count ") { return step.has_doubtful_sign }
  if broken.purpose.ends_with(" to be kept") { return step.finds_ones }
  (broken.purpose.contains("the lined-up axes") or broken.purpose.contains(" to stretch "))
    and step.stretches
}

fn check_run(program: [Statement], reading: Reading, inputs: Values) {
  values = with_definitions(inputs, reading.shape_rows)
  steps = model.run(program, inputs)
  broken = reading.demands.first_where(demand => model.truth_of(demand.condition, values) != true)

  // A condition can always be worked out once those above it are met.
  if broken is some(demand) { expect model.truth_of(demand.condition, values) == false }

  // Rule 1: as far as the conditions are met, the program runs and has the printed shapes.
  stop = broken?.at else (reading.error_at else program.size)
  expect steps.size >= stop
  for at, step in steps[..stop] {
    shape = step.shape else continue
    expect numbers_in(reading.shape(at), values) == shape.map(length => some(length))

    // Rule 7: a column with a row gets a warning.
    if step.spreads_by_accident { expect reading.warned_at.has(at) }
  }

  // Rule 5: it gets no further than an error, nor than a condition that it breaks.
  if steps.size > stop {
    expect broken is some(demand) and is_other_choice(demand, steps[stop])
  }

  if not reading.conflicts.is_empty() {
    expect not reading.conflicts.all(condition => model.truth_of(condition, values) == true)
  }
}

fn analysis_of(source: Str, given: Values) -> Analysis {
  analyze(source, given.map((name, size) => (name[..], size)))
}

fn text_for(program: [Statement], given: Values) -> Text {
  write(analysis_of(model.source_of(program), given))
}

fn report_for(program: [Statement], given: Values) -> Reading {
  read_report(text_for(program, given))
}

fn values_of(a: Int, b: Int, c: Int) -> Values { Map.of_pairs([("a", a), ("b", b), ("c", c)]) }

fn overridden(take values: Values, given: Values) -> Values {
  for name, value in given { values[name] = value }
  values
}

fn Demand.is_given(self) -> Bool { @purpose.ends_with("--size gives it") }

// Returns none if `check` meets a reshape with two -1s, which is the only mistake that a generated
// program can make. Any other fails the test.
fn unless_two_rests<T>(check: fn() -> T fails Mistake | NoSuchSize) -> T? {
  check() catch Mistake(mistake) {
    expect mistake.message == "only one axis can be -1"
    return none
  }
}

// Tries every size up to `largest`, and the ones that are `given`. Returns whether the report says
// that the program fits.
fn check_against_model(program: [Statement], largest: Int = 5, given: Values = Map()) -> Bool {
  reading = unless_two_rests(() => report_for(program, given)) else {
    expect model.run(program, overridden(values_of(1, 1, 1), given)).size < program.size
    return false
  }

  var tried = Set<List<Int>>()
  for choice in 0..largest.pow(3) {
    (a, b, c) = (choice % largest, choice / largest % largest, choice / largest / largest)
    free = values_of(a + 1, b + 1, c + 1)
    values = overridden(free, given)

    // The report only speaks for the given sizes, so its conditions have to leave out all others.
    if free != values {
      expect reading.demands.any(demand => model.truth_of(demand.condition, free) == false)
    }

    if tried.has(values.values()) { continue }
    tried.add(values.values())
    check_run(program, reading, values)
  }

  // Giving every size settles the answer, and leaves nothing else to ask.
  if given.size == 3 {
    expect reading.demands.all(demand => demand.is_given())
    expect (reading.example is none) == (reading.error_at is not none)
  }

  // Rule 6: the program runs on the report's own example.
  example = reading.example else return false
  expect model.run(program, example).size == program.size
  true
}

fn check_growing(statements: [Statement], given: Values = Map()) {
  var program = List<Statement>()
  for statement in statements {
    // A statement that can't work is checked and then dropped, so that programs get long.
    program.push(statement)
    if not check_against_model(program, given: given) { _ = program.pop() }
  }
}

type Operations = List<Operation> where it.size <= 12

test "the report agrees with running the program" (
  first: Lengths,
  second: Lengths,
  operations: Operations,
) {
  set_time_limit(120s)
  check_growing([Statement.input(first), :input(second)] + operations.map(each => :assign(each)))
}

type Statements = List<Statement> where it.size <= 12

test "the report agrees with running a program that assumes and declares" (statements: Statements) {
  set_time_limit(120s)
  check_growing(statements)
}

type Given = Int where 1 <= it <= 12

test "giving every size settles whether the program runs" (
  sizes: [Given; 3],
  operations: Operations,
  statements: Statements,
) {
  set_time_limit(120s)
  given = values_of(sizes[0], sizes[1], sizes[2])
  check_growing(operations.map(each => Statement.assign(each)) + statements, given)
}

test "the report agrees with running the program when one size is given" (
  letter: model.Letter,
  size: Given,
  statements: Statements,
) {
  set_time_limit(120s)
  check_growing(statements, Map.of_pairs([(copy letter.name, Int(size))]))
}

// Generated arguments seldom fit their arrays, so the tests below try all the small ones.

const cube: Statement = :input([:named(:a), :named(:b), :named(:c)])

// Returns every list of up to `max_size` of these items.
fn lists_of<T: Copy>(items: [T], max_size: Size) -> List<List<T>> {
  var lists: List<List<T>> = [[]], at = 0
  while lists[at].size < max_size {
    for item in items { lists.push(lists[at] + [item]) }
    at += 1
  }

  lists
}

test "every short list of axes agrees with the model" {
  set_time_limit(120s)
  for axes in lists_of<Axis>([-2, -1, 0, 1, 2], max_size: 3) {
    _ = check_against_model([cube, :assign(:permute(0, axes))], largest: 3)
    _ = check_against_model([cube, :assign(:squeeze_axes(0, axes))], largest: 2)
    _ = check_against_model([cube, :assign(:sum_axes(0, axes, axes.size == 2))], largest: 2)
    if axes is [first, second] {
      expect check_against_model([cube, :assign(:swap(0, first, second))], largest: 2)
    }
  }
}

test "squeezing every small shape agrees with the model, whatever is assumed or given" {
  set_time_limit(120s)
  shape = each(lists_of<Length>([:number(1), :named(:a), :less(:b, 1), :half(:a)], max_size: 3))
  squeezing: List<Statement> = [:input(shape), :assign(:squeeze_all(0)), :assign(:add(0, 1))]
  for assumed in [
    Statement.assume(:named(:a), :at_most, :named(:b)),
    :assume(:named(:a), :at_most, :number(3)),
    :assume(:product(:a, :b), :equal, :number(4)),
  ] {
    expect check_against_model([assumed] + squeezing[..2], largest: 4)
  }

  for given in [Map(), some_of([2, none, none]), values_of(1, 2, 1)] {
    _ = check_against_model(squeezing, largest: 4, given: given)
    check_warnings_kept(squeezing, given)
  }
}

test "every short list of subscripts agrees with the model" {
  set_time_limit(120s)
  kinds: List<Subscript> = [
    :position(:backward(:number(2))),
    :range(:forward(:number(1)), none, :forward(:number(2))),
    :whole,
    :new_axis,
    :ellipsis,
  ]
  for subscripts in lists_of(kinds, max_size: 3) {
    expect check_against_model([cube, :assign(:subscript(0, subscripts))], largest: 3)
  }
}

test "every slice of a later axis by a few offsets agrees with the model" {
  set_time_limit(120s)
  offsets: List<Offset?> = [
    none,
    :forward(:number(2)),
    :backward(:number(1)),
    :forward(:less(:c, 2)),
    :backward(:named(:a)),
  ]
  range = Subscript.range(each(offsets), each(offsets), each(offsets))
  _ = check_against_model([:assign(:subscript(0, [:whole, range]))], largest: 4)
}

test "every division of a few sizes agrees with the model" {
  set_time_limit(120s)
  parts: List<model.Part> = [
    :number(2),
    :named(:a),
    :less(:b, 2),
    :product(:a, :b),
    :multiple(:a, 2),
    :half(:b),
  ]
  operator = each(model.Operator.divide, :floor_divide, :remainder)
  length = Length.compound(each(parts), operator, each(parts))
  _ = check_against_model([:input([length])])
}

// Dividends that are negative for some sizes, or for all.
const signed_parts: List<model.Part> = [
  :negative(:a),
  :less(:a, 3),
  :compound(:named(:a), :minus, :named(:b)),
  :compound(:number(2), :minus, :product(:a, :b)),
]

test "every use of a division whose dividend can be negative agrees with the model" {
  set_time_limit(120s)
  operator = each(model.Operator.divide, :floor_divide, :remainder)
  divisor = each(model.Length.number(2), :named(:c), :named(:a))
  division = Length.compound(each(signed_parts), operator, divisor)
  for use in [
    Statement.input([division]),
    :assign(:slice(0, :forward(division), none, none)),
    :assign(:slice(0, :backward(division), none, none)),
    :assume(division, :equal, :negative(:b)),
    :assume(division, :less, :number(1)),
    :assume(division, :at_least, :less(:b, 3)),
  ] {
    _ = check_against_model([use])
  }
}

type Simple = Length where it is not :compound(_, _, _)
type Divider = model.Operator where it is :divide | :floor_divide | :remainder
data Division { added: Simple, subtracted: Simple, operator: Divider, divisor: Simple }

fn Division.length(self) -> Length {
  :compound(:compound(@added, :minus, @subtracted), @operator, @divisor)
}

type Comparisons = List<(Division, model.Comparison, Length)> where it.size <= 4

test "the report agrees with running a program that divides differences" (assumed: Comparisons) {
  set_time_limit(120s)
  check_growing(assumed.map(((division, sign, other)) => :assume(division.length(), sign, other)))
}

test "every pair of small shapes is combined and warned about as the model says" {
  set_time_limit(120s)
  shapes = lists_of<Length>([:number(1), :named(:a), :named(:b)], max_size: 2)
  (left, right) = (each(shapes), each(shapes))
  inputs: List<Statement> = [:input(left), :input(right)]
  expect check_against_model(inputs + [:assign(:add(1, 0))], largest: 3)

  // The same shapes hold batches of matrices. After a softmax, the left side's `None`s don't count.
  widening: List<Statement> = [:assign(:widen(0)), :assign(:widen(0)), :assign(:softmax(0, 0))]
  batches = inputs[..1] + widening + inputs[1..] + widening.first_items(2)
  expect check_against_model(batches + [:assign(:multiply(3, 0))], largest: 3)

  // The left side has met a `None` on the way.
  detour: List<Statement> = [:input([:named(:a)]), :assign(:widen(0)), :assign(:add(3, 0))]
  expect check_against_model(inputs + detour + [:assign(:add(0, 3))], largest: 3)
}

// Returns the lines of each warning about a statement.
fn warnings_about(at: Int, text: Str) -> List<Text> {
  text.split_text("\n\n")
    .filter(section => section.starts_with("Warning on line {at + first_line_in(text)}: "))
    .map(section => copy section)
}

// Rule 8. A generated statement has at most one operation that can be warned about.
fn check_warnings_kept(program: [Statement], given: Values) {
  (named, sized) = (text_for(program, Map()), text_for(program, given))
  stop = read_report(sized).error_at else program.size
  for at in 0..program.size {
    (before, after) = (warnings_about(at, named), warnings_about(at, sized))
    expect Set.of(after).size == after.size
    if at > stop { expect after.is_empty() }
    if at < stop and not before.is_empty() { expect not after.is_empty() }
  }

  // The statement that cannot work may have failed before it got to that operation.
  (_, some(error)) = sized.cut_text("\nError on ") else return
  heading = "Warning on {error.cut_text(" cannot work").0} "
  if named.contains(heading) { expect sized.contains(heading) }
}

fn some_of(sizes: [model.Small?; 3]) -> Values {
  var given: Values = Map()
  for letter in model.Letter.all {
    if sizes[Int(letter)] is some(size) { given[letter.name] = size }
  }

  given
}

// Each of these becomes three statements.
type FewOperations = List<Operation> where it.size <= 4

test "no sizes that are given silence an operation" (
  sizes: [model.Small?; 3],
  operations: FewOperations,
) {
  set_time_limit(120s)
  var program: List<Statement> = [:input([:named(:a)]), :input([:named(:c), :number(1)])]
  for generated in operations {
    // Adding its result to the arrays before it is what draws the warnings.
    for operation in [generated, :add(0, 1), :add(1, 3)] {
      program.push(:assign(operation))
      is_refused = unless_two_rests(() => check_warnings_kept(program, some_of(sizes))) is none
      if is_refused or report_for(program, Map()).error_at is not none { _ = program.pop() }
    }
  }
}

test "no small sizes silence a pair of small shapes" {
  set_time_limit(120s)
  shapes = lists_of<Length>([:number(1), :named(:a), :named(:b), :more(:a, 1)], max_size: 2)
  (left, right) = (each(shapes), each(shapes))
  program: List<Statement> = [
    :input(left),
    :input(right),
    :assign(:add(1, 0)),
    :assign(:broadcast(2, right)),
  ]
  for (a, b) in [(1, 1), (1, 2), (2, 1), (2, 2)] {
    check_warnings_kept(program, Map.of_pairs([("a", a), ("b", b)]))
    check_warnings_kept(program, Map.of_pairs([("a", a)]))
  }
}

// Few generated calls work as a whole. So this adds one part at a time, and keeps those that `fit`.
fn grown(wanted: Call, fits: fn(Call) -> Bool) -> Call {
  var call = Call { arguments: [Passed { value: :array(1) }, Passed { value: :array(0) }] }
  keep_if(edit call, Call { ..call, size: wanted.size, spare: wanted.spare }, fits)
  for at, argument in wanted.arguments {
    var arguments = copy call.arguments
    arguments[at].value = argument.value
    keep_if(edit call, Call { ..call, arguments }, fits)
    arguments = call.arguments
    arguments[at].declared = argument.declared
    keep_if(edit call, Call { ..call, arguments }, fits)
  }

  for statement in wanted.body {
    keep_if(edit call, Call { ..call, body: call.body + [statement] }, fits)
  }

  keep_if(edit call, Call { ..call, reassigned: wanted.reassigned }, fits)
  keep_if(edit call, Call { ..call, result: Passed { value: wanted.result.value } }, fits)
  keep_if(
    edit call,
    Call { ..call, result: Passed { ..wanted.result, value: call.result.value } },
    fits,
  )
  call
}

fn keep_if(edit call: Call, take changed: Call, fits: fn(Call) -> Bool) {
  if changed != call and fits(changed) { call = changed }
}

// A vector, a column and a cube, after the model's matrix.
const operands: List<Statement> = [:input([:named(:b)]), :input([:named(:c), :number(1)]), cube]

// Checks a call as it grows, and then a second one whose body starts with the first.
fn check_calls(inner: Call, outer: Call, check: fn([Statement]) -> Bool) {
  first = grown(inner, call => check(operands + [:call(call)]))
  body = [Statement.call(first)] + outer.body.first_items(2)
  _ = grown(Call { ..outer, body }, call => check(operands + [:call(call), :assign(:add(0, 2))]))
}

test "the report agrees with running a program that calls functions" (
  inner: Call,
  outer: Call,
  sizes: [model.Small?; 3],
) {
  set_time_limit(120s)
  given = if each(false, true) { some_of(sizes) } else { Map() }
  check_calls(inner, outer, program => check_against_model(program, largest: 3, given: given))
}

// What a check finds, apart from the lines and the text that it quotes.
data Found { values: List<Text>, conditions: List<Text>, warnings: List<List<Text>>, verdict: Text }

fn found_in(source: Str, given: Values) -> Found {
  analysis = unless_two_rests(() => analysis_of(source, given))
    else return Found { values: [], conditions: [], warnings: [], verdict: "two -1s" }
  lines = source.lines()
  Found {
    values: analysis.steps
      .filter(
        step => not step.is_intermediate and not lines[step.site.line - 1].ends_with("# helper")
      )
      .map(step => copy step_row(step)[2]),
    conditions: analysis.findings.demands().map(condition => "{condition}"),
    warnings: analysis.findings.warnings.map(warning => [copy warning.summary] + warning.details),
    verdict: match analysis.verdict {
      :fits(example) => fitting_section(analysis.findings, example)
      :cannot_work(misfit) => "cannot work: {misfit.unmet.map(unmet => "{unmet}") else ""}"
      :undecided => "undecided"
    },
  }
}

// Rule 9. Returns whether the program fits.
fn check_inlined(program: [Statement], given: Values) -> Bool {
  found = found_in(model.source_of(program), given)
  expect found == found_in(model.inlined_source_of(program), given)
  found.verdict.starts_with("The shapes fit")
}

test "a call gives what assigning its arguments, body and results in its place would" (
  inner: Call,
  outer: Call,
  sizes: [model.Small?; 3],
) {
  set_time_limit(120s)
  given = if each(false, true) { some_of(sizes) } else { Map() }
  check_calls(inner, outer, program => check_inlined(program, given))
}

// Generated shapes seldom fit their arguments, so these tests try all the small ones.

test "every short declared shape agrees with the model, and with assigning in the call's place" {
  set_time_limit(120s)
  extents = lists_of<model.Extent>([:whole(:a), :whole(:c), :other(:multiple(:c, 2))], max_size: 2)
  declared = model.Declared { has_dots: each(false, true), extents: each(extents) }
  var fitting = 0
  for pick in 0..4 {
    other = Passed {
      value: :array(2),
      declared: model.Declared { has_dots: true, extents: [:whole(:a)] },
    }

    checked = Passed { value: :array(pick), declared }
    for call in [
      Call {
        arguments: [checked, other],
        result: Passed { value: :worked_out(:ones([:named(:a), :named(:c)])) },
      },
      Call { arguments: [other, checked], size: (:c, :less(:b, 1)) },
      Call {
        arguments: [other, Passed { value: :array(pick) }],
        result: Passed { value: :array(0), declared },
      },
    ] {
      program = [Statement.input([:named(:b)]), :input([]), cube, :call(call)]
      fits = check_against_model(program, largest: 3)
      expect fits == check_inlined(program, Map())
      if fits { fitting += 1 }
    }
  }

  expect fitting > 0
}

test "a result's shape agrees with the model, whichever array is assigned again" {
  set_time_limit(120s)
  (assigned, returned, named) = (each(0..3), each(0..3), each(0..3))
  call = Call {
    arguments: [Passed { value: :array(0) }, Passed { value: :array(0) }],
    body: [:assign(:softmax(0, 0))],
    reassigned: (assigned, :worked_out(:transpose(assigned))),
    result: Passed {
      value: :array(returned),
      declared: model.Declared { has_dots: true, extents: [:other(:of_axis(named, 1))] },
    },
  }

  expect check_against_model([:call(call)], largest: 3) and check_inlined([:call(call)], Map())
}

test "every pair of small arguments is warned about as it would be in the call's place" {
  set_time_limit(120s)
  values: List<model.Value> = [
    :array(1),
    :array(2),
    :array(3),
    :worked_out(:widen(2)),
    :worked_out(:subscript(2, [:new_axis])),
    :worked_out(:sum(3, 1, false)),
  ]
  arguments = [Passed { value: each(values) }, Passed { value: each(values) }]
  for result in [model.Value.array(0), :worked_out(:add(0, 1)), :worked_out(:widen(0))] {
    call = Call { arguments, result: Passed { value: result } }
    program = operands + [:call(call), :assign(:add(0, 2)), :call(call)]
    for given in [Map(), values_of(1, 1, 1), values_of(2, 2, 2)] {
      expect check_against_model(program, largest: 2, given: given) == check_inlined(program, given)
    }
  }
}

test "a reshape by a size parameter agrees with the model, whatever makes that -1" {
  set_time_limit(120s)
  argument = each(
    Length.compound(:number(1), :minus, :number(2)),
    :number(1),
    :less(:a, 2),
    :compound(:less(:a, 1), :minus, :named(:a)),
    :compound(:of_axis(0, 0), :minus, :number(3)),
  )
  lengths = each(lists_of<Length>([:named(:c), :less(:c, 2), :number(2), :named(:b)], max_size: 2))
  call = Call {
    arguments: [Passed { value: :array(0) }, Passed { value: :array(1) }],
    size: (:c, argument),
    result: Passed { value: :worked_out(:reshape(0, lengths)) },
  }

  program = [Statement.input([:number(2)]), :call(call)]
  for given in [Map(), values_of(1, 2, 3)] {
    expect check_against_model(program, largest: 3, given: given) == check_inlined(program, given)
  }
}
