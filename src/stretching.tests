import server/scenarios { CommandResult, run_command }
import ./checker { Analysis }
import ./findings { Warning }
import ./helpers { analyze, warnings_in }
import ./main { with_tool }

const inputs = "input column: [n, 1]; input v: [n]; input x: [n, k]; input square: [n, n]; y = "

fn warnings_for(expression: Str) -> List<Text> { warnings_in(inputs + expression) }

fn advice_for(expression: Str) -> List<Text> {
  analyze(inputs + expression).findings.warnings[0].details
}

test "a column with a row gets a warning" {
  for expression in [
    "column - v",
    "v - column",
    "column - column.T",
    "maximum(column, v)",
    "v[:, None] - v",
    "sum(x, 1, keepdims=True) / v",
    "ones([n, 1, 2, 2]) @ ones([n, 2, 2])",
  ] {
    expect warnings_for(expression) == ["{expression} stretches both sides"]
  }
}

test "ordinary broadcasting gets none, and nor does an outer product that's spelled out" {
  for expression in [
    "x + x[0]",
    "x * column + 1",
    "x - mean(x, 0)",
    "square - mean(square, 0)",
    "x / sum(x, 1, keepdims=True)",
    "x / sum(x, 1)[:, None]",
    "2 * exp(v[:, None]) - v[None, :]",
    "column - v[None]",
    "broadcast_to(column, [n, n]) - v",
    "x @ x.T + sum(x * x, 1)",
    "column + ones([1])",
  ] {
    expect warnings_for(expression) == []
  }
}

test "a None that lined up with another axis doesn't excuse a later accident" {
  declared = "input x: [n, d]; input w: [d, 1]; input offset: [n]; input truth: [1, n]"
  for guess in ["x @ w", "x @ w + offset[:, None]", "offset[:, None] + x @ w"] {
    expect warnings_in("{declared}; guess = {guess}; loss = mean((guess - truth)**2)")
      == ["guess - truth stretches both sides"]
    expect warnings_in("{declared}; loss = {guess} - truth")
      == ["{guess} - truth stretches both sides"]
  }
}

test "a None only excuses the axis that it made" {
  for expression in [
    "column[None] - column.T[None]",
    "column[..., None] - column.T[..., None]",
    "column[:, None] * ones([1, n, k])",
    "ones([n, 1, 2])[:, :, None] @ ones([1, n, 2, 2])",
  ] {
    expect warnings_for(expression) == ["{expression} stretches both sides"]
  }

  for expression in [
    "x[:, None] - x[None]",
    "x[:, 0, None] - column.T",
    "x[..., None, :] - ones([1, n, k])",
    "ones([n, 2, 2])[:, None] @ ones([1, n, 2, 2])",
    "(v[:, None] + v[:, None]) * column.T",
  ] {
    expect warnings_for(expression) == []
  }
}

test "a None in an earlier statement only counts if the other side has one too" {
  expect warnings_for("2 * v[:, None]; z = y - column.T") == ["y - column.T stretches both sides"]
  expect warnings_for("v[None]; z = column - y") == ["column - y stretches both sides"]
  expect warnings_for("v[:, None]; z = y * v[:, None] - column.T")
    == ["y * v[:, None] - column.T stretches both sides"]
  expect warnings_for("v[:, None]; row = exp(v[None]); z = y - row") == []
  expect warnings_for("v[:, None]; z = y - v[None]") == []
}

test "a vector that matches another axis by name gets a warning" {
  expect warnings_for("x + v") == ["x + v may line up the wrong axes"]
  expect advice_for("ones([2, n, 3, 4]) * v") == [
    "[n] lines up with the end of [2, n, 3, 4], but matches it from axis 1.",
    "To line it up there, index it with [..., None, None].",
  ]
}

test "a sum that's lined up with the wrong axis gets a warning, even if the array is square" {
  expect warnings_for("square / sum(square, 1)").size == 1
  expect advice_for("square / sqrt(1e-6 + sum(square**2, 1))") == [
    "[n] was reduced from [n, n], and acts as [1, n] here.",
    "To have it act as [n, 1], reduce with keepdims=True.",
  ]
}

test "a sum is followed on the right of another operand" {
  expect warnings_for("square / (ones([k]) + sum(square, 1))").size == 1
  expect warnings_for("square / (sum(square, 0) + sum(square, 1))").size == 1
}

test "a sum of a single row lines up either way" {
  expect warnings_in("input x: [rows, n]; assume rows == 1; y = x / sum(x, 1)") == []
}

// What a sum may be combined with before it's used.
table Companion | code: Str   | is_row_sum: Bool {
  number        | "2"         | false
  single        | "ones([1])" | false
  same_name     | "ones([n])" | false
  other_name    | "ones([k])" | false
  fixed         | "ones([3])" | false
  column_sum    | "sum(x, 0)" | false
  row_sum       | "sum(x, 1)" | true
}

type Companions = List<Companion> where 1 <= it.size <= 4

test "a square is warned about exactly when what divides it holds its row sums" (
  parts: Companions,
) {
  set_time_limit(120s)
  divisor = parts.map(part => part.code).join(" + ")
  program = "size k; input x: [n, n]; y = x / ({divisor})"
  expect warnings_in(program).size == if parts.any(part => part.is_row_sum) { 1 } else { 0 }
}

test "a sum gets the same warnings whether a 1 is written or assumed" {
  shape = each("[#, n]", "[n, #]", "[#, #]", "[#, n, n]", "[n, #, n]", "[#, #, n]")
  use = "y = x / sum(x, {each(0, 1, -1)})"
  expect warnings_in("size k; assume k == 1; input x: {shape.replace("#", "k")}; {use}")
    == warnings_in("input x: {shape.replace("#", "1")}; {use}")
}

test "a vector that matches another axis by name is warned about after the two are made equal" {
  expect warnings_for("x @ x; z = x + v") == ["x + v may line up the wrong axes"]
  expect warnings_for("x + v; z = x - v")
    == ["x + v may line up the wrong axes", "x - v may line up the wrong axes"]
}

// `u` is known to be 1.
table Length | code: Str {
  m          | "m"
  n          | "n"
  three      | "3"
  one        | "1"
  unit       | "u"
}

type Lengths = List<Length> where 1 <= it.size <= 4

fn Length.is_one(self) -> Bool { self is :one | :unit }

fn listed(lengths: [Length]) -> Text { lengths.map(each => each.code).join(", ") }

// Returns the details of the warnings for the wrong axes.
fn misalignments(warnings: [Warning]) -> List<List<Text>> {
  warnings
    .filter(warning => warning.summary == "may line up the wrong axes")
    .map(warning => copy warning.details)
}

// Returns the last axis before the end from which `short` matches `long`, unless it matches the
// end.
fn earlier_match(short: [Length], long: [Length]) -> Int? {
  end = long.size - short.size
  axes = List.filled_by(short.size, axis => axis)
  if axes.all(at => short[at] == long[end + at] or short[at].is_one() or long[end + at].is_one()) {
    return none
  }

  List
    .filled_by(end, start => Int(start))
    .last_where(start => axes.all(at => short[at] == long[start + at] or short[at].is_one()))
}

test "the wrong axes are warned about as they're written, whatever makes the sizes equal" (
  long: Lengths,
  short: Lengths,
) {
  set_time_limit(120s)
  if short.size > long.size { return }
  (x, b) = (listed(long), listed(short))
  declared = "size m, n, u; assume u == 1; input x: [{x}]; input b: [{b}]"
  equating = each(
    "assume m == n; assume n == 3",
    "assume m >= n; assume m <= 3; assume n >= 3",
    "s = ones([m, n]) @ ones([3, m]) @ ones([n])",
  )
  analysis = analyze("{declared}; {equating}; y = {each("x + b", "b + x")}")
  advice = misalignments(analysis.findings.warnings).map(details => copy details[0])
  expected = earlier_match(short, long)
    .map(start => "[{b}] lines up with the end of [{x}], but matches it from axis {start}.")
  expect advice.size <= 1 and advice.first() == expected
}

test "equal sizes aren't warned about if they're written to line up" {
  expression = each("square + v", "x + ones([k])", "x + v[None, :]", "x + v[:, None]")
  expect warnings_for("x @ x; z = {expression}") == []
}

test "a given size that makes two lengths look alike adds no warning" {
  program = "input x: [m, n]; input b: [k]; assume n == k; y = x + b"
  expect warnings_in(program, [("m", 3), ("k", 3)]) == []
}

test "given sizes keep the warning for sizes that are assumed to be equal" {
  program = "input x: [m, n]; input b: [m]; assume m == n; y = x + b"
  expect analyze(program, [(each("m", "n"), 3)]).findings.warnings
    == analyze(program).findings.warnings
}

test "the warning for the wrong axes doesn't replace another, or repeat it" {
  expect warnings_for("x @ x; z = x[..., None] + x")
    == ["may line up the wrong axes", "stretches both sides"].map(each => "x[..., None] + x {each}")
  expect advice_for("x @ x; z = x / sum(x, 1)")[0].contains("was reduced from")
  expect warnings_for("x @ x; z = x / sum(x, 1)").size == 1
}

// What's said of the sizes before an operation. Some of these leave it unable to work.
table Setting | assumed: Str    | m: Int? | n: Int? {
  unrelated   | ""              | none    | none
  equal       | "assume m == n" | none    | none
  unequal     | "assume m > n"  | none    | none
  given_equal | ""              | 3       | 3
  given_apart | ""              | 2       | 5
  given_one   | ""              | 1       | none
}

fn Setting.analyze(self, program: Str) -> Analysis {
  var given = List<(Str, Int)>()
  if @m is some(size) { given.push(("m", size)) }
  if @n is some(size) { given.push(("n", size)) }
  analyze("size m, n, u; assume u == 1; {@assumed}; {program}", given)
}

// Returns what an operation says of the wrong axes, and what the addition that's like it says.
fn Setting.compare(self, operation: Str, addition: Str) -> (List<List<Text>>, List<List<Text>>) {
  own = @analyze(operation).findings.warnings
  adding = misalignments(@analyze(addition).findings.warnings)

  // Given sizes can swap the addition's warning for another, while the operation gets none from
  // them. By rule 8 it then keeps those that it has without them.
  if adding.is_empty()
      and @m is not none
      and own == Setting.unrelated.analyze(operation).findings.warnings {
    return Setting.unrelated.compare(operation, addition)
  }

  (misalignments(own), adding)
}

test "`@` is warned about for the wrong axes just as adding its batches is" (
  first: Lengths,
  middle: Lengths,
  last: Lengths,
  setting: Setting,
) {
  set_time_limit(120s)

  // Shapes that are drawn apart seldom match anywhere, so one may be a part of the other.
  long = listed(first[1..] + middle + last.first_items(2))
  short = listed(each(middle, first))
  (a, b) = each((long, short), (short, long))

  // The inner axes match, add a condition, or cannot work.
  inner = each("n", "m", "n + 1")
  (own, adding) = setting.compare(
    "input a: [{a}, 2, n]; input b: [{b}, {inner}, 4]; y = a @ b",
    "input a: [{a}]; input b: [{b}]; y = a + b",
  )
  expect own == adding.map(details => details.map(line => line.replace("None].", "None, :, :].")))
}

test "`broadcast_to` is warned about for the wrong axes just as adding zeros to its array is" (
  source: Lengths,
  other: Lengths,
) {
  set_time_limit(120s)
  setting = each(Setting.all)
  (array, lost) = each(("x", 0), ("sum(x, 0)", 1), ("1 + sum(x, -1)", 1), ("x[..., 0]", 1))
  target = each(source, other)
  declared = "input x: [{listed(source)}]; a = {array}"
  (own, adding) = setting.compare(
    "{declared}; y = broadcast_to(a, [{listed(target)}])",
    "{declared}; y = a + zeros([{listed(target)}])",
  )

  // With fewer axes than the array, it's the zeros that would be lined up.
  expect own == if target.size < source.size - lost { [] } else { adding }
}

test "an `@` that lines up the wrong axes keeps its warning for stretching both sides" {
  product = "ones([n, k, 1, 2, 2]) @ ones([n, k, 2, 2])"
  expect warnings_for(product)
    == ["{product} may line up the wrong axes", "{product} stretches both sides"]
}

test "assuming that two sizes are equal keeps the warning for the wrong axes" with scenarios {
  with_tool(() => {
    input = "input x: [m, n]\ninput b: [m]\nassume m == n\ny = x + b\nz = x + b[None, :]"
    stdout = """
      Shapes
        1  x                   [m, n]
        2  b                   [m]
        4  y = x + b           [m, n]
        5    b[None, :]        [1, m]
        5  z = x + b[None, :]  [m, n]

      Conditions
        3  m == n  m == n: the program assumes it

      Warning on line 4: x + b may line up the wrong axes
        [m] lines up with the end of [m, n], but matches it from axis 0.
        To line it up there, index it with [..., None].

      The shapes fit for all sizes of 1 or more that meet the condition, with 1 warning.
        For example, m = 1, n = 1.

      """
    expect run_command("", input: input) == CommandResult { stdout }
  })
}

test "a batched `@` is warned about for the wrong axes, though the given sizes are equal"
    with scenarios {
  with_tool(() => {
    input = """
      input q: [batch, heads, t, d]
      input w: [batch, d, e]
      y = q @ w
      z = q @ w[..., None, :, :]
      """
    stdout = """
      Shapes
        1  q                           [8, 8, t, d]
        2  w                           [8, d, e]
        3  y = q @ w                   [8, 8, t, e]
        4    w[..., None, :, :]        [8, 1, d, e]
        4  z = q @ w[..., None, :, :]  [8, 8, t, e]

      Conditions
        1  batch == 8  batch: --size gives it
        1  heads == 8  heads: --size gives it

      Warning on line 3: q @ w may line up the wrong axes
        [batch] lines up with the end of [batch, heads], but matches it from axis 0.
        To line it up there, index it with [..., None, :, :].

      The shapes fit for all sizes of 1 or more that meet the 2 conditions, with 1 warning.
        For example, batch = 8, heads = 8.

      """
    expect run_command("--strict --size batch=8 --size heads=8", input: input)
      == CommandResult { exit_code: 1, stdout }
  })
}

test "an `@` can get both warnings, and its advice keeps the matrices' axes" with scenarios {
  with_tool(() => {
    input = """
      input a: [n, k, 1, 2, 3]
      input b: [n, k, 3, 4]
      y = a @ b
      """
    stdout = """
      Shapes
        1  a          [n, k, 1, 2, 3]
        2  b          [n, k, 3, 4]
        3  y = a @ b  [n, k, k, 2, 4]

      Conditions
        3  k == n  a @ b: the lined-up axes, k and n, must match

      Warning on line 3: a @ b may line up the wrong axes
        [n, k] lines up with the end of [n, k, 1], but matches it from axis 0.
        To line it up there, index it with [..., None, :, :].

      Warning on line 3: a @ b stretches both sides
        [n, k, 1] and [n, k] are both repeated to fill a larger array.
        If that's meant, give both sides as many axes by using None, as in a[:, None] * b[None, :].

      The shapes fit for all sizes of 1 or more that meet the condition, with 2 warnings.
        For example, k = 1, n = 1.

      """
    expect run_command("", input: input) == CommandResult { stdout }
  })
}

test "`broadcast_to` is warned about for a sum that it lines up with the wrong axis"
    with scenarios {
  with_tool(() => {
    input = """
      input x: [n, n]
      y = x / broadcast_to(sum(x, 1), x.shape)
      z = x / broadcast_to(sum(x, 0), x.shape)
      """
    stdout = """
      Shapes
        1  x                                         [n, n]
        2    sum(x, 1)                               [n]
        2    broadcast_to(sum(x, 1), x.shape)        [n, n]
        2  y = x / broadcast_to(sum(x, 1), x.shape)  [n, n]
        3    sum(x, 0)                               [n]
        3    broadcast_to(sum(x, 0), x.shape)        [n, n]
        3  z = x / broadcast_to(sum(x, 0), x.shape)  [n, n]

      Warning on line 2: broadcast_to(sum(x, 1), x.shape) may line up the wrong axes
        [n] was reduced from [n, n], and acts as [1, n] here.
        To have it act as [n, 1], reduce with keepdims=True.

      The shapes fit for all sizes of 1 or more, with 1 warning.

      """
    expect run_command("--strict", input: input) == CommandResult { exit_code: 1, stdout }
  })
}
