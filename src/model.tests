// A plain model of the language: generated programs, run on actual numbers by NumPy's rules. It
// calls nothing of the checker's.
import scan

pub type Letter = a | b | c
pub type Small = Int where 1 <= it <= 4
pub type Axis = Int where -2 <= it <= 2
pub type Pick = Int where 0 <= it <= 3  // which of the latest arrays

pub type Exponent = Int where 0 <= it <= 3

pub type Length =
  | number(Small)
  | named(Letter)
  | negative(Letter)
  | more(Letter, Small)
  | less(Letter, Small)
  | multiple(Letter, Small)
  | product(Letter, Letter)
  | half(Letter)
  | power(Letter, Exponent)
  | of_axis(Pick, Axis)
  | compound(Part, Operator, Part)

pub type Part = Length where it.depth() <= 2

pub table Operator | symbol: Str {
  plus             | "+"
  minus            | "-"
  times            | "*"
  divide           | "/"
  floor_divide     | "//"
  remainder        | "%"
}

pub type Lengths = List<Length> where it.size <= 3
pub type Offset = forward(Length) | backward(Length)

pub type Axes = List<Axis> where it.size <= 3

pub type Subscript =
  | position(Offset)
  | range(start: Offset?, stop: Offset?, step: Offset?)
  | whole
  | new_axis
  | ellipsis

pub type Subscripts = List<Subscript> where it.size <= 4

pub type Operation =
  | ones(Lengths)
  | add(Pick, Pick)
  | multiply(Pick, Pick)
  | transpose(Pick)
  | reshape(Pick, Lengths)
  | infer(Pick, Lengths)
  | concat(Pick, Pick, Axis)
  | stack(Pick, Pick, Axis)
  | slice(Pick, start: Offset?, stop: Offset?, step: Offset?)
  | index(Pick, Offset)
  | widen(Pick)
  | squeeze(Pick, Axis)
  | sum(Pick, Axis, keeps: Bool)
  | broadcast(Pick, Lengths)
  | permute(Pick, Axes)
  | swap(Pick, Axis, Axis)
  | subscript(Pick, Subscripts)
  | squeeze_axes(Pick, Axes)
  | squeeze_all(Pick)
  | sum_axes(Pick, Axes?, keeps: Bool)
  | infer_last(Pick, Lengths)
  | flatten(Pick)
  | softmax(Pick, Axis)

pub table Comparison | symbol: Str {
  equal              | "=="
  at_least           | ">="
  at_most            | "<="
  greater            | ">"
  less               | "<"
}

pub type Statement =
  | assign(Operation)
  | input(Lengths)
  | declared(Lengths, Operation)
  | assume(Length, Comparison, Length)
  | assume_multiple(Length, Length)
  | call(Call)

// An argument or a result.
pub type Value = array(Pick) | worked_out(Operation)

// An axis of a parameter or a result. A whole name has a case of its own, to be drawn more often.
pub type Extent = whole(Letter) | other(Length)
pub type Extents = List<Extent> where it.size <= 3
pub data Declared { has_dots: Bool, extents: Extents }

pub data Passed { value: Value, declared: Declared? = none }
pub type Body = List<Statement> where it.size <= 3

// A function, and its only call. Its arrays are named from x0 again, and hide the program's.
pub data Call {
  arguments: [Passed; 2],
  size: (Letter, Length)? = none,  // a last parameter that's a size, and its argument
  body: Body = [],
  reassigned: (Pick, Value)? = none,  // after the body, one of its arrays or parameters is assigned
  spare: Pick? = none,                // a first result, which the caller doesn't use
  result: Passed = Passed { value: :array(0) },
}

fn Statement.makes_array(self) -> Bool { self is not :assume(_, _, _) | :assume_multiple(_, _) }

fn Declared.lengths(self) -> List<Length> {
  @extents.map(extent => match extent {
    :whole(letter) => Length.named(letter)
    :other(length) => length
  })
}

fn Length.depth(self) -> Int {
  if self is :compound(left, _, right) { 1 + max(left.depth(), right.depth()) } else { 1 }
}

fn picked(pick: Pick, count: Int) -> Int { count - 1 - pick % count }

// There are `count` arrays so far, named x0, x1 and so on.
fn Length.code(self, count: Int) -> Text {
  match self {
    :number(n) => "{n}"
    :named(letter) => letter.name
    :negative(letter) => "-{letter.name}"
    :more(letter, n) => "{letter.name} + {n}"
    :less(letter, n) => "{letter.name} - {n}"
    :multiple(letter, n) => "{n}*{letter.name}"
    :product(first, second) => "{first.name}*{second.name}"
    :half(letter) => "{letter.name} // 2"
    :power(letter, n) => "{letter.name}**{n}"
    :of_axis(p, axis) => "x{picked(p, count)}.shape[{axis}]"
    :compound(left, operator, right) =>
      "({left.code(count)}) {operator.symbol} ({right.code(count)})"
  }
}

fn Offset.code(self, count: Int) -> Text {
  match self {
    :forward(length) => length.code(count)
    :backward(length) => "-({length.code(count)})"
  }
}

fn Subscript.code(self, count: Int) -> Text {
  match self {
    :position(offset) => offset.code(count)
    :range(start, stop, step) =>
      "{start?.code(count) else ""}:{stop?.code(count) else ""}:{step?.code(count) else ""}"
    :whole => ":"
    :new_axis => "None"
    :ellipsis => "..."
  }
}

// Brackets can't be empty, or hold a second `...`, so a `:` is written in those places.
fn well_formed(subscripts: [Subscript]) -> List<Subscript> {
  var written = List<Subscript>()
  for each in subscripts {
    written.push(if each is :ellipsis and written.has(:ellipsis) { :whole } else { each })
  }

  if written.is_empty() { [:whole] } else { written }
}

// Returns what's in the brackets, if the operation has any.
fn Operation.subscripts(self) -> List<Subscript> {
  match self {
    :slice(_, start, stop, step) => [:range(start, stop, step)]
    :index(_, offset) => [:ellipsis, :position(offset)]
    :widen(_) => [:ellipsis, :new_axis]
    :subscript(_, subscripts) => well_formed(subscripts)
    else => []
  }
}

fn listed(lengths: [Length], count: Int) -> Text {
  lengths.map(length => length.code(count)).join(", ")
}

// Writes an operation on the arrays x0, x1 and so on, of which there are `count`.
fn Operation.code(self, count: Int) -> Text {
  x = List.filled_by(4, pick => "x{picked(pick, count)}")
  match self {
    :ones(lengths) => "ones([{listed(lengths, count)}])"
    :add(p, q) => "{x[p]} + {x[q]}"
    :multiply(p, q) => "{x[p]} @ {x[q]}"
    :transpose(p) => "{x[p]}.T"
    :reshape(p, lengths) => "reshape({x[p]}, [{listed(lengths, count)}])"
    :infer(p, lengths) => "reshape({x[p]}, [-1, {listed(lengths, count)}])"
    :concat(p, q, axis) => "concat([{x[p]}, {x[q]}], {axis})"
    :stack(p, q, axis) => "stack([{x[p]}, {x[q]}], {axis})"
    :slice(p, _, _, _) | :index(p, _) | :widen(p) | :subscript(p, _) =>
      "{x[p]}[{@subscripts().map(each => each.code(count)).join(", ")}]"
    :squeeze(p, axis) => "squeeze({x[p]}, {axis})"
    :sum(p, axis, keeps) => "sum({x[p]}, {axis}, {if keeps { "True" } else { "False" }})"
    :broadcast(p, lengths) => "broadcast_to({x[p]}, [{listed(lengths, count)}])"
    :permute(p, axes) => "transpose({x[p]}, {axes})"
    :swap(p, first, second) => "swapaxes({x[p]}, {first}, {second})"
    :squeeze_axes(p, axes) => "squeeze({x[p]}, {axes})"
    :squeeze_all(p) => "squeeze({x[p]})"
    :sum_axes(p, axes, keeps) => {
      argument = if axes is some(numbers) { ", axis={numbers}" } else { "" }
      "mean({x[p]}{argument}{if keeps { ", keepdims=True" } else { "" }})"
    }
    :infer_last(p, lengths) =>
      "reshape({x[p]}, [{lengths.map(length => "{length.code(count)}, ").join("")}-1])"
    :flatten(p) => "flatten({x[p]})"
    :softmax(p, axis) => "softmax({x[p]}, {axis})"
  }
}

fn Value.code(self, count: Int) -> Text {
  match self {
    :array(pick) => "x{picked(pick, count)}"
    :worked_out(operation) => operation.code(count)
  }
}

fn Declared.code(self, count: Int) -> Text {
  "[{if @has_dots { "..., " } else { "" }}{listed(@lengths(), count)}]"
}

fn Call.reassignment_code(self, count: Int) -> Text {
  (pick, value) = @reassigned else return ""
  "x{picked(pick, count)} = {value.code(count)}\n"
}

// Adds the function's definition, after those of the functions that it calls, and returns the call.
fn Call.code(self, count: Int, edit definitions: List<Text>) -> Text {
  var parameters = List<Text>(), arguments = List<Text>()
  for at, argument in @arguments {
    parameters.push(
      "x{at}{argument.declared.map(each => ": {each.code(@arguments.size)}") else ""}"
    )
    arguments.push(argument.value.code(count))
  }

  if @size is some((letter, length)) {
    parameters.push("{letter.name}: size")
    arguments.push("{letter.name}={length.code(count)}")
  }

  var body = "", inner: Int = @arguments.size
  for statement in @body {
    body.add(statement.in_body().code(inner, edit definitions))
    if statement.makes_array() { inner += 1 }
  }

  body.add(@reassignment_code(inner))
  (taken, shape, value) = if @spare is some(pick) {
    ("spare, ", "[...], ", "x{picked(pick, inner)}, ")
  } else {
    ("", "", "")
  }

  arrow = @result.declared.map(each => " -> {shape}{each.code(inner)}") else ""
  name = "f{definitions.size}"
  definitions.push(
    "def {name}({parameters.join(", ")}){arrow}:\n{body}return {value}{@result.value.code(inner)}\n"
  )
  "{taken}x{count} = {name}({arguments.join(", ")})\n"
}

// A function can't have an input, so it makes an array of that shape.
fn Statement.in_body(self) -> Statement {
  if self is :input(lengths) { :assign(:ones(lengths)) } else { self }
}

fn Statement.code(self, count: Int, edit definitions: List<Text>) -> Text {
  match self {
    :assign(operation) => "x{count} = {operation.code(count)}\n"
    :input(lengths) => "input x{count}: [{listed(lengths, count)}]\n"
    :declared(lengths, operation) =>
      "x{count}: [{listed(lengths, count)}] = {operation.code(count)}\n"
    :assume(left, comparison, right) =>
      "assume {left.code(count)} {comparison.symbol} {right.code(count)}\n"
    :assume_multiple(left, right) => "assume ({left.code(count)}) % ({right.code(count)}) == 0\n"
    :call(call) => call.code(count, edit definitions)
  }
}

// Every program has these lines first, after any definitions.
const opening = "size c\ninput x0: [a, b]\n"

pub fn source_of(program: [Statement]) -> Text {
  var source: Text = opening, count = 1, definitions = List<Text>()
  for statement in program {
    source.add(statement.code(count, edit definitions))
    if statement.makes_array() { count += 1 }
  }

  definitions.join("") + source
}

// The values of a, b and c, and of any other names that a report defines.
pub type Values = Map<Text, Int>

const word_bytes = ascii_set("abc$0123456789")

fn read_factor(edit input: scan.Scanner, values: Values) -> Int? {
  if input.eat_token("-") { return -(try read_factor(edit input, values)) }
  if input.eat_token("(") {
    inner = try read_sum(edit input, values)
    return if input.eat_token(")") { inner } else { panic("brackets are closed") }
  }

  word = input.eat_word(word_bytes)
  word.to_int() else values.get(word)
}

fn read_product(edit input: scan.Scanner, values: Values) -> Int? {
  var value = try read_factor(edit input, values)
  loop {
    operator = ["*", "//", "/", "%"].first_where(each => input.eat_token(each)) else return value
    other = try read_factor(edit input, values)
    if operator != "*" and other < 1 { return none }
    if operator == "/" and value % other != 0 { return none }
    value = match operator {
      "*" => value * other
      "%" => value.floor_mod(other)
      else => value.floor_div(other)
    }
  }
}

fn read_sum(edit input: scan.Scanner, values: Values) -> Int? {
  var value = try read_product(edit input, values)
  loop {
    sign = if input.eat_token("+") { 1 } else if input.eat_token("-") { -1 } else { return value }
    value += sign * try read_product(edit input, values)
  }
}

// Works out a size as it's written. Returns none if a division in it has no answer.
pub fn value_of(text: Str, values: Values) -> Int? {
  var input = scan.new(text)
  value = try read_sum(edit input, values)
  if input.peek() is none { value } else { panic("a size is all that's written") }
}

// Returns none if a division in the condition has no answer.
pub fn truth_of(condition: Str, values: Values) -> Bool? {
  for sign in [" == ", " >= ", " <= "] {
    (before, some(after)) = condition.cut_text(sign) else continue
    (left, right) = (try value_of(before, values), try value_of(after, values))
    return match sign {
      " == " => left == right
      " >= " => left >= right
      else => left <= right
    }
  }

  panic("a condition compares two sizes")
}

// The inputs' sizes, and the shapes of the arrays so far.
data State {
  values: Values,
  arrays: List<List<Int>>,
  inputs: Values,             // the same as `values`, but for the names that a call hides
  numeric: Letter? = none,    // a size parameter whose argument is from numbers alone
  widened: Set<Int> = Set(),  // the arrays that may have an axis which only a `None` made
}

fn State.array(self, pick: Pick) -> List<Int> { @arrays[picked(pick, @arrays.size)] }

fn Operator.apply(self, left: Int, right: Int) -> Int? {
  match self {
    :plus => left + right
    :minus => left - right
    :times => left * right
    :divide if right >= 1 and left % right == 0 => left / right
    :floor_divide if right >= 1 => left.floor_div(right)
    :remainder if right >= 1 => left.floor_mod(right)
    else => none
  }
}

// Returns none if working out the size fails.
fn Length.value(self, state: State) -> Int? {
  values = state.values
  match self {
    :number(n) => n
    :named(letter) => values[letter.name]
    :negative(letter) => -values[letter.name]
    :more(letter, n) => values[letter.name] + n
    :less(letter, n) => values[letter.name] - n
    :multiple(letter, n) => n * values[letter.name]
    :product(first, second) => values[first.name] * values[second.name]
    :half(letter) => values[letter.name].floor_div(2)
    :power(letter, n) => values[letter.name].pow(n)
    :of_axis(p, number) => state.array(p)[try axis_of(number, state.array(p).size)]
    :compound(left, operator, right) =>
      operator.apply(try left.value(state), try right.value(state))
  }
}

fn Length.is_numeric(self, state: State) -> Bool {
  match self {
    :number(_) => true
    :named(letter) | :negative(letter) | :half(letter) | :power(letter, _) =>
      state.numeric == letter
    :more(letter, _) | :less(letter, _) | :multiple(letter, _) => state.numeric == letter
    :product(first, second) => state.numeric == first and state.numeric == second
    :of_axis(_, _) => false
    :compound(left, _, right) => left.is_numeric(state) and right.is_numeric(state)
  }
}

fn Offset.value(self, state: State) -> Int? {
  match self {
    :forward(length) => length.value(state)
    :backward(length) => -(try length.value(state))
  }
}

fn shape_of(lengths: [Length], state: State) -> List<Int>? {
  var shape = List<Int>()
  for length in lengths { shape.push(try length.value(state)) }
  if shape.all(length => length >= 1) { shape } else { none }
}

fn count_of(shape: [Int]) -> Int {
  var count = 1
  for length in shape { count *= length }
  count
}

fn axis_of(number: Int, rank: Int) -> Int? {
  if -rank <= number < rank { number.floor_mod(rank) } else { none }
}

fn broadcast(left: [Int], right: [Int]) -> List<Int>? {
  var shape = List<Int>()
  for back in 1..=max(left.size, right.size) {
    (p, q) = (left.get(left.size - back) else 1, right.get(right.size - back) else 1)
    if p != q and p != 1 and q != 1 { return none }
    shape.insert(0, max(p, q))
  }

  shape
}

fn multiply(left: [Int], right: [Int]) -> List<Int>? {
  if left.is_empty() or right.is_empty() { return none }
  p: List<Int> = if left.size == 1 { [1, left[0]] } else { left }
  q: List<Int> = if right.size == 1 { [right[0], 1] } else { right }
  if p[p.size - 1] != q[q.size - 2] { return none }
  var shape = try broadcast(p[..p.size - 2], q[..q.size - 2])
  if left.size > 1 { shape.push(p[p.size - 2]) }
  if right.size > 1 { shape.push(q[q.size - 1]) }
  shape
}

fn position_of(offset: Offset, length: Int, state: State) -> Int? {
  number = try offset.value(state)
  if number < 0 { number + length } else { number }
}

// Counts a slice's elements one by one. It can't be empty, or have a bound outside the axis.
fn slice_length(length: Int, start: Offset?, stop: Offset?, step: Offset?, state: State) -> Int? {
  stride = if step is some(offset) { try offset.value(state) } else { 1 }
  if stride == 0 { return none }
  var at = if stride > 0 { 0 } else { length - 1 }, end = if stride > 0 { length } else { -1 }
  if start is some(offset) { at = try position_of(offset, length, state) }
  if stop is some(offset) { end = try position_of(offset, length, state) }
  if not 0 <= at < length or not -1 <= end <= length { return none }

  var count = 0
  while (end - at) * stride > 0 {
    count += 1
    at += stride
  }

  if count == 0 { none } else { count }
}

fn subscripted(shape: [Int], subscripts: [Subscript], state: State) -> List<Int>? {
  spare = shape.size - subscripts.count(each => each is not :new_axis | :ellipsis)
  if spare < 0 { return none }
  var left = copy shape, done = List<Int>()
  for subscript in subscripts {
    match subscript {
      :position(offset) => _ = try axis_of(try offset.value(state), left.remove(0))
      :range(start, stop, step) =>
        done.push(try slice_length(left.remove(0), start, stop, step, state))
      :whole => done.push(left.remove(0))
      :new_axis => done.push(1)
      :ellipsis => for _ in 0..spare { done.push(left.remove(0)) }
    }
  }

  done + left
}

fn axes_of(numbers: [Axis], rank: Int) -> List<Int>? {
  var axes = List<Int>()
  for number in numbers { axes.push(try axis_of(number, rank)) }
  if Set.of(axes).size == axes.size { axes } else { none }
}

fn summed(shape: [Int], axes: [Int], keeps: Bool) -> List<Int> {
  var left = List<Int>()
  for axis, length in shape {
    if not axes.has(axis) { left.push(length) } else if keeps { left.push(1) }
  }

  left
}

fn squeezed(shape: [Int], numbers: [Axis]) -> List<Int>? {
  axes = try axes_of(numbers, shape.size)
  if axes.all(axis => shape[axis] == 1) { summed(shape, axes, keeps: false) } else { none }
}

const minus_one: Length = :compound(:number(1), :minus, :number(2))

// One length that comes to -1 from numbers alone means the rest.
fn reshaped(shape: [Int], lengths: [Length], state: State) -> List<Int>? {
  gap = lengths.find_where(length => length.is_numeric(state) and length.value(state) == -1)
  at = gap else {
    given = try shape_of(lengths, state)
    return if count_of(given) == count_of(shape) { given } else { none }
  }

  others = try shape_of(lengths[..at] + lengths[at + 1..], state)
  if count_of(shape) % count_of(others) != 0 { return none }
  others[..at] + [count_of(shape) / count_of(others)] + others[at..]
}

// Returns the result's shape, or none if the operation fails.
fn Operation.run(self, state: State) -> List<Int>? {
  x = List.filled_by(4, pick => state.array(pick))
  match self {
    :ones(lengths) => shape_of(lengths, state)
    :add(p, q) => broadcast(x[p], x[q])
    :multiply(p, q) => multiply(x[p], x[q])
    :transpose(p) => x[p].reversed()
    :reshape(p, lengths) => reshaped(x[p], lengths, state)
    :infer(p, lengths) => reshaped(x[p], [minus_one] + lengths, state)
    :infer_last(p, lengths) => reshaped(x[p], lengths + [minus_one], state)
    :concat(p, q, number) => {
      axis = try axis_of(number, x[p].size)
      var shape = copy x[p]
      shape[axis] = try x[q].get(axis)
      if shape != x[q] { return none }
      shape[axis] += x[p][axis]
      shape
    }
    :stack(p, q, number) => {
      axis = try axis_of(number, x[p].size + 1)
      if x[p] == x[q] { x[p][..axis] + [2] + x[p][axis..] } else { none }
    }
    :slice(p, _, _, _) | :index(p, _) | :widen(p) | :subscript(p, _) =>
      subscripted(x[p], @subscripts(), state)
    :squeeze(p, number) => squeezed(x[p], [number])
    :squeeze_axes(p, numbers) => squeezed(x[p], numbers)
    :squeeze_all(p) => x[p].filter(length => length != 1)
    :sum(p, number, keeps) => summed(x[p], [try axis_of(number, x[p].size)], keeps)
    :sum_axes(p, some(numbers), keeps) => summed(x[p], try axes_of(numbers, x[p].size), keeps)
    :sum_axes(p, none, keeps) => if keeps { x[p].map(_ => 1) } else { [] }
    :permute(p, numbers) => {
      axes = try axes_of(numbers, x[p].size)
      if axes.size == x[p].size { axes.map(axis => x[p][axis]) } else { none }
    }
    :swap(p, first, second) => {
      (i, j) = (try axis_of(first, x[p].size), try axis_of(second, x[p].size))
      List.filled_by(x[p].size, k => x[p][if k == i { j } else if k == j { i } else { k }])
    }
    :flatten(p) => [count_of(x[p])]
    :softmax(p, number) => if axis_of(number, x[p].size) is none { none } else { x[p] }
    :broadcast(p, lengths) => {
      shape = try shape_of(lengths, state)
      if broadcast(x[p], shape) == shape { shape } else { none }
    }
  }
}

fn differ_somewhere(left: [Int], right: [Int]) -> Bool {
  for back in 1..=min(left.size, right.size) {
    if left[left.size - back] != right[right.size - back] { return true }
  }

  false
}

fn batch_of(shape: [Int]) -> [Int] { shape[..max(shape.size - 2, 0)] }

// Returns whether an operation that runs stretches an axis to match one that it's lined up with.
fn Operation.stretches(self, state: State) -> Bool {
  x = List.filled_by(4, pick => state.array(pick))
  match self {
    :add(p, q) => differ_somewhere(x[p], x[q])
    :multiply(p, q) => differ_somewhere(batch_of(x[p]), batch_of(x[q]))
    :broadcast(p, _) => differ_somewhere(x[p], @run(state) else panic("it runs"))
    else => false
  }
}

fn State.is_widened(self, pick: Pick) -> Bool { @widened.has(picked(pick, @arrays.size)) }

// An operand without a `None` that has all of the result's axes leaves none of them new.
fn Operation.widens(self, state: State) -> Bool {
  :add(p, q) = self else return @subscripts().has(:new_axis)
  rank = max(state.array(p).size, state.array(q).size)
  [p, q].all(pick => state.is_widened(pick) or state.array(pick).size < rank)
}

// Returns whether an operation that runs makes a larger array than either side, though the two
// sides weren't both given their axes with `None`.
fn Operation.spreads_by_accident(self, state: State) -> Bool {
  (:add(p, q) | :multiply(p, q)) = self else return false
  (first, second) = (state.array(p), state.array(q))
  if first.size == second.size and state.is_widened(p) and state.is_widened(q) { return false }
  (left, right) = if self is :add(_, _) {
    (first[..], second[..])
  } else {
    (batch_of(first), batch_of(second))
  }

  count_of(broadcast(left, right) else panic("it runs")) > max(count_of(left), count_of(right))
}

// Returns whether an offset is 0, or counts in the other direction than it's written in.
fn Operation.has_doubtful_sign(self, state: State) -> Bool {
  var offsets = List<Offset?>()
  for subscript in @subscripts() {
    if subscript is :position(offset) { offsets.push(offset) }
    if subscript is :range(start, stop, step) { offsets.extend([start, stop, step]) }
  }

  offsets.any(
    offset => offset is some(:forward(length) | :backward(length))
      and length.value(state) is some(number)
      and number <= 0
  )
}

fn Comparison.holds(self, left: Int, right: Int) -> Bool {
  match self {
    :equal => left == right
    :at_least => left >= right
    :at_most => left <= right
    :greater => left > right
    :less => left < right
  }
}

// A statement that ran. An assumption has no shape.
pub data Step {
  shape: List<Int>? = none,
  stretches: Bool = false,
  has_doubtful_sign: Bool = false,
  finds_ones: Bool = false,  // a `squeeze` without an axis removes some
  widens: Bool = false,
  spreads_by_accident: Bool = false,
}

fn Operation.step(self, state: State) -> Step? {
  Step {
    shape: try @run(state),
    stretches: @stretches(state),
    has_doubtful_sign: @has_doubtful_sign(state),
    finds_ones: self is :squeeze_all(p) and state.array(p).has(1),
    widens: @widens(state),
    spreads_by_accident: @spreads_by_accident(state),
  }
}

fn Statement.run(self, state: State) -> Step? {
  match self {
    :assign(operation) => operation.step(state)
    :input(lengths) => Step { shape: try shape_of(lengths, state) }
    :declared(lengths, operation) => {
      step = try operation.step(state)
      if step.shape == shape_of(lengths, state) { step } else { none }
    }
    :assume(left, comparison, right) => if comparison.holds(
      try left.value(state),
      try right.value(state),
    ) {
      Step {}
    } else {
      none
    }
    :assume_multiple(left, right) => {
      left_over = try Operator.remainder.apply(try left.value(state), try right.value(state))
      if left_over == 0 { Step {} } else { none }
    }
    :call(call) => call.run(state)
  }
}

fn State.add(edit self, step: Step) {
  if step.widens { @widened.add(@arrays.size) }
  if step.shape is some(shape) { @arrays.push(shape) }
}

fn State.reassign(edit self, pick: Pick, step: Step) {
  at = picked(pick, @arrays.size)
  if step.widens { @widened.add(at) } else { _ = @widened.swap_remove(at) }
  @arrays[at] = step.shape else panic("it's an array")
}

fn Value.step(self, state: State) -> Step? {
  match self {
    :array(pick) => Step { shape: state.array(pick), widens: state.is_widened(pick) }
    :worked_out(operation) => operation.step(state)
  }
}

// Returns the axes that are listed, or none if there are too few or too many.
fn Declared.end_of(self, shape: [Int]) -> List<Int>? {
  spare = shape.size - @extents.size
  if spare == 0 or spare > 0 and @has_dots { shape[spare..] } else { none }
}

fn Passed.fits(self, shape: [Int], state: State) -> Bool {
  declared = @declared else return true
  declared.end_of(shape) is some(end) and shape_of(declared.lengths(), state) == end
}

fn Call.run(self, caller: State) -> Step? {
  var state = State { values: caller.inputs, inputs: caller.inputs, arrays: [] }
  var steps = List<Step>(), hidden: Values = Map()
  if @size is some((letter, length)) {
    hidden[letter.name] = try length.value(caller)
    if length.is_numeric(caller) { state.numeric = letter }
  }

  for argument in @arguments {
    step = try argument.value.step(caller)
    state.add(step)
    steps.push(step)
    declared = argument.declared else continue
    end = try declared.end_of(state.array(0))
    for axis, length in declared.lengths() {
      if length is :named(letter) and not hidden.has(letter.name) {
        hidden[letter.name] = end[axis]
      }
    }
  }

  for name, value in hidden { state.values[name] = value }
  for at, argument in @arguments {
    if not argument.fits(state.arrays[at], state) { return none }
  }

  for statement in @body {
    step = try statement.run(state)
    state.add(step)
    steps.push(step)
  }

  if @reassigned is some((pick, value)) {
    step = try value.step(state)
    state.reassign(pick, step)
    steps.push(step)
  }

  last = try @result.value.step(state)

  // After `->`, a parameter's name means its argument.
  for at, _ in @arguments {
    state.arrays[at] = steps[at].shape else panic("it's an array")
  }

  if not @result.fits(last.shape else panic("it's an array"), state) { return none }
  steps.push(last)
  Step {
    ..last,
    stretches: steps.any(step => step.stretches),
    has_doubtful_sign: steps.any(step => step.has_doubtful_sign),
    finds_ones: steps.any(step => step.finds_ones),
    spreads_by_accident: steps.any(step => step.spreads_by_accident),
  }
}

// Runs a program until it fails, and returns a step for each statement that it got past.
pub fn run(program: [Statement], values: Values) -> List<Step> {
  var state = State { values, inputs: values, arrays: [[values["a"], values["b"]]] }
  var steps = List<Step>()
  for statement in program {
    step = statement.run(state) else break
    state.add(step)
    steps.push(step)
  }

  steps
}

// The fresh names of one call: its arrays and its `own` sizes get the suffix.
data Renaming { suffix: Text = "", own: List<Text> = [] }

const name_bytes = ascii_set_where(c => c is 'a'..='z' | '0'..='9' | '_')

fn Renaming.apply(self, code: Str) -> Text {
  var input = scan.new(code), renamed = ""
  while input.peek() is not none {
    word = input.eat_while(name_bytes)
    renamed.add(word)
    if word.starts_with("x") or @own.has(word) { renamed.add(@suffix) }
    renamed.add(input.eat_until_one_of(name_bytes))
  }

  renamed
}

// Checks an array's lengths without a function. No assignment can declare `...`.
fn Declared.check_code(self, array: Str, count: Int) -> Text {
  lengths = "[{listed(@lengths(), count)}]"
  if not @has_dots { return "helper: {lengths} = {array}  # helper\n" }
  var code = "helper = ones({lengths})  # helper\n{@rank_code(array)}"
  for back in reverse 1..=@extents.size {
    code.add("assume {array}.shape[-{back}] == helper.shape[-{back}]\n")
  }

  code
}

// An operation that only works if the array has the declared number of axes.
fn Declared.rank_code(self, array: Str) -> Text {
  axes = List.filled_by(@extents.size, axis => axis)
  "ranked = {if @has_dots { "sum" } else { "transpose" }}({array}, {axes})  # helper\n"
}

// Assigns the arguments, and gives the function's own sizes their values. Returns its names.
fn Call.inline_arguments(self, count: Int, caller: Renaming, edit source: Text) -> Renaming {
  var names = Renaming { suffix: "_{source.size}" }
  for at, argument in @arguments {
    source.add("helper{at}{names.suffix} = {caller.apply(argument.value.code(count))}  # helper\n")
  }

  if @size is some((_, length)) {
    source.add("size helper{names.suffix} = {caller.apply(length.code(count))}  # helper\n")
  }

  for at, _ in @arguments {
    source.add("x{at}{names.suffix} = helper{at}{names.suffix}\n")
  }

  if @size is some((letter, _)) {
    source.add("size {letter.name}{names.suffix} = helper{names.suffix}\n")
    names.own.push(letter.name)
  }

  for at, argument in @arguments {
    source.add(names.apply((argument.declared else continue).rank_code("x{at}")))
  }

  for at, argument in @arguments {
    lengths = (argument.declared else continue).lengths()
    for axis, length in lengths {
      if length is :named(letter) and not names.own.has(letter.name) {
        names.own.push(letter.name)
        source.add(
          names.apply("size {letter.name} = x{at}.shape[{axis - lengths.size}]  # helper\n")
        )
      }
    }
  }

  names
}

// Assigns a call's arguments, body and results in its place, under fresh names.
fn Call.inline(self, count: Int, caller: Renaming, edit source: Text) {
  names = @inline_arguments(count, caller, edit source)
  for at, argument in @arguments {
    source.add(names.apply((argument.declared else continue).check_code("x{at}", @arguments.size)))
  }

  inner = inline_all(@body.map(each => each.in_body()), @arguments.size, names, edit source)
  source.add(names.apply(@reassignment_code(inner)))
  if @spare is some(pick) { source.add(names.apply("xspare = x{picked(pick, inner)}\n")) }
  source.add(names.apply("xresult = {@result.value.code(inner)}\n"))
  if @result.declared is some(declared) {
    for at, _ in @arguments {
      source.add("x{at}{names.suffix} = helper{at}{names.suffix}  # helper\n")
    }

    source.add(names.apply(declared.check_code("xresult", inner)))
  }

  if @spare is not none { source.add("spare = xspare{names.suffix}\n") }
  source.add("x{count}{caller.suffix} = xresult{names.suffix}\n")
}

// Returns how many arrays there are afterward.
fn inline_all(statements: [Statement], before: Int, names: Renaming, edit source: Text) -> Int {
  var count = before, no_definitions = List<Text>()
  for statement in statements {
    if statement is :call(call) {
      call.inline(count, names, edit source)
    } else {
      source.add(names.apply(statement.code(count, edit no_definitions)))
    }

    if statement.makes_array() { count += 1 }
  }

  count
}

// Writes the program without functions. A line that ends with `# helper` stands for no row of the
// original.
pub fn inlined_source_of(program: [Statement]) -> Text {
  var source: Text = opening
  _ = inline_all(program, 1, Renaming {}, edit source)
  source
}
