// A plain model of the language: generated programs, run on actual numbers by NumPy's rules. It
// calls nothing of the checker's.
import scan

pub type Letter = a | b | c
pub type Small = Int where 1 <= it <= 4
pub type Axis = Int where -2 <= it <= 2
pub type Pick = Int where 0 <= it <= 3  // which of the latest arrays

pub type Length =
  | number(Small)
  | named(Letter)
  | more(Letter, Small)
  | less(Letter, Small)
  | multiple(Letter, Small)
  | product(Letter, Letter)
  | half(Letter)

pub type Lengths = List<Length> where it.size <= 3
pub type Offset = forward(Length) | backward(Length)

pub type Operation =
  | ones(Lengths)
  | add(Pick, Pick)
  | multiply(Pick, Pick)
  | transpose(Pick)
  | reshape(Pick, Lengths)
  | infer(Pick, Lengths)
  | concat(Pick, Pick, Axis)
  | stack(Pick, Pick, Axis)
  | slice(Pick, start: Offset?, stop: Offset?, step: Offset?)
  | index(Pick, Offset)
  | widen(Pick)
  | squeeze(Pick, Axis)
  | sum(Pick, Axis, keeps: Bool)
  | broadcast(Pick, Lengths)

fn Length.code(self) -> Text {
  match self {
    :number(n) => "{n}"
    :named(letter) => letter.name
    :more(letter, n) => "{letter.name} + {n}"
    :less(letter, n) => "{letter.name} - {n}"
    :multiple(letter, n) => "{n}*{letter.name}"
    :product(first, second) => "{first.name}*{second.name}"
    :half(letter) => "{letter.name} // 2"
  }
}

fn Offset.code(self) -> Text {
  match self {
    :forward(length) => length.code()
    :backward(length) => "-({length.code()})"
  }
}

fn listed(lengths: [Length]) -> Text { lengths.map(length => length.code()).join(", ") }

fn picked(pick: Pick, count: Int) -> Int { count - 1 - pick % count }

// Writes an operation on the arrays x0, x1 and so on, of which there are `count`.
pub fn Operation.code(self, count: Int) -> Text {
  x = List.filled_by(4, pick => "x{picked(pick, max(count, 1))}")
  match self {
    :ones(lengths) => "ones([{listed(lengths)}])"
    :add(p, q) => "{x[p]} + {x[q]}"
    :multiply(p, q) => "{x[p]} @ {x[q]}"
    :transpose(p) => "{x[p]}.T"
    :reshape(p, lengths) => "reshape({x[p]}, [{listed(lengths)}])"
    :infer(p, lengths) => "reshape({x[p]}, [-1, {listed(lengths)}])"
    :concat(p, q, axis) => "concat([{x[p]}, {x[q]}], {axis})"
    :stack(p, q, axis) => "stack([{x[p]}, {x[q]}], {axis})"
    :slice(p, start, stop, step) =>
      "{x[p]}[{start?.code() else ""}:{stop?.code() else ""}:{step?.code() else ""}]"
    :index(p, offset) => "{x[p]}[..., {offset.code()}]"
    :widen(p) => "{x[p]}[..., None]"
    :squeeze(p, axis) => "squeeze({x[p]}, {axis})"
    :sum(p, axis, keeps) => "sum({x[p]}, {axis}, {if keeps { "True" } else { "False" }})"
    :broadcast(p, lengths) => "broadcast_to({x[p]}, [{listed(lengths)}])"
  }
}

// The values of a, b and c, and of any other names that a report defines.
pub type Values = Map<Text, Int>

const word_bytes = ascii_set("abc$0123456789")

fn read_factor(edit input: scan.Scanner, values: Values) -> Int? {
  if input.eat_token("-") { return -(try read_factor(edit input, values)) }
  if input.eat_token("(") {
    inner = try read_sum(edit input, values)
    return if input.eat_token(")") { inner } else { panic("brackets are closed") }
  }

  word = input.eat_word(word_bytes)
  word.to_int() else values.get(word)
}

fn read_product(edit input: scan.Scanner, values: Values) -> Int? {
  var value = try read_factor(edit input, values)
  loop {
    operator = ["*", "//", "/", "%"].first_where(each => input.eat_token(each)) else return value
    other = try read_factor(edit input, values)
    if operator != "*" and other == 0 or operator == "/" and value % other != 0 { return none }
    value = match operator {
      "*" => value * other
      "%" => value.floor_mod(other)
      else => value.floor_div(other)
    }
  }
}

fn read_sum(edit input: scan.Scanner, values: Values) -> Int? {
  var value = try read_product(edit input, values)
  loop {
    sign = if input.eat_token("+") { 1 } else if input.eat_token("-") { -1 } else { return value }
    value += sign * try read_product(edit input, values)
  }
}

// Works out a size as it's written. Returns none if a division in it has no answer.
pub fn value_of(text: Str, values: Values) -> Int? {
  var input = scan.new(text)
  read_sum(edit input, values)
}

pub fn is_true(condition: Str, values: Values) -> Bool {
  for sign in [" == ", " >= ", " <= "] {
    (before, some(after)) = condition.cut_text(sign) else continue
    (some(left), some(right)) =
      (value_of(before, values), value_of(after, values)) else return false
    return match sign {
      " == " => left == right
      " >= " => left >= right
      else => left <= right
    }
  }

  panic("a condition compares two sizes")
}

fn number_of(code: Str, values: Values) -> Int {
  value_of(code, values) else panic("it only halves")
}

fn shape_of(lengths: [Length], values: Values) -> List<Int>? {
  shape = lengths.map(length => number_of(length.code(), values))
  if shape.all(length => length >= 1) { shape } else { none }
}

fn count_of(shape: [Int]) -> Int {
  var count = 1
  for length in shape { count *= length }
  count
}

fn axis_of(number: Int, rank: Int) -> Int? {
  if -rank <= number < rank { number.floor_mod(rank) } else { none }
}

fn broadcast(left: [Int], right: [Int]) -> List<Int>? {
  var shape = List<Int>()
  for back in 1..=max(left.size, right.size) {
    (p, q) = (left.get(left.size - back) else 1, right.get(right.size - back) else 1)
    if p != q and p != 1 and q != 1 { return none }
    shape.insert(0, max(p, q))
  }

  shape
}

fn multiply(left: [Int], right: [Int]) -> List<Int>? {
  if left.is_empty() or right.is_empty() { return none }
  p: List<Int> = if left.size == 1 { [1, left[0]] } else { left }
  q: List<Int> = if right.size == 1 { [right[0], 1] } else { right }
  if p[p.size - 1] != q[q.size - 2] { return none }
  var shape = try broadcast(p[..p.size - 2], q[..q.size - 2])
  if left.size > 1 { shape.push(p[p.size - 2]) }
  if right.size > 1 { shape.push(q[q.size - 1]) }
  shape
}

fn position_of(offset: Offset, length: Int, values: Values) -> Int {
  number = number_of(offset.code(), values)
  if number < 0 { number + length } else { number }
}

// Counts a slice's elements one by one. It can't be empty, or have a bound outside the axis.
fn slice_length(length: Int, start: Offset?, stop: Offset?, step: Offset?, values: Values) -> Int? {
  stride = number_of(step?.code() else "1", values)
  if stride == 0 { return none }
  var at = if stride > 0 { 0 } else { length - 1 }, end = if stride > 0 { length } else { -1 }
  if start is some(offset) { at = position_of(offset, length, values) }
  if stop is some(offset) { end = position_of(offset, length, values) }
  if not 0 <= at < length or not -1 <= end <= length { return none }

  var count = 0
  while (end - at) * stride > 0 {
    count += 1
    at += stride
  }

  if count == 0 { none } else { count }
}

// Returns the result's shape, or none if the operation fails.
pub fn Operation.run(self, arrays: [List<Int>], values: Values) -> List<Int>? {
  if self is :ones(lengths) { return shape_of(lengths, values) }
  x = List.filled_by(4, pick => copy arrays[picked(pick, arrays.size)])
  match self {
    :ones(_) => panic("that was handled")
    :add(p, q) => broadcast(x[p], x[q])
    :multiply(p, q) => multiply(x[p], x[q])
    :transpose(p) => x[p].reversed()
    :reshape(p, lengths) => {
      shape = try shape_of(lengths, values)
      if count_of(shape) == count_of(x[p]) { shape } else { none }
    }
    :infer(p, lengths) => {
      rest = try shape_of(lengths, values)
      if count_of(x[p]) % count_of(rest) != 0 { return none }
      [count_of(x[p]) / count_of(rest)] + rest
    }
    :concat(p, q, number) => {
      axis = try axis_of(number, x[p].size)
      var shape = copy x[p]
      shape[axis] = try x[q].get(axis)
      if shape != x[q] { return none }
      shape[axis] += x[p][axis]
      shape
    }
    :stack(p, q, number) => {
      axis = try axis_of(number, x[p].size + 1)
      if x[p] == x[q] { x[p][..axis] + [2] + x[p][axis..] } else { none }
    }
    :slice(p, start, stop, step) =>
      [try slice_length(try x[p].first(), start, stop, step, values)] + x[p][1..]
    :index(p, offset) => {
      _ = try axis_of(number_of(offset.code(), values), try x[p].last())
      x[p][..x[p].size - 1]
    }
    :widen(p) => x[p] + [1]
    :squeeze(p, number) => {
      axis = try axis_of(number, x[p].size)
      if x[p][axis] == 1 { x[p][..axis] + x[p][axis + 1..] } else { none }
    }
    :sum(p, number, keeps) => {
      axis = try axis_of(number, x[p].size)
      if keeps { x[p][..axis] + [1] + x[p][axis + 1..] } else { x[p][..axis] + x[p][axis + 1..] }
    }
    :broadcast(p, lengths) => {
      shape = try shape_of(lengths, values)
      if broadcast(x[p], shape) == shape { shape } else { none }
    }
  }
}

fn differ_somewhere(left: [Int], right: [Int]) -> Bool {
  for back in 1..=min(left.size, right.size) {
    if left[left.size - back] != right[right.size - back] { return true }
  }

  false
}

fn batch_of(shape: [Int]) -> [Int] { shape[..max(shape.size - 2, 0)] }

// Returns whether an operation that runs stretches an axis to match one that it's lined up with.
pub fn Operation.stretches(self, arrays: [List<Int>], values: Values) -> Bool {
  x = List.filled_by(4, pick => copy arrays[picked(pick, arrays.size)])
  match self {
    :add(p, q) => differ_somewhere(x[p], x[q])
    :multiply(p, q) => differ_somewhere(batch_of(x[p]), batch_of(x[q]))
    :broadcast(p, _) => differ_somewhere(x[p], @run(arrays, values) else panic("it runs"))
    else => false
  }
}

// Returns whether an offset is 0, or counts in the other direction than it's written in.
pub fn Operation.has_doubtful_sign(self, values: Values) -> Bool {
  offsets: List<Offset?> = match self {
    :slice(_, start, stop, step) => [start, stop, step]
    :index(_, offset) => [offset]
    else => []
  }

  offsets.any(
    offset => offset is some(:forward(length) | :backward(length))
      and number_of(length.code(), values) <= 0
  )
}
