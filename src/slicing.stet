// Indexes and slices. They follow NumPy, except that a slice has to lie inside its axis.
import ./constraint { at_least, greater }
import ./findings { Findings, Misfit }
import ./poly { Poly, Sizes, int }
import ./quotients
import ./shapes { Shape }

// A number in a subscript. Its sign decides what it means, and may depend on the sizes.
pub data Offset { size: Poly, is_written_negative: Bool }

pub data Range { start: Offset?, stop: Offset?, step: Offset? }
pub type Subscript = position(Offset) | range(Range) | new_axis | ellipsis

// Python's rule for where an offset points.
spec fn Offset.place(self, length: Int, sizes: Sizes) -> Int {
  number = @size.value(sizes)
  if number < 0 { number + length } else { number }
}

// A slice visits `first`, `first + step` and so on, until it reaches or passes `end`.
spec data Walk { first: Int, end: Int, step: Int }

spec fn Range.walk(self, length: Int, sizes: Sizes) -> Walk {
  step = if @step is some(given) { given.size.value(sizes) } else { 1 }
  (first, end) = if step > 0 { (0, length) } else { (length - 1, -1) }
  Walk {
    first: if @start is some(start) { start.place(length, sizes) } else { first },
    end: if @stop is some(stop) { stop.place(length, sizes) } else { end },
    step,
  }
}

spec fn Walk.after(self, steps: Int) -> Int { @first + steps * @step }

spec fn Walk.is_short_of_end(self, place: Int) -> Bool {
  @step > 0 and place < @end or @step < 0 and place > @end
}

// Says that it visits exactly `count` places.
spec fn Walk.visits(self, count: Int) -> Bool {
  count >= 1 and @is_short_of_end(@after(count - 1)) and not @is_short_of_end(@after(count))
}

// Says that it isn't empty, and that NumPy wouldn't have to shorten it.
spec fn Walk.fits(self, length: Int) -> Bool {
  @is_short_of_end(@first) and 0 <= @first < length and -1 <= @end <= length
}

// Returns whether an offset is negative. If that's open, the way it's written becomes a condition.
fn settle_sign(edit findings: Findings, offset: Offset) -> Bool {
  claim succeeds
  claim every sizes: Sizes {
    if succeeds and findings.admit(sizes) {
      (old findings).admit(sizes) and result == (offset.size.value(sizes) < 0)
    }
  }

  size = offset.size
  (forward, backward) = (at_least(size, int(0)), greater(int(0), size))
  if findings.know(forward) { return false }

  // Ruling out looks harder than `know`. A sign that's ruled out must never be the one chosen.
  if findings.know(backward) or findings.rule_out(forward) { return true }
  if findings.rule_out(backward) { return false }
  if offset.is_written_negative or findings.know(at_least(int(0), size)) {
    findings.need(backward, "{size} must be negative to count backward")
    return true
  }

  findings.need(forward, "{size} must not be negative to count forward")
  false
}

// Returns how far an offset is from the start of its axis.
fn locate(edit findings: Findings, offset: Offset, length: Poly) -> Poly {
  claim succeeds
  claim every sizes: Sizes {
    if succeeds and findings.admit(sizes) {
      (old findings).admit(sizes)
        and result.value(sizes) == offset.place(length.value(sizes), sizes)
    }
  }

  if settle_sign(edit findings, offset) { length.plus(offset.size) } else { offset.size }
}

fn check_position(edit findings: Findings, offset: Offset, length: Poly) {
  claim every sizes: Sizes {
    if findings.admit(sizes) {
      (old findings).admit(sizes)
        and succeeds == (0 <= offset.place(length.value(sizes), sizes) < length.value(sizes))
    }
  }

  position = locate(edit findings, offset, length)
  purpose = "index {offset.size} must lie in an axis of {length}"
  findings.need(at_least(position, int(0)), purpose)
  findings.need(greater(length, position), purpose)
}

fn slice_length(edit findings: Findings, range: Range, length: Poly) -> Poly {
  claim every sizes: Sizes {
    walk = range.walk(length.value(sizes), sizes)
    if findings.admit(sizes) {
      (old findings).admit(sizes) and succeeds == walk.fits(length.value(sizes))
    }
  }

  claim every sizes: Sizes {
    if succeeds and findings.admit(sizes) {
      range.walk(length.value(sizes), sizes).visits(result.value(sizes))
    }
  }

  step = range.step else Offset { size: int(1), is_written_negative: false }
  is_backward = settle_sign(edit findings, step)
  stride = if is_backward { step.size.negated() } else { step.size }
  findings.need(at_least(stride, int(1)), "the step must not be 0")

  // The slice picks from the positions `low..high`, whichever way it goes.
  var low = int(0), high = copy length
  if range.start is some(start) {
    position = locate(edit findings, start, length)
    if is_backward { high = position.plus(int(1)) } else { low = position }
  }

  if range.stop is some(stop) {
    position = locate(edit findings, stop, length)
    if is_backward { low = position.plus(int(1)) } else { high = position }
  }

  findings.need(greater(high, low), "the slice of an axis of {length} must not be empty")
  purpose = "the slice must lie in an axis of {length}"
  findings.need(at_least(length, high), purpose)
  findings.need(at_least(low, int(0)), purpose)
  quotients.floor(edit findings, high.minus(low).plus(stride).minus(int(1)), stride)
}

// How many axes a subscript takes and gives, if a `...` stands for `spare` of them.
spec fn Subscript.takes(self, spare: Int) -> Int {
  match self {
    :position(_) | :range(_) => 1
    :new_axis => 0
    :ellipsis => spare
  }
}

spec fn Subscript.gives(self, spare: Int) -> Int {
  match self {
    :range(_) | :new_axis => 1
    :position(_) => 0
    :ellipsis => spare
  }
}

// Says that a subscript can be applied to the axes `before`, and turns them into `after`.
spec fn Subscript.turns(self, before: [Poly], after: [Poly], sizes: Sizes) -> Bool {
  match self {
    :position(offset) => before is [length]
      and after.is_empty()
      and 0 <= offset.place(length.value(sizes), sizes) < length.value(sizes)
    :range(range) => before is [length]
      and after is [count]
      and range.walk(length.value(sizes), sizes).fits(length.value(sizes))
      and range.walk(length.value(sizes), sizes).visits(count.value(sizes))
    :new_axis => before.is_empty() and after is [length] and length.value(sizes) == 1
    :ellipsis => after == before
  }
}

// The same for several, each of which has the axes that follow those of the one before.
spec fn turn(
  subscripts: [Subscript],
  spare: Int,
  before: [Poly],
  after: [Poly],
  sizes: Sizes,
) -> Bool {
  last = subscripts.last() else return before.is_empty() and after.is_empty()
  (from, to) = (before.size - last.takes(spare), after.size - last.gives(spare))
  0 <= from <= before.size
    and 0 <= to <= after.size
    and last.turns(before[from..], after[to..], sizes)
    and turn(subscripts[..subscripts.size - 1], spare, before[..from], after[..to], sizes)
}

// There may be at most one `...`, which stands for the axes that no other subscript takes.
pub fn index(edit findings: Findings, shape: [Poly], subscripts: [Subscript]) -> Shape {
  require subscripts.count(each => each is :ellipsis) <= 1

  // Without a `...`, it's as if there were one at the end.
  claim every sizes: Sizes {
    spare = shape.size - subscripts.count(each => each is :position(_) | :range(_))
    written = if subscripts.count(each => each is :ellipsis) == 1 {
      subscripts
    } else {
      subscripts + [:ellipsis]
    }

    if succeeds and findings.admit(sizes) {
      (old findings).admit(sizes) and turn(written, spare, shape, result, sizes)
    }
  }

  taken = subscripts.count(each => each is :position(_) | :range(_))
  if taken > shape.size {
    fail Misfit { problem: "it indexes more axes than there are in {shapes.show(shape)}" }
  }

  var indexed: Shape = [], axis = 0
  for at, subscript in subscripts {
    invariant axis
      == subscripts[..at].count(each => each is :position(_) | :range(_))
        + if subscripts[..at].count(each => each is :ellipsis) == 1 {
          shape.size - taken
        } else {
          0
        }

    invariant 0 <= axis <= shape.size
    invariant every sizes: Sizes {
      if findings.admit(sizes) {
        (old findings).admit(sizes)
          and turn(subscripts[..at], shape.size - taken, shape[..axis], indexed, sizes)
      }
    }

    match subscript {
      :new_axis => indexed.push(int(1))
      :ellipsis => {
        indexed.extend(shape[axis..axis + shape.size - taken])
        axis += shape.size - taken
      }
      :position(offset) => {
        check_position(edit findings, offset, shape[axis])
        axis += 1
      }
      :range(range) => {
        indexed.push(slice_length(edit findings, range, shape[axis]))
        axis += 1
      }
    }
  }

  indexed + shape[axis..]
}
