// The operations that stretch arrays, with their warnings about broadcasting that works, or could,
// but probably isn't what was meant.
import ./broadcasting { is_one, padded }
import ./constraint
import ./findings { Findings }
import ./poly { Poly }
import ./products
import ./shapes { Shape, show }

// An array's shape, and what its history says about how it's meant to line up with another.
pub data Array {
  shape: Shape,
  origins: List<Origin> = [],        // one for each axis, or none at all if they're all plain
  reductions: List<Reduction> = [],  // the sums and the like that went into it
}

// Where an axis came from, in order of how clearly it shows that stretching it is meant.
pub type Origin =
  | plain
  | earlier_none  // a `None` in an earlier statement
  | recent_none   // a `None` in this statement

// The array lost these axes, as in a sum.
pub data Reduction { source: Shape, axes: List<Size> }

// Axes are counted from the last, which is 0, since that's how they line up.
fn Array.origin(self, back: Size) -> Origin { @origins.get(@origins.size - 1 - back) else :plain }

// Returns the array as later statements see it.
pub fn Array.stored(take self) -> Array {
  for edit origin in @origins {
    if origin is :recent_none { origin = :earlier_none }
  }

  self
}

// A `None` that meets an axis on the other side has served its purpose, which was to line up with
// that axis. So the result's axis only counts as new if it's new on every side that has it.
fn joined_origins(left: Array, right: Array) -> List<Origin> {
  var origins = List<Origin>()
  if left.origins.is_empty() and right.origins.is_empty() { return origins }
  for back in reverse 0..max(left.shape.size, right.shape.size) {
    (first, second) = (left.origin(back), right.origin(back))
    is_first = back >= right.shape.size or back < left.shape.size and Int(first) <= Int(second)
    origins.push(if is_first { first } else { second })
  }

  origins
}

// A running total may take in thousands of sums, and every step would hold a copy of them all.
const max_reductions = 16

// A sum is still a sum after `sqrt(total + 1e-6)`, as long as it isn't stretched to a larger shape.
fn joined_reductions(
  findings: Findings,
  left: Array,
  right: Array,
  shape: [Poly],
) -> List<Reduction> {
  var reductions = List<Reduction>()
  for side in [left, right] {
    if side.reductions.is_empty() or not are_all_same(findings, side.shape, shape) { continue }
    for reduction in side.reductions { reductions.push_unique(reduction) }
  }

  reductions.last_items(max_reductions)
}

// Each operation below warns of the wrong axes first, since it may fail, and its conditions would
// make them all fit. It warns of stretching both sides last, once it's known to run.

// Broadcasts two arrays together, as arithmetic does.
pub fn combine(edit findings: Findings, left: Array, right: Array) -> Array {
  misalignment = find_misalignment(findings, left, right)
  warn_of_misalignment(edit findings, misalignment)
  shape = broadcasting.combine(edit findings, left.shape, right.shape)

  // If only the way they're written shows the wrong axes, it can get both warnings.
  if misalignment?.shown_by != :known { warn_if_both_stretch(edit findings, left, right) }

  Array {
    shape,
    origins: joined_origins(left, right),
    reductions: joined_reductions(findings, left, right, shape),
  }
}

// A matrix product only stretches its batches, and can always get both warnings.
pub fn multiply(edit findings: Findings, left: Array, right: Array) -> Array {
  (first, second) = (left.batch(), right.batch())
  misalignment = find_misalignment(findings, first, second, matrix_axes: 2)
  warn_of_misalignment(edit findings, misalignment)
  shape = products.multiply(edit findings, left.shape, right.shape)
  warn_if_both_stretch(edit findings, first, second)
  Array { shape }
}

fn Array.batch(self) -> Array {
  shape = products.batch_axes(@shape)
  Array { shape, origins: @origins.first_items(shape.size) }
}

// Only the array stretches, so there's nothing to say of both sides, or of a shorter target.
pub fn stretch_to(edit findings: Findings, array: Array, target: [Poly]) {
  if array.shape.size < target.size {
    misalignment = find_misalignment(findings, array, Array { shape: target })
    warn_of_misalignment(edit findings, misalignment)
  }

  broadcasting.stretch_to(edit findings, array.shape, target)
}

fn are_same(findings: Findings, first: Poly, second: Poly) -> Bool {
  findings.know(constraint.equal(first, second))
}

fn are_all_same(findings: Findings, first: [Poly], second: [Poly]) -> Bool {
  if first.size != second.size { return false }
  for axis, length in first {
    if not are_same(findings, length, second[axis]) { return false }
  }

  true
}

// Two lengths match if they're known to be equal, or only if they're written the same.
type Match = known | written

fn fits(findings: Findings, length: Poly, other: Poly, by: Match) -> Bool {
  length == other or by is :known and are_same(findings, length, other) or is_one(findings, length)
}

// Returns whether `short` matches or stretches to the axes of `long` from `start` on.
fn fits_at(findings: Findings, short: [Poly], long: [Poly], start: Int, by: Match) -> Bool {
  for axis, length in short {
    if not fits(findings, length, long[start + axis], by) { return false }
  }

  true
}

// Two arrays line up the wrong axes.
data Misalignment { advice: List<Text>, shown_by: Match }

// If the two are batches, the advice leaves room for the `matrix_axes` that follow them.
fn find_misalignment(
  findings: Findings,
  left: Array,
  right: Array,
  matrix_axes: Size = 0,
) -> Misalignment? {
  is_left_shorter = left.shape.size < right.shape.size
  short = if is_left_shorter { left } else { right }
  long = if is_left_shorter { right } else { left }
  known = reduction_advice(findings, short, long.shape)
    else alignment_advice(findings, short.shape, long.shape, :known, matrix_axes)
  if known is some(advice) { return Misalignment { advice, shown_by: :known } }

  // Once a number has replaced a name, two lengths can be written alike by chance.
  if findings.has_given_sizes { return none }
  advice = try alignment_advice(findings, short.shape, long.shape, :written, matrix_axes)
  Misalignment { advice, shown_by: :written }
}

fn warn_of_misalignment(edit findings: Findings, misalignment: Misalignment?) {
  if misalignment is some(found) { findings.warn("may line up the wrong axes", found.advice) }
}

// Catches `x / sum(x, 1)`, which is wrong even when x is square and the shapes fit.
fn reduction_advice(findings: Findings, short: Array, long: [Poly]) -> List<Text>? {
  used = padded(short.shape, long.size)
  Reduction { source, axes } = try short.reductions.first_where(
    each => are_all_same(findings, each.source, long)
      and not are_all_same(findings, shapes.collapsed(each.source, each.axes), used)
  )
  kept = shapes.collapsed(source, axes)
  [
    "{show(short.shape)} was reduced from {show(source)}, and acts as {show(used)} here.",
    "To have it act as {show(kept)}, reduce with keepdims=True.",
  ]
}

// Catches `[m, n] + [m]`, which only works by the accident that `m == n`.
fn alignment_advice(
  findings: Findings,
  short: [Poly],
  long: [Poly],
  by: Match,
  matrix_axes: Size,
) -> List<Text>? {
  last_start = long.size - short.size
  var has_doubt = false
  for axis, length in short {
    other = long[last_start + axis]
    if not (fits(findings, length, other, by) or is_one(findings, other)) { has_doubt = true }
  }

  if not has_doubt { return none }
  for start in reverse 0..last_start {
    if fits_at(findings, short, long, start, by) {
      subscripts = ", None".repeat(last_start - start) + ", :".repeat(matrix_axes)
      return [
        "{show(short)} lines up with the end of {show(long)}, but matches it from axis {start}.",
        "To line it up there, index it with [...{subscripts}].",
      ]
    }
  }

  none
}

// Returns the least telling origin of the axes that `array` stretches, or none if it stretches
// none.
fn stretched_origin(findings: Findings, array: Array, other: [Poly]) -> Origin? {
  rank = max(array.shape.size, other.size)
  others = padded(other, rank)
  var least: Origin? = none
  for axis, length in padded(array.shape, rank) {
    if not is_one(findings, length) or is_one(findings, others[axis]) { continue }
    origin = array.origin(rank - 1 - axis)
    if Int(origin) <= Int(least else :recent_none) { least = origin }
  }

  least
}

// Whether stretching both sides is meant. An earlier statement's `None` may have been written for
// something else, so one of those isn't enough.
table is_spelled_out(left: Origin, right: Origin) -> Bool {
  :recent_none  | _             => true
  _             | :recent_none  => true
  :earlier_none | :earlier_none => true
  _             | _             => false
}

// Catches `[n, 1] - [n]`, whose result is larger than either side. Spelling out the axes with
// `None` shows that it's meant.
fn warn_if_both_stretch(edit findings: Findings, left: Array, right: Array) {
  first = stretched_origin(findings, left, right.shape) else return
  second = stretched_origin(findings, right, left.shape) else return
  if left.shape.size == right.shape.size and is_spelled_out(first, second) { return }

  findings.warn("stretches both sides", [
    "{show(left.shape)} and {show(right.shape)} are both repeated to fill a larger array.",
    "If that's meant, give both sides as many axes by using None, as in a[:, None] * b[None, :].",
  ])
}
