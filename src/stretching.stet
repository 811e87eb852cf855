// Warns about broadcasting that works, or could, but probably isn't what was meant.
import ./broadcasting { is_one, padded }
import ./constraint
import ./findings { Findings }
import ./poly { Poly }
import ./shapes { Shape, show }

// An array's shape, and what its history says about how it's meant to line up with another.
pub data Array { shape: Shape, origin: Origin = :plain }

pub type Origin =
  | plain
  | widened                                   // it was given an axis with `None`
  | reduced(source: Shape, axes: List<Size>)  // it lost these axes, as in a sum

// Broadcasts two arrays together, and warns if they line up in a suspicious way.
pub fn combine(edit findings: Findings, left: Array, right: Array) -> Array {
  is_left_shorter = left.shape.size < right.shape.size
  short = if is_left_shorter { left } else { right }
  long = if is_left_shorter { right } else { left }

  // This comes first, because the conditions that broadcasting adds would make it all fit.
  advice = reduction_advice(findings, short, long.shape)
    else alignment_advice(findings, short.shape, long.shape)
  if advice is some(details) { findings.warn("may line up the wrong axes", details) }

  shape = broadcasting.combine(edit findings, left.shape, right.shape)
  if advice is none { check_spread(edit findings, left, right) }

  // A sum is still a sum after `sqrt(total + 1e-6)`.
  origin = if left.shape == shape and left.origin is not :plain {
    left.origin
  } else if right.shape == shape {
    right.origin
  } else {
    :plain
  }

  Array { shape, origin }
}

fn are_same(findings: Findings, first: Poly, second: Poly) -> Bool {
  findings.know(constraint.equal(first, second))
}

fn fits(findings: Findings, length: Poly, other: Poly) -> Bool {
  are_same(findings, length, other) or is_one(findings, length)
}

// Returns whether `short` needs no condition to stretch to the axes of `long` from `start` on.
fn fits_at(findings: Findings, short: [Poly], long: [Poly], start: Int) -> Bool {
  for axis, length in short {
    if not fits(findings, length, long[start + axis]) { return false }
  }

  true
}

// Catches `x / sum(x, 1)`, which is wrong even when x is square and the shapes fit.
fn reduction_advice(findings: Findings, short: Array, long: [Poly]) -> List<Text>? {
  :reduced(source, axes) = short.origin else return none
  if source.size != long.size { return none }
  for axis, length in source {
    if not are_same(findings, length, long[axis]) { return none }
  }

  kept = shapes.collapsed(source, axes)
  used = padded(short.shape, long.size)
  if kept == used { return none }
  [
    "{show(short.shape)} was reduced from {show(source)}, and acts as {show(used)} here.",
    "To have it act as {show(kept)}, reduce with keepdims=True.",
  ]
}

// Catches `[m, n] + [m]`, which would only work by the accident that `m == n`.
fn alignment_advice(findings: Findings, short: [Poly], long: [Poly]) -> List<Text>? {
  last_start = long.size - short.size
  var has_doubt = false
  for axis, length in short {
    other = long[last_start + axis]
    if not (is_one(findings, other) or fits(findings, length, other)) { has_doubt = true }
  }

  if not has_doubt { return none }
  for start in reverse 0..last_start {
    if fits_at(findings, short, long, start) {
      return [
        "{show(short)} lines up with the end of {show(long)}, but matches it from axis {start}.",
        "To line it up there, index it with [...{", None".repeat(last_start - start)}].",
      ]
    }
  }

  none
}

fn is_stretched(findings: Findings, shape: [Poly], other: [Poly]) -> Bool {
  rank = max(shape.size, other.size)
  others = padded(other, rank)
  for axis, length in padded(shape, rank) {
    if is_one(findings, length) and not is_one(findings, others[axis]) { return true }
  }

  false
}

// Catches `[n, 1] - [n]`, whose result is larger than either side. Spelling out the axes with
// `None` shows that it's meant.
pub fn check_spread(edit findings: Findings, left: Array, right: Array) {
  is_meant =
    left.shape.size == right.shape.size and (left.origin is :widened or right.origin is :widened)
  if is_meant
      or not is_stretched(findings, left.shape, right.shape)
      or not is_stretched(findings, right.shape, left.shape) {
    return
  }

  findings.warn("stretches both sides", [
    "{show(left.shape)} and {show(right.shape)} are both repeated to fill a larger array.",
    "If that's meant, give both sides as many axes by using None, as in a[:, None] * b[None, :].",
  ])
}
