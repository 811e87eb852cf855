// NumPy's broadcasting: shapes line up at their last axes, and an axis of 1 stretches to match.
import ./constraint
import ./findings { Findings, Misfit }
import ./poly { Poly, Sizes }
import ./shapes { Shape }

// Adds axes of 1 at the front, up to `rank`.
pub fn padded(shape: [Poly], rank: Int) -> Shape {
  require rank >= shape.size

  List.filled(rank - shape.size, poly.int(1)) + shape
}

pub fn is_one(findings: Findings, length: Poly) -> Bool {
  findings.know(constraint.equal(length, poly.int(1)))
}

// Requires a length to be 1, since it can never equal `other`.
fn force_stretch(edit findings: Findings, length: Poly, other: Poly) {
  findings.need(constraint.equal(length, poly.int(1)), "{length} must be 1 to stretch to {other}")
  findings.warn("only works by stretching", [
    "{length} can never equal {other}, so this only runs if one of them is 1.",
  ])
}

pub fn could_be_one(findings: Findings, length: Poly) -> Bool {
  not findings.rule_out(constraint.equal(length, poly.int(1)))
}

fn need_same(edit findings: Findings, left: Poly, right: Poly, could_stretch: Bool) {
  findings.need(
    constraint.equal(left, right),
    "the lined-up axes, {left} and {right}, must match",
    choice: if could_stretch { :unstretched } else { none },
  )
}

// NumPy's rule for two lined-up axes and the one that they give.
spec fn gives(left: Int, right: Int, joined: Int) -> Bool {
  if left == 1 { joined == right } else { joined == left and (right == left or right == 1) }
}

// The length of an axis, counting from the last. A missing one has length 1.
spec fn from_end(shape: [Poly], back: Int, sizes: Sizes) -> Int {
  if 0 <= back < shape.size { shape[shape.size - 1 - back].value(sizes) } else { 1 }
}

spec fn can_pair(left: Int, right: Int) -> Bool { left == right or left == 1 or right == 1 }

// Says that NumPy can broadcast two shapes together.
pub spec fn can_combine(left: [Poly], right: [Poly], sizes: Sizes) -> Bool {
  every back in 0..max(left.size, right.size) {
    can_pair(from_end(left, back, sizes), from_end(right, back, sizes))
  }
}

// Says that it can, and that they give this shape.
pub spec fn combine_to(left: [Poly], right: [Poly], shape: [Poly], sizes: Sizes) -> Bool {
  shape.size == max(left.size, right.size) and every back in 0..shape.size {
    gives(from_end(left, back, sizes), from_end(right, back, sizes), from_end(shape, back, sizes))
  }
}

// Returns the length that two lined-up axes give.
fn join(edit findings: Findings, left: Poly, right: Poly) -> Poly {
  claim every sizes: Sizes {
    if succeeds and findings.admit(sizes) {
      (old findings).admit(sizes)
        and gives(left.value(sizes), right.value(sizes), result.value(sizes))
    }
  }

  claim every sizes: Sizes {
    if fails and findings.admit(sizes) { not can_pair(left.value(sizes), right.value(sizes)) }
  }

  if left == right or is_one(findings, right) { return left }
  if is_one(findings, left) { return right }
  if findings.know(constraint.equal(left, right)) { return shapes.plainer(left, right) }
  if findings.rule_out(constraint.equal(left, right)) {
    if could_be_one(findings, right) {
      force_stretch(edit findings, right, left)
      return left
    }

    if could_be_one(findings, left) {
      force_stretch(edit findings, left, right)
      return right
    }
  }

  need_same(
    edit findings,
    left,
    right,
    could_stretch: could_be_one(findings, left) or could_be_one(findings, right),
  )
  shapes.plainer(left, right)
}

// Returns the shape of an operation that works element by element.
pub fn combine(edit findings: Findings, left: [Poly], right: [Poly]) -> Shape {
  claim if succeeds { result.size == max(left.size, right.size) }
  claim every sizes: Sizes {
    if succeeds and findings.admit(sizes) {
      (old findings).admit(sizes) and combine_to(left, right, result, sizes)
    }
  }

  claim every sizes: Sizes {
    if fails and findings.admit(sizes) { not can_combine(left, right, sizes) }
  }

  rank = max(left.size, right.size)
  (lefts, rights) = (padded(left, rank), padded(right, rank))
  var shape: Shape = []
  for axis in 0..rank {
    invariant shape.size == axis
    invariant every sizes: Sizes {
      if findings.admit(sizes) {
        (old findings).admit(sizes) and every done in 0..axis {
          gives(lefts[done].value(sizes), rights[done].value(sizes), shape[done].value(sizes))
        }
      }
    }

    prove every sizes: Sizes {
      lefts[axis].value(sizes) == from_end(left, rank - 1 - axis, sizes)
        and rights[axis].value(sizes) == from_end(right, rank - 1 - axis, sizes)
    }

    shape.push(join(edit findings, lefts[axis], rights[axis]))
  }

  shape
}

spec fn can_stretch(shape: [Poly], target: [Poly], sizes: Sizes) -> Bool {
  shape.size <= target.size and every back in 0..target.size {
    length = from_end(shape, back, sizes)
    length == 1 or length == from_end(target, back, sizes)
  }
}

// Checks that a shape can be stretched to `target`, which itself stays as it is.
pub fn stretch_to(edit findings: Findings, shape: [Poly], target: [Poly]) {
  claim every sizes: Sizes {
    if findings.admit(sizes) {
      (old findings).admit(sizes) and succeeds == can_stretch(shape, target, sizes)
    }
  }

  if shape.size > target.size {
    fail Misfit { problem: "it has more axes, {shapes.show(shape)}, than {shapes.show(target)}" }
  }

  for axis, length in padded(shape, target.size) {
    invariant every sizes: Sizes {
      if findings.admit(sizes) {
        every back in target.size - axis..target.size {
          from_end(shape, back, sizes) == 1
            or from_end(shape, back, sizes) == from_end(target, back, sizes)
        }
      }
    }

    wanted = target[axis]
    prove every sizes: Sizes {
      length.value(sizes) == from_end(shape, target.size - 1 - axis, sizes)
        and wanted.value(sizes) == from_end(target, target.size - 1 - axis, sizes)
    }

    if findings.know(constraint.equal(length, wanted)) or is_one(findings, length) { continue }
    if findings.rule_out(constraint.equal(length, wanted)) and could_be_one(findings, length) {
      force_stretch(edit findings, length, wanted)
    } else {
      need_same(edit findings, length, wanted, could_stretch: could_be_one(findings, length))
    }
  }
}
