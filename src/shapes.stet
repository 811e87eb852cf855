// What each operation does to a shape, and what it needs of its operands.
import ./constraint
import ./findings { Findings, Misfit }
import ./poly { Poly }

// The length of each axis. The conditions make every one at least 1.
pub type Shape = List<Poly>

pub fn show(shape: [Poly]) -> Text { "[{shape.map(length => "{length}").join(", ")}]" }

// Of two lengths that are equal, returns the one to show: a number, or else the first.
pub fn plainer(first: Poly, second: Poly) -> Poly {
  if second.as_number() is none { first } else { second }
}

pub fn need_filled(edit findings: Findings, length: Poly) {
  findings.need(constraint.at_least(length, poly.int(1)), "an axis of {length} must not be empty")
}

// Checks a shape against the one that an assignment declares.
pub fn need_declared(edit findings: Findings, shape: [Poly], declared: [Poly]) {
  if shape.size != declared.size {
    fail Misfit { problem: "its shape is {show(shape)}, but {show(declared)} is declared" }
  }

  for axis, length in shape {
    findings.need_equal(length, declared[axis], "axis {axis} and its declared length")
  }
}
