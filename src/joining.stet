// Operations that put several arrays together. They never stretch an axis.
import ./findings { Findings, Misfit }
import ./poly
import ./quotients
import ./shapes { Shape }

// Checks that the parts agree on every axis but `skipped`, and returns the shape that they share.
fn common_shape(edit findings: Findings, parts: [Shape], skipped: Size?) -> Shape {
  require parts.size > 0

  var common = copy parts[0]
  for part in parts[1..] {
    if part.size != common.size {
      fail Misfit {
        problem: "the shapes {shapes.show(parts[0])} and {shapes.show(part)} must have as many axes",
      }
    }

    for axis, length in part {
      if axis == skipped { continue }
      findings.need_equal(common[axis], length, "the lengths of axis {axis}")
      common[axis] = shapes.plainer(common[axis], length)
    }
  }

  common
}

// Joins arrays end to end along one of their axes.
pub fn concatenate(edit findings: Findings, parts: [Shape], number: Int) -> Shape {
  require parts.size > 0

  axis = shapes.find_axis(parts[0], number)
  var shape = common_shape(edit findings, parts, skipped: axis), length = poly.int(0)
  for part in parts { length = length.plus(part[axis]) }
  shape[axis] = quotients.recombined(findings, length)
  shape
}

// Joins arrays along a new axis.
pub fn stack(edit findings: Findings, parts: [Shape], number: Int) -> Shape {
  require parts.size > 0

  rank = parts[0].size + 1
  if not -rank <= number < rank {
    fail Misfit { problem: "a new axis can't be number {number} in {shapes.show(parts[0])}" }
  }

  var shape = common_shape(edit findings, parts, skipped: none)
  shape.insert(number.floor_mod(rank), poly.int(parts.size))
  shape
}
