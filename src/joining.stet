// Operations that put several arrays together. They never stretch an axis.
import ./findings { Findings, Misfit }
import ./poly { Poly, Sizes }
import ./quotients
import ./shapes { Shape }

spec fn agree(first: [Poly], second: [Poly], skipped: Int?, sizes: Sizes) -> Bool {
  first.size == second.size and every axis in 0..first.size {
    axis == skipped or first[axis].value(sizes) == second[axis].value(sizes)
  }
}

spec fn all_agree(parts: [Shape], skipped: Int?, sizes: Sizes) -> Bool {
  every part in parts { agree(parts[0], part, skipped, sizes) }
}

fn matched(edit findings: Findings, first: [Poly], second: [Poly], skipped: Size?) -> Shape {
  claim if succeeds { result.size == first.size == second.size }
  claim every sizes: Sizes {
    if succeeds and findings.admit(sizes) {
      (old findings).admit(sizes)
        and agree(result, first, skipped, sizes)
        and agree(result, second, skipped, sizes)
    }
  }

  claim every sizes: Sizes {
    if fails and findings.admit(sizes) {
      (old findings).admit(sizes) and not agree(first, second, skipped, sizes)
    }
  }

  if first.size != second.size {
    fail Misfit {
      problem: "the shapes {shapes.show(first)} and {shapes.show(second)} must have as many axes",
    }
  }

  var common: Shape = []
  for axis, length in first {
    if axis != skipped {
      findings.need_equal(length, second[axis], "the lengths of axis {axis}")
    }

    common.push(if axis == skipped { length } else { shapes.plainer(length, second[axis]) })
  }

  common
}

// Checks that the parts agree on every axis but `skipped`, and returns the shape that they share.
fn common_shape(edit findings: Findings, parts: [Shape], skipped: Size?) -> Shape {
  require parts.size > 0

  claim if succeeds { result.size == parts[0].size }
  claim every sizes: Sizes {
    if succeeds and findings.admit(sizes) {
      (old findings).admit(sizes) and every part in parts { agree(result, part, skipped, sizes) }
    }
  }

  claim every sizes: Sizes {
    if fails and findings.admit(sizes) { not all_agree(parts, skipped, sizes) }
  }

  var common = copy parts[0]
  for at, part in parts {
    invariant every sizes: Sizes {
      if findings.admit(sizes) {
        agree(common, parts[0], skipped, sizes)
          and every done in parts[..at] { agree(common, done, skipped, sizes) }
      }
    }

    common = matched(edit findings, common, part, skipped)
  }

  common
}

spec fn length_along(parts: [Shape], axis: Int, sizes: Sizes) -> Int {
  parts.sum(part => if part.get(axis) is some(length) { length.value(sizes) } else { 0 })
}

// Joins arrays end to end along one of their axes.
pub fn concatenate(edit findings: Findings, parts: [Shape], number: Int) -> Shape {
  require parts.size > 0

  // The joined axis is as long as the parts' together, and the others are as in every part.
  claim every sizes: Sizes {
    joined = if number < 0 { number + parts[0].size } else { number }
    if succeeds and findings.admit(sizes) {
      (old findings).admit(sizes)
        and (every part in parts { agree(result, part, joined, sizes) })
        and result[joined].value(sizes) == length_along(parts, joined, sizes)
    }
  }

  claim every sizes: Sizes {
    joined = if number < 0 { number + parts[0].size } else { number }
    if fails and findings.admit(sizes) {
      not (0 <= joined < parts[0].size and all_agree(parts, joined, sizes))
    }
  }

  axis = shapes.find_axis(parts[0], number)
  var shape = common_shape(edit findings, parts, skipped: axis), length = poly.int(0)
  for part in parts { length = length.plus(part[axis]) }
  shape[axis] = quotients.recombined(findings, length)
  shape
}

// Joins arrays along a new axis.
pub fn stack(edit findings: Findings, parts: [Shape], number: Int) -> Shape {
  require parts.size > 0

  // The new axis counts the parts, and the others are as in every part.
  claim every sizes: Sizes {
    added = if number < 0 { number + parts[0].size + 1 } else { number }
    if succeeds and findings.admit(sizes) {
      (old findings).admit(sizes)
        and result[added].value(sizes) == parts.size
        and every part in parts { agree(result.without(added), part, none, sizes) }
    }
  }

  claim every sizes: Sizes {
    added = if number < 0 { number + parts[0].size + 1 } else { number }
    if fails and findings.admit(sizes) {
      not (0 <= added <= parts[0].size and all_agree(parts, none, sizes))
    }
  }

  rank = parts[0].size + 1
  if not -rank <= number < rank {
    fail Misfit { problem: "a new axis can't be number {number} in {shapes.show(parts[0])}" }
  }

  var shape = common_shape(edit findings, parts, skipped: none)
  shape.insert(number.floor_mod(rank), poly.int(parts.size))
  shape
}
