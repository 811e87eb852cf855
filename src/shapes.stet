// What each operation does to a shape, and what it needs of its operands.
import ./constraint
import ./findings { Findings, Misfit }
import ./poly { Poly, Sizes }

// The length of each axis. The conditions make every one at least 1.
pub type Shape = List<Poly>

pub fn show(shape: [Poly]) -> Text { "[{shape.map(length => "{length}").join(", ")}]" }

// Of two lengths that are equal, returns the one to show: a number, or else the first.
pub fn plainer(first: Poly, second: Poly) -> Poly {
  if second.as_number() is none { first } else { second }
}

pub fn need_filled(edit findings: Findings, length: Poly) {
  claim every sizes: Sizes {
    if findings.admit(sizes) {
      (old findings).admit(sizes) and succeeds == (length.value(sizes) >= 1)
    }
  }

  findings.need(constraint.at_least(length, poly.int(1)), "an axis of {length} must not be empty")
}

spec fn are_equal(first: [Poly], second: [Poly], sizes: Sizes) -> Bool {
  first.size == second.size
    and every axis in 0..first.size { first[axis].value(sizes) == second[axis].value(sizes) }
}

spec fn ends_with(shape: [Poly], end: [Poly], sizes: Sizes) -> Bool {
  end.size <= shape.size and every at in 0..end.size {
    shape[shape.size - end.size + at].value(sizes) == end[at].value(sizes)
  }
}

// A declared shape `is_open` if it starts with `...`, which stands for any axes or none.
pub fn has_rank(shape: [Poly], declared: Int, is_open: Bool) -> Bool {
  shape.size == declared or is_open and shape.size > declared
}

pub fn not_as_declared(shape: [Poly], declared: Str) -> Misfit {
  Misfit { problem: "its shape is {show(shape)}, but {declared} is declared" }
}

fn show_open(end: [Poly]) -> Text { "[...{end.map(length => ", {length}").join("")}]" }

// Checks a shape against the one that an assignment, a parameter or a result declares.
pub fn need_declared(edit findings: Findings, shape: [Poly], declared: [Poly], is_open: Bool) {
  claim every sizes: Sizes {
    if findings.admit(sizes) and not is_open {
      (old findings).admit(sizes) and succeeds == are_equal(shape, declared, sizes)
    }
  }

  claim every sizes: Sizes {
    if findings.admit(sizes) and is_open {
      (old findings).admit(sizes) and succeeds == ends_with(shape, declared, sizes)
    }
  }

  // It asks for nothing more, so the axes that `...` stands for can have any lengths.
  claim every sizes: Sizes {
    if is_open and (old findings).admit(sizes) and ends_with(shape, declared, sizes) {
      succeeds and findings.admit(sizes)
    }
  }

  if not has_rank(shape, declared.size, is_open) {
    fail not_as_declared(shape, if is_open { show_open(declared) } else { show(declared) })
  }

  skipped = shape.size - declared.size
  for at, length in declared {
    findings.need_equal(shape[skipped + at], length, "axis {skipped + at} and its declared length")
  }
}

// Returns the position of the axis with this number. A negative one counts from the end.
pub fn find_axis(shape: [Poly], number: Int) -> Size {
  claim succeeds == (-shape.size <= number < shape.size)
  claim if succeeds {
    result < shape.size and (result == number or result == number + shape.size)
  }

  if not -shape.size <= number < shape.size {
    fail Misfit { problem: "there's no axis {number} in {show(shape)}" }
  }

  if number < 0 { number + shape.size } else { number }
}

pub fn find_axes(shape: [Poly], numbers: [Int]) -> List<Size> {
  var axes = Set<Size>()
  for number in numbers {
    axis = find_axis(shape, number)
    if axes.has(axis) { fail Misfit { problem: "axis {axis} is named twice" } }
    axes.add(axis)
  }

  axes.keys()
}

pub fn transpose(shape: [Poly], order: [Int]) -> Shape {
  axes = find_axes(shape, order)
  if axes.size != shape.size {
    fail Misfit { problem: "the order must name all {shape.size} axes of {show(shape)}" }
  }

  axes.map(axis => shape[axis])
}

pub fn swap_axes(shape: [Poly], first: Int, second: Int) -> Shape {
  var swapped = copy shape
  swapped.swap(find_axis(shape, first), find_axis(shape, second))
  swapped
}

pub spec fn other_axes(shape: [Poly], axes: [Size]) -> [Poly] {
  last = shape.last() else return []
  earlier = other_axes(shape[..shape.size - 1], axes)
  if axes.has(shape.size - 1) { earlier } else { earlier + [last] }
}

pub fn without_axes(shape: [Poly], axes: [Size]) -> Shape {
  claim result == other_axes(shape, axes)

  var kept: Shape = []
  for axis, length in shape {
    if not axes.has(axis) { kept.push(length) }
  }

  kept
}

// Returns the shape of a sum over some axes, with those axes kept at length 1.
pub fn collapsed(shape: [Poly], axes: [Size]) -> Shape {
  var kept = copy shape
  for axis in axes { kept[axis] = poly.int(1) }
  kept
}
