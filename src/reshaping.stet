// Operations that regroup an array's elements into other axes.
import ./broadcasting { could_be_one, is_one }
import ./constraint
import ./dividends
import ./findings { Findings }
import ./poly { Poly, Sizes }
import ./quotients
import ./shapes { Shape }

spec fn elements(shape: [Poly], sizes: Sizes) -> Int {
  last = shape.last() else return 1
  elements(shape[..shape.size - 1], sizes) * last.value(sizes)
}

proof fn elements_of_join(front: [Poly], back: [Poly], sizes: Sizes) {
  claim elements(front + back, sizes) == elements(front, sizes) * elements(back, sizes)

  if back.size > 0 { elements_of_join(front, back[..back.size - 1], sizes) }
}

fn element_count(shape: [Poly]) -> Poly {
  claim every sizes: Sizes { result.value(sizes) == elements(shape, sizes) }

  var count = poly.int(1)
  for length in shape { count = length.times(count) }

  count
}

// Two counts, each of which has been divided by `common`.
data Ratio { before: Poly, after: Poly, common: Poly }

// Compares two shapes' element counts, leaving out the lengths that divide both. That keeps an
// axis that the reshape doesn't touch out of its condition.
fn ratio_of(source: [Poly], target: [Poly]) -> Ratio {
  claim every sizes: Sizes {
    elements(source, sizes) == result.before.value(sizes) * result.common.value(sizes)
      and elements(target, sizes) == result.after.value(sizes) * result.common.value(sizes)
  }

  var before = element_count(source), after = element_count(target), common = poly.int(1)
  for length in source + target {
    if (before.divide_exactly(length), after.divide_exactly(length)) is (some(left), some(right)) {
      before = left
      after = right
      common = length.times(common)
    }
  }

  Ratio { before, after, common }
}

// `given` is the new shape. If there's a `gap`, it lacks an axis there, whose length is inferred.
pub fn reshape(edit findings: Findings, source: [Poly], given: [Poly], gap: Size?) -> Shape {
  require gap is none or gap is some(at) and at <= given.size

  // No element is gained or lost, for any sizes that meet the conditions.
  claim every sizes: Sizes {
    if succeeds and findings.admit(sizes) {
      (old findings).admit(sizes) and elements(result, sizes) == elements(source, sizes)
    }
  }

  // The axes that were given are kept.
  claim if succeeds {
    given == if gap is some(at) { result.without(at) } else { result }
  }

  claim every sizes: Sizes {
    if fails and gap is none and findings.admit(sizes) and elements(source, sizes) >= 1 {
      elements(given, sizes) != elements(source, sizes)
    }
  }

  ratio = ratio_of(source, given)
  (top, bottom) =
    (quotients.recombined(findings, ratio.before), quotients.recombined(findings, ratio.after))
  before = quotients.recombined(findings, element_count(source))
  after = quotients.recombined(findings, element_count(given))
  at = gap else {
    findings.need(
      constraint.equal(top, bottom),
      "the element counts, {before} and {after}, must match",
    )
    return given
  }

  purpose = "the element count, {before}, must be a multiple of {after}"
  inferred = quotients.exact(edit findings, top, bottom, purpose)
  inserted(given, at, inferred)
}

fn inserted(shape: [Poly], at: Size, length: Poly) -> Shape {
  require at <= shape.size

  claim result.size == shape.size + 1 and result.without(at) == shape
  claim every sizes: Sizes {
    elements(result, sizes) == elements(shape, sizes) * length.value(sizes)
  } by {
    elements_of_join(shape[..at], shape[at..], sizes)
    elements_of_join(shape[..at] + [length], shape[at..], sizes)
  }

  shape[..at] + [length] + shape[at..]
}

// Says that `kept` is `shape` without some of its axes, and has the others in their order.
spec fn keeps_order(kept: [Poly], shape: [Poly]) -> Bool {
  if kept.size == 0 { return true }
  last = shape.last() else return false
  keeps_order(kept, shape[..shape.size - 1])
    or kept.last() == last and keeps_order(kept[..kept.size - 1], shape[..shape.size - 1])
}

proof fn order_of_others(shape: [Poly], axes: [Size]) {
  claim keeps_order(shapes.other_axes(shape, axes), shape)

  if shape.size > 0 { order_of_others(shape[..shape.size - 1], axes) }
}

proof fn elements_of_others(shape: [Poly], axes: [Size], sizes: Sizes) {
  require every axis in axes {
    if axis < shape.size { shape[axis].value(sizes) == 1 }
  }

  claim elements(shapes.other_axes(shape, axes), sizes) == elements(shape, sizes)

  if shape.size > 0 { elements_of_others(shape[..shape.size - 1], axes, sizes) }
}

// Removes axes that have to have length 1.
pub fn squeeze(edit findings: Findings, shape: [Poly], numbers: [Int]) -> Shape {
  claim if succeeds { keeps_order(result, shape) }
  claim every sizes: Sizes {
    if succeeds and findings.admit(sizes) {
      (old findings).admit(sizes) and elements(result, sizes) == elements(shape, sizes)
    }
  }

  axes = shapes.find_axes(shape, numbers)
  for at, axis in axes {
    invariant every sizes: Sizes {
      if findings.admit(sizes) {
        (old findings).admit(sizes)
          and every done in axes[..at] { done < shape.size and shape[done].value(sizes) == 1 }
      }
    }

    needed = constraint.equal(shape[axis], poly.int(1))
    findings.need(needed, "axis {axis}, of length {shape[axis]}, must be 1 to be removed")
  }

  prove every sizes: Sizes {
    if findings.admit(sizes) {
      elements(shapes.other_axes(shape, axes), sizes) == elements(shape, sizes)
    }
  } by {
    elements_of_others(shape, axes, sizes)
  }

  proof order_of_others(shape, axes)
  shapes.without_axes(shape, axes)
}

spec fn has_no_empty_axis(shape: [Poly], sizes: Sizes) -> Bool {
  every length in shape { length.value(sizes) >= 1 }
}

spec fn without_ones(shape: [Poly], sizes: Sizes) -> [Poly] {
  last = shape.last() else return []
  earlier = without_ones(shape[..shape.size - 1], sizes)
  if last.value(sizes) == 1 { earlier } else { earlier + [last] }
}

// Removes every axis of length 1. No one shape is right for an axis that's 1 for only some inputs,
// so that's kept, on the condition that it's longer.
pub fn squeeze_all(edit findings: Findings, shape: [Poly]) -> Shape {
  claim succeeds and keeps_order(result, shape)
  claim every sizes: Sizes {
    if findings.admit(sizes) { (old findings).admit(sizes) }
  }

  // It's the right shape for all sizes that meet the conditions, and no element is gained or lost.
  claim every sizes: Sizes {
    if succeeds and findings.admit(sizes) and has_no_empty_axis(shape, sizes) {
      result == without_ones(shape, sizes) and elements(result, sizes) == elements(shape, sizes)
    }
  }

  // It asks nothing of sizes for which it's the right shape.
  claim every sizes: Sizes {
    if succeeds and (old findings).admit(sizes) and result.all(length => length.value(sizes) >= 2) {
      findings.admit(sizes)
    }
  }

  var kept: Shape = []
  for axis, length in shape {
    if stays(edit findings, axis, length) { kept.push(length) }
  }

  kept
}

// Returns whether `squeeze(x)` keeps an axis, and lists the condition for that if it needs one.
fn stays(edit findings: Findings, axis: Size, length: Poly) -> Bool {
  if is_one(findings, length) { return false }
  if not could_be_one(findings, length) { return true }
  longer = constraint.at_least(length, poly.int(2))
  if findings.rule_out(longer) { return false }

  // The facts miss that `n < 2*k` keeps `n // k` below 2, and comparing the dividend doesn't. That
  // goes through every listed condition, so it's only done here, where a miss would give the result
  // an axis that it never has.
  if dividends.contradict(findings, longer.difference) { return false }
  findings.need(
    longer,
    "axis {axis}, of length {length}, must be 2 or more to be kept",
    :unsqueezed,
  )
  true
}
