// Matrix products, by the rules of NumPy's `@`.
import ./broadcasting
import ./findings { Findings, Misfit }
import ./poly { Poly, Sizes }
import ./shapes { Shape }

// The axes before the last two, which hold a batch of matrices.
pub fn batch_axes(shape: [Poly]) -> [Poly] { shape[..max(shape.size - 2, 0)] }

spec fn without_last(shape: [Poly], count: Int) -> [Poly] {
  if 0 <= count <= shape.size { shape[..shape.size - count] } else { [] }
}

// Says that a row on the left is as long as a column on the right.
spec fn inner_axes_match(left: [Poly], right: [Poly], sizes: Sizes) -> Bool {
  if left.is_empty() or right.is_empty() { return false }
  column = if right.size == 1 { right[0] } else { right[right.size - 2] }
  left[left.size - 1].value(sizes) == column.value(sizes)
}

// The left side's rows and the right side's columns, of which a vector has none to give.
spec fn outer_axes(left: [Poly], right: [Poly]) -> [Poly] {
  rows = if left.size >= 2 { left[left.size - 2..left.size - 1] } else { [] }
  columns = if right.size >= 2 { right[right.size - 1..] } else { [] }
  rows + columns
}

// A vector acts as a row on the left and as a column on the right, and adds no axis to the result.
pub fn multiply(edit findings: Findings, left: [Poly], right: [Poly]) -> Shape {
  // The result has the two batches broadcast together, and then the outer axes.
  claim every sizes: Sizes {
    if succeeds and findings.admit(sizes) {
      batch = without_last(result, outer_axes(left, right).size)
      (old findings).admit(sizes)
        and inner_axes_match(left, right, sizes)
        and broadcasting.combine_to(without_last(left, 2), without_last(right, 2), batch, sizes)
        and result == batch + outer_axes(left, right)
    }
  }

  claim every sizes: Sizes {
    if fails and findings.admit(sizes) {
      not inner_axes_match(left, right, sizes)
        or not broadcasting.can_combine(without_last(left, 2), without_last(right, 2), sizes)
    }
  }

  if left.is_empty() or right.is_empty() {
    fail Misfit { problem: "a matrix product needs an axis on each side, so use `*` for a scalar" }
  }

  findings.need_equal(left[left.size - 1], right[max(right.size - 2, 0)], "the inner axes")
  var shape = broadcasting.combine(edit findings, batch_axes(left), batch_axes(right))
  if left.size >= 2 { shape.push(left[left.size - 2]) }
  if right.size >= 2 { shape.push(right[right.size - 1]) }
  shape
}
