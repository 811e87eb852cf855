// Matrix products, by the rules of NumPy's `@`.
import ./broadcasting
import ./findings { Findings, Misfit }
import ./poly { Poly, Sizes }
import ./shapes { Shape }

// The axes before the last two, which hold a batch of matrices.
pub fn batch_axes(shape: [Poly]) -> [Poly] { shape[..max(shape.size - 2, 0)] }

// A vector acts as a row on the left and as a column on the right, and adds no axis to the result.
pub fn multiply(edit findings: Findings, left: [Poly], right: [Poly]) -> Shape {
  // A row on the left is as long as a column on the right, for any sizes that meet the conditions.
  claim every sizes: Sizes {
    if succeeds and findings.admit(sizes) {
      column = if right.size == 1 { right[0] } else { right[right.size - 2] }
      left[left.size - 1].value(sizes) == column.value(sizes)
    }
  }

  if left.is_empty() or right.is_empty() {
    fail Misfit { problem: "a matrix product needs an axis on each side, so use `*` for a scalar" }
  }

  findings.need_equal(left[left.size - 1], right[max(right.size - 2, 0)], "the inner axes")
  var shape = broadcasting.combine(edit findings, batch_axes(left), batch_axes(right))
  if left.size >= 2 { shape.push(left[left.size - 2]) }
  if right.size >= 2 { shape.push(right[right.size - 1]) }
  shape
}
