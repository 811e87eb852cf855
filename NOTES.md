# Notes

## Open questions about the spec
- **Can an axis be empty?** The spec doesn't say. Here it can't: every named size and every axis is
  1 or more, so `x[1:]` needs two rows. An empty array in a long job is nearly always a mistake.
- **May a named size be stretched?** `[n] + [m]` also runs when `n` or `m` happens to be 1. The
  checker asks for `n == m`, and only asks for a 1, with a warning, if they can't be equal. Later
  operations are judged under that condition.
- **What does a slice past the end do?** NumPy shortens it silently, which gives a size that isn't a
  polynomial. Here the bounds have to lie inside the axis, and that's reported as a condition.

## Rules that must always hold
1. If my inputs meet the conditions in the report, my program runs, and every array has the shape
   that the report gives.
2. Two differently named sizes are never taken to be equal unless the report's conditions say so.
3. A reshape never gains or loses an element.
4. Sizes are exact. The order of factors and terms never matters, and no number is rounded or
   overflows.
5. An operation is only said to be unable to work if no inputs that meet the conditions before it
   get past it.
6. I'm never told that all is well when no inputs can meet the conditions.
7. A column combined with a row by accident, as in `[n, 1] - [n]`, never passes without a warning.
