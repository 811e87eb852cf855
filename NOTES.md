# Notes

## Open questions
None.

## Rules that must always hold
Each of these holds inside and across calls, with or without `--size`. Comments in the tests cite
them by number.

1. If my inputs meet the conditions in the report, my program runs, and every array has the shape
   that the report gives. That includes `//` and `%`, which round down whatever the dividend's sign.
2. Two differently named sizes are never taken to be equal unless the report's conditions say so.
3. A reshape or a `squeeze` never gains or loses an element, and `squeeze` keeps the remaining axes
   in their order.
4. Sizes are exact. The order of factors and terms never matters, and no number is rounded or
   overflows.
5. An operation is only said to be unable to work if no inputs that meet the listed conditions get
   past it.
6. I'm never told that all is well when no inputs can meet the conditions.
7. A column combined with a row by accident, as in `[n, 1] - [n]`, never passes without a warning.
8. Giving sizes with `--size` never leaves an operation without a warning if the check reaches it
   and it had one without them.
9. A call gives the shapes, conditions, warnings and verdict that I'd get by assigning its
   arguments, body and results in its place, under fresh names.
10. Lining up the wrong axes is warned about in `@` and `broadcast_to` as it is in arithmetic.
11. Naming a reshape's -1 never changes the shapes or the verdict.

## Other rules
### The checker's choices
- `[m] + [n]` only asks for a 1, with a warning, if `m` and `n` can't be equal.
- An axis that may or may not be 1 is kept by `squeeze(x)` with no warning. Axes are settled from
  the first, so if `m + n == 3`, then `[m, n]` gives `[m]` and lists `m >= 2`.
- Later operations are judged under a chosen `m == n` or `m >= 2`. If an error lists such a
  condition among those it contradicts, it says that the line could also stretch or remove an axis,
  and how to check that. Of several, it names the last.
- A negative index or slice bound counts from the end. If its sign depends on the sizes, it's taken
  as negative when each of its terms is written with a minus, as in `-(k - 2)`, or when it can't be
  positive. Otherwise, as in `-k + 2`, it's taken as 0 or more. The choice is listed as a condition.
  A quotient is written with a minus if its dividend is, as in `-(k - j)//2`.

### Warnings
- With `--size`, an operation keeps the warnings that its numbers give it. If there are none, it
  gets those of a check without `--size`, as far as that check gets. An error there isn't reported.
- The wrong axes line up if the shorter shape doesn't match the end of the longer, and does match it
  from an earlier axis. Lengths are compared by what's known of them, and then as the report writes
  them without `--size`. An axis that's known to be 1 can stretch either way.
- If only the way they're written shows the wrong axes, and both sides are stretched too, the
  operation gets both warnings. An `@` gets both, whatever shows the wrong axes.
- An `@` is judged for the wrong axes by its batches' shapes alone, and not by any sum that went
  into them. `broadcast_to(a, shape)` is judged as `a + zeros(shape)` is, if `a` has fewer axes.
- A sum that's lined up with the wrong axis is followed through arithmetic and functions of each
  element. An array remembers the last 16 different sums that went into it.
- Stretching both sides counts as meant only if they have as many axes, and a `None` made every axis
  that one side stretches, in the same statement, or every axis that both stretch, anywhere. An axis
  stops counting once it's combined with one that no `None` made, or goes through anything but
  arithmetic and functions of each element. A `None` in an array that's passed or returned counts as
  an earlier statement's.

### The report
- A condition that follows from earlier ones isn't listed again, where the checker can show that.
- Shapes keep the names that the program wrote, even if a condition says that two are equal.
- That a divisor is 1 or more is listed as a condition. A dividend's sign never is.
- A dividend that can't be positive is turned around, so `-n // k` is shown as
  `-((k + n - 1) // k)`.
- If a dividend could be negative, a fixed limit on its quotient is listed as a condition on the
  dividend. So an axis of `(n - k) // s + 1` lists `n >= k`.
- A quotient isn't multiplied out if it would have over 1,000 more terms than its dividend. One
  whose formula is over 40 characters is shown as `$1`, `$2` and so on, with a legend.
- A condition of working out a declared length, such as the divisor's in `[t // k]`, quotes that
  length. Only the comparison with the array's shape quotes the parameter's or the result's row.
- An axis that follows `...` is reported by its number in the array.

### Reading a program
- Only an `input`, a `size` statement or a whole axis of a parameter introduces a size's name.
  Anywhere else, a new name is an error.
- A size or a number can be used as an array with no axes, as in `x / sqrt(width)`.
- A line ends with LF or CR LF. Any other carriage return is a syntax error, even in a comment.
- A syntax error anywhere stops the whole check. Other mistakes, such as an undefined name, are only
  found up to the first operation that cannot work. So is a `--size` that names no unknown size.
- These are syntax errors, even in a function that's never called: a name that two functions or two
  parameters have, a missing or stray `return`, a statement that a body can't have, more or fewer
  shapes after `->` than results, and `None`, `True` or `False` as a size in the shape of an input
  or a parameter.
- An expression can be 1,000 operations deep, to stay within the stack. A call is one operation
  deeper than its arguments, and than every expression in its function.
- A size's exponent is a number from 0 to 64, since powers are multiplied out. The number of an axis
  has to be fixed.

### Calls
- A call's arguments are matched as a built-in one's are, and worked out in the parameters' order.
  Each result is worked out, listed and checked before the next.
- A name that a body defines is the program's until that line. Functions have names of their own, so
  an array or a size can share one.
- For rule 9, an argument keeps a fresh name of its own, which the shapes after `->` use.
- A parameter's shape that has to be worked out, such as `(x @ w).shape`, may need the own sizes. So
  its number of axes is checked along with its lengths. That of `x.shape` is checked first.
