# shapes

A long numerical job can fail in its last minute because two arrays don't fit, or give a wrong
answer because one was stretched by accident. `shapes` looks for such mistakes before the job runs.

You write the job's array operations in a small language that's like NumPy, with names such as
`rows` for the sizes that you don't know yet. `shapes` prints the shape of every array, the
conditions that your inputs must meet, warnings about suspicious broadcasting, and the first
operation that cannot work.

## Checking a program
Build the command, and give it a file:

    stet build -o out/shapes
    out/shapes examples/regression.shapes

That file has two mistakes:

    input x: [samples, features]
    input w: [weights, 1]
    input truth: [samples]

    loss = mean((x @ w - truth)**2)
    padded = concat([x, ones([samples, 1])], axis=1)
    guess = padded @ w

The report finds both. Each row starts with the number of its line in the file.

    Shapes
      1  x                                                 [samples, features]
      2  w                                                 [weights, 1]
      3  truth                                             [samples]
      5    x @ w                                           [samples, 1]
      5    x @ w - truth                                   [samples, samples]
      5    (x @ w - truth)**2                              [samples, samples]
      5  loss = mean((x @ w - truth)**2)                   []
      6    ones([samples, 1])                              [samples, 1]
      6  padded = concat([x, ones([samples, 1])], axis=1)  [samples, features + 1]

    Conditions
      5  features == weights  x @ w: the inner axes, features and weights, must match

    Warning on line 5: x @ w - truth stretches both sides
      [samples, 1] and [samples] are both repeated to fill a larger array.
      If that's meant, give both sides as many axes by using None, as in a[:, None] * b[None, :].

    Error on line 7: padded @ w cannot work
      The inner axes, features + 1 and weights, must match.
      That needs features + 1 == weights, which contradicts:
        features == weights  from line 5: x @ w

With no file, `shapes` reads standard input. `--size NAME=N` gives a size its real value, which the
report lists as a condition, and `--strict` makes a warning fail the check.

    echo 'input x: [m, n]' | out/shapes
    out/shapes examples/attention.shapes --strict --size width=768 --size heads=12

The exit code is 0 if the shapes fit, and 1 if they don't or that's undecided. It's 2 if the program
or the command line can't be read, and 3 if the report can't be written.

To build a copy to ship, use `stet release -o out/shapes`. That runs the proofs and tests first.

## The language
There's one statement on each line, though a line may break inside brackets. `#` starts a comment.

| Statement | Meaning |
|-|-|
| `input x: [rows, 2*k + 1]` | An input. New names in its shape become unknown sizes, each 1 or more |
| `size heads, window` | More unknown sizes |
| `size half = rows // 2` | A name for a size |
| `assume rows >= window` | A condition, with `==`, `<`, `<=`, `>` or `>=` |
| `y = x @ x.T` | An array. A name can be assigned again |
| `y: [rows, rows] = x @ x.T` | The same, with its shape checked |
| `def f(x):` … `return x` | A function, as described below |
| `p, q = f(x)` | The results of a function that gives several |

**Sizes** use `+ - * **`, `/` (which has to come out exactly), `//`, `%` and `x.shape[axis]`.
They're compared as exact polynomials, so `2*m*n` is the same size as `n*(m + m)`. A divisor is 1 or
more, and a dividend can have any sign. As in Python, `//` rounds down, `%` is from 0 to one less
than the divisor, and `-n // 2` means `(-n) // 2`.

A **shape** is a list of sizes, or `x.shape`. `None`, `True` and `False` can't name a size, so for
Keras's `[None, None, 3]`, write `[h, w, 3]`.

**Arrays** follow NumPy, apart from the differences under [Limits](#limits).

| For | Write |
|-|-|
| Arithmetic, with broadcasting | `+ - * / // % **`, `maximum(a, b)`, `minimum(a, b)`, `broadcast_to(x, shape)` |
| Each element | `abs cos exp log relu sigmoid sign sin sqrt tanh` |
| Matrix products | `a @ b`, for vectors, matrices and batches of them |
| Slices | `x[1:-1, ::2]`, `x[..., 0]`, `x[:, None]` |
| Transposes | `x.T`, `transpose(x, [2, 0, 1])`, `swapaxes(x, 1, 2)` |
| Reshaping | `reshape(x, [rows, -1])`, `flatten(x)`, `squeeze(x)`, `squeeze(x, axis)` |
| Joining | `concat([a, b], axis=0)` or `concatenate`, `stack([a, b], axis=0)` |
| Reducing | `sum(x)`, `sum(x, axis=[0, 1], keepdims=True)`, and so `mean min max prod std var norm argmin argmax` |
| Along an axis | `softmax(x, axis)`, `cumsum`, `sort` |
| New arrays | `zeros(shape)`, `ones(shape)` |

In a reshape, one length can be -1, which means the rest. That's any length that comes to -1 from
numbers alone, even through named sizes and size parameters, as after `size rest = -1`. A length
that uses an unknown size or an array's axis has to be 1 or more, even with `--size`.

`squeeze(x)` removes every axis of length 1 and keeps the others in order, so `[1, 3, 1, 4]` gives
`[3, 4]`, and `[1, 1]` gives `[]`. That includes a length that the conditions so far make 1. An axis
that may or may not be 1 is kept, with a condition, so `[n, 1]` gives `[n]` if `n >= 2`. To check
the other case, say `assume n == 1` first, or give `--size n=1`. `squeeze(x, axis)` removes just
that axis, or a list of them, and asks nothing of the others. An axis that's a quotient is removed
if a condition so far keeps its dividend below twice its divisor, as `n < 2*k` does for `n // k`.

## Functions

    def pool(x: [..., t], k: size) -> [..., t / k]:
        return x[..., ::k]

    def dense(x: [..., n], w: [n, m]) -> [..., m]:
        return x @ w

    input x: [rows, 12]
    input w: [inputs, classes]
    y = dense(pool(x, k=4), w)

In the report, a call has a row for each parameter, for its body and for each result. A line inside
a call is given as a path, so `9>5>2` would be line 2, called from line 5, called from line 9.

    Shapes
        7  x                           [rows, 12]
        8  w                           [inputs, classes]
      9>1  x = x                       [rows, 12]
      9>1  k                           = 4
      9>2  return x[..., ::k]          [rows, 3]
        9    pool(x, k=4)              [rows, 3]
      9>4  x = pool(x, k=4)            [rows, 3]
      9>4  w = w                       [inputs, classes]
      9>5  return x @ w                [rows, classes]
        9  y = dense(pool(x, k=4), w)  [rows, classes]

    Conditions
      9>4  inputs == 3  w = w: axis 0 and its declared length, inputs and 3, must match

    The shapes fit for all sizes of 1 or more that meet the condition.
      For example, inputs = 3.

A call gives the shapes, conditions and warnings that you'd get by assigning its arguments, body and
results in its place. examples/transformer.shapes is a longer example.

- **The body** has any assignments, `assume` and `size name = …`, and ends at its one `return`.
  Indentation doesn't matter. A function that's never called is only checked for syntax.
- **Results** are arrays. `return a, b` gives several, which only `p, q = f(x)` can take. A call
  with one result can stand wherever an array can.
- **A call** means the function defined above the line where it's written, or else the built-in one.
  So you can define your own `softmax`, and nothing can call itself.
- **Arguments** go by position, then by name. A parameter is an array, unless it's written
  `k: size`, which takes any size, even 0 or less.
- **Shapes** are optional, on a parameter and after `->`, where there's one for each result. They're
  checked like an assignment's, so nothing stretches. In these shapes only, a leading `...` stands
  for any axes or none. After `->`, a parameter's name means its argument, even if the body assigns
  it again, and any other name is read at the `return`.
- **Own sizes.** A name that's a whole axis of a parameter, and isn't itself a parameter, is the
  function's own size. A call first checks every parameter's number of axes. Then each own size
  takes the length of its first such axis, so `[2*d, d]` works, and then the lengths are checked in
  order. `--size` can't name an own size.
- **Names.** Parameters, own sizes and whatever the body defines last for that call, and hide the
  program's names. Any other name is the program's, as it stands at the call, and never a calling
  function's.

## Warnings
The report warns about three kinds of broadcasting that can run, but are probably mistakes.
- **Both sides are stretched,** as in `[n, 1] - [n]`, which gives `[n, n]`. To show that it's meant,
  spell out the axes, as in `a[:, None] * b[None, :]`.
- **The wrong axes line up,** as in `[m, n] + [m]`, or in `x / sum(x, 1)` even if `x` is square. The
  first is still warned about if `m` and `n` are known to be equal. To show that the last axis is
  meant, write `x + b[None, :]`. `broadcast_to` gets this warning too, and so do the batch axes of
  `@`, as in `[batch, heads, t, d] @ [batch, d, e]`, where the right side needs `[..., None, :, :]`.
- **It only works by stretching,** as in `x[1:] - x`, which needs exactly two rows.

An operation that's warned about without `--size` is warned about with it too, if the check gets
that far.

## Limits
### Differences from NumPy
- No axis is empty, so `x[1:]` needs two rows.
- A slice has to lie inside its axis, which the report lists as a condition. NumPy would shorten it.
- `argmax` and `argmin` take a list of axes, where NumPy's take only one.
- `norm(x, 1)` reads the 1 as an axis, where NumPy reads it as the kind of norm.

### Mistakes that get no warning
- A sum isn't followed through a transpose or `squeeze`. For a square `x`, the wrong
  `x.T / sum(x, 0)` passes `--strict`, and the right `x.T / sum(x, 1)` is warned about.
- An axis that's missing from the middle isn't noticed. `[b, h, t, t] + [b, t, t]` only lists the
  condition `h == b`.
- A `None` in the wrong place can pass as meant. For `p: [b, n, 1]` and `t: [b, n]`,
  `p - t[:, None]` gives `[b, n, n]`.
- A reshape is only judged by its element count, so one of `[b, t, d]` to `[t, b, d]` passes, though
  a transpose was probably meant.
- After a line that needs `--size`, such as `size s = 2**levels`, sizes that happen to be equal can
  hide the wrong axes. The check without sizes stops at that line, and the report doesn't say so.

### Errors that rest on a choice
Some conditions are the checker's own choices. It asks for `m == n` in `[m] + [n]`, which also runs
if either is 1, and for `n >= 2` in an axis that `squeeze(x)` keeps. So a program that "cannot work"
may run with other sizes. To check those, use `assume` or `--size`.
- An error may rest on such a choice without saying so. That happens for `y[m:]` where `y` is
  `[m] * [n]`, and for `y: [] = squeeze(x)` where `x` is `[n, 1]`.
- If two lengths can't be equal and either could be 1, the checker asks that of the right one. So
  `a + b` can lead to an error that `b + a` doesn't.

### Undecided programs
No method can settle every question about sizes. If the checker can neither meet the conditions nor
show that they contradict each other, it says "Undecided". That can happen to a program that does
run. Giving every size with `--size` always settles it.

Where sizes are divided by fixed numbers, however large, the shapes fit if the least sizes that keep
those quotients at 1 or more meet every condition. So `reshape(x, [n // 4, -1])` of `[n, 768]` fits,
with n = 4, though a report's example isn't always the least. It can be "Undecided" if:
- only larger sizes will do, as for that reshape after `assume n > 200`
- no sizes are the least, as for `(h*w) // 256`, and the one choice that's tried doesn't do
- a dividend falls and rises as a size grows, as in `(n % 1000) // 4`, and the least is missed

### Axes that `squeeze(x)` misses
`squeeze(x)` can miss an axis that the conditions make 1 if:
- the axis is a product of quotients, as in `(h // k)*(w // k)`, or only equals a quotient
- it takes several conditions to keep the dividend down, and a factor cancels, as for
  `(n*s) / (k*s)` after `assume n*s <= j` and `assume j < 2*k*s`
- it takes several conditions, and hundreds of others share their sizes

It then lists a condition that no input can meet, so a program that runs ends in "Undecided" or in a
later error. To get past that, assume that the axis is 1, or name it with `squeeze(x, axis)`.

### Slow programs
A check has no time limit, since one would refuse valid programs. Most take well under a second, but
these kinds are slow:
- **High powers of long sums,** which are multiplied out. `(a + b + c + d + e)**64` has 800,000
  terms, and takes too long to be of use.
- **Many conditions or quotients that share a size.** 100 of them can take 15 s, and 400 far longer.
- **Long chains of strided slices or layers,** above all if the strides are named. Ten such layers
  take about 3 s, and 100 slices by `[1::2]` about 5 s.
- **Calls that multiply,** since each one is followed and listed. 18 functions that each call the
  one before twice take 2 s, and give a report of 100 MB. Each one more doubles that.

`--size` doesn't speed these up, since the program is also checked without it, for its warnings.

## What's proved, and what's tested
In short, it's proved that the checker's reasoning about sizes reaches no false conclusion, and that
broadcasting, a matrix product, a slice, a join or a reshape gives the right shape if the conditions
are met. Reading a program, following it from line to line and through calls, choosing the warnings
and printing the report are only tested. So no proof covers a program from its text to its report.

`stet prove` runs the proofs, and `stet test --scripts` runs the tests.

### Proved, for all sizes
Each proof is about one operation, and about the sizes that meet "the conditions". Those are the
ones that the checker has recorded by the end of that operation, including its own choices.

These hold of the reasoning about sizes:
- Adding, subtracting, multiplying and dividing polynomials is exact.
- Whenever the checker concludes that two sizes are equal, or that one is at least another, that
  follows from the conditions. Whenever it rules a condition out, no sizes meet it along with them.

These hold of the operations:
- If one of these is accepted, then under the conditions it runs, and gives what NumPy would:
  - arithmetic on two arrays, `broadcast_to` and a matrix product, with its batch axes
  - slices, indexes, `None` and `...`, on any axis, including the length of each slice
  - `concat`, including the joined axis, and `stack`
  - a reshape, which keeps the element count and the axes that it's given
  - the quotient of two sizes, by `/` or `//`, whatever the dividend's sign
  - `squeeze(x)`, as long as no axis of `x` is empty
- `squeeze` keeps the remaining axes in their order, and under the conditions it keeps the element
  count. For `squeeze(x)`, the count is proved as long as no axis is empty.
- `squeeze(x)` itself is never refused, and asks nothing but that each axis that it keeps is 2 or
  more.
- `//` asks nothing of the inputs but a divisor of 1 or more.
- If a declared shape is accepted, then under the conditions it's the array's shape, or after a
  leading `...`, its last axes. Comparing those asks nothing of the axes before them.
- None of those operations, once accepted, has dropped or weakened an earlier condition.
- If one of these is refused, it can't run for any sizes that meet the conditions: arithmetic,
  `broadcast_to`, a matrix product, a slice or an index of one axis, `concat`, `stack`, a declared
  shape, and a reshape without `-1` of an array that isn't empty. Here a slice that's empty or
  leaves its axis counts as unable to run, though NumPy allows it.

These hold of what's reported:
- There are no hidden conditions: inputs that meet those that the report lists meet all that the
  checker recorded.
- Rearranging a condition for the report doesn't change what it says. For `a % b == 0`, that rests
  on `b` being 1 or more, and on the checker being right about the sign of `a`.
- If there are no conditions to list, the answer is never "Undecided".
- With `--size`, a program is checked both with the sizes and without them. If the check with them
  reaches an operation, and either check warns about it, it keeps a warning. Matching up the two
  checks' operations is only tested.

### Checked on every run
The command panics if one of these is false.
- Before the checker says that the shapes fit, it finds inputs that meet every recorded condition.
- Each quotient has a name of its own, and each root that the search takes is exact. The proofs
  above rely on those two.

### Only tested
A separate model runs generated programs on small numbers, and is compared with the printed report.
That tests:
- All that joins the proved steps: that each operation is given the right operands, that no axis is
  empty, that the dividend of a `/` is only taken to be 0 or more if it is, and that the printed
  text says what was worked out.
- All the rest of a call: which value a name means, the lengths that own sizes take, and the first
  check of each parameter's number of axes.
- The shapes of transposes and reductions, which axes `squeeze(x, axis)` removes, which length of a
  reshape means the rest, and the values of `%`, `**` and `.shape`.
- That any other refusal is right, such as that of a division or of a reshape with `-1`, and that
  the conditions which an error lists do contradict each other.
- That the conditions ask no more than is needed, apart from the choices about stretching, signs
  and `squeeze` that NOTES.md describes.
- That a column with a row gets a warning, that giving every size settles the answer, and that the
  conditions then allow no other sizes.

Other generated cases test that:
- The order of terms and factors never matters, in polynomials and in subscripts.
- The wrong axes are warned about, in `@` and `broadcast_to` as in `+`, and `--size` keeps warnings.
- A call gives what writing it out in place does, and a named -1 what one in place does.
- The least sizes are found when they meet the conditions.
- `squeeze(x)` removes a quotient whose dividend is kept below twice its divisor. It isn't proved to
  notice every axis that the conditions make 1.

The parser, the other warnings, the rows and paths of calls, which function a name means, a body's
use of the program's arrays, and the command line are tested on examples.

## Finding your way in the code
| To see how it | Start at, in src/ |
|-|-|
| Reads the command line and a program | main.stet, syntax.stet |
| Follows a program and its calls | checker.stet, calls.stet |
| Works out an operation's shape | broadcasting.stet, products.stet, slicing.stet, joining.stet, reshaping.stet |
| Chooses the warnings | stretching.stet |
| Records conditions, and reasons about them | findings.stet, facts.stet |
| Looks for sizes that meet them | findings/example.stet |
| Writes the report | report.stet, blame.stet |

The tests of x.stet are beside it, in x.tests. The model is model.tests, and the tests that use it
on whole programs are in comparisons/. It repeats the checker's rules on purpose, as the spec
functions do, so keep them apart from the code that they check. NOTES.md has the rules that must
always hold.
