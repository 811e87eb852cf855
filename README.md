# shapes

Checks the array shapes of a numerical program without running it. Sizes are exact polynomials over
names such as `rows` and `samples`. The report gives every intermediate shape, the conditions that
the inputs must meet, warnings about suspicious broadcasting, and the first operation that cannot
work.

    stet release -o out/shapes    # builds it
    out/shapes examples/regression.shapes
    out/shapes examples/attention.shapes --size width=768 --size heads=12
    echo 'input x: [m, n]' | out/shapes

`--size NAME=N` gives a size its real value, and `--strict` makes a warning fail the check. The exit
code is 0 if the shapes fit, 1 if they don't or that's undecided, 2 if the program or the command
line can't be read, and 3 if the report can't be written.

## An example
examples/regression.shapes has two mistakes:

    input x: [samples, features]
    input w: [weights, 1]
    input truth: [samples]

    loss = mean((x @ w - truth)**2)
    padded = concat([x, ones([samples, 1])], axis=1)
    guess = padded @ w

Its report is:

    Shapes
      1  x                                                 [samples, features]
      2  w                                                 [weights, 1]
      3  truth                                             [samples]
      5    x @ w                                           [samples, 1]
      5    x @ w - truth                                   [samples, samples]
      5    (x @ w - truth)**2                              [samples, samples]
      5  loss = mean((x @ w - truth)**2)                   []
      6    ones([samples, 1])                              [samples, 1]
      6  padded = concat([x, ones([samples, 1])], axis=1)  [samples, features + 1]

    Conditions
      5  features == weights  x @ w: the inner axes, features and weights, must match

    Warning on line 5: x @ w - truth stretches both sides
      [samples, 1] and [samples] are both repeated to fill a larger array.
      If that's meant, give both sides as many axes by using None, as in a[:, None] * b[None, :].

    Error on line 7: padded @ w cannot work
      The inner axes, features + 1 and weights, must match.
      That needs features + 1 == weights, which contradicts:
        features == weights  from line 5: x @ w

## The language
There's one statement on each line, though a line may break inside brackets. `#` starts a comment.

| Statement | Meaning |
|-|-|
| `input x: [rows, 2*k + 1]` | An input. New names in its shape become unknown sizes, each 1 or more |
| `size heads, window` | More unknown sizes |
| `size half = rows // 2` | A name for a size |
| `assume rows >= window` | A condition, with `==`, `<`, `<=`, `>` or `>=` |
| `y = x @ x.T` | An array. A name can be assigned again |
| `y: [rows, rows] = x @ x.T` | The same, with its shape checked |

**Sizes** use `+ - * **`, `/` (which has to come out exactly), `//`, `%` and `x.shape[axis]`. A
**shape** is a list of sizes, or `x.shape`.

**Arrays** follow NumPy, except that no axis is empty and a slice has to lie inside its axis.

| For | Write |
|-|-|
| Arithmetic, with broadcasting | `+ - * / // % **`, `maximum(a, b)`, `minimum(a, b)`, `broadcast_to(x, shape)` |
| Each element | `abs cos exp log relu sigmoid sign sin sqrt tanh` |
| Matrix products | `a @ b`, for vectors, matrices and batches of them |
| Slices | `x[1:-1, ::2]`, `x[..., 0]`, `x[:, None]` |
| Transposes | `x.T`, `transpose(x, [2, 0, 1])`, `swapaxes(x, 1, 2)` |
| Reshaping | `reshape(x, [rows, -1])`, `flatten(x)`, `squeeze(x, axis)` |
| Joining | `concat([a, b], axis=0)` or `concatenate`, `stack([a, b], axis=0)` |
| Reducing | `sum(x)`, `sum(x, axis=[0, 1], keepdims=True)`, and so `mean min max prod std var norm argmin argmax` |
| Along an axis | `softmax(x, axis)`, `cumsum`, `sort` |
| New arrays | `zeros(shape)`, `ones(shape)` |

## Warnings
- **Both sides are stretched,** as in `[n, 1] - [n]`, which gives `[n, n]`. To show that it's meant,
  spell out the axes, as in `a[:, None] * b[None, :]`.
- **The wrong axes line up,** as in `[m, n] + [m]`, or in `x / sum(x, 1)` even if `x` is square.
- **It only works by stretching,** as in `x[1:] - x`, which needs exactly two rows.

## What's proved, and what's tested
Proved, for all sizes:
- Adding, subtracting, multiplying and dividing polynomials is exact.
- Whenever the checker concludes that two sizes are equal, or that one is at least another, that
  follows from the conditions that it has recorded.
- If a reshape is accepted, then under those conditions it keeps the element count.
- If arithmetic on two arrays is accepted, then under those conditions each pair of axes is equal or
  has a 1, and the result has NumPy's shape. Likewise a matrix product's inner axes are equal, and so
  are the axes that a join doesn't add up.

Checked on every run: before it says that the shapes fit, the checker finds sizes that meet every
recorded condition.

Only tested:
- That the printed report says what was recorded, that the remaining shapes are right, that an
  operation which is refused really cannot work, and that the conditions ask no more than is needed.
  Generated programs are run on small numbers by a separate model, and compared with the report.
- That the order of terms and factors never matters, on generated polynomials.
- The parser, the warnings and the command line, on examples.

No method can settle every question about polynomials. If the checker can neither meet the
conditions nor show that they contradict each other, it says "Undecided". Giving every size with
`--size` always settles it.
