# Reviews

## 2027-01-07, at b9f6658
Three bugs. Each refuses a program that runs. I found no program that was said to fit and doesn't.

**Tried.** 180,000 generated programs of inputs, divisions, slices, reshapes, joins, products and
`squeeze(x)`, against a model of my own with each size from 1 to 7. The shapes, conditions, examples
and the conditions that errors blame all agreed, and nothing panicked. 50,000 were also run with
operands swapped, which changed no exit code, and with every size given, which always gave the
model's verdict. By hand: functions, the warnings, a ResNet, U-Net, Swin and 98-layer transformer,
the deepest expressions, odd `--size` values, a BOM, CR LF, a link, a cut or doubled file, the
report piped back in, and a full disk.

### Bugs
1. **`squeeze(x)` keeps an axis that the conditions make 1.**

       input x: [n, 3]
       size k
       assume n < 2*k
       y = squeeze(mean(reshape(x, [-1, k, 3]), 1))
       z: [3] = y

   - Right: `y` is `[3]`, and the program fits. With `n < 2*k` and `n % k == 0`, `n / k` can only be
     1, and README.md and NOTES.md say that such an axis is removed. It does fit with
     `--size n=4 --size k=4`.
   - Seen: `y` is `[n / k, 3]`, which is wrong for every input that gets that far. The report lists
     `n / k >= 2`, which no input can meet, and says that line 5 cannot work. Exit 1. Without line
     5, it's "Undecided".
   - `squeeze(ones([n // k, 3]))` after the same `assume` does that too, and so does
     `squeeze(x[::k][::s])` for `x: [h]` after `assume h <= k*s`.

2. **A `-1` that reaches `reshape` through a name is refused.**

       def rows(x, n: size, d: size):
           return reshape(x, [n, d])
       input x: [6, 4]
       y = rows(x, -1, 8)

   - Right: `[3, 8]`, as in NumPy. README.md says that arrays follow NumPy, and that a size
     parameter takes any size, even 0 or less. Nothing says that the `-1` has to be written in
     place.
   - Seen: "Error on line 4>2: n cannot work. An axis of -1 must not be empty." Exit 1, against
     rule 5. `size rest = -1` and then `reshape(x, [rest, 8])` does the same.

3. **An error that rests on `m == n` from broadcasting doesn't always say so.**

       input scale: [m]
       input x: [n]
       y = scale * x
       z = y[m:]

   - Right: the error names `m == n` from line 3, and says that the line could also stretch.
     NOTES.md says that an error which rests on that condition says so, and this one does rest on
     it: the program fits with `--size m=1 --size n=5`.
   - Seen: just "y[m:] cannot work. The slice of an axis of m must not be empty."

### For the owner to decide
These are known or look deliberate, but could hurt.
- **A wrong sum can pass `--strict`.** For `x: [n, n]`, `x / sum(x, 1)` is warned about. But
  `x / squeeze(sum(x, 1, keepdims=True))`, the same mistake, isn't, and nor is `x.T / sum(x, 0)`.
  The correct `x.T / sum(x, 1)` is, and following that advice would make it wrong.
- **A column with a row can pass `--strict` if one side has a `None`.** For `p: [b, n, 1]` and
  `t: [b, n]`, `p - t[:, None]`, a slip for `t[..., None]`, gives `[b, n, n]` with no warning.
- **Giving every size can still take minutes.** 34 convolutions of a 224 by 224 image, which share a
  named kernel, stride and padding, took 158 s with all six sizes given, and 20 took 31 s. With
  those three written as numbers, the 34 take under 0.1 s.
- **An error about the number of axes doesn't point to `squeeze`.** For `x: [n, 1]`,
  `z: [] = squeeze(x)` "cannot work", with no hint that it does when `n` is 1.
- **"Undecided" can come from a short program that runs.** One is `input x: [b, c]`, `size a`,
  `assume c // b >= 1`, `z = reshape(x, [a + c, 4, -1])`, which runs with a = b = c = 8.

## 2027-01-07, second review, at 19b00b7
Two more bugs. Both let a mistake pass `--strict`. The code hasn't changed since the review above,
so its findings still stand.

**Tried.** 68,000 generated programs, many with functions: own sizes, `...`, size parameters,
several results, hidden names and shapes after `->`. Each was run with no sizes, some and all,
against a model of my own with each size from 1 to 6. So were 60,000 of nested divisions with open
signs, without `--size`, where swapping terms and factors changed no verdict. The shapes, conditions
and examples agreed, apart from "Undecided", and no `--size` lost a warning. 278,000 programs with
damaged tokens gave no panic. By hand: the warnings on each operation that stretches, calls nested
through declared shapes and unpacking, and 30 long jobs such as FFTs, wavelets, folds and an
unrolled RNN, which each took under 2 s. NumPy isn't here, so the model has its rules as I know
them.

### Bugs
1. **The wrong axes get no warning in a batched `@`, or in `broadcast_to`.**

       input q: [batch, heads, t, d]
       input w: [batch, d, e]
       y = q @ w

   - Right: "may line up the wrong axes", and exit 1 with `--strict`. The batch `[batch]` doesn't
     match the end of `[batch, heads]`, and does match it from axis 0, which is NOTES.md's rule.
     Neither it nor README.md limits that to arithmetic. `[batch, heads] * [batch]` is warned about,
     and so is an `@` whose batches both stretch.
   - Seen: no warning, and exit 0. Without `--size` it does list `heads == batch`. With
     `--strict --size batch=8 --size heads=8` nothing shows at all, and that's just when the job
     runs and is wrong: each head gets another sample's weights.
   - `x + broadcast_to(b, x.shape)` for `x: [m, n]` and `b: [m]` does the same with
     `--size m=512 --size n=512`. So does `x / broadcast_to(sum(x, 1), x.shape)` for `x: [n, n]`,
     with no sizes given.

2. **`None` in a shape becomes a size, so every `None` is the same length.** It's how Keras writes
   an axis of any length.

       input img: [None, None, 3]
       y = img + swapaxes(img, 0, 1)

   - Right: exit 2, as `size None` gets with "expected a name, but found `None`". Or, if it's to
     mean any length, a condition that the two are equal. This can't run on a 480 by 640 image.
   - Seen: "The shapes fit for all sizes of 1 or more", with no condition or warning. Exit 0.
   - `def f(x: [None, None, 3])` refuses `[480, 640, 3]`, as "640 and 480 must match". And after
     `input x: [None, 3]` and `input v: [m]`, `v[:None]` is `[None]` with `m >= None`, where NumPy
     gives `[m]`.

### For the owner to decide
These are known or look deliberate, but could hurt.
- **Everyday reshapes with `//` and `-1` are "Undecided", and exit 1.** README.md allows that, but
  these are far more ordinary than the case above, and each runs with the least sizes it allows:
  - `reshape(x, [n // 4, -1])` for `x: [n, 768]`
  - patches, `reshape(x, [b, (h // 16)*(w // 16), -1])` for `x: [b, h, w, 3]`
  - heads, `reshape(x, [b, t, -1, d // heads])` for `x: [b, t, d]`, with `--size heads=32`. With
    12 heads it fits.
- **One line that needs `--size` hides the wrong axes on every later line.** For `x: [m, n]` and
  `b: [m]`, `x + b` passes `--strict` with m = n = 512 if `size s = 2**levels` comes first. So it
  does after `v: [m] = squeeze(p)` for `p: [batch, m]`, with `--size batch=1`. The report doesn't
  say that the check by names stopped there.
- **An attention mask that lacks its head axis gets no warning.** `[b, h, t, t] + [b, t, t]` only
  lists `h == b`, and shows nothing with `--size b=8 --size h=8`. NOTES.md's rule doesn't cover an
  axis that's missing from the middle.
- **When either side could be the 1, the order of the operands decides the verdict.** For `x: [5]`,
  `a = x[:k]` and `b = x[k:]`, `b + a` and then `b[1:]` fits. `a + b` and then `b[1:]` "cannot
  work", with no hint that the other side could stretch. Both run with k = 1.
- **Two reductions differ from NumPy's.** `argmax(x, [0, 1])` fits, though NumPy takes one axis
  there. `norm(x, 1)` reduces axis 1, though NumPy reads the 1 as `ord` and gives a scalar.
