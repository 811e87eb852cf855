# Reviews

## 2027-01-07, at b9f6658
Three bugs. Each refuses a program that runs. I found no program that was said to fit and doesn't.

**Tried.** 180,000 generated programs of inputs, divisions, slices, reshapes, joins, products and
`squeeze(x)`, against a model of my own with each size from 1 to 7. The shapes, conditions, examples
and the conditions that errors blame all agreed, and nothing panicked. 50,000 were also run with
operands swapped, which changed no exit code, and with every size given, which always gave the
model's verdict. By hand: functions, the warnings, a ResNet, U-Net, Swin and 98-layer transformer,
the deepest expressions, odd `--size` values, a BOM, CR LF, a link, a cut or doubled file, the
report piped back in, and a full disk.

### Bugs
1. **`squeeze(x)` keeps an axis that the conditions make 1.**

       input x: [n, 3]
       size k
       assume n < 2*k
       y = squeeze(mean(reshape(x, [-1, k, 3]), 1))
       z: [3] = y

   - Right: `y` is `[3]`, and the program fits. With `n < 2*k` and `n % k == 0`, `n / k` can only be
     1, and README.md and NOTES.md say that such an axis is removed. It does fit with
     `--size n=4 --size k=4`.
   - Seen: `y` is `[n / k, 3]`, which is wrong for every input that gets that far. The report lists
     `n / k >= 2`, which no input can meet, and says that line 5 cannot work. Exit 1. Without line
     5, it's "Undecided".
   - `squeeze(ones([n // k, 3]))` after the same `assume` does that too, and so does
     `squeeze(x[::k][::s])` for `x: [h]` after `assume h <= k*s`.

2. **A `-1` that reaches `reshape` through a name is refused.**

       def rows(x, n: size, d: size):
           return reshape(x, [n, d])
       input x: [6, 4]
       y = rows(x, -1, 8)

   - Right: `[3, 8]`, as in NumPy. README.md says that arrays follow NumPy, and that a size
     parameter takes any size, even 0 or less. Nothing says that the `-1` has to be written in
     place.
   - Seen: "Error on line 4>2: n cannot work. An axis of -1 must not be empty." Exit 1, against
     rule 5. `size rest = -1` and then `reshape(x, [rest, 8])` does the same.

3. **An error that rests on `m == n` from broadcasting doesn't always say so.**

       input scale: [m]
       input x: [n]
       y = scale * x
       z = y[m:]

   - Right: the error names `m == n` from line 3, and says that the line could also stretch.
     NOTES.md says that an error which rests on that condition says so, and this one does rest on
     it: the program fits with `--size m=1 --size n=5`.
   - Seen: just "y[m:] cannot work. The slice of an axis of m must not be empty."

### For the owner to decide
These are known or look deliberate, but could hurt.
- **A wrong sum can pass `--strict`.** For `x: [n, n]`, `x / sum(x, 1)` is warned about. But
  `x / squeeze(sum(x, 1, keepdims=True))`, the same mistake, isn't, and nor is `x.T / sum(x, 0)`.
  The correct `x.T / sum(x, 1)` is, and following that advice would make it wrong.
- **A column with a row can pass `--strict` if one side has a `None`.** For `p: [b, n, 1]` and
  `t: [b, n]`, `p - t[:, None]`, a slip for `t[..., None]`, gives `[b, n, n]` with no warning.
- **Giving every size can still take minutes.** 34 convolutions of a 224 by 224 image, which share a
  named kernel, stride and padding, took 158 s with all six sizes given, and 20 took 31 s. With
  those three written as numbers, the 34 take under 0.1 s.
- **An error about the number of axes doesn't point to `squeeze`.** For `x: [n, 1]`,
  `z: [] = squeeze(x)` "cannot work", with no hint that it does when `n` is 1.
- **"Undecided" can come from a short program that runs.** One is `input x: [b, c]`, `size a`,
  `assume c // b >= 1`, `z = reshape(x, [a + c, 4, -1])`, which runs with a = b = c = 8.
