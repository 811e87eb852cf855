#!/bin/sh
# Runs the built program, $PROGRAM, on programs far longer and deeper than people write.
set -e
. "$(dirname "$0")/helpers.sh"

# A network of 1,000 layers, each with sizes of its own.
awk 'BEGIN {
  print "input x: [samples, features]"
  for (i = 1; i <= 1000; i++) {
    printf "input w%d: [in%d, out%d]\ninput b%d: [bias%d]\n", i, i, i, i, i
    printf "x = relu(x @ w%d + b%d)\n", i, i
  }
}' > layers.shapes
expect_exit 0 "$PROGRAM" layers.shapes
expect_text out 'that meet the 2000 conditions'

# A job that only fails on its last line.
awk 'BEGIN {
  print "input x: [n, 3]"
  for (i = 1; i <= 20000; i++) print "x = concat([x, x[:1]])"
  print "y = x @ x"
}' > late.shapes
expect_exit 1 "$PROGRAM" late.shapes
expect_text out '[n + 20000, 3]'
expect_text out 'Error on line 20002: x @ x cannot work'

# The deepest expression that's allowed is checked, and a deeper one is refused.
nested() {
  awk -v depth="$1" 'BEGIN {
    printf "y = "
    for (i = 0; i < depth; i++) printf "exp("
    printf "1"
    for (i = 0; i < depth; i++) printf ")"
  }'
}
nested 1000 | expect_exit 0 "$PROGRAM"
nested 100000 | expect_exit 2 "$PROGRAM"
expect_text err 'more than 1000 operations deep'

# Every line of a long job keeps its warning when the sizes are given, and gets it once.
awk 'BEGIN {
  print "input x: [m, n]\ninput b: [m]"
  for (i = 1; i <= 20000; i++) print "x = x + b"
}' > warned.shapes
expect_exit 0 "$PROGRAM" --size m=512 --size n=512 warned.shapes
expect_text out 'with 20,000 warnings'

# Hundreds of dividends whose signs are open, and a search that has to choose them all.
awk 'BEGIN {
  for (i = 1; i <= 300; i++) {
    printf "size n%d, k%d\nassume (n%d - k%d) %% 8 == 3\n", i, i, i, i
  }
}' > signs.shapes
expect_exit 0 "$PROGRAM" signs.shapes
expect_text out 'that meet the 300 conditions'

# The longest chain of calls that's allowed is followed, and a longer one is refused.
chain() {
  awk -v depth="$1" 'BEGIN {
    print "def f1(x):\nreturn x"
    for (i = 2; i <= depth; i++) printf "def f%d(x):\ny = f%d(x)\nreturn y\n", i, i - 1
    printf "input x: [n]\ny = f%d(x)\n", depth
  }'
}
chain 1000 | expect_exit 0 "$PROGRAM" --size n=2
expect_text out '>7>4>2  return x '
chain 100000 | expect_exit 2 "$PROGRAM"
expect_text err 'more than 1000 operations deep'

# Thousands of calls, each of which gets its own warning, with the sizes given too.
awk 'BEGIN {
  print "def shift(x: [..., n], b) -> [..., n]:\nreturn x + b\ninput x: [m, n]\ninput b: [m]"
  for (i = 1; i <= 10000; i++) print "x = shift(x, b)"
}' > calls.shapes
expect_exit 0 "$PROGRAM" --size m=512 --size n=512 calls.shapes
expect_text out 'Warning on line 10004>2: x + b'
expect_text out 'with 10,000 warnings'

# Hundreds of squeezes that each list a condition, and one of an array with thousands of axes.
awk 'BEGIN {
  for (i = 1; i <= 500; i++) printf "input x%d: [n%d, 1]\ny = squeeze(x%d)\n", i, i, i
  printf "input wide: [3"
  for (i = 1; i <= 10000; i++) printf ", 1"
  print ", n1]\ny: [3, n1] = squeeze(wide)"
}' > squeezes.shapes
expect_exit 0 "$PROGRAM" squeezes.shapes
expect_text out 'that meet the 500 conditions'

# A hundred reshapes that only the least sizes settle, and one by a number of 500 digits.
awk 'BEGIN {
  for (i = 1; i <= 100; i++) {
    printf "input x%d: [n%d, 768]\ny = reshape(x%d, [n%d // 4, -1])\n", i, i, i, i
  }
  printf "input x: [n, 768]\ny = reshape(x, [n // 1%0500d, -1])\n", 0
}' > least.shapes
expect_exit 0 "$PROGRAM" least.shapes
expect_text out 'that meet the 202 conditions'

# A chain of squares is given up on, since its least sizes have billions of digits.
awk 'BEGIN {
  for (i = 0; i <= 40; i++) printf "size a%d\n", i
  for (i = 0; i < 40; i++) printf "assume a%d > a%d**2\n", i, i + 1
}' > squares.shapes
expect_exit 1 "$PROGRAM" squares.shapes
expect_text out 'Undecided'

# The one condition that makes a quotient 1, among hundreds that share its divisor.
awk 'BEGIN {
  print "input x: [n, 3]\nsize k"
  for (i = 1; i <= 300; i++) printf "size m%d\nassume m%d > k + %d\n", i, i, i
  print "assume n < 2*k\ny: [3] = squeeze(mean(reshape(x, [-1, k, 3]), 1))"
}' > crowded.shapes
expect_exit 0 "$PROGRAM" crowded.shapes
