import ../constraint { equal, greater }
import ../facts { knowing, signed }
import ../helpers { analyze, name }
import ../poly { int }

test "an example can make a signed unknown negative" {
  (q, n) = (signed("q"), name("n"))
  sizes = searched_example(knowing([equal(q.times(n), int(-7)), greater(n, int(1))]), [])
  expect sizes?.map((unknown, size) => "{unknown}={size}").sorted() == ["n=7", "q=-1"]
}

test "a program that asks nothing of its sizes fits" {
  expect analyze("size step, start; input x: [1000]; y = x[start % 10::step]").verdict is :fits(_)
}

test "two strided layers can feed a layer of a fixed width" {
  layers = "size k0, k1, s0, s1; y = x[k0 - 1::s0, k0 - 1::s0][k1 - 1::s1, k1 - 1::s1]"
  expect analyze("input x: [h, w]; {layers}; z = reshape(y, [49])").verdict is :fits(_)
}

test "a stack of strided layers fits, whichever of its sizes are named" {
  set_time_limit(120s)
  (kernel, stride, padding) = (each("3", "k", "k#"), each("2", "s", "s#"), each("0", "p"))
  var program = "size k, s, p; input x: [h, w]"
  for layer in 0..each(1..=3) {
    lengths = [0, 1].map(axis => "(x.shape[{axis}] + 2*{padding} - {kernel}) // {stride} + 1")
    program.add("; size k#, s#; x = ones([{lengths.join(", ")}])".replace("#", "{layer}"))
  }

  expect analyze("{program}; y = reshape(x, [49])").verdict is :fits(_)
}
