fn name(text: Str) -> Poly { Unknown { name: text }.poly() }

type Letter = a | b | c
type Sample = List<(i8, List<Letter>)> where it.size <= 5 and it.all(term => term.1.size <= 4)

fn build(sample: Sample) -> Poly {
  var sum = int(0)
  for (coefficient, letters) in sample {
    var term = int(coefficient)
    for letter in letters { term = term.times(name(letter.name)) }
    sum = sum.plus(term)
  }

  sum
}

test "the order of terms and factors never matters" (sample: Sample) {
  expect build(sample) == build(sample.reversed().map(term => (term.0, term.1.reversed())))
}

test "equal polynomials are written the same way" (first: Sample, second: Sample, third: Sample) {
  (p, q, r) = (build(first), build(second), build(third))
  expect p.times(q) == q.times(p)
  expect p.times(q).times(r) == p.times(q.times(r))
  expect p.times(q.plus(r)) == p.times(r).plus(q.times(p))
  expect p.plus(q).minus(p) == q
}

test "polynomials are printed as a program would write them" {
  (m, n) = (name("m"), name("n"))
  expect "{n.minus(n)}" == "0"
  expect "{n.minus(m)}" == "n - m"
  expect "{n.negated().minus(int(1))}" == "-n - 1"
  expect "{n.plus(int(1)).times(n.plus(m))}" == "m*n + n*n + m + n"
  expect "{n.times(int(3)).times(m)}" == "3*m*n"
}

test "coefficients don't overflow" {
  huge = int(Int.max_value())
  expect "{huge.times(huge)}" == "85070591730234615847396907784232501249"
}
