import ./helpers { name }

type Letter = a | b | c
type Sample = List<(i8, List<Letter>)> where it.size <= 5 and it.all(term => term.1.size <= 4)

fn build(sample: Sample) -> Poly {
  var sum = int(0)
  for (coefficient, letters) in sample {
    var term = int(coefficient)
    for letter in letters { term = term.times(name(letter.name)) }
    sum = sum.plus(term)
  }

  sum
}

test "the order of terms and factors never matters" (sample: Sample) {
  expect build(sample) == build(sample.reversed().map(term => (term.0, term.1.reversed())))
}

test "equal polynomials are written the same way" (first: Sample, second: Sample, third: Sample) {
  (p, q, r) = (build(first), build(second), build(third))
  expect p.times(q) == q.times(p)
  expect p.times(q).times(r) == p.times(q.times(r))
  expect p.times(q.plus(r)) == p.times(r).plus(q.times(p))
  expect p.plus(q).minus(p) == q
}

test "polynomials are printed as a program would write them" {
  (m, n) = (name("m"), name("n"))
  expect "{n.minus(n)}" == "0"
  expect "{n.minus(m)}" == "n - m"
  expect "{n.negated().minus(int(1))}" == "-n - 1"
  expect "{n.plus(int(1)).times(n.plus(m))}" == "m*n + n*n + m + n"
  expect "{n.times(int(3)).times(m)}" == "3*m*n"
}

test "coefficients don't overflow" {
  huge = int(Int.max_value())
  expect "{huge.times(huge)}" == "85070591730234615847396907784232501249"
}

test "a product divides exactly by each of its factors" (first: Sample, second: Sample) {
  (p, q) = (build(first), build(second))
  if not q.is_zero() { expect p.times(q).divide_exactly(q) == p }
}

test "a quotient that isn't a polynomial is refused" {
  n = name("n")
  expect n.divide_exactly(int(2)) is none
  expect n.divide_exactly(int(0)) is none
  expect n.times(n).plus(int(1)).divide_exactly(n.plus(int(1))) is none
}

test "replacing an unknown multiplies out" {
  replacements = Map.of_pairs([(Unknown { name: "n" }, name("m").plus(int(1)))])
  expect "{name("n").times(name("n")).replaced(replacements)}" == "m*m + 2*m + 1"
}

test "a common factor leaves out unknowns that may be 0" {
  shared_part = name("n").times(Unknown { name: "q", least: 0 }.poly())
  sum = shared_part.times(name("n").times(int(6)).minus(int(4)))
  expect "{common_factor(sum.terms)}" == "2*n"
}

type Degree = Int where 0 <= it <= 40
type Width = Int where 1 <= it <= 10

test "a high power times a long sum divides exactly by the sum" (
  degree: Degree,
  width: Width,
  weight: i8,
  other: Sample,
) {
  var power = int(1), sum = int(weight)
  for _ in 0..degree { power = power.times(name("a")) }
  for at in 0..width {
    sum = sum.plus(name(if at == 0 { "a" } else { "n{at}" }))
  }

  factor = power.times(build(other))
  expect factor.times(sum).divide_exactly(sum) == factor
}
