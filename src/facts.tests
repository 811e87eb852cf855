import ./constraint { at_least, equal, greater }
import ./helpers { name }
import ./poly { int }

pub fn signed(text: Str) -> Poly { Unknown { name: text, least: 0, is_signed: true }.poly() }

pub fn knowing(constraints: [Constraint]) -> Facts {
  var facts = Facts.new()
  for known in constraints { facts.add(known) }
  facts
}

test "two names are neither equal nor different until that's added" {
  same = equal(name("m"), name("n"))
  expect not knowing([]).imply(same) and not knowing([]).rule_out(same)
  expect knowing([same]).imply(same)
  expect knowing([greater(name("m"), name("n"))]).rule_out(same)
}

test "equations chain" {
  (a, b, c) = (name("a"), name("b"), name("c"))
  facts = knowing([equal(a, b), equal(b, c.plus(int(1)))])
  expect facts.imply(equal(a.times(a), c.times(b).plus(a)))
  expect facts.imply(at_least(a, int(2)))
  expect facts.rule_out(equal(a, c))
}

test "an equation between products is used, and is solved once it can be" {
  (b, m, n) = (name("b"), name("m"), name("n"))
  var facts = knowing([equal(m.times(n), int(12))])
  expect "{facts.simplified(b.times(m).times(n))}" == "12*b"
  expect facts.rule_out(equal(m, int(5)))
  facts.add(equal(m, int(4)))
  expect facts.simplified(n) == int(3)
}

test "a solved unknown keeps its bounds" {
  (m, n) = (name("m"), name("n"))
  facts = knowing([at_least(n, int(10)), equal(m, n)])
  expect facts.rule_out(equal(m, int(9))) and not facts.rule_out(equal(m, int(10)))
}

test "two inequalities can make an equation" {
  (m, n) = (name("m"), name("n"))
  expect knowing([at_least(m, n), at_least(n, m)]).imply(equal(m, n))
}

test "constraints are printed with nothing subtracted" {
  (b, m, n) = (name("b"), name("m"), name("n"))
  expect "{equal(n.minus(int(1)), m)}" == "n == m + 1"
  expect "{equal(b.times(m).times(int(2)), b.times(n).times(int(4)))}" == "m == 2*n"
  expect "{greater(int(5), n)}" == "n <= 4"
  expect "{equal(int(5), n)}" == "n == 5"
}

test "a signed unknown's products are only bounded once its sign is known" {
  (q, n) = (signed("q"), name("n"))
  (growing, shrinking) = (at_least(q.times(n), q), at_least(n.negated(), q.times(n)))
  expect not knowing([]).imply(growing) and not knowing([]).imply(shrinking)
  expect knowing([at_least(q, int(0))]).imply(growing)
  expect knowing([greater(int(0), q)]).imply(shrinking)
  expect not knowing([at_least(int(0), q)]).imply(shrinking)
}
