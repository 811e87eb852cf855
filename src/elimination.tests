import ./helpers { name }
import ./poly { int }

test "a cycle of inequalities is a contradiction only if one is strict" {
  (a, b, c) = (name("a"), name("b"), name("c"))
  expect not are_contradictory([a.minus(b), b.minus(c), c.minus(a)])
  expect are_contradictory([a.minus(b), b.minus(c), c.minus(a).minus(int(1))])
}

test "sizes are whole numbers" {
  twice = name("n").times(int(2))
  expect "{tightened(twice.minus(int(3)))}" == "n - 2"
  expect are_contradictory([tightened(twice.minus(int(7))), tightened(int(7).minus(twice))])
}

test "a product is at least each of its factors, unless another may be 0" {
  n = name("n")
  expect are_contradictory([n.negated()])
  expect are_contradictory([n.minus(n.times(name("m"))).minus(int(1))])

  maybe_zero = Unknown { name: "q", least: 0 }.poly()
  expect not are_contradictory([n.minus(n.times(maybe_zero)).minus(int(1))])
}
