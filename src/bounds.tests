import ./helpers { name }
import ./poly { int }

test "only the strongest of similar bounds is kept" {
  (m, n) = (name("m"), name("n"))
  expect strongest([n.minus(int(2)), m, n.minus(int(5)), n]) == [n.minus(int(5)), m]
}
