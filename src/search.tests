import ./helpers { name }
import ./poly { int }

fn solving(left: Poly, right: Poly, others: [Poly] = []) -> Text {
  match find([left.minus(right), right.minus(left)] + others) {
    :found(sizes) => sizes.map((unknown, size) => "{unknown}={size}").sorted().join(" ")
    :impossible => "impossible"
    :undecided => "undecided"
  }
}

test "a square is found or ruled out" {
  n = name("n")
  expect solving(n.times(n), int(784)) == "n=28"
  expect solving(n.times(n), int(785)) == "impossible"
  expect solving(n.times(n).times(n), int(1_000_000_000_000)) == "n=10000"
  inner = n.minus(int(2))
  expect solving(inner.times(inner), int(10_000)) == "n=102"
  expect solving(inner.times(inner), int(10_001)) == "impossible"
}

test "a prime has no factors" {
  (m, n) = (name("m"), name("n"))
  both_above_one = [m.minus(int(2)), n.minus(int(2))]
  expect solving(m.times(n), int(10_007), both_above_one) == "impossible"
  expect solving(m.times(n), int(97 * 103), both_above_one) == "m=97 n=103"
}

test "a question that needs more than trying is left undecided" {
  (m, n) = (name("m"), name("n"))
  expect solving(m.times(m), n.times(n).times(int(2))) == "undecided"
  expect solving(m.times(int(1000)), n.times(int(999))) == "m=999 n=1000"
}

type Small = Int where -6 <= it <= 6
type Bounds = List<[Small; 6]> where it.size <= 4

test "agrees with trying every value in a small square" (rows: Bounds) {
  (least_m, least_n) = each((0, 1), (-7, 1), (-7, -7))
  m = Unknown { name: "m", least: 0, is_signed: least_m < 0 }.poly()
  n = Unknown { name: "n", least: max(least_n, 0), is_signed: least_n < 0 }.poly()
  var bounds: List<Poly> = [int(7).minus(m), int(7).minus(n), int(7).plus(m), int(7).plus(n)]
  for row in rows {
    var bound = int(row[0] * 5)
    for at, product in [m, n, m.times(m), m.times(n), n.times(n)] {
      bound = bound.plus(product.times(int(row[at + 1])))
    }

    bounds.push(bound)
  }

  var solutions = List<(Int?, Int?)>()
  for x in least_m..=7 {
    for y in least_n..=7 {
      if rows.all(
        c => c[0] * 5 + c[1] * x + c[2] * y + c[3] * x * x + c[4] * x * y + c[5] * y * y >= 0
      ) {
        solutions.push((x, y))
      }
    }
  }

  outcome = find(bounds)
  if solutions.is_empty() {
    expect outcome is :impossible
  } else {
    expect outcome is :found(sizes) and solutions.has((sizes["m"].to_int(), sizes["n"].to_int()))
  }
}

test "a long chain of inequalities is solved in either order" {
  chain = List.filled_by(300, at => name("n{at}").minus(name("n{at + 1}")).minus(int(1)))
  expect find(chain) is :found(sizes) and sizes["n0"].to_int() == 301
  expect find(chain.reversed()) is :found(_)
}
