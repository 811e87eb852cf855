import ../constraint { equal, greater }
import ../facts { knowing, signed }
import ../helpers { name }
import ../poly { int }

test "an example can make a signed unknown negative" {
  (q, n) = (signed("q"), name("n"))
  sizes = searched_example(knowing([equal(q.times(n), int(-7)), greater(n, int(1))]), [])
  expect sizes?.map((unknown, size) => "{unknown}={size}").sorted() == ["n=7", "q=-1"]
}
