import ./helpers { outcome, unquoted }

fn sliced(shape: Str, subscripts: Str) -> Text {
  outcome("size j, k; input x: {shape}; y = x[{subscripts}]")
}

test "a slice has to lie in its axis, and not be empty" {
  expect sliced("[n]", ":") == "[n]"
  expect sliced("[n]", "1:-1") == "[n - 2] if n >= 3"
  expect sliced("[n]", ":k") == "[k] if n >= k"
  expect sliced("[n]", "-k:") == "[k] if n >= k"
  expect sliced("[10]", ":11") == "x[:11]: the slice must lie in an axis of 10"
  expect sliced("[n]", ":-0") == "x[:-0]: the slice of an axis of n must not be empty"
}

test "an offset whose sign is open gets a condition" {
  expect sliced("[n]", "-(k - 1):") == "[k - 1] if k >= 2, n + 1 >= k"
  expect sliced("[n]", "k - j:") == "[j + n - k] if k >= j, j + n >= k + 1"
}

test "an offset that can only have one sign has it, however it's written" {
  expect outcome("size n; assume n*n == 4; input x: [5]; y = x[-(n - 2):]")
    == "[n + 3] if n*n == 4, n <= 2"
  expect outcome("size m, n; assume m*n == 7; assume n > 1; input x: [9]; y = x[m - n]")
    == "[] if m*n == 7, n >= 2, n >= m + 1"
}

test "a step divides the length, rounding up" {
  expect sliced("[n]", "::2") == "[(n + 1) // 2]"
  expect sliced("[2*n]", "1::2") == "[n]"
  expect sliced("[k*n]", "::n") == "[k]"
  expect sliced("[n]", "::-1") == "[n]"
  expect sliced("[10]", "8:1:-3") == "[3]"
  expect sliced("[n]", "::0") == "x[::0]: the step must not be 0"
}

test "the even and odd rows make up the whole" {
  expect outcome("input x: [n]; y = concat([x[::2], x[1::2]])") == "[n] if n >= 2"
}

test "an index removes an axis, None adds one, and ... skips some" {
  expect sliced("[m, n]", "0") == "[n]"
  expect sliced("[m, n]", "..., -3") == "[m] if n >= 3"
  expect sliced("[m, n]", "None, 2, ..., None") == "[1, n, 1] if m >= 3"
  expect sliced("[n]", "n") == "x[n]: index n must lie in an axis of n"
  expect sliced("[n]", ":, 0") == "x[:, 0]: it indexes more axes than there are in [n]"
  expect sliced("[n]", "..., ...") == "mistake: an index can have only one `...`"
}

test "an offset means the same with its factors or terms swapped" {
  expect sliced("[n]", "(j - k)*-2:") == sliced("[n]", "-2*(j - k):")
  expect sliced("[n]", "(-2)*(j - k):") == "[2*j - 2*k] if j >= k + 1, 2*k + n >= 2*j"
  expect sliced("[n]", ":-k + n") == "[n - k] if n >= k, n >= k + 1"
}

table Factor | code: Str {
  two        | "2"
  minus_two  | "-2"
  named      | "k"
  minus_name | "(-j)"
  open       | "(j - k)"
  minus_open | "-(k - 2)"
}

type Factors = List<Factor> where 1 <= it.size <= 3
type Terms = List<(Bool, Factors)> where 1 <= it.size <= 3

// Each term comes with whether it's subtracted.
fn written(terms: Terms) -> Text {
  var text = ""
  for (is_subtracted, factors) in terms {
    text.add(if is_subtracted { " - " } else if text.is_empty() { "" } else { " + " })
    text.add(factors.map(factor => factor.code).join("*"))
  }

  text
}

test "the order of an offset's terms and factors never matters" (terms: Terms) {
  set_time_limit(120s)
  swapped: Terms = terms.reversed().map(term => (term.0, term.1.reversed()))
  slice = each("#", "#:", ":#", "::#")
  expect unquoted(sliced("[n]", slice.replace("#", written(terms))))
    == unquoted(sliced("[n]", slice.replace("#", written(swapped))))
}

test "a quotient whose sign is open counts the way that its dividend is written" {
  expect sliced("[n]", "-(k - j)//2:") == "[-((j - k) // 2)] if k >= j + 1, j + 2*n >= k"
  expect sliced("[n]", ":(k - j)//2") == "[(k - j) // 2] if k >= j, k >= j + 2, j + 2*n + 1 >= k"
}
