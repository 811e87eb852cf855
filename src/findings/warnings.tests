import ../helpers { analyze, warnings_in }

const misaligned = "input x: [m, n]; input b: [m]"

test "given sizes keep the warnings up to the operation that cannot work, and no later ones" {
  given = [("m", 2), ("n", 2)]
  expect warnings_in("{misaligned}; y = x @ ones([3]) + (x + b)", given) == []
  expect warnings_in("{misaligned}; y = maximum(right=x + b, left=x @ ones([3]))", given) == []
  expect warnings_in("{misaligned}; y = (x + b) @ ones([3])", given)
    == ["x + b may line up the wrong axes"]

  failing = "input x: [n]; y = x[1:] - x"
  expect analyze(failing, [("n", 5)]).verdict is :cannot_work(_)
  expect warnings_in(failing, [("n", 5)]) == ["x[1:] - x only works by stretching"]
}

test "an operation that's warned about in numbers isn't warned about again in names" {
  warnings = analyze("{misaligned}; y = x + b", [("m", 2)]).findings.warnings
  expect warnings.map(warning => copy warning.details[0])
    == ["[2] lines up with the end of [2, n], but matches it from axis 0."]
}

test "operations on one line keep their own warnings, in order" {
  inputs = "input c: [n, 1]; input v: [n]; input d: [k, 1]; input w: [k]"
  expect warnings_in("{inputs}; y = sum(c - v) + sum(d - w) + sum(c - v)", [("n", 1)])
    == ["c - v", "d - w", "c - v"].map(text => "{text} stretches both sides")
}

test "a program that only works with its sizes still fits, and keeps its earlier warnings" {
  last = each("z = ones([2**k])", "z = ones([k]) + ones([3]) + ones([k]) @ ones([1, 3])")
  analysis = analyze("{misaligned}; size k; y = x + b; {last}", [("m", 2), ("n", 2), ("k", 1)])
  expect analysis.verdict is :fits(_) and analysis.findings.warnings.size == 1
}
