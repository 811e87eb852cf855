// Lemmas for showing that giving a quotient its value leaves the earlier ones right.
part of formulas

spec fn differ_only_in(name: Str, before: Sizes, after: Sizes) -> Bool {
  every other: Text { other == name or before.get(other) == after.get(other) }
}

proof fn total_is_kept(terms: [poly.Term], name: Str, before: Sizes, after: Sizes) {
  require differ_only_in(name, before, after), lack(terms, name)
  claim poly.total(terms, before) == poly.total(terms, after)

  if terms.last() is some(last) { total_is_kept(terms[..terms.size - 1], name, before, after) }
}

proof fn formula_is_kept(formula: Formula, name: Str, before: Sizes, after: Sizes) {
  require differ_only_in(name, before, after), formula.lacks(name)
  claim formula.dividend.value(before) == formula.dividend.value(after)
  claim formula.divisor.value(before) == formula.divisor.value(after)

  // Neither side mentions the name.
  total_is_kept(formula.dividend.terms, name, before, after)
  total_is_kept(formula.divisor.terms, name, before, after)
}
