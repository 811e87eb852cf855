// The claims stop at the text, so these tests have the model read it back.
import big { Integer }
import ./model

type Factor = a | b | half | nested
type Coefficient = Int where -3 <= it <= 3
type Factors = List<Factor> where it.size <= 2
type Sample = List<(Coefficient, Factors)> where it.size <= 3
type Value = Int where 1 <= it <= 9

fn rounded(dividend: Poly, divisor: Poly) -> Unknown {
  Unknown { name: Formula { dividend, divisor, is_exact: false }.name(0), least: 0 }
}

fn Factor.unknown(self) -> Unknown {
  match self {
    :a | :b => Unknown { name: @name }
    :half => rounded(Factor.a.unknown().poly(), poly.int(2))
    :nested => rounded(Factor.half.unknown().poly().plus(poly.int(3)), Factor.b.unknown().poly())
  }
}

fn build(sample: Sample) -> Poly {
  var sum = poly.int(0)
  for (coefficient, factors) in sample {
    var term = poly.int(coefficient)
    for factor in factors { term = term.times(factor.unknown().poly()) }
    sum = sum.plus(term)
  }

  sum
}

fn sizes_for(a: Int, b: Int) -> Sizes {
  numbers = [a, b, a / 2, (a / 2 + 3) / b]
  Map.of(Factor.all, each => (each.unknown().name, Integer.from_int(numbers[Int(each)])))
}

fn number_at(size: Poly, sizes: Sizes) -> Int { size.at(sizes).to_int() else panic("it's small") }

test "a formula and a divisibility read as what they stand for" (
  top: Sample,
  bottom: Sample,
  a: Value,
  b: Value,
) {
  formula = Formula { dividend: build(top), divisor: build(bottom), is_exact: each(false, true) }
  dividend = number_at(formula.dividend, sizes_for(a, b))
  divisor = number_at(formula.divisor, sizes_for(a, b))
  values: model.Values = Map.of_pairs([("a", Int(a)), ("b", Int(b))])
  answer = model.value_of("{formula}", values)
  divides = model.truth_of(formula.divisibility(), values)
  if divisor < 1 {
    expect answer is none and divides is none
  } else {
    expect divides == (dividend % divisor == 0)
    expect answer
      == if formula.is_exact and divides == false { none } else { dividend.floor_div(divisor) }
  }
}

test "a comparison reads as what it stands for" (left: Sample, right: Sample, a: Value, b: Value) {
  stated = Constraint {
    difference: build(left).minus(build(right)),
    relation: each(constraint.Relation.all),
  }

  values: model.Values = Map.of_pairs([("a", Int(a)), ("b", Int(b))])
  expect model.truth_of("{stated}", values) == stated.is_met(sizes_for(a, b))
}
