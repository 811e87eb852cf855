// Lemmas about powers, for showing that narrowing a range never loses a solution.
part of search

proof fn sign_of(number: Integer) {
  claim number.negative == (number.value() < 0)

  prove number.is_zero() == (number.value() == 0)
}

// The library of big numbers has a power of its own.
proof fn same_power(base: Int, degree: Int) {
  claim big.power(base, degree) == base.power(degree)

  if degree > 0 { same_power(base, degree - 1) }
}

proof fn product_by_power(factors: [Unknown], unknown: Unknown, sizes: Sizes) {
  claim poly.product(factors, sizes)
    == product_without(factors, unknown, sizes)
      * unknown.value(sizes).power(factors.count(factor => factor == unknown))

  if factors.size > 0 {
    product_by_power(factors[..factors.size - 1], unknown, sizes)
  }
}

proof fn product_of_copies(factors: [Unknown], unknown: Unknown, sizes: Sizes) {
  claim if every factor in factors { factor == unknown } {
    poly.product(factors, sizes) == unknown.value(sizes).power(factors.size)
  }

  if factors.size > 0 {
    product_of_copies(factors[..factors.size - 1], unknown, sizes)
  }
}

proof fn term_at_most(term: Term, unknown: Unknown, weight: Int, sizes: Sizes) {
  claim if unknown.value(sizes) >= 0
      and term.coefficient.value() * product_without(term.factors, unknown, sizes) <= weight {
    term.value(sizes)
      <= weight * unknown.value(sizes).power(term.factors.count(factor => factor == unknown))
  }

  product_by_power(term.factors, unknown, sizes)
}

// The smaller power has the smaller base.
proof fn smaller_base(low: Int, high: Int, degree: Int) {
  claim if high >= 0 and low.power(degree) < high.power(degree) { low < high }
}

// A term of lower degree adds no more than its coefficient times the power below the highest.
proof fn lower_term(coefficient: Int, base: Int, degree: Int, highest: Int) {
  claim if base >= 1 and 0 <= degree < highest {
    coefficient * base.power(degree) <= max(coefficient, -coefficient) * base.power(highest - 1)
  }
}
