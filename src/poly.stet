// Exact polynomials with whole coefficients, which is what every size is.
import big { Integer }

// A size that isn't known until the program runs. It's a whole number, and at least `least`.
pub data Unknown { name: Text, least: Least = 1 }
pub type Least = Int where 0 <= it <= 1

Unknown is Ordered

// A coefficient times some unknowns, which are sorted. A square lists its unknown twice.
pub data Term { coefficient: Integer, factors: List<Unknown> }

// The terms are in one standard order, with like terms merged and no zeros, so `==` compares
// polynomials and not how they were written.
pub type Poly { pub readonly terms: List<Term> }

// A value for each unknown, by its name.
pub type Sizes = Map<Text, Integer>

// An unknown that's missing or too small has its least value, so that any Map is a valid choice.
pub spec fn Unknown.value(self, sizes: Sizes) -> Int {
  claim result >= @least

  if sizes.get(@name) is some(given) { max(given.value(), @least) } else { @least }
}

pub spec fn product(factors: [Unknown], sizes: Sizes) -> Int {
  claim result >= 0

  last = factors.last() else return 1
  product(factors[..factors.size - 1], sizes) * last.value(sizes)
}

pub spec fn Term.value(self, sizes: Sizes) -> Int {
  @coefficient.value() * product(@factors, sizes)
}

pub spec fn total(terms: [Term], sizes: Sizes) -> Int { terms.sum(term => term.value(sizes)) }

pub spec fn Poly.value(self, sizes: Sizes) -> Int { total(@terms, sizes) }

proof fn product_of_join(front: [Unknown], back: [Unknown], sizes: Sizes) {
  claim product(front + back, sizes) == product(front, sizes) * product(back, sizes)

  if back.size > 0 { product_of_join(front, back[..back.size - 1], sizes) }
}

fn insert_factor(edit factors: List<Unknown>, factor: Unknown) {
  claim every sizes: Sizes {
    product(factors, sizes) == product(old factors, sizes) * factor.value(sizes)
  }

  at = factors.find_where(other => factor < other) else factors.size
  spec front = factors[..at]
  spec back = factors[at..]
  prove factors == front + back
  factors.insert(at, factor)
  prove factors == front + [factor] + back
  prove every sizes: Sizes {
    product(factors, sizes) == product(old factors, sizes) * factor.value(sizes)
  } by {
    product_of_join(front, back, sizes)
    product_of_join(front + [factor], back, sizes)
  }
}

fn Term.times(self, other: Term) -> Term {
  claim every sizes: Sizes { result.value(sizes) == @value(sizes) * other.value(sizes) }

  var factors = copy @factors
  for at, factor in other.factors {
    invariant every sizes: Sizes {
      product(factors, sizes) == product(@factors, sizes) * product(other.factors[..at], sizes)
    }

    insert_factor(edit factors, factor)
  }

  Term { coefficient: @coefficient.mul(other.coefficient), factors }
}

// Adds up terms that may be in any order.
fn sum_of(take terms: List<Term>) -> Poly {
  claim every sizes: Sizes { result.value(sizes) == total(old terms, sizes) }

  // The highest degree comes first, and the constant last.
  terms.sort_by(term => (-term.factors.size, term.factors[..]))
  var merged = List<Term>()
  for at, term in terms {
    invariant every sizes: Sizes { total(merged, sizes) == total(terms[..at], sizes) }

    push_term(edit merged, term)
  }

  Poly { terms: merged }
}

fn push_term(edit terms: List<Term>, term: Term) {
  claim every sizes: Sizes {
    total(terms, sizes) == total(old terms, sizes) + term.value(sizes)
  }

  var coefficient = term.coefficient
  if terms.last() is some(last) and last.factors == term.factors {
    coefficient = coefficient.add(last.coefficient)
    _ = terms.pop()
  }

  if not coefficient.is_zero() { terms.push(Term { coefficient, factors: term.factors }) }
}

pub fn constant(number: Integer) -> Poly {
  claim every sizes: Sizes { result.value(sizes) == number.value() }

  sum_of([Term { coefficient: number, factors: [] }])
}

pub fn int(number: Int) -> Poly {
  claim every sizes: Sizes { result.value(sizes) == number }

  constant(Integer.from_int(number))
}

pub fn Unknown.poly(self) -> Poly {
  claim every sizes: Sizes { result.value(sizes) == @value(sizes) }

  sum_of([Term { coefficient: Integer.from_int(1), factors: [self] }])
}

pub fn Poly.plus(self, other: Poly) -> Poly {
  claim every sizes: Sizes { result.value(sizes) == @value(sizes) + other.value(sizes) }

  sum_of(@terms + other.terms)
}

fn scaled(terms: [Term], multiplier: Term) -> List<Term> {
  claim every sizes: Sizes {
    total(result, sizes) == total(terms, sizes) * multiplier.value(sizes)
  }

  var products = List<Term>()
  for at, term in terms {
    invariant every sizes: Sizes {
      total(products, sizes) == total(terms[..at], sizes) * multiplier.value(sizes)
    }

    products.push(term.times(multiplier))
  }

  products
}

pub fn Poly.times(self, other: Poly) -> Poly {
  claim every sizes: Sizes { result.value(sizes) == @value(sizes) * other.value(sizes) }

  var products = List<Term>()
  for at, term in other.terms {
    invariant every sizes: Sizes {
      total(products, sizes) == @value(sizes) * total(other.terms[..at], sizes)
    }

    products.append(scaled(@terms, term))
  }

  sum_of(products)
}

pub fn Poly.negated(self) -> Poly {
  claim every sizes: Sizes { result.value(sizes) == -@value(sizes) }

  @times(int(-1))
}

pub fn Poly.minus(self, other: Poly) -> Poly {
  claim every sizes: Sizes { result.value(sizes) == @value(sizes) - other.value(sizes) }

  @plus(other.negated())
}

// Writes the polynomial as a program would, with what's added before what's subtracted.
pub Poly is Shown {
  fn text(self) -> Text {
    var text = ""
    for term in @terms.sorted_by(term => term.coefficient.negative) {
      if term.coefficient.negative {
        text.add(if text.is_empty() { "-" } else { " - " })
      } else if not text.is_empty() {
        text.add(" + ")
      }

      text.add(term.unsigned_text())
    }

    if text.is_empty() { "0" } else { text }
  }
}

fn Term.unsigned_text(self) -> Text {
  var parts = @factors.map(factor => copy factor.name)
  digits = @coefficient.magnitude.decimal()
  if digits != "1" or parts.is_empty() { parts.insert(0, digits) }
  parts.join("*")
}
