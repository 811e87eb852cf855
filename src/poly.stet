// Exact polynomials with whole coefficients, which is what every size is.
import big { Integer }

// A size that isn't known until the program runs. It's a whole number, and at least `least`.
pub data Unknown {
  name: Text,
  least: Least = 1,
  is_signed: Bool = false,   // it can be negative, so `least` doesn't apply
  is_negated: Bool = false,  // it stands for minus the value of its name
} where least == 0 or not is_signed

pub type Least = Int where 0 <= it <= 1

Unknown is Ordered

// A coefficient times some unknowns, which are sorted. A square lists its unknown twice.
pub data Term { coefficient: Integer, factors: List<Unknown> }

// The terms are in one standard order, with like terms merged and no zeros, so `==` compares
// polynomials and not how they were written.
pub type Poly { pub readonly terms: List<Term> }

// A value for each unknown, by its name.
pub type Sizes = Map<Text, Integer>

// A missing name is 0, and a value that's too small is raised, so that any Map is a valid choice.
pub spec fn Unknown.value(self, sizes: Sizes) -> Int {
  claim @is_signed or result >= @least

  named = if sizes.get(@name) is some(given) { given.value() } else { 0 }
  number = if @is_negated { -named } else { named }
  if @is_signed { number } else { max(number, @least) }
}

pub spec fn product(factors: [Unknown], sizes: Sizes) -> Int {
  claim if every factor in factors { not factor.is_signed } { result >= 0 }

  last = factors.last() else return 1
  product(factors[..factors.size - 1], sizes) * last.value(sizes)
}

pub spec fn Term.value(self, sizes: Sizes) -> Int {
  @coefficient.value() * product(@factors, sizes)
}

pub spec fn total(terms: [Term], sizes: Sizes) -> Int { terms.sum(term => term.value(sizes)) }

pub spec fn Poly.value(self, sizes: Sizes) -> Int { total(@terms, sizes) }

proof fn product_of_join(front: [Unknown], back: [Unknown], sizes: Sizes) {
  claim product(front + back, sizes) == product(front, sizes) * product(back, sizes)

  if back.size > 0 { product_of_join(front, back[..back.size - 1], sizes) }
}

fn insert_factor(edit factors: List<Unknown>, factor: Unknown) {
  claim every sizes: Sizes {
    product(factors, sizes) == product(old factors, sizes) * factor.value(sizes)
  }

  at = factors.find_where(other => factor < other) else factors.size
  spec front = factors[..at]
  spec back = factors[at..]
  factors.insert(at, factor)
  prove every sizes: Sizes {
    product(factors, sizes) == product(old factors, sizes) * factor.value(sizes)
  } by {
    product_of_join(front, back, sizes)
    product_of_join(front + [factor], back, sizes)
  }
}

fn Term.times(self, other: Term) -> Term {
  claim every sizes: Sizes { result.value(sizes) == @value(sizes) * other.value(sizes) }

  var factors = copy @factors
  for at, factor in other.factors {
    invariant every sizes: Sizes {
      product(factors, sizes) == product(@factors, sizes) * product(other.factors[..at], sizes)
    }

    insert_factor(edit factors, factor)
  }

  Term { coefficient: @coefficient.mul(other.coefficient), factors }
}

// Adds up terms that may be in any order.
pub fn sum_of(take terms: List<Term>) -> Poly {
  claim every sizes: Sizes { result.value(sizes) == total(old terms, sizes) }

  // The highest degree comes first, and the constant last.
  terms.sort_by(term => (-term.factors.size, term.factors[..]))
  var merged = List<Term>()
  for at, term in terms {
    invariant every sizes: Sizes { total(merged, sizes) == total(terms[..at], sizes) }

    push_term(edit merged, term)
  }

  Poly { terms: merged }
}

fn push_term(edit terms: List<Term>, term: Term) {
  claim every sizes: Sizes {
    total(terms, sizes) == total(old terms, sizes) + term.value(sizes)
  }

  var coefficient = term.coefficient
  if terms.last() is some(last) and last.factors == term.factors {
    coefficient = coefficient.add(last.coefficient)
    _ = terms.pop()
  }

  if not coefficient.is_zero() { terms.push(Term { coefficient, factors: term.factors }) }
}

pub fn constant(number: Integer) -> Poly {
  claim every sizes: Sizes { result.value(sizes) == number.value() }

  sum_of([Term { coefficient: number, factors: [] }])
}

pub fn int(number: Int) -> Poly {
  claim every sizes: Sizes { result.value(sizes) == number }

  constant(Integer.from_int(number))
}

pub fn product_of(factors: [Unknown]) -> Poly {
  claim every sizes: Sizes { result.value(sizes) == product(factors, sizes) }

  sum_of([Term { coefficient: Integer.from_int(1), factors }])
}

pub fn Unknown.poly(self) -> Poly {
  claim every sizes: Sizes { result.value(sizes) == @value(sizes) }

  product_of([self])
}

pub fn Poly.plus(take self, other: Poly) -> Poly {
  claim every sizes: Sizes {
    result.value(sizes) == (old self).value(sizes) + other.value(sizes)
  }

  sum_of(@terms + other.terms)
}

fn scaled(terms: [Term], multiplier: Term) -> List<Term> {
  claim every sizes: Sizes {
    total(result, sizes) == total(terms, sizes) * multiplier.value(sizes)
  }

  var products = List<Term>()
  for at, term in terms {
    invariant every sizes: Sizes {
      total(products, sizes) == total(terms[..at], sizes) * multiplier.value(sizes)
    }

    products.push(term.times(multiplier))
  }

  products
}

pub fn Poly.times(self, other: Poly) -> Poly {
  claim every sizes: Sizes { result.value(sizes) == @value(sizes) * other.value(sizes) }

  var products = List<Term>()
  for at, term in other.terms {
    invariant every sizes: Sizes {
      total(products, sizes) == @value(sizes) * total(other.terms[..at], sizes)
    }

    products.append(scaled(@terms, term))
  }

  sum_of(products)
}

pub fn Poly.negated(self) -> Poly {
  claim every sizes: Sizes { result.value(sizes) == -@value(sizes) }

  @times(int(-1))
}

pub fn Poly.minus(take self, other: Poly) -> Poly {
  claim every sizes: Sizes {
    result.value(sizes) == (old self).value(sizes) - other.value(sizes)
  }

  @plus(other.negated())
}

pub fn Unknown.at(self, sizes: Sizes) -> Integer {
  claim result.value() == @value(sizes)

  named = sizes.get(@name) else Integer.from_int(0)
  number = if @is_negated { named.neg() } else { named }
  least = Integer.from_int(@least)
  if @is_signed or number.compare(least) > 0 { number } else { least }
}

fn Term.at(self, sizes: Sizes) -> Integer {
  claim result.value() == @value(sizes)

  var number = @coefficient
  for factor in @factors { number = number.mul(factor.at(sizes)) }

  number
}

// Works out the value for these sizes.
pub fn Poly.at(self, sizes: Sizes) -> Integer {
  claim result.value() == @value(sizes)

  var sum = Integer.from_int(0)
  for term in @terms { sum = sum.add(term.at(sizes)) }

  sum
}

// Returns the number that this is, or none if it has an unknown.
pub fn Poly.as_number(self) -> Integer? {
  claim every sizes: Sizes {
    if result is some(number) { number.value() == @value(sizes) }
  }

  match @terms {
    [] => Integer.from_int(0)
    [only] if only.factors.is_empty() => only.coefficient
    else => none
  }
}

// Returns the least value that this can have, or none if it subtracts an unknown or has a signed
// one.
pub fn Poly.least(self) -> Integer? {
  claim every sizes: Sizes {
    if result is some(least) { least.value() <= @value(sizes) }
  }

  var least = Integer.from_int(0)
  for at, term in @terms {
    invariant every sizes: Sizes { least.value() <= total(@terms[..at], sizes) }

    least = least.add(try term.least())
  }

  least
}

fn Term.least(self) -> Integer? {
  claim every sizes: Sizes {
    if result is some(least) { least.value() <= @value(sizes) }
  }

  if @factors.is_empty() { return @coefficient }
  if @coefficient.negative or @factors.any(factor => factor.is_signed) { return none }
  if @factors.all(factor => factor.least == 1) { @coefficient } else { Integer.from_int(0) }
}

// Returns true if this is positive whatever its unknowns are, going by each term alone.
pub fn Poly.is_plainly_positive(self) -> Bool {
  claim every sizes: Sizes {
    if result { @value(sizes) >= 1 }
  }

  @least() is some(least) and least.sign() > 0
}

// Returns the term that has no unknowns.
pub fn Poly.constant_term(self) -> Integer {
  @terms.first_where(term => term.factors.is_empty())?.coefficient else Integer.from_int(0)
}

// Returns how many bits the longest coefficient has.
pub fn Poly.widest_coefficient(self) -> Int {
  @terms.map(term => term.coefficient.magnitude.bit_length()).max() else 0
}

pub fn Poly.is_zero(self) -> Bool { @terms.is_empty() }

pub fn Poly.unknowns(self) -> Set<Unknown> { Set.of(@terms.flat_map(term => copy term.factors)) }

pub fn Poly.first_signed(self) -> Unknown? {
  for term in @terms {
    if term.factors.first_where(factor => factor.is_signed) is some(unknown) { return unknown }
  }

  none
}

pub fn Poly.mentions(self, unknown: Unknown) -> Bool {
  @terms.any(term => term.factors.has(unknown))
}

pub fn Poly.mentions_any(self, unknowns: Set<Unknown>) -> Bool {
  @terms.any(term => term.factors.any(factor => unknowns.has(factor)))
}

// Returns the unknowns of `start`, and all that are linked to those by appearing in the same item.
pub fn linked_unknowns<T>(start: Poly, items: [T], size_of: fn(T) -> read Poly) -> Set<Unknown> {
  var linked = start.unknowns()
  loop {
    count = linked.size

    // Going both ways follows a chain in one round, whichever end it starts from.
    for at in 0..2 * items.size {
      size = size_of(items[if at < items.size { items.size - 1 - at } else { at - items.size }])
      if size.mentions_any(linked) { linked.add_all(size.unknowns()) }
    }

    if linked.size == count { return linked }
  }
}

// Unknowns that are known to equal other sizes.
pub type Replacements = Map<Unknown, Poly>

pub spec fn are_right(replacements: Replacements, sizes: Sizes) -> Bool {
  every unknown, size in replacements { unknown.value(sizes) == size.value(sizes) }
}

fn Term.replaced(self, replacements: Replacements) -> Poly {
  claim every sizes: Sizes {
    if are_right(replacements, sizes) { result.value(sizes) == @value(sizes) }
  }

  var size = constant(@coefficient)
  for at, factor in @factors {
    invariant every sizes: Sizes {
      if are_right(replacements, sizes) {
        size.value(sizes) == @coefficient.value() * product(@factors[..at], sizes)
      }
    }

    size = size.times(replacements.get(factor) else factor.poly())
  }

  size
}

pub fn Poly.replaced(self, replacements: Replacements) -> Poly {
  claim every sizes: Sizes {
    if are_right(replacements, sizes) { result.value(sizes) == @value(sizes) }
  }

  var terms = List<Term>()
  for term in @terms { terms.extend(term.replaced(replacements).terms) }

  sum_of(terms)
}

// Returns the factors that are left once the divisor's are taken out, or none if one is missing.
pub fn cancel_factors(factors: [Unknown], divisor: [Unknown]) -> List<Unknown>? {
  var left = copy factors
  for factor in divisor { _ = left.remove(try left.find(factor)) }
  left
}

fn Term.divided_by(self, divisor: Term) -> Term? {
  factors = try cancel_factors(@factors, divisor.factors)
  division = try @coefficient.div_rem_floor(divisor.coefficient)
  if division.remainder.is_zero() { Term { coefficient: division.quotient, factors } } else { none }
}

pub data Division { quotient: Poly, remainder: Poly }

fn Term.overlap(self, other: Term) -> Int { @factors.count(factor => other.factors.has(factor)) }

// Returns the next terms of a quotient. Those with the most of `lead`'s unknowns go first, since
// subtracting their multiples may cancel the others.
fn next_step(remainder: Poly, lead: Term) -> Poly {
  var terms = remainder.terms.filter_map(term => term.divided_by(lead))
  most = terms.map(term => term.overlap(lead)).max()
  terms.retain(term => term.overlap(lead) == most)
  sum_of(terms)
}

// Dividing a high power by a long sum can give millions of terms.
const max_extra_terms = 1000

// Long division. No term of the remainder is a whole multiple of the divisor's first term, unless
// the quotient would be too long. Then nothing is divided.
pub fn Poly.divide(self, divisor: Poly) -> Division {
  claim every sizes: Sizes {
    @value(sizes)
      == result.quotient.value(sizes) * divisor.value(sizes) + result.remainder.value(sizes)
  }

  claim result.quotient.terms.size <= @terms.size + max_extra_terms

  zero = Poly { terms: [] }
  var quotient = copy zero, remainder = copy self
  lead = divisor.terms.first() else return Division { quotient, remainder }
  loop {
    // Each round replaces terms with later ones in the standard order, so the loop ends.
    step = next_step(remainder, lead)
    if step.is_zero() { return Division { quotient, remainder } }
    quotient = quotient.plus(step)
    if quotient.terms.size > @terms.size + max_extra_terms {
      return Division { quotient: zero, remainder: copy self }
    }

    remainder = remainder.minus(step.times(divisor))
  }
}

// Returns none unless the quotient is a polynomial, and not too long for `divide`.
pub fn Poly.divide_exactly(self, divisor: Poly) -> Poly? {
  claim every sizes: Sizes {
    if result is some(quotient) {
      quotient.value(sizes) * divisor.value(sizes) == @value(sizes)
    }
  }

  division = @divide(divisor)
  if division.remainder.is_zero() { division.quotient } else { none }
}

// Returns the largest term that divides all of these and is never 0.
pub fn common_factor(terms: [Term]) -> Poly {
  first = terms.first() else return int(1)
  var divisor = big.Nat.zero(), common = first.factors.filter(factor => factor.least == 1)
  for term in terms {
    divisor = divisor.gcd(term.coefficient.magnitude)
    var still_common = List<Unknown>(), unmatched = copy term.factors
    for factor in common {
      if unmatched.find(factor) is some(at) { still_common.push(unmatched.remove(at)) }
    }

    common = still_common
  }

  sum_of([Term { coefficient: divisor.to_integer(), factors: common }])
}

// Writes the polynomial as a program would, with what's added before what's subtracted.
pub Poly is Shown {
  fn text(self) -> Text {
    if @terms is [only] and only.factors is [unknown] and only.coefficient.to_int() == 1 {
      return unknown.name
    }

    var text = ""
    for term in @terms.sorted_by(term => term.coefficient.negative) {
      if term.coefficient.negative {
        text.add(if text.is_empty() { "-" } else { " - " })
      } else if not text.is_empty() {
        text.add(" + ")
      }

      text.add(term.unsigned_text())
    }

    if text.is_empty() { "0" } else { text }
  }
}

fn Term.unsigned_text(self) -> Text {
  // A name with a space is a quotient's formula.
  var parts =
    @factors.map(factor => if factor.name.has(' ') { "({factor.name})" } else { copy factor.name })
  digits = @coefficient.magnitude.decimal()
  if digits != "1" or parts.is_empty() { parts.insert(0, digits) }
  parts.join("*")
}
