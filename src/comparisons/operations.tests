// Compares programs without functions with the model.
import ../model { Axis, Length, Lengths, Offset, Operation, Statement, Subscript, Values }
import ./checks { check_against_model, check_warnings_kept, cube, lists_of, some_of }
import ./reading { values_of }

fn check_growing(statements: [Statement], given: Values = Map()) {
  var program = List<Statement>()
  for statement in statements {
    // A statement that can't work is checked and then dropped, so that programs get long.
    program.push(statement)
    if not check_against_model(program, given: given) { _ = program.pop() }
  }
}

type Operations = List<Operation> where it.size <= 12

test "the report agrees with running the program" (
  first: Lengths,
  second: Lengths,
  operations: Operations,
) {
  set_time_limit(120s)
  check_growing([Statement.input(first), :input(second)] + operations.map(each => :assign(each)))
}

type Statements = List<Statement> where it.size <= 12

test "the report agrees with running a program that assumes and declares" (statements: Statements) {
  set_time_limit(120s)
  check_growing(statements)
}

type Given = Int where 1 <= it <= 12

test "giving every size settles whether the program runs" (
  sizes: [Given; 3],
  operations: Operations,
  statements: Statements,
) {
  set_time_limit(120s)
  given = values_of(sizes[0], sizes[1], sizes[2])
  check_growing(operations.map(each => Statement.assign(each)) + statements, given)
}

test "the report agrees with running the program when one size is given" (
  letter: model.Letter,
  size: Given,
  statements: Statements,
) {
  set_time_limit(120s)
  check_growing(statements, Map.of_pairs([(copy letter.name, Int(size))]))
}

// Generated arguments seldom fit their arrays, so the tests below try all the small ones.

test "every short list of axes agrees with the model" {
  set_time_limit(120s)
  for axes in lists_of<Axis>([-2, -1, 0, 1, 2], max_size: 3) {
    _ = check_against_model([cube, :assign(:permute(0, axes))], largest: 3)
    _ = check_against_model([cube, :assign(:squeeze_axes(0, axes))], largest: 2)
    _ = check_against_model([cube, :assign(:sum_axes(0, axes, axes.size == 2))], largest: 2)
    if axes is [first, second] {
      expect check_against_model([cube, :assign(:swap(0, first, second))], largest: 2)
    }
  }
}

test "squeezing every small shape agrees with the model, whatever is assumed or given" {
  set_time_limit(120s)
  shape = each(lists_of<Length>([:number(1), :named(:a), :less(:b, 1), :half(:a)], max_size: 3))
  squeezing: List<Statement> = [:input(shape), :assign(:squeeze_all(0)), :assign(:add(0, 1))]
  for assumed in [
    Statement.assume(:named(:a), :at_most, :named(:b)),
    :assume(:named(:a), :at_most, :number(3)),
    :assume(:product(:a, :b), :equal, :number(4)),
  ] {
    expect check_against_model([assumed] + squeezing[..2], largest: 4)
  }

  for given in [Map(), some_of([2, none, none]), values_of(1, 2, 1)] {
    _ = check_against_model(squeezing, largest: 4, given: given)
    check_warnings_kept(squeezing, given)
  }
}

test "every short list of subscripts agrees with the model" {
  set_time_limit(120s)
  kinds: List<Subscript> = [
    :position(:backward(:number(2))),
    :range(:forward(:number(1)), none, :forward(:number(2))),
    :whole,
    :new_axis,
    :ellipsis,
  ]
  for subscripts in lists_of(kinds, max_size: 3) {
    expect check_against_model([cube, :assign(:subscript(0, subscripts))], largest: 3)
  }
}

test "every slice of a later axis by a few offsets agrees with the model" {
  set_time_limit(120s)
  offsets: List<Offset?> = [
    none,
    :forward(:number(2)),
    :backward(:number(1)),
    :forward(:less(:c, 2)),
    :backward(:named(:a)),
  ]
  range = Subscript.range(each(offsets), each(offsets), each(offsets))
  _ = check_against_model([:assign(:subscript(0, [:whole, range]))], largest: 4)
}

test "every division of a few sizes agrees with the model" {
  set_time_limit(120s)
  parts: List<model.Part> = [
    :number(2),
    :named(:a),
    :less(:b, 2),
    :product(:a, :b),
    :multiple(:a, 2),
    :half(:b),
  ]
  operator = each(model.Operator.divide, :floor_divide, :remainder)
  length = Length.compound(each(parts), operator, each(parts))
  _ = check_against_model([:input([length])])
}

// Dividends that are negative for some sizes, or for all.
const signed_parts: List<model.Part> = [
  :negative(:a),
  :less(:a, 3),
  :compound(:named(:a), :minus, :named(:b)),
  :compound(:number(2), :minus, :product(:a, :b)),
]

test "every use of a division whose dividend can be negative agrees with the model" {
  set_time_limit(120s)
  operator = each(model.Operator.divide, :floor_divide, :remainder)
  divisor = each(model.Length.number(2), :named(:c), :named(:a))
  division = Length.compound(each(signed_parts), operator, divisor)
  for use in [
    Statement.input([division]),
    :assign(:slice(0, :forward(division), none, none)),
    :assign(:slice(0, :backward(division), none, none)),
    :assume(division, :equal, :negative(:b)),
    :assume(division, :less, :number(1)),
    :assume(division, :at_least, :less(:b, 3)),
  ] {
    _ = check_against_model([use])
  }
}

type Simple = Length where it is not :compound(_, _, _)
type Divider = model.Operator where it is :divide | :floor_divide | :remainder
data Division { added: Simple, subtracted: Simple, operator: Divider, divisor: Simple }

fn Division.length(self) -> Length {
  :compound(:compound(@added, :minus, @subtracted), @operator, @divisor)
}

type Comparisons = List<(Division, model.Comparison, Length)> where it.size <= 4

test "the report agrees with running a program that divides differences" (assumed: Comparisons) {
  set_time_limit(120s)
  check_growing(assumed.map(((division, sign, other)) => :assume(division.length(), sign, other)))
}
