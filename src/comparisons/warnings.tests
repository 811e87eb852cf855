// Compares the warnings with the model's, and those for given sizes with those for names.
import ../model { Length, Operation, Statement }
import ./checks {
  check_against_model, check_warnings_kept, lists_of, report_for, some_of, unless_two_rests,
}

test "every pair of small shapes is combined and warned about as the model says" {
  set_time_limit(120s)
  shapes = lists_of<Length>([:number(1), :named(:a), :named(:b)], max_size: 2)
  (left, right) = (each(shapes), each(shapes))
  inputs: List<Statement> = [:input(left), :input(right)]
  expect check_against_model(inputs + [:assign(:add(1, 0))], largest: 3)

  // The same shapes hold batches of matrices. After a softmax, the left side's `None`s don't count.
  widening: List<Statement> = [:assign(:widen(0)), :assign(:widen(0)), :assign(:softmax(0, 0))]
  batches = inputs[..1] + widening + inputs[1..] + widening.first_items(2)
  expect check_against_model(batches + [:assign(:multiply(3, 0))], largest: 3)

  // The left side has met a `None` on the way.
  detour: List<Statement> = [:input([:named(:a)]), :assign(:widen(0)), :assign(:add(3, 0))]
  expect check_against_model(inputs + detour + [:assign(:add(0, 3))], largest: 3)
}

// Each of these becomes three statements.
type FewOperations = List<Operation> where it.size <= 4

test "no sizes that are given silence an operation" (
  sizes: [model.Small?; 3],
  operations: FewOperations,
) {
  set_time_limit(120s)
  var program: List<Statement> = [:input([:named(:a)]), :input([:named(:c), :number(1)])]
  for generated in operations {
    // Adding its result to the arrays before it is what draws the warnings.
    for operation in [generated, :add(0, 1), :add(1, 3)] {
      program.push(:assign(operation))
      is_refused = unless_two_rests(() => check_warnings_kept(program, some_of(sizes))) is none
      if is_refused or report_for(program, Map()).error_at is not none { _ = program.pop() }
    }
  }
}

test "no small sizes silence a pair of small shapes" {
  set_time_limit(120s)
  shapes = lists_of<Length>([:number(1), :named(:a), :named(:b), :more(:a, 1)], max_size: 2)
  (left, right) = (each(shapes), each(shapes))
  program: List<Statement> = [
    :input(left),
    :input(right),
    :assign(:add(1, 0)),
    :assign(:broadcast(2, right)),
  ]
  for (a, b) in [(1, 1), (1, 2), (2, 1), (2, 2)] {
    check_warnings_kept(program, Map.of_pairs([("a", a), ("b", b)]))
    check_warnings_kept(program, Map.of_pairs([("a", a)]))
  }
}
