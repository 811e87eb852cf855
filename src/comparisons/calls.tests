// Compares programs that call functions with the model, and with the same programs written out.
import ../model { Call, Length, Passed, Statement, Values }
import ../report
import ./checks { analysis_of, check_against_model, cube, lists_of, some_of, unless_two_rests }
import ./reading { values_of }

// Few generated calls work as a whole. So this adds one part at a time, and keeps those that `fit`.
fn grown(wanted: Call, fits: fn(Call) -> Bool) -> Call {
  var call = Call { arguments: [Passed { value: :array(1) }, Passed { value: :array(0) }] }
  keep_if(edit call, Call { ..call, size: wanted.size, spare: wanted.spare }, fits)
  for at, argument in wanted.arguments {
    var arguments = copy call.arguments
    arguments[at].value = argument.value
    keep_if(edit call, Call { ..call, arguments }, fits)
    arguments = call.arguments
    arguments[at].declared = argument.declared
    keep_if(edit call, Call { ..call, arguments }, fits)
  }

  for statement in wanted.body {
    keep_if(edit call, Call { ..call, body: call.body + [statement] }, fits)
  }

  keep_if(edit call, Call { ..call, reassigned: wanted.reassigned }, fits)
  keep_if(edit call, Call { ..call, result: Passed { value: wanted.result.value } }, fits)
  keep_if(
    edit call,
    Call { ..call, result: Passed { ..wanted.result, value: call.result.value } },
    fits,
  )
  call
}

fn keep_if(edit call: Call, take changed: Call, fits: fn(Call) -> Bool) {
  if changed != call and fits(changed) { call = changed }
}

// A vector, a column and a cube, after the model's matrix.
const operands: List<Statement> = [:input([:named(:b)]), :input([:named(:c), :number(1)]), cube]

// Checks a call as it grows, and then a second one whose body starts with the first.
fn check_calls(inner: Call, outer: Call, check: fn([Statement]) -> Bool) {
  first = grown(inner, call => check(operands + [:call(call)]))
  body = [Statement.call(first)] + outer.body.first_items(2)
  _ = grown(Call { ..outer, body }, call => check(operands + [:call(call), :assign(:add(0, 2))]))
}

test "the report agrees with running a program that calls functions" (
  inner: Call,
  outer: Call,
  sizes: [model.Small?; 3],
) {
  set_time_limit(120s)
  given = if each(false, true) { some_of(sizes) } else { Map() }
  check_calls(inner, outer, program => check_against_model(program, largest: 3, given: given))
}

// What a check finds, apart from the lines and the text that it quotes.
data Found { values: List<Text>, conditions: List<Text>, warnings: List<List<Text>>, verdict: Text }

fn found_in(source: Str, given: Values) -> Found {
  analysis = unless_two_rests(() => analysis_of(source, given))
    else return Found { values: [], conditions: [], warnings: [], verdict: "two -1s" }
  lines = source.lines()
  Found {
    values: analysis.steps
      .filter(
        step => not step.is_intermediate and not lines[step.site.line - 1].ends_with("# helper")
      )
      .map(step => report.printed_value(step)),
    conditions: analysis.findings.demands().map(condition => "{condition}"),
    warnings: analysis.findings.warnings.map(warning => [copy warning.summary] + warning.details),
    verdict: match analysis.verdict {
      :fits(example) => report.printed_fit(analysis.findings, example)
      :cannot_work(misfit) => "cannot work: {misfit.unmet.map(unmet => "{unmet}") else ""}"
      :undecided => "undecided"
    },
  }
}

// Rule 9. Returns whether the program fits.
fn check_inlined(program: [Statement], given: Values) -> Bool {
  found = found_in(model.source_of(program), given)
  expect found == found_in(model.inlined_source_of(program), given)
  found.verdict.starts_with("The shapes fit")
}

test "a call gives what assigning its arguments, body and results in its place would" (
  inner: Call,
  outer: Call,
  sizes: [model.Small?; 3],
) {
  set_time_limit(120s)
  given = if each(false, true) { some_of(sizes) } else { Map() }
  check_calls(inner, outer, program => check_inlined(program, given))
}

// Generated shapes seldom fit their arguments, so these tests try all the small ones.

test "every short declared shape agrees with the model, and with assigning in the call's place" {
  set_time_limit(120s)
  extents = lists_of<model.Extent>([:whole(:a), :whole(:c), :other(:multiple(:c, 2))], max_size: 2)
  declared = model.Declared { has_dots: each(false, true), extents: each(extents) }
  var fitting = 0
  for pick in 0..4 {
    other = Passed {
      value: :array(2),
      declared: model.Declared { has_dots: true, extents: [:whole(:a)] },
    }

    checked = Passed { value: :array(pick), declared }
    for call in [
      Call {
        arguments: [checked, other],
        result: Passed { value: :worked_out(:ones([:named(:a), :named(:c)])) },
      },
      Call { arguments: [other, checked], size: (:c, :less(:b, 1)) },
      Call {
        arguments: [other, Passed { value: :array(pick) }],
        result: Passed { value: :array(0), declared },
      },
    ] {
      program = [Statement.input([:named(:b)]), :input([]), cube, :call(call)]
      fits = check_against_model(program, largest: 3)
      expect fits == check_inlined(program, Map())
      if fits { fitting += 1 }
    }
  }

  expect fitting > 0
}

test "a result's shape agrees with the model, whichever array is assigned again" {
  set_time_limit(120s)
  (assigned, returned, named) = (each(0..3), each(0..3), each(0..3))
  call = Call {
    arguments: [Passed { value: :array(0) }, Passed { value: :array(0) }],
    body: [:assign(:softmax(0, 0))],
    reassigned: (assigned, :worked_out(:transpose(assigned))),
    result: Passed {
      value: :array(returned),
      declared: model.Declared { has_dots: true, extents: [:other(:of_axis(named, 1))] },
    },
  }

  expect check_against_model([:call(call)], largest: 3) and check_inlined([:call(call)], Map())
}

test "every pair of small arguments is warned about as it would be in the call's place" {
  set_time_limit(120s)
  values: List<model.Value> = [
    :array(1),
    :array(2),
    :array(3),
    :worked_out(:widen(2)),
    :worked_out(:subscript(2, [:new_axis])),
    :worked_out(:sum(3, 1, false)),
  ]
  arguments = [Passed { value: each(values) }, Passed { value: each(values) }]
  for result in [model.Value.array(0), :worked_out(:add(0, 1)), :worked_out(:widen(0))] {
    call = Call { arguments, result: Passed { value: result } }
    program = operands + [:call(call), :assign(:add(0, 2)), :call(call)]
    for given in [Map(), values_of(1, 1, 1), values_of(2, 2, 2)] {
      expect check_against_model(program, largest: 2, given: given) == check_inlined(program, given)
    }
  }
}

test "a reshape by a size parameter agrees with the model, whatever makes that -1" {
  set_time_limit(120s)
  argument = each(
    Length.compound(:number(1), :minus, :number(2)),
    :number(1),
    :less(:a, 2),
    :compound(:less(:a, 1), :minus, :named(:a)),
    :compound(:of_axis(0, 0), :minus, :number(3)),
  )
  lengths = each(lists_of<Length>([:named(:c), :less(:c, 2), :number(2), :named(:b)], max_size: 2))
  call = Call {
    arguments: [Passed { value: :array(0) }, Passed { value: :array(1) }],
    size: (:c, argument),
    result: Passed { value: :worked_out(:reshape(0, lengths)) },
  }

  program = [Statement.input([:number(2)]), :call(call)]
  for given in [Map(), values_of(1, 2, 3)] {
    expect check_against_model(program, largest: 3, given: given) == check_inlined(program, given)
  }
}
