import ./evidence { Source }
import ./expression
import ./helpers {
  Formula, Law, Sign, State, all_states, all_values, any_of, bits, changes, names_in,
  tangled_sensors,
}

fn run(edit held: Evidence, case: Case) -> evidence.Verdict {
  source = Source { session: 1, line: held.cases.size + 2 }
  held.add(Record { values: case.values, outcome: case.outcome, source })
}

fn after_running(text: Str, rows: [Str]) -> Evidence {
  var held = Evidence.new(expression.parse(text))
  for row in rows { _ = run(edit held, case_at(held.expression, bits(row))) }
  held
}

fn suggested(held: Evidence, input: Size) -> Suggestion {
  var budget = Budget.new()
  suggest(held, input, edit budget)
}

fn case(digits: Str, outcome: Bool) -> Case { Case { values: bits(digits), outcome } }

test "one case is enough if it pairs with one that's been run" {
  held = after_running("a and b and c", ["000", "011"])
  expect suggested(held, 0) == :one_case(held.cases[bits("011")], case("111", true))
}

test "otherwise two are suggested, beside the nearest one that's been run" {
  held = after_running("a and b and c and d", ["0000", "0001", "1011", "1101"])
  expect suggested(held, 0)
    == :two_cases(held.cases[bits("1011")], case("1111", true), case("0111", false))
}

test "with nothing run, two are suggested all the same" {
  expect suggested(after_running("a and b", []), 0)
    == :two_cases(none, case("01", false), case("11", true))
}

test "an input that can't change the outcome is called that" {
  expect suggested(after_running("a or a and b", ["00", "11"]), 1) == :never_decides
}

test "one that could, but for no readings, is told from it" {
  expect suggested(after_running("n2 > 95 or n2 > 104", []), 1) == :no_readings
  expect suggested(after_running("a and n2 < 60 and n2 > 80", []), 0) == :no_readings
  expect suggested(after_running("n2 > 95 or n2 > 95 and n2 > 104", []), 1) == :never_decides
}

test "a search that gives up isn't mistaken for an input that never matters" {
  expect suggested(after_running(tangled_sensors(24), []), 0) == :too_complex
}

test "a suggestion is new, as short and near as can be, and covers its condition" (
  formula: Formula,
  rows: List<[Bool; 5]>,
) {
  var held = Evidence.new(expression.parse(formula.written()))
  names = names_in(held.expression)
  for row in rows {
    values = row[..names.size]
    _ = run(edit held, Case { values, outcome: formula.holds(names, values) })
    for input in 0..names.size {
      if held.pair(input) is none {
        check_suggestion(held, input, formula.deciding_values(names, input))
      }
    }
  }
}

fn check_suggestion(held: Evidence, input: Size, deciding: [List<Bool>]) {
  shortest = held.cases.keys().flat_map(ran => deciding.map(values => changes(ran, values))).min()
  var after = copy held
  match suggested(held, input) {
    :one_case(_, only) => expect run(edit after, only) == :new_case
    :two_cases(near, first, second) => {
      expect shortest != 0 and near.map(record => changes(record.values, first.values)) == shortest
      expect run(edit after, first) == :new_case and run(edit after, second) == :new_case
    }
    :never_decides => expect deciding.is_empty()
    :no_readings => panic("there are no comparisons")
    :too_complex => panic("five inputs aren't too many")
  }

  expect (after.pair(input) is none) == deciding.is_empty()
}

test "with comparisons, a suggestion is the nearest that a search of every reading finds" (
  law: Law,
  ran: List<State>,
) {
  conditions = law.conditions()
  outcomes = Map.of(all_states(), state => (state.values_of(conditions), law.outcome_in(state)))
  var held = Evidence.new(expression.parse(law.written()))
  expect held.expression.inputs.size == conditions.size
  check_possible_suggestions(held, outcomes)
  for at, state in ran {
    record = Record {
      values: state.values_of(conditions),
      outcome: law.outcome_in(state),
      source: Source { session: 1, line: at + 2 },
      readings: law.gauges().map(gauge => state.logged(gauge)),
    }

    if held.add(record) == :new_case { check_possible_suggestions(held, outcomes) }
  }
}

// `outcomes` has each possible case.
fn check_possible_suggestions(held: Evidence, outcomes: Map<List<Bool>, Bool>) {
  for input in 0..held.expression.inputs.size {
    if held.pair(input) is not none { continue }

    halves =
      outcomes.keys().filter(values => outcomes.get(flipped(values, input)) == not outcomes[values])
    shortest = held.cases.keys().flat_map(ran => halves.map(values => changes(ran, values))).min()
    could_decide = all_values(held.expression.inputs.size).any(values => {
      held.expression.root.evaluate(values) != held.expression.root.evaluate(flipped(values, input))
    })

    match suggested(held, input) {
      :one_case(partner, only) => {
        expect halves.has(only.values) and only.outcome == outcomes[only.values]
        expect partner == held.cases[flipped(only.values, input)]
      }
      :two_cases(near, first, second) => {
        expect halves.has(first.values) and second.values == flipped(first.values, input)
        expect first.outcome == outcomes[first.values] and second.outcome == outcomes[second.values]
        expect shortest != 0
          and near.map(record => changes(record.values, first.values)) == shortest
      }
      :no_readings => expect halves.is_empty() and could_decide
      :never_decides => expect not could_decide
      :too_complex => panic("five inputs aren't too many")
    }
  }
}

test "the search doesn't give up on twenty comparisons of five signals" (
  signs: [Sign; 20],
  limits: [u8; 20],
  joins: [u8; 20],
) {
  // The signals take turns, which is the hardest order for a diagram.
  var text = ""
  for at, sign in signs {
    if at > 0 { text.add([" and ", " or ", " xor "][Int(joins[at]) % 3]) }
    text.add("s{at % 5} {sign.written} {limits[at]}.{at}")
  }

  held = after_running(text, [])
  for input in 0..held.expression.inputs.size { expect suggested(held, input) != :too_complex }
}

test "nor on many signals that are each compared twice, or on a mode that picks among many" {
  text = each(
    "({any_of(30, n => "s{n} > 90")}) and ({any_of(30, n => "s{n} < 10")}) and armed",
    any_of(30, n => "s{n} > 10 and s{n} < 90"),
    any_of(30, n => "mode == {n} and a{n}"),
  )
  held = after_running(text, [])
  for input in 0..held.expression.inputs.size {
    expect suggested(held, input) is :two_cases(_, _, _)
  }
}
