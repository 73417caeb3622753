// What to run next for a condition that isn't covered.
import ./budget { Budget }
import ./diagram { TooComplex, decides, obeys }
import ./evidence { Evidence, Record, differ_only_in, flipped }
import ./expression { Expression, Input, Term, meaning }
import ./nearest { nearest_record }
import ./possible { Signal, flip_is_possible, is_possible, logged_is_possible, signals_of }

// Values to run, and the outcome that the expression gives for them.
pub data Case { values: List<Bool>, outcome: Bool }

pub type Suggestion =
  | one_case(partner: Record, Case)
  | two_cases(near: Record?, Case, Case)  // `near` is none if there are no cases yet
  | never_decides
  | no_readings  // it decides, but in no pair of possible cases
  | too_complex

// Whether running both would give two records that count, and that cover `input`.
spec fn would_cover(expression: Expression, first: Case, second: Case, input: Size) -> Bool {
  differ_only_in(first.values, second.values, input)
    and first.values.size == expression.inputs.size
    and first.outcome == meaning(expression.root, first.values)
    and second.outcome == meaning(expression.root, second.values)
    and first.outcome != second.outcome
}

proof fn deciding_is_differing(term: Term, first: [Bool], second: [Bool], input: Size) {
  claim if differ_only_in(first, second, input) {
    decides(term, input, first) == (meaning(term, first) != meaning(term, second))
  }
}

proof fn covering_needs_deciding(expression: Expression, first: Case, second: Case, input: Size) {
  about would_cover(expression, first, second, input)
  claim if would_cover(expression, first, second, input) {
    decides(expression.root, input, first.values)
  }

  deciding_is_differing(expression.root, first.values, second.values, input)
}

spec fn is_possible_pair(expression: Expression, first: Case, second: Case, input: Size) -> Bool {
  would_cover(expression, first, second, input)
    and is_possible(expression.inputs, first.values)
    and is_possible(expression.inputs, second.values)
}

spec fn holds_if_possible(rule: Term, inputs: [Input]) -> Bool {
  rule.is_within(inputs.size) and every values: List<Bool> {
    if values.size == inputs.size and is_possible(inputs, values) { meaning(rule, values) }
  }
}

proof fn possible_pairs_obey(
  expression: Expression,
  first: Case,
  second: Case,
  input: Size,
  rules: [Term],
) {
  about is_possible_pair(expression, first, second, input), obeys(rules, input, first.values)
  claim if is_possible_pair(expression, first, second, input)
      and every rule in rules { holds_if_possible(rule, expression.inputs) } {
    obeys(rules, input, first.values)
  } by {
    prove first.values.with_item_at(input, not first.values[input]) == second.values
  }
}

proof fn covering_needs_a_possible_pair(held: Evidence, input: Size) {
  require input < held.expression.inputs.size
  claim if held.covers(input) {
    any first: Case {
      any second: Case { is_possible_pair(held.expression, first, second, input) }
    }
  }

  if held.pair(input) is some(pair) {
    // Both records were logged, so their own readings show that their cases are possible.
    logged_is_possible(held.expression.inputs, pair.earlier)
    logged_is_possible(held.expression.inputs, pair.later)
    prove is_possible_pair(
      held.expression,
      Case { values: pair.earlier.values, outcome: pair.earlier.outcome },
      Case { values: pair.later.values, outcome: pair.later.outcome },
      input,
    )
  }
}

fn case_at(expression: Expression, take values: List<Bool>) -> Case {
  require values.size == expression.inputs.size

  Case { outcome: expression.root.evaluate(values), values }
}

pub fn suggest(held: Evidence, input: Size, edit budget: Budget) -> Suggestion {
  require input < held.expression.inputs.size

  // This runs after the evidence is saved, when a panic would cost the tester that run's output.
  claim never panics except ["deep recursion"]
  claim if result is :one_case(partner, case) {
    held.cases.get(partner.values) == partner
      and would_cover(
        held.expression,
        Case { values: partner.values, outcome: partner.outcome },
        case,
        input,
      )
  }

  claim if result is :two_cases(near, first, second) {
    would_cover(held.expression, first, second, input)
      and if near is some(record) {
        held.cases.get(record.values) == record
      } else {
        held.cases.is_empty()
      }
  }

  // The tester is never asked for readings that can't be.
  claim if result is :one_case(_, case) { is_possible(held.expression.inputs, case.values) }
  claim if result is :two_cases(_, first, second) {
    is_possible(held.expression.inputs, first.values)
      and is_possible(held.expression.inputs, second.values)
  }

  // If one possible case is enough, one is suggested.
  claim every values, partner in held.cases {
    result is :one_case(_, _)
      or not is_possible(held.expression.inputs, flipped(values, input))
      or meaning(held.expression.root, flipped(values, input)) == partner.outcome
  }

  // The tester is never told to give up on a condition that could be covered.
  claim if result is :never_decides {
    every first: Case {
      every second: Case { not would_cover(held.expression, first, second, input) }
    }
  }

  claim if result is :no_readings {
    every first: Case {
      every second: Case { not is_possible_pair(held.expression, first, second, input) }
    }
  }

  // Whatever is logged from now on, it won't prove either of those wrong.
  claim if result is :never_decides | :no_readings {
    every later: Evidence {
      later.expression != held.expression or not later.covers(input)
    }
  } by {
    prove every later: Evidence {
      if later.expression == held.expression { not later.covers(input) }
    } by {
      covering_needs_a_possible_pair(later, input)
    }
  }

  // A record has readings for the other signals, so only this one can make its neighbor impossible.
  inputs = held.expression.inputs
  own = Signal.new(inputs, inputs[input].signal)
  prove every values, partner in held.cases {
    is_possible(inputs, flipped(values, input)) == own.has_reading(flipped(values, input))
  } by {
    logged_is_possible(inputs, partner)
    flip_is_possible(inputs, values, flipped(values, input), input)
  }

  for _, partner in held.cases {
    case = case_at(held.expression, flipped(partner.values, input))
    if case.outcome != partner.outcome and own.allows(case.values) {
      return :one_case(partner, case)
    }
  }

  budget.top_up()
  suggest_two(held, input, edit budget) catch TooComplex(_) { :too_complex }
}

// A signal's rule is only added once the nearest pair has broken it. Together, the rules of many
// signals can make a diagram far too large, and few are needed near a case that was run.
fn suggest_two(held: Evidence, input: Size, edit budget: Budget) -> Suggestion {
  require input < held.expression.inputs.size
  claim never panics except ["deep recursion"]
  claim if succeeds {
    match result {
      :two_cases(near, first, second) => is_possible_pair(held.expression, first, second, input)
        and if near is some(record) {
          held.cases.get(record.values) == record
        } else {
          held.cases.is_empty()
        }
      :never_decides => every first: Case {
        every second: Case { not would_cover(held.expression, first, second, input) }
      }
      :no_readings => every first: Case {
        every second: Case { not is_possible_pair(held.expression, first, second, input) }
      }
      :one_case(_, _) | :too_complex => false
    }
  }

  inputs = held.expression.inputs
  signals = signals_of(inputs)
  var rules = List<Term>()
  loop {
    invariant every rule in rules { holds_if_possible(rule, inputs) }

    deciding = diagram.where_input_decides(held.expression, input, rules)
      else return if rules.is_empty() { :never_decides } else { :no_readings }

    near = nearest_record(held, deciding, edit budget)
    start = if near is some(record) { record.values } else { List.filled(inputs.size, false) }
    first = case_at(held.expression, deciding.nearest(start))
    second = case_at(held.expression, flipped(first.values, input))
    proof deciding_is_differing(held.expression.root, first.values, second.values, input)

    var can_be_run = true
    for at, signal in signals {
      invariant can_be_run == every each in signals[..at] {
        each.has_reading(first.values) and each.has_reading(second.values)
      }

      if signal.allows(first.values) and signal.allows(second.values) { continue }
      rules.push(signal.rule())
      can_be_run = false
    }

    if can_be_run { return :two_cases(near, first, second) }
  }
}
