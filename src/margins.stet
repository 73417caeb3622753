// How far clear of its limits the tester wants each signal set, since the rig drifts.
import ./comparison { Comparison, side_of }
import ./decisions { Decisions }
import ./expression { Input }
import ./number { Number, difference, parse_number, sum }
import ./possible { Reading }

// Each margin by its signal's name.
pub type Margins = Map<Text, Number>

pub data Refused { reason: Text }

// Reads the values of `--margin`, such as `n2=0.5`.
pub fn parse(arguments: [Text], defined: Decisions) -> Margins {
  claim if succeeds {
    result.size == arguments.size and every signal, margin in result {
      margin.compare(Number.of_int(0)) > 0 and is_compared(signal, defined)
    }
  }

  var margins = Map<Text, Number>()
  for argument in arguments {
    (signal, value) = argument.cut('=')
    margin = parse_number(value else "")
      else fail Refused { reason: "expected SIGNAL=NUMBER, but got `{argument}`" }

    if side_of(margin, Number.of_int(0)) is not :above {
      fail Refused { reason: "the margin for `{signal}` has to be above 0" }
    }

    if not is_compared(signal, defined) {
      fail Refused { reason: "no decision compares `{signal}` with a limit" }
    }

    if margins.has(signal) { fail Refused { reason: "`{signal}` is given twice" } }
    margins[signal] = margin
  }

  margins
}

fn is_compared(signal: Str, defined: Decisions) -> Bool {
  defined.any((_, expression) => {
    expression.inputs.any(input => input.signal == signal and input.comparison is not none)
  })
}

// What to set the signal of the condition at `input` to, in the case that has these values.
pub fn set_point(margins: Margins, inputs: [Input], values: [Bool], input: Size) -> Number? {
  require input < inputs.size, values.size == inputs.size

  claim if result is not none {
    inputs[input].comparison is not none and margins.has(inputs[input].signal)
  }

  // Setting the signal as it says never runs a different case.
  claim if result is some(point) {
    Reading.exactly(point).gives(inputs, inputs[input].signal, values)
  }

  signal = inputs[input].signal
  comparison = try inputs[input].comparison
  margin = try margins.get(signal)
  point = clear_of_limit(if values[input] { comparison } else { comparison.opposite() }, margin)

  // A point on the wrong side of another limit would run a different case, which needn't cover
  // the condition.
  for at, other in inputs {
    if other.signal == signal
        and other.comparison is some(bound)
        and bound.holds_for(point) != values[at] {
      return none
    }
  }

  point
}

fn clear_of_limit(wanted: Comparison, margin: Number) -> Number {
  match wanted.relation {
    :greater | :at_least | :unequal => sum(wanted.limit, margin)
    :less | :at_most => difference(wanted.limit, margin)
    :equal => wanted.limit
  }
}
