import ./expression
import ./helpers { Check, all_values, bits, possible_values }

fn signal_of(text: Str) -> Signal { Signal.new(expression.parse(text).inputs, "n2") }

fn is_allowed(text: Str, digits: Str) -> Bool { signal_of(text).allows(bits(digits)) }

test is_allowed {
  "n2 < 60 and n2 > 80", "11"                    => false
  "n2 < 60 and n2 > 80", "00"                    => true
  "n2 < 60 and n1 > 80", "11"                    => true
  "n2 >= 5 and n2 <= 5", "11"                    => true
  "n2 >= 5 and n2 <= 5", "00"                    => false
  "n2 >= 5 and n2 <= 5 and n2 != 5", "111"       => false
  "n2 > 1 and n2 < 2", "11"                      => true
  "n2 > 1 and n2 < 1.00000000000000000001", "11" => true
  "n2 == 1 or n2 == 3", "11"                     => false
}

test "a signal and its rule allow just the values that some reading gives" (
  first: Check,
  others: [Check?; 4],
) {
  written: List<Check> = [first] + others.filter_map(check => check)
  checks = written.map(check => Check { ..check, signal: :p })
  parsed = expression.parse(checks.map(check => check.written()).join(" or "))
  (signal, possible) = (Signal.new(parsed.inputs, "p"), possible_values(checks))
  for values in all_values(parsed.inputs.size) {
    expected = possible.has(values)
    expect signal.allows(values) == expected
    expect signal.rule().evaluate(values) == expected
  }
}

test "a rule that would be too large says so" {
  signal = signal_of(List.filled_by(30, n => "n2 == {n}").join(" or "))
  expect signal.rule(max_steps: 1000) fails TooComplex {}
}
