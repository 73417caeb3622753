import ./decisions
import ./helpers { Check, Gauge, Law, State }

// A margin in halves, which is enough to stop short of, meet or pass each of the other limits.
type Width = Int where 1 <= it <= 5

// The comparisons of `gauge`, as a `run` line prints them.
fn printed_checks(line: Str, law: Law, gauge: Gauge) -> List<Check> {
  words = line.cut_text("->").0.words().list()
  law.conditions()
    .filter_map(check => check)
    .filter(check => check.signal == gauge)
    .map(check => if words.has(check.written()) { check } else { check.opposite() })
}

// What a margin adds to a `run` line for `condition`, without any of the program's code.
fn expected_ending(line: Str, law: Law, condition: Check, width: Width) -> Text {
  checks = printed_checks(line, law, condition.signal)
  own = if checks.has(condition) { condition } else { condition.opposite() }
  halves = 2 * own.limit + match own.sign {
    :gt | :ge | :ne => width
    :lt | :le => -width
    :eq => 0
  }

  // All readings beyond the outermost limit are alike.
  reading = halves.clamp(-3, 3)
  if not checks.all(check => check.holds([reading, reading])) { return "" }
  "  set {own.signal.name}={F64(halves) / 2.0}"
}

test "a margin adds just the set points that give their lines' cases" (
  law: Law,
  states: List<State>,
  gauge: Gauge,
  width: Width,
) {
  var intake = Intake.new(Ledger.new(), decisions.parse("x = {law.written()}"))
  rows = states.map(state => {
    "{state.logged(:p)},{state.logged(:q)},{state.e},{law.outcome_in(state)}\n"
  })

  var margins = Margins()
  margins[gauge.name] = number.parse_number("{5 * width}e-1") else panic("it's a number")
  for has_session in [false, true] {
    if has_session { intake.add_session("log", "p,q,e,x\n" + rows.join(""), []) }

    var expected = "", condition: Check? = none
    for line in in_full(intake).lines() {
      if line.strip_prefix("  x: ") is some(name) {
        condition =
          law.checks.first_where(check => check.written() == name and check.signal == gauge)
      }

      expected.add(line)
      if line.starts_with("    run ") and condition is some(check) {
        expected.add(expected_ending(line, law, check, width))
      }

      expected.add("\n")
    }

    expect in_full(intake, margins) == expected
  }
}
