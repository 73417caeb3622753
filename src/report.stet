// The text that the commands print.
import printf
import ./budget { Budget }
import ./counting { Rejection, Summary }
import ./evidence { LineRange, Pair, Record, Source }
import ./expression { Input, compared_signals }
import ./intake { Event, Intake, NewSession }
import ./ledger { Ledger }
import ./margins { Margins, set_point }
import ./number { plain_text }
import ./suggestions { Case }

pub fn after_adding(intake: Intake, margins: Margins = Map()) -> Text {
  var changes = change_lines(intake, "which discards")
  for event in intake.events { changes.append(event_lines(intake.ledger, event)) }

  conditions = conditions_of(intake)

  // A condition's pair only changes if one of its records is withdrawn.
  newly_covered = conditions.filter(each => {
    each.pair is some(pair) and intake.covered_before.get((each.decision, each.input)) != pair
  })

  paragraphs([
    changes,
    section("Newly covered:", covered_lines(intake.ledger, newly_covered)),
    missing_section(intake.ledger, conditions, margins),
    [total_line(conditions)],
  ])
}

pub fn in_full(intake: Intake, margins: Margins = Map()) -> Text {
  ledger = intake.ledger
  conditions = conditions_of(intake)
  absent = ledger.evidence.keys().filter(name => not intake.decisions.has(name))
  paragraphs([
    change_lines(intake, "so this report leaves out"),
    if ledger.sessions.is_empty() {
      ["No sessions have been added."]
    } else {
      session_section(ledger)
    },
    section("Decisions:", intake.decisions.map((name, expression) => "{name} = {expression.text}")),
    section("Kept, but not in the decisions file:", absent),
    section("Covered:", covered_lines(ledger, conditions)),
    section("Contradictions, which aren't counted:", contradiction_lines(intake)),
    missing_section(ledger, conditions, margins),
    [total_line(conditions)],
  ])
}

// Leaves out the empty ones. A file's name can hold anything, so control characters are replaced.
fn paragraphs(parts: [List<Text>]) -> Text {
  parts
    .filter(lines => not lines.is_empty())
    .map(lines => lines.map(line => printf.replace_control_chars(line) + "\n").join(""))
    .join("\n")
}

fn section(title: Str, lines: [Text]) -> List<Text> {
  if lines.is_empty() { [] } else { headed(title, lines) }
}

fn headed(heading: Str, lines: [Text]) -> List<Text> {
  var all: List<Text> = [heading]
  for line in lines { all.push("  {line}") }
  all
}

fn digit(value: Bool) -> Str {
  if value { "1" } else { "0" }
}

fn input_name(input: Input) -> Text { input.signal + (input.comparison?.text() else "") }

fn value_text(input: Input, value: Bool) -> Text {
  comparison = input.comparison else return "{input.signal}={digit(value)}"
  input.signal + if value { comparison.text() } else { comparison.opposite().text() }
}

fn case_text(inputs: [Input], values: [Bool], outcome: Bool) -> Text {
  var text = ""
  for at, input in inputs { text.add("{value_text(input, values[at])} ") }
  text + "-> {digit(outcome)}"
}

fn citation(ledger: Ledger, source: Source) -> Text {
  "session {source.session}, {ledger.session(source.session).name}:{source.line}"
}

fn record_line(ledger: Ledger, inputs: [Input], record: Record) -> Text {
  var origin = citation(ledger, record.source)
  for at, signal in compared_signals(inputs) {
    origin.add("{if at == 0 { "," } else { "" }} {signal}={record.readings[at]}")
  }

  "{case_text(inputs, record.values, record.outcome)}  ({origin})"
}

fn change_lines(intake: Intake, consequence: Str) -> List<Text> {
  intake.discarded.map(each => {
    "{each.decision} has changed, {consequence} its {each.case_count.with_noun("case")}."
  })
}

fn event_lines(ledger: Ledger, event: Event) -> List<Text> {
  match event {
    :added(added, summary) => headed(
      "Session {added.number}, {counts_text(ledger, added.number, summary)}",
      overlap_notes(added) + summary_notes(ledger, summary),
    )
    :recounted(session, summary) => headed(
      "Session {session} again, {counts_text(ledger, session, summary)}",
      summary_notes(ledger, summary),
    )
    :already_added(name, session) => [
      "{name} is skipped, since it's the same as session {session}.",
    ]
  }
}

fn counts_text(ledger: Ledger, session: Size, summary: Summary) -> Text {
  (records, cases) = (summary.counted.with_noun("record"), summary.new_cases.with_noun("new case"))
  "{ledger.session(session).name}: {records} counted, {cases}."
}

fn overlap_notes(added: NewSession) -> List<Text> {
  var notes = List<Text>()
  if added.old_rows is some(rows) {
    notes.push("Added before, {ranges_text([rows.lines])}: the rows of session {rows.session}")
  }

  for row in added.withdrawn {
    notes.push("Withdrawn, line {row.line}: session {row.session} had this row cut short")
  }

  notes
}

fn summary_notes(ledger: Ledger, summary: Summary) -> List<Text> {
  var notes = List<Text>()
  for decision in summary.lacking_outcome {
    notes.push("Not read: {decision} has a column for each input, but none for its outcome")
  }

  for rejection, ranges in summary.rejected {
    notes.push("Not counted, {ranges_text(ranges)}: {rejection_text(ledger, rejection)}")
  }

  notes
}

fn ranges_text(ranges: [LineRange]) -> Text {
  if ranges is [only] and only.first == only.last { return "line {only.first}" }
  "lines "
    + ranges
      .map(range => {
        if range.first == range.last { "{range.first}" } else { "{range.first}-{range.last}" }
      })
      .join(", ")
}

fn rejection_text(ledger: Ledger, rejection: Rejection) -> Text {
  match rejection {
    :wrong_cell_count => "the row and the header have different numbers of cells"
    :missing_column(decision, column) => "{decision} needs a column named {column}"
    :bad_value(decision, column) => "{decision} needs 0, 1, true or false in the column {column}"
    :bad_number(decision, column) => "{decision} needs a number in the column {column}"
    :contradiction(decision, values, outcome) => {
      inputs = ledger.evidence[decision].expression.inputs
      "{decision} contradicts its expression: {case_text(inputs, values, outcome)}"
    }
  }
}

fn session_section(ledger: Ledger) -> List<Text> {
  var lines = List<Text>()
  for at, session in ledger.sessions {
    lines.push("{at + 1}  {session.name}  sha256:{session.sha256}")
  }

  headed("Sessions:", lines)
}

fn contradiction_lines(intake: Intake) -> List<Text> {
  var lines = List<Text>()
  for decision, expression in intake.decisions {
    for _, record in intake.ledger.evidence[decision].contradictions {
      lines.push("{decision}: {record_line(intake.ledger, expression.inputs, record)}")
    }
  }

  lines
}

type Condition { decision: Text, input: Size, pair: Pair? }

spec fn Condition.is_true_of(self, intake: Intake) -> Bool {
  intake.decisions.has(@decision)
    and intake.ledger.evidence.get(@decision) is some(held)
    and @input < held.expression.inputs.size
    and if @pair is some(pair) { held.may_cite(pair, @input) } else { not held.covers(@input) }
}

fn conditions_of(intake: Intake) -> List<Condition> {
  // Each condition is shown with a pair from its own decision's evidence, or else has none there.
  claim every each in result { each.is_true_of(intake) }
  claim every decision, expression in intake.decisions {
    every input in 0..expression.inputs.size {
      any each in result { each.decision == decision and each.input == input }
    }
  }

  var conditions = List<Condition>()
  for decision, _ in intake.decisions {
    for input, pair in intake.ledger.evidence[decision].pairs() {
      conditions.push(Condition { decision, input, pair })
    }
  }

  conditions
}

fn Condition.title(self, ledger: Ledger) -> Text {
  "{@decision}: {input_name(ledger.evidence[@decision].expression.inputs[@input])}"
}

// Cites the pair of each of `conditions` that has one.
fn covered_lines(ledger: Ledger, conditions: [Condition]) -> List<Text> {
  var lines = List<Text>()
  for condition in conditions {
    pair = condition.pair else continue
    inputs = ledger.evidence[condition.decision].expression.inputs
    records = [record_line(ledger, inputs, pair.earlier), record_line(ledger, inputs, pair.later)]
    lines.append(headed(condition.title(ledger), records))
  }

  lines
}

// Says what to run for each of `conditions` that has no pair. A run prints this section once, and
// makes all of its searches here, so this is where they get their budget.
fn missing_section(ledger: Ledger, conditions: [Condition], margins: Margins) -> List<Text> {
  var lines = List<Text>(), budget = Budget.new()
  for condition in conditions {
    if condition.pair is not none { continue }
    suggested = suggestion_lines(ledger, condition, margins, edit budget)
    lines.append(headed(condition.title(ledger), suggested))
  }

  section("Not covered:", lines)
}

fn suggestion_lines(
  ledger: Ledger,
  condition: Condition,
  margins: Margins,
  edit budget: Budget,
) -> List<Text> {
  match suggestions.suggest(ledger.evidence[condition.decision], condition.input, edit budget) {
    :one_case(partner, case) => [run_line(ledger, condition, case, partner, margins)]
    :two_cases(near, first, second) =>
      [first, second].map(case => run_line(ledger, condition, case, near, margins))
    :never_decides => ["no test can cover it, since it never changes the expression's outcome"]
    :no_readings => ["no test can cover it, since no readings let it change the outcome alone"]
    :too_complex => ["no suggestion, since the expression is too complex to search"]
  }
}

fn run_line(
  ledger: Ledger,
  condition: Condition,
  case: Case,
  near: Record?,
  margins: Margins,
) -> Text {
  inputs = ledger.evidence[condition.decision].expression.inputs
  var line = "run {case_text(inputs, case.values, case.outcome)}"
  if near is some(record) {
    var changes = List<Text>()
    for at, value in case.values {
      if value != record.values[at] { changes.push(value_text(inputs[at], value)) }
    }

    line.add("  (as {citation(ledger, record.source)}, but {changes.join(" ")})")
  }

  if set_point(margins, inputs, case.values, condition.input) is some(point) {
    line.add("  set {inputs[condition.input].signal}={plain_text(point)}")
  }

  line
}

fn total_line(conditions: [Condition]) -> Text {
  covered = conditions.count(each => each.pair is not none)
  "Covered {covered.with_commas()} of {conditions.size.with_noun("condition")}."
}
