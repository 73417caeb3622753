// Runs generated histories of sessions, edits and recounts. A history is judged by a plain list of
// every row that was written.
import ./decisions
import ./evidence_file
import ./helpers { Check, Decision, Formula, Gauge, Law, Limit, State, changes, digit }
import ./report

const signals: List<Text> = ["a", "b", "c", "d", "e"]

// What the controller under test did about one decision in one row.
type Behavior = right | also_right | wrong | idle

data Row { values: [Bool; 5], x: Behavior, y: Behavior }

type Step =
  | session(List<Row>)
  | rewrite(Decision, Formula)
  | repeat(which: u8, recount: Decision?)
  | save_again(which: u8, more: List<Row>, Style, recount: Decision?)

data Written { decision: Decision, values: List<Bool>, outcome: Bool, row: Size, citation: Text }

// The ways to save a log that leave its cells as they were.
data Style {
  has_mark: Bool = false,
  has_crlf: Bool = false,
  has_empty_lines: Bool = false,
  has_quotes: Bool = false,
  has_spaces: Bool = false,
  ends_last_line: Bool = true,
}

fn Style.line_of(self, row: Size) -> Int {
  1 + if @has_empty_lines { 2 * row } else { row }
}

// The first of `rows` is the header.
data RigLog { rows: List<List<Text>>, style: Style, records: List<Written> }

fn RigLog.text(self) -> Text {
  mark = if @style.has_mark { "\u{feff}" } else { "" }
  quote = if @style.has_quotes { "\"" } else { "" }
  space = if @style.has_spaces { " " } else { "" }
  ending = if @style.has_crlf { "\r\n" } else { "\n" }
  gap = ending.repeat(if @style.has_empty_lines { 2 } else { 1 })
  lines = @rows.map(row => row.map(cell => "{quote}{space}{cell}{space}{quote}").join(","))
  mark + lines.join(gap) + if @style.ends_last_line { gap } else { "" }
}

// How many rows are old, if `earlier` was added. If that stops at a blank cell which this has
// filled in, it was cut short, and the rows above that one are old (rule 8 in NOTES.md).
fn RigLog.old_rows_from(self, earlier: RigLog) -> Int {
  last = earlier.rows.size - 1
  if @rows.size <= last or @rows[..last] != earlier.rows[..last] { return 0 }
  if @rows[last] == earlier.rows[last] { return last }

  is_continued = @rows[last].join(",").starts_with(earlier.rows[last].join(","))
  if is_continued and not earlier.style.ends_last_line { last - 1 } else { 0 }
}

// `counted` has each record that agreed with its formula since that formula was last changed, and
// `refused` has the others.
type Model {
  formulas: List<Formula>,
  counted: List<Written> = [],
  refused: List<Written> = [],
  logs: List<RigLog> = [],
}

fn Model.inputs(self, decision: Decision) -> List<Text> {
  Set.of(@formulas[Int(decision)].names()).keys()
}

// The first of a decision's records that has each combination of its inputs.
fn Model.distinct(self, records: [Written], decision: Decision) -> List<Written> {
  var seen = Set<List<Bool>>()
  records.filter(each => each.decision == decision and seen.add(each.values_of(@inputs(decision))))
}

fn Model.rewrite(edit self, decision: Decision, formula: Formula) -> List<Discarded> {
  if formula == @formulas[Int(decision)] { return [] }
  case_count = @distinct(@counted, decision).size
  @counted.retain(each => each.decision != decision)
  @refused.retain(each => each.decision != decision)
  @formulas[Int(decision)] = formula
  [Discarded { decision: decision.name, case_count }]
}

fn Model.cells_of(self, row: Row) -> List<Text> {
  var cells: List<Text> = [""]
  cells.append(row.values.map(value => digit(value)))
  for at, behavior in [row.x, row.y] {
    outcome = @formulas[at].holds(signals, row.values) != (behavior == :wrong)
    cells.push(if behavior == :idle { "" } else { digit(outcome) })
  }

  cells
}

// The log that would be the next session.
fn Model.write_log(self, rows: [List<Text>], style: Style) -> RigLog {
  var records = List<Written>()
  for row in 1..rows.size {
    values = rows[row][1..6].map(cell => cell == "1")
    citation = "session {@logs.size + 1}, log:{style.line_of(row)}"
    for decision in Decision.all {
      cell = rows[row][6 + Int(decision)]
      if cell == "" { continue }
      records.push(Written { decision, values, outcome: cell == "1", row, citation })
    }
  }

  RigLog { rows, style, records }
}

// The log that a step adds, and the decision that it recounts.
fn Model.log_for(self, step: Step) -> (RigLog, Decision?)? {
  match step {
    :rewrite(_, _) => none
    :session(rows) => {
      var all: List<List<Text>> = [["run {@logs.size + 1}", "a", "b", "c", "d", "e", "x", "y"]]
      all.append(rows.map(row => @cells_of(row)))
      (@write_log(all, Style {}), none)
    }
    :repeat(which, recount) => (try @earlier_log(which), recount)
    :save_again(which, more, style, recount) => {
      earlier = try @earlier_log(which)
      (@write_log(earlier.rows + more.map(row => @cells_of(row)), style), recount)
    }
  }
}

fn Model.earlier_log(self, which: u8) -> RigLog? {
  if @logs.is_empty() { none } else { @logs[Int(which) % @logs.size] }
}

// Returns the records that are read, and the line that tells of any old rows.
fn Model.add_log(edit self, log: RigLog, recount: Decision?) -> (List<Written>, Text) {
  if @logs.first_where(earlier => earlier.text() == log.text()) is some(same) {
    return (same.records.filter(each => each.decision == recount), "")
  }

  var old_count = 0, has_all = true, notice = ""
  for at, earlier in @logs {
    count = log.old_rows_from(earlier)
    is_all = count == earlier.rows.size - 1
    if (count, is_all) <= (old_count, has_all) { continue }
    (first, last) = (log.style.line_of(1), log.style.line_of(count))
    lines = if count == 1 { "line {first}" } else { "lines {first}-{last}" }
    (old_count, has_all) = (count, is_all)
    notice = "  Added before, {lines}: the rows of session {at + 1}"
  }

  @logs.push(log)
  (log.records.filter(each => each.row > old_count or each.decision == recount), notice)
}

// Returns whether any of the records is a contradiction.
fn Model.judge(edit self, records: [Written]) -> Bool {
  var has_contradiction = false
  for record in records {
    if record.outcome == @formulas[Int(record.decision)].holds(signals, record.values) {
      @counted.push_unique(record)
    } else {
      @refused.push_unique(record)
      has_contradiction = true
    }
  }

  has_contradiction
}

const contradictions_title = "Contradictions, which aren't counted:"

fn Model.contradictions(self) -> Text? {
  if @refused.is_empty() { return none }
  var text = "{contradictions_title}\n"
  for decision in Decision.all {
    for record in @distinct(@refused, decision) {
      text.add("  {decision.name}: {record.cited(@inputs(decision)).line}")
    }
  }

  text
}

// The lines that cite the first pair for each covered condition, by "decision: input".
fn Model.covered(self) -> Map<Text, Text> {
  var covered = Map<Text, Text>()
  for decision in Decision.all {
    inputs = @inputs(decision)
    records = @counted.filter(each => each.decision == decision).map(each => each.cited(inputs))
    for at, input in inputs {
      if first_pair(records, at) is some(lines) { covered["{decision.name}: {input}"] = lines }
    }
  }

  covered
}

// A record's value for each condition, its outcome, and the line that cites it.
data Cited { values: List<Bool>, outcome: Bool, line: Text }

// The lines that cite the first pair to be completed for `input`.
fn first_pair(records: [Cited], input: Size) -> Text? {
  for at, later in records {
    for earlier in records[..at] {
      if changes(earlier.values, later.values) == 1
          and earlier.values[input] != later.values[input]
          and earlier.outcome != later.outcome {
        return "    {earlier.line}    {later.line}"
      }
    }
  }

  none
}

fn Written.values_of(self, inputs: [Text]) -> List<Bool> {
  inputs.map(input => @values[signals.find(input) else panic("no such signal")])
}

fn Written.cited(self, inputs: [Text]) -> Cited {
  values = @values_of(inputs)
  var case = ""
  for at, value in values { case.add("{inputs[at]}={digit(value)} ") }
  Cited { values, outcome: @outcome, line: "{case}-> {digit(@outcome)}  ({@citation})\n" }
}

fn section(title: Str, conditions: Map<Text, Text>) -> Text? {
  if conditions.is_empty() { return none }
  "{title}\n" + conditions.map((condition, lines) => "  {condition}\n{lines}").join("")
}

fn printed_section(output: Str, title: Str) -> Text? {
  "{try output.split_text("\n\n").first_where(part => part.starts_with(title))}\n"
}

test "what's cited, new, contradicted and discarded matches a search of all the rows" (
  first: Formula,
  second: Formula,
  steps: List<Step>,
) {
  check_history(first, second, steps)
}

test "a log that fills in a blank last cell keeps the rows above old, if that line hadn't ended" {
  row = Row { values: [false; 5], x: :right, y: :right }
  style = Style { ends_last_line: each(false, true) }
  check_history(:name(:b), :name(:c), [
    :session([]),
    :save_again(0, [row, Row { ..row, x: :idle, y: :idle }], style, none),
    :save_again(0, [row, Row { ..row, x: :idle, y: :wrong }], style, none),
  ])
}

fn check_history(first: Formula, second: Formula, steps: [Step]) {
  var model = Model { formulas: [first, second] }, saved = evidence_file.encode(Ledger.new())
  for run, step in steps {
    discarded: List<Discarded> = if step is :rewrite(decision, formula) {
      model.rewrite(decision, formula)
    } else {
      []
    }

    before = model.covered()
    defined =
      decisions.parse("x = {model.formulas[0].written()}\ny = {model.formulas[1].written()}")
    var intake = Intake.new(evidence_file.decode(saved), defined)

    // The first run has seen no earlier formula.
    expect intake.discarded == if run == 0 { [] } else { discarded }
    if model.log_for(step) is some((log, recount)) {
      names: List<Text> = if recount is some(decision) { [decision.name] } else { [] }
      intake.add_session(if step is :repeat(_, _) { "copy" } else { "log" }, log.text(), names)
      (records, notice) = model.add_log(log, recount)
      expect intake.has_rejections() == model.judge(records)
      output = report.after_adding(intake)
      expect output.lines().filter(line => line.contains("Added before")).join("\n") == notice
    }

    expect printed_section(report.in_full(intake), contradictions_title) == model.contradictions()
    after = model.covered()
    expect printed_section(report.in_full(intake), "Covered:") == section("Covered:", after)
    expect printed_section(report.after_adding(intake), "Newly covered:")
      == section("Newly covered:", after.filter((condition, _) => not before.has(condition)))
    saved = evidence_file.encode(intake.ledger)
  }
}

type Heading = a | b | c | x | y

test "a decision that's wanted and lacks only its outcome's column is named, and no other is" (
  headings: List<Heading>,
  recount: List<Decision>,
  is_repeat: Bool,
) {
  columns = Set.of(headings.map(heading => copy heading.name))
  log = "d,z,X,Y, {columns.keys().join(" , ")}\n"
  defined = decisions.parse("y = b or c\nz = d\nx = a and b")
  var intake = Intake.new(Ledger.new(), defined)
  if is_repeat {
    intake.add_session("log", log, [])
    intake = Intake.new(intake.ledger, defined)
  }

  intake.add_session("log", log, recount.map(decision => copy decision.name))
  var expected = ""
  for (decision, inputs) in [(Decision.y, ["b", "c"]), (Decision.x, ["a", "b"])] {
    if is_repeat and not recount.has(decision) { continue }
    if inputs.all(input => columns.has(input)) and not columns.has(decision.name) {
      expected.add(
        "  Not read: {decision.name} has a column for each input, but none for its outcome\n"
      )
    }
  }

  expect report.after_adding(intake).contains(".\n{expected}\nNot covered:")
  expect not intake.has_rejections()
}

// One row's record for a decision that has comparisons.
data Measured { state: State, outcome: Bool, citation: Text }

type Trial = run(List<(State, Behavior)>) | move_limit(Decision, which: u8, Limit)

fn Measured.line(self, law: Law) -> Text {
  case = law.conditions().map(condition => match condition {
    some(check) => if check.holds(@state.readings) {
      check.written()
    } else {
      check.opposite().written()
    }
    none => "e={digit(@state.e)}"
  })

  readings = law.gauges().map(gauge => "{gauge.name}={@state.logged(gauge)}").join(" ")
  "{case.join(" ")} -> {digit(@outcome)}  ({@citation}{if readings == "" { "" } else { ", " }}{readings})\n"
}

fn Measured.cited(self, law: Law) -> Cited {
  Cited { values: @state.values_of(law.conditions()), outcome: @outcome, line: @line(law) }
}

// The first record of each case, among those that agree with the law or those that don't.
fn first_of_each_case(records: [Measured], law: Law, agrees: Bool) -> List<Measured> {
  var seen = Set<List<Bool>>()
  records.filter(each => {
    (each.outcome == law.outcome_in(each.state)) == agrees
      and seen.add(each.state.values_of(law.conditions()))
  })
}

fn check_citations(output: Str, laws: [Law], records: [List<Measured>]) {
  var covered = Map<Text, Text>(), contradictions = ""
  for decision in Decision.all {
    (law, own) = (laws[Int(decision)], records[Int(decision)])
    cases = first_of_each_case(own, law, true).map(each => each.cited(law))
    for at, condition in law.conditions() {
      lines = first_pair(cases, at) else continue
      covered["{decision.name}: {condition?.written() else "e"}"] = lines
    }

    for record in first_of_each_case(own, law, false) {
      contradictions.add("  {decision.name}: {record.line(law)}")
    }
  }

  expect printed_section(output, "Covered:") == section("Covered:", covered)
  expect (printed_section(output, contradictions_title) else "{contradictions_title}\n")
    == "{contradictions_title}\n{contradictions}"
}

test "with comparisons, what's cited and discarded matches a search of all the readings" (
  first_laws: [Law; 2],
  trials: List<Trial>,
) {
  var laws = first_laws, records: [List<Measured>; 2] = [[], []], ledger = Ledger.new()
  _ = ledger.define(decisions.parse("x = {laws[0].written()}\ny = {laws[1].written()}"))
  for trial in trials {
    var discarded = List<Discarded>()
    if trial is :move_limit(decision, which, limit) {
      (at, before) = (Int(decision), laws[Int(decision)])
      laws[at].checks[Int(which) % 4].limit = limit
      if laws[at].written() != before.written() {
        case_count = first_of_each_case(records[at], before, true).size
        discarded.push(Discarded { decision: decision.name, case_count })
        records[at] = []
      }
    }

    var intake =
      Intake.new(ledger, decisions.parse("x = {laws[0].written()}\ny = {laws[1].written()}"))
    expect intake.discarded == discarded
    if trial is :run(rows) {
      session = ledger.sessions.size + 1
      var log = "run {session},q,e,p,x,y\n"
      for row, (state, behavior) in rows {
        log.add(", {state.logged(:q)} ,{digit(state.e)}.000,\"{state.logged(:p)}\"")
        for at, law in laws {
          outcome = law.outcome_in(state) != (behavior == :wrong)
          log.add(if behavior == :idle { "," } else { ",{digit(outcome)}" })
          citation = "session {session}, log:{row + 2}"
          if behavior != :idle { records[at].push(Measured { state, outcome, citation }) }
        }

        log.add("\n")
      }

      intake.add_session("log", log, [])
    }

    check_citations(report.in_full(intake), laws, records)
    ledger = evidence_file.decode(evidence_file.encode(intake.ledger))
  }
}
