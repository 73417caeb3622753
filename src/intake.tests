// Runs generated logs, and histories of sessions, edits and recounts. A history is judged by a
// plain list of every row that was written.
import csv
import ./decisions
import ./evidence_file
import ./helpers { Check, Formula, Gauge, Law, Limit, State, changes, digit }
import ./report

const signals: List<Text> = ["a", "b", "c", "d", "e"]

type Decision = x | y

// What the controller under test did about one decision in one row.
type Behavior = right | also_right | wrong | idle

data Row { values: [Bool; 5], x: Behavior, y: Behavior }

type Step =
  | session(List<Row>)
  | rewrite(Decision, Formula)
  | repeat(which: u8, recount: Decision?)
  | save_again(which: u8, more: List<Row>, Style, recount: Decision?)

data Written { decision: Decision, values: List<Bool>, outcome: Bool, row: Size, citation: Text }

// The ways to save a log that leave its cells as they were.
data Style {
  has_mark: Bool = false,
  has_crlf: Bool = false,
  has_empty_lines: Bool = false,
  has_quotes: Bool = false,
  has_spaces: Bool = false,
  ends_last_line: Bool = true,
}

fn Style.line_of(self, row: Size) -> Int {
  1 + if @has_empty_lines { 2 * row } else { row }
}

// The first of `rows` is the header.
data RigLog { rows: List<List<Text>>, style: Style, records: List<Written> }

fn RigLog.text(self) -> Text {
  mark = if @style.has_mark { "\u{feff}" } else { "" }
  quote = if @style.has_quotes { "\"" } else { "" }
  space = if @style.has_spaces { " " } else { "" }
  ending = if @style.has_crlf { "\r\n" } else { "\n" }
  gap = ending.repeat(if @style.has_empty_lines { 2 } else { 1 })
  lines = @rows.map(row => row.map(cell => "{quote}{space}{cell}{space}{quote}").join(","))
  mark + lines.join(gap) + if @style.ends_last_line { gap } else { "" }
}

// `counted` has each record that agreed with its formula since that formula was last changed, and
// `refused` has the others.
type Model {
  formulas: List<Formula>,
  counted: List<Written> = [],
  refused: List<Written> = [],
  logs: List<RigLog> = [],
}

fn Model.inputs(self, decision: Decision) -> List<Text> {
  Set.of(@formulas[Int(decision)].names()).keys()
}

// The first of a decision's records that has each combination of its inputs.
fn Model.distinct(self, records: [Written], decision: Decision) -> List<Written> {
  var seen = Set<List<Bool>>()
  records.filter(each => each.decision == decision and seen.add(each.values_of(@inputs(decision))))
}

fn Model.rewrite(edit self, decision: Decision, formula: Formula) -> List<Discarded> {
  if formula == @formulas[Int(decision)] { return [] }
  case_count = @distinct(@counted, decision).size
  @counted.retain(each => each.decision != decision)
  @refused.retain(each => each.decision != decision)
  @formulas[Int(decision)] = formula
  [Discarded { decision: decision.name, case_count }]
}

fn Model.cells_of(self, row: Row) -> List<Text> {
  var cells: List<Text> = [""]
  cells.append(row.values.map(value => digit(value)))
  for at, behavior in [row.x, row.y] {
    outcome = @formulas[at].holds(signals, row.values) != (behavior == :wrong)
    cells.push(if behavior == :idle { "" } else { digit(outcome) })
  }

  cells
}

// The log that would be the next session.
fn Model.write_log(self, rows: [List<Text>], style: Style) -> RigLog {
  var records = List<Written>()
  for row in 1..rows.size {
    values = rows[row][1..6].map(cell => cell == "1")
    citation = "session {@logs.size + 1}, log:{style.line_of(row)}"
    for decision in Decision.all {
      cell = rows[row][6 + Int(decision)]
      if cell == "" { continue }
      records.push(Written { decision, values, outcome: cell == "1", row, citation })
    }
  }

  RigLog { rows, style, records }
}

// The log that a step adds, and the decision that it recounts.
fn Model.log_for(self, step: Step) -> (RigLog, Decision?)? {
  match step {
    :rewrite(_, _) => none
    :session(rows) => {
      var all: List<List<Text>> = [["run {@logs.size + 1}", "a", "b", "c", "d", "e", "x", "y"]]
      all.append(rows.map(row => @cells_of(row)))
      (@write_log(all, Style {}), none)
    }
    :repeat(which, recount) => (try @earlier_log(which), recount)
    :save_again(which, more, style, recount) => {
      earlier = try @earlier_log(which)
      (@write_log(earlier.rows + more.map(row => @cells_of(row)), style), recount)
    }
  }
}

fn Model.earlier_log(self, which: u8) -> RigLog? {
  if @logs.is_empty() { none } else { @logs[Int(which) % @logs.size] }
}

// Returns the records that are read, and the line that tells of any old rows.
fn Model.add_log(edit self, log: RigLog, recount: Decision?) -> (List<Written>, Text) {
  if @logs.first_where(earlier => earlier.text() == log.text()) is some(same) {
    return (same.records.filter(each => each.decision == recount), "")
  }

  var old_count = 0, notice = ""
  for at, earlier in @logs {
    count = earlier.rows.size - 1
    if count <= old_count or log.rows.first_items(count + 1) != earlier.rows { continue }
    (first, last) = (log.style.line_of(1), log.style.line_of(count))
    lines = if count == 1 { "line {first}" } else { "lines {first}-{last}" }
    old_count = count
    notice = "  Added before, {lines}: the rows of session {at + 1}"
  }

  @logs.push(log)
  (log.records.filter(each => each.row > old_count or each.decision == recount), notice)
}

// Returns whether any of the records is a contradiction.
fn Model.judge(edit self, records: [Written]) -> Bool {
  var has_contradiction = false
  for record in records {
    if record.outcome == @formulas[Int(record.decision)].holds(signals, record.values) {
      @counted.push_unique(record)
    } else {
      @refused.push_unique(record)
      has_contradiction = true
    }
  }

  has_contradiction
}

const contradictions_title = "Contradictions, which aren't counted:"

fn Model.contradictions(self) -> Text? {
  if @refused.is_empty() { return none }
  var text = "{contradictions_title}\n"
  for decision in Decision.all {
    for record in @distinct(@refused, decision) {
      text.add("  {decision.name}: {record.line(@inputs(decision)).trim_start()}")
    }
  }

  text
}

// The lines that cite the first pair for each covered condition, by "decision: input".
fn Model.covered(self) -> Map<Text, Text> {
  var covered = Map<Text, Text>()
  for decision in Decision.all {
    inputs = @inputs(decision)
    for at, input in inputs {
      if first_pair(@counted.filter(each => each.decision == decision), inputs, at) is some(lines) {
        covered["{decision.name}: {input}"] = lines
      }
    }
  }

  covered
}

fn first_pair(records: [Written], inputs: [Text], input: Size) -> Text? {
  for at, later in records {
    for earlier in records[..at] {
      (first, second) = (earlier.values_of(inputs), later.values_of(inputs))
      if changes(first, second) == 1
          and first[input] != second[input]
          and earlier.outcome != later.outcome {
        return earlier.line(inputs) + later.line(inputs)
      }
    }
  }

  none
}

fn Written.values_of(self, inputs: [Text]) -> List<Bool> {
  inputs.map(input => @values[signals.find(input) else panic("no such signal")])
}

fn Written.line(self, inputs: [Text]) -> Text {
  var line = "    "
  for at, value in @values_of(inputs) { line.add("{inputs[at]}={digit(value)} ") }
  line + "-> {digit(@outcome)}  ({@citation})\n"
}

fn section(title: Str, conditions: Map<Text, Text>) -> Text? {
  if conditions.is_empty() { return none }
  "{title}\n" + conditions.map((condition, lines) => "  {condition}\n{lines}").join("")
}

fn printed_section(output: Str, title: Str) -> Text? {
  "{try output.split_text("\n\n").first_where(part => part.starts_with(title))}\n"
}

test "what's cited, new, contradicted and discarded matches a search of all the rows" (
  first: Formula,
  second: Formula,
  steps: List<Step>,
) {
  var model = Model { formulas: [first, second] }, saved = evidence_file.encode(Ledger.new())
  for run, step in steps {
    discarded: List<Discarded> = if step is :rewrite(decision, formula) {
      model.rewrite(decision, formula)
    } else {
      []
    }

    before = model.covered()
    defined =
      decisions.parse("x = {model.formulas[0].written()}\ny = {model.formulas[1].written()}")
    var intake = Intake.new(evidence_file.decode(saved), defined)

    // The first run has seen no earlier formula.
    expect intake.discarded == if run == 0 { [] } else { discarded }
    if model.log_for(step) is some((log, recount)) {
      names: List<Text> = if recount is some(decision) { [decision.name] } else { [] }
      intake.add_session(if step is :repeat(_, _) { "copy" } else { "log" }, log.text(), names)
      (records, notice) = model.add_log(log, recount)
      expect intake.has_rejections() == model.judge(records)
      output = report.after_adding(intake)
      expect output.lines().filter(line => line.contains("Added before")).join("\n") == notice
    }

    expect printed_section(report.in_full(intake), contradictions_title) == model.contradictions()
    after = model.covered()
    expect printed_section(report.in_full(intake), "Covered:") == section("Covered:", after)
    expect printed_section(report.after_adding(intake), "Newly covered:")
      == section("Newly covered:", after.filter((condition, _) => not before.has(condition)))
    saved = evidence_file.encode(intake.ledger)
  }
}

test "a log that was added while it was being written counts only the rows finished since" {
  log = "time,a,x\n10,0,0\n11,true,true\n12,1,1\n"
  written = each("time,a,x".size..log.size)
  var first = Intake.new(Ledger.new(), decisions.parse("x = a"))
  first.add_session("log", log[..written], [])

  var second = Intake.new(first.ledger, decisions.parse("x = not not a"))
  second.add_session("log", log, [])
  unfinished = log[written + 1..].count("\n")
  expect report.after_adding(second).contains("Session 2, log: {unfinished} record")
}

// What a rig may write in a column that isn't read.
type Note = nothing | plain | two_bytes | three_bytes | four_bytes | latin_1 | mark | quoted

fn Note.bytes(self) -> List<u8> {
  match self {
    :nothing => []
    :plain => copy " p q ".bytes
    :two_bytes => copy "20 °".bytes
    :three_bytes => copy "€€5".bytes
    :four_bytes => copy "🔥".bytes
    :latin_1 => concat(["r", [u8(0xe9)], "gl", [u8(0xe9)]])
    :mark => copy "\u{feff}".bytes
    :quoted => copy "\"°\"\"\r\n,\"".bytes
  }
}

// The last of a log's lines that's old, if `earlier` was added before it.
fn last_line_known(earlier: Ledger, log: [u8]) -> Size? {
  var intake = Intake.new(earlier, decisions.parse("x = a"))
  intake.add_session("log", log, []) catch csv.ParseError(_) { return none }
  [:added(_, old_rows, _, _)] = intake.events else panic("a longer log is a new session")
  old_rows?.lines.last else 1
}

test "at whatever byte a log was cut, its ended rows stay old and the rows to come are new" (
  notes: [Note; 3],
  has_crlf: Bool,
  is_note_first: Bool,
) {
  // For each byte, the line that its row starts on.
  var log = List<u8>(), lines = List<Size>()
  for at, cells in ["a,x", "0,0", "1,1", "0,0"] {
    note = if at == 0 { copy "note".bytes } else { notes[at - 1].bytes() }
    line = log.count(byte => byte == '\n') + 1
    log.append(if is_note_first { concat([note, ",", cells]) } else { concat([cells, ",", note]) })
    log.extend(if has_crlf { "\r\n" } else { "\n" })
    lines.grow_to(log.size, line)
  }

  for cut in "a,x,note\r\n".size..log.size {
    // A log that's cut inside quotes is refused.
    var first = Intake.new(Ledger.new(), decisions.parse("x = a"))
    first.add_session("log", log[..cut], []) catch csv.ParseError(_) { continue }

    above = lines.last_where(line => line < lines[cut]) else panic("the header has ended")
    is_row_whole = lines.get(cut + if has_crlf { 2 } else { 1 }) != lines[cut]
    for grown in [cut + 1, log.size] {
      known = last_line_known(first.ledger, log[..grown]) else continue
      expect known == lines[cut] or (known == above and not is_row_whole)
    }
  }
}

type Heading = a | b | c | x | y

test "a decision that's wanted and lacks only its outcome's column is named, and no other is" (
  headings: List<Heading>,
  recount: List<Decision>,
  is_repeat: Bool,
) {
  columns = Set.of(headings.map(heading => copy heading.name))
  log = "d,z,X,Y, {columns.keys().join(" , ")}\n"
  defined = decisions.parse("y = b or c\nz = d\nx = a and b")
  var intake = Intake.new(Ledger.new(), defined)
  if is_repeat {
    intake.add_session("log", log, [])
    intake = Intake.new(intake.ledger, defined)
  }

  intake.add_session("log", log, recount.map(decision => copy decision.name))
  var expected = ""
  for (decision, inputs) in [(Decision.y, ["b", "c"]), (Decision.x, ["a", "b"])] {
    if is_repeat and not recount.has(decision) { continue }
    if inputs.all(input => columns.has(input)) and not columns.has(decision.name) {
      expected.add(
        "  Not read: {decision.name} has a column for each input, but none for its outcome\n"
      )
    }
  }

  expect report.after_adding(intake).contains(".\n{expected}\nNot covered:")
  expect not intake.has_rejections()
}

// One row's record for a decision that has comparisons.
data Measured { state: State, outcome: Bool, citation: Text }

type Trial = run(List<(State, Behavior)>) | move_limit(Decision, which: u8, Limit)

fn Measured.line(self, law: Law) -> Text {
  case = law.conditions().map(condition => match condition {
    some(check) => if check.holds(@state.readings) {
      check.written()
    } else {
      check.opposite().written()
    }
    none => "e={digit(@state.e)}"
  })

  readings = law.gauges().map(gauge => "{gauge.name}={@state.logged(gauge)}").join(" ")
  "{case.join(" ")} -> {digit(@outcome)}  ({@citation}{if readings == "" { "" } else { ", " }}{readings})\n"
}

// The first record of each case, among those that agree with the law or those that don't.
fn first_of_each_case(records: [Measured], law: Law, agrees: Bool) -> List<Measured> {
  var seen = Set<List<Bool>>()
  records.filter(each => {
    (each.outcome == law.outcome_in(each.state)) == agrees
      and seen.add(each.state.values_of(law.conditions()))
  })
}

fn first_measured_pair(cases: [Measured], law: Law, input: Size) -> Text? {
  for at, later in cases {
    for earlier in cases[..at] {
      (first, second) =
        (earlier.state.values_of(law.conditions()), later.state.values_of(law.conditions()))
      if changes(first, second) == 1
          and first[input] != second[input]
          and earlier.outcome != later.outcome {
        return "    {earlier.line(law)}    {later.line(law)}"
      }
    }
  }

  none
}

fn check_citations(output: Str, laws: [Law], records: [List<Measured>]) {
  var covered = Map<Text, Text>(), contradictions = ""
  for decision in Decision.all {
    (law, own) = (laws[Int(decision)], records[Int(decision)])
    for at, condition in law.conditions() {
      lines = first_measured_pair(first_of_each_case(own, law, true), law, at) else continue
      covered["{decision.name}: {condition?.written() else "e"}"] = lines
    }

    for record in first_of_each_case(own, law, false) {
      contradictions.add("  {decision.name}: {record.line(law)}")
    }
  }

  expect printed_section(output, "Covered:") == section("Covered:", covered)
  expect (printed_section(output, contradictions_title) else "{contradictions_title}\n")
    == "{contradictions_title}\n{contradictions}"
}

test "with comparisons, what's cited and discarded matches a search of all the readings" (
  first_laws: [Law; 2],
  trials: List<Trial>,
) {
  var laws = first_laws, records: [List<Measured>; 2] = [[], []], ledger = Ledger.new()
  _ = ledger.define(decisions.parse("x = {laws[0].written()}\ny = {laws[1].written()}"))
  for trial in trials {
    var discarded = List<Discarded>()
    if trial is :move_limit(decision, which, limit) {
      (at, before) = (Int(decision), laws[Int(decision)])
      laws[at].checks[Int(which) % 4].limit = limit
      if laws[at].written() != before.written() {
        case_count = first_of_each_case(records[at], before, true).size
        discarded.push(Discarded { decision: decision.name, case_count })
        records[at] = []
      }
    }

    var intake =
      Intake.new(ledger, decisions.parse("x = {laws[0].written()}\ny = {laws[1].written()}"))
    expect intake.discarded == discarded
    if trial is :run(rows) {
      session = ledger.sessions.size + 1
      var log = "run {session},q,e,p,x,y\n"
      for row, (state, behavior) in rows {
        log.add(", {state.logged(:q)} ,{digit(state.e)}.000,\"{state.logged(:p)}\"")
        for at, law in laws {
          outcome = law.outcome_in(state) != (behavior == :wrong)
          log.add(if behavior == :idle { "," } else { ",{digit(outcome)}" })
          citation = "session {session}, log:{row + 2}"
          if behavior != :idle { records[at].push(Measured { state, outcome, citation }) }
        }

        log.add("\n")
      }

      intake.add_session("log", log, [])
    }

    check_citations(report.in_full(intake), laws, records)
    ledger = evidence_file.decode(evidence_file.encode(intake.ledger))
  }
}

// One log, which is added again and again while the rig writes it.
type Visit =
  | after_more(bytes: Burst, has_empty_lines: Bool, absent: Decision?)
  | recount(which: u8)
  | recount_copy(which: u8, has_empty_lines: Bool, ends_last_line: Bool)

type Burst = Int where 0 <= it <= 12

// The first `size` bytes of that log, as they were saved.
data Snapshot { size: Size, has_empty_lines: Bool, ends_last_line: Bool = false }

fn Snapshot.text(self, log: Str) -> Text {
  log[..@size].replace("\n", if @has_empty_lines { "\r\n\r\n" } else { "\n" })
    + if @ends_last_line { "\n" } else { "" }
}

// The line on which this has the log's byte at `offset`.
fn Snapshot.line_at(self, log: Str, offset: Size) -> Int {
  Style { has_empty_lines: @has_empty_lines }.line_of(log[..offset].count("\n"))
}

fn records_in(ledger: Ledger) -> List<(Text, Record)> {
  ledger.evidence.keys().flat_map(name => {
    held = ledger.evidence[name]
    (held.cases.values() + held.contradictions.values()).map(record => (copy name, record))
  })
}

test "once a cut cell is finished, no record rests on it, and no other record is withdrawn" (
  picks: [[u8; 4]; 3],
  visits: List<Visit>,
) {
  (header, readers) = each(("x,y,a,n", "x"), ("x,y,n,a", "xy"), ("x,a,n,y", "y"))
  var log = "{header}\n"
  for row in picks {
    log.add(
      List
          .filled_by(4, at => {
            words = if header[2 * at] == 'n' { ["104", "960e-1", "8"] } else { ["01", "1.0", "0"] }
            words[Int(row[at]) % 3]
          })
          .join(",")
        + "\n"
    )
  }

  defined = decisions.parse("x = n > 95 and a\ny = a")
  var ledger = Ledger.new(), sessions = List<Snapshot>(), written: Size = header.size
  for visit in visits {
    if visit is :after_more(bytes, _, _) {
      written = min(written + bytes, log.size)
    } else if sessions.is_empty() {
      continue
    }

    (snapshot, absent): (Snapshot, Decision?) = match visit {
      :after_more(_, has_empty_lines, left_out) =>
        (Snapshot { size: written, has_empty_lines }, left_out)
      :recount(which) => (sessions[Int(which) % sessions.size], none)
      :recount_copy(which, has_empty_lines, ends_last_line) =>
        (Snapshot { ..sessions[Int(which) % sessions.size], has_empty_lines, ends_last_line }, none)
    }

    var intake = Intake.new(ledger, defined.filter((name, _) => absent?.name != name))
    recount: List<Text> = if visit is :after_more(_, _, _) { [] } else { ["x", "y"] }
    intake.add_session("log", snapshot.text(log), recount)
    if intake.ledger.sessions.size > sessions.size { sessions.push(snapshot) }

    (before, after) = (records_in(ledger), records_in(intake.ledger))
    var notices = Map<Size, Text>()
    for (decision, record) in before + after {
      (session, cited) = (record.source.session, sessions[record.source.session - 1])
      is_short = readers.contains(decision)
        and record.source.line == cited.line_at(log, cited.size)
        and cited.size < written
        and log[cited.size] != '\n'
      expect after.has((decision, record)) == not is_short
      if is_short {
        line = snapshot.line_at(log, cited.size)
        notices[session] = "  Withdrawn, line {line}: session {session} had this row cut short"
      }
    }

    expect report.after_adding(intake).lines().filter(line => line.contains("Withdrawn")).join("\n")
      == notices.keys().sorted().map(session => copy notices[session]).join("\n")
    ledger = evidence_file.decode(evidence_file.encode(intake.ledger))
  }
}
