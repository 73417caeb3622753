// Runs generated logs, and histories of sessions, edits and recounts. A history is judged by a
// plain list of every row that was written.
import ./decisions
import ./evidence_file
import ./helpers { Formula, changes }
import ./report

const signals: List<Text> = ["a", "b", "c", "d", "e"]

type Decision = x | y

// What the controller under test did about one decision in one row.
type Behavior = right | also_right | wrong | idle

data Row { values: [Bool; 5], x: Behavior, y: Behavior }
type Step = session(List<Row>) | rewrite(Decision, Formula) | repeat(which: u8, recount: Decision?)

data Written { decision: Decision, values: List<Bool>, outcome: Bool, citation: Text }

data RigLog { text: Text, records: List<Written> }

// `counted` has each record that agreed with its formula since that formula was last changed, and
// `refused` has the others.
type Model {
  formulas: List<Formula>,
  counted: List<Written> = [],
  refused: List<Written> = [],
  logs: List<RigLog> = [],
}

fn digit(value: Bool) -> Text {
  if value { "1" } else { "0" }
}

fn Model.inputs(self, decision: Decision) -> List<Text> {
  Set.of(@formulas[Int(decision)].names()).keys()
}

// The first of a decision's records that has each combination of its inputs.
fn Model.distinct(self, records: [Written], decision: Decision) -> List<Written> {
  var seen = Set<List<Bool>>()
  records.filter(each => each.decision == decision and seen.add(each.values_of(@inputs(decision))))
}

fn Model.rewrite(edit self, decision: Decision, formula: Formula) -> List<Discarded> {
  if formula == @formulas[Int(decision)] { return [] }
  case_count = @distinct(@counted, decision).size
  @counted.retain(each => each.decision != decision)
  @refused.retain(each => each.decision != decision)
  @formulas[Int(decision)] = formula
  [Discarded { decision: decision.name, case_count }]
}

fn Model.write_session(edit self, rows: [Row]) -> RigLog {
  number = @logs.size + 1
  var log = RigLog { text: "run {number},a,b,c,d,e,x,y\n", records: [] }
  for at, row in rows {
    log.text.add("," + row.values.map(value => digit(value)).join(","))
    for (decision, behavior) in [(Decision.x, row.x), (Decision.y, row.y)] {
      log.text.add(",")
      if behavior == :idle { continue }
      outcome = @formulas[Int(decision)].holds(signals, row.values) != (behavior == :wrong)
      log.text.add(digit(outcome))
      citation = "session {number}, log:{at + 2}"
      log.records.push(Written { decision, values: row.values, outcome, citation })
    }

    log.text.add("\n")
  }

  @logs.push(log)
  log
}

// Returns whether any of the records is a contradiction.
fn Model.judge(edit self, records: [Written]) -> Bool {
  var has_contradiction = false
  for record in records {
    if record.outcome == @formulas[Int(record.decision)].holds(signals, record.values) {
      @counted.push_unique(record)
    } else {
      @refused.push_unique(record)
      has_contradiction = true
    }
  }

  has_contradiction
}

const contradictions_title = "Contradictions, which aren't counted:"

fn Model.contradictions(self) -> Text? {
  if @refused.is_empty() { return none }
  var text = "{contradictions_title}\n"
  for decision in Decision.all {
    for record in @distinct(@refused, decision) {
      text.add("  {decision.name}: {record.line(@inputs(decision)).trim_start()}")
    }
  }

  text
}

// The lines that cite the first pair for each covered condition, by "decision: input".
fn Model.covered(self) -> Map<Text, Text> {
  var covered = Map<Text, Text>()
  for decision in Decision.all {
    inputs = @inputs(decision)
    for at, input in inputs {
      if first_pair(@counted.filter(each => each.decision == decision), inputs, at) is some(lines) {
        covered["{decision.name}: {input}"] = lines
      }
    }
  }

  covered
}

fn first_pair(records: [Written], inputs: [Text], input: Size) -> Text? {
  for at, later in records {
    for earlier in records[..at] {
      (first, second) = (earlier.values_of(inputs), later.values_of(inputs))
      if changes(first, second) == 1
          and first[input] != second[input]
          and earlier.outcome != later.outcome {
        return earlier.line(inputs) + later.line(inputs)
      }
    }
  }

  none
}

fn Written.values_of(self, inputs: [Text]) -> List<Bool> {
  inputs.map(input => @values[signals.find(input) else panic("no such signal")])
}

fn Written.line(self, inputs: [Text]) -> Text {
  var line = "    "
  for at, value in @values_of(inputs) { line.add("{inputs[at]}={digit(value)} ") }
  line + "-> {digit(@outcome)}  ({@citation})\n"
}

fn section(title: Str, conditions: Map<Text, Text>) -> Text? {
  if conditions.is_empty() { return none }
  "{title}\n" + conditions.map((condition, lines) => "  {condition}\n{lines}").join("")
}

fn printed_section(output: Str, title: Str) -> Text? {
  "{try output.split_text("\n\n").first_where(part => part.starts_with(title))}\n"
}

test "what's cited, new, contradicted and discarded matches a search of all the rows" (
  first: Formula,
  second: Formula,
  steps: List<Step>,
) {
  var model = Model { formulas: [first, second] }, saved = evidence_file.encode(Ledger.new())
  for run, step in steps {
    discarded: List<Discarded> = if step is :rewrite(decision, formula) {
      model.rewrite(decision, formula)
    } else {
      []
    }

    before = model.covered()
    defined =
      decisions.parse("x = {model.formulas[0].written()}\ny = {model.formulas[1].written()}")
    var intake = Intake.new(evidence_file.decode(saved), defined)

    // The first run has seen no earlier formula.
    expect intake.discarded == if run == 0 { [] } else { discarded }
    if step is :session(rows) {
      log = model.write_session(rows)
      intake.add_session("log", log.text, [])
      expect intake.has_rejections() == model.judge(log.records)
    }

    if step is :repeat(which, recount) and not model.logs.is_empty() {
      log = model.logs[Int(which) % model.logs.size]
      names: List<Text> = if recount is some(decision) { [decision.name] } else { [] }
      intake.add_session("copy", log.text, names)
      expect intake.has_rejections()
        == model.judge(log.records.filter(each => each.decision == recount))
    }

    expect printed_section(report.in_full(intake), contradictions_title) == model.contradictions()
    after = model.covered()
    expect printed_section(report.in_full(intake), "Covered:") == section("Covered:", after)
    expect printed_section(report.after_adding(intake), "Newly covered:")
      == section("Newly covered:", after.filter((condition, _) => not before.has(condition)))
    saved = evidence_file.encode(intake.ledger)
  }
}

// Two inputs, an outcome and a column that isn't read. Some headings could pass for a row's cells.
const headers: List<List<Text>> = [
  ["a", "b", "x", "step"],
  ["a", "b", "x", "t"],
  ["a", "b", "x", ""],
  ["a", "f", "x", "T"],
  ["t", "f", "x", "step"],
]

test "joined logs count each value for its own input, or are refused if a needed column moved" (
  places: [u8; 4],
) {
  header = headers[each(0..headers.size)]
  (mark, space) = each(("", ""), ("\u{feff}", ""), ("\u{feff}", " "))
  order = [0, 1, 2, 3].sorted_by(column => places[column])
  second_header = mark + order.map(column => "{space}{header[column]}{space}").join(",")
  last_row = order.map(column => digit(column is 0 | 2)).join(",")
  joined = "{header.join(",")}\n0,0,0,0\n{second_header}\n{last_row}\n"

  var intake = Intake.new(Ledger.new(), decisions.parse("x = {header[0]} or {header[1]}"))
  intake.add_session("log", joined, []) catch _ {
    expect order != [0, 1, 2, 3]
    return
  }

  expect intake.ledger.evidence["x"].cases.keys() == [[false, false], [true, false]]
  expect order == [0, 1, 2, 3]
}
