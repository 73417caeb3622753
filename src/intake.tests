// Runs generated histories of sessions and edits, and judges what's printed by a plain list of
// every row that was written.
import ./decisions
import ./evidence_file
import ./helpers { Formula, changes }
import ./report

const signals: List<Text> = ["a", "b", "c", "d", "e"]

type Decision = x | y

// What the controller under test did about one decision in one row.
type Behavior = right | also_right | wrong | idle

data Row { values: [Bool; 5], x: Behavior, y: Behavior }
type Step = session(List<Row>) | rewrite(Decision, Formula)

data Written { decision: Decision, values: List<Bool>, outcome: Bool, citation: Text }

// `counted` has each record that agreed with its formula, since that formula was last changed.
type Model { formulas: List<Formula>, counted: List<Written> = [], session_count: Size = 0 }

fn digit(value: Bool) -> Text {
  if value { "1" } else { "0" }
}

fn Model.rewrite(edit self, decision: Decision, formula: Formula) {
  if formula != @formulas[Int(decision)] { @counted.retain(each => each.decision != decision) }
  @formulas[Int(decision)] = formula
}

// Returns the session's CSV, and whether it has a contradiction.
fn Model.write_session(edit self, rows: [Row]) -> (Text, Bool) {
  @session_count += 1
  var text = "run {@session_count},a,b,c,d,e,x,y\n", has_contradiction = false
  for at, row in rows {
    text.add("," + row.values.map(value => digit(value)).join(","))
    for (decision, behavior) in [(Decision.x, row.x), (Decision.y, row.y)] {
      outcome = @formulas[Int(decision)].holds(signals, row.values)
      match behavior {
        :idle => text.add(",")
        :wrong => {
          text.add(",{digit(not outcome)}")
          has_contradiction = true
        }
        :right | :also_right => {
          text.add(",{digit(outcome)}")
          citation = "session {@session_count}, log:{at + 2}"
          @counted.push(Written { decision, values: row.values, outcome, citation })
        }
      }
    }

    text.add("\n")
  }

  (text, has_contradiction)
}

// The lines that cite the first pair for each covered condition, by "decision: input".
fn Model.covered(self) -> Map<Text, Text> {
  var covered = Map<Text, Text>()
  for decision in Decision.all {
    inputs = Set.of(@formulas[Int(decision)].names()).keys()
    for at, input in inputs {
      if first_pair(@counted.filter(each => each.decision == decision), inputs, at) is some(lines) {
        covered["{decision.name}: {input}"] = lines
      }
    }
  }

  covered
}

fn first_pair(records: [Written], inputs: [Text], input: Size) -> Text? {
  for at, later in records {
    for earlier in records[..at] {
      (first, second) = (earlier.values_of(inputs), later.values_of(inputs))
      if changes(first, second) == 1
          and first[input] != second[input]
          and earlier.outcome != later.outcome {
        return earlier.line(inputs) + later.line(inputs)
      }
    }
  }

  none
}

fn Written.values_of(self, inputs: [Text]) -> List<Bool> {
  inputs.map(input => @values[signals.find(input) else panic("no such signal")])
}

fn Written.line(self, inputs: [Text]) -> Text {
  var line = "    "
  for at, value in @values_of(inputs) { line.add("{inputs[at]}={digit(value)} ") }
  line + "-> {digit(@outcome)}  ({@citation})\n"
}

fn section(title: Str, conditions: Map<Text, Text>) -> Text? {
  if conditions.is_empty() { return none }
  "{title}\n" + conditions.map((condition, lines) => "  {condition}\n{lines}").join("")
}

fn printed_section(output: Str, title: Str) -> Text? {
  "{try output.split_text("\n\n").first_where(part => part.starts_with(title))}\n"
}

test "what's cited, and what's new, match a search of all the rows" (
  first: Formula,
  second: Formula,
  steps: List<Step>,
) {
  var model = Model { formulas: [first, second] }, saved = evidence_file.encode(Ledger.new())
  for step in steps {
    if step is :rewrite(decision, formula) { model.rewrite(decision, formula) }
    before = model.covered()
    defined =
      decisions.parse("x = {model.formulas[0].written()}\ny = {model.formulas[1].written()}")
    var intake = Intake.new(evidence_file.decode(saved), defined)
    if step is :session(rows) {
      (text, has_contradiction) = model.write_session(rows)
      intake.add_session("log", text, [])
      expect intake.has_rejections() == has_contradiction
    }

    after = model.covered()
    expect printed_section(report.in_full(intake), "Covered:") == section("Covered:", after)
    expect printed_section(report.after_adding(intake), "Newly covered:")
      == section("Newly covered:", after.filter((condition, _) => not before.has(condition)))
    saved = evidence_file.encode(intake.ledger)
  }
}
