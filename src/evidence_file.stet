// The ledger as JSON, which an auditor can read without this program.
import json { Json }
import ./evidence { Record, RowLine, Source }
import ./expression { Expression }
import ./ledger { Ledger, Session }

data Saved { sessions: List<SavedSession>, decisions: List<SavedDecision> }
data SavedSession { name: Text, sha256: Text }

data SavedDecision {
  name: Text,
  expression: Text,
  cases: List<SavedRecord>,
  contradictions: List<SavedRecord>,
}

// `values` has a 0 or a 1 for each input, in the order that the expression first names them.
data SavedRecord { values: Text, outcome: Bool, session: Size, line: Size }

Saved is Json { is_saved = true }

fn saved_record(record: Record) -> SavedRecord {
  var values = ""
  for value in record.values {
    values.push(if value { '1' } else { '0' })
  }

  SavedRecord {
    values,
    outcome: record.outcome,
    session: record.source.session,
    line: record.source.line,
  }
}

pub fn encode(ledger: Ledger) -> Text {
  saved = Saved {
    sessions: ledger.sessions.map(each => SavedSession { name: each.name, sha256: each.sha256 }),
    decisions: ledger.evidence.map((name, held) => SavedDecision {
      name,
      expression: held.expression.text,
      cases: held.cases.map((_, record) => saved_record(record)),
      contradictions: held.contradictions.map((_, record) => saved_record(record)),
    }),
  }

  json.pretty(json.encode(saved)) + "\n"
}

pub data Damaged { reason: Text }

// Every record is judged again as it's read, so that an edit to the file can't get one counted that
// contradicts its expression.
pub fn decode(contents: [u8]) -> Ledger {
  saved = json.decode_saved<Saved>(contents) catch e { fail Damaged { reason: "{e}" } }
  var ledger = Ledger.new()
  for each in saved.sessions {
    _ = ledger.add_session(Session { name: each.name, sha256: each.sha256 })
  }

  _ = ledger.define(parse_expressions(saved.decisions))
  for decision in saved.decisions {
    if cites_a_row_twice(decision) {
      fail Damaged { reason: "{decision.name}: two records cite the same line" }
    }

    for record in decision.cases { restore(edit ledger, decision.name, record, :new_case) }
    for record in decision.contradictions {
      restore(edit ledger, decision.name, record, :contradiction)
    }
  }

  ledger
}

fn parse_expressions(decisions: [SavedDecision]) -> Map<Text, Expression> {
  var parsed = Map<Text, Expression>()
  for decision in decisions {
    if parsed.has(decision.name) { fail Damaged { reason: "{decision.name} is listed twice" } }
    parsed[decision.name] = expression.parse(decision.expression) catch e {
      fail Damaged { reason: "{decision.name}: {e.message}" }
    }
  }

  parsed
}

// A row has at most one record for each decision.
fn cites_a_row_twice(decision: SavedDecision) -> Bool {
  rows = (decision.cases + decision.contradictions).map(record => (record.session, record.line))
  Set.of(rows).size < rows.size
}

fn restore(edit ledger: Ledger, decision: Text, saved: SavedRecord, expected: evidence.Verdict) {
  line = RowLine.of(saved.line) else fail Damaged {
    reason: "{decision}: line {saved.line} of session {saved.session} can't hold a record",
  }

  is_well_formed = saved.values.size == ledger.evidence[decision].expression.inputs.size
    and saved.values.bytes.all(digit => digit is '0' | '1')
    and 1 <= saved.session <= ledger.sessions.size
  record = Record {
    values: saved.values.bytes.map(digit => digit == '1'),
    outcome: saved.outcome,
    source: Source { session: saved.session, line },
  }

  if not is_well_formed or ledger.add_record(decision, record) != expected {
    fail Damaged { reason: "{decision}: the record with the values {saved.values} doesn't fit" }
  }
}
