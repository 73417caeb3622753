// The ledger as JSON, which an auditor can read without this program.
part evidence_file_lemmas

import json { Json }
import ./evidence { Evidence, Record, RowLine, Source, Verdict }
import ./expression { Expression }
import ./ledger { Cell, Fingerprint, Ledger, Session, reads_cut_cell }

data Saved { sessions: List<SavedSession>, decisions: List<SavedDecision> }

// `cut_cells` is left out if there are none.
data SavedSession {
  name: Text,
  sha256: Text,
  fingerprint: Fingerprint?,
  open_cell: Cell?,
  cut_cells: List<Cell>?,
}

data SavedDecision {
  name: Text,
  expression: Text,
  cases: List<SavedRecord>,
  contradictions: List<SavedRecord>,
}

// `values` has a 0 or a 1 for each input, in the order that the expression first names them.
// `readings` has each compared signal's in the same way, and is left out if there are none.
data SavedRecord { values: Text, readings: List<Text>?, outcome: Bool, session: Size, line: Size }

Saved is Json { is_saved = true }

fn SavedSession.restored(self) -> Session {
  Session {
    name: @name,
    sha256: @sha256,
    fingerprint: @fingerprint,
    open_cell: @open_cell,
    cut_cells: @cut_cells else [],
  }
}

spec fn SavedRecord.describes(self, record: Record) -> Bool {
  @values.size == record.values.size
    and every at, value in record.values {
      @values[at] == if value { '1' } else { '0' }
    }
    and (@readings else []) == record.readings
    and (@outcome, @session, @line) == (record.outcome, record.source.session, record.source.line)
}

spec fn describes_each(saved: [SavedRecord], records: [Record]) -> Bool {
  saved.size == records.size and every at, each in saved { each.describes(records[at]) }
}

spec fn SavedDecision.describes(self, held: Evidence) -> Bool {
  @expression.trim() == held.expression.text
    and describes_each(@cases, held.cases.values())
    and describes_each(@contradictions, held.contradictions.values())
}

spec fn describes_evidence(decisions: [SavedDecision], ledger: Ledger) -> Bool {
  ledger.evidence.keys() == decisions.map(each => each.name) and every each in decisions {
    ledger.evidence.get(each.name) is some(held) and each.describes(held)
  }
}

// Whether this has all that's in `ledger`, in the same order, and nothing else.
spec fn Saved.describes(self, ledger: Ledger) -> Bool {
  ledger.sessions == @sessions.map(each => Session {
    name: each.name,
    sha256: each.sha256,
    fingerprint: each.fingerprint,
    open_cell: each.open_cell,
    cut_cells: each.cut_cells else [],
  }) and describes_evidence(@decisions, ledger)
}

spec fn cites_each_row_once(ledger: Ledger) -> Bool {
  every _, held in ledger.evidence {
    records = held.cases.values() + held.contradictions.values()
    every at, record in records {
      every earlier in 0..at { records[earlier].source != record.source }
    }
  }
}

// Saving and loading changes nothing, not even the order that decides which pair is cited.
pub proof fn reads_back(ledger: Ledger) {
  claim if encode(ledger) returns text and decode(text) returns loaded { identical(loaded, ledger) }

  // What was saved is never refused.
  claim if encode(ledger) returns text { decode(text) never fails Damaged { .. } }
}

fn saved_record(record: Record) -> SavedRecord {
  claim result.describes(record)

  var values = ""
  for value in record.values {
    values.push(if value { '1' } else { '0' })
  }

  SavedRecord {
    values,
    readings: if record.readings.is_empty() { none } else { record.readings },
    outcome: record.outcome,
    session: record.source.session,
    line: record.source.line,
  }
}

fn saved_form(ledger: Ledger) -> Saved {
  claim result.describes(ledger)

  Saved {
    sessions: ledger.sessions.map(each => SavedSession {
      name: each.name,
      sha256: each.sha256,
      fingerprint: each.fingerprint,
      open_cell: each.open_cell,
      cut_cells: if each.cut_cells.is_empty() { none } else { each.cut_cells },
    }),
    decisions: ledger.evidence.map((name, held) => SavedDecision {
      name,
      expression: held.expression.text,
      cases: held.cases.map((_, record) => saved_record(record)),
      contradictions: held.contradictions.map((_, record) => saved_record(record)),
    }),
  }
}

// Fails if two records cite one row, as when a recount finds the real one beside an edited one.
fn checked_form(ledger: Ledger) -> Saved {
  claim succeeds == cites_each_row_once(ledger)
  claim if succeeds { result.describes(ledger) }

  saved = saved_form(ledger)
  for decision in saved.decisions { decision.check_citations() }
  saved
}

pub fn encode(ledger: Ledger) -> Text { json.pretty(json.encode(checked_form(ledger))) + "\n" }

pub data Damaged { reason: Text }

pub fn decode(contents: [u8]) -> Ledger {
  ledger_from(json.decode_saved<Saved>(contents) catch e { fail Damaged { reason: "{e}" } })
}

// Every record is judged again as it's read, so that an edit to the file can't get one counted that
// contradicts its expression or its own readings.
fn ledger_from(saved: Saved) -> Ledger {
  claim if succeeds { saved.describes(result) }
  claim every original: Ledger {
    if saved.describes(original) and cites_each_row_once(original) { succeeds }
  }

  var ledger = Ledger.new()
  for at, each in saved.sessions {
    invariant ledger.sessions == saved.sessions[..at].map(done => done.restored())

    _ = ledger.add_session(each.restored())
  }

  _ = ledger.define(parse_expressions(saved.decisions))
  spec defined = ledger
  for at, decision in saved.decisions {
    invariant ledger.sessions == defined.sessions
      and ledger.evidence.keys() == saved.decisions.map(each => each.name)
    invariant every position, each in saved.decisions {
      ledger.evidence.get(each.name) is some(held)
        and if position < at {
          each.describes(held)
        } else {
          held.is_empty() and held.expression.text == each.expression.trim()
        }
    }

    restore_decision(edit ledger, decision)
  }

  ledger
}

fn parse_expressions(decisions: [SavedDecision]) -> Map<Text, Expression> {
  claim if succeeds {
    result.keys() == decisions.map(each => each.name)
      and every each in decisions { result.get(each.name)?.text == each.expression.trim() }
  }

  claim every original: Ledger {
    if describes_evidence(decisions, original) { succeeds }
  }

  var parsed = Map<Text, Expression>()
  for decision in decisions {
    if parsed.has(decision.name) { fail Damaged { reason: "{decision.name} is listed twice" } }
    parsed[decision.name] = expression.parse(decision.expression) catch e {
      fail Damaged { reason: "{decision.name}: {e.message}" }
    }
  }

  parsed
}

// A row has at most one record for each decision.
fn cites_a_row_twice(records: [SavedRecord]) -> Bool {
  claim result == any at, record in records {
    any earlier in 0..at {
      (records[earlier].session, records[earlier].line) == (record.session, record.line)
    }
  }

  var rows = Set<(Size, Size)>()
  for record in records {
    if not rows.add((record.session, record.line)) { return true }
  }

  false
}

fn SavedDecision.check_citations(self) {
  if cites_a_row_twice(@cases + @contradictions) {
    fail Damaged { reason: "{@name}: two records cite the same line" }
  }
}

spec fn SavedDecision.is_from(self, original: Ledger) -> Bool {
  original.evidence.get(@name) is some(held) and @describes(held) and cites_each_row_once(original)
}

spec fn can_restore(
  saved: SavedRecord,
  decision: Text,
  held: Evidence,
  sessions: [Session],
  expected: Verdict,
) -> Bool {
  opaque

  any record: Record {
    saved.describes(record)
      and record.values.size == held.expression.inputs.size
      and record.follows_readings(held.expression.inputs)
      and 1 <= record.source.session <= sessions.size
      and not reads_cut_cell(sessions, decision, held.expression.inputs, record.source)
      and held.verdict_on(record) == expected
      and not held.knows(record)
  }
}

fn restore_decision(edit ledger: Ledger, decision: SavedDecision) {
  spec name = decision.name
  proved require ledger.evidence.get(name) is some(held)
    and held.is_empty()
    and held.expression.text == decision.expression.trim()
  claim ledger.differs_only_in(old ledger, name)
  claim if succeeds { decision.describes(ledger.evidence[name]) }
  claim every original: Ledger {
    if decision.is_from(original) and original.sessions == old ledger.sessions { succeeds }
  }

  decision.check_citations()
  for at, record in decision.cases {
    invariant ledger.differs_only_in(old ledger, name)
      and ledger.evidence[name].contradictions.is_empty()
    invariant describes_each(decision.cases[..at], ledger.evidence[name].cases.values())

    prove every original: Ledger {
      if decision.is_from(original) {
        can_restore(record, name, ledger.evidence[name], original.sessions, :new_case)
      }
    } by {
      next_can_be_restored(decision, original, ledger.evidence[name], at, :new_case)
    }

    restore(edit ledger, decision.name, record, :new_case)
  }

  for at, record in decision.contradictions {
    invariant ledger.differs_only_in(old ledger, name)

    // The cases are all back, and stay as they are.
    invariant describes_each(decision.cases, ledger.evidence[name].cases.values())

    // The contradictions so far are back too, in the order that they were saved.
    invariant describes_each(
      decision.contradictions[..at],
      ledger.evidence[name].contradictions.values(),
    )

    prove every original: Ledger {
      if decision.is_from(original) {
        can_restore(record, name, ledger.evidence[name], original.sessions, :contradiction)
      }
    } by {
      next_can_be_restored(decision, original, ledger.evidence[name], at, :contradiction)
    }

    restore(edit ledger, decision.name, record, :contradiction)
  }
}

spec fn has_gained(now: [Record], before: [Record], saved: SavedRecord) -> Bool {
  now.last() is some(record) and saved.describes(record) and now == before + [record]
}

fn restore(edit ledger: Ledger, decision: Text, saved: SavedRecord, expected: Verdict) {
  require ledger.evidence.has(decision)
  spec before = (old ledger.evidence)[decision]
  claim ledger.differs_only_in(old ledger, decision)
  claim if succeeds and expected is :new_case {
    now = ledger.evidence[decision]
    has_gained(now.cases.values(), before.cases.values(), saved)
      and identical(now.contradictions, before.contradictions)
  }

  claim if succeeds and expected is :contradiction {
    now = ledger.evidence[decision]
    has_gained(now.contradictions.values(), before.contradictions.values(), saved)
      and identical(now.cases, before.cases)
  }

  claim if can_restore(saved, decision, before, old ledger.sessions, expected) { succeeds }

  line = RowLine.of(saved.line) else fail Damaged {
    reason: "{decision}: line {saved.line} of session {saved.session} can't hold a record",
  }

  record = Record {
    values: saved.values.bytes.map(digit => digit == '1'),
    outcome: saved.outcome,
    source: Source { session: saved.session, line },
    readings: saved.readings else [],
  }

  is_well_formed = record.fits(ledger.evidence[decision].expression.inputs)
    and saved.values.bytes.all(digit => digit is '0' | '1')
    and 1 <= saved.session <= ledger.sessions.size
    and not ledger.is_cut_short(decision, record.source)

  // Unlike a case, a contradiction gets the same verdict the second time, and would be dropped.
  is_repeat =
    expected is :contradiction and ledger.evidence[decision].contradictions.has(record.values)
  if not is_well_formed or is_repeat or ledger.add_record(decision, record) != expected {
    fail Damaged { reason: "{decision}: the record with the values {saved.values} doesn't fit" }
  }
}
