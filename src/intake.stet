// What one run does to the ledger, and what it has to tell the tester.
import codec
import sha256
import ./counting { Summary }
import ./decisions { Decisions }
import ./evidence { Pair, Record, contradicts }
import ./ledger { Discarded, Ledger, Session, reads_cut_cell }
import ./overlap { FinishedRow, OldRows, Recognized, recognize }
import ./recorded { has_taken_in, is_in_rows, rows_of }
import ./scope { Scope }
import ./second_header

// What came of one session file.
pub type Event =
  | added(NewSession, Summary)
  | recounted(session: Size, Summary)
  | already_added(name: Text, session: Size)

// A session that was added, and what it had in common with earlier ones.
pub data NewSession {
  number: Size,
  old_rows: OldRows?,
  withdrawn: List<FinishedRow>,  // the rows that had a record to withdraw
}

fn Event.summary(self) -> read Summary? {
  match self {
    :added(_, summary) | :recounted(_, summary) => summary
    :already_added(_, _) => none
  }
}

pub type Intake {
  pub readonly decisions: Decisions,
  pub readonly ledger: Ledger,
  pub readonly discarded: List<Discarded>,
  pub readonly events: List<Event> = [],
  pub readonly covered_before: Map<(Text, Size), Pair>,  // by decision and input's position
}
  // Records are only judged by today's expressions.
  claim @ledger.defines(@decisions)
  // Once the changed decisions have been discarded, nothing alters a record, or loses one that
  // wasn't cut short.
  claim every method { @continues(old self) }

pub spec fn Intake.continues(self, before: Intake) -> Bool {
  @ledger.evidence.keys() == before.ledger.evidence.keys()
    and every name, held in before.ledger.evidence {
      @ledger.keeps(name, held) and (@decisions.has(name) or @ledger.keeps_only(name, held))
    }
    and @ledger.keeps_sessions(before.ledger)
    and identical(@decisions, before.decisions)
    and @discarded == before.discarded
    and identical(@covered_before, before.covered_before)
    and before.events.is_prefix_of(@events)
}

pub fn Intake.new(take ledger: Ledger, take decisions: Decisions) -> Intake {
  claim result.ledger.is_after_defining(ledger, decisions)
    and identical(result.decisions, decisions)
  claim result.discarded == ledger.discards(decisions)

  discarded = ledger.define(decisions)
  var covered_before = Map<(Text, Size), Pair>()
  for name, _ in decisions {
    for input, pair in ledger.evidence[name].pairs() {
      if pair is some(cited) { covered_before[(name, input)] = cited }
    }
  }

  Intake { decisions, ledger, discarded, covered_before }
}

pub data NoOutcomeColumn {}

fn digest_of(contents: [u8]) -> Text { codec.hex(sha256.sha256(contents)) }

// This is 0 if a log has no old rows.
spec fn last_old_line(text: Str, sessions: [Session]) -> Size {
  if recognize(text, sessions) returns found and found.old_rows is some(rows) {
    rows.lines.last
  } else {
    0
  }
}

// Whether each session in `finished` has its open cell marked as cut, and the others are as before.
spec fn has_cut_just(now: [Session], before: [Session], finished: [FinishedRow]) -> Bool {
  before.size <= now.size and every at, session in before {
    if any row in finished { row.session == at + 1 } {
      session.open_cell is some(cell) and now[at].cut_cells.has(cell)
    } else {
      now[at] == session
    }
  }
}

// Returns those of the rows that had a record to withdraw.
fn withdraw_all(edit ledger: Ledger, finished: [FinishedRow]) -> List<FinishedRow> {
  claim ledger.sessions.size == old ledger.sessions.size and ledger.keeps_sessions(old ledger)
  claim has_cut_just(ledger.sessions, old ledger.sessions, finished)
  claim ledger.evidence.keys() == (old ledger.evidence).keys()
  claim every name, held in old ledger.evidence { ledger.keeps_only(name, held) }

  var withdrawn = List<FinishedRow>()
  for row in finished {
    if ledger.withdraw(row.session) { withdrawn.push(row) }
  }

  withdrawn
}

// A row that's been added, in this file or another, is only read again for the decisions named in
// `recount`, or it would become evidence for an expression that was written after it was recorded.
// If this fails, the ledger mustn't be saved.
pub fn Intake.add_session(edit self, name: Str, contents: [u8], recount: [Text]) {
  spec earlier = (old @ledger).session_number(digest_of(contents))
  spec number = earlier else (old @ledger.sessions.size + 1)
  spec rows = rows_of(contents.utf8_lossy())
  spec old_line = if earlier is none {
    last_old_line(contents.utf8_lossy(), old @ledger.sessions)
  } else {
    0
  }

  claim if succeeds {
    if earlier is none {
      Recognized { fingerprint, open_cell, cut_cells, finished, .. } =
        recognize(contents.utf8_lossy(), old @ledger.sessions)
      @ledger.sessions.size == number
        and @ledger.sessions[number - 1]
          == Session { name, sha256: digest_of(contents), fingerprint, open_cell, cut_cells }
        and has_cut_just(@ledger.sessions, old @ledger.sessions, finished)
    } else {
      @ledger.sessions == old @ledger.sessions
    }
  }

  // Each decision that the session is read for gains just its own records, under that session's
  // number, and none from an old row unless it's recounted. Every other decision's evidence is left
  // as it was, but for what's withdrawn.
  claim every decision, held in old @ledger.evidence {
    if @decisions.has(decision) and (earlier is none or recount.has(decision)) {
      if succeeds {
        cut_cells = @ledger.sessions[number - 1].cut_cells
        scope = Scope { session: number, last_old_line: old_line, recount, cut_cells }
        @ledger.keeps(decision, held)
          and has_taken_in(@ledger.evidence[decision], held, decision, rows, scope)
      }
    } else {
      @ledger.keeps_only(decision, held)
    }
  }

  // No contradiction that's read passes unnoticed.
  claim every decision, expression in @decisions {
    every record: Record {
      if succeeds
          and ((earlier is none and record.source.line > old_line) or recount.has(decision))
          and is_in_rows(rows, decision, expression.inputs, record)
          and not reads_cut_cell(@ledger.sessions, decision, expression.inputs, record.source)
          and record.source.session == number
          and contradicts(record, expression) {
        @events.last()?.summary() is some(summary)
          and summary.reports(decision, record)
          and @has_rejections()
      }
    }
  }

  // No row is read, even in a recount, until the whole file is known to keep its columns.
  claim before counting.add_records(text: log) { second_header.check(text: log) returned _ }

  digest = digest_of(contents)

  // A rig may write a unit such as °C in Latin-1, but only in a column that no decision can name.
  text = contents.utf8_lossy()
  if @ledger.session_number(digest) is some(known) {
    chosen = @decisions.filter((decision, _) => recount.has(decision))
    if chosen.is_empty() { return @events.push(:already_added(name, known)) }

    // It may have been added before the check existed, or when there were other decisions.
    second_header.check(text, @decisions)
    scope = Scope { session: known, recount, cut_cells: @ledger.session(known).cut_cells }
    return @events.push(:recounted(known, counting.add_records(edit @ledger, chosen, text, scope)))
  }

  if not counting.has_outcome_column(text, @decisions) { fail NoOutcomeColumn {} }
  second_header.check(text, @decisions)

  Recognized { fingerprint, open_cell, cut_cells, old_rows, finished } =
    recognize(text, @ledger.sessions)
  withdrawn = withdraw_all(edit @ledger, finished)
  session = @ledger.add_session(Session { name, sha256: digest, fingerprint, open_cell, cut_cells })
  scope = Scope { session, last_old_line: old_rows?.lines.last else 0, recount, cut_cells }
  summary = counting.add_records(edit @ledger, @decisions, text, scope)
  @events.push(:added(NewSession { number: session, old_rows, withdrawn }, summary))
}

pub fn Intake.has_rejections(self) -> Bool {
  @events.any(event => event.summary() is some(summary) and not summary.rejected.is_empty())
}

pub fn Intake.is_fully_covered(self) -> Bool {
  claim result == every name, expression in @decisions {
    every input in 0..expression.inputs.size { @ledger.evidence[name].covers(input) }
  }

  @decisions.all((name, _) => @ledger.evidence[name].pairs().all(pair => pair is not none))
}
