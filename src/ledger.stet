// All that's remembered between runs: the sessions, and each decision's evidence.
import ./decisions { Decisions }
import ./evidence { Evidence, Record, RowLine, Source, Verdict }
import ./expression { Input }

// A session is known by its contents, since a rig may write every log to the same name. One that
// was saved before there were fingerprints is known by its bytes alone.
pub data Session {
  name: Text,
  sha256: Text,
  fingerprint: Fingerprint? = none,
  open_cell: Cell? = none,     // its last, if the rig may still have been writing that
  cut_cells: List<Cell> = [],  // those that another log has shown to be cut short
}

// `column` is the cell's heading.
pub data Cell { line: RowLine, column: Text }

pub fn Cell.is_read_by(self, decision: Text, inputs: [Input]) -> Bool {
  @column == decision or inputs.any(input => input.signal == @column)
}

// Whether a decision's record on `line` would read one of these cells.
pub spec fn reads_any_of(cells: [Cell], decision: Text, inputs: [Input], line: Size) -> Bool {
  any cell in cells {
    cell.line == line
      and (cell.column == decision or any input in inputs { input.signal == cell.column })
  }
}

// Whether a decision's record from `source` would read a cell that was cut short.
pub spec fn reads_cut_cell(
  sessions: [Session],
  decision: Text,
  inputs: [Input],
  source: Source,
) -> Bool {
  sessions.get(source.session - 1) is some(session)
    and reads_any_of(session.cut_cells, decision, inputs, source.line)
}

// Whether this is `before`, whose open cell may since have been found to be cut short.
pub spec fn Session.continues(self, before: Session) -> Bool {
  self == before
    or (before.open_cell is some(cell)
      and not before.cut_cells.has(cell)
      and @cut_cells == before.cut_cells + [cell]
      and self == Session { ..before, cut_cells: @cut_cells })
}

// The size and the hash of a session's cells, as fingerprint.stet writes them out.
pub data Fingerprint { size: Size, sha256: Text }

pub type Ledger {
  pub readonly sessions: List<Session> = [],
  pub readonly evidence: Map<Text, Evidence> = Map(),  // by the decision's name
}
  // Every record cites a session that was added.
  claim every _, held in @evidence {
    every record: Record {
      if held.holds(record) { 1 <= record.source.session <= @sessions.size }
    }
  }
  // No record rests on a value that's known to have been cut short.
  claim every name, held in @evidence {
    every record: Record {
      if held.holds(record) {
        not reads_cut_cell(@sessions, name, held.expression.inputs, record.source)
      }
    }
  }

pub fn Ledger.new() -> Ledger { Ledger {} }

pub fn Ledger.session(self, number: Size) -> read Session { @sessions[number - 1] }

pub fn Ledger.session_number(self, sha256: Str) -> Size? {
  claim if result is some(number) {
    1 <= number <= @sessions.size and @sessions[number - 1].sha256 == sha256
  } else {
    every session in @sessions { session.sha256 != sha256 }
  }

  (try @sessions.find_where(session => session.sha256 == sha256)) + 1
}

// Returns the new session's number.
pub fn Ledger.add_session(edit self, take session: Session) -> Size {
  claim @sessions == old @sessions + [session] and result == @sessions.size
  claim identical(@evidence, old @evidence)

  @sessions.push(session)
  @sessions.size
}

pub data Discarded { decision: Text, case_count: Size }

pub spec fn is_changed(decisions: Decisions, name: Text, held: Evidence) -> Bool {
  decisions.get(name) is some(now)
    and (now.inputs != held.expression.inputs or now.root != held.expression.root)
}

// Whether this is `before`, brought in line with `decisions`.
pub spec fn Ledger.is_after_defining(self, before: Ledger, decisions: Decisions) -> Bool {
  // Changing one decision discards its evidence, and leaves the evidence for all others intact.
  keeps_unchanged = every name, held in before.evidence {
    @evidence.get(name) is some(now)
      and if is_changed(decisions, name, held) { now.is_empty() } else { identical(now, held) }
  }

  starts_new_empty = every name, now in @evidence {
    before.evidence.has(name) or (decisions.get(name) == now.expression and now.is_empty())
  }

  keeps_unchanged and starts_new_empty and @defines(decisions) and @sessions == before.sessions
}

// Whether each of `decisions` has evidence here that's for its present expression.
pub spec fn Ledger.defines(self, decisions: Decisions) -> Bool {
  every name, _ in decisions {
    @evidence.get(name) is some(now) and not is_changed(decisions, name, now)
  }
}

// What the tester has to be told of the decision `name`, if it has changed.
spec fn Ledger.discard_of(self, decisions: Decisions, name: Text) -> Discarded? {
  held = try @evidence.get(name)
  if not is_changed(decisions, name, held) { return none }
  Discarded { decision: name, case_count: held.cases.size }
}

// Each changed decision once, with the number of cases that it loses, and no other decision.
pub spec fn Ledger.discards(self, decisions: Decisions) -> [Discarded] {
  decisions.keys().filter_map(name => @discard_of(decisions, name))
}

// Brings the evidence in line with today's decisions. One that isn't among them is left alone.
pub fn Ledger.define(edit self, decisions: Decisions) -> List<Discarded> {
  claim @is_after_defining(old self, decisions)
  claim @evidence.keys()
    == (old @evidence).keys() + decisions.keys().filter(name => not (old @evidence).has(name))
  claim result == (old self).discards(decisions)

  // No evidence goes without the tester being told.
  claim every name, held in old @evidence {
    identical(@evidence[name], held) or any each in result { each.decision == name }
  }

  var discarded = List<Discarded>()
  for name, expression in decisions {
    spec done = decisions.keys()[..decisions.size - _rest.size()]

    invariant @evidence.keys()
      == (old @evidence).keys() + done.filter(other => not (old @evidence).has(other))
    invariant discarded == done.filter_map(other => (old self).discard_of(decisions, other))
    invariant every other, _ in decisions {
      _rest.has(other)
        or (@evidence.get(other) is some(now) and not is_changed(decisions, other, now))
    }

    invariant every other, now in @evidence {
      (old @evidence).has(other)
        or (decisions.get(other) == now.expression and not _rest.has(other) and now.is_empty())
    }

    invariant every other, held in old @evidence {
      @evidence.get(other) is some(now)
        and if is_changed(decisions, other, held) and not _rest.has(other) {
          now.is_empty()
        } else {
          identical(now, held)
        }
    }

    if @evidence.get(name) is some(held) {
      if held.expression.is_same_as(expression) { continue }
      discarded.push(Discarded { decision: name, case_count: held.cases.size })
    }

    @evidence[name] = Evidence.new(expression)
  }

  discarded
}

// Whether this has the same decisions as `before`, and has lost or altered none of their records.
pub spec fn Ledger.extends(self, before: Ledger) -> Bool {
  @evidence.keys() == before.evidence.keys() and every name, held in before.evidence {
    @evidence.get(name) is some(now) and now.extends(held)
  }
}

// Whether this is `before`, but for any records that `decision` has gained.
pub spec fn Ledger.differs_only_in(self, before: Ledger, decision: Text) -> Bool {
  @extends(before)
    and @sessions == before.sessions
    and every name, held in before.evidence { name == decision or identical(@evidence[name], held) }
}

pub fn Ledger.add_record(edit self, decision: Text, record: Record) -> Verdict {
  require @evidence.has(decision), 1 <= record.source.session <= @sessions.size
  proved require record.follows_readings(@evidence[decision].expression.inputs)
  proved require not reads_cut_cell(
    @sessions,
    decision,
    @evidence[decision].expression.inputs,
    record.source,
  )
  claim result == (old @evidence)[decision].verdict_on(record)

  // The record reaches its own decision's evidence, and nothing else changes.
  claim @differs_only_in(old self, decision)
  claim @evidence[decision].is_after_adding((old @evidence)[decision], record)

  @evidence[decision].add(record)
}

pub fn Ledger.is_cut_short(self, decision: Text, source: Source) -> Bool {
  proved require @evidence.has(decision)
  claim result == reads_cut_cell(@sessions, decision, @evidence[decision].expression.inputs, source)

  @session(source.session).cut_cells.any(cell => {
    cell.line == source.line and cell.is_read_by(decision, @evidence[decision].expression.inputs)
  })
}

// Whether every session of `before` is here, under the number that it's cited by.
pub spec fn Ledger.keeps_sessions(self, before: Ledger) -> Bool {
  before.sessions.size <= @sessions.size
    and every at, session in before.sessions { @sessions[at].continues(session) }
}

// Whether `decision` still has each record of `held`, unless that read a cell that was cut short.
pub spec fn Ledger.keeps(self, decision: Text, held: Evidence) -> Bool {
  @evidence.get(decision) is some(now)
    and now.expression == held.expression
    and every record: Record {
      if held.holds(record) {
        now.holds(record)
          or reads_cut_cell(@sessions, decision, held.expression.inputs, record.source)
      }
    }
}

// The same, and it has gained none. If it has lost none either, it's exactly as it was.
pub spec fn Ledger.keeps_only(self, decision: Text, held: Evidence) -> Bool {
  @keeps(decision, held)
    and @evidence.get(decision) is some(now)
    and every record: Record { held.holds(record) or not now.holds(record) }
    and (identical(now, held)
      or any record: Record { held.holds(record) and not now.holds(record) })
}

// Notes that a session's open cell was cut short, and withdraws the records that read it, even
// those of absent decisions. Returns whether there were any.
pub fn Ledger.withdraw(edit self, session: Size) -> Bool {
  require 1 <= session <= @sessions.size
  claim @sessions.size == old @sessions.size and @keeps_sessions(old self)
  claim every at, each in @sessions {
    if at == session - 1 {
      each.open_cell is some(cell) and each.cut_cells.has(cell)
    } else {
      each == (old @sessions)[at]
    }
  }

  claim @evidence.keys() == (old @evidence).keys()
  claim every name, held in old @evidence { @keeps_only(name, held) }

  cell = @sessions[session - 1].open_cell else panic("only an open cell can be finished")
  if @sessions[session - 1].cut_cells.has(cell) { return false }

  source = Source { session, line: cell.line }
  var has_withdrawn = false
  names = @evidence.keys()
  for at, name in names {
    invariant @sessions == old @sessions and @evidence.keys() == names
    invariant every other, held in old @evidence {
      @evidence.get(other) is some(now)
        and if names[..at].has(other) and cell.is_read_by(other, held.expression.inputs) {
          now.is_without(held, source)
        } else {
          identical(now, held)
        }
    }

    if cell.is_read_by(name, @evidence[name].expression.inputs)
        and @evidence[name].withdraw(source) {
      has_withdrawn = true
    }
  }

  @sessions[session - 1].cut_cells.push(cell)
  has_withdrawn
}
