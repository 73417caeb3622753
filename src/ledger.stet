// All that's remembered between runs: the sessions, and each decision's evidence.
import ./decisions { Decisions }
import ./evidence { Evidence, Record, Verdict }

// A session is known by its contents, since a rig may write every log to the same name. One that
// was saved before there were fingerprints is known by its bytes alone.
pub data Session {
  name: Text,
  sha256: Text,
  fingerprint: Fingerprint? = none,
  open_cell: Cell? = none,     // its last, if the rig may still have been writing that
  cut_cells: List<Cell> = [],  // those that another log has shown to be cut short
}

// `column` is the cell's heading.
pub data Cell { line: Size, column: Text }

// The size and the hash of a session's cells, as fingerprint.stet writes them out.
pub data Fingerprint { size: Size, sha256: Text }

pub type Ledger {
  pub readonly sessions: List<Session> = [],
  pub readonly evidence: Map<Text, Evidence> = Map(),  // by the decision's name
}
  // Every record cites a session that was added.
  claim every _, held in @evidence {
    every record: Record {
      if held.holds(record) { 1 <= record.source.session <= @sessions.size }
    }
  }

pub fn Ledger.new() -> Ledger { Ledger {} }

pub fn Ledger.session(self, number: Size) -> read Session { @sessions[number - 1] }

pub fn Ledger.session_number(self, sha256: Str) -> Size? {
  claim if result is some(number) {
    1 <= number <= @sessions.size and @sessions[number - 1].sha256 == sha256
  } else {
    every session in @sessions { session.sha256 != sha256 }
  }

  (try @sessions.find_where(session => session.sha256 == sha256)) + 1
}

// Returns the new session's number.
pub fn Ledger.add_session(edit self, take session: Session) -> Size {
  claim @sessions == old @sessions + [session] and result == @sessions.size
  claim identical(@evidence, old @evidence)

  @sessions.push(session)
  @sessions.size
}

pub data Discarded { decision: Text, case_count: Size }

pub spec fn is_changed(decisions: Decisions, name: Text, held: Evidence) -> Bool {
  decisions.get(name) is some(now)
    and (now.inputs != held.expression.inputs or now.root != held.expression.root)
}

// Whether this is `before`, brought in line with `decisions`.
pub spec fn Ledger.is_after_defining(self, before: Ledger, decisions: Decisions) -> Bool {
  // Changing one decision discards its evidence, and leaves the evidence for all others intact.
  keeps_unchanged = every name, held in before.evidence {
    @evidence.get(name) is some(now)
      and if is_changed(decisions, name, held) { now.is_empty() } else { identical(now, held) }
  }

  starts_new_empty = every name, now in @evidence {
    before.evidence.has(name) or (decisions.get(name) == now.expression and now.is_empty())
  }

  keeps_unchanged and starts_new_empty and @defines(decisions) and @sessions == before.sessions
}

// Whether each of `decisions` has evidence here that's for its present expression.
pub spec fn Ledger.defines(self, decisions: Decisions) -> Bool {
  every name, _ in decisions {
    @evidence.get(name) is some(now) and not is_changed(decisions, name, now)
  }
}

// What the tester has to be told of the decision `name`, if it has changed.
spec fn Ledger.discard_of(self, decisions: Decisions, name: Text) -> Discarded? {
  held = try @evidence.get(name)
  if not is_changed(decisions, name, held) { return none }
  Discarded { decision: name, case_count: held.cases.size }
}

// Each changed decision once, with the number of cases that it loses, and no other decision.
pub spec fn Ledger.discards(self, decisions: Decisions) -> [Discarded] {
  decisions.keys().filter_map(name => @discard_of(decisions, name))
}

// Brings the evidence in line with today's decisions. One that isn't among them is left alone.
pub fn Ledger.define(edit self, decisions: Decisions) -> List<Discarded> {
  claim @is_after_defining(old self, decisions)
  claim @evidence.keys()
    == (old @evidence).keys() + decisions.keys().filter(name => not (old @evidence).has(name))
  claim result == (old self).discards(decisions)

  // No evidence goes without the tester being told.
  claim every name, held in old @evidence {
    identical(@evidence[name], held) or any each in result { each.decision == name }
  }

  var discarded = List<Discarded>()
  for name, expression in decisions {
    spec done = decisions.keys()[..decisions.size - _rest.size()]

    invariant @evidence.keys()
      == (old @evidence).keys() + done.filter(other => not (old @evidence).has(other))
    invariant discarded == done.filter_map(other => (old self).discard_of(decisions, other))
    invariant every other, _ in decisions {
      _rest.has(other)
        or (@evidence.get(other) is some(now) and not is_changed(decisions, other, now))
    }

    invariant every other, now in @evidence {
      (old @evidence).has(other)
        or (decisions.get(other) == now.expression and not _rest.has(other) and now.is_empty())
    }

    invariant every other, held in old @evidence {
      @evidence.get(other) is some(now)
        and if is_changed(decisions, other, held) and not _rest.has(other) {
          now.is_empty()
        } else {
          identical(now, held)
        }
    }

    if @evidence.get(name) is some(held) {
      if held.expression.is_same_as(expression) { continue }
      discarded.push(Discarded { decision: name, case_count: held.cases.size })
    }

    @evidence[name] = Evidence.new(expression)
  }

  discarded
}

// Whether this has the same decisions as `before`, and has lost or altered none of their records.
pub spec fn Ledger.extends(self, before: Ledger) -> Bool {
  @evidence.keys() == before.evidence.keys() and every name, held in before.evidence {
    @evidence.get(name) is some(now) and now.extends(held)
  }
}

// Whether this is `before`, but for any records that `decision` has gained.
pub spec fn Ledger.differs_only_in(self, before: Ledger, decision: Text) -> Bool {
  @extends(before)
    and @sessions == before.sessions
    and every name, held in before.evidence { name == decision or identical(@evidence[name], held) }
}

pub fn Ledger.add_record(edit self, decision: Text, record: Record) -> Verdict {
  require @evidence.has(decision), 1 <= record.source.session <= @sessions.size
  proved require record.follows_readings(@evidence[decision].expression.inputs)
  claim result == (old @evidence)[decision].verdict_on(record)

  // The record reaches its own decision's evidence, and nothing else changes.
  claim @differs_only_in(old self, decision)
  claim @evidence[decision].is_after_adding((old @evidence)[decision], record)

  @evidence[decision].add(record)
}
