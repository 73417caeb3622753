// All that's remembered between runs: the sessions, and each decision's evidence.
import ./decisions { Decisions }
import ./evidence { Evidence, Record, Verdict }

// A session is known by its contents, since a rig may write every log to the same name.
pub data Session { name: Text, sha256: Text }

pub type Ledger {
  pub readonly sessions: List<Session> = [],
  pub readonly evidence: Map<Text, Evidence> = Map(),  // by the decision's name
}

pub fn Ledger.new() -> Ledger { Ledger {} }

pub fn Ledger.session(self, number: Size) -> read Session { @sessions[number - 1] }

pub fn Ledger.session_number(self, sha256: Str) -> Size? {
  claim if result is some(number) {
    1 <= number <= @sessions.size and @sessions[number - 1].sha256 == sha256
  } else {
    every session in @sessions { session.sha256 != sha256 }
  }

  (try @sessions.find_where(session => session.sha256 == sha256)) + 1
}

// Returns the new session's number.
pub fn Ledger.add_session(edit self, take session: Session) -> Size {
  claim @sessions == old @sessions + [session] and result == @sessions.size
  claim identical(@evidence, old @evidence)

  @sessions.push(session)
  @sessions.size
}

pub data Discarded { decision: Text, case_count: Size }

spec fn is_changed(decisions: Decisions, name: Text, held: Evidence) -> Bool {
  decisions.get(name) is some(now)
    and (now.inputs != held.expression.inputs or now.root != held.expression.root)
}

// Brings the evidence in line with today's decisions. One that isn't among them is left alone.
pub fn Ledger.define(edit self, decisions: Decisions) -> List<Discarded> {
  // Changing one decision discards its evidence, and leaves the evidence for all others intact.
  claim every name, held in old @evidence {
    @evidence.get(name) is some(now)
      and if is_changed(decisions, name, held) {
        now.cases.is_empty() and now.contradictions.is_empty()
      } else {
        identical(now, held)
      }
  }

  claim every name, _ in decisions {
    @evidence.get(name) is some(now) and not is_changed(decisions, name, now)
  }

  claim @sessions == old @sessions

  var discarded = List<Discarded>()
  for name, expression in decisions {
    invariant every other, held in old @evidence {
      @evidence.get(other) is some(now)
        and if is_changed(decisions, other, held) and not _rest.has(other) {
          now.cases.is_empty() and now.contradictions.is_empty()
        } else {
          identical(now, held)
        }
    }

    if @evidence.get(name) is some(held) {
      if held.expression.is_same_as(expression) { continue }
      discarded.push(Discarded { decision: name, case_count: held.cases.size })
    }

    @evidence[name] = Evidence.new(expression)
  }

  discarded
}

pub fn Ledger.add_record(edit self, decision: Text, record: Record) -> Verdict {
  require @evidence.has(decision)
  claim result == (old @evidence)[decision].verdict_on(record)

  // The record reaches its own decision's evidence, and nothing else changes.
  claim every name, held in old @evidence {
    @evidence.get(name) is some(now)
      and if name == decision { now.is_after_adding(held, record) } else { identical(now, held) }
  }

  claim @evidence.keys() == (old @evidence).keys() and @sessions == old @sessions

  @evidence[decision].add(record)
}
