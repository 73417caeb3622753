// What one run does to the ledger, and what it has to tell the tester.
import codec
import sha256
import ./decisions { Decisions }
import ./ledger { Discarded, Ledger, Session }
import ./recording { Summary }

pub type Event =
  | added(session: Size, Summary)
  | recounted(session: Size, Summary)
  | already_added(name: Text, session: Size)

pub type Intake {
  pub readonly decisions: Decisions,
  pub readonly ledger: Ledger,
  pub readonly discarded: List<Discarded>,
  pub readonly events: List<Event> = [],
  pub readonly covered_before: Set<(Text, Size)>,  // a decision's name, and an input's position
}
  // Records are only judged by today's expressions.
  claim @ledger.defines(@decisions)

pub fn Intake.new(take ledger: Ledger, take decisions: Decisions) -> Intake {
  discarded = ledger.define(decisions)
  var covered_before = Set<(Text, Size)>()
  for name, _ in decisions {
    for input, pair in ledger.evidence[name].pairs() {
      if pair is not none { covered_before.add((name, input)) }
    }
  }

  Intake { decisions, ledger, discarded, covered_before }
}

pub data NoOutcomeColumn {}

// A session that's been added is only read again for the decisions named in `recount`, or it would
// become evidence for an expression that was written after it was recorded. If this fails, the
// ledger mustn't be saved.
pub fn Intake.add_session(edit self, name: Str, contents: [u8], recount: [Text]) {
  digest = codec.hex(sha256.sha256(contents))

  // A rig may write a unit such as °C in Latin-1, but only in a column that no decision can name.
  text = contents.utf8_lossy()
  if @ledger.session_number(digest) is some(known) {
    chosen = @decisions.filter((decision, _) => recount.has(decision))
    if chosen.is_empty() { return @events.push(:already_added(name, known)) }
    return @events.push(:recounted(known, recording.add_records(edit @ledger, chosen, known, text)))
  }

  if not recording.has_outcome_column(text, @decisions) { fail NoOutcomeColumn {} }

  session = @ledger.add_session(Session { name, sha256: digest })
  @events.push(:added(session, recording.add_records(edit @ledger, @decisions, session, text)))
}

pub fn Intake.has_rejections(self) -> Bool {
  @events.any(event => match event {
    :added(_, summary) | :recounted(_, summary) => not summary.rejected.is_empty()
    :already_added(_, _) => false
  })
}

pub fn Intake.is_fully_covered(self) -> Bool {
  @decisions.all((name, _) => @ledger.evidence[name].pairs().all(pair => pair is not none))
}
