// The lemmas that show that a saved ledger reads back.
part of evidence_file

proof fn describes_one_ledger(saved: Saved, first: Ledger, second: Ledger) {
  about saved.describes(first), saved.describes(second)
  claim if saved.describes(first) and saved.describes(second) { identical(first, second) } by {
    maps_go_by_entries()
    prove every each in saved.decisions {
      identical(first.evidence[each.name], second.evidence[each.name])
    } by {
      describes_one_evidence(each, first.evidence[each.name], second.evidence[each.name])
    }
  }
}

proof fn describes_one_evidence(saved: SavedDecision, first: Evidence, second: Evidence) {
  require saved.describes(first), saved.describes(second)
  claim identical(first, second)

  maps_go_by_entries()
  prove first.cases.values() == second.cases.values()
  prove first.contradictions.values() == second.contradictions.values()
}

// If `held` has the records of one kind that were saved before position `at`, it takes the next.
proof fn next_can_be_restored(
  decision: SavedDecision,
  original: Ledger,
  held: Evidence,
  at: Size,
  expected: Verdict,
) {
  is_case = expected is :new_case
  saved = if is_case { decision.cases } else { decision.contradictions }
  done = if is_case { held.cases } else { held.contradictions }

  require expected is not :known_case, at < saved.size, describes_each(saved[..at], done.values())
  require decision.is_from(original), held.expression.text == decision.expression.trim()

  claim can_restore(saved[at], decision.name, held, original.sessions, expected)

  whole = original.evidence[decision.name]
  all = if is_case { whole.cases } else { whole.contradictions }
  record = all.values()[at]
  prove whole.expression == held.expression
  prove whole.holds(record) and saved[at].describes(record)
  prove every earlier in 0..at {
    done.values()[earlier].values == all.values()[earlier].values
  }

  prove not done.has(record.values)
}
