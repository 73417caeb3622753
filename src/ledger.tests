import ./decisions
import ./evidence { Source }

// Both decisions have one case, and one contradiction.
fn sample() -> Ledger {
  var ledger = Ledger.new()
  _ = ledger.define(decisions.parse("x = a and b\ny = a or b"))
  source = Source { session: ledger.add_session(Session { name: "log", sha256: "aa" }), line: 2 }
  for name in ledger.evidence.keys() {
    for outcome in [true, false] {
      _ = ledger.add_record(name, Record { values: [true, true], outcome, source })
    }
  }

  ledger
}

test "changing one decision discards its evidence, and no other's" {
  var ledger = sample()
  expect ledger.define(decisions.parse("x = a and c\ny = a or b"))
    == [Discarded { decision: "x", case_count: 1 }]
  expect ledger.evidence["x"].cases.is_empty() and ledger.evidence["x"].contradictions.is_empty()
  expect ledger.evidence["y"] == sample().evidence["y"]
}

test "discards are listed in the file's order, and a new or renamed decision starts empty" {
  var ledger = sample()
  expect ledger.define(decisions.parse("y = a\nz = a and b\nx = b"))
    == [Discarded { decision: "y", case_count: 1 }, Discarded { decision: "x", case_count: 1 }]
  expect ledger.evidence["z"].cases.is_empty() and ledger.evidence["z"].contradictions.is_empty()
}

test "changing a decision back doesn't bring its evidence back" {
  var ledger = sample()
  _ = ledger.define(decisions.parse("x = a and c"))
  _ = ledger.define(decisions.parse("x = a and b"))
  expect ledger.evidence["x"].cases.is_empty()
}

test "a decision that's moved, respelled or left out keeps its evidence" {
  var ledger = sample()
  expect ledger.define(decisions.parse(each("y = (a||b)\nx = a AND b", "y = a or b"))).is_empty()
  expect ledger == sample()
}

test "a session is known by its contents, and not its name" {
  var ledger = sample()
  expect ledger.session_number("bb") is none
  expect ledger.add_session(Session { name: "log", sha256: "bb" }) == 2
  expect ledger.session_number("aa") == 1
  expect ledger.session(2).sha256 == "bb"
}
