import ./expression
import ./helpers { bits }

fn record(digits: Str, outcome: Bool, session: Size = 1) -> Record {
  Record { values: bits(digits), outcome, source: Source { session, line: 2 } }
}

fn evidence_for(text: Str, records: [Record]) -> Evidence {
  var evidence = Evidence.new(expression.parse(text))
  for each in records {
    // The program's own callers prove this, so `add` doesn't test it.
    if not each.fits(evidence.expression.inputs) { panic("the record isn't for this expression") }
    _ = evidence.add(each)
  }

  evidence
}

test "a case is remembered once, by its first record" {
  var evidence = evidence_for("a and b", [])
  expect evidence.add(record("11", true, session: 1)) == :new_case
  expect evidence.add(record("11", true, session: 2)) == :known_case
  expect evidence.cases.values() == [record("11", true, session: 1)]
}

test "a contradiction is remembered once, by its first record, and reported every time" {
  var evidence = evidence_for("a and b", [record("00", true, session: 1)])
  expect evidence.add(record("10", true, session: 2)) == :contradiction
  expect evidence.add(record("00", true, session: 3)) == :contradiction
  expect evidence.contradictions.values()
    == [record("00", true, session: 1), record("10", true, session: 2)]
}

test "a pair is found across sessions" {
  (earlier, later) = (record("11", true, session: 1), record("01", false, session: 2))
  expect evidence_for("a and b", [earlier, later]).pairs() == [Pair { earlier, later }, none]
}

test "records that differ in two inputs, or not in outcome, are no pair" {
  expect evidence_for("a and b", [record("11", true), record("00", false)]).pair(0) is none
  expect evidence_for("a and b", [record("10", false), record("00", false)]).pair(0) is none
}

test "a contradiction makes no pair, and doesn't displace a record that agrees" {
  var evidence = evidence_for("a and b", [record("00", false)])
  expect evidence.add(record("10", true)) == :contradiction
  expect evidence.pair(0) is none
  expect evidence.add(record("00", true)) == :contradiction
  expect evidence.add(record("10", false)) == :new_case
  expect evidence.cases.values() == [record("00", false), record("10", false)]
  expect evidence.contradictions.values() == [record("10", true), record("00", true)]
}

test "a later pair doesn't replace the one that's cited" {
  records = [record("00", false), record("01", true), record("11", false), record("10", true)]
  expect evidence_for("a xor b", records).pair(0) == Pair { earlier: records[1], later: records[2] }
}
