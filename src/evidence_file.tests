import ./decisions
import ./helpers { Formula }

// Later versions have to go on reading this.
const sample = `{"sessions":[{"name":"mon.csv","sha256":"aa"}],"decisions":[{"name":"x",`
  + `"expression":"a and b","cases":[{"values":"10","outcome":false,"session":1,"line":2}],`
  + `"contradictions":[{"values":"01","outcome":true,"session":1,"line":3}]}]}`

test "a saved file is read, and written the same way" {
  ledger = decode(sample)
  expect ledger.evidence["x"].cases.keys() == [[true, false]]
  expect ledger.evidence["x"].contradictions.keys() == [[false, true]]
  expect encode(ledger) == json.pretty(sample) + "\n"
}

test "a session's fingerprint is read, and written the same way" {
  saved = sample.replace(`"aa"`, `"aa","fingerprint":{"size":18,"sha256":"bb"}`)
  expect decode(saved).session(1).fingerprint == Fingerprint { size: 18, sha256: "bb" }
  expect encode(decode(saved)) == json.pretty(saved) + "\n"
}

// The sample, from a session whose last cell was found to be cut short.
fn with_cut_cell(line: Size, column: Str) -> Text {
  cell = `{"line":` + "{line}" + `,"column":"` + column + `"}`
  sample.replace(`"aa"`, `"aa","open_cell":` + cell + `,"cut_cells":[` + cell + "]")
}

test "a session's open and cut cells are read, and written the same way" {
  (saved, cell) = (with_cut_cell(3, "note"), Cell { line: 3, column: "note" })
  ledger = decode(saved)
  expect ledger.session(1).open_cell == cell and ledger.session(1).cut_cells == [cell]
  expect encode(ledger) == json.pretty(saved) + "\n"
}

test "a record that read a cut cell is refused" {
  expect decode(with_cut_cell(each(2, 3), each("a", "x"))) fails Damaged { .. }
}

test "a ledger reads back, and cites the same pairs" (
  formula: Formula,
  rows: List<([Bool; 5], Bool)>,
  name: Text,
) {
  var ledger = Ledger.new()
  _ = ledger.define(decisions.parse("x = {formula.written()}"))
  session = ledger.add_session(Session { name, sha256: "aa" })
  input_count = ledger.evidence["x"].expression.inputs.size
  for at, (values, outcome) in rows {
    source = Source { session, line: at + 2 }
    _ = ledger.add_record("x", Record { values: values[..input_count], outcome, source })
  }

  restored = decode(encode(ledger))
  expect restored == ledger
  expect restored.evidence["x"].pairs() == ledger.evidence["x"].pairs()
}

test "a file that isn't whole, or doesn't add up, is refused" {
  expect decode(each("", `{}`, "a,b,x\n", sample[..100])) fails Damaged { .. }
  (from, to) = each(
    (`"outcome":false`, `"outcome":true`),
    (`"outcome":true`, `"outcome":false`),
    ("a and b", "a or b"),
    ("a and b", "a and"),
    (`"10"`, `"100"`),
    (`"10"`, `"1x"`),
    (`"session":1`, `"session":0`),
    (`"session":1`, `"session":2`),
    (`"line":2`, `"line":0`),
    (`"line":2`, `"line":1`),  // the header
    (`"line":3`, `"line":0`),
    (`"line":3`, `"line":2`),  // a case and a contradiction from one row
    (`"line":2}`, `"line":2},{"values":"11","outcome":true,"session":1,"line":2}`),
    (`"line":2}`, `"line":2},{"values":"10","outcome":false,"session":1,"line":4}`),
    (`"line":3}`, `"line":3},{"values":"01","outcome":true,"session":1,"line":4}`),
    (`]}]}`, `]},{"name":"x","expression":"a and b","cases":[],"contradictions":[]}]}`),
    (`"line":2`, `"line":2,"from_a_newer_version":1`),
  )
  expect decode(sample.replace(from, to)) fails Damaged { .. }
}

// Later versions have to go on reading this too.
const with_readings = `{"sessions":[{"name":"mon.csv","sha256":"aa"}],"decisions":[{"name":"x",`
  + `"expression":"n2 >= 12 and a and egt < 9e2 and n2 < 55","cases":[{"values":"0111",`
  + `"readings":["8.50","+6E2"],"outcome":false,"session":1,"line":2}],"contradictions":[`
  + `{"values":"1110","readings":["55","0"],"outcome":true,"session":1,"line":3}]}]}`

test "readings are read as they were logged, and written the same way" {
  ledger = decode(with_readings)
  expect ledger.evidence["x"].cases.value_at(0).readings == ["8.50", "+6E2"]
  expect encode(ledger) == json.pretty(with_readings) + "\n"
}

test "a record whose readings don't give its case is refused" {
  (from, to) = each(
    (`"8.50"`, `"12"`),
    (`"+6E2"`, `"900"`),
    (`"55"`, `"54.99999999999999999999"`),  // in a contradiction
    (`"8.50"`, `"NaN"`),
    (`"8.50"`, `"8.50 "`),
    (`"8.50","+6E2"`, `"+6E2","8.50"`),
    (`"8.50","+6E2"`, `"8.50"`),
    (`"8.50","+6E2"`, `"8.50","+6E2","1"`),
    (`"readings":["8.50","+6E2"],`, ""),
    ("n2 >= 12", "n2 >= 8"),
  )
  expect decode(with_readings.replace(from, to)) fails Damaged { .. }
  expect decode(sample.replace(`"10"`, `"10","readings":["1"]`)) fails Damaged { .. }
}
