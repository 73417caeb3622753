import ./decisions
import ./helpers { bits }
import ./ledger { Session }

const two_decisions = "x = a and b\ny = b or c"

fn added(text: Str, written: Str = two_decisions) -> (Ledger, Summary) {
  defined = decisions.parse(written)
  var ledger = Ledger.new()
  _ = ledger.define(defined)
  for number in 1..=7 {
    _ = ledger.add_session(Session { name: "log", sha256: "{number}" })
  }

  summary = add_records(edit ledger, defined, text, Scope { session: 7 })
  (ledger, summary)
}

fn lines(first: Size, last: Size) -> LineRange { LineRange { first, last } }

test "columns are found by name, and each row is a record for each decision" {
  (ledger, summary) = added("time,y, c ,x,b,a\n0.1,0,0,0,0,1\n0.2,1,1,0,0,1\n")
  expect summary == Summary { counted: 4, new_cases: 3 }
  expect ledger.evidence["x"].cases.keys() == [bits("10")]
  expect ledger.evidence["y"].cases.keys() == [bits("00"), bits("01")]
}

test "a record's line is the one that an editor shows" {
  (ledger, _) = added("\u{feff}note,a,b,x\r\n\r\n\"two\r\nlines\",1,1,1\r\n,0,1,0")
  expect ledger.evidence["x"].cases.values().map(record => record.source)
    == [Source { session: 7, line: 3 }, Source { session: 7, line: 5 }]
}

test "each row cites its own line, whatever breaks and blank lines come before it" (
  gaps: [(u8, u8); 5],
  has_crlf: Bool,
) {
  ending = if has_crlf { "\r\n" } else { "\n" }
  var text = "", starts = List<Size>()
  for at, cells in ["a,b,x", "0,0,0", "0,1,0", "1,0,0", "1,1,1"] {
    text.add(ending.repeat(gaps[at].0 % 3))
    starts.push(text.count("\n") + 1)
    text.add("\"note{ending.repeat(gaps[at].1 % 3)}\",{cells}{ending}")
  }

  cited = added(text).0.evidence["x"].cases.map((_, record) => Size(record.source.line))
  expect cited == starts[1..]
}

test "a session with no rows has no records" { expect added(each("", "a,b,x\n")).1 == Summary {} }

test "a blank outcome isn't a record" { expect added("a,b,x\n1,1,\n,, \n").1 == Summary {} }

test "every contradiction is reported, and none is counted" {
  (ledger, summary) = added("a,b,x\n0,1,1\n0,1,1\n1,1,0\n0,1,1\n")
  expect ledger.evidence["x"].cases.is_empty() and summary.counted == 0
  expect summary.rejected.into_list() == [
    (:contradiction("x", bits("01"), true), [lines(2, 3), lines(5, 5)]),
    (:contradiction("x", bits("11"), false), [lines(4, 4)]),
  ]
}

test "a value that can't be read costs only the records that need it" {
  (ledger, summary) = added("a,b,c,x,y\n,1,1,0,1\n1,1,0,1,?\n1,0\n0,0,0,0,0,0\n")
  expect ledger.evidence["x"].cases.keys() == [bits("11")]
  expect ledger.evidence["y"].cases.keys() == [bits("11")]
  expect summary.rejected.into_list() == [
    (:bad_value("x", "a"), [lines(2, 2)]),
    (:bad_value("y", "y"), [lines(3, 3)]),
    (:wrong_cell_count, [lines(4, 5)]),
  ]
}

test "readings on the same sides of every limit are one case, which keeps the first" {
  (ledger, summary) =
    added("n2,x\n8.50,0\n12,1\n54.99,1\n\" 5.5e1 \",0\n", "x = n2 >= 12 and n2 < 55")
  expect summary == Summary { counted: 4, new_cases: 3 }
  expect ledger.evidence["x"].cases.keys() == [bits("01"), bits("11"), bits("10")]
  expect ledger.evidence["x"].cases.map((_, record) => record.readings.join(" "))
    == ["8.50", "12", "5.5e1"]
}

test "what isn't a number costs only the records that compare it" {
  (_, summary) = added("a,x,y\n{each("", "NaN", "true", "1e0000")},1,\nT,1,1\n", "x = a > 0\ny = a")
  expect summary.counted == 1
  expect summary.rejected.into_list() == [(:bad_number("x", "a"), [lines(2, 3)])]
}

test "a compared signal needs one column, as any input does" {
  written = "x = n2 > 5 and n2 < 9"
  expect added("x\n0\n", written).1.rejected.keys() == [:missing_column("x", "n2")]
  expect added("n2,n2,x\n", written) fails RepeatedColumn { name: "n2" }
  expect added("n2,X\n", written).1.lacking_outcome == ["x"]
}

test "an input that wasn't recorded is never assumed" {
  (_, summary) = added("a,x\n0,0\n")
  expect summary.counted == 0 and summary.rejected.keys() == [:missing_column("x", "b")]
}

test "a column that's needed can't be repeated, and others can" {
  expect added("a,b,a,x\n") fails RepeatedColumn { name: "a" }
  expect added("a,b,x, x\n") fails RepeatedColumn { name: "x" }
  expect added("note,note,a,b,x\n,,1,1,1\n").1.counted == 1
}

test "a file with no decision's outcome can be told from a session" {
  defined = decisions.parse(two_decisions)
  expect has_outcome_column("b,c,y\n", defined)
  expect not has_outcome_column(each("", "a,b,c\n1,1,1\n", "a;b;x\n"), defined)
}

test "a damaged session is read or refused, without a panic" (position: u16, new_byte: u8?) {
  var bytes = copy "a,b,c,x,y,note\r\n1,1,0,1,1,\"p,q\"\r\n0,T,f,false,,\r\n".bytes
  at = Int(position) % bytes.size
  if new_byte is some(byte) { bytes[at] = byte } else { bytes.truncate(at) }
  _ = added(bytes.utf8_lossy()) catch _ { return }
}

type Cell = zero | one | blank | junk

table Cell.written(self) -> Str {
  :zero  => "0"
  :one   => "1"
  :blank => ""
  :junk  => "?"
}

// Why a row under the header a,b,x isn't counted for `x = a and b`, if it has to be reported.
fn plain_rejection(cells: [Cell]) -> Rejection? {
  [a, b, x] = cells else return :wrong_cell_count
  if x == :blank { return none }
  for (name, cell) in [("a", a), ("b", b), ("x", x)] {
    if cell is :blank | :junk { return :bad_value("x", name) }
  }

  if (x == :one) == (a == :one and b == :one) { return none }
  :contradiction("x", [a == :one, b == :one], x == :one)
}

test "each row with an outcome is either counted, or listed once with its reason" (
  rows: List<([Cell; 3], u8)>,
) {
  var text = "a,b,x\n", counted = 0, expected = Map<Rejection, List<Size>>()
  for at, (whole, luck) in rows {
    cells = whole[..if luck % 8 == 7 { 2 } else { 3 }]
    text.add(cells.map(cell => cell.written()).join(",") + "\n")
    if plain_rejection(cells) is some(rejection) {
      expected.get_or_insert(rejection, []).push(at + 2)
    } else if cells[2] != :blank {
      counted += 1
    }
  }

  (ledger, summary) = added(text)
  var listed = Map<Rejection, List<Size>>()
  for rejection, ranges in summary.rejected {
    for range in ranges {
      for line in range.first..=range.last { listed.get_or_insert(rejection, []).push(line) }
    }
  }

  expect listed == expected
  expect summary.counted == counted and summary.new_cases == ledger.evidence["x"].cases.size
}
