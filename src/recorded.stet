// What the claims mean by a record that a session really has. It rests on the CSV reader, and on
// none of this program's code for reading a session.
import csv
import ./evidence { Evidence, Record, Source }
import ./expression { Input, compared_in }
import ./number { parse_number }
import ./scope { Scope }

pub data Row { line: Size, cells: List<Text> }

// The rows of a session, starting with its header.
pub spec fn rows_of(text: Str) -> [Row] { rows_after(csv.reader(text, ',')) }

pub spec fn rows_after(reader: csv.Reader) -> [Row] {
  decreases reader.remaining().size

  next = at_next_row(reader) else return []
  [Row { line: next.line, cells: next.row }] + rows_after(next)
}

fn at_next_row(reader: csv.Reader) -> csv.Reader? {
  var next = copy reader
  has_row = next.next() catch _ { false }
  if has_row { next } else { none }
}

pub spec fn column_of(header: [Text], name: Text) -> Int? {
  header.find_where(heading => heading.trim() == name)
}

pub spec fn value_of(cell: Str) -> Bool? {
  opaque

  word = cell.trim()
  if word == "1" or word.equals_no_case_ascii("true") or word.equals_no_case_ascii("t") {
    return true
  }

  if word == "0" or word.equals_no_case_ascii("false") or word.equals_no_case_ascii("f") {
    return false
  }

  if cell.is_blank() { return none }
  match parse_number(word)?.int() {
    some(1) => true
    some(0) => false
    else => none
  }
}

// The value that a cell of its signal's column gives `input`.
pub spec fn truth_of(input: Input, cell: Str) -> Bool? {
  opaque

  comparison = input.comparison else return value_of(cell)
  comparison.holds_for(try parse_number(cell.trim()))
}

spec fn value_under(header: [Text], cells: [Text], name: Text) -> Bool? {
  value_of(try cells.get(try column_of(header, name)))
}

spec fn reading_under(header: [Text], cells: [Text], signal: Text) -> Str? {
  (try cells.get(try column_of(header, signal))).trim()
}

spec fn truth_under(header: [Text], cells: [Text], input: Input) -> Bool? {
  truth_of(input, try cells.get(try column_of(header, input.signal)))
}

// Whether `cells` has the record's outcome under the decision's name, and each reading, and what
// gives each value, under its signal's.
pub spec fn is_in_cells(
  header: [Text],
  cells: [Text],
  decision: Text,
  inputs: [Input],
  record: Record,
) -> Bool {
  opaque

  cells.size == header.size
    and value_under(header, cells, decision) == record.outcome
    and record.values.size == inputs.size
    and every at, input in inputs { truth_under(header, cells, input) == record.values[at] }
    and record.readings.size == compared_in(inputs).size
    and every at, signal in compared_in(inputs) {
      reading_under(header, cells, signal) == record.readings[at]
    }
}

proof fn a_record_needs_its_column(
  header: [Text],
  cells: [Text],
  decision: Text,
  inputs: [Input],
  record: Record,
) {
  about is_in_cells(header, cells, decision, inputs, record)
  claim if is_in_cells(header, cells, decision, inputs, record) {
    column_of(header, decision) is not none
  }
}

pub proof fn logged_follows_readings(
  header: [Text],
  cells: [Text],
  decision: Text,
  inputs: [Input],
  record: Record,
) {
  require is_in_cells(header, cells, decision, inputs, record)
  claim record.follows_readings(inputs)
}

// Whether a row below the header starts on the line that `record` cites, and has that record.
pub spec fn is_in_rows(rows: [Row], decision: Text, inputs: [Input], record: Record) -> Bool {
  opaque

  any at in 1..rows.size {
    rows[at].line == record.source.line
      and is_in_cells(rows[0].cells, rows[at].cells, decision, inputs, record)
  }
}

proof fn one_more_row(rows: [Row], row: Row, decision: Text, inputs: [Input], record: Record) {
  about is_in_rows(rows + [row], decision, inputs, record)
  claim if rows.size > 0 {
    is_in_rows(rows + [row], decision, inputs, record)
      == (is_in_rows(rows, decision, inputs, record)
        or (row.line == record.source.line
          and is_in_cells(rows[0].cells, row.cells, decision, inputs, record)))
  }
}

// Whether `now` knows each record in the scope that these rows have for `decision`, and has gained
// no other since `before`. That it has lost none is claimed beside each use of this.
pub spec fn has_taken_in(
  now: Evidence,
  before: Evidence,
  decision: Text,
  rows: [Row],
  scope: Scope,
) -> Bool {
  inputs = before.expression.inputs
  every record: Record {
    if scope.has(decision, inputs, record.source) and is_in_rows(rows, decision, inputs, record) {
      now.knows(record)
    } else {
      before.holds(record) or not now.holds(record)
    }
  }
}

// The same, for one row that's in the scope.
pub spec fn has_taken_in_row(
  now: Evidence,
  before: Evidence,
  decision: Text,
  header: [Text],
  cells: [Text],
  source: Source,
) -> Bool {
  inputs = before.expression.inputs
  every record: Record {
    if record.source == source and is_in_cells(header, cells, decision, inputs, record) {
      now.knows(record)
    } else {
      before.holds(record) or not now.holds(record)
    }
  }
}
