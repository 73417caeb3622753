// Finds where another log was joined on to a session, with its columns in other places.
import csv
import ./decisions { Decisions }
import ./number { parse_number }
import ./recording { bare, parse_value, read_header }

pub data OtherColumns { line: Size }

// `columns` are those that are headed by a decision or an input.
type Header { headings: List<Text>, columns: List<Size>, names: Set<Text> }

fn Header.new(row: [Text], decisions: Decisions) -> Header {
  var signals = Set.of(decisions.keys())
  for _, expression in decisions { signals.extend(expression.inputs.map(input => input.signal)) }

  headings = row.map(cell => copy bare(cell))
  var columns = List<Size>()
  for at, heading in headings {
    if signals.has(heading) { columns.push(at) }
  }

  Header { headings, columns, names: signals.union(Set.of(headings)) }
}

// Whether this is a name, or a number that's a heading.
fn Header.knows(self, cell: Str) -> Bool {
  word = bare(cell)
  parse_value(word) is none and not word.is_blank() and @names.has(word)
}

fn Header.is_name(self, cell: Str) -> Bool { @knows(cell) and parse_number(bare(cell)) is none }

fn Header.is_changed_by(self, row: [Text]) -> Bool {
  if row.size != @headings.size or not @columns.any(at => @knows(row[at])) { return false }

  // A number may be a reading, so it takes all of the needed headings to tell such a header from a
  // row.
  words = Set.of(row.map(cell => copy bare(cell)))
  if not @columns.any(at => @is_name(row[at])) {
    return @columns.all(at => words.has(@headings[at]))
  }

  // A column that has swapped with a blank heading, or with one such as `t`, holds no name, so look
  // for its own heading in the rest of the row too.
  @columns.any(at => {
    bare(row[at]) != @headings[at] and (@is_name(row[at]) or words.has(@headings[at]))
  })
}

// If a log's last line has no ending, the next log's header runs on from that line's last cell.
// Returns such a header, if it has just the same headings in some order.
fn Header.running_on_from(self, row: [Text]) -> List<Text>? {
  width = @headings.size
  if row.size != 2 * width - 1 { return none }

  var unused = @headings
  for cell in row[width..] {
    _ = unused.swap_remove(try unused.find_where(heading => heading == bare(cell)))
  }

  if bare(row[width - 1]).ends_with(unused[0]) { unused + row[width..] } else { none }
}

pub fn check(text: Str, decisions: Decisions) {
  var reader = csv.reader(text, ',')
  header = Header.new(read_header(edit reader), decisions)
  while reader.next() {
    if header.is_changed_by(reader.row)
        or (header.running_on_from(reader.row) is some(row) and header.is_changed_by(row)) {
      fail OtherColumns { line: reader.line }
    }
  }
}
