// Finds where another log was joined on to a session, with its columns in other places.
import csv
import ./decisions { Decisions }
import ./log_cells { bare, parse_value, read_header }
import ./number { parse_number }

pub data OtherColumns { line: Size }

// `columns` are those that are headed by a decision or an input.
type Header { headings: List<Text>, columns: List<Size>, names: Set<Text> }

fn Header.new(row: [Text], decisions: Decisions) -> Header {
  var signals = Set.of(decisions.keys())
  for _, expression in decisions { signals.extend(expression.inputs.map(input => input.signal)) }

  headings = row.map(cell => copy bare(cell))
  var columns = List<Size>()
  for at, heading in headings {
    if signals.has(heading) { columns.push(at) }
  }

  Header { headings, columns, names: signals.union(Set.of(headings)) }
}

// Whether this is a name, or a number that's a heading.
fn Header.knows(self, cell: Str) -> Bool {
  word = bare(cell)
  parse_value(word) is none and not word.is_blank() and @names.has(word)
}

fn Header.is_name(self, cell: Str) -> Bool { @knows(cell) and parse_number(bare(cell)) is none }

fn Header.has_name_in(self, cells: [Text]) -> Bool { @columns.any(at => @is_name(cells[at])) }

// Whether each needed column has its own heading. The first may run on from a row, unless it's
// further along too, as `a` is in `raw_a,a`.
fn Header.is_kept_by(self, cells: [Text]) -> Bool {
  words = cells.map(cell => copy bare(cell))
  @columns.all(at => {
    heading = @headings[at]
    words[at] == heading or (at == 0 and words[at].ends_with(heading) and not words.has(heading))
  })
}

fn Header.is_changed_by(self, row: [Text]) -> Bool {
  if row.size > @headings.size { return @is_changed_by_wider(row) }
  if row.size < @headings.size or not @columns.any(at => @knows(row[at])) { return false }

  // A number may be a reading, so it takes all of the needed headings to tell such a header from a
  // row.
  if not @has_name_in(row) {
    words = Set.of(row.map(cell => copy bare(cell)))
    return @columns.all(at => words.has(@headings[at]))
  }

  // Another name isn't taken for the first heading, even if it ends with it.
  not @is_kept_by(row) or @columns.any(at => @is_name(row[at]) and bare(row[at]) != @headings[at])
}

// A wider row may be a header with more columns, or part of a row with a header after it.
fn Header.is_changed_by_wider(self, row: [Text]) -> Bool {
  (first, last) = (row.first_items(@headings.size), row.last_items(@headings.size))
  if (@has_name_in(first) or @has_name_in(last)) and not @is_kept_by(last) { return true }
  @running_on_from(row) is some(header) and @is_changed_by(header)
}

// If a log's last line has no ending, the next log's header runs on from that line's last cell.
// Returns such a header, if it has just the same headings in some order.
fn Header.running_on_from(self, row: [Text]) -> List<Text>? {
  width = @headings.size
  if row.size != 2 * width - 1 { return none }

  var unused = @headings
  for cell in row[width..] {
    _ = unused.swap_remove(try unused.find_where(heading => heading == bare(cell)))
  }

  if bare(row[width - 1]).ends_with(unused[0]) { unused + row[width..] } else { none }
}

pub fn check(text: Str, decisions: Decisions) {
  var reader = csv.reader(text, ',')
  header = Header.new(read_header(edit reader), decisions)
  while reader.next() {
    if header.is_changed_by(reader.row) { fail OtherColumns { line: reader.line } }
  }
}
