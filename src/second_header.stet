// Finds where another log was joined on to a session, with its columns in other places. The rule
// that README.md gives comes first, and then the three exceptions in NOTES.md, which refuse more.
import csv
import ./decisions { Decisions }
import ./log_cells { bare, parse_value, read_header }
import ./number { parse_number }

pub data OtherColumns { line: Size }

pub fn check(text: Str, decisions: Decisions) {
  var reader = csv.reader(text, ',')
  header = Header.new(read_header(edit reader), decisions)
  while reader.next() {
    if header.refuses(reader.row) or header.refuses_on_own_line(reader.row) {
      fail OtherColumns { line: reader.line }
    }
  }
}

type Header {
  headings: List<Text>,
  needed: List<Size>,  // the columns that are headed by a decision or an input
  names: Set<Text>,    // the decisions, their inputs, and the headings that aren't numbers
  numbers: Set<Text>,  // the headings that are numbers
}

fn Header.new(row: [Text], decisions: Decisions) -> Header {
  var signals = Set.of(decisions.keys())
  for _, expression in decisions { signals.extend(expression.inputs.map(input => input.signal)) }

  headings = row.map(cell => copy bare(cell))
  var needed = List<Size>()
  for at, heading in headings {
    if signals.has(heading) { needed.push(at) }
  }

  var names = signals, numbers = Set<Text>()
  for heading in headings {
    if parse_number(heading) is none { names.add(heading) } else { numbers.add(heading) }
  }

  Header { headings, needed, names, numbers }
}

fn Header.refuses(self, row: [Text]) -> Bool {
  if not @is_second_header(row) { return @hides_behind_numbers(row) }
  not @has_headings_in_place(row) or @mimics_first_heading(row)
}

// A wider row may be a header with more columns, or part of a row with a header after it. So it's
// lined up both by its first cells and by its last.
fn Header.is_second_header(self, row: [Text]) -> Bool {
  width = @headings.size
  (row.size >= width and @finds_any_of(@names, row.first_items(width)))
    or (row.size > width and @finds_any_of(@names, row.last_items(width)))
}

// Whether one of `words` is in a needed column.
inline fn Header.finds_any_of(self, words: Set<Text>, cells: [Text]) -> Bool {
  @needed.any(at => is_one_of(words, bare(cells[at])))
}

// A blank or a yes-or-no value never counts, since any row may hold those.
inline fn is_one_of(words: Set<Text>, word: Str) -> Bool {
  // Most cells of a long log are 0 or 1, which needn't be looked up.
  word is not "0" | "1" and words.has(word) and parse_value(word) is none and not word.is_blank()
}

// Whether the row's last cells give each needed column its own heading. If the first log stops
// partway through a row, that row's text runs on before the first heading.
fn Header.has_headings_in_place(self, row: [Text]) -> Bool {
  cells = row.last_items(@headings.size)
  @needed.all(at => {
    word = bare(cells[at])
    if at == 0 { word.ends_with(@headings[at]) } else { word == @headings[at] }
  })
}

// Exception 1. A cell that merely ends with a needed first heading may be another signal's, as
// `raw_a` ends with `a`. It's taken for one if that heading comes further along, or if the cell is
// a name in a row of the header's width.
fn Header.mimics_first_heading(self, row: [Text]) -> Bool {
  words = row.last_items(@headings.size).map(cell => bare(cell))
  if not @needed.has(0) or words[0] == @headings[0] { return false }
  words.has(@headings[0]) or (row.size == @headings.size and is_one_of(@names, words[0]))
}

// Exception 2. `5,6,a,x` under `a,x,5,6` has no name in a needed column. A number may be a
// reading, so it takes all of the needed headings to tell such a header from a row.
fn Header.hides_behind_numbers(self, row: [Text]) -> Bool {
  if @numbers.is_empty() or row.size != @headings.size { return false }
  if not @finds_any_of(@numbers, row) { return false }

  words = Set.of(row.map(cell => copy bare(cell)))
  @needed.all(at => words.has(@headings[at]))
}

// Exception 3. If a log's last line has no ending, the next log's first heading is lost in that
// line's last cell, as `x` is in `0,0,0x,t,a`. If the header has just the same headings in some
// order, the lost one is the one that's left over, so it can be judged as if it had its own line.
fn Header.refuses_on_own_line(self, row: [Text]) -> Bool {
  width = @headings.size
  if row.size <= width or row.size != 2 * width - 1 { return false }

  var left_over = @headings
  for cell in row[width..] {
    at = left_over.find_where(heading => heading == bare(cell)) else return false
    _ = left_over.swap_remove(at)
  }

  bare(row[width - 1]).ends_with(left_over[0]) and @refuses(left_over + row[width..])
}
