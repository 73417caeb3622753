// Reads the cells of a log, for each module that goes through one.
import csv
import ./number { parse_number }
import ./recorded { value_of }

// A cell without the spaces around it, or the byte-order mark of a log that was joined on there.
pub inline fn bare(cell: Str) -> Str {
  // Nearly every cell of a long session is one digit.
  if cell.size == 1 and cell[0].is_digit() { return cell }
  cell.trim().trim_prefix("\u{feff}").trim_start()
}

pub inline fn parse_value(cell: Str) -> Bool? {
  claim result == value_of(cell)

  // Nearly every yes-or-no cell of a long session is one of these.
  if cell == "1" { return true }
  if cell == "0" { return false }
  parse_spelled_value(cell)
}

fn parse_spelled_value(cell: Str) -> Bool? {
  word = cell.trim()
  if word == "1" { return true }
  if word == "0" { return false }
  if word.equals_no_case_ascii("true") or word.equals_no_case_ascii("t") { return true }
  if word.equals_no_case_ascii("false") or word.equals_no_case_ascii("f") { return false }
  if cell.is_blank() { return none }

  whole = try parse_number(word)?.int()
  if whole is 0 | 1 { whole == 1 } else { none }
}

pub fn read_header(edit reader: csv.Reader) -> List<Text> {
  if reader.next() { reader.row } else { [] }
}
