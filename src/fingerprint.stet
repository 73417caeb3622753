// Knows a session by its cells, so that its rows are found again in a log that has grown or been
// saved in another way.
//
// A fingerprint is the hash of a log's plain form, in which each row is its bare cells and then an
// end marker. A last row that may still grow is hashed without its marker. That way `0,10` is the
// start of `0,104` if its line hadn't ended, and isn't if it had.
import codec
import csv
import sha256 { Sha256 }
import ./evidence { LineRange }
import ./ledger { Cell, Fingerprint }
import ./log_cells { bare }

// UTF-8 has neither of these bytes, so no cell can pass for two.
const between_cells: u8 = 0xfe
const end_marker: u8 = 0xff

// What the first bytes of a character are read as, if the log stops before the rest.
const part_of_character = "\u{fffd}"

// A log in plain form, as far as it has been read.
pub type PlainLog {
  above: Sha256,       // the hash of the rows above the latest
  row: List<u8> = [],  // the latest row, with its end marker
  header: List<Text> = [],
  pub readonly lines: LineRange? = none,        // those of the rows below the header
  pub readonly lines_above: LineRange? = none,  // the same, without the latest row
  pub readonly full_row_line: Size? = none,     // the latest row's, if it has the header's width
  pub readonly ends_in_blank_line: Bool = false,
}

pub fn PlainLog.new() -> PlainLog { PlainLog { above: Sha256.new() } }

// Reads on to the next row, and says whether there was one. A line that's empty but for its spaces
// and quotes isn't a row.
pub fn PlainLog.read_row(edit self, edit reader: csv.Reader) -> Bool {
  while reader.next() {
    @ends_in_blank_line = reader.row is [only] and bare(only).is_empty()
    if @ends_in_blank_line { continue }

    @add_row(reader.row, reader.line)
    return true
  }

  false
}

fn PlainLog.add_row(edit self, cells: [Text], line: Size) {
  @above.add(@row)
  @row.clear()
  write_plain_row(edit @row, cells)
  if @header.is_empty() {
    @header = cells
  } else {
    @lines_above = @lines
    @lines = LineRange { first: @lines?.first else line, last: line }
    @full_row_line = if cells.size == @header.size { line } else { none }
  }
}

// Fingerprints are saved, so if these bytes change, the sessions in them won't be recognized.
fn write_plain_row(edit plain: List<u8>, row: [Text]) {
  for at, cell in row {
    if at > 0 { plain.push(between_cells) }
    word = bare(cell)
    if word.has('\r') {
      plain.extend(word.replace("\r\n", "\n").replace("\r", "\n"))
    } else {
      plain.extend(word)
    }
  }

  plain.push(end_marker)
}

pub fn PlainLog.last_cell_on(self, line: Size) -> Cell {
  Cell { line, column: @header[@header.size - 1].trim() }
}

pub fn PlainLog.size(self) -> Int { @above.size() + @row.size }

fn PlainLog.unended_row(self) -> [u8] { @row.strip_suffix([end_marker]) else @row[..] }

pub fn PlainLog.fingerprint(self) -> Fingerprint { @fingerprint_with(@row) }

// The fingerprint of a log whose latest row may still grow.
pub fn PlainLog.unended_fingerprint(self) -> Fingerprint { @fingerprint_with(@unended_row()) }

// The fingerprint that the log would have, with `row` in place of its latest.
fn PlainLog.fingerprint_with(self, row: [u8]) -> Fingerprint {
  Fingerprint { size: @above.size() + row.size, sha256: codec.hex(@above.digest_with(row)) }
}

// A session that was added while the rig was writing may stop inside one of the log's rows.
pub type Stop = inside_row | after_row

// Where an earlier session stops in the latest row, if the log begins with it and it gets no
// further. One that lacks only the end marker has the whole row.
pub fn PlainLog.stop_of(self, earlier: Fingerprint) -> Stop? {
  shared = try @shared_size(earlier)
  if shared < @unended_row().size { :inside_row } else { :after_row }
}

// A session that stops inside a character is a little longer than what it shares with the log.
pub fn PlainLog.is_too_short_for(self, earlier: Fingerprint) -> Bool {
  @size() + part_of_character.size < earlier.size
}

// How many bytes of the latest row an earlier session has, if it has all above and stops there.
fn PlainLog.shared_size(self, earlier: Fingerprint) -> Size? {
  end = earlier.size - @above.size()
  if end <= @row.size and @fingerprint_with(@row[..end]) == earlier { return end }

  start = end - part_of_character.size
  is_cut_character = 0 < start <= @row.size
    and may_start_long_character(@row, start)
    and @fingerprint_with(concat([@row[..start], part_of_character])) == earlier
  if is_cut_character { start } else { none }
}

// Any cell may have begun with a byte-order mark, which a plain row leaves out.
fn may_start_long_character(row: [u8], at: Size) -> Bool {
  row[at - 1] == between_cells or row[at - 1] == end_marker or row[at] is 0xc2..=0xf4
}
