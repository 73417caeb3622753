// Knows a session by its cells, so that its rows are found again in a log that has grown or been
// saved in another way.
import codec
import csv
import sha256 { Sha256 }
import ./evidence { LineRange }
import ./ledger { Cell, Fingerprint, Session }
import ./log_cells { bare }

// UTF-8 has neither of these bytes, so no cell can pass for two.
const between_cells: u8 = 0xfe
const after_row: u8 = 0xff

// What the first bytes of a character are read as, if the log stops before the rest.
const part_of_character = "\u{fffd}"

// Fingerprints are saved, so if these bytes change, the sessions in them won't be recognized.
fn write_plain_row(edit plain: List<u8>, row: [Text]) {
  for at, cell in row {
    if at > 0 { plain.push(between_cells) }
    word = bare(cell)
    if word.has('\r') {
      plain.extend(word.replace("\r\n", "\n").replace("\r", "\n"))
    } else {
      plain.extend(word)
    }
  }

  plain.push(after_row)
}

fn fingerprint_of(start: Sha256, rest: [u8]) -> Fingerprint {
  Fingerprint { size: start.size() + rest.size, sha256: codec.hex(start.digest_with(rest)) }
}

// How many bytes of a plain row an earlier session has, if it has all above and ends in this row.
fn shared_size(above: Sha256, row: [u8], earlier: Fingerprint) -> Size? {
  end = earlier.size - above.size()
  if end <= row.size and fingerprint_of(above, row[..end]) == earlier { return end }

  start = end - part_of_character.size
  is_cut_character = 0 < start <= row.size
    and may_start_long_character(row, start)
    and fingerprint_of(above, concat([row[..start], part_of_character])) == earlier
  if is_cut_character { start } else { none }
}

// Any cell may have begun with a byte-order mark, which a plain row leaves out.
fn may_start_long_character(row: [u8], at: Size) -> Bool {
  row[at - 1] == between_cells or row[at - 1] == after_row or row[at] is 0xc2..=0xf4
}

// The lines of a log that hold the rows of an earlier session.
pub data OldRows { session: Size, lines: LineRange }

// A session that was added while the rig was writing may stop partway through one of the log's
// rows. That row is new, and the ones above it are old.
type Match { rows: OldRows, stops_in_row: Bool }

// Each session's number and fingerprint, if it has one.
fn longest_first(sessions: [Session]) -> List<(Size, Fingerprint)> {
  var known = List<(Size, Fingerprint)>()
  for at, session in sessions {
    if session.fingerprint is some(fingerprint) { known.push((at + 1, fingerprint)) }
  }

  known.sorted_by(((_, fingerprint)) => -fingerprint.size)
}

// The line of a log that has more of an earlier session's open cell.
pub data FinishedRow { session: Size, line: Size }

pub data Recognized {
  fingerprint: Fingerprint,
  open_cell: Cell?,
  cut_cells: List<Cell>,  // those that it has from an earlier session, and are known to be cut
  old_rows: OldRows?,
  finished: List<FinishedRow>,  // in the order of their sessions
}

// Returns what a log will be known by, and what it has in common with `sessions`.
pub fn recognize(text: Str, sessions: [Session]) -> Recognized {
  var reader = csv.reader(text, ','), waiting = longest_first(sessions), matches = List<Match>()
  var above = Sha256.new(), row = List<u8>(), lines: LineRange? = none
  var header = List<Text>(), finished = List<FinishedRow>(), cut_cells = List<Cell>()

  // Whether the latest row is below the header and has its width, and whether no line follows it.
  var is_full_row = false, is_last_line = false
  while reader.next() {
    // But for its spaces and quotes, this line is empty.
    if reader.row is [only] and bare(only).is_empty() {
      is_last_line = false
      continue
    }

    lines_above = lines
    if header.is_empty() {
      header = reader.row
    } else {
      lines = LineRange { first: lines?.first else reader.line, last: reader.line }
      (is_full_row, is_last_line) = (reader.row.size == header.size, true)
    }

    above.add(row)
    row.clear()
    write_plain_row(edit row, reader.row)
    end = above.size() + row.size
    for (session, earlier) in reverse waiting {
      if earlier.size > end + part_of_character.size { break }

      shared = shared_size(above, row, earlier) else continue
      stops_in_row = shared < row.size - 1
      old_lines = if stops_in_row { lines_above } else { lines }
      if old_lines is some(range) {
        matches.push(Match { rows: OldRows { session, lines: range }, stops_in_row })
      }

      if not is_full_row { continue }
      open_cell = sessions[session - 1].open_cell else continue
      if stops_in_row {
        finished.push(FinishedRow { session, line: reader.line })
      } else if sessions[session - 1].cut_cells.has(open_cell) {
        cut_cells.push_unique(last_cell(header, reader.line))
      }
    }

    while waiting.last() is some((_, earlier)) and earlier.size <= end { _ = waiting.pop() }
  }

  // Until its line has ended, the last row may still grow. An editor may end it, so a copy of an
  // open session is open too.
  is_unended = not text[text.trim_end().size..].has('\n')
  is_copy = is_full_row and is_open_session(sessions, fingerprint_of(above, row[..row.size - 1]))
  if is_unended or is_copy { _ = row.pop() }

  is_open = is_copy or (is_unended and is_last_line and is_full_row)
  best = matches.min_by(each => (-each.rows.lines.last, each.stops_in_row, each.rows.session))
  Recognized {
    fingerprint: fingerprint_of(above, row),
    open_cell: if is_open and lines is some(range) { last_cell(header, range.last) } else { none },
    cut_cells,
    old_rows: best?.rows,
    finished: finished.sorted_by(each => each.session),
  }
}

fn is_open_session(sessions: [Session], fingerprint: Fingerprint) -> Bool {
  sessions.any(each => each.open_cell is not none and each.fingerprint == fingerprint)
}

fn last_cell(header: [Text], line: Size) -> Cell {
  Cell { line, column: header[header.size - 1].trim() }
}
