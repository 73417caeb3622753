// Finds what a new log has in common with earlier sessions: its old rows, and their cut cells.
import csv
import ./evidence { LineRange }
import ./fingerprint { PlainLog, Stop }
import ./ledger { Cell, Fingerprint, Session }

// The lines of a log that hold the rows of an earlier session.
pub data OldRows { session: Size, lines: LineRange }

// The line of a log that has more of an earlier session's open cell.
pub data FinishedRow { session: Size, line: Size }

pub data Recognized {
  fingerprint: Fingerprint,
  open_cell: Cell?,
  cut_cells: List<Cell>,  // those that it has from an earlier session, and are known to be cut
  old_rows: OldRows?,
  finished: List<FinishedRow>,  // in the order of their sessions
}

// Returns what a log will be known by, and what it has in common with `sessions`.
pub fn recognize(text: Str, sessions: [Session]) -> Recognized {
  (log, overlaps) = find_overlaps(text, sessions)

  // Until its line has ended, the last row may still grow. An editor may end it, so a copy of an
  // open session is open too.
  is_unended = not text[text.trim_end().size..].has('\n')
  is_open = (is_unended and not log.ends_in_blank_line) or is_copy_of_open_session(log, sessions)
  Recognized {
    fingerprint: if is_unended or is_open { log.unended_fingerprint() } else { log.fingerprint() },
    open_cell: if is_open { log.full_row_line.map(line => log.last_cell_on(line)) } else { none },
    cut_cells: inherited_cut_cells(log, overlaps, sessions),
    old_rows: most_old_rows(overlaps),
    finished: finished_rows(overlaps, sessions),
  }
}

// An earlier session that a log begins with, and where in the log it stops.
type Overlap {
  session: Size,
  stop: Stop,
  old_lines: LineRange?,  // the rows that it has the whole of
  full_row_line: Size?,   // the row that it stops at, if that has the header's width
}

// Reads a log once, and tries each session when the log has grown to the size of its fingerprint.
fn find_overlaps(text: Str, sessions: [Session]) -> (PlainLog, List<Overlap>) {
  var reader = csv.reader(text, ','), log = PlainLog.new()
  var waiting = longest_first(sessions), overlaps = List<Overlap>()
  while log.read_row(edit reader) {
    for (session, earlier) in reverse waiting {
      if log.is_too_short_for(earlier) { break }

      stop = log.stop_of(earlier) else continue
      old_lines = if stop is :inside_row { log.lines_above } else { log.lines }
      overlaps.push(Overlap { session, stop, old_lines, full_row_line: log.full_row_line })
    }

    while waiting.last() is some((_, earlier)) and earlier.size <= log.size() { _ = waiting.pop() }
  }

  (log, overlaps)
}

// Each session's number and fingerprint, if it has one.
fn longest_first(sessions: [Session]) -> List<(Size, Fingerprint)> {
  var known = List<(Size, Fingerprint)>()
  for at, session in sessions {
    if session.fingerprint is some(fingerprint) { known.push((at + 1, fingerprint)) }
  }

  known.sorted_by(((_, fingerprint)) => -fingerprint.size)
}

// Of the sessions with the most whole rows, prefers one that has nothing more, and then the
// earliest.
fn most_old_rows(overlaps: [Overlap]) -> OldRows? {
  best = try overlaps.min_by(each => {
    (-(each.old_lines?.last else 0), each.stop is :inside_row, each.session)
  })

  OldRows { session: best.session, lines: try best.old_lines }
}

// A session's open cell was cut short if the log has more of that row.
fn finished_rows(overlaps: [Overlap], sessions: [Session]) -> List<FinishedRow> {
  var finished = List<FinishedRow>()
  for each in overlaps {
    line = each.full_row_line else continue
    if each.stop is :inside_row and sessions[each.session - 1].open_cell is not none {
      finished.push(FinishedRow { session: each.session, line })
    }
  }

  finished.sorted_by(row => row.session)
}

// If a session's open cell is known to be cut, so is that cell of a log that has the same short
// row.
fn inherited_cut_cells(log: PlainLog, overlaps: [Overlap], sessions: [Session]) -> List<Cell> {
  var cut_cells = List<Cell>()
  for each in overlaps {
    line = each.full_row_line else continue
    earlier = sessions[each.session - 1]
    if each.stop is :after_row and earlier.open_cell is some(cell) and earlier.cut_cells.has(cell) {
      cut_cells.push_unique(log.last_cell_on(line))
    }
  }

  cut_cells
}

fn is_copy_of_open_session(log: PlainLog, sessions: [Session]) -> Bool {
  if log.full_row_line is none { return false }
  unended = log.unended_fingerprint()
  sessions.any(each => each.open_cell is not none and each.fingerprint == unended)
}
