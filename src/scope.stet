// Says which of a session's records are read. The others are passed over without a word, since
// their row was added before, or they'd rest on a cell that was cut short.
import ./evidence { Source }
import ./expression { Input }
import ./ledger { Cell, reads_any_of }

pub data Scope {
  session: Size,
  last_old_line: Size = 0,     // the rows down to this one were added before
  recount: List<Text> = [],    // the decisions that read those rows all the same
  cut_cells: List<Cell> = [],  // no decision reads these
}

// Whether a decision's record from `source` is to be read.
pub spec fn Scope.has(self, decision: Text, inputs: [Input], source: Source) -> Bool {
  source.session == @session
    and (source.line > @last_old_line or @recount.has(decision))
    and not reads_any_of(@cut_cells, decision, inputs, source.line)
}

pub fn Scope.includes(self, decision: Text, inputs: [Input], source: Source) -> Bool {
  proved require source.session == @session
  claim result == @has(decision, inputs, source)

  (source.line > @last_old_line or @recount.has(decision))
    and not @cut_cells.any(cell => cell.line == source.line and cell.is_read_by(decision, inputs))
}

// Whether the row on `line` is old, and no decision is recounted.
pub fn Scope.skips_row(self, line: Size) -> Bool { line <= @last_old_line and @recount.is_empty() }
