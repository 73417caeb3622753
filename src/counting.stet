// Counts the records in a session's CSV, which has a column for each input and for each decision's
// outcome.
import csv
import ./decisions { Decisions }
import ./evidence { LineRange, Record, Source, contradicts }
import ./expression { Expression, Input, compared_in, compared_signals }
import ./ledger { Ledger, reads_cut_cell }
import ./log_cells { parse_value, read_header }
import ./number { parse_number }
import ./recorded {
  Row, has_taken_in, has_taken_in_row, column_of, is_in_cells, is_in_rows, logged_follows_readings,
  rows_after, rows_of, truth_of, value_of,
}
import ./scope { Scope }

// Why a record, or a whole row, wasn't counted.
pub type Rejection =
  | wrong_cell_count
  | missing_column(decision: Text, column: Text)
  | bad_value(decision: Text, column: Text)
  | bad_number(decision: Text, column: Text)
  | contradiction(decision: Text, values: List<Bool>, outcome: Bool)

pub data Summary {
  counted: Int = 0,
  new_cases: Int = 0,
  lacking_outcome: List<Text> = [],  // decisions with every column but their outcome's
  rejected: Map<Rejection, List<LineRange>> = Map(),
}

// Whether the tester is told that `line` wasn't counted, for this reason.
pub spec fn Summary.lists(self, rejection: Rejection, line: Size) -> Bool {
  opaque

  @rejected.get(rejection) is some(ranges)
    and any range in ranges { range.first <= line <= range.last }
}

pub spec fn Summary.reports(self, decision: Text, record: Record) -> Bool {
  @lists(:contradiction(decision, record.values, record.outcome), record.source.line)
}

spec fn Summary.extends(self, before: Summary) -> Bool {
  every rejection: Rejection {
    every line: Size {
      if before.lists(rejection, line) { @lists(rejection, line) }
    }
  }
}

// Whether every record in the scope that contradicts its expression is listed, with its line.
pub spec fn Summary.reports_contradictions(
  self,
  decisions: Decisions,
  rows: [Row],
  scope: Scope,
) -> Bool {
  every name, expression in decisions {
    every record: Record {
      if scope.has(name, expression.inputs, record.source)
          and is_in_rows(rows, name, expression.inputs, record)
          and contradicts(record, expression) {
        @reports(name, record)
      }
    }
  }
}

// The same, for one decision in one row that's in the scope.
spec fn Summary.reports_row(
  self,
  decision: Text,
  expression: Expression,
  header: [Text],
  row: [Text],
  source: Source,
) -> Bool {
  every record: Record {
    if record.source == source
        and is_in_cells(header, row, decision, expression.inputs, record)
        and contradicts(record, expression) {
      @reports(decision, record)
    }
  }
}

fn Summary.reject(edit self, rejection: Rejection, line: Size) {
  // Joining lines into ranges loses none, and adds no other.
  claim every reason: Rejection {
    every at: Size {
      @lists(reason, at) == ((old self).lists(reason, at) or (reason == rejection and at == line))
    }
  }

  edit ranges = @rejected.get_or_insert(rejection, [])
  if edit ranges.last() is some(range) and range.last + 1 == line {
    range.last = line
  } else {
    ranges.push(LineRange { first: line, last: line })
  }
}

pub data RepeatedColumn { name: Text }

// The columns that one decision's records are read from.
type Layout {
  decision: Text,
  inputs: List<Input>,
  outcome: Size,
  values: List<Size?>,    // one for each input
  readings: List<Size?>,  // one for each compared signal
} where values.size == inputs.size

spec fn Layout.fits(self, header: [Text], inputs: [Input]) -> Bool {
  column_of(header, @decision) == @outcome
    and @inputs == inputs
    and every at, input in inputs { column_of(header, input.signal) == @values[at] }
    and @readings.size == compared_in(inputs).size
    and every at, signal in compared_in(inputs) { column_of(header, signal) == @readings[at] }
}

// Where a name first comes in the header, and whether it comes again.
type Column { at: Size, is_repeated: Bool = false }

fn columns_by_name(header: [Text]) -> Map<Text, Column> {
  claim every name: Text { result.get(name)?.at == column_of(header, name) }

  var columns = Map<Text, Column>()
  for at, heading in header {
    if edit columns.get(heading.trim()) is some(column) {
      column.is_repeated = true
    } else {
      columns[heading.trim()] = Column { at }
    }
  }

  columns
}

// Names that no decision uses may repeat.
fn find_column(columns: Map<Text, Column>, name: Text) -> Size? {
  column = try columns.get(name)
  if column.is_repeated { fail RepeatedColumn { name } }
  column.at
}

// Leaves out the decisions whose outcome wasn't recorded.
fn layouts_for(decisions: Decisions, header: [Text]) -> List<Layout> {
  claim if succeeds {
    every layout in result {
      decisions.get(layout.decision) is some(expression) and layout.fits(header, expression.inputs)
    }
  }

  claim if succeeds {
    every name, _ in decisions {
      column_of(header, name) is none or any layout in result { layout.decision == name }
    }
  }

  columns = columns_by_name(header)
  var layouts = List<Layout>()
  for decision, expression in decisions {
    outcome = find_column(columns, decision) else continue
    inputs = expression.inputs
    values = inputs.map(input => find_column(columns, input.signal))
    readings = compared_signals(inputs).map(signal => find_column(columns, signal))
    layouts.push(Layout { decision, inputs, outcome, values, readings })
  }

  layouts
}

// A session needn't have every decision, but the outcome of one of these may have been misspelled.
fn lacking_only_outcome(decisions: Decisions, header: [Text]) -> List<Text> {
  columns = columns_by_name(header)
  decisions.keys().filter(name => {
    not columns.has(name) and decisions[name].inputs.all(input => columns.has(input.signal))
  })
}

fn Layout.value(self, row: [Text], column: Size, name: Str) -> Bool {
  parse_value(row[column]) else fail Rejection.bad_value(@decision, name)
}

spec fn truth_in(row: [Text], column: Size?, input: Input) -> Bool? {
  truth_of(input, try row.get(try column))
}

spec fn reading_in(row: [Text], column: Size?) -> Str? { (try row.get(try column)).trim() }

fn Layout.truth(self, row: [Text], column: Size?, input: Input) -> Bool {
  spec logged = truth_in(row, column, input)
  claim if succeeds { logged == result } else { logged is none }

  at = column else fail Rejection.missing_column(@decision, input.signal)
  comparison = input.comparison else return @value(row, at, input.signal)
  reading = parse_number(row[at].trim()) else fail Rejection.bad_number(@decision, input.signal)
  comparison.holds_for(reading)
}

spec fn Layout.finds(self, row: [Text], record: Record) -> Bool {
  row.get(@outcome) is some(outcome)
    and value_of(outcome) == record.outcome
    and record.values.size == @inputs.size
    and every at, input in @inputs { truth_in(row, @values[at], input) == record.values[at] }
    and record.readings.size == @readings.size
    and every at, column in @readings { reading_in(row, column) == record.readings[at] }
}

proof fn finding_is_having(layout: Layout, header: [Text], row: [Text], inputs: [Input]) {
  require layout.fits(header, inputs), row.size == header.size
  claim every record: Record {
    layout.finds(row, record) == is_in_cells(header, row, layout.decision, inputs, record)
  }
}

// Returns none if the outcome is blank, which means that the decision wasn't evaluated.
fn Layout.record(self, row: [Text], source: Source) -> Record? {
  claim if succeeds and result is some(record) { @finds(row, record) and record.source == source }
  claim every record: Record {
    if @finds(row, record) { succeeds and result == Record { ..record, source } }
  }

  if row[@outcome].is_blank() { return none }

  values = List.filled_by(@inputs.size, at => @truth(row, @values[at], @inputs[at]))
  readings = @readings.map(column => {
    copy row[column else panic("each input has been read from its column")].trim()
  })

  Record { values, outcome: @value(row, @outcome, @decision), source, readings }
}

pub fn has_outcome_column(text: Str, decisions: Decisions) -> Bool {
  var reader = csv.reader(text, ',')
  not layouts_for(decisions, read_header(edit reader)).is_empty()
}

// Whether the scope leaves out just the cells that the ledger knows to be cut in its session.
spec fn has_same_cut_cells(scope: Scope, ledger: Ledger) -> Bool {
  ledger.sessions.get(scope.session - 1) is some(session) and session.cut_cells == scope.cut_cells
}

// Adds the records in the scope that a session's text has for `decisions`. If this fails, the
// ledger has only some of them, and mustn't be saved.
pub fn add_records(edit ledger: Ledger, decisions: Decisions, text: Str, scope: Scope) -> Summary {
  proved require ledger.defines(decisions) and has_same_cut_cells(scope, ledger)
  claim ledger.extends(old ledger) and ledger.sessions == old ledger.sessions
  claim every name, held in old ledger.evidence {
    decisions.has(name) or identical(ledger.evidence[name], held)
  }

  claim if succeeds {
    every name, _ in decisions {
      has_taken_in(ledger.evidence[name], (old ledger.evidence)[name], name, rows_of(text), scope)
    }
  }

  claim if succeeds {
    result.reports_contradictions(decisions, rows_of(text), scope)
  }

  var reader = csv.reader(text, ',')
  if not reader.next() { return Summary {} }
  header = copy reader.row
  layouts = layouts_for(decisions, header)
  var summary = Summary { lacking_outcome: lacking_only_outcome(decisions, header) }
  spec var done = [Row { line: reader.line, cells: header }][..]
  while reader.next() {
    invariant done.size > 0
      and done[0].cells == header
      and done + rows_after(reader) == rows_of(text)
    invariant ledger.extends(old ledger) and ledger.sessions == old ledger.sessions
    invariant every name, held in old ledger.evidence {
      if decisions.has(name) {
        has_taken_in(ledger.evidence[name], held, name, done, scope)
      } else {
        identical(ledger.evidence[name], held)
      }
    }

    invariant summary.reports_contradictions(decisions, done, scope)

    spec done = done + [Row { line: reader.line, cells: reader.row }]
    spec before = ledger
    source = Source { session: scope.session, line: reader.line }
    add_row(edit ledger, edit summary, layouts, header, reader.row, source, scope)

    // A decision with no layout has no record in any row, so it has taken this one in too.
    prove every name, held in before.evidence {
      if decisions.has(name) and scope.has(name, held.expression.inputs, source) {
        has_taken_in_row(ledger.evidence[name], held, name, header, reader.row, source)
      } else {
        identical(ledger.evidence[name], held)
      }
    }

    prove every name, expression in decisions {
      if scope.has(name, expression.inputs, source) {
        summary.reports_row(name, expression, header, reader.row, source)
      }
    } by {
      prove before.evidence.get(name) is some(held)
        and held.expression.inputs == expression.inputs
        and held.expression.root == expression.root
    }
  }

  prove done == rows_of(text)
  summary
}

// Whether `decision` has a layout, and its record from `source` is in the scope.
spec fn is_read(layouts: [Layout], scope: Scope, decision: Text, source: Source) -> Bool {
  any layout in layouts {
    layout.decision == decision and scope.has(decision, layout.inputs, source)
  }
}

// Adds the records in the scope that one row has.
fn add_row(
  edit ledger: Ledger,
  edit summary: Summary,
  layouts: [Layout],
  header: [Text],
  row: [Text],
  source: Source,
  scope: Scope,
) {
  proved require source.session == scope.session and has_same_cut_cells(scope, ledger)
  proved require every layout in layouts {
    ledger.evidence.get(layout.decision) is some(held)
      and layout.fits(header, held.expression.inputs)
  }

  claim ledger.extends(old ledger) and ledger.sessions == old ledger.sessions
  claim every name, held in old ledger.evidence {
    if is_read(layouts, scope, name, source) {
      has_taken_in_row(ledger.evidence[name], held, name, header, row, source)
    } else {
      identical(ledger.evidence[name], held)
    }
  }

  claim summary.extends(old summary)
  claim every name, held in old ledger.evidence {
    if is_read(layouts, scope, name, source) {
      summary.reports_row(name, held.expression, header, row, source)
    }
  }

  if scope.skips_row(source.line) { return }
  if row.size != header.size { return summary.reject(:wrong_cell_count, source.line) }
  for at, layout in layouts {
    invariant ledger.extends(old ledger) and ledger.sessions == old ledger.sessions
    invariant every name, held in old ledger.evidence {
      if is_read(layouts[..at], scope, name, source) {
        has_taken_in_row(ledger.evidence[name], held, name, header, row, source)
      } else {
        identical(ledger.evidence[name], held)
      }
    }

    // Each contradiction that the row has for those decisions has been listed.
    invariant every name, held in old ledger.evidence {
      if is_read(layouts[..at], scope, name, source) {
        summary.reports_row(name, held.expression, header, row, source)
      }
    }

    if not scope.includes(layout.decision, layout.inputs, source) { continue }
    add_record(edit ledger, edit summary, layout, header, row, source)
  }
}

// Adds the record that one row has for one decision, or lists why it isn't counted.
fn add_record(
  edit ledger: Ledger,
  edit summary: Summary,
  layout: Layout,
  header: [Text],
  row: [Text],
  source: Source,
) {
  spec name = layout.decision
  proved require row.size == header.size
  proved require ledger.evidence.get(name) is some(held)
    and layout.fits(header, held.expression.inputs)
  proved require not reads_cut_cell(ledger.sessions, name, layout.inputs, source)
  spec before = (old ledger.evidence)[name]
  claim ledger.differs_only_in(old ledger, name)
  claim has_taken_in_row(ledger.evidence[name], before, name, header, row, source)
  claim summary.extends(old summary)
  claim summary.reports_row(name, before.expression, header, row, source)

  proof finding_is_having(layout, header, row, layout.inputs)
  found = layout.record(row, source) catch rejection {
    return summary.reject(rejection, source.line)
  }

  record = found else return
  prove is_in_cells(header, row, name, layout.inputs, record)
  proof logged_follows_readings(header, row, name, layout.inputs, record)
  match ledger.add_record(layout.decision, record) {
    :new_case => {
      summary.counted += 1
      summary.new_cases += 1
    }
    :known_case => summary.counted += 1
    :contradiction => {
      summary.reject(:contradiction(layout.decision, record.values, record.outcome), source.line)
    }
  }
}
