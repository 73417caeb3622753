// Reads a session's CSV, which has a column for each input and for each decision's outcome.
import csv
import ./decisions { Decisions }
import ./evidence { Record, Source }
import ./ledger { Ledger }

// Why a record, or a whole row, wasn't counted.
pub type Rejection =
  | wrong_cell_count
  | missing_column(decision: Text, column: Text)
  | bad_value(decision: Text, column: Text)
  | contradiction(decision: Text, values: List<Bool>, outcome: Bool)

// A rig repeats a row for as long as nothing moves, so lines are kept as ranges.
pub data LineRange { first: Size, last: Size }

pub data Summary {
  counted: Int = 0,
  new_cases: Int = 0,
  rejected: Map<Rejection, List<LineRange>> = Map(),
}

fn Summary.reject(edit self, rejection: Rejection, line: Size) {
  edit ranges = @rejected.get_or_insert(rejection, [])
  if edit ranges.last() is some(range) and range.last + 1 == line {
    range.last = line
  } else {
    ranges.push(LineRange { first: line, last: line })
  }
}

pub data RepeatedColumn { name: Text }

// Where one decision's values are in a row.
type Layout { decision: Text, outcome: Size, inputs: List<Input> }
type Input { name: Text, column: Size? }

// Names that no decision uses may repeat.
fn find_column(columns: Map<Text, List<Size>>, name: Text) -> Size? {
  [only] = try columns.get(name) else fail RepeatedColumn { name }
  only
}

// Leaves out the decisions whose outcome wasn't recorded.
fn layouts_for(decisions: Decisions, header: [Text]) -> List<Layout> {
  var columns = Map<Text, List<Size>>()
  for at, name in header { columns.get_or_insert(name.trim(), []).push(at) }

  var layouts = List<Layout>()
  for decision, expression in decisions {
    outcome = find_column(columns, decision) else continue
    inputs = expression.inputs.map(name => Input { name, column: find_column(columns, name) })
    layouts.push(Layout { decision, outcome, inputs })
  }

  layouts
}

fn parse_value(cell: Str) -> Bool? {
  word = cell.trim()
  if word == "1" { return true }
  if word == "0" { return false }
  if word.equals_no_case_ascii("true") or word.equals_no_case_ascii("t") { return true }
  if word.equals_no_case_ascii("false") or word.equals_no_case_ascii("f") { return false }
  none
}

fn Layout.value(self, row: [Text], column: Size, name: Str) -> Bool {
  parse_value(row[column]) else fail Rejection.bad_value(@decision, name)
}

// Returns none if the outcome is blank, which means that the decision wasn't evaluated.
fn Layout.record(self, row: [Text], source: Source) -> Record? {
  if row[@outcome].is_blank() { return none }

  values = @inputs.map(input => {
    column = input.column else fail Rejection.missing_column(@decision, input.name)
    @value(row, column, input.name)
  })

  Record { values, outcome: @value(row, @outcome, @decision), source }
}

fn read_header(edit reader: csv.Reader) -> List<Text> {
  if reader.next() { reader.row } else { [] }
}

pub fn has_outcome_column(text: Str, decisions: Decisions) -> Bool {
  var reader = csv.reader(text, ',')
  not layouts_for(decisions, read_header(edit reader)).is_empty()
}

// Adds the records that session number `session` has for `decisions`, which the ledger has to have
// defined. If this fails, the ledger has only some of them, and mustn't be saved.
pub fn add_records(edit ledger: Ledger, decisions: Decisions, session: Size, text: Str) -> Summary {
  var reader = csv.reader(text, ','), summary = Summary {}
  header = read_header(edit reader)
  layouts = layouts_for(decisions, header)
  while reader.next() {
    line = reader.line
    if reader.row.size != header.size {
      summary.reject(:wrong_cell_count, line)
      continue
    }

    for layout in layouts {
      found = layout.record(reader.row, Source { session, line }) catch rejection {
        summary.reject(rejection, line)
        continue
      }

      record = found else continue
      match ledger.add_record(layout.decision, record) {
        :new_case => {
          summary.counted += 1
          summary.new_cases += 1
        }
        :known_case => summary.counted += 1
        :contradiction => {
          summary.reject(:contradiction(layout.decision, record.values, record.outcome), line)
        }
      }
    }
  }

  summary
}
