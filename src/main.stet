// The command line, and all that reads or writes a file.
import cli
import csv
import io
import system
import ./counting
import ./decisions { Decisions }
import ./evidence_file
import ./intake { Intake }
import ./ledger { Ledger, is_changed }
import ./margins { Margins }
import ./report
import ./second_header

// `add` has the only write, so that its claim covers all that's saved.
claim never uses files except [files.read, io.update]
claim never uses io.update except [add]

// A run that saves goes by the decisions that it read in its own turn. Any from before it may be
// older than the evidence, and would discard what another run has saved.
claim before take_in(defined: used) inside io.update {
  any read_decisions returned latest { identical(latest, used) }
}

// Collects evidence, across rig sessions, that each input of a decision can change its outcome.
data Options {
  evidence: cli.File?,  // where the evidence is kept (default: evidence.json)
  margin: List<Text>,   // suggest set points this far clear of the signal's limits
  command: Command,
}

type Command =
  | add(decisions: cli.File, sessions: List<cli.File>, AddOptions)  // add sessions to the evidence
  | report(decisions: cli.File)  // print all of the evidence, and change nothing

data AddOptions {
  recount: List<Text>,  // count sessions that were added before, for this decision
}

AddOptions is cli.Cli { recount as "--recount DECISION" }

Options is cli.Cli {
  evidence as "-e --evidence FILE", margin as "--margin SIGNAL=NUMBER", command as "COMMAND"
}

// What the tester has asked `add` to do.
type AddRequest {
  decisions_file: cli.File,
  sessions: List<cli.File>,
  recount: List<Text>,
  margin_arguments: List<Text>,
}

// What `add` worked out in its turn, for printing once the evidence is saved.
type Turn { intake: Intake, margins: Margins }

// `needs_attention` makes the exit code 1.
type Output { text: Text, needs_attention: Bool }

type Failure { message: Text }

fn read_decisions(file: cli.File) -> Decisions {
  decisions.parse(io.read(file.path()).utf8_lossy()) catch decisions.Mistake(e) {
    fail Failure { message: "{file.text()}:{e.line}:{e.column}: {e.message}" }
  }
}

fn read_margins(arguments: [Text], defined: Decisions) -> Margins {
  margins.parse(arguments, defined) catch e { fail Failure { message: "--margin: {e.reason}" } }
}

fn check_recount(names: [Text], defined: Decisions, decisions_file: cli.File) {
  if names.first_where(name => not defined.has(name)) is some(unknown) {
    fail Failure { message: "--recount: {decisions_file.text()} has no decision named {unknown}" }
  }
}

// Only a missing file means that there's no evidence yet. A damaged one is left as it is.
fn decode_ledger(contents: [u8]?) -> Ledger {
  claim if succeeds and contents is some(bytes) {
    evidence_file.decode(bytes) returns saved and identical(result, saved)
  }

  evidence_file.decode(contents else return Ledger.new()) catch e {
    fail Failure { message: "the evidence file can't be used: {e.reason}" }
  }
}

fn encode_ledger(ledger: Ledger) -> Text {
  evidence_file.encode(ledger) catch e {
    fail Failure { message: "the evidence file disagrees with a session: {e.reason}" }
  }
}

fn read_ledger(path: Path) -> Ledger {
  contents = io.read(path) catch io.Error { reason: :missing, .. } { return Ledger.new() }
  decode_ledger(contents)
}

fn add_session(edit intake: Intake, file: cli.File, recount: [Text]) {
  contents = io.read(file.path())
  intake.add_session(file.text(), contents, recount) catch e {
    problem = match e {
      csv.ParseError(invalid) => "{invalid}"
      counting.RepeatedColumn(column) => "two columns are named {column.name}"
      intake.NoOutcomeColumn(_) => "no column is named after a decision"
      second_header.OtherColumns(row) => "line {row.line} is a second header, with other columns"
    }

    fail Failure { message: "{file.text()}: {problem}" }
  }
}

// Whether a run with these decisions, that found `before`, may save `after`. A record is only
// lost if its decision has changed or it was cut short, and each session keeps its number.
spec fn loses_nothing(before: Ledger, after: Ledger, defined: Decisions) -> Bool {
  after.keeps_sessions(before) and every name, held in before.evidence {
    after.evidence.has(name)
      and if defined.has(name) {
        is_changed(defined, name, held) or after.keeps(name, held)
      } else {
        after.keeps_only(name, held)
      }
  }
}

fn take_in(
  take ledger: Ledger,
  defined: Decisions,
  sessions: [cli.File],
  recount: [Text],
) -> Intake {
  claim if succeeds { loses_nothing(ledger, result.ledger, defined) }
  claim if succeeds {
    result.ledger.defines(defined) and result.discarded == ledger.discards(defined)
  }

  claim if succeeds and not sessions.is_empty() { Intake.add_session returned _ }

  var intake = Intake.new(ledger, defined)
  spec start = intake
  for at, file in sessions {
    // No session undoes what the ones before it added.
    invariant intake.continues(start)
    invariant at == 0 or Intake.add_session returned _

    add_session(edit intake, file, recount)
  }

  intake
}

// Works out what to save, from the evidence file's `contents` and the decisions as they are now.
fn take_turn(request: AddRequest, contents: [u8]?) -> Turn {
  defined = read_decisions(request.decisions_file)
  check_recount(request.recount, defined, request.decisions_file)
  margins = read_margins(request.margin_arguments, defined)
  intake = take_in(decode_ledger(contents), defined, request.sessions, request.recount)
  Turn { intake, margins }
}

// Saves all of the sessions or none of them, while other runs wait.
fn add(evidence_path: Path, request: AddRequest) -> Output {
  claim io.update.calls.size <= 1

  // The exit code comes from `take_in`, which never sees a margin.
  claim if succeeds {
    any take_in returned taken { result.needs_attention == taken.has_rejections() }
  }

  // An old session is recounted for just the decisions that the tester named.
  claim before Intake.add_session(recount: names) { names == request.recount }

  // A recount never succeeds without having read a session.
  claim if succeeds and not request.recount.is_empty() { Intake.add_session returned _ }

  if request.sessions.is_empty() and not request.recount.is_empty() {
    fail Failure { message: "--recount needs the session files" }
  }

  // The closure can only return the bytes to save, so it leaves its turn here.
  var saved: Turn? = none
  io.update(evidence_path, contents => {
    // A margin that's refused saves nothing.
    claim if succeeds {
      margins.parse(arguments: request.margin_arguments) returned _
    }

    // The next run won't refuse the file.
    claim if succeeds {
      evidence_file.decode(result) never fails evidence_file.Damaged { .. }
    }

    // The next run will load just what this one took in.
    claim if succeeds
        and decode_ledger(contents) returns before
        and evidence_file.decode(result) returns after {
      any read_decisions returned today {
        loses_nothing(before, after, today) and after.defines(today)
      } and any take_in returned taken { identical(after, taken.ledger) }
    }

    turn = take_turn(request, contents)
    proof evidence_file.reads_back(turn.intake.ledger)
    encoded = encode_ledger(turn.intake.ledger)
    saved = turn
    encoded.into_bytes()
  })

  Turn { intake, margins } = saved else panic("an update that succeeds has called its closure")
  Output { text: report.after_adding(intake, margins), needs_attention: intake.has_rejections() }
}

fn show_report(evidence_path: Path, decisions_file: cli.File, margin_arguments: [Text]) -> Output {
  claim never uses files except [files.read]

  defined = read_decisions(decisions_file)
  margins = read_margins(margin_arguments, defined)
  intake = Intake.new(read_ledger(evidence_path), defined)
  Output { text: report.in_full(intake, margins), needs_attention: not intake.is_fully_covered() }
}

fn run(options: Options) -> Output {
  evidence_path: Path = if options.evidence is some(file) { file.path() } else { "evidence.json" }
  match options.command {
    :add(decisions_file, sessions, AddOptions { recount }) => {
      request = AddRequest { decisions_file, sessions, recount, margin_arguments: options.margin }
      add(evidence_path, request)
    }
    :report(file) => show_report(evidence_path, file, options.margin)
  }
}

// `report d.txt --margin n2 0.5` has an operand too many, which stops it before the margin is read.
fn report_usage(error: cli.Error) -> u8 {
  if error.reason is :too_many and Env.args().any(argument => argument.starts_with("--margin")) {
    return io.report(
      2,
      "condcov: too many arguments. --margin takes one SIGNAL=NUMBER, with no spaces",
    )
  }

  cli.report(error)
}

fn main() -> u8 {
  options = cli.read<Options>("condcov") catch e { return report_usage(e) }
  output = run(options) catch e {
    message = match e {
      Failure(failure) => failure.message
      io.Error(cause) => "{cause.unquoted()}"
    }

    return io.report(2, "condcov: {system.unquoted_line(message)}")
  }

  io.with_stdout(print => print(output.text)) catch e {
    return io.report(3, "condcov: the output is incomplete: {e}")
  }

  if output.needs_attention { 1 } else { 0 }
}
