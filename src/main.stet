// The command line, and all that reads or writes a file.
import cli
import csv
import io
import system
import ./decisions { Decisions }
import ./evidence_file
import ./intake { Intake }
import ./ledger { Ledger }
import ./recording
import ./report

// Collects evidence, across rig sessions, that each input of a decision can change its outcome.
data Options {
  evidence: cli.File?,  // where the evidence is kept (default: evidence.json)
  command: Command,
}

type Command =
  | add(decisions: cli.File, sessions: List<cli.File>, AddOptions)  // add sessions to the evidence
  | report(decisions: cli.File)  // print all of the evidence, and change nothing

data AddOptions {
  recount: List<Text>,  // count sessions that were added before, for this decision
}

AddOptions is cli.Cli { recount as "--recount DECISION" }
Options is cli.Cli { evidence as "-e --evidence FILE", command as "COMMAND" }

// `needs_attention` makes the exit code 1.
type Output { text: Text, needs_attention: Bool }

type Failure { message: Text }

fn read_decisions(file: cli.File) -> Decisions {
  decisions.parse(io.read(file.path()).utf8_lossy()) catch decisions.Mistake(e) {
    fail Failure { message: "{file.text()}:{e.line}:{e.column}: {e.message}" }
  }
}

// Only a missing file means that there's no evidence yet. A damaged one is left as it is.
fn decode_ledger(contents: [u8]?) -> Ledger {
  evidence_file.decode(contents else return Ledger.new()) catch e {
    fail Failure { message: "the evidence file can't be used: {e.reason}" }
  }
}

fn read_ledger(path: Path) -> Ledger {
  contents = io.read(path) catch io.Error { reason: :missing, .. } { return Ledger.new() }
  decode_ledger(contents)
}

fn add_session(edit intake: Intake, file: cli.File, recount: [Text]) {
  contents = io.read(file.path())
  intake.add_session(file.text(), contents, recount) catch e {
    problem = match e {
      csv.ParseError(invalid) => "{invalid}"
      recording.RepeatedColumn(column) => "two columns are named {column.name}"
      intake.NoOutcomeColumn(_) => "no column is named after a decision"
    }

    fail Failure { message: "{file.text()}: {problem}" }
  }
}

// Saves all of the sessions or none of them, while other runs wait.
fn add(
  evidence_path: Path,
  decisions_file: cli.File,
  sessions: [cli.File],
  recount: [Text],
) -> Output {
  defined = read_decisions(decisions_file)
  if recount.first_where(name => not defined.has(name)) is some(unknown) {
    fail Failure { message: "--recount: {decisions_file.text()} has no decision named {unknown}" }
  }

  var finished: Intake? = none
  io.update(evidence_path, contents => {
    var intake = Intake.new(decode_ledger(contents), defined)
    for file in sessions { add_session(edit intake, file, recount) }
    encoded = evidence_file.encode(intake.ledger)
    finished = intake
    encoded.into_bytes()
  })

  saved = finished else panic("an update that succeeds has called its closure")
  Output { text: report.after_adding(saved), needs_attention: saved.has_rejections() }
}

fn show_report(evidence_path: Path, decisions_file: cli.File) -> Output {
  claim never uses files except [files.read]

  defined = read_decisions(decisions_file)
  intake = Intake.new(read_ledger(evidence_path), defined)
  Output { text: report.in_full(intake), needs_attention: not intake.is_fully_covered() }
}

fn run(options: Options) -> Output {
  evidence_path: Path = if options.evidence is some(file) { file.path() } else { "evidence.json" }
  match options.command {
    :add(file, sessions, add_options) => add(evidence_path, file, sessions, add_options.recount)
    :report(file) => show_report(evidence_path, file)
  }
}

fn main() -> u8 {
  options = cli.read<Options>("condcov") catch e { return cli.report(e) }
  output = run(options) catch e {
    message = match e {
      Failure(failure) => failure.message
      io.Error(cause) => "{cause.unquoted()}"
    }

    return io.report(2, "condcov: {system.unquoted_line(message)}")
  }

  io.with_stdout(print => print(output.text)) catch e {
    return io.report(3, "condcov: the output is incomplete: {e}")
  }

  if output.needs_attention { 1 } else { 0 }
}
