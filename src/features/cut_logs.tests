// Logs that were added while the rig was still writing them, and so stop partway through a row.
import csv
import server/scenarios { CommandResult, run_command, write_file }
import /src/decisions
import /src/evidence { Record }
import /src/evidence_file
import /src/helpers { Decision }
import /src/intake { Intake }
import /src/ledger { Ledger }
import /src/main { with_tool }
import /src/report

test "a log that was added while it was being written counts only the rows finished since" {
  log = "time,a,x\n10,0,0\n11,true,true\n12,1,1\n"
  written = each("time,a,x".size..log.size)
  var first = Intake.new(Ledger.new(), decisions.parse("x = a"))
  first.add_session("log", log[..written], [])

  var second = Intake.new(first.ledger, decisions.parse("x = not not a"))
  second.add_session("log", log, [])
  unfinished = log[written + 1..].count("\n")
  expect report.after_adding(second).contains("Session 2, log: {unfinished} record")
}

test "a log that was added partway through a character keeps its old rows" with scenarios {
  with_tool(() => {
    log = "a,b,x,note\n0,0,0,\n1,0,1,\n0,1,1,\n0,0,0,20°C\n"
    write_file("d.txt", "x = a or b\n")
    write_file("rig.csv", log.bytes[..log.size - 3])
    expect run_command("add d.txt rig.csv").exit_code == 0

    write_file("d.txt", "x = a xor b\n")
    write_file("rig.csv", log)
    stdout = run_command("add d.txt rig.csv").stdout
    expect stdout.contains("\n  Added before, lines 2-4: the rows of session 1\n")
    expect stdout.ends_with("Covered 0 of 2 conditions.\n")
  })
}

// What a rig may write in a column that isn't read.
type Note = nothing | plain | two_bytes | three_bytes | four_bytes | latin_1 | mark | quoted

fn Note.bytes(self) -> List<u8> {
  match self {
    :nothing => []
    :plain => copy " p q ".bytes
    :two_bytes => copy "20 °".bytes
    :three_bytes => copy "€€5".bytes
    :four_bytes => copy "🔥".bytes
    :latin_1 => concat(["r", [u8(0xe9)], "gl", [u8(0xe9)]])
    :mark => copy "\u{feff}".bytes
    :quoted => copy "\"°\"\"\r\n,\"".bytes
  }
}

// The last of a log's lines that's old, if `earlier` was added before it.
fn last_line_known(earlier: Ledger, log: [u8]) -> Size? {
  var intake = Intake.new(earlier, decisions.parse("x = a"))
  intake.add_session("log", log, []) catch csv.ParseError(_) { return none }
  [:added(added, _)] = intake.events else panic("a longer log is a new session")
  added.old_rows?.lines.last else 1
}

test "at whatever byte a log was cut, its ended rows stay old and the rows to come are new" (
  notes: [Note; 3],
  has_crlf: Bool,
  is_note_first: Bool,
) {
  // For each byte, the line that its row starts on.
  var log = List<u8>(), lines = List<Size>()
  for at, cells in ["a,x", "0,0", "1,1", "0,0"] {
    note = if at == 0 { copy "note".bytes } else { notes[at - 1].bytes() }
    line = log.count(byte => byte == '\n') + 1
    log.append(if is_note_first { concat([note, ",", cells]) } else { concat([cells, ",", note]) })
    log.extend(if has_crlf { "\r\n" } else { "\n" })
    lines.grow_to(log.size, line)
  }

  for cut in "a,x,note\r\n".size..log.size {
    // A log that's cut inside quotes is refused.
    var first = Intake.new(Ledger.new(), decisions.parse("x = a"))
    first.add_session("log", log[..cut], []) catch csv.ParseError(_) { continue }

    above = lines.last_where(line => line < lines[cut]) else panic("the header has ended")
    is_row_whole = lines.get(cut + if has_crlf { 2 } else { 1 }) != lines[cut]
    for grown in [cut + 1, log.size] {
      known = last_line_known(first.ledger, log[..grown]) else continue
      expect known == lines[cut] or (known == above and not is_row_whole)
    }
  }
}

test "a reading that was cut short is withdrawn, and a recount passes over it" with scenarios {
  with_tool(() => {
    write_file("d.txt", "x = n2 > 95\ny = a\n")
    write_file("part.csv", "x,y,a,n2\n1,1,1,100\n0,0,0,10")
    write_file("whole.csv", "x,y,a,n2\n1,1,1,100\n0,0,0,104\n")

    expect run_command("add d.txt part.csv") == CommandResult {
      stdout: """
        Session 1, part.csv: 4 records counted, 4 new cases.

        Newly covered:
          x: n2>95
            n2>95 -> 1  (session 1, part.csv:2, n2=100)
            n2<=95 -> 0  (session 1, part.csv:3, n2=10)
          y: a
            a=1 -> 1  (session 1, part.csv:2)
            a=0 -> 0  (session 1, part.csv:3)

        Covered 2 of 2 conditions.

        """,
    }

    expect run_command("add d.txt whole.csv") == CommandResult {
      exit_code: 1,
      stdout: """
        Session 2, whole.csv: 1 record counted, 0 new cases.
          Added before, line 2: the rows of session 1
          Withdrawn, line 3: session 1 had this row cut short
          Not counted, line 3: x contradicts its expression: n2>95 -> 0

        Not covered:
          x: n2>95
            run n2<=95 -> 0  (as session 1, part.csv:2, but n2<=95)

        Covered 1 of 2 conditions.

        """,
    }

    expect run_command("add d.txt part.csv --recount x") == CommandResult {
      stdout: """
        Session 1 again, part.csv: 1 record counted, 0 new cases.

        Not covered:
          x: n2>95
            run n2<=95 -> 0  (as session 1, part.csv:2, but n2<=95)

        Covered 1 of 2 conditions.

        """,
    }

    expect run_command("report d.txt") == CommandResult {
      exit_code: 1,
      stdout: """
        Sessions:
          1  part.csv  sha256:98c390acbfebe2e19f3c760f2d6b7f813ca6c2bddf525b6b4a2274b2e1888aa1
          2  whole.csv  sha256:b08635a1f60b45e0cdf579ec3f5d818c8373a20b7fc8fbd509299297b063c783

        Decisions:
          x = n2 > 95
          y = a

        Covered:
          y: a
            a=1 -> 1  (session 1, part.csv:2)
            a=0 -> 0  (session 1, part.csv:3)

        Contradictions, which aren't counted:
          x: n2>95 -> 0  (session 2, whole.csv:3, n2=104)

        Not covered:
          x: n2>95
            run n2<=95 -> 0  (as session 1, part.csv:2, but n2<=95)

        Covered 1 of 2 conditions.

        """,
    }
  })
}

test "a contradiction that came from a cut reading is withdrawn too" with scenarios {
  with_tool(() => {
    write_file("d.txt", "x = n2 > 95\n")
    write_file("part.csv", "x,n2\n1,10")
    write_file("whole.csv", "x,n2\n\n1,104\n0,80\n")

    expect run_command("add d.txt part.csv whole.csv") == CommandResult {
      exit_code: 1,
      stdout: """
        Session 1, part.csv: 0 records counted, 0 new cases.
          Not counted, line 2: x contradicts its expression: n2<=95 -> 1
        Session 2, whole.csv: 2 records counted, 2 new cases.
          Withdrawn, line 3: session 1 had this row cut short

        Newly covered:
          x: n2>95
            n2>95 -> 1  (session 2, whole.csv:3, n2=104)
            n2<=95 -> 0  (session 2, whole.csv:4, n2=80)

        Covered 1 of 1 condition.

        """,
    }
  })
}

test "a condition is newly covered if its pair is withdrawn and it ends with another"
    with scenarios {
  with_tool(() => {
    write_file("d.txt", "x = n2 > 95\ny = a\nz = a\n")
    write_file("part.csv", "x,y,a,n2\n1,1,1,100\n0,0,0,8")
    write_file("whole.csv", "x,y,a,n2\n1,1,1,100\n0,0,0,80\n")
    expect run_command("add d.txt part.csv").exit_code == 0
    result = run_command("add d.txt whole.csv")
    expect result.exit_code == 0
    expect result.stdout.starts_with("""
      Session 2, whole.csv: 2 records counted, 1 new case.
        Added before, line 2: the rows of session 1
        Withdrawn, line 3: session 1 had this row cut short
        Not read: z has a column for each input, but none for its outcome

      Newly covered:
        x: n2>95
          n2>95 -> 1  (session 1, part.csv:2, n2=100)
          n2<=95 -> 0  (session 2, whole.csv:3, n2=80)

      Not covered:
      """)
  })
}

test "a recount passes over a cut cell even if there was no record to withdraw" with scenarios {
  with_tool(() => {
    write_file("old.txt", "x = n2 > 5\n")
    write_file("new.txt", "x = n2 > 95\n")
    write_file("part.csv", "x,n2\n1,{each("", "10")}")
    write_file("whole.csv", "x,n2\n1,104\n")
    _ = run_command("add old.txt part.csv")
    expect not run_command("add new.txt whole.csv").stdout.contains("Withdrawn")
    result = run_command("add new.txt part.csv --recount x")
    expect result.exit_code == 0
    expect result.stdout.starts_with(
      "Session 1 again, part.csv: 0 records counted, 0 new cases.\n\n"
    )
  })
}

test "a cut reading doesn't come back in a log that was saved again" with scenarios {
  with_tool(() => {
    write_file("d.txt", "x = n2 > 95\n")
    write_file("part.csv", "x,n2\n1,100\n0,10")
    write_file("copy.csv", "x,n2\r\n\r\n1,100\r\n0,10{each("", "\r\n")}")
    write_file("whole.csv", "x,n2\n1,100\n0,104\n")
    write_file("longer.csv", "x,n2\n1,100\n0,10\n1,99\n")
    logs = each("copy.csv whole.csv", "whole.csv copy.csv", "whole.csv longer.csv")
    expect run_command("add d.txt part.csv {logs} {logs} --recount x").exit_code == 1
    expect run_command("report d.txt").stdout.ends_with("Covered 0 of 1 condition.\n")
  })
}

test "a copy of a cut log is cut too, even for a decision that was left out" with scenarios {
  with_tool(() => {
    write_file("both.txt", "x = n2 > 95\ny = n2 > 50\n")
    write_file("one.txt", "x = n2 > 95\n")
    write_file("moved.txt", "x = n2 > 96\n")
    write_file("part.csv", "x,y,n2\n1,1,100\n0,0,4")
    write_file("copy.csv", "x,y,n2\r\n\r\n1,1,100\r\n0,0,4\r\n")
    write_file("whole.csv", "x,y,n2\n1,1,100\n0,0,40\n")
    expect run_command("add both.txt part.csv copy.csv part.csv") == CommandResult {
      stdout: """
        Session 1, part.csv: 4 records counted, 4 new cases.
        Session 2, copy.csv: 0 records counted, 0 new cases.
          Added before, lines 3-4: the rows of session 1
        part.csv is skipped, since it's the same as session 1.

        Newly covered:
          x: n2>95
            n2>95 -> 1  (session 1, part.csv:2, n2=100)
            n2<=95 -> 0  (session 1, part.csv:3, n2=4)
          y: n2>50
            n2>50 -> 1  (session 1, part.csv:2, n2=100)
            n2<=50 -> 0  (session 1, part.csv:3, n2=4)

        Covered 2 of 2 conditions.

        """,
    }

    expect run_command("add one.txt whole.csv") == CommandResult {
      stdout: """
        Session 3, whole.csv: 1 record counted, 1 new case.
          Added before, line 2: the rows of session 1
          Withdrawn, line 3: session 1 had this row cut short

        Newly covered:
          x: n2>95
            n2>95 -> 1  (session 1, part.csv:2, n2=100)
            n2<=95 -> 0  (session 3, whole.csv:3, n2=40)

        Covered 1 of 1 condition.

        """,
    }

    expect run_command("add both.txt copy.csv --recount y") == CommandResult {
      stdout: """
        Session 2 again, copy.csv: 1 record counted, 0 new cases.

        Not covered:
          y: n2>50
            run n2<=50 -> 0  (as session 1, part.csv:2, but n2<=50)

        Covered 1 of 2 conditions.

        """,
    }

    expect run_command("report moved.txt") == CommandResult {
      exit_code: 1,
      stdout: """
        x has changed, so this report leaves out its 2 cases.

        Sessions:
          1  part.csv  sha256:d72b8fa489a8424de442f6972ee772c21fbacc5dc8d7850d47f49017ebbc08af
          2  copy.csv  sha256:f0cf52f204a356d061b0a41064036dfcc991cc6edd114ffae981dd442a7b20de
          3  whole.csv  sha256:837415cd4aaea6cb093899acba62f4a09aa0504e8ad378053e732066274dda07

        Decisions:
          x = n2 > 96

        Kept, but not in the decisions file:
          y

        Not covered:
          x: n2>96
            run n2<=96 -> 0
            run n2>96 -> 1

        Covered 0 of 1 condition.

        """,
    }
  })
}

// One log, which is added again and again while the rig writes it.
type Visit =
  | after_more(bytes: Burst, has_empty_lines: Bool, absent: Decision?)
  | recount(which: u8)
  | recount_copy(which: u8, has_empty_lines: Bool, ends_last_line: Bool)

type Burst = Int where 0 <= it <= 12

// The first `size` bytes of that log, as they were saved.
data Snapshot { size: Size, has_empty_lines: Bool, ends_last_line: Bool = false }

fn Snapshot.text(self, log: Str) -> Text {
  log[..@size].replace("\n", if @has_empty_lines { "\r\n\r\n" } else { "\n" })
    + if @ends_last_line { "\n" } else { "" }
}

// The line on which this has the log's byte at `offset`.
fn Snapshot.line_at(self, log: Str, offset: Size) -> Int {
  1 + log[..offset].count("\n") * if @has_empty_lines { 2 } else { 1 }
}

fn records_in(ledger: Ledger) -> List<(Text, Record)> {
  ledger.evidence.keys().flat_map(name => {
    held = ledger.evidence[name]
    (held.cases.values() + held.contradictions.values()).map(record => (copy name, record))
  })
}

test "once a cut cell is finished, no record rests on it, and no other record is withdrawn" (
  picks: [[u8; 4]; 3],
  visits: List<Visit>,
) {
  (header, readers) = each(("x,y,a,n", "x"), ("x,y,n,a", "xy"), ("x,a,n,y", "y"))
  var log = "{header}\n"
  for row in picks {
    log.add(
      List
          .filled_by(4, at => {
            words = if header[2 * at] == 'n' { ["104", "960e-1", "8"] } else { ["01", "1.0", "0"] }
            words[Int(row[at]) % 3]
          })
          .join(",")
        + "\n"
    )
  }

  defined = decisions.parse("x = n > 95 and a\ny = a")
  var ledger = Ledger.new(), sessions = List<Snapshot>(), written: Size = header.size
  for visit in visits {
    if visit is :after_more(bytes, _, _) {
      written = min(written + bytes, log.size)
    } else if sessions.is_empty() {
      continue
    }

    (snapshot, absent): (Snapshot, Decision?) = match visit {
      :after_more(_, has_empty_lines, left_out) =>
        (Snapshot { size: written, has_empty_lines }, left_out)
      :recount(which) => (sessions[Int(which) % sessions.size], none)
      :recount_copy(which, has_empty_lines, ends_last_line) =>
        (Snapshot { ..sessions[Int(which) % sessions.size], has_empty_lines, ends_last_line }, none)
    }

    var intake = Intake.new(ledger, defined.filter((name, _) => absent?.name != name))
    recount: List<Text> = if visit is :after_more(_, _, _) { [] } else { ["x", "y"] }
    intake.add_session("log", snapshot.text(log), recount)
    if intake.ledger.sessions.size > sessions.size { sessions.push(snapshot) }

    (before, after) = (records_in(ledger), records_in(intake.ledger))
    var notices = Map<Size, Text>()
    for (decision, record) in before + after {
      (session, cited) = (record.source.session, sessions[record.source.session - 1])
      is_short = readers.contains(decision)
        and record.source.line == cited.line_at(log, cited.size)
        and cited.size < written
        and log[cited.size] != '\n'
      expect after.has((decision, record)) == not is_short
      if is_short {
        line = snapshot.line_at(log, cited.size)
        notices[session] = "  Withdrawn, line {line}: session {session} had this row cut short"
      }
    }

    expect report.after_adding(intake).lines().filter(line => line.contains("Withdrawn")).join("\n")
      == notices.keys().sorted().map(session => copy notices[session]).join("\n")
    ledger = evidence_file.decode(evidence_file.encode(intake.ledger))
  }
}
