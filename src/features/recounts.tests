// A session that was added before is skipped, unless `--recount` names a decision.
import server/scenarios { CommandResult, read_file, run_command, write_file }
import /src/main { with_tool }

test "old sessions don't come back as evidence for a changed expression" with scenarios {
  with_tool(() => {
    _ = run_command("add decisions mon.csv tue.csv")
    result = run_command("add changed mon.csv tue.csv")
    expect result.stdout.starts_with("""
      cut has changed, which discards its 2 cases.
      mon.csv is skipped, since it's the same as session 1.
      tue.csv is skipped, since it's the same as session 2.

      Not covered:
      """)
    expect result.stdout.ends_with("Covered 1 of 4 conditions.\n")
  })
}

test "--recount counts old sessions for the decision that it names, and no other" with scenarios {
  with_tool(() => {
    _ = run_command("add decisions mon.csv tue.csv")
    write_file("both", "cut = fire xor overspeed\nlight = not fire and armed\n")
    result = run_command("add both mon.csv tue.csv --recount cut")
    expect result.stdout.contains("Session 1 again, mon.csv: 3 records counted, 1 new case.\n")
    expect result.stdout.contains("fire=1 overspeed=0 -> 1  (session 2, tue.csv:2)\n")
    expect result.stdout.ends_with("Covered 1 of 4 conditions.\n")
    expect run_command("add both mon.csv --recount cutt") == CommandResult {
      exit_code: 2,
      stderr: "condcov: --recount: both has no decision named cutt\n",
    }
  })
}

test "--recount can name several decisions" with scenarios {
  with_tool(() => {
    write_file("three", "x = a\ny = a\nz = a\n")
    write_file("x.csv", "a,b,x,y,z\n0,0,0,0,0\n1,1,1,1,1\n")
    _ = run_command("add three x.csv")
    write_file("three", "x = b\ny = b\nz = b\n")
    stdout = run_command("add three x.csv --recount x --recount z").stdout
    expect stdout.contains("Not covered:\n  y: b\n")
    expect stdout.ends_with("Covered 2 of 3 conditions.\n")
  })
}

test "--recount with no session is refused, and saves nothing" with scenarios {
  with_tool(() => {
    if each(false, true) { _ = run_command("add decisions mon.csv") }
    before = read_file("evidence.json")
    expect run_command("add changed --recount cut")
      == CommandResult { exit_code: 2, stderr: "condcov: --recount needs the session files\n" }

    expect read_file("evidence.json") == before
  })
}

test "a recount's contradiction sets the exit code, whatever comes after it" with scenarios {
  with_tool(() => {
    write_file("both.csv", "fire,overspeed,cut\n1,1,1\n")
    expect run_command("add decisions both.csv").exit_code == 0
    result = run_command("add changed both.csv tue.csv --recount cut")
    expect result.exit_code == 1
    expect result.stdout.contains("line 2: cut contradicts its expression: fire=1 overspeed=1 -> 1")
  })
}

test "old rows are listed as not counted only for the decisions that are recounted" with scenarios {
  with_tool(() => {
    write_file("d.txt", "x = a\ny = a\n")
    write_file("one.csv", "a,x,y\n0,1,1\n1\n")
    write_file("two.csv", "a,x,y\n0,1,1\n1\n1,1,1\n")
    _ = run_command("add d.txt one.csv")
    is_recount = each(false, true)
    result = run_command("add d.txt two.csv" + if is_recount { " --recount y" } else { "" })
    lines: List<Text> = [
      "Session 2, two.csv: 2 records counted, 2 new cases.",
      "  Added before, lines 2-3: the rows of session 1",
      "  Not counted, line 2: y contradicts its expression: a=0 -> 1",
      "  Not counted, line 3: the row and the header have different numbers of cells",
    ]
    expect result.stdout.starts_with(lines[..if is_recount { 4 } else { 2 }].join("\n") + "\n\n")
    expect result.exit_code == if is_recount { 1 } else { 0 }
  })
}
