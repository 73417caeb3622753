// These tests run the real main on a simulated machine. They cover the everyday use of `add` and
// `report`, and features/ has a file for each other subject.
import server/scenarios { CommandResult, read_file, run_command, write_file }

pub fn with_tool(scene: fn()) {
  files: [(Str, [u8])] = [
    ("decisions", "cut = fire or overspeed\nlight = armed and not fire\n"),
    ("changed", "cut = fire xor overspeed\nlight = armed and not fire\n"),
    ("mon.csv", "fire,overspeed,armed,cut,light\n0,0,1,0,1\n0,0,1,0,1\n0,0,0,0,0\n"),
    ("tue.csv", "fire,overspeed,cut\n1,0,1\n"),
    ("bad.csv", "fire,overspeed,cut\n0,1,0\n0,1,0\n0,?,1\n0,1,0\n1\n"),
  ]
  scenarios.run(main, autostart: false, files: files, scene)
}

test "a session completes a pair with an earlier one, and only that is new" with scenarios {
  with_tool(() => {
    expect run_command("add decisions mon.csv").stdout.ends_with("Covered 1 of 4 conditions.\n")
    expect run_command("add decisions tue.csv") == CommandResult {
      stdout: """
        Session 2, tue.csv: 1 record counted, 1 new case.

        Newly covered:
          cut: fire
            fire=0 overspeed=0 -> 0  (session 1, mon.csv:2)
            fire=1 overspeed=0 -> 1  (session 2, tue.csv:2)

        Not covered:
          cut: overspeed
            run fire=0 overspeed=1 -> 1  (as session 1, mon.csv:2, but overspeed=1)
          light: fire
            run armed=1 fire=1 -> 0  (as session 1, mon.csv:2, but fire=1)

        Covered 2 of 4 conditions.

        """,
    }
  })
}

test "a condition gets two cases if one won't do, and none if it never matters" with scenarios {
  with_tool(() => {
    write_file("odd", "cut = fire and (overspeed or overspeed and armed)\n")
    write_file("x.csv", "fire,overspeed,armed,cut\n0,0,1,0\n")
    stdout = run_command("add odd x.csv").stdout
    expect stdout.contains("""
      Not covered:
        cut: fire
          run fire=0 overspeed=1 armed=1 -> 0  (as session 1, x.csv:2, but overspeed=1)
          run fire=1 overspeed=1 armed=1 -> 1  (as session 1, x.csv:2, but fire=1 overspeed=1)
      """)
    expect stdout.contains("cut: armed\n    no test can cover it")
  })
}

test "of the cases that are equally near, a suggestion starts from the earliest" with scenarios {
  with_tool(() => {
    write_file("d.txt", "x = a and b and c and d\n")
    write_file("s.csv", "a,b,c,d,x\n0,0,0,0,0\n1,1,0,0,0\n0,0,1,1,0\n1,0,1,0,0\n")
    expect run_command("add d.txt s.csv") == CommandResult {
      stdout: """
        Session 1, s.csv: 4 records counted, 4 new cases.

        Not covered:
          x: a
            run a=0 b=1 c=1 d=1 -> 0  (as session 1, s.csv:4, but b=1)
            run a=1 b=1 c=1 d=1 -> 1  (as session 1, s.csv:4, but a=1 b=1)
          x: b
            run a=1 b=0 c=1 d=1 -> 0  (as session 1, s.csv:4, but a=1)
            run a=1 b=1 c=1 d=1 -> 1  (as session 1, s.csv:4, but a=1 b=1)
          x: c
            run a=1 b=1 c=0 d=1 -> 0  (as session 1, s.csv:3, but d=1)
            run a=1 b=1 c=1 d=1 -> 1  (as session 1, s.csv:3, but c=1 d=1)
          x: d
            run a=1 b=1 c=1 d=0 -> 0  (as session 1, s.csv:3, but c=1)
            run a=1 b=1 c=1 d=1 -> 1  (as session 1, s.csv:3, but c=1 d=1)

        Covered 0 of 4 conditions.

        """,
    }
  })
}

test "records that aren't counted are reported, with exit code 1" with scenarios {
  with_tool(() => {
    result = run_command("add decisions mon.csv bad.csv")
    expect result.exit_code == 1 and result.stdout.ends_with("Covered 1 of 4 conditions.\n")
    expect result.stdout.contains("""
      Session 2, bad.csv: 0 records counted, 0 new cases.
        Not counted, lines 2-3, 5: cut contradicts its expression: fire=0 overspeed=1 -> 0
        Not counted, line 4: cut needs 0, 1, true or false in the column overspeed
        Not counted, line 6: the row and the header have different numbers of cells
      """)
  })
}

test "an input with no column is reported, and costs only its own decision" with scenarios {
  with_tool(() => {
    write_file("x.csv", "fire,overspeed,cut,light\n1,0,1,0\n")
    result = run_command("add decisions x.csv")
    expect result.exit_code == 1
    expect result.stdout.starts_with("""
      Session 1, x.csv: 1 record counted, 1 new case.
        Not counted, line 2: light needs a column named armed
      """)
  })
}

test "a misspelled outcome is reported, and doesn't change the exit code" with scenarios {
  with_tool(() => {
    write_file("d.txt", "trip = a\nvent = not a\npurge = c\n")
    write_file("s.csv", "a,trip,Vent\n0,0,0\n1,1,0\n")
    expect run_command("add d.txt s.csv") == CommandResult {
      stdout: """
        Session 1, s.csv: 2 records counted, 2 new cases.
          Not read: vent has a column for each input, but none for its outcome

        Newly covered:
          trip: a
            a=0 -> 0  (session 1, s.csv:2)
            a=1 -> 1  (session 1, s.csv:3)

        Not covered:
          vent: a
            run a=0 -> 1
            run a=1 -> 0
          purge: c
            run c=0 -> 0
            run c=1 -> 1

        Covered 1 of 3 conditions.

        """,
    }
  })
}

test "a decision that's left out of a run keeps its evidence, and gains none" with scenarios {
  with_tool(() => {
    write_file("one", "light = armed and not fire\n")
    _ = run_command("add decisions tue.csv")
    expect run_command("add one mon.csv").exit_code == 0
    stdout = run_command("report decisions").stdout
    expect stdout.contains("run fire=0 overspeed=0 -> 0  (as session 1, tue.csv:2, but fire=0)\n")
    expect stdout.ends_with("Covered 1 of 4 conditions.\n")
  })
}

test "a session's name can't add a line to the report" with scenarios {
  with_tool(() => {
    _ = run_command("add decisions mon.csv")
    saved = read_file("evidence.json") else panic("nothing was saved")
    write_file("evidence.json", saved.replace("mon.csv", `mon\n\u001b.csv`))
    expect run_command("report decisions").stdout.contains("(session 1, mon\u{fffd}\u{fffd}.csv:2)")
  })
}

test "the report cites each pair, and still shows the contradictions" with scenarios {
  with_tool(() => {
    _ = run_command("add decisions mon.csv bad.csv")
    expect run_command("report decisions") == CommandResult {
      exit_code: 1,
      stdout: """
        Sessions:
          1  mon.csv  sha256:8be024b0e2f8164cedc4fde0665d70ee97d8b0e384b73edb75ad0f70d007a75a
          2  bad.csv  sha256:61da7fdbba23d29967e7eb7902a5105930079aec3bd413ed377d059c6e9315f3

        Decisions:
          cut = fire or overspeed
          light = armed and not fire

        Covered:
          light: armed
            armed=1 fire=0 -> 1  (session 1, mon.csv:2)
            armed=0 fire=0 -> 0  (session 1, mon.csv:4)

        Contradictions, which aren't counted:
          cut: fire=0 overspeed=1 -> 0  (session 2, bad.csv:2)

        Not covered:
          cut: fire
            run fire=1 overspeed=0 -> 1  (as session 1, mon.csv:2, but fire=1)
          cut: overspeed
            run fire=0 overspeed=1 -> 1  (as session 1, mon.csv:2, but overspeed=1)
          light: fire
            run armed=1 fire=1 -> 0  (as session 1, mon.csv:2, but fire=1)

        Covered 1 of 4 conditions.

        """,
    }
  })
}

test "the report exits with 0 only when all of the file's conditions are covered" with scenarios {
  with_tool(() => {
    write_file("one", "cut = fire or overspeed\n")
    write_file("wed.csv", "fire,overspeed,cut\n0,1,1\n")
    before = run_command("report one")
    expect before.exit_code == 1 and before.stdout.starts_with("No sessions have been added.\n")

    _ = run_command("add decisions mon.csv tue.csv wed.csv")
    expect run_command("report decisions").exit_code == 1
    after = run_command("report one")
    expect after.exit_code == 0
    expect after.stdout.contains("Kept, but not in the decisions file:\n  light\n")
  })
}

test "a decision that follows a comment has to be covered, even if lines end in CR" with scenarios {
  with_tool(() => {
    write_file("cr", "cut = fire  # DR-12\rlight = armed and not fire\r")
    _ = run_command("add cr mon.csv tue.csv")
    result = run_command("report cr")
    expect result.stdout.lines().last() == "Covered 2 of 3 conditions."
    expect result.exit_code == 1
  })
}

test "the report leaves out a changed decision's cases, but doesn't discard them" with scenarios {
  with_tool(() => {
    _ = run_command("add decisions mon.csv tue.csv")
    changed = run_command("report changed").stdout
    expect changed.starts_with("cut has changed, so this report leaves out its 2 cases.\n")
    expect changed.ends_with("Covered 1 of 4 conditions.\n")
    expect run_command("report decisions").stdout.ends_with("Covered 2 of 4 conditions.\n")
  })
}
