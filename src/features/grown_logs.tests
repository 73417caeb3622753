// Logs that begin with the rows of an earlier session, since they've grown or been saved again.
import server/scenarios { CommandResult, read_file, run_command, write_file }
import /src/main { with_tool }

test "a log that's grown or saved again counts its old rows only for --recount" with scenarios {
  with_tool(() => {
    write_file("old.txt", "trip = a or b\n")
    write_file("new.txt", "trip = a xor b\n")
    write_file("mon.csv", "time,a,b,trip\n1,0,0,0\n2,1,0,1\n3,0,1,1\n")
    write_file("resaved.csv", "time,a,b,trip\r\n\r\n1,\"0\",0,0\r\n2, 1,0,1\r\n3,0,1,1")
    write_file("grown.csv", "time,a,b,trip\n1,0,0,0\n2,1,0,1\n3,0,1,1\n4,1,1,0\n")
    write_file("longer.csv", "time,a,b,trip\n1,0,0,0\n2,1,0,1\n3,0,1,1\n4,1,1,0\n5,0,0,0\n")
    expect run_command("add old.txt mon.csv") == CommandResult {
      stdout: """
        Session 1, mon.csv: 3 records counted, 3 new cases.

        Newly covered:
          trip: a
            a=0 b=0 -> 0  (session 1, mon.csv:2)
            a=1 b=0 -> 1  (session 1, mon.csv:3)
          trip: b
            a=0 b=0 -> 0  (session 1, mon.csv:2)
            a=0 b=1 -> 1  (session 1, mon.csv:4)

        Covered 2 of 2 conditions.

        """,
    }

    expect run_command("add new.txt resaved.csv grown.csv") == CommandResult {
      stdout: """
        trip has changed, which discards its 3 cases.
        Session 2, resaved.csv: 0 records counted, 0 new cases.
          Added before, lines 3-5: the rows of session 1
        Session 3, grown.csv: 1 record counted, 1 new case.
          Added before, lines 2-4: the rows of session 1

        Not covered:
          trip: a
            run a=0 b=1 -> 1  (as session 3, grown.csv:5, but a=0)
          trip: b
            run a=1 b=0 -> 1  (as session 3, grown.csv:5, but b=0)

        Covered 0 of 2 conditions.

        """,
    }

    expect run_command("add new.txt longer.csv --recount trip") == CommandResult {
      stdout: """
        Session 4, longer.csv: 5 records counted, 3 new cases.
          Added before, lines 2-5: the rows of session 3

        Newly covered:
          trip: a
            a=0 b=0 -> 0  (session 4, longer.csv:2)
            a=1 b=0 -> 1  (session 4, longer.csv:3)
          trip: b
            a=1 b=1 -> 0  (session 3, grown.csv:5)
            a=1 b=0 -> 1  (session 4, longer.csv:3)

        Covered 2 of 2 conditions.

        """,
    }
  })
}

test "rows from earlier in the same command are old, and aren't listed again" with scenarios {
  with_tool(() => {
    write_file("d.txt", "trip = a\n")
    write_file("noon.csv", "a,trip\n0,1\n")
    write_file("evening.csv", "a,trip\n0,1\n0,0\n1,0\n1,1\n")
    expect run_command("add d.txt noon.csv evening.csv") == CommandResult {
      exit_code: 1,
      stdout: """
        Session 1, noon.csv: 0 records counted, 0 new cases.
          Not counted, line 2: trip contradicts its expression: a=0 -> 1
        Session 2, evening.csv: 2 records counted, 2 new cases.
          Added before, line 2: the rows of session 1
          Not counted, line 4: trip contradicts its expression: a=1 -> 0

        Newly covered:
          trip: a
            a=0 -> 0  (session 2, evening.csv:3)
            a=1 -> 1  (session 2, evening.csv:5)

        Covered 1 of 1 condition.

        """,
    }
  })
}

test "a session tells what was added before, then not read, then not counted" with scenarios {
  with_tool(() => {
    write_file("d.txt", "trip = a\nvent = not a\n")
    write_file("one.csv", "a,trip,Vent\n0,0,0\n")
    write_file("two.csv", "a,trip,Vent\n0,0,0\n1,0,0\n")
    expect run_command("add d.txt one.csv two.csv").stdout.contains("""
      Session 2, two.csv: 0 records counted, 0 new cases.
        Added before, line 2: the rows of session 1
        Not read: vent has a column for each input, but none for its outcome
        Not counted, line 3: trip contradicts its expression: a=1 -> 0
      """)
  })
}

test "a new log under an old name is a new session, even in Latin-1" with scenarios {
  with_tool(() => {
    _ = run_command("add decisions mon.csv")
    write_file("mon.csv", concat(["EGT ", [u8(0xb0)], "C,fire,overspeed,cut\n612,1,0,1\n"]))
    expect run_command("add decisions mon.csv").stdout.contains("-> 1  (session 2, mon.csv:2)")
  })
}

test "a session that was saved without a fingerprint is known by its bytes alone" with scenarios {
  with_tool(() => {
    sha256 = "8be024b0e2f8164cedc4fde0665d70ee97d8b0e384b73edb75ad0f70d007a75a"
    write_file(
      "evidence.json",
      `{"sessions":[{"name":"m","sha256":"` + sha256 + `"}],"decisions":[]}`,
    )
    write_file("grown.csv", ((read_file("mon.csv") else panic("no such file")).bytes) + "\n")
    expect run_command("add decisions mon.csv grown.csv").stdout.starts_with("""
      mon.csv is skipped, since it's the same as session 1.
      Session 2, grown.csv: 6 records counted, 3 new cases.

      Newly covered:
      """)
  })
}
