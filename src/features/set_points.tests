// The set points that `--margin` adds to suggestions.
import server/scenarios { CommandResult, read_file, run_command, write_file }
import /src/main { with_tool }

test "a margin gives set points, for that run alone" with scenarios {
  with_tool(() => {
    write_file("d.txt", "ignite = n2 >= 12 and n2 < 55 and start\n")
    write_file("rig.csv", "n2,start,ignite\n8.50,1,0\n12,1,1\n")

    expect run_command("add d.txt rig.csv --margin n2=0.5") == CommandResult {
      stdout: """
        Session 1, rig.csv: 2 records counted, 2 new cases.

        Newly covered:
          ignite: n2>=12
            n2<12 n2<55 start=1 -> 0  (session 1, rig.csv:2, n2=8.50)
            n2>=12 n2<55 start=1 -> 1  (session 1, rig.csv:3, n2=12)

        Not covered:
          ignite: n2<55
            run n2>=12 n2>=55 start=1 -> 0  (as session 1, rig.csv:3, but n2>=55)  set n2=55.5
          ignite: start
            run n2>=12 n2<55 start=0 -> 0  (as session 1, rig.csv:3, but start=0)

        Covered 1 of 3 conditions.

        """,
    }

    expect run_command("report d.txt") == CommandResult {
      exit_code: 1,
      stdout: """
        Sessions:
          1  rig.csv  sha256:3c37efa733b3d12a1f3b37dd7783c6a86eb5af0e0d8a76ecc460e4d9e4955875

        Decisions:
          ignite = n2 >= 12 and n2 < 55 and start

        Covered:
          ignite: n2>=12
            n2<12 n2<55 start=1 -> 0  (session 1, rig.csv:2, n2=8.50)
            n2>=12 n2<55 start=1 -> 1  (session 1, rig.csv:3, n2=12)

        Not covered:
          ignite: n2<55
            run n2>=12 n2>=55 start=1 -> 0  (as session 1, rig.csv:3, but n2>=55)
          ignite: start
            run n2>=12 n2<55 start=0 -> 0  (as session 1, rig.csv:3, but start=0)

        Covered 1 of 3 conditions.

        """,
    }
  })
}

test "a set point follows its comparison as it's printed, and needs a margin" with scenarios {
  with_tool(() => {
    write_file("d.txt", "leak = flow > .1 and not oat < -4e1\nhot = egt > 950\n")

    expect run_command("report d.txt --margin flow=.20 --margin oat=4E+001") == CommandResult {
      exit_code: 1,
      stdout: """
        No sessions have been added.

        Decisions:
          leak = flow > .1 and not oat < -4e1
          hot = egt > 950

        Not covered:
          leak: flow>0.1
            run flow<=0.1 oat>=-40 -> 0  set flow=-0.1
            run flow>0.1 oat>=-40 -> 1  set flow=0.3
          leak: oat<-40
            run flow>0.1 oat>=-40 -> 1  set oat=0
            run flow>0.1 oat<-40 -> 0  set oat=-80
          hot: egt>950
            run egt<=950 -> 0
            run egt>950 -> 1

        Covered 0 of 3 conditions.

        """,
    }
  })
}

test "set points are exact, and only for the condition to be covered" with scenarios {
  with_tool(() => {
    write_file(
      "d.txt",
      "crank = mode == 3 and start\nlive = mode != 7\ntrip = n2 > 104 or n2 > 95 and hot\n",
    )
    write_file("s.csv", "mode,start,n2,hot,crank,live,trip\n3,1,80,0,1,1,0\n")

    expect run_command("add d.txt s.csv --margin mode=1 --margin n2=1e-20") == CommandResult {
      stdout: """
        Session 1, s.csv: 3 records counted, 3 new cases.

        Not covered:
          crank: mode==3
            run mode!=3 start=1 -> 0  (as session 1, s.csv:2, but mode!=3)  set mode=4
          crank: start
            run mode==3 start=0 -> 0  (as session 1, s.csv:2, but start=0)
          live: mode!=7
            run mode==7 -> 0  (as session 1, s.csv:2, but mode==7)  set mode=7
          trip: n2>104
            run n2<=104 n2>95 hot=0 -> 0  (as session 1, s.csv:2, but n2>95)  set n2=103.99999999999999999999
            run n2>104 n2>95 hot=0 -> 1  (as session 1, s.csv:2, but n2>104 n2>95)  set n2=104.00000000000000000001
          trip: n2>95
            run n2<=104 n2<=95 hot=1 -> 0  (as session 1, s.csv:2, but hot=1)  set n2=94.99999999999999999999
            run n2<=104 n2>95 hot=1 -> 1  (as session 1, s.csv:2, but n2>95 hot=1)  set n2=95.00000000000000000001
          trip: hot
            run n2<=104 n2>95 hot=0 -> 0  (as session 1, s.csv:2, but n2>95)
            run n2<=104 n2>95 hot=1 -> 1  (as session 1, s.csv:2, but n2>95 hot=1)

        Covered 0 of 6 conditions.

        """,
    }
  })
}

test "a set point is left out if it would run another case than its line's" with scenarios {
  with_tool(() => {
    write_file("d.txt", "trip = n2 > 104 or n2 > 95 and hot\nwarn = n2 > 95\n")
    expect run_command("add d.txt --margin n2=9") == CommandResult {
      stdout: """
        Not covered:
          trip: n2>104
            run n2<=104 n2>95 hot=0 -> 0
            run n2>104 n2>95 hot=0 -> 1  set n2=113
          trip: n2>95
            run n2<=104 n2<=95 hot=1 -> 0  set n2=86
            run n2<=104 n2>95 hot=1 -> 1  set n2=104
          trip: hot
            run n2<=104 n2>95 hot=0 -> 0
            run n2<=104 n2>95 hot=1 -> 1
          warn: n2>95
            run n2<=95 -> 0  set n2=86
            run n2>95 -> 1  set n2=104

        Covered 0 of 4 conditions.

        """,
    }

    wider = run_command("add d.txt --margin n2=10").stdout
    expect wider.contains("run n2<=104 n2>95 hot=1 -> 1\n  trip: hot\n")
    expect wider.contains("run n2>95 -> 1  set n2=105\n")
  })
}

test "a margin wider than the gap between two limits gives no set point there" with scenarios {
  with_tool(() => {
    write_file("d.txt", "trip = n2 > 104 or n2 > 95 and hot\nidle = a or a and b\n")
    expect run_command("add d.txt --margin n2=10") == CommandResult {
      stdout: """
        Not covered:
          trip: n2>104
            run n2<=104 n2>95 hot=0 -> 0
            run n2>104 n2>95 hot=0 -> 1  set n2=114
          trip: n2>95
            run n2<=104 n2<=95 hot=1 -> 0  set n2=85
            run n2<=104 n2>95 hot=1 -> 1
          trip: hot
            run n2<=104 n2>95 hot=0 -> 0
            run n2<=104 n2>95 hot=1 -> 1
          idle: a
            run a=0 b=0 -> 0
            run a=1 b=0 -> 1
          idle: b
            no test can cover it, since it never changes the expression's outcome

        Covered 0 of 5 conditions.

        """,
    }
  })
}

test "a margin that's refused saves nothing" with scenarios {
  with_tool(() => {
    write_file("d.txt", "ignite = n2 >= 12 and n2 < 55 and start\n")
    write_file("rig.csv", "n2,start,ignite\n8.50,1,0\n12,1,1\n")

    expect run_command("add d.txt rig.csv --margin n2=0.0") == CommandResult {
      exit_code: 2,
      stderr: "condcov: --margin: the margin for `n2` has to be above 0\n",
    }

    expect run_command("add d.txt rig.csv --margin start=1") == CommandResult {
      exit_code: 2,
      stderr: "condcov: --margin: no decision compares `start` with a limit\n",
    }

    expect run_command("add d.txt rig.csv --margin n2=1 --margin n2=1")
      == CommandResult { exit_code: 2, stderr: "condcov: --margin: `n2` is given twice\n" }

    expect read_file("evidence.json") is none
    expect run_command("add d.txt rig.csv --margin n2=+5.") == CommandResult {
      stdout: """
        Session 1, rig.csv: 2 records counted, 2 new cases.

        Newly covered:
          ignite: n2>=12
            n2<12 n2<55 start=1 -> 0  (session 1, rig.csv:2, n2=8.50)
            n2>=12 n2<55 start=1 -> 1  (session 1, rig.csv:3, n2=12)

        Not covered:
          ignite: n2<55
            run n2>=12 n2>=55 start=1 -> 0  (as session 1, rig.csv:3, but n2>=55)  set n2=60
          ignite: start
            run n2>=12 n2<55 start=0 -> 0  (as session 1, rig.csv:3, but start=0)

        Covered 1 of 3 conditions.

        """,
    }
  })
}

test "both commands name --margin when they refuse one, and discard nothing" with scenarios {
  with_tool(() => {
    write_file("old.txt", "x = n2 > 1\nhot = egt > 950\n")
    write_file("new.txt", "x = n2 > 2\n")
    write_file("s.csv", "n2,egt,x,hot\n0,0,0,0\n")
    expect run_command("add old.txt s.csv").exit_code == 0
    before = read_file("evidence.json")
    for command in ["add new.txt s.csv", "report new.txt"] {
      for margin in ["", "n2", "n2 0.5", "n2= 0.5", "n2 = 0.5", "n2=-1", "egt=1"] {
        result = run_command("{command} --margin {margin}")
        expect result.exit_code == 2 and result.stdout == "" and result.stderr.contains("--margin")
      }
    }

    expect read_file("evidence.json") == before
    expect run_command("report new.txt s.csv").stderr.contains("too many arguments for DECISIONS")
  })
}

table Step    | arguments: Str {
  add_low     | "add d.txt low.csv"
  add_high    | "add d.txt high.csv"
  add_faulty  | "add d.txt faulty.csv"
  add_missing | "add d.txt low.csv absent.csv"
  move_limit  | "add moved.txt high.csv --recount ignite"
  show        | "report d.txt"
  show_moved  | "report moved.txt"
}

test "a margin changes nothing that's saved or printed but the set points, nor the exit code" (
  steps: [Step; 4],
  margin: (u8, i8),
) with scenarios {
  set_time_limit(120s)
  with_tool(() => {
    write_file("d.txt", "ignite = n2 >= 12 and n2 < 55\n")
    write_file("moved.txt", "ignite = n2 >= 12 and n2 < 56\n")
    write_file("low.csv", "n2,ignite\n11.9,0\n12,1\n")
    write_file("high.csv", "n2,ignite\n54.9,1\n55,0\n")
    write_file("faulty.csv", "n2,ignite\nNaN,1\n55,1\n")
    for step in steps {
      plain = run_command(step.arguments)
      result = run_command("{step.arguments} -e other.json --margin n2={margin.0}.5e{margin.1}")
      stdout = result.stdout.lines().map(line => "{line.cut_text("  set n2=").0}\n").join("")
      expect CommandResult { ..result, stdout } == plain
      expect read_file("other.json") == read_file("evidence.json")
    }
  })
}
