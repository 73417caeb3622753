// Decisions that compare readings with limits.
import server/scenarios { CommandResult, run_command, write_file }
import /src/main { with_tool }

test "comparisons are cited with their readings, and only a moved limit discards them"
    with scenarios {
  with_tool(() => {
    write_file("d.txt", "ignite = n2 >= 12 and n2 < 55 and start\n")
    write_file(
      "rig.csv",
      """
        time,n2,start,ignite
        0.0,8.50,1,0
        0.5,12,1,1
        1.0,54.99,1,1
        1.5,NaN,1,1

        """,
    )
    write_file("more.txt", "ignite = n2>=1.2e1 && n2<055.0 && start\nhot = egt > 950.50\n")
    write_file(
      "tue.csv",
      """
        n2,egt,start,ignite,hot
        3.0E+001,950.5,0.000,0.000,0.000
        55,"951",1.000,1.000,1.000
         55.000 ,,1.000,0.000,

        """,
    )
    write_file("moved.txt", "ignite = n2 >= 12 and n2 < 55 and start\nhot = egt > 960\n")
    write_file("wed.csv", "egt,hot\n955,0\n")

    expect run_command("add d.txt rig.csv") == CommandResult {
      exit_code: 1,
      stdout: """
        Session 1, rig.csv: 3 records counted, 2 new cases.
          Not counted, line 5: ignite needs a number in the column n2

        Newly covered:
          ignite: n2>=12
            n2<12 n2<55 start=1 -> 0  (session 1, rig.csv:2, n2=8.50)
            n2>=12 n2<55 start=1 -> 1  (session 1, rig.csv:3, n2=12)

        Not covered:
          ignite: n2<55
            run n2>=12 n2>=55 start=1 -> 0  (as session 1, rig.csv:3, but n2>=55)
          ignite: start
            run n2>=12 n2<55 start=0 -> 0  (as session 1, rig.csv:3, but start=0)

        Covered 1 of 3 conditions.

        """,
    }

    expect run_command("add more.txt tue.csv") == CommandResult {
      exit_code: 1,
      stdout: """
        Session 2, tue.csv: 4 records counted, 4 new cases.
          Not counted, line 3: ignite contradicts its expression: n2>=12 n2>=55 start=1 -> 1

        Newly covered:
          ignite: n2<55
            n2>=12 n2<55 start=1 -> 1  (session 1, rig.csv:3, n2=12)
            n2>=12 n2>=55 start=1 -> 0  (session 2, tue.csv:4, n2=55.000)
          ignite: start
            n2>=12 n2<55 start=1 -> 1  (session 1, rig.csv:3, n2=12)
            n2>=12 n2<55 start=0 -> 0  (session 2, tue.csv:2, n2=3.0E+001)
          hot: egt>950.5
            egt<=950.5 -> 0  (session 2, tue.csv:2, egt=950.5)
            egt>950.5 -> 1  (session 2, tue.csv:3, egt=951)

        Covered 4 of 4 conditions.

        """,
    }

    expect run_command("report more.txt") == CommandResult {
      stdout: """
        Sessions:
          1  rig.csv  sha256:65e5985aa46f61b6c4866b8bce80f0767a8e5ec553fcd6ce609722d56f539ba8
          2  tue.csv  sha256:514eb1a58b28ac8fb621fc62b0cae7d4b9ef4a1f042271b5c0703fb62b95792c

        Decisions:
          ignite = n2>=1.2e1 && n2<055.0 && start
          hot = egt > 950.50

        Covered:
          ignite: n2>=12
            n2<12 n2<55 start=1 -> 0  (session 1, rig.csv:2, n2=8.50)
            n2>=12 n2<55 start=1 -> 1  (session 1, rig.csv:3, n2=12)
          ignite: n2<55
            n2>=12 n2<55 start=1 -> 1  (session 1, rig.csv:3, n2=12)
            n2>=12 n2>=55 start=1 -> 0  (session 2, tue.csv:4, n2=55.000)
          ignite: start
            n2>=12 n2<55 start=1 -> 1  (session 1, rig.csv:3, n2=12)
            n2>=12 n2<55 start=0 -> 0  (session 2, tue.csv:2, n2=3.0E+001)
          hot: egt>950.5
            egt<=950.5 -> 0  (session 2, tue.csv:2, egt=950.5)
            egt>950.5 -> 1  (session 2, tue.csv:3, egt=951)

        Contradictions, which aren't counted:
          ignite: n2>=12 n2>=55 start=1 -> 1  (session 2, tue.csv:3, n2=55)

        Covered 4 of 4 conditions.

        """,
    }

    expect run_command("add moved.txt wed.csv") == CommandResult {
      stdout: """
        hot has changed, which discards its 2 cases.
        Session 3, wed.csv: 1 record counted, 1 new case.

        Not covered:
          hot: egt>960
            run egt>960 -> 1  (as session 3, wed.csv:2, but egt>960)

        Covered 3 of 4 conditions.

        """,
    }
  })
}

test "readings are compared exactly, and opposite comparisons are one condition" with scenarios {
  with_tool(() => {
    write_file(
      "d.txt",
      """
        leak = flow > .1 and not oat < -4e1
        bleed = n2 > 55 and surge or n2 <= 55.0 and crank

        """,
    )
    write_file(
      "s.csv",
      """
        oat,flow,n2,surge,crank,leak,bleed
        -40,0.1,60,1,0,0,1
        -40.0,0.10000000000000000001,55,1,0,1,0
        -40.5,5.,55,1,1,0,1

        """,
    )

    expect run_command("add d.txt s.csv") == CommandResult {
      stdout: """
        Session 1, s.csv: 6 records counted, 6 new cases.

        Newly covered:
          leak: flow>0.1
            flow<=0.1 oat>=-40 -> 0  (session 1, s.csv:2, flow=0.1 oat=-40)
            flow>0.1 oat>=-40 -> 1  (session 1, s.csv:3, flow=0.10000000000000000001 oat=-40.0)
          leak: oat<-40
            flow>0.1 oat>=-40 -> 1  (session 1, s.csv:3, flow=0.10000000000000000001 oat=-40.0)
            flow>0.1 oat<-40 -> 0  (session 1, s.csv:4, flow=5. oat=-40.5)
          bleed: n2>55
            n2>55 surge=1 crank=0 -> 1  (session 1, s.csv:2, n2=60)
            n2<=55 surge=1 crank=0 -> 0  (session 1, s.csv:3, n2=55)
          bleed: crank
            n2<=55 surge=1 crank=0 -> 0  (session 1, s.csv:3, n2=55)
            n2<=55 surge=1 crank=1 -> 1  (session 1, s.csv:4, n2=55)

        Not covered:
          bleed: surge
            run n2>55 surge=0 crank=0 -> 0  (as session 1, s.csv:2, but surge=0)

        Covered 4 of 5 conditions.

        """,
    }
  })
}

test "only cases that some readings could give are suggested" with scenarios {
  with_tool(() => {
    write_file(
      "d.txt",
      """
        trip = n2 > 104 or n2 > 95 and hot
        warn = n2 > 95 or n2 > 104
        crank = mode == 1 or mode == 3

        """,
    )
    write_file("s.csv", "n2,hot,mode,trip,warn,crank\n80,0,1,0,0,1\n")

    expect run_command("add d.txt s.csv") == CommandResult {
      stdout: """
        Session 1, s.csv: 3 records counted, 3 new cases.

        Not covered:
          trip: n2>104
            run n2<=104 n2>95 hot=0 -> 0  (as session 1, s.csv:2, but n2>95)
            run n2>104 n2>95 hot=0 -> 1  (as session 1, s.csv:2, but n2>104 n2>95)
          trip: n2>95
            run n2<=104 n2<=95 hot=1 -> 0  (as session 1, s.csv:2, but hot=1)
            run n2<=104 n2>95 hot=1 -> 1  (as session 1, s.csv:2, but n2>95 hot=1)
          trip: hot
            run n2<=104 n2>95 hot=0 -> 0  (as session 1, s.csv:2, but n2>95)
            run n2<=104 n2>95 hot=1 -> 1  (as session 1, s.csv:2, but n2>95 hot=1)
          warn: n2>95
            run n2>95 n2<=104 -> 1  (as session 1, s.csv:2, but n2>95)
          warn: n2>104
            no test can cover it, since no readings let it change the outcome alone
          crank: mode==1
            run mode!=1 mode!=3 -> 0  (as session 1, s.csv:2, but mode!=1)
          crank: mode==3
            run mode!=1 mode!=3 -> 0  (as session 1, s.csv:2, but mode!=1)
            run mode!=1 mode==3 -> 1  (as session 1, s.csv:2, but mode!=1 mode==3)

        Covered 0 of 7 conditions.

        """,
    }
  })
}

test "a signal that's both bare and compared is a mistake in the decisions file" with scenarios {
  with_tool(() => {
    write_file("mixed.txt", "crank = mode or mode > 2\n")
    expect run_command("report mixed.txt") == CommandResult {
      exit_code: 2,
      stderr: "condcov: mixed.txt:1:17: mode is used both by itself and in a comparison\n",
    }
  })
}
