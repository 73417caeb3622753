// Saved evidence survives bad input, failures and other runs, and damaged evidence is left alone.
import sim
import server/scenarios {
  CommandResult, check_all_or_nothing, check_concurrent, read_file, run_command, start_command,
  write_file,
}
import /src/main { with_tool }

test "input that can't be used changes nothing" with scenarios {
  with_tool(() => {
    _ = run_command("add decisions mon.csv")
    before = read_file("evidence.json")
    for (contents, message) in [
      ("", "no column is named after a decision"),
      ("cut,fire,fire\n", "two columns are named fire"),
      ("fire,cut\ncut,fire\n", "line 2 is a second header, with other columns"),
      ("fire,overspeed,cut\n0,1,1\n\"", "a quote isn't closed, on line 3"),
    ] {
      write_file("x.csv", contents)
      expect run_command("add changed tue.csv x.csv")
        == CommandResult { exit_code: 2, stderr: "condcov: x.csv: {message}\n" }
    }

    expect run_command("add changed tue.csv absent")
      == CommandResult { exit_code: 2, stderr: "condcov: absent: no such file or folder\n" }
    expect run_command("add mon.csv tue.csv") == CommandResult {
      exit_code: 2,
      stderr: "condcov: mon.csv:1:1: expected a name, `=` and an expression\n",
    }

    expect read_file("evidence.json") == before
  })
}

test "a file that isn't evidence is never overwritten" with scenarios {
  with_tool(() => {
    before = read_file("tue.csv")
    expect run_command("add decisions mon.csv --evidence tue.csv").exit_code == 2
    expect read_file("tue.csv") == before
  })
}

test "evidence that cites a line where no record can be is refused, and left as it is"
    with scenarios {
  with_tool(() => {
    _ = run_command("add decisions mon.csv")
    saved = read_file("evidence.json") else panic("nothing was saved")
    edited = saved.replace(`"line": 4`, `"line": 0`)
    write_file("evidence.json", edited)
    expect run_command(each("report decisions", "add decisions tue.csv")) == CommandResult {
      exit_code: 2,
      stderr: "condcov: the evidence file can't be used: light: line 0 of session 1 can't hold a record\n",
    }

    expect read_file("evidence.json") == edited
  })
}

test "a recount that disagrees with edited evidence leaves a file that can be used" with scenarios {
  with_tool(() => {
    _ = run_command("add decisions mon.csv tue.csv")
    saved = read_file("evidence.json") else panic("nothing was saved")
    edited = saved.replace("fire or overspeed", "overspeed or fire")
    write_file("evidence.json", edited)
    write_file("swapped", "cut = overspeed or fire\nlight = armed and not fire\n")

    result = run_command("add swapped tue.csv --recount cut")
    expect run_command("report swapped").stdout.contains("light: armed\n    armed=1 fire=0 -> 1")
    expect read_file("evidence.json") == edited
    expect result == CommandResult {
      exit_code: 2,
      stderr: "condcov: the evidence file disagrees with a session: cut: two records cite the same line\n",
    }
  })
}

test "whatever fails, the evidence is the old or the new" with scenarios {
  with_tool(() => {
    if each(false, true) { _ = run_command("add decisions mon.csv") }
    check_all_or_nothing("add changed tue.csv mon.csv", reads: [
      "report decisions", "report changed",
    ])
  })
}

table Concurrent | arguments: Str {
  add_monday     | "add decisions mon.csv"
  add_tuesday    | "add decisions tue.csv"
  change         | "add changed"
  read           | "report decisions"
}

test "two commands at once act as if one ran after the other" (
  first: Concurrent,
  second: Concurrent,
) with scenarios {
  with_tool(() => check_concurrent(first.arguments, second.arguments))
}

// By this file operation, an `add` has its turn, and others have to wait.
const operation_in_turn = 14

test "an add that waited its turn keeps the evidence for an expression that changed meanwhile"
    with scenarios {
  with_tool(() => {
    write_file("d.txt", "x = a or b\n")
    write_file("corrected.txt", "x = a xor b\n")
    write_file("old.csv", "a,b,x\n1,0,1\n")
    write_file("new.csv", "a,b,x\n1,1,0\n1,0,1\n0,1,1\n")
    (first, waiting) = sim.pause_at_file_operation(
      operation_in_turn,
      1m,
      () => run_command("add corrected.txt new.csv"),
      _ => {
        process = start_command("add d.txt old.csv")
        expect process.wait_for_exit(5s) is none
        write_file("d.txt", "x = a xor b\n")
        process
      },
    )

    expect first.stdout.ends_with("Covered 2 of 2 conditions.\n")
    expect waiting?.wait_for_exit(1m) == 0
    expect run_command("report d.txt").stdout.ends_with("Covered 2 of 2 conditions.\n")
  })
}
