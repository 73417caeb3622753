// Logs that were joined into one file, so that a second header comes among the rows.
import server/scenarios { CommandResult, read_file, run_command, write_file }
import /src/decisions
import /src/helpers { digit }
import /src/intake { Intake }
import /src/ledger { Ledger }
import /src/main { with_tool }
import /src/second_header

test "joined logs whose columns have moved are refused, and nothing is saved" with scenarios {
  with_tool(() => {
    write_file("d.txt", "trip = a or b\n")
    write_file("joined.csv", "a,b,trip\n0,0,0\n1,0,1\nb,a,trip\n0,1,1\n")
    expect run_command("add d.txt joined.csv") == CommandResult {
      exit_code: 2,
      stderr: "condcov: joined.csv: line 4 is a second header, with other columns\n",
    }

    expect read_file("evidence.json") is none
  })
}

test "joined logs whose compared columns have moved are refused" with scenarios {
  with_tool(() => {
    write_file("d.txt", "trip = n1 > 101 or n2 > 104\n")
    write_file("joined.csv", "n1,n2,trip\n90,90,0\nn2,n1,trip\n110,90,1\n")
    expect run_command("add d.txt joined.csv") == CommandResult {
      exit_code: 2,
      stderr: "condcov: joined.csv: line 3 is a second header, with other columns\n",
    }
  })
}

test "a second header is refused after a cut row, with a cell too many, or with another signal"
    with scenarios {
  with_tool(() => {
    write_file("d.txt", "x = a or b\ntrip = n2 > 95\n")
    (log, line) = each(
      ("a,b,x\n0,0,0\n1,0,1\n1,0b,a,x\n0,1,1\n", 4),
      ("a,b,x\n0,0,0\n1,0,1\nb,a,x,\n0,1,1\n", 4),
      ("time,n2,trip\n1,80,0\ntime,n1,trip\n1,99,1\n", 3),
    )
    write_file("joined.csv", log)
    expect run_command("add d.txt joined.csv") == CommandResult {
      exit_code: 2,
      stderr: "condcov: joined.csv: line {line} is a second header, with other columns\n",
    }

    expect read_file("evidence.json") is none
  })
}

test "a header that runs on is refused if raw_a or a number hides that a column moved"
    with scenarios {
  with_tool(() => {
    write_file("d.txt", "x = a\n")
    (log, line) = each(
      ("a,raw_a,x\n0,0,0\n0,0raw_a,a,x\n1,0,1\n", 3),
      ("a,x,5,6\n0,0,0,05,6,a,x\n1,1,0,0\n", 2),
    )
    write_file("joined.csv", log)
    expect run_command("add d.txt joined.csv") == CommandResult {
      exit_code: 2,
      stderr: "condcov: joined.csv: line {line} is a second header, with other columns\n",
    }
  })
}

test "joined logs that were added before are skipped, but can't be recounted" with scenarios {
  with_tool(() => {
    write_file("d.txt", "x = c\n")
    write_file("joined.csv", "c,x,a,b,trip\n0,0,0,0,0\nc,x,b,a,trip\n0,0,0,1,1\n")
    expect run_command("add d.txt joined.csv").exit_code == 1
    write_file("d.txt", "x = c\ntrip = a or b\n")
    expect run_command("add d.txt joined.csv").stdout.starts_with("joined.csv is skipped")
    expect run_command("add d.txt joined.csv --recount {each("trip", "x")}") == CommandResult {
      exit_code: 2,
      stderr: "condcov: joined.csv: line 3 is a second header, with other columns\n",
    }
  })
}

test "a header that's repeated costs only its row, and other columns may hold names"
    with scenarios {
  with_tool(() => {
    write_file("d.txt", "trip = a or b\n")
    write_file("restart.csv", "step,a,b,trip\nidle,0,0,0\ntrip,1,0,1\nstep,a,b,trip\nb,0,1,1\n")
    expect run_command("add d.txt restart.csv") == CommandResult {
      exit_code: 1,
      stdout: """
        Session 1, restart.csv: 3 records counted, 3 new cases.
          Not counted, line 4: trip needs 0, 1, true or false in the column a

        Newly covered:
          trip: a
            a=0 b=0 -> 0  (session 1, restart.csv:2)
            a=1 b=0 -> 1  (session 1, restart.csv:3)
          trip: b
            a=0 b=0 -> 0  (session 1, restart.csv:2)
            a=0 b=1 -> 1  (session 1, restart.csv:5)

        Covered 2 of 2 conditions.

        """,
    }
  })
}

test "a header that runs on from a cut row costs only that row, if its columns are in place"
    with scenarios {
  with_tool(() => {
    write_file("d.txt", "x = a\n")
    write_file("joined.csv", "a,x,note\n0,0,x\n1,1a,x,remark\n1,1,a\n")
    expect run_command("add d.txt joined.csv") == CommandResult {
      exit_code: 1,
      stdout: """
        Session 1, joined.csv: 2 records counted, 2 new cases.
          Not counted, line 3: the row and the header have different numbers of cells

        Newly covered:
          x: a
            a=0 -> 0  (session 1, joined.csv:2)
            a=1 -> 1  (session 1, joined.csv:4)

        Covered 1 of 1 condition.

        """,
    }
  })
}

// Two inputs, an outcome and a column that isn't read. Some headings could pass for a row's cells.
const headers: List<List<Text>> = [
  ["a", "b", "x", "step"],
  ["a", "b", "x", "t"],
  ["a", "b", "x", ""],
  ["a", "f", "x", "T"],
  ["t", "f", "x", "step"],
  ["a", "b", "x", "2.5"],
]

test "joined logs count each value for its own input, or are refused if a needed column moved" (
  places: [u8; 4],
) {
  header = headers[each(0..headers.size)]
  (mark, space) = each(("", ""), ("\u{feff}", ""), ("\u{feff}", " "))
  order = [0, 1, 2, 3].sorted_by(column => places[column])
  second_header = mark + order.map(column => "{space}{header[column]}{space}").join(",")
  last_row = order.map(column => digit(column is 0 | 2)).join(",")
  ending = each("\n", "")
  joined = "{header.join(",")}\n0,0,0,0\n0,0,0,0{ending}{second_header}\n{last_row}\n"

  var intake = Intake.new(Ledger.new(), decisions.parse("x = {header[0]} or {header[1]}"))
  intake.add_session("log", joined, []) catch _ {
    expect order != [0, 1, 2, 3]
    return
  }

  expect intake.ledger.evidence["x"].cases.keys() == [[false, false], [true, false]]
  expect order == [0, 1, 2, 3]
}

test "wherever the first log stops, joined logs are read if and only if the needed columns stay" (
  first_places: [u8; 4],
  second_places: [u8; 4]?,
  renamed: u8?,
) {
  names: List<Text> = ["a", "b", "x", each("time", "raw_a")]
  first = [0, 1, 2, 3].sorted_by(at => first_places[at]).map(at => copy names[at])
  var second =
    [0, 1, 2, 3].sorted_by(at => (second_places else first_places)[at]).map(at => copy names[at])

  // With `raw_a` first and `a` gone, nothing tells it from `a` after some text.
  if renamed is some(at) and second[0] != "raw_a" { second[Int(at) % 4] = "other" }

  last_row = second.map(heading => digit(heading is "a" | "x")).join(",")
  stays = ["a", "b", "x"].all(name => first.find(name) == second.find(name))
  for cut in 0..="0,0,0,0\n".size {
    joined = "{first.join(",")}\n0,0,0,0\n{"0,0,0,0\n"[..cut]}{second.join(",")}\n{last_row}\n"
    var intake = Intake.new(Ledger.new(), decisions.parse("x = a or b"))
    if stays {
      intake.add_session("log", joined, [])
      expect intake.ledger.evidence["x"].cases.keys() == [[false, false], [true, false]]
    } else {
      expect intake.add_session("log", joined, []) fails second_header.OtherColumns { .. }
    }
  }
}
