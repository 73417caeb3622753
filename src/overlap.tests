fn session_of(text: Str) -> Session {
  Recognized { fingerprint, open_cell, .. } = recognize(text, [])
  Session { name: "", sha256: "", fingerprint, open_cell }
}

// The session that `log` begins with, and its first and last old line.
fn old_rows(earlier: [Str], log: Str) -> (Size, Size, Size)? {
  found = try recognize(log, earlier.map(text => session_of(text))).old_rows
  (found.session, found.lines.first, found.lines.last)
}

// Later versions have to give the same one. It's the SHA-256 of 61 fe 78 ff 30 fe 31 ff.
test "a fingerprint is as it was when it was saved" {
  expect recognize("a,x\n0,1\n", []).fingerprint == Fingerprint {
    size: 8,
    sha256: "c6fddb715f17610c82180151299c9208b964b5f29081fae20305389bbc07d496",
  }
}

test "line endings are ignored inside a cell too, and so is a joined log's byte-order mark" {
  expect old_rows(["a,x\n\"p\nq\",1\na,x\n"], "a,x\r\n\"p\r\nq\",1\r\n\u{feff}a,x\r\n") == (1, 2, 4)
}

test "a line with only spaces or quotes is an empty line" {
  (plain, spaced) = ("a,x\n0,0\n1,1\n", "a,x\n \n0,0\n\"\"\n1,1\n ")
  expect old_rows([plain], spaced) == (1, 3, 5)
  expect old_rows([spaced], plain) == (1, 2, 3)
}

test "a log whose old rows were edited, cut or reordered is wholly new" {
  log = each(
    "b,x\n0,0\n1,1\n",
    "a,x\nf,0\n1,1\n",
    "a,x\n0,0\n1,10\n",
    "a,x\n0,0\n1,1,\n",
    "a,x\n00,\n1,1\n",
    "a,x\n\"0,0\"\n1,1\n",
    "a,x\n0,0,1,1\n",
    "a,x\n0,0\n,\n1,1\n",
    "a,x\n0,0\n",
    "a,x\n1,1\n0,0\n",
  )
  expect old_rows(["a,x\n0,0\n1,1\n"], log) is none
}

test "a session with only a header has no old rows" {
  expect old_rows(["a,x\n"], "a,x\n0,0\n") is none
}

test "the session with the most rows is taken, and then the earliest" {
  log = "a,x\n0,0\n1,1\n0,1\n"
  expect old_rows(["a,x\n0,0\n", "a,x\n0,0\n1,1\n", "a,x\n0,0\n1,1"], log) == (2, 2, 3)
  expect old_rows(["a,x\n0,0\n1,1", "a,x\n0,0\n1,1\n", "a,x\n0,0\n"], log) == (1, 2, 3)
  expect old_rows(["a,x\n0,0\n1,1\n1,1\n", "a,x\n0,0\n"], log) == (2, 2, 2)
}

test "a session that stops inside a row is only taken if it has the most whole rows" {
  log = "a,x\n0,0\n1,1\n0,1\n"
  expect old_rows(["a,x\n0,0\n1,", "a,x\n0,0\n"], log) == (2, 2, 2)
  expect old_rows(["a,x\n0,0\n", "a,x\n0,0\n1,1\n0"], log) == (2, 2, 3)
  expect old_rows(["a,x\n0,0\n1,0"], log) is none
}

test "an unreadable last character is continued by one of several bytes, and not by any other" {
  cut = "a,x\n0,0\n1,2\u{fffd}"
  expect old_rows([cut], "a,x\n0,0\n1,2°") == (1, 2, 2)
  expect old_rows([cut], "a,x\n0,0\n1,2\u{fffd}\n0,0\n") == (1, 2, 3)
  expect old_rows([cut], "a,x\n0,0\n1,2{each("", "000", ",°")}\n") is none
}

test "the last cell is open if its row has the header's width, and hasn't ended" {
  expect recognize("x, n2 \n\n0,{each("", "10", "10 ", "\"1\n\"")}", []).open_cell
    == Cell { line: 3, column: "n2" }
  rest = each("", "\n0", "\n0,1,2", "\n0,10\n", "\n0,10\n ", "\n0,10\n\"\"", "\n0,10\n\u{feff}")
  expect recognize("x,n2{rest}", []).open_cell is none
}

test "a log finishes each open cell that has grown in it, in a row of the header's width" {
  sessions = ["0,10", "0,1", "0,10\n", "0", "1,10"].map(row => session_of("x,n2\n{row}"))
  expect recognize("x,n2\n\n0,104", sessions).finished
    == [FinishedRow { session: 1, line: 3 }, FinishedRow { session: 2, line: 3 }]
  expect recognize("x,n2\n0,10 \n", sessions).finished == [FinishedRow { session: 2, line: 2 }]
  expect recognize("x,n2\n0,{each("104,", "10x,n2", "204")}\n", sessions).finished.is_empty()
}
