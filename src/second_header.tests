import ./decisions

// Checks a session that has `row` on line 4. The decision y and its input d have no column.
fn check_row(row: Str) {
  check("t,step, a ,b,c,x,\n\n0,idle,0,0,0,0,\n{row}\n", decisions.parse("x = a or b\ny = c or d"))
}

test "another heading, decision or input is refused in a decision's or an input's column" {
  name = each("step", "b", "y", "d", " b ", "\"b\"", "\u{feff}b", " \u{feff} b")
  row = each("0,idle,{name},0,0,0,", "0,idle,0,0,{name},0,", "0,idle,0,0,0,{name},")
  expect check_row(row) fails OtherColumns { line: 4 }
}

test "a header is refused if a column has swapped with one that's headed by a value or a blank" {
  expect check_row(each("a,step,t,b,c,x,", "t,step,a,b,c,,x")) fails OtherColumns { line: 4 }
}

test "a header that leaves the decisions' and inputs' columns in place isn't refused" {
  row = each("t,step,a,b,c,x,", "t,step,\u{feff}a, b ,\"c\",x,", "step,t,a,b,c,x,note")
  expect check_row(row) succeeds
}

test "a blank, a value and an unknown word aren't names" {
  cell = each("", " ", "t", "\u{feff}t", "B", "other")
  expect check_row("0,a,{cell},0,0,0,") succeeds

  // Nor can they stand in for a heading.
  expect check_row("t,step,{cell},b,c,x,") fails OtherColumns { line: 4 }
}

test "a name is harmless in any other column, and in a narrower row" {
  expect check_row(each("a,b,0,0,0,0,x", "a,b,0,0,0,0,0,x", "t,step,b,a,c,x")) succeeds
}

test "a wider row is a header by its first cells or its last, and is judged by its last" {
  row = each("t,step,b,a,c,x,,", "t,step,a,b,c,x,,", "0,0,a,0,0,0,0,0", "0,0,0,0,0,0,x,0")
  expect check_row(row) fails OtherColumns { line: 4 }
  expect check_row("0,0,step,a,b,c,x,") succeeds
}

test "a header that runs on from a row is refused only if a needed column has changed" {
  header = each("t,step,b,a,c,x,", "u,step,b,a,c,x,", "t,note,b,a,c,x,")
  expect check_row("0,idle,0,0,0,0,{header}") fails OtherColumns { line: 4 }
  expect check_row("0,idle,0,0,0,0,t,step,a,b,c,x,") succeeds
}

test "text may run on before the first heading, and no other" {
  defined = decisions.parse("x = a")
  expect check("a,x\n{each("1", "1,0", "1,tr\u{feff}")}a,x\n", defined) succeeds
  expect check("a,x\n{each("a,1x", "1,a,1x", "a1,x")}\n", defined) fails OtherColumns { line: 2 }

  // That doesn't make a name of every word that ends with one.
  expect check("a,x\nn/a,0\n", defined) succeeds
}

test "a name that ends with the first heading doesn't hide that it has moved or gone" {
  row = each("raw_a,a,x", "raw_a,note,x", "0,0raw_a,a,x", "0,0,0raw_a,a,x")
  expect check("a,raw_a,x\n{row}\n", decisions.parse("x = a")) fails OtherColumns { line: 2 }
}

test "a value isn't such a name, even if it's a heading" {
  expect check("e,true,x\ntrue,0,x\n", decisions.parse("x = e")) succeeds
}

test "the same headings after a whole row are refused even if no needed column gets a whole name" {
  log = each("a,x,t\n0,0,0x,t,a\n", "a,x,5,6\n0,0,0,05,6,a,x\n")
  expect check(log, decisions.parse("x = a")) fails OtherColumns { line: 2 }
}

test "a number is never a name, even if it's a heading" {
  defined = decisions.parse("x = a")
  heading = each("55", "-1.5e3")
  expect check("a,{heading},x\n{heading},0,1\n", defined) succeeds
  expect check("a,{heading},x\n{heading},a,x\n", defined) fails OtherColumns { line: 2 }
}

test "a header that leaves only numbers in the needed columns is refused if it has all their headings" {
  defined = decisions.parse(each("x = a", "x = a > 3"))
  expect check("a,x,5,6\n5,6,a,x\n", defined) fails OtherColumns { line: 2 }
  expect check("a,x,5,6\n5,1,a,\n", defined) succeeds
}
