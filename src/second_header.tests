import ./decisions

// Checks a session that has `row` on line 4. The decision y and its input d have no column.
fn check_row(row: Str) {
  check("t,step, a ,b,c,x,\n\n0,idle,0,0,0,0,\n{row}\n", decisions.parse("x = a or b\ny = c or d"))
}

test "another heading, decision or input is refused in a decision's or an input's column" {
  name = each("step", "b", "y", "d", " b ", "\"b\"", "\u{feff}b", " \u{feff} b")
  row = each("0,idle,{name},0,0,0,", "0,idle,0,0,{name},0,", "0,idle,0,0,0,{name},")
  expect check_row(row) fails OtherColumns { line: 4 }
}

test "a header is refused if a column has swapped with one that's headed by a value or a blank" {
  expect check_row(each("a,step,t,b,c,x,", "t,step,a,b,c,,x")) fails OtherColumns { line: 4 }
}

test "a header that leaves the decisions' and inputs' columns in place isn't refused" {
  row = each("t,step,a,b,c,x,", "t,step,\u{feff}a, b ,\"c\",x,", "step,t,a,b,c,x,note")
  expect check_row(row) succeeds
}

test "a blank, a value and an unknown word aren't names" {
  cell = each("", " ", "t", "\u{feff}t", "B", "other")
  expect check_row(each("0,a,{cell},0,0,0,", "t,step,{cell},b,c,x,")) succeeds
}

test "a name is harmless in any other column, and in a row of another width" {
  expect check_row(each("a,b,0,0,0,0,x", "t,step,b,a,c,x", "t,step,b,a,c,x,,")) succeeds
}

test "a header that runs on from a row is refused only if it reorders the same headings" {
  expect check_row("0,idle,0,0,0,0,t,step,b,a,c,x,") fails OtherColumns { line: 4 }
  header = each("t,step,a,b,c,x,", "u,step,b,a,c,x,", "t,note,b,a,c,x,")
  expect check_row("0,idle,0,0,0,0,{header}") succeeds
}

test "a number is never a name, even if it's a heading" {
  defined = decisions.parse("x = a")
  heading = each("55", "-1.5e3")
  expect check("a,{heading},x\n{heading},0,1\n", defined) succeeds
  expect check("a,{heading},x\n{heading},a,x\n", defined) fails OtherColumns { line: 2 }
}

test "a header that leaves only numbers in the needed columns is refused if it has all their headings" {
  defined = decisions.parse(each("x = a", "x = a > 3"))
  expect check("a,x,5,6\n5,6,a,x\n", defined) fails OtherColumns { line: 2 }
  expect check("a,x,5,6\n5,1,a,\n", defined) succeeds
}
