import ./helpers { Formula, all_values }

fn truth_table(text: Str) -> Text {
  parsed = parse(text)
  all_values(parsed.inputs.size)
    .map(values => if parsed.root.evaluate(values) { "1" } else { "0" })
    .join("")
}

test "each operator has its truth table" {
  expect truth_table("not a") == "10"
  expect truth_table("a and b") == "0001"
  expect truth_table("a or b") == "0111"
  expect truth_table("a xor b") == "0110"
}

test "not binds tightest, and then and, xor and or" {
  expect parse("a or b xor c and not d").is_same_as(parse("a or (b xor (c and (not d)))"))
  expect parse("not a and b xor c or d").is_same_as(parse("(((not a) and b) xor c) or d"))
}

test "an input is listed once, however often it's named" {
  expect parse("n2.ok and order or not n2.ok and note").inputs == ["n2.ok", "order", "note"]
}

test "only a change to the names or the structure makes another expression" {
  original = parse("a and not b or c")
  expect original.is_same_as(parse(each("((a)&&!b)||c", " a AND Not b  OR c ")))
  expect not original.is_same_as(
    parse(each("a and not b or d", "a and b or c", "a and (not b or c)", "c or a and not b"))
  )
}

test "a mistake is refused, with its place" {
  expect parse("") fails SyntaxError { offset: 0, .. }
  expect parse("a and") fails SyntaxError { offset: 5, .. }
  expect parse(" a and  ") fails SyntaxError { offset: 8, .. }
  expect parse("  a b ") fails SyntaxError { offset: 4, .. }
  expect parse("a and or b") fails SyntaxError { offset: 6, .. }
  expect parse("a and true") fails SyntaxError { offset: 6, .. }
  expect parse("a and 1") fails SyntaxError { offset: 6, .. }
  expect parse("(a or b") fails SyntaxError { offset: 7, .. }
  expect parse("a b") fails SyntaxError { offset: 2, .. }
  expect parse("n2 > 55") fails SyntaxError { offset: 3, .. }
  expect parse("(".repeat(100_000)) fails SyntaxError { message: "this is nested too deeply", .. }
}

test "a written formula has the outcomes of the formula" (formula: Formula) {
  parsed = parse(formula.written())
  for values in all_values(parsed.inputs.size) {
    expect parsed.root.evaluate(values) == formula.holds(parsed.inputs, values)
  }
}
