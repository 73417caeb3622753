import ./helpers { Formula, all_values, names_in }

fn truth_table(text: Str) -> Text {
  parsed = parse(text)
  all_values(parsed.inputs.size)
    .map(values => if parsed.root.evaluate(values) { "1" } else { "0" })
    .join("")
}

test "each operator has its truth table" {
  expect truth_table("not a") == "10"
  expect truth_table("a and b") == "0001"
  expect truth_table("a or b") == "0111"
  expect truth_table("a xor b") == "0110"
}

test "not binds tightest, and then and, xor and or" {
  expect parse("a or b xor c and not d").is_same_as(parse("a or (b xor (c and (not d)))"))
  expect parse("not a and b xor c or d").is_same_as(parse("(((not a) and b) xor c) or d"))
}

test "an input is listed once, however often it's named" {
  expect names_in(parse("n2.ok and order or not n2.ok and note")) == ["n2.ok", "order", "note"]
}

test "only a change to the names or the structure makes another expression" {
  original = parse("a and not b or c")
  expect original.is_same_as(parse(each("((a)&&!b)||c", " a AND Not b  OR c ")))
  expect not original.is_same_as(
    parse(each("a and not b or d", "a and b or c", "a and (not b or c)", "c or a and not b"))
  )
}

test "a mistake is refused, with its place" {
  expect parse("") fails SyntaxError { offset: 0, .. }
  expect parse("a and") fails SyntaxError { offset: 5, .. }
  expect parse(" a and  ") fails SyntaxError { offset: 8, .. }
  expect parse("  a b ") fails SyntaxError { offset: 4, .. }
  expect parse("a and or b") fails SyntaxError { offset: 6, .. }
  expect parse("a and true") fails SyntaxError { offset: 6, .. }
  expect parse("a and 1") fails SyntaxError { offset: 6, .. }
  expect parse("(a or b") fails SyntaxError { offset: 7, .. }
  expect parse("a b") fails SyntaxError { offset: 2, .. }
  expect parse("(".repeat(100_000)) fails SyntaxError { message: "this is nested too deeply", .. }
}

test "a comparison is one input, and binds tighter than not" {
  expect truth_table("n2 >= 12 and n2 < 55") == "0001"
  expect parse(each("not n2 != 5 and a", "!n2!=5&&a")).is_same_as(parse("(not (n2 != 5)) and a"))
}

test "repeated and opposite comparisons are one input, as first written" {
  (first, opposite) =
    each(("<", ">="), ("<=", ">"), ("==", "!="), (">=", "<"), (">", "<="), ("!=", "=="))
  expect parse("n2 {first} 55 or n2 {opposite} 55.0 or n2 {first} 5.5e1").inputs
    == parse("n2 {first} 55").inputs
  expect truth_table("n2 {first} 55 and a or n2 {opposite} 55.0 and b") == "01010011"
}

test "a change to a signal, an operator or a limit makes another expression, and a respelling doesn't" {
  original = parse("n2 > 55 and a or n2 <= 55")
  expect original.is_same_as(parse("n2>+5.50e1 && a || (n2<=055.)"))
  (from, to) = each(
    ("n2 >", "n1 >"),
    ("> 55", ">= 55"),
    ("> 55", "> 55.000000000000000001"),
    ("55", "56"),
    ("<=", ">"),
    ("n2 <=", "not n2 >"),
  )
  expect not original.is_same_as(parse(original.text.replace(from, to)))
}

test "any other form of comparison is refused, with its place" {
  expect parse("55 < n2") fails SyntaxError { offset: 0, .. }
  expect parse(
    "n1 > {each("n2", "1e1000", "- 5", "5-3", "1.2.3", "(5)", "true", "5and a")}"
  ) fails SyntaxError { offset: 5, message: "expected a number" }
  expect parse(
    each("n2 >", "n2 = 5", "n2 <> 5", "n2 => 5", "n2 > = 5", "(n2) > 5", "n2 > 1 > 0")
  ) fails SyntaxError { .. }
}

test "a signal can't be both bare and compared" {
  expect parse(each("mode or not mode > 2", "mode > 2 or mode")) fails SyntaxError {
    offset: 12,
    message: "mode is used both by itself and in a comparison",
  }
}

test "a written formula has the outcomes of the formula" (formula: Formula) {
  parsed = parse(formula.written())
  for values in all_values(parsed.inputs.size) {
    expect parsed.root.evaluate(values) == formula.holds(names_in(parsed), values)
  }
}
