import ./helpers { Formula, names_in }

test "decisions keep their order, and comments and blank lines are skipped" {
  found =
    parse("\u{feff}# Fuel\r\ncut = overspeed or fire  # DR-12\r\n\r\n  alarm=cut and not muted")
  expect found.keys() == ["cut", "alarm"]
  expect found["cut"].text == "overspeed or fire"
  expect names_in(found["alarm"]) == ["cut", "muted"]
}

// All that end a line, according to Unicode.
table Ending          | written: Str {
  lf                  | "\n"
  cr_lf               | "\r\n"
  cr                  | "\r"
  vertical_tab        | "\u{b}"
  form_feed           | "\u{c}"
  next_line           | "\u{85}"
  line_separator      | "\u{2028}"
  paragraph_separator | "\u{2029}"
}

data Line { formula: Formula?, has_comment: Bool, ending: Ending }

test "each decision that's written is read, whatever comments and line endings are around it" (
  lines: List<Line>,
) {
  var text = "", written = List<(Text, Text)>()
  for at, line in lines {
    if line.formula is some(formula) {
      text.add("x{at} = {formula.written()}")
      written.push(("x{at}", formula.written()))
    }

    text.add(if line.has_comment { " # was = a # or b" } else { " " })
    text.add(line.ending.written)
  }

  written.push(("last", "a"))
  expect parse("{text}last = a").map((name, found) => (name, found.text)) == written
  expect parse("{text}a mistake") fails Mistake { line, .. } and line == lines.size + 1
}

test "a mistake is refused, with its line and column" {
  expect parse("x = a\ny = a and ?") fails Mistake { line: 2, column: 11, .. }
  expect parse("x = a\n\na and b") fails Mistake { line: 3, .. }
  expect parse("two words = a") fails Mistake { message: "expected the name of a decision", .. }
  expect parse("x = a\nx = a") fails Mistake { line: 2, message: "x is defined twice", .. }
  expect parse("latch = set or latch") fails Mistake { line: 1, .. }
  expect parse("trip = trip > 0") fails Mistake { line: 1, .. }
  expect parse("x = n2 >= 5 or n2 == ?") fails Mistake { line: 1, column: 22, .. }
  expect parse("# x = a\n") fails Mistake { message: "there are no decisions", .. }
}

test "a damaged file is read or refused, without a panic" (position: u16, new_char: Char?) {
  var chars = "x = !a && (b.c or d) # e\ny = x xor not a >= -1.5e3\n".char_list()
  at = Int(position) % chars.size
  if new_char is some(char) { chars[at] = char } else { chars.truncate(at) }
  _ = parse(chars.map(char => "{char}").join("")) catch _ { return }
}
