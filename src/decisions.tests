test "decisions keep their order, and comments and blank lines are skipped" {
  found =
    parse("\u{feff}# Fuel\r\ncut = overspeed or fire  # DR-12\r\n\r\n  alarm=cut and not muted")
  expect found.keys() == ["cut", "alarm"]
  expect found["cut"].text == "overspeed or fire"
  expect found["alarm"].inputs == ["cut", "muted"]
}

test "a mistake is refused, with its line and column" {
  expect parse("x = a\ny = a and ?") fails Mistake { line: 2, column: 11, .. }
  expect parse("x = a\n\na and b") fails Mistake { line: 3, .. }
  expect parse("two words = a") fails Mistake { message: "expected the name of a decision", .. }
  expect parse("x = a\nx = a") fails Mistake { line: 2, message: "x is defined twice", .. }
  expect parse("latch = set or latch") fails Mistake { line: 1, .. }
  expect parse("# x = a\n") fails Mistake { message: "there are no decisions", .. }
}

test "a damaged file is read or refused, without a panic" (position: u16, new_char: Char?) {
  var chars = "x = !a && (b.c or d) # e\ny = x xor not a\n".char_list()
  at = Int(position) % chars.size
  if new_char is some(char) { chars[at] = char } else { chars.truncate(at) }
  _ = parse(chars.map(char => "{char}").join("")) catch _ { return }
}
