import ./number { plain_text }

// The margins that the arguments give, or why they're refused.
fn parsed(arguments: List<Text>) -> Text {
  defined = decisions.parse("ignite = n2 >= 12 and start and mode\ncrank = mode == 3")
  margins = parse(arguments, defined) catch e { return e.reason }
  margins.map((signal, margin) => "{signal}={plain_text(margin)}").join(" ")
}

test "a margin is any number above 0, for a signal that some decision compares" {
  expect parsed([]) == ""
  expect parsed(["n2={each("0.5", ".50", "+5.e-1", "5E-001")}"]) == "n2=0.5"
  expect parsed(["mode=4E+001", "n2=1e-999"]) == "mode=40 n2=0.{"0".repeat(998)}1"
}

test "any other value is refused" {
  value = each("0", "0.0", "-0", "0e5", "-1", "-1e-999")
  expect parsed(["mode=1", "n2={value}"]) == "the margin for `n2` has to be above 0"
}

test "any other form is refused" {
  argument =
    each("", "n2", "1", "n2=", "n2==1", "n2= 1", "n2=5%", "n2=inf", "n2=1e1000", "n2=1,mode=1")
  expect parsed([argument]) == "expected SIGNAL=NUMBER, but got `{argument}`"
}

test "a signal that no decision compares is refused" {
  signal = each("start", "ignite", "egt", "N2", "n2 ", "n2>", "")
  expect parsed(["{signal}=1"]) == "no decision compares `{signal}` with a limit"
}

test "a signal that's given twice is refused, even with the same margin" {
  expect parsed(["n2=1", "mode=1", "n2={each(1, 2)}"]) == "`n2` is given twice"
}
