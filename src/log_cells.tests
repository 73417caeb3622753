test "a value is a number equal to 1 or 0, or true, false, t or f, and nothing else" {
  expect parse_value(each("1", " 1 ", "TRUE", "true", "T", "t")) == true
  expect parse_value(each("0", "False", "F", "f")) == false
  expect parse_value(each("", "2", "-1", "0.5", "NaN", "tr")) is none
  expect parse_value(each("1.000", "+1", "01", "1.", " 10e-1 ", ".1E+001")) == true
  expect parse_value(each("0.000", "-0", ".0", "0e999")) == false
  expect parse_value(each("1.00000000000000000001", "1e-999", "1e0000", "18446744073709551617"))
    is none
}
