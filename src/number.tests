import ./helpers { number_of }

test "a number is the same however it's spelled" {
  expect number_of(each("55.", "+55", "055.0", "5.50e1", ".55E+002", "550e-1")) == number_of("55")
  expect number_of(each("-0", "+0.", ".0", "-0e-999")) == number_of("0")
}

test "nothing else is a number" {
  expect parse_number(each("", "NaN", "inf", "Infinity", "true", "0x1", "1_0", "1,0", "１")) is none
  expect parse_number(each("1e1000", "1e-0001", "1E+0000", " 1", "1 ", "- 1", "1e 1")) is none
}

// A number has an optional sign, digits with an optional point, and an optional exponent of one to
// three digits, which may have a sign too. This grammar uses none of the program's code.
fn is_number(word: Str) -> Bool {
  lower = word.lower_ascii()
  (mantissa, exponent) = lower.cut('e')
  digits = unsigned(mantissa).replace_first(".", "")
  power = unsigned(exponent else "0")
  digits.size > 0 and 1 <= power.size <= 3 and (digits + power).bytes.all(byte => byte.is_digit())
}

fn unsigned(word: Str) -> Str {
  if word.get(0) is some('+' | '-') { word[1..] } else { word }
}

test "every short word is a number just if the grammar says so" {
  var words: List<Text> = [""]
  for _ in 0..6 {
    words = words.flat_map(word => "07.e+-".char_list().map(next => "{word}{next}"))
    for word in words { expect (parse_number(word) is not none) == is_number(word) }
  }
}

test "numbers are compared exactly, however many digits they have" {
  zeros = "0".repeat(10_000)
  rising: List<Text> = [
    "-1{zeros}",
    "-9e999",
    "-40.5",
    "-4e1",
    "-1e-999",
    "0",
    "0.{zeros}1",
    "1e-999",
    "0.1",
    "0.10000000000000000001",
    "1",
    "1.{zeros}1",
    "9007199254740992",
    "9007199254740993",
    "9e999",
    "1{zeros}",
  ]
  for at, first in rising {
    for other_at, second in rising {
      expect number_of(first).compare(number_of(second)) == (at - other_at).sign()
    }
  }
}

fn shortest(word: Str) -> Text { plain_text(number_of(word)) }

test shortest {
  "5.50e1"     => "55"
  ".5"         => "0.5"
  "-0"         => "0"
  "+1.2E+003"  => "1200"
  "-0950.50"   => "-950.5"
  "-5e-3"      => "-0.005"
  "100.001"    => "100.001"
  "1e999"      => "1{"0".repeat(999)}"
  "-1.25e-999" => "-0.{"0".repeat(998)}125"
}

test "a number that's printed reads back the same" (digits: i32, exponent: i8) {
  number = number_of("{digits}e{exponent}")
  expect number_of(plain_text(number)) == number and not plain_text(number).contains("e")
}

fn sum_and_difference(first: Str, second: Str) -> (Text, Text) {
  (left, right) = (number_of(first), number_of(second))
  (plain_text(sum(left, right)), plain_text(difference(left, right)))
}

test "sums and differences carry, borrow and cross zero" {
  expect sum_and_difference(".1", ".20") == ("0.3", "-0.1")
  expect sum_and_difference("-4e1", "4E+001") == ("0", "-80")
  expect sum_and_difference("0.25", "0.25") == ("0.5", "0")
  expect sum_and_difference("-0", "5e-3") == ("0.005", "-0.005")
  expect sum_and_difference("99.99", "0.01") == ("100", "99.98")
  expect sum_and_difference("-1e2", "0.01") == ("-99.99", "-100.01")
}

test "sums and differences are never rounded" {
  size = each(19, 39, 999, 10_000)
  (zeros, nines) = ("0".repeat(size), "9".repeat(size))
  expect sum_and_difference("1{zeros}", ".{zeros}1") == ("1{zeros}.{zeros}1", "{nines}.{nines}9")
  expect sum_and_difference("-{nines}.{nines}9", ".{zeros}1") == ("-{nines}.{nines}8", "-1{zeros}")
}

type Shift = Int where 0 <= it <= 9

test "sums and differences match those of integers, at any scale" (
  first: (i32, Shift),
  second: (i32, Shift),
  exponent: i8,
) {
  left = number_of("{first.0}e{first.1 + exponent}")
  right = number_of("{second.0}e{second.1 + exponent}")
  (left_units, right_units) = (first.0 * 10.pow(first.1), second.0 * 10.pow(second.1))
  expect sum(left, right) == number_of("{left_units + right_units}e{exponent}")
  expect difference(left, right) == number_of("{left_units - right_units}e{exponent}")
}
