// A reading or a limit, which is exact however many digits it has.
import big
import decimal { Unbounded }
import system

pub type Number = Unbounded

const exponent_marks = ascii_set("eE")
const signs = ascii_set("+-")
const max_exponent_digits = 3

// Reads an optional sign, digits with an optional point, and an optional exponent.
pub fn parse_number(word: Str) -> Number? {
  if word.cut_in(exponent_marks).1 is some(exponent)
      and exponent.trim_start_chars(signs).size > max_exponent_digits {
    return none
  }

  Unbounded.read(word)
}

// The shortest form that has no exponent, and a digit before any point.
pub fn plain_text(number: Number) -> Text {
  // The library's own text has an exponent if the number is very large or very small.
  significant = number.text().cut('e').0.replace("-", "").replace(".", "").trim_chars("0")
  sign = if number.is_negative { "-" } else { "" }
  (whole, places) = number.size()
  if places == 0 { return sign + significant.pad_end(max(whole, 1), '0') }

  digits = significant.pad_start(places + 1, '0')
  point = digits.size - places
  "{sign}{digits[..point]}.{digits[point..]}"
}

pub fn sum(first: Number, second: Number) -> Number {
  places = max(places_of(first), places_of(second))
  from_units(units(first, places).add(units(second, places)), places)
}

pub fn difference(first: Number, second: Number) -> Number {
  places = max(places_of(first), places_of(second))
  from_units(units(first, places).sub(units(second, places)), places)
}

fn places_of(number: Number) -> Int { number.size().1 }

// The number with its point moved `places` to the right, which has to make it whole.
fn units(number: Number, places: Int) -> big.Integer {
  digits = plain_text(number).replace(".", "") + "0".repeat(places - places_of(number))
  big.Integer.parse_decimal(digits, system.no_limit) else panic("plain text has no exponent")
}

fn from_units(count: big.Integer, places: Int) -> Number {
  // This exponent may be longer than `parse_number` allows.
  Unbounded.read("{count.decimal()}e-{places}") else panic("digits and an exponent are a number")
}
