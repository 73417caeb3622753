// A reading or a limit, which is exact however many digits it has.
import decimal { Unbounded }

pub type Number = Unbounded

const exponent_marks = ascii_set("eE")
const signs = ascii_set("+-")
const max_exponent_digits = 3

// Reads an optional sign, digits with an optional point, and an optional exponent.
pub fn parse_number(word: Str) -> Number? {
  if word.cut_in(exponent_marks).1 is some(exponent)
      and exponent.trim_start_chars(signs).size > max_exponent_digits {
    return none
  }

  Unbounded.read(word)
}

// The shortest form that has no exponent, and a digit before any point.
pub fn plain_text(number: Number) -> Text {
  // The library's own text has an exponent if the number is very large or very small.
  significant = number.text().cut('e').0.replace("-", "").replace(".", "").trim_chars("0")
  sign = if number.is_negative { "-" } else { "" }
  (whole, places) = number.size()
  if places == 0 { return sign + significant.pad_end(max(whole, 1), '0') }

  digits = significant.pad_start(places + 1, '0')
  point = digits.size - places
  "{sign}{digits[..point]}.{digits[point..]}"
}
