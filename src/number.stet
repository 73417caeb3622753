// A reading or a limit, which is exact however many digits it has.
import decimal { Unbounded }

pub type Number = Unbounded

const exponent_marks = ascii_set("eE")
const signs = ascii_set("+-")
const max_exponent_digits = 3

// Reads an optional sign, digits with an optional point, and an optional exponent.
pub fn parse_number(word: Str) -> Number? {
  if word.cut_in(exponent_marks).1 is some(exponent)
      and exponent.trim_start_chars(signs).size > max_exponent_digits {
    return none
  }

  Unbounded.read(word)
}
