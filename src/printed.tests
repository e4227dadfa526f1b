// Reads what the program prints, as a user would. It shares only its fractions with the program.
import big { Integer }
import ./fraction { Fraction }

// Each unit's symbol, and its size in tenths of a millimeter. "mm" and "cm" have to come before
// "m".
pub const units: List<(Text, Int)> = [
  ("mm", 10),
  ("cm", 100),
  ("m", 10_000),
  ("in", 254),
  ("ft", 3048),
]

// Reads 3, 0.75, 3/4 or 1 3/4.
pub fn read_number(text: Str) -> Fraction {
  if text.cut(' ') is (whole, some(part)) { return read_number(whole).plus(read_number(part)) }
  if text.cut('/') is (top, some(bottom)) { return read_number(top).over(read_number(bottom)) }

  (whole, places) = text.cut('.')
  digits = "{whole}{places else ""}"
  if not digits.bytes.all(byte => byte.is_digit()) { panic("`{text}` isn't a number") }
  top = Integer.parse_decimal(digits) else panic("a number is missing")
  Fraction(top, Integer.from_int(10).pow(digits.size - whole.size))
}

// Reads a length such as -1 3/4in, and returns it in millimeters.
pub fn read_length(text: Str) -> Fraction {
  if text.strip_prefix("-") is some(rest) { return read_length(rest).negated() }

  for (symbol, tenths) in units {
    number = text.strip_suffix(symbol) else continue
    return read_number(number).times(Fraction.of(tenths, 10))
  }

  panic("`{text}` has no unit")
}
