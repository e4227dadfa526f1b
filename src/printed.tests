// Reads what the program prints, as a user would. It shares only its fractions with the program.
import big { Integer }
import ./fraction { Fraction }

// Each unit's symbol, and its size in tenths of a millimeter. "mm" and "cm" have to come before
// "m".
pub const units: List<(Text, Int)> = [
  ("mm", 10),
  ("cm", 100),
  ("m", 10_000),
  ("in", 254),
  ("ft", 3048),
]

// Reads 3, 0.75, 3/4 or 1 3/4.
pub fn read_number(text: Str) -> Fraction {
  if text.cut(' ') is (whole, some(part)) { return read_number(whole).plus(read_number(part)) }
  if text.cut('/') is (top, some(bottom)) { return read_number(top).over(read_number(bottom)) }

  (whole, places) = text.cut('.')
  digits = "{whole}{places else ""}"
  if not digits.bytes.all(byte => byte.is_digit()) { panic("`{text}` isn't a number") }
  top = Integer.parse_decimal(digits) else panic("a number is missing")
  Fraction(top, Integer.from_int(10).pow(digits.size - whole.size))
}

// Reads a length such as -1 3/4in, and returns it in millimeters.
pub fn read_length(text: Str) -> Fraction {
  if text.strip_prefix("-") is some(rest) { return read_length(rest).negated() }

  for (symbol, tenths) in units {
    number = text.strip_suffix(symbol) else continue
    return read_number(number).times(Fraction.of(tenths, 10))
  }

  panic("`{text}` has no unit")
}

// Returns the cells of each row in the section whose title starts with `title`.
pub fn table_of(report: Str, title: Str) -> List<List<Text>> {
  section = report.split_text("\n\n").first_where(each => each.starts_with(title)) else return []
  section.lines()[1..].map(line => {
    line.split_text("  ").filter(cell => not cell.is_blank()).map(cell => "{cell.trim()}")
  })
}

// Returns the number of the line that a row such as `line 7: a = b` quotes, if it's such a row.
pub fn quoted_line(row: Str) -> Int? { (try row.strip_prefix("line ")).cut(':').0.to_int() }

// Returns the exact length behind a cell, from its footnote if it has one.
pub fn exact_length(report: Str, cell: Str) -> Fraction {
  (reading, some(number)) = cell.cut('[') else return read_length(cell)
  note = table_of(report, "Rounded").first_where(row => row[0] == "[{number}")
    else panic("`{cell}` has no footnote")
  if note[1] != reading.trim() { panic("`{cell}` has another length's footnote") }
  read_length(note[2].trim_prefix("from exactly "))
}

// Replaces the number of each footnote in a cell with what the footnote says.
pub fn spelled_out(report: Str, cell: Str) -> Text {
  var text: Text = cell
  if not cell.has('[') { return text }

  for note in table_of(report, "Rounded") {
    text = text.replace("{note[1]} {note[0]}", "{note[1]} {note[2]}")
  }

  if text.has('[') { panic("`{cell}` has no footnote, or another length's") }
  text
}

// Reads a formula such as `2 * a / 3 - 24mm`. Returns its millimeters, and then how many of each
// name it has.
pub fn read_formula(text: Str, names: [Text]) -> List<Fraction> {
  var amounts = List.filled(names.size + 1, Fraction.of(0))
  for term in text.replace(" - ", " + -").split_text(" + ") {
    (product, divisor) = term.trim_prefix("-").cut_text(" / ")
    (first, second) = product.cut_text(" * ")
    if names.find_where(name => name == (second else first)) is some(at) {
      times =
        read_number(if second is none { "1" } else { first }).over(read_number(divisor else "1"))
      amounts[at + 1] = if term.starts_with("-") { times.negated() } else { times }
    } else {
      amounts[0] = read_length(term)
    }
  }

  amounts
}
