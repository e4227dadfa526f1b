// Writes lengths as they read on the tape, with a footnote for each one that had to be rounded.
import ./fraction { Fraction }
import ./tape { Tape }

// Equal lengths share a footnote, so the plywood's thickness is explained just once.
pub type Rounding { pub readonly tape: Tape, footnotes: Map<Fraction, Int> = Map() }

pub fn Rounding.new(take tape: Tape) -> Rounding { Rounding { tape } }

pub fn Rounding.show(edit self, length: Fraction) -> Text { @show_alike([length]) }

// Writes the one reading that some lengths share, with the footnote of each that's rounded to it.
pub fn Rounding.show_alike(edit self, lengths: [Fraction]) -> Text {
  require not lengths.is_empty()

  reading = @tape.reading(lengths[0])
  var numbers = List<Int>()
  for length in lengths {
    if length == reading { continue }
    next = @footnotes.size + 1
    numbers.push(@footnotes.get_or_insert(length, next))
  }

  if numbers.is_empty() { return @tape.exact_text(reading) }

  numbers.sort()
  numbers.dedup()
  var text = @tape.text(reading)
  for number in numbers { text.add(" [{number}]") }
  text
}

// Returns a table's rows, for the lengths that have been shown so far.
pub fn Rounding.footnote_rows(self) -> List<List<Text>> {
  @footnotes.map((length, number) => {
    reading = @tape.reading(length)
    change = reading.minus(length)
    direction = if change.sign() > 0 { "up" } else { "down" }
    [
      "[{number}]",
      @tape.text(reading),
      "from exactly {@tape.exact_text(length)}",
      "{direction} by about {@tape.approximate_text(change)}",
    ]
  })
}
