// Writes lengths as they read on the tape, with a footnote for each one that had to be rounded.
import ./fraction { Fraction }
import ./tape { Tape }

// Equal lengths share a footnote, so the plywood's thickness is explained just once.
pub type Rounding { pub readonly tape: Tape, footnotes: Map<Fraction, Int> = Map() }

pub fn Rounding.new(take tape: Tape) -> Rounding { Rounding { tape } }

pub fn Rounding.show(edit self, length: Fraction) -> Text {
  reading = @tape.reading(length)
  if reading == length { return @tape.exact_text(length) }

  next = @footnotes.size + 1
  "{@tape.text(reading)} [{@footnotes.get_or_insert(length, next)}]"
}

// Returns a table's rows, for the lengths that have been shown so far.
pub fn Rounding.footnote_rows(self) -> List<List<Text>> {
  @footnotes.map((length, number) => {
    reading = @tape.reading(length)
    change = reading.minus(length)
    direction = if change.sign() > 0 { "up" } else { "down" }
    [
      "[{number}]",
      @tape.text(reading),
      "from exactly {@tape.exact_text(length)}",
      "{direction} by about {@tape.approximate_text(change)}",
    ]
  })
}
