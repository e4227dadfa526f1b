import ./printed { read_length, units }
import ./tape { unit_named }

test "a rounded length gets a footnote, and an exact one doesn't" {
  var rounding = Rounding(Tape.sixteenths())
  lengths = [
    Fraction.of(18),
    Fraction.of(127),
    Fraction.of(35, 2),
    Fraction.of(18),
    Fraction.of(127, 3),
  ]
  expect lengths.map(length => rounding.show(length))
    == ["11/16in [1]", "5in", "11/16in [2]", "11/16in [1]", "1 11/16in [3]"]
  expect rounding.footnote_rows() == [
    ["[1]", "11/16in", "from exactly 18mm", "down by about 0.021in"],
    ["[2]", "11/16in", "from exactly 17.5mm", "down by about 0.0015in"],
    ["[3]", "1 11/16in", "from exactly 1 2/3in", "up by about 0.021in"],
  ]
}

test "a negative length is rounded too, and a tie goes away from zero" {
  var rounding = Rounding(Tape.millimeters())
  expect rounding.show(Fraction.of(-33, 10)) == "-3mm [1]"
  expect rounding.show(Fraction.of(-5, 2)) == "-3mm [2]"
  expect rounding.footnote_rows() == [
    ["[1]", "-3mm", "from exactly -3.3mm", "up by about 0.30mm"],
    ["[2]", "-3mm", "from exactly -2.5mm", "down by about 0.50mm"],
  ]
}

test "a veneer is shown exactly, and not as 0" {
  var rounding = Rounding(Tape.sixteenths())
  expect rounding.show(Fraction.of(6, 10)) == "0.6mm"
  expect rounding.footnote_rows().is_empty()
}

test "lengths that read alike are shown once, with a footnote for each that's rounded" {
  var rounding = Rounding(Tape.millimeters())
  (under, exact, over) = (Fraction.of(176, 10), Fraction.of(18), Fraction.of(184, 10))
  expect rounding.show_alike([exact, exact]) == "18mm"
  expect rounding.show_alike([exact, over]) == "18mm [1]"
  expect rounding.show_alike([under, over, exact, under]) == "18mm [1] [2]"
  expect rounding.footnote_rows() == [
    ["[1]", "18mm", "from exactly 18.4mm", "down by about 0.40mm"],
    ["[2]", "18mm", "from exactly 17.6mm", "up by about 0.40mm"],
  ]
}

type Tenths = Int where 5 <= it <= 10_000

test "every rounding is shown" (tenths: Tenths) {
  var rounding = Rounding(Tape.millimeters())
  footnote = if tenths % 10 == 0 { "" } else { " [1]" }
  expect rounding.show(Fraction.of(tenths, 10)) == "{(tenths + 5) / 10}mm{footnote}"
}

type UnitIndex = Int where 0 <= it <= 4
type Top = Int where -5000 <= it <= 5000
type Small = Int where 1 <= it <= 130

// The marks are top / bottom of a unit apart.
data Step { top: Small, bottom: Small, unit: UnitIndex }

// A length that's drawn in any unit is seldom near a mark or a tie, so some are drawn in steps.
type Drawn = in_unit(Top, Small, UnitIndex) | half_steps(Top) | near_half_steps(Top, is_above: Bool)

fn Step.length(self) -> Fraction { Fraction.of(@top * units[@unit].1, @bottom * 10) }

// Returns how many steps long it is, as a top and a bottom.
fn Drawn.in_steps(self, step: Step) -> (Int, Int) {
  match self {
    :in_unit(top, bottom, unit) =>
      (top * units[unit].1 * step.bottom, bottom * step.top * units[step.unit].1)
    :half_steps(count) => (count, 2)
    :near_half_steps(count, is_above) => (count * 1000 + if is_above { 1 } else { -1 }, 2000)
  }
}

test "on any tape, what's printed reads back as the nearest mark and the exact length" (
  step: Step,
  lengths: List<Drawn>,
) {
  symbol = units[step.unit].0
  unit = unit_named(symbol) else panic("it's a unit")
  var rounding = Rounding(Tape.with_step(step.length(), unit) else panic("it's above zero"))
  var rounded = Set<Fraction>()
  for drawn in lengths {
    (top, bottom) = drawn.in_steps(step)
    length = step.length().times(Fraction.of(top, bottom))
    marks = top.sign() * ((2 * top.abs() + bottom) / (2 * bottom))
    shown = rounding.show(length)
    if marks == 0 or top % bottom == 0 {
      expect read_length(shown) == length
      continue
    }

    _ = rounded.add(length)
    mark = step.length().times(Fraction.of(marks))
    (reading, some(label)) = shown.cut_last(' ') else panic("`{shown}` has no footnote")
    expect read_length(reading) == mark and reading.ends_with(symbol)

    [note] = rounding.footnote_rows().filter(row => row[0] == label) else panic("{label} isn't one")
    expect note[1] == reading
    expect read_length(note[2].trim_prefix("from exactly ")) == length

    // Two digits that count are within a twentieth.
    change = mark.minus(length)
    direction = if change.sign() > 0 { "up" } else { "down" }
    error = read_length(note[3].trim_prefix("{direction} by about ")).minus(change.abs()).abs()
    expect change.abs().minus(error.times(Fraction.of(20))).sign() >= 0
  }

  expect rounding.footnote_rows().size == rounded.size
}
