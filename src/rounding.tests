test "a rounded length gets a footnote, and an exact one doesn't" {
  var rounding = Rounding(Tape.sixteenths())
  lengths = [
    Fraction.of(18),
    Fraction.of(127),
    Fraction.of(35, 2),
    Fraction.of(18),
    Fraction.of(127, 3),
  ]
  expect lengths.map(length => rounding.show(length))
    == ["11/16in [1]", "5in", "11/16in [2]", "11/16in [1]", "1 11/16in [3]"]
  expect rounding.footnote_rows() == [
    ["[1]", "11/16in", "from exactly 18mm", "down by about 0.021in"],
    ["[2]", "11/16in", "from exactly 17.5mm", "down by about 0.0015in"],
    ["[3]", "1 11/16in", "from exactly 1 2/3in", "up by about 0.021in"],
  ]
}

test "a negative length is rounded too, and a tie goes away from zero" {
  var rounding = Rounding(Tape.millimeters())
  expect rounding.show(Fraction.of(-33, 10)) == "-3mm [1]"
  expect rounding.show(Fraction.of(-5, 2)) == "-3mm [2]"
  expect rounding.footnote_rows() == [
    ["[1]", "-3mm", "from exactly -3.3mm", "up by about 0.30mm"],
    ["[2]", "-3mm", "from exactly -2.5mm", "down by about 0.50mm"],
  ]
}

test "a veneer is shown exactly, and not as 0" {
  var rounding = Rounding(Tape.sixteenths())
  expect rounding.show(Fraction.of(6, 10)) == "0.6mm"
  expect rounding.footnote_rows().is_empty()
}

type Tenths = Int where 5 <= it <= 10_000

test "every rounding is shown" (tenths: Tenths) {
  var rounding = Rounding(Tape.millimeters())
  footnote = if tenths % 10 == 0 { "" } else { " [1]" }
  expect rounding.show(Fraction.of(tenths, 10)) == "{(tenths + 5) / 10}mm{footnote}"
}
