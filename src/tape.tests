fn mm(top: Int, bottom: Int = 1) -> Fraction { Fraction.of(top, bottom) }
fn inches(top: Int, bottom: Int = 1) -> Fraction { Fraction.of(top * 127, bottom * 5) }

test "units have their legal sizes" {
  sizes = ["mm", "cm", "m", "in", "\"", "ft"].filter_map(symbol => unit_named(symbol)?.length())
  expect sizes == [mm(1), mm(10), mm(1000), mm(254, 10), mm(254, 10), inches(12)]
  expect unit_named("yd") is none
}

test "lengths are written exactly" {
  imperial = Tape.sixteenths()
  expect imperial.text(inches(45, 4)) == "11 1/4in"
  expect imperial.text(inches(-3, 4)) == "-3/4in"
  expect imperial.text(inches(0)) == "0in"
  expect imperial.text(mm(18)) == "90/127in"
  expect imperial.exact_text(mm(18)) == "18mm"
  expect imperial.exact_text(inches(10, 3)) == "3 1/3in"

  metric = Tape.millimeters()
  expect metric.exact_text(inches(3, 4)) == "19.05mm"
  expect metric.text(mm(-1, 40)) == "-0.025mm"
  expect metric.text(mm(100, 3)) == "33 1/3mm"
  expect metric.text(mm(-7, 6)) == "-1 1/6mm"
}

test "an approximate length always shows two digits" {
  expect Tape.sixteenths().approximate_text(mm(-43, 80)) == "0.021in"
  expect Tape.millimeters().approximate_text(mm(1, 3_000_000)) == "0.00000033mm"
  expect Tape.millimeters().approximate_text(mm(1234, 10)) == "123mm"
}

test "a tie goes up, and a sliver isn't rounded to nothing" {
  expect Tape.sixteenths().reading(mm(18)) == inches(11, 16)
  expect Tape.sixteenths().reading(inches(23, 32)) == inches(3, 4)
  expect Tape.sixteenths().reading(inches(1, 32)) == inches(1, 16)
  expect Tape.sixteenths().reading(inches(1, 42)) == inches(1, 42)
}

type Hundredths = Int where 50 <= it <= 100_000

test "a reading is at the nearest mark" (length: Hundredths) {
  expect Tape.millimeters().reading(mm(length, 100)) == mm((length + 50) / 100)
}
