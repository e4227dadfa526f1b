// Units, and how an exact length reads on a tape measure. Every length is held in millimeters.
import big { Integer }
import ./fraction { Fraction }

pub table Unit | symbol: Str | tenths_of_mm: Int {
  millimeter   | "mm"        | 10
  centimeter   | "cm"        | 100
  meter        | "m"         | 10_000
  inch         | "in"        | 254
  foot         | "ft"        | 3048
}

pub fn unit_named(symbol: Str) -> Unit? {
  if symbol == "\"" { return :inch }
  Unit.all.first_where(unit => unit.symbol == symbol)
}

pub fn Unit.length(self) -> Fraction { Fraction.of(@tenths_of_mm, 10) }
pub fn Unit.is_imperial(self) -> Bool { self is :inch | :foot }

// `step` is the distance between two marks, and lengths are printed in `unit`.
pub type Tape { pub readonly unit: Unit, pub readonly step: Fraction }
  claim @step.top() > 0

// Returns none unless the step is above zero.
pub fn Tape.with_step(step: Fraction, unit: Unit) -> Tape? {
  claim (result is not none) == (step.top() > 0)

  if step.sign() > 0 { Tape { unit, step } } else { none }
}

pub fn Tape.sixteenths() -> Tape { Tape { unit: :inch, step: Fraction.of(254, 160) } }
pub fn Tape.millimeters() -> Tape { Tape { unit: :millimeter, step: Fraction.of(1) } }

// Whether two lengths differ by half a step at most. The fractions are multiplied out.
pub spec fn Tape.are_close(self, a: Fraction, b: Fraction) -> Bool {
  step = @step.top() * a.bottom() * b.bottom()
  -step <= 2 * (a.top() * b.bottom() - b.top() * a.bottom()) * @step.bottom() <= step
}

// Whether a length is a whole number of steps.
pub spec fn Tape.is_mark(self, length: Fraction) -> Bool {
  any marks: Integer { length.equals(marks.value() * @step.top(), @step.bottom()) }
}

// Whether a length is less than half a step from 0.
pub spec fn Tape.is_sliver(self, length: Fraction) -> Bool {
  step = @step.top() * length.bottom()
  -step < 2 * length.top() * @step.bottom() < step
}

// Whether `a` is exactly half a step above `b`.
pub spec fn Tape.is_half_step_above(self, a: Fraction, b: Fraction) -> Bool {
  2 * (a.top() * b.bottom() - b.top() * a.bottom()) * @step.bottom()
    == @step.top() * a.bottom() * b.bottom()
}

// Returns the length at the nearest mark. A tie goes away from zero. A length that would read as 0
// is returned as it is, since the tape can't measure it.
pub fn Tape.reading(self, length: Fraction) -> Fraction {
  claim @are_close(result, length)
  claim if @is_sliver(length) { result == length } else { @is_mark(result) }
  claim if @is_half_step_above(result, length) { length.top() > 0 }
  claim if @is_half_step_above(length, result) { length.top() < 0 }

  // Rounding never makes a length vanish, or changes its sign.
  claim result.top().sign() == length.top().sign()

  // These are the length and the step, over the same denominator.
  distance = length.numerator.mul(@step.denominator)
  step = @step.numerator.mul(length.denominator)
  marks = distance.div_rounded(step, :half_up) else panic("a step is never 0")
  if marks.is_zero() { return length }

  reading = Fraction(marks.mul(@step.numerator), @step.denominator)
  spec error = marks.value() * step.value() - distance.value()
  prove error * reading.bottom()
    == (reading.top() * length.bottom() - length.top() * reading.bottom()) * @step.bottom()
  proof mul_monotonic(2 * error, step.value(), reading.bottom())
  proof mul_monotonic(-step.value(), 2 * error, reading.bottom())
  reading
}

// Writes a length exactly, in the tape's unit: 11 1/4in, 17.5mm or 33 1/3mm.
pub fn Tape.text(self, length: Fraction) -> Text {
  amount = length.over(@unit.length())
  digits = if @unit.is_imperial() { mixed_text(amount) } else { number_text(amount) }
  "{digits}{@unit.symbol}"
}

// The same, except that a metric length on an inch tape stays metric, since 18mm says more to a
// reader than 90/127in does.
pub fn Tape.exact_text(self, length: Fraction) -> Text {
  // An inch is 127/5mm.
  is_metric = is_multiple(length.over(Unit.inch.length()).denominator, 127)
  if @unit.is_imperial() and is_metric { "{number_text(length)}mm" } else { @text(length) }
}

// Writes the size of a length that isn't zero as a decimal, with at least two digits that count.
pub fn Tape.approximate_text(self, length: Fraction) -> Text {
  require not length.is_zero()

  var scaled = length.abs().over(@unit.length()), places = 0
  while scaled.minus(Fraction.of(10)).sign() < 0 {
    scaled = scaled.times(Fraction.of(10))
    places += 1
  }

  "{with_point(scaled.rounded(), places)}{@unit.symbol}"
}

// Writes a number exactly: as a decimal if it has one, and otherwise with a fraction.
pub fn number_text(number: Fraction) -> Text {
  var scaled = number.abs(), places = 0
  while is_multiple(scaled.denominator, 2) or is_multiple(scaled.denominator, 5) {
    scaled = scaled.times(Fraction.of(10))
    places += 1
  }

  if not scaled.is_whole() { return mixed_text(number) }
  "{sign_text(number)}{with_point(scaled.numerator, places)}"
}

fn mixed_text(number: Fraction) -> Text {
  if number.is_whole() { return "{number.numerator}" }

  division =
    number.numerator.abs().div_rem_floor(number.denominator) else panic("a denominator is never 0")
  whole = if division.quotient.is_zero() { "" } else { "{division.quotient} " }
  "{sign_text(number)}{whole}{division.remainder}/{number.denominator}"
}

fn sign_text(number: Fraction) -> Str {
  if number.sign() < 0 { "-" } else { "" }
}

// Writes digits / 10^places.
fn with_point(digits: Integer, places: Int) -> Text {
  if places == 0 { return "{digits}" }

  padded = "{digits}".pad_start(places + 1, '0')
  point = padded.size - places
  "{padded[..point]}.{padded[point..]}"
}

fn is_multiple(number: Integer, factor: Int) -> Bool {
  number.div_rem_floor(Integer.from_int(factor)) is some(division) and division.remainder.is_zero()
}
