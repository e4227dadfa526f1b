// Exact fractions of any size.
import big { Integer }

// It's always in lowest terms, so `==` compares values.
pub type Fraction { pub readonly numerator: Integer, pub readonly denominator: Integer }
  claim @denominator.value() > 0

// Whether this fraction has the value of top / bottom.
pub spec fn Fraction.equals(self, top: Int, bottom: Int) -> Bool {
  @top() * bottom == top * @bottom()
}

pub spec fn Fraction.is_at_most(self, other: Fraction) -> Bool {
  @top() * other.bottom() <= other.top() * @bottom()
}

pub spec fn Fraction.top(self) -> Int { @numerator.value() }
pub spec fn Fraction.bottom(self) -> Int { @denominator.value() }

// Returns the greatest common divisor, which is 0 only if both numbers are.
pub fn common_factor(a: Integer, b: Integer) -> Integer {
  claim result.value() >= 0

  a.magnitude.gcd(b.magnitude).to_integer()
}

// The library's gcd isn't proved, so this checks that what it gave really is a factor.
pub fn divide_exactly(number: Integer, factor: Integer) -> Integer {
  claim factor.value() != 0 and result.value() * factor.value() == number.value()

  division = number.div_rem_truncated(factor) else panic("a common factor is never 0")
  if not division.remainder.is_zero() { panic("a common factor leaves no remainder") }
  division.quotient
}

pub fn Fraction.new(top: Integer, bottom: Integer) -> Fraction {
  require not bottom.is_zero()
  claim result.equals(top.value(), bottom.value())

  common = common_factor(top, bottom)
  factor = if bottom.sign() < 0 { common.neg() } else { common }
  Fraction { numerator: divide_exactly(top, factor), denominator: divide_exactly(bottom, factor) }
}

pub fn Fraction.of(top: Int, bottom: Int = 1) -> Fraction {
  require bottom != 0
  claim result.equals(top, bottom)

  Fraction(Integer.from_int(top), Integer.from_int(bottom))
}

pub fn Fraction.whole(take number: Integer) -> Fraction {
  claim result.top() == (old number).value() and result.bottom() == 1

  Fraction { numerator: number, denominator: Integer.from_int(1) }
}

pub fn Fraction.sign(self) -> Int { @numerator.sign() }
pub fn Fraction.is_zero(self) -> Bool { @numerator.is_zero() }
pub fn Fraction.is_whole(self) -> Bool { @denominator.to_int() == 1 }

pub fn Fraction.exceeds(self, other: Fraction) -> Bool {
  claim result == not @is_at_most(other)

  @numerator.mul(other.denominator).compare(other.numerator.mul(@denominator)) > 0
}

pub fn Fraction.negated(self) -> Fraction {
  claim result.top() == -@top() and result.bottom() == @bottom()

  Fraction { numerator: @numerator.neg(), denominator: @denominator }
}

pub fn Fraction.abs(self) -> Fraction {
  if @sign() < 0 { @negated() } else { self }
}

pub fn Fraction.plus(self, other: Fraction) -> Fraction {
  claim result.equals(@top() * other.bottom() + other.top() * @bottom(), @bottom() * other.bottom())

  top = @numerator.mul(other.denominator).add(other.numerator.mul(@denominator))
  Fraction(top, @denominator.mul(other.denominator))
}

pub fn Fraction.minus(self, other: Fraction) -> Fraction {
  claim result.equals(@top() * other.bottom() - other.top() * @bottom(), @bottom() * other.bottom())

  @plus(other.negated())
}

pub fn Fraction.times(self, other: Fraction) -> Fraction {
  claim result.equals(@top() * other.top(), @bottom() * other.bottom())

  Fraction(@numerator.mul(other.numerator), @denominator.mul(other.denominator))
}

pub fn Fraction.over(self, other: Fraction) -> Fraction {
  require not other.is_zero()
  claim result.equals(@top() * other.bottom(), @bottom() * other.top())

  Fraction(@numerator.mul(other.denominator), @denominator.mul(other.numerator))
}

// Returns the nearest whole number. A tie goes away from zero.
pub fn Fraction.rounded(self) -> Integer {
  claim -@bottom() <= 2 * (result.value() * @bottom() - @top()) <= @bottom()

  @numerator.div_rounded(@denominator, :half_up) else panic("a denominator is never 0")
}
