// A length in terms of unknown lengths, such as (width - 36mm) / 3.
import big { Integer }
import ./fraction { Fraction, divide_exactly }
import ./linear { Linear, Point, combine }

// Variable 0 stands for one millimeter, so the fixed part of a formula is a term like any other.
// In a claim, a Point then gives every length as a fraction, with `point.of(0)` as the denominator.
pub const millimeter = 0

// Its value is sum / divisor.
pub type Formula { pub readonly sum: Linear, pub readonly divisor: Integer }
  claim @divisor.value() > 0

// Whether this formula has the value of top / bottom at a point.
pub spec fn Formula.equals(self, point: Point, top: Int, bottom: Int) -> Bool {
  @sum.at(point) * bottom == top * @divisor.value()
}

// Whether it depends on no unknown.
pub spec fn Formula.is_fixed(self) -> Bool {
  every term in @sum.terms { term.index == millimeter }
}

// The fixed part is this many millimeters, over the divisor.
pub spec fn Formula.fixed_top(self) -> Int { @sum.coefficient(millimeter).value() }

// Returns sum / divisor in lowest terms.
pub fn Formula.new(sum: Linear, divisor: Integer) -> Formula {
  require not divisor.is_zero()
  claim every point: Point { result.equals(point, sum.at(point), divisor.value()) }
  claim result.sum.has_variables_of(sum)

  common = sum.common_factor_with(divisor)
  factor = if divisor.sign() < 0 { common.neg() } else { common }
  Formula { sum: sum.divided_by(factor), divisor: divide_exactly(divisor, factor) }
}

pub fn Formula.variable(index: Size) -> Formula {
  claim every point: Point { result.equals(point, point.of(index), 1) }

  Formula { sum: Linear.variable(index), divisor: Integer.from_int(1) }
}

pub fn Formula.fixed(length: Fraction) -> Formula {
  Formula { sum: Linear.variable(millimeter).times(length.numerator), divisor: length.denominator }
}

pub fn Formula.plus(self, other: Formula) -> Formula {
  claim every point: Point {
    result.equals(
      point,
      other.divisor.value() * @sum.at(point) + @divisor.value() * other.sum.at(point),
      @divisor.value() * other.divisor.value(),
    )
  }

  Formula(combine(other.divisor, @sum, @divisor, other.sum), @divisor.mul(other.divisor))
}

pub fn Formula.times(self, factor: Fraction) -> Formula {
  claim every point: Point {
    result.equals(point, factor.top() * @sum.at(point), factor.bottom() * @divisor.value())
  }

  Formula(@sum.times(factor.numerator), factor.denominator.mul(@divisor))
}

pub fn Formula.minus(self, other: Formula) -> Formula { @plus(other.times(Fraction.of(-1))) }

// Returns what's left of the length when every unknown is 0.
pub fn Formula.fixed_part(self) -> Fraction { Fraction(@sum.coefficient(millimeter), @divisor) }

// Returns each unknown that the length depends on, and how many times it counts.
pub fn Formula.multiples(self) -> List<(Size, Fraction)> {
  unknowns = @sum.terms.filter(term => term.index != millimeter)
  unknowns.map(term => (term.index, Fraction(term.coefficient, @divisor)))
}

// Returns the length, or none if it depends on an unknown.
pub fn Formula.value(self) -> Fraction? {
  claim (result is not none) == @is_fixed()
  claim if result is some(length) {
    every point: Point {
      @equals(point, length.top() * point.of(millimeter), length.bottom())
    }
  }

  if @sum.terms.any(term => term.index != millimeter) { return none }
  proof only_fixed(@sum)
  @fixed_part()
}

// A sum with no unknowns is just its fixed part.
pub proof fn only_fixed(sum: Linear) {
  require every term in sum.terms { term.index == millimeter }
  claim every point: Point {
    sum.at(point) == sum.coefficient(millimeter).value() * point.of(millimeter)
  }
}
