// A way to add up multiples of some equations, so that every unknown cancels out.
import big { Integer }
import ./fraction { divide_exactly }
import ./linear { Linear, combine }

// `multiples` says how many of each equation to take, and `leftover` is the length that they then
// come to. If that's zero the equations repeat each other, and otherwise they can't all hold.
pub data Cancellation { multiples: Linear, leftover: Integer }

pub fn Cancellation.is_conflict(self) -> Bool { not @leftover.is_zero() }
pub fn Cancellation.has(self, equation: Size) -> Bool { @multiples.has(equation) }
pub fn Cancellation.first_equation(self) -> Size { @multiples.terms[0].index }

// Adds a multiple of `other`, so that an equation which they both have drops out.
pub fn Cancellation.without(self, equation: Size, other: Cancellation) -> Cancellation {
  a = other.multiples.coefficient(equation)
  b = @multiples.coefficient(equation).neg()
  multiples = combine(a, @multiples, b, other.multiples)
  leftover = a.mul(@leftover).add(b.mul(other.leftover))

  factor = multiples.common_factor_with(leftover)
  Cancellation {
    multiples: multiples.divided_by(factor),
    leftover: divide_exactly(leftover, factor),
  }
}
