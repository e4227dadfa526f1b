import ./formula { Formula }
import ./fraction { Fraction }

// Turns one of the model's rows into an equation for the solver.
pub fn equation_of(row: [Int]) -> Formula {
  var sum = Formula.fixed(Fraction.of(0))
  for index, times in row {
    sum = sum.plus(Formula.variable(index).times(Fraction.of(times)))
  }

  sum
}
