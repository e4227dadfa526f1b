test "a formula is kept in lowest terms" {
  width = Formula.variable(1)
  third = width.minus(Formula.fixed(Fraction.of(36))).times(Fraction.of(1, 3))
  expect third.fixed_part() == Fraction.of(-12)
  expect third.multiples() == [(1, Fraction.of(1, 3))]
  expect third.plus(third).plus(third).plus(Formula.fixed(Fraction.of(36))) == width
}

test "an unknown that cancels is gone" {
  width = Formula.variable(1)
  nothing = Formula.fixed(Fraction.of(0))
  expect width.minus(width) == nothing
  expect width.times(Fraction.of(0)) == nothing
}
