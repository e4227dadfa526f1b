type Small = Int where -1000 <= it <= 1000
type Divisor = Int where 1 <= it <= 1000

expect Fraction.of(6, -8) == Fraction.of(-3, 4)
expect Fraction.of(0, -8) == Fraction.of(0)
expect Fraction.of(1, 10).plus(Fraction.of(2, 10)) == Fraction.of(3, 10)
expect Fraction.of(5, 2).rounded().to_int() == 3
expect Fraction.of(-5, 2).rounded().to_int() == -3
expect Fraction.of(7, 3).rounded().to_int() == 2

test "arithmetic agrees with the school rules" (a: Small, b: Divisor, c: Small, d: Divisor) {
  left = Fraction.of(a, b)
  right = Fraction.of(c, d)
  expect left.plus(right) == Fraction.of(a * d + c * b, b * d)
  expect left.minus(right) == Fraction.of(a * d - c * b, b * d)
  expect left.times(right) == Fraction.of(a * c, b * d)
  if c != 0 { expect left.over(right) == Fraction.of(a * d, b * c) }
  expect left.exceeds(right) == (a * d > c * b)
  expect left.is_whole() == (a % b == 0)
}

test "nothing is lost far beyond 64 bits" {
  var length = Fraction.of(1)
  for _ in 0..200 { length = length.over(Fraction.of(127)) }
  for _ in 0..200 { length = length.times(Fraction.of(127)) }
  expect length == Fraction.of(1)
}
