type Small = Int where -3 <= it <= 3
type Factor = Int where -3 <= it <= 3, it != 0

fn linear_of(coefficients: [Int]) -> Linear {
  var terms = List<Term>()
  for index, each in coefficients {
    if each != 0 {
      terms.push(Term { index, coefficient: Integer.from_int(each) })
    }
  }

  Linear { terms }
}

test "combining works on each coefficient" (a: Factor, b: Factor, pairs: List<(Small, Small)>) {
  left = linear_of(pairs.map(pair => Int(pair.0)))
  right = linear_of(pairs.map(pair => Int(pair.1)))
  expect combine(Integer.from_int(a), left, Integer.from_int(b), right)
    == linear_of(pairs.map(pair => a * pair.0 + b * pair.1))
}

test "a common factor is found and divided out" {
  sum = linear_of([12, 0, -18])
  factor = sum.common_factor_with(Integer.from_int(0))
  expect factor.to_int() == 6
  expect sum.common_factor_with(Integer.from_int(-4)).to_int() == 2
  expect sum.divided_by(factor) == linear_of([2, 0, -3])
  expect sum.coefficient(2).to_int() == -18 and sum.coefficient(1).is_zero()
}
