import random
import ./equations { equation_of }
import ./matrices { Sample, agreeing, can_all_hold, row_for, settles, unknown_count }

fn solve_rows(rows: [List<Int>]) -> Solution {
  solve(rows.map(row => equation_of(row)), unknown_count)
}

fn small(number: Integer) -> Int { number.to_int() else panic("the samples are small") }

fn amounts_in(cancellation: Cancellation) -> (List<Int>, Int) {
  multiples = List.filled_by(4, equation => small(cancellation.multiples.coefficient(equation)))
  (multiples, small(cancellation.leftover))
}

test "two equations settle two unknowns, and the rest stay free" {
  // a + b = 10, a - b = 3 and d = c + a
  answers = solve_rows([[-10, 1, 1, 0, 0], [-3, 1, -1, 0, 0], [0, 1, 0, 1, -1]]).answers
  expect answers[1] == Answer { formula: Formula.fixed(Fraction.of(13, 2)), sources: [0, 1] }
  expect answers[2].formula.value() == Fraction.of(7, 2)
  expect answers[3] == Answer { formula: Formula.variable(3), sources: [] }
  expect answers[4].formula == Formula.variable(3).plus(Formula.fixed(Fraction.of(13, 2)))
  expect answers[4].formula.value() is none
}

test "an overlap says how far off it is" {
  // a = 4, b = 1, 2a = 8 and (a - 3) / 2 = 0
  halved = equation_of([-3, 1]).times(Fraction.of(1, 2))
  equations = [equation_of([-4, 1]), equation_of([-1, 0, 1]), equation_of([-8, 2]), halved]
  expect solve(equations, 2).overlaps == [
    Overlap { equation: 2, sources: [0, 2], gap: Fraction.of(0) },
    Overlap { equation: 3, sources: [0, 3], gap: Fraction.of(1, 2) },
  ]
}

test "a cancellation says how many of each equation to take, and what's left over" {
  // a = 4, b = 1, 2a = 8 and a = 3
  rows: List<List<Int>> = [[-4, 1], [-1, 0, 1], [-8, 2], [-3, 1]]
  [repeat, conflict] =
    cancellations_among(rows.map(row => equation_of(row))) else panic("two equations overlap")
  expect amounts_in(repeat) == ([-2, 0, 1, 0], 0)
  expect amounts_in(conflict) == ([-1, 0, 0, 1], 1)
  expect amounts_in(conflict.without(0, repeat)) == ([0, 0, 1, -2], -2)
}

test "an unknown has a value just when the model settles it" (samples: List<Sample>) {
  rows = samples.map(sample => sample.row())
  kept = agreeing(rows)
  answers = solve_rows(rows).answers
  for unknown in 1..=unknown_count {
    value = answers[unknown].formula.value()
    expect (value is not none) == settles(kept, row_for(unknown))
    if value is some(length) {
      expect can_all_hold(
        kept + [row_for(unknown, small(length.numerator), small(length.denominator))]
      )
    }
  }
}

test "each conflict is found, and names no more equations than it needs" (samples: List<Sample>) {
  rows = samples.map(sample => sample.row())
  conflicts = solve_rows(rows).overlaps.filter(overlap => not overlap.gap.is_zero())
  for index, row in rows {
    is_reported = conflicts.any(conflict => conflict.equation == index)
    expect is_reported == not can_all_hold(agreeing(rows[..index]) + [row])
  }

  for conflict in conflicts {
    expect not can_all_hold(conflict.sources.map(source => rows[source]))
    for spared in conflict.sources {
      expect can_all_hold(conflict.sources.filter(each => each != spared).map(each => rows[each]))
    }
  }
}

test "shuffling equations that agree changes no formula" (samples: List<Sample>, seed: u64) {
  var rows = agreeing(samples.map(sample => sample.row())), rng = random.new(seed)
  before = solve_rows(rows).answers.map(answer => answer.formula)
  rng.shuffle(edit rows)
  expect solve_rows(rows).answers.map(answer => answer.formula) == before
}
