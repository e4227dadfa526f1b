// The proof that the order of the equations doesn't matter. It uses only the solver's claims.
import ./formula { Formula, millimeter, only_fixed }
import ./linear { Point }
import ./solver { Answer, all_hold, is_leeway, solve, sources_hold }

// `lengths` is only there to show that the equations agree.
pub proof fn order_is_ignored(
  first: [Formula],
  second: [Formula],
  count: Size,
  unknown: Size,
  lengths: Point,
) {
  require is_permutation(first, second), unknown <= count
  require lengths.of(millimeter) != 0, all_hold(first, lengths)

  // The same lengths are settled, and they have the same values.
  claim if solve(first, count) returns a and solve(second, count) returns b {
    agree(a.answers[unknown].formula, b.answers[unknown].formula)
  } by {
    if solve(first, count) returns a and solve(second, count) returns b {
      right_answers_agree(a.answers[unknown], b.answers[unknown], unknown, first, second, lengths)
    }
  }

  // Nothing is called a conflict.
  claim if solve(second, count) returns b {
    every overlap in b.overlaps { overlap.gap.top() == 0 }
  }
}

// Whether neither formula is a fixed length, or both are the same one.
pub spec fn agree(a: Formula, b: Formula) -> Bool {
  a.is_fixed() == b.is_fixed()
    and (not a.is_fixed() or a.fixed_top() * b.divisor.value() == b.fixed_top() * a.divisor.value())
}

// This is what `solve` claims of each answer.
spec fn is_right(answer: Answer, unknown: Size, equations: [Formula]) -> Bool {
  answer.follows(unknown, equations)
    and (answer.formula.is_fixed() or any change: Point { is_leeway(change, unknown, equations) })
}

proof fn right_answers_agree(
  a: Answer,
  b: Answer,
  unknown: Size,
  first: [Formula],
  second: [Formula],
  lengths: Point,
) {
  require is_permutation(first, second), lengths.of(millimeter) != 0, all_hold(first, lengths)
  require is_right(a, unknown, first), is_right(b, unknown, second)
  claim agree(a.formula, b.formula)

  // If one answer is fixed, the unknown has no leeway, so the other has to be fixed too.
  if a.formula.is_fixed() { fixed_has_no_leeway(a, unknown, first) }
  if b.formula.is_fixed() { fixed_has_no_leeway(b, unknown, second) }

  // Then both equal the unknown's value in `lengths`.
  if a.formula.is_fixed() {
    fixed_is_right(a, unknown, first, lengths)
    fixed_is_right(b, unknown, second, lengths)
  }
}

proof fn fixed_has_no_leeway(answer: Answer, unknown: Size, equations: [Formula]) {
  require answer.follows(unknown, equations), answer.formula.is_fixed()
  claim every change: Point { not is_leeway(change, unknown, equations) } by {
    only_fixed(answer.formula.sum)
  }
}

proof fn fixed_is_right(answer: Answer, unknown: Size, equations: [Formula], lengths: Point) {
  require answer.follows(unknown, equations),
    answer.formula.is_fixed(),
    all_hold(equations, lengths)
  claim answer.formula.fixed_top() * lengths.of(millimeter)
    == lengths.of(unknown) * answer.formula.divisor.value()

  only_fixed(answer.formula.sum)
}
