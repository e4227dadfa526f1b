part of solver

// This shows that a length with no value really is open. It builds a change that moves one free
// unknown, leaves the variables before it alone, and moves each later one as its row demands.

spec fn is_echelon(rows: Map<Size, Row>) -> Bool {
  every key, row in rows { row.sum.ends_in(key) }
}

spec fn rows_hold(rows: Map<Size, Row>, point: Point) -> Bool {
  every _, row in rows { row.sum.at(point) == 0 }
}

// Whether a change that upsets no row upsets none of these equations either.
spec fn covers(rows: Map<Size, Row>, equations: [Formula]) -> Bool {
  every change: Point {
    if change.of(millimeter) == 0 and rows_hold(rows, change) { all_hold(equations, change) }
  }
}

spec fn Answer.is_in_free_terms(self, rows: Map<Size, Row>) -> Bool {
  every term in @formula.sum.terms { not rows.has(term.index) }
}

// Multiplies a point's values, and gives it one more.
spec fn extended(point: Point, factor: Int, next: Int) -> Point {
  opaque

  claim result.values.size == point.values.size + 1 and result.of(point.values.size) == next
  claim every i in 0..point.values.size { result.of(i) == factor * point.of(i) }

  Point { values: point.values.map(value => factor * value) + [next] }
}

// The change, for the variables up to `last`. Scaling it at each row keeps its numbers whole.
spec fn change_for(rows: Map<Size, Row>, free: Size, last: Size) -> Point {
  opaque

  decreases last

  if last <= free {
    return Point { values: range_list(0, free).map(_ => 0) + [1] }
  }

  before = change_for(rows, free, last - 1)
  if rows.get(last) is some(row) and row.sum.terms.last() is some(term) {
    extended(
      before,
      term.coefficient.value(),
      -total(row.sum.terms[..row.sum.terms.size - 1], before),
    )
  } else {
    extended(before, 1, 0)
  }
}

spec fn starts_at(change: Point, free: Int) -> Bool {
  change.of(free) != 0 and every i in 0..free { change.of(i) == 0 }
}

proof fn change_keeps_rows(rows: Map<Size, Row>, free: Size, last: Size) {
  require is_echelon(rows), not rows.has(free), free <= last
  decreases last

  spec change = change_for(rows, free, last)
  claim change.values.size == last + 1 and starts_at(change, free)
  claim every key, row in rows { key > last or row.sum.at(change) == 0 }

  if last > free {
    change_keeps_rows(rows, free, last - 1)
    before = change_for(rows, free, last - 1)
    if rows.get(last) is some(own) {
      terms = own.sum.terms
      factor = terms[terms.size - 1].coefficient.value()
      prove every key, row in rows { key >= last or row.sum.at(change) == 0 } by {
        total_scales(row.sum.terms, before, change, factor)
      }

      total_scales(terms[..terms.size - 1], before, change, factor)
      total_splits(terms, change)
    } else {
      prove every key, row in rows { key >= last or row.sum.at(change) == 0 } by {
        total_scales(row.sum.terms, before, change, 1)
      }
    }
  }
}

proof fn total_scales(terms: [Term], before: Point, after: Point, factor: Int) {
  require every term in terms { after.of(term.index) == factor * before.of(term.index) }
  claim total(terms, after) == factor * total(terms, before)
}

proof fn total_splits(terms: [Term], point: Point) {
  require terms.size > 0

  spec last = terms[terms.size - 1]
  claim total(terms, point)
    == total(terms[..terms.size - 1], point) + last.coefficient.value() * point.of(last.index)
}

// Moving the last unknown in an answer's formula moves the answer, since the others stay put.
proof fn open_answer_has_leeway(
  rows: Map<Size, Row>,
  equations: [Formula],
  answer: Answer,
  unknown: Int,
) {
  require is_echelon(rows), covers(rows, equations)
  require answer.follows(unknown, equations), answer.is_in_free_terms(rows)
  require not answer.formula.is_fixed()
  claim any change: Point { is_leeway(change, unknown, equations) }

  terms = answer.formula.sum.terms
  free = terms[terms.size - 1].index
  change = change_for(rows, free, Size.largest())
  change_keeps_rows(rows, free, Size.largest())

  // Only the formula's last term moves, so the formula does, and with it the unknown.
  total_scales(terms[..terms.size - 1], change, change, 0)
}
