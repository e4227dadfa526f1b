part of solver

// This shows that no conflict is missed. Take any lengths, and a choice of equations that encloses
// the conflicts. It builds other lengths, at which each chosen equation is off by as much as it
// was, and the rest hold. The rows can be met whatever each equation is to be off by, and the
// overlaps then follow. Last, each equation is the final source of some row, which fixes what it's
// off by.

spec fn are_from_before(rows: Map<Size, Row>, index: Int) -> Bool {
  every key, row in rows { key != millimeter and row.sources.is_below(index) }
}

// Whether this is the row, with no unknowns left, that an overlap was made from.
spec fn Row.explains(self, overlap: Overlap, equations: [Formula]) -> Bool {
  @follows(equations)
    and @sources.ends_in(overlap.equation)
    and (every term in @sources.terms { overlap.sources.has(term.index) })
    and (every term in @sum.terms { term.index == millimeter })
    and (overlap.gap.top() != 0 or @sum.coefficient(millimeter).value() == 0)
}

spec fn Overlap.is_explained(self, equations: [Formula]) -> Bool {
  @is_within(equations.size) and any row: Row { row.explains(self, equations) }
}

spec fn has_row_from(rows: Map<Size, Row>, index: Int) -> Bool {
  any _, row in rows { row.sources.ends_in(index) }
}

// Whether each of the first equations became a row or an overlap.
spec fn account_for(rows: Map<Size, Row>, overlaps: [Overlap], count: Int) -> Bool {
  every index in 0..count {
    has_row_from(rows, index) or any overlap in overlaps { overlap.equation == index }
  }
}

// Lengths that have been multiplied by `scale`, to keep them whole.
spec data Fit { lengths: Point, scale: Int }

spec fn Row.is_met(self, fit: Fit, errors: Point) -> Bool {
  @sum.at(fit.lengths) == fit.scale * @sources.at(errors)
}

// The lengths, up to variable `last`, at which the rows' sources are off by `errors`.
spec fn fit_for(rows: Map<Size, Row>, errors: Point, unit: Int, last: Size) -> Fit {
  opaque

  decreases last

  if last == 0 { return Fit { lengths: Point { values: [unit] }, scale: 1 } }

  before = fit_for(rows, errors, unit, last - 1)
  if rows.get(last) is some(row) and row.sum.terms.last() is some(term) {
    factor = term.coefficient.value()
    rest = total(row.sum.terms[..row.sum.terms.size - 1], before.lengths)
    Fit {
      lengths: extended(before.lengths, factor, before.scale * row.sources.at(errors) - rest),
      scale: factor * before.scale,
    }
  } else {
    Fit { lengths: extended(before.lengths, 1, 0), scale: before.scale }
  }
}

proof fn fit_meets_rows(rows: Map<Size, Row>, errors: Point, unit: Int, last: Size) {
  require is_echelon(rows), not rows.has(millimeter)
  decreases last

  spec fit = fit_for(rows, errors, unit, last)
  claim fit.lengths.values.size == last + 1
  claim fit.scale != 0 and fit.lengths.of(millimeter) == fit.scale * unit
  claim every key, row in rows { key > last or row.is_met(fit, errors) }

  if last > 0 {
    fit_meets_rows(rows, errors, unit, last - 1)
    before = fit_for(rows, errors, unit, last - 1)
    if rows.get(last) is some(own) {
      terms = own.sum.terms
      factor = terms[terms.size - 1].coefficient.value()
      prove every key, row in rows { key >= last or row.is_met(fit, errors) } by {
        total_scales(row.sum.terms, before.lengths, fit.lengths, factor)
      }

      total_scales(terms[..terms.size - 1], before.lengths, fit.lengths, factor)
      total_splits(terms, fit.lengths)
    } else {
      prove every key, row in rows { key >= last or row.is_met(fit, errors) } by {
        total_scales(row.sum.terms, before.lengths, fit.lengths, 1)
      }
    }
  }
}

// What each chosen equation is off by at a point, and 0 for the others.
spec fn chosen_errors(is_chosen: [Bool], equations: [Formula], point: Point) -> Point {
  opaque

  claim every index, equation in equations {
    result.of(index) == if is_chosen.get(index) == true { equation.sum.at(point) } else { 0 }
  }

  Point {
    values: range_list(0, equations.size).map(index => {
      if is_chosen.get(index) == true { residuals(equations, point).of(index) } else { 0 }
    }),
  }
}

spec fn is_off_as_planned(fit: Fit, errors: Point, equations: [Formula], index: Int) -> Bool {
  residuals(equations, fit.lengths).of(index) == fit.scale * errors.of(index)
}

proof fn last_source_follows(row: Row, fit: Fit, errors: Point, equations: [Formula], index: Int) {
  require row.follows(equations), row.sources.ends_in(index), row.is_met(fit, errors)
  require every earlier in 0..index { is_off_as_planned(fit, errors, equations, earlier) }
  claim is_off_as_planned(fit, errors, equations, index)

  terms = row.sources.terms
  actual = residuals(equations, fit.lengths)
  total_scales(terms[..terms.size - 1], errors, actual, fit.scale)
  factor = terms[terms.size - 1].coefficient.value()
  prove factor * actual.of(index) == factor * (fit.scale * errors.of(index))
}

proof fn overlap_is_met(
  row: Row,
  overlap: Overlap,
  is_chosen: [Bool],
  equations: [Formula],
  point: Point,
  fit: Fit,
) {
  require is_chosen.size == equations.size, overlap.is_within(equations.size)
  require row.explains(overlap, equations), overlap.is_enclosed(is_chosen)
  require fit.lengths.of(millimeter) == fit.scale * point.of(millimeter)

  spec errors = chosen_errors(is_chosen, equations, point)
  claim row.is_met(fit, errors)

  only_fixed(row.sum)
  actual = residuals(equations, point)
  if is_chosen[overlap.equation] {
    total_scales(row.sources.terms, actual, errors, 1)
  } else {
    total_scales(row.sources.terms, actual, errors, 0)
  }
}

// What `solve` knows once it has met every equation.
spec fn is_complete(rows: Map<Size, Row>, overlaps: [Overlap], equations: [Formula]) -> Bool {
  is_echelon(rows)
    and not rows.has(millimeter)
    and (every _, row in rows { row.follows(equations) })
    and (every overlap in overlaps { overlap.is_explained(equations) })
    and account_for(rows, overlaps, equations.size)
}

proof fn all_are_off_as_planned(
  rows: Map<Size, Row>,
  overlaps: [Overlap],
  is_chosen: [Bool],
  equations: [Formula],
  point: Point,
  fit: Fit,
  count: Int,
) {
  spec errors = chosen_errors(is_chosen, equations, point)

  require is_complete(rows, overlaps, equations), 0 <= count <= equations.size
  require is_chosen.size == equations.size, encloses_conflicts(is_chosen, overlaps)
  require fit.lengths.of(millimeter) == fit.scale * point.of(millimeter)
  require every _, row in rows { row.is_met(fit, errors) }
  decreases count

  claim every index in 0..count { is_off_as_planned(fit, errors, equations, index) }

  if count > 0 {
    last = count - 1
    all_are_off_as_planned(rows, overlaps, is_chosen, equations, point, fit, last)
    prove every _, row in rows {
      if row.sources.ends_in(last) { is_off_as_planned(fit, errors, equations, last) }
    } by {
      last_source_follows(row, fit, errors, equations, last)
    }

    if overlaps.first_where(each => each.equation == last) is some(overlap) {
      prove every row: Row {
        if row.explains(overlap, equations) { is_off_as_planned(fit, errors, equations, last) }
      } by {
        overlap_is_met(row, overlap, is_chosen, equations, point, fit)

        // From here, an overlap's row is like any other.
        last_source_follows(row, fit, errors, equations, last)
      }
    }
  }
}

proof fn others_can_join(
  rows: Map<Size, Row>,
  overlaps: [Overlap],
  is_chosen: [Bool],
  equations: [Formula],
  point: Point,
) {
  require is_complete(rows, overlaps, equations), point.of(millimeter) != 0
  require is_chosen.size == equations.size, encloses_conflicts(is_chosen, overlaps)
  claim any other: Point { adds_the_rest(other, point, is_chosen, equations) }

  errors = chosen_errors(is_chosen, equations, point)
  fit = fit_for(rows, errors, point.of(millimeter), Size.largest())
  fit_meets_rows(rows, errors, point.of(millimeter), Size.largest())
  all_are_off_as_planned(rows, overlaps, is_chosen, equations, point, fit, equations.size)
  prove adds_the_rest(fit.lengths, point, is_chosen, equations)
}

proof fn no_conflict_is_missed(
  rows: Map<Size, Row>,
  overlaps: [Overlap],
  is_chosen: [Bool],
  equations: [Formula],
) {
  require is_complete(rows, overlaps, equations)
  require is_chosen.size == equations.size, encloses_conflicts(is_chosen, overlaps)
  claim rest_conflict_with_nothing(is_chosen, equations)

  prove every point: Point {
    if point.of(millimeter) != 0 {
      any other: Point { adds_the_rest(other, point, is_chosen, equations) }
    }
  } by {
    others_can_join(rows, overlaps, is_chosen, equations, point)
  }
}
