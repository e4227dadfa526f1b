part of solver

// What each equation's formula comes to at a point, which is 0 for those that hold.
spec fn residuals(equations: [Formula], point: Point) -> Point {
  Point { values: equations.map(equation => equation.sum.at(point)) }
}

spec fn Row.balances(self, lengths: Point, errors: Point) -> Bool {
  @sum.at(lengths) == @sources.at(errors)
}

// Whether a row really is the sum of multiples that its sources say it is.
spec fn Row.follows(self, equations: [Formula]) -> Bool {
  every point: Point { @balances(point, residuals(equations, point)) }
}

proof fn row_holds_with_sources(row: Row, equations: [Formula]) {
  require row.follows(equations)
  claim every point: Point {
    if sources_hold(row.source_list(), equations, point) { row.sum.at(point) == 0 }
  } by {
    holds_at(row, equations, point)
  }
}

proof fn holds_at(row: Row, equations: [Formula], point: Point) {
  require sources_hold(row.source_list(), equations, point)
  claim row.sources.at(residuals(equations, point)) == 0
  prove every term in row.sources.terms { residuals(equations, point).of(term.index) == 0 }
}
