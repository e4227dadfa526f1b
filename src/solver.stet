// Solves linear equations by Gaussian elimination, one at a time. An equation is a Formula that has
// to come to zero, and is named by its position in the list.
part proofs/solver, proofs/freedom, proofs/disputes

import big { Integer }
import ./cancellation { Cancellation }
import ./formula { Formula, millimeter, only_fixed }
import ./fraction { Fraction }
import ./linear { Linear, Point, Term, combine, total }

// What an unknown equals, and the equations which that follows from. The formula mentions only free
// unknowns, so a free unknown's formula is itself.
pub data Answer { formula: Formula, sources: List<Size> }

// An equation that told us nothing new, since earlier ones had already settled what it comes to.
// If `gap` is zero it repeats them, and otherwise it conflicts with them. `sources` are the earlier
// equations, and then this one. None of them could be left out.
pub data Overlap { equation: Size, sources: List<Size>, gap: Fraction }

// `answers` has an item for each variable, starting with the millimeter.
pub data Solution { answers: List<Answer>, overlaps: List<Overlap> }

// A sum that has to be zero. It was made by adding up multiples of the equations, and `sources`
// says how many of each.
data Row { sum: Linear, sources: Linear }

// Each row is kept under its last unknown, which is the one that it's solved for.
type System { equations: [Formula], rows: Map<Size, Row> = Map() }
  claim every _, row in @rows { row.follows(@equations) }

// Whether the equations with these numbers are true at a point.
pub spec fn sources_hold(sources: [Size], equations: [Formula], point: Point) -> Bool {
  every index, equation in equations {
    if sources.has(index) { equation.sum.at(point) == 0 }
  }
}

// Whether an answer is right wherever its sources hold.
pub spec fn Answer.follows(self, unknown: Int, equations: [Formula]) -> Bool {
  every point: Point {
    if sources_hold(@sources, equations, point) { @formula.equals(point, point.of(unknown), 1) }
  }
}

// Whether no lengths at all make an overlap's sources true together.
pub spec fn Overlap.is_impossible(self, equations: [Formula]) -> Bool {
  every point: Point {
    point.of(millimeter) == 0 or not sources_hold(@sources, equations, point)
  }
}

pub spec fn Overlap.is_within(self, equation_count: Int) -> Bool {
  @equation < equation_count and every source in @sources { source < equation_count }
}

// Whether a choice of equations has all of each conflict, and all or none of each repeat.
pub spec fn encloses_conflicts(is_chosen: [Bool], overlaps: [Overlap]) -> Bool {
  every overlap in overlaps { overlap.is_enclosed(is_chosen) }
}

pub spec fn Overlap.is_enclosed(self, is_chosen: [Bool]) -> Bool {
  if @is_within(is_chosen.size) {
    (@gap.top() == 0 or is_chosen[@equation])
      and every source in @sources { is_chosen[source] == is_chosen[@equation] }
  } else {
    true
  }
}

// Whether any equations that can hold together can also hold along with all that aren't chosen.
pub spec fn rest_conflict_with_nothing(is_chosen: [Bool], equations: [Formula]) -> Bool {
  every point: Point {
    if point.of(millimeter) != 0 {
      any other: Point { adds_the_rest(other, point, is_chosen, equations) }
    }
  }
}

// Whether `other` meets each equation that `point` does, and each that isn't chosen.
pub spec fn adds_the_rest(
  other: Point,
  point: Point,
  is_chosen: [Bool],
  equations: [Formula],
) -> Bool {
  other.of(millimeter) != 0 and every index, equation in equations {
    if equation.sum.at(point) == 0 or is_chosen.get(index) == false { equation.sum.at(other) == 0 }
  }
}

// Whether adding these amounts to the lengths would change an unknown, but upset no equation.
pub spec fn is_leeway(change: Point, unknown: Int, equations: [Formula]) -> Bool {
  change.of(millimeter) == 0 and change.of(unknown) != 0 and all_hold(equations, change)
}

pub spec fn all_hold(equations: [Formula], point: Point) -> Bool {
  every equation in equations { equation.sum.at(point) == 0 }
}

// The unknowns are numbered from 1 to `unknown_count`. Where there's a choice, those with the lower
// numbers are left free, so the answers don't depend on the order of equations that agree. An
// equation that conflicts with earlier ones is set aside.
pub fn solve(equations: [Formula], unknown_count: Size) -> Solution {
  claim result.answers.size == unknown_count + 1

  // Nothing is guessed.
  claim every unknown, answer in result.answers { answer.follows(unknown, equations) }

  // A length is left without a value only if the equations really leave it open.
  claim every unknown, answer in result.answers {
    answer.formula.is_fixed() or any change: Point { is_leeway(change, unknown, equations) }
  }

  // No conflict is a false alarm.
  claim every overlap in result.overlaps {
    overlap.gap.top() == 0 or overlap.is_impossible(equations)
  }

  // No conflict is missed.
  claim every overlap in result.overlaps { overlap.is_within(equations.size) }
  claim every is_chosen: List<Bool> {
    if is_chosen.size == equations.size and encloses_conflicts(is_chosen, result.overlaps) {
      rest_conflict_with_nothing(is_chosen, equations)
    }
  }

  var system = System { equations }, overlaps = List<Overlap>()
  for index in 0..equations.size {
    // The rows stand in for all the equations that have been met.
    invariant is_echelon(system.rows) and covers(system.rows, equations[..index])
    invariant are_from_before(system.rows, index) and account_for(system.rows, overlaps, index)

    if system.meet(index) is some(overlap) { overlaps.push(overlap) }
  }

  spec rows = system.rows
  prove every is_chosen: List<Bool> {
    if is_chosen.size == equations.size and encloses_conflicts(is_chosen, overlaps) {
      rest_conflict_with_nothing(is_chosen, equations)
    }
  } by {
    no_conflict_is_missed(rows, overlaps, is_chosen, equations)
  }

  answers = system.answers(unknown_count)
  prove every unknown, answer in answers {
    answer.formula.is_fixed() or any change: Point { is_leeway(change, unknown, equations) }
  } by {
    open_answer_has_leeway(rows, equations, answer, unknown)
  }

  Solution { answers, overlaps }
}

// Returns a cancellation for each overlap. Each has an equation that no other has, and every other
// way to cancel the unknowns can be made by adding these up.
pub fn cancellations_among(equations: [Formula]) -> List<Cancellation> {
  var system = System { equations }, found = List<Cancellation>()
  for index in 0..equations.size {
    row = system.reduce(index) else continue
    found.push(Cancellation { multiples: row.sources, leftover: row.sum.coefficient(millimeter) })
  }

  found
}

// Takes in the next equation.
fn System.meet(edit self, index: Size) -> Overlap? {
  require index < @equations.size
  claim @equations == old @equations
  claim if result is some(overlap) { overlap.gap.top() == 0 or overlap.is_impossible(@equations) }
  claim if is_echelon(old @rows) { is_echelon(@rows) }
  claim every point: Point {
    if rows_hold(@rows, point) {
      rows_hold(old @rows, point)
        and (point.of(millimeter) != 0 or @equations[index].sum.at(point) == 0)
    }
  }

  claim every earlier: Int {
    if has_row_from(old @rows, earlier) { has_row_from(@rows, earlier) }
  }

  claim if are_from_before(old @rows, index) {
    are_from_before(@rows, index + 1)
      and if result is some(overlap) {
        overlap.equation == index and overlap.is_explained(@equations)
      } else {
        has_row_from(@rows, index)
      }
  }

  row = try @reduce(index)
  proof row_holds_with_sources(row, @equations)
  row.overlap(index, @equations[index])
}

// Eliminates an equation's last unknown until it ends in one that has no row yet, and becomes that
// row. The others can wait for `answers`, which saves rewriting the earlier rows after each
// equation. If no unknown is left, it returns what is.
fn System.reduce(edit self, index: Size) -> Row? {
  require index < @equations.size

  var row = Row { sum: @equations[index].sum, sources: Linear.variable(index) }
  while row.last_unknown() is some(unknown) {
    invariant row.follows(@equations)
    invariant if are_from_before(@rows, index) { row.sources.ends_in(index) }
    invariant every point: Point {
      if rows_hold(@rows, point) and row.sum.at(point) == 0 { @equations[index].sum.at(point) == 0 }
    }

    other = @rows.get(unknown) else {
      @rows[unknown] = row
      return none
    }

    row = row.without(unknown, other)
  }

  row
}

// Substitutes each row into the later ones, so that just its own unknown and free ones are left.
fn System.answers(edit self, unknown_count: Size) -> List<Answer> {
  claim result.size == unknown_count + 1
  claim every unknown, answer in result { answer.follows(unknown, old @equations) }
  claim every answer in result { answer.is_in_free_terms(old @rows) }

  var answers = List<Answer>()
  for variable in 0..unknown_count + 1 {
    invariant @equations == old @equations and answers.size == variable
    invariant every unknown, answer in answers { answer.follows(unknown, @equations) }
    invariant every key: Size { @rows.has(key) == (old @rows).has(key) }

    if @rows.has(variable) {
      row = @substituted(variable)
      proof row_holds_with_sources(row, @equations)
      answers.push(row.solved_for(variable))
      @rows[variable] = row
    } else {
      answers.push(Answer { formula: Formula.variable(variable), sources: [] })
    }
  }

  answers
}

fn System.substituted(self, unknown: Size) -> Row {
  claim result.follows(@equations)
  claim every term in result.sum.terms { term.index == unknown or not @rows.has(term.index) }

  var row = @rows[unknown]
  loop {
    term = row.sum.terms.first_where(each => each.index != unknown and @rows.has(each.index))
      else return row
    row = row.without(term.index, @rows[term.index])
  }
}

fn Row.last_unknown(self) -> Size? {
  last = try @sum.terms.last()
  if last.index == millimeter { none } else { last.index }
}

// Cancels an unknown that both rows have. Multiplying, and not dividing, keeps the numbers whole.
fn Row.without(self, unknown: Size, other: Row) -> Row {
  claim every x: Point {
    if result.sum.at(x) == 0 and other.sum.at(x) == 0 { @sum.at(x) == 0 }
  }

  claim every x: Point {
    every y: Point {
      if @balances(x, y) and other.balances(x, y) { result.balances(x, y) }
    }
  }

  claim every last: Int {
    if @sources.ends_in(last) and other.sources.is_below(last) { result.sources.ends_in(last) }
  }

  a = other.sum.coefficient(unknown)
  b = @sum.coefficient(unknown).neg()
  sum = combine(a, @sum, b, other.sum)
  sources = combine(a, @sources, b, other.sources)
  Row { sum, sources }.in_lowest_terms()
}

fn Row.in_lowest_terms(take self) -> Row {
  claim every x: Point {
    if result.sum.at(x) == 0 { (old self).sum.at(x) == 0 }
  }

  claim every x: Point {
    every y: Point {
      if (old self).balances(x, y) { result.balances(x, y) }
    }
  }

  claim result.sources.has_variables_of((old self).sources)

  factor = @sources.common_factor_with(@sum.common_factor_with(Integer.from_int(0)))
  if factor.to_int() == 1 { return self }

  Row { sum: @sum.divided_by(factor), sources: @sources.divided_by(factor) }
}

// If c·x + rest = 0, then x = rest / -c.
fn Row.solved_for(self, unknown: Size) -> Answer {
  claim every term in result.formula.sum.terms {
    term.index != unknown and any other in @sum.terms { other.index == term.index }
  }

  claim result.sources == @source_list()
  claim every point: Point {
    if @sum.at(point) == 0 { result.formula.equals(point, point.of(unknown), 1) }
  }

  formula = Formula(@sum.without(unknown), @sum.coefficient(unknown).neg())
  Answer { formula, sources: @source_list() }
}

// Describes a row that has no unknowns left.
fn Row.overlap(self, index: Size, equation: Formula) -> Overlap {
  require @last_unknown() is none
  claim result.equation == index
  claim (result.gap.top() == 0) == (@sum.coefficient(millimeter).value() == 0)
  claim result.sources == @source_list()
  claim every point: Point {
    if @sum.at(point) == 0 { result.gap.top() == 0 or point.of(millimeter) == 0 }
  }

  proof only_fixed(@sum)
  scale = @sources.coefficient(index).mul(equation.divisor)
  gap = Fraction(@sum.coefficient(millimeter), scale)
  Overlap { equation: index, sources: @source_list(), gap }
}

fn Row.source_list(self) -> List<Size> { @sources.terms.map(term => term.index) }
