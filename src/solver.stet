// Solves linear equations by Gaussian elimination, one at a time. An equation is a Formula that has
// to come to zero, and is named by its position in the list.
import big { Integer }
import ./formula { Formula, millimeter }
import ./fraction { Fraction }
import ./linear { Linear, combine }

// What an unknown equals, and the equations which that follows from. The formula mentions only free
// unknowns, so a free unknown's formula is itself.
pub data Answer { formula: Formula, sources: List<Size> }

// An equation that told us nothing new, since earlier ones had already settled what it comes to.
// If `gap` is zero it repeats them, and otherwise it conflicts with them. `sources` are the earlier
// equations, and then this one. None of them could be left out.
pub data Overlap { equation: Size, sources: List<Size>, gap: Fraction }

// `answers` has an item for each variable, starting with the millimeter.
pub data Solution { answers: List<Answer>, overlaps: List<Overlap> }

// A sum that has to be zero. It was made by adding up multiples of the equations, and `sources`
// says how many of each.
data Row { sum: Linear, sources: Linear }

// Each row is kept under its last unknown, which is the one that it's solved for.
type Rows = Map<Size, Row>

// The unknowns are numbered from 1 to `unknown_count`. Where there's a choice, those with the lower
// numbers are left free, so the answers don't depend on the order of equations that agree. An
// equation that conflicts with earlier ones is set aside.
pub fn solve(equations: [Formula], unknown_count: Size) -> Solution {
  var rows = Rows(), overlaps = List<Overlap>()
  for index, equation in equations {
    row = simplified(Row { sum: equation.sum, sources: Linear.variable(index) }, rows)
    if row.last_unknown() is some(unknown) {
      rows[unknown] = row
    } else {
      overlaps.push(row.overlap(index, equation))
    }
  }

  Solution { answers: answers_from(rows, unknown_count), overlaps }
}

// Eliminates a row's last unknown until it ends in one that has no row yet, or has none left. The
// others can wait for `answers_from`, which saves rewriting the rows after each equation.
fn simplified(take start: Row, rows: Rows) -> Row {
  var row = start
  while row.last_unknown() is some(unknown) and rows.get(unknown) is some(other) {
    row = row.without(unknown, other)
  }

  row
}

// Substitutes each row into the later ones, so that just its own unknown and free ones are left.
fn answers_from(take unfinished: Rows, unknown_count: Size) -> List<Answer> {
  var rows = unfinished, answers = List<Answer>()
  for variable in 0..unknown_count + 1 {
    if rows.has(variable) {
      row = substituted(variable, rows)
      answers.push(row.solved_for(variable))
      rows[variable] = row
    } else {
      answers.push(Answer { formula: Formula.variable(variable), sources: [] })
    }
  }

  answers
}

fn substituted(unknown: Size, rows: Rows) -> Row {
  var row = rows[unknown]
  loop {
    term = row.sum.terms.first_where(each => each.index != unknown and rows.has(each.index))
      else return row
    row = row.without(term.index, rows[term.index])
  }
}

fn Row.last_unknown(self) -> Size? {
  last = try @sum.terms.last()
  if last.index == millimeter { none } else { last.index }
}

// Cancels an unknown that both rows have. Multiplying, and not dividing, keeps the numbers whole.
fn Row.without(self, unknown: Size, other: Row) -> Row {
  a = other.sum.coefficient(unknown)
  b = @sum.coefficient(unknown).neg()
  sum = combine(a, @sum, b, other.sum)
  sources = combine(a, @sources, b, other.sources)
  Row { sum, sources }.in_lowest_terms()
}

fn Row.in_lowest_terms(take self) -> Row {
  factor = @sources.common_factor_with(@sum.common_factor_with(Integer.from_int(0)))
  if factor.to_int() == 1 { return self }

  Row { sum: @sum.divided_by(factor), sources: @sources.divided_by(factor) }
}

// If c·x + rest = 0, then x = rest / -c.
fn Row.solved_for(self, unknown: Size) -> Answer {
  formula = Formula(@sum.without(unknown), @sum.coefficient(unknown).neg())
  Answer { formula, sources: @source_list() }
}

// Describes a row that has no unknowns left.
fn Row.overlap(self, index: Size, equation: Formula) -> Overlap {
  scale = @sources.coefficient(index).mul(equation.divisor)
  gap = Fraction(@sum.coefficient(millimeter), scale)
  Overlap { equation: index, sources: @source_list(), gap }
}

fn Row.source_list(self) -> List<Size> { @sources.terms.map(term => term.index) }
