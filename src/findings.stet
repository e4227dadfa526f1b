// Decides which of the solver's answers can be trusted.
import graph
import ./formula { Formula }
import ./fraction { Fraction }
import ./solver { Answer, Overlap, Solution }

pub type Status =
  | known(Fraction)
  | free           // It could be anything.
  | tied(Formula)  // It follows from lengths that are free.
  | disputed       // It rests on an equation that's in a conflict.

// `statuses` has an item for each variable, and `is_disputed` one for each equation.
pub data Findings { statuses: List<Status>, conflicts: List<Overlap>, is_disputed: List<Bool> }

pub fn findings_of(solution: Solution, equation_count: Size) -> Findings {
  is_disputed = disputed_equations(solution.overlaps, equation_count)
  var statuses = List<Status>()
  for answer in solution.answers { statuses.push(status_of(answer, is_disputed)) }
  conflicts = solution.overlaps.filter(overlap => not overlap.gap.is_zero())
  Findings { statuses, conflicts, is_disputed }
}

// An equation is disputed if it's in some set that can't all hold, and that has none to spare.
// The solver meets only some of those sets, and which ones depends on the order. The others come
// from swapping an equation for ones that repeat it, so following the repeats finds them all.
fn disputed_equations(overlaps: [Overlap], equation_count: Size) -> List<Bool> {
  contradiction = equation_count  // This is one more member, which every conflict is joined to.
  var groups = graph.UnionFind()
  for overlap in overlaps {
    for source in overlap.sources { _ = groups.union(overlap.equation, source) }
    if not overlap.gap.is_zero() { _ = groups.union(overlap.equation, contradiction) }
  }

  disputed_group = groups.find(contradiction)
  List.filled_by(equation_count, equation => groups.find(equation) == disputed_group)
}

fn status_of(answer: Answer, is_disputed: [Bool]) -> Status {
  if answer.sources.any(source => is_disputed[source]) { return :disputed }
  if answer.formula.value() is some(length) { return :known(length) }
  if answer.sources.is_empty() { :free } else { :tied(answer.formula) }
}
