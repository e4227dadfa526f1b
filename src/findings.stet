// Decides which of the solver's answers can be trusted.
import graph
import ./formula { Formula, millimeter }
import ./fraction { Fraction }
import ./linear { Point }
import ./solver { Answer, Overlap, Solution, encloses_conflicts }

pub type Status =
  | known(Fraction)
  | free           // It could be anything.
  | tied(Formula)  // It follows from lengths that are free.
  | disputed       // It rests on an equation that's in a conflict.

// `statuses` has an item for each variable, and `is_disputed` one for each equation.
pub data Findings { statuses: List<Status>, conflicts: List<Overlap>, is_disputed: List<Bool> }

// Whether a status says just what an answer does, unless the answer has a source that's in dispute.
pub spec fn Status.describes(self, answer: Answer, is_disputed: [Bool]) -> Bool {
  is_trusted = every source in answer.sources { is_disputed.get(source) != true }
  formula = answer.formula
  match self {
    :known(length) => is_trusted and formula.is_fixed() and every point: Point {
      formula.equals(point, length.top() * point.of(millimeter), length.bottom())
    }
    :free => answer.sources.is_empty() and not formula.is_fixed()
    :tied(tied) =>
      is_trusted and not answer.sources.is_empty() and not formula.is_fixed() and tied == formula
    :disputed => not is_trusted
  }
}

// Whether each chain, such as `a = b = c`, is disputed as a whole or not at all.
pub spec fn keeps_chains_whole(is_disputed: [Bool], assertion_of: [Size]) -> Bool {
  every at in 1..assertion_of.size {
    if assertion_of[at] == assertion_of[at - 1] { is_disputed.get(at) == is_disputed.get(at - 1) }
  }
}

// `assertion_of` says which assertion each equation is in. A chain's are next to each other.
pub fn findings_of(solution: Solution, assertion_of: [Size]) -> Findings {
  spec equation_count = assertion_of.size
  claim result.statuses.size == solution.answers.size and result.is_disputed.size == equation_count
  claim every at, status in result.statuses {
    status.describes(solution.answers[at], result.is_disputed)
  }

  claim result.conflicts == solution.overlaps.filter(overlap => overlap.gap.top() != 0)
  claim encloses_conflicts(result.is_disputed, solution.overlaps)
  claim keeps_chains_whole(result.is_disputed, assertion_of)
  claim if result.conflicts.is_empty()
      and every overlap in solution.overlaps { overlap.is_within(equation_count) } {
    not result.is_disputed.has(true)
  }

  is_disputed = disputed_equations(solution.overlaps, assertion_of)
  var statuses = List<Status>()
  for answer in solution.answers { statuses.push(status_of(answer, is_disputed)) }
  conflicts = solution.overlaps.filter(overlap => not overlap.gap.is_zero())
  Findings { statuses, conflicts, is_disputed }
}

// An equation is disputed if it's in some set that can't all hold, and that has none to spare.
// The solver meets only some of those sets, and which ones depends on the order. The others come
// from swapping an equation for ones that repeat it, so following the repeats finds them all. A
// chain also says that its two ends are equal, which repeats all of its equations.
fn disputed_equations(overlaps: [Overlap], assertion_of: [Size]) -> List<Bool> {
  claim result.size == assertion_of.size
  claim encloses_conflicts(result, overlaps) and keeps_chains_whole(result, assertion_of)
  claim if every overlap in overlaps {
    overlap.gap.top() == 0 and overlap.is_within(assertion_of.size)
  } {
    not result.has(true)
  }

  equation_count = assertion_of.size
  contradiction = equation_count  // This is one more member, which every conflict is joined to.
  var groups = graph.UnionFind()
  spec is_calm = every overlap in overlaps {
    overlap.gap.top() == 0 and overlap.is_within(equation_count)
  }

  for at, overlap in overlaps {
    invariant if is_calm { is_alone(groups, contradiction) }

    for count, source in overlap.sources {
      invariant every done in overlaps[..at] { is_joined(groups, done, contradiction) }
      invariant if is_calm { is_alone(groups, contradiction) }
      invariant every done in overlap.sources[..count] {
        groups.smallest_in_set(done) == groups.smallest_in_set(overlap.equation)
      }

      _ = groups.union(overlap.equation, source)
    }

    if not overlap.gap.is_zero() { _ = groups.union(overlap.equation, contradiction) }
  }

  for at in 1..equation_count {
    invariant every overlap in overlaps { is_joined(groups, overlap, contradiction) }
    invariant if is_calm { is_alone(groups, contradiction) }
    invariant every done in 1..at {
      if assertion_of[done] == assertion_of[done - 1] {
        groups.smallest_in_set(done) == groups.smallest_in_set(done - 1)
      }
    }

    if assertion_of[at] == assertion_of[at - 1] { _ = groups.union(at - 1, at) }
  }

  labels = groups.labels(equation_count + 1)
  List.filled_by(equation_count, equation => labels[equation] == labels[contradiction])
}

spec fn is_joined(groups: graph.UnionFind, overlap: Overlap, contradiction: Int) -> Bool {
  group = groups.smallest_in_set(overlap.equation)
  (every source in overlap.sources { groups.smallest_in_set(source) == group })
    and (overlap.gap.top() == 0 or groups.smallest_in_set(contradiction) == group)
}

spec fn is_alone(groups: graph.UnionFind, last: Int) -> Bool {
  every other in 0..last {
    groups.smallest_in_set(other) != groups.smallest_in_set(last)
  }
}

fn status_of(answer: Answer, is_disputed: [Bool]) -> Status {
  claim result.describes(answer, is_disputed)

  if answer.sources.any(source => is_disputed[source]) { return :disputed }
  if answer.formula.value() is some(length) { return :known(length) }
  if answer.sources.is_empty() { :free } else { :tied(answer.formula) }
}
