// Decides which statements each conflict is blamed on. The solver names no equation that it doesn't
// need, but a chain is quoted whole, and its other equations may do the work of other statements.
import ./design { Equation }
import ./outcome { Outcome }
import ./search { smaller_conflict }
import ./solver { Overlap, solve }
import ./suspects { Suspects }

// Returns the conflicts to report. Without any one of the other statements that a conflict has
// sources in, the statement that's off would be in no conflict with the rest.
pub fn narrowed_conflicts(outcome: Outcome) -> List<Overlap> {
  // Leaving statements out never makes a false alarm, or silences the report.
  claim if every found in outcome.findings.conflicts { found.is_impossible(outcome.equations()) } {
    every conflict in result { conflict.is_impossible(outcome.equations()) }
  }

  claim result.is_empty() == outcome.findings.conflicts.is_empty()

  overlapping = Set.of(outcome.solution.overlaps.map(overlap => overlap.equation))
  var conflicts = List<Overlap>(), seen = Set<List<Size>>()
  for found in outcome.findings.conflicts {
    conflict = narrowed(found, outcome.design.equations, overlapping) else found

    // Two of a chain's conflicts may come down to the same one.
    if seen.add(conflict.sources.sorted()) { conflicts.push(conflict) }
  }

  conflicts
}

// Returns none if the conflict needs all of its statements.
fn narrowed(conflict: Overlap, equations: [Equation], overlapping: Set<Size>) -> Overlap? {
  claim if result is some(smaller) {
    smaller.is_impossible(equations.map(each => each.difference))
  }

  var suspects = suspects_in(conflict, equations)
  if are_plainly_needed(suspects, overlapping) { return none }

  suspects.drop_loose_ends(equations)
  conflict_among(try smaller_conflict(suspects, conflict.equation, equations), equations)
}

// Whether it takes no search to see that each given statement is needed. `overlapping` has each
// equation that repeats earlier ones, or conflicts with them.
fn are_plainly_needed(suspects: Suspects, overlapping: Set<Size>) -> Bool {
  if suspects.given.is_empty() { return true }

  // The equation that's off is one that overlaps. If it's the only one, each of the others told the
  // solver something new, so they can't stand in for each other.
  suspects.members().count(member => overlapping.has(member)) == 1
}

// A conflict's sources are in order, and end with the equation that's off.
fn suspects_in(conflict: Overlap, equations: [Equation]) -> Suspects {
  var given = statements_with(conflict.sources, equations)
  own = given.pop() else panic("an equation is among its own sources")
  Suspects { given, own }
}

// Returns the equations of each statement that has one of the sources, which are in order.
fn statements_with(sources: [Size], equations: [Equation]) -> List<List<Size>> {
  var statements = List<List<Size>>(), end = 0
  for source in sources {
    if source < end { continue }

    var start = source
    while equations[start].is_chained { start -= 1 }
    end = source + 1
    while end < equations.size and equations[end].is_chained { end += 1 }
    statements.push(List.filled_by(end - start, at => start + at))
  }

  statements
}

// Has the solver confirm that some equations conflict, and say how far off the last one is.
fn conflict_among(sources: [Size], equations: [Equation]) -> Overlap {
  claim result.is_impossible(equations.map(each => each.difference))

  // No unknown's answer is wanted, so their count is given as 0.
  [overlap] = solve(sources.map(source => equations[source].difference), 0).overlaps
    else panic("the search leaves no equation to spare")
  if overlap.gap.is_zero() { panic("the search leaves a conflict") }

  Overlap { equation: sources[overlap.equation], sources: copy sources, gap: overlap.gap }
}
