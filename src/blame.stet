// Decides which assertions each conflict is blamed on. The solver names no equation that it doesn't
// need, but a chain is quoted whole, and its other equations may do the work of other assertions.
import ./design { Design, Equation }
import ./outcome { Outcome }
import ./search { smaller_conflict }
import ./solver { Overlap, solve }
import ./suspects { Suspects, suspects_in }

// Returns the conflicts to report. Without any one of the other assertions that a conflict has
// sources in, the assertion that's off would be in no conflict with the rest.
pub fn narrowed_conflicts(outcome: Outcome) -> List<Overlap> {
  // Leaving assertions out never makes a false alarm, or silences the report.
  claim if every found in outcome.findings.conflicts { found.is_impossible(outcome.equations()) } {
    every conflict in result { conflict.is_impossible(outcome.equations()) }
  }

  claim result.is_empty() == outcome.findings.conflicts.is_empty()

  overlapping = Set.of(outcome.solution.overlaps.map(overlap => overlap.equation))
  var conflicts = List<Overlap>(), seen = Set<List<Size>>()
  for found in outcome.findings.conflicts {
    conflict = narrowed(found, outcome.design, overlapping) else found

    // Two of a chain's conflicts may come down to the same one.
    if seen.add(conflict.sources.sorted()) { conflicts.push(conflict) }
  }

  conflicts
}

// Returns none if the conflict needs all of its assertions.
fn narrowed(conflict: Overlap, design: Design, overlapping: Set<Size>) -> Overlap? {
  claim if result is some(smaller) {
    smaller.is_impossible(design.equations.map(each => each.difference))
  }

  equations = design.equations
  var suspects = suspects_in(conflict, design)
  if are_plainly_needed(suspects, overlapping) { return none }

  suspects.drop_loose_ends(equations)
  conflict_among(try smaller_conflict(suspects, conflict.equation, equations), equations)
}

// Whether it takes no search to see that each given assertion is needed. `overlapping` has each
// equation that repeats earlier ones, or conflicts with them.
fn are_plainly_needed(suspects: Suspects, overlapping: Set<Size>) -> Bool {
  if suspects.given.is_empty() { return true }

  // The equation that's off is one that overlaps. If it's the only one, each of the others told the
  // solver something new, so they can't stand in for each other.
  suspects.members().count(member => overlapping.has(member)) == 1
}

// Has the solver confirm that some equations conflict, and say how far off the last one is.
fn conflict_among(sources: [Size], equations: [Equation]) -> Overlap {
  claim result.is_impossible(equations.map(each => each.difference))

  // No unknown's answer is wanted, so their count is given as 0.
  [overlap] = solve(sources.map(source => equations[source].difference), 0).overlaps
    else panic("the search leaves no equation to spare")
  if overlap.gap.is_zero() { panic("the search leaves a conflict") }

  Overlap { equation: sources[overlap.equation], sources: copy sources, gap: overlap.gap }
}
