// Decides which statements each conflict is blamed on. The solver names no equation that it doesn't
// need, but a chain is quoted whole, and its other equations may do the work of other statements.
import graph
import ./cancellation { Cancellation }
import ./design { Equation }
import ./formula { millimeter }
import ./outcome { Outcome }
import ./solver { Overlap, cancellations_among, solve }

// Returns the conflicts to report. Without any one of the other statements that a conflict has
// sources in, the statement that's off would be in no conflict with the rest.
pub fn narrowed_conflicts(outcome: Outcome) -> List<Overlap> {
  // Leaving statements out never makes a false alarm, or silences the report.
  claim if every found in outcome.findings.conflicts { found.is_impossible(outcome.equations()) } {
    every conflict in result { conflict.is_impossible(outcome.equations()) }
  }

  claim result.is_empty() == outcome.findings.conflicts.is_empty()

  overlapping = Set.of(outcome.solution.overlaps.map(overlap => overlap.equation))
  var conflicts = List<Overlap>(), seen = Set<List<Size>>()
  for found in outcome.findings.conflicts {
    conflict = narrowed(found, outcome.design.equations, overlapping) else found

    // Two of a chain's conflicts may come down to the same one.
    if seen.add(conflict.sources.sorted()) { conflicts.push(conflict) }
  }

  conflicts
}

// Returns none if the conflict needs all of its statements. The last is the one that's off.
// `overlapping` has each equation that repeats earlier ones, or conflicts with them.
fn narrowed(conflict: Overlap, equations: [Equation], overlapping: Set<Size>) -> Overlap? {
  claim if result is some(smaller) {
    smaller.is_impossible(equations.map(each => each.difference))
  }

  var statements = statements_with(conflict.sources, equations)
  if statements.size == 1 { return none }

  // Equations that each told the solver something new can't stand in for each other.
  if statements.sum(statement => statement.count(each => overlapping.has(each))) == 1 {
    return none
  }

  drop_loose_ends(edit statements, equations)
  members = statements.flat_map(statement => copy statement)
  var search = Search {
    cancellations: cancellations_among(members.map(member => equations[member].difference))
      .map(each => Frozen.of(each)),
    first_own: members.size - statements[statements.size - 1].size,
    equation_count: members.size,
  }

  var start = 0, is_narrowed = false
  for given in statements[..statements.size - 1] {
    if search.spare(start, start + given.size) { is_narrowed = true }
    start += given.size
  }

  if not is_narrowed { return none }

  off = members.find(conflict.equation) else panic("an equation is among its own sources")
  conflict_among(search.one_conflict(off).map(at => members[at]), equations)
}

// Returns the equations of each statement that has one of the sources, which are in order.
fn statements_with(sources: [Size], equations: [Equation]) -> List<List<Size>> {
  var statements = List<List<Size>>(), end = 0
  for source in sources {
    if source < end { continue }

    var start = source
    while equations[start].is_chained { start -= 1 }
    end = source + 1
    while end < equations.size and equations[end].is_chained { end += 1 }
    statements.push(List.filled_by(end - start, at => start + at))
  }

  statements
}

// Leaves out each equation that has an unknown to itself, since no other could cancel that. Without
// this, a chain of 2,000 lengths that all differ takes half a minute.
fn drop_loose_ends(edit statements: List<List<Size>>, equations: [Equation]) {
  // This has how many equations each unknown is in, and the total of their numbers. When just one
  // is left, the total says which.
  var holders = Map<Size, (Int, Int)>(), loose = Set<Size>()
  for equation in statements.flat_map(statement => copy statement) {
    for term in equations[equation].difference.sum.terms {
      edit held = holders.get_or_insert(term.index, (0, 0))
      held = (held.0 + 1, held.1 + equation)
    }
  }

  var pending = holders.keys()
  while pending.pop() is some(unknown) {
    (count, equation) = holders[unknown]
    if count != 1 or unknown == millimeter { continue }

    _ = loose.add(equation)
    for term in equations[equation].difference.sum.terms {
      edit held = holders[term.index]
      held = (held.0 - 1, held.1 - equation)
      pending.push(term.index)
    }
  }

  for edit statement in statements { statement.retain(equation => not loose.has(equation)) }
}

// Has the solver confirm that some equations conflict, and say how far off the last one is.
fn conflict_among(sources: [Size], equations: [Equation]) -> Overlap {
  claim result.is_impossible(equations.map(each => each.difference))

  // No unknown's answer is wanted, so their count is given as 0.
  [overlap] = solve(sources.map(source => equations[source].difference), 0).overlaps
    else panic("the search leaves no equation to spare")
  if overlap.gap.is_zero() { panic("the search leaves a conflict") }

  Overlap { equation: sources[overlap.equation], sources: copy sources, gap: overlap.gap }
}

// How the equations of a conflict's statements depend on each other. Those from `first_own` on
// belong to the statement that's off. Taking an equation out of the cancellations costs much less
// than solving the rest again.
type Search { cancellations: List<Frozen<Cancellation>>, first_own: Size, equation_count: Size }

// Takes out the equations from `start` to `end`, unless the statement would no longer be off.
fn Search.spare(edit self, start: Size, end: Size) -> Bool {
  var rest = self
  for equation in start..end { rest.remove(equation) }
  if not rest.is_off() { return false }

  self = rest
  true
}

// Uses up one cancellation that has the equation, to drop it from the others. A repeat is used if
// there is one, since that leaves each conflict as far off as it was.
fn Search.remove(edit self, equation: Size) {
  holders = @cancellations.filter(each => each.has(equation))
  used = holders.find_min_by(each => (each.is_conflict(), each.multiples.terms.size)) else return
  @cancellations.retain(each => not each.has(equation))
  for at, holder in holders {
    if at != used {
      @cancellations.push(Frozen.of(holder.without(equation, holders[used])))
    }
  }
}

// Whether the statement has an equation that's in dispute, as `findings_of` would judge it. That's
// so if cancellations that share equations lead from one of its own to a conflict.
fn Search.is_off(self) -> Bool {
  conflicts = @cancellations.filter(each => each.is_conflict())
  if conflicts.is_empty() { return false }
  if conflicts.any(each => @has_own(each)) { return true }

  var groups = graph.UnionFind()
  for each in @cancellations {
    for term in each.multiples.terms { _ = groups.union(each.first_equation(), term.index) }
  }

  labels = groups.labels(@equation_count)
  disputed = Set.of(conflicts.map(each => labels[each.first_equation()]))
  labels[@first_own..].any(label => disputed.has(label))
}

// Returns equations that can't all hold, and that end in one of the statement's own. That's
// `preferred` if it can be.
fn Search.one_conflict(edit self, preferred: Size) -> List<Size> {
  // If the given statements conflict with each other too, no cancellation may show the statement's
  // conflict until more equations are taken out. It stays off all along, so once each equation has
  // been tried, those that are left are all needed. Then they're the one cancellation that's left.
  for equation in 0..@equation_count {
    if @own_conflict(preferred) is some(sources) { return sources }
    _ = @spare(equation, equation + 1)
  }

  @own_conflict(preferred) else panic("equations that are all needed make one cancellation")
}

// The same, but returns none unless one of the cancellations is such a conflict as it stands.
fn Search.own_conflict(self, preferred: Size) -> List<Size>? {
  conflicts = @cancellations.filter(each => each.is_conflict() and @has_own(each))
  best = try conflicts.min_by(each => not each.has(preferred))
  best.multiples.terms.map(term => term.index).sorted_by(source => source == preferred)
}

fn Search.has_own(self, cancellation: Cancellation) -> Bool {
  cancellation.multiples.terms.any(term => term.index >= @first_own)
}
