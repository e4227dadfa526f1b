// Decides which statements each conflict is blamed on. The solver names no equation that it doesn't
// need, but a chain is quoted whole, and its other equations may do the work of other statements.
import big { Integer }
import graph
import ./design { Equation }
import ./formula { millimeter }
import ./linear { Linear, combine }
import ./outcome { Outcome }
import ./solver { Overlap, solve, ties_among }

// Returns the conflicts to report. Without any one of the other statements that a conflict has
// sources in, the statement that's off would be in no conflict with the rest.
pub fn narrowed_conflicts(outcome: Outcome) -> List<Overlap> {
  // Leaving statements out never makes a false alarm, or silences the report.
  claim if every found in outcome.findings.conflicts { found.is_impossible(outcome.equations()) } {
    every conflict in result { conflict.is_impossible(outcome.equations()) }
  }

  claim result.is_empty() == outcome.findings.conflicts.is_empty()

  overlapping = Set.of(outcome.solution.overlaps.map(overlap => overlap.equation))
  var conflicts = List<Overlap>(), seen = Set<List<Size>>()
  for found in outcome.findings.conflicts {
    conflict = narrowed(found, outcome.design.equations, overlapping) else found

    // Two of a chain's conflicts may come down to the same one.
    if seen.add(conflict.sources.sorted()) { conflicts.push(conflict) }
  }

  conflicts
}

// Returns none if the conflict needs all of its statements. The last is the one that's off.
// `overlapping` has each equation that repeats earlier ones, or conflicts with them.
fn narrowed(conflict: Overlap, equations: [Equation], overlapping: Set<Size>) -> Overlap? {
  claim if result is some(smaller) {
    smaller.is_impossible(equations.map(each => each.difference))
  }

  var statements = statements_with(conflict.sources, equations)
  if statements.size == 1 { return none }

  // Equations that each told the solver something new can't stand in for each other.
  if statements.sum(statement => statement.count(each => overlapping.has(each))) == 1 {
    return none
  }

  drop_loose_ends(edit statements, equations)
  members = statements.flat_map(statement => copy statement)
  var ties = Ties {
    sums: ties_among(members.map(member => equations[member].difference))
      .map(sum => Frozen.of(sum)),
    first_own: members.size - statements[statements.size - 1].size,
    contradiction: members.size,
  }

  var start = 0, is_narrowed = false
  for given in statements[..statements.size - 1] {
    if ties.spare(start, start + given.size) { is_narrowed = true }
    start += given.size
  }

  if not is_narrowed { return none }

  off = members.find(conflict.equation) else panic("an equation is among its own sources")
  conflict_among(ties.one_conflict(off).map(at => members[at]), equations)
}

// Returns the equations of each statement that has one of the sources, which are in order.
fn statements_with(sources: [Size], equations: [Equation]) -> List<List<Size>> {
  var statements = List<List<Size>>(), end = 0
  for source in sources {
    if source < end { continue }

    var start = source
    while equations[start].is_chained { start -= 1 }
    end = source + 1
    while end < equations.size and equations[end].is_chained { end += 1 }
    statements.push(List.filled_by(end - start, at => start + at))
  }

  statements
}

// Leaves out each equation that has an unknown to itself, since no other could cancel that. Without
// this, a chain of 2,000 lengths that all differ takes half a minute.
fn drop_loose_ends(edit statements: List<List<Size>>, equations: [Equation]) {
  // This has how many equations each unknown is in, and the total of their numbers. When just one
  // is left, the total says which.
  var holders = Map<Size, (Int, Int)>(), loose = Set<Size>()
  for equation in statements.flat_map(statement => copy statement) {
    for term in equations[equation].difference.sum.terms {
      edit held = holders.get_or_insert(term.index, (0, 0))
      held = (held.0 + 1, held.1 + equation)
    }
  }

  var pending = holders.keys()
  while pending.pop() is some(unknown) {
    (count, equation) = holders[unknown]
    if count != 1 or unknown == millimeter { continue }

    _ = loose.add(equation)
    for term in equations[equation].difference.sum.terms {
      edit held = holders[term.index]
      held = (held.0 - 1, held.1 - equation)
      pending.push(term.index)
    }
  }

  for edit statement in statements { statement.retain(equation => not loose.has(equation)) }
}

// Has the solver confirm that some equations conflict, and say how far off the last one is.
fn conflict_among(sources: [Size], equations: [Equation]) -> Overlap {
  claim result.is_impossible(equations.map(each => each.difference))

  // No unknown's answer is wanted, so their count is given as 0.
  [overlap] = solve(sources.map(source => equations[source].difference), 0).overlaps
    else panic("a tie has no equation to spare")
  if overlap.gap.is_zero() { panic("a tie that comes to a length is a conflict") }

  Overlap { equation: sources[overlap.equation], sources: copy sources, gap: overlap.gap }
}

// How the equations of a conflict's statements depend on each other, as `ties_among` gives it.
// Those from `first_own` on belong to the statement that's off. Taking equations out of these sums
// costs much less than solving the rest again.
type Ties { sums: List<Frozen<Linear>>, first_own: Size, contradiction: Size }

// Takes out the equations from `start` to `end`, unless the statement would no longer be off.
fn Ties.spare(edit self, start: Size, end: Size) -> Bool {
  var rest = self
  for equation in start..end { rest.remove(equation) }
  if not rest.is_off() { return false }

  self = rest
  true
}

// Uses up one sum that has the equation, to cancel it from the others. A repeat is used if there is
// one, since that leaves each conflict as far off as it was.
fn Ties.remove(edit self, equation: Size) {
  holders = @sums.filter(sum => sum.has(equation))
  at = holders.find_min_by(sum => (sum.has(@contradiction), sum.terms.size)) else return
  @sums.retain(sum => not sum.has(equation))
  for other, sum in holders {
    if other != at { @sums.push(Frozen.of(canceled(sum, equation, holders[at]))) }
  }
}

fn canceled(sum: Linear, equation: Size, pivot: Linear) -> Linear {
  rest = combine(pivot.coefficient(equation), sum, sum.coefficient(equation).neg(), pivot)
  rest.divided_by(rest.common_factor_with(Integer.from_int(0)))
}

// Whether the statement has an equation that's in dispute, as `findings_of` would judge it.
fn Ties.is_off(self) -> Bool {
  if not @sums.any(sum => sum.has(@contradiction)) { return false }
  if @sums.any(sum => @is_own_conflict(sum)) { return true }

  var groups = graph.UnionFind()
  for sum in @sums {
    for term in sum.terms { _ = groups.union(sum.terms[0].index, term.index) }
  }

  labels = groups.labels(@contradiction + 1)
  labels[@first_own..@contradiction].has(labels[@contradiction])
}

// Returns equations that can't all hold, and that end in one of the statement's own. That's
// `preferred` if it can be.
fn Ties.one_conflict(edit self, preferred: Size) -> List<Size> {
  // If the given statements conflict with each other too, no sum may show the statement's conflict
  // until more equations are taken out.
  var next = 0
  loop {
    conflicts = @sums.filter(sum => @is_own_conflict(sum))
    if conflicts.min_by(sum => not sum.has(preferred)) is some(sum) {
      sources = sum.without(@contradiction).terms.map(term => term.index)
      return sources.sorted_by(source => source == preferred)
    }

    _ = @spare(next, next + 1)
    next += 1
  }
}

fn Ties.is_own_conflict(self, sum: Linear) -> Bool {
  sum.has(@contradiction) and sum.terms.any(term => @first_own <= term.index < @contradiction)
}
