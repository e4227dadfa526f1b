// Searches a conflict's suspects for assertions that it can do without.
import graph
import ./cancellation { Cancellation }
import ./design { Equation }
import ./solver { cancellations_among }
import ./suspects { Suspects }

// How the suspects' equations depend on each other. Taking one out of the cancellations costs much
// less than solving the rest again. Here they're numbered by their place among the suspects'
// members, so those from `first_own` on belong to the assertion that's off.
type Search { cancellations: List<Frozen<Cancellation>>, first_own: Size, equation_count: Size }

// Returns equations that still can't all hold, once each given assertion that isn't needed is left
// out, or none if they're all needed. The last is the one that's off, which is `off` if it can be.
pub fn smaller_conflict(suspects: Suspects, off: Size, equations: [Equation]) -> List<Size>? {
  members = suspects.members()
  cancellations = cancellations_among(members.map(member => equations[member].difference))
  var search = Search {
    cancellations: cancellations.map(each => Frozen.of(each)),
    first_own: members.size - suspects.own.size,
    equation_count: members.size,
  }

  if not search.spare_assertions(suspects.given) { return none }

  preferred = members.find(off) else panic("an equation is among its own sources")
  search.one_conflict(preferred).map(at => members[at])
}

// Tries to take out each of the given assertions in turn, and returns whether any stayed out.
fn Search.spare_assertions(edit self, given: [List<Size>]) -> Bool {
  var start = 0, is_any_spared = false
  for assertion in given {
    if @spare(start, start + assertion.size) { is_any_spared = true }
    start += assertion.size
  }

  is_any_spared
}

// Takes out the equations from `start` to `end`, unless the assertion would no longer be off.
fn Search.spare(edit self, start: Size, end: Size) -> Bool {
  var rest = self
  for equation in start..end { rest.remove(equation) }
  if not rest.is_off() { return false }

  self = rest
  true
}

// Uses up one cancellation that has the equation, to drop it from the others. A repeat is used if
// there is one, since that leaves each conflict as far off as it was.
fn Search.remove(edit self, equation: Size) {
  holders = @cancellations.filter(each => each.has(equation))
  used = holders.find_min_by(each => (each.is_conflict(), each.multiples.terms.size)) else return
  @cancellations.retain(each => not each.has(equation))
  for at, holder in holders {
    if at != used {
      @cancellations.push(Frozen.of(holder.without(equation, holders[used])))
    }
  }
}

// Whether the assertion has an equation that's in dispute, as `findings_of` would judge it. That's
// so if cancellations that share equations lead from one of its own to a conflict.
fn Search.is_off(self) -> Bool {
  if not @cancellations.any(each => each.is_conflict()) { return false }
  if @cancellations.any(each => @is_own_conflict(each)) { return true }

  var groups = graph.UnionFind()
  for each in @cancellations {
    for term in each.multiples.terms { _ = groups.union(each.first_equation(), term.index) }
  }

  labels = groups.labels(@equation_count)
  conflicts = @cancellations.filter(each => each.is_conflict())
  disputed = Set.of(conflicts.map(each => labels[each.first_equation()]))
  labels[@first_own..].any(label => disputed.has(label))
}

// Returns equations that can't all hold, and that end in one of the assertion's own. That's
// `preferred` if it can be.
fn Search.one_conflict(edit self, preferred: Size) -> List<Size> {
  // If the given assertions conflict with each other too, no cancellation may show the assertion's
  // conflict until more equations are taken out. It stays off all along, so once each equation has
  // been tried, those that are left are all needed. Then they're the one cancellation that's left.
  for equation in 0..@equation_count {
    if @own_conflict(preferred) is some(sources) { return sources }
    _ = @spare(equation, equation + 1)
  }

  @own_conflict(preferred) else panic("equations that are all needed make one cancellation")
}

// The same, but returns none unless one of the cancellations is such a conflict as it stands.
fn Search.own_conflict(self, preferred: Size) -> List<Size>? {
  conflicts = @cancellations.filter(each => @is_own_conflict(each))
  best = try conflicts.min_by(each => not each.has(preferred))
  best.multiples.terms.map(term => term.index).sorted_by(source => source == preferred)
}

fn Search.is_own_conflict(self, cancellation: Cancellation) -> Bool {
  cancellation.is_conflict() and cancellation.multiples.terms.any(term => term.index >= @first_own)
}
