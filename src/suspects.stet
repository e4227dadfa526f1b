// The assertions that a conflict might be blamed on.
import ./design { Design, Equation }
import ./formula { millimeter }
import ./solver { Overlap }

// `own` has the equations of the assertion that's off, and `given` those of each earlier one.
pub data Suspects { given: List<List<Size>>, own: List<Size> }

// The equations that an unknown is in. When just one is left, the total of their numbers says
// which, so there's no need for a list.
data Holders { count: Int = 0, total: Int = 0 }

pub fn suspects_in(conflict: Overlap, design: Design) -> Suspects {
  // The sources are in order, and end with the equation that's off.
  var assertions = conflict.sources.map(source => design.equations[source].assertion)
  assertions.dedup()

  var given = assertions.map(at => design.assertions[at].equations())
  own = given.pop() else panic("an equation is among its own sources")
  Suspects { given, own }
}

// Returns all of the equations in order, so the assertion's own come last.
pub fn Suspects.members(self) -> List<Size> {
  var members = List<Size>()
  for assertion in @given { members.extend(assertion) }
  members.extend(@own)
  members
}

// Leaves out each equation that has an unknown to itself, since no other could cancel that. Without
// this, a chain of 2,000 lengths that all differ takes half a minute.
pub fn Suspects.drop_loose_ends(edit self, equations: [Equation]) {
  loose = loose_ends(@members(), equations)
  for edit assertion in @given { assertion.retain(member => not loose.has(member)) }
  @own.retain(member => not loose.has(member))
}

// Taking one loose end away may leave another, so this looks again at each of its unknowns.
fn loose_ends(members: [Size], equations: [Equation]) -> Set<Size> {
  var holders = Map<Size, Holders>(), loose = Set<Size>()
  for member in members {
    for term in equations[member].difference.sum.terms {
      holders.get_or_insert(term.index, Holders {}).add(member)
    }
  }

  var pending = holders.keys()
  while pending.pop() is some(unknown) {
    if unknown == millimeter { continue }
    member = holders[unknown].only() else continue
    _ = loose.add(member)
    for term in equations[member].difference.sum.terms {
      holders[term.index].remove(member)
      pending.push(term.index)
    }
  }

  loose
}

fn Holders.add(edit self, equation: Size) {
  @count += 1
  @total += equation
}

fn Holders.remove(edit self, equation: Size) {
  @count -= 1
  @total -= equation
}

fn Holders.only(self) -> Size? {
  if @count == 1 { @total } else { none }
}
