// Decides whether a part can be cut.
import ./findings { Status }
import ./fraction { Fraction }

// The exact sizes of a piece of wood. The cut list is made only of these.
pub type Blank { pub readonly sizes: List<Fraction> }
  claim every size in @sizes { size.top() > 0 }

// Returns none unless each of a part's sizes is known, and above zero.
pub fn Blank.of(statuses: [Status]) -> Blank? {
  claim (result is not none)
    == every status in statuses { status is :known(size) and size.top() > 0 }
  claim if result is some(blank) {
    blank.sizes.size == statuses.size
      and every at, status in statuses { status == :known(blank.sizes[at]) }
  }

  var sizes = List<Fraction>()
  for status in statuses {
    :known(size) = status else return none
    if size.sign() <= 0 { return none }
    sizes.push(size)
  }

  Blank { sizes }
}
