// Decides whether a part can be cut.
import ./design { Part }
import ./findings { Status }
import ./fraction { Fraction }
import ./syntax { Axis }

// The exact sizes of a piece of wood. The cut list is made only of these.
pub type Blank {
  pub readonly length: Fraction,
  pub readonly width: Fraction,
  pub readonly thickness: Fraction,
}
  claim @length.top() > 0 and @width.top() > 0 and @thickness.top() > 0

// Returns none unless each of a part's sizes is known, and above zero.
pub fn Blank.of(part: Part, statuses: [Status]) -> Blank? {
  claim (result is not none) == every axis: Axis {
    statuses.get(part.variable(axis)) is some(:known(size)) and size.top() > 0
  }

  claim if result is some(blank) {
    every axis: Axis {
      statuses.get(part.variable(axis)) == :known(blank.size(axis))
    }
  }

  Blank {
    length: try known_size(statuses[part.variable(:length)]),
    width: try known_size(statuses[part.variable(:width)]),
    thickness: try known_size(statuses[part.variable(:thickness)]),
  }
}

pub fn Blank.size(self, axis: Axis) -> read Fraction {
  match axis {
    :length => @length
    :width => @width
    :thickness => @thickness
  }
}

fn known_size(status: Status) -> Fraction? {
  if status is :known(size) and size.sign() > 0 { size } else { none }
}
