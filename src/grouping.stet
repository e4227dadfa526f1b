// Decides which parts share a row of the cut list.
import big { Integer }
import ./fraction { Fraction }
import ./outcome { Cut }
import ./tape { Tape }

// What parts have to agree on to be cut alike. Length and width are kept apart, because of the
// grain. The thickness is exact, since boards that read the same can be different stock.
data Setup { length_reading: Fraction, width_reading: Fraction, thickness: Fraction, sheet: Size? }

fn setup_for(cut: Cut, tape: Tape) -> Setup {
  Setup {
    length_reading: tape.reading(cut.blank.length),
    width_reading: tape.reading(cut.blank.width),
    thickness: cut.blank.thickness,
    sheet: cut.part.sheet,
  }
}

// Whether two parts' lengths and widths read the same on the tape, and they're exactly as thick as
// each other, and come from the same sheet or none.
pub spec fn are_alike(a: Cut, b: Cut, tape: Tape) -> Bool {
  a.part.sheet == b.part.sheet
    and a.blank.thickness == b.blank.thickness
    and tape.reading(a.blank.length) == tape.reading(b.blank.length)
    and tape.reading(a.blank.width) == tape.reading(b.blank.width)
}

// Returns the parts in each row. A row stands where its first part would, and keeps their order.
pub fn grouped(cuts: [Cut], tape: Tape) -> List<List<Cut>> {
  // No part is lost or repeated, and no row is empty.
  claim every cut: Cut {
    result.sum(row => row.count(each => each == cut)) == cuts.count(each => each == cut)
  }

  claim every row in result { not row.is_empty() }

  // Parts share a row just when they're alike.
  claim every i, row in result {
    every j, other in result {
      every a in row {
        every b in other { are_alike(a, b, tape) == (i == j) }
      }
    }
  }

  // A saw doesn't change a board's thickness, so a row never mixes two.
  claim every row in result {
    every a in row {
      every b in row { a.blank.thickness == b.blank.thickness }
    }
  }

  var groups = Map<Setup, List<Cut>>()
  for at, next in cuts {
    invariant every cut: Cut {
      groups.values().sum(row => row.count(each => each == cut))
        == cuts[..at].count(each => each == cut)
    }

    invariant every setup, row in groups {
      not row.is_empty() and every cut in row { setup == setup_for(cut, tape) }
    }

    groups.get_or_insert(setup_for(next, tape), []).push(next)
  }

  // Each row's key describes all of its parts, and no two rows have the same key.
  prove every setup, row in groups {
    every cut in row {
      setup.sheet == cut.part.sheet
        and setup.thickness == cut.blank.thickness
        and setup.length_reading == tape.reading(cut.blank.length)
        and setup.width_reading == tape.reading(cut.blank.width)
    }
  }

  groups.values()
}

pub fn quantity(row: [Cut]) -> Integer {
  claim result.value() == row.sum(cut => cut.part.count.value())

  var total = Integer.from_int(0)
  for cut in row { total = total.add(cut.part.count) }
  total
}
