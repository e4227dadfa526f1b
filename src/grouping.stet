// Decides which parts share a row of the cut list.
import big { Integer }
import ./fraction { Fraction }
import ./outcome { Cut }
import ./tape { Tape }

// What parts have to agree on to be cut alike. The readings stay in the order of the axes, because
// of the grain. The thickness is exact, since boards that read the same can be different stock.
data Setup { readings: List<Fraction>, thickness: Fraction?, sheet: Size? }

fn setup_for(cut: Cut, tape: Tape) -> Setup {
  Setup {
    readings: cut.blank.sizes.map(size => tape.reading(size)),
    thickness: cut.blank.sizes.get(2),
    sheet: cut.part.sheet,
  }
}

// Whether two parts read the same on the tape, axis by axis, are exactly as thick as each other,
// and come from the same sheet or none.
pub spec fn are_alike(a: Cut, b: Cut, tape: Tape) -> Bool {
  a.part.sheet == b.part.sheet
    and a.blank.sizes.get(2) == b.blank.sizes.get(2)
    and a.blank.sizes.map(size => tape.reading(size))
      == b.blank.sizes.map(size => tape.reading(size))
}

// Returns the parts in each row. A row stands where its first part would, and keeps their order.
pub fn grouped(cuts: [Cut], tape: Tape) -> List<List<Cut>> {
  // No part is lost or repeated, and no row is empty.
  claim every cut: Cut {
    result.sum(row => row.count(each => each == cut)) == cuts.count(each => each == cut)
  }

  claim every row in result { not row.is_empty() }

  // Parts share a row just when they're alike.
  claim every i, row in result {
    every j, other in result {
      every a in row {
        every b in other { are_alike(a, b, tape) == (i == j) }
      }
    }
  }

  // A saw doesn't change a board's thickness, so a row never mixes two.
  claim every row in result {
    every a in row {
      every b in row { a.blank.sizes.get(2) == b.blank.sizes.get(2) }
    }
  }

  groups = cuts.group_by(cut => setup_for(cut, tape))

  // Each row's key describes all of its parts, and no two rows have the same key.
  prove every setup, row in groups {
    every cut in row {
      setup.sheet == cut.part.sheet
        and setup.thickness == cut.blank.sizes.get(2)
        and setup.readings == cut.blank.sizes.map(size => tape.reading(size))
    }
  }

  groups.values()
}

pub fn quantity(row: [Cut]) -> Integer {
  claim result.value() == row.sum(cut => cut.part.count.value())

  var total = Integer.from_int(0)
  for cut in row { total = total.add(cut.part.count) }
  total
}
