// Decides which parts share a row of the cut list.
import big { Integer }
import ./fraction { Fraction }
import ./outcome { Cut }
import ./tape { Tape }

// What parts have to agree on to be cut alike. The readings stay in the order of the axes, because
// of the grain.
data Setup { readings: List<Fraction>, sheet: Size? }

fn setup_for(cut: Cut, tape: Tape) -> Setup {
  Setup { readings: cut.blank.sizes.map(size => tape.reading(size)), sheet: cut.part.sheet }
}

// Returns the parts in each row. A row stands where its first part would, and keeps their order.
pub fn grouped(cuts: [Cut], tape: Tape) -> List<List<Cut>> {
  cuts.group_by(cut => setup_for(cut, tape)).values()
}

pub fn quantity(row: [Cut]) -> Integer {
  var total = Integer.from_int(0)
  for cut in row { total = total.add(cut.part.count) }
  total
}
