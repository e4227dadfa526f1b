// How much is left of each strip, or of each sheet, in the order that they were started in.
import ./fraction { Fraction }

const block_size = 64

// `largest` has the largest amount in each block, so that a search can pass over the full ones.
// Without it, 10,000 pieces that each need a sheet take 100 million comparisons.
pub type Leftovers { pub readonly amounts: List<Fraction>, largest: List<Fraction> }

pub fn Leftovers.new() -> Leftovers {
  claim result.amounts.is_empty()

  Leftovers { amounts: [], largest: [] }
}

// Returns the new amount's index.
pub fn Leftovers.add(edit self, amount: Fraction) -> Size {
  claim @amounts == old @amounts + [amount] and result == (old @amounts).size

  at = @amounts.size
  if at % block_size == 0 { @largest.push(amount) }
  @amounts.push(amount)
  @refresh(at / block_size)
  at
}

pub fn Leftovers.set(edit self, at: Size, amount: Fraction) {
  claim @amounts == (old @amounts).with_item_at(at, amount)

  @amounts[at] = amount
  @refresh(at / block_size)
}

// Returns the index of the first amount that's at least `room`.
pub fn Leftovers.first_with(self, room: Fraction) -> Size? {
  claim if result is some(at) { at < @amounts.size and room.is_at_most(@amounts[at]) }

  block = try @largest.find_where(amount => not room.exceeds(amount))
  start = block * block_size
  start + try @amounts[start..].find_where(amount => not room.exceeds(amount))
}

fn Leftovers.refresh(edit self, block: Size) {
  start = block * block_size
  var best = start
  for at in start + 1..min(start + block_size, @amounts.size) {
    if @amounts[at].exceeds(@amounts[best]) { best = at }
  }

  @largest[block] = @amounts[best]
}
