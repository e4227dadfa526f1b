import random

test "the first amount with room is the one that a plain search finds" (seed: u64) {
  var rng = random.new(seed), leftovers = Leftovers(), plain = List<Int>()
  for _ in 0..4 * block_size {
    // Later amounts tend to be larger, so that the search ends in every block.
    amount = rng.between(-5, plain.size)
    expect leftovers.add(Fraction.of(amount, 6)) == plain.size
    plain.push(amount)

    at = rng.below(plain.size)
    plain[at] = rng.between(-5, at)
    leftovers.set(at, Fraction.of(plain[at], 6))

    room = rng.between(0, plain.size)
    expect leftovers.first_with(Fraction.of(room, 6)) == plain.find_where(each => each >= room)
  }
}
