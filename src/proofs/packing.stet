part of packing

spec fn is_value(length: Fraction, ratio: Ratio) -> Bool { length.equals(ratio.top, ratio.bottom) }

// Whether the sizes fit, and `left` is what remains after them.
spec fn is_left(left: Fraction, sizes: [Fraction], kerf: Fraction, whole: Fraction) -> Bool {
  all_fit(sizes, kerf, whole) and is_value(left, left_of(whole, sizes, kerf))
}

spec fn keeps_lengths(amounts: [Fraction], strips: [Strip], stock: Stock) -> Bool {
  amounts.size == strips.size and every at, strip in strips {
    is_left(amounts[at], lengths_in(strip), stock.kerf, stock.size.length)
      and every piece in strip.pieces { piece.room.width.is_at_most(strip.width) }
  }
}

spec fn keeps_widths(amounts: [Fraction], strips: [Strip], stock: Stock) -> Bool {
  (every strip in strips { strip.sheet < amounts.size }) and every sheet, left in amounts {
    is_left(left, widths_on(strips, sheet), stock.kerf, stock.size.width)
  }
}

// Taking the same length from two forms of one value gives two forms of one value.
proof fn less_agrees(left: Fraction, ratio: Ratio, size: Fraction, after: Fraction) {
  require is_value(left, ratio), is_value(after, less(exactly(left), size))
  claim is_value(after, less(ratio, size))
}

proof fn less_twice_agrees(
  left: Fraction,
  ratio: Ratio,
  size: Fraction,
  kerf: Fraction,
  after: Fraction,
) {
  require is_value(left, ratio), is_value(after, less(less(exactly(left), size), kerf))
  claim is_value(after, less(less(ratio, size), kerf))
}

proof fn one_more_cut(
  left: Fraction,
  after: Fraction,
  sizes: [Fraction],
  size: Fraction,
  kerf: Fraction,
  whole: Fraction,
) {
  require is_left(left, sizes, kerf, whole), size.is_at_most(left)
  require is_value(after, less(less(exactly(left), size), kerf))
  claim is_left(after, sizes + [size], kerf, whole)

  less_twice_agrees(left, left_of(whole, sizes, kerf), size, kerf, after)
  prove every at in 0..sizes.size { (sizes + [size])[..at] == sizes[..at] }
}

proof fn same_widths(a: [Strip], b: [Strip], sheet: Int) {
  require a.size == b.size,
    every at, strip in a { strip.sheet == b[at].sheet and strip.width == b[at].width }
  claim widths_on(a, sheet) == widths_on(b, sheet)
}
