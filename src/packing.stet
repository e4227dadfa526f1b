// Lays pieces out on one kind of sheet, in strips that are ripped along it and then crosscut.
part proofs/packing

import ./fraction { Fraction }
import ./leftovers { Leftovers }
import ./tape { Tape }

pub data Rectangle { length: Fraction, width: Fraction }

// A kind of sheet, and what the saw removes from it.
pub data Stock { size: Rectangle, kerf: Fraction }

// `size` is exact, and `room` is what the piece takes up.
pub data Piece { name: Text, size: Rectangle, room: Rectangle }

// Sheets are numbered from 0. The pieces are in the order that they were placed in.
pub data Strip { sheet: Size, width: Fraction, pieces: List<Piece> }

// A fraction that needn't be in lowest terms.
pub spec data Ratio { top: Int, bottom: Int }

pub spec fn exactly(length: Fraction) -> Ratio {
  Ratio { top: length.top(), bottom: length.bottom() }
}

pub spec fn less(ratio: Ratio, length: Fraction) -> Ratio {
  Ratio {
    top: ratio.top * length.bottom() - length.top() * ratio.bottom,
    bottom: ratio.bottom * length.bottom(),
  }
}

// What's left of `whole` once each size is cut from it, with a kerf after each.
pub spec fn left_of(whole: Fraction, sizes: [Fraction], kerf: Fraction) -> Ratio {
  claim result.bottom > 0

  last = sizes.last() else return exactly(whole)
  less(less(left_of(whole, sizes[..sizes.size - 1], kerf), last), kerf)
}

// Whether the sizes can be cut one after another, a kerf apart, with none hanging over the end.
pub spec fn all_fit(sizes: [Fraction], kerf: Fraction, whole: Fraction) -> Bool {
  every at, size in sizes { less(left_of(whole, sizes[..at], kerf), size).top >= 0 }
}

pub spec fn lengths_in(strip: Strip) -> [Fraction] { strip.pieces.map(piece => piece.room.length) }

pub spec fn widths_on(strips: [Strip], sheet: Int) -> [Fraction] {
  strips.filter(strip => strip.sheet == sheet).map(strip => strip.width)
}

// Whether the strips fit across their sheets, and the pieces fit along and across their strips.
pub spec fn can_be_sawn(strips: [Strip], stock: Stock) -> Bool {
  every strip in strips {
    all_fit(widths_on(strips, strip.sheet), stock.kerf, stock.size.width)
      and all_fit(lengths_in(strip), stock.kerf, stock.size.length)
      and every piece in strip.pieces { piece.room.width.is_at_most(strip.width) }
  }
}

pub spec fn count_in(strips: [Strip], name: Str) -> Int {
  strips.sum(strip => strip.pieces.count(piece => piece.name == name))
}

// Whether there's room to cut to the exact size, and also to the tape or else the sheet's own size.
pub spec fn leaves_room(
  room: Fraction,
  size: Fraction,
  reading: Fraction,
  whole: Fraction,
) -> Bool {
  size.is_at_most(room) and (reading.is_at_most(room) or room == whole) and room.is_at_most(whole)
}

pub spec fn Piece.has_room(self, stock: Stock, tape: Tape) -> Bool {
  leaves_room(@room.length, @size.length, tape.reading(@size.length), stock.size.length)
    and leaves_room(@room.width, @size.width, tape.reading(@size.width), stock.size.width)
}

// Returns none if the piece is too large. It's never turned, because of the grain.
pub fn Stock.piece(self, name: Str, size: Rectangle, tape: Tape) -> Piece? {
  claim (result is not none)
    == (size.length.is_at_most(@size.length) and size.width.is_at_most(@size.width))
  claim if result is some(piece) {
    piece.name == name and piece.size == size and piece.has_room(self, tape)
  }

  if size.length.exceeds(@size.length) or size.width.exceeds(@size.width) { return none }

  length = room_for(size.length, @size.length, tape)
  width = room_for(size.width, @size.width, tape)
  Piece { name, size, room: Rectangle { length, width } }
}

// A piece may be cut to its exact size or to the tape, but the sheet stops at `whole`.
fn room_for(size: Fraction, whole: Fraction, tape: Tape) -> Fraction {
  reading = tape.reading(size)
  larger = if reading.exceeds(size) { reading } else { size }
  if larger.exceeds(whole) { whole } else { larger }
}

// Different parts never tie, so the order of a plan's lines makes no difference.
fn Piece.goes_before(self, other: Piece) -> Bool {
  if @size.width != other.size.width { return @size.width.exceeds(other.size.width) }
  if @size.length != other.size.length { return @size.length.exceeds(other.size.length) }
  @name < other.name
}

// What's left is counted from the far side of the last kerf, so it can be below zero.
type Packer {
  stock: Stock,
  strips: List<Strip> = [],
  lengths_left: Leftovers = Leftovers(),  // This has an amount for each strip,
  widths_left: Leftovers = Leftovers(),   // and this has one for each sheet.
}
  claim keeps_lengths(@lengths_left.amounts, @strips, @stock)
  claim keeps_widths(@widths_left.amounts, @strips, @stock)

// Returns the strips in the order that they were started in.
pub fn pack(pieces: [Piece], stock: Stock) -> List<Strip> {
  claim can_be_sawn(result, stock)
  claim every strip in result {
    every piece in strip.pieces { pieces.has(piece) }
  }

  claim every name: Text {
    count_in(result, name) == pieces.count(piece => piece.name == name)
  }

  var ordered = copy pieces
  ordered.sort_with((a, b) => a.goes_before(b))

  var packer = Packer { stock }
  for at, piece in ordered {
    invariant every name: Text {
      count_in(packer.strips, name) == ordered[..at].count(each => each.name == name)
    }

    packer.place(piece)
  }

  packer.strips
}

// allow(slow-guard): it's one comparison for each piece.
fn Packer.place(edit self, piece: Piece) {
  require not piece.room.length.exceeds(@stock.size.length)
  claim @stock == old @stock
  claim every name: Text {
    count_in(@strips, name) == count_in(old @strips, name) + if piece.name == name { 1 } else { 0 }
  }

  claim every at, strip in @strips {
    every each in strip.pieces {
      each == piece or (at < (old @strips).size and (old @strips)[at].pieces.has(each))
    }
  }

  at = @lengths_left.first_with(piece.room.length) else @start_strip(piece.room.width)
  if piece.room.width.exceeds(@strips[at].width) { panic("the widest pieces are placed first") }

  left = after_cut(@lengths_left.amounts[at], piece.room.length, @stock.kerf)
  spec before = @strips
  proof one_more_cut(
    @lengths_left.amounts[at],
    left,
    lengths_in(@strips[at]),
    piece.room.length,
    @stock.kerf,
    @stock.size.length,
  )
  @strips[at].pieces.push(piece)
  @lengths_left.set(at, left)
  prove lengths_in(@strips[at]) == lengths_in(before[at]) + [piece.room.length]
  prove every sheet: Int { widths_on(@strips, sheet) == widths_on(before, sheet) } by {
    same_widths(@strips, before, sheet)
  }
}

// Returns the new strip's index.
// allow(slow-guard): it's one comparison for each strip.
fn Packer.start_strip(edit self, width: Fraction) -> Size {
  require not width.exceeds(@stock.size.width)
  claim @stock == old @stock
  claim result == (old @strips).size
    and @strips.size == result + 1
    and (old @strips).is_prefix_of(@strips)
  claim @strips[result].pieces.is_empty() and @lengths_left.amounts[result] == @stock.size.length

  sheet = @widths_left.first_with(width) else @widths_left.add(@stock.size.width)
  left = after_cut(@widths_left.amounts[sheet], width, @stock.kerf)
  spec before = @strips
  proof one_more_cut(
    @widths_left.amounts[sheet],
    left,
    widths_on(@strips, sheet),
    width,
    @stock.kerf,
    @stock.size.width,
  )
  @widths_left.set(sheet, left)
  @strips.push(Strip { sheet, width, pieces: [] })
  prove every other: Int {
    widths_on(@strips, other)
      == widths_on(before, other) + if other == sheet { [width] } else { [] }
  }

  @lengths_left.add(@stock.size.length)
}

fn after_cut(left: Fraction, size: Fraction, kerf: Fraction) -> Fraction {
  claim is_value(result, less(less(exactly(left), size), kerf))

  rest = left.minus(size)
  after = rest.minus(kerf)
  proof less_agrees(rest, less(exactly(left), size), kerf, after)
  after
}
