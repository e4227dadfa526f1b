// Lays pieces out on one kind of sheet, in strips that are ripped along it and then crosscut.
import ./fraction { Fraction }
import ./leftovers { Leftovers }
import ./tape { Tape }

pub data Rectangle { length: Fraction, width: Fraction }

// A kind of sheet, and what the saw removes from it.
pub data Stock { size: Rectangle, kerf: Fraction }

// `size` is exact, and `room` is what the piece takes up.
pub data Piece { name: Text, size: Rectangle, room: Rectangle }

// Sheets are numbered from 0. The pieces are in the order that they were placed in.
pub data Strip { sheet: Size, width: Fraction, pieces: List<Piece> }

// Returns none if the piece is too large. It's never turned, because of the grain.
pub fn Stock.piece(self, name: Str, size: Rectangle, tape: Tape) -> Piece? {
  if size.length.exceeds(@size.length) or size.width.exceeds(@size.width) { return none }

  length = room_for(size.length, @size.length, tape)
  width = room_for(size.width, @size.width, tape)
  Piece { name, size, room: Rectangle { length, width } }
}

// A piece may be cut to its exact size or to the tape, but the sheet stops at `whole`.
fn room_for(size: Fraction, whole: Fraction, tape: Tape) -> Fraction {
  reading = tape.reading(size)
  larger = if reading.exceeds(size) { reading } else { size }
  if larger.exceeds(whole) { whole } else { larger }
}

// Different parts never tie, so the order of a plan's lines makes no difference.
fn Piece.goes_before(self, other: Piece) -> Bool {
  if @size.width != other.size.width { return @size.width.exceeds(other.size.width) }
  if @size.length != other.size.length { return @size.length.exceeds(other.size.length) }
  @name < other.name
}

// What's left is counted from the far side of the last kerf, so it can be below zero.
type Packer {
  stock: Stock,
  strips: List<Strip> = [],
  lengths_left: Leftovers = Leftovers(),  // This has an amount for each strip,
  widths_left: Leftovers = Leftovers(),   // and this has one for each sheet.
}

// Returns the strips in the order that they were started in.
pub fn pack(pieces: [Piece], stock: Stock) -> List<Strip> {
  var ordered = copy pieces
  ordered.sort_with((a, b) => a.goes_before(b))

  var packer = Packer { stock }
  for piece in ordered { packer.place(piece) }
  packer.strips
}

fn Packer.place(edit self, piece: Piece) {
  at = @lengths_left.first_with(piece.room.length) else @start_strip(piece.room.width)
  @strips[at].pieces.push(piece)
  @lengths_left.set(at, @lengths_left.amounts[at].minus(piece.room.length).minus(@stock.kerf))
}

// Returns the new strip's index.
fn Packer.start_strip(edit self, width: Fraction) -> Size {
  sheet = @widths_left.first_with(width) else @widths_left.add(@stock.size.width)
  @widths_left.set(sheet, @widths_left.amounts[sheet].minus(width).minus(@stock.kerf))
  @strips.push(Strip { sheet, width, pieces: [] })
  @lengths_left.add(@stock.size.length)
}
