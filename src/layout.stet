// Decides which of the parts that come from sheets can be laid out, and lays them out.
import ./blank { Blank }
import ./design { Design, Part, Sheet }
import ./findings { Findings, Status }
import ./fraction { Fraction }
import ./outcome { sizes_of }
import ./packing { Piece, Rectangle, Stock, Strip, pack }
import ./syntax { Mistake, sheet_lengths }
import ./tape { Tape }

const max_pieces = 10_000

// Why a part isn't laid out. `check` has one of its sheet's lengths, such as "kerf".
pub type Reason = not_on_cut_list | check(length: Text) | too_large

pub data LeftOff { part: Part, sheet: Size, reason: Reason }

// `strips` has an item for each of the design's sheets.
pub data Layout { strips: List<List<Strip>>, left_off: List<LeftOff> }

pub fn lay_out(design: Design, findings: Findings, tape: Tape) -> Layout {
  var pieces = List.filled(design.sheets.size, List<Piece>())
  var left_off = List<LeftOff>(), total = 0
  for part in design.parts {
    sheet = part.sheet else continue
    piece = piece_of(part, design.sheets[sheet], findings, tape) catch reason {
      left_off.push(LeftOff { part, sheet, reason })
      continue
    }

    count = part.count.to_int() else fail too_many_pieces(part)
    if count > max_pieces - total { fail too_many_pieces(part) }
    total += count
    pieces[sheet].grow_by(count, piece)
  }

  var strips = List<List<Strip>>()
  for at, sheet in design.sheets { strips.push(strips_of(pieces[at], sheet, findings)) }
  Layout { strips, left_off }
}

fn too_many_pieces(part: Part) -> Mistake {
  Mistake {
    line: part.line,
    message: "the plan would lay out more than {max_pieces.with_commas()} pieces",
  }
}

// Fails with the first reason that applies.
fn piece_of(part: Part, sheet: Sheet, findings: Findings, tape: Tape) -> Piece {
  blank = Blank.of(sizes_of(part, findings)) else fail Reason.not_on_cut_list
  size = Rectangle { length: blank.sizes[0], width: blank.sizes[1] }
  stock_of(sheet, findings).piece(part.name, size, tape) else fail Reason.too_large
}

fn strips_of(pieces: [Piece], sheet: Sheet, findings: Findings) -> List<Strip> {
  if pieces.is_empty() { return [] }

  stock = stock_of(sheet, findings) catch _ { panic("a sheet that has pieces has its sizes") }
  pack(pieces, stock)
}

fn stock_of(sheet: Sheet, findings: Findings) -> Stock {
  [length, width, _, kerf] = findings.statuses[
    sheet.first_variable..sheet.first_variable + sheet_lengths.size
  ] else panic("a sheet has four lengths")
  size = Rectangle { length: usable(length, "length"), width: usable(width, "width") }
  Stock { size, kerf: usable(kerf, "kerf", may_be_zero: true) }
}

fn usable(status: Status, name: Str, may_be_zero: Bool = false) -> Fraction {
  if status is :known(length) and (length.sign() > 0 or (may_be_zero and length.is_zero())) {
    return length
  }

  fail Reason.check(name)
}
