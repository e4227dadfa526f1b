// Decides which of the parts that come from sheets can be laid out, and lays them out.
import ./blank { Blank }
import ./design { Design, Part, Sheet }
import ./findings { Findings, Status }
import ./fraction { Fraction }
import ./outcome { can_be_cut }
import ./packing { Piece, Rectangle, Stock, Strip, can_be_sawn, count_in, pack }
import ./syntax { Mistake, SheetLength }
import ./tape { Tape }

const max_pieces = 10_000

// Why a part isn't laid out. `check` has the length of its sheet that can't be used.
pub type Reason = not_on_cut_list | check(SheetLength) | too_large

pub data LeftOff { part: Part, sheet: Size, reason: Reason }

// `strips` has an item for each of the design's sheets.
pub data Layout { strips: List<List<Strip>>, left_off: List<LeftOff> }

// Is none unless the sheet's length, width and kerf are known, and in range.
pub spec fn known_stock(sheet: Sheet, statuses: [Status]) -> Stock? {
  some(:known(length)) = statuses.get(sheet.variable(:length)) else return none
  some(:known(width)) = statuses.get(sheet.variable(:width)) else return none
  some(:known(kerf)) = statuses.get(sheet.variable(:kerf)) else return none
  if length.top() <= 0 or width.top() <= 0 or kerf.top() < 0 { return none }
  Stock { size: Rectangle { length, width }, kerf }
}

// Whether a part is on the cut list, and its sheet is known and large enough for it.
pub spec fn can_be_laid_out(part: Part, sheet: Sheet, statuses: [Status]) -> Bool {
  can_be_cut(part, statuses)
    and known_stock(sheet, statuses) is some(stock)
    and statuses.get(part.variable(:length)) is some(:known(length))
    and statuses.get(part.variable(:width)) is some(:known(width))
    and length.is_at_most(stock.size.length)
    and width.is_at_most(stock.size.width)
}

// Whether the piece has the name and the sizes that the cut list gives the part.
pub spec fn is_piece_of(piece: Piece, part: Part, statuses: [Status]) -> Bool {
  can_be_cut(part, statuses)
    and piece.name == part.name
    and statuses.get(part.variable(:length)) == :known(piece.size.length)
    and statuses.get(part.variable(:width)) == :known(piece.size.width)
}

pub spec fn has_room_on(piece: Piece, sheet: Sheet, statuses: [Status], tape: Tape) -> Bool {
  opaque
  known_stock(sheet, statuses) is some(stock) and piece.has_room(stock, tape)
}

pub spec fn is_wanted(piece: Piece, parts: [Part], sheet: Int, statuses: [Status]) -> Bool {
  opaque
  any part in parts { part.sheet == sheet and is_piece_of(piece, part, statuses) }
}

// How many pieces with this name are to come from a sheet.
pub spec fn count_wanted(parts: [Part], sheet: Int, name: Str) -> Int {
  parts.sum(part => if part.sheet == sheet and part.name == name { part.count.value() } else { 0 })
}

pub fn lay_out(design: Design, findings: Findings, tape: Tape) -> Layout {
  spec statuses = findings.statuses
  claim if succeeds { result.strips.size == design.sheets.size }

  // Nothing overlaps or overhangs.
  claim if succeeds {
    every at, strips in result.strips {
      strips.is_empty()
        or (known_stock(design.sheets[at], statuses) is some(stock) and can_be_sawn(strips, stock))
    }
  }

  // Each piece has its part's sizes, and room to be cut to them or to the tape.
  claim if succeeds {
    every at, strips in result.strips {
      every strip in strips {
        every piece in strip.pieces {
          is_wanted(piece, design.parts, at, statuses)
            and has_room_on(piece, design.sheets[at], statuses, tape)
        }
      }
    }
  }

  // No part is left off without a reason.
  claim if succeeds {
    every each in result.left_off {
      each.part.sheet == each.sheet
        and design.sheets.get(each.sheet) is some(sheet)
        and not can_be_laid_out(each.part, sheet, statuses)
    }
  }

  // Every piece is laid out once, on its own kind of sheet, or its part is listed.
  claim if succeeds {
    every at, strips in result.strips {
      every name: Text {
        count_in(strips, name) + count_wanted(result.left_off.map(each => each.part), at, name)
          == count_wanted(design.parts, at, name)
      }
    }
  }

  var pieces = List.filled(design.sheets.size, List<Piece>())
  var left_off = List<LeftOff>(), total = 0
  for done, part in design.parts {
    invariant every at, list in pieces {
      every piece in list {
        is_wanted(piece, design.parts, at, statuses)
          and has_room_on(piece, design.sheets[at], statuses, tape)
      }
    }

    invariant every at, list in pieces {
      every name: Text {
        list.count(piece => piece.name == name)
            + count_wanted(left_off.map(each => each.part), at, name)
          == count_wanted(design.parts[..done], at, name)
      }
    }

    sheet = part.sheet else continue
    piece = piece_of(part, design.sheets[sheet], findings, tape) catch reason {
      left_off.push(LeftOff { part, sheet, reason })
      continue
    }

    count = part.count.to_int() else fail too_many_pieces(part)
    if count > max_pieces - total { fail too_many_pieces(part) }
    total += count
    add_copies(edit pieces[sheet], piece, count)
  }

  var strips = List<List<Strip>>()
  for at, sheet in design.sheets { strips.push(strips_of(pieces[at], sheet, findings)) }
  Layout { strips, left_off }
}

fn add_copies(edit pieces: List<Piece>, piece: Piece, count: Size) {
  claim every each in pieces { each == piece or (old pieces).has(each) }
  claim every name: Text {
    pieces.count(each => each.name == name)
      == (old pieces).count(each => each.name == name) + if piece.name == name { count } else { 0 }
  }

  for _ in 0..count { pieces.push(piece) }
}

fn too_many_pieces(part: Part) -> Mistake {
  Mistake {
    line: part.line,
    message: "the plan would lay out more than {max_pieces.with_commas()} pieces",
  }
}

// Fails with the first reason that applies.
fn piece_of(part: Part, sheet: Sheet, findings: Findings, tape: Tape) -> Piece {
  claim succeeds == can_be_laid_out(part, sheet, findings.statuses)
  claim if succeeds {
    is_piece_of(result, part, findings.statuses)
      and has_room_on(result, sheet, findings.statuses, tape)
  }

  blank = Blank.of(part, findings.statuses) else fail Reason.not_on_cut_list
  size = Rectangle { length: blank.length, width: blank.width }
  stock_of(sheet, findings).piece(part.name, size, tape) else fail Reason.too_large
}

fn strips_of(pieces: [Piece], sheet: Sheet, findings: Findings) -> List<Strip> {
  claim result.is_empty()
    or (known_stock(sheet, findings.statuses) is some(stock) and can_be_sawn(result, stock))
  claim every strip in result {
    every piece in strip.pieces { pieces.has(piece) }
  }

  claim every name: Text {
    count_in(result, name) == pieces.count(piece => piece.name == name)
  }

  if pieces.is_empty() { return [] }

  stock = stock_of(sheet, findings) catch _ { panic("a sheet that has pieces has its sizes") }
  pack(pieces, stock)
}

fn stock_of(sheet: Sheet, findings: Findings) -> Stock {
  claim succeeds == (known_stock(sheet, findings.statuses) is not none)
  claim if succeeds { known_stock(sheet, findings.statuses) == result }

  length = usable(sheet, :length, findings)
  width = usable(sheet, :width, findings)
  Stock { size: Rectangle { length, width }, kerf: usable(sheet, :kerf, findings) }
}

// Only a kerf may be zero.
fn usable(sheet: Sheet, which: SheetLength, findings: Findings) -> Fraction {
  :known(length) = findings.statuses[sheet.variable(which)] else fail Reason.check(which)
  if length.sign() > 0 or (which == :kerf and length.is_zero()) { return length }
  fail Reason.check(which)
}
