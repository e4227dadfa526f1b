// Sizes are in tenths of a millimeter, and the tape has a mark at each millimeter.
fn rectangle(length: Int, width: Int) -> Rectangle {
  Rectangle { length: Fraction.of(length, 10), width: Fraction.of(width, 10) }
}

fn stock(length: Int, width: Int, kerf: Int) -> Stock {
  Stock { size: rectangle(length, width), kerf: Fraction.of(kerf, 10) }
}

fn room_on(sheet: Stock, length: Int, width: Int) -> Rectangle? {
  sheet.piece("a", rectangle(length, width), Tape.millimeters())?.room
}

// Returns a line for each strip, with its sheet and its pieces.
fn packed(sheet: Stock, sizes: [(Str, Int, Int)]) -> List<Text> {
  pieces = sizes.map(((name, length, width)) => {
    sheet.piece(name, rectangle(length, width), Tape.millimeters()) else panic("it's too large")
  })

  pack(pieces, sheet).map(strip => "{strip.sheet}: {strip.pieces.map(each => each.name).join(" ")}")
}

test "a piece takes up the larger of its size and its reading, but no more than the sheet" {
  sheet = stock(1006, 507, 30)
  expect room_on(sheet, 104, 105) == rectangle(104, 110)
  expect room_on(sheet, 105, 104) == rectangle(110, 104)
  expect room_on(sheet, 4, 5) == rectangle(4, 10)
  expect room_on(sheet, each(1005, 1006), each(505, 507)) == sheet.size
}

test "a piece that's larger than the sheet either way is never turned or trimmed" {
  sheet = stock(1000, 500, 30)
  expect room_on(sheet, 1001, 100) is none
  expect room_on(sheet, 100, 501) is none
}

test "there's a kerf between neighbors and none at the edges, and an exact fit is a fit" {
  four = [("a", 500, 200), ("b", 500, 200), ("c", 500, 200), ("d", 500, 200)]
  expect packed(stock(1030, 430, 30), four) == ["0: a b", "0: c d"]
  expect packed(stock(1030, 429, 30), four) == ["0: a b", "1: c d"]
  expect packed(stock(1029, 430, 30), four) == ["0: a", "0: b", "1: c", "1: d"]
  expect packed(stock(1000, 400, 0), four) == ["0: a b", "0: c d"]
  expect packed(stock(500, 200, 9000), four) == ["0: a", "1: b", "2: c", "3: d"]
}

test "the widest goes first, then the longest, both by exact size, and then by code point" {
  sheet = stock(9000, 9000, 0)
  expect packed(sheet, [("a", 900, 96), ("b", 96, 97), ("c", 97, 97)]) == ["0: c b a"]

  names = ["𐐀", "ａ", "é", "z", "a_b", "a2", "a10", "a.b", "a", "Z"]
  expect packed(sheet, names.map(name => (name, 10, 10))) == ["0: {names.reversed().join(" ")}"]
}

test "a piece goes in the earliest strip with room, even if a later one is on an earlier sheet" {
  sizes = [("a", 1000, 600), ("b", 800, 500), ("c", 900, 400), ("d", 100, 300)]
  expect packed(stock(1000, 1000, 0), sizes) == ["0: a", "1: b d", "0: c"]
}
