// Draws plans with sheets, and compares their reports with a model of the rules under "Sheets" in
// README.md. The model works in whole units of 1/80mm, and shares no code with the layout.
import random { Rng }
import ./fraction { Fraction }
import ./printed { exact_length, read_length, spelled_out, table_of }
import ./report { report_on }

// A size of none is left free.
data DrawnSheet { name: Text, length: Int?, width: Int?, kerf: Int? }
data DrawnPart { name: Text, count: Int, length: Int?, width: Int?, sheet: Size }
data Drawn { tape: Text, step: Int, sheets: List<DrawnSheet>, parts: List<DrawnPart> }

// Sizes are near a few marks, so that there are many ties, slivers and exact fits.
fn draw_size(edit rng: Rng, step: Int, least: Int, most: Int) -> Int? {
  if rng.chance(0.03) { return none }
  if rng.chance(0.03) { return rng.between(-1, 0) }
  rng.between(least, most) * step + [0, 0, 0, 1, -1, step / 2, step / 2 + 1][rng.below(7)]
}

fn draw(edit rng: Rng) -> Drawn {
  (tape, step) = [("1mm", 80), ("1/16in", 127), ("0.5cm", 400)][rng.below(3)]
  sheets = ["oak", "ash"].map(name => DrawnSheet {
    name,
    length: draw_size(edit rng, step, 5, 14),
    width: draw_size(edit rng, step, 4, 10),
    kerf: draw_size(edit rng, step, 0, 1),
  })

  names = ["a", "B", "a_b", "a10", "a2", "é", "z", "from", "kerf", "sheet", "c", "D"]
  parts = rng.sample(names, rng.between(1, names.size)).map(name => DrawnPart {
    name,
    count: rng.between(1, 4),
    length: draw_size(edit rng, step, 0, 7),
    width: draw_size(edit rng, step, 0, 5),
    sheet: if rng.chance(0.8) { 0 } else { 1 },
  })

  Drawn { tape, step, sheets, parts }
}

fn written(size: Int?) -> Text { size.map(units => "{units}mm / 80") else "?" }

fn Drawn.lines(self) -> List<Text> {
  var lines: List<Text> = ["tape {@tape}"]
  for part in @parts {
    size = "{written(part.length)} by {written(part.width)}"
    lines.push("part {part.name}: {part.count} of {size} from {@sheets[part.sheet].name}")
  }

  for sheet in @sheets {
    size = "{written(sheet.length)} by {written(sheet.width)}"
    lines.push("sheet {sheet.name}: {size} by 1cm, kerf {written(sheet.kerf)}")
  }

  lines
}

fn known(size: Int?) -> Int { size else panic("a part with a free size has a reason") }
fn is_at_least(size: Int?, least: Int) -> Bool { size is some(units) and units >= least }

fn Drawn.reason(self, part: DrawnPart) -> Text? {
  sheet = @sheets[part.sheet]
  if not is_at_least(part.length, 1) or not is_at_least(part.width, 1) {
    return "not on the cut list"
  }

  if not is_at_least(sheet.length, 1) { return "check {sheet.name}.length" }
  if not is_at_least(sheet.width, 1) { return "check {sheet.name}.width" }
  if not is_at_least(sheet.kerf, 0) { return "check {sheet.name}.kerf" }
  if known(part.length) > known(sheet.length) or known(part.width) > known(sheet.width) {
    return "too large for {sheet.name}"
  }

  none
}

fn Drawn.takes_up(self, size: Int?, whole: Int?) -> Int {
  reading = (2 * known(size) + @step) / (2 * @step) * @step
  min(max(known(size), reading), known(whole))
}

fn all_fit(sizes: [Int], kerf: Int?, whole: Int?) -> Bool {
  sizes.sum() + (sizes.size - 1) * known(kerf) <= known(whole)
}

data ModelStrip { sheet: Int, width: Int, pieces: List<DrawnPart> }

fn Drawn.strips(self, kind: Size) -> List<ModelStrip> {
  sheet = @sheets[kind]
  parts = @parts.filter(part => part.sheet == kind and @reason(part) is none)
  var strips = List<ModelStrip>()
  for part in parts.sorted_by(
    each => (-known(each.width), -known(each.length), each.name.char_list())
  ) {
    width = @takes_up(part.width, sheet.width)
    for _ in 0..part.count {
      found = strips.find_where(strip => {
        lengths = (strip.pieces + [part]).map(each => @takes_up(each.length, sheet.length))
        all_fit(lengths, sheet.kerf, sheet.length)
      })

      if found is some(at) {
        strips[at].pieces.push(part)
        continue
      }

      var number = 1
      loop {
        widths = strips.filter(strip => strip.sheet == number).map(strip => strip.width)
        if all_fit(widths + [width], sheet.kerf, sheet.width) { break }
        number += 1
      }

      strips.push(ModelStrip { sheet: number, width, pieces: [part] })
    }
  }

  strips.sorted_by(strip => strip.sheet)
}

// Returns the rows of a sheet's section, without their headings.
fn printed_strips(report: Str, sheet: Str) -> List<List<Text>> {
  title = heading(report, sheet) else return []
  copy table_of(report, title)[1..]
}

fn heading(report: Str, sheet: Str) -> Text? {
  copy try report.lines().first_where(line => line.starts_with("Buy") and line.contains(sheet))
}

// `rip` is the width that the piece is to be ripped to again, as it's printed.
data PrintedPiece { name: Text, rip: Text? }

// Returns each piece in a cell such as `2 of side, 1 of top (rip to 20in)`.
fn pieces_in(crosscut: Str) -> List<PrintedPiece> {
  crosscut.split_text(", ").flat_map(run => {
    (count, some(rest)) = run.cut_text(" of ") else panic("`{run}` has no count")
    (name, mark) = rest.cut_text(" (rip to ")
    rip = mark.map(text => "{text.strip_suffix(")") else panic("`{run}` has no `)`")}")
    List.filled(count.to_int() else panic("`{count}` isn't a count"), PrintedPiece { name, rip })
  })
}

fn names_in(crosscut: Str) -> List<Text> { pieces_in(crosscut).map(piece => piece.name) }

fn cut_list_row(report: Str, name: Str) -> List<Text> {
  table_of(report, "Cut list").first_where(row => row[1] == name) else panic("{name} isn't cut")
}

test "the sheets, strips and reasons are the model's" (seed: u64) {
  var rng = random.new(seed)
  drawn = draw(edit rng)
  report = report_on(drawn.lines().join("\n"))
  reasons =
    drawn.parts.filter_map(part => drawn.reason(part).map(why => [part.name, why].map(x => x)))
  expect table_of(report.text, "Not on a sheet") == reasons

  sizes = drawn.sheets.flat_map(each => [each.length, each.width, each.kerf])
  expect report.is_finished == (reasons.is_empty() and sizes.all(size => is_at_least(size, 0)))

  for kind, sheet in drawn.sheets {
    strips = drawn.strips(kind)
    expect printed_strips(report.text, sheet.name).map(row => (row[0], row[1], names_in(row[2])))
      == strips.map(strip => {
        rip = cut_list_row(report.text, strip.pieces[0].name)[3]
        ("{strip.sheet}", rip, strip.pieces.map(piece => piece.name))
      })

    is_partial = drawn.parts.any(part => part.sheet == kind and drawn.reason(part) is not none)
    expect heading(report.text, sheet.name) == strips.last().map(last => {
      "Buy {last.sheet.with_noun("sheet")} of {sheet.name}{if is_partial { " so far" } else { "" }}"
    })
  }
}

fn on_tape(cell: Str) -> Fraction { read_length(cell.cut('[').0.trim()) }

// Returns the size that a cell is cut to, which stops at the sheet's own.
fn cut_size(report: Str, cell: Str, is_to_tape: Bool, whole: Int?) -> Int {
  size = if is_to_tape { on_tape(cell) } else { exact_length(report, cell) }
  units = size.times(Fraction.of(80)).numerator.to_int() else panic("it's small")
  if is_to_tape { min(units, known(whole)) } else { units }
}

test "following the report gives every piece, cut to the exact sizes or to the tape" (
  seed: u64,
  is_to_tape: Bool,
) {
  var rng = random.new(seed), made = List<(Text, Size)>()
  drawn = draw(edit rng)
  report = report_on(drawn.lines().join("\n")).text
  for kind, sheet in drawn.sheets {
    var rips = Map<Text, List<Int>>()
    for row in printed_strips(report, sheet.name) {
      rip = cut_size(report, row[1], is_to_tape, sheet.width)
      rips.get_or_insert(row[0], []).push(rip)
      cuts = names_in(row[2]).map(name => cut_list_row(report, name))
      lengths = cuts.map(cut => cut_size(report, cut[2], is_to_tape, sheet.length))
      expect all_fit(lengths, sheet.kerf, sheet.length)
      expect cuts.all(cut => cut_size(report, cut[3], is_to_tape, sheet.width) <= rip)
      made += cuts.map(cut => (cut[1], kind))
    }

    for _, widths in rips { expect all_fit(widths, sheet.kerf, sheet.width) }
  }

  for part in drawn.parts {
    is_listed = table_of(report, "Not on a sheet").any(row => row[0] == part.name)
    expect made.filter(each => each.0 == part.name).map(each => each.1)
      == List.filled(if is_listed { 0 } else { part.count }, part.sheet)
  }
}

test "following a strip's row gives each piece the cut list's width, with no rip to spare" (
  seed: u64,
) {
  var rng = random.new(seed)
  drawn = draw(edit rng)
  report = report_on(drawn.lines().join("\n")).text
  for sheet in drawn.sheets {
    for row in printed_strips(report, sheet.name) {
      for piece in pieces_in(row[2]) {
        width = cut_list_row(report, piece.name)[3]
        if piece.rip is some(rip) {
          expect rip == width and on_tape(row[1]).exceeds(on_tape(rip))
        } else {
          expect on_tape(row[1]) == on_tape(width)
        }
      }
    }
  }
}

// A footnote's number goes by the order of the parts, so this looks up the length behind it.
fn layout_in(report: Str, sheet: Str) -> (Text?, List<List<Text>>) {
  rows = printed_strips(report, sheet).map(row => row.map(cell => spelled_out(report, cell)))
  (heading(report, sheet), rows)
}

test "moving lines never changes a layout" (seed: u64) {
  var rng = random.new(seed)
  drawn = draw(edit rng)
  var lines = drawn.lines()
  before = report_on(lines.join("\n")).text
  rng.shuffle(edit lines)
  after = report_on(lines.join("\n")).text
  for sheet in drawn.sheets {
    expect layout_in(after, sheet.name) == layout_in(before, sheet.name)
  }
}
