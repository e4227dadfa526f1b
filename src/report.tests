// The report's sections, in order. Sheets, shared rows and conflicts have files of their own.
import ./drawn_plans { axis_names }
import ./matrices { Sample, agreeing, can_all_hold, equation_text, row_for, settles }
import ./plans { rows_of }

// --- Steps ---

test "the steps show each length and part as soon as it's settled" {
  plan = """
    let a, b
    part lid: a by b by 6mm
    a + b = 500mm
    a - b = 100mm
    a = 300mm
    """
  expect report_on(plan, show_steps: true).text.starts_with("""
    Steps
      line 2: part lid: a by b by 6mm
      line 3: a + b = 500mm
      line 4: a - b = 100mm
        so a = 300mm
        so b = 200mm
        so lid can be cut
      line 5: a = 300mm

    Cut list
    """)
}

test "the steps don't say that a part can be cut until its last size is settled" {
  last = each(0..3)
  var lines = axis_names.map(axis => "lid.{axis} = 5mm")
  lines.swap(last, 2)
  expect report_on("part lid: ? by ? by ?\n{lines.join("\n")}", show_steps: true).text.starts_with(
    "Steps\n  line 2: {lines[0]}\n  line 3: {lines[1]}\n  line 4: {lines[2]}\n    so lid can be cut\n"
  )
}

test "the steps and the formulas are exact, though the lengths are rounded" {
  plan = """
    tape 0.5cm
    let a, b, depth, rest
    part lid: a by b by 0.2cm
    a + b = 50cm
    a - b = 10.5cm
    rest = 2/3 * (depth - a)
    """
  expect report_on(plan, show_steps: true) == Report {
    is_finished: false,
    text: """
      Steps
        line 3: part lid: a by b by 0.2cm
        line 4: a + b = 50cm
        line 5: a - b = 10.5cm
          so a = 30.25cm
          so b = 19.75cm
          so lid can be cut
        line 6: rest = 2/3 * (depth - a)

      Cut list
        Qty  Part  Length      Width     Thickness
          1  lid   30.5cm [1]  20cm [2]  0.2cm

      Lengths
        a  30.5cm [1]
        b  20cm [2]

      Rounded to the nearest 0.5cm
        [1]  30.5cm  from exactly 30.25cm  up by about 0.25cm
        [2]  20cm    from exactly 19.75cm  up by about 0.25cm

      Still free, for want of 1 equation
        depth  could be anything
        rest   = 2 * depth / 3 - 20 1/6cm

      """,
  }
}

// --- The cut list and its footnotes ---

test "equal gaps are solved for, and their rounding is shown" {
  plan = """
    part side: 2 of height by 1ft by ply
    part divider: gap by side.width by 1/2in
    3 * gap + 4 * ply = height
    let height = 36in, ply = 18mm, gap
    """
  expect report_on(plan) == Report {
    is_finished: true,
    text: """
      Cut list
        Qty  Part     Length         Width  Thickness
          2  side     36in           12in   11/16in [1]
          1  divider  11 1/16in [2]  12in   1/2in

      Lengths
        height  36in
        ply     11/16in [1]
        gap     11 1/16in [2]

      Rounded to the nearest 1/16in
        [1]  11/16in    from exactly 18mm     down by about 0.021in
        [2]  11 1/16in  from exactly 280.8mm  up by about 0.0074in

      """,
  }
}

test "a part is cut as soon as its own sizes are known" {
  plan = """
    let height = 700mm, depth
    part back: height by ? by 6mm
    part side: 2 of height by depth by ?
    back.width = 500mm
    """
  expect rows_of(plan, "Cut list")[1..] == ["1 back 700mm 500mm 6mm"]
  expect rows_of(plan, "Not on the cut list")
    == ["side waiting width is still free, thickness is still free"]
  expect rows_of(plan, "Still free")
    == ["depth could be anything", "side.width = depth", "side.thickness could be anything"]
}

test "the footnotes say which step the lengths were rounded to" {
  step = each("1/32in", "0.5mm", "2cm", "1/8ft")
  expect rows_of("tape {step}\nlet a = 100.1mm", "Rounded to the nearest {step}\n").size == 1
}

// Finds what the rows make an unknown, if it's a whole number from 1 to 40.
fn modeled_size(rows: [List<Int>], unknown: Int) -> Int? {
  if not settles(rows, row_for(unknown)) { return none }
  for size in 1..=40 {
    if can_all_hold(copy rows + [row_for(unknown, size)]) { return size }
  }

  none
}

test "the cut list has a part just when the model gives it a size" (samples: List<Sample>) {
  rows = agreeing(samples.map(sample => sample.row()))
  var plan = "let a, b, c, d\ntape 0.5mm\n"
  for row in rows { plan.add("{equation_text(row, "mm")}\n") }

  for unknown, name in ["", "a", "b", "c", "d"] {
    if unknown == 0 { continue }
    cuts = rows_of("{plan}part p: {name} by 1mm by 1mm", "Cut list")[1..]
    if modeled_size(rows, unknown) is some(size) { expect cuts == ["1 p {size}mm 1mm 1mm"] }
    if not settles(rows, row_for(unknown)) { expect cuts.is_empty() }
    for size in -40..=0 {
      if can_all_hold(rows + [row_for(unknown, size)]) { expect cuts.is_empty() }
    }
  }
}

// --- Below zero ---

test "a length that isn't a part's may be zero, but not the least bit below" {
  expect report_on("let reveal = 0").is_finished

  length = each("-3mm", "-0.001mm")
  plan = "let overhang = {length}, reveal = 0"
  expect not report_on(plan).is_finished
  expect rows_of(plan, "Below zero") == ["overhang comes to {length}"]
}

test "a sheet's length counts as below zero, but one that isn't under Lengths doesn't" {
  expect rows_of("sheet oak: 2m by 1m by 18mm, kerf -3mm", "Below zero")
    == ["oak.kerf comes to -3mm"]
  expect rows_of("let a = -1mm\na = -2mm", "Below zero").is_empty()
  expect report_on("assembly box(offset) \{\n}\nuse a: box(-1mm)").is_finished
}

test "shelves that can't fit are cut, but their gap is listed as below zero" {
  plan = """
    let height = 6in, gap
    part shelf: 9 of 20in by 10in by 3/4in
    10 * gap + 9 * shelf.thickness = height
    """
  expect report_on(plan) == Report {
    is_finished: false,
    text: """
      Cut list
        Qty  Part   Length  Width  Thickness
          9  shelf  20in    10in   3/4in

      Lengths
        height  6in
        gap     -1/16in [1]

      Rounded to the nearest 1/16in
        [1]  -1/16in  from exactly -3/40in  up by about 0.013in

      Below zero
        gap  comes to -3/40in

      """,
  }
}

test "lengths below zero keep their order, and come ahead of the parts that are held back" {
  plan = """
    assembly pair(opening) \{
      let reveal
      part door: 2 of 700mm by 300mm by 18mm
      2 * door.width + 3 * reveal = opening
    }
    use tight: pair(597mm)
    use flush: pair(600mm)
    let offset = -2mm
    part filler: 700mm by tight.reveal by 18mm
    """
  expect report_on(plan) == Report {
    is_finished: false,
    text: """
      Cut list
        Qty  Part        Length  Width  Thickness
          2  tight.door  700mm   300mm  18mm
          2  flush.door  700mm   300mm  18mm

      Lengths
        offset        -2mm
        tight.reveal  -1mm
        flush.reveal  0mm

      Below zero
        offset        comes to -2mm
        tight.reveal  comes to -1mm

      Not on the cut list
        filler  refused  width comes to -1mm

      """,
  }
}

// --- Parts that are refused ---

test "a part with a zero or negative size is refused, on any axis" {
  size = each("0mm", "-0.001mm", "-40mm")
  at = each(0..3)
  var sizes: List<Text> = ["9mm", "9mm", "9mm"]
  sizes[at] = size
  plan = "part a: {sizes.join(" by ")}"
  expect not report_on(plan).is_finished
  expect rows_of(plan, "Cut list") == ["nothing to cut yet"]
  expect rows_of(plan, "Not on the cut list") == ["a refused {axis_names[at]} comes to {size}"]
}

test "a part is refused even while another of its sizes is free" {
  expect rows_of("part a: ? by 1in - 2in by 1in", "Not on the cut list")
    == ["a refused length is still free, width comes to -1in"]
}

test "a refused size is given exactly, though it's between two marks" {
  expect rows_of("part a: 9mm by -3.3mm by 9mm", "Not on the cut list")
    == ["a refused width comes to -3.3mm"]
}

// --- Still free ---

test "what's free is listed, with what follows from it" {
  plan = """
    let width, depth, inside, rest, back
    inside = 2/3 * (width - 36mm)
    rest + width + 2 * depth = 1m
    back = -depth
    """
  expect not report_on(plan).is_finished
  expect rows_of(plan, "Lengths").is_empty()
  expect rows_of(plan, "Still free, for want of 2 equations") == [
    "width could be anything",
    "depth could be anything",
    "inside = 2 * width / 3 - 24mm",
    "rest = 1000mm - width - 2 * depth",
    "back = -depth",
  ]
}

test "a length at the top is left free before an assembly's, wherever it's declared" {
  plan = "assembly box \{\nlet inside = width - 5mm\n}\nuse a: box\nlet width"
  expect rows_of(plan, "Still free") == ["width could be anything", "a.inside = width - 5mm"]
}

test "a length in dispute isn't counted as wanting an equation" {
  expect rows_of("let a, b = 1mm\nb = 2mm", "Still free, for want of 1 equation")
    == ["a could be anything"]
}
