// Draws plans whose parts are often alike, and compares their grouped reports with a model of the
// rules under "Parts of the same size" in README.md. It works in whole units of 1/80mm, and shares
// no code with the grouping.
import random { Rng }
import ./fraction { Fraction }
import ./printed { exact_length, read_length, spelled_out, table_of }
import ./report { report_on }

data DrawnPart { name: Text, count: Int, sizes: List<Int>, sheet: Text? }
data Drawn { tape: Text, step: Int, parts: List<DrawnPart> }

// Most sizes read as one of two marks. The others are slivers, or zero, which is refused.
fn draw_size(edit rng: Rng, step: Int) -> Int {
  if rng.chance(0.08) { return rng.between(0, 2) }
  marks = if rng.chance(0.8) { 2 } else { 3 }
  marks * step + [0, 0, 0, 1, -1, step / 2, -step / 2][rng.below(7)]
}

fn draw(edit rng: Rng) -> Drawn {
  (tape, step) = [("1mm", 80), ("1/16in", 127), ("0.5cm", 400)][rng.below(3)]
  parts = List.filled_by(rng.between(1, 16), at => {
    sheet: Text? = if rng.chance(0.5) { none } else if rng.chance(0.7) { "oak" } else { "ash" }
    var sizes = List.filled_by(3, _ => draw_size(edit rng, step))
    if sheet is not none { sizes[2] = 2 * step + 1 }
    DrawnPart { name: "p{at}", count: rng.between(1, 4), sizes, sheet }
  })

  Drawn { tape, step, parts }
}

fn Drawn.plan(self) -> Text {
  var plan = "tape {@tape}\n"
  for sheet in ["oak", "ash"] {
    plan.add("sheet {sheet}: 2cm by 2cm by {2 * @step + 1}mm / 80, kerf 1mm\n")
  }

  for part in @parts {
    sizes = part.sizes.map(size => "{size}mm / 80")
    last = part.sheet.map(sheet => "from {sheet}") else "by {sizes[2]}"
    plan.add("part {part.name}: {part.count} of {sizes[0]} by {sizes[1]} {last}\n")
  }

  plan
}

fn Drawn.reading(self, size: Int) -> Int {
  marks = (2 * size + @step) / (2 * @step)
  if marks == 0 { size } else { marks * @step }
}

fn Drawn.are_alike(self, a: DrawnPart, b: DrawnPart) -> Bool {
  a.sheet == b.sheet
    and a.sizes[2] == b.sizes[2]
    and [0, 1].all(at => @reading(a.sizes[at]) == @reading(b.sizes[at]))
}

fn Drawn.rows(self) -> List<List<DrawnPart>> {
  var rows = List<List<DrawnPart>>()
  for part in @parts {
    if part.sizes.has(0) { continue }
    if rows.find_where(row => @are_alike(row[0], part)) is some(at) {
      rows[at].push(part)
    } else {
      rows.push([part])
    }
  }

  rows
}

test "the rows are the model's, and each size has the footnote of every part that's rounded" (
  seed: u64,
) {
  var rng = random.new(seed)
  drawn = draw(edit rng)
  report = report_on(drawn.plan(), group_parts: true).text
  printed = table_of(report, "Cut list")[1..]
  rows = drawn.rows()
  expect printed.size == rows.size

  for at, parts in rows {
    counts = parts.map(part => "{part.count} of {part.name}").join(", ")
    expect printed[at][0] == "{parts.sum(part => part.count)}"
    expect printed[at][1] == if parts.size == 1 { parts[0].name } else { counts }

    for axis in 0..3 {
      mark = drawn.reading(parts[0].sizes[axis])
      rounded = Set.of(parts.map(part => part.sizes[axis]).filter(size => size != mark))
      cell = printed[at][2 + axis].split_text(" [")
      expect read_length(cell[0]) == Fraction.of(mark, 80)
      expect cell.size == 1 + rounded.size
      expect Set.of(cell[1..].map(note => exact_length(report, "{cell[0]} [{note}")))
        == Set.of(rounded.map(size => Fraction.of(size, 80)))
    }
  }
}

// Returns the lines after the cut list, with each footnote's number replaced by its exact length.
// The footnotes go by their numbers, so they're sorted.
fn other_sections(report: Str) -> List<List<Text>> {
  sections = report.split_text("\n\n").filter(section => not section.starts_with("Cut list"))
  sections.map(section => {
    title = section.cut('\n').0
    rows = table_of(section, title)
    if title.starts_with("Rounded") { return rows.map(row => row[1..].join(" ")).sorted() }
    ["{title}"] + rows.map(row => row.map(cell => spelled_out(report, cell)).join(" | "))
  })
}

test "grouping changes only the cut list and the numbers of the footnotes" (seed: u64) {
  var rng = random.new(seed)
  plan = draw(edit rng).plan()
  plain = report_on(plan, show_steps: true)
  grouped = report_on(plan, show_steps: true, group_parts: true)
  expect grouped.is_finished == plain.is_finished
  expect other_sections(grouped.text) == other_sections(plain.text)
}
