// Returns the rows of the section whose title starts with `title`, with single spaces.
fn rows_of(plan: Str, title: Str) -> List<Text> {
  report = report_on(plan).text
  section = report.split_text("\n\n").first_where(each => each.starts_with(title)) else return []
  section.lines()[1..].map(line => line.words().list().join(" "))
}

test "equal gaps are solved for, and their rounding is shown" {
  plan = """
    3 * gap + 4 * ply = height
    let height = 36in, ply = 18mm, gap
    """
  expect report_on(plan) == Report {
    is_finished: true,
    text: """
      Lengths
        height  36in
        ply     11/16in [1]
        gap     11 1/16in [2]

      Rounded to the nearest 1/16in
        [1]  11/16in    from exactly 18mm     down by about 0.021in
        [2]  11 1/16in  from exactly 280.8mm  up by about 0.0074in

      """,
  }
}

test "what's free is listed, with what follows from it" {
  plan = """
    let width, depth, inside, rest, back
    inside = 2/3 * (width - 36mm)
    rest + width + 2 * depth = 1m
    back = -depth
    """
  expect not report_on(plan).is_finished
  expect rows_of(plan, "Lengths").is_empty()
  expect rows_of(plan, "Still free, for want of 2 equations") == [
    "width could be anything",
    "depth could be anything",
    "inside = 2 * width / 3 - 24mm",
    "rest = 1000mm - width - 2 * depth",
    "back = -depth",
  ]
}

test "a conflict names its statements, and spoils just the lengths that rest on them" {
  plan = """
    let ply = 18mm
    let depth = 12in
    let width = 30in
    let inside = width - 2 * ply
    inside = 28 1/2in  # from when the ply was 3/4in
    """
  expect not report_on(plan).is_finished
  expect rows_of(plan, "Lengths")
    == ["ply in dispute", "depth 12in", "width in dispute", "inside in dispute"]
  expect rows_of(plan, "Conflicts") == [
    "line 5: inside = 28 1/2in",
    "is off by 2.1mm, given",
    "line 1: let ply = 18mm",
    "line 3: let width = 30in",
    "line 4: let inside = width - 2 * ply",
  ]
}

test "a line can conflict with itself, and by any amount" {
  expect rows_of("let a = a + 0.0000000001mm", "Conflicts")
    == ["line 1: let a = a + 0.0000000001mm", "is off by 0.0000000001mm"]
}

test "saying the same thing twice is no conflict" {
  expect report_on("let a = 1in\na = 25.4mm\n12 * a = 1ft").is_finished
}

test "statements that repeat a disputed one are named too" {
  expect rows_of("let a = 1mm\nlet b = 1mm\na = b\na = 2mm", "Conflicts") == [
    "line 4: a = 2mm",
    "is off by 1mm, given",
    "line 1: let a = 1mm",
    "These lead to the same conflicts by another way",
    "line 2: let b = 1mm",
    "line 3: a = b",
  ]
}
