// Returns the rows of the section whose title starts with `title`, with single spaces.
fn rows_of(plan: Str, title: Str) -> List<Text> {
  report = report_on(plan).text
  section = report.split_text("\n\n").first_where(each => each.starts_with(title)) else return []
  section.lines()[1..].map(line => line.words().list().join(" "))
}

test "equal gaps are solved for, and their rounding is shown" {
  plan = """
    3 * gap + 4 * ply = height
    let height = 36in, ply = 18mm, gap
    """
  expect report_on(plan) == Report {
    is_finished: true,
    text: """
      Lengths
        height  36in
        ply     11/16in [1]
        gap     11 1/16in [2]

      Rounded to the nearest 1/16in
        [1]  11/16in    from exactly 18mm     down by about 0.021in
        [2]  11 1/16in  from exactly 280.8mm  up by about 0.0074in

      """,
  }
}

test "what's free is listed, with what follows from it" {
  plan = """
    let width, depth, inside, rest, back
    inside = 2/3 * (width - 36mm)
    rest + width + 2 * depth = 1m
    back = -depth
    """
  expect not report_on(plan).is_finished
  expect rows_of(plan, "Lengths").is_empty()
  expect rows_of(plan, "Still free, for want of 2 equations") == [
    "width could be anything",
    "depth could be anything",
    "inside = 2 * width / 3 - 24mm",
    "rest = 1000mm - width - 2 * depth",
    "back = -depth",
  ]
}
