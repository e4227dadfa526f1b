// What a report says of statements that can't all be true. Drawn ones are in drawn_conflicts.tests.
import ./plans { drawer, rows_of }
import ./report { Report, report_on }

// --- What a conflict names ---

test "a conflict names its statements, and spoils just the lengths that rest on them" {
  plan = """
    let ply = 18mm
    let depth = 12in
    let width = 30in
    let inside = width - 2 * ply
    inside = 28 1/2in  # from when the ply was 3/4in
    """
  expect not report_on(plan).is_finished
  expect rows_of(plan, "Lengths")
    == ["ply in dispute", "depth 12in", "width in dispute", "inside in dispute"]
  expect rows_of(plan, "Conflicts") == [
    "line 5: inside = 28 1/2in",
    "is off by 2.1mm, given",
    "line 1: let ply = 18mm",
    "line 3: let width = 30in",
    "line 4: let inside = width - 2 * ply",
  ]
}

test "a line can conflict with itself, and by any amount" {
  expect rows_of("let a = a + 0.0000000001mm", "Conflicts")
    == ["line 1: let a = a + 0.0000000001mm", "is off by 0.0000000001mm"]
}

test "saying the same thing twice is no conflict" {
  expect report_on("let a = 1in\na = 25.4mm\n12 * a = 1ft").is_finished
}

test "statements that repeat a disputed one are named too" {
  expect rows_of("let a = 1mm\nlet b = 1mm\na = b\na = 2mm", "Conflicts") == [
    "line 4: a = 2mm",
    "is off by 1mm, given",
    "line 1: let a = 1mm",
    "These lead to the same conflicts by another way",
    "line 2: let b = 1mm",
    "line 3: a = b",
  ]
}

test "a conflict says which use of an assembly it's in" {
  plan = "{drawer}\nuse top: drawer(100mm)\ntop.width = 75mm"
  expect rows_of(plan, "Conflicts") == [
    "line 8: top.width = 75mm",
    "is off by 1mm, given",
    "line 6: let runner = 13mm",
    "line 7: use top: drawer(100mm)",
    "line 3, in top: width + 2 * runner = opening",
  ]
}

// --- Lines that have several statements ---

test "a conflict says which statement it means, on a line that has several" {
  plan = "let ply = 18mm, height = 700mm\nply = 19mm\npart rail: height by 2mm by 3mm"
  expect rows_of(plan, "Cut list")[1..] == ["1 rail 700mm 2mm 3mm"]
  expect rows_of(plan, "Conflicts") == [
    "line 2: ply = 19mm",
    "is off by 1mm, given",
    "line 1, for ply: let ply = 18mm, height = 700mm",
  ]
}

test "a chain is named as one statement, and so is each size of an assembly's part" {
  expect rows_of("let a = 1mm, b = 2mm = a", "Conflicts") == [
    "line 1, for b: let a = 1mm, b = 2mm = a",
    "is off by 1mm, given",
    "line 1, for a: let a = 1mm, b = 2mm = a",
  ]
  expect rows_of("let a = 1mm = 2mm", "Conflicts") == ["line 1: let a = 1mm = 2mm", "is off by 1mm"]
  expect rows_of("{drawer}\nuse top: drawer(1m)\ntop.front.width = 90mm", "Conflicts")[2..]
    == ["line 4, in top, for front.width: part front: width by 100mm by 12mm"]
}

test "each length on a `sheet` line is a statement of its own" {
  plan = "sheet oak: 2m by 1m by ?, kerf 3mm\noak.width = 2m"
  expect rows_of(plan, "Lengths") == ["oak.length 2000mm", "oak.width in dispute", "oak.kerf 3mm"]
  expect rows_of(plan, "Still free") == ["oak.thickness could be anything"]
  expect rows_of(plan, "Conflicts")[2]
    == "line 1, for oak.width: sheet oak: 2m by 1m by ?, kerf 3mm"
}

// --- What a conflict holds back ---

test "a conflict holds back only the parts that rest on it" {
  plan = "part a: 1mm by 2mm by 3mm\npart b: 4mm by a.width by 6mm\na.length = 9mm"
  expect rows_of(plan, "Cut list")[1..] == ["1 b 4mm 2mm 6mm"]
  expect rows_of(plan, "Not on the cut list") == ["a waiting length is in dispute"]
}

test "a waiting part names just the size that's in dispute" {
  axis = each("length", "width", "thickness")
  expect rows_of("part a: 1mm by 2mm by 3mm\na.{axis} = 9mm", "Not on the cut list")
    == ["a waiting {axis} is in dispute"]
}

test "no size is taken from one `=` of a chain while another is in a conflict" {
  chain = each(
    "rail.length = 700mm = 750mm",
    "750mm = 700mm = rail.length",
    "rail.length = 700mm = niche",
    "rail.length = 700mm = 700mm = 700mm = niche",
  )
  plan = "let niche = 750mm\npart rail: ? by 2mm by 3mm\n{chain}\npart peg: 4mm by 5mm by 6mm"
  expect rows_of(plan, "Cut list")[1..] == ["1 peg 4mm 5mm 6mm"]
  expect rows_of(plan, "Not on the cut list") == ["rail waiting length is in dispute"]
}

// --- Which statements a conflict is blamed on, when it has chains ---

test "a conflict isn't blamed on lines that a chain has no need of" {
  plan = """
    let rail = 10in
    let left = rail, right
    10in = left = right
    right = 12in
    """
  expect report_on(plan) == Report {
    is_finished: false,
    text: """
      Cut list
        nothing to cut yet

      Lengths
        rail   in dispute
        left   in dispute
        right  in dispute

      Conflicts
        line 4: right = 12in
          is off by 2in, given
            line 3: 10in = left = right
        These lead to the same conflicts by another way
            line 1: let rail = 10in
            line 2: let left = rail, right

      """,
  }
}

test "a chain that's off by itself is given no other line, and is listed once" {
  chain = each("10in = b = 12in", "12in = b = 10in", "11in = b = 13in")
  expect rows_of("let a = 10in\nlet b = a\n{chain}", "Conflicts") == [
    "line 3: {chain}",
    "is off by 2in",
    "These lead to the same conflicts by another way",
    "line 1: let a = 10in",
    "line 2: let b = a",
  ]
}

test "a chain that can't hold by itself is off only by its own amount" {
  plan = """
    let a = 1in
    a = 2in = 5in
    """
  expect report_on(plan) == Report {
    is_finished: false,
    text: """
      Cut list
        nothing to cut yet

      Lengths
        a  in dispute

      Conflicts
        line 2: a = 2in = 5in
          is off by 3in
        These lead to the same conflicts by another way
            line 1: let a = 1in

      """,
  }
}

test "how far off a line is goes by the statements that it's given" {
  plan = "let rail = 10in\nlet left = rail, right\n11in = left = right\nright = 12in"
  expect rows_of(plan, "Conflicts") == [
    "line 3: 11in = left = right",
    "is off by 1in, given",
    "line 1: let rail = 10in",
    "line 2: let left = rail, right",
    "line 4: right = 12in",
    "is off by 1in, given",
    "line 3: 11in = left = right",
  ]
}

test "a line may be off given a chain that can't hold itself, and the lines that lead to it" {
  expect rows_of("let a = 1in = 2in\nlet b = a\nb = 5in", "Conflicts")[2..]
    == ["line 3: b = 5in", "is off by 4in, given", "line 1: let a = 1in = 2in", "line 2: let b = a"]
  expect rows_of("let a, c = 3mm\nc = 2mm = a = 1mm\nc = a", "Conflicts") == [
    "line 2: c = 2mm = a = 1mm",
    "is off by 1mm",
    "line 3: c = a",
    "is off by 1mm, given",
    "line 2: c = 2mm = a = 1mm",
    "These lead to the same conflicts by another way",
    "line 1: let a, c = 3mm",
  ]
}

test "a statement that isn't needed is left out, though one on its line is" {
  expect rows_of("let a = 1mm, b = 2mm, c, d\n1mm = a = c\nd = b + c\nd = 5mm", "Conflicts") == [
    "line 4: d = 5mm",
    "is off by 2mm, given",
    "line 1, for b: let a = 1mm, b = 2mm, c, d",
    "line 2: 1mm = a = c",
    "line 3: d = b + c",
    "These lead to the same conflicts by another way",
    "line 1, for a: let a = 1mm, b = 2mm, c, d",
  ]
}
