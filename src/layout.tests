import ./outcome { work_out }
import ./parser { parse }

fn layout_of(text: Str) -> Layout {
  plan = parse(text)
  outcome = work_out(plan)
  lay_out(outcome.design, outcome.findings, plan.tape)
}

fn reasons(text: Str) -> List<Reason> { layout_of(text).left_off.map(each => each.reason) }

// Returns how many pieces are laid out on each kind of sheet.
fn piece_counts(text: Str) -> List<Int> {
  layout_of(text).strips.map(strips => strips.sum(strip => strip.pieces.size))
}

const oak = "sheet oak: 2m by 1m by 18mm, kerf 3mm"

test "a part is laid out on its own sheet, once for each that's on the cut list" {
  expect piece_counts("""
    {oak}
    sheet spare: ? by ? by ?, kerf ?
    sheet thin: 2m by 1m by 6mm, kerf 0
    use boxes: 3 of box
    part cleat: 1m by 1m by oak.thickness
    assembly box \{
      part side: 2 of 1m by 1m from oak
      part back: 1m by 1m from thin
    }
    """)
    == [6, 0, 3]
}

test "a sheet's length, width and kerf have to be known, undisputed and in range" {
  (name, which) =
    each(("length", SheetLength.length), ("width", SheetLength.width), ("kerf", SheetLength.kerf))
  others = ["length", "width", "kerf"].filter(each => each != name).map(each => "oak.{each} = 1m")
  start = "sheet oak: ? by ? by 18mm, kerf ?\npart a: 1m by 1m from oak\n{others.join("\n")}"
  unusable = each("", "let x = oak.{name}", "oak.{name} = 1m = 2m", "oak.{name} = -0.001mm")
  expect reasons("{start}\n{unusable}") == [:check(which)]
  expect piece_counts("{start}\n{unusable}") == [0]
  expect reasons("{start}\noak.{name} = 0") == if name == "kerf" { [] } else { [:check(which)] }
}

test "the first reason that applies is given" {
  (sheet, reason) = each(
    ("? by ? by ?, kerf ?", Reason.not_on_cut_list),
    ("1m by 1m by 0, kerf 0", Reason.not_on_cut_list),
    ("? by ? by 18mm, kerf ?", Reason.check(:length)),
    ("1m by ? by 18mm, kerf ?", Reason.check(:width)),
    ("1m by 1m by 18mm, kerf ?", Reason.check(:kerf)),
    ("1m by 1m by 18mm, kerf 0", Reason.too_large),
  )
  expect reasons("sheet oak: {sheet}\npart a: 2m by 2m from oak") == [reason]
}

test "a plan may lay out 10,000 pieces in all, and no more" {
  start = "{oak}\nsheet ash: 2m by 1m by 18mm, kerf 0\npart a: 5000 of 1mm by 1mm from oak"
  expect piece_counts("{start}\npart b: 5000 of 0.1mm by 1mm from ash") == [5000, 5000]

  count = each("5001", "{Int.max_value()}", "9".repeat(30))
  expect layout_of("{start}\npart b: {count} of 1mm by 1mm from ash") fails Mistake {
    line: 4,
    message: "the plan would lay out more than 10,000 pieces",
  }
}

test "pieces that aren't laid out don't count toward the limit" {
  size = each("3m by 1m from oak", "? by 1m from oak", "1m by 1m from ash", "1m by 1m by 18mm")
  start = "{oak}\nsheet ash: 2m by 1m by 18mm, kerf ?\npart a: 1m by 1m from oak"
  expect piece_counts("{start}\npart b: {"9".repeat(30)} of {size}") == [1, 0]
}
