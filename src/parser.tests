import ./fraction { Fraction }
import ./plans { rows_of }
import ./syntax { Mistake }

fn kinds(text: Str) -> List<Kind> { parse(text).statements.map(statement => statement.kind) }
fn mm(length: Int) -> Expression { :length(Fraction.of(length)) }

test "`let` declares unknowns, and may equate them" {
  expect kinds("let gap, ply = 18mm")
    == [:unknown("gap"), :unknown("ply"), :equation([:name("ply"), mm(18)])]
  expect kinds("letter = b = 2cm") == [:equation([:name("letter"), :name("b"), mm(20)])]
}

test "comments, blank lines and a Windows editor's marks are skipped" {
  plan = parse("\u{feff}# A box\r\n\r\n\tlet   a  # its width\r\n")
  expect plan.statements == [Statement { place: Place { line: 3 }, kind: :unknown("a") }]
  expect plan.lines == ["", "", "let a"]
}

test "the tape is in inches if any length is, unless the plan names one" {
  expect parse("a = 1mm").tape == Tape.millimeters()
  expect parse(each("a = 1mm\nb = 1ft", "b = 1\"\na = 1mm")).tape == Tape.sixteenths()
  expect parse("a = 1in\ntape 1mm").tape == Tape.millimeters()
  expect parse("tape 0.5cm").tape == Tape.with_step(Fraction.of(5), :centimeter)
}

test "a line that isn't a statement is refused" {
  expect parse(each("\na", "\na = ", "\nlet", "\nlet a b", "\na = 1in)")) fails Mistake {
    line: 2,
    ..,
  }

  expect parse(each("tape", "tape 0mm", "tape -1mm", "tape 1/16")) fails Mistake { line: 1, .. }
  expect parse("tape 1mm\ntape 1mm") fails Mistake { line: 2, .. }
  expect parse("(".repeat(2000)) fails Mistake { line: 1, message: "this is nested too deeply" }
}

// These are all the ways that Unicode has to end a line.
table Ending          | written: Str {
  line_feed           | "\n"
  windows             | "\r\n"
  carriage_return     | "\r"
  vertical_tab        | "\u{b}"
  form_feed           | "\u{c}"
  next_line           | "\u{85}"
  line_separator      | "\u{2028}"
  paragraph_separator | "\u{2029}"
}

data DrawnLine { has_statement: Bool, has_comment: Bool, ending: Ending }

test "each statement is read, on its own line, however the lines end" (lines: List<DrawnLine>) {
  var text = "", expected = List<Statement>()
  for at, line in lines {
    text.add(" ")  // Without this, a CR and an empty line's LF would be one ending.
    if line.has_statement {
      text.add("let x{at}")
      expected.push(Statement { place: Place { line: at + 1 }, kind: :unknown("x{at}") })
    }

    if line.has_comment { text.add("# a note") }
    text.add(line.ending.written)
  }

  expect parse(text).statements == expected
}

test "a plan whose lines end in CR alone isn't taken for one long comment" {
  expect rows_of("# A box\rpart lid: 1mm by 2mm by 3mm\r", "Cut list")
    == ["Qty Part Length Width Thickness", "1 lid 1mm 2mm 3mm"]
}
