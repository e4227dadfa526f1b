// Draws arguments and numbers that rest on each other in any way, and compares the report with a
// model. That finds rings by trying every path, and solves the equations by a matrix's rank.
import random { Rng }
import ./matrices { can_all_hold, disputed, implies, row_for, settles, unknown_count }
import ./printed { exact_length, table_of }
import ./report { report_on }

const plans_for_each_seed = 10

// What a definition is written as, unless what it rests on makes it a length.
type Form = length_argument | number_argument | named_number

// It comes to the constant, plus a multiple of each definition that it mentions.
data Definition { form: Form, constant: Int, mentions: List<(Int, Int)> }

// `rests_on[a][b]` says whether a rests on b, directly or not.
data Model { definitions: List<Definition>, rests_on: List<List<Bool>> }

fn draw_model(edit rng: Rng) -> Model {
  definitions = List.filled_by(unknown_count, _ => Definition {
    form: Form.all[rng.below(Form.all.size)],
    constant: rng.between(-1, 1),
    mentions: List.filled_by(rng.below(3), _ => (rng.between(-1, 2), rng.below(unknown_count))),
  })

  var rests_on = definitions.map(definition => {
    List.filled_by(unknown_count, other => definition.mentions.any(each => each.1 == other))
  })

  for middle in 0..unknown_count {
    for a in 0..unknown_count {
      for b in 0..unknown_count {
        if rests_on[a][middle] and rests_on[middle][b] { rests_on[a][b] = true }
      }
    }
  }

  Model { definitions, rests_on }
}

fn positions() -> List<Int> { List.filled_by(unknown_count, at => at) }
fn Model.is_in_ring(self, at: Int) -> Bool { @rests_on[at][at] }

fn Model.is_length(self, at: Int) -> Bool {
  positions().any(other => {
    (other == at or @rests_on[at][other])
      and (@is_in_ring(other) or @definitions[other].form == :length_argument)
  })
}

// The only mistake that's drawn is a `number` in a ring.
fn Model.is_named_number(self, at: Int) -> Bool {
  @definitions[at].form == :named_number and (@is_in_ring(at) or not @is_length(at))
}

// Two arguments share each `use` line.
fn Model.name(self, at: Int) -> Text {
  if @is_named_number(at) { "n{at}" } else { "u{at / 2}.x{at}" }
}

fn Model.number(self, at: Int) -> Int {
  definition = @definitions[at]
  definition.constant + definition.mentions.sum(((times, other)) => times * @number(other))
}

// Returns the definition's equation, in millimeters. A number that's mentioned is just its value.
fn Model.row(self, at: Int) -> List<Int> {
  var row = row_for(at + 1, @definitions[at].constant)
  for (times, other) in @definitions[at].mentions {
    if @is_length(other) { row[other + 1] -= times } else { row[0] -= times * @number(other) }
  }

  row
}

fn Model.as_length(self, at: Int) -> Text {
  if @is_length(at) { @name(at) } else { "{@name(at)} * 1mm" }
}

fn Model.expression(self, at: Int) -> Text {
  is_length = @is_length(at)
  var text = "{@definitions[at].constant}{if is_length { "mm" } else { "" }}"
  for (times, other) in @definitions[at].mentions {
    text.add(" - ({-times} * {if is_length { @as_length(other) } else { @name(other) }})")
  }

  text
}

// Writes the lines in a random order. Each definition is shown by a length, such as `seen2`. If
// they're in an assembly, they hide uses that have the same names at the top.
fn Model.written(self, is_nested: Bool, edit rng: Rng) -> Text {
  var lines = positions().map(at => "let seen{at} = {@as_length(at)}"), rest = ""
  for at in positions().filter(at => @is_named_number(at)) {
    lines.push("number n{at} = {@expression(at)}")
  }

  for use in 0..2 {
    passed = positions().filter(at => at / 2 == use and not @is_named_number(at))
    lines.push("use u{use}: kind{use}({passed.map(at => @expression(at)).join(", ")})")
    rest.add("assembly kind{use}({passed.map(at => "x{at}").join(", ")}) \{\n}\n")
    if is_nested {
      rest.add("use u{use}: kind{use}({passed.map(_ => "7").join(", ")})\n")
    }
  }

  rng.shuffle(edit lines)
  if not is_nested { return "{lines.join("\n")}\n{rest}" }
  "assembly outer \{\n{lines.join("\n")}\n}\nuse top: outer\n{rest}"
}

fn Model.check(self, plan: Str) {
  circular = positions().filter(at => @is_named_number(at) and @is_in_ring(at))
  report = report_on(plan) catch mistake {
    expect circular.any(at => {
      mistake.message.contains("n{at}` is defined in terms of itself")
        and plan.lines()[mistake.line - 1].starts_with("number n{at}")
    })

    return
  }

  expect circular.is_empty()
  rows = positions().map(at => @row(at))
  is_disputed = disputed(rows)
  trusted = positions().filter(at => not is_disputed[at]).map(at => copy rows[at])
  lengths = table_of(report.text, "Lengths")
  quotes = table_of(report.text, "Conflicts").map(row => row.join(" "))
  for at in positions() {
    seen = lengths.first_where(row => row[0].ends_with("seen{at}") and row[1] != "in dispute")
    expect (seen is not none) == settles(trusted, row_for(at + 1))
    if seen is some(row) {
      expect implies(trusted, row_for_cell(at, report.text, row[1]))
    }

    // A quote names its argument if the line has another length.
    expect is_disputed[at]
      == (@is_length(at) and quotes.any(quote => {
        quote.contains(": use u{at / 2}:")
          and (quote.contains("for {@name(at)}:") or not quote.contains(", for "))
      }))
  }

  is_solved = can_all_hold(rows) and positions().all(at => settles(rows, row_for(at + 1)))
  expect report.is_finished
    == (is_solved and lengths.all(row => exact_length(report.text, row[1]).sign() >= 0))
}

// Returns the row that says a definition has the length that's printed in a cell.
fn row_for_cell(at: Int, report: Str, cell: Str) -> List<Int> {
  length = exact_length(report, cell)
  top = length.numerator.to_int() else panic("the drawn numbers are small")
  row_for(at + 1, top, length.denominator.to_int() else panic("the drawn numbers are small"))
}

test "arguments are solved like any equations, in any order, unless a number is in a ring" (
  seed: u64,
) {
  var rng = random.new(seed)
  for _ in 0..plans_for_each_seed {
    model = draw_model(edit rng)
    for is_nested in [false, true] { model.check(model.written(is_nested, edit rng)) }
  }
}
