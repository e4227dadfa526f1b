// Writes drawn equations as a plan, reads each part of its report back, and asks the model about
// it.
import ./drawn_plans { axis_names }
import ./fraction { Fraction }
import ./matrices {
  FewSamples, Sample, agreeing, can_all_hold, disputed, equation_text, implies, row_for, settles,
  side_text,
}
import ./printed { exact_length, quoted_line, read_formula, read_length, table_of }
import ./report { report_on }

const names: List<Text> = ["a", "b", "c", "d"]

// The unknown behind each size of each part. The size is 1cm more, so it's often above zero.
const parts: List<(Text, List<Int>)> = [("p", [1, 1, 1]), ("q", [2, 3, 2]), ("r", [4, 4, 1])]
const first_equation_line = 6

table Scale | step: Str {
  coarse    | "3mm"
  fine      | "0.01cm"
  inches    | "1/16in"
  feet      | "1/100ft"
}

// The model's lengths are in centimeters. `trusted` are the rows that aren't in dispute.
data Case { rows: List<List<Int>>, trusted: List<List<Int>>, report: Text, is_finished: Bool }

// Drawn equations often conflict, so this also tries just those that agree.
fn cases_of(samples: FewSamples, scale: Scale) -> List<Case> {
  rows = samples.map(sample => sample.row())
  [case_of(rows, scale), case_of(agreeing(rows), scale)]
}

fn case_of(rows: [List<Int>], scale: Scale) -> Case {
  var plan = "let a, b, c, d\ntape {scale.step}\n", trusted = List<List<Int>>()
  for (name, unknowns) in parts {
    plan.add("part {name}: {unknowns.map(unknown => "{names[unknown - 1]} + 1cm").join(" by ")}\n")
  }

  for at, is_disputed in disputed(rows) {
    row = rows[at]
    plan.add("{equation_text(row, "cm")}\n")
    if not is_disputed { trusted.push(row) }
  }

  report = report_on(plan, show_steps: true)
  Case { rows: copy rows, trusted, report: report.text, is_finished: report.is_finished }
}

// Returns the row that says an unknown equals a formula, which is given as `read_formula` gives it.
fn row_for_formula(unknown: Int, amounts: [Fraction]) -> List<Int> {
  var scale = Fraction.of(10)
  for amount in amounts { scale = scale.times(Fraction.whole(amount.denominator)) }

  var row = row_for(unknown, 0, whole(scale))
  for at, amount in amounts {
    row[at] -= whole(amount.times(scale)) / if at == 0 { 10 } else { 1 }
  }

  row
}

fn whole(number: Fraction) -> Int {
  number.numerator.to_int() else panic("the samples are small")
}

fn unknown_named(name: Str) -> Int? { (try names.find_where(each => each == name)) + 1 }

// Returns which equation a row such as `line 7: …` quotes.
fn equation_in(row: Str) -> Int? { (try quoted_line(row)) - first_equation_line }

fn are_settled(rows: [List<Int>], unknowns: [Int]) -> Bool {
  unknowns.all(unknown => settles(rows, row_for(unknown)))
}

test "each length is printed just when it's settled, and exactly" (
  samples: FewSamples,
  scale: Scale,
) {
  for case in cases_of(samples, scale) {
    for at, name in names {
      cell =
        table_of(case.report, "Lengths").first_where(row => row[0] == name).map(row => copy row[1])
      is_known = cell is some(text) and text != "in dispute"
      expect is_known == settles(case.trusted, row_for(at + 1))
      if is_known and cell is some(text) {
        expect implies(case.trusted, row_for_formula(at + 1, [exact_length(case.report, text)]))
      }
    }
  }
}

test "a part is cut just when its sizes are settled and above zero, and to those sizes" (
  samples: FewSamples,
  scale: Scale,
) {
  for case in cases_of(samples, scale) {
    cuts = table_of(case.report, "Cut list")[1..]
    held = table_of(case.report, "Not on the cut list")
    for (name, unknowns) in parts {
      // The test above checks the lengths.
      sizes = unknowns.filter_map(unknown => {
        row = try table_of(case.report, "Lengths").first_where(row => row[0] == names[unknown - 1])
        if row[1] == "in dispute" { return none }
        exact_length(case.report, row[1]).plus(Fraction.of(10))
      })

      is_cut = sizes.size == 3 and sizes.all(size => size.sign() > 0)
      listed = cuts
        .filter(row => row[1] == name)
        .map(row => row[2..].map(cell => exact_length(case.report, cell)))
      expect listed == if is_cut { [sizes] } else { [] }
      expect held.any(row => row[0] == name) == not is_cut
    }

    is_sound = can_all_hold(case.rows) and negative_lengths(case.report).is_empty()
    expect case.is_finished == (cuts.size == parts.size and is_sound)
  }
}

// Returns each name under "Lengths" whose exact length is below zero, with that length.
fn negative_lengths(report: Str) -> List<(Text, Fraction)> {
  known = table_of(report, "Lengths").filter(row => row[1] != "in dispute")
  known.map(row => (row[0], exact_length(report, row[1]))).filter(each => each.1.sign() < 0)
}

test "just the lengths that are below zero are listed again, exactly and in order" (
  samples: FewSamples,
  scale: Scale,
) {
  for case in cases_of(samples, scale) {
    listed = table_of(case.report, "Below zero")
    expect listed.map(row => (row[0], read_length(row[1].trim_prefix("comes to "))))
      == negative_lengths(case.report)
    expect listed.is_empty() or not case.is_finished
  }
}

test "each formula follows from the equations, and only has lengths that are free" (
  samples: FewSamples,
  scale: Scale,
) {
  for case in cases_of(samples, scale) {
    rows = table_of(case.report, "Still free")
    free =
      rows.filter(row => row[1] == "could be anything").filter_map(row => unknown_named(row[0]))

    // Giving each free length a value settles the rest, and none of them could be spared.
    var pinned = copy case.rows
    for unknown in free {
      expect not settles(pinned, row_for(unknown))
      pinned.push(row_for(unknown))
    }

    expect are_settled(pinned, [1, 2, 3, 4])

    for row in rows {
      unknown = unknown_named(row[0]) else continue
      amounts = read_formula(row[1].strip_prefix("= ") else continue, names)
      expect implies(case.trusted, row_for_formula(unknown, amounts))
      for at in 1..amounts.size { expect amounts[at].is_zero() or free.has(at) }
    }
  }
}

test "the conflicts quote just the disputed lines, and say how far off each is" (
  samples: FewSamples,
  scale: Scale,
) {
  case = case_of(samples.map(sample => sample.row()), scale)
  lines = table_of(case.report, "Conflicts").map(row => row.join(" "))
  named = lines.filter_map(line => equation_in(line))
  expect List.filled_by(case.rows.size, at => named.has(at)) == disputed(case.rows)
  expect named.all(at => at >= 0)

  // Moving the line by that much, one way or the other, makes it follow from the earlier ones.
  for at, line in lines {
    gap = read_length((line.strip_prefix("is off by ") else continue).trim_suffix(", given"))
    equation = equation_in(lines[at - 1]) else panic("a line is quoted first")
    top = whole(gap)
    bottom = 10 * whole(Fraction.whole(gap.denominator))
    expect [top, -top].any(change => {
      var moved = case.rows[equation].map(number => number * bottom)
      moved[0] += change
      implies(agreeing(case.rows[..equation]), moved)
    })
  }
}

// With a chain's three pairs, these are as many rows as `disputed` can try.
type Others = List<Sample> where it.size <= 4

test "a chain says that each of its sides equals every other" (
  sides: [Sample; 3],
  others: Others,
  place: u8,
) {
  chain = sides.map(side => side.row())
  var rows = others.map(sample => sample.row())
  var lines = rows.map(row => "{side_text(row, "cm")} = 0")
  lines.insert(Int(place) % (lines.size + 1), chain.map(side => side_text(side, "cm")).join(" = "))
  for (left, right) in [(0, 1), (1, 2), (0, 2)] {
    rows.push(List.filled_by(names.size + 1, at => chain[left][at] - chain[right][at]))
  }

  var trusted = List<List<Int>>()
  for at, is_disputed in disputed(rows) {
    if not is_disputed { trusted.push(rows[at]) }
  }

  lengths = table_of(report_on("let a, b, c, d\n{lines.join("\n")}").text, "Lengths")
  for at, name in names {
    is_known = lengths.any(row => row[0] == name and row[1] != "in dispute")
    expect is_known == settles(trusted, row_for(at + 1))
  }
}

test "each step comes at the first line that settles it" (samples: FewSamples, scale: Scale) {
  rows = agreeing(samples.map(sample => sample.row()))
  report = case_of(rows, scale).report
  var count = 0, told = List<Text>()
  for row in table_of(report, "Steps") {
    if equation_in(row[0]) is some(at) {
      count = max(at + 1, 0)
      continue
    }

    (name, some(rest)) = row[0].trim_prefix("so ").cut(' ') else panic("it's a sentence")
    unknowns: List<Int> = if unknown_named(name) is some(unknown) {
      expect implies(rows, row_for_formula(unknown, [read_length(rest.trim_prefix("= "))]))
      [unknown]
    } else {
      (parts.first_where(part => part.0 == name) else panic("it's a part")).1
    }

    expect count > 0 and are_settled(rows[..count], unknowns)
    expect not are_settled(rows[..count - 1], unknowns)
    told.push(name)
  }

  listed = table_of(report, "Lengths").map(row => copy row[0])
    + table_of(report, "Cut list")[1..].map(row => copy row[1])
  expect told.sorted() == listed.sorted()
}

// The kinds of line that can hold several statements.
type Holder = let_line | part_line | use_line

// A row of the model, as one statement on such a line. `subject` is the length that it's for.
data Held { line: Int, subject: Text }

const box = "assembly box(length, width, thickness) \{\nlength = 0\nwidth = 0\nthickness = 0\n}"

// Writes a line that says just that each row comes to zero. There are three rows at most.
fn Holder.written(self, name: Str, rows: [List<Int>]) -> (Text, List<Text>) {
  subjects = axis_names[..rows.size].map(axis => {
    if self == :let_line { "{name}_{axis}" } else { "{name}.{axis}" }
  })

  sides = List.filled_by(3, at => rows.get(at).map(row => side_text(row, "cm")))
  line = match self {
    :let_line => {
      items = List.filled_by(
        rows.size,
        at => "{subjects[at]} = {subjects[at]} + {side_text(rows[at], "cm")}",
      )
      "let {items.join(", ")}"
    }
    :part_line => {
      sizes = List.filled_by(3, at => sides[at].map(side => "{subjects[at]} + {side}") else "?")
      "part {name}: {sizes.join(" by ")}"
    }
    :use_line => "use {name}: box({sides.map(side => side else "0mm").join(", ")})"
  }

  (line, subjects)
}

test "the conflicts name just the disputed statements, when they share lines" (
  samples: FewSamples,
  holders: [Holder; 3],
) {
  rows = samples.map(sample => sample.row())
  var plan = "let a, b, c, d\n", statements = List<Held>()
  for at, group in rows.chunks(3) {
    (line, subjects) = holders[at].written("h{at}", group)
    plan.add("{line}\n")
    statements += subjects.map(subject => Held { line: at + 2, subject })
  }

  // A line that's quoted with no subject is named as a whole.
  places = table_of(report_on("{plan}{box}").text, "Conflicts").map(row => "{row[0].cut(':').0}")
  expect statements.map(each => {
    places.has("line {each.line}") or places.has("line {each.line}, for {each.subject}")
  }) == disputed(rows)
}
