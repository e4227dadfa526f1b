// Draws plans that are full of chains, and asks the model about each conflict in their reports.
import random { Rng }
import ./fraction { Fraction }
import ./matrices { can_all_hold, disputed, implies, side_text, subset, unknown_count }
import ./printed { quoted_line, read_length, table_of }
import ./report { report_on }

const plans_for_each_seed = 10

// The model tries every subset of a conflict's equations.
const max_equations = 9

// Each side is a row of the model, in millimeters.
data DrawnStatement { sides: List<List<Int>> }

// A conflict as it's printed. The statements are numbered from 0.
data Entry { off: Int, gap: Fraction, given: List<Int> }

// Most sides are one name or one length, so that statements often repeat each other.
fn draw_side(edit rng: Rng) -> List<Int> {
  var side = List.filled(unknown_count + 1, 0)
  if rng.chance(0.3) {
    side[0] = if rng.chance(0.7) { 1 } else { rng.between(2, 4) }
  } else {
    side[rng.between(1, unknown_count)] = 1
  }

  if rng.chance(0.15) { side[rng.between(0, unknown_count)] += 1 }
  side
}

fn draw(edit rng: Rng) -> List<DrawnStatement> {
  var statements = List<DrawnStatement>(), equations = 0
  loop {
    side_count = [2, 2, 2, 3, 3, 4][rng.below(6)]
    equations += side_count - 1
    if equations > max_equations { return statements }
    statements.push(DrawnStatement { sides: List.filled_by(side_count, _ => draw_side(edit rng)) })
  }
}

fn DrawnStatement.written(self) -> Text { @sides.map(side => side_text(side, "mm")).join(" = ") }

// Returns a row for each `=`.
fn DrawnStatement.rows(self) -> List<List<Int>> {
  List.filled_by(@sides.size - 1, at => {
    List.filled_by(unknown_count + 1, column => @sides[at][column] - @sides[at + 1][column])
  })
}

// Returns which statement a row quotes. Each has a line of its own.
fn statement_in(row: Str) -> Int { (quoted_line(row) else panic("`{row}` isn't a quote")) - 1 }

fn entries_in(report: Str) -> List<Entry> {
  rows = table_of(report, "Conflicts").map(row => row.join(" "))
  var entries = List<Entry>()
  for at, row in rows {
    if row.starts_with("These lead") { break }
    if row.strip_prefix("is off by ") is some(rest) {
      gap = read_length(rest.trim_suffix(", given"))
      entries.push(Entry { off: statement_in(rows[at - 1]), gap, given: [] })
    } else if not (rows.get(at + 1) is some(next) and next.starts_with("is off by ")) {
      entries[entries.size - 1].given.push(statement_in(row))
    }
  }

  entries
}

// Whether one of a statement's rows has a part in a conflict, with no others but the given ones.
fn is_off(own: [List<Int>], given: [List<Int>]) -> Bool {
  disputed(copy own + copy given)[..own.size].has(true)
}

// Whether moving one of a statement's rows by `gap` makes it follow from other rows that agree.
fn is_off_by(own: [List<Int>], given: [List<Int>], gap: Fraction) -> Bool {
  top = gap.numerator.to_int() else panic("it's small")
  bottom = gap.denominator.to_int() else panic("it's small")
  for at, row in own {
    others = copy own[..at] + copy own[at + 1..] + copy given
    for change in [top, -top] {
      var moved = row.map(number => number * bottom)
      moved[0] += change
      for members in 0..1 << others.size {
        if implies(subset(others, members), moved) { return true }
      }
    }
  }

  false
}

fn check(statements: [DrawnStatement]) {
  plan = "{statements.map(each => each.written()).join("\n")}\nlet a, b, c, d"
  entries = entries_in(report_on(plan).text)
  for entry in entries {
    own = statements[entry.off].rows()
    expect not entry.gap.is_zero()
    expect is_off_by(own, entry.given.flat_map(at => statements[at].rows()), entry.gap)

    for spared in entry.given {
      rest = entry.given.filter(at => at != spared).flat_map(at => statements[at].rows())
      expect not is_off(own, rest)
    }
  }

  // A statement is called off just when one of its rows can't hold with the earlier ones that can.
  var kept = List<List<Int>>()
  for at, statement in statements {
    var is_set_aside = false
    for row in statement.rows() {
      if can_all_hold(kept + [row]) { kept.push(row) } else { is_set_aside = true }
    }

    expect entries.any(entry => entry.off == at) == is_set_aside
  }
}

test "each conflict is as far off as it says, and needs every statement that it's given" (
  seed: u64,
) {
  var rng = random.new(seed)
  for _ in 0..plans_for_each_seed { check(draw(edit rng)) }
}
