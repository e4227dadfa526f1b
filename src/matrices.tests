// A model of linear equations for the tests, which answers every question by a matrix's rank. It
// calls none of the program's code.

pub const unknown_count = 4

pub type Coefficient = Int where -2 <= it <= 2
pub type Place = Int where 1 <= it <= 4
pub data Multiple { unknown: Place, times: Coefficient }

// The multiples and the constant add up to zero. Having few of them makes equations overlap.
pub data Sample { first: Multiple, second: Multiple, third: Multiple?, constant: Coefficient }

// `disputed` tries every subset of these.
pub type FewSamples = List<Sample> where it.size <= 7

// Returns the constant, and then each unknown's coefficient.
pub fn Sample.row(self) -> List<Int> {
  var row = List.filled(unknown_count + 1, 0)
  row[0] = @constant
  row[@first.unknown] += @first.times
  row[@second.unknown] += @second.times
  if @third is some(third) { row[third.unknown] += third.times }
  row
}

// The rank of the columns from `first_column` on.
fn rank(matrix: [List<Int>], first_column: Int) -> Int {
  var rows = copy matrix, count = 0, last_pivot = 1
  for column in first_column..=unknown_count {
    at = rows.find_where(row => row[column] != 0) else continue
    pivot = rows.remove(at)
    for edit row in rows {
      factor = row[column]
      for k in first_column..=unknown_count {
        // This division is exact (Bareiss), and keeps the numbers small.
        row[k] = (row[k] * pivot[column] - pivot[k] * factor) / last_pivot
      }
    }

    last_pivot = pivot[column]
    count += 1
  }

  count
}

pub fn can_all_hold(rows: [List<Int>]) -> Bool { rank(rows, 0) == rank(rows, 1) }

// Whether the rows settle what the unknowns in `row` come to.
pub fn settles(rows: [List<Int>], row: List<Int>) -> Bool {
  rank(copy rows + [row], 1) == rank(rows, 1)
}

// Whether the rows can all hold, and `row` holds wherever they do.
pub fn implies(rows: [List<Int>], row: List<Int>) -> Bool {
  settles(rows, row) and can_all_hold(copy rows + [row])
}

// The equation that says an unknown is top / bottom.
pub fn row_for(unknown: Int, top: Int = 0, bottom: Int = 1) -> List<Int> {
  var row = List.filled(unknown_count + 1, 0)
  row[0] = -top
  row[unknown] = bottom
  row
}

// Writes a row as a sum in a plan, whose unknowns are a, b, c and d.
pub fn side_text(row: [Int], unit: Str) -> Text {
  "{row[0]}{unit} + {row[1]} * a + {row[2]} * b + {row[3]} * c + {row[4]} * d"
}

// Writes an equation which says that a row comes to zero, with unknowns on both of its sides.
pub fn equation_text(row: [Int], unit: Str) -> Text {
  "{row[1]} * a + {row[2]} * b = {-row[0]}{unit} - {row[3]} * c - {row[4]} * d"
}

// Keeps each row that can hold along with those that were kept before it.
pub fn agreeing(rows: [List<Int>]) -> List<List<Int>> {
  var kept = List<List<Int>>()
  for row in rows {
    if can_all_hold(kept + [row]) { kept.push(row) }
  }

  kept
}

pub fn subset(rows: [List<Int>], members: Int) -> List<List<Int>> {
  var chosen = List<List<Int>>()
  for index, row in rows {
    if (members >> index) & 1 == 1 { chosen.push(row) }
  }

  chosen
}

// Says for each row whether it's in some set that can't all hold, and that has none to spare.
pub fn disputed(rows: [List<Int>]) -> List<Bool> {
  can_hold = List.filled_by(1 << rows.size, members => can_all_hold(subset(rows, members)))
  var is_disputed = List.filled(rows.size, false)
  for members, holds in can_hold {
    inside = List.filled_by(rows.size, index => index).filter(index => (members >> index) & 1 == 1)
    if not holds and inside.all(index => can_hold[members - (1 << index)]) {
      for index in inside { is_disputed[index] = true }
    }
  }

  is_disputed
}
