import random
import ./equations { equation_of }
import ./matrices { FewSamples, Sample, disputed, unknown_count }
import ./solver { solve }

// Each row is an assertion of its own, so there are no chains.
fn findings_for(rows: [List<Int>]) -> Findings {
  solution = solve(rows.map(row => equation_of(row)), unknown_count)
  findings_of(solution, List.filled_by(rows.size, at => at))
}

test "each kind of status" {
  // a = 1, c = b, d = 2 and d = 3
  rows: List<List<Int>> = [[-1, 1], [0, 0, 1, -1], [-2, 0, 0, 0, 1], [-3, 0, 0, 0, 1]]
  expect findings_for(rows).statuses[1..]
    == [:known(Fraction.of(1)), :free, :tied(Formula.variable(2)), :disputed]
}

test "a dispute reaches an equation that the solver's conflict didn't name" {
  // a = 1, b = 1, a = b and a = 2
  findings = findings_for([[-1, 1], [-1, 0, 1], [0, 1, -1], [-2, 1]])
  expect findings.conflicts.map(conflict => conflict.sources) == [[0, 3]]
  expect findings.statuses[2] is :disputed
}

test "the disputed equations are those of every smallest conflict" (samples: FewSamples) {
  rows = samples.map(sample => sample.row())
  expect findings_for(rows).is_disputed == disputed(rows)
}

test "shuffling changes no status, even if there are conflicts" (samples: List<Sample>, seed: u64) {
  var rows = samples.map(sample => sample.row()), rng = random.new(seed)
  before = findings_for(rows).statuses
  rng.shuffle(edit rows)
  expect findings_for(rows).statuses == before
}
