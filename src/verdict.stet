// Decides whether a plan is finished.
import ./fraction { Fraction }
import ./layout { Layout }
import ./outcome { Outcome }

// A plan is finished if everything in it is known, and nothing is wrong.
pub fn is_finished(outcome: Outcome, layout: Layout) -> Bool {
  spec statuses = outcome.findings.statuses
  spec length_count = outcome.design.length_count

  // No plan is called finished while one of the lengths that the report lists is below zero.
  claim every variable in 1..=length_count {
    if statuses.get(variable) is some(:known(length)) and length.top() < 0 { not result }
  }

  // Zero is fine, and so is a negative length that isn't listed.
  claim if outcome.findings.conflicts.is_empty()
      and outcome.cuts.size == outcome.design.parts.size
      and layout.left_off.is_empty() {
    result or any variable, status in statuses {
      status is not :known(_)
        or (1 <= variable <= length_count and status is :known(length) and length.top() < 0)
    }
  }

  outcome.findings.conflicts.is_empty()
    and outcome.findings.statuses.all(status => status is :known(_))
    and outcome.cuts.size == outcome.design.parts.size
    and layout.left_off.is_empty()
    and lengths_below_zero(outcome).is_empty()
}

// Returns each of the listed lengths whose value is below zero, with its variable.
pub fn lengths_below_zero(outcome: Outcome) -> List<(Size, Fraction)> {
  var found = List<(Size, Fraction)>()
  for done, variable in outcome.design.listed_variables() {
    invariant found.is_empty() == every earlier in 1..=done {
      not (outcome.findings.statuses.get(earlier) is some(:known(length)) and length.top() < 0)
    }

    if outcome.findings.statuses[variable] is :known(length) and length.sign() < 0 {
      found.push((variable, length))
    }
  }

  found
}
