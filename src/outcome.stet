// Works a plan out. The report is written from an Outcome, so these claims tie it to the equations.
part proofs/outcome

import ./blank { Blank }
import ./design { Design, Part, are_sizes_of, design_of }
import ./findings { Findings, Status, findings_of, keeps_chains_whole }
import ./formula { Formula, millimeter }
import ./fraction { Fraction }
import ./linear { Point }
import ./solver {
  Answer, Solution, adds_the_rest, all_hold, is_leeway, rest_conflict_with_nothing, solve,
  sources_hold,
}
import ./syntax { Axis, Plan }

// A part that's on the cut list.
pub data Cut { part: Part, blank: Blank }

pub type Outcome {
  pub readonly design: Design,
  pub readonly solution: Solution,
  pub readonly findings: Findings,
  pub readonly cuts: List<Cut>,
}

pub spec fn Outcome.equations(self) -> [Formula] {
  @design.equations.map(equation => equation.difference)
}

// Whether the equations that aren't in dispute are true at a point.
pub spec fn Outcome.undisputed_hold(self, point: Point) -> Bool {
  every index, equation in @equations() {
    if @findings.is_disputed.get(index) == false { equation.sum.at(point) == 0 }
  }
}

pub spec fn has_length(point: Point, variable: Int, length: Fraction) -> Bool {
  point.of(variable) * length.bottom() == length.top() * point.of(millimeter)
}

// Whether a value or a formula follows from the equations that aren't in dispute.
pub spec fn Outcome.bears_out(self, variable: Int, status: Status) -> Bool {
  every point: Point {
    if @undisputed_hold(point) {
      match status {
        :known(length) => has_length(point, variable, length)
        :tied(formula) => formula.equals(point, point.of(variable), 1)
        :free | :disputed => true
      }
    }
  }
}

// Whether each size to cut is above zero, and is what those equations make that size of that part.
pub spec fn Outcome.bears_out_cut(self, cut: Cut) -> Bool {
  are_sizes_of(cut.part.name, @design.variables, cut.part.first_variable) and every axis: Axis {
    variable = cut.part.variable(axis)
    size = cut.blank.size(axis)
    @design.variables[variable] == "{cut.part.name}.{axis.name}"
      and size.top() > 0
      and @bears_out(variable, :known(size))
  }
}

pub spec fn can_be_cut(part: Part, statuses: [Status]) -> Bool {
  every axis: Axis {
    statuses.get(part.variable(axis)) is some(:known(size)) and size.top() > 0
  }
}

pub fn work_out(plan: Plan) -> Outcome {
  claim if design_of(plan) returns design { succeeds and result.design == design }

  // Nothing is guessed.
  claim if succeeds {
    result.findings.statuses.size == result.design.variables.size
      and every variable, status in result.findings.statuses { result.bears_out(variable, status) }
  }

  claim if succeeds {
    every cut in result.cuts { result.bears_out_cut(cut) }
  }

  // The equations that those rest on have no part in any conflict, reported or not.
  claim if succeeds {
    result.findings.is_disputed.size == result.equations().size
      and rest_conflict_with_nothing(result.findings.is_disputed, result.equations())
  }

  claim if succeeds {
    keeps_chains_whole(
      result.findings.is_disputed,
      result.design.equations.map(each => each.assertion),
    )
  }

  // A conflict is reported just when the equations can't all hold.
  claim if succeeds {
    every conflict in result.findings.conflicts { conflict.is_impossible(result.equations()) }
  }

  claim if succeeds and result.findings.conflicts.is_empty() {
    any point: Point {
      point.of(millimeter) != 0 and all_hold(result.equations(), point)
    }
  }

  // Nothing is held back without a reason.
  claim if succeeds {
    every variable, status in result.findings.statuses {
      match status {
        :known(_) => true
        :free | :tied(_) => any change: Point { is_leeway(change, variable, result.equations()) }
        :disputed => not result.findings.conflicts.is_empty()
      }
    }
  }

  claim if succeeds {
    result.cuts.map(cut => cut.part)
      == result.design.parts.filter(part => can_be_cut(part, result.findings.statuses))
  }

  design = design_of(plan)
  equations = design.equations.map(equation => equation.difference)
  solution = solve(equations, design.variables.size - 1)
  findings = findings_of(solution, design.equations.map(equation => equation.assertion))
  cuts = cuts_of(design.parts, findings)
  outcome = Outcome { design, solution, findings, cuts }
  prove every variable, status in outcome.findings.statuses {
    outcome.bears_out(variable, status)
  } by {
    status_is_borne_out(outcome, variable, status, outcome.solution.answers[variable])
  }

  prove if outcome.findings.conflicts.is_empty() {
    any point: Point {
      point.of(millimeter) != 0 and all_hold(outcome.equations(), point)
    }
  } by {
    all_can_hold(outcome.findings.is_disputed, outcome.equations())
  }

  outcome
}

fn cuts_of(parts: [Part], findings: Findings) -> List<Cut> {
  claim result.map(cut => cut.part) == parts.filter(part => can_be_cut(part, findings.statuses))
  claim every cut in result {
    parts.has(cut.part) and every axis: Axis {
      findings.statuses.get(cut.part.variable(axis)) == :known(cut.blank.size(axis))
    }
  }

  var cuts = List<Cut>()
  for part in parts {
    blank = Blank.of(part, findings.statuses) else continue
    cuts.push(Cut { part, blank })
  }

  cuts
}

// No statements that can be true together rule out a size on the cut list: whichever equations hold
// at `point` also hold at some lengths that give the part just those sizes.
pub proof fn nothing_contradicts_a_cut(plan: Plan, point: Point) {
  require point.of(millimeter) != 0
  claim if work_out(plan) returns outcome {
    any other: Point { outcome.allows_cuts(other, point) }
  } by {
    if work_out(plan) returns outcome {
      prove every other: Point {
        if adds_the_rest(other, point, outcome.findings.is_disputed, outcome.equations()) {
          outcome.allows_cuts(other, point)
        }
      } by {
        prove outcome.undisputed_hold(other)
      }
    }
  }
}

pub spec fn Outcome.allows_cuts(self, other: Point, point: Point) -> Bool {
  other.of(millimeter) != 0
    and (every equation in @equations() {
      equation.sum.at(point) != 0 or equation.sum.at(other) == 0
    })
    and every cut in @cuts {
      every axis: Axis {
        has_length(other, cut.part.variable(axis), cut.blank.size(axis))
      }
    }
}
