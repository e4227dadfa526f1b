// Turns a plan's statements into numbered unknowns and equations between them.
import ./formula { Formula }
import ./names { Names }
import ./syntax { Expression, Plan }

pub data Design {
  variables: List<Text>,  // These are the solver's variables' names, starting with the millimeter.
  equations: List<Equation> = [],
}

// `difference` is the left side minus the right.
pub data Equation { line: Int, difference: Formula }

// All names are declared first, so that a line can use one that's declared further down.
pub fn design_of(plan: Plan) -> Design {
  var design = Design { variables: ["mm"] }, names = Names()
  for statement in plan.statements {
    if statement.kind is :unknown(name) {
      names.declare(name, statement.line, design.variables.size)
      design.variables.push(name)
    }
  }

  for statement in plan.statements {
    if statement.kind is :equation(sides) { design.equate(sides, statement.line, names) }
  }

  design
}

fn Design.equate(edit self, sides: [Expression], line: Int, names: Names) {
  lengths = sides.map(side => names.length_of(side, line))
  for at in 1..lengths.size {
    @equations.push(Equation { line, difference: lengths[at - 1].minus(lengths[at]) })
  }
}
