// Turns a plan's statements into numbered unknowns and equations between them.
import big { Integer }
import ./formula { Formula }
import ./names { Names }
import ./syntax { Expression, Mistake, Plan, Statement, axes }

// `variables` has the names of the solver's variables: the millimeter, then the lengths that were
// declared with `let`, and then the parts' sizes. In that order, a size that's still free is
// described in terms of the user's own lengths, and not the other way around.
pub data Design {
  variables: List<Text>,
  length_count: Size = 0,
  parts: List<Part> = [],
  equations: List<Equation> = [],
}

// Its sizes are the variables from `first_variable` on, one for each axis.
pub data Part { name: Text, count: Integer, first_variable: Size }

// `difference` is the left side minus the right.
pub data Equation { line: Int, difference: Formula }

// All names are declared first, so that a line can use one that's declared further down.
pub fn design_of(plan: Plan) -> Design {
  var design = Design { variables: ["mm"] }, names = Names()
  for statement in plan.statements {
    match statement.kind {
      :unknown(name) => design.add_variable(name, statement.line, edit names)
      :number(name, value) => names.declare(name, statement.line, :number(value))
      :equation(_) | :part(_, _) => {}
    }
  }

  design.length_count = design.variables.size - 1
  for statement in plan.statements {
    if statement.kind is :part(name, _) {
      names.declare(name, statement.line, :part)
      for axis in axes {
        design.add_variable("{name}.{axis}", statement.line, edit names)
      }
    }
  }

  for statement in plan.statements {
    design.carry_out(statement, edit names) catch TooDeep {} {
      fail Mistake { line: statement.line, message: "this is nested too deeply" }
    }
  }

  design
}

fn Design.carry_out(edit self, statement: Statement, edit names: Names) {
  match statement.kind {
    :equation(sides) => @equate(sides, statement.line, edit names)
    :part(name, count) => @add_part(name, names.count_of(count, statement.line))
    :number(name, _) => names.check(name, statement.line)
    :unknown(_) => {}
  }
}

fn Design.add_variable(edit self, name: Str, line: Int, edit names: Names) {
  names.declare(name, line, :unknown(@variables.size))
  @variables.push(name)
}

fn Design.add_part(edit self, name: Str, take count: Integer) {
  first_variable = 1 + @length_count + axes.size * @parts.size
  @parts.push(Part { name, count, first_variable })
}

fn Design.equate(edit self, sides: [Expression], line: Int, edit names: Names) {
  lengths = sides.map(side => names.length_of(side, line))
  for at in 1..lengths.size {
    @equations.push(Equation { line, difference: lengths[at - 1].minus(lengths[at]) })
  }
}
