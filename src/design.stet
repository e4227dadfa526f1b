// Turns a plan's statements into numbered unknowns and equations between them.
import big { Integer }
import ./assemblies { expanded }
import ./formula { Formula }
import ./names { Names }
import ./syntax { Expression, Place, Plan, Statement, axes }

// `variables` has the names of the solver's variables: the millimeter, the lengths that were
// declared with `let`, the parts' sizes, and the lengths that are passed to assemblies. In that
// order, a size that's still free is described by the user's own lengths, and not the other way.
pub data Design {
  variables: List<Text>,
  length_count: Size,
  parts: List<Part>,
  equations: List<Equation>,
}

// Its sizes are the variables from `first_variable` on, one for each axis.
pub data Part { name: Text, count: Integer, first_variable: Size }

// `difference` is the left side minus the right.
pub data Equation { place: Place, difference: Formula }

type Builder {
  names: Names = Names(),
  length_count: Size = 0,
  parts: List<Part> = [],
  equations: List<Equation> = [],
  copies: Map<Text, Integer> = Map(),  // How many of each scope are built in all.
}

// All names are declared first, so that a line can use one that's declared further down.
pub fn design_of(plan: Plan) -> Design {
  statements = expanded(plan)
  var builder = Builder {}
  builder.declare_all(statements)
  builder.copies[""] = Integer.from_int(1)
  for statement in statements {
    builder.carry_out(statement) catch TooDeep {} {
      fail statement.place.mistake("this is nested too deeply")
    }
  }

  Builder { names, length_count, parts, equations, .. } = take builder
  Design { variables: names.variables, length_count, parts, equations }
}

fn Builder.declare_all(edit self, statements: [Statement]) {
  top_level_first = statements.sorted_by(statement => not statement.place.scope.is_empty())
  for statement in top_level_first { @declare(statement) }

  @length_count = @names.variables.size - 1
  for statement in statements {
    :part(name, _) = statement.kind else continue
    for axis in axes { @names.declare_unknown("{name}.{axis}", statement.place) }
  }
}

fn Builder.declare(edit self, statement: Statement) {
  place = statement.place
  match statement.kind {
    :unknown(name) => @names.declare_unknown(name, place)
    :number(name, value) => @names.declare(name, place, :number(value))
    :argument(name, value) => @names.declare(name, place, :argument(value))
    :part(name, _) => @names.declare(name, place, :part)
    :use(use) => @names.declare(use.name, place, :use)
    :equation(_) => {}
  }
}

fn Builder.carry_out(edit self, statement: Statement) {
  place = statement.place
  match statement.kind {
    :equation(sides) => @equate(sides, place)
    :part(name, count) => @add_part(place.qualify(name), @total_count(count, place))
    :use(use) => @copies[place.qualify(use.name)] = @total_count(use.count, place)
    :number(name, _) => _ = @names.is_length(name, place)
    :argument(name, value) => if @names.is_length(name, place) {
      @equate([:name(name), value], place)
    }
    :unknown(_) => {}
  }
}

fn Builder.total_count(edit self, count: Expression, place: Place) -> Integer {
  @names.count_of(count, place).mul(@copies[place.scope])
}

fn Builder.add_part(edit self, name: Str, take count: Integer) {
  first_variable = 1 + @length_count + axes.size * @parts.size
  @parts.push(Part { name, count, first_variable })
}

fn Builder.equate(edit self, sides: [Expression], place: Place) {
  lengths = sides.map(side => @names.length_of(side, place))
  for at in 1..lengths.size {
    @equations.push(Equation { place, difference: lengths[at - 1].minus(lengths[at]) })
  }
}
