// Turns a plan's statements into numbered unknowns and equations between them.
part proofs/design

import big { Integer }
import ./assemblies { expanded }
import ./formula { Formula }
import ./names { Names }
import ./syntax { Axis, Expression, Place, Plan, SheetLength, Statement }

// `variables` has the names of the solver's variables: the millimeter, the lengths that were
// declared with `let` or `sheet`, the parts' sizes, the arguments that are in rings, and the
// other lengths that are passed to assemblies. In that order, a size that's still free is described
// by the user's own lengths, and not the other way.
pub data Design {
  variables: List<Text>,
  length_count: Size,
  sheets: List<Sheet>,
  parts: List<Part>,
  assertions: List<Assertion>,
  equations: List<Equation>,
}

// Returns the variables whose values the report lists, which are those that were declared with
// `let` or `sheet`. A part's sizes are on the cut list, and an argument's value isn't shown.
pub fn Design.listed_variables(self) -> List<Size> { List.filled_by(@length_count, at => at + 1) }

// Its lengths are the variables from `first_variable` on, one for each SheetLength.
pub data Sheet { name: Text, first_variable: Size }

// Its sizes are the variables from `first_variable` on, one for each Axis. If it comes from a
// sheet, `sheet` is an index into the design's.
pub data Part { name: Text, line: Int, count: Integer, first_variable: Size, sheet: Size? }

pub fn Sheet.variable(self, which: SheetLength) -> Int { @first_variable + Int(which) }
pub fn Part.variable(self, axis: Axis) -> Int { @first_variable + Int(axis) }

// Whether the variables from `first` on have a part's name, as in `side.width`.
pub spec fn are_sizes_of(name: Str, variables: [Text], first: Int) -> Bool {
  0 < first
    and first + Axis.all.size <= variables.size
    and every at, axis in Axis.all { variables[first + at] == "{name}.{axis.name}" }
}

// Whether each of a sheet's variables has the name that it should, as in `birch.kerf`.
pub spec fn Sheet.is_named_in(self, variables: [Text]) -> Bool {
  every which: SheetLength { variables.get(@variable(which)) == "{@name}.{which.name}" }
}

// A statement that says some lengths are equal, which is the kind that a conflict is blamed on. It
// has an equation for each `=`, so a chain such as `a = b = c` is one assertion with two equations.
// `subject` is the first side, if that's just a name. It always is on a `let`, `sheet`, `part` or
// `use` line, so it tells that line's assertions apart.
pub data Assertion { place: Place, subject: Text?, first_equation: Size, equation_count: Size }

// `assertion` is an index into the design's, and `difference` is the left side minus the right.
pub data Equation { assertion: Size, difference: Formula }

pub fn Assertion.equations(self) -> List<Size> {
  List.filled_by(@equation_count, at => @first_equation + at)
}

// Whether an assertion's line has others too. Those of one line are always next to each other.
pub fn Design.shares_line(self, assertion: Size) -> Bool {
  place = @assertions[assertion].place
  @assertions.get(assertion - 1)?.place == place or @assertions.get(assertion + 1)?.place == place
}

type Builder {
  names: Names = Names(),
  length_count: Size = 0,
  sheets: List<Sheet> = [],
  parts: List<Part> = [],
  assertions: List<Assertion> = [],
  equations: List<Equation> = [],
  copies: Map<Text, Integer> = Map(),  // How many of each scope are built in all.
}

// All names are declared first, so that a line can use one that's declared further down.
pub fn design_of(plan: Plan) -> Design {
  claim if succeeds {
    every part in result.parts {
      are_sizes_of(part.name, result.variables, part.first_variable)
    }
  }

  claim if succeeds {
    every sheet in result.sheets { sheet.is_named_in(result.variables) }
  }

  claim if succeeds {
    every i in 1..result.variables.size {
      every j in 1..i { result.variables[i] != result.variables[j] }
    }
  }

  statements = expanded(plan)
  var builder = Builder {}
  builder.declare_all(statements)
  builder.copies[""] = Integer.from_int(1)
  for at, statement in statements {
    // Parts are added in the order that their sizes were declared in, so each finds its own.
    invariant builder.has_sizes(statements, statements.size)
    invariant builder.parts.size == part_count(statements[..at])

    builder.carry_out(statement) catch TooDeep {} {
      fail statement.place.mistake("this is nested too deeply")
    }
  }

  Builder { names, length_count, sheets, parts, assertions, equations, .. } = take builder
  Design { variables: names.variables, length_count, sheets, parts, assertions, equations }
}

fn Builder.declare_all(edit self, statements: [Statement]) {
  claim if succeeds { @has_sizes(statements, statements.size) }
  claim if succeeds and (old self).has_sheet_lengths() { @has_sheet_lengths() }

  top_level_first = statements.sorted_by(statement => not statement.place.scope.is_empty())
  for statement in top_level_first { @declare(statement) }

  @length_count = @names.variables.size - 1
  for at, statement in statements {
    // Each part so far has its sizes, and the next one's will come straight after them.
    invariant @has_sizes(statements, at)
    invariant @names.variables.size == next_sizes(statements[..at], @length_count)

    if statement.kind is :part(name, _, _) { declare_sizes(edit @names, name, statement.place) }
  }

  @names.open_rings()
}

fn declare_sizes(edit names: Names, part: Str, place: Place) {
  spec before = old names.variables
  claim if succeeds {
    before.is_prefix_of(names.variables)
      and names.variables.size == before.size + Axis.all.size
      and are_sizes_of(place.qualify(part), names.variables, before.size)
  }

  for axis in Axis.all { names.declare_unknown("{part}.{axis.name}", place) }
}

fn Builder.declare(edit self, statement: Statement) {
  place = statement.place
  match statement.kind {
    :unknown(name) => @names.declare_unknown(name, place)
    :number(name, value) => @names.declare(name, place, :number(value))
    :argument(name, value) => @names.declare(name, place, :argument(value))
    :sheet(name) => @declare_sheet(name, place)
    :part(name, _, _) => @names.declare(name, place, :part)
    :use(use) => @names.declare(use.name, place, :use)
    :equation(_) => {}
  }
}

fn Builder.declare_sheet(edit self, name: Str, place: Place) {
  claim if succeeds and (old self).has_sheet_lengths() { @has_sheet_lengths() }

  @names.declare(name, place, :sheet(@sheets.size))
  @sheets.push(Sheet { name: place.qualify(name), first_variable: @names.variables.size })
  for which in SheetLength.all { @names.declare_unknown("{name}.{which.name}", place) }
}

fn Builder.carry_out(edit self, statement: Statement) {
  claim (old @names.variables).is_prefix_of(@names.variables)
  claim if succeeds {
    if statement.kind is :part(name, _, _) {
      @parts.size == (old @parts).size + 1
        and (old @parts).is_prefix_of(@parts)
        and @parts[@parts.size - 1].name == statement.place.qualify(name)
        and @parts[@parts.size - 1].first_variable
          == 1 + @length_count + Axis.all.size * (old @parts).size
    } else {
      @parts == old @parts
    }
  }

  place = statement.place
  match statement.kind {
    :equation(sides) => @equate(sides, place)
    :part(name, count, sheet) => {
      total = @total_count(count, place)
      @add_part(name, place, total, sheet.map(each => @names.sheet_named(each, place)))
    }
    :use(use) => @copies[place.qualify(use.name)] = @total_count(use.count, place)
    :number(name, _) => _ = @names.is_length(name, place)
    :argument(name, value) => if @names.is_length(name, place) {
      @equate([:name(name), value], place)
    }
    :unknown(_) | :sheet(_) => {}
  }
}

fn Builder.total_count(edit self, count: Expression, place: Place) -> Integer {
  @names.count_of(count, place).mul(@copies[place.scope])
}

fn Builder.add_part(edit self, name: Str, place: Place, take count: Integer, sheet: Size?) {
  first_variable = 1 + @length_count + Axis.all.size * @parts.size
  @parts.push(Part { name: place.qualify(name), line: place.line, count, first_variable, sheet })
}

fn Builder.equate(edit self, sides: [Expression], place: Place) {
  claim (old @names.variables).is_prefix_of(@names.variables)

  lengths = sides.map(side => @names.length_of(side, place))
  subject: Text? = if sides[0] is :name(name) { name } else { none }
  assertion = @assertions.size
  @assertions.push(Assertion {
    place,
    subject,
    first_equation: @equations.size,
    equation_count: sides.size - 1,
  })

  for at in 1..lengths.size {
    @equations.push(Equation { assertion, difference: lengths[at - 1].minus(lengths[at]) })
  }
}
