// Compares drawn plans with a model that walks through each use. The model gives every full name a
// value of its own, and works out what each equation is then off by. So an equation that has
// another scope's unknown, a wrong unit or a wrong factor comes to something else.
import random { Rng }
import ./design { Design, design_of }
import ./drawn_plans { Body, Count, Drawn, Line, Sum, axis_names, draw_plan }
import ./fraction { Fraction }
import ./parser { parse }
import ./plans { complaint }
import ./printed { exact_length, table_of }
import ./report { report_on }

const plans_for_each_seed = 5

// One use of a body. Its full names start with `prefix`, and `n` is the number that it sees.
data Scope { body: Body, prefix: Text, n: Int, copies: Int }

data Model {
  drawn: Drawn,
  rng: Rng,
  values: Map<Text, Fraction> = Map(),  // These are the declared unknowns.
  gaps: List<Fraction> = [],
  parts: List<Text> = [],
}

type Undeclared {}

fn Body.own_number(self) -> Int? {
  @lines.filter_map(line => if line is :number(value) { value } else { none }).first()
}

fn Body.declares(self, wanted: Str) -> Bool {
  @parameters.has(wanted) or @lines.any(line => {
    line is :unknown(name, _) | :part(name, _, _) | :use(name, _, _, _, _) and name == wanted
  })
}

fn Scope.count(self, count: Count) -> Int {
  if count is :plain(value) { value } else { @n }
}

// Returns the top of the plan, and every use.
fn scopes_of(drawn: Drawn) -> List<Scope> {
  top = drawn.bodies[drawn.bodies.size - 1]
  top_n = top.own_number() else panic("the top declares it")
  var scopes: List<Scope> = [Scope { body: top, prefix: "", n: top_n, copies: 1 }], done = 0
  while done < scopes.size {
    outer = copy scopes[done]
    for line in outer.body.lines {
      :use(name, count, assembly, _, passed) = line else continue
      body = drawn.bodies[assembly]
      n = if body.parameters.has("n") { outer.count(passed) } else { body.own_number() else top_n }
      copies = outer.copies * outer.count(count)
      scopes.push(Scope { body, prefix: "{outer.prefix}{name}.", n, copies })
    }

    done += 1
  }

  scopes
}

fn Model.declare(edit self, scope: Scope) {
  var names = scope.body.parameters.filter(name => name == "x")
  for line in scope.body.lines {
    if line is :unknown(name, _) { names.push(name) }
    if line is :part(name, _, _) { names += axis_names.map(axis => "{name}.{axis}") }
  }

  for name in names {
    @values["{scope.prefix}{name}"] = Fraction.of(@rng.below(1 << 40))
  }
}

fn Model.value(self, sum: Sum, scope: Scope) -> Fraction {
  var total = Fraction.of(0)
  for term in sum.terms {
    atom = match term.atom {
      :literal(literal) => Fraction.of(literal.microns, 1000)
      :group(inner) => @value(inner, scope)
      :name(name) => {
        is_own = scope.body.declares(name.split('.').first() else "")
        copy (@values.get(if is_own { "{scope.prefix}{name}" } else { name })
          else fail Undeclared {})
      }
    }

    sign = if term.is_negative { -1 } else { 1 }
    total =
      total.plus(atom.times(Fraction.of(sign * scope.count(term.times), scope.count(term.over))))
  }

  total
}

fn Model.equate(edit self, name: Str, sum: Sum, scope: Scope) {
  gap = @values["{scope.prefix}{name}"].minus(@value(sum, scope))
  @gaps.push(gap)
}

fn Model.carry_out(edit self, line: Line, scope: Scope) {
  match line {
    :unknown(name, value) => if value is some(sum) { @equate(name, sum, scope) }
    :number(_) => {}
    :part(name, count, sizes) => {
      @parts.push("{scope.copies * scope.count(count)} {scope.prefix}{name}.length")
      for at, size in sizes {
        if size is some(sum) { @equate("{name}.{axis_names[at]}", sum, scope) }
      }
    }
    :use(name, _, assembly, x, _) => if @drawn.bodies[assembly].parameters.has("x") {
      @equate("{name}.x", x, scope)
    }
    :chain(sides) => for at in 1..sides.size {
      gap = @value(sides[at - 1], scope).minus(@value(sides[at], scope))
      @gaps.push(gap)
    }
  }
}

fn model_of(drawn: Drawn, seed: u64) -> Model {
  var model = Model { drawn, rng: random.new(seed) }
  scopes = scopes_of(drawn)
  for scope in scopes { model.declare(scope) }
  for scope in scopes {
    for line in scope.body.lines { model.carry_out(line, scope) }
  }

  model
}

fn gaps_of(design: Design, values: Map<Text, Fraction>) -> List<Fraction> {
  design.equations.map(equation => {
    var gap = equation.difference.fixed_part()
    for (variable, times) in equation.difference.multiples() {
      gap = gap.plus(times.times(values[design.variables[variable]]))
    }

    gap
  })
}

fn sorted_texts(fractions: [Fraction]) -> List<Text> {
  fractions.map(each => "{each.numerator}/{each.denominator}").sorted()
}

test "a drawn plan has just the model's unknowns, equations and parts" (seed: u64) {
  var rng = random.new(seed)
  for _ in 0..plans_for_each_seed {
    drawn = draw_plan(edit rng)
    plan = drawn.written(edit rng)
    model = model_of(drawn, rng.next()) catch Undeclared {} {
      expect complaint(plan).contains("isn't declared")
      continue
    }

    design = design_of(parse(plan))
    expect design.variables[1..].sorted() == model.values.keys().sorted()
    expect sorted_texts(gaps_of(design, model.values)) == sorted_texts(model.gaps)
    parts = design.parts.map(part => "{part.count} {design.variables[part.first_variable]}")
    expect parts.sorted() == model.parts.sorted()
  }
}

// Returns each part that's cut and each length that's known, with its exact sizes.
fn exact_dimensions_in(plan: Str) -> List<Text> {
  report = report_on(plan).text
  rows = table_of(report, "Cut list")[1..].map(row => (row[..2].join(" "), copy row[2..]))
    + table_of(report, "Lengths")
      .filter(row => row[1] != "in dispute")
      .map(row => (copy row[0], copy row[1..]))
  rows
    .map(((name, cells)) => {
      sizes = cells.map(cell => exact_length(report, cell))
      "{name} {sizes.map(size => "{size.numerator}/{size.denominator}")}"
    })
    .sorted()
}

test "shuffling a drawn plan changes no dimension, even if there are conflicts" (seed: u64) {
  var rng = random.new(seed)
  for _ in 0..plans_for_each_seed {
    drawn = draw_plan(edit rng)
    _ = model_of(drawn, 0) catch Undeclared {} { continue }
    before = exact_dimensions_in(drawn.written(edit rng))
    expect exact_dimensions_in(drawn.shuffled(edit rng).written(edit rng)) == before
  }
}
