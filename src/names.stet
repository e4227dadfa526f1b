// What each name stands for, and what an expression comes to. Lengths and plain numbers are kept
// apart, which catches a missing unit, and keeps every equation linear.
import big { Integer }
import graph
import ./formula { Formula }
import ./fraction { Fraction }
import ./syntax { Expression, Mistake, Place }
import ./tape { number_text }

// A few definitions that each square the one before would otherwise never be worked out.
const max_digits = 1000
const too_many_digits = Integer.from_int(10).pow(max_digits)

type Quantity = number(Fraction) | length(Formula)

pub type Meaning =
  | unknown(variable: Size)
  | number(Expression)
  | argument(Expression)
  | circular(number: Text)  // This is an argument by which that number rests on itself.
  | sheet(index: Size)
  | part
  | use

data Declaration { place: Place, meaning: Meaning }

pub type Names {
  pub readonly variables: List<Text> = ["mm"],
  declarations: Map<Text, Declaration> = Map(),
  // A definition is worked out when it's first needed, so their order doesn't matter. While that's
  // under way, its value here is none.
  values: Map<Text, Quantity?> = Map(),
}
  // A name stands for the variable that's listed under it, and no two variables share a name.
  claim @variables.size > 0
  claim every name, declaration in @declarations {
    if declaration.meaning is :unknown(variable) {
      0 < variable < @variables.size and @variables[variable] == name
    }
  }

  claim every variable in 1..@variables.size {
    @declarations.get(@variables[variable]) is some(declaration)
      and declaration.meaning == :unknown(variable)
  }

spec fn Names.is_under_way(self, name: Str) -> Bool {
  @values.get(name) is some(value) and value is none
}

// Whether variables have only been added, and no definition that's under way has been touched.
spec fn Names.builds_on(self, before: Names) -> Bool {
  before.variables.is_prefix_of(@variables) and every name: Text {
    if before.is_under_way(name) {
      @is_under_way(name) and @declarations.get(name) == before.declarations.get(name)
    }
  }
}

pub fn Names.new() -> Names { Names {} }

pub fn Names.declare(edit self, name: Str, place: Place, take meaning: Meaning) {
  require meaning is not :unknown(_)

  full_name = @new_name(name, place)
  @declarations[full_name] = Declaration { place, meaning }
}

pub fn Names.declare_unknown(edit self, name: Str, place: Place) {
  claim if succeeds { @variables == old @variables + [place.qualify(name)] }

  full_name = @new_name(name, place)
  @declarations[full_name] = Declaration { place, meaning: :unknown(@variables.size) }
  @variables.push(full_name)
}

// Returns the full name for a declaration, unless that's taken.
fn Names.new_name(self, name: Str, place: Place) -> Text {
  full_name = place.qualify(name)
  if @declarations.get(full_name) is some(other) {
    fail place.mistake("`{name}` is also declared on line {other.place.line}")
  }

  full_name
}

// Makes an unknown of each argument that rests on itself, unless a number is in its ring. This
// comes after all names are declared and before any is worked out, so that it doesn't matter where
// a ring is first met, or how long it is.
pub fn Names.open_rings(edit self) {
  claim (old @variables).is_prefix_of(@variables)

  rings = @dependencies().cycles()
  var numbers = Map<Int, Text>()  // This has a number from each ring that has any.
  for at, ring in rings {
    if ring is some(id) and @declarations.value_at(at).meaning is :number(_) {
      numbers[id] = @declarations.key_at(at)
    }
  }

  for at, ring in rings {
    if ring is some(id) and @declarations.value_at(at).meaning is :argument(_) {
      name = copy @declarations.key_at(at)
      if numbers.get(id) is some(number) {
        @declarations[name].meaning = :circular(number)
      } else {
        _ = @make_unknown(name)
      }
    }
  }
}

// Has a node for each declaration, and an edge to each name that a definition mentions. One that
// isn't declared is reported later, when the definition is worked out.
fn Names.dependencies(self) -> graph.Graph {
  graph.Graph.filled_by(@declarations.size, (edit edges, at) => {
    declaration = @declarations.value_at(at)
    if declaration.meaning is :number(expression) | :argument(expression) {
      for name in expression.names() {
        if @declarations.position(@full_name(name, declaration.place)) is some(to) { edges.add(to) }
      }
    }
  })
}

// A length that's passed in becomes an unknown, with an equation on the line of its `use`. That
// way, a conflict that rests on it can name that line.
fn Names.make_unknown(edit self, name: Str) -> Size {
  require @declarations.get(name) is some(declaration) and declaration.meaning is :argument(_)

  variable = @variables.size
  @declarations[name].meaning = :unknown(variable)
  @variables.push(name)
  variable
}

// A plain 0 will do for a length, since it's the same in any unit.
pub fn Names.length_of(edit self, expression: Expression, place: Place) -> Formula {
  match @evaluate(expression, place) {
    :length(formula) => formula
    :number(number) if number.is_zero() => Formula.fixed(number)
    :number(number) =>
      fail place.mistake("expected a length, but {number_text(number)} has no unit")
  }
}

pub fn Names.count_of(edit self, expression: Expression, place: Place) -> Integer {
  if @evaluate(expression, place) is :number(count) and count.is_whole() and count.sign() > 0 {
    return count.numerator
  }

  fail place.mistake("a count has to be a whole number, and at least 1")
}

// Returns the index of the sheet that a `from` names.
pub fn Names.sheet_named(self, written: Str, place: Place) -> Size {
  declaration = @declarations.get(@full_name(written, place))
    else fail place.mistake("`{written}` isn't declared")
  :sheet(index) = declaration.meaning else fail place.mistake("`{written}` isn't a sheet")
  index
}

// This also reports a mistake in the name's definition, even if nothing uses it.
pub fn Names.is_length(edit self, name: Str, place: Place) -> Bool {
  @look_up(name, place) is :length(_)
}

fn Names.evaluate(edit self, expression: Expression, place: Place) -> Quantity {
  max_depth 4000  // This keeps the stack from overflowing.
  claim @builds_on(old self)

  match expression {
    :number(number) => :number(number)
    :length(length) => :length(Formula.fixed(length))
    :name(name) => @look_up(name, place)
    :negated(inner) => multiply(:number(Fraction.of(-1)), @evaluate(inner, place), place)
    :reciprocal(inner) => invert(@evaluate(inner, place), place)
    :sum(terms) => {
      var sum = @evaluate(terms[0], place)
      for term in terms[1..] { sum = add(sum, @evaluate(term, place), place) }
      sum
    }
    :product(factors) => {
      var product = @evaluate(factors[0], place)
      for factor in factors[1..] { product = multiply(product, @evaluate(factor, place), place) }
      product
    }
  }
}

// An assembly's own names come first, and then those at the top of the plan. It never sees those of
// another assembly that uses it.
fn Names.full_name(self, name: Str, place: Place) -> Text {
  is_local = @declarations.has(place.qualify(name.cut('.').0))
  if is_local { place.qualify(name) } else { name }
}

fn Names.look_up(edit self, written: Str, place: Place) -> Quantity {
  claim @builds_on(old self)

  name = @full_name(written, place)
  declaration = @declarations.get(name) else fail place.mistake("`{written}` isn't declared")
  match declaration.meaning {
    :unknown(variable) => :length(Formula.variable(variable))
    :number(expression) => {
      value = @defined_value(name, expression, declaration.place)
      if value is :length(_) {
        fail declaration.place.mistake("`{name}` is a length, so declare it with `let`")
      }

      value
    }
    :argument(expression) => {
      value = @defined_value(name, expression, declaration.place)
      if value is :number(_) { value } else { :length(Formula.variable(@make_unknown(name))) }
    }
    :circular(number) => fail rests_on_itself(number, @declarations[number].place)
    :use => fail place.mistake("`{written}` is an assembly. Name something in it, after a dot")
    :sheet(_) =>
      fail place.mistake("`{written}` is a sheet. Name one of its sizes, such as `{written}.width`")
    :part =>
      fail place.mistake("`{written}` is a part. Name one of its sizes, such as `{written}.width`")
  }
}

fn Names.defined_value(edit self, name: Str, expression: Expression, place: Place) -> Quantity {
  claim @builds_on(old self)
  claim @declarations.get(name) == (old @declarations).get(name)
  claim if (old self).is_under_way(name) { fails }

  if @values.get(name) is some(started) { return started else fail rests_on_itself(name, place) }

  @values[name] = none
  value = @evaluate(expression, place)
  if value is :number(number) and is_too_long(number) {
    fail place.mistake("`{name}` has more than {max_digits.with_commas()} digits")
  }

  @values[name] = value
  value
}

fn rests_on_itself(name: Str, place: Place) -> Mistake {
  place.mistake("`{name}` is defined in terms of itself")
}

fn is_too_long(number: Fraction) -> Bool {
  number.numerator.abs().compare(too_many_digits) >= 0
    or number.denominator.compare(too_many_digits) >= 0
}

fn add(left: Quantity, right: Quantity, place: Place) -> Quantity {
  match (left, right) {
    (:number(a), :number(b)) => :number(a.plus(b))
    (:length(a), :length(b)) => :length(a.plus(b))
    (:number(number), :length(_)) | (:length(_), :number(number)) => fail place.mistake(
      "{number_text(number.abs())} has no unit, so it can't be added to or taken from a length"
    )
  }
}

fn multiply(left: Quantity, right: Quantity, place: Place) -> Quantity {
  match (left, right) {
    (:number(a), :number(b)) => :number(a.times(b))
    (:number(factor), :length(length)) | (:length(length), :number(factor)) =>
      :length(length.times(factor))
    (:length(_), :length(_)) => fail place.mistake("can't multiply a length by a length")
  }
}

fn invert(divisor: Quantity, place: Place) -> Quantity {
  :number(number) = divisor else fail place.mistake("can't divide by a length")
  if number.is_zero() { fail place.mistake("can't divide by zero") }
  :number(Fraction.of(1).over(number))
}
