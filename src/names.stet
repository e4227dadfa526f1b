// What each name stands for, and what an expression comes to. Lengths and plain numbers are kept
// apart, which catches a missing unit, and keeps every equation linear.
import big { Integer }
import ./formula { Formula }
import ./fraction { Fraction }
import ./syntax { Expression, Mistake }
import ./tape { number_text }

type Quantity = number(Fraction) | length(Formula)

pub type Meaning = unknown(variable: Size) | number(Expression) | part

data Declaration { line: Int, meaning: Meaning }

pub type Names {
  declarations: Map<Text, Declaration> = Map(),
  // A definition is worked out when it's first needed, so their order doesn't matter. While that's
  // under way, its value here is none.
  values: Map<Text, Quantity?> = Map(),
}

pub fn Names.new() -> Names { Names {} }

pub fn Names.declare(edit self, name: Str, line: Int, take meaning: Meaning) {
  if @declarations.get(name) is some(other) {
    fail Mistake { line, message: "`{name}` is also declared on line {other.line}" }
  }

  @declarations[name] = Declaration { line, meaning }
}

// A plain 0 will do for a length, since it's the same in any unit.
pub fn Names.length_of(edit self, expression: Expression, line: Int) -> Formula {
  match @evaluate(expression, line) {
    :length(formula) => formula
    :number(number) if number.is_zero() => Formula.fixed(number)
    :number(number) => fail Mistake {
      line,
      message: "expected a length, but {number_text(number)} has no unit",
    }
  }
}

pub fn Names.count_of(edit self, expression: Expression, line: Int) -> Integer {
  if @evaluate(expression, line) is :number(count) and count.is_whole() and count.sign() > 0 {
    return count.numerator
  }

  fail Mistake { line, message: "a count has to be a whole number, and at least 1" }
}

// Reports a mistake in a name's definition, even if nothing uses it.
pub fn Names.check(edit self, name: Str, line: Int) { _ = @look_up(name, line) }

fn Names.evaluate(edit self, expression: Expression, line: Int) -> Quantity {
  max_depth 4000  // This keeps the stack from overflowing.

  match expression {
    :number(number) => :number(number)
    :length(length) => :length(Formula.fixed(length))
    :name(name) => @look_up(name, line)
    :negated(inner) => multiply(:number(Fraction.of(-1)), @evaluate(inner, line), line)
    :reciprocal(inner) => invert(@evaluate(inner, line), line)
    :sum(terms) => {
      var sum = @evaluate(terms[0], line)
      for term in terms[1..] { sum = add(sum, @evaluate(term, line), line) }
      sum
    }
    :product(factors) => {
      var product = @evaluate(factors[0], line)
      for factor in factors[1..] { product = multiply(product, @evaluate(factor, line), line) }
      product
    }
  }
}

fn Names.look_up(edit self, name: Str, line: Int) -> Quantity {
  declaration = @declarations.get(name)
    else fail Mistake { line, message: "`{name}` isn't declared" }
  match declaration.meaning {
    :unknown(variable) => :length(Formula.variable(variable))
    :number(expression) => {
      value = @defined_value(name, expression, declaration.line)
      if value is :length(_) {
        fail Mistake {
          line: declaration.line,
          message: "`{name}` is a length, so declare it with `let`",
        }
      }

      value
    }
    :part => fail Mistake {
      line,
      message: "`{name}` is a part. Name one of its sizes, such as `{name}.width`",
    }
  }
}

fn Names.defined_value(edit self, name: Str, expression: Expression, line: Int) -> Quantity {
  if @values.get(name) is some(started) {
    return started else fail Mistake { line, message: "`{name}` is defined in terms of itself" }
  }

  @values[name] = none
  value = @evaluate(expression, line)
  @values[name] = value
  value
}

fn add(left: Quantity, right: Quantity, line: Int) -> Quantity {
  match (left, right) {
    (:number(a), :number(b)) => :number(a.plus(b))
    (:length(a), :length(b)) => :length(a.plus(b))
    (:number(number), :length(_)) | (:length(_), :number(number)) => fail Mistake {
      line,
      message: "{number_text(number.abs())} has no unit, so it can't be added to or taken from a length",
    }
  }
}

fn multiply(left: Quantity, right: Quantity, line: Int) -> Quantity {
  match (left, right) {
    (:number(a), :number(b)) => :number(a.times(b))
    (:number(factor), :length(length)) | (:length(length), :number(factor)) =>
      :length(length.times(factor))
    (:length(_), :length(_)) => fail Mistake {
      line,
      message: "can't multiply a length by a length",
    }
  }
}

fn invert(divisor: Quantity, line: Int) -> Quantity {
  :number(number) = divisor else fail Mistake { line, message: "can't divide by a length" }
  if number.is_zero() { fail Mistake { line, message: "can't divide by zero" } }
  :number(Fraction.of(1).over(number))
}
