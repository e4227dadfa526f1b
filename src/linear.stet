// Sums of whole multiples of numbered variables, such as 3·x1 - 2·x4.
import big { Integer }
import ./fraction { common_factor, divide_exactly }

pub data Term { index: Size, coefficient: Integer }

pub type Linear { pub readonly terms: List<Term> = [] }
  claim is_tidy(@terms)

// Whether the terms are in order, with no variable twice and none that's multiplied by 0.
pub spec fn is_tidy(terms: [Term]) -> Bool {
  (every term in terms { term.coefficient.value() != 0 }) and every i in 0..terms.size {
    every j in 0..i { terms[j].index < terms[i].index }
  }
}

// A value for each variable, for claims to range over.
pub spec data Point { values: List<Int> }

pub spec fn Point.of(self, index: Int) -> Int { @values.get(index) else 0 }

pub spec fn total(terms: [Term], point: Point) -> Int {
  terms.sum(term => term.coefficient.value() * point.of(term.index))
}

pub spec fn Linear.at(self, point: Point) -> Int { total(@terms, point) }

pub spec fn Linear.has_variables_of(self, other: Linear) -> Bool {
  @terms.size == other.terms.size and every i, term in @terms { term.index == other.terms[i].index }
}

pub spec fn Linear.ends_in(self, index: Int) -> Bool {
  @terms.size > 0 and @terms[@terms.size - 1].index == index
}

pub spec fn Linear.is_below(self, index: Int) -> Bool {
  every term in @terms { term.index < index }
}

pub fn Linear.zero() -> Linear { Linear {} }

pub fn Linear.variable(index: Size) -> Linear {
  claim every point: Point { result.at(point) == point.of(index) }

  Linear { terms: [Term { index, coefficient: Integer.from_int(1) }] }
}

pub fn Linear.has(self, index: Size) -> Bool {
  @terms.get(@terms.partition_point(term => term.index < index))?.index == index
}

pub fn Linear.coefficient(self, index: Size) -> Integer {
  term = @terms.first_where(each => each.index == index) else return Integer.from_int(0)
  term.coefficient
}

// Leaves out one variable's term.
pub fn Linear.without(self, index: Size) -> Linear {
  claim every point: Point {
    result.at(point) == @at(point) - @coefficient(index).value() * point.of(index)
  }

  claim every term in result.terms { term.index != index and @terms.has(term) }

  at = @terms.find_where(term => term.index == index) else return self
  var terms = @terms
  _ = terms.remove(at)
  Linear { terms }
}

// Returns a·left + b·right.
pub fn combine(a: Integer, left: Linear, b: Integer, right: Linear) -> Linear {
  require not a.is_zero(), not b.is_zero()
  claim every point: Point {
    result.at(point) == a.value() * left.at(point) + b.value() * right.at(point)
  }

  claim every last: Int {
    if left.ends_in(last) and right.is_below(last) { result.ends_in(last) }
  }

  xs = left.terms
  ys = right.terms
  var terms = List<Term>(), i = 0, j = 0
  while i < xs.size or j < ys.size {
    invariant 0 <= i <= xs.size and 0 <= j <= ys.size
    invariant every term in terms {
      (i == xs.size or term.index < xs[i].index) and (j == ys.size or term.index < ys[j].index)
    }

    invariant every point: Point {
      total(terms, point) == a.value() * total(xs[..i], point) + b.value() * total(ys[..j], point)
    }

    invariant every last: Int {
      if i == xs.size and left.ends_in(last) and right.is_below(last) {
        j == ys.size and terms.size > 0 and terms[terms.size - 1].index == last
      }
    }

    if j == ys.size or (i < xs.size and xs[i].index < ys[j].index) {
      term = Term { index: xs[i].index, coefficient: a.mul(xs[i].coefficient) }
      proof scaled_step(terms, term, a.value(), xs, i)
      terms.push(term)
      i += 1
    } else if i == xs.size or ys[j].index < xs[i].index {
      term = Term { index: ys[j].index, coefficient: b.mul(ys[j].coefficient) }
      proof scaled_step(terms, term, b.value(), ys, j)
      terms.push(term)
      j += 1
    } else {
      coefficient = a.mul(xs[i].coefficient).add(b.mul(ys[j].coefficient))
      term = Term { index: xs[i].index, coefficient }
      proof shared_step(terms, term, a.value(), xs, i, b.value(), ys, j)
      if not term.coefficient.is_zero() { terms.push(term) }
      i += 1
      j += 1
    }
  }

  Linear { terms }
}

pub fn Linear.times(self, factor: Integer) -> Linear {
  claim every point: Point { result.at(point) == factor.value() * @at(point) }

  if factor.is_zero() { Linear.zero() } else { combine(factor, self, factor, Linear.zero()) }
}

// Returns the greatest number that divides `number` and every coefficient.
pub fn Linear.common_factor_with(self, number: Integer) -> Integer {
  claim result.value() >= 0

  var factor = number.abs()
  for term in @terms {
    if factor.to_int() == 1 { break }
    factor = common_factor(factor, term.coefficient)
  }

  factor
}

// `factor` has to divide every coefficient.
pub fn Linear.divided_by(self, factor: Integer) -> Linear {
  require not factor.is_zero()
  claim every point: Point { result.at(point) * factor.value() == @at(point) }
  claim result.has_variables_of(self)

  var terms = List<Term>()
  for at, term in @terms {
    invariant terms.size == at
    invariant every i in 0..at {
      terms[i].index == @terms[i].index and terms[i].coefficient.value() != 0
    }

    invariant every point: Point {
      total(terms, point) * factor.value() == total(@terms[..at], point)
    }

    terms.push(Term { index: term.index, coefficient: divide_exactly(term.coefficient, factor) })
  }

  Linear { terms }
}

proof fn scaled_step(done: [Term], term: Term, a: Int, xs: [Term], i: Int) {
  require 0 <= i < xs.size, term.index == xs[i].index
  require term.coefficient.value() == a * xs[i].coefficient.value()
  claim every point: Point {
    total(done + [term], point) - total(done, point)
      == a * total(xs[..i + 1], point) - a * total(xs[..i], point)
  }
}

proof fn shared_step(
  done: [Term],
  term: Term,
  a: Int,
  xs: [Term],
  i: Int,
  b: Int,
  ys: [Term],
  j: Int,
) {
  require 0 <= i < xs.size, 0 <= j < ys.size, term.index == xs[i].index, term.index == ys[j].index
  require term.coefficient.value() == a * xs[i].coefficient.value() + b * ys[j].coefficient.value()
  claim every point: Point {
    total(done + [term], point) - total(done, point)
      == a * total(xs[..i + 1], point)
        - a * total(xs[..i], point)
        + b * total(ys[..j + 1], point)
        - b * total(ys[..j], point)
  }
}
