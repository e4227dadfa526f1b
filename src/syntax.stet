// A plan as it was written, before any name is looked up.
import ./fraction { Fraction }
import ./tape { Tape }

pub data Plan {
  tape: Tape,
  statements: List<Statement>,
  lines: List<Text>,  // These have no comments, and single spaces between their words.
}

// One line may make several of these. `let a = 1in` is a declaration and an equation.
pub data Statement { line: Int, kind: Kind }

pub type Kind =
  | unknown(name: Text)
  | number(name: Text, value: Expression)
  | equation(sides: List<Expression>)
  | part(name: Text, count: Expression)

// A part has an unknown for each of these, such as `side.width`.
pub const axes: List<Text> = ["length", "width", "thickness"]

// Why a plan can't be read.
pub data Mistake { line: Int, message: Text }

pub type Expression =
  | number(Fraction)
  | length(Fraction)
  | name(Text)
  | negated(Expression)
  | reciprocal(Expression)
  | sum(List<Expression>)
  | product(List<Expression>)
