// A plan as it was written, before any name is looked up.
import ./fraction { Fraction }

// `text` has no comment, and single spaces between its words.
pub data Line { number: Int, text: Text }

// Why a plan can't be read.
pub data Mistake { line: Int, message: Text }

pub fn Line.mistake(self, message: Str) -> Mistake { Mistake { line: @number, message } }

pub type Expression =
  | number(Fraction)
  | length(Fraction)
  | name(Text)
  | negated(Expression)
  | reciprocal(Expression)
  | sum(List<Expression>)
  | product(List<Expression>)
