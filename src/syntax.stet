// A plan as it was written, before any name is looked up.
import ./fraction { Fraction }
import ./tape { Tape }

pub data Plan {
  tape: Tape,
  statements: List<Statement>,
  assemblies: Map<Text, Assembly>,
  lines: List<Text>,  // These have no comments, and single spaces between their words.
}

pub data Assembly { line: Int, parameters: List<Text>, statements: List<Statement> = [] }

// One line may make several of these. `let a = 1in` is a declaration and an equation. One that
// equates lengths becomes an Assertion in the design, and only those are blamed for conflicts.
pub data Statement { place: Place, kind: Kind }

// `scope` names a use of an assembly, such as `chest.top`. It's empty outside any.
pub data Place { line: Int, scope: Text = "" }

// Returns the full name of something that's declared here.
pub fn Place.qualify(self, name: Str) -> Text {
  if @scope.is_empty() { name } else { "{@scope}.{name}" }
}

pub fn Place.mistake(self, message: Str) -> Mistake {
  Mistake {
    line: @line,
    message: if @scope.is_empty() { message } else { "{message} (in `{@scope}`)" },
  }
}

pub type Kind =
  | unknown(name: Text)
  | number(name: Text, value: Expression)
  | equation(sides: List<Expression>)
  | sheet(name: Text)
  | part(name: Text, count: Expression, sheet: Text?)
  | use(Use)
  | argument(name: Text, value: Expression)  // These are made when a use is expanded.

pub data Use { name: Text, count: Expression, assembly: Text, arguments: List<Expression> }

// A part has an unknown for each of these, such as `side.width`.
pub type Axis = length | width | thickness

// A sheet has an unknown for each of these, such as `birch.kerf`.
pub type SheetLength = length | width | thickness | kerf

// Why a plan can't be read.
pub data Mistake { line: Int, message: Text }

pub type Expression =
  | number(Fraction)
  | length(Fraction)
  | name(Text)
  | negated(Expression)
  | reciprocal(Expression)
  | sum(List<Expression>)
  | product(List<Expression>)

// Returns the names that it mentions, as they're written.
pub fn Expression.names(self) -> List<Text> {
  match self {
    :number(_) | :length(_) => []
    :name(name) => [name]
    :negated(inner) | :reciprocal(inner) => inner.names()
    :sum(items) | :product(items) => items.flat_map(item => item.names())
  }
}
