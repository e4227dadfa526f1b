// Turns a plan's text into statements. Each one takes a single line.
import ./fraction { Fraction }
import ./line_reader { LineReader }
import ./syntax {
  Assembly, Axis, Expression, Kind, Mistake, Place, Plan, SheetLength, Statement, Use,
}
import ./tape { Tape }

type Parser {
  statements: List<Statement> = [],
  assemblies: Map<Text, Assembly> = Map(),
  open_assembly: Text? = none,
  tape: Tape? = none,
}

// Unicode's line endings, apart from LF. If one were missed, a comment could hide the next line.
const line_endings: List<Text> = ["\r\n", "\r", "\u{b}", "\u{c}", "\u{85}", "\u{2028}", "\u{2029}"]

// Returns the lines with no comments, and single spaces between their words.
fn tidy_lines(text: Str) -> List<Text> {
  var plain: Text = text.trim_prefix("\u{feff}")
  for ending in line_endings { plain = plain.replace(ending, "\n") }
  plain.lines().map(line => line.cut('#').0.words().list().join(" "))
}

pub fn parse(text: Str) -> Plan {
  lines = tidy_lines(text)
  var parser = Parser {}, is_imperial = false
  for index, line in lines {
    if line.is_empty() { continue }

    var reader = LineReader(index + 1, line)
    parser.read_line(edit reader) catch TooDeep {} {
      fail reader.mistake("this is nested too deeply")
    }

    if not reader.is_done() { fail reader.expected("the end of the line") }
    if reader.saw_imperial { is_imperial = true }
  }

  if parser.open_assembly is some(name) {
    fail Mistake { line: parser.assemblies[name].line, message: "`{name}` has no closing `}`" }
  }

  usual_tape = if is_imperial { Tape.sixteenths() } else { Tape.millimeters() }
  Plan {
    tape: parser.tape else usual_tape,
    statements: parser.statements,
    assemblies: parser.assemblies,
    lines,
  }
}

fn Parser.read_line(edit self, edit reader: LineReader) {
  if reader.eat_keyword("let") {
    @read_unknowns(edit reader)
  } else if reader.eat_keyword("number") {
    name = reader.name()
    reader.need("=")
    @add(reader.line_number, :number(name, reader.expression()))
  } else if reader.eat_before_word("sheet") {
    if @open_assembly is not none { fail reader.mistake("a sheet can't be inside an assembly") }
    @read_sheet(edit reader)
  } else if reader.eat_keyword("part") {
    @read_part(edit reader)
  } else if reader.eat_keyword("use") {
    @add(reader.line_number, :use(read_use(edit reader)))
  } else if reader.eat_keyword("assembly") {
    @open(edit reader)
  } else if @open_assembly is not none and reader.eat("}") {
    @open_assembly = none
  } else if reader.eat_keyword("tape") {
    if @open_assembly is not none { fail reader.mistake("a tape can't be inside an assembly") }
    if @tape is not none { fail reader.mistake("the plan already has a tape") }
    @tape = read_tape(edit reader)
  } else {
    first = reader.expression()
    reader.need("=")
    @read_equation(edit reader, first)
  }
}

fn Parser.add(edit self, line: Int, take kind: Kind) {
  edit statements = if @open_assembly is some(name) {
    @assemblies[name].statements
  } else {
    @statements
  }

  statements.push(Statement { place: Place { line }, kind })
}

// let gap, ply = 18mm
fn Parser.read_unknowns(edit self, edit reader: LineReader) {
  loop {
    name = reader.name()
    @add(reader.line_number, :unknown(name))
    if reader.eat("=") { @read_equation(edit reader, :name(name)) }
    if not reader.eat(",") { return }
  }
}

// sheet birch: 96in by 48in by ?, kerf 1/8in
fn Parser.read_sheet(edit self, edit reader: LineReader) {
  name = reader.name()
  reader.need(":")
  length = read_size(edit reader)
  width = read_next_size(edit reader, "width")
  thickness = read_next_size(edit reader, "thickness")
  if not reader.eat(",") {
    fail reader.expected("`, kerf` and the width of the saw's cut")
  }

  if not reader.eat_keyword("kerf") { fail reader.expected("`kerf`") }
  kerf = read_size(edit reader)

  @add(reader.line_number, :sheet(name))
  for which in SheetLength.all {
    @add_size(reader.line_number, "{name}.{which.name}", match which {
      :length => length
      :width => width
      :thickness => thickness
      :kerf => kerf
    })
  }
}

// part side: 2 of height by ? by ply
// part side: 2 of height by ? from birch
fn Parser.read_part(edit self, edit reader: LineReader) {
  name = reader.name()
  reader.need(":")
  count = read_count(edit reader)
  length = read_size(edit reader)
  width = read_next_size(edit reader, "width")
  sheet: Text? = if reader.eat_keyword("from") { reader.name() } else { none }
  thickness: Expression? = if sheet is some(source) {
    :name("{source}.thickness")
  } else {
    read_next_size(edit reader, "thickness")
  }

  @add(reader.line_number, :part(name, count, sheet))
  for axis in Axis.all {
    @add_size(reader.line_number, "{name}.{axis.name}", match axis {
      :length => length
      :width => width
      :thickness => thickness
    })
  }
}

// Returns none for a `?`, which leaves the size to other equations.
fn read_size(edit reader: LineReader) -> Expression? {
  if reader.eat("?") { none } else { reader.expression() }
}

fn read_next_size(edit reader: LineReader, axis: Str) -> Expression? {
  if not reader.eat_keyword("by") { fail reader.expected("`by` and a {axis}") }
  read_size(edit reader)
}

// Adds an equation such as `side.width = depth`, if the size is given.
fn Parser.add_size(edit self, line: Int, take name: Text, take size: Expression?) {
  if size is some(value) { @add(line, :equation([:name(name), value])) }
}

// assembly drawer(opening, height) {
fn Parser.open(edit self, edit reader: LineReader) {
  if @open_assembly is some(outer) {
    fail reader.mistake("`{outer}` needs its closing `}` before this")
  }

  name = reader.name()
  if @assemblies.get(name) is some(other) {
    fail reader.mistake("`{name}` is also defined on line {other.line}")
  }

  parameters = read_list(edit reader, (edit each) => each.name())
  if Set.of(parameters).size < parameters.size {
    fail reader.mistake("two parameters have the same name")
  }

  reader.need("\{")
  @assemblies[name] = Assembly { line: reader.line_number, parameters }
  @open_assembly = name
}

// use small: 2 of drawer(inside, 4in)
fn read_use(edit reader: LineReader) -> Use {
  name = reader.name()
  reader.need(":")
  count = read_count(edit reader)
  assembly = reader.name()
  Use { name, count, assembly, arguments: read_list(edit reader, (edit each) => each.expression()) }
}

// Reads a list in parentheses, which may be left out if it's empty.
fn read_list<T: Owned>(
  edit reader: LineReader,
  read_item: fn(edit LineReader) -> T fails Mistake | TooDeep,
) -> List<T> {
  var items = List<T>()
  if not reader.eat("(") or reader.eat(")") { return items }

  items.push(read_item(edit reader))
  while reader.eat(",") { items.push(read_item(edit reader)) }
  reader.need(")")
  items
}

// Reads a count such as `2 of`. If there's none, the count is 1.
fn read_count(edit reader: LineReader) -> Expression {
  var ahead = reader
  if ahead.eat("?") { return :number(Fraction.of(1)) }

  count = ahead.expression()
  if not ahead.eat_keyword("of") { return :number(Fraction.of(1)) }
  reader = ahead
  count
}

// Reads what follows the first `=` in a chain such as `a = b = c`.
fn Parser.read_equation(edit self, edit reader: LineReader, take first: Expression) {
  var sides: List<Expression> = [first, reader.expression()]
  while reader.eat("=") { sides.push(reader.expression()) }
  @add(reader.line_number, :equation(sides))
}

// tape 1/16in
fn read_tape(edit reader: LineReader) -> Tape {
  if reader.amount() is some(amount) and amount.unit is some(unit) {
    if Tape.with_step(amount.number.times(unit.length()), unit) is some(tape) { return tape }
  }

  fail reader.mistake("a tape's step has to be a length above zero, such as 1/16in or 0.5mm")
}
