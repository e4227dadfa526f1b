// Draws plans with nested assemblies, for the tests. Every scope picks its names from the same few,
// so that they often hide one another.
import random { Rng }

// `bodies` are the assemblies, and then the top of the plan. Each may use those before it.
pub data Drawn { bodies: List<Body> }

// The parameter `x` is a length, and `n` is a number.
pub data Body { parameters: List<Text>, lines: List<Line> }

pub type Line =
  | unknown(name: Text, value: Sum?)
  | number(Int)  // This declares `n`.
  | part(name: Text, count: Count, sizes: List<Sum?>)
  | use(name: Text, count: Count, assembly: Int, x: Sum, n: Count)
  | chain(List<Sum>)

pub type Count = plain(Int) | named
pub type Atom = literal(Literal) | name(Text) | group(Sum)
pub data Term { is_negative: Bool, times: Count, atom: Atom, over: Count }
pub data Sum { terms: List<Term> }

pub table Literal | written: Str | microns: Int {
  whole           | "18mm"       | 18_000
  decimal         | "40.5cm"     | 405_000
  point           | ".25m"       | 250_000
  fraction        | "3/4in"      | 19_050
  mixed           | "11 1/2\""   | 292_100
  spaced          | "2 ft"       | 609_600
}

pub const axis_names: List<Text> = ["length", "width", "thickness"]

// The names that a body may mention. Those that are `doubtful` are in some other scope.
data Drawer { rng: Rng, visible: List<Text> = [], doubtful: List<Text> = [] }

pub fn draw_plan(edit rng: Rng) -> Drawn {
  var drawer = Drawer { rng: random.new(rng.next()) }
  var bodies = List<Body>(), offered = List<List<Text>>()
  top = rng.between(1, 3)
  for index in 0..=top {
    parameters: List<Text> = if index == top {
      []
    } else {
      ["x", "n"].filter(_ => rng.chance(0.6)).map(name => "{name}")
    }

    unknowns =
      ["a", "b", "x"].filter(name => not parameters.has(name) and (index == top or rng.chance(0.6)))
    parts = ["p", "q"].filter(_ => rng.chance(0.4))
    uses =
      ["u", "v"].filter(_ => index > 0 and rng.chance(0.8)).map(name => (name, rng.below(index)))

    var own = unknowns.map(name => "{name}")
    for name in parts { own += axis_names.map(axis => "{name}.{axis}") }
    for (name, assembly) in uses { own += offered[assembly].map(inner => "{name}.{inner}") }

    // Other arguments may mention the parameter, so they often form rings.
    offered.push(own + parameters.filter(name => name == "x"))
    drawer.visible = own + ["a", "b", "x"]
    drawer.doubtful += own + ["u.a", "v.b", "p.width"]

    var lines = unknowns.map(name => Line.unknown(name, drawer.maybe_sum()))
    if not parameters.has("n") and (index == top or rng.chance(0.3)) {
      lines.push(:number(rng.between(1, 5)))
    }

    for name in parts {
      lines.push(:part(name, drawer.count(), List.filled_by(3, _ => drawer.maybe_sum())))
    }

    for (name, assembly) in uses {
      lines.push(:use(name, drawer.count(), assembly, drawer.sum(), drawer.count()))
    }

    if rng.chance(0.3) {
      lines.push(:chain(List.filled_by(rng.between(2, 5), _ => drawer.sum())))
    }

    rng.shuffle(edit lines)
    bodies.push(Body { parameters, lines })
  }

  Drawn { bodies }
}

fn Drawer.count(edit self) -> Count {
  if @rng.chance(0.3) { :named } else { :plain(@rng.between(1, 3)) }
}

fn Drawer.maybe_sum(edit self) -> Sum? {
  if @rng.chance(0.1) { none } else { @sum() }
}

fn Drawer.sum(edit self) -> Sum {
  var terms = List<Term>()
  for _ in 0..@rng.between(1, 3) {
    terms.push(Term {
      is_negative: @rng.chance(0.2),
      times: @count(),
      atom: @atom(),
      over: @count(),
    })
  }

  Sum { terms }
}

fn Drawer.atom(edit self) -> Atom {
  match @rng.below(100) {
    0 => :name(@doubtful[@rng.below(@doubtful.size)])
    1..=8 => :group(@sum())
    9..=40 => :name(@visible[@rng.below(@visible.size)])
    else => :literal(Literal.all[@rng.below(Literal.all.size)])
  }
}

// Returns the same plan, with the lines of each body in another order.
pub fn Drawn.shuffled(self, edit rng: Rng) -> Drawn {
  var bodies = @bodies
  for edit body in bodies { rng.shuffle(edit body.lines) }
  Drawn { bodies }
}

// Writes the plan, with each assembly's definition at a random place.
pub fn Drawn.written(self, edit rng: Rng) -> Text {
  var blocks = @bodies[@bodies.size - 1].lines.map(line => @line_text(line))
  for index, body in @bodies[..@bodies.size - 1] {
    lines = body.lines.map(line => "  {@line_text(line)}\n").join("")
    block = "assembly kind{index}({body.parameters.join(", ")}) \{\n{lines}}"
    blocks.insert(rng.between(0, blocks.size), block)
  }

  blocks.join("\n")
}

fn Drawn.line_text(self, line: Line) -> Text {
  match line {
    :unknown(name, value) => "let {name}{value.map(sum => " = {sum.written()}") else ""}"
    :number(value) => "number n = {value}"
    :part(name, count, sizes) => {
      written = sizes.map(size => size.map(sum => sum.written()) else "?")
      "part {name}: {count.before(" of ")}{written.join(" by ")}"
    }
    :use(name, count, assembly, x, n) => {
      arguments = @bodies[assembly].parameters.map(each => if each == "x" {
        x.written()
      } else {
        n.written()
      })

      "use {name}: {count.before(" of ")}kind{assembly}({arguments.join(", ")})"
    }
    :chain(sides) => sides.map(side => side.written()).join(" = ")
  }
}

fn Count.written(self) -> Text {
  match self {
    :plain(count) => "{count}"
    :named => "n"
  }
}

// A count of 1 is left out.
fn Count.before(self, word: Str) -> Text {
  if self == :plain(1) { "" } else { "{@written()}{word}" }
}

fn Sum.written(self) -> Text {
  var text = ""
  for at, term in @terms {
    if term.is_negative {
      text.add(if at == 0 { "-" } else { " - " })
    } else if at > 0 {
      text.add(" + ")
    }

    text.add(term.times.before(" * "))
    text.add(match term.atom {
      :literal(literal) => "{literal.written}"
      :name(name) => "{name}"
      :group(sum) => "({sum.written()})"
    })

    if term.over != :plain(1) { text.add(" / {term.over.written()}") }
  }

  text
}
