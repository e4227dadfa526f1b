import ./fraction { Fraction }
import ./parser { parse }
import ./plans { complaint, differences }

// --- Equations and parts ---

test "a chain is an equation for each `=`, and names may be declared later" {
  a = Formula.variable(1)
  b = Formula.variable(2)
  expect differences("a = b = 0\nlet a, b") == [a.minus(b), b]
}

test "no `=` of a long chain is dropped" {
  size = each(2..=7)
  names = List.filled_by(size, at => "x{at}")
  expect differences("let {names.join(", ")}\n{names.join(" = ")}")
    == List.filled_by(size - 1, at => Formula.variable(at + 1).minus(Formula.variable(at + 2)))
}

test "a chain is one assertion, and a line may have several" {
  design = design_of(parse("let a = 1mm, b = a = 1mm, c\n2 * c = a = b = 1mm"))
  expect design.assertions.map(assertion => assertion.equations()) == [[0], [1, 2], [3, 4, 5]]
  expect design.equations.map(equation => equation.assertion) == [0, 1, 1, 2, 2, 2]
  expect design.assertions.map(assertion => assertion.subject) == ["a", "b", none]
  expect List.filled_by(3, at => design.shares_line(at)) == [true, true, false]
}

test "arithmetic is exact, and goes from left to right" {
  expected = Formula.variable(1).times(Fraction.of(1, 12)).minus(Formula.fixed(Fraction.of(127, 5)))
  left = each("a/3/4", "a - a/2 - 5/12 * a", "(0.1 + 0.2) * a * 10 / 36", "-a / -(2 * 6)")
  expect differences("let a\n{left} = 1in") == [expected]
}

test "a mistyped or repeated name is refused" {
  expect complaint("let ply\nplyy = 18mm") == "2: `plyy` isn't declared"
  expect complaint("let ply\nlet ply") == "2: `ply` is also declared on line 1"
}

test "a missing unit is never guessed" {
  expect complaint("let a = 30") == "1: expected a length, but 30 has no unit"
  expect complaint("let a = 1-1/2in")
    == "1: 1 has no unit, so it can't be added to or taken from a length"
}

test "an equation has to be linear" {
  expect complaint("let a = a * a") == "1: can't multiply a length by a length"
  expect complaint("let a = 1in / a") == "1: can't divide by a length"
  expect complaint("let a = 1in / (2 - 2)") == "1: can't divide by zero"
}

test "a part needs three sizes and a proper count" {
  expect complaint("part a: 1in by 1in")
    == "1: expected `by` and a thickness, but found the end of the line"
  expect complaint("part a: {each("0", "-1", "1.5", "2in")} of ? by ? by ?")
    == "1: a count has to be a whole number, and at least 1"
  expect complaint("part a: ? by ? by a")
    == "1: `a` is a part. Name one of its sizes, such as `a.width`"
  expect complaint("let a\npart a: ? by ? by ?") == "2: `a` is also declared on line 1"
}

// --- Named numbers ---

test "numbers can be defined in any order, and used as factors and counts" {
  design = design_of(parse("""
    let gap = 100mm / gaps
    number gaps = shelves + 1
    part shelf: shelves of ? by ? by ?
    number shelves = 3
    """))
  expect design.equations[0].difference == Formula.variable(1).minus(Formula.fixed(Fraction.of(25)))
  expect design.parts[0].count.to_int() == 3
}

test "a number's definition is checked, even if it's never used" {
  expect complaint("number a = b\nnumber b = a + 1") == "1: `a` is defined in terms of itself"
  expect complaint("number a = 2in") == "1: `a` is a length, so declare it with `let`"
}

test "a very long chain of definitions is refused, and doesn't crash" {
  chain = List.filled_by(6000, n => "number n{n} = n{n + 1}").join("\n")
  expect complaint("{chain}\nnumber n6000 = 1") == "1: this is nested too deeply"
}

test "a named number may have 1,000 digits above or below the line, and no more" {
  start = each("", "-", "1 / ")
  expect complaint("number n = {start}{"9".repeat(1000)}") == "none"
  expect complaint("number n = {start}1{"0".repeat(1000)}") == "1: `n` has more than 1,000 digits"
}

test "numbers that keep being squared are refused, and don't hang" {
  chain = List.filled_by(40, n => "number n{n + 1} = n{n} * n{n}").join("\n")
  expect complaint("number n0 = 3\n{chain}") == "13: `n12` has more than 1,000 digits"

  levels = List.filled_by(40, n => "assembly a{n + 1}(n) \{\nuse u: a{n}(n * n)\n}").join("\n")
  expect complaint("assembly a0(n) \{\n}\n{levels}\nuse u: a40(3)")
    .contains("has more than 1,000 digits")
}

// --- Sheets ---

const birch = "sheet birch: 96in by 48in by 18mm, kerf 1/8in"

test "a sheet declares its four lengths, just as a `let` line would" {
  design = design_of(parse("let a\nsheet oak: 2 * a by ? by 18mm, kerf 0\nlet b"))
  expect design.variables
    == ["mm", "a", "oak.length", "oak.width", "oak.thickness", "oak.kerf", "b"]
  expect design.length_count == 6
  expect design.sheets == [Sheet { name: "oak", first_variable: 2 }]
  expect SheetLength.all.map(which => design.sheets[0].variable(which)) == [2, 3, 4, 5]
  expect design.equations.map(equation => equation.difference)
    == differences("let a, l = 2 * a, w, t = 18mm, k = 0, b")
}

test "a sheet needs all four of its lengths" {
  (sizes, wanted, found) = each(
    ("? by ?, kerf ?", "`by` and a thickness", "`, kerf ?`"),
    ("? by ? by ?", "`, kerf` and the width of the saw's cut", "the end of the line"),
    ("? by ? by ? kerf ?", "`, kerf` and the width of the saw's cut", "`kerf ?`"),
    ("? by ? by ?, 3mm", "`kerf`", "`3mm`"),
    ("? by ? by ?, kerf", "a length, a number or a name", "the end of the line"),
  )
  expect complaint("sheet oak: {sizes}") == "1: expected {wanted}, but found {found}"
}

test "a sheet can't be inside an assembly, even one that's never used" {
  expect complaint("assembly box \{\n{birch}\n}\n{each("use a: box", "")}")
    == "2: a sheet can't be inside an assembly"
}

test "a sheet's name is its own, and isn't a length" {
  expect complaint("{birch}\n{each(birch, "let birch", "part birch: ? by ? by ?")}")
    == "2: `birch` is also declared on line 1"
  expect complaint("{birch}\nlet a = birch")
    == "2: `birch` is a sheet. Name one of its sizes, such as `birch.width`"
}

test "`sheet` and `kerf` still work as names" {
  expect differences("let sheet, kerf\nsheet = kerf\nsheet - kerf = 0\nsheet*2 = kerf")
    == differences("let a, b\na = b\na - b = 0\na*2 = b")
  expect complaint("part sheet: ? by ? by ?\nsheet.width = 1mm") == "none"
  expect complaint("let kerf\nsheet sheet: ? by ? by ?, kerf kerf\nsheet.kerf = 1mm") == "none"
}

fn sheets_of_parts(text: Str) -> List<Size?> {
  design_of(parse(text)).parts.map(part => part.sheet)
}

test "`from` gives a part its sheet's thickness, whatever its width ends with" {
  width =
    each("?", "3in", "3\"", "0", "birch.width / 2", "birch.width * 3/4", "birch.width * 1 1/2")
  start = "part side: 2 of 1m by {width}"
  expect differences("{start} from birch\n{birch}")
    == differences("{start} by birch.thickness\n{birch}")
  expect sheets_of_parts("{start} from birch\n{birch}") == [0]
  expect sheets_of_parts("{start} by birch.thickness\n{birch}") == [none]
}

test "a part in an assembly can come from a sheet that's declared anywhere" {
  expect sheets_of_parts("""
    {birch}
    use a: box
    assembly box \{
      part back: ? by ? from thin
      part side: ? by ? from birch
    }
    sheet thin: ? by ? by ?, kerf ?
    """)
    == [1, 0]
}

test "`from` has to name a sheet" {
  other = each("let ply", "number ply = 2", "part ply: ? by ? by ?", "use ply: box")
  expect complaint("{other}\npart side: ? by ? from ply\nassembly box \{\nlet thickness\n}")
    == "2: `ply` isn't a sheet"

  (rest, message) = each(
    ("oak", "`oak` isn't declared"),
    ("", "expected a name, but found the end of the line"),
    ("18mm", "expected a name, but found `18mm`"),
    ("birch.thickness", "expected the end of the line, but found `.thickness`"),
    ("birch by 18mm", "expected the end of the line, but found `by 18mm`"),
  )
  expect complaint("{birch}\npart side: ? by ? from {rest}") == "2: {message}"
}

test "an assembly's own name hides a sheet" {
  (parameters, own, arguments) =
    each(("", "let birch", ""), ("", "part birch: ? by ? by ?", ""), ("birch", "", "1mm"))
  box = "assembly box({parameters}) \{\npart side: ? by ? from birch\n{own}\n}"
  expect complaint("{box}\nuse a: box({arguments})\n{birch}") == "2: `birch` isn't a sheet (in `a`)"
}

test "`from` still works as a name" {
  expect differences("let from\nfrom = 1mm\npart p: from by from by from")
    == differences("let a\na = 1mm\npart p: a by a by a")
  expect sheets_of_parts("sheet from: ? by ? by ?, kerf ?\npart p: ? by from.width / 2 from from")
    == [0]
  expect complaint("let from, a = 2 from")
    == "1: `from` isn't one of the units mm, cm, m, in and ft. To multiply, write `*`"
}
