import ./formula { Formula }
import ./plans { complaint, differences, rows_of }
import ./printed { units }
import ./report { Report, report_on }

fn read(text: Str) -> Expression {
  var reader = LineReader(1, text)
  expression = reader.expression()
  if not reader.is_done() { fail reader.expected("the end") }
  expression
}

fn expression_mistake(text: Str) -> Text {
  _ = read(text) catch e {
    return match e {
      Mistake(mistake) => mistake.message
      TooDeep(_) => "too deep"
    }
  }

  "none"
}

fn number(top: Int, bottom: Int = 1) -> Expression { :number(Fraction.of(top, bottom)) }
fn mm(top: Int, bottom: Int = 1) -> Expression { :length(Fraction.of(top, bottom)) }

// --- Amounts, names and expressions ---

test "a length can be written as a woodworker would" {
  expect read(each("3/4in", "3/4 in", "3/4\"", "0.75in", ".75in", "19.05 mm", "1/16ft"))
    == mm(1905, 100)
  expect read(each("1 1/2in", "1 1/2\"", "3/2in", "3.81cm", "0.0381m")) == mm(381, 10)
}

test "a slash with no unit after it divides" {
  expect read("w/3/4") == :product([:name("w"), :reciprocal(number(3)), :reciprocal(number(4))])
  expect read("2 1/2") == number(5, 2)
}

test "a decimal that starts with 0 can be divided by" {
  expect read("3/0.75") == :product([number(3), :reciprocal(number(3, 4))])
}

test "products bind more tightly than sums" {
  expect read("a - 2 * (top.höhe + -1mm)") == :sum([
    :name("a"),
    :negated(:product([number(2), :sum([:name("top.höhe"), :negated(mm(1))])])),
  ])
}

test "a name can't have a combining mark" {
  expect read("h\u{f6}he") == :name("h\u{f6}he")
  expect expression_mistake("ho\u{308}he") == "expected the end, but found `\u{308}he`"
}

test "a mistake says what was wrong" {
  expect expression_mistake("a +")
    == "expected a length, a number or a name, but found the end of the line"
  expect expression_mistake("(a b") == "expected `)`, but found `b`"
  expect expression_mistake("3/0in") == "can't divide by zero"
  expect expression_mistake("2ply")
    == "`ply` isn't one of the units mm, cm, m, in and ft. To multiply, write `*`"
  expect expression_mistake("1.5 1/2in") == "expected the end, but found `1/2in`"
  expect expression_mistake("2ft 3in") == "expected the end, but found `3in`"
  expect expression_mistake("a + part") == "`part` is a keyword, so it can't be used as a name"
  expect expression_mistake("(".repeat(2000)) == "too deep"
}

// --- Ways to write a number ---

// Each way to write a plain number, with its value in hundredths.
table Spelling   | written: Str | hundredths: Int {
  whole          | "3"          | 300
  padded         | "04"         | 400
  decimal        | "2.5"        | 250
  below_one      | "0.75"       | 75
  bare_point     | ".5"         | 50
  trailing_point | "2."         | 200
  mixed          | "1 1/4"      | 125
  negative       | "-0.2"       | -20
  grouped        | "(1/2)"      | 50
  zero           | "0"          | 0
  decimal_zero   | "0.0"        | 0
}

test "numbers multiply and divide by their values, however they're written and spaced" {
  first = each(Spelling.all)
  second = each(Spelling.all)
  space = each("", " ")
  operators = each(["*", "*"], ["*", "/"], ["/", "*"], ["/", "/"])

  var text = "let a = 7mm", length = Fraction.of(7), is_by_zero = false
  for at, number in [first, second] {
    text.add("{space}{operators[at]}{space}{number.written}")
    if operators[at] == "*" {
      length = length.times(Fraction.of(number.hundredths, 100))
    } else if number.hundredths == 0 {
      is_by_zero = true
    } else {
      length = length.times(Fraction.of(100, number.hundredths))
    }
  }

  expect complaint(text) == if is_by_zero { "1: can't divide by zero" } else { "none" }
  if is_by_zero { return }

  expect differences(text) == [Formula.variable(1).minus(Formula.fixed(length))]
}

test "a bare fraction after a slash divides twice, and a unit wins over a name" {
  plan = """
    let a = 30in / 3/4, b = 30in / (3/4)
    let m = 1/2in, c = 20in + 2m
    """
  expect report_on(plan) == Report {
    is_finished: true,
    text: """
      Cut list
        nothing to cut yet

      Lengths
        a  2 1/2in
        b  40in
        m  1/2in
        c  98 3/4in [1]

      Rounded to the nearest 1/16in
        [1]  98 3/4in  from exactly 2508mm  up by about 0.0098in

      """,
  }
}

// --- Hyphens between lengths ---

// A sign or parentheses make an expression, and not an amount.
type Numeral = Spelling where it is not :negative | :grouped

fn equals_a(length: Fraction) -> List<Formula> {
  [Formula.variable(1).minus(Formula.fixed(length))]
}

test "a hyphen between lengths subtracts if it has a space beside it, or they aren't feet and inches" {
  plan = """
    # The room is 6ft-2in high.
    let a = 6ft + 2in, b = 6ft - 2in, c = 6ft -2in
    let d = 6ft-2ft, e = 24in-1ft, f = 30in-2in, g = 6ft-254mm
    """
  expect report_on(plan).is_finished
  expect rows_of(plan, "Lengths")
    == ["a 74in", "b 70in", "c 70in", "d 48in", "e 12in", "f 28in", "g 62in"]
}

test "a hyphen between any two amounts subtracts, unless it may join feet to inches" (
  first: Numeral,
  second: Numeral,
  is_spaced: [Bool; 2],
) {
  symbols = units + [("\"", 254)]
  spaces = is_spaced.map(each => if each { " " } else { "" })
  for (left_unit, left_tenths) in symbols {
    for (right_unit, right_tenths) in symbols {
      for hyphen in ["-", " -", "- ", " - ", "\t-", "-\t"] {
        left = "{first.written}{spaces[0]}{left_unit}"
        text = "let a = {left}{hyphen}{second.written}{spaces[1]}{right_unit}"
        if left_unit == "ft" and hyphen == "-" and right_tenths == 254 {
          expect complaint(text).contains("could mean two things")
        } else {
          microns = first.hundredths * left_tenths - second.hundredths * right_tenths
          expect differences(text) == equals_a(Fraction.of(microns, 1000))
        }
      }
    }
  }
}

test "feet that are joined to inches are refused wherever they're written" {
  joined = each("6ft-2in", "1/2ft-3/4\"", "5 ft-6 1/2 in")
  line = each(
    "let b = 1mm, c = $",
    "$ = a",
    "a = 1mm = $",
    "a = -$",
    "a = 2 * ($) / 3",
    "a = $ * 2",
    "a = 9ft-$-1in",
    "number n = $",
    "part p: $ by ? by ?",
    "part p: 2 of ? by ? by $",
    "part p: $ of ? by ? by ?",
    "use u: box($)",
    "tape $",
  ).replace("$", joined)
  for plan in ["let a\n{line}", "assembly unused \{\n{line}\n}"] {
    if line.starts_with("tape") and plan.starts_with("assembly") { continue }
    expect complaint(plan).starts_with("2: `{joined}` could mean two things")
  }

  expect complaint("let a # {line}") == "none"
}

test "each spelling that the refusal offers has its meaning, when it's pasted in" {
  (line, sum, difference) = each(("$", 74, 70), ("10ft - $", 46, 46), ("2 * $", 148, 142))
  quoted = complaint("let a = {line.replace("$", "6ft-2in")}").split('`').list()
  expect quoted.size == 7
  for (spelling, inches) in [(quoted[3], sum), (quoted[5], difference)] {
    expect differences("let a = {line.replace("$", spelling)}")
      == equals_a(Fraction.of(inches * 254, 10))
  }
}

test "a hyphen subtracts if something other than an amount is beside it" {
  written = each("6ft-(2in)", "(6ft)-2in", "6ft-2*1in", "6ft--2in+-4in", "3ft*2-2in")
  expect differences("let a = {written}") == equals_a(Fraction.of(70 * 254, 10))
  expect complaint("let left, x6ft, inner\nleft-2in = x6ft-2in = 6ft-inner") == "none"
}

// --- Hyphens before fractions ---

test "a fraction is subtracted if it has a unit, or if the hyphen has a space beside it" {
  plan = """
    let w = 20in  # about 1-1/2 hands
    number a = 1 1/2
    number b = 1 - 1/2
    number c = 1 -1/4
    number d = 3-1
    part p: d of a * w by b * w by c * 1in
    part q: w/2-1/2in by 4in by 3/4in
    """
  expect report_on(plan) == Report {
    is_finished: true,
    text: """
      Cut list
        Qty  Part  Length   Width  Thickness
          2  p     30in     10in   3/4in
          1  q     9 1/2in  4in    3/4in

      Lengths
        w  20in

      """,
  }
}

// A fraction isn't a Spelling, since `7mm / 1/4` divides twice.
const fractions: List<(Text, Int)> = [("1/4", 25), ("03/20", 15), ("11/10", 110)]

test "a hyphen between any two numbers subtracts, unless it may join the parts of a mixed number" (
  first: Numeral,
) {
  seconds = fractions
    + Spelling.all.filter(each => each != :grouped).map(each => ("{each.written}", each.hundredths))
  is_whole = first is :whole | :padded | :zero

  // What's ahead of the first number multiplies it, and then adds some hundredths.
  for (ahead, times, added) in [("", 1, 0), ("-", -1, 0), ("2*", 2, 0), ("9-", -1, 900)] {
    for (second, hundredths) in seconds {
      for hyphen in ["-", " -", "- ", " - ", "\t-", "-\t"] {
        text = "let a = ({ahead}{first.written}{hyphen}{second}) * 1mm"
        if is_whole and hyphen == "-" and fractions.has((second, hundredths)) {
          expect complaint(text).starts_with("1: `{first.written}-{second}` could mean two things")
        } else {
          expect differences(text)
            == equals_a(Fraction.of(added + times * first.hundredths - hundredths, 100))
        }
      }
    }
  }
}

test "a whole number that's joined to a fraction is refused wherever it's written" {
  line = each(
    "number n = $",
    "let b = 1mm, c = $ * a",
    "$ * a = a",
    "a = 1mm = a/$*a",
    "a = 3/$/5 * a",
    "part p: $ of ? by ? by ?",
    "part p: ? by a * $ by ?",
    "part p: ? by a * $ from oak",
    "use u: $ of box",
    "use u: box($, 1mm)",
  ).replace("$", "12-3/16")
  for plan in ["let a\n{line}", "assembly unused \{\n{line}\n}"] {
    expect complaint(plan).starts_with("2: `12-3/16` could mean two things")
  }

  expect complaint("let a # {line}") == "none"
}

test "a hyphen subtracts if what's beside it only looks like a whole number or a fraction" {
  written = each(
    "w/2-1/2in",
    "w/2-1/2 in",
    "w/2-1/2\"",
    "(w/2)-1/2*1in",
    "w/2-(1/2)*1in",
    "w/2-1/2.0*1in",
    "w/2-1 / 2*1in",
    "(x10-1/2) * 1in",
  )
  rest = "\nlet w\nnumber x10 = 10"
  expect differences("let a = {written}{rest}")
    == differences("let a = {if written.has('w') { "w / 2" } else { "10in" }} - 0.5in{rest}")
}
