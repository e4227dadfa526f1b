fn read(text: Str) -> Expression {
  var reader = LineReader(1, text)
  expression = reader.expression()
  if not reader.is_done() { fail reader.expected("the end") }
  expression
}

fn expression_mistake(text: Str) -> Text {
  _ = read(text) catch e {
    return match e {
      Mistake(mistake) => mistake.message
      TooDeep(_) => "too deep"
    }
  }

  "none"
}

fn number(top: Int, bottom: Int = 1) -> Expression { :number(Fraction.of(top, bottom)) }
fn mm(top: Int, bottom: Int = 1) -> Expression { :length(Fraction.of(top, bottom)) }

test "a length can be written as a woodworker would" {
  expect read(each("3/4in", "3/4 in", "3/4\"", "0.75in", ".75in", "19.05 mm", "1/16ft"))
    == mm(1905, 100)
  expect read(each("1 1/2in", "1 1/2\"", "3/2in", "3.81cm", "0.0381m")) == mm(381, 10)
}

test "a slash with no unit after it divides" {
  expect read("w/3/4") == :product([:name("w"), :reciprocal(number(3)), :reciprocal(number(4))])
  expect read("2 1/2") == number(5, 2)
}

test "products bind more tightly than sums" {
  expect read("a - 2 * (top.höhe + -1mm)") == :sum([
    :name("a"),
    :negated(:product([number(2), :sum([:name("top.höhe"), :negated(mm(1))])])),
  ])
}

test "a name can't have a combining mark" {
  expect read("h\u{f6}he") == :name("h\u{f6}he")
  expect expression_mistake("ho\u{308}he") == "expected the end, but found `\u{308}he`"
}

test "a mistake says what was wrong" {
  expect expression_mistake("a +")
    == "expected a length, a number or a name, but found the end of the line"
  expect expression_mistake("(a b") == "expected `)`, but found `b`"
  expect expression_mistake("3/0in") == "can't divide by zero"
  expect expression_mistake("2ply")
    == "`ply` isn't one of the units mm, cm, m, in and ft. To multiply, write `*`"
  expect expression_mistake("1.5 1/2in") == "expected the end, but found `1/2in`"
  expect expression_mistake("2ft 3in") == "expected the end, but found `3in`"
  expect expression_mistake("a + part") == "`part` is a keyword, so it can't be used as a name"
  expect expression_mistake("(".repeat(2000)) == "too deep"
}

test "a decimal that starts with 0 can be divided by" {
  expect read("3/0.75") == :product([number(3), :reciprocal(number(3, 4))])
}
