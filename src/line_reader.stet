// Reads the names, amounts and expressions on one line of a plan.
import big { Integer }
import scan
import unicode
import ./fraction { Fraction }
import ./syntax { Expression, Mistake }
import ./tape { Unit, unit_named }

const digits = ascii_set("0123456789")
const keywords: List<Text> = ["assembly", "by", "let", "number", "of", "part", "tape", "use"]

pub type LineReader {
  pub readonly line_number: Int,
  input: scan.Scanner,
  pub readonly saw_imperial: Bool = false,
}

// A number as it was written, such as 3, 0.75 or 1 1/2, and the unit after it.
pub data Amount { number: Fraction, unit: Unit? }

pub fn LineReader.new(line_number: Int, text: Str) -> LineReader {
  LineReader { line_number, input: scan.new(text) }
}

pub fn LineReader.mistake(self, message: Str) -> Mistake { Mistake { line: @line_number, message } }

pub fn LineReader.expected(self, what: Str) -> Mistake {
  rest = @input.rest.trim()
  found = if rest.is_empty() { "the end of the line" } else { "`{rest}`" }
  @mistake("expected {what}, but found {found}")
}

pub fn LineReader.is_done(self) -> Bool { @input.rest.is_blank() }
pub fn LineReader.eat(edit self, symbol: Str) -> Bool { @input.eat_token(symbol) }

pub fn LineReader.need(edit self, symbol: Str) {
  if not @eat(symbol) { fail @expected("`{symbol}`") }
}

pub fn LineReader.eat_keyword(edit self, keyword: Str) -> Bool {
  if @next_word() != keyword { return false }
  @eat(keyword)
}

// This is for a word such as `sheet`, which is a name too unless another word follows it.
pub fn LineReader.eat_before_word(edit self, word: Str) -> Bool {
  @is_before_word(word) and @eat(word)
}

fn LineReader.is_before_word(self, word: Str) -> Bool {
  var ahead = copy self
  ahead.eat_keyword(word) and not ahead.next_word().is_empty()
}

// Returns the word that comes next, if any, without consuming it.
fn LineReader.next_word(self) -> Text {
  var ahead = @input
  _ = ahead.skip_to_token()
  if ahead.peek() is some(first) and first.is_digit() { return "" }
  ahead.eat_chars_while(c => unicode.is_letter(c) or c.is_digit() or c == '_')
}

pub fn LineReader.name(edit self) -> Text {
  word = @next_word()
  if word.is_empty() { fail @expected("a name") }
  if keywords.has(word) {
    fail @mistake("`{word}` is a keyword, so it can't be used as a name")
  }

  @need(word)
  word
}

pub fn LineReader.expression(edit self) -> Expression {
  var terms: List<Expression> = [@product()]
  loop {
    if @eat("+") {
      terms.push(@product())
    } else if @eat("-") {
      terms.push(:negated(@product()))
    } else {
      return if terms.size == 1 { terms.remove(0) } else { :sum(terms) }
    }
  }
}

fn LineReader.product(edit self) -> Expression {
  var factors: List<Expression> = [@factor()]
  loop {
    if @eat("*") {
      factors.push(@factor())
    } else if @eat("/") {
      factors.push(:reciprocal(@factor()))
    } else {
      return if factors.size == 1 { factors.remove(0) } else { :product(factors) }
    }
  }
}

fn LineReader.factor(edit self) -> Expression {
  max_depth 1000  // This keeps the stack from overflowing.

  if @eat("-") { return :negated(@factor()) }
  if @eat("(") {
    inner = @expression()
    @need(")")
    return inner
  }

  if @amount() is some(amount) {
    unit = amount.unit else return :number(amount.number)
    return :length(amount.number.times(unit.length()))
  }

  if @next_word().is_empty() { fail @expected("a length, a number or a name") }
  var path = @name()
  while @input.eat(".") { path.add(".{@name()}") }
  :name(path)
}

// Returns none if no number comes next.
pub fn LineReader.amount(edit self) -> Amount? {
  _ = @input.skip_to_token()
  start = @input.offset()
  amount = try @lone_amount()
  written = @input.text_since(start)
  if amount.unit == :foot and @joined_inches() is some(inches) {
    // The sum needs its parentheses after a `-`, or beside a `*`.
    fail @ambiguous(written, inches, "feet and inches", "({written} + {inches})")
  }

  if written.bytes.all(byte => byte.is_digit()) and @joined_fraction() is some(fraction) {
    fail @ambiguous(written, fraction, "a mixed number", "{written} {fraction}")
  }

  amount
}

// Refuses two amounts that are joined by a hyphen. `sum` is how to write the other `meaning`.
fn LineReader.ambiguous(self, left: Str, right: Str, meaning: Str, sum: Str) -> Mistake {
  @mistake(
    "`{left}-{right}` could mean two things. For {meaning} write `{sum}`, "
      + "and to subtract write `{left} - {right}`"
  )
}

// Consumes a hyphen that's right here, unless a space follows it.
fn LineReader.eat_joining_hyphen(edit self) -> Bool {
  not @input.rest.starts_with("- ") and @input.eat("-")
}

// If a hyphen and an amount in inches come next, with no space around the hyphen, returns that
// amount as it's written. Builders write 6ft-2in for 74in.
fn LineReader.joined_inches(self) -> Text? {
  var ahead = self
  if not ahead.eat_joining_hyphen() { return none }

  start = ahead.input.offset()
  if (try ahead.lone_amount()).unit != :inch { return none }
  ahead.input.text_since(start)
}

// The same, for a fraction that has no unit. Builders write 1-1/2 for 1.5.
fn LineReader.joined_fraction(self) -> Text? {
  var ahead = self
  if not ahead.eat_joining_hyphen() { return none }

  start = ahead.input.offset()
  if ahead.fraction() is none or ahead.unit() is not none { return none }
  ahead.input.text_since(start)
}

// Reads an amount that starts right here, whether or not a hyphen follows it.
fn LineReader.lone_amount(edit self) -> Amount? {
  start = @input

  // 3/4in is one length. With no unit it's a division, so that `width/3/4` reads as usual.
  if @fraction() is some(number) and @unit() is some(unit) { return Amount { number, unit } }
  @input = start

  var number = try @decimal()
  if not @input.text_since(start.offset()).has('.') and @fraction() is some(part) {
    number = number.plus(part)
  }

  unit = @unit()
  word = @next_word()
  may_follow = word.is_empty() or keywords.has(word) or @is_before_word("from")
  if unit is none and not may_follow {
    fail @mistake("`{word}` isn't one of the units mm, cm, m, in and ft. To multiply, write `*`")
  }

  Amount { number, unit }
}

// Reads a fraction such as 3/4, or else consumes nothing.
fn LineReader.fraction(edit self) -> Fraction? {
  var ahead = @input
  top = try whole_number(ahead.eat_word(digits))
  if not ahead.eat("/") { return none }
  bottom = try whole_number(ahead.eat_while(digits))
  if ahead.rest.starts_with(".") { return none }  // 3/0.75 is a division by a decimal.
  if bottom.is_zero() { fail @mistake("can't divide by zero") }
  @input = ahead
  Fraction(top, bottom)
}

// Reads a number such as 18, 0.75 or .75, or else consumes nothing.
fn LineReader.decimal(edit self) -> Fraction? {
  var ahead = @input
  whole = ahead.eat_while(digits)
  places = if ahead.eat(".") { ahead.eat_while(digits) } else { "" }
  top = try whole_number("{whole}{places}")
  @input = ahead
  Fraction(top, Integer.from_int(10).pow(places.size))
}

fn LineReader.unit(edit self) -> Unit? {
  symbol = if @input.rest.trim_start().starts_with("\"") { "\"" } else { @next_word() }
  unit = try unit_named(symbol)
  @need(symbol)
  if unit.is_imperial() { @saw_imperial = true }
  unit
}

fn whole_number(text: Str) -> Integer? { Integer.parse_decimal(text, max_digits: text.size) }
