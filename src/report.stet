// Writes what the user reads about a plan. Nothing here uses a port.
import unicode
import ./blame { narrowed_conflicts }
import ./design { Assertion }
import ./formula { Formula }
import ./fraction { Fraction }
import ./grouping { grouped, quantity }
import ./layout { Layout, lay_out }
import ./outcome { Cut, Outcome, work_out }
import ./packing { Strip }
import ./parser { parse }
import ./rounding { Rounding }
import ./syntax { Axis, Place, Plan }
import ./verdict { is_finished, lengths_below_zero }

pub data Report { text: Text, is_finished: Bool }

type Writer { plan: Plan, outcome: Outcome, layout: Layout }

pub fn report_on(text: Str, show_steps: Bool = false, group_parts: Bool = false) -> Report {
  plan = parse(text)
  outcome = work_out(plan)
  layout = lay_out(outcome.design, outcome.findings, plan.tape)
  writer = Writer { plan, outcome, layout }
  var sections = List<Text>()
  if show_steps { sections.push(writer.steps()) }
  sections.append(writer.rounded_sections(group_parts))
  sections.append([
    writer.below_zero(),
    writer.held_parts(),
    writer.free_lengths(),
    writer.conflicts(),
  ])
  Report {
    text: sections.filter(each => not each.is_empty()).join("\n"),
    is_finished: is_finished(writer.outcome, writer.layout),
  }
}

// Returns the sections from the cut list to the footnotes. The others give only exact lengths.
fn Writer.rounded_sections(self, group_parts: Bool) -> List<Text> {
  // A footnote gets its number when its length is first shown, so these calls have to be in the
  // order that they're printed in. `footnotes` lists those so far, so it has to come last.
  var rounding = Rounding(@plan.tape)
  [
    @cut_list(group_parts, edit rounding),
    @sheets_to_buy(edit rounding),
    @left_off(),
    @lengths(edit rounding),
    @footnotes(rounding),
  ]
}

// Says what each line settled when it was met.
fn Writer.steps(self) -> Text {
  design = @outcome.design
  var events = Map<Place, List<Text>>()
  for assertion in design.assertions { events[assertion.place] = [] }

  for variable in design.listed_variables() {
    :known(length) = @outcome.findings.statuses[variable] else continue
    event = "{design.variables[variable]} = {@plan.tape.exact_text(length)}"
    events[@settled_at([variable])].push(event)
  }

  for cut in @outcome.cuts {
    sizes = Axis.all.map(axis => cut.part.variable(axis))
    events[@settled_at(sizes)].push("{cut.part.name} can be cut")
  }

  var rows = List<List<Text>>()
  for place, settled in events {
    rows.push([@line_text(place)])
    for event in settled { rows.push(["  so {event}"]) }
  }

  section("Steps", rows)
}

// Returns the place of the last equation that some known variables rest on.
fn Writer.settled_at(self, variables: [Int]) -> Place {
  sources = variables.flat_map(variable => @outcome.solution.answers[variable].sources)
  last = sources.max() else panic("a known length has a source")
  @outcome.design.assertions[@outcome.design.equations[last].assertion].place
}

fn Writer.cut_list(self, group_parts: Bool, edit rounding: Rounding) -> Text {
  groups: List<[Cut]> = if group_parts {
    grouped(@outcome.cuts, @plan.tape).map(cuts => cuts[..])
  } else {
    @outcome.cuts.chunks(1).list()
  }

  var rows: List<List<Text>> = [["Qty", "Part", "Length", "Width", "Thickness"]]
  for cuts in groups { rows.push(cut_row(cuts, edit rounding)) }

  if rows.size == 1 { return section("Cut list", [["nothing to cut yet"]]) }
  section("Cut list", rows, [:right])
}

// Returns the cells for one part, or for several that are cut alike.
fn cut_row(cuts: [Cut], edit rounding: Rounding) -> List<Text> {
  names = if cuts is [only] {
    only.part.name
  } else {
    cuts.map(cut => "{cut.part.count} of {cut.part.name}").join(", ")
  }

  var row: List<Text> = ["{quantity(cuts)}", names]
  for axis in Axis.all {
    row.push(rounding.show_alike(cuts.map(cut => cut.blank.size(axis))))
  }

  row
}

// Has a section for each kind of sheet that has pieces laid out.
fn Writer.sheets_to_buy(self, edit rounding: Rounding) -> Text {
  incomplete = Set.of(@layout.left_off.map(each => each.sheet))
  var sections = List<Text>()
  for at, strips in @layout.strips {
    last_sheet = strips.map(strip => strip.sheet).max() else continue
    var rows: List<List<Text>> = [["Sheet", "Rip", "Crosscut"]]
    for strip in strips.sorted_by(each => each.sheet) { rows.push(strip_row(strip, edit rounding)) }

    sheets = if last_sheet == 0 { "1 sheet" } else { "{last_sheet + 1} sheets" }
    so_far = if incomplete.has(at) { " so far" } else { "" }
    title = "Buy {sheets} of {@outcome.design.sheets[at].name}{so_far}"
    sections.push(section(title, rows, [:right]))
  }

  sections.join("\n")
}

// A strip is ripped to its first piece, which is the widest. One that reads narrower is marked.
fn strip_row(strip: Strip, edit rounding: Rounding) -> List<Text> {
  rip = strip.pieces[0].size.width
  var row: List<Text> = ["{strip.sheet + 1}", rounding.show(rip)], crosscuts = List<Text>()
  for run in strip.pieces.chunks_by(piece => piece.name) {
    width = run[0].size.width
    is_narrower = rounding.tape.reading(width) != rounding.tape.reading(rip)
    mark = if is_narrower { " (rip to {rounding.show(width)})" } else { "" }
    crosscuts.push("{run.size} of {run[0].name}{mark}")
  }

  row + [crosscuts.join(", ")]
}

fn Writer.left_off(self) -> Text {
  section("Not on a sheet", @layout.left_off.map(each => {
    sheet = @outcome.design.sheets[each.sheet].name
    [
      each.part.name,
      match each.reason {
        :not_on_cut_list => "not on the cut list"
        :check(which) => "check {sheet}.{which.name}"
        :too_large => "too large for {sheet}"
      },
    ]
  }))
}

// Says why each of the other parts isn't on the cut list.
fn Writer.held_parts(self) -> Text {
  var rows = List<List<Text>>()
  for part in @outcome.design.parts {
    var reasons = List<Text>(), is_refused = false
    for axis in Axis.all {
      match @outcome.findings.statuses[part.variable(axis)] {
        :known(size) => if size.sign() <= 0 {
          reasons.push("{axis.name} comes to {@plan.tape.exact_text(size)}")
          is_refused = true
        }
        :free | :tied(_) => reasons.push("{axis.name} is still free")
        :disputed => reasons.push("{axis.name} is in dispute")
      }
    }

    verdict: Text = if is_refused { "refused" } else { "waiting" }
    if not reasons.is_empty() { rows.push([part.name, verdict, reasons.join(", ")]) }
  }

  section("Not on the cut list", rows)
}

fn Writer.lengths(self, edit rounding: Rounding) -> Text {
  var rows = List<List<Text>>()
  for variable in @outcome.design.listed_variables() {
    name = @outcome.design.variables[variable]
    match @outcome.findings.statuses[variable] {
      :known(length) => rows.push([name, rounding.show(length)])
      :disputed => rows.push([name, "in dispute"])
      :free | :tied(_) => {}
    }
  }

  section("Lengths", rows)
}

fn Writer.footnotes(self, rounding: Rounding) -> Text {
  section("Rounded to the nearest {@plan.tape.text(@plan.tape.step)}", rounding.footnote_rows())
}

fn Writer.below_zero(self) -> Text {
  section("Below zero", lengths_below_zero(@outcome).map(((variable, length)) => {
    [@outcome.design.variables[variable], "comes to {@plan.tape.exact_text(length)}"]
  }))
}

fn Writer.free_lengths(self) -> Text {
  var rows = List<List<Text>>()
  for variable, status in @outcome.findings.statuses {
    name = @outcome.design.variables[variable]
    match status {
      :free => rows.push([name, "could be anything"])
      :tied(formula) => rows.push([name, "= {@formula_text(formula)}"])
      :known(_) | :disputed => {}
    }
  }

  missing = @outcome.findings.statuses.count(status => status is :free)
  section("Still free, for want of {missing.with_noun("equation", "equations")}", rows)
}

// Writes a formula exactly, as it could be typed in a plan. What's added comes first.
fn Writer.formula_text(self, formula: Formula) -> Text {
  var terms = formula.multiples().map(((variable, times)) => {
    (times.sign() < 0, multiple_text(times.abs(), @outcome.design.variables[variable]))
  })

  fixed = formula.fixed_part()
  if not fixed.is_zero() {
    terms.push((fixed.sign() < 0, @plan.tape.exact_text(fixed.abs())))
  }

  terms.sort_by(term => term.0)

  var text = ""
  for index, (is_negative, term) in terms {
    if index > 0 {
      text.add(if is_negative { " - " } else { " + " })
    } else if is_negative {
      text.add("-")
    }

    text.add(term)
  }

  text
}

fn multiple_text(times: Fraction, name: Str) -> Text {
  product = if times.numerator.to_int() == 1 { "{name}" } else { "{times.numerator} * {name}" }
  if times.is_whole() { product } else { "{product} / {times.denominator}" }
}

// Lists each assertion that was set aside, with the earlier ones that it contradicts.
fn Writer.conflicts(self) -> Text {
  quotes = @disputed_quotes()
  var rows = List<List<Text>>(), named = Set<Size>()
  for conflict in narrowed_conflicts(@outcome) {
    off = quotes[conflict.equation]
    _ = named.add(off.assertion)
    given = distinct(conflict.sources.map(source => copy quotes[source]))
      .filter(quote => quote.assertion != off.assertion)
    named.extend(given.map(quote => quote.assertion))

    gap = @plan.tape.exact_text(conflict.gap.abs())
    rows.push([off.text])
    rows.push([if given.is_empty() { "  is off by {gap}" } else { "  is off by {gap}, given" }])
    for quote in given { rows.push(["    {quote.text}"]) }
  }

  unnamed = distinct(quotes.values()).filter(quote => not named.has(quote.assertion))
  if not unnamed.is_empty() {
    rows.push(["These lead to the same conflicts by another way"])
  }

  for quote in unnamed { rows.push(["    {quote.text}"]) }
  section("Conflicts", rows)
}

// How the report names one of the design's assertions.
data Quote { assertion: Size, text: Text }

// Keeps one quote of each assertion. A chain's equations are always next to each other.
fn distinct(take quotes: List<Quote>) -> List<Quote> {
  quotes.dedup_by(quote => quote.assertion)
  quotes
}

// Has a quote for each equation that's in dispute, since each `=` of a chain may be a conflict.
// Making them all before any is narrowed, which is slow, stops a report that's too large at once.
fn Writer.disputed_quotes(self) -> Map<Size, Quote> {
  var quotes = Map<Size, Quote>()
  for at, equation in @outcome.design.equations {
    if @outcome.findings.is_disputed[at] { quotes[at] = @quote_of(equation.assertion) }
  }

  quotes
}

// If the line has other assertions, which may be sound, the quote says which one is meant.
fn Writer.quote_of(self, assertion: Size) -> Quote {
  Assertion { place, subject, .. } = @outcome.design.assertions[assertion]
  if not @outcome.design.shares_line(assertion) {
    return Quote { assertion, text: @line_text(place) }
  }

  name = subject else panic("assertions that share a line have subjects")
  Quote { assertion, text: @line_text(place, ", for {name}") }
}

// Returns a line of the plan, after a label that ends with `detail`.
fn Writer.line_text(self, place: Place, detail: Str = "") -> Text {
  scope = if place.scope.is_empty() { "" } else { ", in {place.scope}" }
  "line {place.line}{scope}{detail}: {@plan.lines[place.line - 1]}"
}

// A section with no rows is left out.
fn section(title: Str, rows: [List<Text>], alignments: [unicode.Align] = []) -> Text {
  if rows.is_empty() { return "" }

  var text = "{title}\n"
  for line in unicode.format_table(rows, alignments).lines() { text.add("  {line}\n") }
  text
}
