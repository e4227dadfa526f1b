// Runs a plan's text through the program, for tests that look at one thing about it.
import ./design { design_of }
import ./formula { Formula }
import ./parser { parse }
import ./printed { table_of }
import ./report { report_on }

// Returns each equation's left side minus its right.
pub fn differences(plan: Str) -> List<Formula> {
  design_of(parse(plan)).equations.map(equation => equation.difference)
}

// Returns why a plan can't be read, after the line's number, or else "none".
pub fn complaint(plan: Str) -> Text {
  _ = design_of(parse(plan)) catch mistake { return "{mistake.line}: {mistake.message}" }
  "none"
}

// Returns the rows of the report's section whose title starts with `title`, with single spaces.
pub fn rows_of(plan: Str, title: Str) -> List<Text> {
  table_of(report_on(plan).text, title).map(row => row.join(" "))
}

// The start of a plan, for tests that need an assembly to use.
pub const drawer = """
  assembly drawer(opening) \{
    let width
    width + 2 * runner = opening
    part front: width by 100mm by 12mm
  }
  let runner = 13mm
  """
