// Copies an assembly's statements to each place where it's used. Each copy has its own scope, and
// so its own unknowns.
import ./syntax { Mistake, Place, Plan, Statement, Use }

// A few assemblies that each use the one before twice would otherwise fill any memory.
const max_copied_statements = 1_000_000
const max_nesting = 1000

type Expander {
  plan: read Plan,
  limit: Size,  // This is how many statements may be copied from assemblies, in all.
  copied: Int = 0,
  output: List<Statement> = [],
  open: List<Text> = [],  // These are the assemblies that are being copied, the outermost first.
}

// Each `use` is followed by its arguments, and then by its assembly's statements.
pub fn expanded(plan: Plan, limit: Size = max_copied_statements) -> List<Statement> {
  var expander = Expander { plan, limit }
  expander.add_all(plan.statements, "")
  expander.output
}

fn Expander.add_all(edit self, statements: [Statement], scope: Str) {
  for statement in statements {
    place = Place { line: statement.place.line, scope }
    @output.push(Statement { place, kind: statement.kind })
    if statement.kind is :use(use) { @add_use(use, place) }
  }
}

fn Expander.add_use(edit self, use: Use, place: Place) {
  plan = @plan
  assembly = plan.assemblies.get(use.assembly)
    else fail place.mistake("there's no assembly called `{use.assembly}`")
  if @open.has(use.assembly) { fail place.mistake("`{use.assembly}` can't contain itself") }

  wanted = assembly.parameters.size
  if use.arguments.size != wanted {
    fail place.mistake(
      "`{use.assembly}` takes {wanted.with_noun("argument", "arguments")}, not {use.arguments.size}"
    )
  }

  // These leave out the scope, whose name may be very long by now.
  if @open.size >= max_nesting {
    fail Mistake { line: place.line, message: "this is nested too deeply" }
  }

  @copied += wanted + assembly.statements.size
  if @copied > @limit {
    message = "the uses of assemblies come to more than {@limit.with_commas()} statements"
    fail Mistake { line: place.line, message }
  }

  // An argument's names mean what they do where it's written, so it stays in the outer scope.
  for at, parameter in assembly.parameters {
    @output.push(Statement { place, kind: :argument("{use.name}.{parameter}", use.arguments[at]) })
  }

  @open.push(use.assembly)
  @add_all(assembly.statements, place.qualify(use.name))
  _ = @open.pop()
}
