part of outcome

proof fn status_is_borne_out(outcome: Outcome, variable: Int, status: Status, answer: Answer) {
  require outcome.findings.is_disputed.size == outcome.equations().size
  require answer.follows(variable, outcome.equations())
  require status.describes(answer, outcome.findings.is_disputed)
  claim outcome.bears_out(variable, status)
}

proof fn all_can_hold(is_disputed: [Bool], equations: [Formula]) {
  require is_disputed.size == equations.size, not is_disputed.has(true)
  require rest_conflict_with_nothing(is_disputed, equations)
  claim any point: Point { point.of(millimeter) != 0 and all_hold(equations, point) }

  start = Point { values: [1] }
  prove start.of(millimeter) != 0
  prove any other: Point { adds_the_rest(other, start, is_disputed, equations) }
}
