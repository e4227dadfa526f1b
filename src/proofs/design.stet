part of design

spec fn part_count(statements: [Statement]) -> Int {
  statements.count(statement => statement.kind is :part(_, _, _))
}

// Where the sizes start for the part that comes after these statements.
spec fn next_sizes(before: [Statement], length_count: Int) -> Int {
  1 + length_count + Axis.all.size * part_count(before)
}

// Whether the parts among the first `count` statements have their sizes declared, in that order.
spec fn Builder.has_sizes(self, statements: [Statement], count: Int) -> Bool {
  every at, statement in statements {
    if at < count and statement.kind is :part(name, _, _) {
      are_sizes_of(
        statement.place.qualify(name),
        @names.variables,
        next_sizes(statements[..at], @length_count),
      )
    }
  }
}

spec fn Builder.has_sheet_lengths(self) -> Bool {
  every sheet in @sheets { sheet.is_named_in(@names.variables) }
}
