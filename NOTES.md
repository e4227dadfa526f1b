# Notes

## Rules that must always hold
1. My lengths stay exact until they're printed. Whenever one is then rounded to my tape, I'm told, and it
   goes to the nearest mark.
2. Moving a plan's lines, or reordering equations that agree, never changes a dimension, a layout, or
   whether its arguments are accepted, within the limits at the end of this page.
3. A length that my equations don't settle is never guessed, even in a ring of arguments.
4. I'm never told to cut a part with a zero or negative size.
5. A plan with a listed length below zero is never called finished.
6. Statements that can't all be true are reported, and no others are. I'm never told to cut a size
   that rests on one of them.
7. Each use of an assembly has its own unknowns, which never leak into another's.
8. Every part on the cut list is in exactly one row, with its full count, and parts of different
   thicknesses never share a row.
9. Every piece that comes from a sheet is laid out exactly once, or its part is listed with a reason.
10. Pieces never overlap, come closer than a kerf or overhang their sheet, whether I cut to the exact
    sizes or to my tape (stopping at the sheet's own size).
11. Following a strip's row gives every piece the width that the cut list shows.

## Other rules

### Reading a plan
- A line, and so a comment, ends at any of Unicode's line endings: LF, CR LF, CR, a form feed and so on.
- A plain `0` will do as a whole side of an equation, but every other length needs its unit. So `1-1/2in`
  is refused, since it reads as 1 minus half an inch. It's written `1 1/2in`.
- The whole number in a refused `1-1/2` is any that's written with digits alone, even a divisor, so
  `3/4-1/2` is refused too. After a decimal or a mixed number, as in `1 1/2-1/4`, a hyphen subtracts.
- A `number` is a definition and not an equation, so it's never solved for or named in a conflict.
- A definition rests on each name that it mentions, even one that's multiplied by 0. If a ring has both
  numbers and arguments, the message names one of the numbers.
- A sheet's name is taken like a part's, so nothing else at the top of the plan can have it. Inside an
  assembly, a name of its own hides a sheet as it hides any other, and `from` that name is a mistake.
- Only the first mistake in a plan is reported. An assembly that's never used is checked only for
  its syntax, so a `sheet` line in it is refused, but what its `from` names isn't looked up.

### The report
- The report is printed at the end, since a later line may dispute a size.
- A size that's above zero, but would read as 0 on the tape, is printed exactly. With `--group`, it
  matches only that same exact size.
- Each different exact length that's rounded has one footnote. They're numbered as they first appear.
- On an inch tape, an exact value that comes from metric lengths is written in mm, as in `18mm`.
- A layout uses the exact kerf and the sheet's exact size, whatever they read on the tape.
- A length that's passed to an assembly, such as `top.opening`, is listed while it's free, but isn't
  among the known lengths. So it isn't under "Below zero" either, and may be negative in a finished plan.
- The order of the declarations can decide which unsettled length is called free, and which is in dispute,
  but the order of the equations can't. Where there's a choice, `let` lengths and sheets' are called free
  ahead of parts' sizes. Of the former, it's those that are declared first, with the top level ahead of
  assemblies. Parts go in the order of the cut list. An argument in a ring is called free only where none
  of those will do.

### Conflicts
- The order of the equations decides which statement of a conflict is called "off". A length in dispute is
  shown with no value or formula.
- A chain such as `a = b = c` says that each side equals every other, so if one `=` is in a conflict,
  no length is taken from the others.
- If a line has several statements, a conflict says which it means, as in
  `line 1, for ply: let ply = 18mm, height = 700mm`.
- A statement after "given" is needed if, without it, no `=` of the statement that's off would have a part
  in any conflict with the rest. So a chain that can't hold by itself is given no other line: after
  `let a = 1in`, `a = 2in = 5in` is only "off by 3in". How far off a statement is goes by the ones that
  it's given, and two conflicts that come down to the same equations are listed once.

### Limits
- Parentheses and minus signs may be nested 999 deep. Numbers and arguments may wait on ones further
  down the plan about 4,000 deep, counting their operators. Anything deeper is refused. An argument in
  a ring is never waited on, so this doesn't limit a ring. The limit stands even though the same chain
  is accepted when each link rests on the one above it.
- Assemblies may be nested 1,000 deep, and their uses may come to 1,000,000 statements in all, counting
  each argument as one. A named number, or one that's passed to an assembly, may have 1,000 digits
  above the line and 1,000 below. A plan that goes over one of these limits is refused.
- The limit of 10,000 pieces is for all of a plan's sheets together, and parts that are "Not on a sheet"
  don't count. A plan with more is refused at the line of the part that takes it over.
- Waiting for input doesn't count toward the limit on time. Near the limits on time and memory, the machine
  and the order of the lines can decide. No option changes any of the limits.
