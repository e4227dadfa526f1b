# Notes

## Rules that must always hold
1. My lengths stay exact. Nothing is rounded until it's printed.
2. Whenever a length is rounded to my tape, I'm told, and it goes to the nearest mark.
3. Reordering equations that agree never changes a dimension. Moving a plan's lines never changes
   one either, or whether its arguments are accepted, within the limits at the end of this page.
4. A length that my equations don't settle is never guessed, even in a ring of arguments.
5. I'm never told to cut a part with a zero or negative size.
6. Statements that can't all be true are reported, and no others are. I'm never told to cut a size
   that rests on one of them.
7. Each use of an assembly has its own unknowns, which never leak into another's.
8. Pieces never overlap, come closer than a kerf or overhang their sheet, whether I cut to the exact
   sizes or to my tape (stopping at the sheet's own size).
9. Every piece that comes from a sheet is laid out exactly once, or its part is listed with a reason.
10. Moving lines never changes a layout, and a plan without sheets has nothing about them in its report.
11. Every part on the cut list is in exactly one row, with its full count, so grouping never adds or
    loses a piece. Without `--group`, no parts share a row.
12. A plan with a listed length below zero is never called finished.
13. Parts of different thicknesses never share a row.
14. Following a strip's row gives every piece the width that the cut list shows.

## Other rules
- A part is held back if any of its sizes rests on a statement that's in a conflict. The other parts
  are listed as usual.
- A size that's above zero, but nearer to 0 than to the tape's first mark, is accepted. It's printed
  exactly, and never as 0.
- The report is printed at the end, since a later line may dispute a size. It lists each part whose own
  sizes are known, whatever else is free.
- A length that's halfway between two marks is rounded away from zero. Thicknesses are rounded like
  any other length.
- A size in a shared row has a footnote for each different exact length that was rounded to it, as in
  `12in [1] [2]`, so that rule 2 holds for every part. It needn't say which part each is for. Footnotes
  are numbered as they first appear, so `--group` can change their numbers. A size that's printed exactly
  because it would read as 0 matches only that same exact size.
- On an inch tape, an exact value that comes from metric lengths is written in mm, as in `18mm`.
- Where there's a choice of which lengths to call free, `let` lengths and sheets' come ahead of parts'
  sizes. Of the former, it's those that are declared first, with the top level ahead of assemblies. Parts
  go in the order of the cut list. An argument in a ring is called free only where none of those will do.
- The order of the declarations can decide which unsettled length is called free, and which is in dispute.
  The order of the equations can't, but it does decide which statement of a conflict is called "off". A
  length in dispute is shown with no value or formula.
- A chain such as `a = b = c` says that each side equals every other, so if one `=` is in a conflict,
  no length is taken from the others. The sizes on a `part` line, the equations on a `let` line and the
  arguments of a `use` are separate statements, so a conflict in one leaves the others alone. The report
  then says which it means, as in `line 1, for ply: let ply = 18mm, height = 700mm`.
- A statement after "given" is needed if, without it, no `=` of the statement that's off would have a part
  in any conflict with the rest. So a chain that can't hold by itself is given no other line: after
  `let a = 1in`, `a = 2in = 5in` is only "off by 3in". How far off a statement is goes by the ones that
  it's given, and two conflicts that come down to the same equations are listed once.
- A `number` is a definition and not an equation, so it's never solved for or named in a conflict.
- A definition rests on each name that it mentions, even one that's multiplied by 0. If a ring has both
  numbers and arguments, the message names one of the numbers.
- A plain `0` will do as a whole side of an equation. Every other length needs its unit.
- `1-1/2in` is refused, since it reads as 1 minus half an inch. It's written `1 1/2in`.
- The whole number in a refused `1-1/2` is any that's written with digits alone, even a divisor, so
  `3/4-1/2` is refused too. After a decimal or a mixed number, as in `1 1/2-1/4`, a hyphen subtracts.
- A line, and so a comment, ends at any of Unicode's line endings: LF, CR LF, CR, a form feed and so on.
- A length that's passed to an assembly, such as `top.opening`, is listed while it's free, but isn't
  among the known lengths. So it isn't under "Below zero" either, and may be negative in a finished plan.
- A sheet's name is taken like a part's, so nothing else at the top of the plan can have it. Inside an
  assembly, a name of its own hides a sheet as it hides any other, and `from` that name is a mistake.
- A layout uses the exact kerf and the sheet's exact size, whatever they read on the tape.
- Only the first mistake in a plan is reported. An assembly that's never used is checked only for
  its syntax, so a `sheet` line in it is refused, but what its `from` names isn't looked up.
- Parentheses and minus signs may be nested 999 deep. Numbers and arguments may wait on ones further
  down the plan about 4,000 deep, counting their operators. Anything deeper is refused. An argument in
  a ring is never waited on, so this doesn't limit a ring. The limit stands even though the same chain
  is accepted when each link rests on the one above it.
- Assemblies may be nested 1,000 deep, and their uses may come to 1,000,000 statements in all, counting
  each argument as one. A named number, or one that's passed to an assembly, may have 1,000 digits
  above the line and 1,000 below. A plan that goes over one of these limits is refused.
- A plan may lay out 10,000 pieces, on all of its sheets together. Parts that are "Not on a sheet" don't
  count. A plan with more is refused, at the line of the part that takes it over.
- A plan is also refused once it needs more than 2 GiB of memory or 60 seconds of computing. Waiting for
  input doesn't count. Near these limits, the machine and the order of the lines can decide. No option
  changes any of the limits, and the runtime's trace may come ahead of the message. The report
  counts toward them, so `--group` can take a plan over, if one very long row pads thousands of others.
