# cutlist

Describe a cabinet's parts by how they relate, in any order, and get a cut list. If the plywood turns
out thinner than its label, change one line. It also tells you which lengths are still free, and
which statements conflict.

    stet build -o tmp/cutlist
    tmp/cutlist examples/cabinet.plan

With no file, it reads standard input. `--steps` also shows what each statement settled when it was
met. It exits with 0 if the plan is finished, 1 if anything is free, refused or in conflict, 2 if
the plan can't be read or is too large, and 3 if the output couldn't be written.

## A plan

    let ply = 18mm, height = 36in, depth, gap
    number shelves = 2
    part side: 2 of height by depth by ply
    part divider: gap by 6in by ply
    (shelves + 1) * gap + (shelves + 2) * ply = height

prints

    Cut list
      Qty  Part     Length         Width  Thickness
        1  divider  11 1/16in [1]  6in    11/16in [2]

    Lengths
      ply     11/16in [2]
      height  36in
      gap     11 1/16in [1]

    Rounded to the nearest 1/16in
      [1]  11 1/16in  from exactly 280.8mm  up by about 0.0074in
      [2]  11/16in    from exactly 18mm     down by about 0.021in

    Not on the cut list
      side  waiting  width is still free

    Still free, for want of 1 equation
      depth       could be anything
      side.width  = depth

## The language

Each statement takes one line, and `#` starts a comment. A name can be used above its declaration.

| Statement | What it does |
|-|-|
| `let gap, ply = 18mm` | Declares unknown lengths, each with an equation if you like. |
| `a + 2 * ply = b = 30in` | Says that lengths are equal. Unknowns can be on any side. |
| `number shelves = 3` | Names a plain number, for use as a count or a factor. |
| `part door: 2 of height by ? by ply` | Adds a part, with the unknowns `door.length`, `door.width` and `door.thickness`. `?` leaves a size to other equations, and `2 of` is optional. |
| `assembly drawer(opening) {` … `}` | Defines statements to reuse. Each use gets its own copy of the names that are declared inside. It can also see the names at the top of the plan. |
| `use top: 2 of drawer(inside)` | Uses an assembly, whose names become `top.runner`, `top.front.width` and so on. An argument is a length, known or not, or a number. |
| `tape 1/32in` | Sets the unit and the step to print in. Without it, that's 1/16in if the plan has any inches or feet, and otherwise 1mm. |

Lengths are written as `18mm`, `1.8cm`, `2m`, `3/4in`, `1 1/2"` or `6ft`, and can be mixed. They can be
added, subtracted, and multiplied or divided by numbers, with parentheses as usual.

Feet can't be joined to inches by a hyphen with no space on either side, as in `6ft-2in` or
`5 ft-6 1/2"`. That could be a sum or a subtraction, so the plan is refused. Write `(6ft + 2in)` or
`6ft - 2in`. Every other hyphen subtracts, as in `6ft -2in`, `6ft-2ft`, `24in-1ft` and `6ft-254mm`.

Arguments may rest on each other, as in `use l: box(900mm - r.opening)` with `use r: box(l.opening)`,
which makes both openings 450mm. An argument that rests on itself, directly or through a ring of
others, is a length, and its equation on the `use` line is solved like any other. A `number` can't rest
on itself, even by way of an argument.

A part stays off the cut list, with the reason, if one of its sizes is free, is zero or less, or rests
on a statement that's in a conflict. For this, each equation on a `let` line, each size on a `part`
line and each argument of a `use` is a statement of its own.

## What's proved, and what isn't

The proofs start from the equations that a plan's text was turned into, and stop at the exact sizes
that the report is written from. They cover every run that prints a report. The main claims
are on `work_out`, in src/outcome.stet.

- Adding, subtracting, multiplying and dividing fractions is exact, at any size. That a common
  factor really divides both numbers is checked each time a fraction is reduced.
- Each size on the cut list is above zero, and is the value of that part's own `length`, `width` or
  `thickness`. No two unknowns have the same full name.
- Nothing is guessed. Each of those sizes, and every other value or formula, follows from the
  equations that aren't in dispute.
- Those equations have no part in any conflict: whichever others can be true together can also be
  true along with all of them. So no equations that agree with each other rule out a size on the cut
  list.
- A conflict is found just when the equations can't all be true, and the ones that it names really
  can't.
- A length is left free only if it could change and upset no equation, and is in dispute only if the
  plan has a conflict. Every part whose sizes are known and above zero is on the cut list.
- Reordering equations that agree doesn't change which lengths the solver settles, or their values,
  and it calls none of them a conflict.
- A reading on the tape is at the nearest mark, and a tie goes away from zero. A length that's less
  than half a step from zero is left as it is, so none reads as zero or changes its sign.

These are only tested:

- Turning a plan's text into equations and parts: units, arithmetic, counts, which equations form a
  chain, which arguments are in a ring, and which unknown a name means inside an assembly. So it's
  only tested that `6ft-2in` is refused, that one use's unknowns never leak into another's, and that
  moving a plan's lines just reorders its equations. Generated plans with nested assemblies and with
  rings are compared with separate models, and shuffled.
- That fractions are kept in lowest terms, which telling a whole count or an exact reading relies on.
- That a conflict names no spare statement, that no more is put in dispute than has to be, and how
  far off a conflict is. These are compared with a separate model, on generated equations.
- The exit code, and writing the report, including `--steps`, which statements a conflict quotes, and
  that every rounding has a footnote. On generated plans and tapes, the printed lengths, footnotes and
  formulas are read back and compared with the model.
- That a damaged copy of the example doesn't crash or hang the program, and that a plan over one of
  the limits in NOTES.md is refused. The test of the time limit is in slow/, and is run by hand.

A plan that needs more than 2 GiB of memory or 60 seconds of computing is stopped, with exit code 2
and no report. The last line on standard error says which, after a trace from the runtime. 20,000 uses
of an assembly take about a second. A chain of lengths that each rest on the last takes memory by its
square, about 200 MB for 2,000. With a part on each link, a chain or a ring of arguments also takes
time by its cube, about 3 seconds for 1,000.
