# cutlist

`cutlist` is a command that works out the sizes of a cabinet's parts. You write a plan that says how the
parts relate, in any order, and it prints a cut list. If the plywood turns out thinner than its label,
you change one line and run it again. It can also tell you how many sheets to buy and how to cut them up.

The working out is proved, while reading the plan and printing the report are only tested.
[What's proved, and what isn't](#whats-proved-and-what-isnt) has the details.

## A first plan

This plan is in examples/bookcase.plan. Each part has a length, a width and a thickness. The plan never
says how large the gap is, but its last line settles that.

    # A bookcase with four shelves, and equal gaps between them.
    let ply = 18mm, width = 800mm, height = 900mm, depth = 300mm
    let gap

    part side: 2 of height by depth by ply
    part shelf: 4 of width - 2 * ply by depth by ply
    3 * gap + 4 * ply = height

Build the program and run it on the plan, from the top of this project:

    stet build -o tmp/cutlist
    tmp/cutlist examples/bookcase.plan

It prints this report:

    Cut list
      Qty  Part   Length  Width  Thickness
        2  side   900mm   300mm  18mm
        4  shelf  764mm   300mm  18mm

    Lengths
      ply     18mm
      width   800mm
      height  900mm
      depth   300mm
      gap     276mm

If you change `ply` to `17mm`, the shelves become 766mm long. There's a larger plan, with drawers and
in inches, in examples/cabinet.plan.

## Running it

The program reads the file that you name, or standard input if you name none. With `--steps`, it also
shows what each statement settled when it was met. With `--group`, it puts parts of the same size on one
row.

It exits with 0 if the plan is finished, and with 1 if anything is free, refused, below zero, in conflict
or left off its sheet. It exits with 2 if the plan can't be read or is too large, and with 3 if the output
couldn't be written.

## The language

A plan is UTF-8 text. Each statement takes one line, and `#` starts a comment. A name can be used above
its declaration.

| Statement | What it does |
|-|-|
| `let gap, ply = 18mm` | Declares unknown lengths, each with an equation if you like. |
| `a + 2 * ply = b = 30in` | Says that lengths are equal. Unknowns can be on any side. |
| `number shelves = 3` | Names a plain number, for use as a count or a factor. |
| `part door: 2 of height by ? by ply` | Adds a part, with the unknowns `door.length`, `door.width` and `door.thickness`. `?` leaves a size to other equations, and `2 of` is optional. |
| `sheet birch: 96in by 48in by 18mm, kerf 1/8in` | Declares a kind of sheet, with the unknowns `birch.length`, `birch.width`, `birch.thickness` and `birch.kerf`. Each needs a length or a `?`. The kerf is what the saw removes. It can't be inside an assembly. |
| `part side: 2 of height by depth from birch` | Stands for `by birch.thickness`, and also lays the part out on that sheet, even from inside an assembly. |
| `assembly drawer(opening) {` … `}` | Defines statements to reuse. Each use gets its own copy of the names that are declared inside. It can also see the names at the top of the plan. |
| `use top: 2 of drawer(inside)` | Uses an assembly, whose names become `top.runner`, `top.front.width` and so on. An argument is a length, known or not, or a number. |
| `tape 1/32in` | Sets the unit and the step to print in. Without it, that's 1/16in if the plan has any inches or feet, and otherwise 1mm. |

Lengths are written as `18mm`, `1.8cm`, `2m`, `3/4in`, `1 1/2"` or `6ft`, and can be mixed. They can be
added, subtracted, and multiplied or divided by numbers, with parentheses as usual.

## Unfinished plans

A length that the plan doesn't settle is never guessed. This plan gives no depth:

    let ply = 18mm, height = 36in, depth, gap
    number shelves = 2
    part side: 2 of height by depth by ply
    part divider: gap by 6in by ply
    (shelves + 1) * gap + (shelves + 2) * ply = height

So the report lists what can be cut already, and says what's missing. As in any report, each length that
had to be rounded to the tape has a footnote.

    Cut list
      Qty  Part     Length         Width  Thickness
        1  divider  11 1/16in [1]  6in    11/16in [2]

    Lengths
      ply     11/16in [2]
      height  36in
      gap     11 1/16in [1]

    Rounded to the nearest 1/16in
      [1]  11 1/16in  from exactly 280.8mm  up by about 0.0074in
      [2]  11/16in    from exactly 18mm     down by about 0.021in

    Not on the cut list
      side  waiting  width is still free

    Still free, for want of 1 equation
      depth       could be anything
      side.width  = depth

A part stays off the cut list, with the reason, if one of its sizes is free, is zero or less, or rests
on a statement that's in a conflict. For this, each equation on a `let` line, each size on a `part`
or `sheet` line and each argument of a `use` is a statement of its own.

A conflict says how far off one statement is, "given" others. It needs every one of those, with a chain
such as `a = b = c` counted as one statement. Any other statements that are in dispute are listed under
"These lead to the same conflicts by another way".

A length under "Lengths" that's below zero, such as the gap between shelves that can't fit, is listed
again with its exact value, after the roundings:

    Below zero
      gap  comes to -3/40in

That makes the exit code 1, but holds back no part. Zero is fine. **A length that you meant to be negative
counts too,** so make it positive and subtract it.

## Sheets

If a part comes `from` a sheet, the report says how many sheets to buy and how to cut them. A plan without
sheets has nothing about them in its report.

    sheet birch: 96in by 48in by 3/4in, kerf 1/8in
    part shelf: 5 of 22in by 12in from birch
    part top: 30in by 20in from birch
    part side: 2 of 30in by 24in from birch

This plan's report has this section after the cut list:

    Buy 2 sheets of birch
      Sheet  Rip   Crosscut
          1  24in  2 of side, 1 of top (rip to 20in)
          1  12in  4 of shelf
          2  12in  1 of shelf

Each row is a strip, which you rip along the sheet's length and then crosscut. A part whose width reads
differently on the tape from the strip's Rip needs a second rip, and is marked with that width.

Because of the grain, a piece's length always runs along the sheet's. Each way, a piece takes up the
larger of its exact size and its reading on the tape, but never more than the sheet's own size. There's
one kerf between neighbors, and none at the edges.

The widest piece goes first, then the longest, and then they go by name. Each is put in the earliest
strip that has enough length left. If none has, it starts a strip on the first sheet that has enough
width left, or else on a new sheet. **This isn't always the fewest sheets.** A plan that would lay out
over 10,000 pieces is refused.

A `from` part that isn't laid out is listed under "Not on a sheet", and its sheet's heading ends with
"so far". The reason is the first of these that applies:

- It says `not on the cut list` if the part can't be cut.
- It says `check birch.length`, `birch.width` or `birch.kerf` if that's free, in dispute, or zero or less.
  A kerf of zero is fine.
- It says `too large for birch` if the part's exact length or width exceeds the sheet's.

## Parts of the same size

Each part has its own row of the cut list, unless you give `--group`. Then parts share a row if their
lengths and their widths read the same on the tape, their thicknesses are exactly equal, and they come
`from` the same sheet or none of them has a `from`. Because of the grain, length and width are never
swapped to make a match.

    Cut list
      Qty  Part                      Length  Width  Thickness
        6  2 of left.side, 4 of end  30in    12in   3/4in
        1  top                       24in    12in   3/4in

Qty is the total. The parts keep their order, and the row stands where its first part would have. A part
that matches no other keeps its plain name. The other sections still name each part by itself, and
`--group` can be given with `--steps`, in either order.

Lengths and widths can read the same without being equal. The row then has a footnote for each one that
was rounded, as in `12in [1] [2]`. To see which part has which exact size, leave out `--group`.
Thicknesses are still printed as they read, so two rows may differ only by a footnote, as `3/4in [1]` for
23/32in does from `3/4in`.

## What's proved, and what isn't

The proofs cover the working out, on every run that prints a report. **Reading your plan and printing
the report are only tested.** So the rules below are proved of the equations, parts and tape that were
read, and of the sizes, rows and strips that the report is written from.

These are proved:

- Adding, subtracting, multiplying and dividing fractions is exact, at any size. That reducing a
  fraction keeps its value is checked each time.
- Each size on the cut list is above zero, and is that part's own length, width or thickness. No two
  unknowns have the same full name.
- Nothing is guessed. Each of those sizes, and every other value or formula, follows from the
  equations that aren't in dispute.
- No size on the cut list rests on an equation that's in a conflict, and no set of your equations that
  agree with each other rules it out.
- A conflict is found if the equations can't all be true, and only then. The equations in each
  conflict really can't be true together. If a chain lets a conflict do without some statements, that
  the rest still conflict is checked each time.
- A length is left free only if the equations don't settle it. Every part whose sizes are known and
  above zero is on the cut list.
- A plan isn't judged finished while a length that goes under "Lengths" is below zero. Which lengths go
  there, the "Below zero" section and the exit code are only tested.
- Nothing is in dispute unless the plan has a conflict. That a conflict holds back no more lengths and
  parts than it has to is only tested.
- Reordering equations that agree doesn't change which lengths are settled, or their values, and
  makes no conflict. Moving other lines, such as a `let`, a `part` or a `use`, is only tested.
- A reading on the tape is at the nearest mark, and a tie goes away from zero. A length that's less
  than half a step from zero is left as it is, so none reads as zero or changes its sign.
- The pieces in a strip fit along the sheet, and the strips on a sheet fit across it, with a kerf
  between neighbors. Each piece has room for its exact size, and for its reading on the tape up to the
  sheet's own size. That it's no wider than its strip is checked as each piece is placed.
- Every piece of a `from` part is laid out exactly once, on its own kind of sheet and at the cut list's
  sizes, unless the part is listed under "Not on a sheet". It's listed only if one of the reasons applies.
- With `--group`, each part on the cut list is in exactly one row, with its full count, and a row's
  total is the sum of its parts' counts.
- Parts share a row only if their lengths and widths read the same on the tape, their thicknesses are
  exactly equal, and they have the same sheet or none. All such parts do share one, as long as fractions
  are kept in lowest terms, which is only tested.

The main claims are on `work_out` in src/outcome.stet, `lay_out` in src/layout.stet, `grouped` in
src/grouping.stet, `narrowed_conflicts` in src/blame.stet, and `is_finished` in src/verdict.stet.

The rest is only tested, mostly by comparing generated plans with a separate model:

- **Reading a plan** is only tested. That covers its units, arithmetic, counts and tape, its chains such as
  `a = b = c`, its rings of arguments, and what each name means, including the sheet after `from`. So it's
  only tested that `6ft-2in` and `1-1/2` are refused, and that one use's unknowns never leak into another's.
- **Printing the report** is only tested, including `--steps`, and so is the exit code. So it's only tested
  that every rounding has a footnote, even in a shared row, that a strip's printed Rip is wide enough for
  its pieces, and that following its row gives each piece the width on the cut list.
- Tests check **which layout you get.** That's the strip and the sheet that each piece goes on, and so how
  many sheets to buy, and that moving lines doesn't change them. They also check that a piece takes up no
  more room than it needs, and which reason is given for a part that's left off.
- Tests check **the order of shared rows** and of the parts in them, and that `--group` changes nothing in
  the other sections but the footnotes' numbers.
- Tests check **what's said of a conflict,** which is the statements that it quotes, that it needs all of
  them, and how far off it is.
- Tests check that **fractions are kept in lowest terms.** Telling that a count is whole, or that a length
  is exactly on a mark, relies on this too.
- Tests try **damaged and oversized plans.** A damaged copy of examples/cabinet.plan doesn't crash or hang
  the program, and a plan over one of the limits is refused. The test of the time limit is in slow/, and
  is run by hand.

## Fine points

### Hyphens

Feet can't be joined to inches by a hyphen with no space on either side, as in `6ft-2in` or
`5 ft-6 1/2"`. That could be a sum or a subtraction, so the plan is refused. Write `(6ft + 2in)` or
`6ft - 2in`. Nor can a whole number be joined in that way to a fraction that has no unit, as in `1-1/2`
or even `w/2-1/2*ply`. Write `1 1/2` or `1 - 1/2`.

Every other hyphen subtracts, as in `6ft -2in`, `6ft-2ft`, `24in-1ft` and `6ft-254mm`. **So a space or a
unit gets past that check:** `1 -1/2` is a half, and `w/2-1/2in` is half an inch less than `w/2`.

### Numbers and names

- `30in / 3/4` divides twice, by 3 and then by 4. To divide by three quarters, write `30in / (3/4)`.
- `2m` is two meters, even after `let m`. To multiply, write `2 * m`.
- A count has to be a whole number, and at least 1.
- A name can't have a combining mark, such as an accent that's saved apart from its letter.
- `sheet`, `kerf` and `from` can also be used as names.

### Assemblies

An assembly sees its own names, and then those at the top of the plan. It doesn't see the names of an
assembly that uses it.

Arguments may rest on each other, as in `use l: box(900mm - r.opening)` with `use r: box(l.opening)`,
which makes both openings 450mm. An argument that rests on itself, directly or through a ring of
others, is a length, and its equation on the `use` line is solved like any other. A `number` can't rest
on itself, even by way of an argument.

### Very large plans

A plan that needs more than 2 GiB of memory or 60 seconds of computing is stopped, with exit code 2
and no report. The last line on standard error says which, after a trace from the runtime. 20,000 uses
of an assembly take about a second. A chain of lengths that each rest on the last takes memory by its
square, about 200 MB for 2,000. With a part on each link, a chain or a ring of arguments also takes
time by its cube, about 3 seconds for 1,000. Laying out 10,000 pieces takes about half a second.

Finding which statements a conflict needs takes longer if its chains repeat other statements: about half
a second for one conflict that runs through 1,000 such chains, and 10 seconds for 300 through 300 each.

Every row of the cut list is padded to the longest, so with `--group`, 5,000 parts on one row beside
5,000 other rows make a report of about 470 MB, and 10,000 of each go over the limit on memory.

## Working on the program

Run `stet test --scripts` to test it, and `stet prove` to prove its claims. NOTES.md has the rules that
must always hold, and the small ones that this page leaves out.

`report_on` in src/report.stet takes a plan through these stages:

1. src/parser.stet and src/line_reader.stet read the text into statements.
2. src/design.stet turns those into unknowns and equations. A statement that equates lengths is called an
   assertion there, and it's what a conflict is blamed on.
3. src/outcome.stet has the equations solved, and decides which parts can be cut.
4. src/layout.stet lays parts out on their sheets, and src/verdict.stet decides whether the plan is finished.
5. src/report.stet writes the sections, with the rows from src/grouping.stet and the conflicts from
   src/blame.stet.

Each file of tests in src/ is named for its module or its subject, and the `drawn_` ones are for generated
plans. The scripts in test/ run the built program.
