# cutlist

Describe a cabinet's parts by how they relate, in any order, and get a cut list. If the plywood turns
out thinner than its label, change one line. It also tells you which lengths are still free, and
which statements conflict.

    stet build -o tmp/cutlist
    tmp/cutlist examples/cabinet.plan

With no file, it reads standard input. `--steps` also shows what each statement settled when it was
met. It exits with 0 if the plan is finished, 1 if anything is free, refused or in conflict, 2 if
the plan can't be read, and 3 if the output couldn't be written.

## A plan

    let ply = 18mm, height = 36in, depth, gap
    number shelves = 2
    part side: 2 of height by depth by ply
    part divider: gap by 6in by ply
    (shelves + 1) * gap + (shelves + 2) * ply = height

prints

    Cut list
      Qty  Part     Length         Width  Thickness
        1  divider  11 1/16in [1]  6in    11/16in [2]

    Lengths
      ply     11/16in [2]
      height  36in
      gap     11 1/16in [1]

    Rounded to the nearest 1/16in
      [1]  11 1/16in  from exactly 280.8mm  up by about 0.0074in
      [2]  11/16in    from exactly 18mm     down by about 0.021in

    Not on the cut list
      side  waiting  width is still free

    Still free, for want of 1 equation
      depth       could be anything
      side.width  = depth

## The language

Each statement takes one line, and `#` starts a comment. A name can be used above its declaration.

| Statement | What it does |
|-|-|
| `let gap, ply = 18mm` | Declares unknown lengths, each with an equation if you like. |
| `a + 2 * ply = b = 30in` | Says that lengths are equal. Unknowns can be on any side. |
| `number shelves = 3` | Names a plain number, for use as a count or a factor. |
| `part door: 2 of height by ? by ply` | Adds a part, with the unknowns `door.length`, `door.width` and `door.thickness`. `?` leaves a size to other equations, and `2 of` is optional. |
| `assembly drawer(opening) {` … `}` | Defines statements to reuse. Each use gets its own copy of the names that are declared inside. It can also see the names at the top of the plan. |
| `use top: 2 of drawer(inside)` | Uses an assembly, whose names become `top.runner`, `top.front.width` and so on. An argument is a length, known or not, or a number. |
| `tape 1/32in` | Sets the unit and the step to print in. Without it, that's 1/16in if the plan has any inches or feet, and otherwise 1mm. |

Lengths are written as `18mm`, `1.8cm`, `2m`, `3/4in`, `1 1/2"` or `6ft`, and can be mixed. They can be
added, subtracted, and multiplied or divided by numbers, with parentheses as usual.

A part stays off the cut list, with the reason, if one of its sizes is free, is zero or less, or rests
on a statement that's in a conflict.

## What's proved, and what isn't

These are proved for every run that finishes without a crash:

- Adding, subtracting, multiplying and dividing fractions is exact, at any size. That a common factor
  really divides both numbers is checked each time a fraction is reduced.
- The solver never guesses. Each value or formula that it gives follows from the equations it names.
- The solver leaves a length without a value only if it could change and upset no equation.
- The equations that the solver names in a conflict really can't all be true.
- Reordering equations that agree doesn't change which lengths the solver settles, or their values,
  and it calls none of them a conflict.
- A part passes the check for the cut list just when all its sizes are known and above zero.
- A reading on the tape is within half a step of the exact length, and a length above zero never
  reads as zero or less.

These are only tested:

- Turning a plan's text into equations, including units and each assembly's own unknowns.
- That every conflict is found, that it names no spare statement, and which lengths it puts in
  dispute. These are compared with a separate model, on generated equations.
- Writing the report from the solver's answers, including that a reading is on a mark, that every
  rounding has a footnote, and how far off a conflict is.
- That no plan crashes or hangs the program. 20,000 uses of an assembly take about a second. A chain
  of lengths that each rest on the last takes memory by its square, about 200 MB for 2,000.
