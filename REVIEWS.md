# Reviews

## 2027-01-07, at bb99311

I found one small bug, in what the report says of a conflict. I found no wrong size, count, layout or
exit code, and no panic.

### What I tried

- 6,000 drawn plans against a new model in exact fractions. They had assemblies, rings, hidden names,
  conflicts, two sheets and seven tapes, and each ran twice, shuffled: plain, and with `--group --steps`.
  The sizes, counts, footnotes, shared rows, strips, known lengths and exit codes all agreed.
- About 50 ways to write a length (hyphens, mixed numbers, commas, no-break spaces), names in other
  scripts, and chains that meet conflicts and repeats.
- The example cut short at each byte, given twice, in UTF-16, through a link and a named pipe, and after
  a wait of 65 seconds. Its report piped back in, a folder for a file, and a closed or full output.
- Both sides of the limits on parentheses and pieces, 200,000 uses, 1,000 equal or graduated gaps, 150
  equations that each have all 150 unknowns, and 20,000 conflicts.

### Bugs

1. **Moving a declaration changes which length is in dispute.** This is minor, since nothing wrong is cut.

       let a
       let b
       a = b + 1in
       a = b + 2in

   The right answer has the same lengths in dispute whichever `let` comes first. NOTES.md says that the
   order of the lines decides which statement is called "off", "but not which lengths are in dispute".
   The program prints `b  in dispute` and `a  could be anything`. With the first two lines swapped, it
   prints `a  in dispute` and `b  could be anything`. Add `part p: a by 1in by 1in`, and its reason
   changes too, from `length is still free` to `length is in dispute`.

### For the owner to decide

I saw each of these. They look deliberate, and all but the third are in README.md or NOTES.md, but they
could hurt a user. The likeliest to waste wood come first.

1. **A cabinet that can't be built is called finished,** since only a part's sizes have to be above zero.
   With `let height = 6in, gap`, `part shelf: 9 of 20in by 10in by 3/4in` and
   `10 * gap + 9 * shelf.thickness = height`, it says to cut nine shelves and exits with 0. The only sign
   is `gap  -1/16in [1]` among the lengths. Should a negative length get a warning?
2. **A forgotten `use` leaves parts out without a word.** A plan with a side and an `assembly drawer` that
   is never used lists just the side and exits with 0, even if the drawer has undeclared names. Should
   the report name unused assemblies?
3. **Dividing by a fraction depends on how it's written.** `30in / 0.75` is 40in and `30in / 1 1/2` is
   20in, but `30in / 3/4` is 2 1/2in, as it divides by 3 and then by 4. That's the usual arithmetic, but
   elsewhere a plan's `3/4` reads as one amount. Should it be refused, as `6ft-2in` is?
4. **A shared row's footnote can seem to cover a part that it isn't for.** This sharpens the open question
   in NOTES.md. With `--group`, `part a: 12in by 6in by 3/4in` and `part b: 12.03in by 6in by 3/4in` give
   `1 of a, 1 of b  12in [1]`, and `[1]  12in  from exactly 12 3/100in`. Nothing shows that `a` is exactly
   12in. Parts of 17mm and 18mm stock with no `from` also share a row on an inch tape, with two footnotes.
5. **It can say to buy a sheet too many.** On a 96in by 48in sheet with no kerf, 2 pieces of 96in by 20in
   and 4 of 96in by 14in give "Buy 3 sheets", where 2 would do. README.md warns of this, but the report
   doesn't.
6. **One shared row widens all the others.** Ten cabinets with the same sides make the cut list 201
   columns wide, so each row wraps in a terminal. At the extreme, 10,000 matching parts beside 10,000
   others exit with 0 without `--group`, and with 2 and no report with it, though the ticket says that
   the exit code is the same.
7. **Very long chains are refused.** 1,000 uses that each take the last one's argument, with a part in
   each, take 3 seconds, and 3,500 are stopped at 60. A chain of 5,000 numbers is accepted from the top
   down, and refused from the bottom up. No real cabinet comes near either.

## 2027-01-07, at 2f33778

A second look at the same code, where the review above didn't go. I found two small bugs, both in what's
said of an unfinished plan. I found no wrong size, count or exit code, and no panic.

### What I tried

- 6,000 drawn plans against a new model of the report's explanations: the line at which `--steps` says
  each thing is settled, each formula (also pasted back into its plan), how far off each conflict is and
  whether it needs every statement it quotes, and each footnote's direction and amount. They had rings,
  mixed units and six tapes, including cm, m and ft, and half allowed chains. Only bug 1 disagreed.
- 30,000 copies of one plan with a word or a line changed, moved or doubled. About 2,000 gave a report,
  and each of the rest gave one message with a line number.
- Odd options and file names, a terminal, a closed input, `<(…)`, a deleted working folder, one
  processor, and an output file that hits a size limit.
- Names that are also units, a name hidden in an outer assembly, and 999 parentheses with operators in each.
- 5,000 kinds of sheet, 50,000 assemblies, a sum of 2,000 parts, 400 lengths in a fixed ratio, and a row of
  300 cabinets that all conflict. None took 2 seconds.

### Bugs

1. **A conflict that has a chain in it can blame statements that it doesn't need.**

       let rail = 10in
       let left = rail, right
       10in = left = right
       right = 12in

   Lines 3 and 4 can't both be true, whatever the others say, so the right answer gives just line 3 as
   the reason that line 4 is off. README.md says that a conflict needs all the statements that it quotes.
   The program prints `is off by 2in, given` and then lines 1, 2 and 3. Taking out the equations on lines
   1 and 2 leaves the same conflict, off by the same 2in. By the rule for chains in NOTES.md, those two
   could fairly be listed under "These lead to the same conflicts by another way", but not as needed.

2. **The length that's called free isn't always the one that NOTES.md says.** This is very minor, since
   the formula is true either way.

       part top: ? by 1in by 1in
       use a: box
       assembly box {
         let x = top.length
       }

   NOTES.md says that it's the one "declared first, with the top level ahead of assemblies", which is
   `top.length` on both counts. The program prints `a.x  could be anything` and `top.length  = a.x`.
   Likewise, if `box` has `part p: ? by 1in by 1in`, and its `use` comes before
   `part top: a.p.length by 1in by 1in`, then `a.p.length` is called free ahead of the top level's length.

### For the owner to decide

I saw each of these, and none is in the list above. The likeliest to waste wood come first.

1. **A strip doesn't say that a piece needs a second rip.** With
   `sheet b: 96in by 48in by 3/4in, kerf 1/8in`, `part side: 30in by 12in from b` and
   `part shelf: 30in by 11 1/2in from b`, the one strip is `12in  1 of side, 1 of shelf`. Ripping and
   crosscutting, as README.md says to, leaves the shelf 1/2in too wide. Only the cut list shows its width.
   Should narrower pieces be marked?
2. **The usual thin plywood reads as its label.** `let ply = 23/32in` is halfway between two sixteenths,
   so on the default tape it's printed as `3/4in [1]`, and only the footnote has 23/32in. With `--group`,
   it shares a row with true 3/4in stock if neither has a `from`. NOTES.md says that thicknesses are
   rounded, but this is the spec's own case. Should they be printed exactly?
3. **An inner assembly passes over the names of the one that uses it.** With `let ply = 18mm` at the top,
   and `let ply = 12mm` and `use d: drawer` in a cabinet's assembly, the drawer's `ply` is 18mm, and the
   exit code is 0. That's what README.md describes. Should it warn when both have the name?
4. **Two slips that are usually refused can give a wrong size and exit code 0.** `2x` is refused, but with
   `let m = 1/2in`, `20in + 2m` adds two meters and gives 98 3/4in. `1-1/2in` is refused, but after
   `number ratio = 1-1/2`, `ratio * 10in` is 5in, where a builder would mean 15in.
5. **One inch puts a metric plan on an inch tape.** With a sheet in mm and `kerf 1/8in`, a part of 720mm by
   560mm is listed as `28 3/8in [1]` by `22 1/16in [2]`. README.md says so, and `tape 1mm` mends it.
6. **Some fair plans are refused by rules that no page gives.** A count of 0 refuses the whole plan, so
   an assembly with `shelves of …` can't be used with no shelves. A name can't have a combining mark, as
   in `चौड़ाई`, `กว้าง` or an `ö` that's saved as two characters. A Latin-1 `°` in a comment gives "the plan
   isn't UTF-8 text", with no line number.
