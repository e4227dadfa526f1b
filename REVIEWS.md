# Reviews

## 2027-01-07, at bb99311

I found one small bug, in what the report says of a conflict. I found no wrong size, count, layout or
exit code, and no panic.

### What I tried

- 6,000 drawn plans against a new model in exact fractions. They had assemblies, rings, hidden names,
  conflicts, two sheets and seven tapes, and each ran twice, shuffled: plain, and with `--group --steps`.
  The sizes, counts, footnotes, shared rows, strips, known lengths and exit codes all agreed.
- About 50 ways to write a length (hyphens, mixed numbers, commas, no-break spaces), names in other
  scripts, and chains that meet conflicts and repeats.
- The example cut short at each byte, given twice, in UTF-16, through a link and a named pipe, and after
  a wait of 65 seconds. Its report piped back in, a folder for a file, and a closed or full output.
- Both sides of the limits on parentheses and pieces, 200,000 uses, 1,000 equal or graduated gaps, 150
  equations that each have all 150 unknowns, and 20,000 conflicts.

### Bugs

1. **Moving a declaration changes which length is in dispute.** This is minor, since nothing wrong is cut.

       let a
       let b
       a = b + 1in
       a = b + 2in

   The right answer has the same lengths in dispute whichever `let` comes first. NOTES.md says that the
   order of the lines decides which statement is called "off", "but not which lengths are in dispute".
   The program prints `b  in dispute` and `a  could be anything`. With the first two lines swapped, it
   prints `a  in dispute` and `b  could be anything`. Add `part p: a by 1in by 1in`, and its reason
   changes too, from `length is still free` to `length is in dispute`.

### For the owner to decide

I saw each of these. They look deliberate, and all but the third are in README.md or NOTES.md, but they
could hurt a user. The likeliest to waste wood come first.

1. **A cabinet that can't be built is called finished,** since only a part's sizes have to be above zero.
   With `let height = 6in, gap`, `part shelf: 9 of 20in by 10in by 3/4in` and
   `10 * gap + 9 * shelf.thickness = height`, it says to cut nine shelves and exits with 0. The only sign
   is `gap  -1/16in [1]` among the lengths. Should a negative length get a warning?
2. **A forgotten `use` leaves parts out without a word.** A plan with a side and an `assembly drawer` that
   is never used lists just the side and exits with 0, even if the drawer has undeclared names. Should
   the report name unused assemblies?
3. **Dividing by a fraction depends on how it's written.** `30in / 0.75` is 40in and `30in / 1 1/2` is
   20in, but `30in / 3/4` is 2 1/2in, as it divides by 3 and then by 4. That's the usual arithmetic, but
   elsewhere a plan's `3/4` reads as one amount. Should it be refused, as `6ft-2in` is?
4. **A shared row's footnote can seem to cover a part that it isn't for.** This sharpens the open question
   in NOTES.md. With `--group`, `part a: 12in by 6in by 3/4in` and `part b: 12.03in by 6in by 3/4in` give
   `1 of a, 1 of b  12in [1]`, and `[1]  12in  from exactly 12 3/100in`. Nothing shows that `a` is exactly
   12in. Parts of 17mm and 18mm stock with no `from` also share a row on an inch tape, with two footnotes.
5. **It can say to buy a sheet too many.** On a 96in by 48in sheet with no kerf, 2 pieces of 96in by 20in
   and 4 of 96in by 14in give "Buy 3 sheets", where 2 would do. README.md warns of this, but the report
   doesn't.
6. **One shared row widens all the others.** Ten cabinets with the same sides make the cut list 201
   columns wide, so each row wraps in a terminal. At the extreme, 10,000 matching parts beside 10,000
   others exit with 0 without `--group`, and with 2 and no report with it, though the ticket says that
   the exit code is the same.
7. **Very long chains are refused.** 1,000 uses that each take the last one's argument, with a part in
   each, take 3 seconds, and 3,500 are stopped at 60. A chain of 5,000 numbers is accepted from the top
   down, and refused from the bottom up. No real cabinet comes near either.
