# Notes

## Open questions
- **What may be cut when statements conflict?** The spec asks for both a cut list and the conflicts.
  Letting the earlier statement win would be a guess, so a part is held back if any of its sizes
  rests on a statement that's in a conflict. The other parts are listed as usual.
- **What about a size that's above zero, but nearer to 0 than to the tape's first mark,** such as a
  veneer? The spec refuses only zero and less, so it's accepted, and printed exactly, never as 0.

## Rules that must always hold
1. My lengths stay exact. Nothing is rounded until it's printed.
2. Whenever a length is rounded to my tape, I'm told, and it goes to the nearest mark.
3. Reordering equations that agree never changes a dimension.
4. A length that my equations don't settle is never guessed.
5. I'm never told to cut a part with a zero or negative size.
6. Statements that can't all be true are reported, and no others are. I'm never told to cut a size
   that rests on one of them.
7. Each use of an assembly has its own unknowns, which never leak into another's.
