# Notes

## Open questions about the spec
- **What is a "full" row?** It's taken to be any row that doesn't end in `turn` or `w&t`. Those are
  short rows, which may leave stitches unworked but can't use more than there are.
- **Which brackets hold sizes?** Designers write `40 (44, 48)`, `40 [44, 48]` and `[40, 44, 48]`, so
  all are accepted. A bracket that holds only numbers is for sizes, and any other is a repeat.
- **Does "repeat 3 times" include the first time?** `(k1, p1) 3 times` is worked 3 times in all.
  After the word "repeat" the number counts further times, with or without "more".

## Rules that must always hold
1. A full row is accepted only if it uses exactly the stitches that the row before left, in every
   size, and a row that does so is never refused.
2. When a repeat doesn't divide evenly, I'm told the true remainder, and the counts I'm offered are
   the nearest that work.
3. Editing one size's number never changes another size's counts, chart or exported pattern.
4. An exported pattern adds up, and knits the same as that size of my pattern.
5. A line that the editor can't understand is pointed out, and never skipped.
6. What I've typed isn't lost without my say.
