# Notes

## Open questions about the spec
1. Should a repeated row's own `(RS)` or `(WS)` count? Today a `Repeat` line goes on from the side
   that faces me. So after `Row 1 (RS)`, `Row 2` and `Row 3`, `Repeat rows 1-2` has row 1 on the wrong
   side, and "ending with a RS row" stops after row 2. The editor could flag that instead. Nor does
   `Repeat rnds 1-2 twice` turn to the right side, so a flat row after it may need its mark.

## Rules that must always hold
1. A full row is accepted only if it uses exactly the stitches that the row before left, in every
   size, and a row that does so is never refused.
2. When a repeat doesn't divide evenly, I'm told the true remainder, and the counts I'm offered are
   the nearest that work.
3. Editing one size's number never changes another size's counts, chart or exported pattern.
4. An exported pattern adds up, and knits the same as that size of my pattern.
5. A line that the editor can't understand is pointed out, and never skipped.
6. What I've typed isn't lost without my say.
7. For any size of an uneven row, I can read its remainder and nearest counts in full by choosing
   that size, on any terminal of at least 80 by 24.
8. A size that adds up never pushes another size's problem off the screen, unless it's the one that
   I chose.
9. In my pattern and in its exports, a lone step that runs to the end or "to last" after other steps
   is always marked off, unless it's a numberless k, p, sl or bo.
10. After a length that adds up, the margin's count is right wherever the line lets the knitter stop.
11. An export's key explains every stitch and way of working that its rows use.

## Other rules
- A short row may leave stitches unworked, but can't use more than there are.
- `k` or `p` with no number is one stitch, or the whole row if it's the only step, as in `knit, turn`.
  After other steps, it can't come just before a turn.
- Sizes are written as `40 (44, 48)`, `40 [44, 48]` or `[40, 44, 48]`. A bracket that holds only
  numbers is for sizes, and any other is a repeat.
- `(k1, p1) 3 times` is worked 3 times in all. After the word "repeat" the number counts further
  times, with or without "more".
- Every line is an instruction or a `#` note. Any other prose is a problem.
- A list needs one number for each size. A lone number in brackets is left as text, unless there are
  two sizes, or it follows a number in a pattern with several.
- A list can't come straight after another number, unless it counts times or stitches. So
  `4 1/2 (5, 6) in` and `1,200 (900, 950) m` are problems, and need `4½` or `4.5`, and `1200`.
- A number that's deleted is a problem for its size alone.
- A row's number, or one that's joined to a stitch, is never a number of times. So in
  `Repeat rows 1-2 (4, 5) more times` and `k2 (4, 5) times`, the first size's number is missing.
- A pattern with no `Sizes:` line has one size. Size names have to differ in more than case and
  punctuation, since they name files. If two don't, neither size is exported.
- One part of a row, at most, runs "to end" or "to last", and it may fit no times. Markers are
  accepted but not tracked, so "to marker" is a problem. So is `m` with no number, as in `sl m`.
- A stitch of your own can't take a standard stitch's name, or a word such as `turn`, `rep` or `row`.
  If it's defined again, later lines and the export's key take the new definition.
- `psso` passes the latest slipped stitch that has another stitch after it. `p2sso` needs its two
  to be written as `sl2`, and a second `psso` needs a `sl1` of its own.
- `bo3` uses 3 stitches and makes none. The stitch that's then on the right needle counts as the
  first of the next step.
- After a short row, the next row starts on the stitches just worked. The margin and a written count
  are for all the stitches on both needles.
- A `Cast on` line starts a new piece, so the last has to end in `Bind off`, `Fasten off` or `Hold`.
  Within a row, `co5` adds stitches.
- `Repeat rows` takes the latest rows with those numbers, which must be in order, with nothing
  knitted between them. It never takes rounds, and `Repeat rounds` never takes rows.
- A whole pass of rows that are repeated to a length mustn't change the count, and if it does, that's
  what is explained. A length may say what's measured, from where, and that it ends on a side or on
  the repeat's last row. Any other words are a problem.
- A length straight after a short row is refused, and asks for a full row first, unless a pass leaves
  the needles as they were. After a full row, it's refused if its last row leaves stitches unworked.
- After a length that names no side, the next row is on the side that the repeat began on.
- When a length ends on a side, its rows take turns, from the side that faces me as it begins. So if
  they're odd in number, each can fall on either side. Its rounds are on the right side unless they're
  marked `(WS)`.
- After an uneven row, counting goes on with its left-over stitches carried along. After a line that
  can't be read, or a range or repeat that goes wrong, it stops until the next cast-on.
- The first row of a piece is on the right side unless it's marked `(WS)`, and so is every round. A
  range is charted as its first row, and a `Repeat` as a line of text.
- Empty needles are a problem at the start of a line, but not part way through a range or a repeat.
- Counts above 2^56 on one needle, and repeats nested about 100 deep, are reported as problems.
- If the sizes don't fit in three quarters of the screen, the margin shows those around the chosen one.
- Only the chosen size's explanation is ever cut, and only if it overflows the panel by itself. Its
  name is then cut first.
- While a problem is left out of the panel, so is every size that adds up, but for the chosen one.
- Sizes with the same explanation share it, and it names as many of them as there's room for.
- Export uses the text on the screen, and replaces earlier exports. A size with a problem is named
  and skipped, and its earlier export is left as it was. So is one whose file is the pattern itself.
- An export's key has each stitch, way of working it and wrap once, and none that the size doesn't
  work. `kwise` and `knitwise` are each listed as they're written, as are `pwise` and `purlwise`. A
  stitch of your own is explained by its note, or else by what it uses and makes.
- Saving asks first if another program has changed the file. Any kind of line break ends a line, and
  is saved as LF.
- If the terminal closes or a signal ends the editor, unsaved changes go to NAME.unsaved in the
  export folder, or to NAME.unsaved-2 and so on. The editor names them all when it opens the pattern.
