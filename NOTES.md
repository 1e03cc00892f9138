# Notes

## Rules that must always hold
1. A full row is accepted only if it uses exactly the stitches that the row before left, in every
   size. A row that does so is never refused, unless it has a problem at a marker or is beyond the
   limits for markers.
2. When a repeat doesn't divide evenly, in a whole row or at a marker, I'm told the true remainder, and
   the counts that I'm offered are the nearest at which it comes out even.
3. Editing one size's number never changes another size's counts, chart or exported pattern. The one
   exception is that a first size's number such as `14-1/2` is a problem in every size until it's mended.
4. An exported pattern adds up, and knits the same as that size of my pattern, with the same stitches
   between the same markers. A number of times in it is right every time that its row is worked, and
   wherever the pattern lets the knitter stop.
5. A line that the editor can't understand is pointed out, and never skipped.
6. What I've typed isn't lost without my say.
7. For any size of an uneven row, I can read its remainder and nearest counts in full by choosing
   that size, on any terminal of at least 80 by 24.
8. A size that adds up never pushes another size's problem off the screen, unless it's the one that
   I chose.
9. In my pattern and in its exports, a lone step that runs to the end, "to last" or to a marker after
   other steps is always marked off, unless it's a numberless k, p, sl or bo.
10. After a line that adds up, the margin's count is right, and every stitch and marker is where a knitter
    who followed it would have it, wherever a length lets them stop. After a turn, markers come in the
    order that the knitter meets them.
11. An export's key explains every stitch and way of working that its rows use.
12. No number freezes the editor.
13. No export has part of another size's number, outside README.md's limits.

## Other rules
### Sizes
- Sizes are also written as `40 [44, 48]` or `[40, 44, 48]`. A bracket that holds only numbers is for
  sizes, and any other is a repeat. In and around it, a tab, a no-break space or a thin space is a space.
- A list needs one number for each size, and one that's deleted is a problem for its size alone. A lone
  number in brackets is left as text, unless there are two sizes, or it follows a number in a pattern with
  several.
- A list can't come straight after another number, unless it counts times or stitches. So
  `1,200 (900, 950) m` is a problem, and needs `1200`. A split fraction is one whatever it counts.
- A minus sign on a list's first number is a problem in every size. A dash isn't one if it's an em dash, is
  joined to the word or number before it, has a space after it, or is in a range of rows or before a written
  count. `-[2, 4, 6]` gives every size the sign.
- At a row's end, after a space and a stitch that's joined to its number, a number for every size and
  then "sts" is the written count. Anywhere else, it's one number too many.
- A row's number, or one that's joined to a stitch, is never a number of times. So in
  `Repeat rows 1-2 (4, 5) more times` and `k2 (4, 5) times`, the first size's number is missing.
- A pattern with no `Sizes:` line has one size. Size names have to differ in more than case and
  punctuation, since they name files. If two don't, neither size is exported.

### Rows
- Every line is an instruction or a `#` note. Any other prose is a problem.
- `k` or `p` with no number is one stitch, or the whole row if it's the only step, as in `knit, turn`.
  After other steps, it can't come just before a turn. `m` with no number is a problem, as in `sl m`.
- `(k1, p1) 3 times` is worked 3 times in all. After the word "repeat" the number counts further
  times, with or without "more".
- One part of a row, at most, runs "to end" or "to last". It may fit no times, as may a part that runs to
  a marker. The first step inside a bracket can run to a marker with no brackets of its own.
- A stitch of your own can't take a standard name, such as `rm`, or a word such as `turn`, `rep` or `row`.
- `psso` passes the latest slipped stitch that has another stitch after it, within README.md's limits.
  `p2sso` needs its two to be written as `sl2`, and a second `psso` needs a `sl1` of its own.
- `bo3` uses 3 stitches and makes none. The stitch that's then on the right needle counts as the
  first of the next step.
- A short row may leave stitches unworked, but can't use more than there are. The next row starts on the
  stitches just worked. The margin and a written count are for all the stitches on both needles.
- A `Cast on` line starts a new piece, so the last has to end in `Bind off`, `Fasten off` or `Hold`.
  Within a row, `co5` adds stitches.

### Repeated rows
- `Repeat rows` takes the latest rows with those numbers, as they were read there. They must be in order,
  with nothing knitted between them. It never takes rounds, and `Repeat rounds` never takes rows.
- A whole pass of rows that are repeated to a length mustn't change the count, and if it does, that's
  what is explained. A length may say what's measured, from where, and that it ends on a side or on
  the repeat's last row. Any other words are a problem, and so is a fraction such as ⅕, which isn't in
  halves, thirds, quarters or eighths.
- A length straight after a short row is refused, and asks for a full row first, unless a pass leaves
  the needles as they were. After a full row, it's refused if its last row leaves stitches unworked.

### Sides
- A piece's first row, and every round, is on the right side unless it's marked `(WS)`, and rows then take
  turns. A line that a size works no times neither needs a side nor gives one. After a row that works back
  over a short row, later rows meet the markers in turn from that one, whatever its label, and a marked row
  that finds markers has to agree. Repeated rows start from the side that's facing, so if they're odd in
  number, each can fall on either side. With no markers, an unmarked row after such a length is charted and
  counted on the side that the repeat began on. A repeated round that ends in a turn takes turns too, but a
  length that names a side can stop after it whenever that's the round's own. With markers, the side is then
  asked for if either can be facing.

### Markers
- A row numbers the markers that are on the left needle as it begins, from 1. That includes those it
  removes, and not those it places. The counts that it offers are for the stitches as it found them.
- 0 is offered for a section, unless that would empty the needles. No count is offered for a part that
  follows another to the same marker, as none would change its remainder.
- A row that works to no marker is explained by its total.
- A marker stays when the stitches beside it are bound off. A wrong written count doesn't lose it.
- A length that ends on a side may move a marker, if it's back wherever the knitter can stop.

### Problems
- A line's first problem is the first that a knitter meets. So `k2tog to end` spans a marker before it
  has a stitch left over.
- With markers, a row's problem in a `Repeat` line always names its pass, as "in repeat 1".
- After an uneven row with no markers, counting goes on with its left-over stitches carried along.
  After one with markers, a line that can't be read, or a range or repeat that goes wrong, it stops until
  the next cast-on.
- A line that can't be counted names the first that stopped the count in its piece. A cast-on that can't
  be read begins a piece too, unless a comma after its number makes it a row.
- Empty needles are a problem at the start of a line, but not part way through a range or a repeat.
- Counts above 2^56 on one needle, and repeats nested about 100 deep, are reported as problems.

### The screen
- If the sizes don't fit in three quarters of the screen, the margin shows those around the chosen one.
- A range is charted as its first row, and a `Repeat` as a line of text.
- Only the chosen size's explanation is ever cut, and only if it overflows the panel by itself. Its
  name is then cut first.
- While a problem is left out of the panel, so is every size that adds up, but for the chosen one.
- Sizes with the same explanation share it, and it names as many of them as there's room for.

### Exports and files
- Export uses the text on the screen. A size with a problem is named and skipped, and so is one whose file
  is the pattern itself.
- A `Repeat` that a size works no times has no bearing on that size's numbers of times.
- A lone stitch that's given its number of times has brackets only if I gave it brackets, stars or a
  number. So `k2 to end` is exported as `(k2) 5 times`.
- A part that an export leaves running to the end, "to last" or to a marker stays in its row and in the
  key, even if it fits no times.
- An export's key has each stitch, way of working it and wrap once, and none that the size doesn't
  work. `kwise` and `knitwise` are each listed as they're written, as are `pwise` and `purlwise`. A
  stitch of your own is explained by its note, or else by what it uses and makes.
- Saving asks first if another program has changed the file. Any kind of line break ends a line, and
  is saved as LF.
- If the terminal closes or a signal ends the editor, unsaved changes go to NAME.unsaved in the
  export folder, or to NAME.unsaved-2 and so on. The editor names them all when it opens the pattern.
  It warns then if that folder can't be made or written, but leaves nothing new on disk.
