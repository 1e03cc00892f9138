# Reviews

## 2027-01-08, at ecd78ec
I ran the built program on a terminal, and tried:
- About 45 hand-written patterns, with repeats that go never, once or a varying number of times, short
  rows, markers, lengths, stitches of my own, and odd ways of writing sizes.
- 2,000 random patterns. Each of their 2,076 exports added up when reopened, and exported the same again.
- 60,000 random keys with resizes, control characters, a file that isn't UTF-8, one that's changed,
  deleted or linked while it's open, and signals and a hang-up with unsaved changes. Nothing panicked
  or was lost.
- 5,000 rows in nine sizes, a row of 5,000 steps, a million passes of two million rows, and five lines at
  the marker limits. The slowest took about a quarter of a second for each key.

I found no wrong count or number of times, other than after a length (question 1 below).

### Bugs, worst first
Each has `Sizes: S (M, L)` as its first line.

1. **Part of the first size's length goes into the other sizes' exports, with no warning.**

       Cast on 20
       Row 1: knit
       Repeat row 1 until piece measures 14-1/2 (16, 18) in

   `14-1/2` is a common way to write 14½. M's export should say `16 in` and L's `18 in`, or else the line
   should be a problem, as it is with `14 1/2`. The editor says "Adds up", and exports `14-16 in` for M
   and `14-18 in` for L, which read as real ranges. Retyping S's length as `12-1/2` then changes M's to
   `12-16 in`, though SPEC.md says that editing one size's number never changes another size's pattern.
   `14-½` does the same. In a note, `4 1⁄2 (5, 6) in`, with the fraction slash U+2044, gives M `4 1⁄5 in`.

2. **So does a number before a no-break space,** as in text that's pasted from a typeset pattern. With
   `␣` for U+00A0, after the same cast-on and row:
   - `Repeat row 1 for 4␣1/2 (5, 6) in` should be a problem, as NOTES.md says of `4 1/2 (5, 6) in`, or give
     M `5 in`. It "Adds up", and M's export says `for 4 5 in`.
   - `Repeat row 1 for 10␣(12, 14) cm` should give M `12 cm`, or be a problem for M. Only S is flagged,
     with "A number is missing", and M is exported with `for 10 12 cm`. A tab there does the same.

3. **So does a fraction in a note, if the word after the list begins with "st".**
   `# Work 2 1/2 (3, 4) stripes` should be a problem, since NOTES.md lets a list follow a number only if it
   counts times or stitches. It is one with "bands". With "stripes" it "Adds up", and M's export says
   `# Work 2 3 stripes`.

4. **A `psso` is refused in a size that slips no extra stitches.** On 20 stitches,
   `Row 1: sl1, sl0 (1, 2), k1, psso, k to end` should leave 19 in S, since the `sl1` is the latest slipped
   stitch. S is told "“psso” needs sl1 before it", and isn't exported. Few patterns would meet this.

### For the owner to decide
README.md or NOTES.md allows each of these, but it could hurt a knitter.

1. **A number of times can be wrong after a length that names no side** (the open question in NOTES.md).

       Cast on 20
       Row 1: k8, pm, k to end
       Row 2: knit
       Repeat row 2 for 10 cm
       Row 3: k to m, sm, (k2, p2) to end

   The export says `(k2, p2) 3 times`. A knitter who stops on the other side has 8 stitches beyond the
   marker, and runs out, where the old `to end` suited both sides. `ending with row 4` after three repeated
   rows is no safer. Should the export name the side, or keep "to end" here?
2. **A size that's no longer exported keeps its old file.** Export `Cast on 40 (44)` with
   `Row 1: (k2, p2) to end`, change 44 to 41, and export again. The notice names M until the next key, but
   M's file still says 44, beside S's new one, and nothing in it shows that it's out of date.
3. **Notes can get another size's number.** `# Leave a tail 2 1/2 (3, 4) times the width` gives M
   `2 3 times`, and `# 1,200 (1300, 1400) sts in all` gives it `1,1300 sts`. With two sizes,
   `# Needles: US 6 (4)` gives M `US 4`. None is flagged.
4. **A row marked (RS) can be repeated on the wrong side.** With sections of 4 and 12 left by
   `Row 3 (RS): (k2tog) to m, sm, k to end`, `Repeat row 3` halves the 12. Nothing is flagged, and the
   export still labels the row (RS).
5. **A stitch that's defined twice has only its later meaning in the key,** which is wrong for the rows
   above that definition.
6. **`turn` hides left-over stitches.** On 20 stitches, `(k2, p2) 4 times, turn` "Adds up" as a short row,
   though many designers end full rows with "turn".
7. **Exports drop whatever follows a name's last dot, and replace files unasked.** A pattern called
   `Sweater v1.5` exports to `Sweater v1-One-size.txt`, the name that `Sweater v1.6` would use too.
