# Reviews

## 2027-01-08, at ecd78ec
I ran the built program on a terminal, and tried:
- About 45 hand-written patterns, with repeats that go never, once or a varying number of times, short
  rows, markers, lengths, stitches of my own, and odd ways of writing sizes.
- 2,000 random patterns. Each of their 2,076 exports added up when reopened, and exported the same again.
- 60,000 random keys with resizes, control characters, a file that isn't UTF-8, one that's changed,
  deleted or linked while it's open, and signals and a hang-up with unsaved changes. Nothing panicked
  or was lost.
- 5,000 rows in nine sizes, a row of 5,000 steps, a million passes of two million rows, and five lines at
  the marker limits. The slowest took about a quarter of a second for each key.

I found no wrong count or number of times, other than after a length (question 1 below).

### Bugs, worst first
Each has `Sizes: S (M, L)` as its first line.

1. **Part of the first size's length goes into the other sizes' exports, with no warning.**

       Cast on 20
       Row 1: knit
       Repeat row 1 until piece measures 14-1/2 (16, 18) in

   `14-1/2` is a common way to write 14½. M's export should say `16 in` and L's `18 in`, or else the line
   should be a problem, as it is with `14 1/2`. The editor says "Adds up", and exports `14-16 in` for M
   and `14-18 in` for L, which read as real ranges. Retyping S's length as `12-1/2` then changes M's to
   `12-16 in`, though SPEC.md says that editing one size's number never changes another size's pattern.
   `14-½` does the same. In a note, `4 1⁄2 (5, 6) in`, with the fraction slash U+2044, gives M `4 1⁄5 in`.

2. **So does a number before a no-break space,** as in text that's pasted from a typeset pattern. With
   `␣` for U+00A0, after the same cast-on and row:
   - `Repeat row 1 for 4␣1/2 (5, 6) in` should be a problem, as NOTES.md says of `4 1/2 (5, 6) in`, or give
     M `5 in`. It "Adds up", and M's export says `for 4 5 in`.
   - `Repeat row 1 for 10␣(12, 14) cm` should give M `12 cm`, or be a problem for M. Only S is flagged,
     with "A number is missing", and M is exported with `for 10 12 cm`. A tab there does the same.

3. **So does a fraction in a note, if the word after the list begins with "st".**
   `# Work 2 1/2 (3, 4) stripes` should be a problem, since NOTES.md lets a list follow a number only if it
   counts times or stitches. It is one with "bands". With "stripes" it "Adds up", and M's export says
   `# Work 2 3 stripes`.

4. **A `psso` is refused in a size that slips no extra stitches.** On 20 stitches,
   `Row 1: sl1, sl0 (1, 2), k1, psso, k to end` should leave 19 in S, since the `sl1` is the latest slipped
   stitch. S is told "“psso” needs sl1 before it", and isn't exported. Few patterns would meet this.

### For the owner to decide
README.md or NOTES.md allows each of these, but it could hurt a knitter.

1. **A number of times can be wrong after a length that names no side** (the open question in NOTES.md).

       Cast on 20
       Row 1: k8, pm, k to end
       Row 2: knit
       Repeat row 2 for 10 cm
       Row 3: k to m, sm, (k2, p2) to end

   The export says `(k2, p2) 3 times`. A knitter who stops on the other side has 8 stitches beyond the
   marker, and runs out, where the old `to end` suited both sides. `ending with row 4` after three repeated
   rows is no safer. Should the export name the side, or keep "to end" here?
2. **A size that's no longer exported keeps its old file.** Export `Cast on 40 (44)` with
   `Row 1: (k2, p2) to end`, change 44 to 41, and export again. The notice names M until the next key, but
   M's file still says 44, beside S's new one, and nothing in it shows that it's out of date.
3. **Notes can get another size's number.** `# Leave a tail 2 1/2 (3, 4) times the width` gives M
   `2 3 times`, and `# 1,200 (1300, 1400) sts in all` gives it `1,1300 sts`. With two sizes,
   `# Needles: US 6 (4)` gives M `US 4`. None is flagged.
4. **A row marked (RS) can be repeated on the wrong side.** With sections of 4 and 12 left by
   `Row 3 (RS): (k2tog) to m, sm, k to end`, `Repeat row 3` halves the 12. Nothing is flagged, and the
   export still labels the row (RS).
5. **A stitch that's defined twice has only its later meaning in the key,** which is wrong for the rows
   above that definition.
6. **`turn` hides left-over stitches.** On 20 stitches, `(k2, p2) 4 times, turn` "Adds up" as a short row,
   though many designers end full rows with "turn".
7. **Exports drop whatever follows a name's last dot, and replace files unasked.** A pattern called
   `Sweater v1.5` exports to `Sweater v1-One-size.txt`, the name that `Sweater v1.6` would use too.

## 2027-01-08, second review, at f8e5aef
The code is as it was above, so those findings stand, and aren't repeated. I ran the built program on a
terminal, and tried:
- About 45 hand-written patterns, on side labels, the chart, psso, binding off after a short row, size
  names, and signs and units around a list.
- 728 random lists in notes, with one size's number deleted, retyped and undone, and an export after every
  key. Five changed another size, each by a fraction that touches the text before it, as in bug 3.
- 40 runs of random edits, cuts and pastes. Undoing and redoing them all gave back the exact text.
- 4,022 random patterns with numbers up to 2^56, many with markers. None panicked, and the slowest opened
  and exported in a tenth of a second.
- Two editors on one file, two patterns of one name, a hard link, missing folders, wide characters in
  wrapped lines, and screens from 0 by 0 to 900 by 300.

### Bugs, worst first
1. **Two full rows running on the same side aren't flagged, and the second meets its markers in the wrong
   order.** There's no length, `Repeat` or short row here:

       Cast on 20
       Setup row: p8, pm, p to end
       Row 1 (RS): k to m, sm, (k2, p2) to end

   The knitter turns, works 12 to the marker, and has 8 left. So by rules 12 and 16 in NOTES.md, the export
   should say `(k2, p2) twice`, as it does without the `(RS)`, or else the line should be a problem. It
   "Adds up" and says `3 times`, so the knitter runs out. The correct `Row 1 (RS): k12, sm, k8` is refused
   there, with "There's no marker ahead". It can also go wrong in just one size:

       Sizes: S (M)
       Cast on 20
       Row 1 (RS): k8, pm, k to end
       Next 3 (4) rows: knit
       Next row (RS): k to m, sm, (k2tog) to end

   M's knitter has the wrong side facing, and gets 4 decreases and 16 stitches. M "Adds up", and its export
   says `(k2tog) 6 times (14 sts)`. A test in src/marked_tally.tests expects this order for `Row 2 (RS)`
   after `Row 1 (RS)`, but neither README.md nor NOTES.md says that the knitter doesn't turn there.

2. **Unsaved changes are lost if the terminal closes while the export folder can't be written.** Run
   `tmp/main hat.knit --out notes`, where `notes` is a file. Type a line, and close the terminal. Rule 6 says
   that the typing isn't lost, and the pattern's own folder could be written. No file has it, and nothing
   warned of that beforehand. The same happens with no `--out`, if the current folder has been deleted.

3. **The first size's minus sign goes to the other sizes.** These three notes have `Sizes: S (M, L)`,
   and are new inputs of the same kind as the first review's bug 1.
   - `# Ease: -2 (0, 2) cm` should give L `2 cm`, or be a problem. It "Adds up", and L's export says `-2 cm`,
     and M's `-0 cm`. Retyping S's number as `0` changes L's to `2 cm`, which SPEC.md rules out.
   - `# 4 (5, 6)″/10 (13, 15) cm`, with the inch mark U+2033, should give M `5″/13 cm`. It gives `5″13 cm`.
   - In `# x1/2 [1/2, 3]`, deleting S's first digit changes L's `x3` to `x/3`. Few patterns would meet this.

4. **A half size's ½ isn't counted as part of its name.** `Sizes: 7 (7½, 8)` should be accepted, since
   NOTES.md asks only that names differ in more than case and punctuation. Both 7 and 7½ are told that they
   "need names that differ more", and aren't exported. With `Sizes: 6½ (8, 9½)`, `p.knit` exports size 6½
   as `p-6.txt` and 9½ as `p-9.txt`, which name other sizes.

5. **`psso` is wrongly refused after `sl2`.** Each of these, on 20 stitches, is accepted and leaves 19 if
   it's written with `sl1, sl1`. NOTES.md says that `psso` passes the latest slipped stitch that has another
   after it, so `sl2` should do the same.
   - `Row 1: sl2, psso, k to end` is told "“psso” needs sl1 before it".
   - After `Rnd 1: k1, pm, k to end`, `Rnd 2: sl2, k1, psso, k to end` is told that it "spans marker 1",
     though the passed stitch and the k1 are both beyond the marker.

### For the owner to decide
No document rules these out, but each could mislead a designer or a knitter.

1. **`Bind off` after a short row also ends the stitches that weren't worked.** One shoulder, written as
   `Cast on 20`, `Row 1: k10, turn`, `Row 2: purl`, `Row 3: k10, turn`, `Bind off`, `Cast on 30`, "Adds up",
   with the other 10 stitches never mentioned. With `bo to end`, they stay, and the cast-on is flagged.
2. **The chart can show another stitch than the row has.** `k2tog tbl` leans left, but has k2tog's `/`, so
   `k2tog tbl, k2, k2tog` is charted with both leaning right. The mock cable `sl1, k1, yo, k1, psso`, which
   keeps its 3 stitches, is charted `Λ Λ Λ`: three double decreases, and no yarn over.
3. **An export joins stitches that a knitter may work differently once they're joined.**
   `sl1 kwise, sl1 kwise` becomes `sl2 kwise`, which is often read as slipping both together, and `m1, m1`
   becomes `m2`. The key says only "slip" and "make a stitch".
4. **A length can carry every size's number into every export, unflagged.** With two sizes,
   `Repeat row 1 for 10 cm (12 cm)` is copied whole to both. So is `for 10/12/14 cm` with three.
5. **Rescues and exports go by the current folder, and the pattern's name alone.** After a hang-up in `a/`,
   opening `a/hat.knit` from the folder above doesn't mention `a/hat.knit.unsaved`. From there,
   `a/hat.knit` and `b/hat.knit` also replace each other's exports, unasked.
