import ./pattern { Pattern }
import ./pattern_helpers { described, exported, last, pattern_of }
import ./simple_pattern { NotReady }

// The sections that the last line leaves, or else all that's said of it.
fn sections(text: Str, size: Size = 0) -> Text {
  said = last(text, size)
  (said.cut_text("Sections: ").1 else said).trim_suffix(".")
}

const round = "Cast on 20 / Rnd 1: k5, pm, k to end"
const flat = "Cast on 20 / Row 1 (RS): k5, pm, k to end"

test "a row, range or repeat that leaves markers counts its sections" {
  expect last("{round} / Rnd 2: k3, k2tog, ssk, k to end")
    == "Uses 20, leaves 18. Sections: 4 | 14."
  expect last("{round} / # note / Rnds 2-4: m1, k to end")
    == "Goes from 20 to 23 sts. Sections: 8 | 15."
  expect last("{flat} / Row 2: purl / Repeat row 2 twice") == "Stays at 20 sts. Sections: 5 | 15."
  expect last("{round} / Rnd 2: k5, rm, k to end") == "Uses 20, leaves 20."
}

test "a piece starts with no markers" {
  expect last("{round} / Bind off") == "Ends with 20 sts."
  expect last(round + each(" / Bind off", "") + " / Cast on 8 / knit") == "Uses 8, leaves 8."
}

test "a step that misses its marker is a problem, though the total is right" {
  (steps, said) = each(
    ("k3, sm, k to end", "“sm” comes early: marker 1 is 2 sts further on."),
    ("k6, rm, k to end", "There's no marker ahead for “rm”."),
    ("k2tog to end", "“k2tog” spans marker 1."),
    ("k2, c4f, k to end", "“c4f” spans marker 1."),
    ("k4, sl1, k1, psso, k to end", "“sl1, k1, psso” spans marker 1."),
    (
      "k4, sl1, sm, k1, psso, k to end",
      "“sl1, sm, k1, psso” is one stitch, with a marker step inside it.",
    ),
    ("(k1, p2) to end", "20 isn't a multiple of 3: 2 left over. 18 or 21 would work."),
  )
  expect described("{round} / Rnd 2: {steps} / knit / Cast on 4 / knit")[2..]
    == [said, "Can't be counted until line 3 is mended.", "Starts with 4 sts.", "Uses 4, leaves 4."]
}

test "counting goes on after a wrong written count, or an uneven row once the markers are gone" {
  expect described("{round} / knit (19 sts) / knit")[2..]
    == ["It says 19 sts, but leaves 20.", "Uses 20, leaves 20. Sections: 5 | 15."]
  expect last("{round} / Rnd 2: k5, rm, k15 / k19 / knit").ends_with("That may change with line 4.")
  expect last("Cast on 20 / k5, pm, k14 / knit") == "Can't be counted until line 2 is mended."
}

test "a round with fixed numbers misses its marker when it's repeated" {
  steps = "k5, m1, sm, k to end"
  early = "“sm” comes early: marker 1 is 1 st further on."
  expect last("{round} / Rnd 2: {steps} / Repeat rnd 2 twice") == "At round 2, in repeat 1: {early}"
  expect last("{round} / Rnds 2-5: {steps}") == "At round 3: {early}"
}

test "an uneven row in a repeat's first pass names that pass only if there are markers" {
  repeat = "Rnd 2: bo1, k19 / Repeat rnd 2"
  short = "Needs 20 sts but has 19: 1 short. 20 would work."
  expect last("{round} / {repeat}") == "At round 2, in repeat 1: {short}"
  expect last("Cast on 20 / {repeat}") == "At round 2: {short}"
}

test "the wrong side meets the markers in reverse" {
  expect sections("{flat} / Row 2: m1, p to end") == "5 | 16"
  expect sections("{flat} / Rnd 2: m1, k to end") == "6 | 15"
  expect sections("{round} / Rnds 2-3 (WS): m1, p to end") == "5 | 17"
  expect sections("Cast on 20 / knit / p5, pm, p to end") == "15 | 5"
}

test "repeated rows take turns, and repeated rounds keep their side" {
  expect sections("{flat} / Row 2 (WS): m1, p to end / Repeat row 2, 3 times") == "7 | 17"
  expect sections("{round} / Rnd 2: m1, k to end / knit / Repeat rnd 2, 3 times / m1, k to end")
    == "10 | 15"
}

test "a round works back over a short row, even before there are markers" {
  expect sections("{round} / Rnd 2: k8, w&t / Rnd 3: p3, sm, m1, p5") == "6 | 15"
  expect sections("Cast on 20 / Rnd 1: k8, w&t / Rnd 2: p3, w&t / k1, pm, k to end") == "6 | 14"
}

test "a marker before a full round's first stitch is after its last" {
  expect sections("Cast on 30 / Rnd 1: " + each("(pm, k10)", "(k10, pm)") + " to end")
    == "10 | 10 | 10 | 0"
  expect sections("Cast on 30 / Row 1: (pm, k10) to end") == "0 | 10 | 10 | 10"
  expect sections("Cast on 30 / Rnd 1 (WS): pm, p to end") == "0 | 30"
  expect sections("{round} / Rnd 2: bo5, k to end") == "15 | 0"
}

const moves = "It can stop after a marker moves, so say how many times to repeat."

test "a length can't move, add or remove a marker" {
  length = "Repeat rnd 2 for 10 cm"
  expect last("{round} / Rnd 2: ssk, k to end, m1 / {length}") == "At round 2, in repeat 1: {moves}"
  expect last("{round} / Rnd 2: k1, pm, k to end / {length}").contains("a marker is added")
  expect last("co 9 / Rnd 1: k5, pm, pm, k4 / Rnd 2: k5, rm, k4 / {length}").contains("is removed")
  expect last("{round} / Rnd 2: ssk, k to end / {length}").contains("change the count")
}

test "a length's rows have to work on each side that they fall on" {
  start = "{flat} / Row 2: k15, sm, k5 / Row 3: knit"
  expect last("{start} / Repeat row 3 for 10 cm") == "Stays at 20 sts. Sections: 5 | 15."
  expect sections("{start} / Repeat row 3 for 10 cm / Row 4 (WS): m1, p to end") == "5 | 16"
  expect last("{start} / Repeat row 2 for 10 cm")
    == "At row 2, in repeat 2: There's no marker ahead for “sm”."
}

test "a length that ends on a side is checked wherever it can stop, in any pass" {
  start = "{flat} / Row 2: purl / Row 3: ssk, k to end, m1"
  ending = "for 10 cm, ending with a"
  expect last("{start} / Repeat rows 2-3 {ending} WS row") == "At row 2, in repeat 2: {moves}"
  expect last("{start} / Repeat row 3 {ending} WS row") == "At row 3, in repeat 1: {moves}"

  // Each right-side row moves the marker back.
  expect sections("{start} / Repeat row 3 {ending} RS row / m1, p to end") == "4 | 17"
  steps = each("knit", "(k1, pm) to end")
  expect last("{round} / Rnd 2: {steps} / Repeat rnd 2 {ending} WS row").starts_with("No round")
}

const over_limit =
  "This is too large to work out: over 200 markers, or over 1,000 rows with markers."

test "a line with markers can work 1,000 rows" {
  start = "{round} / Rnds 2-3: m1, k to end / Repeat rnds 2-3"
  expect sections("{start} 500 times") == "1007 | 15"
  expect last("{start} {each(501, Size.largest())} times") == over_limit
  expect last("Cast on 201 / (k1, pm) to end") == over_limit
  expect last("{round} / Rnds 2-99: kfb to end") == "The count is too large to work out."
}

test "a length's wrong stop comes before a later row's problem" {
  expect last("Cast on 60 / Rows 1-2: (k1, pm) to end / Repeat rows 1-2 for 9 cm, ending on RS")
    .starts_with("At row 1, in repeat 1: It can stop after a marker is added")
}

test "a length's limit on rows, and a pass that changes the count, come before its wrong stop" {
  rows = "Cast on 20 / Row 1: k5, pm, k15 / Row 2: k15, rm, k5"
  length = "for 9 cm, ending on RS"
  expect last("{rows} / Rows 3-4: knit / Repeat rows 1-4 {length}").contains("a marker is added")
  expect last("{rows} / Rows 3-5000: knit / Repeat rows 1-5000 {length}") == over_limit
  expect last("{rows} / Rows 3-4: m1, k to end / Hold / co 20 / Repeat rows 1-4 {length}")
    .contains("change the count")
}

test "each pass of a length can have 1,000 rows" {
  expect sections("{flat} / Rows 2-1000: knit / Repeat rows 2-1000 for 9 cm") == "5 | 15"
  huge = "Cast on 20 / Rows 1-1000000000000: knit / k5, pm, k15"
  expect last("{huge} / Repeat rows 1-1000000000000 for 9 cm") == over_limit
}

test "a raglan is shaped at its markers, in every size and its export" {
  raglan = """
    Sizes: S (M, L)
    Cast on 80 (88, 96)
    Rnd 1: k30 (32, 34), pm, k10 (12, 14), pm, k30 (32, 34), pm, k to end
    Rnd 2: (k1, m1l, k to 1 st before m, m1r, k1, sm) 3 times, k1, m1l, k to last st, m1r, k1
    Rnd 3: knit
    Repeat rnds 2-3 19 (22, 25) more times
    """
  (size, second_round, repeat) = each(
    (0, "leaves 88. Sections: 32 | 12 | 32 | 12.", "to 240 sts. Sections: 70 | 50 | 70 | 50."),
    (1, "leaves 96. Sections: 34 | 14 | 34 | 14.", "to 272 sts. Sections: 78 | 58 | 78 | 58."),
    (2, "leaves 104. Sections: 36 | 16 | 36 | 16.", "to 304 sts. Sections: 86 | 66 | 86 | 66."),
  )
  said = described(raglan, size)
  expect said[3].ends_with(second_round) and said[5].ends_with(repeat)

  export = exported(raglan, size)
  expect export.lines()[3].contains("k to 1 st before marker")
  expect described(export)[..6] == said and Pattern.new(export).problem_lines().is_empty()
}

test "rows and rounds work to a marker from either side" {
  var text = Text(flat)
  for (line, left) in [
    ("Row 2: p to m, m1p, sm, p to end", "5 | 16"),
    ("Row 3: k to marker, yo, k to end", "6 | 16"),
    ("Rnd 4: k to m, sm, m1, k to end", "6 | 17"),
    ("Rnd 5: k to m, rm, k to end", "Uses 23, leaves 23"),
    ("Rnd 6: k to m, k to end", "There's no marker ahead for “to marker”"),
  ] {
    text += " / {line}"
    expect sections(text) == left
  }
}

test "a remainder at a marker is a problem for its size alone" {
  start = "Sizes: S (M, L) / Cast on 40 / Rnd 1: k5, pm, k18 (19, 1), pm, k to end"
    + " / Rnd 2: k to m, sm, k1, (k2, p2) to 1 st before m, k1, sm, "
  text = start + "k to end"
  expect sections(text, 0) == "5 | 18 | 17" and exported(text, 0).contains("(40 sts)")
  expect last(text, 1) == "1 left over at marker 2, in a section of 19 sts. 18 or 22 would work."
  expect last(text, 2) == "1 short at marker 2, in a section of 1 st. 2 would work."
  expect exported(text, each(1, 2)) fails NotReady { line: 3 }
  expect last(start + "(k2, p2) to end")
    == "1 left over beyond marker 2, which has 17 sts after it. 16 or 20 would work."
}

test "an empty section is offered, unless it would empty the needles" {
  rounds = "Rnd 1: k3, pm, k to end / Rnd 2: (k2, p2) to m, k to end"
  expect last("Cast on 4 / {rounds}").ends_with(". 0 or 4 would work.")
  expect last("Cast on 3 / {rounds}").ends_with(". 4 would work.")
}

test "a part that could be misread is pointed out" {
  expect last("{round} / Rnd 2: k1, p1 to m, k to end").starts_with("Put brackets")
  expect last("{round} / Rnd 2: (k to m, sm) to end").contains("needs a number of times")
}

test "a repeat names the pass in which a section runs short" {
  start = "Sizes: S (M) / Cast on 40 / Rnd 1: k10 (14), pm, k to end"
    + " / Rnd 2: ssk, k to 2 sts before m, k2tog, sm, k to end / Repeat rnd 2,"
  expect last("{start} 4 more times", 1) == "Goes from 38 to 30 sts. Sections: 4 | 26."
  expect last("{start} {each(4, 4_000_000)} more times", 0)
    == "At round 2, in repeat 4: 2 short at marker 1, in a section of 2 sts. 4 would work."
}

test "a round that moves a marker can be counted, but not repeated to a length" {
  start = "Cast on 20 / Rnd 1: k10, pm, k to end"
    + " / Rnd 2: k to 2 sts before m, k2tog, sm, m1, k to end"
  expect sections("{start} / Repeat rnd 2, 3 more times") == "6 | 14"
  expect last("{start} / Repeat rnd 2 for 10 cm") == "At round 2, in repeat 1: {moves}"
}

test "after a short row, the sections cover both needles" {
  start = "Cast on 20 / Row 1 (RS): k4, pm, k10, pm, k to end / Row 2: p to m, sm, p3, w&t"
  expect described(
    "{start} / Row 3: k to m, m1, sm, k to end / Row 4: (p to m, sm) twice, m1p, p to end"
  )[1..]
    == [
      "Uses 20, leaves 20. Sections: 4 | 10 | 6.",
      "Uses 9, leaves 9. 11 unworked. Sections: 4 | 10 | 6.",
      "Uses 9, leaves 10. Sections: 4 | 11 | 6.",
      "Uses 21, leaves 22. Sections: 5 | 11 | 6.",
    ]
}

test "a crown is decreased at every marker" {
  start = "Cast on 30 / Rnd 1: {each("(pm, k10)", "(k10, pm)")} to end"
    + " / Rnd 2: *k to 2 sts before next marker, k2tog, sm; rep from * 2 more times"
  expect last(start) == "Uses 30, leaves 27. Sections: 9 | 9 | 9 | 0."
  expect sections("{start} / Repeat rnd 2, 8 more times") == "1 | 1 | 1 | 0"
}

const rib = "k to m, sm, (k2, p2) to end"
const wrong_side_faces = "This is marked (RS), but the wrong side is facing."
const right_side_faces = "This is marked (WS), but the right side is facing."

test "with markers, two rows running can't be on the same side" {
  setup = "p8, pm, p to end" + each("", ", turn")
  text = "Cast on 20 / Setup row: {setup} / Row 1 (RS): {rib}"
  expect described("{text} / knit")[2..]
    == [wrong_side_faces, "Can't be counted until line 3 is mended."]
  expect exported(text, 0) fails NotReady { line: 2 }
  expect exported(text.replace("Setup row", "Setup row (WS)"), 0).contains("(k2, p2) twice")
}

test "that's a problem only in the sizes where they are" {
  text = "Sizes: S (M) / Cast on 20 / Row 1 (RS): k8, pm, k to end / Next 3 (4) rows: knit"
    + " / Next row (RS): k to m, sm, (k2tog) to end"
  expect exported(text, 0).contains("(k2tog) 6 times (14 sts)")
  expect last(text, 1) == wrong_side_faces and exported(text, 1) fails NotReady { line: 4 }
}

test "a range's first row takes its turn, and so does the row after a repeat" {
  expect last("{flat} / Rows 2-5 (RS): knit") == wrong_side_faces
  repeat =
    each("Repeat row 2 twice", "Repeat rows 2-3 for 9 cm", "Repeat row 2 for 9 cm, end on WS")
  start = "Cast on 20 / Row 2: knit / Row 3: knit / k5, pm, k15 / knit / {repeat} / # note"
  expect last("{start} / Row 4 (WS): purl") == right_side_faces
  expect sections("{start} / Row 4 (RS): m1, k to end") == "6 | 15"
}

test "a side needn't change without markers, after a full round or while stitches are unworked" {
  expect last("Cast on 20 / Row 1 (RS): knit / Row 2 (RS): knit") == "Uses 20, leaves 20."
  expect sections("{round} / Row 2 (RS): m1, k to end") == "6 | 15"
  expect sections("{round} / Row 2 (WS): m1, p to end") == "5 | 16"
  expect sections("{flat} / Row 2 (WS): p17, turn / Row 3 (WS): m1, k to end") == "6 | 15"
  expect sections("{flat} / Next 0 rows (RS): knit / Row 2 (WS): m1, p to end") == "5 | 16"
}

const garter = "Cast on 20 / Row 1: k8, pm, k to end / Row 2: knit / Repeat row 2 for 10 cm"

const asks_for_side =
  "Either side can be facing after the length, so mark the next row (RS) or (WS)."

test "after a length that can stop on either side, a row with markers has to say which" {
  start = garter + each("", ", ending with row 2", " / # note / Next 0 rows (WS): knit")
  expect last("{start} / Row 3: {rib}") == asks_for_side
  expect exported("{start} / Row 3: {rib}", 0) fails NotReady { .. }
  expect exported("{start} / Row 3 (RS): {rib}", 0).contains("(k2, p2) 3 times")
  expect exported("{start} / Row 3 (WS): {rib}", 0).contains("(k2, p2) twice")
}

test "a length that ends on a side, or has an even number of rows, leaves one side facing" {
  sided = "{garter}, ending with a WS row"
  expect exported("{sided} / Row 3: {rib}", 0).contains("(k2, p2) 3 times")
  expect last("{sided} / Row 3 (WS): {rib}") == right_side_faces

  even = garter.replace("Repeat row 2", "Row 3: knit / Repeat rows 2-3")
  expect exported("{even} / Row 4: {rib}", 0).contains("(k2, p2) twice")
  expect last("{even} / Row 4 (RS): {rib}") == wrong_side_faces
}

test "repeated rows can't follow a length that can stop on either side" {
  start = garter.replace("Repeat row 2", "Row 3: knit / Repeat row 3")
  expect last("{start} / Repeat row 2" + each("", " for 5 cm, ending with a RS row"))
    == "At row 2, in repeat 1: {asks_for_side}"
  expect last("{start} / Repeat row 2, 0 times") == "Stays at 20 sts. Sections: 8 | 12."
}

test "rounds, binding off and needles with no markers need no side after a length" {
  expect last("{garter} / Bind off") == "Ends with 20 sts."
  expect exported("{garter} / Rnd 3: {rib} / knit", 0).contains("(k2, p2) 3 times")
  expect sections("{round} / Row 2: knit / Repeat row 2 for 9 cm / Rnd 3: knit / Repeat rnd 3")
    == "5 | 15"
  expect sections("{round} / Rnd 2: knit / Row 3: knit / Repeat row 3 for 9 cm / Repeat rnd 2")
    == "5 | 15"
  expect last("Cast on 20 / Row 1: knit / Repeat row 1 for 9 cm / knit") == "Uses 20, leaves 20."
}

test "a length of short rows stops on the side that the next row is marked with" {
  start = "Cast on 20 / k2, pm, k6, pm, k to end / Rows 2-3: k to last 5, turn"
    + " / Repeat row 3 for 9 cm"
  expect last("{start} / knit") == asks_for_side
  expect sections("{start} / Row 4 (RS): k to m, m1, sm, k to end") == "2 | 7 | 12"
  expect sections("{start} / Row 4 (WS): k to m, m1, sm, k to end") == "2 | 6 | 13"
}

test "a round that ends in a turn counts as a row, in a length and in a repeat after it" {
  text = "Cast on 20 / Rnd 1: k8, pm, k to end / Rnd 2: k to end, turn / Repeat rnd 2 for 10 cm"
    + " / Repeat rnd 2"
  expect last(text) == "At round 2, in repeat 1: {asks_for_side}"
  expect pattern_of(text.replace(", turn", "")).problem_lines().is_empty()
}

test "a row that places markers after a length needn't say its side" {
  text = "Cast on 20 / Row 1: knit / Repeat row 1 for 5 cm / Row 2: k8, pm, k to end"
    + " / Rnd 3: k2tog to m, k to end / Rnd 4: (k1, p1) to end"
  expect exported(text).lines()[5] == "Rnd 4: (k1, p1) to end (14 sts)"
  expect exported(text.replace("Row 2", "Row 2 (RS)")).lines()[5]
    == "Rnd 4: (k1, p1) 8 times (16 sts)"
}
