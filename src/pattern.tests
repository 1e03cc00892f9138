import ./pattern_helpers { counts, last_line, pattern_of }
import ./sides { Side }

test "every size is counted" {
  text = """
    Sizes: 32 (36, 40)
    Cast on 40 (44, 48)
    Row 1: k2, (yo, k2tog) to last 2, k2
    Row 2: p1, p2tog 1 (2, 3) times, p to end
    Row 3: k1, m1, k to last 1, m1, k1
    # Keep going
    Rows 4-6: k1, ssk, k to end
    Repeat rows 3-5 [2, 0, 1] more times
    Repeat row 6 twice
    Bind off
    """
  expect counts(text, 0) == [0, 40, 40, 39, 41, 41, 38, 38, 36, 0]
  expect counts(text, 2) == [0, 48, 48, 45, 47, 47, 44, 44, 42, 0]
  expect pattern_of(text).sizes.all(size => size.first_problem() is none)
}

test "a row can be even in one size and not in another" {
  sizes =
    Pattern.new("Sizes: S, M, L\nCast on 40 (41, 42)\nk2, (yo, k2tog) to last 2, k2\nknit").sizes
  expect sizes.map(size => size.first_problem()) == [none, 2, none]
  expect sizes.map(size => size.lines[3].doubt) == [none, 2, none]
}

test "a mistake in a note doesn't lose the count, and one in a row does" {
  expect counts("Sizes: S, M / Cast on 4 / # 1 (2, 3) cm / knit") == [0, 4, 4, 4]
  expect counts("Sizes: S, M / Cast on 4 / k1 (2, 3) / knit") == [0, 4, none, none]
}

test "a stitch can be used once it's defined" {
  expect counts("Cast on 2 / Stitch fan: uses 1, makes 5 / fan to end") == [2, 2, 10]
  expect last_line("Cast on 2 / fan to end").has_problem()
}

test "a repeat takes the latest rows with its numbers" {
  expect counts("Cast on 9 / Row 1: kfb, k to end / Row 1: ssk, k to end / Repeat row 1")
    == [9, 10, 9, 8]
}

test "a repeat needs its rows in succession" {
  expect last_line("Cast on 2 / Row 2: knit / Repeat rows 1-2").meaning
    == :unreadable("There's no row 1 above to repeat, or it can't be read.")
  expect last_line("Cast on 2 / Row 1: knit / kfb, k1 / Row 2: knit / Repeat rows 1-2").meaning
    == :unreadable("To be repeated, row 1 has to come just before row 2.")
}

test "the rest of a range can't come between repeated rows" {
  expect last_line("Cast on 2 / Rows 1-4: knit / Row 3: purl / Repeat rows 1-3").meaning
    == :unreadable("To be repeated, row 2 has to come just before row 3.")
}

test "rows turn the work over, and rounds don't" {
  text = """
    Cast on 2
    Row 1 (WS): purl
    Rows 2-4: knit
    Repeat row 2
    knit
    Rnd 1: knit
    knit
    """
  expect pattern_of(text).sizes[0].lines.map(line => line.side)
    == [Side.right, :wrong, :right, :wrong, :right, :right, :right]
}

test "repeated rows take turns, whatever they're marked" {
  text = "Cast on 2 / Row 1 (RS): knit / Repeat row 1 / knit"
  expect last_line(text).side == :right
}

test "repeated full rounds leave their own side facing" {
  (mark, other, side) = each(("RS", "WS", Side.right), ("WS", "RS", Side.wrong))
  again = each("once", "twice", "for 5 cm", "for 5 cm, ending with a {mark} row")
  start = "Cast on 2\nRnd 1 ({other}): knit\nRnd 2 ({mark}): knit\nRow 3: knit\nRepeat rnds 1-2"
  expect Pattern.new("{start} {again}\nknit").sizes[0].lines[5].side == side
  expect Pattern.new("{start}, 0 times\nknit").sizes[0].lines[5].side == side.opposite()
}

test "rows that a size doesn't work don't change the side that faces it" {
  expect last_line("Cast on 2 / Next 0 rows (WS): purl / knit").side == :right
  expect last_line("Cast on 2 / knit / Next 0 rnds: purl / knit").side == :wrong
}

test "any text can be read" (text: Text) {
  expect Pattern.new(text).sizes.all(size => size.lines.size == text.count("\n") + 1)
}

test "“knit, turn” knits the whole row" {
  expect last_line("Cast on 40 / Row 1: knit, turn").tally.after?.ahead == 40
}

test "“sl m” doesn't make a stitch" {
  expect last_line("Cast on 40 / k10, sl m, k to end").tally.after?.total() != 41
}

test "“Repeat rnds” passes over later rows that have the same numbers" {
  text = "Cast on 40 / Rnd 1: k2tog, k to end / Row 1: knit / Repeat rnd 1 5 more times"
  expect counts(text) == [40, 39, 39, 34]
}

test "a round isn't repeated as a row, or a row as a round" {
  (label, noun) = each(("Rnd", "row"), ("Row", "round"))
  expect last_line("Cast on 2 / {label} 1: knit / Repeat {noun} 1").meaning
    == :unreadable("There's no {noun} 1 above to repeat, or it can't be read.")
}

test "a repeat doesn't reach past a row that has been written again" {
  text = """
    Cast on 40
    Row 1: knit
    Row 2: purl
    Row 1: k2tog, k to end
    Row 3: purl
    Repeat rows 1-2 5 more times
    """
  expect last_line(text).meaning
    == :unreadable("There's no row 2 after the latest row 1, or it can't be read.")
}

test "an instruction after a length isn't skipped" {
  start = "Cast on 40\nRow 1: kfb, k to end\nRow 2: p2tog, p to end\nRepeat rows 1-2 for 10 cm"
  expect Pattern.new(start + each(", then k2tog to end", ", ending with row 1")).problem_lines()
    == [3]
}

test "the note after the sizes' names has lists like any other" {
  pattern = Pattern.new("Sizes: 32 (36) # to fit 81 () cm")
  expect pattern.sizes.map(size => size.first_problem()) == [none, 0]
  caret = "Sizes: 32 (36) # to fit 81".size
  expect sizes.size_at(pattern.pieces[0], caret, 2) == 0
}

const three_sizes = "Sizes: S (M, L)\nCast on 20\nRow 1: knit\n"

// Each size's text for a line that comes after a row, or else what's wrong with it.
fn in_each_size(line: Str) -> List<Text> {
  Pattern.new(three_sizes + line).sizes.map(size => {
    if size.lines[3].meaning is :unreadable(message) { message } else { size.lines[3].text }
  })
}

test "a no-break space or a tab is a space" {
  space = each("\u{a0}", "\t", "\u{202f}")
  expect List.filled_by(3, size => counts("Sizes: S (M, L) / Cast on 40{space}(42, 44)", size))
    == [[0, 40], [0, 42], [0, 44]]
  expect in_each_size("# 10{space}(12,{space}14){space}cm")
    == ["# 10{space}cm", "# 12{space}cm", "# 14{space}cm"]
  expect in_each_size("Repeat row 1 for 4{space}1/2 (5, 6) in")
    .all(said => said.starts_with("A list follows another number."))
}

test "a slash after an inch mark comes between two measurements" {
  expect in_each_size("# 4 (5, 6)\u{2033}/10 (13, 15) cm")
    == ["# 4\u{2033}/10 cm", "# 5\u{2033}/13 cm", "# 6\u{2033}/15 cm"]
}

test "a fraction after a whole number is a problem in every size, whatever follows its list" {
  line = each(
    "Repeat row 1 for 14-1/2 (16, 18) in",
    "Repeat row 1 for 14-½ (16, 18) in",
    "# 4 1\u{2044}2 (5, 6) in",
    "# Work 2 1/2 (3, 4) stripes",
    "# Leave a tail 2 1/2 (3, 4) times the width",
    "# Leave a tail 2-1/2 (3, 4) times the width",
  )
  expect in_each_size(line).all(said => said.starts_with("A list follows another number."))
}

test "one number with its fraction, or the end of a range, is the first size's" {
  expect in_each_size("Repeat row 1 for 14½ (16, 18) in")[1] == "Repeat row 1 for 16 in"
  expect in_each_size("# 1\u{2044}2 (1, 3\u{2044}2) in")[1..] == ["# 1 in", "# 3\u{2044}2 in"]
  expect in_each_size("Rows 2-10 (12, 14): knit")[1] == "Rows 2-12: knit"
  expect in_each_size("# 3-4½ (5, 6) in")[1] == "# 3-5 in"
}

test "a minus sign on the first size's number is a problem in every size" {
  line = each(
    "# Ease: -2 (0, 2) cm",
    "# Ease: -2 (-1, 0) cm",
    "# Ease: [-2, 0, 2] cm",
    "# Bust 80 (90, 100) -2 (0, 2) cm",
    "Row 2: knit  # -2 (0, 2) sts",
    "Repeat row 1 for -2 (1, 2) cm",
  )
  expect in_each_size(line).all(said => said.starts_with("A list can't begin with a minus sign."))
}

test "a dash that's no minus sign stays as it is" {
  (line, medium) = each(
    ("Rows 2 -10 (12, 14): knit", "Rows 2 -12: knit"),
    ("# Rnds 2 (3, 4) –10 (12, 14)", "# Rnds 3 –12"),
    ("k to end -20 (20, 20) sts", "k to end -20 sts"),
    ("# Chest - 40 (44, 48)", "# Chest - 44"),
    ("# Within +/-2 (3, 4) cm", "# Within +/-3 cm"),
    ("# Ease: -[2, 4, 6] cm", "# Ease: -4 cm"),
    ("# Ease: -2 cm, or 3 (4, 5) in", "# Ease: -2 cm, or 4 in"),
    ("# Warm to -5 (-10)", "# Warm to -5 (-10)"),
  )
  expect in_each_size(line)[1] == medium
}

test "a number for every size after a row's last stitch is its written count" {
  start = "Sizes: S (M, L)\nCast on 40 (42, 44)\nRow 1: k to last 2, k2 "
  expect Pattern.new("{start}(40, 42, 44) sts").problem_lines().is_empty()
  expect Pattern.new("{start}(40, 43, 44) sts").sizes.map(size => size.lines[2].tally.trouble)
    == [none, some(:misstated(43, 42)), none]
}

test "anywhere else, that's one number too many" {
  line = each(
    "Cast on 40 (42, 44, 46) sts",
    "co40 (42, 44, 46) sts",
    "k2 (3, 4, 5) sts, k to end",
    "k2 (3, 4, 5) sts k6 (7, 8)",
    "k to last 2, k2 (3, 4, 5)",
    "k to last 2, k2(20, 20, 20) sts",
    "knit  # k2 (3, 4, 5) sts",
  )
  expect in_each_size(line).all(said => said == "A list has 4 numbers, but there are 3 sizes.")
}

test "a count for every size is read after any last step, and each size has its own" (
  stated: [u8; 3],
) {
  step = each("k2", "P2", "sl2", "bo2", "k2, m1", "k2, co3", "k2tog", "k2 tbl", "(k1) x2", "k2,")
  list = each("({stated[0]}, {stated[1]}, {stated[2]})", "[{stated[0]},{stated[1]},{stated[2]}]")
  ending = each(" sts", "sts.", " Stitches", " st  # or 1 (2, 3) more")
  line = "k1 (2, 3), k to last 2, {step} {list}{ending}"
  for at, size in Pattern.new(three_sizes + line).sizes {
    expect size.lines[3].meaning is :understood(:rows(_, written)) and written.stated == stated[at]
  }
}
