import ./pattern_helpers { counts, last_line, pattern_of }

test "every size is counted" {
  text = """
    Sizes: 32 (36, 40)
    Cast on 40 (44, 48)
    Row 1: k2, (yo, k2tog) to last 2, k2
    Row 2: p1, p2tog 1 (2, 3) times, p to end
    Row 3: k1, m1, k to last 1, m1, k1
    # Keep going
    Rows 4-6: k1, ssk, k to end
    Repeat rows 3-5 [2, 0, 1] more times
    Repeat row 6 twice
    Bind off
    """
  expect counts(text, 0) == [0, 40, 40, 39, 41, 41, 38, 38, 36, 0]
  expect counts(text, 2) == [0, 48, 48, 45, 47, 47, 44, 44, 42, 0]
  expect pattern_of(text).sizes.all(size => size.first_problem() is none)
}

test "a row can be even in one size and not in another" {
  sizes =
    Pattern.new("Sizes: S, M, L\nCast on 40 (41, 42)\nk2, (yo, k2tog) to last 2, k2\nknit").sizes
  expect sizes.map(size => size.first_problem()) == [none, 2, none]
  expect sizes.map(size => size.lines[3].doubt) == [none, 2, none]
}

test "a mistake in a note doesn't lose the count, and one in a row does" {
  expect counts("Sizes: S, M / Cast on 4 / # 1 (2, 3) cm / knit") == [0, 4, 4, 4]
  expect counts("Sizes: S, M / Cast on 4 / k1 (2, 3) / knit") == [0, 4, none, none]
}

test "a stitch can be used once it's defined" {
  expect counts("Cast on 2 / Stitch fan: uses 1, makes 5 / fan to end") == [2, 2, 10]
  expect last_line("Cast on 2 / fan to end").has_problem()
}

test "a repeat takes the latest rows with its numbers" {
  expect counts("Cast on 9 / Row 1: kfb, k to end / Row 1: ssk, k to end / Repeat row 1")
    == [9, 10, 9, 8]
}

test "a repeat needs its rows in succession" {
  expect last_line("Cast on 2 / Row 2: knit / Repeat rows 1-2").meaning
    == :unreadable("There's no row 1 above to repeat, or it can't be read.")
  expect last_line("Cast on 2 / Row 1: knit / kfb, k1 / Row 2: knit / Repeat rows 1-2").meaning
    == :unreadable("To be repeated, row 1 has to come just before row 2.")
}

test "the rest of a range can't come between repeated rows" {
  expect last_line("Cast on 2 / Rows 1-4: knit / Row 3: purl / Repeat rows 1-3").meaning
    == :unreadable("To be repeated, row 2 has to come just before row 3.")
}

test "any text can be read" (text: Text) {
  expect Pattern.new(text).sizes.all(size => size.lines.size == text.count("\n") + 1)
}

test "“knit, turn” knits the whole row" {
  expect last_line("Cast on 40 / Row 1: knit, turn").tally.after?.ahead == 40
}

test "“sl m” doesn't make a stitch" {
  expect last_line("Cast on 40 / k10, sl m, k to end").tally.after?.total() != 41
}

test "“Repeat rnds” passes over later rows that have the same numbers" {
  text = "Cast on 40 / Rnd 1: k2tog, k to end / Row 1: knit / Repeat rnd 1 5 more times"
  expect counts(text) == [40, 39, 39, 34]
}

test "a round isn't repeated as a row, or a row as a round" {
  (label, noun) = each(("Rnd", "row"), ("Row", "round"))
  expect last_line("Cast on 2 / {label} 1: knit / Repeat {noun} 1").meaning
    == :unreadable("There's no {noun} 1 above to repeat, or it can't be read.")
}

test "a repeat doesn't reach past a row that has been written again" {
  text = """
    Cast on 40
    Row 1: knit
    Row 2: purl
    Row 1: k2tog, k to end
    Row 3: purl
    Repeat rows 1-2 5 more times
    """
  expect last_line(text).meaning
    == :unreadable("There's no row 2 after the latest row 1, or it can't be read.")
}

test "an instruction after a length isn't skipped" {
  start = "Cast on 40\nRow 1: kfb, k to end\nRow 2: p2tog, p to end\nRepeat rows 1-2 for 10 cm"
  expect Pattern.new(start + each(", then k2tog to end", ", ending with row 1")).problem_lines()
    == [3]
}

test "the note after the sizes' names has lists like any other" {
  pattern = Pattern.new("Sizes: 32 (36) # to fit 81 () cm")
  expect pattern.sizes.map(size => size.first_problem()) == [none, 0]
  caret = "Sizes: 32 (36) # to fit 81".size
  expect sizes.size_at(pattern.pieces[0], caret, 2) == 0
}
