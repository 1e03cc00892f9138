import ./pattern_helpers { last, last_in_each_size }

test "a row that doesn't come out even is explained" {
  expect last("co 41 / k2, (yo, k2tog) to last 2, k2")
    == "41 isn't a multiple of 2 plus 4: 1 left over. 40 or 42 would work."
  expect last("co 3 / (k3, k2tog) to end") == "3 isn't a multiple of 5: 3 left over. 5 would work."
  expect last("co 3 / k2, p to last 2, k2")
    == "Needs at least 4 sts but has 3: 1 short. 4 would work."
  expect last("co 12 / k5, p5") == "Uses 10 of 12 sts: 2 left over. 10 would work."
  expect last("co 8 / k5, p5") == "Needs 10 sts but has 8: 2 short. 10 would work."
  expect last("co 8 / ssk, k to end (8 sts)") == "It says 8 sts, but leaves 7."
}

test "a repeat says which row of which pass goes wrong" {
  expect last("co 24 / Row 1: k2tog to end / Row 2: purl / Repeat rows 1-2 5 times")
    == "At row 1, in repeat 3: 3 isn't a multiple of 2: 1 left over. 2 or 4 would work."
  expect last("co 6 / Rows 7-9: k2tog to end").starts_with("At row 8: 3 isn't")
}

test "rounds are called rounds" {
  expect last("co 6 / Rnds 1-2: k4").starts_with("At round 1:")
  expect last("co 6 / Rnd 1: k2tog to end / Repeat rnd 1").starts_with("At round 1:")
}

test "other problems are explained" {
  expect last("knit").contains("Cast on first")
  expect last("co 6 / co 8").starts_with("There are still 6 sts on the needles.")
  expect last("co 6 / Row 1: kfb, k to end / Repeat row 1 for 5 cm").contains("how many times")
  expect last("co 6 / Rows 1-99: kfb across") == "The count is too large to work out."
  expect last("co 6 / (k9999999999) 9999999999 times") == "These numbers are too large to count."
  expect last("(".repeat(200)) == "There are too many repeats inside one another."
  expect last("Cast on 40 (44, 48)")
    == "A list has 3 numbers. Name the sizes first, as in “Sizes: S (M, L)”."
  expect last("co 6 / yo") == "Uses 0 of 6 sts: 6 left over."
}

test "a line that works says what it does" {
  expect last("co 40") == "Starts with 40 sts."
  expect last("co 40 / (k3, k2tog) to end") == "Uses 40 in 8 repeats, leaves 32."
  expect last("co 40 / k10, turn") == "Uses 10, leaves 10. 30 unworked."
  expect last("co 40 / Rows 1-3: kfb, k to end") == "Goes from 40 to 43 sts."
  expect last("co 40 / Row 1: k all sts / Repeat row 1 for 5 cm") == "Stays at 40 sts."
  expect last("co 40 / Bind off") == "Ends with 40 sts."
  expect last("co 40 / # note") == "nothing"
}

test "sizes that have the same remark share it, and problems come first" {
  pattern = Pattern.new("Sizes: S, M, L, XL\nCast on [4, 5, 4, 6]\nk2tog to end")
  expect remarks(pattern, 2, 3).map(remark => remark.sizes) == [[1], [3], [0, 2]]
}

const asks_for_brackets =
  "Put brackets round what's repeated, as in “(k1, p1) to end” or “k1, (k2tog) to end”."

test "rib needs its brackets, in every size" {
  start = "Sizes: S (M, L) / Cast on 40 (41, 42) / Row 1: "
  expect last_in_each_size(start + "k1, p1 to end").all(text => text == asks_for_brackets)
  expect last_in_each_size(start + "(k1, p1) to end") == [
    "Uses 40 in 20 repeats, leaves 40.",
    "41 isn't a multiple of 2: 1 left over. 40 or 42 would work.",
    "Uses 42 in 21 repeats, leaves 42.",
  ]
}

test "after other steps, only a plain stitch runs on without brackets" {
  for row in ["k2, yo, k2tog to last 2, k2", "k2, p2 across", "yo, k2tog around"] {
    expect last("co 40 / {row}") == asks_for_brackets
  }

  expect last("co 40 / k2tog to end") == "Uses 40, leaves 20."
  expect last("co 40 / k1, purl to end") == "Uses 40, leaves 40."
  expect last("co 40 / k1, p tbl to last 3, k3") == "Uses 40, leaves 40."
  expect last("co 40 / k5, bo to end") == "Uses 40, leaves 5."
  expect last("co 40 / k2, yo twice, k to end") == "Uses 40, leaves 42."
}

test "a length that ends on a side can't stop on another count" {
  start = "Cast on 40 / Row 1 (RS): k1, m1, k to end / Row 2: p2tog, p to end"
    + " / Repeat rows 1-2 for 10 cm, ending with "
  expect last(start + "a RS row")
    == "It can stop after row 1, which leaves 41 sts. Try “ending with row 2”."
  expect last(start + each("a WS row", "row 2")) == "Stays at 40 sts."
}

test "that's a problem only in the sizes where it can" {
  start = "Sizes: S (M) / Cast on 40 (44) / Row 1 (RS): k1, m0 (1), k to end / Row 2: purl"
    + " / Row 3: (k2tog) 0 (1) times, k to end / Row 4: purl"
    + " / Repeat rows 1-4 for 10 cm, ending with "
  expect last_in_each_size(start + "a WS row") == [
    "Stays at 40 sts.",
    "It can stop after row 2, which leaves 45 sts. Try “ending with row 4”.",
  ]
  expect last_in_each_size(start + "row 4") == ["Stays at 40 sts.", "Stays at 44 sts."]
}

test "a length has to have a row on the side that it ends on" {
  expect last("co 8 / Row 1: knit / Repeat row 1 for 10 cm, ending with a {each("RS", "WS")} row")
    == "Stays at 8 sts."
  expect last("co 8 / Rnd 1: knit / Repeat rnd 1 for 10 cm, ending with a WS row")
    == "No round that's repeated is on that side. Try “ending with round 1”."
}

test "a length can't stop on a short row" {
  start = "co 40 / Row 1: k to last 5, w&t / Row 2: purl / Repeat rows 1-2 for 10 cm, ending with "
  expect last(start + "a RS row")
    == "It can stop after row 1, which leaves 40 sts, 5 unworked. Try “ending with row 2”."
  expect last(start + "a WS row") == "Stays at 40 sts."
}

test "a length that ends on a side still can't change the count from pass to pass" {
  start = "co 6 / Row 1: knit / Row 2: pfb, p to end / Repeat rows 1-2 for 5 cm"
  expect last("{start}, ending with a {each("RS", "WS")} row") == last(start)
}

test "where a length stops is found at once in a trillion rows" {
  start = "co 6 / Rows 1-1000000000000: knit / Row 1000000000001: kfb, k to end"
    + " / Row 1000000000002: ssk, k to end / Repeat rows 1-1000000000002 for 5 cm, ending with "
  expect last(start + "a RS row").contains("row 1000000000001, which leaves 7 sts")
  expect last(start + "a WS row") == "Stays at 6 sts."
}

test "a length straight after a short row says that stitches are unworked" {
  start = "Cast on 40 / Row 1: knit / Row 2: purl / Row 3: k to last 5, w&t"
  length = "Repeat rows 1-2 for 10 cm" + each("", ", ending with a RS row")
  expect last("{start} / {length}") == "5 sts are still unworked, so write out a full row first."
  expect last("{start} / Row 4: purl / {length}") == "Stays at 40 sts."
}
