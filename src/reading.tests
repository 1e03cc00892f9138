import ./pattern_helpers { counts, pattern_of }

const crown = "(k3, k2tog) to end"

test "the count runs from line to line" {
  expect counts(
    "co 125 / # note / Row 1: {crown} (100 sts) / Repeat row 1 twice (64 sts) / Bind off"
  ) == [125, 125, 100, 64, 0]
}

test "a line that can't be read loses the count until the next piece" {
  expect counts("co 5 / zig / knit / co 7") == [5, none, none, 7]
}

test "rows after an uneven one are still checked" {
  expect pattern_of("co 26 / {crown} / knit / {crown}").problem_lines() == [1, 3]
}
