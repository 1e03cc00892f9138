// The text around a list never gives one size a part of another's number: either each size gets its
// own, or the line is a problem.
import ./pattern { Pattern }
import ./pattern_helpers { counts, each_size }
import ./sizes { SizedLine, line_for, split }

const three_sizes = "Sizes: S (M, L)\nCast on 20\nRow 1: knit\n"

// Each size's text for a line that comes after a row, or else what's wrong with it.
fn in_each_size(line: Str) -> List<Text> {
  Pattern.new(three_sizes + line).sizes.map(size => {
    if size.lines[3].meaning is :unreadable(message) { message } else { size.lines[3].text }
  })
}

test "a no-break space or a tab is a space" {
  space = each("\u{a0}", "\t", "\u{202f}")
  expect List.filled_by(3, size => counts("Sizes: S (M, L) / Cast on 40{space}(42, 44)", size))
    == [[0, 40], [0, 42], [0, 44]]
  expect in_each_size("# 10{space}(12,{space}14){space}cm")
    == ["# 10{space}cm", "# 12{space}cm", "# 14{space}cm"]
  expect in_each_size("Repeat row 1 for 4{space}1/2 (5, 6) in")
    .all(said => said.starts_with("A list follows another number."))
}

test "a slash after an inch mark comes between two measurements" {
  expect in_each_size("# 4 (5, 6)\u{2033}/10 (13, 15) cm")
    == ["# 4\u{2033}/10 cm", "# 5\u{2033}/13 cm", "# 6\u{2033}/15 cm"]
}

test "a list can have fractions and inch marks that a length can't" {
  expect in_each_size("# 4⅕ (5, 6) in") == ["# 4⅕ in", "# 5 in", "# 6 in"]

  fifths = in_each_size("Repeat row 1 for 4⅕ (5, 6) in")
  expect fifths[0].starts_with("Give a length")
  expect fifths[1..] == ["Repeat row 1 for 5 in", "Repeat row 1 for 6 in"]

  expect Pattern.new("{three_sizes}Repeat row 1 for 4 (5, 6)”").problem_lines().is_empty()
  expect in_each_size("Repeat row 1 for 4 (5, 6)\u{2033}")
    .all(said => said.starts_with("Give a length"))
}

test "a slash after a percent sign is a part of the next number, as README.md's limits say" {
  expect in_each_size("# 4 (5, 6)%/10 (13, 15)")[1] == "# 5%13"
}

test "a fraction after a whole number is a problem in every size, whatever follows its list" {
  line = each(
    "Repeat row 1 for 14-1/2 (16, 18) in",
    "Repeat row 1 for 14-½ (16, 18) in",
    "# 4 1\u{2044}2 (5, 6) in",
    "# Work 2 1/2 (3, 4) stripes",
    "# Leave a tail 2 1/2 (3, 4) times the width",
    "# Leave a tail 2-1/2 (3, 4) times the width",
  )
  expect in_each_size(line).all(said => said.starts_with("A list follows another number."))
}

test "one number with its fraction, or the end of a range, is the first size's" {
  expect in_each_size("Repeat row 1 for 14½ (16, 18) in")[1] == "Repeat row 1 for 16 in"
  expect in_each_size("# 1\u{2044}2 (1, 3\u{2044}2) in")[1..] == ["# 1 in", "# 3\u{2044}2 in"]
  expect in_each_size("Rows 2-10 (12, 14): knit")[1] == "Rows 2-12: knit"
  expect in_each_size("# 3-4½ (5, 6) in")[1] == "# 3-5 in"
}

test "a minus sign on the first size's number is a problem in every size" {
  line = each(
    "# Ease: -2 (0, 2) cm",
    "# Ease: -2 (-1, 0) cm",
    "# Chest –40 (44, 48)",
    "# Ease: [-2, 0, 2] cm",
    "# Bust 80 (90, 100) -2 (0, 2) cm",
    "Row 2: knit  # -2 (0, 2) sts",
    "Repeat row 1 for -2 (1, 2) cm",
  )
  expect in_each_size(line).all(said => said.starts_with("A list can't begin with a minus sign."))
}

test "a split fraction is pointed out before a minus sign, and that before too few numbers" {
  expect in_each_size("# Ease: -2 1/2 (0) cm")
    .all(said => said.starts_with("A list follows another"))
  expect in_each_size("# Ease: -2 (0) cm").all(said => said.starts_with("A list can't begin with"))
}

test "a dash that's no minus sign stays as it is" {
  (line, medium) = each(
    ("Rows 2 -10 (12, 14): knit", "Rows 2 -12: knit"),
    ("# Rnds 2 (3, 4) –10 (12, 14)", "# Rnds 3 –12"),
    ("k to end -20 (20, 20) sts", "k to end -20 sts"),
    ("# Chest - 40 (44, 48)", "# Chest - 44"),
    ("# Chest —40 (44, 48)", "# Chest —44"),
    ("# Within +/-2 (3, 4) cm", "# Within +/-3 cm"),
    ("# Ease: -[2, 4, 6] cm", "# Ease: -4 cm"),
    ("# Ease: -2 cm, or 3 (4, 5) in", "# Ease: -2 cm, or 4 in"),
    ("# Warm to -5 (-10)", "# Warm to -5 (-10)"),
  )
  expect in_each_size(line)[1] == medium
}

test "a number for every size after a row's last stitch is its written count" {
  start = "Sizes: S (M, L)\nCast on 40 (42, 44)\nRow 1: k to last 2, k2 "
  expect Pattern.new("{start}(40, 42, 44) sts").problem_lines().is_empty()
  expect Pattern.new("{start}(40, 43, 44) sts").sizes.map(size => size.lines[2].tally.trouble)
    == [none, some(:misstated(43, 42)), none]
}

test "anywhere else, that's one number too many" {
  line = each(
    "Cast on 40 (42, 44, 46) sts",
    "co40 (42, 44, 46) sts",
    "k2 (3, 4, 5) sts, k to end",
    "k2 (3, 4, 5) sts k6 (7, 8)",
    "k to last 2, k2 (3, 4, 5)",
    "k to last 2, k2(20, 20, 20) sts",
    "knit  # k2 (3, 4, 5) sts",
  )
  expect in_each_size(line).all(said => said == "A list has 4 numbers, but there are 3 sizes.")
}

test "a count for every size is read after any last step, and each size has its own" (
  stated: [u8; 3],
) {
  step = each("k2", "P2", "sl2", "bo2", "k2, m1", "k2, co3", "k2tog", "k2 tbl", "(k1) x2", "k2,")
  list = each("({stated[0]}, {stated[1]}, {stated[2]})", "[{stated[0]},{stated[1]},{stated[2]}]")
  ending = each(" sts", "sts.", " Stitches", " st  # or 1 (2, 3) more")
  line = "k1 (2, 3), k to last 2, {step} {list}{ending}"
  for at, size in Pattern.new(three_sizes + line).sizes {
    expect size.lines[3].meaning is :understood(:rows(_, written)) and written.stated == stated[at]
  }
}

test "however a measurement is written, each size gets its own, or else none does" (
  wholes: [u8; 3],
) {
  forms = ["", ".5", "½", " ½", " 1/2", " 15/16", ",5", ",200", " 200"]
  (first, rest) = (each(forms), each(forms))
  numbers = List.filled_by(3, size => "{wholes[size]}{if size == 0 { first } else { rest }}")
  (before, after) =
    each(("Repeat row 1 for ", " in"), ("# Yarn: ", " m"), ("# Chest ", ""), ("# Cut ", " strands"))
  pieces = split("{before}{numbers[0]} ({numbers[1]}, {numbers[2]}){after}", 3)
  lines = List.filled_by(3, size => line_for(pieces, size, 3))
  if lines.any(line => line.problem is none) or not (first.has(' ') or (first + rest).has(',')) {
    expect lines
      == numbers.map(number => SizedLine { text: before + number + after, problem: none })
  }
}

test "no size is given a part of a number that ends in a fraction" (wholes: [u8; 3]) {
  link = each("", " ", "  ", "\u{a0}", "-", "–", "\u{2011}")
  fraction = each("½", "⅜", "1/2", "15/16", "1/", "1\u{2044}2", "1\u{2215}2", "1\u{ff0f}2")
  (gap, after) = (each("", " "), each("", " in", " sts", " stripes", " times", " more times"))
  [small, medium, large] = wholes
  lines = each_size("# {small}{link}{fraction}{gap}({medium}, {large}){after}", 3)
  if link.is_empty() {
    expect lines == ["# {small}{fraction}{after}", "# {medium}{after}", "# {large}{after}"]
  } else {
    expect lines.all(line => line == "follows_number")
  }
}

test "a split fraction before the first size's number is a problem, with that number or without" {
  before = each("bind off 2 ½1 ", "# Wind 2 1/2 ", "# Wind 2-1/2 ")
  list = each("2(3, 4)", "2 (3, 4)", "(3, 4)", " (3, 4)")
  expect each_size("{before}{list} times", 3).all(line => line == "follows_number")
}

test "however a list with a minus sign first is written, no size is given it" (numbers: [i8; 3]) {
  minus = each("-", "–", "\u{2212}", "\u{2011}")
  [small, medium, large] = numbers
  (first, rest) = ("{minus}{Int(small).abs()}", "{medium}, {large}".replace("-", minus))
  list = each("{first} ({rest})", "{first}.5[{rest}]", "[{first}, {rest}]")
  before = each("#", "# Ease: ", "# Ease:", "# Size 2 ", "# (", "# \"", "# 1 (2, 3) in/", "# ≈")
  after = each("", " cm", " sts", " times", " rows")
  expect each_size(before + list + after, 3).all(line => line == "minus_sign")
}

// A dot that touches the second list is its decimal point, as in ".5 (1)".
test "whatever comes between two lists is in every size's line" (numbers: [u8; 4]) {
  unit = each("", "cm", " in", "\"", "”", "“", "\u{2033}", "\u{2032}", "''", "’’")
  between = unit + each(
    "/",
    "\u{2044}",
    "\u{2215}",
    "\u{ff0f}",
    " / ",
    "./",
    ". ",
    ", ",
    "; ",
    ":",
    "-",
    " x ",
    "×",
    " or ",
  )
  [a, b, c, d] = numbers
  expect each_size("# {a} ({b}){between}{c} ({d})", 2) == ["# {a}{between}{c}", "# {b}{between}{d}"]
}
