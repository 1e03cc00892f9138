import ./pattern_helpers { each_size }

test "each way of writing a list is read" {
  line =
    each("Cast on 40 (44, 48)", "Cast on 40 [44,48]", "Cast on 40(44, 48)", "Cast on [40, 44, 48]")
  expect each_size(line, 3) == ["Cast on 40", "Cast on 44", "Cast on 48"]
}

test each_size {
  "k2 (3), (yo, k1 (2)) to end", 2  => ["k2, (yo, k1) to end", "k3, (yo, k2) to end"]
  "k[2, 3]tog", 2                   => ["k2tog", "k3tog"]
  "Row 1 (RS): knit (4 (6) sts)", 2 => ["Row 1 (RS): knit (4 sts)", "Row 1 (RS): knit (6 sts)"]
  "Repeat rows 1-2 [3, 4] times", 2 => ["Repeat rows 1-2 3 times", "Repeat rows 1-2 4 times"]
  "Repeat rows 1-2 3 (4) times", 2  => ["Repeat rows 1-2 3 times", "Repeat rows 1-2 4 times"]
  "k2. [4, 6] sts", 2               => ["k2. 4 sts", "k2. 6 sts"]
  "# Length 12.5 (13½) cm", 2       => ["# Length 12.5 cm", "# Length 13½ cm"]
  "# 10 (13) cm / 4 (5) in", 2      => ["# 10 cm / 4 in", "# 13 cm / 5 in"]
  "# 10 (13) cm/4 (5) in", 2        => ["# 10 cm/4 in", "# 13 cm/5 in"]
  "# Needles 4 (5)/6 (7)", 2        => ["# Needles 4/6", "# Needles 5/7"]
  "# By Ann (2026)", 3              => ["# By Ann (2026)", "# By Ann (2026)", "# By Ann (2026)"]
  "# US 6 (4)", 1                   => ["# US 6 (4)"]
}

test "a list with too many numbers or too few is a problem for every size" {
  (line, found) =
    each(("k2 (3)", 2), ("k2 (3, 4, 5)", 4), ("k2(3, 4, 5) times", 4), ("[1, 2, 3, 4]", 4))
  expect line_for(split(line, 3), each(0..3), 3).problem == :miscounted(found, 3)
}

test "a list in a pattern with one size is a problem" {
  expect line_for(split("k2 (3, 4)", 1), 0, 1).problem == :miscounted(3, 1)
}

test "a missing number is a problem for its own size alone" {
  expect each_size("k (3, 4)", 3) == ["missing_number", "k3", "k4"]
  expect each_size("k2 (, 4)", 3) == ["k2", "missing_number", "k4"]
  expect each_size("k2 ()", 2) == ["k2", "missing_number"]
  expect each_size("# 10 /  (5) in", 2) == ["missing_number", "# 10 / 5 in"]
}

test "deleting a number that touches its bracket leaves the other sizes' lines as they were" {
  (before, after) = each(
    ("Repeat rows 1-2 ", " more times"),
    ("REP ROWS 1 TO 2 ", " MORE TIMES"),
    ("Repeat rnds 1–2, ", " times"),
    ("Repeat row 6 ", " times"),
    ("k2 ", " times"),
    ("(k1, p1) ", " times"),
    ("Next ", " rows: knit"),
    ("Repeat row 6 for ", " cm"),
    ("# Chest: ", "\""),
    ("k", ", p1"),
  )
  others: List<Text> = ["{before}4{after}", "{before}5{after}"]
  expect each_size("{before}3(4, 5){after}", 3) == ["{before}3{after}"] + others
  expect each_size("{before}(4, 5){after}", 3) == [Text("missing_number")] + others
}

test "deleting a number doesn't join two lists' numbers" {
  expect each_size("Repeat rows 1-2(4) (5) times", 2)
    == ["missing_number", "Repeat rows 1-4 5 times"]
}

test "a missing row number isn't the first size's place" {
  pieces = split("rows 1- (4, 5) more times", 3)
  expect size_at(pieces, "rows 1-".size, 3) is none and size_at(pieces, "rows 1- ".size, 3) == 0
}

test "a note's number isn't taken for a row's or a stitch's" {
  (before, after) =
    each(("# Work this row ", " times"), ("# Wrap up to ", " times"), ("# co", " more"))
  expect each_size("{before}3 (4){after}", 2) == ["{before}3{after}", "{before}4{after}"]
}

test "every fraction is a part of a number" {
  for fraction in "¼½¾⅐⅓⅜⅞".chars {
    expect each_size("# 1{fraction} (2{fraction}, 7/2) in", 3)
      == ["# 1{fraction} in", "# 2{fraction} in", "# 7/2 in"]
  }
}

type Number = u16?
type Numbers = List<Number> where 2 <= it.size <= 5

fn written(numbers: [Number], is_all_inside: Bool) -> Text {
  texts = numbers.map(number => if number is some(n) { "{n}" } else { "" })
  if is_all_inside { "[{texts.join(", ")}]" } else { "{texts[0]} ({texts[1..].join(", ")})" }
}

test "retyping or deleting a number leaves the other sizes' lines as they were" (
  numbers: Numbers,
  position: u8,
  replacement: Number,
  is_all_inside: Bool,
) {
  (before, after) =
    each(("k", ", p1"), ("Repeat rows 1-2 ", " times"), ("(k1, p", ") to end"), ("", ""))
  edited = position % numbers.size
  var changed = numbers
  changed[edited] = replacement

  old_lines = each_size(before + written(numbers, is_all_inside) + after, numbers.size)
  new_lines = each_size(before + written(changed, is_all_inside) + after, numbers.size)
  for size, number in changed {
    if size != edited { expect new_lines[size] == old_lines[size] }
    if number is some(n) { expect new_lines[size] == "{before}{n}{after}" }
  }
}

test "an offset in the written line is found in a size's line" {
  (written, sized) = each((0, 0), (1, 1), (5, 1), (10, 3), (13, 6))
  expect offset_for(split("k2 (3, 14), p1", 3), 2, written) == sized
}

const spaces: [Str] = [" ", "\t", "\u{a0}", "\u{2007}", "\u{2009}", "\u{202f}"]

fn with_plain_spaces(text: Str) -> Text {
  var plain = Text(text)
  for space in spaces { plain = plain.replace(space, " ") }
  plain
}

test "every kind of space is read as a plain one is, wherever it's typed" (choices: [u8; 16]) {
  line = each(
    "Cast on 40 (42, 44)",
    "Cast on  (42, 44)",
    "k [ 2 , , 4 ] tog",
    "Repeat rows 1 - 2 [3, 4, 5] more times",
    "Repeat rows 1 to 2 (4, 5) more times",
    "Repeat row 1 (4, 5) times",
    "Repeat row 1 3 (4, 5) times",
    "Next (2, 3) rows: k2 38 (40, 42) sts",
    "# 4 1/2 (5, 6) in",
    "# 10 (13, 15) cm / 4 (5, 6) in",
  )
  var typed = ""
  for at, word in line.split(' ').list() {
    if at > 0 { typed.add(spaces[choices[at] % spaces.size]) }
    typed.add(word)
  }

  expect each_size(typed, 3).map(text => with_plain_spaces(text)) == each_size(line, 3)
}
