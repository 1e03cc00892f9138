// Lines that nobody planned, made by typing and deleting anywhere in a good pattern.
import ./chart { ChartRow }
import ./explain
import ./pattern { Pattern }
import ./simple_pattern
import ./sizes

const good_lines: [Str] = [
  "Row 3 (WS): k2, (yo, k2tog) to last 2 (4, 6), k2 (4, 6)",
  "*sl1, k1, psso; rep from * 1(2, 3) more times, p to end",
  "Next 2(0, 1) rnds: k1 tbl, [fan, (ssk) twice] x [1, 2, 1], knit to last st, w&t",
  "Repeat rows 1-2 3(4, 5) more times — 12 (24, 36) sts",
  "Repeat row 2 for 10½ (11, 12.5) cm  # or 4 (5, 6) in",
  "bind off 2 sts, m1 2(3, 4) times, k to end, cast on 3",
]

const fragments: [Str] = [
  "",
  " ",
  ",",
  "(",
  ")",
  "[",
  "]",
  "*",
  "0",
  "2",
  "½",
  "é",
  ".",
  ":",
  "-",
  " twice",
  ", turn",
  ", psso",
  "sl1, ",
  "k0, ",
  " to end",
  "\u{a0}",
  "\t",
]

type Erased = Int where 0 <= it <= 8
data Slip { at: u8, erased: Erased, fragment: u8 }
type Slips = List<Slip> where it.size <= 3

fn mistyped(choice: u8, slips: Slips, lines: [Str] = good_lines) -> Text {
  var line = Text(lines[choice % lines.size])
  for slip in slips {
    before = line.first_bytes(slip.at % (line.size + 1))
    rest = line[before.size..]
    after = rest[rest.first_chars(slip.erased).size..]
    line = "{before}{fragments[slip.fragment % fragments.size]}{after}"
  }

  line
}

fn ending_in(line: Str) -> Pattern {
  start = "Sizes: S, M, L\nStitch fan: uses 1, makes 3\nco 12 (24, 36)\nRows 1-2: knit\n"
  Pattern.new(start + line)
}

test "the good lines add up" {
  for line in good_lines { expect ending_in(line).problem_lines().is_empty() }
}

test "any line is explained, and if it adds up, so does its export" (choice: u8, slips: Slips) {
  for size in ending_in(mistyped(choice, slips)).sizes {
    line = size.lines[size.lines.size - 1]
    expect explain.describe(line) is not none
    if line.has_problem() { continue }

    exported = Pattern.new(simple_pattern.write(size)).sizes[0]
    expect exported.first_problem() is none
    expect exported.lines.last()?.tally.after == line.tally.after
  }
}

// Only the size that's `edited` may differ. But a split fraction is a problem in every size, so an
// edit to the first size that makes or mends one just leaves the others their text.
fn expect_others_unchanged(before: Pattern, after: Pattern, edited: Size) {
  last = before.pieces.size - 1
  was_split = sizes.has_split_fraction(before.pieces[last])
  is_excused = edited == 0 and was_split != sizes.has_split_fraction(after.pieces[last])
  for size in 0..3 {
    if size == edited { continue }

    (was, now) = (before.sizes[size], after.sizes[size])
    if is_excused {
      expect was.lines[last].text == now.lines[last].text
      expect (if was_split { was } else { now }).lines[last].has_problem()
    } else {
      expect was == now
    }
  }
}

test "deleting a split fraction mends every other size" {
  (before, after) = (ending_in("# Wind 2 1/2 (3, 4) times"), ending_in("# Wind 2  (3, 4) times"))
  expect_others_unchanged(before, after, 0)
  expect after.sizes.map(size => size.first_problem()) == [4, none, none]
}

test "a digit that's typed on a size's number changes no other size" (choice: u8, slips: Slips) {
  line = mistyped(choice, slips)
  (pieces, before) = (sizes.split(line, 3), ending_in(line))
  for caret in 0..=line.size {
    if not line.is_boundary(caret) { continue }
    edited = sizes.size_at(pieces, caret, 3) else continue
    after = ending_in("{line[..caret]}7{line[caret..]}")
    expect_others_unchanged(before, after, edited)
  }
}

test "deleting the number before a bracket changes no other size" (choice: u8, slips: Slips) {
  line = mistyped(choice, slips)
  before = ending_in(line)
  for piece in sizes.split(line, 3) {
    :numbers([lead, _, _], list) = piece else continue
    if lead.span.start != list.start { continue }

    head = line[..list.start]
    var tail = Text(line[lead.span.end..])
    if sizes.change_before_deleting(line, head + tail, list.start, 3) is some(change) {
      tail = change.text + line[change.span.end..]
    }

    expect_others_unchanged(before, ending_in(head + tail), 0)
  }
}

test "a row with numbers at the limit is explained and charted, and exported if it adds up" {
  limit = Size.largest()
  numbers = [0, 1, limit - 1, limit, limit + 1]
  (cast_on, a, b) = (each(numbers), each(numbers), each(numbers))
  row = each(
    "k{a}, k{b}",
    "k{a}, k to end, co{b}",
    "k to last {a}, k{b}",
    "co{a}, (co{b}, k1) to end",
    "(k{a}, yo) {b} times, bo to end",
    "sl{a}, k{b}, psso, turn",
  )
  size = Pattern.new("co {cast_on}\n{row}").sizes[0]
  expect explain.describe(size.lines[1]) is not none
  if ChartRow.of(size.lines[1]) is some(charted) and charted.width() > 0 {
    expect charted.cell(charted.width() - 1) is not none
  }

  if size.first_problem() is none {
    expect simple_pattern.write(size).starts_with("Cast on {cast_on} st")
  }
}

const marker_lines: [Str] = [
  "Rnd 3: (k1, m1l, k to 1 (2, 3) sts before m, k1 (2, 3), sm) twice, k to end",
  "Rows 3-4 (WS): *k1, p1; rep from * to next marker, pm, [k2tog, yo] to m, rm, p to last st, k1",
  "*sl1, k1, psso, k to the marker, sm; rep from * 0(1, 1) more times, w&t",
]

const two_markers = "(k4 (8, 12), pm) twice, k to end"

test "the lines with markers add up" {
  for line in marker_lines {
    expect ending_in("{two_markers}\n{line}").problem_lines().is_empty()
  }
}

test "any line with markers is explained and charted, and its export has its markers" (
  choice: u8,
  slips: Slips,
) {
  for size in ending_in("{two_markers}\n{mistyped(choice, slips, marker_lines)}").sizes {
    line = size.lines[size.lines.size - 1]
    expect explain.describe(line) is not none
    if ChartRow.of(line) is some(charted) and charted.width() > 0 {
      expect charted.cell(0) is not none
    }

    if line.has_problem() { continue }

    exported = Pattern.new(simple_pattern.write(size)).sizes[0]
    expect exported.first_problem() is none
    expect exported.lines.last()?.tally.after == line.tally.after
    expect exported.lines.last()?.markers_after == line.markers_after
  }
}

test "a row with markers and numbers at the limit is explained and charted at once" {
  numbers = [0, 1, 5001, Size.largest() - 1, Size.largest()]
  (cast_on, a, b) = (each(numbers), each(numbers), each(numbers))
  for row in [
    "k{a} to {b} sts before m, k to end",
    "(k to m, co{a}) {b} times, k to end",
    "((k to m) {a} times, pm) {b} times, k to end",
    "k to m, sm, (k{a}, k{b}) to end",
    "k{a}, (bo1, sm, (k to m) 0 times) {b} times, turn",
  ] {
    size = Pattern.new("co {cast_on}\nRnd 1: k1, pm, k to end\nRnd 2: {row}").sizes[0]
    expect explain.describe(size.lines[2]) is not none
    if ChartRow.of(size.lines[2]) is some(charted) and charted.width() > 0 {
      expect charted.cell(charted.width() - 1) is not none
    }

    if size.first_problem() is none {
      expect Pattern.new(simple_pattern.write(size)).problem_lines().is_empty()
    }
  }
}
