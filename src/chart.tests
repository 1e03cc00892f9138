import ./pattern_helpers { last_line }

fn last_row(text: Str) -> ChartRow? { ChartRow.of(last_line(text)) }

// Returns the last line's symbols, from left to right.
fn symbols(text: Str) -> Text {
  found = last_row(text) else return "none"
  List
    .filled_by(found.width(), column => "{found.cell(column)?.symbol else '?'}")
    .reversed()
    .join("")
}

test symbols {
  "co 9 / k1, (yo, k2tog) to last 2, p2" => "••/O/O/O│"
  "co 5 / Row 2 (WS): p1, p2tog, k2"     => "│/••"
  "co 5 / knit / knit"                   => "•••••"
  "co 5 / bo2, kfb, pm, k2"              => "││YY∩∩"
  "co 5 / k2tog to end"                  => "!//"
  "co 5 / k2, turn"                      => "···││"
  "co 5 / k2, turn / p1, turn"           => "···│·"
  "co 8 / Rows 1-2: k2tog to end"        => "////"
  "co 5"                                 => "none"
  "zig / knit"                           => "none"
}

test "the caret picks out the stitch that it's on" {
  line = "Row 1: k2, (yo, k2tog) to last 2, k2 (10 sts)"
  found = last_row("co 10 / {line}") else panic("it's a row")
  (offset, written, column) = each(
    (0, "", 0),
    (8, "k2", 0),
    (18, "k2tog", 3),
    (25, "(yo, k2tog) to last 2", 2),
    (35, "k2", 8),
    (44, "", 9),
  )

  focus = found.focus(offset)
  expect (focus.span.map(span => Text(line[span.start..span.end])) else "") == written
  expect focus.column == column
}

test "a cell of a huge row is found at once" {
  found = last_row("co 1000000000001 / (yo, k2tog) to last st, p1") else panic("it's a row")
  expect found.cell(999_999_999_999)?.symbol == '/' and found.cell(1_000_000_000_000)?.symbol == '•'
}

test "the row after a length is on the opposite side to the one that it names" {
  start = "Cast on 8 / Row 1 (RS): knit / Row 2: purl"
  length = "{start} / Repeat rows 1-2 for 10 cm, ending with a RS row"
  expect symbols("{length} / Row 3: p8") == symbols(start)
  expect symbols("{length} / " + each("Row 3 (RS): p8", "Rnd 3: p8")) == "••••••••"
}

test "a part that runs to a marker is shown as often as it's worked" {
  start = "co 10 / Rnd 1: k2, pm, k5, pm, k3 / "
  expect symbols(start + "(p to m, yo, sm) twice, k to end") == "│││O•••••O••"
  expect symbols(start + "Rows 2-3 (WS): k to m, yo, p to end") == "•••O│││││││"
  expect symbols(start + "p to m, (k1, p1) to end") == "•│•│•│•│••"
  expect symbols(start + "(p to m, yo) 3 times, w&t") == "········OOO••"
  expect symbols(start + "k4, turn / k to m, turn") == "······••··"
}

test "such a row is shown as far as its problem" {
  start = "co 10 / Rnd 1: k2, pm, k5, pm, k3 / "
  expect symbols(start + "(k2tog to m, sm) twice, k to end") == "···!///"
  expect symbols(start + "p to m, k1, sm, k to end") == "·······│••"
  expect symbols(start + "p to m, k6") == "!!││││││••"
}

test "a yarn over at a marker is charted before it" {
  text = "Cast on 20 / Row 1 (RS): k5, pm, k to end / Row 2: p to m, m1p, sm, p to end"
  expect symbols("{text} / Row 3: k to marker, yo, k to end") == "│".repeat(16) + "O│││││"
}

test "the caret picks out a part where it's first worked" {
  line = "k1, (p to m, yo, sm) twice, k to end"
  found = last_row("co 10 / Rnd 1: k2, pm, k5, pm, k3 / {line}") else panic("it's a row")
  (offset, written, column) =
    each((8, "p to m", 1), (14, "yo", 2), (22, "(p to m, yo, sm) twice", 1), (30, "k to end", 9))

  focus = found.focus(offset)
  expect focus.span.map(span => Text(line[span.start..span.end])) == written
  expect focus.column == column
}
