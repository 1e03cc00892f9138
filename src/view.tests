// A Session runs the view with no terminal.
import extra/tui { Frame }

const up = "\x1b[A"
const down = "\x1b[B"
const left = "\x1b[D"
const f1 = "\x1bOP"
const end = "\x1b[F"
const last_line = "\x1b[1;5F"

fn frame_after(text: Str, keys: Str, size: (Int, Int) = (80, 24)) -> Frame {
  var app = App.new("hat.knit", text), session = ui.Session.new(size)
  session.send_keys(keys)
  session.render((edit provider) => with ui.View = edit provider {
    show(edit app, (_, edit _app) => {})
  })
}

// Returns the character under the terminal's cursor.
fn at_cursor(frame: Frame) -> Char? {
  (column, row) = try frame.cursor
  frame.text().lines()[row].char_list().get(column)
}

const cowl = """
  Sizes: S (M, L)
  Cast on 40 (41, 42)
  Row 1: k2, (yo, k2tog) to last 2, k2
  Row 2: purl
  """

const sample: [u8] = embed "../examples/hat.knit"

fn shows(frame: Frame, text: Str) -> Bool { frame.text().contains(text) }

test "the margin has every size's count" {
  expect frame_after(cowl, "").text().lines()[1..6].map(line => line.trim_end()) == [
    "     S   M   L │",
    " 1             │ Sizes: S (M, L)",
    " 2  40  41  42 │ Cast on 40 (41, 42)",
    " 3  40  41! 42 │ Row 1: k2, (yo, k2tog) to last 2, k2",
    " 4  40  41? 42 │ Row 2: purl",
  ]
}

test "Ctrl-G goes to a problem, which is explained" {
  frame = frame_after(cowl, "\x07")
  expect shows(frame, "1 line to mend") and shows(frame, "M: 41 isn't a multiple of 2")
  expect at_cursor(frame) == 'R'
}

test "the counts follow each key" {
  frame = frame_after(cowl, down + end + left.repeat(5) + "\x7f4")
  expect shows(frame, " 3  40  44  42 │") and shows(frame, "Adds up")
}

test "sizes that don't fit in the margin are reached by Tab" {
  text = "Sizes: A, B, C, D, E, F\nCast on [101, 102, 103, 104, 105, 106]"
  expect shows(frame_after(text, "", (30, 24)), "101  102  103  104 │")
  expect shows(frame_after(text, "\x1b[Z", (30, 24)), "103  104  105  106 │")
}

test "the chart shows the size whose number the caret is on, or the one that Tab chose" {
  expect shows(frame_after(cowl, ""), "Chart: S") and shows(frame_after(cowl, "\t"), "Chart: M")
  expect shows(frame_after(cowl, down + end + left), "Chart: L")
}

test "the chart follows the caret along a row" {
  at_start = frame_after(cowl, down + down)
  expect shows(at_start, "/ O / O │ │ 1") and not shows(at_start, "│ │ / O")
  at_end = frame_after(cowl, down + down + end)
  expect shows(at_end, "│ │ / O / O") and not shows(at_end, "/ O │ │")
}

test "the stitches at the caret are highlighted in the chart" {
  highlighted = ui.highlighted_text(frame_after(cowl, down + down + "\x1b[C".repeat(13)))
  expect highlighted.contains("O") and not highlighted.contains("/")
}

test "the chart follows the caret down the pattern" {
  text = "Cast on 2\n"
    + List.filled_by(30, at => "Rnd {at + 1}: k1, p1\n").join("")
    + "Repeat rnds 1-2 twice"
  expect shows(frame_after(text, ""), "• │ 6") and not shows(frame_after(text, ""), "• │ 7")
  expect shows(frame_after(text, last_line), "• │ 30")
    and shows(frame_after(text, last_line), "1-2 again × 2")
}

test "F1 shows the help, and keys don't reach the text behind it" {
  expect shows(frame_after("", f1), "names the sizes")
  expect shows(frame_after("", f1 + down.repeat(60)), "1 → 0   bind off")
  closed = frame_after("", f1 + "zig" + f1)
  expect shows(closed, "A pattern has lines like these") and not shows(closed, "not saved")
}

test "a file that has changed is overwritten only after o" {
  keys = each("o", "y\x03")
  var app = App.new("hat.knit", ""), session = ui.Session.new((80, 24)), commands = List<Command>()
  app.dialog = :changed_on_disk
  session.send_keys(keys)
  _ = session.render((edit provider) => with ui.View = edit provider {
    show(edit app, (command, edit _app) => commands.push(command))
  })

  expect commands == if keys == "o" { [Command.overwrite] } else { [] }
}

test "the title says when there's something to save" {
  expect not frame_after("# Hat", end).text().contains("not saved")
  expect frame_after("# Hat", "#").text().contains("hat.knit (not saved)")
}

test "the page scrolls to the caret" {
  frame = frame_after("# first\n" + "# note\n".repeat(60) + "last\n", last_line + up)
  expect at_cursor(frame) == 'l' and not frame.text().contains("first")
}

test "the caret is found in a line that wraps, even one taller than the page" {
  text = "# " + "wörd\t".repeat(each(30, 900)) + "X"
  expect at_cursor(frame_after(text, end + left)) == 'X'
}

// Pieces of patterns and keys, for typing at random.
const typed: [Str] = [
  "k2",
  "(",
  ")",
  "[",
  "]",
  ", ",
  "*",
  " to last 2",
  " to end",
  " 3 times",
  "99999999999",
  "yo",
  "psso",
  "turn",
  "# é",
  ":",
  "Row 1: ",
  "Repeat rows 1-2",
  "Sizes: ",
  "Cast on 0",
  "\r",
  "\t",
  "\x7f",
  "\x0b",
  "\x07",
  "\x1a",
  up,
  down,
  left,
  end,
  last_line,
  "\x1b[C",
  "\x1b[3~",
  "\x1b[200~a\tb\r\n日本\x1b[201~",
]

type Keys = List<u8> where it.size <= 30

test "any keys can be typed on any screen" (keys: Keys, columns: u8, rows: u8) {
  set_time_limit(120s)
  var app = App.new("hat.knit", cowl), session = ui.Session.new((columns % 100, rows % 30))
  for key in keys {
    session.send_keys(typed[key % typed.size])
    _ = session.render((edit provider) => with ui.View = edit provider {
      show(edit app, (_, edit _app) => {})
    })

    expect app.size < app.pattern.sizes.size
  }
}

test "the sample pattern adds up" {
  expect shows(frame_after(sample.utf8() else panic("it's text"), ""), "Adds up")
}
