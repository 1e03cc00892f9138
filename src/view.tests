// A Session runs the view with no terminal.
import extra/tui { Frame, Run }
import ./app { Notice }
import ./explain
import ./pattern { Pattern }
import ./pattern_helpers { with_line_breaks }

const up = "\x1b[A"
const down = "\x1b[B"
const left = "\x1b[D"
const f1 = "\x1bOP"
const end = "\x1b[F"
const last_line = "\x1b[1;5F"

// Handles the keys that have been sent, and draws the screen.
fn render_with(edit session: ui.Session, edit app: App, perform: fn(Command, edit App)) -> Frame {
  session.render((edit provider) => with ui.View = edit provider { show(edit app, perform) })
}

// The same, with no files to save or export to.
fn render(edit session: ui.Session, edit app: App) -> Frame {
  render_with(edit session, edit app, (_, edit _app) => {})
}

fn frame_after(text: Str, keys: Str, size: (Int, Int) = (80, 24)) -> Frame {
  var app = App.new("hat.knit", text), session = ui.Session.new(size)
  session.send_keys(keys)
  render(edit session, edit app)
}

// Returns the character under the terminal's cursor.
fn at_cursor(frame: Frame) -> Char? {
  (column, row) = try frame.cursor
  frame.text().lines()[row].char_list().get(column)
}

const cowl = """
  Sizes: S (M, L)
  Cast on 40 (41, 42)
  Row 1: k2, (yo, k2tog) to last 2, k2
  Row 2: purl
  """

const sample: [u8] = embed "../examples/hat.knit"

fn shows(frame: Frame, text: Str) -> Bool { frame.text().contains(text) }

test "the margin has every size's count" {
  expect frame_after(cowl, "").text().lines()[1..6].map(line => line.trim_end()) == [
    "     S   M   L │",
    " 1             │ Sizes: S (M, L)",
    " 2  40  41  42 │ Cast on 40 (41, 42)",
    " 3  40  41! 42 │ Row 1: k2, (yo, k2tog) to last 2, k2",
    " 4  40  41? 42 │ Row 2: purl",
  ]
}

test "Ctrl-G goes to a problem, which is explained" {
  frame = frame_after(cowl, "\x07")
  expect shows(frame, "1 line to mend") and shows(frame, "M: 41 isn't a multiple of 2")
  expect at_cursor(frame) == 'R'
}

test "Ctrl-G goes round the problems, and chooses a size that has each" {
  text = with_line_breaks(
    "Sizes: S (M) / Cast on 40 (41) / (k1, p1) to end / Bind off / Cast on 41 (40) / (k1, p1) to end"
  )
  (presses, line, size) = each((1, 3, "M"), (2, 6, "S"), (3, 3, "M"))
  frame = frame_after(text, "\x07".repeat(presses))
  expect shows(frame, "2 lines to mend")
  expect shows(frame, "Line {line}") and shows(frame, "Chart: {size}")
}

test "the counts follow each key" {
  frame = frame_after(cowl, down + end + left.repeat(5) + "\x7f4")
  expect shows(frame, " 3  40  44  42 │") and shows(frame, "Adds up")
}

test "sizes that don't fit in the margin are reached by Tab" {
  text = "Sizes: A, B, C, D, E, F\nCast on [101, 102, 103, 104, 105, 106]"
  expect shows(frame_after(text, "", (30, 24)), "101  102  103  104 │")
  expect shows(frame_after(text, "\x1b[Z", (30, 24)), "103  104  105  106 │")
}

test "the margin says how many sizes it leaves out" {
  text = frame_after("Sizes: A, B, C, D, E, F, G, H, I\nCast on 10000", "").text()
  expect text.lines()[1].words().list().join(" ") == "A B C D E F G H │ 1 more by Tab"
}

test "the chart shows the size whose number the caret is on, or the one that Tab chose" {
  expect shows(frame_after(cowl, ""), "Chart: S") and shows(frame_after(cowl, "\t"), "Chart: M")
  expect shows(frame_after(cowl, down + end + left), "Chart: L")
}

test "the chart follows the caret along a row" {
  at_start = frame_after(cowl, down + down)
  expect shows(at_start, "/ O / O │ │ 1") and not shows(at_start, "│ │ / O")
  at_end = frame_after(cowl, down + down + end)
  expect shows(at_end, "│ │ / O / O") and not shows(at_end, "/ O │ │")
}

test "the stitches at the caret are highlighted in the chart" {
  highlighted = ui.highlighted_text(frame_after(cowl, down + down + "\x1b[C".repeat(13)))
  expect highlighted.contains("O") and not highlighted.contains("/")
}

test "the chart follows the caret down the pattern" {
  text = "Cast on 2\n"
    + List.filled_by(30, at => "Rnd {at + 1}: k1, p1\n").join("")
    + "Repeat rnds 1-2 twice"
  expect shows(frame_after(text, ""), "• │ 6") and not shows(frame_after(text, ""), "• │ 7")
  expect shows(frame_after(text, last_line), "• │ 30")
    and shows(frame_after(text, last_line), "1-2 again × 2")
}

// The rows inside the chart's border, from the top, without the stitch numbers.
fn chart_rows(frame: Frame) -> List<Text> {
  text = frame.text()
  rows = text.lines()
    .filter_map(line => line.cut_text("││").1.map(row => Text(row.trim_suffix("│").trim())))
  rows[..rows.size - 1].filter(row => not row.is_empty())
}

test "a line with no symbols is charted in words" {
  text = with_line_breaks(
    "Sizes: S (M) / Cast on 6 / Rows 1-100: knit / Repeat row 100 0 (2) more times"
      + " / Next 0 (1) rows: knit / Repeat row 100 for 5 cm"
  )
  (length, knit) = ("100 again, to length", "│ │ │ │ │ │")
  expect chart_rows(frame_after(text, last_line))
    == [length, "not worked in this size", "no repeat in this size", "{knit} 1+"]
  expect chart_rows(frame_after(text, last_line + "\t"))
    == [length, knit, "100 again × 2", "{knit} 1+"]
  expect shows(frame_after(text, "\x07"), "Every row adds up, in every size.")
}

test "F1 shows the help, and keys don't reach the text behind it" {
  expect shows(frame_after("", f1), "names the sizes")
  expect shows(frame_after("", f1 + down.repeat(10)), "k to 2 sts before m")
  expect shows(frame_after("", f1 + down.repeat(60)), "remove the marker")
  expect shows(frame_after("", f1 + down.repeat(60)), "1 → 0   bind off")
  closed = frame_after("", f1 + "zig" + f1)
  expect shows(closed, "A pattern has lines like these") and not shows(closed, "not saved")
}

test "a file that has changed is overwritten only after o" {
  keys = each("o", "y\x03")
  var app = App.new("hat.knit", ""), session = ui.Session.new((80, 24)), commands = List<Command>()
  app.dialog = :changed_on_disk
  session.send_keys(keys)
  _ = render_with(edit session, edit app, (command, edit _app) => commands.push(command))
  expect commands == if keys == "o" { [Command.overwrite] } else { [] }
}

test "the title says when there's something to save" {
  expect not frame_after("# Hat", end).text().contains("not saved")
  expect frame_after("# Hat", "#").text().contains("hat.knit (not saved)")
}

test "the page scrolls to the caret" {
  frame = frame_after("# first\n" + "# note\n".repeat(60) + "last\n", last_line + up)
  expect at_cursor(frame) == 'l' and not frame.text().contains("first")
}

test "the caret is found in a line that wraps, even one taller than the page" {
  text = "# " + "wörd\t".repeat(each(30, 900)) + "X"
  expect at_cursor(frame_after(text, end + left)) == 'X'
}

// Pieces of patterns and keys, for typing at random.
const typed: [Str] = [
  "k2",
  "(",
  ")",
  "[",
  "]",
  ", ",
  "*",
  " to last 2",
  " to end",
  " to m",
  "pm, ",
  " 3 times",
  "99999999999",
  "yo",
  "psso",
  "turn",
  "# é",
  ":",
  "Row 1: ",
  "Repeat rows 1-2",
  "Sizes: ",
  "Cast on 0",
  "\r",
  "\t",
  "\x7f",
  "\x0b",
  "\x07",
  "\x1a",
  up,
  down,
  left,
  end,
  last_line,
  "\x1b[C",
  "\x1b[3~",
  "\x1b[200~a\tb\r\n日本\x1b[201~",
]

type Keys = List<u8> where it.size <= 30

test "any keys can be typed on any screen" (keys: Keys, columns: u8, rows: u8) {
  set_time_limit(120s)
  var app = App.new("hat.knit", cowl), session = ui.Session.new((columns % 100, rows % 30))
  for key in keys {
    session.send_keys(typed[key % typed.size])
    _ = render(edit session, edit app)
    expect app.size < app.pattern.sizes.size
  }
}

test "the sample pattern adds up" {
  expect shows(frame_after(sample.utf8() else panic("it's text"), ""), "Adds up")
}

// The panel that explains the caret's line. `rows` are what's inside its border.
data Panel { title: Text, rows: List<Text>, columns: Size }

fn Panel.of(frame: Frame) -> Panel {
  text = frame.text()
  lines = text.lines()
  top = lines.find_where(line => line.starts_with("╭ Line")) else panic("there's a panel")
  bottom = lines.find_where(line => line.starts_with("╰")) else panic("the panel ends")
  border = lines[top].trim_prefix("╭").cut_text("╮").0
  Panel {
    title: border.replace("─", "").trim(),
    rows: lines[top + 1..bottom].map(line => Text(line.trim_prefix("│").cut_text("│").0.trim())),
    columns: border.char_count(),
  }
}

fn Panel.text(self) -> Text { @rows.filter(row => not row.is_empty()).join(" ") }

fn Panel.says_some_are_left_out(self) -> Bool { @title.ends_with("Tab for sizes not shown") }

const nine_names: [Str] = ["XS", "S", "M", "L", "XL", "2X", "3X", "4X", "5X"]
const nine_sizes = "Sizes: XS (S, M, L, XL, 2X, 3X, 4X, 5X)"
const eyelet_row = "Row 1: k2, (yo, k2tog) to last 2, k2"
const m_is_off = "M: 165 isn't a multiple of 2 plus 4: 1 left over. 164 or 166 would work."

// Presses Ctrl-G and then Tab, in a pattern of nine sizes.
fn eyelet_panel(cast_on: Str, tabs: Size, size: (Int, Int) = (80, 24)) -> Panel {
  text = "{nine_sizes}\nCast on {cast_on}\n{eyelet_row}"
  Panel.of(frame_after(text, "\x07" + "\t".repeat(tabs), size))
}

test "one uneven size in nine is explained whole, and the panel says that others are left out" {
  panel = eyelet_panel("140 (152, 165, 176, 188, 200, 212, 224, 236)", 0)
  expect panel.text().contains(m_is_off)
  expect panel.says_some_are_left_out()
}

test "a chosen size that adds up is explained beside another's problem" {
  text = eyelet_panel("140 (152, 165, 176, 188, 200, 212, 224, 236)", 6).text()
  expect text.contains("5X: Uses 236 in 116 repeats, leaves 236.") and text.contains(m_is_off)
}

test "two uneven sizes in nine are both explained whole" {
  text = eyelet_panel("140 (152, 165, 176, 188, 200, 212, 225, 236)", 0).text()
  expect text.contains(m_is_off)
  expect text.contains("4X: 225 isn't a multiple of 2 plus 4: 1 left over. 224 or 226 would work.")
}

test "when all nine sizes are uneven, Tab explains each whole, and none is cut part way" {
  (screen, room_for) = each(((80, 24), 3), ((120, 40), 5))
  chosen = each(0..9)
  explanations = List.filled_by(9, size => {
    count = 141 + 12 * size
    "{nine_names[size]}: {count} isn't a multiple of 2 plus 4: 1 left over. {count - 1} or {count + 1} would work."
  })

  others = explanations.filter(text => text != explanations[chosen]).first_items(room_for - 1)
  panel = eyelet_panel("141 (153, 165, 177, 189, 201, 213, 225, 237)", chosen, screen)
  expect panel.text() == "{explanations[chosen]} {others.join(" ")}"
  expect panel.says_some_are_left_out()
}

test "a repeat that goes wrong in one size of nine is explained whole" {
  text = """
    {nine_sizes}
    Cast on 40 (44, 48, 52, 56, 60, 64, 68, 72)
    Row 1: k1, ssk, k to last 3, k2tog, k1
    Row 2: purl
    Repeat rows 1-2 5 (5, 30, 5, 5, 5, 5, 5, 5) more times
    """
  expect Panel.of(frame_after(text, "\x07"))
    .text()
    .contains("M: At row 1, in repeat 22: Needs at least 6 sts but has 4: 2 short. 6 would work.")
}

test "when every explanation fits, nothing says that a size is left out" {
  panel = Panel.of(frame_after("Sizes: S (M, L)\nCast on 41 (43, 45)\n{eyelet_row}", "\x07"))
  expect panel.title == "Line 3"
  expect panel.text()
    == "S: 41 isn't a multiple of 2 plus 4: 1 left over. 40 or 42 would work. "
      + "M: 43 isn't a multiple of 2 plus 4: 1 left over. 42 or 44 would work. "
      + "L: 45 isn't a multiple of 2 plus 4: 1 left over. 44 or 46 would work."
}

test "the panel has the sections or a whole problem at a marker, and the margin has totals" {
  text = """
    Sizes: S (M)
    Cast on 40
    Rnd 1: k10 (14), pm, k to end
    Rnd 2: ssk, k to 2 sts before m, k2tog, sm, k to end
    Repeat rnd 2, 4 more times
    """
  frame = frame_after(text, "\x07")
  expect shows(frame, " 5    ! 30 │")
  expect Panel.of(frame).text()
    == "S: At round 2, in repeat 4: 2 short at marker 1, in a section of 2 sts. 4 would work. "
      + "M: Goes from 38 to 30 sts. Sections: 4 | 26."
}

// Spaces are dropped before texts are compared, since a row may end inside a word.
fn squeezed(text: Str) -> Text { text.replace(" ", "") }

// Returns the sizes that the panel explains. It has to hold whole explanations and nothing else.
fn Panel.explained(self, pattern: Pattern, line: Size) -> List<Int> {
  names = pattern.sizes.map(size => squeezed(size.name))
  var sizes = List<Int>(), unread = squeezed(@text())
  while not unread.is_empty() {
    (label, some(rest)) = unread.cut(':') else panic("“{unread}” names no size")
    named = if label == "Allsizes" { names } else { label.split(',').map(name => Text(name)) }
    var text = ""
    for name in named {
      size = names.find(name) else panic("“{name}” isn't a size")
      text = squeezed(explanation(pattern, line, size))
      expect rest.starts_with(text) and not sizes.has(size)
      sizes.push(size)
    }

    unread = rest[text.size..]
  }

  sizes
}

fn explanation(pattern: Pattern, line: Size, size: Int) -> Text {
  explain.describe(pattern.sizes[size].lines[line]) else panic("the line is knitted")
}

fn Panel.has_room_for(self, text: Str) -> Bool {
  tui.wrap([Run { text }], @columns).size <= @rows.count(row => row.is_empty())
}

// Chooses each size in turn at the pattern's last line, and checks the rules for sharing the panel.
// Every size's explanation has to be short enough to fit by itself.
fn check_each_size(text: Str, screen: (Int, Int)) {
  var app = App.new("hat.knit", text), session = ui.Session.new(screen)
  pattern = Pattern.new(text)
  line = pattern.pieces.size - 1
  all = List.filled_by(pattern.sizes.size, size => Int(size))
  problems = all.filter(size => pattern.sizes[size].lines[line].has_problem())
  session.send_keys(last_line)
  for chosen in all {
    panel = Panel.of(render(edit session, edit app))
    explained = panel.explained(pattern, line)
    expect explained.has(chosen)
    expect panel.says_some_are_left_out() == (explained.size < all.size)

    // No room is wasted, and none goes to a size that adds up while a problem waits for it.
    waiting = problems.filter(size => not explained.has(size))
    if not waiting.is_empty() {
      expect explained.all(size => size == chosen or problems.has(size))
    }

    for size in if waiting.is_empty() {
      all.filter(size => not explained.has(size))
    } else {
      waiting
    } {
      expect not panel.has_room_for(
        "{pattern.sizes[size].name}: {explanation(pattern, line, size)}"
      )
    }

    session.send_keys("\t")
  }
}

// With few counts, sizes often share an explanation. The names and counts vary its length.
table Stem | text: Str {
  letter   | "Z"
  words    | "Child's 2-4 years no. "
  wide     | "日本"
}

table Count | stitches: Int {
  too_few   | 3
  even      | 40
  odd       | 41
  more      | 152
  more_odd  | 165
  huge      | 2_000_000_000_000
  huge_odd  | 2_000_000_000_001
}

data Graded { stem: Stem, count: Count }
type Grading = List<Graded> where 2 <= it.size <= 24

test "any sizes share the panel by its rules, on any screen of at least 80 by 24" (
  grading: Grading,
  is_repeated: Bool,
  extra_columns: u8,
  extra_rows: u8,
) {
  set_time_limit(120s)
  names = List.filled_by(grading.size, size => "{grading[size].stem.text}{size}")
  counts = grading.map(size => "{size.count.stitches}")
  rows = if is_repeated { "Row 1: ssk, k to end\nRepeat row 1 100 times" } else { eyelet_row }
  text = "Sizes: {names.join(", ")}\nCast on [{counts.join(", ")}]\n{rows}"
  check_each_size(text, (80, 24))
  check_each_size(text, (80 + Int(extra_columns) % 80, 24 + Int(extra_rows) % 20))
}

test "a size is explained even if it shares its explanation with more names than fit" {
  set_time_limit(120s)
  names = List.filled_by(20, size => "Size number {size}")
  (shared, other) = each((41, 40), (40, 41))
  text = "Sizes: {names.join(", ")}\nCast on [{"{shared}, ".repeat(19)}{other}]\n{eyelet_row}"
  check_each_size(text, (80, 24))
}

test "a very long name is cut, and not the remainder or the nearest counts" {
  text = "Sizes: {"very ".repeat(60)}small, M\nCast on 41 (165)\n{eyelet_row}"
  expect Panel.of(frame_after(text, "\x07")).text()
    == "very ve…: 41 isn't a multiple of 2 plus 4: 1 left over. 40 or 42 would work. {m_is_off}"
}

test "a size that adds up takes no row from a problem, even by sharing the chosen explanation" {
  text = "Sizes: S (M, L, XL, 2X)\nCast on 152 (165, 177, 189, 152)\n{eyelet_row}"
  panel = Panel.of(frame_after(text, last_line))
  expect panel.says_some_are_left_out()
  expect panel.text()
    == "{m_is_off} L: 177 isn't a multiple of 2 plus 4: 1 left over. 176 or 178 would work. "
      + "XL: 189 isn't a multiple of 2 plus 4: 1 left over. 188 or 190 would work. "
      + "S: Uses 152 in 74 repeats, leaves 152."
}

test "the panel is shared out again when the screen shrinks, or a long notice takes its rows" {
  text = "{nine_sizes}\nCast on 141 (153, 165, 177, 189, 201, 213, 225, 237)\n{eyelet_row}"
  var app = App.new("hat.knit", text), session = ui.Session.new((80, 24))
  steps = [((160, 40), "\x07", 9), ((80, 24), "", 3), ((80, 24), "\x05", 2), ((80, 24), "\t", 3)]
  for (screen, keys, room_for) in steps {
    session.resize(screen)
    session.send_keys(keys)
    panel = Panel.of(
      render_with(edit session, edit app, (_, edit current) => current.notice = Notice {
        text: "word ".repeat(70),
      })
    )
    expect panel.explained(app.pattern, 2).size == room_for
    expect panel.says_some_are_left_out() == (room_for < 9)
  }
}
