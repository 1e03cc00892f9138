const start = "Sizes: S, M, L\nCast on 38 (40, 42)\nRows 1-2: knit\n"

// The caret is at `offset` in `line`, which is the pattern's last.
fn editing(line: Str, offset: Size) -> App {
  var app = App.new("hat.knit", start + line)
  app.press(:end, :ctrl)
  for _ in line[offset..].chars { app.press(:left) }
  app
}

fn App.press(edit self, key: tui.Key, mods: tui.Mods = :plain) { expect @handle(:key(key, mods)) }

test "deleting the whole of the first size's count leaves the other sizes as they were" {
  var app = editing("k to last 2, k2 38(40, 42) sts", "k to last 2, k2 38".size)
  others = copy app.pattern.sizes[1..]
  for _ in 0..2 { app.press(:backspace) }
  expect app.pattern.problem_lines() == [3] and app.pattern.sizes[1..] == others
  expect app.pattern.sizes[0].first_problem() == 3
}

const befores: [Str] = [
  "Cast on ", "k", "k2 ", "knit 2 ", "k to last 2, k2 ", "(k1, p1)", "(k1, p1) ", "Next ",
  "Rows 1-", "Repeat rows 1-2 ", "Repeat row 1 for ", "# use ", "# Chest:", "# é ",
  "# 1 (2, 3) cm/", "# at. ",
]

const afters: [Str] = ["", " sts", " times", " more times", " cm", " rows: knit", " balls"]

test "no other size changes while a number is deleted and retyped, or that's undone and redone" (
  before_choice: u8,
  after_choice: u8,
  number: u8,
) {
  (before, after) = (befores[before_choice % befores.size], afters[after_choice % afters.size])
  (edited, opening, closing) = each(
    (0, "", "(4, 5)"),
    (0, "", " (4, 5)"),
    (0, "", "\u{a0}(4, 5)"),
    (0, "[", ", 4, 5]"),
    (1, "3(", ", 5)"),
    (2, "3 (4, ", ")"),
  )
  (head, digits, tail) = (before + opening, "{number}", closing + after)
  line = head + digits + tail
  key = each(tui.Key.backspace, :delete)
  var app = editing(line, if key is :delete { head.size } else { head.size + digits.size })

  // In "k3 (4, 5) times" the 3 is every size's, and so isn't in the list.
  pieces = copy app.pattern.pieces[3]
  if sizes.size_at(pieces, head.size, 3) != edited { return }

  was = copy app.pattern.sizes
  presses = List.filled(digits.size, (key, tui.Mods.plain))
    + [(tui.Key.char('7'), tui.Mods.plain)]
    + List.filled(5, (tui.Key.char('z'), tui.Mods.ctrl))
    + List.filled(5, (tui.Key.char('r'), tui.Mods.ctrl))
  for at, (pressed, mods) in presses {
    app.press(pressed, mods)
    expect every size in 0..3 { size == edited or app.pattern.sizes[size] == was[size] }
    if at == digits.size + 5 { expect app.document.text() == start + line }
  }

  expect without_spaces(app.document.text()) == without_spaces("{start}{head}7{tail}")
}

fn without_spaces(text: Str) -> Text { text.replace(" ", "").replace("\u{a0}", "") }

test "the space before a bracket is changed only if the other sizes need it" {
  (before, after, left) = each(
    ("Cast on 3", "(4, 5)", "Cast on  (4, 5)"),
    ("# Chest:3", " (4, 5) cm", "# Chest:(4, 5) cm"),
    ("# Chest:3", "\u{a0}(4, 5) cm", "# Chest:(4, 5) cm"),
    ("Cast on 3", " (4, 5)", "Cast on  (4, 5)"),
    ("k3", "(4, 5)", "k(4, 5)"),
    ("# 2  ½", " (4, 5) cm", "# 2   (4, 5) cm"),
    ("Cast on 38", "(4, 5)", "Cast on 3(4, 5)"),
  )
  var app = editing(before + after, before.size)
  app.press(:backspace)
  expect app.document.line() == left
    and app.document.caret().offset == before.first_bytes(before.size - 1).size
}

test "a number that's cut can be put back" {
  var app = editing("Cast on 38(4, 5)", "Cast on 38".size)
  for key in "wy".chars { app.press(:char(key), :ctrl) }
  expect app.document.line() == "Cast on 38 (4, 5)"
}

test "undoing a number that was typed before a bracket leaves just what was there" {
  var app = editing("k2 (4, 5) sts", "k2 ".size)
  app.press(:char('3'))
  app.press(:char(each('z', '-', '/', '_')), :ctrl)
  expect app.document.line() == "k2 (4, 5) sts"
}

test "rows after a note are counted in a file whose lines end in CR" {
  expect App.new("hat.knit", "# Hat\rCast on 4\rk3\r").pattern.problem_lines() == [2]
}

test "whatever the screen shows as a line is counted as one" {
  char = Char.of(u32(each(each(0..0x100), each(0x2000..0x2070)))) else panic("it's a character")
  text = "# Hat{char}k3"
  var app = App.new("hat.knit", "")
  match each(0..3) {
    0 => app = App.new("hat.knit", text)
    1 => _ = app.handle(:paste(text))
    else => for typed in text.chars { _ = app.handle(:key(:char(typed), :plain)) }
  }

  expect tui.wrap([tui.Run { text: app.document.text() }], 80).size == app.pattern.pieces.size
}
