const start = "Sizes: S, M, L\nCast on 38 (40, 42)\nRows 1-2: knit\n"

// The caret is at `offset` in `line`, which is the pattern's last.
fn editing(line: Str, offset: Size) -> App {
  var app = App.new("hat.knit", start + line)
  app.press(:end, :ctrl)
  for _ in line[offset..].chars { app.press(:left) }
  app
}

fn App.press(edit self, key: tui.Key, mods: tui.Mods = :plain) { expect @handle(:key(key, mods)) }

test "deleting the whole of the first size's count leaves the other sizes as they were" {
  var app = editing("k to last 2, k2 38(40, 42) sts", "k to last 2, k2 38".size)
  others = copy app.pattern.sizes[1..]
  for _ in 0..2 { app.press(:backspace) }
  expect app.pattern.problem_lines() == [3] and app.pattern.sizes[1..] == others
  expect app.pattern.sizes[0].first_problem() == 3
}
