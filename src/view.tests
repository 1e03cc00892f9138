// A Session runs the view with no terminal.
import extra/tui { Frame }

const up = "\x1b[A"
const end = "\x1b[F"
const last_line = "\x1b[1;5F"

fn frame_after(text: Str, keys: Str, size: (Int, Int) = (80, 24)) -> Frame {
  var app = App.new("hat.knit", text), session = ui.Session.new(size)
  session.send_keys(keys)
  session.render((edit provider) => with ui.View = edit provider {
    show(edit app, (_, edit _app) => {})
  })
}

// Returns the character under the terminal's cursor.
fn at_cursor(frame: Frame) -> Char? {
  (column, row) = try frame.cursor
  frame.text().lines()[row].char_list().get(column)
}

test "the title says when there's something to save" {
  expect not frame_after("# Hat", end).text().contains("not saved")
  expect frame_after("# Hat", "#").text().contains("hat.knit (not saved)")
}

test "the page scrolls to the caret" {
  frame = frame_after("# first\n" + "# note\n".repeat(60) + "last\n", last_line + up)
  expect at_cursor(frame) == 'l' and not frame.text().contains("first")
}

test "the caret is found in a line that wraps, even one taller than the page" {
  text = "# " + "wörd\t".repeat(each(30, 900)) + "X"
  expect at_cursor(frame_after(text, end + "\x1b[D")) == 'X'
}
