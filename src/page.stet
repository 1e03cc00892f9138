// Draws the pattern's text, with long lines wrapped.
import extra/tui { Frame, Run }
import ./app { App }

// Returns the line that the page now starts at, which keeps the caret in sight.
pub fn draw(edit frame: Frame, app: App) -> Size {
  text = app.document.text()
  lines = text.split('\n').list()
  caret = app.document.caret()

  // The last column is kept for a caret at the end of a full row.
  width = max(frame.columns - 1, 1)
  caret_rows = wrapped(lines[caret.line], width)
  (caret_column, caret_row) = position_in(caret_rows, caret.offset)

  var top = caret.line, rows_needed = caret_rows.size
  while top > app.top_line {
    rows_needed += wrapped(lines[top - 1], width).size
    if rows_needed > frame.rows { break }
    top -= 1
  }

  // Only a line that's taller than the page starts above it.
  var y = min(frame.rows - 1 - caret_row, 0)
  for line in top..lines.size {
    if y >= frame.rows { break }
    if line == caret.line { frame.cursor = (min(caret_column, width), y + caret_row) }
    for row in wrapped(lines[line], width) {
      frame.put_row(0, y, row)
      y += 1
    }
  }

  top
}

fn wrapped(line: Str, width: Size) -> List<List<Run>> {
  rows = tui.wrap([Run { text: line.replace("\t", " ") }], width)
  if rows.is_empty() { [[]] } else { rows }
}

// Returns the column and row of a byte offset in a wrapped line.
fn position_in(rows: [List<Run>], offset: Size) -> (Int, Int) {
  var left = offset
  for y, row in rows {
    text = row.map(run => run.text).join("")
    if left < text.size or y == rows.size - 1 {
      return (tui.display_width(text.first_bytes(left)), y)
    }

    left -= text.size
  }

  panic("a wrapped line has at least one row")
}
