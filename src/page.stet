// Draws the pattern's text beside its margin, with long lines wrapped.
import extra/tui { Frame, Run, Style, StyledRange }
import ./app { App }
import ./instruction
import ./margin { Margin }
import ./sizes

// Returns the line that the page now starts at, which keeps the caret in sight.
pub fn draw(edit frame: Frame, app: App) -> Size {
  text = app.document.text()
  lines = text.split('\n').list()
  caret = app.document.caret()
  counts = Margin.new(app.pattern, app.size, frame.columns)

  // The last column is kept for a caret at the end of a full row, and the top row for the sizes.
  left = counts.width()
  width = max(frame.columns - left - 1, 1)
  height = frame.rows - 1
  caret_rows = wrapped(lines, caret.line, app, width)
  (caret_column, caret_row) = position_in(caret_rows, caret.offset)

  var top = caret.line, rows_needed = caret_rows.size
  while top > app.top_line {
    rows_needed += wrapped(lines, top - 1, app, width).size
    if rows_needed > height { break }
    top -= 1
  }

  counts.draw_names(edit frame, 0, app.pattern, app.size)
  for y in 1..frame.rows { counts.draw_rule(edit frame, y) }

  // Only a line that's taller than the page starts above it.
  var y = 1 + min(height - 1 - caret_row, 0)
  for line in top..lines.size {
    if y >= frame.rows { break }
    if line == caret.line {
      frame.cursor = (left + min(caret_column, width), y + caret_row)
    }

    counts.draw_counts(edit frame, max(y, 1), app.pattern, line)
    for row in wrapped(lines, line, app, width) {
      if y >= 1 { frame.put_row(left, y, row) }
      y += 1
    }
  }

  top
}

// Notes are dim, and the chosen size's numbers stand out.
fn wrapped(lines: [Str], line: Size, app: App, width: Size) -> List<List<Run>> {
  text = lines[line]
  note_start = instruction.cut_note(text).0.size
  var styles: List<StyledRange> = [
    StyledRange { start: note_start, end: text.size, style: Style { dim: true } },
  ]
  for span in sizes.spans_for(app.pattern.pieces[line], app.size) {
    styles.push(StyledRange {
      start: span.start,
      end: span.end,
      style: Style { color: :cyan, bold: true },
    })
  }

  rows = tui.wrap(tui.styled_runs(text.replace("\t", " "), styles), width)
  if rows.is_empty() { [[]] } else { rows }
}

// Returns the column and row of a byte offset in a wrapped line.
fn position_in(rows: [List<Run>], offset: Size) -> (Int, Int) {
  var left = offset
  for y, row in rows {
    text = row.map(run => run.text).join("")
    if left < text.size or y == rows.size - 1 {
      return (tui.display_width(text.first_bytes(left)), y)
    }

    left -= text.size
  }

  panic("a wrapped line has at least one row")
}
