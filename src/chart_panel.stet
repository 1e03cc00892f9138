// Draws the chart of the rows around the caret. As on paper, it's read from the bottom up, with a
// row's number on the side where the row starts.
import extra/tui { Frame, Style }
import ./chart { ChartRow, Focus }
import ./line { Line }

const label_width = 4
const cell_width = 2
const muted = Style { dim: true }

// `offset` is the caret's place in this size's text of `caret_line`.
pub fn draw(edit frame: Frame, lines: [Line], caret_line: Size, offset: Size) {
  // The bottom row is for the stitch numbers.
  shown = lines_around(lines, caret_line, max(frame.rows - 1, 0))
  if shown.is_empty() { return frame.put(1, 0, "No rows yet", muted) }

  rows = shown.map(at => ChartRow.of(lines[at]))
  focus = ChartRow.of(lines[caret_line]).map(row => row.focus(offset))
  widest = rows.filter_map(row => row?.width()).max() else 0
  count = min(max((frame.columns - 2 * label_width - 1) / cell_width, 0), widest)
  grid = Grid {
    right: frame.columns - label_width - 1,
    first: ((focus?.column else 0) - count / 2).clamp(0, widest - count),
    count,
  }

  for index, at in shown {
    y = frame.rows - 2 - index
    is_current = at == caret_line
    if rows[index] is some(row) {
      grid.draw_cells(edit frame, y, row, if is_current { focus } else { none })
      grid.draw_label(
        edit frame,
        y,
        lines[at],
        if is_current { Style { bold: true } } else { muted },
      )
    } else {
      text = band(lines[at])
      frame.put(grid.right - tui.display_width(text), y, text, Style {
        dim: not is_current,
        italic: true,
      })
    }
  }

  grid.draw_stitch_numbers(edit frame, frame.rows - 1)
}

// Returns at most `count` lines of the caret's piece, most of them before the caret.
fn lines_around(lines: [Line], caret_line: Size, count: Int) -> List<Int> {
  start = lines[..caret_line + 1].find_last_where(is_cast_on) else 0
  var charted = List<Int>()
  for at in start..lines.size {
    line = lines[at]
    if at > start and is_cast_on(line) { break }

    // A row that's half typed keeps its place, so that the chart doesn't jump.
    is_half_typed = at == caret_line and line.meaning is :unreadable(_)
    if is_half_typed or line.meaning is :understood(:rows(..) | :repeat(..)) { charted.push(at) }
  }

  reached = charted.count(at => at <= caret_line)
  end = min(max(reached + count / 3, count), charted.size)
  charted[max(end - count, 0)..end]
}

fn is_cast_on(line: Line) -> Bool { line.meaning is :understood(:cast_on(_)) }

// What's shown for a line that has no symbols.
fn band(line: Line) -> Text {
  match line.meaning {
    :understood(:repeat(_, :times(0, _), _)) => "no repeat in this size"
    :understood(:repeat(numbers, :times(times, _), _)) => "{numbers} again × {times}"
    :understood(:repeat(numbers, :to_length(_), _)) => "{numbers} again, to length"
    :understood(:rows(label, _)) if label.times == 0 => "not worked in this size"
    else => "?"
  }
}

// The `count` columns from `first` on, which are drawn leftwards from `right` on the screen.
data Grid { right: Int, first: Int, count: Int }

fn Grid.x_of(self, column: Int) -> Int { @right - (column - @first + 1) * cell_width + 1 }

// Only the caret's row has a focus.
fn Grid.draw_cells(self, edit frame: Frame, y: Int, row: ChartRow, focus: Focus?) {
  focused = focus?.span
  for column in @first..@first + @count {
    cell = row.cell(column) else break
    style = match (cell.span, focused) {
      (some(span), some(outer)) if outer.touches(span.start) and outer.touches(span.end) => Style {
        color: :cyan,
        bold: true,
        reverse: true,
      }
      _ if cell == chart.left_over => Style { color: :red, bold: true }
      _ if focus is not none => Style { color: :cyan, bold: true }
      else => Style {}
    }

    frame.put(@x_of(column), y, "{cell.symbol} ", style)
  }
}

fn Grid.draw_label(self, edit frame: Frame, y: Int, line: Line, style: Style) {
  :understood(:rows(label, _)) = line.meaning else return
  numbers = label.numbers else return

  // A range that doesn't fit is shown as "21+".
  text = if numbers.first == numbers.last or "{numbers}".size <= label_width {
    "{numbers}"
  } else {
    "{numbers.first}+"
  }

  x = if line.side is :right { @right + 1 } else { @x_of(@first + @count - 1) - 1 - text.size }
  frame.put(x, y, text, style)
}

fn Grid.draw_stitch_numbers(self, edit frame: Frame, y: Int) {
  for column in @first..@first + @count {
    number = column + 1
    if number == 1 or number % 5 == 0 {
      frame.put(@x_of(column) + 1 - "{number}".size, y, "{number}", muted)
    }
  }
}
