// Draws the margin: each line's number, and the stitches that it leaves in every size.
import extra/tui { Frame, Style }
import ./line { Line }
import ./pattern { Pattern }

const chosen_style = Style { color: :cyan, bold: true, underline: true }
const muted = Style { dim: true }
const max_name_width = 8

// `columns` are for the sizes from `first` on. That's all of them, unless the screen is too narrow.
pub type Margin { number_width: Int, first: Size, columns: List<Int> }

pub fn Margin.new(pattern: Pattern, chosen: Size, screen_width: Size) -> Margin {
  number_width = max("{pattern.pieces.size}".size, 2)
  widths = pattern.sizes.map(size => {
    largest = size.lines.filter_map(line => line.tally.after?.total()).max() else 0

    // There's a space before each count, and room for a mark after it.
    max("{largest}".size, min(tui.display_width(size.name), max_name_width)) + 2
  })

  room = screen_width * 3 / 4 - number_width
  var first = chosen, end = chosen + 1
  while first > 0 and widths[first - 1..end].sum() <= room { first -= 1 }
  while end < widths.size and widths[first..end + 1].sum() <= room { end += 1 }
  Margin { number_width, first, columns: widths[first..end] }
}

// The column at which the text starts.
pub fn Margin.width(self) -> Int { @counts_start() + @columns.sum() + 2 }

// A gap keeps the line's number from being read as a count.
fn Margin.counts_start(self) -> Int { @number_width + 1 }

pub fn Margin.draw_names(self, edit frame: Frame, y: Int, pattern: Pattern, chosen: Size) {
  var x = @counts_start()
  for at, width in @columns {
    size = @first + at
    name = tui.truncate(pattern.sizes[size].name, max_name_width)
    x += width
    style = if size == chosen { chosen_style } else { Style { bold: true } }
    frame.put(x - 1 - tui.display_width(name), y, name, style)
  }

  @draw_rule(edit frame, y)
  hidden = pattern.sizes.size - @columns.size
  if hidden > 0 { frame.append(" {hidden} more by Tab", muted) }
}

pub fn Margin.draw_counts(self, edit frame: Frame, y: Int, pattern: Pattern, line: Size) {
  // The number turns red too, in case the size with the problem is out of sight.
  has_problem = pattern.has_problem_at(line)
  number = "{line + 1}".pad_start(@number_width)
  frame.put(0, y, number, if has_problem { Style { color: :red, bold: true } } else { muted })

  var x = @counts_start()
  for at, width in @columns {
    (text, style) = cell(pattern.sizes[@first + at].lines[line])
    x += width
    frame.put(x - text.size, y, text, style)
  }
}

pub fn Margin.draw_rule(self, edit frame: Frame, y: Int) { frame.put(@width() - 2, y, "│", muted) }

// A count is bold where it changes. It ends in ! at a problem, and in ? if it's a guess.
fn cell(line: Line) -> (Text, Style) {
  total = line.tally.after?.total()
  number = if total is some(count) and line.is_knitted() { "{count}" } else { "" }
  if line.has_problem() {
    return ("{number}!", Style { color: :red, bold: true, reverse: true })
  }

  if not line.is_knitted() { return ("", Style {}) }
  if line.doubt is not none { return ("{number}?", muted) }
  ("{number} ", Style { bold: total != line.tally.before?.total() })
}
