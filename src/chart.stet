// The symbols of one row, as a chart shows them: from the right side of the work, with the first
// column at the right edge. A row can be any length, so each cell is worked out when it's drawn.
import ./count { Effect }
import ./line { Line }
import ./marked_row { Record }
import ./markers { Fabric }
import ./row { Action, Row, Step }
import ./sides { Side }
import ./sizes { Span }

// `span` is where the cell's stitch is written in the size's line.
pub data Cell { symbol: Char, span: Span? = none }

const unworked = Cell { symbol: '·' }
pub const left_over = Cell { symbol: '!' }

// A step and the cells that one working of it covers.
type ChartStep { drawing: Drawing, once: Int, times: Int, span: Span }
type Drawing = symbol(Char) | group(List<ChartStep>)

// In the order of knitting, a row has stitches that were `behind` as it began, its steps, stitches
// that it didn't account for, and stitches that it turned before.
pub type ChartRow { side: Side, behind: Int, steps: List<ChartStep>, over: Int, beyond: Int }

// Returns none unless the line is a row whose count is known. A range shows its first row.
pub fn ChartRow.of(line: Line) -> ChartRow? {
  :understood(:rows(label, written)) = line.meaning else return none
  before = try line.tally.before
  if label.times == 0 or before.total() == 0 { return none }

  // The line's remark reports a count that's too large.
  {
    worked = record_of(written, Fabric { needles: before, markers: line.markers_before })
    ChartRow {
      side: line.side,
      behind: before.behind,
      steps: charted(worked.steps, line.side),
      over: worked.over,
      beyond: worked.unworked,
    }
  } catch _ {
    none
  }
}

fn record_of(written: Row, before: Fabric) -> Record {
  if row.runs_to_marker(written.before) { return marked_row.record(written, before) }

  worked = count.work(written.shape(), before.needles)
  Record {
    steps: written.steps(worked.repeats),
    over: max(worked.misfit?.over else 0, 0),
    unworked: worked.after.behind,
  }
}

// A stitch has a cell for each stitch that it makes, or else for each that it binds off.
fn charted(written: [Step], side: Side) -> List<ChartStep> {
  written.map(step => {
    (drawing, once) = match step.action {
      :stitch(stitch, _) => (
        Drawing.symbol(if side is :right { stitch.symbol } else { stitch.wrong_side_symbol }),
        Int(if stitch.effect.made > 0 { stitch.effect.made } else { stitch.effect.used }),
      )
      :to_marker(..) => (Drawing.group([]), 0)  // It's in a repeat that's worked no times.
      :group(inner) => {
        steps = charted(inner, side)
        (Drawing.group(steps), width_of(steps))
      }
    }

    ChartStep { drawing, once, times: step.times, span: step.span }
  })
}

fn width_of(steps: [ChartStep]) -> Int { steps.sum(step => step.once * step.times) }

pub fn ChartRow.width(self) -> Int { @behind + width_of(@steps) + @over + @beyond }

// A wrong-side row is knitted from the chart's left. This converts either way.
fn ChartRow.mirrored(self, position: Int) -> Int {
  if @side is :right { position } else { @width() - 1 - position }
}

// Columns count from 0 at the right edge.
pub fn ChartRow.cell(self, column: Int) -> Cell? {
  if not 0 <= column < @width() { return none }

  position = @mirrored(column) - @behind
  worked = width_of(@steps)
  if 0 <= position < worked { return cell_in(@steps, position) }
  if worked <= position < worked + @over { left_over } else { unworked }
}

fn cell_in(steps: [ChartStep], position: Int) -> Cell {
  var left = position
  for step in steps {
    if left < step.once * step.times {
      return match step.drawing {
        :symbol(symbol) => Cell { symbol, span: step.span }
        :group(inner) => cell_in(inner, left % step.once)
      }
    }

    left -= step.once * step.times
  }

  panic("the position is within the steps")
}

// The part of the row that's written at the caret, and the column where it's first worked.
pub data Focus { span: Span?, column: Int }

// `offset` is in the size's line. Before the first step, it's the start of the row that's in focus,
// and after the last, its end.
pub fn ChartRow.focus(self, offset: Size) -> Focus {
  (span, position) = focus_in(@steps, offset)
  worked = if span is none and position > 0 { position + @over } else { position }
  Focus { span, column: @mirrored(min(@behind + worked, @width() - 1)) }
}

fn focus_in(steps: [ChartStep], offset: Size) -> (Span?, Int) {
  var position = 0
  for step in steps {
    if offset < step.span.start { break }
    if step.span.touches(offset) {
      // On a repeat's brackets or its "to end", the whole repeat is in focus.
      if step.drawing is :group(inner) and focus_in(inner, offset) is (some(span), within) {
        return (span, position + within)
      }

      return (step.span, position)
    }

    position += step.once * step.times
  }

  (none, position)
}
