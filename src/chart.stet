// The symbols of one row, as a chart shows them: from the right side of the work, with the first
// column at the right edge. A row can be any length, so each cell is worked out when it's drawn.
import ./count { Effect }
import ./line { Line }
import ./marked_row { Record }
import ./markers { Fabric }
import ./row { Action, Row, Step }
import ./sides { Side }
import ./sizes { Span }

// `span` is where the cell's stitch is written in the size's line.
pub data Cell { symbol: Char, span: Span? = none }

const unworked = Cell { symbol: '·' }
pub const left_over = Cell { symbol: '!' }

// A step and the cells that one working of it covers.
type Block { shape: BlockShape, once: Int, times: Int, span: Span }
type BlockShape = symbol(Char) | group(List<Block>)

// In the order of knitting, a row has stitches that were `behind` as it began, its blocks, stitches
// that it didn't account for, and stitches that it turned before.
pub type ChartRow { side: Side, behind: Int, blocks: List<Block>, over: Int, beyond: Int }

// Returns none unless the line is a row whose count is known. A range shows its first row.
pub fn ChartRow.of(line: Line) -> ChartRow? {
  :understood(:rows(label, written)) = line.meaning else return none
  before = try line.tally.before
  if label.times == 0 or before.total() == 0 { return none }

  // The line's remark reports a count that's too large.
  {
    worked = record_of(written, Fabric { needles: before, markers: line.markers_before })
    ChartRow {
      side: line.side,
      behind: before.behind,
      blocks: blocks_of(worked.steps, line.side),
      over: worked.over,
      beyond: worked.unworked,
    }
  } catch _ {
    none
  }
}

fn record_of(written: Row, before: Fabric) -> Record {
  if row.runs_to_marker(written.before) { return marked_row.record(written, before) }

  worked = count.work(written.shape(), before.needles)
  Record {
    steps: written.steps(worked.repeats),
    over: max(worked.misfit?.over else 0, 0),
    unworked: worked.after.behind,
  }
}

// A stitch has a cell for each stitch that it makes, or else for each that it binds off.
fn blocks_of(steps: [Step], side: Side) -> List<Block> {
  steps.map(step => {
    (shape, once) = match step.action {
      :stitch(stitch, _) => (
        BlockShape.symbol(if side is :right { stitch.symbol } else { stitch.wrong_side_symbol }),
        Int(if stitch.effect.made > 0 { stitch.effect.made } else { stitch.effect.used }),
      )
      :to_marker(..) => (BlockShape.group([]), 0)  // It's in a repeat that's worked no times.
      :group(inner) => {
        blocks = blocks_of(inner, side)
        (BlockShape.group(blocks), width_of(blocks))
      }
    }

    Block { shape, once, times: step.times, span: step.span }
  })
}

fn width_of(blocks: [Block]) -> Int { blocks.sum(block => block.once * block.times) }

pub fn ChartRow.width(self) -> Int { @behind + width_of(@blocks) + @over + @beyond }

// A wrong-side row is knitted from the chart's left. This converts either way.
fn ChartRow.mirrored(self, position: Int) -> Int {
  if @side is :right { position } else { @width() - 1 - position }
}

// Columns count from 0 at the right edge.
pub fn ChartRow.cell(self, column: Int) -> Cell? {
  if not 0 <= column < @width() { return none }

  position = @mirrored(column) - @behind
  worked = width_of(@blocks)
  if 0 <= position < worked { return cell_in(@blocks, position) }
  if worked <= position < worked + @over { left_over } else { unworked }
}

fn cell_in(blocks: [Block], position: Int) -> Cell {
  var left = position
  for block in blocks {
    if left < block.once * block.times {
      return match block.shape {
        :symbol(symbol) => Cell { symbol, span: block.span }
        :group(inner) => cell_in(inner, left % block.once)
      }
    }

    left -= block.once * block.times
  }

  panic("the position is within the blocks")
}

// The part of the row that's written at the caret, and the column where it's first worked.
pub data Focus { span: Span?, column: Int }

// `offset` is in the size's line. Before the first step, it's the start of the row that's in focus,
// and after the last, its end.
pub fn ChartRow.focus(self, offset: Size) -> Focus {
  (span, position) = focus_in(@blocks, offset)
  worked = if span is none and position > 0 { position + @over } else { position }
  Focus { span, column: @mirrored(min(@behind + worked, @width() - 1)) }
}

fn focus_in(blocks: [Block], offset: Size) -> (Span?, Int) {
  var position = 0
  for block in blocks {
    if offset < block.span.start { break }
    if block.span.touches(offset) {
      // On a repeat's brackets or its "to end", the whole repeat is in focus.
      if block.shape is :group(inner) and focus_in(inner, offset) is (some(span), within) {
        return (span, position + within)
      }

      return (block.span, position)
    }

    position += block.once * block.times
  }

  (none, position)
}
