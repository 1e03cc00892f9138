// Where a knitter may stop in rows that are repeated to a length, if it's "ending with a RS row".
import ./count { Needles }
import ./passes { Block }
import ./sides { Side }

// The side that faces the knitter as the repeat begins, and the side of the last row that's worked.
pub data Sides { first: Side, last: Side }

// `row` is the first that can be the last, and doesn't leave the needles as the repeat found them.
pub type BadEnding = nowhere | wrong_stop(row: Int, left: Needles)

// One pass of the blocks has to come out even, and leave the needles as they were.
pub fn check(blocks: [Block], start: Needles, sides: Sides) -> BadEnding? {
  rows = blocks.sum(block => block.times)
  var now = start, earlier = 0, has_stop = false
  for block in blocks {
    // A range can have billions of rows. If two of them that are two apart leave the same needles,
    // so does every second row from then on, so the first four settle it.
    for done in 0..min(block.times, 4) {
      if not can_be_last(block, earlier + done, rows, sides) { continue }
      has_stop = true
      left = after_some(block, done + 1, now)
      if left != start { return :wrong_stop(block.number + done, left) }
    }

    now = after_some(block, block.times, now)
    earlier += block.times
  }

  if has_stop { none } else { :nowhere }
}

// `earlier` of a pass's `rows` come before this one. If they're odd in number, every row changes
// sides from one pass to the next.
fn can_be_last(block: Block, earlier: Int, rows: Int, sides: Sides) -> Bool {
  if block.side is some(side) { return side == sides.last }
  rows % 2 == 1 or (earlier % 2 == 0) == (sides.first == sides.last)
}

fn after_some(block: Block, times: Size, start: Needles) -> Needles {
  passes.work_block(Block { ..block, times }, start) catch _ { panic("the whole pass works") }
}
