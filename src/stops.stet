// Where a knitter may stop in rows that are repeated to a length, if it's "ending with a RS row".
import ./count { Needles, Shape }
import ./passes { Block, after_passes, after_rows, rows_of }
import ./sides { Side }

part proofs/stops

// The side that faces the knitter as the repeat begins, and the side of the last row that's worked.
pub data Sides { first: Side, last: Side }

// `row` is the first that can be the last, and doesn't leave the needles as the repeat found them.
pub type BadEnding = nowhere | wrong_stop(row: Int, left: Needles)

// Whether a row is on the side to end on. It follows this many whole passes, the blocks before the
// one `at`, and the rows of that one that are `done`.
pub spec fn is_stop(blocks: [Block], sides: Sides, pass: Int, at: Int, done: Int) -> Bool {
  if not (pass >= 0 and 0 <= at < blocks.size and 0 <= done < blocks[at].times) { return false }

  turns = pass * rows_of(blocks).size + rows_of(blocks[..at]).size + done
  facing = if turns % 2 == 0 { sides.first } else { sides.first.opposite() }
  (blocks[at].side else facing) == sides.last
}

// Whether the row is a stop in either of the first two passes.
spec fn may_stop(blocks: [Block], sides: Sides, at: Int, done: Int) -> Bool {
  is_stop(blocks, sides, 0, at, done) or is_stop(blocks, sides, 1, at, done)
}

// Whether any of a block's first `rows` may be a stop.
spec fn has_one(blocks: [Block], sides: Sides, at: Int, rows: Int) -> Bool {
  any done in 0..rows { may_stop(blocks, sides, at, done) }
}

// What a row leaves, when every row up to it has been worked.
pub spec fn left_by(blocks: [Block], start: Needles, pass: Int, at: Int, done: Int) -> Needles? {
  block = try blocks.get(at)
  before = after_rows(rows_of(blocks[..at]), after_passes(rows_of(blocks), pass, start))
  after_passes([block.shape], done + 1, before)
}

// Whether what was `found` is true, however many passes the length takes.
pub spec fn is_verdict(found: BadEnding?, blocks: [Block], start: Needles, sides: Sides) -> Bool {
  opaque

  match found {
    none => (any at in 0..blocks.size { has_one(blocks, sides, at, blocks[at].times) })
      and every pass: Int, at: Int, done: Int {
        if is_stop(blocks, sides, pass, at, done) {
          left_by(blocks, start, pass, at, done) == start
        }
      }
    some(:nowhere) => every pass: Int, at: Int, done: Int {
      not is_stop(blocks, sides, pass, at, done)
    }
    some(:wrong_stop(row, left)) => left != start and any at, block in blocks {
      may_stop(blocks, sides, at, row - block.number)
        and left_by(blocks, start, 0, at, row - block.number) == left
    }
  }
}

// One pass of the blocks has to come out even, and leave the needles as they were.
pub fn check(blocks: [Block], start: Needles, sides: Sides) -> BadEnding? {
  proved require after_rows(rows_of(blocks), start) == start
  claim is_verdict(result, blocks, start, sides)

  rows = blocks.sum(block => block.times)
  proof rows_are_counted(blocks)
  var now = start, earlier = 0, has_stop = false
  for at, block in blocks {
    invariant now == after_rows(rows_of(blocks[..at]), start)
      and earlier == rows_of(blocks[..at]).size
    invariant every b in 0..at { are_right(blocks, start, sides, b, 4) }
    invariant has_stop == any b in 0..at { has_one(blocks, sides, b, 4) }

    // A range can have billions of rows. If two of them that are two apart leave the same needles,
    // so does every second row from then on, so the first four settle it.
    for done in 0..min(block.times, 4) {
      invariant are_right(blocks, start, sides, at, done)
      invariant has_stop
        == (has_one(blocks, sides, at, done) or any b in 0..at { has_one(blocks, sides, b, 4) })

      if not can_be_last(block, earlier + done, rows, sides) { continue }
      has_stop = true
      left = after_some(block, done + 1, now)
      if left != start {
        proof wrong_stop_is_true(blocks, start, sides, at, done, left)
        return :wrong_stop(block.number + done, left)
      }
    }

    proof passes.one_more_block(blocks, at, start)
    now = after_some(block, block.times, now)
    earlier += block.times
  }

  proof four_rows_settle_it(blocks, start, sides, has_stop)
  if has_stop { none } else { :nowhere }
}

// `earlier` of a pass's `rows` come before this one. If they're odd in number, every row changes
// sides from one pass to the next.
fn can_be_last(block: Block, earlier: Int, rows: Int, sides: Sides) -> Bool {
  if block.side is some(side) { return side == sides.last }
  rows % 2 == 1 or (earlier % 2 == 0) == (sides.first == sides.last)
}

fn after_some(block: Block, times: Size, start: Needles) -> Needles {
  claim after_passes([block.shape], times, start) == result

  passes.work_block(Block { ..block, times }, start) catch _ { panic("the whole pass works") }
}
