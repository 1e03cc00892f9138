// Rows that are worked more than once, as in "Rows 3-6" and "Repeat rows 1-4 3 more times". Every
// row of every pass has to come out even.
import ./count { Needles, Shape, TooLarge, Uneven, comes_out_even, stitches_made, stitches_used }
import ./sides { Side }

part proofs/passes

// A row that's worked `times` in succession, starting as row `number`. In a `Repeat`, rounds keep
// their `side`, and rows have none, since they take turns. `line` is where a repeated row is
// written.
pub data Block { number: Size, shape: Shape, times: Size, side: Side? = none, line: Size? = none }

// A row of a range or a repeat. `pass` counts from 1.
pub data RowOfPass { row: Int, pass: Int }

// The first of a line's rows that doesn't come out even.
pub data Snag { uneven: Uneven, at: RowOfPass }

// What a row leaves. It's none unless the row accounts for every stitch that it finds, and what it
// makes can be counted.
pub spec fn after_row(shape: Shape, before: Needles?) -> Needles? {
  opaque

  start = try before
  repeats = repeats_in(shape, start.ahead)
  if not comes_out_even(shape, start.ahead, repeats) { return none }

  ahead = start.behind + stitches_made(shape, repeats)
  if ahead > Size.largest() { return none }
  Needles { ahead, behind: start.ahead - stitches_used(shape, repeats) }
}

spec fn repeats_in(shape: Shape, stitches: Int) -> Int {
  // If any number of repeats comes out even, this one does.
  claim every repeats: Int {
    if comes_out_even(shape, stitches, repeats) { comes_out_even(shape, stitches, result) }
  }

  :repeat(each) = shape.stretch else return 0
  (stitches - shape.fixed.used - shape.unworked) / each.used
}

// Works the rows one at a time, each on what the one before it left.
pub spec fn after_rows(rows: [Shape], start: Needles?) -> Needles? {
  claim if start is none { result is none }

  last = rows.last() else return start
  after_row(last, after_rows(rows[..rows.size - 1], start))
}

pub spec fn after_passes(rows: [Shape], passes: Int, start: Needles?) -> Needles? {
  claim if start is none { result is none }

  if passes <= 0 { start } else { after_rows(rows, after_passes(rows, passes - 1, start)) }
}

// Every row of one pass.
pub spec fn rows_of(blocks: [Block]) -> [Shape] {
  last = blocks.last() else return []
  rows_of(blocks[..blocks.size - 1]) + copies(last.shape, last.times)
}

pub spec fn copies(shape: Shape, times: Int) -> [Shape] {
  claim result.size == max(times, 0)

  if times <= 0 { [] } else { copies(shape, times - 1) + [shape] }
}

// Whether the block's rows come out even up to the snag's, which finds the snag's stitches.
spec fn block_reaches(block: Block, start: Needles?, snag: Snag) -> Bool {
  done = snag.at.row - block.number
  0 <= done < block.times
    and snag.uneven.shape == block.shape
    and after_passes([block.shape], done, start)?.ahead == snag.uneven.stitches
}

// The same, for the snag's pass and all those before it.
spec fn reaches(blocks: [Block], start: Needles?, snag: Snag) -> Bool {
  before = after_passes(rows_of(blocks), snag.at.pass - 1, start)
  any at in 0..blocks.size {
    block_reaches(blocks[at], after_rows(rows_of(blocks[..at]), before), snag)
  }
}

// Whether it names the first row that goes wrong, with its true remainder and nearest counts.
pub spec fn is_first_snag(snag: Snag, blocks: [Block], passes: Int, start: Needles?) -> Bool {
  1 <= snag.at.pass <= passes
    and reaches(blocks, start, snag)
    and snag.uneven.misfit == count.misfit(snag.uneven.shape, snag.uneven.stitches)
}

// Fails with a Snag at the first row that doesn't come out even.
pub fn work(blocks: [Block], passes: Size, start: Needles) -> Needles fails Snag | TooLarge {
  // Skipping ahead ends just as working every row of every pass would.
  claim if succeeds { after_passes(rows_of(blocks), passes, start) == result }
  claim if fails { after_passes(rows_of(blocks), passes, start) is none }
  claim if fails Snag(snag) { is_first_snag(snag, blocks, passes, start) }

  spec rows = rows_of(blocks)
  var now = start, done: Size = 0
  while done < passes {
    // Skipped or not, the passes that are done have led here.
    invariant done <= passes and after_passes(rows, done, start) == now

    proof passes_add_up(rows, done + 1, passes - done - 1, start)
    now = work_pass(blocks, now) catch Snag(snag) {
      fail Snag { ..snag, at: RowOfPass { row: snag.at.row, pass: done + 1 } }
    }

    done += 1

    // Short rows can swap the needles' counts, so the steady change is taken over two passes.
    (pairs, skipped_to) = steady_run(blocks, now, (passes - done) / 2)
    proof passes_add_up(rows, done, 2 * pairs, start)
    now = skipped_to
    done += 2 * pairs
  }

  now
}

fn work_pass(blocks: [Block], start: Needles) -> Needles fails Snag | TooLarge {
  claim if succeeds { after_rows(rows_of(blocks), start) == result }
  claim if fails { after_rows(rows_of(blocks), start) is none }
  claim if fails Snag(snag) { is_first_snag(snag, blocks, 1, start) }

  var now = start
  for at, block in blocks {
    invariant after_rows(rows_of(blocks[..at]), start) == now

    proof one_more_block(blocks, at, start)
    now = work_block(block, now)
  }

  now
}

pub fn work_block(block: Block, start: Needles) -> Needles fails Snag | TooLarge {
  claim if succeeds { after_passes([block.shape], block.times, start) == result }
  claim if fails { after_passes([block.shape], block.times, start) is none }
  claim if fails Snag(snag) {
    snag.at.pass == 1
      and block_reaches(block, start, snag)
      and snag.uneven.misfit == count.misfit(snag.uneven.shape, snag.uneven.stitches)
  }

  // A range is so many passes of one row.
  if block.times != 1 {
    row = Block { ..block, times: 1 }
    return work([row], block.times, start) catch Snag(snag) {
      fail Snag { ..snag, at: RowOfPass { row: block.number + snag.at.pass - 1, pass: 1 } }
    }
  }

  worked = count.work(block.shape, start)
  misfit = worked.misfit else return worked.after
  uneven = Uneven { shape: block.shape, stitches: start.ahead, misfit }
  fail Snag { uneven, at: RowOfPass { row: block.number, pass: 1 } }
}

// Returns none if a row doesn't work.
fn two_passes(blocks: [Block], start: Needles) -> Needles? {
  claim result == after_two(rows_of(blocks), start)

  work_pass(blocks, work_pass(blocks, start)) catch _ { none }
}

// A mistyped number can ask for billions of passes, at every key. So this finds how many of `limit`
// steps, of two passes each, can be taken at once, and where they lead.
//
// A row that works changes the count linearly. So if two steps in succession change the counts by
// the same amount, every later one does too, and divides as evenly, until the stitches run out. A
// binary search finds that point. Any other change multiplies or divides the count, and can't go on
// for more steps than a number has bits.
fn steady_run(blocks: [Block], start: Needles, limit: Size) -> (Size, Needles) {
  claim result.0 <= limit and after_passes(rows_of(blocks), 2 * result.0, start) == result.1

  spec rows = rows_of(blocks)
  if limit < 2 { return (0, start) }
  first = two_passes(blocks, start) else return (0, start)
  if first == start {
    proof stays_steady(rows, start, start, limit, limit)
    return (limit, start)
  }

  var known: Size = 1, reached = first, beyond = limit + 1
  while known + 1 < beyond {
    // Every step up to `known` works, and not just those that the search has tried.
    invariant after_passes(rows, 2 * known, start) == reached
    invariant known == 1 or is_along(start, first, 2, after_two(rows, first))

    // The second step is tried first, since the rest of the search relies on it.
    steps = if known == 1 { 2 } else { (known + beyond) / 2 }
    from = extended(start, first, steps - 1)
    if from is some(before)
        and two_passes(blocks, before) is some(after)
        and after == extended(start, first, steps) {
      proof stays_steady(rows, start, before, steps - 1, steps)
      (known, reached) = (steps, after)
    } else {
      beyond = steps
    }
  }

  (known, reached)
}

// Where the needles would be after this many steps like the one from `start` to `first`.
fn extended(start: Needles, first: Needles, steps: Int) -> Needles? {
  claim result is none or is_along(start, first, steps, result)

  Needles {
    ahead: try along(start.ahead, first.ahead, steps),
    behind: try along(start.behind, first.behind, steps),
  }
}

fn along(start: Size, first: Size, steps: Int) -> Size? {
  Size.of(try (try (first - start).checked_mul(steps)).checked_add(start))
}
