// Why a row that finds the same stitches ahead three times always does.
part of repeat_times

// Whether `a` and `b` differ on one needle at most, and `c` agrees with them wherever they agree.
spec fn agrees(a: Needles?, b: Needles?, c: Needles?) -> Bool {
  (some(first), some(second), some(later)) = (a, b, c) else return true
  (first.ahead == second.ahead or first.behind == second.behind)
    and (first.ahead != second.ahead or later.ahead == first.ahead)
    and (first.behind != second.behind or later.behind == first.behind)
}

proof fn rows_keep_agreement(rows: [Shape], a: Needles?, b: Needles?, c: Needles?) {
  require agrees(a, b, c)
  claim agrees(after_rows(rows, a), after_rows(rows, b), after_rows(rows, c))

  if rows.last() is some(last) {
    rest = rows[..rows.size - 1]
    rows_keep_agreement(rest, a, b, c)
  }
}

// The needles between a pass's `earlier` and `later` rows.
spec fn midway(earlier: [Shape], later: [Shape], start: Needles?, pass: Int) -> Needles? {
  after_rows(earlier, after_passes(earlier + later, pass, start))
}

proof fn next_midway(earlier: [Shape], later: [Shape], start: Needles?, pass: Int) {
  require pass >= 0
  claim midway(earlier, later, start, pass + 1)
    == after_rows(later + earlier, midway(earlier, later, start, pass))

  passes.rows_add_up(earlier, later, after_passes(earlier + later, pass, start))
}

proof fn three_times_settle_it(earlier: [Shape], later: [Shape], start: Needles?, pass: Int) {
  spec first = midway(earlier, later, start, 0)
  spec second = midway(earlier, later, start, 1)

  require pass >= 0 and first is not none and second?.ahead == first?.ahead
  require midway(earlier, later, start, 2)?.ahead == first?.ahead

  claim agrees(first, second, midway(earlier, later, start, pass))

  if pass > 0 {
    three_times_settle_it(earlier, later, start, pass - 1)
    rows_keep_agreement(later + earlier, first, second, midway(earlier, later, start, pass - 1))

    // Those rows take each of the three on by one pass.
    next_midway(earlier, later, start, 0)
    next_midway(earlier, later, start, 1)
    next_midway(earlier, later, start, pass - 1)
  }
}

// A row with a repeat comes out even with a given number on just one count.
proof fn goes_on(
  earlier: [Shape],
  later: [Shape],
  start: Needles?,
  shape: Shape,
  number: Int,
  pass: Int,
  times: Int,
) {
  require 0 <= pass < times and after_passes(earlier + later, times, start) is not none
  require shape.stretch is :repeat(_)
  require goes(shape, midway(earlier, later, start, 0), number)
    and goes(shape, midway(earlier, later, start, 1), number)
    and goes(shape, midway(earlier, later, start, 2), number)
  claim goes(shape, midway(earlier, later, start, pass), number)

  passes.passes_add_up(earlier + later, pass + 1, times - pass - 1, start)
  passes.rows_add_up(earlier, later, after_passes(earlier + later, pass, start))
  three_times_settle_it(earlier, later, start, pass)
}

proof fn three_rows_settle_it(block: Block, start: Needles, number: Int) {
  spec is_settled = has_repeat(block)
    and after_passes([block.shape], block.times, start) is not none
    and every done in 0..enough {
      goes(block.shape, after_passes([block.shape], done, start), number)
    }

  claim if is_settled { block_goes(block, start, number) }
}

proof fn copies_add_up(shape: Shape, earlier: Int, later: Int) {
  require earlier >= 0 and later >= 0
  claim passes.copies(shape, earlier + later)
    == passes.copies(shape, earlier) + passes.copies(shape, later)

  if later > 0 { copies_add_up(shape, earlier, later - 1) }
}

proof fn row_goes_on(
  blocks: [Block],
  times: Int,
  start: Needles,
  at: Int,
  number: Int,
  pass: Int,
  done: Int,
) {
  require 0 <= at < blocks.size and 0 <= done < blocks[at].times and 0 <= pass < times
  require has_repeat(blocks[at]) and after_passes(rows_of(blocks), times, start) is not none
  require always_goes(blocks, enough, start, at, number)

  spec shape = blocks[at].shape
  claim goes(shape, after_passes([shape], done, found_by(blocks, start, pass, at)), number)

  earlier = rows_of(blocks[..at]) + passes.copies(shape, done)
  later = passes.copies(shape, blocks[at].times - done) + rows_of(blocks[at + 1..])
  prove rows_of(blocks) == earlier + later by {
    passes.blocks_add_up(blocks, at + 1)
    copies_add_up(shape, done, blocks[at].times - done)
  }

  prove every other: Int {
    midway(earlier, later, start, other)
      == after_passes([shape], done, found_by(blocks, start, other, at))
  } by {
    passes.rows_add_up(
      rows_of(blocks[..at]),
      passes.copies(shape, done),
      after_passes(rows_of(blocks), other, start),
    )
    passes.copies_are_passes(shape, done, found_by(blocks, start, other, at))
  }

  goes_on(earlier, later, start, shape, number, pass, times)
}

proof fn three_passes_settle_it(blocks: [Block], times: Int, start: Needles, at: Int, number: Int) {
  require 0 <= at < blocks.size

  spec is_settled = has_repeat(blocks[at])
    and after_passes(rows_of(blocks), times, start) is not none
    and always_goes(blocks, enough, start, at, number)
  claim if is_settled { always_goes(blocks, times, start, at, number) }

  if is_settled {
    shape = blocks[at].shape
    prove every pass in 0..times, done in 0..blocks[at].times {
      goes(shape, after_passes([shape], done, found_by(blocks, start, pass, at)), number)
    } by {
      row_goes_on(blocks, times, start, at, number, pass, done)
    }
  }
}
