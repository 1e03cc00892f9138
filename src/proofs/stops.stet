// Why the first rows of one pass show what happens wherever a knitter stops.
part of stops

// Whether each of a block's first `rows` that may be a stop leaves the needles as they were.
spec fn are_right(blocks: [Block], start: Needles, sides: Sides, at: Int, rows: Int) -> Bool {
  every done in 0..rows {
    if may_stop(blocks, sides, at, done) { left_by(blocks, start, 0, at, done) == start }
  }
}

proof fn rows_are_counted(blocks: [Block]) {
  claim rows_of(blocks).size == blocks.sum(block => block.times)

  if blocks.size > 0 { rows_are_counted(blocks[..blocks.size - 1]) }
}

proof fn passes_are_alike(rows: [Shape], start: Needles, pass: Int) {
  require after_rows(rows, start) == start
  claim after_passes(rows, pass, start) == start

  if pass > 0 { passes_are_alike(rows, start, pass - 1) }
}

proof fn every_second_row(shape: Shape, before: Needles?, first: Int, done: Int) {
  require 0 <= first <= done and (done - first) % 2 == 0
  require after_passes([shape], first + 1, before) == after_passes([shape], first + 3, before)
  claim after_passes([shape], done + 1, before) == after_passes([shape], first + 1, before)

  if done > first { every_second_row(shape, before, first, done - 2) }
}

proof fn sides_repeat(blocks: [Block], sides: Sides, pass: Int, at: Int, done: Int) {
  require is_stop(blocks, sides, pass, at, done)
  claim is_stop(blocks, sides, pass % 2, at, done)

  if pass >= 2 { sides_repeat(blocks, sides, pass - 2, at, done) }
}

proof fn stop_is_right(
  blocks: [Block],
  start: Needles,
  sides: Sides,
  pass: Int,
  at: Int,
  done: Int,
) {
  require after_rows(rows_of(blocks), start) == start
  require every b in 0..blocks.size { are_right(blocks, start, sides, b, 4) }
  claim if is_stop(blocks, sides, pass, at, done) {
    has_one(blocks, sides, at, 4) and left_by(blocks, start, pass, at, done) == start
  }

  if is_stop(blocks, sides, pass, at, done) {
    sides_repeat(blocks, sides, pass, at, done)
    passes_are_alike(rows_of(blocks), start, pass)
    if done >= 4 {
      first = done % 2
      prove may_stop(blocks, sides, at, first) and may_stop(blocks, sides, at, first + 2)
      every_second_row(blocks[at].shape, after_rows(rows_of(blocks[..at]), start), first, done)
    }
  }
}

proof fn four_rows_settle_it(blocks: [Block], start: Needles, sides: Sides, has_stop: Bool) {
  require after_rows(rows_of(blocks), start) == start
  require every b in 0..blocks.size { are_right(blocks, start, sides, b, 4) }
  require has_stop == any b in 0..blocks.size { has_one(blocks, sides, b, 4) }
  claim is_verdict(if has_stop { none } else { :nowhere }, blocks, start, sides)

  prove every pass: Int, at: Int, done: Int {
    if is_stop(blocks, sides, pass, at, done) {
      has_one(blocks, sides, at, 4) and left_by(blocks, start, pass, at, done) == start
    }
  } by {
    stop_is_right(blocks, start, sides, pass, at, done)
  }
}

proof fn wrong_stop_is_true(
  blocks: [Block],
  start: Needles,
  sides: Sides,
  at: Int,
  done: Int,
  left: Needles,
) {
  require after_rows(rows_of(blocks), start) == start
  require may_stop(blocks, sides, at, done)
    and left_by(blocks, start, 0, at, done) == left
    and left != start
  claim every row: Int {
    if row == blocks[at].number + done { is_verdict(:wrong_stop(row, left), blocks, start, sides) }
  }
}
