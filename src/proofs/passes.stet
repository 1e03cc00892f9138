// Why passes that change the count steadily can be skipped.
part of passes

spec fn after_two(rows: [Shape], start: Needles?) -> Needles? {
  after_rows(rows, after_rows(rows, start))
}

// Whether all three are known, and this many steps like the one from `start` to `first` reach
// `end`.
spec fn is_along(start: Needles?, first: Needles?, steps: Int, end: Needles?) -> Bool {
  (some(a), some(b), some(c)) = (start, first, end) else return false
  c.ahead == a.ahead + steps * (b.ahead - a.ahead)
    and c.behind == a.behind + steps * (b.behind - a.behind)
}

pub proof fn passes_add_up(rows: [Shape], earlier: Int, later: Int, start: Needles?) {
  require earlier >= 0 and later >= 0
  claim after_passes(rows, earlier + later, start)
    == after_passes(rows, later, after_passes(rows, earlier, start))

  if later > 0 { passes_add_up(rows, earlier, later - 1, start) }
}

pub proof fn rows_add_up(earlier: [Shape], later: [Shape], start: Needles?) {
  claim after_rows(earlier + later, start) == after_rows(later, after_rows(earlier, start))

  if later.size > 0 { rows_add_up(earlier, later[..later.size - 1], start) }
}

pub proof fn copies_are_passes(shape: Shape, times: Int, start: Needles?) {
  claim after_rows(copies(shape, times), start) == after_passes([shape], times, start)

  if times > 0 { copies_are_passes(shape, times - 1, start) }
}

pub proof fn blocks_add_up(blocks: [Block], at: Int) {
  require 0 <= at <= blocks.size
  claim rows_of(blocks) == rows_of(blocks[..at]) + rows_of(blocks[at..])

  if at < blocks.size { blocks_add_up(blocks[..blocks.size - 1], at) }
}

pub proof fn one_more_block(blocks: [Block], at: Int, start: Needles?) {
  require 0 <= at < blocks.size

  spec after = after_rows(rows_of(blocks[..at + 1]), start)
  claim after
    == after_passes([blocks[at].shape], blocks[at].times, after_rows(rows_of(blocks[..at]), start))
  claim if after is none { after_rows(rows_of(blocks), start) is none }

  block = blocks[at]
  copies_are_passes(block.shape, block.times, after_rows(rows_of(blocks[..at]), start))
  blocks_add_up(blocks, at + 1)
  rows_add_up(rows_of(blocks[..at + 1]), rows_of(blocks[at + 1..]), start)
}

proof fn lies_between(step: Int, near: Int, far: Int) {
  require 0 <= near <= far
  claim 0 <= near * step <= far * step or far * step <= near * step <= 0
}

// The number of repeats changes as steadily as the count, and so does all that they use and make.
proof fn repeats_are_linear(shape: Shape, a: Int, b: Int, steps: Int, c: Int) {
  spec from = repeats_in(shape, a)
  spec to = repeats_in(shape, b)
  spec end = repeats_in(shape, c)

  require comes_out_even(shape, a, from) and comes_out_even(shape, b, to)
  require c == a + steps * (b - a)

  claim end == from + steps * (to - from)
  claim stitches_used(shape, end)
    == stitches_used(shape, from) + steps * (stitches_used(shape, to) - stitches_used(shape, from))
  claim stitches_made(shape, end)
    == stitches_made(shape, from) + steps * (stitches_made(shape, to) - stitches_made(shape, from))
}

// If a row works on the first two of some evenly spaced counts and on the last, `d`, then it works
// on any between them, `c`, and what it leaves is evenly spaced too.
proof fn row_is_linear(
  shape: Shape,
  a: Needles?,
  b: Needles?,
  c: Needles?,
  d: Needles?,
  near: Int,
  far: Int,
) {
  require 0 <= near <= far and is_along(a, b, near, c) and is_along(a, b, far, d)
  require after_row(shape, a) is not none and after_row(shape, b) is not none
  require after_row(shape, d) is not none
  claim is_along(after_row(shape, a), after_row(shape, b), far, after_row(shape, d))
  claim is_along(after_row(shape, a), after_row(shape, b), near, after_row(shape, c))

  if (a, b, c, d) is (some(start), some(first), some(middle), some(last)) {
    from = repeats_in(shape, start.ahead)
    to = repeats_in(shape, first.ahead)
    repeats_are_linear(shape, start.ahead, first.ahead, near, middle.ahead)
    repeats_are_linear(shape, start.ahead, first.ahead, far, last.ahead)
    lies_between(first.ahead - start.ahead, near, far)
    lies_between(
      first.behind + stitches_made(shape, to) - start.behind - stitches_made(shape, from),
      near,
      far,
    )
    prove comes_out_even(shape, middle.ahead, repeats_in(shape, middle.ahead))
  }
}

proof fn rows_are_linear(
  rows: [Shape],
  a: Needles?,
  b: Needles?,
  c: Needles?,
  d: Needles?,
  near: Int,
  far: Int,
) {
  require 0 <= near <= far and is_along(a, b, near, c) and is_along(a, b, far, d)
  require after_rows(rows, a) is not none and after_rows(rows, b) is not none
  require after_rows(rows, d) is not none
  claim is_along(after_rows(rows, a), after_rows(rows, b), far, after_rows(rows, d))
  claim is_along(after_rows(rows, a), after_rows(rows, b), near, after_rows(rows, c))

  if rows.last() is some(last) {
    rest = rows[..rows.size - 1]
    rows_are_linear(rest, a, b, c, d, near, far)
    row_is_linear(
      last,
      after_rows(rest, a),
      after_rows(rest, b),
      after_rows(rest, c),
      after_rows(rest, d),
      near,
      far,
    )
  }
}

// If the second step is like the first, and a step works from `last`, which is `far` such steps
// away, then so does every step up to that one.
proof fn stays_steady(rows: [Shape], start: Needles, last: Needles, far: Int, steps: Int) {
  spec first = after_two(rows, start)

  require is_along(start, first, 2, after_two(rows, first))
  require is_along(start, first, far, last) and after_two(rows, last) is not none
  require 0 <= steps <= far + 1

  claim is_along(start, first, steps, after_passes(rows, 2 * steps, start))

  if steps > 0 {
    near = steps - 1
    now = after_passes(rows, 2 * near, start)
    stays_steady(rows, start, last, far, near)
    rows_are_linear(rows, start, first, now, last, near, far)
    rows_are_linear(
      rows,
      after_rows(rows, start),
      after_rows(rows, first),
      after_rows(rows, now),
      after_rows(rows, last),
      near,
      far,
    )
  }
}
