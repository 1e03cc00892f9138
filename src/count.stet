// The arithmetic of one row in one size: whether it comes out even, and what it leaves.

// How many stitches something takes off the left needle, and how many it puts on the right.
pub data Effect { used: Size = 0, made: Size = 0 }

// A count has passed what the machine can hold.
pub data TooLarge {}

pub fn to_count(number: Int?) -> Size {
  claim succeeds == (number is some(n) and Size.of(n) is not none)
  claim if succeeds { number == result }

  Size.of(number else fail TooLarge {}) else fail TooLarge {}
}

pub fn Effect.then(self, next: Effect) -> Effect {
  Effect { used: to_count(@used + next.used), made: to_count(@made + next.made) }
}

pub fn Effect.times(self, times: Size) -> Effect {
  Effect { used: to_count(@used.checked_mul(times)), made: to_count(@made.checked_mul(times)) }
}

// How a row adapts to the number of stitches that it finds.
pub type Stretch =
  | fixed
  | repeat(Repeat)  // It has a part that's worked "to end" or "to last 2".
  | turn            // It has no such part, and turns wherever it has got to.

pub data Repeat { used: Stride, made: Size }
pub type Stride = Size where it >= 1

// All that matters for counting a row. `fixed` is everything outside the repeat, and `unworked` is
// what a short row has to leave on the left needle.
pub data Shape { fixed: Effect, stretch: Stretch = :fixed, unworked: Size = 0 }

// The stitches as a row begins. There are some `behind` only after a short row.
pub data Needles { ahead: Size, behind: Size = 0 }

pub fn Needles.total(self) -> Int { @ahead + @behind }

// Why a row doesn't come out even. `over` is negative if the row runs out of stitches. `fewer` and
// `more` are the nearest counts that would work.
pub data Misfit { over: Int, fewer: Int?, more: Int? }

// A row that doesn't come out even on the stitches that it finds, with markers or without.
pub data Uneven { shape: Shape, stitches: Size, misfit: Misfit }

// After a misfit, `after` is a guess, in which the stitches that were left over are carried along.
pub data Worked { repeats: Size, after: Needles, misfit: Misfit? }

pub spec fn stitches_used(shape: Shape, repeats: Int) -> Int {
  shape.fixed.used + if shape.stretch is :repeat(each) { repeats * each.used } else { 0 }
}

pub spec fn stitches_made(shape: Shape, repeats: Int) -> Int {
  shape.fixed.made + if shape.stretch is :repeat(each) { repeats * each.made } else { 0 }
}

// Whether this many repeats account for every stitch.
pub spec fn comes_out_even(shape: Shape, stitches: Int, repeats: Int) -> Bool {
  needed = stitches_used(shape, repeats) + shape.unworked
  repeats >= 0 and if shape.stretch is :turn { needed <= stitches } else { needed == stitches }
}

// Returns how many whole repeats fit, and how many stitches are then over.
fn divide(shape: Shape, stitches: Size) -> (Size, Int) {
  shape.stretch.take_up(stitches - shape.fixed.used - shape.unworked)
}

// The same, for the stitches that nothing else needs.
pub fn Stretch.take_up(self, spare: Int) -> (Size, Int) {
  if spare < 0 { return (0, spare) }
  match self {
    :fixed => (0, spare)
    :repeat(each) => (spare / each.used, spare % each.used)
    :turn => (0, 0)
  }
}

// Whether a part comes out even on this many stitches, when it's worked this many times.
spec fn fits(stretch: Stretch, edges: Int, stitches: Int, repeats: Int) -> Bool {
  match stretch {
    :fixed => stitches == edges
    :repeat(each) => repeats >= 0 and stitches == edges + repeats * each.used
    :turn => stitches >= edges
  }
}

spec fn whole_repeats(stretch: Stretch, spare: Int) -> Int {
  if stretch is :repeat(each) and spare > 0 { spare / each.used } else { 0 }
}

// The stitches are a whole row's, or those of a section between markers, and the rest of the row
// needs `edges` of them. That's negative if the part begins before the section does. Unlike a row,
// a section may be empty, so counts from `least` are offered.
pub fn Stretch.misfit(self, edges: Int, stitches: Size, least: Size) -> Misfit? {
  spec worked = whole_repeats(self, stitches - edges)
  claim if result is none {
    fits(self, edges, stitches, worked)
  } else {
    every repeats: Int { not fits(self, edges, stitches, repeats) }
  }

  // The remainder is what's left when no further repeat fits, and a shortfall is with no repeats.
  claim if result is some(found) {
    fits(self, edges, stitches - found.over, if found.over < 0 { 0 } else { worked })
      and if self is :repeat(each) { found.over < each.used }
  }

  // The counts that are offered do work.
  claim if result is some(found) and found.fewer is some(count) {
    least <= count < stitches and fits(self, edges, count, worked)
  }

  claim if result is some(found) and found.more is some(count) {
    count > stitches and fits(self, edges, count, if found.over < 0 { 0 } else { worked + 1 })
  }

  // No count that works is nearer, and none is held back.
  claim if result is some(found) {
    every count: Int, repeats: Int {
      if count >= least and fits(self, edges, count, repeats) {
        if count < stitches {
          found.fewer is some(fewer) and count <= fewer
        } else {
          found.more is some(more) and more <= count
        }
      }
    }
  }

  (_, over) = @take_up(stitches - edges)
  if over == 0 { return none }

  even = stitches - over
  if over < 0 { return Misfit { over, fewer: none, more: even } }
  Misfit {
    over,
    fewer: if even >= least { even } else { none },
    more: if self is :repeat(each) { even + each.used } else { none },
  }
}

// The same, for a whole row.
pub fn misfit(shape: Shape, stitches: Size) -> Misfit? {
  // A row that can come out even is never refused.
  claim if result is not none {
    every repeats: Int { not comes_out_even(shape, stitches, repeats) }
  }

  // The remainder is what's left when no further repeat fits.
  claim if result is some(found) {
    found.over != 0
      and found.over == stitches - stitches_used(shape, divide(shape, stitches).0) - shape.unworked
      and if shape.stretch is :repeat(each) { found.over < each.used }
  }

  // A row is short of stitches only if it would be with no repeats at all.
  claim if result is some(found) and found.over < 0 { divide(shape, stitches).0 == 0 }

  // The counts that are offered do work.
  claim if result is some(found) and found.fewer is some(count) {
    0 < count < stitches and comes_out_even(shape, count, divide(shape, stitches).0)
  }

  claim if result is some(found) and found.more is some(count) {
    count > stitches and comes_out_even(shape, count, repeats_above(shape, stitches))
  }

  // No count that works is nearer, and none is held back.
  claim if result is some(found) {
    every count: Int, repeats: Int {
      if count > 0 and comes_out_even(shape, count, repeats) {
        if count < stitches {
          found.fewer is some(fewer) and count <= fewer
        } else {
          found.more is some(more) and more <= count
        }
      }
    }
  }

  shape.stretch.misfit(shape.fixed.used + shape.unworked, stitches, least: 1)
}

spec fn repeats_above(shape: Shape, stitches: Size) -> Int {
  (repeats, over) = divide(shape, stitches)
  if over < 0 { 0 } else { repeats + 1 }
}

// A row either reaches the end or turns, and in both cases the next one starts on what it made.
pub fn work(shape: Shape, before: Needles) -> Worked {
  claim if succeeds { result.misfit == misfit(shape, before.ahead) }
  claim if succeeds and result.misfit is none {
    comes_out_even(shape, before.ahead, result.repeats)
      and result.after.ahead == before.behind + stitches_made(shape, result.repeats)
      and result.after.behind == before.ahead - stitches_used(shape, result.repeats)
  }

  // No stitch is dropped and none appears from nowhere.
  claim if succeeds and result.misfit is none {
    result.after.total() - before.total()
      == stitches_made(shape, result.repeats) - stitches_used(shape, result.repeats)
  }

  // A full row strands nothing on the other needle.
  claim if succeeds and shape.unworked == 0 and shape.stretch is not :turn {
    result.after.behind == 0
  }

  (repeats, over) = divide(shape, before.ahead)
  var whole = shape.fixed
  if shape.stretch is :repeat(each) {
    whole = whole.then(Effect { used: each.used, made: each.made }.times(repeats))
  }

  carried = max(over, 0)
  after = Needles {
    ahead: to_count(before.behind + whole.made + carried),
    behind: max(before.ahead - whole.used - carried, 0),
  }

  Worked { repeats, after, misfit: misfit(shape, before.ahead) }
}
