// The arithmetic of a part that's measured from a marker.
import ./count { Misfit, Stretch }

// Whether the part comes out even on this many stitches, when it's worked this many times.
spec fn fits(stretch: Stretch, edges: Int, stitches: Int, repeats: Int) -> Bool {
  match stretch {
    :fixed => stitches == edges
    :repeat(each) => repeats >= 0 and stitches == edges + repeats * each.used
    :turn => stitches >= edges
  }
}

spec fn whole_repeats(stretch: Stretch, spare: Int) -> Int {
  if stretch is :repeat(each) and spare > 0 { spare / each.used } else { 0 }
}

// Of a section's stitches, the rest of the row needs `edges`. That's negative if the part begins
// before the section does. Unlike a row, a section may be empty, so counts from `least` are
// offered.
pub fn misfit(stretch: Stretch, edges: Int, stitches: Size, least: Size) -> Misfit? {
  spec worked = whole_repeats(stretch, stitches - edges)
  claim if result is none {
    fits(stretch, edges, stitches, worked)
  } else {
    every repeats: Int { not fits(stretch, edges, stitches, repeats) }
  }

  // The remainder is what's left when no further repeat fits, and a shortfall is with no repeats.
  claim if result is some(found) {
    fits(stretch, edges, stitches - found.over, if found.over < 0 { 0 } else { worked })
      and if stretch is :repeat(each) { found.over < each.used }
  }

  // The counts that are offered do work.
  claim if result is some(found) and found.fewer is some(count) {
    least <= count < stitches and fits(stretch, edges, count, worked)
  }

  claim if result is some(found) and found.more is some(count) {
    count > stitches and fits(stretch, edges, count, if found.over < 0 { 0 } else { worked + 1 })
  }

  // No count that works is nearer, and none is held back.
  claim if result is some(found) {
    every count: Int, repeats: Int {
      if count >= least and fits(stretch, edges, count, repeats) {
        if count < stitches {
          found.fewer is some(fewer) and count <= fewer
        } else {
          found.more is some(more) and more <= count
        }
      }
    }
  }

  (_, over) = stretch.take_up(stitches - edges)
  if over == 0 { return none }

  even = stitches - over
  if over < 0 { return Misfit { over, fewer: none, more: even } }
  Misfit {
    over,
    fewer: if even >= least { even } else { none },
    more: if stretch is :repeat(each) { even + each.used } else { none },
  }
}
