// The arithmetic of a part that's measured from a marker.
import ./count { Misfit, Stretch }

// Of a section's stitches, the rest of the row needs `edges`. That's negative if the part begins
// before the section does. Unlike a row, a section may be empty, so counts from `least` are
// offered.
pub fn misfit(stretch: Stretch, edges: Int, stitches: Size, least: Size) -> Misfit? {
  (_, over) = stretch.take_up(stitches - edges)
  if over == 0 { return none }

  even = stitches - over
  if over < 0 { return Misfit { over, fewer: none, more: even } }
  Misfit {
    over,
    fewer: if even >= least { even } else { none },
    more: if stretch is :repeat(each) { even + each.used } else { none },
  }
}
