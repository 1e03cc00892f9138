// Counts a line that has markers, or finds some on the needles. Its rows are worked one at a time.
import ./count { Needles, Shape, TooLarge, Uneven }
import ./marked_line { MarkedLine, Source }
import ./marked_row { Mishap, TooManyMarkers }
import ./markers { Fabric, Markers }
import ./passes { Block, RowOfPass }
import ./side_rules { Conflict }
import ./sides { Side }
import ./tally { Tally, Task, Trouble }

pub const max_rows = 1000

// Also returns the markers that the line leaves.
pub fn follow(task: Task, line: MarkedLine) -> (Tally, Markers) {
  spec start = line.start
  claim result.0.before == start.needles

  // Nothing is guessed after a problem.
  claim result.0.trouble is none | some(:misstated(..)) or result.0.after is none

  // A length that adds up changes neither the needles nor the markers' places.
  claim if task is :to_length(..) and result.0.trouble is none {
    result.0.after == start.needles and result.1.places == start.markers.places
  }

  knit(task, line.sources, line.start) catch trouble { refused(line.start.needles, trouble) }
}

// A line that's refused loses the count and the markers.
pub fn refused(before: Needles, trouble: Trouble) -> (Tally, Markers) {
  (Tally { before, after: none, trouble, is_by_markers: true }, Markers {})
}

fn knit(task: Task, sources: [Source], start: Fabric) -> (Tally, Markers) {
  var fabric = start, repeats: Size = 0
  stated: Size? = match task {
    :row(shape, said) => {
      repeats = work_row(edit fabric, sources[0], shape, none)
      said
    }
    :passes(blocks, times, said) => {
      work_passes(edit fabric, blocks, sources, times)
      said
    }
    :to_length(blocks, sides) => {
      fabric = work_to_length(start, blocks, sources, sides?.last)
      none
    }
    else => panic("the line has rows")
  }

  var counted = Tally { before: start.needles, after: fabric.needles, repeats, is_by_markers: true }
  counted.check_stated(stated)
  (counted, fabric.markers)
}

// Returns how many times its "to end" part is worked.
fn work_row(edit fabric: Fabric, source: Source, shape: Shape, at: RowOfPass?) -> Size {
  if source.turn is :to(side) { side_rules.face(edit fabric.markers, side, fabric.needles) }
  worked = marked_row.work(source.written, shape, fabric) catch e {
    fail match e {
      Uneven(found) => Trouble.uneven(found, at)
      Mishap(found) => Trouble.mishap(found, at)
      Conflict(found) => Trouble.side(found, at)
      TooLarge(_) => Trouble.too_large
      TooManyMarkers(_) => Trouble.over_marker_limit
    }
  }

  fabric = worked.after
  if source.turn is :to(side) { fabric.close_round(side) }
  worked.repeats
}

// The limit comes last, so that a mistyped number of times still shows where the stitches run out.
fn work_passes(edit fabric: Fabric, blocks: [Block], sources: [Source], times: Size) {
  var rows = 0
  for pass in 1..=times {
    for at, block in blocks {
      for number in block.number..block.number + block.times {
        rows += 1
        if rows > max_rows { fail Trouble.over_marker_limit }
        _ = work_row(edit fabric, sources[at], block.shape, RowOfPass { row: number, pass })
      }
    }
  }
}

spec fn is_unchanged(stopped: Fabric?, start: Fabric) -> Bool {
  left = stopped else return true
  left.needles == start.needles and left.markers.places == start.markers.places
}

// Markers can make a pass differ from the one before it, so this works passes until one would begin
// as an earlier one did. It returns the fabric at a place where the knitter can stop.
fn work_to_length(start: Fabric, blocks: [Block], sources: [Source], ends_on: Side?) -> Fabric {
  claim if succeeds { is_unchanged(result, start) }

  // The latest stops that leave the same side facing as at the start, and the other side.
  var stopped: Fabric? = none, turned: Fabric? = none
  var fabric = start, begun = List<Fabric>(), rows = 0
  while not begun.has(fabric) {
    begun.push(fabric)
    var wrong_stop: Trouble? = none
    for at, block in blocks {
      invariant wrong_stop is not none
        or (is_unchanged(stopped, start) and is_unchanged(turned, start))

      for done in 0..block.times {
        // The sides come round every two passes, so a steady length has shown it by the fourth.
        rows += 1
        if rows > 4 * max_rows { fail Trouble.over_marker_limit }

        can_stop = match ends_on {
          some(side) => (block.side else fabric.markers.facing) == side
          none => at == blocks.size - 1 and done == block.times - 1
        }

        here = RowOfPass { row: block.number + done, pass: begun.size }
        _ = work_row(edit fabric, sources[at], block.shape, here) catch later {
          fail wrong_stop else later
        }

        if not can_stop or wrong_stop is not none { continue }
        wrong_stop = stop_trouble(start, fabric, here)
        if fabric.markers.facing == start.markers.facing {
          stopped = fabric
        } else {
          turned = fabric
        }
      }
    }

    if fabric.needles != start.needles { fail tally.unsteady(start.needles, fabric.needles) }
    if wrong_stop is some(trouble) { fail trouble }

    // By now, each row has been on every side that it can fall on.
    if begun.size == 2 and stopped is none and turned is none { break }
  }

  var left = stopped else return turned else fail Trouble.bad_ending(:nowhere)
  if turned is some(other) { side_rules.leave_side_open(edit left.markers, other.markers) }
  left
}

fn stop_trouble(start: Fabric, left: Fabric, at: RowOfPass) -> Trouble? {
  if left.needles != start.needles { return :bad_ending(:wrong_stop(at.row, left.needles)) }
  if left.markers.places == start.markers.places { return none }
  :length_changes_markers(at, left.markers.places.size)
}

// How many times each block's "to end" part goes, or none if that varies. The line has to add up,
// which limits its rows. A length has no number of `passes`.
pub fn steady_repeats(line: MarkedLine, blocks: [Block], passes: Size?) -> List<Size?> {
  var fabric = line.start, begun = List<Fabric>(), seen = List.filled(blocks.size, Set<Size>())
  while begun.size != passes and not begun.has(fabric) {
    begun.push(fabric)
    for at, block in blocks {
      for _ in 0..block.times {
        seen[at].add(work_row(edit fabric, line.sources[at], block.shape, none))
      }
    }
  }

  seen.map(numbers => if numbers.keys() is [only] { only } else { none })
}
