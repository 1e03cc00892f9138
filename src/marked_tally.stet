// Counts a line that has markers, or finds some on the needles. Its rows are worked one at a time.
import ./count { Needles }
import ./marked_length
import ./marked_line { MarkedLine }
import ./marked_passes { TooManyRows }
import ./markers { Markers }
import ./tally { Tally, Task, Trouble }

// Also returns the markers that the line leaves.
pub fn follow(task: Task, line: MarkedLine) -> (Tally, Markers) {
  spec start = line.start
  claim result.0.before == start.needles

  // Nothing is guessed after a problem.
  claim result.0.trouble is none | some(:misstated(..)) or result.0.after is none

  // A length that adds up changes neither the needles nor the markers' places.
  claim if task is :to_length(..) and result.0.trouble is none {
    result.0.after == start.needles and result.1.places == start.markers.places
  }

  knit(task, line) catch e {
    trouble: Trouble = match e {
      Trouble(found) => found
      TooManyRows(_) => :over_marker_limit
    }

    refused(line.start.needles, trouble)
  }
}

// A line that's refused loses the count and the markers.
pub fn refused(before: Needles, trouble: Trouble) -> (Tally, Markers) {
  (Tally { before, after: none, trouble, is_by_markers: true }, Markers {})
}

fn knit(task: Task, line: MarkedLine) -> (Tally, Markers) {
  var fabric = line.start, repeats: Size = 0
  stated: Size? = match task {
    :row(shape, said) => {
      repeats = marked_passes.work_row(edit fabric, line.sources[0], shape, none)
      said
    }
    :passes(blocks, times, said) => {
      fabric = marked_passes.work(line, blocks, times)
      said
    }
    :to_length(blocks, sides) => {
      fabric = marked_length.work(line, blocks, sides?.last)
      none
    }
    else => panic("the line has rows")
  }

  before = line.start.needles
  var counted = Tally { before, after: fabric.needles, repeats, is_by_markers: true }
  counted.check_stated(stated)
  (counted, fabric.markers)
}
