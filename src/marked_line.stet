// Decides whether a line is counted by its markers or by its totals, and finds the written rows
// that the first way needs.
import ./count { Needles }
import ./line { Line, Meaning }
import ./markers { Fabric, Markers }
import ./row { Row }
import ./side_rules { turn_of }
import ./sides { Turn }
import ./tally { Task }

// A row as it was written.
pub data Source { written: read Row, turn: Turn }

// A line that has marker steps, or finds markers on the needles. `sources` has its own row, or one
// for each of the blocks that it repeats.
pub data MarkedLine { sources: List<Source>, start: Fabric }

// Whether the line works rows that find markers, or may have marker steps of their own.
pub spec fn may_meet_markers(meaning: Meaning, found: Markers, above: [Meaning]) -> Bool {
  match meaning {
    :understood(:rows(..)) => found.places.size > 0 or has_marker_steps(meaning)
    :understood(:repeat(..)) => found.places.size > 0
      or any earlier in above { has_marker_steps(earlier) }
    else => false
  }
}

spec fn has_marker_steps(meaning: Meaning) -> Bool {
  meaning is :understood(:rows(_, written)) and row.is_marked_row(written)
}

// Returns none for a line that's counted by its totals. That includes one with no stitches to knit.
pub fn MarkedLine.of(
  meaning: Meaning,
  task: Task,
  above: [Line],
  before: Needles?,
  found: Markers,
) -> MarkedLine? {
  needles = try before
  if task is not :row(..) | :passes(..) | :to_length(..) or needles.total() == 0 { return none }

  sources = sources_of(meaning, task, above)
  if found.places.is_empty() and not sources.any(source => source.written.has_markers()) {
    return none
  }

  MarkedLine { sources, start: Fabric { needles, markers: found } }
}

// A line's own row, or those that it repeats.
pub fn sources_of(meaning: Meaning, task: Task, above: [Line]) -> List<Source> {
  claim every source in result {
    if row.is_marked_row(source.written) {
      if meaning is :understood(:rows(..)) {
        has_marker_steps(meaning)
      } else {
        any earlier in above { has_marker_steps(earlier.meaning) }
      }
    }
  }

  if meaning is :understood(:rows(..)) { return [source_in(meaning)] }
  match task {
    :passes(blocks, _, _) | :to_length(blocks, _) =>
      blocks.map(block => source_in(above[block.line else panic("it's repeated")].meaning))
    else => panic("the line has rows")
  }
}

fn source_in(meaning: Meaning) -> Source {
  :understood(:rows(label, written)) = meaning else panic("only rows are worked")
  Source { written, turn: turn_of(label, written) }
}
