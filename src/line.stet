// A line of the pattern as one size reads it, before and after it's counted.
import ./instruction { Instruction }
import ./markers { Markers }
import ./sides { Side, Turn }
import ./tally { Tally, Task }

pub type Meaning = size_names | understood(Instruction) | unreadable(Text)

// What's known of a line before anything is counted.
pub data Parsed {
  meaning: Meaning,
  task: Task = :nothing,
  side: Side,
  turn: Turn = :stays,
  leaves_either_side: Bool = false,
}

pub data Line {
  text: Text,
  meaning: Meaning,
  // The side that it begins on by the labels. side_rules.stet compares it with `Markers.facing`.
  side: Side,
  // Whether it's a length that the knitter can stop with either side facing.
  leaves_either_side: Bool,
  task: Task,
  tally: Tally,
  markers_before: Markers,
  markers_after: Markers,
  // The line to blame if the count that it finds is lost, or is only a guess.
  doubt: Size?,
}

pub fn Line.has_problem(self) -> Bool { @meaning is :unreadable(_) or @tally.trouble is not none }

// Whether it's understood, and does something to the stitches.
pub fn Line.is_knitted(self) -> Bool {
  @meaning is :understood(:cast_on(_) | :finish | :rows(..) | :repeat(..))
}
