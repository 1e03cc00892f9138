// The rules for which side faces the knitter. A line has two answers to that:
// - `Line.side` goes by the labels alone, and is known before anything is counted. The chart shows
//   it, and a length with no markers takes its turns from it.
// - `Markers.facing` is the edge that the knitter is really at, which orders the markers.
//
// They agree unless a label can't be obeyed, or a round ends in a turn:
// - While stitches are unworked, a row has to work back over the last one, whatever its label.
// - With markers, a row that's marked with the other side is refused.
// - With markers, a length of rounds that end in a turn leaves the side that the knitter stops on.
// Once they differ, each takes its own turns until a label is obeyed. `facing` means nothing while
// the count is lost.
import ./count { Needles }
import ./instruction { Instruction, Label, Passes }
import ./markers { Markers }
import ./row { Row }
import ./sides { Side, Turn }

// The side that a line begins on by the labels, if the one before it left this side `facing`.
pub fn side_of(found: Instruction, facing: Side) -> Side {
  match found {
    :cast_on(_) => :right
    :rows(label, _) => own_side(label) else facing
    else => facing
  }
}

// A row that isn't marked has none, and is on whichever side faces the knitter. So has a line that
// this size works no times.
pub fn own_side(label: Label) -> Side? {
  if label.times == 0 { return none }
  if label.is_round { side_of_round(label) } else { label.side }
}

pub fn side_of_round(label: Label) -> Side { label.side else :right }

// A full round leaves its own side facing, and anything else turns the work over.
pub fn turn_of(label: Label, written: Row) -> Turn {
  if label.is_round and written.ending is :full { :to(side_of_round(label)) } else { :over }
}

// `turns` are those of one pass. If either side can be facing afterwards, this gives the one that
// the repeat began on.
pub fn turn_of_repeat(turns: [Turn], repeated: Passes) -> Turn {
  match repeated {
    :times(times, _) => in_succession(turns).times(times)
    :to_length(none) => if leaves_either_side(turns, repeated) {
      :stays
    } else {
      in_succession(turns)
    }
    :to_length(some(last)) => :to(if turns.has(:to(last)) { last } else { last.opposite() })
  }
}

// Whether it's a length that names no side, and each pass turns the work over.
pub fn leaves_either_side(turns: [Turn], repeated: Passes) -> Bool {
  repeated is :to_length(none) and in_succession(turns) is :over
}

fn in_succession(turns: [Turn]) -> Turn {
  var whole = Turn.stays
  for turn in turns { whole = whole.then(turn) }
  whole
}

// A length with markers has to be worked to find its stops, and has one with each side facing just
// when `leaves_either_side` says so. The exception is rounds that end in a turn, which can have
// both even if the length names a side. This leaves the next row to choose between two such stops.
pub fn leave_side_open(edit stop: Markers, other_stop: Markers) {
  if not stop.places.is_empty() { stop.follows = :open_length(other_stop.behind) }
}

// Why a row can't tell in which order it meets its markers.
pub type Conflict =
  | other_side_faces(Side)  // It's marked with the opposite one.
  | side_unknown            // It isn't marked, and a length has left either side facing.

// Turns to the side that a line's label gives, or says why the knitter can't. After a turn, the
// yarn is at just one edge, but that only shows if there are markers.
pub fn face_label(edit markers: Markers, label: Label, needles: Needles) -> Conflict? {
  side = own_side(label) else return none
  if label.is_round or markers.places.is_empty() or markers.follows is not :turn {
    face(edit markers, side, needles)
    return none
  }

  // A row works back over a short row, and one that finds no stitches has a problem of its own.
  if side == markers.facing or needles.behind > 0 or needles.ahead == 0 { return none }
  :other_side_faces(markers.facing)
}

// While stitches are unworked, a row has to work back over the last one, whatever its own side. But
// after an open length, its side says where the knitter stops.
pub fn face(edit markers: Markers, side: Side, needles: Needles) {
  if markers.follows is :open_length(behind) {
    if side != markers.facing { (markers.facing, markers.behind) = (side, behind) }
    markers.follows = :turn
  } else if needles.behind == 0 and side != markers.facing {
    (markers.facing, markers.behind) = (side, 0)
  }
}

// No row is worked after an open length until one has said its side.
pub fn check_side_is_known(markers: Markers) {
  if markers.follows is :open_length(_) { fail Conflict.side_unknown }
}
