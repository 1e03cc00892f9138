// Checks a length that has markers, at every place where the knitter can stop. stops.stet does that
// for one with none.
import ./marked_line { MarkedLine }
import ./marked_passes { Walk, WorkedRow }
import ./markers { Fabric }
import ./passes { Block, RowOfPass }
import ./side_rules
import ./sides { Side }
import ./tally { Trouble }

// The stops that have been reached. It has the latest that leaves the same side facing as at the
// start, the latest that leaves the other, and the first that changes something.
data Stops { same_side: Fabric? = none, other_side: Fabric? = none, first_wrong: Trouble? = none }

spec fn is_unchanged(stopped: Fabric?, start: Fabric) -> Bool {
  left = stopped else return true
  left.needles == start.needles and left.markers.places == start.markers.places
}

// Returns the fabric at a place where the knitter can stop. Within a pass, a wrong stop is reported
// rather than a later row's problem, but not if the pass has too many rows or changes the count.
pub fn work(line: MarkedLine, blocks: [Block], ends_on: Side?) -> Fabric {
  claim if succeeds { is_unchanged(result, line.start) }

  start = line.start
  var walk = Walk.new(line, blocks, none), stops = Stops {}
  while walk.note_new_start() {
    walk.work_pass((row, left) => {
      invariant is_unchanged(stops.same_side, start) and is_unchanged(stops.other_side, start)

      if can_be_last(row, ends_on) { stops.add(left, row.at, start) }
    }) catch Trouble(later) {
      fail stops.first_wrong else later
    }

    end = walk.fabric.needles
    if end != start.needles { fail tally.unsteady(start.needles, end) }
    if stops.first_wrong is some(trouble) { fail trouble }

    // By now, each row has been on every side that it can fall on.
    if walk.passes == 2 and stops.same_side is none and stops.other_side is none { break }
  }

  stops.fabric_left() else fail Trouble.bad_ending(:nowhere)
}

fn can_be_last(row: WorkedRow, ends_on: Side?) -> Bool {
  if ends_on is some(side) { row.side == side } else { row.ends_pass }
}

fn Stops.add(edit self, left: Fabric, at: RowOfPass, start: Fabric) {
  if @first_wrong is not none { return }

  if left.needles != start.needles {
    @first_wrong = :bad_ending(:wrong_stop(at.row, left.needles))
  } else if left.markers.places != start.markers.places {
    @first_wrong = :length_changes_markers(at, left.markers.places.size)
  } else if left.markers.facing == start.markers.facing {
    @same_side = left
  } else {
    @other_side = left
  }
}

// Returns none if there's nowhere to stop.
fn Stops.fabric_left(take self) -> Fabric? {
  var left = @same_side else return @other_side
  if @other_side is some(other) { side_rules.leave_side_open(edit left.markers, other.markers) }
  left
}
