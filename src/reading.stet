// Reads one size's lines, and keeps its count and its markers from each line to the next. This
// module never sees another size's numbers.
import ./blame
import ./count { Needles }
import ./line { Line, Meaning, Parsed }
import ./marked_line { MarkedLine, may_meet_markers }
import ./marked_tally
import ./markers { Markers }
import ./parsing { Heading, is_read_from, is_task_for }
import ./passes { Block }
import ./repeated_rows { are_blocks_for, rows_numbered }
import ./row { exact_shape }
import ./side_rules
import ./sides { Side }
import ./sizes { SizedLine }
import ./stops { Sides }
import ./tally { Tally, Task }

part proofs/reading

// Whether a line's count is the one for what was read there. It begins with `side` facing.
pub spec fn is_count_of(counted: Tally, meaning: Meaning, side: Side, above: [Meaning]) -> Bool {
  opaque

  match meaning {
    :unreadable(_) => counted.after is none or counted.after == counted.before
    :size_names | :understood(:note | :define(_)) =>
      counted.after == counted.before and counted.trouble is none
    :understood(:cast_on(stitches)) => counted.after == Needles { ahead: stitches }
      and if counted.before is some(start) { (counted.trouble is none) == (start.total() == 0) }
    :understood(:finish) => counted.after == Needles { ahead: 0 }
    :understood(:rows(label, written)) => exact_shape(written) is some(shape)
      and counted.knits([shape], label.times, written.stated)
      and if counted.trouble is some(:uneven(found, none)) {
        found.shape == shape
          and found.stitches == counted.before?.ahead
          and found.misfit == count.misfit(shape, found.stitches)
      }
    :understood(:repeat(numbers, passes, is_round)) => {
      rows = rows_numbered(numbers.first, numbers.last, is_round, above)
      rows.size == numbers.last - numbers.first + 1 and match passes {
        :times(times, stated) => counted.knits(rows, times, stated)
        :to_length(none) => counted.knits_to_length(rows)
        :to_length(some(last)) => any blocks: List<Block> {
          are_blocks_for(blocks, numbers, is_round, above)
            and counted.knits_to_side(blocks, Sides { first: side, last })
        }
      }
    }
  }
}

// A line that meets no markers is counted by its totals, and places none. So in a pattern with no
// marker steps, every line is. marked_tally has the claims for the others.
spec fn is_line_counted(line: Line, above: [Meaning]) -> Bool {
  opaque

  may_meet_markers(line.meaning, line.markers_before, above)
    or (is_count_of(line.tally, line.meaning, line.side, above)
      and line.markers_after.places.size <= line.markers_before.places.size)
}

// Whether each line is counted as it was read, from the stitches that the one before it left.
pub spec fn is_counted(lines: [Line]) -> Bool {
  meanings = lines.map(line => line.meaning)
  every at, line in lines {
    line.tally.before == (if at == 0 { Needles { ahead: 0 } } else { lines[at - 1].tally.after })
      and (if at == 0 {
        line.markers_before.places.size == 0
      } else {
        line.markers_before.places == lines[at - 1].markers_after.places
      })
      and is_line_counted(line, meanings[..at])
  }
}

pub fn read(lines: [SizedLine], heading: Heading?) -> List<Line> {
  // No line is skipped, and each starts with the stitches that the one before it left.
  claim result.size == lines.size
  claim is_counted(result)

  // Each is read from its own text, and one that lacks a number is pointed out.
  claim every at, line in result {
    line.text == lines[at].text and (at == heading?.line or is_read_from(line.meaning, lines[at]))
  }

  parsed = parsing.parse_all(lines, heading)
  var counted = List<Line>()
  spec meanings = parsed.map(line => line.meaning)
  for at, line in take parsed {
    // The lines so far are counted.
    invariant counted.size == at and is_counted(counted)

    // Counting a line doesn't change what it was read as.
    invariant every done, earlier in counted {
      earlier.meaning == meanings[done] and earlier.text == lines[done].text
    }

    prove counted.map(earlier => earlier.meaning) == meanings[..at]
    counted.push(count_next(lines[at].text, line, counted))
  }

  counted
}

fn count_next(text: Str, take line: Parsed, above: [Line]) -> Line {
  spec meanings = above.map(earlier => earlier.meaning)
  claim result.text == text and result.meaning == old line.meaning
  claim if is_task_for(old line.task, old line.meaning, old line.side, meanings)
      and is_counted(above) {
    is_counted(above + [result])
  }

  // After a turn, a row meets the markers from the edge that the knitter is at, whatever its label.
  claim if above.last()?.markers_after is some(left)
      and left.places.size > 0
      and left.follows is :turn
      and result.meaning is :understood(:rows(label, _))
      and not label.is_round {
    result.markers_before == left
  }

  // A line that has all the stitches ahead of it is counted only on the side that its label gives.
  claim if result.meaning is :understood(:rows(label, _))
      and side_rules.own_side(label) is some(side)
      and result.tally.before is some(start)
      and start.behind == 0
      and start.ahead > 0
      and result.tally.after is not none {
    side == result.markers_before.facing
  }

  // Nothing is guessed after a row that's refused for its side.
  claim if result.tally.trouble is some(:side(..)) { result.tally.after is none }

  var before: Needles? = tally.empty, found = Markers {}
  if above.last() is some(previous) {
    (before, found) = (previous.tally.after, previous.markers_after)
  }

  (counted, left) = if line.meaning is :understood(:rows(label, _))
      and before is some(needles)
      and side_rules.face_label(edit found, label, needles) is some(conflict) {
    marked_tally.refused(needles, :side(conflict, none))
  } else {
    count_line(line, above, before, found)
  }

  doubt = blame.for_next(line.task, text, above)
  Line {
    text,
    meaning: line.meaning,
    side: line.side,
    leaves_either_side: line.leaves_either_side,
    task: line.task,
    tally: counted,
    markers_before: found,
    markers_after: left,
    doubt,
  }
}

// Also returns the markers that the line leaves.
fn count_line(line: Parsed, above: [Line], before: Needles?, found: Markers) -> (Tally, Markers) {
  spec meanings = above.map(earlier => earlier.meaning)
  claim result.0.before == before
  claim if is_task_for(line.task, line.meaning, line.side, meanings)
      and not may_meet_markers(line.meaning, found, meanings) {
    is_count_of(result.0, line.meaning, line.side, meanings)
      and result.1.places.size <= found.places.size
  }

  if MarkedLine.of(line.meaning, line.task, above, before, found) is some(marked) {
    return marked_tally.follow(line.task, marked)
  }

  left = match line.task {
    :nothing => found
    :cast_on(_) => Markers {}
    else => Markers { facing: found.facing.after(line.turn) }
  }

  counted = tally.tally(line.task, before)
  prove if is_task_for(line.task, line.meaning, line.side, meanings) {
    is_count_of(counted, line.meaning, line.side, meanings)
  } by {
    task_is_counted(line.task, line.meaning, line.side, meanings, counted)
  }

  (counted, left)
}
