// Chooses the line to blame for a count that's lost, or is only a guess. That's the first line of
// the piece that lost the count, or else the first that made it a guess.
import ./instruction
import ./line { Line }
import ./tally { Task }

// The line to blame for the count that this one finds, if it's in doubt.
pub fn for_next(task: Task, text: Str, above: [Line]) -> Size? {
  previous = try above.last()
  if begins_piece(task, text) or previous.task is :finish { return none }

  (at, counted) = (above.size - 1, previous.tally)
  if counted.before is not none and counted.after is none { return at }
  if counted.after is none or counted.trouble is some(:uneven(..)) {
    previous.doubt else at
  } else {
    previous.doubt
  }
}

// A cast-on that can't be read begins a piece too.
fn begins_piece(task: Task, text: Str) -> Bool {
  task is :cast_on(_) or (task is :unknown and instruction.is_meant_as_cast_on(text))
}
