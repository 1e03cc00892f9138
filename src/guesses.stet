// With no markers, a length can leave either side facing, and the next row needn't say which. So
// the count guesses. This finds the lines whose stitches could be different after the other guess.
import ./line { Line }
import ./marked_line { Source }
import ./markers { Fabric }
import ./row

// What rests on the guess. Each can lead to the next.
type Guessed = nothing | side | order_of_markers | stitches

// Has an entry for each line. The lines have to add up.
pub fn affected(lines: [Line]) -> List<Bool> {
  var guessed = Guessed.nothing, found = List<Bool>()
  for at, line in lines {
    if line.task is :cast_on(_) { guessed = :nothing }
    if works_rows(line) {
      guessed = guessed.after(line, marked_line.sources_of(line.meaning, line.task, lines[..at]))
    }

    found.push(guessed is :stitches)
  }

  found
}

fn works_rows(line: Line) -> Bool {
  match line.task {
    :nothing | :unknown | :cast_on(_) | :finish => false
    :row(..) | :to_length(..) => true
    :passes(blocks, times, _) => times > 0 and blocks[0].times > 0
  }
}

// `sources` are the line's rows.
fn Guessed.after(self, line: Line, sources: [Source]) -> Guessed {
  has_round = sources.any(source => source.turn is :to(_))
  has_markers = not line.markers_before.places.is_empty()
  var guessed = if self is :order_of_markers and not has_markers { :nothing } else { self }

  // Rows that take turns meet the markers in the same order after either guess. These don't.
  if guessed is :side
      and (has_round or line.leaves_either_side or line.task is :to_length(_, some(_))) {
    guessed = if is_symmetrical(line) { :nothing } else { :order_of_markers }
  }

  match guessed {
    :nothing if line.leaves_either_side and not has_markers => :side
    :side if line.meaning is :understood(:rows(label, _)) and label.side is not none => :nothing
    :order_of_markers if sources.any(source => row.runs_to_marker(source.written.before)) =>
      :stitches
    else => guessed
  }
}

fn is_symmetrical(line: Line) -> Bool {
  needles = line.tally.before else panic("only a problem loses the count")
  sections = Fabric { needles, markers: line.markers_before }.sections()
  sections == sections.reversed()
}
