// How many times each row's "to end" or "to last" part goes. A range or a `Repeat` can work a row
// again on other stitches, so a row has such a number only if it's the same every time.
import ./count { Needles }
import ./marked_tally
import ./markers { Fabric }
import ./passes { Block }
import ./reading { Line }

// Has an entry for each line, which only means something for a row with such a part. The lines have
// to add up.
pub fn find(lines: [Line]) -> List<Size?> {
  var numbers = List<Size?>.filled(lines.size, none)
  for at, line in lines {
    if line.task is :row(..) { numbers[at] = line.tally.repeats }
    (blocks, times): ([Block], Size?) = match line.task {
      :nothing | :unknown | :cast_on(_) | :finish | :row(..) | :passes(_, 0, _) => continue
      :passes(rows, times, _) => (rows, times)
      :to_length(rows, _) => (rows, none)
    }

    found = in_line(line, lines[..at], blocks, times) catch _ { panic("the line adds up") }
    for index, block in blocks {
      match block.line {
        none => numbers[at] = found[index]
        some(earlier) => if numbers[earlier] != found[index] { numbers[earlier] = none }
      }
    }
  }

  numbers
}

// Has an entry for each of the line's blocks. A length has no number of `times`.
fn in_line(line: Line, above: [Line], blocks: [Block], times: Size?) -> List<Size?> {
  needles = line.tally.before else panic("only a problem loses the count")
  sources = reading.sources_of(line.meaning, line.task, above)
  if marked_tally.has_markers(sources, line.markers_before) {
    start = Fabric { needles, markers: line.markers_before }
    return marked_tally.steady_repeats(blocks, sources, times, start)
  }

  // Without markers, every pass of a length begins as the first does.
  in_passes(blocks, times else 1, needles)
}

// There can be billions of passes, or of rows in a range. But a row that finds as many stitches
// ahead the first three times always will. Twice isn't enough, as short rows swap the needles.
const enough = 3

fn in_passes(blocks: [Block], times: Size, start: Needles) -> List<Size?> {
  var numbers = in_pass(blocks, start)
  for pass in 1..min(times, enough) {
    later = in_pass(blocks, passes.work(blocks, pass, start))
    numbers =
      List.filled_by(blocks.size, at => if later[at] == numbers[at] { later[at] } else { none })
  }

  numbers
}

fn in_pass(blocks: [Block], start: Needles) -> List<Size?> {
  var numbers = List<Size?>(), now = start
  for block in blocks {
    numbers.push(in_block(block, now))
    now = passes.work_block(block, now)
  }

  numbers
}

fn in_block(block: Block, start: Needles) -> Size? {
  var number: Size? = none, now = start
  for done in 0..min(block.times, enough) {
    worked = count.work(block.shape, now)
    if done > 0 and worked.repeats != number { return none }
    (number, now) = (worked.repeats, worked.after)
  }

  number
}
