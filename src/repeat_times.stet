// How many times each row's "to end" or "to last" part goes. A range or a `Repeat` can work a row
// again on other stitches, so a row has such a number only if it's the same every time.
import ./count { Needles, Shape, comes_out_even }
import ./guesses
import ./line { Line }
import ./marked_line { MarkedLine }
import ./marked_passes
import ./passes { Block, after_passes, after_row, after_rows, rows_of }

part proofs/repeat_times

// Has an entry for each line, which only means something for a row with such a part. The lines have
// to add up.
pub fn find(lines: [Line]) -> List<Size?> {
  var numbers = List<Size?>.filled(lines.size, none)
  is_guess = guesses.affected(lines)
  for at, line in lines {
    if line.task is :row(..) and not is_guess[at] { numbers[at] = line.tally.repeats }
    (blocks, times): ([Block], Size?) = match line.task {
      :nothing | :unknown | :cast_on(_) | :finish | :row(..) | :passes(_, 0, _) => continue
      :passes(rows, times, _) => (rows, times)
      :to_length(rows, _) => (rows, none)
    }

    found = in_line(line, lines[..at], blocks, times) catch _ { panic("the line adds up") }
    for index, block in blocks {
      number = if is_guess[at] { none } else { found[index] }
      match block.line {
        none => numbers[at] = number
        some(earlier) => if numbers[earlier] != number { numbers[earlier] = none }
      }
    }
  }

  numbers
}

// Has an entry for each of the line's blocks. A length has no number of `times`.
fn in_line(line: Line, above: [Line], blocks: [Block], times: Size?) -> List<Size?> {
  before = line.tally.before
  if MarkedLine.of(line.meaning, line.task, above, before, line.markers_before) is some(marked) {
    return marked_passes.steady_repeats(marked, blocks, times)
  }

  // Without markers, every pass of a length begins as the first does.
  in_passes(blocks, times else 1, before else panic("only a problem loses the count"))
}

// Whether a row that finds these needles comes out even with this many repeats.
spec fn goes(shape: Shape, found: Needles?, number: Int) -> Bool {
  found is some(needles) and comes_out_even(shape, needles.ahead, number)
}

spec fn block_goes(block: Block, start: Needles?, number: Int) -> Bool {
  every done in 0..block.times {
    goes(block.shape, after_passes([block.shape], done, start), number)
  }
}

// The needles as the block `at` begins, after this many whole passes.
spec fn found_by(blocks: [Block], start: Needles, pass: Int, at: Int) -> Needles? {
  if not 0 <= at < blocks.size { return none }
  after_rows(rows_of(blocks[..at]), after_passes(rows_of(blocks), pass, start))
}

spec fn has_repeat(block: Block) -> Bool { block.times > 0 and block.shape.stretch is :repeat(_) }

// Whether it's the number that suits all the block's rows, or none if no number does.
spec fn is_number_of(found: Size?, block: Block, start: Needles?) -> Bool {
  not has_repeat(block)
    or every number: Int { (found == number) == block_goes(block, start, number) }
}

// Whether the number suits all the rows of the block `at`, in each of this many passes.
spec fn always_goes(blocks: [Block], times: Int, start: Needles, at: Int, number: Int) -> Bool {
  block = blocks.get(at) else return false
  every pass in 0..times { block_goes(block, found_by(blocks, start, pass, at), number) }
}

// There can be billions of passes, or of rows in a range. But a row that finds as many stitches
// ahead the first three times always will. Twice isn't enough, as short rows swap the needles.
const enough = 3

fn in_passes(blocks: [Block], times: Size, start: Needles) -> List<Size?> {
  // A number is given just when it's right for every one of a block's rows, in every pass.
  claim if succeeds and times > 0 and after_passes(rows_of(blocks), times, start) is not none {
    result.size == blocks.size and every at in 0..blocks.size, number: Int {
      if has_repeat(blocks[at]) {
        (result[at] == number) == always_goes(blocks, times, start, at, number)
      }
    }
  }

  prove every at in 0..blocks.size, number: Int {
    if has_repeat(blocks[at])
        and after_passes(rows_of(blocks), times, start) is not none
        and always_goes(blocks, enough, start, at, number) {
      always_goes(blocks, times, start, at, number)
    }
  } by {
    three_passes_settle_it(blocks, times, start, at, number)
  }

  var numbers = in_pass(blocks, start)
  for pass in 1..min(times, enough) {
    invariant numbers.size == blocks.size and every at in 0..blocks.size, number: Int {
      if has_repeat(blocks[at]) {
        (numbers[at] == number) == always_goes(blocks, pass, start, at, number)
      }
    }

    later = in_pass(blocks, passes.work(blocks, pass, start))
    numbers =
      List.filled_by(blocks.size, at => if later[at] == numbers[at] { later[at] } else { none })
  }

  numbers
}

fn in_pass(blocks: [Block], start: Needles) -> List<Size?> {
  claim if succeeds {
    result.size == blocks.size and every at, block in blocks {
      is_number_of(result[at], block, after_rows(rows_of(blocks[..at]), start))
    }
  }

  var numbers = List<Size?>(), now = start
  for at, block in blocks {
    invariant now == after_rows(rows_of(blocks[..at]), start)
    invariant numbers.size == at and every done in 0..at {
      is_number_of(numbers[done], blocks[done], after_rows(rows_of(blocks[..done]), start))
    }

    proof passes.one_more_block(blocks, at, start)
    numbers.push(in_block(block, now))
    now = passes.work_block(block, now)
  }

  numbers
}

fn in_block(block: Block, start: Needles) -> Size? {
  spec works = after_passes([block.shape], block.times, start) is not none
  claim if succeeds and works { is_number_of(result, block, start) }

  var number: Size? = none, now = start
  for done in 0..min(block.times, enough) {
    invariant (done == 0) == (number is none)
    invariant if works { now == after_passes([block.shape], done, start) }
    invariant if works and number is some(times) {
      every earlier in 0..done {
        goes(block.shape, after_passes([block.shape], earlier, start), times)
      }
    }

    proof passes.passes_add_up([block.shape], done + 1, block.times - done - 1, start)
    worked = count.work(block.shape, now)
    if done > 0 and worked.repeats != number { return none }
    (number, now) = (worked.repeats, worked.after)
  }

  proof if number is some(times) { three_rows_settle_it(block, start, times) }
  number
}
