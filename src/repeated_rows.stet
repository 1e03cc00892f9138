// Finds the rows that a `Repeat` line works again, among the lines above it.
import ./count { Shape }
import ./instruction { Numbers }
import ./line { Meaning, Parsed }
import ./passes { Block, copies, rows_of }
import ./row { exact_shape }
import ./row_words
import ./side_rules { turn_of }
import ./sides { Side, Turn }
import ./words { Unreadable }

part proofs/repeated_rows

// The latest row, or round, that has this number.
spec fn row_numbered(number: Int, is_round: Bool, above: [Meaning]) -> Shape? {
  latest = try above.last()
  if latest is :understood(:rows(label, written))
      and label.is_round == is_round
      and label.numbers is some(numbers)
      and numbers.first <= number <= numbers.last {
    exact_shape(written)
  } else {
    row_numbered(number, is_round, above[..above.size - 1])
  }
}

// The latest row for each of the numbers `first` to `last`. It's shorter if any is missing.
pub spec fn rows_numbered(first: Int, last: Int, is_round: Bool, above: [Meaning]) -> [Shape] {
  decreases max(last - first + 1, 0)

  if last < first { return [] }
  shape = row_numbered(last, is_round, above) else return []
  rows_numbered(first, last - 1, is_round, above) + [shape]
}

// The side of the latest round that has this number.
spec fn round_side(number: Int, above: [Meaning]) -> Side? {
  latest = try above.last()
  if latest is :understood(:rows(label, _))
      and label.is_round
      and label.numbers is some(numbers)
      and numbers.first <= number <= numbers.last {
    label.side else :right
  } else {
    round_side(number, above[..above.size - 1])
  }
}

// A snag takes its row's number from its block.
spec fn is_numbered_from(blocks: [Block], first: Int) -> Bool {
  every at, block in blocks {
    block.number == if at == 0 { first } else { blocks[at - 1].number + blocks[at - 1].times }
  }
}

spec fn has_right_side(block: Block, is_round: Bool, above: [Meaning]) -> Bool {
  if not is_round { return block.side is none }
  every number in block.number..block.number + block.times {
    block.side == round_side(number, above)
  }
}

pub spec fn are_blocks_for(
  blocks: [Block],
  wanted: Numbers,
  is_round: Bool,
  above: [Meaning],
) -> Bool {
  rows_of(blocks) == rows_numbered(wanted.first, wanted.last, is_round, above)
    and rows_of(blocks).size == wanted.last - wanted.first + 1
    and is_numbered_from(blocks, wanted.first)
    and every block in blocks { has_right_side(block, is_round, above) }
}

// Finds the latest rows with these numbers, and how each block of them turns the work.
pub fn blocks_for(wanted: Numbers, is_round: Bool, above: [Parsed]) -> (List<Block>, List<Turn>) {
  spec meanings = above.map(earlier => earlier.meaning)
  claim if succeeds { are_blocks_for(result.0, wanted, is_round, meanings) }

  noun = row_words.noun(is_round)
  var blocks = List<Block>(), turns = List<Turn>(), last = wanted.last, has_gap = false
  for at, line in reverse above {
    invariant wanted.first <= last and rows_of(blocks.reversed()).size == wanted.last - last
    invariant rows_numbered(wanted.first, wanted.last, is_round, meanings)
      == rows_numbered(wanted.first, last, is_round, meanings[..at]) + rows_of(blocks.reversed())
    invariant is_numbered_from(blocks.reversed(), last + 1)
    invariant every block in blocks { has_right_side(block, is_round, meanings) }
    invariant every number in wanted.first..last + 1 {
      if is_round {
        round_side(number, meanings) == round_side(number, meanings[..at])
      }
    }

    proof other_lines_are_passed(wanted.first, last, is_round, meanings[..at + 1])
    if line.meaning is :understood(:rows(label, written))
        and label.is_round == is_round
        and label.numbers is some(numbers)
        and numbers.first <= last
        and wanted.first <= numbers.last {
      if numbers.last < last {
        fail Unreadable {
          message: "There's no {noun} {last} after the latest {noun} {numbers.last}, or it can't be read.",
        }
      }

      // If something else is knitted between them, it isn't clear whether that's repeated too.
      // That includes the rest of this range.
      if has_gap or (not blocks.is_empty() and last < numbers.last) {
        fail Unreadable {
          message: "To be repeated, {noun} {last} has to come just before {noun} {last + 1}.",
        }
      }

      first = max(numbers.first, wanted.first)
      times = last - first + 1
      side = if is_round { side_rules.side_of_round(label) } else { none }
      block = Block { number: first, shape: written.shape(), times, side, line: at }
      prove has_right_side(block, is_round, meanings)
      proof one_line_of_rows(wanted.first, block, is_round, meanings[..at + 1])
      proof other_lines_are_passed(wanted.first, first - 1, is_round, meanings[..at + 1])
      proof one_block_before(block, blocks.reversed())
      prove (blocks + [block]).reversed() == [block] + blocks.reversed()
      blocks.push(block)
      turns.push(turn_of(label, written).times(times))
      if first == wanted.first { return (blocks.reversed(), turns.reversed()) }
      last = first - 1
    } else if not blocks.is_empty() and line.task is not :nothing {
      has_gap = true
    }
  }

  fail Unreadable { message: "There's no {noun} {last} above to repeat, or it can't be read." }
}
