// Why the rows that are counted are the ones that were read.
part of reading

spec fn is_rows_task(task: Task, label: Label, written: Row) -> Bool {
  match task {
    :row(shape, stated) =>
      label.times == 1 and exact_shape(written) == shape and stated == written.stated
    :passes([block], 1, stated) => block.times == label.times
      and block.number == (label.numbers?.first else 1)
      and exact_shape(written) == block.shape
      and stated == written.stated
    else => false
  }
}

// A snag takes its row's number from its block.
spec fn is_numbered_from(blocks: [Block], first: Int) -> Bool {
  every at, block in blocks {
    block.number == if at == 0 { first } else { blocks[at - 1].number + blocks[at - 1].times }
  }
}

spec fn has_right_side(block: Block, is_round: Bool, above: [Meaning]) -> Bool {
  if not is_round { return block.side is none }
  every number in block.number..block.number + block.times {
    block.side == round_side(number, above)
  }
}

spec fn are_blocks_for(blocks: [Block], wanted: Numbers, is_round: Bool, above: [Meaning]) -> Bool {
  rows_of(blocks) == rows_numbered(wanted.first, wanted.last, is_round, above)
    and rows_of(blocks).size == wanted.last - wanted.first + 1
    and is_numbered_from(blocks, wanted.first)
    and every block in blocks { has_right_side(block, is_round, above) }
}

spec fn is_task_for(task: Task, meaning: Meaning, side: Side, above: [Meaning]) -> Bool {
  opaque

  match meaning {
    :unreadable(_) => task is :nothing | :unknown
    :size_names | :understood(:note | :define(_)) => task is :nothing
    :understood(:cast_on(stitches)) => task == :cast_on(stitches)
    :understood(:finish) => task is :finish
    :understood(:rows(label, written)) => is_rows_task(task, label, written)
    :understood(:repeat(numbers, :times(times, stated), is_round)) => task
        is :passes(blocks, passes, said)
      and passes == times
      and said == stated
      and are_blocks_for(blocks, numbers, is_round, above)
    :understood(:repeat(numbers, :to_length(ends_on), is_round)) => task
        is :to_length(blocks, sides)
      and sides == ends_on.map(last => Sides { first: side, last })
      and are_blocks_for(blocks, numbers, is_round, above)
  }
}

spec fn has_right_tasks(lines: [Parsed]) -> Bool {
  every at, line in lines {
    is_task_for(line.task, line.meaning, line.side, lines[..at].map(earlier => earlier.meaning))
  }
}

proof fn task_is_counted(
  task: Task,
  meaning: Meaning,
  side: Side,
  above: [Meaning],
  counted: Tally,
) {
  require is_task_for(task, meaning, side, above)
  require tally.tally(task, counted.before) returns _
  require counted == tally.tally(task, counted.before)
  claim is_count_of(counted, meaning, side, above)

  if task is :passes([block], 1, _) {
    passes.copies_are_passes(block.shape, block.times, counted.before)
  }
}

proof fn one_block_before(block: Block, later: [Block]) {
  claim rows_of([block] + later) == copies(block.shape, block.times) + rows_of(later)

  if later.size > 0 { one_block_before(block, later[..later.size - 1]) }
}

proof fn one_line_of_rows(first: Int, block: Block, is_round: Bool, above: [Meaning]) {
  require first <= block.number
  require above.last() is some(:understood(:rows(label, written)))
    and label.is_round == is_round
    and label.numbers is some(numbers)
    and numbers.first <= block.number
    and block.number + block.times - 1 <= numbers.last
    and exact_shape(written) == block.shape
  claim rows_numbered(first, block.number + block.times - 1, is_round, above)
    == rows_numbered(first, block.number - 1, is_round, above) + copies(block.shape, block.times)
  decreases block.times

  if block.times > 0 {
    one_line_of_rows(first, Block { ..block, times: block.times - 1 }, is_round, above)
  }
}

// The last line above makes no difference unless it has one of these rows.
proof fn other_lines_are_passed(first: Int, last: Int, is_round: Bool, above: [Meaning]) {
  require above.size > 0
  claim rows_numbered(first, last, is_round, above)
      == rows_numbered(first, last, is_round, above[..above.size - 1])
    or (above.last() is some(:understood(:rows(label, _)))
      and label.is_round == is_round
      and label.numbers is some(numbers)
      and max(first, numbers.first) <= min(last, numbers.last))
  decreases max(last - first + 1, 0)

  if first <= last { other_lines_are_passed(first, last - 1, is_round, above) }
}
