// Why the rows that are counted are the ones that were read.
part of reading

spec fn is_rows_task(task: Task, label: Label, written: Row) -> Bool {
  match task {
    :row(shape, stated) =>
      label.times == 1 and exact_shape(written) == shape and stated == written.stated
    :passes([block], 1, stated) => block.times == label.times
      and block.number == (label.numbers?.first else 1)
      and exact_shape(written) == block.shape
      and stated == written.stated
    else => false
  }
}

spec fn is_task_for(task: Task, meaning: Meaning, side: Side, above: [Meaning]) -> Bool {
  opaque

  match meaning {
    :unreadable(_) => task is :nothing | :unknown
    :size_names | :understood(:note | :define(_)) => task is :nothing
    :understood(:cast_on(stitches)) => task == :cast_on(stitches)
    :understood(:finish) => task is :finish
    :understood(:rows(label, written)) => is_rows_task(task, label, written)
    :understood(:repeat(numbers, :times(times, stated), is_round)) => task
        is :passes(blocks, passes, said)
      and passes == times
      and said == stated
      and are_blocks_for(blocks, numbers, is_round, above)
    :understood(:repeat(numbers, :to_length(ends_on), is_round)) => task
        is :to_length(blocks, sides)
      and sides == ends_on.map(last => Sides { first: side, last })
      and are_blocks_for(blocks, numbers, is_round, above)
  }
}

spec fn has_right_tasks(lines: [Parsed]) -> Bool {
  every at, line in lines {
    is_task_for(line.task, line.meaning, line.side, lines[..at].map(earlier => earlier.meaning))
  }
}

proof fn task_is_counted(
  task: Task,
  meaning: Meaning,
  side: Side,
  above: [Meaning],
  counted: Tally,
) {
  require is_task_for(task, meaning, side, above)
  require tally.tally(task, counted.before) returns _
  require counted == tally.tally(task, counted.before)
  claim is_count_of(counted, meaning, side, above)

  if task is :passes([block], 1, _) {
    passes.copies_are_passes(block.shape, block.times, counted.before)
  }
}
