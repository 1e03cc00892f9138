// Why the rows that are counted are the ones that were read.
part of reading

proof fn task_is_counted(
  task: Task,
  meaning: Meaning,
  side: Side,
  above: [Meaning],
  counted: Tally,
) {
  require is_task_for(task, meaning, side, above)
  require tally.tally(task, counted.before) returns _
  require counted == tally.tally(task, counted.before)
  claim is_count_of(counted, meaning, side, above)

  if task is :passes([block], 1, _) {
    passes.copies_are_passes(block.shape, block.times, counted.before)
  }
}
