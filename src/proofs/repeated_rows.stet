// Why the blocks that are found have the latest row for each number.
part of repeated_rows

proof fn one_block_before(block: Block, later: [Block]) {
  claim rows_of([block] + later) == copies(block.shape, block.times) + rows_of(later)

  if later.size > 0 { one_block_before(block, later[..later.size - 1]) }
}

proof fn one_line_of_rows(first: Int, block: Block, is_round: Bool, above: [Meaning]) {
  require first <= block.number
  require above.last() is some(:understood(:rows(label, written)))
    and label.is_round == is_round
    and label.numbers is some(numbers)
    and numbers.first <= block.number
    and block.number + block.times - 1 <= numbers.last
    and exact_shape(written) == block.shape
  claim rows_numbered(first, block.number + block.times - 1, is_round, above)
    == rows_numbered(first, block.number - 1, is_round, above) + copies(block.shape, block.times)
  decreases block.times

  if block.times > 0 {
    one_line_of_rows(first, Block { ..block, times: block.times - 1 }, is_round, above)
  }
}

// The last line above makes no difference unless it has one of these rows.
proof fn other_lines_are_passed(first: Int, last: Int, is_round: Bool, above: [Meaning]) {
  require above.size > 0
  claim rows_numbered(first, last, is_round, above)
      == rows_numbered(first, last, is_round, above[..above.size - 1])
    or (above.last() is some(:understood(:rows(label, _)))
      and label.is_round == is_round
      and label.numbers is some(numbers)
      and max(first, numbers.first) <= min(last, numbers.last))
  decreases max(last - first + 1, 0)

  if first <= last { other_lines_are_passed(first, last - 1, is_round, above) }
}
