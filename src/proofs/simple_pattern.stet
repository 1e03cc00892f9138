// Why a simplified row has the same stitches.
part of simple_pattern

proof fn spelling_adds_up(earlier: [Step], later: [Step]) {
  claim spelled_out(earlier + later) == spelled_out(earlier) + spelled_out(later)

  if later.size > 0 { spelling_adds_up(earlier, later[..later.size - 1]) }
}

proof fn times_add_up(once: [Spelled], earlier: Int, later: Int) {
  require earlier >= 0 and later >= 0
  claim over_and_over(once, earlier + later)
    == over_and_over(once, earlier) + over_and_over(once, later)

  if later > 0 { times_add_up(once, earlier, later - 1) }
}
