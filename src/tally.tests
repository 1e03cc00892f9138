import ./count { Effect, Repeat }

// (k3, k2tog) to end
const crown = Shape { fixed: Effect {}, stretch: :repeat(Repeat { used: 5, made: 4 }) }
const plain = Shape { fixed: Effect {}, stretch: :repeat(Repeat { used: 1, made: 1 }) }

fn trouble_on(stitches: Size, task: Task) -> Trouble? {
  tally(task, Needles { ahead: stitches }).trouble
}

fn once(shape: Shape) -> List<Block> { [Block { number: 1, shape, times: 1 }] }

test "each kind of trouble is found" {
  expect trouble_on(0, :row(plain, none)) == :no_stitches
  expect trouble_on(5, :cast_on(7)) == :still_live(5)
  expect trouble_on(5, :row(crown, 5)) == :misstated(5, 4)
  expect trouble_on(25, :passes(once(crown), 2, 15)) == :misstated(15, 16)
  expect trouble_on(25, :passes(once(crown), 3, none))
    is some(:uneven(Uneven { stitches: 16, .. }, some(RowOfPass { pass: 3, .. })))
  expect trouble_on(5, :to_length(once(crown), none)) == :length_changes_count
  expect trouble_on(5, :to_length(once(plain), none)) is none
}
