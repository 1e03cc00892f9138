import ./count { Effect, Repeat }

// (k3, k2tog) to end
const crown = Shape { fixed: Effect {}, stretch: :repeat(Repeat { used: 5, made: 4 }) }
const plain = Shape { fixed: Effect {}, stretch: :repeat(Repeat { used: 1, made: 1 }) }

fn tally_all(tasks: [Task]) -> List<Tally> {
  var tallies = List<Tally>()
  for task in tasks {
    tallies.push(tally(task, if tallies.last() is some(previous) { previous.after } else { empty }))
  }

  tallies
}

fn counts(tasks: List<Task>) -> List<Int?> { tally_all(tasks).map(line => line.after?.total()) }

fn last_trouble(tasks: List<Task>) -> Trouble? { tally_all(tasks).last()?.trouble }

fn once(shape: Shape) -> List<Block> { [Block { number: 1, shape, times: 1 }] }

test "the count runs from line to line" {
  expect counts([:cast_on(125), :nothing, :row(crown, 100), :passes(once(crown), 2, 64), :finish])
    == [125, 125, 100, 64, 0]
}

test "a line that can't be read loses the count until the next piece" {
  expect counts([:cast_on(5), :unknown, :row(plain, none), :cast_on(7)]) == [5, none, none, 7]
}

test "rows after an uneven one are still checked" {
  lines = tally_all([:cast_on(26), :row(crown, none), :row(plain, none), :row(crown, none)])
  expect lines.map(line => line.trouble is not none) == [false, true, false, true]
}

test "each kind of trouble is found" {
  expect last_trouble([:row(plain, none)]) == :no_stitches
  expect last_trouble([:cast_on(5), :cast_on(7)]) == :still_live(5)
  expect last_trouble([:cast_on(5), :row(crown, 5)]) == :misstated(5, 4)
  expect last_trouble([:cast_on(25), :passes(once(crown), 2, 15)]) == :misstated(15, 16)
  expect last_trouble([:cast_on(25), :passes(once(crown), 3, none)])
    is some(:uneven(Uneven { stitches: 16, .. }, some(RowOfPass { pass: 3, .. })))
  expect last_trouble([:cast_on(5), :to_length(once(crown), none)]) == :length_changes_count
  expect last_trouble([:cast_on(5), :to_length(once(plain), none)]) is none
}
