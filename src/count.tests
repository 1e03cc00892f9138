// k2, (yo, k2tog) to last 2, k2
const eyelets = Shape {
  fixed: Effect { used: 4, made: 4 },
  stretch: :repeat(Repeat { used: 2, made: 2 }),
}

// (k3, k2tog) to end
const crown = Shape { fixed: Effect {}, stretch: :repeat(Repeat { used: 5, made: 4 }) }

const knit_ten = Shape { fixed: Effect { used: 10, made: 10 } }
const knit_ten_and_turn = Shape { ..knit_ten, stretch: :turn }

test misfit {
  eyelets, 40           => none
  eyelets, 4            => none
  eyelets, 41           => Misfit { over: 1, fewer: 40, more: 42 }
  eyelets, 3            => Misfit { over: -1, fewer: none, more: 4 }
  crown, 43             => Misfit { over: 3, fewer: 40, more: 45 }
  crown, 3              => Misfit { over: 3, fewer: none, more: 5 }
  knit_ten, 12          => Misfit { over: 2, fewer: 10, more: none }
  knit_ten_and_turn, 12 => none
  knit_ten_and_turn, 8  => Misfit { over: -2, fewer: none, more: 10 }
}

test "a row leaves what it makes" {
  expect work(crown, Needles { ahead: 40 })
    == Worked { repeats: 8, after: Needles { ahead: 32 }, misfit: none }
}

test "stitches that are left over are carried into the guess" {
  expect work(crown, Needles { ahead: 43 }).after == Needles { ahead: 35 }
}

test "the row after a short row works back over it, and then the whole row is there again" {
  turned = work(knit_ten_and_turn, Needles { ahead: 25 }).after
  expect turned == Needles { ahead: 10, behind: 15 }
  expect work(knit_ten, turned).after == Needles { ahead: 25 }
}

test "a count that the machine can't hold is a failure" {
  tripling = Shape { fixed: Effect {}, stretch: :repeat(Repeat { used: 1, made: 3 }) }
  expect work(tripling, Needles { ahead: 1 << 55 }) fails TooLarge {}
}
