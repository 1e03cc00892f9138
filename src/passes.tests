import ./count { Effect, Repeat, Stretch }

type Few = Int where 0 <= it <= 4
type Stride = Int where 1 <= it <= 3
type Times = Int where 1 <= it <= 9
type Passes = Int where 0 <= it <= 60
type Kind = fixed | turn | even_repeat(Stride) | repeat(Stride, Few)
data SmallBlock { used: Few, made: Few, kind: Kind, unworked: Few, times: Times }
type SmallBlocks = List<SmallBlock> where 1 <= it.size <= 3

fn SmallBlock.block(self, number: Size) -> Block {
  stretch: Stretch = match @kind {
    :fixed => :fixed
    :turn => :turn
    :even_repeat(used) => :repeat(Repeat { used, made: used })
    :repeat(used, made) => :repeat(Repeat { used, made })
  }

  shape = Shape { fixed: Effect { used: @used, made: @made }, stretch, unworked: @unworked }
  Block { number, shape, times: @times }
}

type Outcome = finished(Needles) | snagged(row: Int, pass: Int, stitches: Int) | too_large

fn outcome(blocks: [Block], passes: Size, stitches: Size) -> Outcome {
  :finished(work(blocks, passes, Needles { ahead: stitches })) catch e {
    match e {
      Snag(snag) => :snagged(snag.at.row, snag.at.pass, snag.uneven.stitches)
      TooLarge(_) => :too_large
    }
  }
}

fn row_by_row(blocks: [Block], passes: Size, stitches: Size) -> Outcome {
  var now = Needles { ahead: stitches }
  for pass in 1..=passes {
    for block in blocks {
      for row in block.number..block.number + block.times {
        worked = count.work(block.shape, now) catch _ { return :too_large }
        if worked.misfit is not none { return :snagged(row, pass, now.ahead) }
        now = worked.after
      }
    }
  }

  :finished(now)
}

test "skipping passes agrees with working every row" (
  small: SmallBlocks,
  passes: Passes,
  stitches: u8,
) {
  blocks = List.filled_by(small.size, at => small[at].block(10 * at + 1))
  expect outcome(blocks, passes, stitches) == row_by_row(blocks, passes, stitches)
}

test "so does every small pair of rows" {
  kinds = [Kind.turn, :even_repeat(1), :even_repeat(2), :repeat(2, 1), :repeat(1, 2)]
  (first_kind, second_kind) = (kinds[each(0..5)], kinds[each(0..5)])
  for (used, made) in [(0, 0), (2, 1), (1, 2), (4, 2), (1, 3)] {
    for times in 1..=5 by 2 {
      for stitches in [7, 48, 64, 101] {
        blocks = [
          SmallBlock { used, made, kind: first_kind, unworked: 0, times }.block(1),
          SmallBlock { used: 1, made: 1, kind: second_kind, unworked: 0, times: 1 }.block(9),
        ]
        expect outcome(blocks[..1], 70, stitches) == row_by_row(blocks[..1], 70, stitches)
        expect outcome(blocks, 70, stitches) == row_by_row(blocks, 70, stitches)
      }
    }
  }
}

test "a trillion passes are counted at once" {
  trillion = 1_000_000_000_000
  growing = SmallBlock { used: 1, made: 3, kind: :even_repeat(2), unworked: 0, times: 5 }.block(1)
  shrinking = SmallBlock { used: 2, made: 1, kind: :even_repeat(1), unworked: 0, times: 1 }.block(1)
  rocking = SmallBlock { used: 1, made: 1, kind: :turn, unworked: 0, times: 1 }.block(1)
  doubling = SmallBlock { used: 0, made: 0, kind: :repeat(1, 2), unworked: 0, times: 1 }.block(1)

  expect outcome([growing], trillion, 5) == :finished(Needles { ahead: 10 * trillion + 5 })
  expect outcome([shrinking], 2 * trillion, trillion) == :snagged(1, trillion, 1)
  expect outcome([rocking], trillion + 1, 5) == :finished(Needles { ahead: 1, behind: 4 })
  expect outcome([doubling], trillion, 5) == :too_large
}
