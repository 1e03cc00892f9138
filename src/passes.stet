// Rows that are worked more than once, as in "Rows 3-6" and "Repeat rows 1-4 3 more times". Every
// row of every pass has to come out even.
import ./count { Misfit, Needles, Shape, TooLarge, to_count }

// A row that's worked `times` in succession, starting as row `number`.
pub data Block { number: Size, shape: Shape, times: Size }

// The first row that doesn't come out even. `pass` counts from 1.
pub data Snag { row: Int, pass: Int, shape: Shape, stitches: Size, misfit: Misfit }

// `work_once` is given the number of passes that are done.
fn run(
  start: Needles,
  times: Size,
  work_once: fn(Needles, Int) -> Needles fails Snag | TooLarge,
) -> Needles {
  var now = start, done: Size = 0
  while done < times {
    now = work_once(now, done)
    done += 1

    // Short rows can swap the needles' counts, so the steady change is taken over two passes.
    (pairs, skipped_to) = steady_run(now, (times - done) / 2, needles => {
      work_once(work_once(needles, 0), 0) catch _ { none }
    })

    now = skipped_to
    done += 2 * pairs
  }

  now
}

// A mistyped number can ask for billions of passes, at every key. So this finds how many of `limit`
// steps can be taken at once, and where they lead. `step` returns none if a row doesn't work.
//
// A row that works changes the count linearly. So if two steps in succession change the counts by
// the same amount, every later one does too, and divides as evenly, until the stitches run out. A
// binary search finds that point. Any other change multiplies or divides the count, and can't go on
// for more steps than a number has bits.
fn steady_run(start: Needles, limit: Size, step: fn(Needles) -> Needles?) -> (Size, Needles) {
  if limit < 2 { return (0, start) }
  first = step(start) else return (0, start)
  if first == start { return (limit, start) }

  var known: Size = 1, reached = first, beyond = limit + 1
  while known + 1 < beyond {
    // The second step is tried first, since the rest of the search relies on it.
    steps = if known == 1 { 2 } else { (known + beyond) / 2 }
    from = extended(start, first, steps - 1)
    if from is some(before)
        and step(before) is some(after)
        and after == extended(start, first, steps) {
      (known, reached) = (steps, after)
    } else {
      beyond = steps
    }
  }

  (known, reached)
}

// Where the needles would be after this many steps like the one from `start` to `first`.
fn extended(start: Needles, first: Needles, steps: Int) -> Needles? {
  Needles {
    ahead: try along(start.ahead, first.ahead, steps),
    behind: try along(start.behind, first.behind, steps),
  }
}

fn along(start: Size, first: Size, steps: Int) -> Size? {
  Size.of(try (try (first - start).checked_mul(steps)).checked_add(start))
}

// Fails with a Snag at the first row that doesn't come out even.
pub fn work(blocks: [Block], passes: Size, start: Needles) -> Needles {
  run(start, passes, (before, passes_done) => {
    var now = before
    for block in blocks {
      now = run(now, block.times, (needles, rows_done) => {
        worked = count.work(block.shape, needles)
        misfit = worked.misfit else return worked.after
        fail Snag {
          row: block.number + rows_done,
          pass: passes_done + 1,
          shape: block.shape,
          stitches: needles.ahead,
          misfit,
        }
      })
    }

    now
  })
}
