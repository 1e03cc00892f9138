import ./instruction
import ./pattern_helpers { pattern_of }

// The number for each row that has a bracket.
fn numbers(text: Str) -> List<Size?> {
  size = pattern_of(text).sizes[0]
  expect size.first_problem() is none

  var found = List<Size?>()
  for at, number in find(size.lines) {
    if size.lines[at].text.has('(') { found.push(number) }
  }

  found
}

test "a row goes by the stitches ahead of it" {
  expect numbers("co 20 / (k1, p1) to last 4, w&t / (p1, k1) to end / (k2tog) to end") == [8, 8, 10]
  expect numbers("co 4 / k2, (yo, k2tog) to last 2, k2") == [0]
}

test "a range has a number only if all its rows agree" {
  expect numbers("co 40 / Rnds 1-8: (k2, p2) to end / Rnds 9-10: (k2tog) to end") == [10, none]
  expect numbers("co 20 / Next 2 rows: (k1, p1) to last 4, w&t") == [none]
}

test "a repeat that works a row on other stitches takes away its number" {
  rows = "co 8 / Row 1: (k1, p1) to end / Row 2: co2, (p1, k1) to end"
  expect numbers("{rows} / Repeat rows 1-2 0 times") == [4, 4]
  expect numbers("{rows} / Repeat row 2") == [4, none]
  expect numbers("{rows} / Repeat rows 1-2") == [none, none]
  expect numbers("{rows} / Repeat row 1 for 5 cm") == [none, 4]
  expect numbers("{rows} / Bind off / co 8 / Repeat rows 1-2") == [4, 4]
  expect numbers("{rows} / Repeat row 1 / Bind off / co 8 / Repeat rows 1-2") == [none, 4]
}

test "a repeat takes the latest rows, even if they're part of a range" {
  rows = "co 8 / Rows 1-4: (k1, p1) to end / Row 4: (kfb) to end"
  expect numbers("{rows} / Repeat row 4") == [4, none]
  expect numbers("{rows} / Repeat rows 2-3") == [none, 8]
}

test "rows that undo each other's shaping keep their numbers" {
  rows = "co 8 / Row 1: (kfb) to end / Row 2: (k2tog, ssk) to end"
  expect numbers("{rows} / Repeat rows 1-2 {each("9 times", "for 5 cm")}") == [8, 4]
}

test "a row can agree twice, and differ the third time" {
  start = "co 12 / k8, turn"
  expect numbers("{start} / Rows 1-2: (k2tog) to end") == [4]
  expect numbers("{start} / Rows 1-3: (k2tog) to end") == [none]

  again = "co 8 / Row 1: (k2tog) to end / Bind off / {start} / Repeat row 1"
  expect numbers("{again} twice") == [4]
  expect numbers("{again}, 3 times") == [none]
}

test "beyond a marker, it's the section that has to stay the same" {
  start = "co 20 / Rnd 1: k8, pm, k to end"
  expect numbers("{start} / Rnds 2-9: k to m, m1, sm, (k2, p2) to end") == [3]
  expect numbers("{start} / Rnds 2-3: k to m, rm, k4, pm, (k2, p2) to end") == [none]
}

test "a length meets its markers from every side that its rows can fall on" {
  rib = "k to m, sm, (k2, p2) to end"
  start = "co 20 / k8, pm, k to end / knit"
  expect numbers("{start} / Row 1: {rib} / knit / Repeat row 1") == [3]
  expect numbers("{start} / Row 1: {rib} / knit / Repeat row 1 for 5 cm") == [none]
  expect numbers("{start} / Row 1: {rib} / Row 2: {rib} / Repeat rows 1-2 for 5 cm") == [3, 2]
  expect numbers("{start} / Rnd 1: {rib} / Repeat rnd 1 for 5 cm") == [3]
}

test "with markers, a row can agree any number of times before it differs" {
  start = "co 12 / Rnd 1: k4, pm 6 times, k4, pm, k4 / Rnd 2: k to m, rm, (k1, p1) to end"
  expect numbers("{start} / Repeat rnd 2, 5 times") == [4]
  expect numbers("{start} / Repeat rnd 2, 6 times") == [none]
}

test "a trillion rows and passes are settled at once" {
  many = 1_000_000_000_000
  repeat = "Repeat rows 1-{many}, {many} times"
  expect numbers("co 8 / Rows 1-{many}: (k1, p1) to end / {repeat}") == [4]
  expect numbers("co 8 / Row 1: co2, (k1, p1) to end / Repeat row 1, {many} times") == [none]

  // The count grows in every pass, but only among the stitches that row 2 leaves unworked.
  rows = "co 8 / Row 1: co2, (k1, p1) to end / Row 2: p8, turn"
  expect numbers("{rows} / Repeat rows 1-2, {many} times") == [4]
}

// Returns none if a row is uneven.
fn row_by_row(blocks: [Block], times: Size, start: Needles) -> List<Size?>? {
  var now = start, seen = List.filled(blocks.size, Set<Size>())
  for _ in 0..times {
    for at, block in blocks {
      for _ in 0..block.times {
        worked = count.work(block.shape, now)
        if worked.misfit is not none { return none }
        seen[at].add(worked.repeats)
        now = worked.after
      }
    }
  }

  seen.map(found => if found.size == 1 { found.keys().first() } else { none })
}

test "the first few rows and passes agree with working them all, for every small pair of rows" {
  shapes = [
    "(k1, p1) to end",
    "k2tog to end",
    "bo to end",
    "co2, k to end",
    "co8, bo to end",
    "k8",
    "k8, turn",
    "co4, turn",
    "k to last 4, turn",
    "k2tog to last 4, turn",
    "co2, k to last 2, turn",
  ].map(text => {
    :rows(_, written) = instruction.parse(text, []) else panic("it's a row")
    written.shape()
  })

  (first, second) = (each(shapes), each(shapes))
  for (ahead, behind) in [(8, 0), (8, 4), (8, 8), (12, 4), (64, 0)] {
    for (rows, later_rows) in [(1, 0), (6, 0), (1, 1), (1, 2), (5, 1), (4, 4)] {
      blocks = [
        Block { number: 1, shape: first, times: rows },
        Block { number: 9, shape: second, times: later_rows },
      ]
      for times in 1..=7 {
        expected = row_by_row(blocks, times, Needles { ahead, behind }) else break
        expect in_passes(blocks, times, Needles { ahead, behind }) == expected
      }
    }
  }
}

test "markers that are placed after a length that can stop on either side may be either way round" {
  rib = "k to m, sm, (k2, p2) to end"
  start = "co 20 / Row 1: knit / Repeat row 1 for 5 cm"
  expect numbers("{start} / k8, pm, k to end / Rnd 2: {rib}") == [none]
  expect numbers("{start} / k8, pm, k to end / Rnd 2: k2tog to m, k to end / (k1, p1) to end")
    == [none]

  // These don't depend on the side that the knitter stops on.
  expect numbers("{start} / k8, pm, k to end / {rib}") == [2]
  expect numbers("{start} / k8, pm, k to end / Rnd 2: (k2, p2) to end") == [5]
  expect numbers("{start} / k4, pm, k12, pm, k4 / Rnd 2: {rib}") == [4]
  expect numbers("{start}, ending on WS / k8, pm, k to end / Rnd 2: {rib}") == [3]
  expect numbers("{start} / k8, pm, k to end / Rnd 2: {rib} / Hold / co 8 / (k2, p2) to end")
    == [none, 2]
}
