// What's said of a row whose side is wrong or unknown is tested in marked_tally.tests.
import ./pattern { Pattern }
import ./pattern_helpers { last_line, pattern_of }

test "rows turn the work over, and rounds don't" {
  text = """
    Cast on 2
    Row 1 (WS): purl
    Rows 2-4: knit
    Repeat row 2
    knit
    Rnd 1: knit
    knit
    """
  expect pattern_of(text).sizes[0].lines.map(line => line.side)
    == [Side.right, :wrong, :right, :wrong, :right, :right, :right]
}

test "repeated rows take turns, whatever they're marked" {
  text = "Cast on 2 / Row 1 (RS): knit / Repeat row 1 / knit"
  expect last_line(text).side == :right
}

test "repeated full rounds leave their own side facing" {
  (mark, other, side) = each(("RS", "WS", Side.right), ("WS", "RS", Side.wrong))
  again = each("once", "twice", "for 5 cm", "for 5 cm, ending with a {mark} row")
  start = "Cast on 2\nRnd 1 ({other}): knit\nRnd 2 ({mark}): knit\nRow 3: knit\nRepeat rnds 1-2"
  expect Pattern.new("{start} {again}\nknit").sizes[0].lines[5].side == side
  expect Pattern.new("{start}, 0 times\nknit").sizes[0].lines[5].side == side.opposite()
}

test "rows that a size doesn't work don't change the side that faces it" {
  expect last_line("Cast on 2 / Next 0 rows (WS): purl / knit").side == :right
  expect last_line("Cast on 2 / knit / Next 0 rnds: purl / knit").side == :wrong
}

test "a row that works back over a short row is charted on its own side, but faces the other" {
  line = last_line("Cast on 20 / k5, pm, k10, turn / Row 2 (RS): purl")
  expect not line.has_problem() and line.side == :right and line.markers_before.facing == :wrong
}

test "a row on empty needles is told of those, and not of its side" {
  expect last_line("Cast on 4 / pm, bo to end / Row 2 (RS): knit").tally.trouble == :no_stitches
}

test "with markers, the stops of a length leave either side facing just when the rule says" {
  (noun, steps) = each(("Row", "knit"), ("Rnd", "knit"), ("Rnd", "knit, turn"))
  (first, last) = (each("", " (WS)"), each(2, 3))
  ending = each("", ", ending with a RS row")
  length = last_line(
    "Cast on 20 / k5, pm, k15 / {noun} 1{first}: {each("knit", "knit, turn")} / {noun}s 2-{last}: {steps}"
      + " / Repeat {noun}s 1-{last} for 5 cm{ending}"
  )
  expect not length.has_problem()

  // Rounds can end in turns, which is the exception.
  if noun == "Row" or ending.is_empty() {
    expect (length.markers_after.follows is :open_length(_)) == length.leaves_either_side
  }
}

test "rounds that end in a turn leave either side facing, even in a length that names one" {
  length = last_line(
    "Cast on 20 / k5, pm, k15 / Rnd 1: knit, turn / Repeat rnd 1 for 5 cm, ending with a RS row"
  )
  expect length.markers_after.follows is :open_length(_) and not length.leaves_either_side
}
