// Works a range or a repeat that has markers. Unlike passes.stet, this can't skip ahead, so it has
// a limit on rows.
import ./count { Shape, TooLarge, Uneven }
import ./marked_line { MarkedLine, Source }
import ./marked_row { Mishap, TooManyMarkers }
import ./markers { Fabric }
import ./passes { Block, RowOfPass }
import ./side_rules { Conflict }
import ./sides { Side }
import ./tally { Trouble }

pub const max_rows = 1000

pub data TooManyRows {}

// Returns how many times its "to end" part is worked.
pub fn work_row(edit fabric: Fabric, source: Source, shape: Shape, at: RowOfPass?) -> Size {
  if source.turn is :to(side) { side_rules.face(edit fabric.markers, side, fabric.needles) }
  worked = marked_row.work(source.written, shape, fabric) catch e {
    fail match e {
      Uneven(found) => Trouble.uneven(found, at)
      Mishap(found) => Trouble.mishap(found, at)
      Conflict(found) => Trouble.side(found, at)
      TooLarge(_) => Trouble.too_large
      TooManyMarkers(_) => Trouble.over_marker_limit
    }
  }

  fabric = worked.after
  if source.turn is :to(side) { fabric.close_round(side) }
  worked.repeats
}

// A line's rows, as far as they've been worked.
pub type Walk {
  blocks: [Block],
  sources: [Source],
  rows_left: Size,
  pub readonly fabric: Fabric,
  pub readonly passes: Size = 0,
  starts: List<Fabric> = [],
}

// A length has no number of `passes`. The sides come round every two, so a steady length has shown
// it by the fourth.
pub fn Walk.new(line: MarkedLine, blocks: [Block], passes: Size?) -> Walk {
  rows_left = if passes is none { 4 * max_rows } else { max_rows }
  Walk { blocks, sources: line.sources, rows_left, fabric: line.start }
}

// A row that has just been worked on this `side`, from the block at this position. `repeats` is for
// its "to end" part.
pub data WorkedRow { at: RowOfPass, block: Size, side: Side, ends_pass: Bool, repeats: Size }

// Passes each row to `visit`, with the fabric that it leaves. The limit is checked only as it's
// reached, so that a mistyped number of times still shows where the stitches run out.
pub fn Walk.work_pass(edit self, visit: fn(WorkedRow, Fabric)) {
  @passes += 1
  for position, block in @blocks {
    for done in 0..block.times {
      if @rows_left == 0 { fail TooManyRows {} }
      @rows_left -= 1

      at = RowOfPass { row: block.number + done, pass: @passes }
      side = block.side else @fabric.markers.facing
      ends_pass = position == @blocks.size - 1 and done == block.times - 1
      repeats = work_row(edit @fabric, @sources[position], block.shape, at)
      visit(WorkedRow { at, block: position, side, ends_pass, repeats }, @fabric)
    }
  }
}

// Markers can make a pass differ from the one before it. Called before each pass, this returns
// false once one would begin as an earlier one did, after which nothing new can happen.
pub fn Walk.note_new_start(edit self) -> Bool {
  if @starts.has(@fabric) { return false }
  @starts.push(@fabric)
  true
}

pub fn work(line: MarkedLine, blocks: [Block], passes: Size) -> Fabric {
  var walk = Walk.new(line, blocks, passes)
  for _ in 0..passes {
    walk.work_pass((_, _) => {})
  }

  walk.fabric
}

// How many times each block's "to end" part goes, or none if that varies. The line has to add up.
pub fn steady_repeats(line: MarkedLine, blocks: [Block], passes: Size?) -> List<Size?> {
  var walk = Walk.new(line, blocks, passes), seen = List.filled(blocks.size, Set<Size>())
  while walk.passes != passes and walk.note_new_start() {
    walk.work_pass((row, _) => seen[row.block].add(row.repeats))
  }

  seen.map(numbers => if numbers.keys() is [only] { only } else { none })
}
