// Counts one line by its totals, from the stitches that it finds. reading.stet carries the count
// from line to line.
import ./count { Needles, Shape, TooLarge, Uneven, comes_out_even, stitches_made, stitches_used }
import ./marked_row { Mishap }
import ./passes { Block, RowOfPass, Snag, after_passes, rows_of }
import ./side_rules { Conflict }
import ./stops { BadEnding, Sides }

// What a line does to the stitches. `stated` is the count that the designer wrote after it.
pub type Task =
  | nothing
  | unknown  // The line can't be read.
  | cast_on(Size)
  | finish
  | row(Shape, stated: Size?)
  | passes(List<Block>, times: Size, stated: Size?)
  | to_length(List<Block>, Sides?)  // as often as it takes

// A row is named only if the line has several.
pub type Trouble =
  | uneven(Uneven, RowOfPass?)
  | misstated(stated: Size, actual: Int)
  | no_stitches
  | still_live(stitches: Int)
  | length_changes_count
  | length_after_short_row(unworked: Size)
  | length_ends_short
  | bad_ending(BadEnding)
  | too_large
  | mishap(Mishap, RowOfPass?)                     // in a row with markers
  | length_changes_markers(RowOfPass, left: Size)  // It can stop there, with that many markers.
  | side(Conflict, RowOfPass?)
  | over_marker_limit

// The needles are none where the count has been lost. `repeats` is for a row's "to end" part.
pub data Tally {
  before: Needles?,
  after: Needles?,
  repeats: Size = 0,
  trouble: Trouble? = none,
  is_by_markers: Bool = false,  // It was counted by marked_tally, and not here.
}

pub const empty = Needles { ahead: 0 }

// Whether the line is accepted just when these passes come out even and any written count is right,
// and then leaves what they do. It has a problem or no count if there's nothing to knit on.
pub spec fn Tally.knits(self, rows: [Shape], times: Int, stated: Size?) -> Bool {
  start = @before else return @after is none
  if start.total() == 0 { return @trouble == :no_stitches }

  end = after_passes(rows, times, start) else return @trouble is not none
  @after == end and (@trouble is none) == (stated is none or stated == end.total())
}

// The same, for rows that are repeated to a length. A pass has to leave the needles as they were.
pub spec fn Tally.knits_to_length(self, rows: [Shape]) -> Bool {
  start = @before else return @after is none
  if start.total() == 0 { return @trouble == :no_stitches }

  is_steady = after_passes(rows, 1, start) == start
  (@trouble is none) == is_steady and if is_steady { @after == start }
}

// The same, for a length that ends on a side. The needles also have to be as they were after every
// row that can be the last, in any pass, and there has to be such a row.
pub spec fn Tally.knits_to_side(self, blocks: [Block], sides: Sides) -> Bool {
  start = @before else return @after is none
  if start.total() == 0 { return @trouble == :no_stitches }
  if after_passes(rows_of(blocks), 1, start) != start { return @trouble is not none }

  match @trouble {
    none => @after == start and stops.is_verdict(none, blocks, start, sides)
    some(:bad_ending(found)) => stops.is_verdict(found, blocks, start, sides)
    else => false
  }
}

pub fn tally(task: Task, before: Needles?) -> Tally {
  claim result.before == before
  claim if task is :nothing { result.after == before and result.trouble is none }

  // A new piece never drops the last one's stitches unnoticed.
  claim if task is :cast_on(_) and before is some(start) {
    (result.trouble is none) == (start.total() == 0)
  }

  // A row that's accepted accounts for every stitch, and leaves what it made.
  claim if task is :row(shape, stated) and before is some(start) and result.trouble is none {
    comes_out_even(shape, start.ahead, result.repeats)
      and result.after is some(end)
      and end.ahead == start.behind + stitches_made(shape, result.repeats)
      and end.behind == start.ahead - stitches_used(shape, result.repeats)
      and (stated is none or stated == end.total())
  }

  // A row is refused only for a reason that's true of it.
  claim if task is :row(shape, stated)
      and before is some(start)
      and result.trouble is some(trouble) {
    match trouble {
      :uneven(found, none) => found.shape == shape
        and found.stitches == start.ahead
        and found.misfit == count.misfit(shape, found.stitches)
      :misstated(said, actual) =>
        said == stated and said != actual and result.after?.total() == actual
      :no_stitches => start.total() == 0
      :too_large => start.total() + stitches_made(shape, start.ahead) > Size.largest()
      else => false
    }
  }

  // Each row, even in a range or a repeat, has to account for every stitch that the one before
  // left.
  claim if task is :row(shape, stated) { result.knits([shape], 1, stated) }
  claim if task is :passes(blocks, times, stated) { result.knits(rows_of(blocks), times, stated) }
  claim if task is :to_length(blocks, none) { result.knits_to_length(rows_of(blocks)) }
  claim if task is :to_length(blocks, some(sides)) { result.knits_to_side(blocks, sides) }

  // If one doesn't, the count is lost, and it's the first such row that's named.
  claim if task is :passes(blocks, times, _) and before is some(start) and start.total() > 0 {
    after_passes(rows_of(blocks), times, start) is not none
      or (result.after is none and result.trouble is some(:uneven(_, some(_)) | :too_large))
  }

  claim if result.trouble is some(:uneven(uneven, some(at))) {
    snag = Snag { uneven, at }
    match task {
      :passes(blocks, times, _) => passes.is_first_snag(snag, blocks, times, before)
      :to_length(blocks, _) => passes.is_first_snag(snag, blocks, 1, before)
      else => false
    }
  }

  // A length is said to change the count only if a pass does, from a full row.
  claim if task is :to_length(blocks, _) and result.trouble == :length_changes_count {
    before?.behind == 0 and after_passes(rows_of(blocks), 1, before)?.total() != before?.total()
  }

  match task {
    :nothing => Tally { before, after: before }
    :unknown => Tally { before, after: none }
    :cast_on(stitches) => {
      live = before?.total() else 0
      Tally {
        before,
        after: Needles { ahead: stitches },
        trouble: if live > 0 { :still_live(live) } else { none },
      }
    }
    :finish => Tally { before, after: empty }
    :row(shape, stated) => knit(before, stated, start => one_row(shape, start))
    :passes(blocks, times, stated) =>
      knit(before, stated, start => { Tally { before, after: passes.work(blocks, times, start) } })
    :to_length(blocks, sides) => knit(before, none, start => {
      trouble = length_trouble(blocks, sides, start)
      Tally { before, after: if trouble is none { start } else { none }, trouble }
    })
  }
}

fn length_trouble(blocks: [Block], sides: Sides?, start: Needles) -> Trouble? {
  end = passes.work(blocks, 1, start)
  if end == start {
    return :bad_ending(try stops.check(blocks, start, try sides))
  }

  unsteady(start, end)
}

// What's wrong with a length if a pass leaves other needles than it found.
pub fn unsteady(start: Needles, end: Needles) -> Trouble {
  if start.behind > 0 { return :length_after_short_row(start.behind) }
  if end.total() == start.total() { :length_ends_short } else { :length_changes_count }
}

fn one_row(shape: Shape, start: Needles) -> Tally {
  worked = count.work(shape, start)
  Tally {
    before: start,
    after: worked.after,
    repeats: worked.repeats,
    trouble: worked.misfit.map(
      misfit => Trouble.uneven(Uneven { shape, stitches: start.ahead, misfit }, none)
    ),
  }
}

// Calls `work` if there are stitches to knit, and checks the designer's own count.
fn knit(
  before: Needles?,
  stated: Size?,
  work: fn(Needles) -> Tally fails Snag | TooLarge,
) -> Tally {
  start = before else return Tally { before, after: none }
  if start.total() == 0 { return Tally { before, after: none, trouble: :no_stitches } }

  var knitted = work(start) catch e {
    trouble: Trouble = match e {
      Snag(snag) => :uneven(snag.uneven, snag.at)
      TooLarge(_) => :too_large
    }

    return Tally { before, after: none, trouble }
  }

  knitted.check_stated(stated)
  knitted
}

pub fn Tally.check_stated(edit self, stated: Size?) {
  if @trouble is none and stated is some(said) and @after is some(end) and said != end.total() {
    @trouble = :misstated(said, end.total())
  }
}
