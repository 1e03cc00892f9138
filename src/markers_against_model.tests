// Generated patterns with markers are checked against the knitter in marker_knitter_model.tests. A
// line that has a problem is checked and then dropped, so that later lines still get counted.
import ./chart { ChartRow }
import ./count { Misfit }
import ./explain
import ./export_times_helpers { TimesWorked }
import ./line { Line }
import ./marker_knitter_model { Ending, Fault, Knitter, Move, Moves, Name }
import ./passes { RowOfPass }
import ./pattern { Pattern }
import ./pattern_helpers { exported, last_line }

type Few = Int where 0 <= it <= 3
type Names = List<Name> where 1 <= it.size <= 2

// Most random steps would miss their markers, so some are the usual ways to shape at one.
type Part = steps(Names) | to_marker(Names, gap: Few) | increase | decrease | shift | removal
type Parts = List<Part> where 1 <= it.size <= 2
data Group { parts: Parts, times: Few }
type Groups = List<Group> where it.size <= 2

// How a row goes on after its groups.
type Rest = knit | purl | repeat(Names) | to_last(Names, after: Names, Ending) | nothing(Ending)
data Drawn { groups: Groups, rest: Rest, is_right_side: Bool? }

type Passes = times(Few) | length(ends_on_right_side: Bool?)
type DrawnRows = List<Drawn> where 1 <= it.size <= 2
type Passage = range(Drawn, times: Few) | repeated(DrawnRows, Passes)
type Passages = List<(Passage, Bool)> where 1 <= it.size <= 4

// A part that runs on has to move along the row.
fn moving(names: [Name]) -> List<Name> {
  if names.any(name => name.takes > 0) { names } else { names + [Name.k] }
}

fn Part.moves(self) -> List<Move> {
  match self {
    :steps(names) => names.map(name => Move.work(name))
    :to_marker(names, gap) => [:to_marker(moving(names), gap)]
    :increase => [:to_marker([:k], 0), :work(:yo), :work(:sm)]
    :decrease => [:to_marker([:p], 2), :work(:k2tog), :work(:sm)]
    :shift => [:to_marker([:k], 2), :work(:k2tog), :work(:sm), :work(:yo)]
    :removal => [:to_marker([:k], 0), :work(:rm)]
  }
}

fn Drawn.moves(self) -> Moves {
  var before = List<Move>()
  for group in @groups {
    for _ in 0..group.times { before.append(group.parts.flat_map(part => part.moves())) }
  }

  plain = Moves { before, middle: [], last: 0, after: [], ending: :full }
  match @rest {
    :knit => Moves { ..plain, middle: [:k] }
    :purl => Moves { ..plain, middle: [:p] }
    :repeat(names) => Moves { ..plain, middle: moving(names) }
    :to_last(names, after, ending) => {
      last = after.sum(name => name.takes) + if ending is :wrap { 2 } else { 0 }
      Moves { ..plain, middle: moving(names), last, after, ending }
    }
    :nothing(ending) => Moves { ..plain, ending }
  }
}

fn listed(names: [Name]) -> Text { names.map(name => name.text).join(", ") }

fn Drawn.line(self, label: Str) -> Text {
  var steps: List<Text> = ["k0"]
  for group in @groups {
    inside = group.parts.flat_map(part => part.moves()).map(move => match move {
      :work(name) => Text(name.text)
      :to_marker(names, 0) => "*{listed(names)}; rep from * to m"
      :to_marker(names, gap) => "({listed(names)}) to {gap} sts before next marker"
    })

    steps.push("[{inside.join(", ")}] {group.times} times")
  }

  moves = @moves()
  if not moves.middle.is_empty() { steps.push("({listed(moves.middle)}) to last {moves.last}") }
  steps.push(listed(moves.after))
  if moves.ending is not :full {
    steps.push(if moves.ending is :turn { "turn" } else { "w&t" })
  }

  mark = @is_right_side.map(is_right => " ({side_name(is_right)})") else ""
  "{label}{mark}: {steps.join(", ")}"
}

fn side_name(is_right_side: Bool) -> Text {
  if is_right_side { "RS" } else { "WS" }
}

// One row that was knitted, from how the knitter stood as it began.
data Knitted { at: RowOfPass, moves: Moves, start: Knitter, end: Knitter, fault: Fault? }

// Knits passes of these rows, and stops at a fault. Only a full round goes by its own side.
fn knit(take hands: Knitter, rows: [Drawn], in_rounds: Bool, passes: Int) -> List<Knitted> {
  var done = List<Knitted>()
  for pass in 1..=passes {
    for at, row in rows {
      (moves, side) = (row.moves(), row.is_right_side else true)
      is_full_round = in_rounds and moves.ending is :full
      if is_full_round { hands.face(side) }

      start = hands
      var fault: Fault? = none
      hands.knit(moves) catch e { fault = e }
      if is_full_round { hands.close_round(side) }
      done.push(Knitted { at: RowOfPass { row: at + 1, pass }, moves, start, end: hands, fault })
      if fault is not none { return done }
    }
  }

  done
}

fn Knitted.misfit(self, marker: Int, is_beyond: Bool, over: Int) -> (Int, Misfit) {
  (stitches, counts) = @start.counts_that_work(@moves, marker, is_beyond, @end.reached)
  fewer = counts.last_where(count => count < stitches)
  (stitches, Misfit { over, fewer, more: counts.first_where(count => count > stitches) })
}

fn expect_fault(line: Line, row: Knitted, fault: Fault) {
  if fault is :too_many_markers {
    expect line.tally.trouble == :over_marker_limit
    return
  }

  // A row that has worked to no marker is explained by its total.
  if fault is :uneven_end(over) and row.end.reached.is_empty() {
    some(:uneven(found, at)) = line.tally.trouble else panic("the row should be uneven")
    expect found.misfit.over == over and (at is none or at == row.at)
    expect if line.tally.is_by_markers {
      line.tally.after is none
    } else {
      row.start.sections().size == 1
    }

    return
  }

  some(:mishap(found, at)) = line.tally.trouble else panic("the row should go wrong at a marker")
  expect line.tally.after is none and (at is none or at == row.at)
  match fault {
    :too_many_markers => panic("the line is over the limit")
    :no_marker => expect found is :no_marker(_)
    :early(marker, distance) =>
      expect found is :early(_, named, off) and (named, off) == (marker, distance)
    :spans(marker) => expect found is :spans(_, named) and named == marker
    :marker_inside => expect found is :marker_inside(_)
    :runs_out(short) => expect found == :runs_out(short)
    :uneven_at(marker, over) => {
      (stitches, misfit) = row.misfit(marker, false, over)
      expect found == :uneven_at(marker, stitches, misfit)
    }
    :uneven_end(over) => {
      marker = row.end.reached.last() else panic("it has worked to one")
      (stitches, misfit) = row.misfit(marker, true, over)
      expect found == :uneven_beyond(marker, stitches, misfit)
    }
  }
}

fn expect_fabric(line: Line, hands: Knitter) {
  expect not line.has_problem()
  expect line.tally.after.map(left => (Int(left.ahead), Int(left.behind))) == hands.needles()

  said = explain.describe(line) else panic("it's knitted")
  sections = hands.sections().map(stitches => "{stitches}")
  expect said.contains("|") == (sections.size > 1)
  expect sections.size == 1 or said.ends_with(": {sections.join(" | ")}.")
}

// The chart has the cells that the knitter worked, with each yarn over in its place.
fn expect_chart(line: Line, row: Knitted) {
  chart = ChartRow.of(line) else panic("it's a row")
  var symbols = List.filled_by(chart.width(), column => chart.cell(column)?.symbol)
  symbols.retain(symbol => symbol != '·')
  if line.side is :wrong { symbols.reverse() }
  expect symbols.map(symbol => symbol == 'O') == row.end.cells.map(name => name is :yo)
}

// The lines that have added up so far, and a knitter who has followed them. If a length has just
// let them stop with either side facing, `other_hands` stopped with the other.
data Piece {
  text: Text,
  hands: Knitter,
  other_hands: Knitter? = none,
  times: TimesWorked = TimesWorked {},
}

fn Piece.read(self, text: Str) -> Line { last_line("{@text}\n{text}") }

// The line can't be begun, for this reason.
fn Piece.expect_refusal(self, text: Str, reason: Str) {
  if @hands.needles() == (0, 0) { return }

  line = @read(text)
  expect line.has_problem() and line.tally.after is none
  expect explain.describe(line) is some(said) and said.contains(reason)
}

// Checks a line against the rows that it asks for, and keeps it if they all work.
fn Piece.add(edit self, text: Str, rows: [Knitted]) -> Bool {
  if @hands.needles() == (0, 0) { return false }

  line = @read(text)
  if rows.last() is some(row) {
    if row.fault is some(fault) {
      expect_fault(line, row, fault)
      return false
    }

    if line.meaning is :understood(:rows(..)) { expect_chart(line, rows[0]) }
    (@hands, @other_hands) = (row.end, none)

    // A repeat's rows are on the lines just before it.
    here = @text.lines().size
    for done in rows.filter(done => done.moves.middle is not [] | [:k | :p | :bo]) {
      back = if line.meaning is :understood(:rows(..)) { 0 } else { row.at.row - done.at.row + 1 }
      @times.note(here - back, done.end.repeats)
    }
  }

  expect_fabric(line, @hands)
  @text += "\n{text}"
  true
}

fn Piece.add_range(edit self, label: Str, row: Drawn, in_rounds: Bool, times: Int) -> Bool {
  var hands = @hands
  if times > 0 and @other_hands is some(other) {
    if not in_rounds and row.is_right_side is none {
      @expect_refusal(row.line(label), "Either side can be facing")
      return false
    }

    if other.faces_right_side == (row.is_right_side else true) { hands = other }
  }

  if times > 0
      and not in_rounds
      and row.is_right_side is some(side)
      and not hands.can_begin_row(side) {
    facing = if hands.faces_right_side { "right" } else { "wrong" }
    @expect_refusal(row.line(label), "the {facing} side is facing")
    return false
  }

  if times > 0 and (in_rounds or row.is_right_side is not none) {
    hands.face(row.is_right_side else true)
  }

  @add(row.line(label), knit(hands, List.filled(times, row), in_rounds, 1))
}

// Knits up to six passes, one more at a time, and looks at each place where the knitter can stop.
fn Piece.add_length(edit self, text: Str, rows: [Drawn], in_rounds: Bool, ends_on: Bool?) {
  var stops = List<Knitted>()
  for passes in 1..=6 {
    done = knit(@hands, rows, in_rounds, passes)
    end = done.last() else panic("a pass has rows")
    if end.fault is none and end.end.needles() != @hands.needles() {
      expect @read(text).tally.trouble
        is some(:length_changes_count | :length_after_short_row(_) | :length_ends_short)
      return
    }

    for row in done {
      is_right_side = if in_rounds {
        rows[row.at.row - 1].is_right_side else true
      } else {
        row.start.faces_right_side
      }

      if row.fault is some(fault) { return expect_fault(@read(text), row, fault) }
      if not (ends_on == is_right_side or (ends_on is none and row.at.row == rows.size)) {
        continue
      }

      if row.end.needles() != @hands.needles() {
        expect @read(text).tally.trouble is some(:bad_ending(:wrong_stop(at, _)))
          and at == row.at.row
        return
      }

      if row.end.sections() != @hands.sections() {
        expect @read(text).tally.trouble
          == :length_changes_markers(row.at, row.end.sections().size - 1)
        return
      }

      stops.push(row)
    }

    if passes == 2 and stops.is_empty() {
      expect @read(text).tally.trouble == :bad_ending(:nowhere)
      return
    }
  }

  expect @add(text, stops.last_items(1))
  facing = @hands.faces_right_side
  @other_hands = stops.last_where(stop => stop.end.faces_right_side != facing)?.end
}

fn Piece.add_passage(edit self, passage: Passage, in_rounds: Bool) {
  noun = if in_rounds { "rnd" } else { "row" }
  match passage {
    :range(row, times) => _ = @add_range("Next {times} {noun}s", row, in_rounds, times)
    :repeated(rows, passes) => {
      for at, row in rows {
        if not @add_range("{noun} {at + 1}", row, in_rounds, 1) { return }
      }

      repeat = "Repeat {noun}s 1-{rows.size}"
      match passes {
        :times(times) => _ = @add("{repeat}, {times} times", knit(@hands, rows, in_rounds, times))
        // length.tests has the lengths that find no markers.
        :length(ends_on) => if @hands.sections().size > 1 and @hands.needles() != (0, 0) {
          ending = ends_on.map(is_right => ", ending with a {side_name(is_right)} row") else ""
          @add_length("{repeat} for 9 cm{ending}", rows, in_rounds, ends_on)
        }
      }
    }
  }
}

type Width = Int where 0 <= it <= 8
type Widths = List<Width> where it.size <= 5

test "sections, problems, nearest counts, charts and exports agree with a knitter's" (
  widths: Widths,
  passages: Passages,
) {
  stitches = widths.sum() + 4
  var piece = Piece {
    text: "Cast on {stitches}",
    hands: Knitter { left: List.filled(stitches, :stitch) },
  }

  before = widths.flat_map(width => List.filled(width, Move.work(:k)) + [Move.work(:pm)])
  piece.hands.knit(Moves { before, middle: [:k], last: 0, after: [], ending: :full })
  piece.text += "\n{widths.map(width => "k{width}, pm, ").join("")}k to end"
  for (passage, in_rounds) in passages {
    // Rows that double the count soon make more than can be knitted one at a time.
    if piece.hands.left.size + piece.hands.right.size <= 60 {
      piece.add_passage(passage, in_rounds)
    }
  }

  piece.times.expect_in_export(piece.text.lines())
  export = Pattern.new(exported(piece.text)).sizes[0]
  expect export.first_problem() is none
  expect_fabric(
    export.lines.last_where(line => line.is_knitted()) else panic("it has rows"),
    piece.hands,
  )
}
