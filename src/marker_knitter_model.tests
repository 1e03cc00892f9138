// A model knitter, who moves one stitch or marker at a time from one needle to the other, and
// shares no code or table with the program. markers_against_model.tests compares the two.

pub table Name | text: Str           | takes: Int | gives: Int {
  k            | "k1"                | 1          | 1
  pm           | "pm"                | 0          | 0
  yo           | "yo"                | 0          | 1
  k2tog        | "k2tog"             | 2          | 1
  sm           | "sm"                | 0          | 0
  rm           | "rm"                | 0          | 0
  p            | "p1"                | 1          | 1
  kfb          | "kfb"               | 1          | 2
  bo           | "bo1"               | 1          | 0
  psso         | "sl1, k2, psso"     | 3          | 2
  split_psso   | "sl1, pm, k1, psso" | 2          | 1
}

// What's asked of the knitter, with counted repeats written out.
pub type Move = work(Name) | to_marker(List<Name>, gap: Int)

pub type Ending = full | turn | wrap

// The `middle` is repeated until `last` stitches remain. If it's empty, so is `after`.
pub data Moves {
  before: List<Move>,
  middle: List<Name>,
  last: Int,
  after: List<Name>,
  ending: Ending,
}

pub type Fault =
  | no_marker
  | early(marker: Int, distance: Int)
  | spans(marker: Int)
  | marker_inside
  | runs_out(Int)
  | uneven_at(marker: Int, over: Int)
  | uneven_end(over: Int)
  | too_many_markers

// A marker has its number while it's on the left needle.
pub type Loop = stitch | marker(Int)

// The tip of each needle is at the end of its list. The other fields are about the latest row: how
// many stitches it lacked, the markers that its parts came out even at, its chart's cells, and how
// many times its last part to run on was worked.
pub data Knitter {
  left: List<Loop>,
  right: List<Loop> = [],
  faces_right_side: Bool = true,
  is_in_the_round: Bool = false,
  lacked: Int = 0,
  reached: List<Int> = [],
  cells: List<Name> = [],
  repeats: Int = 0,
  overlooks_markers: Bool = false,
}

fn stitches_in(loops: [Loop]) -> Int { loops.count(item => item is :stitch) }

pub fn Knitter.needles(self) -> (Int, Int) { (stitches_in(@left), stitches_in(@right)) }

fn Knitter.to_go(self) -> Int { stitches_in(@left) - @lacked }

pub fn Knitter.sections(self) -> List<Int> {
  var sections: List<Int> = [0]
  for item in @right + @left.reversed() {
    if item is :stitch { sections[sections.size - 1] += 1 } else { sections.push(0) }
  }

  if @faces_right_side { sections } else { sections.reversed() }
}

// Returns the next marker's number, and the stitches before it.
fn Knitter.next_marker(self) -> (Int, Int) {
  for at, item in reverse @left {
    if item is :marker(number) { return (number, @left.size - 1 - at) }
  }

  fail Fault.no_marker
}

fn Knitter.slip_markers(edit self) {
  while @left.last() is some(:marker(_)) {
    _ = @left.pop()
    @right.push(:marker(0))
  }
}

fn Knitter.check(self, name: Name) {
  if name is :pm and @right.size - stitches_in(@right) >= 200 { fail Fault.too_many_markers }
  if name is :split_psso { fail Fault.marker_inside }
  if name is :sm | :rm {
    (number, distance) = @next_marker()
    if distance > 0 { fail Fault.early(number, distance) }
  }

  for item in @left.last_items(name.takes).reversed() {
    if item is :marker(number) { fail Fault.spans(number) }
  }
}

fn Knitter.work(edit self, name: Name) {
  if name.takes > 0 { @slip_markers() }
  if @lacked == 0 and not @overlooks_markers { @check(name) }
  if name is :sm | :rm and @left.last() is some(:marker(_)) { _ = @left.pop() }
  if name is :pm | :sm { @right.push(:marker(0)) }
  for _ in 0..name.takes {
    @slip_markers()
    if @left.pop() is none { @lacked += 1 }
  }

  for _ in 0..name.gives { @right.push(:stitch) }
  for _ in 0..if name.gives > 0 { name.gives } else { name.takes } { @cells.push(name) }
}

// Repeats the steps while that leaves `last` stitches, and returns how many more there are.
fn Knitter.run_on(edit self, names: [Name], last: Int) -> Int {
  var to_go = @to_go()
  stride = names.sum(name => name.takes)
  @repeats = 0
  while to_go - stride >= last {
    for name in names { @work(name) }
    to_go -= stride
    @repeats += 1
  }

  @to_go() - last
}

fn Knitter.run_to_marker(edit self, names: [Name], gap: Int) {
  if @lacked > 0 { fail Fault.runs_out(@lacked) }
  (number, distance) = @next_marker()
  over = @run_on(names, @to_go() - distance + gap)
  if over != 0 { fail Fault.uneven_at(number, over) }
  @reached.push(number)
}

fn Knitter.begin_row(edit self) {
  (@reached, @cells) = ([], [])
  var met = 0
  for at in reverse 0..@left.size {
    if @left[at] is :marker(_) {
      met += 1
      @left[at] = :marker(met)
    }
  }
}

// Knits a row, and turns.
pub fn Knitter.knit(edit self, moves: Moves) {
  @begin_row()
  for move in moves.before {
    match move {
      :work(name) => @work(name)
      :to_marker(names, gap) => @run_to_marker(names, gap)
    }
  }

  over = match moves.ending {
    _ if not moves.middle.is_empty() => @run_on(moves.middle, moves.last)
    :full => @to_go()
    :turn => min(@to_go(), 0)
    :wrap => min(@to_go() - 1, 0)
  }

  if over != 0 { fail Fault.uneven_end(over) }
  for name in moves.after { @work(name) }
  if moves.ending is :full { @slip_markers() }
  if @sections().size > 201 and not @overlooks_markers { fail Fault.too_many_markers }
  (@left, @right, @faces_right_side) = (@right, @left, not @faces_right_side)
  @is_in_the_round = false
}

// Whether a row can be worked as one on this side. After a turn, the yarn is at just one edge. That
// only shows if there are markers, and a row works back over a short row whatever it's called.
pub fn Knitter.can_begin_row(self, right_side: Bool) -> Bool {
  right_side == @faces_right_side
    or @is_in_the_round
    or @sections().size == 1
    or stitches_in(@right) > 0
}

// Starts from the other edge if need be, which can't be done while stitches are unworked.
pub fn Knitter.face(edit self, right_side: Bool) {
  if stitches_in(@right) == 0 and right_side != @faces_right_side {
    (@left, @right, @faces_right_side) = (@right + @left.reversed(), [], right_side)
  }
}

pub fn Knitter.close_round(edit self, right_side: Bool) {
  @face(right_side)
  @slip_markers()
  (@left, @right, @is_in_the_round) = (@right + @left, [], true)
}

// Tries the row with other numbers of stitches just before this marker, or else beyond it. Returns
// how many there are, and the counts at which the part that was uneven isn't. The parts before that
// one had `reached` these markers.
pub fn Knitter.counts_that_work(
  self,
  moves: Moves,
  marker: Int,
  is_beyond: Bool,
  reached: [Int],
) -> (Int, List<Int>) {
  var start = Knitter { ..self, overlooks_markers: true }
  start.begin_row()
  at = start.left.find(:marker(marker)) else panic("the row met it")
  (from, to) = if is_beyond {
    (0, Int(at))
  } else {
    (at + 1, Int(start.left.find(:marker(marker - 1)) else start.left.size))
  }

  stitches = stitches_in(start.left[from..to])
  var counts = List<Int>()
  for count in 0..stitches + 150 {
    var trial = Knitter {
      ..start,
      left: start.left[..from] + List.filled(count, Loop.stitch) + start.left[to..],
    }

    if trial.needles() == (0, 0) { continue }

    var is_finished = true
    trial.knit(moves) catch _ { is_finished = false }
    if if is_beyond {
      is_finished
    } else {
      trial.reached.first_items(reached.size + 1) == reached + [marker]
    } {
      counts.push(count)
      if count > stitches { break }
    }
  }

  (stitches, counts)
}
