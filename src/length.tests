// Lengths are checked against a knitter who works the repeat over and over, and notes where the
// line lets them stop.
import ./count { Needles }
import ./explain
import ./pattern { Pattern }
import ./sides { Side }

// What a row does to the count, and how many stitches it leaves unworked.
table Kind | steps: Str         | gain: Int | unworked: Int {
  plain    | "knit"             | 0         | 0
  increase | "m1, k to end"     | 1         | 0
  decrease | "k2tog, k to end"  | -1        | 0
  short    | "k to last 3, w&t" | 0         | 3
}

type Times = Int where 1 <= it <= 7
data Range { kind: Kind, times: Times, mark: Side? }
type Ranges = List<Range> where it.size <= 3

// `rows_between` are knitted before the repeat begins.
type Few = Int where 0 <= it <= 2
data Design { in_rounds: Bool, ranges: Ranges, rows_between: Few }

const cast_on = 60

// Most repeats would change the count, so these end by undoing that, and with a full row.
fn Design.repeated(self) -> List<Range> {
  gain = @ranges.sum(range => range.kind.gain * range.times)
  undoing = Range { kind: if gain > 0 { :decrease } else { :increase }, times: 1, mark: none }
  ranges = @ranges + List.filled(gain.abs(), undoing)
  if ranges.last() is some(last) and last.kind is not :short { return ranges }
  ranges + [Range { kind: :plain, times: 1, mark: none }]
}

fn Design.noun(self) -> Text {
  if @in_rounds { "round" } else { "row" }
}

fn Design.last_row(self) -> Int { @repeated().sum(range => range.times) }

// Ends with the length, and one more row.
fn Design.text(self, ending: Str) -> Text {
  var text = "Cast on {cast_on}\n", first = 1
  for range in @repeated() {
    mark = match range.mark {
      some(:right) => " (RS)"
      some(:wrong) => " (WS)"
      none => ""
    }

    text.add("{@noun()}s {first}-{first + range.times - 1}{mark}: {range.kind.steps}\n")
    first += range.times
  }

  text.add("Next {@rows_between} rows: knit\n")
  "{text}Repeat {@noun()}s 1-{@last_row()} for 10 cm{ending}\nknit"
}

data Stop { row: Int, needles: Needles }

// Knits three passes, and returns each place where a row on `side` has just been worked.
fn Design.stops(self, begins_on: Side, side: Side) -> List<Stop> {
  var stops = List<Stop>(), needles = Needles { ahead: cast_on }, facing = begins_on
  for _ in 0..3 {
    var row = 0
    for range in @repeated() {
      for _ in 0..range.times {
        row += 1
        if @in_rounds { facing = range.mark else :right }
        behind = range.kind.unworked
        needles = Needles { ahead: needles.total() + range.kind.gain - behind, behind }
        if facing == side { stops.push(Stop { row, needles }) }
        facing = if facing is :right { :wrong } else { :right }
      }
    }
  }

  stops
}

test "a length adds up just if the count is right wherever it lets the knitter stop" (
  design: Design,
) {
  (side, other_side, words) = each(
    (Side.right, Side.wrong, "a RS row"),
    (Side.right, Side.wrong, "the right side"),
    (Side.wrong, Side.right, "a WS row"),
    (Side.wrong, Side.right, "the wrong side"),
  )
  [.., length, next] = Pattern.new(design.text(", ending with {words}")).sizes[0].lines
    else panic("it ends with those two")
  said = explain.describe(length) else panic("it's knitted")

  stops = design.stops(length.side, side)
  wrong = stops.filter(stop => stop.needles != Needles { ahead: cast_on }).min_by(stop => stop.row)
  if stops.is_empty() or wrong is not none {
    expect length.has_problem() and said.contains("ending with {design.noun()} {design.last_row()}")
  } else {
    expect not length.has_problem()
      and next.side == if design.in_rounds { side } else { other_side }
    expect stops.all(stop => length.tally.after == stop.needles)
  }

  if wrong is some(stop) {
    expect said.contains("{design.noun()} {stop.row}, which leaves {stop.needles.total()} sts")
  }
}

test "a length that names no side is made of whole passes" (design: Design) {
  ending = each("", ", ending with row {design.last_row()}")
  [.., length, next] =
    Pattern.new(design.text(ending)).sizes[0].lines else panic("it ends with those two")
  expect explain.describe(length) == "Stays at {cast_on} sts."
  if design.in_rounds {
    expect next.side == (design.repeated().last()?.mark else :right)
  } else {
    expect next.side == length.side
  }
}

type Kinds = List<Kind> where 1 <= it.size <= 3

test "a length is refused for a reason that's true of it" (repeated: Kinds, latest: Kind) {
  var text = "Cast on {cast_on}\n"
  for at, kind in repeated { text.add("Row {at + 1}: {kind.steps}\n") }
  text.add("knit\n{latest.steps}\nRepeat rows 1-{repeated.size} for 10 cm")
  [.., length] = Pattern.new(text).sizes[0].lines else panic("it ends with the length")
  said = explain.describe(length) else panic("it's knitted")

  changes_count = repeated.sum(kind => kind.gain) != 0
  (follows_short_row, ends_short) = (latest is :short, repeated.last() == :short)
  expect length.has_problem() == (changes_count or follows_short_row != ends_short)
  if not length.has_problem() { return }

  expect said.contains("3 sts are still unworked") == follows_short_row
  expect said.contains("change the count") == (changes_count and not follows_short_row)
  expect said.contains("end in a short row") == not (changes_count or follows_short_row)
}
