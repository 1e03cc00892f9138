// An export's numbers of times are checked against every knitter who could be following it,
// wherever each has chosen to stop its lengths. The piece has 20 stitches, and one marker at most.
import ./pattern { Pattern }
import ./pattern_helpers { exported }
import ./sides { Side }

table Steps | text: Str {
  plain     | "knit"
  place     | "k8, pm, k to end"
  rib       | "k to m, sm, (k2, p2) to end"
}

type Rows = Int where 1 <= it <= 2
type Drawn = row(Steps, mark: Side?) | round(Steps) | again(is_round: Bool) | length(Rows, Side?)
type DrawnLines = List<Drawn> where it.size <= 5

const start = "Cast on 20\nRnd 1: knit\nRows 1-2: knit"

fn name_of(side: Side) -> Text {
  if side is :right { "RS" } else { "WS" }
}

fn Drawn.text(self) -> Text {
  match self {
    :row(steps, none) => "Next row: {steps.text}"
    :row(steps, some(side)) => "Next row ({name_of(side)}): {steps.text}"
    :round(steps) => "Next rnd: {steps.text}"
    :again(is_round) => if is_round { "Repeat rnd 1" } else { "Repeat row 1" }
    :length(rows, none) => "Repeat rows 1-{rows} for 9 cm"
    :length(rows, some(side)) => "Repeat rows 1-{rows} for 9 cm, ending on {name_of(side)}"
  }
}

// `marker` is the stitches before it on the right side, and `times` is how often the rib has gone.
data Knitter { facing: Side, marker: Int? = none, has_turned: Bool = true, times: Int = 0 }

fn Knitter.work(self, steps: Steps, side: Side) -> Knitter {
  var after = Knitter { ..self, facing: side.opposite(), has_turned: true }
  if steps is :place {
    after.marker = if side is :right { 8 } else { 12 }
  }

  if @marker is some(at) {
    after.times = (if side is :right { 20 - at } else { at }) / 4
  }

  after
}

fn Knitter.work_round(self, steps: Steps) -> Knitter {
  Knitter { ..@work(steps, :right), facing: :right, has_turned: false }
}

// Each way that the knitter can be left. One whom a row's mark doesn't fit has stopped too early.
fn Knitter.follow(self, line: Drawn) -> List<Knitter> {
  once = @work(:plain, @facing)
  twice = once.work(:plain, once.facing)
  match line {
    :row(_, some(side)) if side != @facing and @has_turned and @marker is not none => []
    :row(steps, mark) => [@work(steps, mark else @facing)]
    :round(steps) => [@work_round(steps)]
    :again(is_round) => [if is_round { @work_round(:plain) } else { once }]
    :length(rows, none) => if rows == 1 { [once, twice] } else { [twice] }
    :length(_, some(side)) => [if side == @facing { once } else { twice }]
  }
}

// Returns the number of times for the rib on the pattern's last line, if the export gives one.
fn exported_times(text: Str) -> Int? {
  export = exported(text)
  rib = export.lines()[text.count("\n")]
  if rib.contains("twice") { 2 } else if rib.contains("3 times") { 3 } else { none }
}

test "a number of times is right wherever its pattern lets the knitter stop" (
  before: DrawnLines,
  mark: Side?,
  after: DrawnLines,
) {
  var text = Text(start), knitters: List<Knitter> = [Knitter { facing: :right }]
  var has_chosen = false
  for line in before + [Drawn.row(:place, mark)] + after + [Drawn.round(:rib)] {
    steps: Steps = if line is :row(its, _) | :round(its) { its } else { :plain }
    longer = "{text}\n{line.text()}"
    if steps is :place and knitters[0].marker is not none { continue }
    if not Pattern.new(longer).problem_lines().is_empty() { continue }

    // Stopping on either side only hides a number if there was no marker to ask for the side.
    if line is :length(1, none) and knitters[0].marker is none { has_chosen = true }
    (text, knitters) = (longer, knitters.flat_map(knitter => knitter.follow(line)))
    expect not knitters.is_empty()
    if steps is not :rib { continue }

    times = exported_times(text)
    expect knitters.all(knitter => times == knitter.times) or (times is none and has_chosen)
  }
}
