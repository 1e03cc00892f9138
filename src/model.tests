// Generated patterns in three sizes are checked against a knitter who works one stitch at a time.
// The knitter shares no code or table with the program.
import ./chart { ChartRow }
import ./pattern { Pattern, SizedPattern }
import ./simple_pattern

table Name | takes: Int | gives: Int {
  k        | 1          | 1
  p        | 1          | 1
  yo       | 0          | 1
  kfb      | 1          | 2
  k2tog    | 2          | 1
  sk2p     | 3          | 1
  bo       | 1          | 0
}

type Few = Int where 0 <= it <= 3
type CastOn = Int where 6 <= it <= 30
type Names = List<Name> where 1 <= it.size <= 3
data Part { names: Names, times: [Few; 3] }
type Parts = List<Part> where it.size <= 2

// Most rows are plain between their edges, so that a pattern gets some way before it goes wrong.
type Middle = knit | purl | repeat(Names) | nothing
data WrittenRow { before: Parts, middle: Middle, after: Parts, turns_before: Few? }
type WrittenRows = List<WrittenRow> where 1 <= it.size <= 4
data Design { cast_on: [CastOn; 3], rows: WrittenRows, again: [Few; 3] }

// A repeat ends in a knit stitch, so that it always moves along the row.
fn WrittenRow.repeated(self) -> List<Name> {
  match @middle {
    :knit => [:k]
    :purl => [:p]
    :repeat(names) => names + [Name.k]
    :nothing => []
  }
}

fn spelled_out(parts: [Part], size: Size) -> List<Name> {
  var names = List<Name>()
  for part in parts {
    for _ in 0..part.times[size] { names.extend(part.names) }
  }

  names
}

fn WrittenRow.last(self, size: Size) -> Int {
  spelled_out(@after, size).sum(name => name.takes) + (@turns_before else 0)
}

// Writes each list of numbers, and retypes the one at `position` for `size`.
data Typist { size: Size = 0, position: Int = -1, retyped: Text = "", lists: Int = 0 }

fn Typist.list(edit self, number: fn(Size) -> Int) -> Text {
  var texts = List.filled_by(3, size => "{number(size)}")
  if @lists == @position { texts[@size] = @retyped }
  @lists += 1
  if @lists % 3 == 0 { "[{texts.join(", ")}]" } else { "{texts[0]} ({texts[1]}, {texts[2]})" }
}

fn Typist.part(edit self, part: Part) -> Text {
  times = @list(size => part.times[size])
  if part.names is [:k] {
    "k{times}"
  } else {
    "({part.names.map(name => name.name).join(", ")}) {times} times"
  }
}

fn Typist.write(edit self, design: Design) -> Text {
  var text = "Sizes: S (M, L)\nCast on {@list(size => design.cast_on[size])}\n"
  for at, row in design.rows {
    var steps: List<Text> = ["pm"]
    for part in row.before { steps.push(@part(part)) }
    if row.middle is not :nothing {
      steps.push(
        "({row.repeated().map(name => name.name).join(", ")}) to last {@list(size => row.last(size))}"
      )
    }

    for part in row.after { steps.push(@part(part)) }
    if row.turns_before is not none { steps.push("turn") }
    text.add("Row {at + 1}: {steps.join(", ")}\n")
  }

  text + "Repeat rows 1-{design.rows.size} {@list(size => design.again[size])} more times"
}

fn counted(design: Design, take typist: Typist = Typist {}) -> Pattern {
  Pattern.new(typist.write(design))
}

data Knitter { left: Int, right: Int = 0 }

// Returns false if the stitches run out.
fn Knitter.knit(edit self, names: [Name]) -> Bool {
  for name in names {
    if @left < name.takes { return false }
    @left -= name.takes
    @right += name.gives
  }

  true
}

// Returns false if the row doesn't come out even.
fn Knitter.knit_row(edit self, row: WrittenRow, size: Size) -> Bool {
  if not @knit(spelled_out(row.before, size)) { return false }
  if row.middle is not :nothing {
    while @left > row.last(size) {
      if not @knit(row.repeated()) { return false }
    }

    if @left != row.last(size) { return false }
  }

  if not @knit(spelled_out(row.after, size)) { return false }
  if row.turns_before is none and @left > 0 { return false }
  (@left, @right) = (@right, @left)
  true
}

fn works(row: WrittenRow, size: Size, stitches: Int) -> Bool {
  var knitter = Knitter { left: stitches }
  knitter.knit_row(row, size)
}

test "the counts, the first problem and the nearest counts agree with a knitter's" (
  design: Design,
) {
  size = each(0..3)
  lines = counted(design).sizes[size].lines
  var knitter = Knitter { left: design.cast_on[size] }
  for at, row in design.rows {
    line = lines[at + 2]
    stitches = knitter.left
    if stitches + knitter.right == 0 { return expect_problem(line.tally.trouble == :no_stitches) }
    if not knitter.knit_row(row, size) {
      some(:uneven(_, _, misfit)) = line.tally.trouble else panic("the row should be refused")
      nearby =
        List.filled_by(stitches + 200, count => count + 1).filter(count => works(row, size, count))
      expect misfit.fewer == nearby.last_where(count => count < stitches)
      expect misfit.more == nearby.first_where(count => count > stitches)
      return
    }

    expect not line.has_problem() and line.tally.after?.total() == knitter.left + knitter.right
  }

  last = lines[lines.size - 1]
  if knitter.left + knitter.right == 0 { return expect_problem(last.tally.trouble == :no_stitches) }
  for _ in 0..design.again[size] {
    for row in design.rows {
      if not knitter.knit_row(row, size) {
        return expect_problem(last.tally.trouble is some(:snag(_)))
      }
    }
  }

  expect not last.has_problem() and last.tally.after?.total() == knitter.left + knitter.right
}

fn expect_problem(is_reported: Bool) { expect is_reported }

test "editing one size's number changes nothing in another size" (
  design: Design,
  position: u8,
  number: u64?,
) {
  var typist = Typist {}
  before = Pattern.new(typist.write(design))
  edited = each(0..3)
  retyped = if number is some(n) { "{n}" } else { "" }
  after = counted(design, Typist { size: edited, position: position % typist.lists, retyped })
  for size in 0..3 {
    if size != edited { expect after.sizes[size] == before.sizes[size] }
  }
}

// Each row's symbols, and the last count.
fn fabric(size: SizedPattern) -> (List<List<Char?>>, Int?) {
  rows = size.lines.filter_map(line => ChartRow.of(line))
  symbols = rows.map(row => List.filled_by(row.width(), column => row.cell(column)?.symbol))
  (symbols, size.lines.last()?.tally.after?.total())
}

test "an exported size adds up, and knits the same fabric" (design: Design) {
  for size in counted(design).sizes.filter(size => size.first_problem() is none) {
    [exported] = Pattern.new(simple_pattern.write(size)).sizes else panic("it has one size")
    expect exported.first_problem() is none and fabric(exported) == fabric(size)
  }
}
