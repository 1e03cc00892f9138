// Generated patterns are checked against a knitter who works one stitch at a time. The knitter
// shares no code or table with the program.
import ./chart { ChartRow }
import ./pattern { Pattern, SizedPattern }
import ./simple_pattern

table Name | takes: Int | gives: Int {
  k        | 1          | 1
  p        | 1          | 1
  sl       | 1          | 1
  yo       | 0          | 1
  kfb      | 1          | 2
  k2tog    | 2          | 1
  sk2p     | 3          | 1
  bo       | 1          | 0
}

const max_sizes = 6

type SizeCount = Int where 1 <= it <= max_sizes
type Few = Int where 0 <= it <= 3
type CastOn = Int where 6 <= it <= 30
type Slipped = Int where 1 <= it <= 2
type Making = Name where it.gives > 0
type Names = List<Name> where 1 <= it.size <= 3

// How a repeat is written.
type Marks = round | square | stars | rep_from_star

type Item = stitch(Name) | passed_over(Slipped, Making) | nested(Names, times: [Few; max_sizes])
type Items = List<Item> where 1 <= it.size <= 3
data Part { items: Items, marks: Marks, times: [Few; max_sizes] }
type Parts = List<Part> where it.size <= 2

// Most rows are plain between their edges, so that a pattern gets some way before it goes wrong.
type Middle = knit | purl | repeat(Items, Marks) | nothing

// A short row's repeat stops this many stitches early, and a wrap takes one more.
type Ending = full | turn(Few) | wrap(Few)
data WrittenRow { before: Parts, middle: Middle, after: Parts, ending: Ending }
type WrittenRows = List<WrittenRow> where 1 <= it.size <= 4

data Design {
  size_count: SizeCount,
  cast_on: [CastOn; max_sizes],
  rows: WrittenRows,
  again: [Few; max_sizes],
}

// One movement of the needles. Passing a stitch over gives -1.
data Move { takes: Int, gives: Int }

fn Name.move(self) -> Move { Move { takes: @takes, gives: @gives } }

fn over_and_over<T: Copy>(once: [T], times: Int) -> List<T> {
  var all = List<T>()
  for _ in 0..times { all.extend(once) }
  all
}

fn moves(items: [Item], size: Size) -> List<Move> {
  items.flat_map(item => match item {
    :stitch(name) => over_and_over([name.move()], 1)
    :passed_over(slipped, name) => over_and_over([Name.sl.move()], slipped)
      + [name.move()]
      + over_and_over([Move { takes: 0, gives: -1 }], slipped)
    :nested(names, times) => over_and_over(names.map(name => name.move()), times[size])
  })
}

fn spelled_out(parts: [Part], size: Size) -> List<Move> {
  parts.flat_map(part => over_and_over(moves(part.items, size), part.times[size]))
}

// A repeat that might not move along the row ends in a knit stitch.
fn WrittenRow.repeated(self) -> List<Item> {
  match @middle {
    :knit => [:stitch(:k)]
    :purl => [:stitch(:p)]
    :repeat(items, _) => {
      moves_along = every size in 0..max_sizes { moves(items, size).any(move => move.takes > 0) }
      if moves_along { items } else { items + [Item.stitch(:k)] }
    }
    :nothing => []
  }
}

fn WrittenRow.last(self, size: Size) -> Int {
  unworked = match @ending {
    :full => 0
    :turn(stitches) => Int(stitches)
    :wrap(stitches) => stitches + 1
  }

  spelled_out(@after, size).sum(move => move.takes) + unworked
}

// The number for `size` in the list at `position` is typed as `text`.
data Retyping { size: Size, position: Int, text: Text }

// `lists` counts the lists of numbers that have been written.
data Typist { size_count: SizeCount, retyping: Retyping? = none, lists: Int = 0 }

fn Typist.list(edit self, number: fn(Size) -> Int) -> Text {
  var texts = List.filled_by(@size_count, size => "{number(size)}")
  if @retyping is some(change) and change.position == @lists { texts[change.size] = change.text }
  @lists += 1
  if @size_count == 1 { return texts[0] }
  match @lists % 3 {
    0 => "[{texts.join(", ")}]"
    1 => "{texts[0]} ({texts[1..].join(", ")})"
    else => "{texts[0]} [{texts[1..].join(",")}]"
  }
}

fn Typist.items(edit self, items: [Item], marks: Marks) -> Text {
  var steps = List<Text>()
  for item in items {
    steps.push(match item {
      :stitch(name) => name.name
      :passed_over(1, name) => "sl1, {name.name}, psso"
      :passed_over(_, name) => "sl2, {name.name}, p2sso"
      :nested(names, times) =>
        "({names.map(name => name.name).join(", ")}) x{@list(size => times[size])}"
    })
  }

  inside = steps.join(", ")
  match marks {
    :round => "({inside})"
    :square => "[{inside}]"
    :stars => "*{inside}*"
    :rep_from_star => "*{inside}; rep from *"
  }
}

fn Typist.part(edit self, part: Part) -> Text {
  if part.items is [:stitch(:k)] { return "k{@list(size => part.times[size])}" }

  // "Rep from *" counts further times, so it can't say that a size works none.
  marks = if part.marks is :rep_from_star and part.times.has(0) { Marks.stars } else { part.marks }
  once = @items(part.items, marks)
  if marks is :rep_from_star {
    "{once} {@list(size => part.times[size] - 1)} more times"
  } else {
    "{once} {@list(size => part.times[size])} times"
  }
}

fn Typist.row(edit self, row: WrittenRow) -> Text {
  var steps = List<Text>()
  for part in row.before { steps.push(@part(part)) }
  if row.middle is not :nothing {
    once = @items(row.repeated(), if row.middle is :repeat(_, marks) { marks } else { :round })
    runs_to_end = every size in 0..@size_count { row.last(size) == 0 }
    stop: Text = if runs_to_end { "end" } else { "last {@list(size => row.last(size))}" }
    steps.push("{once} to {stop}")
  }

  for part in row.after { steps.push(@part(part)) }
  match row.ending {
    :full => if steps.is_empty() { steps.push("pm") }
    :turn(_) => steps.push("turn")
    :wrap(_) => steps.push("w&t")
  }

  steps.join(", ")
}

fn Typist.write(edit self, design: Design) -> Text {
  names = List.filled_by(@size_count, size => "Z{size}")
  var text = "Sizes: {names.join(", ")}\nCast on {@list(size => design.cast_on[size])}\n"
  for at, row in design.rows { text.add("Row {at + 1}: {@row(row)}\n") }
  text + "Repeat rows 1-{design.rows.size} {@list(size => design.again[size])} more times"
}

fn counted(design: Design, retyping: Retyping? = none) -> Pattern {
  var typist = Typist { size_count: design.size_count, retyping }
  Pattern.new(typist.write(design))
}

data Knitter { left: Int, right: Int = 0 }

// Returns false if the stitches run out.
fn Knitter.knit(edit self, steps: [Move]) -> Bool {
  for move in steps {
    if @left < move.takes { return false }
    @left -= move.takes
    @right += move.gives
  }

  true
}

// Returns false if the row doesn't come out even.
fn Knitter.knit_row(edit self, row: WrittenRow, size: Size) -> Bool {
  if not @knit(spelled_out(row.before, size)) { return false }
  if row.middle is not :nothing {
    while @left > row.last(size) {
      if not @knit(moves(row.repeated(), size)) { return false }
    }

    if @left != row.last(size) { return false }
  }

  if not @knit(spelled_out(row.after, size)) { return false }
  if row.ending is :full and @left > 0 { return false }
  if row.ending is :wrap(_) and @left == 0 { return false }
  (@left, @right) = (@right, @left)
  true
}

fn works(row: WrittenRow, size: Size, stitches: Int) -> Bool {
  var knitter = Knitter { left: stitches }
  knitter.knit_row(row, size)
}

test "the counts, the first problem and the nearest counts agree with a knitter's" (
  design: Design,
) {
  size = each(0..design.size_count)
  lines = counted(design).sizes[size].lines
  var knitter = Knitter { left: design.cast_on[size] }
  for at, row in design.rows {
    line = lines[at + 2]
    stitches = knitter.left
    if stitches + knitter.right == 0 { return expect_problem(line.tally.trouble == :no_stitches) }
    if not knitter.knit_row(row, size) {
      some(:uneven(_, _, misfit)) = line.tally.trouble else panic("the row should be refused")
      nearby =
        List.filled_by(stitches + 200, count => count + 1).filter(count => works(row, size, count))
      expect misfit.fewer == nearby.last_where(count => count < stitches)
      expect misfit.more == nearby.first_where(count => count > stitches)
      return
    }

    expect not line.has_problem() and line.tally.after?.total() == knitter.left + knitter.right
  }

  last = lines[lines.size - 1]
  if knitter.left + knitter.right == 0 { return expect_problem(last.tally.trouble == :no_stitches) }
  for _ in 0..design.again[size] {
    for row in design.rows {
      if not knitter.knit_row(row, size) {
        return expect_problem(last.tally.trouble is some(:snag(_)))
      }
    }
  }

  expect not last.has_problem() and last.tally.after?.total() == knitter.left + knitter.right
}

fn expect_problem(is_reported: Bool) { expect is_reported }

test "editing one size's number changes nothing in another size" (
  design: Design,
  position: u8,
  number: u64?,
) {
  var typist = Typist { size_count: design.size_count }
  before = Pattern.new(typist.write(design))
  edited = each(0..design.size_count)
  text = if number is some(n) { "{n}" } else { "" }
  after = counted(design, Retyping { size: edited, position: position % typist.lists, text })
  for size in 0..design.size_count {
    if size != edited { expect after.sizes[size] == before.sizes[size] }
  }
}

// Each row's symbols, and the last count.
fn fabric(size: SizedPattern) -> (List<List<Char?>>, Int?) {
  rows = size.lines.filter_map(line => ChartRow.of(line))
  symbols = rows.map(row => List.filled_by(row.width(), column => row.cell(column)?.symbol))
  (symbols, size.lines.last()?.tally.after?.total())
}

test "an exported size adds up, and knits the same fabric" (design: Design) {
  for size in counted(design).sizes.filter(size => size.first_problem() is none) {
    [exported] = Pattern.new(simple_pattern.write(size)).sizes else panic("it has one size")
    expect exported.first_problem() is none and fabric(exported) == fabric(size)
  }
}
