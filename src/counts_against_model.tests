// Generated patterns with no markers are checked against a model knitter, who works one stitch at a
// time, and shares no code or table with the program.
import ./chart { ChartRow }
import ./count { Misfit, Needles }
import ./export_times_helpers { TimesWorked }
import ./line { Line }
import ./passes { RowOfPass }
import ./pattern { Pattern, SizedPattern }
import ./simple_pattern

table Name | takes: Int | gives: Int {
  k        | 1          | 1
  p        | 1          | 1
  sl       | 1          | 1
  yo       | 0          | 1
  kfb      | 1          | 2
  k2tog    | 2          | 1
  sk2p     | 3          | 1
  bo       | 1          | 0
}

const max_sizes = 6

type SizeCount = Int where 1 <= it <= max_sizes
type Few = Int where 0 <= it <= 3
type CastOn = Int where 6 <= it <= 30
type Slipped = Int where 1 <= it <= 2
type Making = Name where it.gives > 0
type Names = List<Name> where 1 <= it.size <= 3

// How a repeat is written.
type Marks = round | square | stars | rep_from_star

type Item = stitch(Name) | passed_over(Slipped, Making) | nested(Names, times: [Few; max_sizes])
type Items = List<Item> where 1 <= it.size <= 3
data Part { items: Items, marks: Marks, times: [Few; max_sizes] }
type Parts = List<Part> where it.size <= 2

// Most rows are plain between their edges, so that a pattern gets some way before it goes wrong.
type Middle = knit | purl | repeat(Items, Marks) | nothing

// A short row's repeat stops this many stitches early, and a wrap takes one more.
type Ending = full | turn(Few) | wrap(Few)
data WrittenRow { before: Parts, middle: Middle, after: Parts, ending: Ending }

// Whether a count is written after a line.
type Stated = no | rightly | wrongly_for(size: Few)

type RangeSize = Int where 2 <= it <= 7
type Passes = Int where 0 <= it <= 12
data Numbered { row: WrittenRow, range: RangeSize?, stated: Stated }
type NumberedLines = List<Numbered> where 1 <= it.size <= 3

// Which of the numbered rows are repeated: all but a few at each end.
data Choice { skips_first: Few, skips_last: Few }

type Later =
  | repeat(Choice, again: [Passes; max_sizes], Stated)
  | to_length(Choice)
  | next(WrittenRow, times: [Few; max_sizes], Stated)
  | unlabelled(WrittenRow)

type LaterLines = List<Later> where 1 <= it.size <= 2

data Design {
  size_count: SizeCount,
  in_rounds: Bool,
  cast_on: [CastOn; max_sizes],
  numbered: NumberedLines,
  later: LaterLines,
}

// One working of a row. `pass` counts from 1.
data Working { row: WrittenRow, is_round: Bool, number: Int, pass: Int = 1 }

fn Working.is_full_round(self) -> Bool { @is_round and @row.ending is :full }

// All that a line asks of one size.
data Job { rows: List<Working>, stated: Stated = :no, is_to_length: Bool = false }

fn Design.in_succession(self, row: WrittenRow, first: Int, times: Size) -> List<Working> {
  List.filled_by(times, at => Working { row, is_round: @in_rounds, number: first + at })
}

fn Choice.of(self, rows: [Working]) -> List<Working> {
  first = min(Int(@skips_first), rows.size - 1)
  rows[first..max(rows.size - @skips_last, first + 1)]
}

// Has a job for each line after the cast-on.
fn Design.jobs(self, size: Size) -> List<Job> {
  var jobs = List<Job>(), numbered = List<Working>()
  for line in @numbered {
    rows = @in_succession(line.row, numbered.size + 1, line.range else 1)
    numbered.extend(rows)
    jobs.push(Job { rows, stated: line.stated })
  }

  for line in @later {
    jobs.push(match line {
      :repeat(choice, again, stated) => {
        var rows = List<Working>()
        for pass in 1..=again[size] {
          rows.append(choice.of(numbered).map(working => Working { ..working, pass }))
        }

        Job { rows, stated }
      }
      :to_length(choice) => Job { rows: choice.of(numbered), is_to_length: true }
      :next(row, times, stated) => Job { rows: @in_succession(row, 1, times[size]), stated }
      :unlabelled(row) => Job { rows: [Working { row, is_round: false, number: 1 }] }
    })
  }

  jobs
}

// One movement of the needles. Passing a stitch over gives -1.
data Move { takes: Int, gives: Int }

fn Name.move(self) -> Move { Move { takes: @takes, gives: @gives } }

fn over_and_over<T: Copy>(once: [T], times: Int) -> List<T> {
  var all = List<T>()
  for _ in 0..times { all.extend(once) }
  all
}

fn moves(items: [Item], size: Size) -> List<Move> {
  items.flat_map(item => match item {
    :stitch(name) => over_and_over([name.move()], 1)
    :passed_over(slipped, name) => over_and_over([Name.sl.move()], slipped)
      + [name.move()]
      + over_and_over([Move { takes: 0, gives: -1 }], slipped)
    :nested(names, times) => over_and_over(names.map(name => name.move()), times[size])
  })
}

fn spelled_out(parts: [Part], size: Size) -> List<Move> {
  parts.flat_map(part => over_and_over(moves(part.items, size), part.times[size]))
}

// A repeat that might not move along the row ends in a knit stitch.
fn WrittenRow.repeated(self) -> List<Item> {
  match @middle {
    :knit => [:stitch(:k)]
    :purl => [:stitch(:p)]
    :repeat(items, _) => {
      moves_along = every size in 0..max_sizes { moves(items, size).any(move => move.takes > 0) }
      if moves_along { items } else { items + [Item.stitch(:k)] }
    }
    :nothing => []
  }
}

fn WrittenRow.last(self, size: Size) -> Int {
  unworked = match @ending {
    :full => 0
    :turn(stitches) => Int(stitches)
    :wrap(stitches) => stitches + 1
  }

  spelled_out(@after, size).sum(move => move.takes) + unworked
}

// The number for `size` in the list at `position` is typed as `text`.
data Retyping { size: Size, position: Int, text: Text }

// `lists` counts the lists of numbers that have been written.
data Typist { size_count: SizeCount, retyping: Retyping? = none, lists: Int = 0 }

fn Typist.list(edit self, number: fn(Size) -> Int, gap: Str = " ") -> Text {
  var texts = List.filled_by(@size_count, size => "{number(size)}")
  if @retyping is some(change) and change.position == @lists { texts[change.size] = change.text }
  @lists += 1
  if @size_count == 1 { return texts[0] }
  match @lists % 3 {
    0 => "[{texts.join(", ")}]"
    1 => "{texts[0]}{gap}({texts[1..].join(", ")})"
    else => "{texts[0]} [{texts[1..].join(",")}]"
  }
}

fn Typist.items(edit self, items: [Item], marks: Marks) -> Text {
  var steps = List<Text>()
  for item in items {
    steps.push(match item {
      :stitch(name) => name.name
      :passed_over(1, name) => "sl1, {name.name}, psso"
      :passed_over(_, name) => "sl2, {name.name}, p2sso"
      :nested(names, times) =>
        "({names.map(name => name.name).join(", ")}) x{@list(size => times[size])}"
    })
  }

  inside = steps.join(", ")
  match marks {
    :round => "({inside})"
    :square => "[{inside}]"
    :stars => "*{inside}*"
    :rep_from_star => "*{inside}; rep from *"
  }
}

fn Typist.part(edit self, part: Part) -> Text {
  if part.items is [:stitch(:k)] { return "k{@list(size => part.times[size])}" }

  // "Rep from *" counts further times, so it can't say that a size works none.
  marks = if part.marks is :rep_from_star and part.times.has(0) { Marks.stars } else { part.marks }
  once = @items(part.items, marks)
  if marks is :rep_from_star {
    "{once} {@list(size => part.times[size] - 1, gap: "")} more times"
  } else {
    "{once} {@list(size => part.times[size], gap: "")} times"
  }
}

fn Typist.row(edit self, row: WrittenRow) -> Text {
  var steps = List<Text>()
  for part in row.before { steps.push(@part(part)) }
  if row.middle is not :nothing {
    once = @items(row.repeated(), if row.middle is :repeat(_, marks) { marks } else { :round })
    runs_to_end = every size in 0..@size_count { row.last(size) == 0 }
    stop: Text = if runs_to_end { "end" } else { "last {@list(size => row.last(size))}" }
    steps.push("{once} to {stop}")
  }

  for part in row.after { steps.push(@part(part)) }
  match row.ending {
    :full => if steps.is_empty() { steps.push("k0") }
    :turn(_) => steps.push("turn")
    :wrap(_) => steps.push("w&t")
  }

  steps.join(", ")
}

fn Typist.stated(edit self, stated: Stated, total: fn(Size) -> Int) -> Text {
  if stated is :no { return "" }
  counts = @list(size => total(size) + if stated.is_wrong_for(size) { 1 } else { 0 })
  if @lists % 2 == 0 { " ({counts} sts)" } else { " — {counts} sts" }
}

fn Stated.is_wrong_for(self, size: Size) -> Bool { self is :wrongly_for(wrong) and wrong == size }

fn numbers_of(noun: Str, rows: [Working]) -> Text {
  first = rows[0].number
  if rows.size == 1 { "{noun} {first}" } else { "{noun}s {first}-{first + rows.size - 1}" }
}

fn Typist.write(edit self, design: Design) -> Text {
  noun = if design.in_rounds { "Rnd" } else { "Row" }
  jobs = design.jobs(0)
  numbered = jobs[..design.numbered.size].flat_map(job => job.rows)
  var lines = List<Text>()
  for at, line in design.numbered {
    lines.push("{numbers_of(noun, jobs[at].rows)}: {@row(line.row)}")
  }

  for line in design.later {
    lines.push(match line {
      :repeat(choice, again, _) => "Repeat {numbers_of(noun, choice.of(numbered))} {@list(size => again[size], gap: "")} more times"
      :to_length(choice) =>
        "Repeat {numbers_of(noun, choice.of(numbered))} for {@list(size => 10 + size, gap: "")} cm"
      :next(row, times, _) => "Next {@list(size => times[size], gap: "")} {noun}s: {@row(row)}"
      :unlabelled(row) => @row(row)
    })
  }

  names = List.filled_by(@size_count, size => "Z{size}")
  outcomes = List.filled_by(@size_count, size => knit_size(design, size))
  var text = "Sizes: {names.join(", ")}\nCast on {@list(size => design.cast_on[size])}"
  for at, line in lines {
    // Any count will do for a line that the knitter didn't reach.
    stated = @stated(jobs[at].stated, size => outcomes[size].get(at)?.after.total() else 0)
    text.add("\n{line}{stated}")
  }

  text
}

fn counted(design: Design, retyping: Retyping? = none) -> Pattern {
  var typist = Typist { size_count: design.size_count, retyping }
  Pattern.new(typist.write(design))
}

// `repeats` is how many times the latest row's middle was worked.
data Knitter { left: Int, right: Int = 0, faces_right_side: Bool = true, repeats: Int = 0 }

fn Knitter.total(self) -> Int { @left + @right }

// Returns false if the stitches run out.
fn Knitter.knit(edit self, steps: [Move]) -> Bool {
  for move in steps {
    if @left < move.takes { return false }
    @left -= move.takes
    @right += move.gives
  }

  true
}

// Returns false if the row doesn't come out even.
fn Knitter.knit_row(edit self, row: WrittenRow, size: Size) -> Bool {
  if not @knit(spelled_out(row.before, size)) { return false }
  if row.middle is not :nothing {
    (once, last) = (moves(row.repeated(), size), row.last(size))
    @repeats = 0
    while @left > last {
      if not @knit(once) { return false }
      @repeats += 1
    }

    if @left != last { return false }
  }

  if not @knit(spelled_out(row.after, size)) { return false }
  if row.ending is :full and @left > 0 { return false }
  if row.ending is :wrap(_) and @left == 0 { return false }
  (@left, @right) = (@right, @left)
  true
}

fn works(row: WrittenRow, size: Size, stitches: Int) -> Bool {
  var knitter = Knitter { left: stitches }
  knitter.knit_row(row, size)
}

// The stitches that are spare after as many repeats as fit. It's negative if there are too few.
fn remainder(row: WrittenRow, size: Size, stitches: Int) -> Int {
  edges = spelled_out(row.before + row.after, size).sum(move => move.takes)
  if row.middle is :nothing {
    return stitches - edges - if row.ending is :wrap(_) { 1 } else { 0 }
  }

  stride = moves(row.repeated(), size).sum(move => move.takes)
  var spare = stitches - spelled_out(row.before, size).sum(move => move.takes) - row.last(size)
  while spare >= stride { spare -= stride }
  spare
}

// Rows that double the count soon make more stitches than can be knitted one at a time.
const widest = 5000

type Verdict =
  | fine
  | no_stitches
  | uneven(Working, stitches: Int)
  | misstated
  | changes_count
  | follows_short_row(unworked: Int)
  | ends_short
  | too_wide

fn Knitter.knit_job(edit self, job: Job, size: Size) -> Verdict {
  if @total() == 0 { return :no_stitches }

  start = self
  for working in job.rows {
    stitches = @left
    if stitches > widest { return :too_wide }
    if not @knit_row(working.row, size) { return :uneven(working, stitches) }
    @faces_right_side = working.is_full_round() or not @faces_right_side
  }

  if job.is_to_length and (@left, @right) != (start.left, start.right) {
    if start.right > 0 { return :follows_short_row(start.right) }
    return if @total() == start.total() { :ends_short } else { :changes_count }
  }

  if job.stated.is_wrong_for(size) { :misstated } else { :fine }
}

data Outcome { starts_on_right_side: Bool, verdict: Verdict, after: Knitter }

// Knits each line after the cast-on, and stops at the first that goes wrong.
fn knit_size(design: Design, size: Size) -> List<Outcome> {
  var knitter = Knitter { left: design.cast_on[size] }, outcomes = List<Outcome>()
  for at, job in design.jobs(size) {
    is_repeat = design.later.get(at - design.numbered.size) is some(:repeat(..) | :to_length(_))
    if not is_repeat and job.rows.any(working => working.is_round) {
      knitter.faces_right_side = true
    }

    starts_on_right_side = knitter.faces_right_side
    verdict = knitter.knit_job(job, size)
    if job.is_to_length and not job.rows.any(working => working.is_full_round()) {
      knitter.faces_right_side = starts_on_right_side
    }

    outcomes.push(Outcome { starts_on_right_side, verdict, after: knitter })
    if verdict is not :fine { break }
  }

  outcomes
}

fn expect_misfit(misfit: Misfit, row: WrittenRow, size: Size, stitches: Int) {
  over = remainder(row, size, stitches)
  reach = over.abs() + 200
  nearby = List.filled_by(2 * reach, at => stitches - reach + at).filter(count => count > 0)
  expect misfit.over == over
  expect misfit.fewer == nearby.last_where(count => count < stitches and works(row, size, count))
  expect misfit.more == nearby.first_where(count => count > stitches and works(row, size, count))
}

fn expect_outcome(line: Line, outcome: Outcome, size: Size) {
  (trouble, knitter) = (line.tally.trouble, outcome.after)
  expect line.is_knitted() and (line.side is :right) == outcome.starts_on_right_side
  match outcome.verdict {
    :fine => {
      expect trouble is none
      expect line.tally.after?.ahead == knitter.left and line.tally.after?.behind == knitter.right
    }
    :too_wide => {}
    :no_stitches => expect trouble == :no_stitches
    :changes_count => expect trouble == :length_changes_count
    :follows_short_row(unworked) => expect trouble == :length_after_short_row(unworked)
    :ends_short => expect trouble == :length_ends_short
    :misstated => expect trouble == :misstated(knitter.total() + 1, knitter.total())
    :uneven(working, stitches) => {
      some(:uneven(found, at)) = trouble else panic("the line should be refused")
      is_one_row = line.meaning is :understood(:rows(label, _)) and label.times == 1
      expect at
        == if is_one_row { none } else { RowOfPass { row: working.number, pass: working.pass } }
      expect found.stitches == stitches
      expect_misfit(found.misfit, working.row, size, stitches)
    }
  }
}

test "the counts, the first problem and the nearest counts agree with a knitter's" (
  design: Design,
) {
  sizes = counted(design).sizes
  expect sizes.size == design.size_count
  for size, sized in sizes {
    for at, outcome in knit_size(design, size) {
      expect_outcome(sized.lines[at + 2], outcome, size)
    }
  }
}

test "editing one size's number changes nothing in another size" (
  design: Design,
  position: u8,
  number: u64?,
) {
  var typist = Typist { size_count: design.size_count }
  before = Pattern.new(typist.write(design))
  edited = each(0..design.size_count)
  text = if number is some(n) { "{n}" } else { "" }
  after = counted(design, Retyping { size: edited, position: position % typist.lists, text })
  for size in 0..design.size_count {
    if size != edited { expect after.sizes[size] == before.sizes[size] }
  }
}

// Each row's symbols, and each count in turn.
fn fabric(size: SizedPattern) -> (List<List<Char?>>, List<Needles?>) {
  rows = size.lines.filter_map(line => ChartRow.of(line))
  symbols =
    rows.map(row => List.filled_by(min(row.width(), widest), column => row.cell(column)?.symbol))
  var counts = size.lines.map(line => line.tally.after)
  counts.dedup()
  (symbols, counts)
}

test "an exported size adds up, and knits the same fabric" (design: Design) {
  for size in counted(design).sizes.filter(size => size.first_problem() is none) {
    [exported] = Pattern.new(simple_pattern.write(size)).sizes else panic("it has one size")
    expect exported.first_problem() is none and fabric(exported) == fabric(size)
  }
}

// Whether it has a middle that's more than one k, p, sl or bo.
fn WrittenRow.is_worth_counting(self, size: Size) -> Bool {
  moves(@repeated(), size) is not [] | [Move { takes: 1, gives: 0 | 1 }]
}

test "an export gives the numbers of times that a knitter works" (design: Design) {
  for size, sized in counted(design).sizes {
    jobs = design.jobs(size)[..knit_size(design, size).count(line => line.verdict is :fine)]
    var knitter = Knitter { left: design.cast_on[size] }, worked = TimesWorked {}
    for at, job in jobs {
      is_repeat = design.later.get(at - design.numbered.size) is some(:repeat(..) | :to_length(_))
      for working in job.rows {
        expect knitter.knit_row(working.row, size)
        if not working.row.is_worth_counting(size) { continue }

        written_in = if is_repeat {
          jobs.find_where(earlier => earlier.rows.any(row => row.number == working.number))
            else panic("it's one of the numbered rows")
        } else {
          at
        }

        worked.note(written_in + 1, knitter.repeats)
      }
    }

    // These are the cast-on, and the lines before the first problem.
    worked.expect_in_export(sized.lines[1..jobs.size + 2].map(line => line.text[..]))
  }
}
