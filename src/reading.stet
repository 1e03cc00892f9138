// The pattern as one size reads it. This module never sees another size's numbers.
import ./count { TooLarge }
import ./instruction { Instruction, Label, Numbers, Side }
import ./passes { Block }
import ./row { Row }
import ./sizes { SizedLine }
import ./stitches { Stitch }
import ./tally { Tally, Task }
import ./words { Unreadable }

pub type Meaning = size_names | understood(Instruction) | unreadable(Text)

pub data Line {
  text: Text,
  meaning: Meaning,
  // The side that faces the knitter as the line begins.
  side: Side,
  tally: Tally,
  // The earlier line whose problem makes this one's count a guess, or loses it.
  doubt: Size?,
}

pub fn Line.has_problem(self) -> Bool { @meaning is :unreadable(_) or @tally.trouble is not none }

// Whether it's understood, and does something to the stitches.
pub fn Line.is_knitted(self) -> Bool {
  @meaning is :understood(:cast_on(_) | :finish | :rows(..) | :repeat(..))
}

// The line that names the sizes, and what's wrong with this size's name.
pub data Heading { line: Size, complaint: Text? }

// What's known of a line before anything is counted. `turns_over` is true if the other side faces
// the knitter afterwards.
data Parsed { meaning: Meaning, task: Task = :nothing, turns_over: Bool = false }

pub fn read(lines: [SizedLine], heading: Heading?) -> List<Line> {
  // No line is skipped, and each starts with the stitches that the one before it left.
  claim result.size == lines.size
  claim every at in 1..result.size { result[at].tally.before == result[at - 1].tally.after }

  parsed = parse_all(lines, heading)
  tallies = tally.tally_all(parsed.map(line => line.task))
  var counted = List<Line>(), side = Side.right, doubt: Size? = none
  for at, line in take parsed {
    invariant counted.size == at and every done in 0..at { counted[done].tally == tallies[done] }

    if line.task is :cast_on(_) { (side, doubt) = (:right, none) }
    if line.meaning is :understood(:rows(label, _)) and label.times > 0 {
      side = label.side else if label.is_round { :right } else { side }
    }

    tally = tallies[at]
    counted.push(Line { text: lines[at].text, meaning: line.meaning, side, tally, doubt })
    if line.turns_over {
      side = if side is :right { :wrong } else { :right }
    }

    if doubt is none and (tally.after is none or tally.trouble is some(:uneven(..))) { doubt = at }
  }

  counted
}

fn parse_all(lines: [SizedLine], heading: Heading?) -> List<Parsed> {
  claim result.size == lines.size

  var parsed = List<Parsed>(), own = List<Stitch>()
  for at, line in lines {
    if heading is some(found) and found.line == at {
      parsed.push(Parsed {
        meaning: if found.complaint is some(text) { :unreadable(text) } else { :size_names },
      })

      continue
    }

    next = parse(line, own, parsed) catch e {
      message: Text = match e {
        Unreadable(reason) => reason.message
        TooLarge(_) => "These numbers are too large to count."
        TooDeep(_) => "There are too many repeats inside one another."
      }

      // A mistake in a note can't affect the count.
      is_note = instruction.cut_note(line.text).0.is_blank() and line.text.contains("#")
      Parsed { meaning: :unreadable(message), task: if is_note { :nothing } else { :unknown } }
    }

    if next.meaning is :understood(:define(stitch)) { own.push(stitch) }
    parsed.push(next)
  }

  parsed
}

fn parse(line: SizedLine, own: [Stitch], above: [Parsed]) -> Parsed {
  if line.problem is some(problem) { fail Unreadable { message: describe(problem) } }

  found = instruction.parse(line.text, own)
  (task, turns_over) = match found {
    :note | :define(_) => (Task.nothing, false)
    :cast_on(stitches) => (Task.cast_on(stitches), false)
    :finish => (Task.finish, false)
    :rows(label, written) => (rows_task(label, written), turns(label, written, label.times))
    :repeat(numbers, passes, _) => {
      (blocks, is_odd) = blocks_for(numbers, above)
      match passes {
        :times(times, stated) => (Task.passes(blocks, times, stated), is_odd and times % 2 == 1)
        :to_length => (Task.to_length(blocks), false)
      }
    }
  }

  Parsed { meaning: :understood(found), task, turns_over }
}

fn describe(problem: sizes.Problem) -> Text {
  match problem {
    :missing_number => "A number is missing."
    :miscounted(found, 1) =>
      "A list has {found} numbers. Name the sizes first, as in “Sizes: S (M, L)”."
    :miscounted(found, expected) => "A list has {found} numbers, but there are {expected} sizes."
  }
}

fn rows_task(label: Label, written: Row) -> Task {
  shape = written.shape()
  if label.times == 1 { return :row(shape, written.stated) }
  :passes(
    [Block { number: label.numbers?.first else 1, shape, times: label.times }],
    1,
    written.stated,
  )
}

// Whether working a row this many times leaves the other side facing.
fn turns(label: Label, written: Row, times: Size) -> Bool {
  times % 2 == 1 and not (label.is_round and written.ending is :full)
}

// Finds the latest rows with these numbers, and whether one pass of them turns the work over.
fn blocks_for(wanted: Numbers, above: [Parsed]) -> (List<Block>, Bool) {
  var blocks = List<Block>(), last = wanted.last, turns_over = false, has_gap = false
  for line in reverse above {
    if line.meaning is :understood(:rows(label, written))
        and label.numbers is some(numbers)
        and numbers.first <= last <= numbers.last {
      // If something else is knitted between them, it isn't clear whether that's repeated too.
      // That includes the rest of this range.
      if has_gap or (not blocks.is_empty() and last < numbers.last) {
        fail Unreadable {
          message: "To be repeated, row {last} has to come just before row {last + 1}.",
        }
      }

      first = max(numbers.first, wanted.first)
      times = last - first + 1
      blocks.push(Block { number: first, shape: written.shape(), times })
      turns_over = turns_over != turns(label, written, times)
      if first == wanted.first { return (blocks.reversed(), turns_over) }
      last = first - 1
    } else if not blocks.is_empty() and line.task is not :nothing {
      has_gap = true
    }
  }

  fail Unreadable { message: "There's no row {last} above to repeat, or it can't be read." }
}
