// Works out what each of one size's lines asks for, before anything is counted.
import ./count { TooLarge }
import ./instruction { Label }
import ./line { Meaning, Parsed }
import ./passes { Block }
import ./repeated_rows { are_blocks_for, blocks_for }
import ./row { Row, exact_shape }
import ./side_rules { turn_of }
import ./sides { Side }
import ./sizes { SizedLine }
import ./stitches { Stitch }
import ./stops { Sides }
import ./tally { Task }
import ./words { Unreadable }

// The line that names the sizes, and what's wrong with this size's name.
pub data Heading { line: Size, complaint: Text? }

pub spec fn is_read_from(meaning: Meaning, line: SizedLine) -> Bool {
  opaque

  :understood(found) = meaning else return meaning is :unreadable(_)
  line.problem is none and any own: List<Stitch> {
    instruction.parse(line.text, own) returns same and same == found
  }
}

spec fn is_rows_task(task: Task, label: Label, written: Row) -> Bool {
  match task {
    :row(shape, stated) =>
      label.times == 1 and exact_shape(written) == shape and stated == written.stated
    :passes([block], 1, stated) => block.times == label.times
      and block.number == (label.numbers?.first else 1)
      and exact_shape(written) == block.shape
      and stated == written.stated
    else => false
  }
}

// Whether the task is the one for what a line was read as.
pub spec fn is_task_for(task: Task, meaning: Meaning, side: Side, above: [Meaning]) -> Bool {
  opaque

  match meaning {
    :unreadable(_) => task is :nothing | :unknown
    :size_names | :understood(:note | :define(_)) => task is :nothing
    :understood(:cast_on(stitches)) => task == :cast_on(stitches)
    :understood(:finish) => task is :finish
    :understood(:rows(label, written)) => is_rows_task(task, label, written)
    :understood(:repeat(numbers, :times(times, stated), is_round)) => task
        is :passes(blocks, passes, said)
      and passes == times
      and said == stated
      and are_blocks_for(blocks, numbers, is_round, above)
    :understood(:repeat(numbers, :to_length(ends_on), is_round)) => task
        is :to_length(blocks, sides)
      and sides == ends_on.map(last => Sides { first: side, last })
      and are_blocks_for(blocks, numbers, is_round, above)
  }
}

pub spec fn has_right_tasks(lines: [Parsed]) -> Bool {
  every at, line in lines {
    is_task_for(line.task, line.meaning, line.side, lines[..at].map(earlier => earlier.meaning))
  }
}

pub fn parse_all(lines: [SizedLine], heading: Heading?) -> List<Parsed> {
  claim result.size == lines.size
  claim has_right_tasks(result)
  claim every at, line in result { at == heading?.line or is_read_from(line.meaning, lines[at]) }

  var parsed = List<Parsed>(), own = List<Stitch>()
  for at, line in lines {
    invariant parsed.size == at and has_right_tasks(parsed)

    // Only the heading isn't read as an instruction.
    invariant every done, earlier in parsed {
      done == heading?.line or is_read_from(earlier.meaning, lines[done])
    }

    if heading is some(found) and found.line == at {
      complaint = found.complaint else line.problem.map(problem => problem.message())
      parsed.push(Parsed {
        meaning: if complaint is some(text) { :unreadable(text) } else { :size_names },
        side: side_after(parsed),
      })

      continue
    }

    next = parse(line, own, parsed) catch e {
      message: Text = match e {
        Unreadable(reason) => reason.message
        TooLarge(_) => "These numbers are too large to count."
        TooDeep(_) => "There are too many repeats inside one another."
      }

      // A mistake in a note can't affect the count.
      is_note = instruction.cut_note(line.text).0.is_blank() and line.text.contains("#")
      task: Task = if is_note { :nothing } else { :unknown }
      Parsed { meaning: :unreadable(message), task, side: side_after(parsed) }
    }

    if next.meaning is :understood(:define(stitch)) { own.push(stitch) }
    parsed.push(next)
  }

  parsed
}

fn parse(line: SizedLine, own: [Stitch], above: [Parsed]) -> Parsed {
  claim if succeeds { is_read_from(result.meaning, line) }
  claim if succeeds {
    is_task_for(result.task, result.meaning, result.side, above.map(earlier => earlier.meaning))
  }

  // A row whose words and steps make sense always goes on to be counted.
  claim if line.problem is none
      and instruction.parse(line.text, own) returns read_as
      and read_as is :rows(_, steps)
      and steps.shape() returns _ {
    succeeds
  }

  if line.problem is some(problem) { fail Unreadable { message: problem.message() } }

  found = instruction.parse(line.text, own)
  side = side_rules.side_of(found, side_after(above))
  var parsed = Parsed { meaning: :understood(found), side }
  match found {
    :note | :define(_) => {}
    :cast_on(stitches) => parsed.task = :cast_on(stitches)
    :finish => parsed.task = :finish
    :rows(label, written) => {
      parsed.task = rows_task(label, written)
      parsed.turn = turn_of(label, written).times(label.times)
    }
    :repeat(numbers, passes, is_round) => {
      (blocks, turns) = blocks_for(numbers, is_round, above)
      parsed.task = match passes {
        :times(times, stated) => :passes(blocks, times, stated)
        :to_length(none) => :to_length(blocks, none)
        :to_length(some(last)) => :to_length(blocks, Sides { first: side, last })
      }

      parsed.turn = side_rules.turn_of_repeat(turns, passes)
      parsed.leaves_either_side = side_rules.leaves_either_side(turns, passes)
    }
  }

  parsed
}

fn rows_task(label: Label, written: Row) -> Task {
  claim if succeeds { is_rows_task(result, label, written) }

  shape = written.shape()
  if label.times == 1 { return :row(shape, written.stated) }
  :passes(
    [Block { number: label.numbers?.first else 1, shape, times: label.times }],
    1,
    written.stated,
  )
}

// The side that faces the knitter after these lines.
fn side_after(lines: [Parsed]) -> Side {
  last = lines.last() else return :right
  last.side.after(last.turn)
}
