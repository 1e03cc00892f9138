// Writes one size's pattern for a knitter: one number everywhere, how many times a repeat goes,
// nothing that's worked no times, a count after every row, and a key to the abbreviations. The
// editor can read it back.
import ./instruction { Instruction, Numbers }
import ./line { Line, Meaning }
import ./pattern { SizedPattern }
import ./repeat_times
import ./row { Action, Row, Step, sts }
import ./row_words
import ./stitches { Term }

part proofs/simple_pattern

// The first line that keeps a size from being exported.
pub data NotReady { line: Size }

pub fn write(size: SizedPattern) -> Text {
  // Only a size with no problem on any line is exported, and every such size is.
  claim succeeds == every line in size.lines {
    line.meaning is not :unreadable(_) and line.tally.trouble is none
  }

  // It begins with each line that's written for this size, in order.
  claim if succeeds {
    result.starts_with(
      with_numbers(size.lines).filter_map(line => write_line(line, size.name)).join("\n").trim_end()
    )
  }

  if size.first_problem() is some(line) { fail NotReady { line } }

  numbered = with_numbers(size.lines)
  lines = numbered.filter_map(line => write_line(line, size.name))
  "{lines.join("\n").trim_end()}\n{key(numbered)}"
}

// The lines as they'd be read if the designer had typed how many times each repeat goes.
fn with_numbers(lines: [Line]) -> List<Line> {
  // Nothing changes but a row's steps, and only by the number that was found for that row.
  claim result.size == lines.size and every at, line in lines {
    if line.meaning is :understood(:rows(label, written))
        and repeat_times.find(lines)[at] is some(times) {
      result[at] == Line { ..line, meaning: :understood(:rows(label, with_number(written, times))) }
    } else {
      result[at] == line
    }
  }

  numbers = repeat_times.find(lines)
  List.filled_by(lines.size, at => {
    line = lines[at]
    :understood(:rows(label, written)) = line.meaning else return line
    times = numbers[at] else return line
    Line { ..line, meaning: :understood(:rows(label, with_number(written, times))) }
  })
}

fn with_number(written: Row, times: Size) -> Row {
  // The knitter works the same stitches in the same order, and turns as before.
  claim if written.repeat is some(open) and not is_plain(open.step) {
    result == Row { before: result.before, ending: written.ending, stated: written.stated }
      and spelled_out(result.before)
        == spelled_out(written.before)
          + over_and_over(spelled_out([open.step]), times)
          + spelled_out(written.after)
  } else {
    result == written
  }

  repeat = written.repeat else return written
  if is_plain(repeat.step) { return written }

  counted = repeat.step.repeated(times)
  proof spelling_adds_up(written.before + [counted], written.after)
  Row { ..written, before: written.before + [counted] + written.after, repeat: none, after: [] }
}

// Whether it's written as a k, p, sl or bo with no number, which nobody wants to count.
fn is_plain(step: Step) -> Bool {
  [only] = simplified([step]) else return false
  only.times == 1 and only.action is :stitch(stitch, _) and stitch.is_plain()
}

spec fn is_worked_no_times(meaning: Meaning) -> Bool {
  (meaning is :understood(:rows(label, _)) and label.times == 0)
    or meaning is :understood(:repeat(_, :times(0, _), _))
}

// Whether an exported line gives what was `found` in the size's `own` line, and the count it
// leaves.
spec fn says(text: [u8], found: Instruction, own: Str, count: Int) -> Bool {
  unit = if count == 1 { "st" } else { "sts" }
  match found {
    :note | :define(_) | :finish | :repeat(_, :to_length(_), _) => text == own.trim_end()
    :cast_on(_) => text.starts_with("Cast on {count} {unit}")
    :rows(label, written) => {
      colon = if label.text.is_empty() { "" } else { ": " }
      if write_row(written) returns steps {
        text.starts_with("{label.text}{colon}{steps} ({count} {unit})")
      }
    }
    :repeat(numbers, :times(times, _), is_rounds) => {
      noun = if is_rounds { "round" } else { "row" }
      rows = if numbers.first == numbers.last {
        " {numbers.first}"
      } else {
        "s {numbers.first}-{numbers.last}"
      }

      again = if times == 1 { "once more" } else { "{times} more times" }
      text.starts_with("Repeat {noun}{rows}, {again} ({count} {unit})")
    }
  }
}

// Returns none for a line that this size doesn't work.
fn write_line(line: Line, size_name: Str) -> Text? {
  claim (result is none) == is_worked_no_times(line.meaning)
  claim if result is some(said)
      and line.meaning is :understood(found)
      and line.tally.after is some(left) {
    says(said, found, line.text, left.total())
  }

  // Every line that's exported keeps its note.
  claim if result is some(said) {
    said == line.text.trim_end() or said.ends_with(instruction.cut_note(line.text).1.trim_end())
  }

  :understood(found) = line.meaning else return with_note("# Size {size_name}", line)
  count = sts(line.tally.after?.total() else panic("only a problem loses the count"))
  text: Text = match found {
    :note | :define(_) | :finish | :repeat(_, :to_length(_), _) => return line.text.trim_end()
    :rows(label, _) if label.times == 0 => return none
    :repeat(_, :times(0, _), _) => return none
    :cast_on(_) => "Cast on {count}"
    :rows(label, written) => {
      heading = if label.text.is_empty() { "" } else { "{label.text}: " }
      "{heading}{write_row(written)} ({count})"
    }
    :repeat(numbers, :times(times, _), is_rounds) => {
      again = if times == 1 { "once more" } else { "{times} more times" }
      "Repeat {write_numbers(numbers, is_rounds)}, {again} ({count})"
    }
  }

  with_note(text, line)
}

fn with_note(text: Str, line: Line) -> Text {
  note = instruction.cut_note(line.text).1.trim_end()
  if note.is_empty() { text } else { "{text}  {note}" }
}

fn write_numbers(numbers: Numbers, is_rounds: Bool) -> Text {
  noun = row_words.noun(is_rounds)
  if numbers.first == numbers.last { "{noun} {numbers}" } else { "{noun}s {numbers}" }
}

fn write_row(written: Row) -> Text {
  before = simplified(written.before)
  var parts: List<Text> = [row.written(before)]
  if written.repeat is some(repeat) {
    once = row.written_to_run_on(simplified([repeat.step]), follows_step: not before.is_empty())
    stop: Text = match repeat.last {
      0 => "end"
      1 => "last st"
      last => "last {last} sts"
    }

    parts.push("{once} to {stop}")
  }

  parts.push(row.written(simplified(written.after)))
  parts.push(match written.ending {
    :full => ""
    :turn => "turn"
    :wrap_and_turn => "w&t"
  })

  // A row that works nothing still turns the work, and may be repeated, so it can't be left out.
  parts.retain(part => not part.is_empty())
  if parts.is_empty() { "k0" } else { parts.join(", ") }
}

// A part that runs to a marker has its stitches between a `begin_part` and an `end_part`.
spec type Spelled = stitch(Action) | begin_part | end_part(gap: Size)

// Each stitch and marker step that's worked, in order, with how it's worked.
spec fn spelled_out(steps: [Step]) -> [Spelled] {
  last = steps.last() else return []
  once: [Spelled] = match last.action {
    :stitch(..) => [:stitch(last.action)]
    :group(inner) => spelled_out(inner)
    :to_marker(inner, gap) => [Spelled.begin_part] + spelled_out(inner) + [Spelled.end_part(gap)]
  }

  spelled_out(steps[..steps.size - 1]) + over_and_over(once, last.times)
}

spec fn over_and_over(once: [Spelled], times: Int) -> [Spelled] {
  claim if once.size == 0 { result.size == 0 }

  if times <= 0 { [] } else { over_and_over(once, times - 1) + once }
}

// Drops what's worked no times, unwraps what's worked once, and joins "k2, k3" into "k5".
fn simplified(steps: [Step]) -> List<Step> {
  claim spelled_out(result) == spelled_out(steps)

  var kept = List<Step>()
  for at, step in steps {
    invariant spelled_out(kept) == spelled_out(steps[..at])

    proof spelling_adds_up(steps[..at], [step])
    if step.times == 0 { continue }
    if step.action is :to_marker(repeated, gap) {
      kept.push(Step { ..step, action: :to_marker(simplified(repeated), gap) })
      continue
    }

    :group(inner) = step.action else {
      push_joined(edit kept, step)
      continue
    }

    inside = simplified(inner)
    if step.times == 1 {
      for done, part in inside {
        invariant spelled_out(kept) == spelled_out(steps[..at]) + spelled_out(inside[..done])

        proof spelling_adds_up(inside[..done], [part])
        push_joined(edit kept, part)
      }
    } else if not inside.is_empty() {
      kept.push(Step { ..step, action: :group(inside) })
    }
  }

  kept
}

fn push_joined(edit steps: List<Step>, step: Step) {
  claim spelled_out(steps) == spelled_out(old steps) + spelled_out([step])

  is_counted = step.action is :stitch(stitch, _) and stitch.takes_count
  if is_counted and edit steps.last() is some(previous) and previous.action == step.action {
    proof times_add_up([:stitch(step.action)], previous.times, step.times)
    previous.times += step.times
  } else {
    steps.push(step)
  }
}

const wrap = Term { name: "w&t", meaning: "wrap the next stitch, and turn" }

fn key(lines: [Line]) -> Text {
  var meanings = Map<(Text, Bool), Text>()
  for line in lines {
    :understood(:rows(label, written)) = line.meaning else continue
    if label.times == 0 { continue }

    var terms = row.terms(row.worked(written.steps()))
    if written.ending is :wrap_and_turn { terms.push(wrap) }
    for term in terms { meanings[(term.name, term.is_manner)] = term.meaning }
  }

  if meanings.is_empty() { return "" }
  entries = meanings.keys().sorted().map(term => "# {term.0}: {meanings[term]}\n")
  "\n# Abbreviations\n{entries.join("")}"
}
