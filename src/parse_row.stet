// Reads the steps of a row, such as "k2, (yo, k2tog) to last 2, k2".
import ./count { to_count }
import ./row { Action, OpenRepeat, Row, Step }
import ./stitches { Stitch }
import ./words { Unreadable, Words }

const separators: [Str] = [",", ";", ".", "then"]
const manners: [Str] = ["tbl", "wyif", "wyib", "kwise", "pwise", "knitwise", "purlwise"]

// Reads to the end of the line. `own` has the pattern's own abbreviations.
pub fn parse(edit words: Words, own: [Stitch]) -> Row {
  var row = Row {}
  starts_with_name = words.sees(["k", "p", "knit", "purl"])
  start = words.position()
  var names_one_stitch = false
  while not is_row_over(edit words, edit row) {
    match step_or_repeat(edit words, own) {
      :step(step) => if row.repeat is none { row.before.push(step) } else { row.after.push(step) }
      :repeat(repeat) => {
        if row.repeat is not none {
          fail Unreadable { message: "Only one part of a row can run “to end” or “to last”." }
        }

        row.repeat = repeat
      }
    }

    names_one_stitch = starts_with_name and words.position() == start + 1
  }

  if row == Row { stated: row.stated } { fail words.expected("a stitch") }
  words.finish()

  // "Knit" by itself means the whole row.
  if names_one_stitch and row.ending is :full and row.before.pop() is some(step) {
    row.repeat = OpenRepeat { step, last: 0 }
  }

  row
}

// Takes what may come between steps, and the turn and the count that may come after the last one.
fn is_row_over(edit words: Words, edit row: Row) -> Bool {
  skip_separators(edit words)
  if words.eat(["turn"]) {
    row.ending = :turn
  } else if words.eat(["w&t"]) or words.eat_phrase(["wrap", "and", "turn"]) {
    row.ending = :wrap_and_turn
  }

  skip_separators(edit words)
  row.stated = stated_count(edit words)
  words.is_done() or row.ending is not :full or row.stated is not none
}

fn skip_separators(edit words: Words) {
  while words.eat(separators) {}
}

// Reads "(38 sts)", "— 38 sts" and the like.
fn stated_count(edit words: Words) -> Size? {
  has_opener = words.sees(["(", "[", "-", "–", "—", "="])
  if not words.sees_number(if has_opener { 1 } else { 0 }) { return none }

  closer = opened_bracket(edit words)
  if closer is none { _ = words.eat(["-", "–", "—", "="]) }
  stated = words.number()
  if not words.eat_unit() { fail words.expected("“sts” after the count {stated}") }
  if closer is some(mark) { words.need(mark) }
  stated
}

// Takes an opening bracket if one comes next, and returns the one that closes it.
fn opened_bracket(edit words: Words) -> Text? {
  if words.eat(["("]) { ")" } else if words.eat(["["]) { "]" } else { none }
}

type Part = step(Step) | repeat(OpenRepeat)

fn step_or_repeat(edit words: Words, own: [Stitch]) -> Part {
  max_depth 100  // Far beyond what a knitter could follow, and well within the stack.

  start = words.position()
  var once = if opened_bracket(edit words) is some(closer) {
    steps = group(edit words, own, [closer])
    words.need(closer)
    Step { action: :group(steps), times: 1, span: words.span_since(start) }
  } else {
    one_stitch(edit words, own)
  }

  if until_last(edit words) is some(last) {
    once.span = words.span_since(start)
    return :repeat(OpenRepeat { step: once, last })
  }

  times = times_written(edit words) else return :step(once)
  action: Action = if once.times == 1 { once.action } else { :group([once]) }
  :step(Step { action, times, span: words.span_since(start) })
}

// Reads steps up to one of `closers`, which it doesn't take.
fn group(edit words: Words, own: [Stitch], closers: [Str]) -> List<Step> {
  var steps = List<Step>()
  while steps.is_empty() or not (words.sees(closers) or words.is_done()) {
    :step(step) = step_or_repeat(edit words, own) else fail Unreadable {
      message: "“To end” and “to last” can't be used inside another repeat.",
    }

    steps.push(step)
    skip_separators(edit words)
  }

  steps
}

fn one_stitch(edit words: Words, own: [Stitch]) -> Step {
  start = words.position()
  name: Text = if eat_bind_off(edit words) {
    "bo"
  } else if eat_cast_on(edit words) {
    "co"
  } else {
    words.word("a stitch")
  }

  stitch = stitches.find(name, own)
    else fail Unreadable { message: "“{name}” isn't a stitch that the editor knows." }

  var times: Size = 1
  if stitch.takes_count and words.sees_number() and not words.sees(["time", "times"], 1) {
    times = words.number()
    _ = words.eat_unit()
  }

  var manner = ""
  while words.sees(manners) { manner.add(" {words.word("how to work it")}") }
  Step { action: :stitch(stitch, manner), times, span: words.span_since(start) }
}

pub fn eat_cast_on(edit words: Words) -> Bool {
  words.eat(["co"]) or words.eat_phrase(["cast", "on"])
}

pub fn eat_bind_off(edit words: Words) -> Bool {
  words.eat(["bo"]) or words.eat_phrase(["bind", "off"]) or words.eat_phrase(["cast", "off"])
}

// Reads "to last 2 sts" or "to end", and returns how many stitches it stops short.
fn until_last(edit words: Words) -> Size? {
  if words.eat(["across", "around", "all"]) {
    _ = words.eat_unit()
    return 0
  }

  if not words.eat(["to"]) { return none }
  _ = words.eat(["the"])
  if words.eat(["end"]) {
    _ = ["row", "round", "rnd"].any(name => words.eat_phrase(["of", name]))
    return 0
  }

  if not words.eat(["last"]) { fail words.expected("“end” or “last”") }
  if words.eat_unit() { return 1 }
  last = words.number()
  _ = words.eat_unit()
  last
}

// Reads "3 times", "x3" or "twice".
pub fn times_written(edit words: Words) -> Size? {
  if words.eat(["once"]) { return 1 }
  if words.eat(["twice"]) { return 2 }
  if words.eat(["x", "×"]) { return words.number() }
  if not (words.sees_number() and words.sees(["time", "times"], 1)) { return none }

  times = words.number()
  _ = words.eat(["time", "times"])
  times
}
