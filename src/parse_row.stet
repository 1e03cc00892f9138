// Reads the steps of a row, such as "k2, (yo, k2tog) to last 2, k2".
import ./count { to_count }
import ./row { Action, OpenRepeat, Row, Step }
import ./row_words
import ./sizes { Span }
import ./stitches { Manner, Stitch }
import ./words { Unreadable, Words }

const separators: [Str] = [",", ";", ".", "then"]
const manner_names: List<Str> = Manner.all.map(manner => manner.name)

// Reads to the end of the line. `own` has the pattern's own abbreviations.
pub fn parse(edit words: Words, own: [Stitch]) -> Row {
  var parsed = Row {}, ends_in_bare_name = false
  while not is_row_over(edit words, edit parsed) {
    name_end = end_of_bare_name(words)
    add_part(edit words, own, edit parsed)
    ends_in_bare_name = words.position() == name_end
  }

  if parsed == Row { stated: parsed.stated } { fail words.expected("a stitch") }
  words.finish()
  if not ends_in_bare_name { return parsed }

  // "Knit" by itself means the whole row.
  if parsed.repeat is none and parsed.before is [step] {
    return Row { ..parsed, before: [], repeat: OpenRepeat { step, last: 0 } }
  }

  // In a short row, no count would show that "sl1, purl" was meant to go further than one stitch.
  if parsed.ending is not :full {
    fail Unreadable { message: "Say how far to go before the turn, as in “k1” or “k to end”." }
  }

  parsed
}

// If "knit" or "purl" comes next, returns the position at which it would end if it had no number.
fn end_of_bare_name(words: Words) -> Size? {
  if not words.sees(["k", "p", "knit", "purl"]) { return none }
  var ahead: Size = 1
  while words.sees(manner_names, ahead) { ahead += 1 }
  words.position() + ahead
}

fn add_part(edit words: Words, own: [Stitch], edit parsed: Row) {
  (has_repeat, follows_step) = (parsed.repeat is not none, not parsed.before.is_empty())
  edit steps = if has_repeat { parsed.after } else { parsed.before }
  if not eat_pass_over(edit words, edit steps) {
    match step_or_repeat(edit words, own, follows_step) {
      :step(step) if has_repeat and row.runs_to_marker([step]) => fail Unreadable {
        message: "The part that runs “to end” or “to last” has to come after those that run to a marker.",
      }
      :step(step) => steps.push(step)
      :repeat(..) if has_repeat => fail Unreadable {
        message: "Only one part of a row can run “to end” or “to last”.",
      }
      :repeat(_, false) if follows_step => fail ask_for_brackets()
      :repeat(repeat, _) => parsed.repeat = repeat
    }
  }

  // Nor can a psso run on, or a step that has its number of times.
  if follows_step and run_on(edit words) is not none { fail ask_for_brackets() }
}

// "K1, p1 to end" could be rib, or one knit stitch and then purl.
fn ask_for_brackets() -> Unreadable {
  Unreadable {
    message: "Put brackets round what's repeated, as in “(k1, p1) to end” or “k1, (k2tog) to end”.",
  }
}

// Takes what may come between steps, and the turn and the count that may come after the last one.
fn is_row_over(edit words: Words, edit parsed: Row) -> Bool {
  skip_separators(edit words)
  if words.eat(["turn"]) {
    parsed.ending = :turn
  } else if words.eat(["w&t"]) or words.eat_phrase(["wrap", "and", "turn"]) {
    parsed.ending = :wrap_and_turn
  }

  skip_separators(edit words)
  parsed.stated = stated_count(edit words)
  words.is_done() or parsed.ending is not :full or parsed.stated is not none
}

fn skip_separators(edit words: Words) {
  while words.eat(separators) {}
}

// Reads "(38 sts)", "— 38 sts" and the like.
pub fn stated_count(edit words: Words) -> Size? {
  has_opener = words.sees(["(", "[", "-", "–", "—", "="])
  if not words.sees_number(if has_opener { 1 } else { 0 }) { return none }

  closer = opened_bracket(edit words)
  if closer is none { _ = words.eat(["-", "–", "—", "="]) }
  stated = words.number()
  if not words.eat_unit() { fail words.expected("“sts” after the count {stated}") }
  if closer is some(mark) { words.need(mark) }
  stated
}

// Takes an opening bracket if one comes next, and returns the one that closes it.
pub fn opened_bracket(edit words: Words) -> Text? {
  if words.eat(["("]) { ")" } else if words.eat(["["]) { "]" } else { none }
}

// A repeat is clear if it can't be taken to include the steps before it.
type Part = step(Step) | repeat(OpenRepeat, is_clear: Bool)

fn step_or_repeat(edit words: Words, own: [Stitch], follows_step: Bool) -> Part {
  max_depth 100  // Far beyond what a knitter could follow, and well within the stack.

  start = words.position()
  if words.eat(["*"]) { return starred(edit words, own, start) }

  (once, is_clear) = if opened_bracket(edit words) is some(closer) {
    steps = group(edit words, own, [closer])
    words.need(closer)
    (Step { action: :group(steps), times: 1, span: words.span_since(start) }, true)
  } else {
    one_stitch(edit words, own)
  }

  if run_on(edit words) is some(stop) {
    if stop is :before_marker(_) and follows_step and not is_clear { fail ask_for_brackets() }
    return running_to(stop, Step { ..once, span: words.span_since(start) }, is_clear)
  }

  times = times_written(edit words) else return :step(once)
  :step(Step { ..once.repeated(times), span: words.span_since(start) })
}

// Reads the rest of "*k1, p1; rep from * to end" or "*k1, p1* 3 times".
fn starred(edit words: Words, own: [Stitch], start: Size) -> Part {
  action: Action = :group(group(edit words, own, ["*", "rep", "repeat"]))
  is_closed = words.eat(["*"])
  skip_separators(edit words)
  says_repeat = words.eat(["rep", "repeat"])
  if not is_closed and not says_repeat { fail words.expected("“rep from *”") }
  if words.eat_phrase(["from", "*"]) { _ = words.eat_phrase(["to", "*"]) }

  if times_written(edit words, is_again: says_repeat) is some(times) {
    in_all = if says_repeat { to_count(times + 1) } else { times }
    return :step(Step { action, times: in_all, span: words.span_since(start) })
  }

  stop = run_on(edit words) else Stop.before_end(0)
  running_to(stop, Step { action, times: 1, span: words.span_since(start) }, is_clear: true)
}

// A part that runs to a marker is a step, so a row can have several, and can count them.
fn running_to(stop: Stop, take step: Step, is_clear: Bool) -> Part {
  if step.action is :group(inner) and row.runs_to_marker(inner) {
    fail Unreadable {
      message: "A repeat that works to a marker needs a number of times, as in “(k to m, sm) 3 times”.",
    }
  }

  match stop {
    :before_end(last) => :repeat(OpenRepeat { step, last }, is_clear)
    :before_marker(gap) =>
      :step(Step { span: step.span, times: 1, action: :to_marker([step], gap) })
  }
}

// "Psso" undoes a stitch that was slipped earlier, so it becomes one stitch with the steps since
// then. Returns false if it doesn't come next.
fn eat_pass_over(edit words: Words, edit steps: List<Step>) -> Bool {
  if not words.sees(["psso", "p2sso"]) { return false }

  start = words.position()
  word = words.word("psso")
  passed = if word == "psso" { 1 } else { 2 }
  nothing_to_pass = Unreadable {
    message: "“{word}” needs sl{passed} before it, and then a stitch to pass over.",
  }

  // The stitch that it goes over may have been slipped too, as in a buttonhole.
  over = steps.find_last_where(step => step.effect().made > 0) else fail nothing_to_pass
  slip = steps[..over].find_last_where(
    step => step.action is :stitch(stitch, _) and stitch.name == "sl"
  ) else fail nothing_to_pass
  merged = steps.split_off(slip)
  if merged[0].times < passed { fail nothing_to_pass }

  if row.runs_to_marker(merged) {
    fail Unreadable { message: "“{word}” can't pass a stitch over a part that runs to a marker." }
  }

  effect = row.effect_of(merged)
  inside = row.worked(merged)
  var stitch = stitches.passed_over(row.written(inside), row.terms(inside), effect, passed)
  if row.has_markers(inside) { stitch.marking = :inside }
  span = Span { start: merged[0].span.start, end: words.span_since(start).end }
  steps.push(Step { action: :stitch(stitch, []), times: 1, span })
  true
}

// Reads steps up to one of `closers`, which it doesn't take.
fn group(edit words: Words, own: [Stitch], closers: [Str]) -> List<Step> {
  var steps = List<Step>()
  while steps.is_empty() or not (words.sees(closers) or words.is_done()) {
    follows_step = not steps.is_empty()
    if not eat_pass_over(edit words, edit steps) {
      :step(step) = step_or_repeat(edit words, own, follows_step) else fail Unreadable {
        message: "“To end” and “to last” can't be used inside another repeat.",
      }

      steps.push(step)
    }

    if follows_step and run_on(edit words) is not none { fail ask_for_brackets() }
    skip_separators(edit words)
  }

  steps
}

// Also returns whether it's a plain stitch with no number.
fn one_stitch(edit words: Words, own: [Stitch]) -> (Step, Bool) {
  start = words.position()
  name: Text = if eat_bind_off(edit words) {
    "bo"
  } else if eat_cast_on(edit words) {
    "co"
  } else {
    words.word("a stitch")
  }

  stitch = stitches.find(name, own)
    else fail Unreadable { message: "“{name}” isn't a stitch that the editor knows." }

  if name == "m" and not words.sees_number() {
    fail Unreadable { message: "Write “m1” to make a stitch, or “pm” or “sm” for a marker." }
  }

  var times: Size = 1
  has_number = stitch.takes_count and words.sees_number() and not words.sees(["time", "times"], 1)
  if has_number { times = number_of_stitches(edit words) }

  var manners = List<Manner>()
  while Manner.all.first_where(manner => words.sees([manner.name])) is some(manner) {
    manners.push(manner)
    _ = words.skip()
  }

  is_bare = stitch.is_plain() and not has_number
  (Step { action: :stitch(stitch, manners), times, span: words.span_since(start) }, is_bare)
}

pub fn eat_cast_on(edit words: Words) -> Bool {
  words.eat(["co"]) or words.eat_phrase(["cast", "on"])
}

pub fn eat_bind_off(edit words: Words) -> Bool {
  words.eat(["bo"]) or words.eat_phrase(["bind", "off"]) or words.eat_phrase(["cast", "off"])
}

// Where a part that runs on stops, and how many stitches short of there.
type Stop = before_end(Size) | before_marker(Size)

// Reads "to end", "to last 2 sts", "to m" or "to 2 sts before m".
fn run_on(edit words: Words) -> Stop? {
  if words.eat(["across", "around", "all"]) {
    _ = words.eat_unit()
    return :before_end(0)
  }

  if not words.eat(["to"]) { return none }
  _ = words.eat(["the"])
  if words.eat(["end"]) {
    _ = row_words.singular.any(name => words.eat_phrase(["of", name]))
    return :before_end(0)
  }

  if words.eat(["last"]) {
    return :before_end(if words.eat_unit() { 1 } else { number_of_stitches(edit words) })
  }

  if eat_marker(edit words) { return :before_marker(0) }
  if not words.sees_number() { fail words.expected("“end”, “last” or “marker”") }
  gap = number_of_stitches(edit words)
  words.need("before")
  _ = words.eat(["the"])
  if not eat_marker(edit words) { fail words.expected("“marker”") }
  :before_marker(gap)
}

fn number_of_stitches(edit words: Words) -> Size {
  number = words.number()
  _ = words.eat_unit()
  number
}

fn eat_marker(edit words: Words) -> Bool {
  ["m", "marker"].any(name => words.eat([name]) or words.eat_phrase(["next", name]))
}

// Reads "3 times", "x3" or "twice". After the word "repeat", it may be "3 more times".
pub fn times_written(edit words: Words, is_again: Bool = false) -> Size? {
  times: Size = if words.eat(["once"]) {
    1
  } else if words.eat(["twice"]) {
    2
  } else if words.eat(["x", "×"]) {
    words.number()
  } else if words.sees_number() and (is_again or words.sees(["time", "times"], 1)) {
    number = words.number()
    _ = words.eat(["more"])
    if not words.eat(["time", "times"]) { fail words.expected("“times”") }
    number
  } else {
    return none
  }

  if is_again { _ = words.eat(["more"]) }
  times
}
