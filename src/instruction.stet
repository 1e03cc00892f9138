// Reads one line of a pattern, after one size's numbers have been picked for it.
import ./count { Effect, to_count }
import ./length
import ./parse_row
import ./row { Row }
import ./row_words
import ./sides { Side }
import ./stitches { Stitch }
import ./words { Unreadable, Words }

pub data Numbers { first: Size, last: Size } where first <= last

pub Numbers is Shown {
  fn text(self) -> Text {
    if @first == @last { "{@first}" } else { "{@first}-{@last}" }
  }
}

// What comes before a row's colon, which a row needn't have. `times` is 4 for "Rows 3-6".
pub data Label {
  text: Text = "",
  numbers: Numbers? = none,
  times: Size = 1,
  is_round: Bool = false,
  side: Side? = none,
}

pub type Passes = times(Size, stated: Size?) | to_length(ends_on: Side?)

pub type Instruction =
  | note
  | define(Stitch)
  | cast_on(Size)
  | finish
  | rows(Label, Row)
  | repeat(Numbers, Passes, is_rounds: Bool)

// Returns a line's instruction, and the note that follows it, with its #.
pub fn cut_note(line: Str) -> (Str, Str) {
  at = line.bytes.find_or_end('#')
  (line[..at], line[at..])
}

// `own` has the stitches that the pattern has defined so far.
pub fn parse(line: Str, own: [Stitch]) -> Instruction {
  (text, note) = cut_note(line)
  var words = Words.new(text)
  if words.is_done() { return :note }
  if words.eat(["stitch"]) { return :define(definition(edit words, note)) }
  if words.eat(["repeat", "rep"]) { return repeat(edit words) }
  if cast_on(words) is some(stitches) { return :cast_on(stitches) }
  if is_finish(words) { return :finish }

  (label_text, steps) = text.cut(':')
  if steps is none and not words.sees(row_words.all) {
    return :rows(Label {}, parse_row.parse(edit words, own))
  }

  if steps is none {
    fail Unreadable { message: "A row's number needs a colon after it." }
  }

  label = parse_label(label_text)
  words = Words.new(text, label_text.size + 1)
  :rows(label, parse_row.parse(edit words, own))
}

// A stitch with such a name would be misread wherever an export put it first, or out of brackets.
fn is_reserved(name: Str) -> Bool {
  name is "stitch" | "rep" | "repeat" | "then" | "turn" | "w&t" | "psso" | "p2sso"
    or row_words.all.has(name)
}

// Reads the rest of "Stitch nupp: uses 1, makes 1".
fn definition(edit words: Words, note: Str) -> Stitch {
  name = words.word("the stitch's name")
  if words.sees_number() {
    fail Unreadable { message: "A stitch's name can't end in a digit." }
  }

  if stitches.find(name, []) is not none {
    fail Unreadable { message: "“{name}” is a standard stitch, so give yours another name." }
  }

  if is_reserved(name) {
    fail Unreadable { message: "“{name}” already has a meaning, so give your stitch another name." }
  }

  words.need(":")
  words.need("uses")
  used = words.number()
  words.need(",")
  words.need("makes")
  made = words.number()
  words.finish()
  stitches.defined(name, Effect { used, made }, note.trim_prefix("#").trim())
}

// A line such as "Cast on 5, k to end" has more to it, and is a row.
fn cast_on(take words: Words) -> Size? {
  if not parse_row.eat_cast_on(edit words) { return none }
  stitches = words.number()
  _ = words.eat_unit()
  if words.is_at_full_stop() { stitches } else { none }
}

// For a line that can't be read. One that goes on after a comma is taken for a row.
pub fn is_meant_as_cast_on(line: Str) -> Bool {
  var words = Words.new(cut_note(line).0)
  if not parse_row.eat_cast_on(edit words) { return false }

  while not words.is_done() and not words.sees(["(", "[", ",", ";"]) { _ = words.skip() }
  not words.sees([",", ";"])
}

const finishing_words: [Str] = ["all", "the", "remaining", "rem", "loosely", "knitwise", "purlwise"]

fn is_finish(take words: Words) -> Bool {
  if not (parse_row.eat_bind_off(edit words)
      or words.eat_phrase(["fasten", "off"])
      or words.eat(["hold"])) {
    return false
  }

  while words.eat(finishing_words) or words.eat_unit() {}
  _ = words.eat_phrase(["in", "pattern"]) or words.eat_phrase(["in", "rib"])
  words.is_at_full_stop()
}

// Reads the rest of "Repeat rows 1-4 3 more times" or "Repeat row 2 for 10 cm".
fn repeat(edit words: Words) -> Instruction {
  is_rounds = eat_row_or_round(edit words)
  numbers = parse_numbers(edit words)
  _ = words.eat([","])
  if words.eat(["for", "until"]) {
    return :repeat(numbers, :to_length(length.read(edit words, numbers.last)), is_rounds)
  }

  times = parse_row.times_written(edit words, is_again: true) else 1
  _ = words.eat([",", "."])
  stated = parse_row.stated_count(edit words)
  words.finish()
  :repeat(numbers, :times(times, stated), is_rounds)
}

// Returns true for a round.
fn eat_row_or_round(edit words: Words) -> Bool {
  if words.eat(row_words.for_rounds) { return true }
  if not words.eat(row_words.for_rows) { fail words.expected("“row” or “round”") }
  false
}

fn parse_numbers(edit words: Words) -> Numbers {
  first = words.number()
  last = if words.eat(["-", "–", "to"]) { words.number() } else { first }
  if last < first {
    fail Unreadable { message: "Row {last} can't come after row {first}." }
  }

  Numbers { first, last }
}

// Other words, as in "Every other row", could mean that it's worked more than once.
const row_names: [Str] = ["next", "setup", "last", "final", "increase", "inc", "decrease", "dec"]

// Reads "Row 3 (RS)", "Rounds 1-6", "Next 2 rows" or "Set-up row".
fn parse_label(text: Str) -> Label {
  var words = Words.new(text), label = Label { text: text.trim() }
  if words.eat(row_names) or words.eat_phrase(["set", "-", "up"]) {
    if words.sees_number() { label.times = words.number() }
    label.is_round = eat_row_or_round(edit words)
  } else if words.sees(row_words.all) {
    label.is_round = eat_row_or_round(edit words)
    numbers = parse_numbers(edit words)
    label.numbers = numbers
    label.times = to_count(numbers.last - numbers.first + 1)
  } else {
    fail Unreadable { message: "“{label.text}” isn't a row's name. A note begins with #." }
  }

  if words.eat_phrase(["(", "rs", ")"]) { label.side = :right }
  if words.eat_phrase(["(", "ws", ")"]) { label.side = :wrong }
  if not words.is_done() { fail words.expected("“(RS)”, “(WS)” or a colon") }
  label
}
