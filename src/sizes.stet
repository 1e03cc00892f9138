// Numbers that differ by size, as in "40 (44, 48)" or "[40, 44, 48]".
//
// A line is split into shared text and lists of numbers before anything else reads it. Each size
// then gets a line of its own, with only its numbers, and is parsed, counted and exported from that
// alone. This is what keeps one size's edits away from the others.
import unicode

// A range of bytes in a line.
pub data Span { start: Size, end: Size }

// A caret at either edge counts as inside.
pub fn Span.touches(self, offset: Size) -> Bool { @start <= offset <= @end }

// One size's place in a list. Its text is empty while the number is missing.
pub data Slot { text: Text, span: Span }

pub type Piece = shared(Text) | numbers(List<Slot>, Span)

pub type Problem = miscounted(found: Size, expected: Size) | missing_number

// Fractions and decimals are for measurements in notes.
fn is_number_char(char: Char) -> Bool { char is '0'..='9' | '.' | '/' | '¼'..='¾' | '⅐'..='⅞' }

const openers = ascii_set("([")

pub fn split(line: Str, size_count: Size) -> List<Piece> {
  var pieces = List<Piece>(), done: Size = 0
  for at, byte in line.bytes {
    if not openers.has(byte) { continue }
    (slots, span) = list_at(line, done, at, size_count) else continue
    pieces.push(:shared(line[done..span.start]))
    pieces.push(:numbers(slots, span))
    done = span.end
  }

  pieces.push(:shared(line[done..]))
  pieces
}

// Reads the list whose bracket opens at `open`, with the number before it, which can't start before
// `earliest`. Only the commas decide how it's read, so it stays a list while a number is retyped.
fn list_at(line: Str, earliest: Size, open: Size, size_count: Size) -> (List<Slot>, Span)? {
  closer = if line[open] == '(' { ")" } else { "]" }
  (inside, rest) =
    unicode.split_prefix_where(line[open + 1..], char => is_number_char(char) or char is ',' | ' ')
  if not rest.starts_with(closer) { return none }

  end = open + inside.size + 2
  slots = slots_in(inside, open + 1)
  lead = number_before(line, earliest, open)
  has_lead = not lead.text.is_empty() and not lead.text.ends_with(".")

  // A lone number in brackets, such as a year, is usually just text.
  if slots.size == 1 and size_count != 2 and (size_count == 1 or not has_lead) { return none }

  // In "rows 1-2 [3, 4, 5] times", the 2 isn't a size's number.
  following = line[end..].trim_start()
  counts_times = lead.span.end < open and ["time", "more"].any(word => following.starts_with(word))
  takes_lead =
    slots.size + 1 == size_count or (has_lead and not (slots.size == size_count and counts_times))

  if takes_lead {
    ([lead] + slots, Span { start: lead.span.start, end })
  } else {
    (slots, Span { start: open, end })
  }
}

fn slots_in(inside: Str, offset: Size) -> List<Slot> {
  var slots = List<Slot>(), start = offset
  for entry in inside.split(',') {
    slots.push(Slot { text: entry.trim(), span: Span { start, end: start + entry.size } })
    start += entry.size + 1
  }

  slots
}

// Only one space is skipped, so that deleting the number doesn't bring an earlier one into the
// list.
fn number_before(line: Str, earliest: Size, open: Size) -> Slot {
  before = line[earliest..open].trim_suffix(" ")
  (_, number) = unicode.split_suffix_where(before, is_number_char)
  end = earliest + before.size
  Slot { text: number, span: Span { start: end - number.size, end } }
}

fn Piece.text_for(self, size: Size) -> Text {
  match self {
    :shared(text) => text
    :numbers(slots, _) => slots.get(size)?.text else ""
  }
}

fn Piece.problem_for(self, size: Size, size_count: Size) -> Problem? {
  :numbers(slots, _) = self else return none
  if slots.size != size_count { return :miscounted(slots.size, size_count) }
  if @text_for(size).is_empty() { :missing_number } else { none }
}

// A line as one size reads it. The text means nothing if there's a problem.
pub data SizedLine { text: Text, problem: Problem? }

pub fn line_for(pieces: [Piece], size: Size, size_count: Size) -> SizedLine {
  SizedLine {
    text: pieces.map(piece => piece.text_for(size)).join(""),
    problem: pieces.filter_map(piece => piece.problem_for(size, size_count)).first(),
  }
}

// The size whose number is at this offset in the line.
pub fn size_at(pieces: [Piece], offset: Size, size_count: Size) -> Size? {
  for piece in pieces {
    :numbers(slots, _) = piece else continue
    if slots.size != size_count { continue }
    if slots.find_where(slot => slot.span.touches(offset)) is some(size) { return size }
  }

  none
}

// Converts an offset in the written line to one in this size's line. An offset inside a list goes
// to the start of the size's number.
pub fn offset_for(pieces: [Piece], size: Size, offset: Size) -> Size {
  var written: Size = 0, sized: Size = 0
  for piece in pieces {
    match piece {
      :shared(text) if offset <= written + text.size => return sized + offset - written
      :shared(text) => written += text.size
      :numbers(_, span) if offset < span.end => return sized
      :numbers(_, span) => written = span.end
    }

    sized += piece.text_for(size).size
  }

  sized
}

// Where this size's numbers are in the line.
pub fn spans_for(pieces: [Piece], size: Size) -> List<Span> {
  pieces.filter_map(piece => if piece is :numbers(slots, _) { slots.get(size)?.span } else { none })
}

// Whether two pieces differ at most in the number for `edited`, and in where they are in the line.
pub spec fn differs_only_for(a: Piece, b: Piece, edited: Size) -> Bool {
  match (a, b) {
    (:shared(old_text), :shared(new_text)) => old_text == new_text
    (:numbers(old_slots, _), :numbers(new_slots, _)) => old_slots.size == new_slots.size
      and every size in 0..old_slots.size {
        size == edited or old_slots[size].text == new_slots[size].text
      }
    else => false
  }
}

pub proof fn other_sizes_are_unchanged(
  a: [Piece],
  b: [Piece],
  edited: Size,
  other: Size,
  count: Size,
) {
  require other != edited and a.size == b.size
  require every at in 0..a.size { differs_only_for(a[at], b[at], edited) }

  claim line_for(a, other, count) == line_for(b, other, count)
}
