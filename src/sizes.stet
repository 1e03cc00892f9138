// Numbers that differ by size, as in "40 (44, 48)" or "[40, 44, 48]".
//
// A line is split into shared text and lists of numbers before anything else reads it. Each size
// then gets a line of its own, with only its numbers, and is parsed, counted and exported from that
// alone. This is what keeps one size's edits away from the others.
import ./misreading { bare_list_mark, list_mark }
import ./size_lists { Place, first_before, is_list, longest, outline_of, place_at }

part proofs/sizes

// A range of bytes in a line.
pub data Span { start: Size, end: Size }

// A caret at either edge counts as inside.
pub fn Span.touches(self, offset: Size) -> Bool { @start <= offset <= @end }

fn Span.moved(self, by: Size) -> Span { Span { start: @start + by, end: @end + by } }

// One size's place in a list. Its text is empty while the number is missing.
pub data Slot { text: Text, span: Span }

pub type Piece = shared(Text) | numbers(List<Slot>, Span)

pub type Problem =
  | miscounted(found: Size, expected: Size)
  | missing_number
  | follows_number
  | minus_sign

pub fn Problem.message(self) -> Text {
  match self {
    :missing_number => "A number is missing."
    :follows_number =>
      "A list follows another number. Write the first size's as one, like 4½, 4.5 or 1200."
    :minus_sign =>
      "A list can't begin with a minus sign. Say it in words, as in “2 (1, 0) cm less”."
    :miscounted(found, 1) =>
      "A list has {found} numbers. Name the sizes first, as in “Sizes: S (M, L)”."
    :miscounted(found, expected) => "A list has {found} numbers, but there are {expected} sizes."
  }
}

pub fn split(line: Str, size_count: Size) -> List<Piece> {
  claim result.map(piece => cut_of(piece)) == cuts(line, outline_of(line), size_count)

  marks = size_lists.outline(line)
  var pieces = List<Piece>(), done: Size = 0
  while size_lists.first(marks[done..], size_count) is some(place) {
    invariant done <= line.size
    invariant cuts(line, marks, size_count)
      == pieces.map(piece => cut_of(piece)) + cuts(line.bytes[done..], marks[done..], size_count)

    span = Span { start: done + place.start, end: done + place.end }
    pieces.push(:shared(line[done..span.start]))
    pieces.push(:numbers(slots_at(line[done..], place, done), span))
    done = span.end
  }

  pieces.push(:shared(line[done..]))
  pieces
}

// The text before `start` is shared, whatever it holds.
pub fn split_from(line: Str, start: Size, size_count: Size) -> List<Piece> {
  var pieces = split(line[start..], size_count).map(piece => match piece {
    :shared(text) => Piece.shared(text)
    :numbers(slots, span) => Piece.numbers(
      slots.map(slot => Slot { ..slot, span: slot.span.moved(start) }),
      span.moved(start),
    )
  })

  [:shared(first), ..] = pieces else panic("a line starts with shared text")
  pieces[0] = :shared(line[..start] + first)
  pieces
}

// `rest` is the line from `offset` on.
fn slots_at(rest: Str, place: Place, offset: Size) -> List<Slot> {
  proved require place.fits(rest.size)
  claim texts_of(result) == numbers_at(rest, place)
  claim (result.first()?.span.start == offset + place.start) == (place.lead_end is not none)

  inside = slots_in(rest[place.open + 1..place.end - 1], offset + place.open + 1)
  end = place.lead_end else return inside
  span = Span { start: offset + place.start, end: offset + end }
  [Slot { text: rest[place.start..end], span }] + inside
}

fn slots_in(inside: Str, offset: Size) -> List<Slot> {
  claim texts_of(result) == entries_in(inside)
  claim every slot in result { slot.span.start >= offset }

  var slots = List<Slot>(), start = offset
  for entry in inside.split(',') {
    (from, to) = size_lists.number_in(entry)
    slots.push(Slot { text: entry[from..to], span: Span { start, end: start + entry.size } })
    start += entry.size + 1
  }

  slots
}

fn Piece.text_for(self, size: Size) -> Text {
  match self {
    :shared(text) => text
    :numbers(slots, _) => slots.get(size)?.text else ""
  }
}

// The first size's number, if it's written before the bracket. It's empty while it's missing.
fn Piece.lead(self) -> Text? {
  :numbers(slots, span) = self else return none
  first = try slots.first()
  if first.span.start == span.start { first.text } else { none }
}

fn Piece.problem_for(self, size: Size, size_count: Size) -> Problem? {
  :numbers(slots, _) = self else return none
  if slots.size != size_count { return :miscounted(slots.size, size_count) }
  if @text_for(size).is_empty() { :missing_number } else { none }
}

// A line as one size reads it. The text means nothing if there's a problem.
pub data SizedLine { text: Text, problem: Problem? }

pub fn line_for(pieces: [Piece], size: Size, size_count: Size) -> SizedLine {
  SizedLine {
    text: pieces.map(piece => piece.text_for(size)).join(""),
    problem: problem_in(pieces, size, size_count),
  }
}

fn problem_in(pieces: [Piece], size: Size, size_count: Size) -> Problem? {
  if has_split_fraction(pieces) { return :follows_number }

  sketch = pieces.map(piece => piece.sketch()).join("")
  if misreading.has_minus_sign(sketch, size_count) { return :minus_sign }
  if pieces.filter_map(piece => piece.problem_for(size, size_count)).first() is some(problem) {
    return problem
  }

  if misreading.has_misplaced_count(sketch) { return :miscounted(size_count + 1, size_count) }
  if misreading.follows_number(sketch) { :follows_number } else { none }
}

// This is the one problem that the first size's number can give the other sizes, as the editor
// can't tell how much of "14-1/2" is that number.
pub fn has_split_fraction(pieces: [Piece]) -> Bool {
  any at in 1..pieces.size {
    pieces[at - 1] is :shared(text)
      and misreading.is_split_fraction(text, pieces[at].lead() else "")
  }
}

fn Piece.sketch(self) -> Text {
  if self is :shared(text) { return misreading.sketch(text) }
  if @lead() is none { "{bare_list_mark}" } else { "{list_mark}" }
}

// The size whose number is at this offset in the line.
pub fn size_at(pieces: [Piece], offset: Size, size_count: Size) -> Size? {
  for piece in pieces {
    :numbers(slots, _) = piece else continue
    if slots.size != size_count { continue }
    if slots.find_where(slot => slot.span.touches(offset)) is some(size) { return size }
  }

  none
}

// Text to put at a place in a line.
pub data Change { span: Span, text: Text }

// Deleting the whole of the number before a bracket can move the start of its list, as when
// "k2 38(40, 42) sts" becomes "k2 (40, 42) sts". If that's how `line` would become `edited`, at the
// offset `start`, this returns the change that prevents it: a space more or less before the
// bracket.
pub fn change_before_deleting(line: Str, edited: Str, start: Size, size_count: Size) -> Change? {
  pieces = split(line, size_count)
  some(:numbers(slots, _)) =
    pieces.first_where(piece => piece is :numbers(_, span) and span.start == start) else return none
  lead = slots[0].span
  if slots.size != size_count or lead.start != start { return none }
  if edited != line[..start] + line[lead.end..] { return none }

  // The second size stands for all the others.
  if line_for(split(edited, size_count), 1, size_count).text
      == line_for(pieces, 1, size_count).text {
    return none
  }

  open = slots[1].span.start - 1
  Change { span: Span { start: lead.end, end: open }, text: if lead.end < open { "" } else { " " } }
}

// Converts an offset in the written line to one in this size's line. An offset inside a list goes
// to the start of the size's number.
pub fn offset_for(pieces: [Piece], size: Size, offset: Size) -> Size {
  var written: Size = 0, sized: Size = 0
  for piece in pieces {
    match piece {
      :shared(text) if offset <= written + text.size => return sized + offset - written
      :shared(text) => written += text.size
      :numbers(_, span) if offset < span.end => return sized
      :numbers(_, span) => written = span.end
    }

    sized += piece.text_for(size).size
  }

  sized
}

// Where this size's numbers are in the line.
pub fn spans_for(pieces: [Piece], size: Size) -> List<Span> {
  pieces.filter_map(piece => if piece is :numbers(slots, _) { slots.get(size)?.span } else { none })
}

// Whether two pieces differ at most in the number for `edited`, and in where they are in the line.
pub spec fn differs_only_for(a: Piece, b: Piece, edited: Size) -> Bool {
  match (a, b) {
    (:shared(old_text), :shared(new_text)) => old_text == new_text
    (:numbers(old_slots, _), :numbers(new_slots, _)) => old_slots.size == new_slots.size
      and (a.lead() is none) == (b.lead() is none)
      and every size in 0..old_slots.size {
        size == edited or old_slots[size].text == new_slots[size].text
      }
    else => false
  }
}

pub proof fn other_sizes_are_unchanged(
  a: [Piece],
  b: [Piece],
  edited: Size,
  other: Size,
  count: Size,
) {
  require other != edited and a.size == b.size
  require every at in 0..a.size { differs_only_for(a[at], b[at], edited) }
  require line_for(a, other, count) returns _ and line_for(b, other, count) returns _
  require edited > 0 or has_split_fraction(a) == has_split_fraction(b)

  claim line_for(a, other, count) == line_for(b, other, count)

  prove a.map(piece => piece.sketch()) == b.map(piece => piece.sketch())
  prove a.map(piece => piece.text_for(other)) == b.map(piece => piece.text_for(other))
  prove a.filter_map(piece => piece.problem_for(other, count))
    == b.filter_map(piece => piece.problem_for(other, count))
}

spec fn entries_in(inside: [u8]) -> [[u8]] {
  inside.parts(',').map(entry => {
    (from, to) = size_lists.number_in(entry)
    entry[from..to]
  })
}

// Each size's number in the list at this place.
pub spec fn numbers_at(line: [u8], place: Place) -> [[u8]] {
  if not place.fits(line.size) { return [] }
  inside = entries_in(line[place.open + 1..place.end - 1])
  if place.lead_end is some(end) { [line[place.start..end]] + inside } else { inside }
}

// Whether two written lines differ only in the number for `edited`, in the list at `in_a` and
// `in_b`.
pub spec fn is_retyped(
  a: [u8],
  in_a: Place,
  b: [u8],
  in_b: Place,
  edited: Size,
  count: Size,
) -> Bool {
  (was, now) = (numbers_at(a, in_a), numbers_at(b, in_b))
  is_list(outline_of(a), in_a, count)
    and is_list(outline_of(b), in_b, count)
    and a[..in_a.start] == b[..in_b.start]
    and a[in_a.end..] == b[in_b.end..]
    and (in_a.lead_end is none) == (in_b.lead_end is none)
    and was.size == now.size
    and every size in 0..was.size { size == edited or was[size] == now[size] }
}

// Retyping one size's number doesn't change the line that another size is given, unless it's the
// first size's, and that makes or mends a split fraction.
pub proof fn retyping_keeps_other_lines(
  a: Str,
  in_a: Place,
  b: Str,
  in_b: Place,
  edited: Size,
  other: Size,
  count: Size,
) {
  require other != edited and is_retyped(a, in_a, b, in_b, edited, count)
  require a.is_boundary(in_a.start) and b.is_boundary(in_b.start)
  require split(a, count) returns _ and split(b, count) returns _
  require line_for(split(a, count), other, count) returns _
  require line_for(split(b, count), other, count) returns _
  require edited > 0 or has_split_fraction(split(a, count)) == has_split_fraction(split(b, count))

  claim line_for(split(a, count), other, count) == line_for(split(b, count), other, count)

  line_is_cut_at_list(a, in_a, count)
  line_is_cut_at_list(b, in_b, count)
  (was, now) = (split(a, count), split(b, count))
  prove every at in 0..was.size { differs_only_for(was[at], now[at], edited) } by {
    prove cut_of(was[at]) == cuts(a, outline_of(a), count)[at]
    prove cut_of(now[at]) == cuts(b, outline_of(b), count)[at]
  }

  other_sizes_are_unchanged(was, now, edited, other, count)
}
