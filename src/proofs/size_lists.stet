// Why a list is found where it's written, whatever is in the other lists on its line.
part of size_lists

// No line that code can hold is longer, but a proof's lines have no limit.
pub const longest = 1 << 48

pub spec fn Place.fits(self, size: Int) -> Bool {
  @start <= @open < @end - 1 < size and if @lead_end is some(end) { @start <= end <= @open }
}

pub spec fn Place.is_moved(self, by: Int, moved: Place?) -> Bool {
  moved is some(other)
    and other.start == @start - by
    and other.open == @open - by
    and other.end == @end - by
    and if @lead_end is some(end) {
      other.lead_end is some(its) and its == end - by
    } else {
      other.lead_end is none
    }
}

pub spec fn outline_of(line: [u8]) -> [u8] {
  claim result.size == line.size
  claim if line.size <= longest {
    every at in 0..line.size { result[at] == mark_at(line, at) }
  }

  if line.size > longest { return line }
  range_list(0, line.size).map(at => if 0 <= at < line.size { mark_at(line, at) } else { 0 })
}

pub spec fn place_at(marks: [u8], open: Int, size_count: Size) -> Place? {
  opaque

  claim if result is some(place) {
    place.open == open and place.fits(marks.size) and marks.size <= longest
  }

  claim if result is some(place) {
    marks[place.end - 1] is ')' | ']' and marks[place.open] is '(' | '['
  }

  if 0 <= open < marks.size <= longest { list_at(marks, open, size_count) } else { none }
}

// The first list that opens before `limit`.
pub spec fn first_before(marks: [u8], limit: Int, size_count: Size) -> Place? {
  claim if result is some(place) {
    place.open < limit and place_at(marks, place.open, size_count) == place
  }

  claim every open in 0..(result?.open else limit) { place_at(marks, open, size_count) is none }

  if limit <= 0 { return none }
  first_before(marks, limit - 1, size_count) else place_at(marks, limit - 1, size_count)
}

pub proof fn outline_is_cut(line: [u8], at: Int) {
  require 0 <= at <= line.size <= longest
  require at == line.size or line[at] is not 0x80..=0xbf or (at > 0 and line[at - 1] < 0x80)
  claim outline_of(line)[..at] == outline_of(line[..at])
  claim if at > 0 and line[at - 1] is ')' | ']' { outline_of(line)[at..] == outline_of(line[at..]) }

  // A byte's mark goes by its own character and the one before, so it looks no further back than
  // a bracket.
  prove every later in at..line.size {
    if at > 0 and line[at - 1] is ')' | ']' {
      mark_at(line, later) == mark_at(line[at..], later - at)
    }
  } by {
    if at > 0 and line[at - 1] is ')' | ']' {
      start = start_of_character(line, later)
      prove start == at + start_of_character(line[at..], later - at)
      prove kind_at(line, start) == kind_at(line[at..], start - at)
      prove is_fraction_bar(line[..start]) == is_fraction_bar(line[at..start])
    }
  }
}

proof fn bracket_is_read(marks: [u8], open: Int, end: Int, size_count: Size) {
  require 0 <= open < end - 1 < marks.size <= longest and closer_for(marks[open]) == marks[end - 1]
  require every at in open + 1..end - 1 { is_in_list(marks[at]) }

  spec entries = marks[open + 1..end - 1].count(mark => mark == ',') + 1
  claim match start_of(marks[..open], entries, unit_in(marks[end..]), size_count) {
    some((start, lead_end)) => place_at(marks, open, size_count)
      == Place { start, lead_end, open, end }
    none => place_at(marks, open, size_count) is none
  }
}

pub proof fn list_is_found(marks: [u8], place: Place, size_count: Size) {
  require is_list(marks, place, size_count)
  claim place_at(marks, place.open, size_count) == place

  bracket_is_read(marks, place.open, place.end, size_count)
}

// `is_list` leaves out no list that the editor accepts.
pub proof fn only_lists_are_found(marks: [u8], place: Place, size_count: Size) {
  require place_at(marks, place.open, size_count) == place
  require marks[place.open + 1..place.end - 1].count(mark => mark == ',')
    == size_count - if place.lead_end is none { 1 } else { 2 }
  claim is_list(marks, place, size_count)

  bracket_is_read(marks, place.open, place.end, size_count)
}

// Nothing before a closing bracket matters to a lead.
proof fn lead_ignores_earlier(before: [u8], cut: Int, unit: Unit) {
  require 0 < cut <= before.size <= longest and before[cut - 1] is ')' | ']'
  claim lead_of(before[cut..], unit) == lead_of(before, unit)

  prove space_size(before[cut..]) == space_size(before)

  stem = before[..before.size - space_size(before)]
  need_ignores_earlier(stem[..stem.size - number_size(stem)], cut)
}

proof fn need_ignores_earlier(marks: [u8], cut: Int) {
  require 0 < cut <= marks.size <= longest and marks[cut - 1] is ')' | ']'
  claim needs_number(marks[cut..]) == needs_number(marks)

  stem = marks[..marks.size - space_size(marks)]
  words_ignore_earlier(stem, cut, "0", "-")
  words_ignore_earlier(stem, cut, "0", "–")
  words_ignore_earlier(stem, cut, "0", "to")
  prove every noun in row_words.singular {
    ends_with_words(stem[cut..], "rep", noun) == ends_with_words(stem, "rep", noun)
      and ends_with_words(stem[cut..], "repeat", noun) == ends_with_words(stem, "repeat", noun)
  } by {
    // None of these words has a bracket in it.
    words_ignore_earlier(stem, cut, "rep", noun)
    words_ignore_earlier(stem, cut, "repeat", noun)
  }
}

proof fn words_ignore_earlier(marks: [u8], cut: Int, earlier: Str, last: Str) {
  require 0 < cut <= marks.size <= longest and marks[cut - 1] is ')' | ']'
  require not earlier.bytes.has(marks[cut - 1]) and not last.bytes.has(marks[cut - 1])
  claim ends_with_words(marks[cut..], earlier, last) == ends_with_words(marks, earlier, last)
}

pub proof fn list_ignores_earlier(marks: [u8], place: Place, cut: Int, size_count: Size) {
  require place_at(marks, place.open, size_count) == place
  require 0 < cut <= place.open and marks[cut - 1] is ')' | ']'
  claim place.is_moved(cut, place_at(marks[cut..], place.open - cut, size_count))

  lead_ignores_earlier(marks[..place.open], cut, unit_in(marks[place.end..]))
}

// Nothing from the next list on matters to a unit.
proof fn unit_ignores_later(following: [u8], cut: Int) {
  require 0 <= cut < following.size <= longest
  require following[cut] is '0' | '.' | '(' | '['
    or space_size(following[cut..]) == following.size - cut
  claim unit_in(following[..cut]) == unit_in(following)
}

pub proof fn list_ignores_later(marks: [u8], open: Int, later: Place, size_count: Size) {
  require place_at(marks, later.open, size_count) == later and 0 <= open < later.open
  claim place_at(marks, open, size_count) == place_at(marks[..later.start], open, size_count)

  bracket_is_read(marks, later.open, later.end, size_count)
  prove every at in later.start..later.open {
    is_in_number(marks[at]) or at >= later.open - space_size(marks[later.start..later.open])
  }

  if (place_at(marks, open, size_count) else place_at(marks[..later.start], open, size_count))
      is some(place) {
    bracket_is_read(marks, open, place.end, size_count)
    bracket_is_read(marks[..later.start], open, place.end, size_count)
    if marks[later.start] == ' ' {
      unit_ignores_later(marks[place.end..], later.open - place.end)
      unit_ignores_later(marks[place.end..later.open], later.start - place.end)
    } else {
      unit_ignores_later(marks[place.end..], later.start - place.end)
    }
  }
}
