// Finds a line's lists of sizes, such as "40 (44, 48)". A list has to be found in the same place
// whatever its numbers are, or one size's edit would change the text around another's number.
import ./alphabet { Kind, inch_marks, kind_of }
import ./row_words

part proofs/size_lists

// Offsets of a list. Its lead is the first size's number, if that's written before the bracket.
pub data Place { start: Size, lead_end: Size?, open: Size, end: Size }

// Whether a list with a place for each size is written here, in the line that `marks` outlines. Any
// of its numbers may be missing, except as `can_lead` says.
pub spec fn is_list(marks: [u8], place: Place, size_count: Size) -> Bool {
  if not place.start <= place.open < place.end - 1 < marks.size <= longest { return false }

  (before, inside) = (marks[..place.start], marks[place.open + 1..place.end - 1])
  if closer_for(marks[place.open]) != marks[place.end - 1] { return false }
  if not inside.all(mark => is_in_list(mark)) { return false }

  entries = inside.count(mark => mark == ',') + 1
  unit = unit_in(marks[place.end..])
  lead_end = place.lead_end else {
    follows_number = before.ends_with("0")
      or (before_space(before) is some(stem)
        and stem.ends_with("0")
        and not stands_apart(stem, unit))
    return place.start == place.open and entries == size_count >= 2 and not follows_number
  }

  entries == size_count - 1
    and place.start <= lead_end <= place.open
    and can_lead(before, marks[place.start..lead_end], marks[lead_end..place.open], unit)
}

// Whether `number` is the first size's, when a `gap` and a bracket follow it.
spec fn can_lead(before: [u8], number: [u8], gap: [u8], unit: Unit) -> Bool {
  if before.size > longest or number_size(before) > 0 { return false }
  if not number.all(mark => is_in_number(mark)) or gap.size != space_size(gap) { return false }
  if number.size > 0 {
    return not (gap.size > 0 and unit is :times and needs_number(before))
  }

  // A missing number that has a space on just one side could have been on the other side of it.
  if gap.size > 0 { return not keeps_space(before, unit) }
  stem = before_space(before) else return true
  keeps_space(stem, unit)
}

// Lists are found in this copy of a line, which is in lower case, and has a 0 for each byte of a
// digit or a fraction. Fractions and decimals are for measurements in notes. A space is a plain
// one, with a tab for each further byte that it has, so that offsets in the copy are the line's.
pub fn outline(line: [u8]) -> List<u8> {
  claim result == outline_of(line)

  List.filled_by(line.size, at => mark_at(line, at))
}

fn mark_at(line: [u8], at: Size) -> u8 {
  require at < line.size

  start = start_of_character(line, at)
  match kind_at(line, start) {
    :digit | :common_fraction | :rare_fraction => '0'
    :slash if is_fraction_bar(line[..start]) => '0'
    :space => if at == start { ' ' } else { '\t' }
    :slash | :dash | :quote | :unit_sign | :rare_space | :other => line[at].lower_ascii()
  }
}

// A slash after a word, a quote or a list comes between two measurements, as in
// "10 (13) cm/4 (5) in".
fn is_fraction_bar(before: [u8]) -> Bool {
  last = before.last() else return false
  last is not 'a'..='z' | 'A'..='Z' | ')' | ']' | '.'
    and kind_at(before, start_of_character(before, before.size - 1)) is not :quote
}

// Where the character with this byte starts. Of those that matter, none has over three bytes.
fn start_of_character(line: [u8], at: Size) -> Size {
  require at < line.size

  match line[..at + 1] {
    [.., 0xe0..=0xef, 0x80..=0xbf, 0x80..=0xbf] => at - 2
    [.., 0xc0..=0xef, 0x80..=0xbf] => at - 1
    else => at
  }
}

fn kind_at(line: [u8], start: Size) -> Kind {
  (char, _) = line.decode_char(start) else return :other
  kind_of(char)
}

// The size of the one space that `marks` ends in, or 0 if there's none.
fn space_size(marks: [u8]) -> Size {
  match marks {
    [.., ' '] => 1
    [.., ' ', '\t'] => 2
    [.., ' ', '\t', '\t'] => 3
    else => 0
  }
}

fn before_space(marks: [u8]) -> [u8]? {
  size = space_size(marks)
  if size > 0 { marks[..marks.size - size] } else { none }
}

// Where the number is in one of a list's entries, without the spaces around it.
pub fn number_in(entry: [u8]) -> (Size, Size) {
  claim result.0 <= result.1 <= entry.size

  marks = outline(entry)
  end = marks.trim_end().size
  (end - marks[..end].trim_start().size, end)
}

fn is_in_number(mark: u8) -> Bool { mark is '0' | '.' }

fn is_in_list(mark: u8) -> Bool { is_in_number(mark) or mark is ',' | ' ' | '\t' }

table closer_for(opener: u8) -> u8? {
  '('  => ')'
  '['  => ']'
  else => none
}

// `marks` is an outline, from the end of the list before.
pub fn first(marks: [u8], size_count: Size) -> Place? {
  claim result == first_before(marks, marks.size, size_count)

  for open in 0..marks.size {
    invariant first_before(marks, open, size_count) is none

    if list_at(marks, open, size_count) is some(place) { return place }
  }

  none
}

// Reads the list whose bracket opens at `open`.
fn list_at(marks: [u8], open: Size, size_count: Size) -> Place? {
  require open < marks.size
  claim never panics
  claim if result is some(place) { place.open == open and place.fits(marks.size) }

  closer = try closer_for(marks[open])
  close = open + 1 + try marks[open + 1..].find_where(mark => not is_in_list(mark))
  if marks[close] != closer { return none }

  entries = marks[open + 1..close].count(mark => mark == ',') + 1
  unit = unit_in(marks[close + 1..])
  (start, lead_end) = try start_of(marks[..open], entries, unit, size_count)
  Place { start, lead_end, open, end: close + 1 }
}

// Returns where a list starts, and where its lead ends. If it has a number for each size, only the
// commas decide whether it has a lead, so it stays a list while a number is retyped.
fn start_of(before: [u8], entries: Int, unit: Unit, size_count: Size) -> (Size, Size?)? {
  lead = lead_of(before, unit)
  end = before.size - lead.gap
  has_lead = lead.size > 0 and before[end - 1] != '.'

  // A lone number in brackets, such as a year, is usually just text.
  if entries == 1 and size_count != 2 and (size_count == 1 or not has_lead) { return none }

  is_complete = entries == size_count and lead.gap > 0 and stands_apart(before[..end], unit)
  if entries == size_count - 1 or (has_lead and not is_complete) {
    (end - lead.size, end)
  } else {
    (before.size, none)
  }
}

// Whether the number that `stem` ends in is no size's, if a space and a whole list follow it.
// That's so of the 2 in "rows 1-2 [3, 4, 5] times", and in "k2 (40, 42, 44) sts".
fn stands_apart(stem: [u8], unit: Unit) -> Bool {
  unit is :times
    or (unit is :stitches and stem[..stem.size - number_size(stem)].last() is some('a'..='z'))
}

// The bytes in the number before a bracket, and in the gap between the two.
data Lead { size: Size, gap: Size }

// Only one space is skipped, so that deleting the number doesn't bring an earlier one into the
// list.
fn lead_of(before: [u8], unit: Unit) -> Lead {
  stem = before_space(before) else return Lead { size: number_size(before), gap: 0 }
  if keeps_space(stem, unit) {
    Lead { size: 0, gap: 0 }
  } else {
    Lead { size: number_size(stem), gap: before.size - stem.size }
  }
}

// Whether the space between `stem` and a bracket is a part of the text, and the lead is missing
// after it. That's what is left when the 3 is deleted from "rows 1-2 3(4, 5) times".
fn keeps_space(stem: [u8], unit: Unit) -> Bool {
  size = number_size(stem)
  if unit is :times and needs_number(stem[..stem.size - size]) { return true }
  size == 0
    and unit is :times | :length
    and stem.last() is none | some('a'..='z' | ':' | ',' | ')' | ']' | '*' | '#')
}

// Whether a number that comes next belongs to a stitch, as in "k2", or names a row.
fn needs_number(marks: [u8]) -> Bool {
  if marks.last() is some('a'..='z') or marks.ends_with("-") or marks.ends_with("–") { return true }

  stem = before_space(marks) else return false
  ["-", "–", "to"].any(link => ends_with_words(stem, "0", link))
    or row_words.singular.any(
      noun => ends_with_words(stem, "rep", noun) or ends_with_words(stem, "repeat", noun)
    )
}

fn ends_with_words(marks: [u8], earlier: Str, last: Str) -> Bool {
  marks.strip_suffix(last) is some(rest)
    and before_space(rest) is some(stem)
    and stem.ends_with(earlier)
}

// The size of the number that `marks` ends in.
fn number_size(marks: [u8]) -> Size {
  marks.size - 1 - (marks.find_last_where(mark => not is_in_number(mark)) else -1)
}

// What a list's numbers count. A length may be in rows.
pub type Unit = times | length | stitches | other

const length_units: List<Str> = inch_marks + ["cm", "mm", "in"] + row_words.singular

pub fn unit_in(following: [u8]) -> Unit {
  word = following.trim_start()
  if (word.strip_prefix("more") else word).trim_start().starts_with("time") { return :times }
  if after_stitches(word) is not none { return :stitches }
  if length_units.any(unit => word.starts_with(unit)) { :length } else { :other }
}

// What's left if `marks` begins with a word for stitches.
pub fn after_stitches(marks: [u8]) -> [u8]? {
  rest = try marks.strip_prefix("st")
  after =
    rest.strip_prefix("itches") else rest.strip_prefix("itch") else rest.strip_prefix("s") else rest
  if after.first() is some('a'..='z') { none } else { after }
}
