// Finds the lists that would be misread because of the text around them. It looks at a sketch of
// the line, in which each list is just a mark.
import unicode
import ./alphabet { kind_of }
import ./row_words
import ./size_lists { after_stitches, unit_in }

// A list that's all inside its bracket, as [40, 44] is, has the second mark.
pub const list_mark = 'L'
pub const bare_list_mark = 'B'

// A sketch is in lower case, with one way to write each kind of character that matters here.
pub fn sketch(text: Str) -> Text {
  var sketched = ""
  for char in text.chars {
    sketched.push_char(match kind_of(char) {
      :digit => '0'
      :common_fraction | :rare_fraction => 'F'
      :slash => '/'
      :dash => '-'
      :quote | :unit_sign => '"'
      :space | :rare_space => ' '
      :other if char.utf8_size() > 1 and unicode.is_letter(char) => 'x'
      :other => char.lower_ascii()
    })
  }

  sketched
}

const numerals = ascii_set("0F/")

// Whether a list comes just after the likes of "14-1/2" or "2 ½", so that the other sizes would get
// the 14 or the 2. `text` comes before the list, and `lead` is its number before the bracket. The
// fraction may end in that number, or else just before it, where deleting the number would show it.
//
// This is the one check that sees a size's number, so it takes text, and not the line's sketch.
pub fn is_split_fraction(text: Str, lead: Str) -> Bool {
  before = sketch(text)
  ends_in_split_fraction(before) or ends_in_split_fraction(before + sketch(lead))
}

fn ends_in_split_fraction(before: Str) -> Bool {
  text = before.trim_end()
  rest = text.trim_end_chars(numerals)
  number = text[rest.size..]
  whole = rest.strip_suffix("-") else rest.trim_end()
  is_fraction = number.starts_with("F") or number.contains("0/") or number.contains("/0")
  is_fraction and whole.ends_with("0")
}

// Whether a list may start part way through the first size's number, as in "1,200 (900, 950) m". A
// count of times or stitches often follows a number.
pub fn follows_number(line: Str) -> Bool {
  for at, mark in line.bytes {
    if (mark == list_mark or mark == bare_list_mark)
        and line.bytes[..at] is [.., '0' | 'F', ' ' | ',']
        and unit_in(line[at + 1..]) is not :times | :stitches {
      return true
    }
  }

  false
}

// "k2 (40, 42) sts" is a stitch and a written count only at a row's end. Anywhere else, the 2 is
// the first size's number, and the list has one too many. So it has in a line that's just a "co40".
pub fn has_misplaced_count(line: Str) -> Bool {
  note = line.bytes.find_or_end('#')
  for at, mark in line.bytes {
    if mark != bare_list_mark or line.bytes[..at] is not [.., '0' | 'F', ' '] { continue }

    rest = after_stitches(line[at + 1..].trim_start()) else continue
    is_cast_on = line[..at].trim_end_chars(ascii_set("0 ")).trim_start() == "co"
    ends_row = at < note and rest.cut('#').0.trim() is [] | ['.']
    if is_cast_on or not ends_row { return true }
  }

  false
}

// Whether the first size's number in a list has a minus sign, which the other sizes would get too.
pub fn has_minus_sign(line: Str, size_count: Size) -> Bool {
  note = line.bytes.find_or_end('#')
  for at, mark in line.bytes {
    if mark != '-' { continue }

    (before, after) = (line[..at], line[at + 1..])
    is_before_count = at < note and unit_in(after.trim_prefix("{list_mark}")) is :stitches
    if begins_list(before, after, size_count) and not is_before_count and not is_joined(before) {
      return true
    }
  }

  false
}

// Whether the dash between these texts is on a list's first number. If other numbers have one too,
// as in "-2 (-1, 0)", the list has no mark.
fn begins_list(before: Str, after: Str, size_count: Size) -> Bool {
  rest = after.trim_start_chars(ascii_set("0F/."))
  if rest.size == after.size { return after.get(0) == list_mark }

  next = rest.trim_start()
  if next.get(0) == list_mark { return true }
  if next.get(0) is some('(' | '[') { return entries_in(next[1..]) == size_count - 1 }
  size_count > 1
    and before.trim_end().bytes.last() is some('(' | '[')
    and entries_in(after) == size_count
}

// Returns none unless there are only numbers up to a closing bracket.
fn entries_in(text: Str) -> Int? {
  end = text.bytes.skip(0, ascii_set("0F/.-, "))
  if text.get(end) is some(')' | ']') { text[..end].count(",") + 1 } else { none }
}

// Whether a dash after this text joins it to a number, as in "10 cm-12 cm", "+/-2" or "rows 2 -10".
fn is_joined(before: Str) -> Bool {
  last = before.trim_end_chars(ascii_set("\".)]-")).bytes.last()
  if last is some('a'..='z' | '0' | 'A'..='Z') or before.ends_with("+/") { return true }

  noun = before.trim_end_chars(ascii_set("0LB "))
  noun.size < before.trim_end().size and row_words.all.any(word => noun.ends_with(word))
}
