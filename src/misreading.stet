// Finds the lists that would be misread because of the text around them. It looks at a sketch of
// the line, in which each list is just a mark.
import ./size_lists { unit_in }

pub const list_mark = 'L'

// A sketch is in lower case, with one way to write each kind of character that matters here.
pub fn sketch(text: Str) -> Text {
  var sketched = ""
  for char in text.chars {
    sketched.push_char(match char {
      '0'..='9' => '0'
      '¼'..='¾' | '⅐'..='⅞' => 'F'
      '\u{2044}' | '\u{2215}' | '\u{ff0f}' => '/'
      '\u{2010}'..='\u{2013}' => '-'
      _ if char.is_space() => ' '
      else => char.lower_ascii()
    })
  }

  sketched
}

const numerals = ascii_set("0F/")

// Whether a list comes just after the likes of "14-1/2" or "2 ½", so that the other sizes would get
// the 14 or the 2. This sketch has each list's first number too, if that's before the bracket.
pub fn has_split_fraction(line: Str) -> Bool {
  line.cut_last(list_mark).0.split(list_mark).any(before => ends_in_split_fraction(before))
}

fn ends_in_split_fraction(before: Str) -> Bool {
  text = before.trim_end()
  rest = text.trim_end_chars(numerals)
  number = text[rest.size..]
  whole = rest.strip_suffix("-") else rest.trim_end()
  is_fraction = number.starts_with("F") or number.contains("0/") or number.contains("/0")
  is_fraction and whole.ends_with("0")
}

// Whether a list may start part way through the first size's number, as in "1,200 (900, 950) m". A
// count of times or stitches often follows a number.
pub fn follows_number(before: Str, after: Str) -> Bool {
  ["0 ", "0,", "F ", "F,"].any(end => before.ends_with(end))
    and unit_in(after) is not :times | :stitches
}
