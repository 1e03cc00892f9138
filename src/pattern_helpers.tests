// Helpers for tests that read patterns. A whole pattern can be written on one line, with " / "
// between its lines.
import ./explain
import ./line { Line }
import ./pattern { Pattern }
import ./simple_pattern
import ./sizes { line_for, split }

pub fn with_line_breaks(text: Str) -> Text { text.replace(" / ", "\n") }

pub fn pattern_of(text: Str) -> Pattern { Pattern.new(with_line_breaks(text)) }

pub fn last_line(text: Str, size: Size = 0) -> Line {
  pattern_of(text).sizes[size].lines.last() else panic("every pattern has a line")
}

// The stitches that each line leaves.
pub fn counts(text: Str, size: Size = 0) -> List<Int?> {
  pattern_of(text).sizes[size].lines.map(line => line.tally.after?.total())
}

// What the editor says of each line.
pub fn described(text: Str, size: Size = 0) -> List<Text> {
  pattern_of(text).sizes[size].lines.map(line => explain.describe(line) else "nothing")
}

// What it says of the last line.
pub fn last(text: Str, size: Size = 0) -> Text {
  explain.describe(last_line(text, size)) else "nothing"
}

pub fn last_in_each_size(text: Str) -> List<Text> {
  List.filled_by(pattern_of(text).sizes.size, size => last(text, size))
}

pub fn exported(text: Str, size: Size = 0) -> Text {
  simple_pattern.write(pattern_of(text).sizes[size])
}

// Each size's text for one line, which may have a " / " of its own, or else its problem's name.
pub fn each_size(line: Str, size_count: Size) -> List<Text> {
  List.filled_by(size_count, size => {
    sized = line_for(split(line, size_count), size, size_count)
    if sized.problem is some(problem) { "{problem}" } else { sized.text }
  })
}
