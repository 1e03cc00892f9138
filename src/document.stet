// The text of the pattern, with its caret and its undo history.
import extra/tui
import ./sizes { Change }

pub type Document { editor: tui.Editor }

// `offset` counts bytes from the start of the line.
pub data Caret { line: Size, offset: Size }

// A file's text as the editor holds it.
pub fn normalized(text: Str) -> Text {
  with_plain_breaks(text.trim_prefix("\u{feff}")).replace("\r\n", "\n").replace("\r", "\n")
}

// The screen starts a new row at each of these too, so the count has to start a new line.
const other_breaks = "\x0b\x0c\u{85}\u{2028}\u{2029}"

fn with_plain_breaks(text: Str) -> Text {
  var plain = Text(text)
  for char in other_breaks.chars { plain = plain.replace("{char}", "\n") }
  plain
}

// The caret starts at the top.
pub fn Document.new(text: Str) -> Document {
  var editor = tui.Editor.with_text(normalized(text), [])
  editor.set_cursor(0)
  Document { editor }
}

pub fn Document.text(self) -> Text { @editor.text() }

pub fn Document.caret(self) -> Caret {
  before = @editor.before_cursor
  (first_lines, last_line) = before.cut_last('\n')
  Caret { line: before.count("\n"), offset: (last_line else first_lines).size }
}

pub fn Document.go_to_line(edit self, line: Size) {
  text = @text()
  @editor.set_cursor(text.split_inclusive('\n').first_items(line).sum(above => above.size))
}

// The line that the caret is on.
pub fn Document.line(self) -> Text {
  before = @editor.before_cursor
  before[before.size - @caret().offset..] + @editor.after_cursor.cut('\n').0
}

// The change is later in the caret's line, and the caret stays where it is.
pub fn Document.change_line(edit self, change: Change) {
  cursor = @editor.before_cursor.size
  line_start = cursor - @caret().offset
  _ = @editor.replace(line_start + change.span.start, line_start + change.span.end, change.text)
  @editor.set_cursor(cursor)
}

// Returns false if the event isn't one that edits text or moves the caret.
pub fn Document.handle(edit self, event: tui.Event) -> Bool {
  match event {
    :key(:enter, :plain) => _ = @editor.handle_event(:key(:enter, :shift))
    :key(:char(char), :plain) if normalized("{char}") == "\n" =>
      return @handle(:key(:enter, :plain))
    :paste(text) => return @editor.handle_event(:paste(with_plain_breaks(text)))
    :key(:char('z'), :ctrl) => _ = @editor.undo()
    :key(:char('r'), :ctrl) => _ = @editor.redo()
    :key(:page_up, :plain) => @move_by_lines(:up)
    :key(:page_down, :plain) => @move_by_lines(:down)
    :key(:home, :ctrl) => @editor.set_cursor(0)
    :key(:end, :ctrl) => @editor.set_cursor(@text().size)
    else => return @editor.handle_event(event)
  }

  true
}

// All but Ctrl-Z and Ctrl-R are tui's own keys for undo.
pub fn is_undo_or_redo(event: tui.Event) -> Bool {
  event is :key(:char('z' | 'r' | '-' | '/' | '_'), :ctrl)
}

const lines_per_page = 10

fn Document.move_by_lines(edit self, arrow: tui.Key) {
  for _ in 0..lines_per_page { _ = @editor.handle_event(:key(arrow, :plain)) }
}

test "Windows line ends and a byte-order mark are dropped" {
  expect Document.new("\u{feff}a\r\nb\r\n").text() == "a\nb\n"
}

test "Enter splits a line, and undo and redo step over it" {
  var document = Document.new("k2p2")
  for key in [tui.Key.right, :right, :enter, :right] { _ = document.handle(:key(key, :plain)) }
  expect document.text() == "k2\np2" and document.caret() == Caret { line: 1, offset: 1 }
  expect document.handle(:key(:char('z'), :ctrl)) and document.text() == "k2p2"
  expect document.handle(:key(:char('r'), :ctrl)) and document.text() == "k2\np2"
}

test "paging stops at each end of the text" {
  var document = Document.new("row\n".repeat(14))
  for (key, line) in [(tui.Key.page_down, 10), (:page_down, 14), (:page_up, 4), (:page_up, 0)] {
    expect document.handle(:key(key, :plain)) and document.caret().line == line
  }

  expect document.text() == "row\n".repeat(14)
}
