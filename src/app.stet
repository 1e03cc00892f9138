// The state of the editor, and what the designer can do to it. Nothing here uses a port.
import extra/tui
import ./document { Document }
import ./pattern { Pattern }
import ./sizes

pub type Dialog = unsaved_changes | changed_on_disk | help

// A message about the last command, which stays until the next key.
pub data Notice { text: Text, is_failure: Bool = false }

pub type App {
  pub readonly name: Text,
  pub readonly document: Document,
  // The document's text, counted. It's Frozen because the App is copied at every key.
  pub readonly pattern: Frozen<Pattern>,
  // The size that's explained first.
  pub readonly size: Size = 0,
  // The text as it was when it was opened or last saved.
  pub readonly saved_text: Text,
  pub top_line: Size = 0,
  pub notice: Notice? = none,
  pub dialog: Dialog? = none,
}
  // The counts are never those of an earlier text.
  claim @pattern == Frozen.of(Pattern.new(@document.text()))

pub fn App.new(name: Str, text: Str) -> App {
  document = Document.new(text)
  App {
    name,
    document,
    pattern: Frozen.of(Pattern.new(document.text())),
    saved_text: document.text(),
  }
}

pub fn App.has_changes(self) -> Bool { @document.text() != @saved_text }

pub fn App.mark_saved(edit self) { @saved_text = @document.text() }

// Returns false if the event isn't one that edits text or moves the caret.
pub fn App.handle(edit self, event: tui.Event) -> Bool {
  before = copy @document
  if not @document.handle(event) { return false }

  if @document.text() != before.text() {
    @document = keeping_sizes_apart(before, @document, event, @pattern.sizes.size)
    @pattern = Frozen.of(Pattern.new(@document.text()))
  }

  // The caret chooses the size whose number it's on. An edit may also have removed the chosen size.
  caret = @document.caret()
  size_count = @pattern.sizes.size
  @size = sizes.size_at(@pattern.pieces[caret.line], caret.offset, size_count)
    else min(@size, size_count - 1)
  true
}

// The event turned `before` into `after`. If it deleted one size's number in a way that changes the
// others, it's done again on a line where it can't.
fn keeping_sizes_apart(
  take before: Document,
  take after: Document,
  event: tui.Event,
  size_count: Size,
) -> Document {
  // Undo and redo have to bring back just the text that there was.
  caret = after.caret()
  if document.is_undo_or_redo(event) or caret.line != before.caret().line { return after }

  change = sizes.change_before_deleting(before.line(), after.line(), caret.offset, size_count)
    else return after
  before.change_line(change)
  _ = before.handle(event)
  before
}

// Goes round from the last size to the first, or back if `step` is negative.
pub fn App.choose_size(edit self, step: Int) {
  @size = (@size + step).floor_mod(@pattern.sizes.size)
}

// Goes round to the first problem after the last, and chooses a size that has it.
pub fn App.go_to_problem(edit self) {
  lines = @pattern.problem_lines()
  current = @document.caret().line
  line = lines.first_where(at => at > current) else lines.first() else {
    @notice = Notice { text: "Every row adds up, in every size." }
    return
  }

  @document.go_to_line(line)
  @size = @pattern.sizes.find_where(size => size.lines[line].has_problem())
    else panic("some size has the problem")
}
