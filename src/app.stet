// The state of the editor, and what the designer can do to it. Nothing here uses a port.
import extra/tui
import ./document { Document }

pub type Dialog = unsaved_changes

// A message about the last command, which stays until the next key.
pub data Notice { text: Text, is_failure: Bool = false }

pub type App {
  pub readonly name: Text,
  pub readonly document: Document,
  // The text as it was when it was opened or last saved.
  saved_text: Text,
  pub top_line: Size = 0,
  pub notice: Notice? = none,
  pub dialog: Dialog? = none,
}

pub fn App.new(name: Str, text: Str) -> App {
  document = Document.new(text)
  App { name, document, saved_text: document.text() }
}

pub fn App.has_changes(self) -> Bool { @document.text() != @saved_text }

pub fn App.mark_saved(edit self) { @saved_text = @document.text() }

// Returns false if the event isn't one that edits text or moves the caret.
pub fn App.handle(edit self, event: tui.Event) -> Bool { @document.handle(event) }
