// Reading and saving the pattern. No other module touches a file.
import io
import ./app { App, Notice }

pub type Files { pattern: Path }

pub fn Files.new(pattern: Path) -> Files { Files { pattern } }

// A file that doesn't exist yet is opened empty, and is only made when it's saved.
pub fn Files.open(self) -> App {
  text = io.read_text(@pattern) catch io.Error { reason: :missing, .. } { "" }
  App.new(@name(), text)
}

fn Files.name(self) -> Text {
  path = @pattern.display()
  path.cut_last('/').1 else path
}

pub fn Files.save(self, edit app: App) {
  io.save(@pattern, app.document.text()) catch e {
    app.notice = Notice { text: "Not saved: {e}", is_failure: true }
    return
  }

  app.mark_saved()
  app.notice = Notice { text: "Saved {app.name}." }
}
