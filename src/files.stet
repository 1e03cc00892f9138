// Reading, saving and exporting the pattern. No other module touches a file.
import io
import ./app { App, Notice }
import ./pattern { SizedPattern }
import ./simple_pattern { NotReady }
import ./size_names

// `out` is the folder for exported patterns.
pub type Files { pattern: Path, out: Path }

pub fn Files.new(pattern: Path, out: Path) -> Files { Files { pattern, out } }

// A file that doesn't exist yet is opened empty, and is only made when it's saved.
pub fn Files.open(self) -> App {
  text = io.read_text(@pattern) catch io.Error { reason: :missing, .. } { "" }
  App.new(@name(), text)
}

fn Files.name(self) -> Text {
  path = @pattern.display()
  path.cut_last('/').1 else path
}

pub fn Files.save(self, edit app: App) {
  io.save(@pattern, app.document.text()) catch e {
    app.notice = Notice { text: "Not saved: {e}", is_failure: true }
    return
  }

  app.mark_saved()
  app.notice = Notice { text: "Saved {app.name}." }
}

// Each size stands alone, so one that can't be exported doesn't hold up the others.
pub fn Files.export_sizes(self, edit app: App) {
  var written = List<Text>(), refused = List<Text>()
  for size in app.pattern.sizes {
    name = @export_size(size) catch e {
      reason: Text = match e {
        NotReady(problem) => "line {problem.line + 1}"
        io.Error(error) => "{error}"
      }

      refused.push("{size.name} ({reason})")
      continue
    }

    written.push(name)
  }

  var sentences = List<Text>()
  if not refused.is_empty() { sentences.push("Not exported: {refused.join(", ")}.") }
  if not written.is_empty() {
    sentences.push("Exported {written.join(", ")} to {@folder_name()}.")
  }

  app.notice = Notice { text: sentences.join(" "), is_failure: not refused.is_empty() }
}

fn Files.folder_name(self) -> Text {
  folder = @out.display()
  if folder == "." { "this folder" } else { folder }
}

// Returns the file's name.
fn Files.export_size(self, size: SizedPattern) -> Text {
  text = simple_pattern.write(size)
  pattern_name = @name()
  name = "{pattern_name.cut_last('.').0}-{size_names.for_file(size.name)}.txt"
  io.make_folders(@out)
  io.save("{@out}/{name}", text)
  name
}
