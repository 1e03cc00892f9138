// Reading, saving and exporting the pattern. No other module touches a file.
import io
import ./app { App, Notice }
import ./document
import ./pattern { SizedPattern }
import ./simple_pattern { NotReady }
import ./size_names

// `out` is the folder for exported patterns and rescued changes. It's kept as it was typed, since
// `try_rescue` has to take it apart, which can't be done with a Path.
pub type Files { pattern: Path, out: Setting }

pub fn Files.new(pattern: Path, out: Setting) -> Files { Files { pattern, out } }

fn Files.folder(self) -> Path { "{@out}" }

// A file that doesn't exist yet is opened empty, and is only made when it's saved.
pub fn Files.open(self) -> App {
  text = io.read_text(@pattern) catch io.Error { reason: :missing, .. } { "" }
  var app = App.new(@name(), text), warnings = List<Text>()
  @try_rescue() catch e {
    warnings.push("Careful: unsaved changes can't be rescued to {@folder_name()} ({e.reason}).")
  }

  // This is only a reminder, so a folder that can't be looked into doesn't stop the editor.
  names = io.list_names(@folder()) catch _ { List<Text>() }
  rescued =
    names.filter(name => name.starts_with(@rescue_name(1))).map(name => shown("{@folder()}/{name}"))
  if not rescued.is_empty() {
    warnings.push("Changes that weren't saved are in {rescued.join(", ")}.")
  }

  if not warnings.is_empty() {
    app.notice = Notice { text: warnings.join(" "), is_failure: true }
  }

  app
}

fn Files.name(self) -> Text {
  path = @pattern.display()
  path.cut_last('/').1 else path
}

data ChangedOnDisk {}

// Asks first if something else has changed the file, unless the designer has said to `overwrite`
// it.
pub fn Files.save(self, edit app: App, overwrite: Bool = false) {
  // Changes only count as saved once the file has been written, all at once.
  claim before App.mark_saved(_) { io.update returned _ }
  claim never uses files except [io.update]

  io.update(@pattern, found => {
    if found is some(bytes) and not overwrite and not holds(bytes, app.saved_text) {
      fail ChangedOnDisk {}
    }

    app.document.text().into_bytes()
  }) catch e {
    match e {
      ChangedOnDisk(_) => app.dialog = :changed_on_disk
      io.Error(error) => app.notice = Notice { text: "Not saved: {error}", is_failure: true }
    }

    return
  }

  app.mark_saved()
  app.notice = Notice { text: "Saved {app.name}." }
}

fn holds(bytes: [u8], text: Str) -> Bool {
  bytes.utf8() is some(found) and (found == text or document.normalized(found) == text)
}

// Keeps changes that nobody can be asked about, as when the terminal has closed, and says where.
// Neither the pattern nor an earlier rescue is replaced.
pub fn Files.rescue(self, app: App) -> Text {
  io.make_folders(@folder())
  path = @free_rescue_path()
  io.save_new(path, app.document.text())
  shown(path)
}

// Fails if a rescue couldn't make the first file or folder that it needs. This makes neither, so it
// can't get in the way of another editor.
fn Files.try_rescue(self) {
  // The limits let the editor look above the folder only if it's inside the current one.
  is_absolute = @out.starts_with("/")
  names = @out.split_settings("/").filter(name => name != "" and name != ".")
  can_look_above = not is_absolute and not names.has("..")
  var folder: Setting = if is_absolute { "/" } else { "." }
  for name in names {
    folder = folder.join_path(name)
    if can_look_above and not io.exists("{folder}") { return check_can_create("{folder}") }
  }

  if io.exists("{folder}") { return check_can_create(@free_rescue_path()) }

  // If the folder above is missing too, there's no telling.
  check_can_create("{folder}") catch io.Error { reason: :missing, .. } {}
}

data Abandoned {}

// Fails if nothing could be made at this path. Permissions alone wouldn't show that, so this begins
// a real save there. It gives up before the file is put in place, which leaves nothing behind.
fn check_can_create(path: Path) {
  io.save_with(path, durable: false, _ => fail Abandoned {}) catch Abandoned(_) {}
}

fn Files.free_rescue_path(self) -> Path {
  var number = 1
  while io.exists(@rescue_path(number)) { number += 1 }
  @rescue_path(number)
}

fn Files.rescue_path(self, number: Int) -> Path { "{@folder()}/{@rescue_name(number)}" }

fn Files.rescue_name(self, number: Int) -> Text {
  if number == 1 { "{@name()}.unsaved" } else { "{@name()}.unsaved-{number}" }
}

fn shown(path: Path) -> Text {
  text = path.display()
  text.trim_prefix("./")
}

// Each size stands alone, so one that can't be exported doesn't hold up the others.
pub fn Files.export_sizes(self, edit app: App) {
  claim never uses files except [Files.export_size]

  var written = List<Text>(), refused = List<Text>()
  for size in app.pattern.sizes {
    name = @export_size(size) catch e {
      reason: Text = match e {
        NotReady(problem) => "line {problem.line + 1}"
        IsThePattern(_) => "its file is this pattern"
        io.Error(error) => "{error}"
      }

      refused.push("{size.name} ({reason})")
      continue
    }

    written.push(name)
  }

  var sentences = List<Text>()
  if not refused.is_empty() { sentences.push("Not exported: {refused.join(", ")}.") }
  if not written.is_empty() {
    sentences.push("Exported {written.join(", ")} to {@folder_name()}.")
  }

  app.notice = Notice { text: sentences.join(" "), is_failure: not refused.is_empty() }
}

fn Files.folder_name(self) -> Text {
  folder = @folder().display()
  if folder == "." { "this folder" } else { folder }
}

data IsThePattern {}

// Returns the file's name.
fn Files.export_size(self, size: SizedPattern) -> Text {
  claim before io.save(_, contents, _) {
    simple_pattern.write(size) returns text and contents == text
  }

  claim if succeeds { io.save returned _ }

  text = simple_pattern.write(size)
  pattern_name = @name()
  name = "{pattern_name.cut_last('.').0}-{size_names.for_file(size.name)}.txt"
  path: Path = "{@folder()}/{name}"
  io.make_folders(@folder())
  if io.is_same_file(path, @pattern) { fail IsThePattern {} }
  io.save(path, text)
  name
}
