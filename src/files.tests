import file_details
import system { FakeDisk }
import tasks

with Fs, Disk, FileInfo, FileControl = FakeDisk.new()

fn hat() -> Files { Files.new("hat.knit", ".") }

fn opened_and_typed(key: Char) -> App {
  var app = hat().open()
  _ = app.handle(:key(:char(key), :plain))
  app
}

test "a change by another program is overwritten only when that's asked for" {
  var app = opened_and_typed('a')
  Fs.files["hat.knit"] = copy "theirs".bytes
  hat().save(edit app)
  expect app.dialog == :changed_on_disk and app.has_changes() and Fs.files["hat.knit"] == "theirs"

  hat().save(edit app, overwrite: true)
  expect not app.has_changes() and Fs.files["hat.knit"] == "a"
}

test "of three editors that save at once, one succeeds and the others ask" {
  editors = "abc".char_list().map(key => opened_and_typed(key))
  after = simulate(only: [], () => tasks.map(editors, editor => {
    var app = copy editor
    hat().save(edit app)
    app
  }))

  [winner] = after.filter(app => not app.has_changes()) else panic("exactly one should save")
  expect Fs.files["hat.knit"] == winner.document.text()
  expect after.count(app => app.dialog == :changed_on_disk) == 2
}

test "a second rescue is mentioned after the first has been removed" {
  Fs.files["hat.knit.unsaved-2"] = copy "later".bytes
  expect hat().open().notice?.text == "Changes that weren't saved are in hat.knit.unsaved-2."
}

type Mishap = terminal_closes | removes(u8)
type Mishaps = List<Mishap> where it.size <= 12

test "opening a pattern names just the files that its changes were rescued to" (mishaps: Mishaps) {
  for other in ["cap.knit.unsaved", "hat.knit.bak"] { Fs.files[other] = [] }
  var rescued = List<Text>()
  for mishap in mishaps {
    match mishap {
      :terminal_closes => rescued.push(hat().rescue(opened_and_typed('a')))
      :removes(at) => if not rescued.is_empty() {
        io.remove("./{rescued.remove(at % rescued.size)}")
      }
    }

    expected = "Changes that weren't saved are in {rescued.sorted().join(", ")}."
    expect hat().open().notice?.text == if rescued.is_empty() { none } else { expected }
  }
}

test "an export never replaces the pattern itself" {
  text = "Sizes: S, M\nCast on 4 (6)"
  io.save("hat-S.txt", text)
  file_details.make_symlink("hat-S.txt", "hat.knit")
  var app = hat().open()
  hat().export_sizes(edit app)
  expect io.read_text("hat.knit") == text
  expect app.notice?.text
    == "Not exported: S (its file is this pattern). Exported hat-M.txt to this folder."
}

test "an export is named by what comes before the last dot in the pattern's name" {
  io.save("Sweater v1.5", "Cast on 2")
  files = Files.new("Sweater v1.5", ".")
  var app = files.open()
  files.export_sizes(edit app)
  expect Fs.files.has("Sweater v1-One-size.txt")
}

fn everything_on_disk() -> List<Text> { io.walk(".", _ => true).map(entry => entry.path.display()) }

test "opening warns just when a rescue would fail, and leaves nothing new" {
  for folder in ["open", "locked"] { io.make_folders("./{folder}") }
  io.save("notes", "")
  io.save("locked/hat.knit.unsaved", "earlier")
  file_details.make_symlink("nowhere", "broken")
  file_details.chmod("locked", 0o555)
  if each(false, true) { file_details.chmod(".", 0o555) }

  place: Setting = each(".", "open", "./open", "new", "locked", "notes", "broken", "/tmp")
  below: Setting = each("", "/", "/.", "/sizes")
  out: Setting = "{place}{below}"
  files = Files.new("hat.knit", "{out}")
  before = everything_on_disk()
  app = files.open()
  expect everything_on_disk() == before

  var is_rescued = true
  _ = files.rescue(app) catch _ { is_rescued = false }
  said = app.notice?.text else ""
  expect said.contains("can't be rescued") == not is_rescued
  expect said.contains("are in locked/") == (place == "locked" and below != "/sizes")
}

test "editors that open at once, with one new folder, don't warn or leave it behind" {
  notices = simulate(only: [], () => tasks.map([1, 2, 3], _ => {
    Files.new("hat.knit", "new/sizes").open().notice
  }))

  expect notices.all(notice => notice is none) and everything_on_disk().is_empty()
}
