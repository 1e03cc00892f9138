import file_details
import system { FakeDisk }
import tasks

with Fs, Disk, FileInfo, FileControl = FakeDisk.new()

fn hat() -> Files { Files.new("hat.knit", ".") }

fn opened_and_typed(key: Char) -> App {
  var app = hat().open()
  _ = app.handle(:key(:char(key), :plain))
  app
}

test "a change by another program is overwritten only when that's asked for" {
  var app = opened_and_typed('a')
  Fs.files["hat.knit"] = copy "theirs".bytes
  hat().save(edit app)
  expect app.dialog == :changed_on_disk and app.has_changes() and Fs.files["hat.knit"] == "theirs"

  hat().save(edit app, overwrite: true)
  expect not app.has_changes() and Fs.files["hat.knit"] == "a"
}

test "of three editors that save at once, one succeeds and the others ask" {
  editors = "abc".char_list().map(key => opened_and_typed(key))
  after = simulate(only: [], () => tasks.map(editors, editor => {
    var app = copy editor
    hat().save(edit app)
    app
  }))

  [winner] = after.filter(app => not app.has_changes()) else panic("exactly one should save")
  expect Fs.files["hat.knit"] == winner.document.text()
  expect after.count(app => app.dialog == :changed_on_disk) == 2
}

test "a second rescue is mentioned after the first has been removed" {
  Fs.files["hat.knit.unsaved-2"] = copy "later".bytes
  expect hat().open().notice?.text == "Changes that weren't saved are in hat.knit.unsaved-2."
}

type Mishap = terminal_closes | removes(u8)
type Mishaps = List<Mishap> where it.size <= 12

test "opening a pattern names just the files that its changes were rescued to" (mishaps: Mishaps) {
  for other in ["cap.knit.unsaved", "hat.knit.bak"] { Fs.files[other] = [] }
  var rescued = List<Text>()
  for mishap in mishaps {
    match mishap {
      :terminal_closes => rescued.push(hat().rescue(opened_and_typed('a')))
      :removes(at) => if not rescued.is_empty() {
        io.remove("./{rescued.remove(at % rescued.size)}")
      }
    }

    expected = "Changes that weren't saved are in {rescued.sorted().join(", ")}."
    expect hat().open().notice?.text == if rescued.is_empty() { none } else { expected }
  }
}

test "an export never replaces the pattern itself" {
  text = "Sizes: S, M\nCast on 4 (6)"
  io.save("hat-S.txt", text)
  file_details.make_symlink("hat-S.txt", "hat.knit")
  var app = hat().open()
  hat().export_sizes(edit app)
  expect io.read_text("hat.knit") == text
  expect app.notice?.text
    == "Not exported: S (its file is this pattern). Exported hat-M.txt to this folder."
}
