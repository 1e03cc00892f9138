// These tests run the real main on a fake terminal and a fake disk.
import sockets { FakeSignals }
import system { FakeDisk, FakeEnv, FakeLog, FakeStdin, FakeStdout }
import unix { FakeTerminal }

with Env = FakeEnv { vars: Map(), arguments: ["hat.knit"] },
  Fs, Disk, FileInfo, FileControl = FakeDisk.new(),
  Log = FakeLog.new(),
  Signals = FakeSignals.new(),
  Stdin = FakeStdin { input: [], stays_open: true },
  Stdout, Console = FakeStdout.new(),
  Terminal = FakeTerminal.new()

const save = "\x13"
const export_sizes = "\x05"
const quit = "\x11"
const ctrl_c = "\x03"

// Runs the editor on this file, and types a group of keys each second.
fn edit_file(contents: Str, groups: [Str]) -> u8 {
  run_as_written()  // If a key were lost, the program would rightly keep running.
  Fs.files["hat.knit"] = copy contents.bytes
  for second, keys in groups { Stdin.after(1s * (second + 1), keys) }
  main()
}

test "an edit is saved, and the terminal is put back" {
  expect edit_file("Cast on 4\n", ["# Hat\r", save, quit]) == 0
  expect Fs.files["hat.knit"] == "# Hat\nCast on 4\n" and Terminal.mode is :normal
}

test "quitting with changes asks first" {
  key = each(quit, ctrl_c)
  (answer, kept) = each(("y", "ab"), ("n", "b"))
  expect edit_file("b", ["a", key, key, answer]) == 0
  expect Fs.files["hat.knit"] == kept
}

test "the editor stays open if the last save fails" {
  Fs.free_bytes = 0
  expect edit_file("b", ["a", quit, "y", quit, "n"]) == 0
  expect Stdout.out.contains("Not saved") and Fs.files["hat.knit"] == "b"
}

test "changes are rescued after a signal, beside any that were rescued before" {
  Fs.files["hat.knit.unsaved"] = copy "earlier".bytes
  Signals.after(2s, each(:hup, :term))
  _ = edit_file("b", ["a"])
  expect Stdout.out.contains("Changes that weren't saved are in hat.knit.unsaved.")
  expect Fs.files["hat.knit.unsaved-2"] == "ab" and Fs.files["hat.knit.unsaved"] == "earlier"
  expect Fs.files["hat.knit"] == "b" and Terminal.mode is :normal
}

const warning = "unsaved changes can't be rescued"

test "the first screen says if the export folder can't take a rescue, and saving still works" {
  Env.arguments = ["hat.knit", "--out", "notes"]
  Fs.files["notes"] = []
  expect edit_file("b", ["a", save, quit]) == 0 and Fs.files["hat.knit"] == "ab"
  expect Stdout.out.cut_bytes("not saved").0.contains("{warning} to notes")
}

test "an export folder that doesn't exist yet gets no warning, and isn't made by opening" {
  Env.arguments = ["hat.knit", "--out", "new"]
  expect edit_file("b", [quit]) == 0
  expect not Stdout.out.contains(warning) and io.list_names(".") == ["hat.knit"]
}

test "that folder is made for a rescue" {
  Env.arguments = ["hat.knit", "--out", "new"]
  Signals.after(2s, :hup)
  _ = edit_file("b", ["a"])
  expect Fs.files["new/hat.knit.unsaved"] == "ab"
}

test "changes that can't be rescued are printed" {
  Fs.free_bytes = 0
  Signals.after(2s, :term)
  _ = edit_file("b", ["a"])
  expect Stdout.out.ends_with("ab\n") and Log.lines.any(line => line.contains("printed above"))
}

test "a file with Windows line ends can be saved twice" {
  expect edit_file("b\r\n", ["a", save, "a", save, quit]) == 0
  expect Fs.files["hat.knit"] == "aab\n"
}

const two_sizes = "Sizes: S, M/L\nCast on 4 (6)\nk2tog to end\n"

test "each size is exported to a file of its own" {
  expect edit_file(two_sizes, [export_sizes, quit]) == 0
  expect Fs.files["hat-S.txt"].starts_with("# Size S\nCast on 4 sts\nk2tog twice (2 sts)\n")
  expect Fs.files["hat-M-L.txt"].starts_with("# Size M/L\nCast on 6 sts\nk2tog 3 times (3 sts)\n")
}

test "--out chooses the folder, which is made" {
  Env.arguments = ["hat.knit", "--out", "sizes"]
  expect edit_file("Cast on 4", [export_sizes, quit]) == 0
  expect Fs.files["sizes/hat-One-size.txt"] == "Cast on 4 sts\n"
}

test "a size that doesn't add up is named, and isn't exported" {
  expect edit_file(two_sizes.replace("4", "5"), [export_sizes, quit]) == 0
  expect Stdout.out.contains("Not exported: S (line 3). Exported hat-M-L.txt")
  expect not Fs.files.has("hat-S.txt")
}

test "neither of two sizes with nearly one name is exported" {
  expect edit_file("Sizes: S/M, S-M\nCast on 4 (6)", [export_sizes, quit]) == 0
  expect not Fs.files.has("hat-S-M.txt")
  expect Stdout.out.contains("Not exported: S/M (line 1), S-M (line 1).")
}

test "retyping one size's name as another's doesn't replace that size's export" {
  retype = "\x1b[C".repeat("Sizes: 32".size) + "\x7f6"
  expect edit_file("Sizes: 32 (36)\nCast on 4 (6)", [export_sizes, retype, export_sizes, quit, "n"])
    == 0
  expect Fs.files["hat-36.txt"] == "# Size 36\nCast on 6 sts\n"
}

test "an export that can't be written is reported" {
  Fs.free_bytes = 0
  expect edit_file(two_sizes, [export_sizes, quit]) == 0
  expect Stdout.out.contains("Not exported: S (") and not Stdout.out.contains("Exported")
}

test "a file that isn't text is refused" {
  run_as_written()
  Fs.files["hat.knit"] = [0xff]
  expect main() == 1 and Log.lines.any(line => line.contains("hat.knit"))
}

test "it says so if there's no terminal" {
  Terminal.attached = false
  expect main() == 1 and Log.lines.any(line => line.contains("can't use the terminal"))
}
