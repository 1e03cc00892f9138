// knit FILE [--out FOLDER]
//
// Edits a knitting pattern, and counts the stitches of each row in every size.
import cli
import io
import screen_io { ScreenIo }
import terminal
import extra/term_ui as ui
import ./app { App }
import ./files { Files }
import ./view

// Edits the knitting pattern in FILE, and counts each row's stitches in every size.
data Options {
  file: cli.File,
  out: cli.File?,  // export to this folder, and not to the current one
}

Options is cli.Cli { file as "FILE", out as "--out FOLDER" }

// How long the program has to finish after a signal such as SIGTERM.
const time_to_stop = 5s

// With the mouse off, the terminal's own selecting and copying work.
const screen_options = ui.Options { uses_mouse: false }

fn run_on_screen(edit app: App, files: Files) -> ui.Ending {
  (ending, received) = terminal.full_screen(time_to_stop, screen => with ScreenIo = screen.io() {
    ui.run(edit app, screen_options, (edit draft, edit provider) => with ui.View = edit provider {
      view.show(edit draft, (command, edit current) => match command {
        :save => files.save(edit current)
        :overwrite => files.save(edit current, overwrite: true)
        :export_sizes => files.export_sizes(edit current)
      })
    })
  })

  // If a signal stopped the program, it exits by that signal once main has returned.
  if received is some(signal) { Signals.exit_with_signal(signal) }
  ending
}

fn main() -> u8 {
  options = cli.read<Options>("knit") catch e { return cli.report(e) }
  out: Setting = if options.out is some(folder) { folder.setting() } else { "." }
  files = Files.new(options.file.path(), out)
  var app = files.open() catch e { return io.report(1, "knit: {e}") }
  ending = run_on_screen(edit app, files) catch e {
    rescue(app, files)
    return io.report(1, "knit: can't use the terminal: {e}")
  }

  if ending is :quit { return 0 }
  rescue(app, files)
  130
}

// The editor has ended without asking the designer about their changes.
fn rescue(app: App, files: Files) {
  if not app.has_changes() { return }
  place = files.rescue(app) catch e {
    Console.print(app.document.text())
    return Log.line("knit: your changes are printed above, since they couldn't be saved: {e}")
  }

  Log.line("knit: your unsaved changes are in {place}")
}
