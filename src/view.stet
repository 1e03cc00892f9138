// What the screen shows, and what each key does.
import extra/term_ui as ui
import extra/tui { Style }
import ./app { App }
import ./chart_panel
import ./help
import ./page
import ./remarks_panel
import ./sizes

// What the view needs done to a file.
pub type Command = save | overwrite | export_sizes

const max_panel_height = 13

// This runs again after every key, so the text changes only inside a handler.
pub fn show(edit app: App, perform: fn(Command, edit App)) {
  ui.intercept_keys(_ => {
    app.notice = none
    false
  })

  title_bar(app)
  ui.with_size((_, rows) => {
    ui.canvas((edit frame) => app.top_line = page.draw(edit frame, app))
    ui.row(height: :fixed(min(rows * 3 / 7, max_panel_height)), () => {
      remarks_panel.show(app)
      chart(app)
    })
  })

  status_line(app)

  if ui.is_pressed(:function(1), help: "help") { app.dialog = :help }
  if ui.is_pressed(:tab, help: "size") { app.choose_size(1) }
  if ui.is_pressed(:tab, mods: :shift) { app.choose_size(-1) }
  if ui.is_pressed(:char('g'), mods: :ctrl, help: "problem") { app.go_to_problem() }
  if ui.is_pressed(:char('s'), mods: :ctrl, help: "save") { perform(:save, edit app) }
  if ui.is_pressed(:char('e'), mods: :ctrl, help: "export") { perform(:export_sizes, edit app) }
  if ui.is_pressed(:char('q'), mods: :ctrl, help: "quit")
      or ui.is_pressed(:char('c'), mods: :ctrl) {
    if app.has_changes() { app.dialog = :unsaved_changes } else { ui.quit() }
  }

  ui.on_event(event => app.handle(event))
  match app.dialog {
    some(:unsaved_changes) => quit_dialog(edit app, perform)
    some(:changed_on_disk) => overwrite_dialog(edit app, perform)
    some(:help) => help_dialog(edit app)
    none => {}
  }
}

fn title_bar(app: App) {
  ui.row(style: Style { reverse: true }, () => {
    changes = if app.has_changes() { " (not saved)" } else { "" }
    ui.label(" {app.name}{changes}", style: Style { reverse: true, bold: true }, width: :fill)

    problems = app.pattern.problem_lines().size
    verdict = if problems == 0 {
      "Adds up"
    } else {
      "{problems.with_noun("line", "lines")} to mend"
    }

    color: tui.Color = if problems == 0 { :green } else { :red }
    ui.label(" {verdict} ", style: Style { color, reverse: true, bold: true })
  })
}

fn chart(app: App) {
  size = app.pattern.sizes[app.size]
  caret = app.document.caret()
  offset = sizes.offset_for(app.pattern.pieces[caret.line], app.size, caret.offset)
  ui.panel("Chart: {size.name}", width: :fill, () => {
    ui.canvas((edit frame) => chart_panel.draw(edit frame, size.lines, caret.line, offset))
  })
}

fn status_line(app: App) {
  notice = app.notice else return ui.key_help()
  ui.text(notice.text, style: Style { color: if notice.is_failure { :red } else { :green } })
}

fn help_dialog(edit app: App) {
  ui.dialog(
    "help",
    "Help: arrows scroll, Esc closes",
    width: :fixed(74),
    height: :percent(90),
    () => {
      ui.scroll("text", () => help.show())

      // If nothing took Ctrl-C, it would end the program without asking about changes.
      if ui.is_pressed(:escape)
          or ui.is_pressed(:function(1))
          or ui.is_pressed(:char('c'), mods: :ctrl) {
        app.dialog = none
      }
    },
  )
}

fn quit_dialog(edit app: App, perform: fn(Command, edit App)) {
  ui.dialog("quit", "Save your changes before you quit?", () => {
    ui.key_help()
    if ui.is_pressed(:char('y'), help: "save") {
      app.dialog = none
      perform(:save, edit app)
      if not app.has_changes() { ui.quit() }
    }

    if ui.is_pressed(:char('n'), help: "discard them") { ui.quit() }
    close_at_escape(edit app)
  })
}

fn overwrite_dialog(edit app: App, perform: fn(Command, edit App)) {
  ui.dialog("overwrite", "Something else has changed this file", () => {
    ui.key_help()
    if ui.is_pressed(:char('o'), help: "overwrite it") {
      app.dialog = none
      perform(:overwrite, edit app)
    }

    close_at_escape(edit app)
  })
}

fn close_at_escape(edit app: App) {
  if ui.is_pressed(:escape, help: "keep editing") { app.dialog = none }

  // Otherwise Ctrl-C would end the program with the question unanswered.
  _ = ui.is_pressed(:char('c'), mods: :ctrl)
}
