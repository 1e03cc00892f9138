// Explains the caret's line in as many sizes as there's room for.
import extra/term_ui as ui
import extra/tui { Run, Style }
import ./app { App }
import ./explain { Remark }

const hint = """
  A pattern has lines like these:
  Sizes: S (M, L)
  Cast on 40 (44, 48)
  k2, (yo, k2tog) to last 2, k2
  F1 shows the rest.
  """

const border_width = 1
const short_name_width = 8

// The cells inside the panel's border.
data Room { columns: Size, rows: Size }

pub fn show(app: App) {
  line = app.document.caret().line
  remarks = explain.remarks(app.pattern, line, app.size)
  ui.with_size((columns, rows) => {
    room = Room {
      columns: max(columns - 2 * border_width, 0),
      rows: max(rows - 2 * border_width, 0),
    }

    var names = app.pattern.sizes.map(size => size.name)

    // A very long name is cut, so that the remainder and the nearest counts aren't.
    if not room.holds(only(remarks, [app.size]), names) {
      names[app.size] = tui.truncate(names[app.size], short_name_width)
    }

    has_problem = app.pattern.sizes.map(size => size.lines[line].has_problem())
    sizes = sizes_to_show(has_problem, app.size, wanted => room.holds(only(remarks, wanted), names))
    shown = only(remarks, sizes)

    // This goes in the title, since a row of its own could take the place of a problem.
    left_out = if shown == remarks { "" } else { ": Tab for sizes not shown" }
    ui.panel("Line {line + 1}{left_out}", height: :fill, () => {
      if remarks.is_empty() { ui.text(hint, style: Style { dim: true }) }
      for remark in shown { ui.styled_text(paragraph(remark, names)) }
    })
  })
}

// Gives out the room: to the chosen size, then to problems, and last to sizes that add up. `fits`
// says whether there's room for the whole explanations of some sizes.
fn sizes_to_show(has_problem: [Bool], chosen: Size, fits: fn([Size]) -> Bool) -> List<Size> {
  require chosen < has_problem.size
  claim result.has(chosen)
  claim result == [chosen] or fits(result)

  // While a problem is left out, no size that adds up is shown, apart from the chosen one.
  claim if any size in 0..has_problem.size { has_problem[size] and not result.has(size) } {
    every size in result {
      size == chosen or (size < has_problem.size and has_problem[size])
    }
  }

  // They may all fit where fewer wouldn't, since "All sizes" is shorter than their names.
  all = List.filled_by(has_problem.size, size => Size(size))
  if fits(all) { return all }

  var shown: List<Size> = [chosen], is_problem_left_out = false
  for size in 0..has_problem.size {
    invariant shown.has(chosen) and (shown == [chosen] or fits(shown))
    invariant is_problem_left_out or every other in 0..size {
      if has_problem[other] { shown.has(other) }
    }

    if size == chosen or not has_problem[size] { continue }
    if not add_if_it_fits(edit shown, size, fits) { is_problem_left_out = true }
  }

  if is_problem_left_out { return shown }
  for size in 0..has_problem.size {
    invariant every other in 0..has_problem.size {
      if has_problem[other] { shown.has(other) }
    }

    if size != chosen and not has_problem[size] { _ = add_if_it_fits(edit shown, size, fits) }
  }

  shown
}

fn add_if_it_fits(edit shown: List<Size>, size: Size, fits: fn([Size]) -> Bool) -> Bool {
  claim shown == if result { old shown + [size] } else { old shown }
  claim result == fits(old shown + [size])

  shown.push(size)
  if fits(shown) { return true }
  _ = shown.pop()
  false
}

// What the remarks say of these sizes.
fn only(remarks: [Remark], sizes: [Size]) -> List<Remark> {
  wanted = Set.of(sizes)
  remarks
    .filter(remark => remark.sizes.any(size => wanted.has(size)))
    .map(remark => Remark { ..remark, sizes: remark.sizes.filter(size => wanted.has(size)) })
}

fn Room.holds(self, remarks: [Remark], names: [Text]) -> Bool {
  remarks.sum(remark => tui.wrap(paragraph(remark, names), @columns).size) <= @rows
}

// `names` has every size's name.
fn paragraph(remark: Remark, names: [Text]) -> List<Run> {
  style = Style { color: if remark.is_problem { :red } else { :usual } }
  label = if names.size == 1 {
    ""
  } else if remark.sizes.size == names.size {
    "All sizes: "
  } else {
    "{remark.sizes.map(size => names[size]).join(", ")}: "
  }

  [Run { text: label, style: Style { ..style, bold: true } }, Run { text: remark.text, style }]
}
