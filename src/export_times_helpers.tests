// Helps counts_against_model and markers_against_model to check an export's numbers of times.
import ./pattern_helpers { exported }

// The numbers of times that a knitter worked each line's "to end" part. Plain parts aren't noted.
pub data TimesWorked { by_line: Map<Int, Set<Int>> = Map() }

pub fn TimesWorked.note(edit self, line: Int, times: Int) {
  @by_line.get_or_insert(line, Set()).add(times)
}

// The export is as if each part's one number had been typed, and every other part still runs on.
pub fn TimesWorked.expect_in_export(self, lines: [Str]) {
  typed = List.filled_by(lines.size, at => {
    if @by_line.get(at)?.keys() is some([times]) {
      with_times(lines[at], times)
    } else {
      Text(lines[at])
    }
  })

  export = exported(lines.join("\n"))
  expect export == exported(typed.join("\n"))
  expect export.lines().count(line => runs_on(line))
    == typed.count(line => runs_on(line) and not line.starts_with("Next 0 "))
}

fn runs_on(line: Str) -> Bool { line.contains(" to end") or line.contains(" to last") }

fn with_times(line: Str, times: Int) -> Text {
  to_last = line.replace(" to end", " to last 0")
  (head, some(tail)) = to_last.cut_text(" to last ") else panic("the row has such a part")
  once: Text = if head.strip_suffix("; rep from *") is some(steps) { "{steps}*" } else { head }
  "{once} {times} times{tail.trim_start_chars(ascii_set("0123456789"))}"
}
