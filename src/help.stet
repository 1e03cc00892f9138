// The page that F1 shows.
import extra/term_ui as ui
import extra/tui { Style }
import ./stitches { Standard }

const lines = """
  Sizes: S (M, L)                   names the sizes
  Cast on 40 (44, 48)               or 40 [44, 48], or [40, 44, 48]
  Row 1 (RS): k2, (yo, k2tog) to last 2, k2
  Row 2: *p3, k1; rep from * to end
  Rnds 3-6: (k2, p2) 10 (11, 12) times
  Next row: ssk, k to end — 39 (43, 47) sts      is checked too
  Next row: k to last 5, w&t        a short row, as is one with "turn"
  Repeat rows 1-2 3 (4, 5) more times            or "for 10 cm"
  Stitch fan: uses 1, makes 5       defines a stitch of your own
  Bind off                          or "Fasten off", or "Hold"
  # A note                          can also end any line
  """

const markers = """
  k10, pm, k to end                 pm places, sm slips, rm removes
  k to m, m1, sm, k to end          or "to marker", "to next marker"
  (k to 2 sts before m, k2tog, sm) 3 times, k to end
  32 | 12 | 32 | 12                 the sections, from the right side
  """

const marks = """
  In the margin, 41! is a problem and 41? rests on an earlier one.
  In the chart, ! is a stitch left over and · is one left unworked.
  """

const keys = """
  Tab, Shift-Tab   choose a size       Ctrl-G   go to the next problem
  Ctrl-Z, Ctrl-R   undo, redo          Ctrl-S   save
  Ctrl-K, Ctrl-U   cut to either end   Ctrl-E   export every size
  Ctrl-Y           put back a cut      Ctrl-Q   quit
  """

pub fn show() {
  section("Lines", lines)
  section("Markers", markers)
  section("Marks", marks)
  section("Keys", keys)
  section("Stitches, with their symbols on the right and the wrong side", stitch_table())
}

fn section(title: Str, text: Str) {
  ui.label(title, style: Style { bold: true, color: :cyan })
  ui.text(text)
  ui.label("")
}

fn stitch_table() -> Text {
  rows = Standard.all.map(stitch => {
    "{stitch.name.pad_end(7)}{stitch.front} {stitch.back}   {stitch.used} → {stitch.made}   {stitch.meaning}"
  })

  "{rows.join("\n")}\nYou can also write psso, p2sso, tbl, wyif, wyib, kwise and pwise."
}
