import ./explain
import ./pattern { Pattern }
import ./pattern_helpers { counts, exported }
import ./stitches

const sleeve = """
  # Sleeve, 40 (42.5) cm long
  Sizes: S (M)
  CO 8 (12)  # long tail
  Row 1 (RS): K2, *YO, K2TOG; rep from * to last 2, k2
  Row 2: p2, (p2tog, p1) 0 (1) times, p2, purl to last st, m0 (1), p1
  Repeat rows 1-2 0 (3) times
  Next 0 (2) rows: sl1 wyif, k to last 3, w&t
  Bind off loosely.

  """

test "the small size leaves out what it doesn't work" {
  expect exported(sleeve, 0).lines()[..8] == [
    "# Sleeve, 40 cm long",
    "# Size S",
    "Cast on 8 sts  # long tail",
    "Row 1 (RS): k2, (yo, k2tog) twice, k2 (8 sts)",
    "Row 2: p4, p to last st, p1 (8 sts)",
    "Bind off loosely.",
    "",
    "# Abbreviations",
  ]
  expect not exported(sleeve, 0).contains("p2tog") and not exported(sleeve, 0).contains("slip")
}

test "the larger size has its own numbers, and a key" {
  expect exported(sleeve, 1) == """
    # Sleeve, 42.5 cm long
    # Size M
    Cast on 12 sts  # long tail
    Row 1 (RS): k2, (yo, k2tog) 4 times, k2 (12 sts)
    Row 2: p2, p2tog, p3, p to last st, m1, p1 (12 sts)
    Repeat rows 1-2, 3 more times (12 sts)
    Next 2 rows: sl1 wyif, k to last 3 sts, w&t (12 sts)
    Bind off loosely.

    # Abbreviations
    # k: knit
    # k2tog: knit 2 together
    # m: make a stitch
    # p: purl
    # p2tog: purl 2 together
    # sl: slip
    # w&t: wrap the next stitch, and turn
    # wyif: with the yarn in front
    # yo: yarn over

    """
}

test "an exported pattern can be read back" {
  once = exported(sleeve, each(0, 1))
  expect exported(once, 0).starts_with(once.trim_end())
}

test "a size with a problem isn't exported, and the others are" {
  text = "Sizes: S, M\nCast on 4 (5)\nk2tog to end"
  expect exported(text, 0).contains("k2tog twice (2 sts)")
  expect exported(text, 1) fails NotReady { line: 2 }
}

test "a repeat of one psso keeps its brackets" {
  expect exported("co 4\n(sl1, k1, psso) to end", 0).lines()[1] == "(sl1, k1, psso) twice (2 sts)"
  expect exported("co 4\nRows 1-2: (sl1, k1, psso) to end", 0).lines()[1]
    == "Rows 1-2: (sl1, k1, psso) to end (1 st)"
}

test "a row that works no stitches is still a row" {
  expect exported("co 4\nk0, turn\nRow 2: p0", 0).lines()[2] == "Row 2: k0 (4 sts)"
}

test "a part of the first size's length isn't exported in another's" {
  text = "Sizes: S, M, L\nco 4\nRow 1: knit\nRepeat row 1 for 4 1/2 (5, 6) in"
  expect not (exported(text, 1) catch NotReady(_) { "" }).contains("4 5 in")
}

test "a note after the sizes' names is exported, with that size's numbers" {
  text = "Sizes: 32, 36 # to fit 81 (91) cm\nco 4"
  expect exported(text, 1).lines()[0] == "# Size 36  # to fit 91 cm"
}

test "a row of the largest count can be exported" {
  text = "co {Size.largest()}\nk{Size.largest()}, k to end"
  expect exported(text, 0).ends_with("# k: knit\n")
}

test "a repeat of one stitch keeps its brackets after other steps, unless it's plain" {
  text = """
    Cast on 41
    Row 1: k1, (k2tog) to end
    Row 2: k1, *kfb; rep from * to end
    Row 3: k1, (p1) to end
    Bind off
    """
  expect exported(text, 0).lines()[1..4] == [
    "Row 1: k1, (k2tog) 20 times (21 sts)",
    "Row 2: k1, (kfb) 20 times (41 sts)",
    "Row 3: k1, p to end (41 sts)",
  ]

  reworked = "{text}\nCast on 21\nRepeat rows 1-3"
  expect exported(reworked, 0).lines()[1..4] == [
    "Row 1: k1, (k2tog) to end (21 sts)",
    "Row 2: k1, (kfb) to end (41 sts)",
    "Row 3: k1, p to end (41 sts)",
  ]
  expect Pattern.new(exported(text, 0)).problem_lines().is_empty()
  expect Pattern.new(exported(reworked, 0)).problem_lines().is_empty()
}

test "no stitch but a k, p, sl or bo loses its brackets after another step" {
  stitch = each(stitches.Standard.all.filter(stitch => stitch.used > 0))
  step = stitch.name + each("", " tbl")
  once: Text = if stitch is :k | :p | :sl | :bo { step } else { "({step})" }
  for repeat in ["({step})", "*{step}*", "[p0, ({step}) once]"] {
    // Each row is worked again on a wider piece, so that it has no one number of times.
    expect lines_of("co 13 / Row 1: k1, {repeat} to end / Hold / co 25 / Repeat row 1")[1]
      .starts_with("Row 1: k1, {once} to end (")
    expect lines_of("co 12 / Row 1: k0, {repeat} to end / Hold / co 24 / Repeat row 1")[1]
      .starts_with("Row 1: {step} to end (")
  }
}

// The names in an export's key, each of which has to have a meaning.
fn explained(export: Str) -> List<Text> {
  (_, some(entries)) = export.cut_text("# Abbreviations\n") else return []
  entries.lines().map(entry => {
    (name, meaning) = entry.trim_prefix("# ").cut_text(": ")
    expect meaning is some(text) and not text.is_blank()
    Text(name)
  })
}

test "the key explains ways of working a stitch, wraps, and what's inside a psso" {
  text = """
    Cast on 40
    Row 1: k1 tbl, sl1 wyif, sl1 kwise, k2tog, psso, k to last 5, w&t
    Row 2: purl
    Row 3: knit
    Bind off
    """
  expect Pattern.new(text).sizes[0].lines[1..4].all(line => line.tally.after?.total() == 38)

  export = exported(text, 0)
  expect explained(export) == ["k", "k2tog", "kwise", "p", "psso", "sl", "tbl", "w&t", "wyif"]
  expect not export.contains("wyib") and not export.contains("pwise")
}

type Name = k | p | yo | k2tog | kfb | pm | fan | nupp
type Way = tbl | wyif | wyib | kwise | pwise | knitwise | purlwise
type Ways = List<Way> where it.size <= 2

// How many times something is worked in each of two sizes.
type Few = Int where 0 <= it <= 2
data Worked { name: Name, ways: Ways, times: [Few; 2] }
type Some = List<Worked> where it.size <= 2

// A psso has a slipped stitch, the `inside` steps, and then an m1l to pass it over.
type Around = nothing | psso(Ways) | p2sso | psso_in_psso
data Part { inside: Some, around: Around, times: [Few; 2] }
type Parts = List<Part> where it.size <= 2
data DrawnRow { parts: Parts, wraps: Bool, times: [Few; 2] }
type DrawnRows = List<DrawnRow> where it.size <= 2

fn with_ways(name: Str, ways: [Way]) -> Text { name + ways.map(way => " {way.name}").join("") }

fn Part.text(self) -> Text {
  inside = @inside.map(step => {
    "({with_ways(step.name.name, step.ways)}) x[{step.times[0]}, {step.times[1]}], "
  })

  (opening, closing) = match @around {
    :nothing => (Text(""), "")
    :psso(ways) => ("{with_ways("sl1", ways)}, ", ", psso")
    :p2sso => (Text("sl2, "), ", p2sso")
    :psso_in_psso => (Text("sl1, sl1, "), ", psso, psso")
  }

  "({opening}{inside.join("")}m1l{closing}) x[{@times[0]}, {@times[1]}], "
}

fn Part.words(self, size: Size) -> List<Text> {
  if @times[size] == 0 { return [] }

  var words: List<Text> = ["m1l"]
  for step in @inside.filter(step => step.times[size] > 0) {
    words += [Text(step.name.name)] + step.ways.map(way => Text(way.name))
  }

  if @around is not :nothing {
    words += ["sl", if @around is :p2sso { "p2sso" } else { "psso" }]
  }

  if @around is :psso(ways) { words += ways.map(way => Text(way.name)) }
  words
}

// The abbreviations that an export's rows are written with.
fn words_in_rows(export: Str) -> Set<Text> {
  plain_english = ["to", "end", "last", "st", "sts", "twice", "times", ""]
  var words = Set<Text>()
  for line in export.lines().filter(line => line.starts_with("Next")) {
    for word in (line.cut(':').1 else "").split_in(ascii_set(" ,()")) {
      name = word.trim_end_chars(ascii_set("0123456789"))
      if not plain_english.has(name) { words.add(name) }
    }
  }

  words
}

test "a size's key explains what its rows use, once each, and nothing else" (rows: DrawnRows) {
  var text = "Sizes: S, M\nStitch fan: uses 1, makes 3  # k, yo, k\nStitch nupp: uses 1, makes 1\n"
  for row in rows {
    end = if row.wraps { "ssk, k to last 1, w&t" } else { "ssk, k to end" }
    steps = row.parts.map(part => part.text()).join("")
    text.add("Cast on 200\nNext [{row.times[0]}, {row.times[1]}] rows: {steps}{end}\nBind off\n")
  }

  for size in 0..2 {
    var used = Set<Text>(), has_marker_in_psso = false
    for row in rows.filter(row => row.times[size] > 0) {
      used.extend(row.parts.flat_map(part => part.words(size)) + [Text("ssk"), Text("k")])
      if row.wraps { used.add("w&t") }
      if row.parts.any(part => part.around is not :nothing and part.words(size).has("pm")) {
        has_marker_in_psso = true
      }
    }

    if has_marker_in_psso {
      expect exported(text, size) fails NotReady { .. }
      continue
    }

    export = exported(text, size)
    expect explained(export) == used.keys().sorted()
    expect words_in_rows(export) == used
    expect Pattern.new(export).problem_lines().is_empty()
  }
}

test "a stitch of the pattern's own is explained, even with no note or with a manner's name" {
  text = "Stitch tbl: uses 1, makes 2\nco 2\nk1 tbl, tbl"
  expect exported(text, 0)
    .ends_with("# k: knit\n# tbl: uses 1, makes 2\n# tbl: through the back loop\n")
}

test "a stitch that's defined again keeps its count in earlier rows, but not its entry in the key" {
  text = "Stitch fan: uses 1, makes 3  # k, yo, k / Cast on 2 / Row 1: fan, k to end"
    + " / Stitch fan: uses 1, makes 2 / Row 2: fan, k to end / Repeat row 1"
  expect counts(text) == [0, 2, 4, 4, 5, 7]
  expect exported(text).ends_with("# Abbreviations\n# fan: uses 1, makes 2\n# k: knit\n")
}

test "rib without brackets is exported in no size" {
  text = "Sizes: S (M, L)\nCast on 40 (41, 42)\nRow 1: k1, p1 to end"
  expect exported(text, each(0, 1, 2)) fails NotReady { line: 2 }
}

test "a length is exported in just the sizes that can end on its side" {
  length = "Repeat rows 1-4 for 10 cm, ending with a WS row"
  text = """
    Sizes: S (M)
    Cast on 40 (44)
    Row 1 (RS): k1, m0 (1), k to end
    Row 2: purl
    Row 3: (k2tog) 0 (1) times, k to end
    Row 4: purl
    {length}
    """
  expect exported(text, 0).lines()[6] == length
  expect Pattern.new(exported(text, 0)).problem_lines().is_empty()
  expect exported(text, 1) fails NotReady { line: 6 }
}

test "an export keeps the parts that run to markers, and explains rm" {
  text = """
    Cast on 12
    Rnd 1: (k4, pm) twice, k4
    Rnd 2: k1, ((k1, k1, p0) to 1 st before m, k1) once, rm, (k1) to m, k to end
    Rnd 3: *k2, (k2tog to m) x1, sm* once, k to end
    """
  export = exported(text, 0)
  expect export.lines()[2..4] == [
    "Rnd 2: k1, (k2) to 1 st before marker, k1, rm, k to marker, k to end (12 sts)",
    "Rnd 3: k2, (k2tog) to marker, sm, k to end (9 sts)",
  ]
  expect explained(export) == ["k", "k2tog", "pm", "rm", "sm"]
  expect export.contains("# rm: remove the marker")
}

fn lines_of(text: Str, size: Size = 0) -> List<Text> {
  exported(text, size).lines().map(line => Text(line))
}

test "a repeat is given its number of times in each size" {
  text = "Sizes: S (M, L) / Cast on 80 (90, 100) / Rnd 1: (k8, k2tog) to end / Rnd 2: knit"
    + " / Rnd 3: *k7, k2tog; rep from * around"
  (size, times, first, last) = each((0, 8, 72, 64), (1, 9, 81, 72), (2, 10, 90, 80))
  expect lines_of(text, size)[2..5] == [
    "Rnd 1: (k8, k2tog) {times} times ({first} sts)",
    "Rnd 2: k to end ({first} sts)",
    "Rnd 3: (k7, k2tog) {times} times ({last} sts)",
  ]
}

test "a repeat that goes no times is left out, and one that goes once loses its brackets" {
  text = "Sizes: S (M, L)\nCast on 4 (6, 8)\nRow 1: k2, (yo, k2tog) to last 2, k2"
  expect lines_of(text, 0)[2] == "Row 1: k4 (4 sts)" and explained(exported(text, 0)) == ["k"]
  expect lines_of(text, 1)[2] == "Row 1: k2, yo, k2tog, k2 (6 sts)"
  expect lines_of(text, 2)[2] == "Row 1: k2, (yo, k2tog) twice, k2 (8 sts)"
  expect lines_of("co 7 / k2, (k1, p1, k1) to last 2, k2")[1] == "k3, p1, k3 (7 sts)"
  expect lines_of("co 4 / (k1, p1) to last 4, w&t")[1] == "w&t (4 sts)"
}

test "a lone stitch is counted, unless it's plain" {
  text = "Cast on 6 / Row 1: kfb across / Row 2: p to last 2, k2"
    + " / Row 3: k1, (k2tog) to last st, k1  # gather / Row 4: k tbl to end"
  expect lines_of(text)[1..5] == [
    "Row 1: kfb 6 times (12 sts)",
    "Row 2: p to last 2 sts, k2 (12 sts)",
    "Row 3: k1, (k2tog) 5 times, k1 (7 sts)  # gather",
    "Row 4: k tbl to end (7 sts)",
  ]
}

test "a plain part stays in the row and the key, even if it fits no times" {
  export = exported("co 2\np to last 2, k2", 0)
  expect export.lines()[1] == "p to last 2 sts, k2 (2 sts)" and explained(export) == ["k", "p"]
}

test "ranges and rounds that are repeated to a length are counted" {
  text = "Cast on 40 / Rnds 1-8: (k2, p2) to end / Rnd 9: (yo, k2tog) to end / Rnd 10: knit"
    + " / Repeat rnds 9-10 for 10 cm"
  expect lines_of(text)[1..5] == [
    "Rnds 1-8: (k2, p2) 10 times (40 sts)",
    "Rnd 9: (yo, k2tog) 20 times (40 sts)",
    "Rnd 10: k to end (40 sts)",
    "Repeat rnds 9-10 for 10 cm",
  ]
}

test "short rows are counted" {
  text = "Cast on 20 / Row 1: (k1, p1) to last 4, w&t / Row 2: (p1, k1) to end"
    + " / Row 3: (k1, p1) to end"
  expect lines_of(text)[1..4] == [
    "Row 1: (k1, p1) 8 times, w&t (20 sts)",
    "Row 2: (p1, k1) 8 times (20 sts)",
    "Row 3: (k1, p1) 10 times (20 sts)",
  ]
}

test "a repeat beyond a marker is counted, and one that runs to it isn't" {
  text = "Cast on 20 / Rnd 1: k8, pm, k to end / Rnd 2: (k1, p1) to m, sm, (k2, p2) to end"
  expect lines_of(text)[2] == "Rnd 2: (k1, p1) to marker, sm, (k2, p2) 3 times (20 sts)"
}

test "a size whose repeat is uneven gets its nearest counts, and no export" {
  text = "Sizes: S (M)\nCast on 40 (41)\nRow 1: (k2, p2) to end"
  expect lines_of(text, 0)[2] == "Row 1: (k2, p2) 10 times (40 sts)"
  expect exported(text, 1) fails NotReady { line: 2 }
  expect explain.describe(Pattern.new(text).sizes[1].lines[2])
    == "41 isn't a multiple of 4: 1 left over. 40 or 44 would work."
}

test "a repeat still runs to the end in a size where no one number is right" {
  text = "Sizes: S (M) / Cast on 16 / Rnd 1: k2tog to end / Repeat rnd 1 [0, 2] more times"
  expect lines_of(text, 0)[2] == "Rnd 1: k2tog 8 times (8 sts)"
  expect lines_of(text, 1)[2] == "Rnd 1: k2tog to end (8 sts)"

  export = exported("co 2\nRows 1-3: kfb, (yo, ssk) to last st, kfb", 0)
  expect export.lines()[1] == "Rows 1-3: kfb, (yo, ssk) to last st, kfb (8 sts)"
  expect explained(export) == ["kfb", "ssk", "yo"]
}

test "a number is exported just as if it had been typed" {
  (once, stride) = each(
    ("kfb", 1),
    ("k2tog tbl", 2),
    ("k2", 2),
    ("(k1, k1)", 2),
    ("*kfb*", 1),
    ("[(k1) twice]", 2),
    ("(sl1, k1, psso)", 2),
    ("(k1, pm, p0, k2)", 3),
  )
  times = each(0..4)
  start = "co {stride * times + 2}\n{once}"
  expect exported("{start} to last 2, k2", 0) == exported("{start} {times} times, k2", 0)
}
