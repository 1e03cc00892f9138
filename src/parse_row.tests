import ./count { Effect, Repeat, Shape, TooLarge }

fn shape(text: Str) -> Shape {
  var words = Words.new(text)
  parse(edit words, []).shape()
}

// Returns what the fixed part uses and makes, and then the same for the repeat.
fn counts(text: Str) -> (Int, Int, Int, Int) {
  found = shape(text)
  (used, made) = if found.stretch is :repeat(each) {
    (Int(each.used), Int(each.made))
  } else {
    (0, 0)
  }

  (found.fixed.used, found.fixed.made, used, made)
}

fn complaint(text: Str) -> Text {
  _ = shape(text) catch Unreadable { message } { return message }
  "none"
}

test counts {
  "k2, (yo, k2tog) to last 2, k2"           => (4, 4, 2, 2)
  "K1, kfb, knit to last 3 sts, ssk, k1."   => (5, 5, 1, 1)
  "[k1, (yo, k1) twice, sk2p] 3 times, p 4" => (22, 22, 0, 0)
  "(k2, m1) x3, k2tog 2 times, k2 3 times"  => (16, 17, 0, 0)
  "purl"                                    => (0, 0, 1, 1)
  "knit (40 sts)"                           => (0, 0, 1, 1)
  "k1"                                      => (1, 1, 0, 0)
  "k, p"                                    => (2, 2, 0, 0)
  "bind off 3 sts, k to end, cast on 5"     => (3, 5, 1, 1)
  "sl1 pwise wyif, (k1 tbl, p1) to last st, k1" => (2, 2, 2, 2)
  "k0, (c4f, p2) to end of row"             => (0, 0, 6, 6)
}

test "a repeat may be written with a star" {
  expect shape(
    each(
      "k2, *yo, k2tog; rep from * to last 2 sts, k2",
      "k2, *yo, k2tog*, repeat from * to * to last 2, k2",
      "k2, *yo, k2tog* to last 2, k2",
    )
  ) == shape("k2, (yo, k2tog) to last 2, k2")
  expect shape("*k1, p1; rep from *") == shape("(k1, p1) to end")
}

test "after “rep”, a number counts further times" {
  expect shape(
    each(
      "*k1, p1; rep from * 2 more times",
      "*k1, p1; rep from * 2 times",
      "*k1, p1; rep from * twice more",
      "*k1, p1* 3 times",
    )
  ) == shape("(k1, p1) 3 times")
}

test "passing a slipped stitch over takes it off the count" {
  expect counts("sl1, k1, psso, (yo, sl 1, k2tog, psso, yo) to last 3, sl2, k1, p2sso")
    == (5, 2, 3, 3)
  expect counts("sl1, k2, yo, psso") == (3, 3, 0, 0)
  expect counts("sl1, sl, psso") == (2, 1, 0, 0)
  expect complaint(each("k1, psso", "sl1, psso", "sl1, k to end, psso"))
    == "“psso” needs sl1 before it, and then a stitch to pass over."
  expect complaint("sl1, k1, p2sso").contains("needs sl2")
}

test "every abbreviation counts as knitters expect" {
  (names, used, made) = each(
    ("k1 p1 sl1 knit purl slip", 1, 1),
    ("yo yfwd yrn m1 m1l m1r m1p make co1", 0, 1),
    ("kfb pfb", 1, 2),
    ("k2tog p2tog ssk ssp skp skpo", 2, 1),
    ("k3tog p3tog sssk sk2p s2kp cdd", 3, 1),
    ("c4f c4b", 4, 4),
    ("c6f c6b", 6, 6),
    ("bo1", 1, 0),
    ("pm sm rm", 0, 0),
  )
  for name in names.words() { expect counts("({name})") == (used, made, 0, 0) }
}

test "a marker, however it's written, is either pointed out or changes no count" {
  verb = each("", "sl ", "slip ", "SL ", "s ", "p ", "pl ", "place ", "remove ", "sl1 ", "s", "p")
  text = "k10, " + verb + each("m", "M", "m pwise", "marker", "the marker") + ", k to end"
  expect complaint(text) != "none" or shape(text) == shape("k10, k to end")
}

test "a short row may leave stitches unworked" {
  ten = Effect { used: 10, made: 10 }
  expect shape("k10, turn") == Shape { fixed: ten, stretch: :turn }
  expect shape("k10, w&t") == Shape { fixed: ten, stretch: :turn, unworked: 1 }
  expect shape("k to last 12, p10, wrap and turn")
    == Shape { fixed: ten, stretch: :repeat(Repeat { used: 1, made: 1 }), unworked: 2 }
}

type Earlier = List<u8> where it.size <= 2

// No count checks how far a short row goes, so it mustn't be guessed.
test "a row never turns after knitting or purling for a distance that it doesn't give" (
  earlier: Earlier,
) {
  steps = ["sl1, ", "p2, ", "(yo, ssk) twice; ", "k to last 4, ", "k, "]
  before = earlier.map(at => steps[at % steps.size]).join("")
  name = each("k", "p", "Knit", "purl") + each("", " tbl")
  ending = each(", turn", ". Turn.", ", w&t")
  text = before + name + ending
  if before.is_empty() and ending != ", w&t" {
    expect shape(text) == shape("k to end")
  } else {
    expect shape(text) fails Unreadable { .. }
  }
}

test "the designer's own count is read" {
  var words =
    Words.new("k4" + each(" (4 sts)", ". 4 sts.", " — 4 sts", " [4 stitches]", ", turn = 4 sts"))
  expect parse(edit words, []).stated == 4
}

test complaint {
  ""                      => "Expected a stitch, but the line ends."
  "k2, zig"               => "“zig” isn't a stitch that the editor knows."
  "(k1, p1"               => "Expected “)”, but the line ends."
  "(k1, p1] twice"        => "Expected a stitch, but found “]”."
  "*k1, p1"               => "Expected “rep from *”, but the line ends."
  "k2tog 3"               => "Expected “sts” after the count 3, but the line ends."
  "k to edge"             => "Expected “end”, “last” or “marker”, but found “edge”."
  "k to 2 sts"            => "Expected “before”, but the line ends."
  "k to 2 sts before end" => "Expected “marker”, but found “end”."
  "sl1, k1, k to m, psso" => "“psso” can't pass a stitch over a part that runs to a marker."
  "k3, turn, k2"          => "Expected the end of the line, but found “k”."
  "k to last 2, k3"       => "The repeat stops with 2 sts to go, but the rest of the row uses 3 sts."
  "k to last 2, k1"       => "The repeat stops with 2 sts to go, but the rest of the row uses 1 st."
  "k to end, k1"          => "The repeat stops at the end, but the rest of the row uses 1 st."
  "k to end, w&t"         => "There's no stitch left to wrap."
  "yo to end"             => "The repeat uses no stitches, so it would never get to the end."
  "k to last 4, p to end" => "Only one part of a row can run “to end” or “to last”."
  "(k to end) twice"      => "“To end” and “to last” can't be used inside another repeat."
  "k99999999999999999999" => "99999999999999999999 is too large to count."
}

test "absurd rows fail, and don't crash" {
  expect shape("(k9999999999) 9999999999 times") fails TooLarge {}
  expect shape("(".repeat(5000)) fails TooDeep {}
}

// Every way of naming one step, and whether it's a k, p, sl or bo with no number.
fn lone_steps() -> List<(Text, Bool)> {
  var steps = List<(Text, Bool)>()
  for name in ["k", "Knit", "p", "purl", "sl", "slip", "bo", "bind off", "cast off"] {
    steps.push((name, true))
    for number in ["0", "1", " 1 st", "2"] { steps.push((name + number, false)) }
  }

  for stitch in stitches.Standard.all {
    if stitch is not :k | :p | :sl | :bo | :m { steps.push((stitch.name, false)) }
  }

  for name in ["m1", "make 1", "cast on", "yfwd", "cdd", "fan"] { steps.push((name, false)) }
  steps
}

// Returns whether the row is refused for want of brackets. It mustn't be for any other reason.
fn needs_brackets(text: Str) -> Bool {
  var words = Words.new(text)
  fan = stitches.defined("fan", Effect { used: 1, made: 1 }, "")
  _ = parse(edit words, [fan]) catch Unreadable { message } {
    expect message.contains("brackets round what's repeated")
    return true
  }

  false
}

const earlier_steps: [Str] = [
  "k1, ", "k ", "p0, ", "pm; ", "yo twice, then ", "(k1, p1) x2, ", "sl1, k1, psso, ",
]

const distances: [Str] = [
  " to end",
  " to the end of row",
  " to last 2, k2",
  " to last st, w&t",
  " across",
  " around",
  " all sts",
  " to m",
  " to 2 sts before next marker",
]

test "a lone step runs on after others just if it's marked off, or is plain" {
  (earlier, distance) = (each(earlier_steps), each(distances))
  for (name, is_plain) in lone_steps() {
    for step in [name, "{name} tbl", "{name} pwise wyif"] {
      expect needs_brackets(earlier + step + distance) == not is_plain
      expect not needs_brackets(step + distance)
      for marked in ["({step})", "[{step}]", "*{step}*", "*{step}; rep from *"] {
        expect not needs_brackets(earlier + marked + distance)
      }
    }
  }
}

test "so does a step that has a number of times or a psso" {
  step = each("yo twice", "k 2 times", "(k1, p1) x2", "sl1, k1, psso")
  (earlier, distance) = (each(earlier_steps), each(distances))
  expect needs_brackets(earlier + step + distance)
  expect not needs_brackets("{earlier}({step}){distance}")
}

test "a part that runs to a marker has the same rule inside a counted repeat" {
  step = each("p1", "k2tog", "yo twice", "sl1, k1, psso")
  expect needs_brackets("(k1, {step} to m, sm) twice")
  expect not needs_brackets("(k1, ({step}, k1) to m, sm) twice")
  expect not needs_brackets("k1, (k2tog to m, sm) twice")
}

fn standard(text: Str) -> Text {
  var words = Words.new(text)
  row.written(parse(edit words, []).before)
}

test "there are several ways to run to a marker" {
  marker = each("m", "M", "marker", "next marker", "the next marker", "the marker")
  expect standard("knit to {marker}") == "k to marker"
  expect standard("p to 1 st before {marker}") == "p to 1 st before marker"
  expect standard("*k1, p1; rep from * to 2 sts before {marker}")
    .ends_with(") to 2 sts before marker")
}

test "a part that runs to a marker can't be inside or after one that runs on" {
  inside = each("(k to m, sm) to end", "*k to m, sm; rep from *", "[(k to m, sm) twice] to m")
  expect complaint(inside).contains("needs a number of times")
  expect complaint("k to last 4, " + each("k to m", "(k to m, sm) twice"))
    .contains("has to come after")
}
