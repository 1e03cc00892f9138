fn label_of(line: Str) -> Label? {
  if parse(line, []) is :rows(label, _) { label } else { none }
}

fn complaint(line: Str) -> Text {
  _ = parse(line, []) catch Unreadable { message } { return message }
  "none"
}

const rows_1_to_4 = Numbers { first: 1, last: 4 }

test "lines that aren't rows are read" {
  expect parse(each("", "  ", "# Row 1: anything"), []) == :note
  expect parse(each("Cast on 40", "CO 40 sts.", "cast on 40 stitches  # long tail"), [])
    == :cast_on(40)
  expect parse(each("Bind off", "Cast off all sts in rib.", "Fasten off.", "Hold the sts"), [])
    == :finish
}

test "a cast-on or a bind-off with more to it is a row" {
  expect label_of(each("Cast on 5, k to end", "Bind off 40 sts", "bo3, k to end")) == Label {}
}

test "a row's label is read" {
  expect label_of("k2, (yo, k2tog) to last 2, k2") == Label {}
  expect label_of("Row 3 (WS): purl")
    == Label { text: "Row 3 (WS)", numbers: Numbers { first: 3, last: 3 }, side: :wrong }
  expect label_of("Rnds 1–4: knit")
    == Label { text: "Rnds 1–4", numbers: rows_1_to_4, times: 4, is_round: true }
  expect label_of("Next 2 rows: bo3, k to end") == Label { text: "Next 2 rows", times: 2 }
  expect label_of("Set-up row (RS): knit") == Label { text: "Set-up row (RS)", side: :right }
}

test "rows are repeated a number of times, or to a length" {
  expect parse(each("Repeat rows 1-4 3 more times", "Rep rows 1 to 4, 3 times."), [])
    == :repeat(rows_1_to_4, :times(3, none), false)
  expect parse("Repeat rounds 1-4 (60 sts)", []) == :repeat(rows_1_to_4, :times(1, 60), true)
  expect parse("Repeat rows 1-4 for 10½ cm", []) == :repeat(rows_1_to_4, :to_length(none), false)
  expect parse("Repeat rows 1-4 until it measures 4.5\", ending on WS", [])
    == :repeat(rows_1_to_4, :to_length(:wrong), false)
}

test "a length can be given in the usual words" {
  length = each(
    "for 10cm.",
    "for about 4 1/2 inches",
    "for 4⅜ in",
    "for 4 in. from the beginning, end with a WS row",
    "for a total of 4 in (10 cm)",
    "for another 10-12 cm / 4¾”",
    "until the left front measures 10,5 cm from the cast-on edge",
    "until work is approx. 30 cm from underarm, ending with a WS row",
    "until piece measures 4 in from cast on, ending after row 4",
  )
  ends_on: Side? = if length.contains("WS") { :wrong } else { none }
  expect parse("Repeat rows 1-4 {length}", []) == :repeat(rows_1_to_4, :to_length(ends_on), false)
}

test "nothing that could change the count hides in a length" {
  work = each(
    "{each(stitches.Standard.all).name} to end",
    each(
      "fan",
      "knit",
      "k2",
      "decrease",
      "increasing evenly",
      "dec every 2 cm",
      "bind off",
      "cast on 5",
      "hold",
      "turn",
      "row 3",
      "ending with row 1",
      "rows 1-4",
      "3 times",
      "twice",
      "40 sts",
    ),
  )
  joiner = each(" ", ", ", ". ", ": ", " then ", " and ")
  length = each("for 10 cm{joiner}{work}", "until {work}{joiner}it measures 10 cm")
  expect complaint("Repeat rows 1-4 {length}") != "none"
}

test "a pattern can define a stitch" {
  :define(stitch) =
    parse("Stitch Fan: uses 1, makes 5  # k, yo, k, yo, k in one", []) else panic("no")
  expect stitch.symbol == 'F' and stitch.meaning == "k, yo, k, yo, k in one"
  expect parse("Row 1: fan twice", [stitch]) is :rows(_, row)
    and row.shape().fixed == Effect { used: 2, made: 10 }
}

test "a stitch can't be named by a word that would be read as something else" {
  name = each("stitch", "rep", "repeat", "then", "turn", "w&t", "psso", "p2sso", "row", "rnds")
  expect complaint("Stitch {name}: uses 1, makes 2")
    == "“{name}” already has a meaning, so give your stitch another name."
}

test complaint {
  "Row 1 knit"                                 => "A row's number needs a colon after it."
  "Rwo 1: knit"                                => "“Rwo 1” isn't a row's name. A note begins with #."
  "Every other row: knit"                      => "“Every other row” isn't a row's name. A note begins with #."
  "Rows 2, 4: purl"                            => "Expected “(RS)”, “(WS)” or a colon, but found “,”."
  "Rows 6-3: knit"                             => "Row 3 can't come after row 6."
  "Decrease 4 sts evenly"                      => "“decrease” isn't a stitch that the editor knows."
  "Cast on"                                    => "Expected a number, but the line ends."
  "Stitch k: uses 2, makes 2"                  => "“k” is a standard stitch, so give yours another name."
  "Stitch fan5: uses 1"                        => "A stitch's name can't end in a digit."
  "Repeat rows 1-2 3"                          => "Expected “times”, but the line ends."
  "Repeat rows 1-2 until 60 sts remain in all" => "Give a length, as in “for 10 cm”, or a count, as in “5 more times (60 sts)”."
}
