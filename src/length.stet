// Reads the length in "Repeat rows 1-4 until it measures 10 cm from the edge". None of its words
// are counted, so it can only have those that do nothing to the stitches.
import ./alphabet { inch_marks }
import ./parse_row
import ./row_words
import ./sides { Side }
import ./words { Unreadable, Words }

const lead_in: [Str] = [
  "the", "it", "left", "right", "measures", "is", "a", "total", "of", "another", "further", "about",
  "approx", "approximately", "at", "least", ".",
]

const units: List<Str> = inch_marks + ["cm", "mm", "in", "inch", "inches"]

// Takes the rest of the line, after "for" or "until". `last_row` is the last that's repeated.
// Returns the side that it ends on, if it names one.
pub fn read(edit words: Words, last_row: Size) -> Side? {
  while words.eat(lead_in) {}
  if words.sees(["measures", "is"], 1) { _ = words.word("the piece's name") }
  while words.eat(lead_in) {}

  measurement(edit words)
  if words.eat(["/", "or"]) { measurement(edit words) }
  if parse_row.opened_bracket(edit words) is some(closer) {
    measurement(edit words)
    words.need(closer)
  }

  _ = words.eat(["long", "more"]) or words.eat_phrase(["in", "all"])
  if words.eat(["from"]) { starting_point(edit words) }
  _ = words.eat([","])
  side = if words.eat(["end", "ending"]) { ending(edit words, last_row) } else { none }
  words.finish()
  side
}

// Reads "10 cm", "4 1/2 in" or "10-12 cm".
fn measurement(edit words: Words) {
  var has_number = false
  while words.sees_number() or words.sees_common_fraction() {
    has_number = true
    _ = words.skip()
    _ = words.eat([".", ",", "/", "-", "–", "to"])
  }

  if not has_number or not words.eat(units) {
    fail Unreadable {
      message: "Give a length, as in “for 10 cm”, or a count, as in “5 more times (60 sts)”.",
    }
  }

  _ = words.eat(["."])
}

// Reads "the underarm" or "the cast-on edge".
fn starting_point(edit words: Words) {
  _ = words.eat(["the"])
  if not (words.eat_phrase(["cast", "on"]) or words.eat_phrase(["cast", "-", "on"])) {
    _ = words.word("the place that it's measured from")
  }

  _ = words.eat(["edge"])
}

// Reads "with a WS row" or "after row 4".
fn ending(edit words: Words, last_row: Size) -> Side? {
  _ = words.eat(["with", "on", "after"])
  _ = words.eat(["a", "the"])
  if eat_side(edit words) is some(side) {
    _ = words.eat(row_words.row)  // Even for rounds, it has to be "a RS row".
    return side
  }

  if not words.eat(row_words.singular) { fail words.expected("a row or a side") }
  if words.number() != last_row {
    fail Unreadable {
      message: "Only whole repeats are counted, so put the rows after them on another line.",
    }
  }

  none
}

fn eat_side(edit words: Words) -> Side? {
  if words.eat(["rs"]) or words.eat_phrase(["right", "side"]) { return :right }
  if words.eat(["ws"]) or words.eat_phrase(["wrong", "side"]) { return :wrong }
  none
}
