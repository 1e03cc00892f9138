// Puts what the count found into words for the designer.
import ./count { Misfit, Uneven }
import ./line { Line }
import ./marked_passes { max_rows }
import ./marked_row { Mishap, max_markers }
import ./markers { Fabric }
import ./passes { RowOfPass }
import ./pattern { Pattern }
import ./row { sts }
import ./row_words
import ./side_rules { Conflict }
import ./stops { BadEnding }
import ./tally { Trouble }

// What's true of a line in some sizes, which are given by their positions.
pub data Remark { sizes: List<Size>, text: Text, is_problem: Bool }

// Problems come first, and among them or the rest, the size that's `chosen`.
pub fn remarks(pattern: Pattern, line_number: Size, chosen: Size) -> List<Remark> {
  var found = List<Remark>()
  for at, size in pattern.sizes {
    line = size.lines[line_number]
    text = describe(line) else continue
    if edit found.first_where(remark => remark.text == text) is some(remark) {
      remark.sizes.push(at)
    } else {
      found.push(Remark { sizes: [at], text, is_problem: line.has_problem() })
    }
  }

  found.sorted_by(remark => (not remark.is_problem, not remark.sizes.has(chosen)))
}

// Returns none for a line that has nothing to do with the count.
pub fn describe(line: Line) -> Text? {
  if line.meaning is :unreadable(message) { return message }
  if not line.is_knitted() { return none }

  if line.tally.trouble is some(trouble) {
    caveat = if line.doubt is some(at) { " Mend line {at + 1} first." } else { "" }
    return describe_trouble(trouble, line) + caveat
  }

  match line.doubt {
    some(at) if line.tally.before is none => "Can't be counted until line {at + 1} is mended."
    some(at) =>
      "{describe_counts(line)} That may change with line {at + 1}.{describe_sections(line)}"
    none => describe_counts(line) + describe_sections(line)
  }
}

fn describe_sections(line: Line) -> Text {
  if line.markers_after.places.is_empty() { return "" }

  needles = line.tally.after else panic("markers are lost with the count")
  sections = Fabric { needles, markers: line.markers_after }.sections()
  " Sections: {sections.map(stitches => "{stitches}").join(" | ")}."
}

// The line has no problem, and its count is known.
fn describe_counts(line: Line) -> Text {
  if line.meaning is :understood(:cast_on(stitches)) { return "Starts with {sts(stitches)}." }

  before = line.tally.before else panic("only a cast-on is counted from an unknown start")
  after = line.tally.after else panic("only a problem loses the count")
  match line.meaning {
    :understood(:finish) => "Ends with {sts(before.total())}."
    :understood(:rows(label, written)) if label.times == 1 => {
      used = before.ahead - after.behind
      repeats = if written.repeat is some(repeat)
          and repeat.step.action is :group(_)
          and not row.runs_to_marker(written.before) {
        " in {line.tally.repeats.with_noun("repeat", "repeats")}"
      } else {
        ""
      }

      unworked = if after.behind > 0 { " {after.behind} unworked." } else { "" }
      "Uses {used}{repeats}, leaves {after.ahead - before.behind}.{unworked}"
    }
    _ if before.total() == after.total() => "Stays at {sts(after.total())}."
    else => "Goes from {before.total()} to {sts(after.total())}."
  }
}

fn is_rounds(line: Line) -> Bool {
  match line.meaning {
    :understood(:rows(label, _)) => label.is_round
    :understood(:repeat(_, _, repeats_rounds)) => repeats_rounds
    else => false
  }
}

fn describe_trouble(trouble: Trouble, line: Line) -> Text {
  match trouble {
    :uneven(uneven, at) => place_of(at, line) + describe_uneven(uneven)
    :misstated(stated, actual) => "It says {sts(stated)}, but leaves {actual}."
    :no_stitches => "There are no stitches on the needles. Cast on first."
    :still_live(stitches) =>
      "There are still {sts(stitches)} on the needles. Bind off first, or cast on within a row."
    :length_changes_count => "These rows change the count, so say how many times to repeat them."
    :length_after_short_row(unworked) => {
      verb = if unworked == 1 { "is" } else { "are" }
      "{sts(unworked)} {verb} still unworked, so write out a full row first."
    }
    :length_ends_short => "These rows end in a short row, so say how many times to repeat them."
    :bad_ending(ending) => describe_ending(ending, line)
    :too_large => "The count is too large to work out."
    :mishap(mishap, at) => place_of(at, line) + describe_mishap(mishap)
    :length_changes_markers(at, left) => {
      found = line.markers_before.places.size
      change = if left == found {
        "moves"
      } else if left > found {
        "is added"
      } else {
        "is removed"
      }

      "{place_of(at, line)}It can stop after a marker {change}, so say how many times to repeat."
    }
    :side(conflict, at) => place_of(at, line) + describe_conflict(conflict)
    :over_marker_limit => "This is too large to work out: over {max_markers} markers, "
      + "or over {max_rows.with_commas()} rows with markers."
  }
}

// Names the row that a problem is in, if the line has several.
fn place_of(place: RowOfPass?, line: Line) -> Text {
  at = place else return ""

  // A `Repeat` names its first pass only if it has markers.
  is_repeat = line.meaning is :understood(:repeat(..))
  pass = if is_repeat and (at.pass > 1 or line.tally.is_by_markers) {
    ", in repeat {at.pass}"
  } else {
    ""
  }

  "At {row_words.noun(is_rounds(line))} {at.row}{pass}: "
}

table describe_conflict(conflict: Conflict) -> Str {
  :other_side_faces(:right) => "This is marked (WS), but the right side is facing."
  :other_side_faces(:wrong) => "This is marked (RS), but the wrong side is facing."
  :side_unknown             => "Either side can be facing after the length, so mark the next row (RS) or (WS)."
}

fn describe_mishap(mishap: Mishap) -> Text {
  match mishap {
    :uneven_at(marker, stitches, misfit) =>
      describe_remainder("at marker {marker}, in a section of {sts(stitches)}", misfit)
    :uneven_beyond(marker, stitches, misfit) =>
      describe_remainder("beyond marker {marker}, which has {sts(stitches)} after it", misfit)
    :no_marker(step) => "There's no marker ahead for “{step}”."
    :runs_out(short) => "The stitches run out, at least {short} short, with no marker ahead."
    :endless => "The repeat uses no stitches, so it would never get to the marker."
    :early(step, marker, distance) =>
      "“{step}” comes early: marker {marker} is {sts(distance)} further on."
    :spans(stitch, marker) => "“{stitch}” spans marker {marker}."
    :marker_inside(stitch) => "“{stitch}” is one stitch, with a marker step inside it."
  }
}

fn describe_remainder(place: Str, misfit: Misfit) -> Text {
  remainder = if misfit.over < 0 { "{-misfit.over} short" } else { "{misfit.over} left over" }
  with_nearest("{remainder} {place}.", misfit)
}

fn describe_ending(ending: BadEnding, line: Line) -> Text {
  :understood(:repeat(numbers, _, in_rounds)) = line.meaning else panic("only a length has one")
  noun = row_words.noun(in_rounds)
  finding = match ending {
    :nowhere => "No {noun} that's repeated is on that side."
    :wrong_stop(number, left) => {
      unworked = if left.behind == line.tally.before?.behind {
        ""
      } else {
        ", {left.behind} unworked"
      }

      "It can stop after {noun} {number}, which leaves {sts(left.total())}{unworked}."
    }
  }

  "{finding} Try “ending with {noun} {numbers.last}”."
}

fn describe_uneven(uneven: Uneven) -> Text {
  Uneven { shape, stitches, misfit } = uneven
  finding = if misfit.over < 0 {
    least = if shape.stretch is :fixed { "" } else { "at least " }
    "Needs {least}{sts(stitches - misfit.over)} but has {stitches}: {-misfit.over} short."
  } else if shape.stretch is :repeat(each) {
    edges = shape.fixed.used + shape.unworked
    plus = if edges > 0 { " plus {edges}" } else { "" }
    "{stitches} isn't a multiple of {each.used}{plus}: {misfit.over} left over."
  } else {
    "Uses {shape.fixed.used} of {sts(stitches)}: {misfit.over} left over."
  }

  with_nearest(finding, misfit)
}

fn with_nearest(finding: Str, misfit: Misfit) -> Text {
  nearest = [misfit.fewer, misfit.more].filter_map(count => count.map(n => "{n}")).join(" or ")
  if nearest.is_empty() { finding } else { "{finding} {nearest} would work." }
}
