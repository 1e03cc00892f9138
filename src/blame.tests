import ./explain { describe }
import ./pattern { Pattern }
import ./pattern_helpers { last }

test "a count that rests on a problem says so" {
  expect last("co 4 / zig / knit") == "Can't be counted until line 2 is mended."
  expect last("co 4 / k3 / knit") == "Uses 4, leaves 4. That may change with line 2."
  expect last("co 4 / k3 / k3").ends_with("3 would work. Mend line 2 first.")
  expect last("zig / co 4") == "Starts with 4 sts."
}

test "a line that can't be counted names the first that stopped the count in its piece" {
  (first_row, stopped_by) = each(("k2", 3), ("yyy", 2))
  start = "Cast on 40 / Row 1: {first_row} / Row 2: zzz / Row 3: knit"
  expect last(start) == "Can't be counted until line {stopped_by} is mended."
  expect last("{start} / Bind off / Cast on x / Row 1: knit")
    == "Can't be counted until line 6 is mended."
  expect last("{start} / Cast on x / Row 1: knit") == "Can't be counted until line 5 is mended."
}

// What a line is, whether it begins a piece, and whether it stops a count that has stitches.
table Kind   | text: Str           | is_cast_on: Bool | stops: Bool {
  good_start | "Cast on 40"        | true             | false
  bad_start  | "Cast on 4x (1, y)" | true             | true
  good_row   | "knit"              | false            | false
  uneven_row | "k2"                | false            | false
  bad_row    | "co2, zzz"          | false            | true
  bad_range  | "Rows 1-2: k2"      | false            | true
  bad_marker | "sm, k to end"      | false            | true
  bad_note   | "# 1 (2, 3)"        | false            | false
  finish     | "Bind off"          | false            | false
}

type Kinds = List<Kind> where it.size <= 12

test "the line that's blamed is in the same piece, and is one whose mending would help" (
  kinds: Kinds,
) {
  lines = Pattern.new(kinds.map(kind => kind.text).join("\n")).sizes[0].lines
  var has_stitches = false, stopped_by: Int? = none, first_uneven: Int? = none
  for at, kind in kinds {
    said = describe(lines[at]) else panic("each kind is explained")
    if kind.is_cast_on {
      (has_stitches, stopped_by, first_uneven) = (true, none, none)
    }

    if lines[at].is_knitted() and stopped_by is some(line) {
      expect said == "Can't be counted until line {line} is mended."
    } else if lines[at].is_knitted() {
      expect said.contains("line ") == (first_uneven is not none)
      expect first_uneven is none or said.contains("line {first_uneven else 0}")
    }

    if kind is :finish {
      (has_stitches, stopped_by, first_uneven) = (false, none, none)
    } else if kind.stops or (not has_stitches and kind is not :bad_note) {
      stopped_by = stopped_by else at + 1
    } else if kind is :uneven_row {
      first_uneven = first_uneven else at + 1
    }
  }
}
