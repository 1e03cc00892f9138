import ./parse_row
import ./pattern_helpers { with_line_breaks }
import ./words { Words }

// Works the rows back and forth, from the right side of 5 | 15.
fn sections(rows: Str) -> List<Int> {
  var fabric = Fabric { needles: Needles { ahead: 20 }, markers: Markers { places: [5] } }
  for text in with_line_breaks(rows).lines() {
    var words = Words.new(text)
    written = parse_row.parse(edit words, [])
    fabric = work(written, written.shape(), fabric).after
  }

  fabric.sections()
}

test sections {
  "knit"                          => [5, 15]
  "k5, yo, k to end"              => [6, 15]
  "k5, sm, yo, k to end"          => [5, 16]
  "k5, rm, k to end"              => [20]
  "pm, k5, pm, yo, k to end, pm"  => [0, 5, 1, 15, 0]
  "(k2, yo) to end"               => [7, 23]
  "bo7, k to end"                 => [0, 13]
  "knit / p15, sm, m1p, p to end" => [6, 15]
  "k8, turn / p3, m1p, sm, p5"    => [5, 16]
  "k5, w&t / m1p, p5"             => [6, 15]
  "k5, sm, w&t / m1p, p5"         => [5, 16]
}

test "a row that can't be worked fails at the first thing that a knitter would meet" {
  expect sections("k3, sm, k3") fails :early("sm", 1, 2)
  expect sections("k6, rm, k to end") fails :no_marker("rm")
  expect sections("k5, turn / sm, p5") fails :no_marker("sm")
  expect sections("k3tog to end") fails :spans("k3tog", 1)
  expect sections("sl1, pm, k1, psso, k to end") fails :marker_inside("sl1, pm, k1, psso")
  expect sections("yo to m, k to end") fails :endless
  expect sections("k30, sm, k5") fails Uneven { stitches: 20, misfit: Misfit { over: -15, .. }, .. }
}

test "markers are numbered as the row meets them" {
  start = "k10, pm, k5, pm, k5"
  expect sections("{start} / pm, p5, rm, p9, p2tog, p4") fails :spans("p2tog", 3)
  expect sections("{start} / p12, turn / k6, sm, k6") fails :early("sm", 2, 1)
}

test "huge numbers take no time" {
  expect sections("(k0, (pm) x0) x1000000000000, (yo) x1000000000000, k20")
    == [1_000_000_000_005, 15]
  expect sections("k21, (bo1, sm) x1000000000000") fails Uneven { .. }
  expect sections(each("pm", "(pm, yo)") + " x1000000000000") fails TooManyMarkers {}
}

test "a row can leave 200 markers, and no more" {
  expect sections("pm x200, k5, rm, k15").size == 201
  expect sections("pm x200, k20") fails TooManyMarkers {}
}

test "a part runs to the next marker, even if it's no stitches away" {
  expect sections("k to m, yo, k to m, yo, k1, k to end") == [7, 15]
  expect sections("(k to m, yo) x1000000000000, k to end") == [1_000_000_000_005, 15]
  expect sections("(".repeat(40) + "k to m" + ") x2".repeat(40) + ", k to end") == [5, 15]
}

test "the counts that are offered are for a section" {
  expect sections("k6 to m, k to end") fails :uneven_at(1, 5, Misfit {
    over: 5,
    fewer: some(0),
    more: some(6),
  })

  expect sections("k to 3 sts before m, (ssk) to m, k to end") fails :uneven_at(1, 5, Misfit {
    over: 1,
    fewer: none,
    more: none,
  })

  expect sections("k to 2 sts before m, (k4) to end") fails :uneven_beyond(1, 15, Misfit {
    over: 1,
    fewer: some(14),
    more: some(18),
  })

  expect sections("k to m, sm, k17") fails :uneven_beyond(1, 15, Misfit {
    over: -2,
    fewer: none,
    more: some(17),
  })

  expect sections("k23, (k to m, k1) x1000000000000") fails :runs_out(3)
}
