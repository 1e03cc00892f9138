// Why a line is split in the same way on each side of a list, whatever is in that list.
part of sizes

// A piece, without its place in the line.
spec type Cut = shared([u8]) | numbers([[u8]], has_lead: Bool)

spec fn texts_of(slots: [Slot]) -> [[u8]] { slots.map(slot => slot.text.bytes) }

spec fn cut_of(piece: Piece) -> Cut {
  match piece {
    :shared(text) => :shared(text.bytes)
    :numbers(slots, _) => :numbers(texts_of(slots), piece.lead() is not none)
  }
}

spec fn cut_at(line: [u8], place: Place) -> Cut {
  :numbers(numbers_at(line, place), place.lead_end is not none)
}

spec fn cuts(line: [u8], marks: [u8], count: Size) -> [Cut] {
  decreases marks.size

  if line.size != marks.size { return [] }
  place = first_before(marks, marks.size, count) else return [Cut.shared(line)]
  [Cut.shared(line[..place.start]), cut_at(line, place)]
    + cuts(line[place.end..], marks[place.end..], count)
}

proof fn cuts_join(line: [u8], marks: [u8], place: Place, count: Size) {
  require line.size == marks.size and place_at(marks, place.open, count) == place
  claim cuts(line, marks, count)
    == cuts(line[..place.start], marks[..place.start], count)
      + [cut_at(line, place)]
      + cuts(line[place.end..], marks[place.end..], count)
  decreases marks.size

  before = marks[..place.start]
  prove every open in 0..place.open {
    place_at(marks, open, count) == place_at(before, open, count)
  } by {
    size_lists.list_ignores_later(marks, open, place, count)
  }

  if first_before(marks, marks.size, count) is some(first) and first.open < place.open {
    prove first_before(before, before.size, count) == first
    size_lists.list_ignores_earlier(marks, place, first.end, count)
    if place_at(marks[first.end..], place.open - first.end, count) is some(moved) {
      cuts_join(line[first.end..], marks[first.end..], moved, count)
    }
  } else {
    prove first_before(marks, marks.size, count) == place
    prove first_before(before, before.size, count) is none
  }
}

proof fn line_is_cut_at_list(line: [u8], place: Place, count: Size) {
  require is_list(outline_of(line), place, count) and line.is_boundary(place.start)

  spec before = line[..place.start]
  spec after = line[place.end..]
  claim cuts(line, outline_of(line), count)
    == cuts(before, outline_of(before), count)
      + [cut_at(line, place)]
      + cuts(after, outline_of(after), count)

  size_lists.list_is_found(outline_of(line), place, count)
  size_lists.outline_is_cut(line, place.start)
  size_lists.outline_is_cut(line, place.end)
  cuts_join(line, outline_of(line), place, count)
}
