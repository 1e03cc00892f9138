// Where a piece's markers are. They stay put in the fabric, whichever side it's worked from.
import ./count { Needles }
import ./sides { Side }

// A place is the number of stitches before a marker, in right-side order. The next row is worked on
// the side that's `facing`, which side_rules.stet compares with `Line.side`. After a short row, it
// begins with some markers `behind`, on the right needle.
pub data Markers {
  places: List<Int> = [],
  facing: Side = :right,
  behind: Size = 0,
  follows: Follows = :turn,
}

// What left that side facing. An `open_length` lets the knitter stop with the other side facing
// instead, and then that many markers are `behind`.
pub type Follows = turn | full_round | open_length(behind: Size)

pub data Fabric { needles: Needles, markers: Markers }

// The stitches between each marker and the next, across both needles, in right-side order.
pub fn Fabric.sections(self) -> List<Int> {
  places = @markers.places
  List.filled_by(places.size + 1, at => {
    (if at < places.size { places[at] } else { @needles.total() })
      - if at > 0 { places[at - 1] } else { 0 }
  })
}

// Converts places in right-side order to the order in which `side` meets them, or back.
pub fn seen_from(side: Side, places: [Int], stitches: Size) -> List<Int> {
  if side is :right { return places }
  List.filled_by(places.size, at => stitches - places[places.size - 1 - at])
}

// A full round leaves its own side facing, and a marker before its first stitch is after its last.
pub fn Fabric.close_round(edit self, side: Side) {
  // No marker is lost, and the next round meets none before it has worked a stitch.
  claim @markers.places.size == (old @markers.places).size and @needles == old @needles
  claim @needles.ahead == 0 or every place in @markers.places {
    if side is :right { place > 0 } else { place < @needles.ahead }
  }

  stitches = @needles.ahead
  places = seen_from(side, @markers.places, stitches)
  var closed = places.filter(place => place > 0)
  closed.grow_to(places.size, stitches)
  @markers = Markers {
    places: seen_from(side, closed, stitches),
    facing: side,
    follows: :full_round,
  }
}
