// Says where an opening between two rooms goes, by measuring to a corner. It's all in grains.
import ./geometry { Side, Span }
import ./houses { House }
import ./openings { Cut }

// Whether the face of the cut's wall, in the cut's own room, runs along this grain: there's floor
// in front of it and none behind. An opening isn't floor, so it doesn't break the face.
spec fn has_face(house: House, cut: Cut, grain: Int) -> Bool {
  match cut.side {
    :north =>
      house.is_floor(grain, cut.gap.y.high) and not house.is_floor(grain, cut.gap.y.high - 1)
    :south => house.is_floor(grain, cut.gap.y.low - 1) and not house.is_floor(grain, cut.gap.y.low)
    :west => house.is_floor(cut.gap.x.high, grain) and not house.is_floor(cut.gap.x.high - 1, grain)
    :east => house.is_floor(cut.gap.x.low - 1, grain) and not house.is_floor(cut.gap.x.low, grain)
  }
}

// The place runs from an edge of the cut to where the face stops. The face runs at least as far the
// other way, and further if that's north or west.
pub spec fn is_to_nearer_corner(place: Span, cut: Cut, house: House) -> Bool {
  (span, distance) = (cut.gap.span(cut.side.along), place.high - place.low)
  distance >= 0
    and (every grain in span.low - distance..span.low { has_face(house, cut, grain) })
    and (every grain in span.high..span.high + distance { has_face(house, cut, grain) })
    and if has_face(house, cut, span.low - distance - 1) {
      place.low == span.high and not has_face(house, cut, place.high)
    } else {
      place.high == span.low
    }
}

pub spec fn is_at_corner(cut: Cut, house: House) -> Bool {
  span = cut.gap.span(cut.side.along)
  not has_face(house, cut, span.low - 1) or not has_face(house, cut, span.high)
}

// The stretch of wall between an opening and the nearer corner, which may have no length.
pub fn to_nearer_corner(cut: Cut, house: House) -> Span {
  claim is_to_nearer_corner(result, cut, house)

  span = cut.span()
  in_front = floors_along(house, cut, cut.side.opposite())
  behind = floors_along(house, cut, cut.side)

  before = Span { low: corner_before(span.low, in_front, behind), high: span.low }
  after = Span { low: span.high, high: corner_after(span.high, in_front, behind) }
  if before.length() <= after.length() { before } else { after }
}

// Where there's floor one grain to this side of the line that the wall's face is on.
fn floors_along(house: House, cut: Cut, toward: Side) -> List<Span> {
  claim every grain: Int {
    line = cut.gap.edge(cut.side.opposite())
    have_grain(result, grain) == match toward {
      :north => house.is_floor(grain, line - 1)
      :south => house.is_floor(grain, line)
      :west => house.is_floor(line - 1, grain)
      :east => house.is_floor(line, grain)
    }
  }

  line = cut.gap.edge(cut.side.opposite())
  strip = Span.between(line, line + toward.outward)
  house.rooms.filter_map(room => if room.floor.span(toward.across()).holds(strip) {
    room.floor.span(toward.along)
  } else {
    none
  })
}

spec fn have_grain(spans: [Span], grain: Int) -> Bool {
  any span in spans { span.has_grain(grain) }
}

spec fn is_face(in_front: [Span], behind: [Span], grain: Int) -> Bool {
  have_grain(in_front, grain) and not have_grain(behind, grain)
}

// The face goes on as far as the floor in front of it does, unless floor begins behind it first.
fn corner_before(start: Int, in_front: [Span], behind: [Span]) -> Int {
  claim result <= start and not is_face(in_front, behind, result - 1)
  claim every grain in result..start { is_face(in_front, behind, grain) }

  var corner = start
  while in_front.first_where(floor => floor.low < corner <= floor.high) is some(floor) {
    corner = floor.low
  }

  for floor in behind {
    if floor.low < min(floor.high, start) { corner = max(corner, min(floor.high, start)) }
  }

  corner
}

fn corner_after(start: Int, in_front: [Span], behind: [Span]) -> Int {
  claim start <= result and not is_face(in_front, behind, result)
  claim every grain in start..result { is_face(in_front, behind, grain) }

  var corner = start
  while in_front.first_where(floor => floor.low <= corner < floor.high) is some(floor) {
    corner = floor.high
  }

  for floor in behind {
    if max(floor.low, start) < floor.high { corner = min(corner, max(floor.low, start)) }
  }

  corner
}
