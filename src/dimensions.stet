// Decides what's measured along each side of the house. Everything here is in ground steps.
import ./geometry { Rect, Side, Span }
import ./houses { House }
import ./openings { Cut }

// Something that's measured to. It's `at` a place along the side, and its extension line leaves the
// house `from` a place on the other axis.
pub data Mark { at: Int, from: Int }

// Each span is one measurement.
pub data Row { side: Side, marks: List<Mark>, spans: List<Span> }

// The rows from the house outward: its openings, its walls and its overall length.
pub fn rows_along(house: House, cuts: [Cut], side: Side) -> List<Row> {
  // There are three rows, and each adds up exactly to the overall length on this side.
  claim result.size == 3
  claim every row in result {
    row.spans.sum(span => span.high - span.low) == house.bounds().span(side.along).length()
  }

  whole = house.bounds().span(side.along)
  corners = corners_seen(house, side)
  ends = corners.filter(corner => corner.at == whole.low or corner.at == whole.high)
  [
    measure(side, whole, ends + jambs(cuts, side)),
    measure(side, whole, corners + faces_seen(house, side)),
    measure(side, whole, ends),
  ]
}

fn measure(side: Side, whole: Span, take marks: List<Mark>) -> Row {
  // The measurements add up exactly to the whole.
  claim result.spans.sum(span => span.high - span.low) == whole.high - whole.low

  marks.sort_by(mark => mark.at)
  var spans = List<Span>(), low = whole.low
  for mark in marks {
    if low < mark.at < whole.high {
      spans.push(Span { low, high: mark.at })
      low = mark.at
    }
  }

  spans.push(Span { low, high: whole.high })
  Row { side, marks, spans }
}

// Both edges of each opening in an outside wall that looks this way, even from behind a wing.
fn jambs(cuts: [Cut], side: Side) -> List<Mark> {
  var marks = List<Mark>()
  for cut in cuts {
    if not cut.is_outside or cut.side != side { continue }
    for end in side.ends() {
      marks.push(Mark { at: cut.gap.edge(end), from: cut.gap.edge(side) })
    }
  }

  marks
}

// The outside corners that someone would see from this side.
fn corners_seen(house: House, side: Side) -> List<Mark> {
  var marks = List<Mark>()
  for solid in house.solids {
    for end in side.ends() {
      just_past = Span.between(solid.rect.edge(end), solid.rect.edge(end) + end.outward)
      is_hidden = house.solids.any(
        other => other.rect.span(side.along).overlaps(just_past)
          and lead(other.rect, solid.rect, side) >= 0
      )
      if not is_hidden {
        marks.push(Mark { at: solid.rect.edge(end), from: solid.rect.edge(side) })
      }
    }
  }

  marks
}

// The inner faces of the walls that meet this side, in rooms that have no other in front of them.
fn faces_seen(house: House, side: Side) -> List<Mark> {
  var marks = List<Mark>()
  for room in house.rooms {
    for end in side.ends() {
      at = room.floor.edge(end)
      is_hidden = house.rooms.any(
        other => other.shell.span(side.along).holds(Span.at(at))
          and lead(other.floor, room.floor, side) > 0
      )
      is_open = house.rooms.any(
        other => room.floor.gap_to(other.floor, end) == 0
          and lead(other.floor, room.floor, side) == 0
      )
      if not is_hidden and not is_open { marks.push(Mark { at, from: room.shell.edge(side) }) }
    }
  }

  marks
}

// How much further `rect` reaches toward a side than `other` does.
fn lead(rect: Rect, other: Rect, side: Side) -> Int {
  (rect.edge(side) - other.edge(side)) * side.outward
}
