// Decides what's measured along each side of the house. Everything here is in grains.
import ./buildings { Building }
import ./geometry { Rect, Side, Span }
import ./houses { House, PlacedRoom }
import ./lengths { Units }
import ./openings { Cut }
import ./rounding { Step, Tape }

// An outside face that jogs by no more than this counts as straight.
table slight_jog(units: Units) -> Int {
  :metric   => 25
  :imperial => lengths.inch
}

// Something that's measured to. It's `at` a place along the side, and its extension line leaves the
// house `from` a place on the other axis.
pub data Mark { at: Int, from: Int }

// Each span is one measurement.
pub data Row { side: Side, marks: List<Mark>, spans: List<Span> }

// Every row starts at the house's west or north end, so they all round a place the same way.
pub fn Row.tape(self, step: Step) -> Tape { Tape { start: @spans[0].low, step } }

// The spans run from one end to the other, and each starts where the one before it stops.
pub spec fn Row.runs_along(self, whole: Span) -> Bool {
  @spans.size > 0
    and @spans[0].low == whole.low
    and @spans[@spans.size - 1].high == whole.high
    and every i in 1..@spans.size { @spans[i - 1].high == @spans[i].low }
}

pub spec fn Row.adds_up_to(self, whole: Span) -> Bool {
  @runs_along(whole) and @spans.sum(span => span.high - span.low) == whole.high - whole.low
}

// Where one span stops the next starts, so all the tape's readings cancel out but the last.
pub proof fn Row.adds_up_when_rounded(self, whole: Span, step: Step, count: Int) {
  require @runs_along(whole) and 1 <= count <= @spans.size
  claim @spans[..count].sum(span => rounding.between(span, whole.low, step))
    == rounding.nearest(@spans[count - 1].high - whole.low, step)

  if count > 1 { @adds_up_when_rounded(whole, step, count - 1) }
}

// There's a tick at this place, if it's between the row's two ends.
spec fn Row.stops_at(self, place: Int, whole: Span) -> Bool {
  if whole.low < place < whole.high {
    any span in @spans { span.high == place }
  }
}

pub spec fn Row.marks_openings(self, cuts: [Cut], whole: Span) -> Bool {
  every cut in cuts {
    if cut.is_outside and cut.side == @side {
      @stops_at(cut.span().low, whole) and @stops_at(cut.span().high, whole)
    }
  }
}

// The rows from the house outward: its openings, its walls and its overall length.
pub fn rows_along(building: Building, side: Side, units: Units) -> List<Row> {
  // There are three rows, and each adds up exactly to the overall length on this side.
  claim result.size == 3
  claim every row in result {
    row.spans.sum(span => span.high - span.low) == building.house.bounds().span(side.along).length()
  }

  claim every row in result {
    row.side == side and row.runs_along(building.house.bounds().span(side.along))
  }

  // The first row marks both edges of every outside opening, and the last is one measurement.
  claim result[0].marks_openings(building.cuts, building.house.bounds().span(side.along))
  claim result[2].spans.size == 1

  Building { house, cuts } = building
  whole = house.bounds().span(side.along)
  corners = corners_seen(house, side, units)
  ends = corners.filter(corner => corner.at == whole.low or corner.at == whole.high)
  [
    measure(side, whole, ends + jambs(cuts, side)),
    measure(side, whole, corners + faces_seen(house, side, corners, units)),
    measure(side, whole, ends),
  ]
}

fn measure(side: Side, whole: Span, take marks: List<Mark>) -> Row {
  // The measurements add up exactly to the whole.
  claim result.spans.sum(span => span.high - span.low) == whole.high - whole.low
  claim result.side == side and result.runs_along(whole)
  claim every mark in old marks { result.stops_at(mark.at, whole) }
  claim if every mark in old marks { mark.at == whole.low or mark.at == whole.high } {
    result.spans.size == 1
  }

  marks.sort_by(mark => mark.at)
  var spans = List<Span>(), low = whole.low
  for i, mark in marks {
    invariant low == whole.low or any done in marks[..i] { done.at == low }
    invariant every done in marks[..i] {
      if whole.low < done.at < whole.high {
        any span in spans { span.high == done.at }
      }
    }

    if low < mark.at < whole.high {
      spans.push(Span { low, high: mark.at })
      low = mark.at
    }
  }

  spans.push(Span { low, high: whole.high })
  Row { side, marks, spans }
}

// Both edges of each opening in an outside wall that looks this way, even from behind a wing.
fn jambs(cuts: [Cut], side: Side) -> List<Mark> {
  claim every cut in cuts {
    if cut.is_outside and cut.side == side {
      (any mark in result { mark.at == cut.gap.span(side.along).low })
        and (any mark in result { mark.at == cut.gap.span(side.along).high })
    }
  }

  var marks = List<Mark>()
  for cut in cuts {
    if not cut.is_outside or cut.side != side { continue }
    for end in side.ends() {
      marks.push(Mark { at: cut.gap.edge(end), from: cut.gap.edge(side) })
    }
  }

  marks
}

// The outside corners that someone would see from this side.
fn corners_seen(house: House, side: Side, units: Units) -> List<Mark> {
  var marks = List<Mark>()
  for solid in house.solids {
    for end in side.ends() {
      just_past = Span.between(solid.rect.edge(end), solid.rect.edge(end) + end.outward)
      is_hidden = house.solids.any(
        other => other.rect.span(side.along).overlaps(just_past)
          and lead(solid.rect, other.rect, side) <= slight_jog(units)
      )
      if not is_hidden {
        marks.push(Mark { at: solid.rect.edge(end), from: solid.rect.edge(side) })
      }
    }
  }

  marks
}

// The inner faces of the walls that meet this side, in rooms that have no other in front of them.
fn faces_seen(house: House, side: Side, corners: [Mark], units: Units) -> List<Mark> {
  var marks = List<Mark>()
  for room in house.rooms {
    for end in side.ends() {
      at = room.floor.edge(end)
      is_hidden = house.rooms.any(
        other => other.shell.span(side.along).holds(Span.at(at))
          and lead(other.floor, room.floor, side) > 0
          and not share_a_front(house, room, other, side, corners, units)
      )
      is_open = house.rooms.any(
        other => room.floor.gap_to(other.floor, end) == 0
          and lead(other.floor, room.floor, side) == 0
      )
      if not is_hidden and not is_open { marks.push(Mark { at, from: room.shell.edge(side) }) }
    }
  }

  marks
}

// Whether two rooms stand side by side, with a wall between them, behind one straight outside face.
fn share_a_front(
  house: House,
  room: PlacedRoom,
  other: PlacedRoom,
  side: Side,
  corners: [Mark],
  units: Units,
) -> Bool {
  are_side_by_side = room.floor.span(side.across()).overlaps(other.floor.span(side.across()))
    and room.floor.span(side.along).gap(other.floor.span(side.along)).length() > 0
  if not are_side_by_side { return false }
  if lead(other.shell, room.shell, side).abs() <= slight_jog(units) { return true }

  // A closet's own outside wall can be buried in its neighbors', and then no jog shows.
  joint = room.shell.span(side.along).common(other.shell.span(side.along))
  not corners.any(corner => joint.holds(Span.at(corner.at)))
    and not house.rooms.any(
      third => room.floor.faces(third.floor, side, room.floor.span(side.along))
    )
}

// How much further `rect` reaches toward a side than `other` does.
fn lead(rect: Rect, other: Rect, side: Side) -> Int {
  (rect.edge(side) - other.edge(side)) * side.outward
}
