// Lays out the dimension line that goes from each inside opening to its corner.
import ./buildings { Building }
import ./geometry { Point, Rect, Side, Span }
import ./houses { House }
import ./lines { Line }
import ./openings { Cut }
import ./places
import ./scales { Scale }

const first_offset = 1000  // from a wall's face to the nearest line
const pitch = 3200         // from that line to the next, with a figure between them
const longest_tick_reach = 400

// `stretch` is what's measured, in grains, and the rest is on paper. The line is `offset`
// from the wall's `face`, on a floor that reaches `depth` from it. `jamb` is the opening's end.
pub data PlaceLine {
  stretch: Span,
  side: Side,
  span: Span,
  jamb: Int,
  face: Int,
  offset: Int,
  depth: Int,
}

// Just an opening between two rooms has a line, unless it's right at a corner.
pub spec fn are_for(place_lines: [PlaceLine?], building: Building, scale: Scale) -> Bool {
  Building { house, cuts } = building
  place_lines.size == cuts.size and every i, cut in cuts {
    match place_lines[i] {
      some(place) => not cut.is_outside
        and place.stretch.low < place.stretch.high
        and places.is_to_nearer_corner(place.stretch, cut, house)
        and place.side == cut.side
        and place.span == scale.span(place.stretch)
      none => cut.is_outside or places.is_at_corner(cut, house)
    }
  }
}

pub fn lay_out(building: Building, scale: Scale) -> List<PlaceLine?> {
  claim are_for(result, building, scale)

  Building { house, cuts } = building
  measured = cuts.map(cut => measure(cut, house))
  var sharing = Map<FaceEnd, List<Span>>()
  for i, cut in cuts {
    if measured[i] is some(stretch) {
      sharing.get_or_insert(face_end(cut, stretch), []).push(stretch)
    }
  }

  List.filled_by(cuts.size, i => {
    stretch = try measured[i]
    line_for(cuts[i], stretch, sharing[face_end(cuts[i], stretch)], house, scale)
  })
}

fn measure(cut: Cut, house: House) -> Span? {
  if cut.is_outside { return none }
  stretch = places.to_nearer_corner(cut, house)
  if stretch.length() == 0 { none } else { stretch }
}

// One end of a wall's face.
data FaceEnd { side: Side, face: Int, at: Int }

fn face_end(cut: Cut, stretch: Span) -> FaceEnd {
  at = if stretch.low < cut.span().low { stretch.low } else { stretch.high }
  FaceEnd { side: cut.side, face: cut.gap.edge(cut.side.opposite()), at }
}

// Lines to the same corner are stacked, with the shortest nearest to the wall. They close up as
// much as they have to, to stay in the nearest third of the floor.
fn line_for(cut: Cut, stretch: Span, stack: [Span], house: House, scale: Scale) -> PlaceLine {
  inward = cut.side.opposite()
  longest = stack.max_by(other => other.length()) else stretch
  floors = house.floors_in(cut.gap.beyond(inward, longest, 1))
  depth = floors.map(floor => scale.span(floor.span(inward.across())).length()).min()
    else panic("a face has floor in front of it")
  rank = stack.count(other => other.length() < stretch.length())
  span = scale.span(stretch)
  PlaceLine {
    stretch,
    side: cut.side,
    span,
    jamb: if stretch.low < cut.span().low { span.high } else { span.low },
    face: scale.on_paper(cut.gap.edge(inward)),
    offset: min(first_offset + rank * pitch, depth * (rank + 1) / (3 * stack.size)),
    depth,
  }
}

// The point that's at a place along the wall, and a distance into the room.
pub fn PlaceLine.point(self, along: Int, distance: Int) -> Point {
  Point.on(@side.along, along, @face - @side.outward * distance)
}

pub fn PlaceLine.line(self) -> Line {
  Line { from: @point(@span.low, @offset), to: @point(@span.high, @offset) }
}

// Where the line is on the axis that it doesn't run along.
fn PlaceLine.level(self) -> Int { @face - @side.outward * @offset }

// Whether another place's line runs between this one and some text, or through that text.
pub fn PlaceLine.is_parted_from(self, text: Rect, others: [PlaceLine?]) -> Bool {
  between = text.span(@side.across()).including(Span.at(@level()))
  others.any(
    place => place is some(other)
      and other.side.along == @side.along
      and other.span.overlaps(text.span(@side.along))
      and between.low < other.level() < between.high
  )
}

// It joins the line to the opening's edge.
pub fn PlaceLine.extension(self) -> Line {
  Line { from: @point(@jamb, 0), to: @point(@jamb, @offset) }
}

pub fn PlaceLine.tick_reach(self) -> Int { min(longest_tick_reach, @offset / 2) }

pub fn PlaceLine.ticks(self) -> List<Line> {
  reach = @tick_reach()
  [@line().from, @line().to].map(end => Line {
    from: Point { x: end.x - reach, y: end.y + reach },
    to: Point { x: end.x + reach, y: end.y - reach },
  })
}

pub fn PlaceLine.strokes(self) -> List<Line> { [@line(), @extension()] + @ticks() }

pub fn PlaceLine.bounds(self) -> Rect { Rect.around(@strokes().map(line => line.bounds())) }

pub fn strokes(place_lines: [PlaceLine?]) -> List<Line> {
  place_lines.filter_map(place => place).flat_map(place => place.strokes())
}
