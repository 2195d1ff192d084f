// Joins all of a house's walls into one shape, with no seam where two of them meet.
import ./buildings { Building }
import ./geometry { Axis, Rect, Span }

// The pieces cover the shape exactly once. Each edge of its outline is a Rect with no thickness.
pub data Shape { pieces: List<Rect>, edges: List<Rect> }

pub fn join(building: Building, left_out: [Rect] = []) -> Shape {
  Building { house, cuts } = building
  holes = house.rooms.map(room => room.floor) + cuts.map(cut => cut.gap) + left_out
  Shape(house.solids.map(solid => solid.rect), holes)
}

pub fn Shape.new(solids: [Rect], holes: [Rect]) -> Shape {
  pieces = bands(:x, solids, holes)
  Shape { pieces, edges: edges_along(:x, pieces) + edges_along(:y, bands(:y, solids, holes)) }
}

// Divides the shape into bands that run along an axis. Each is as thick as the shape is there, so
// the sides that run along that axis are part of the outline.
fn bands(axis: Axis, solids: [Rect], holes: [Rect]) -> List<Rect> {
  var stops = List<Int>()
  for rect in solids + holes { stops.extend([rect.span(axis).low, rect.span(axis).high]) }
  stops.sort()
  stops.dedup()

  // `growing` has the bands that reach the current strip, by their cross-section.
  var found = List<Rect>(), growing = Map<Span, Size>()
  for i in 1..stops.size {
    strip = Span { low: stops[i - 1], high: stops[i] }
    var reached = Map<Span, Size>()
    for section in subtract(sections(axis, strip, solids), sections(axis, strip, holes)) {
      piece = Rect.on(axis, strip, section)
      if growing.get(section) is some(index) {
        found[index] = found[index].including(piece)
        reached[section] = index
      } else {
        reached[section] = found.size
        found.push(piece)
      }
    }

    growing = reached
  }

  found
}

fn sections(axis: Axis, strip: Span, rects: [Rect]) -> List<Span> {
  rects.filter(rect => rect.span(axis).overlaps(strip)).map(rect => rect.span(axis.other()))
}

// The longest spans that are in some solid and in no hole.
fn subtract(solids: [Span], holes: [Span]) -> List<Span> {
  var whole = solids.first() else return []
  for solid in solids { whole = whole.including(solid) }
  whole.without(whole.without(solids) + holes)
}

fn edges_along(axis: Axis, rects: [Rect]) -> List<Rect> {
  var edges = List<Rect>()
  for rect in rects {
    across = rect.span(axis.other())
    for at in [across.low, across.high] { edges.push(Rect.on(axis, rect.span(axis), Span.at(at))) }
  }

  edges
}
