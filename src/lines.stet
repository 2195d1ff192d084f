// Straight lines on paper, and how to keep text off them.
import ./geometry { Axis, Point, Rect, Span }
import ./lettering { Label }

pub data Line { from: Point, to: Point }

pub fn Line.bounds(self) -> Rect { Rect.between(@from, @to) }

// It's positive on one side of the line, and negative on the other.
spec fn Line.offset(self, x: Int, y: Int) -> Int {
  (@to.x - @from.x) * (y - @from.y) - (@to.y - @from.y) * (x - @from.x)
}

// The line stops short of a box, or has all of it on one side. It may touch the box's edge.
spec fn Line.misses(self, west: Int, north: Int, east: Int, south: Int) -> Bool {
  max(@from.x, @to.x) <= west
    or east <= min(@from.x, @to.x)
    or max(@from.y, @to.y) <= north
    or south <= min(@from.y, @to.y)
    or (every x in west..=east {
      every y in north..=south { @offset(x, y) >= 0 }
    })
    or (every x in west..=east {
      every y in north..=south { @offset(x, y) <= 0 }
    })
}

pub spec fn Line.is_clear_of(self, rect: Rect) -> Bool {
  @misses(rect.x.low, rect.y.low, rect.x.high, rect.y.high)
}

pub spec fn Line.misses_text(self, label: Label) -> Bool {
  @misses(label.low(:x), label.low(:y), label.high(:x), label.high(:y))
}

proof fn Line.misses_inside(self, outer: Rect, inner: Rect) {
  claim if @is_clear_of(outer) and outer.holds(inner) { @is_clear_of(inner) }
}

pub fn Line.crosses(self, rect: Rect) -> Bool {
  claim result or @is_clear_of(rect)

  if not @bounds().overlaps(rect) { return false }
  across = products(@to.x - @from.x, rect.y, @from.y)
  down = products(@to.y - @from.y, rect.x, @from.x)
  across.overlaps(down)
}

// The least and the most that `factor` times a distance from `origin` can be in a span.
fn products(factor: Int, span: Span, origin: Int) -> Span {
  claim every at in span.low..=span.high { result.low <= factor * (at - origin) <= result.high }

  Span.between(factor * (span.low - origin), factor * (span.high - origin))
}

// A large piece of the space that none of the lines crosses.
pub fn clear_part(space: Rect, lines: [Line]) -> Rect {
  claim space.holds(result)
  claim every line in lines { line.is_clear_of(result) }

  var part = space
  for i, line in lines {
    invariant space.holds(part) and every done in lines[..i] { done.is_clear_of(part) }

    if not line.crosses(part) { continue }

    // A line can go through at most three of the four quarters.
    sides = Axis.all.flat_map(axis => part.parts_beside(line.bounds(), axis))
    quarters = halves(part.x).flat_map(x => halves(part.y).map(y => Rect { x, y }))
    smaller = (sides + quarters)
        .filter(piece => part.holds(piece) and not line.crosses(piece))
        .max_by(piece => piece.area())
      else panic("the line misses a quarter")
    prove every done in lines[..i] { done.is_clear_of(smaller) } by {
      done.misses_inside(part, smaller)
    }

    part = smaller
  }

  part
}

fn halves(span: Span) -> List<Span> {
  [Span { ..span, high: span.middle() }, Span { ..span, low: span.middle() }]
}
