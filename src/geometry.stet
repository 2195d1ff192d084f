// Upright rectangles with whole coordinates, on the ground or on paper. x runs east and y runs
// south.

pub type Axis = x | y

pub fn Axis.other(self) -> Axis {
  if self == :x { :y } else { :x }
}

// A wall on this side runs `along` an axis, and `outward` is the sign of a move out through it.
pub table Side | along: Axis | outward: Int {
  north        | :x          | -1
  east         | :y          | 1
  south        | :x          | 1
  west         | :y          | -1
}

pub fn Side.across(self) -> Axis { @along.other() }

// The two ends of a wall on this side, with the lower coordinate first.
pub fn Side.ends(self) -> [Side; 2] {
  if @along == :x { [:west, :east] } else { [:north, :south] }
}

pub fn Side.opposite(self) -> Side {
  match self {
    :north => :south
    :east => :west
    :south => :north
    :west => :east
  }
}

pub data Span { low: Int, high: Int }

pub fn Span.at(place: Int) -> Span { Span { low: place, high: place } }
pub fn Span.between(a: Int, b: Int) -> Span { Span { low: min(a, b), high: max(a, b) } }
pub fn Span.length(self) -> Int { @high - @low }
pub fn Span.middle(self) -> Int { (@low + @high).floor_div(2) }
pub fn Span.distance_to(self, place: Int) -> Int { max(max(@low - place, place - @high), 0) }
pub spec fn Span.has_grain(self, grain: Int) -> Bool { @low <= grain < @high }

pub fn Span.holds(self, inner: Span) -> Bool {
  claim if inner.low < inner.high {
    result == (@has_grain(inner.low) and @has_grain(inner.high - 1))
  }

  @low <= inner.low and inner.high <= @high
}

// Spans that only touch don't overlap.
pub fn Span.overlaps(self, other: Span) -> Bool {
  claim if @low < @high and other.low < other.high {
    result == (@has_grain(other.low) or other.has_grain(@low))
  }

  @low < other.high and other.low < @high
}

// The span of this width that has the same middle.
pub fn Span.centered(self, width: Int) -> Span {
  low = @low + (@length() - width).floor_div(2)
  Span { low, high: low + width }
}

pub fn Span.common(self, other: Span) -> Span {
  Span { low: max(@low, other.low), high: min(@high, other.high) }
}

// The space between two spans. Its length is negative if they overlap.
pub fn Span.gap(self, other: Span) -> Span {
  Span { low: min(@high, other.high), high: max(@low, other.low) }
}

pub fn Span.including(self, other: Span) -> Span {
  Span { low: min(@low, other.low), high: max(@high, other.high) }
}

// The pieces that no hole covers, in order.
pub fn Span.without(self, holes: [Span]) -> List<Span> {
  claim if result.is_empty() {
    every grain in @low..@high {
      any hole in holes { hole.has_grain(grain) }
    }
  }

  var pieces = List<Span>(), low = @low
  for hole in holes.filter(hole => @overlaps(hole)).sorted_by(hole => hole.low) {
    invariant if pieces.is_empty() {
      every grain in @low..low {
        any each in holes { each.has_grain(grain) }
      }
    }

    if low < hole.low { pieces.push(Span { low, high: hole.low }) }
    low = max(low, hole.high)
  }

  if low < @high { pieces.push(Span { low, high: @high }) }
  pieces
}

pub data Point { x: Int, y: Int }

pub fn Point.on(axis: Axis, along: Int, across: Int) -> Point {
  if axis == :x { Point { x: along, y: across } } else { Point { x: across, y: along } }
}

pub data Rect { x: Span, y: Span }

pub fn Rect.on(axis: Axis, along: Span, across: Span) -> Rect {
  if axis == :x { Rect { x: along, y: across } } else { Rect { x: across, y: along } }
}

pub fn Rect.at(point: Point) -> Rect { Rect { x: Span.at(point.x), y: Span.at(point.y) } }

pub fn Rect.between(a: Point, b: Point) -> Rect {
  Rect { x: Span.between(a.x, b.x), y: Span.between(a.y, b.y) }
}

pub fn Rect.span(self, axis: Axis) -> Span {
  if axis == :x { @x } else { @y }
}

pub fn Rect.center(self) -> Point { Point { x: @x.middle(), y: @y.middle() } }
pub fn Rect.area(self) -> Int { @x.length() * @y.length() }
pub fn Rect.is_empty(self) -> Bool { @x.high <= @x.low or @y.high <= @y.low }
pub spec fn Rect.has_area(self) -> Bool { @x.low < @x.high and @y.low < @y.high }
pub spec fn Rect.has_square(self, x: Int, y: Int) -> Bool { @x.has_grain(x) and @y.has_grain(y) }
pub fn Rect.holds(self, inner: Rect) -> Bool { @x.holds(inner.x) and @y.holds(inner.y) }

// The claims that rooms and openings don't overlap are put in these terms, so they depend on this.
pub fn Rect.overlaps(self, other: Rect) -> Bool {
  // They overlap just if some square of ground is in both. If any is, this corner one is.
  claim every x: Int, y: Int {
    if @has_square(x, y) and other.has_square(x, y) { result }
  }

  claim if result and @has_area() and other.has_area() {
    (x, y) = (max(@x.low, other.x.low), max(@y.low, other.y.low))
    @has_square(x, y) and other.has_square(x, y)
  }

  @x.overlaps(other.x) and @y.overlaps(other.y)
}

pub fn Rect.overlaps_any(self, others: [Rect]) -> Bool { others.any(other => other.overlaps(self)) }

pub fn Rect.edge(self, side: Side) -> Int {
  match side {
    :north => @y.low
    :east => @x.high
    :south => @y.high
    :west => @x.low
  }
}

// One side, as a Rect with no thickness.
pub fn Rect.border(self, side: Side) -> Rect { @with_span(side.across(), Span.at(@edge(side))) }

pub fn Rect.corner(self, side: Side, end: Side) -> Point {
  Point.on(side.along, @edge(end), @edge(side))
}

pub fn Rect.with_span(self, axis: Axis, span: Span) -> Rect {
  Rect.on(axis, span, @span(axis.other()))
}

// How far beyond this side `other` begins, which is negative unless all of it lies beyond.
pub fn Rect.gap_to(self, other: Rect, side: Side) -> Int {
  (other.edge(side.opposite()) - @edge(side)) * side.outward
}

// Whether some of `other` lies straight out from the part of this side that's in `along`.
pub fn Rect.faces(self, other: Rect, side: Side, along: Span) -> Bool {
  along.overlaps(other.span(side.along)) and @gap_to(other, side) >= 0
}

// The rectangle that reaches out from part of a side, or in from it if `depth` is negative.
pub fn Rect.beyond(self, side: Side, along: Span, depth: Int) -> Rect {
  Rect.on(side.along, along, Span.between(@edge(side), @edge(side) + side.outward * depth))
}

pub fn Rect.common(self, other: Rect) -> Rect {
  Rect { x: @x.common(other.x), y: @y.common(other.y) }
}

pub fn Rect.shifted(self, shift: Point) -> Rect {
  Rect {
    x: Span { low: @x.low + shift.x, high: @x.high + shift.x },
    y: Span { low: @y.low + shift.y, high: @y.high + shift.y },
  }
}

// The point in it, or on its edge, that's nearest to this one.
pub fn Rect.nearest(self, point: Point) -> Point {
  Point { x: point.x.clamp(@x.low, @x.high), y: point.y.clamp(@y.low, @y.high) }
}

// What lies before and after an obstacle on one axis.
pub fn Rect.parts_beside(self, obstacle: Rect, axis: Axis) -> List<Rect> {
  @span(axis).without([obstacle.span(axis)]).map(span => @with_span(axis, span))
}

pub fn Rect.including(self, other: Rect) -> Rect {
  Rect { x: @x.including(other.x), y: @y.including(other.y) }
}

// Pieces that cover just what no hole does.
pub fn Rect.without(self, holes: [Rect]) -> List<Rect> {
  claim every x: Int, y: Int {
    cover(result, x, y) == (@has_square(x, y) and not cover(holes, x, y))
  }

  claim every piece in result { piece.has_area() }

  var pieces = [self].filter(rect => not rect.is_empty())
  for hole in holes {
    if hole.overlaps(self) { pieces = cut_out(pieces, hole) }
  }

  pieces
}

// The same, for a shape that's made of several rectangles.
pub fn all_without(rects: [Rect], holes: [Rect]) -> List<Rect> {
  claim every x: Int, y: Int {
    cover(result, x, y) == (cover(rects, x, y) and not cover(holes, x, y))
  }

  claim every piece in result { piece.has_area() }

  var pieces = List<Rect>()
  for rect in rects { pieces.append(rect.without(holes)) }
  pieces
}

fn cut_out(pieces: [Rect], hole: Rect) -> List<Rect> {
  proved require every piece in pieces { piece.has_area() }
  claim every x: Int, y: Int {
    cover(result, x, y) == (cover(pieces, x, y) and not hole.has_square(x, y))
  }

  claim every piece in result { piece.has_area() }

  var left = List<Rect>()
  for piece in pieces {
    taken = piece.common(hole)
    if taken.is_empty() {
      left.push(piece)
      continue
    }

    Rect { x, y } = piece
    if x.low < taken.x.low { left.push(Rect { x: Span { ..x, high: taken.x.low }, y }) }
    if taken.x.high < x.high { left.push(Rect { x: Span { ..x, low: taken.x.high }, y }) }
    if y.low < taken.y.low {
      left.push(Rect { x: taken.x, y: Span { ..y, high: taken.y.low } })
    }

    if taken.y.high < y.high {
      left.push(Rect { x: taken.x, y: Span { ..y, low: taken.y.high } })
    }
  }

  left
}

pub spec fn cover(rects: [Rect], x: Int, y: Int) -> Bool {
  any rect in rects { rect.has_square(x, y) }
}

pub spec fn are_disjoint(rects: [Rect]) -> Bool {
  every later in 0..rects.size {
    every earlier in 0..later { not rects[earlier].overlaps(rects[later]) }
  }
}

// It holds every part, and on each side some part reaches it.
pub spec fn is_smallest_around(whole: Rect, parts: [Rect]) -> Bool {
  (every part in parts {
    whole.x.low <= part.x.low
      and part.x.high <= whole.x.high
      and whole.y.low <= part.y.low
      and part.y.high <= whole.y.high
  })
    and (any part in parts { part.x.low == whole.x.low })
    and (any part in parts { part.x.high == whole.x.high })
    and (any part in parts { part.y.low == whole.y.low })
    and (any part in parts { part.y.high == whole.y.high })
}

pub fn Rect.around(parts: [Rect]) -> Rect {
  claim is_smallest_around(result, parts)

  var whole = parts[0]
  for part in parts { whole = whole.including(part) }
  whole
}

pub fn Rect.grown(self, amount: fn(Side) -> Int) -> Rect {
  Rect {
    x: Span { low: @x.low - amount(:west), high: @x.high + amount(:east) },
    y: Span { low: @y.low - amount(:north), high: @y.high + amount(:south) },
  }
}
