// Splits a shape into rectangles, by taking the largest that's left again and again.
import ./geometry { Rect, Span, are_disjoint, cover }

// The shape is all that its pieces cover. They may overlap.
pub fn largest_first(shape: [Rect]) -> List<Rect> {
  claim every x: Int, y: Int { cover(result, x, y) == cover(shape, x, y) }
  claim are_disjoint(result) and every rect in result { rect.has_area() }

  var spaces = spaces_in(shape), taken = List<Rect>()
  while spaces.find_min_by(space => rank(space)) is some(at) {
    largest = spaces[at]
    taken.push(largest)
    spaces = spaces_around(spaces, largest)
  }

  taken
}

// The largest comes first, then the northmost, the westmost and the widest.
fn rank(rect: Rect) -> (i128, Int, Int, Int) {
  (-i128(rect.x.length()) * rect.y.length(), rect.y.low, rect.x.low, -rect.x.length())
}

// A shape's spaces are the rectangles in it that can't grow any way. They overlap, and any other
// rectangle in the shape is inside one of them.
fn spaces_in(shape: [Rect]) -> List<Rect> {
  if shape.is_empty() { return [] }
  whole = Rect.around(shape)
  var spaces = [whole].filter(rect => not rect.is_empty())

  // What's outside the shape is cut away a strip at a time. All at once, it would come in a huge
  // number of slivers.
  depth = whole.y.length() / shape.size.isqrt() + 1
  var north = whole.y.low
  while north < whole.y.high {
    strip = Rect { x: whole.x, y: Span { low: north, high: north + depth } }
    for hole in strip.without(shape) { spaces = spaces_around(spaces, hole) }
    north += depth
  }

  spaces
}

// The spaces that a shape has once a hole is cut in it.
fn spaces_around(spaces: [Rect], hole: Rect) -> List<Rect> {
  var kept = spaces.filter(space => not space.overlaps(hole))
  parts = spaces.filter(space => space.overlaps(hole)).flat_map(space => sides_of(space, hole))
  for part in parts.sorted_by(part => rank(part)) {
    if not kept.any(space => space.holds(part)) { kept.push(part) }
  }

  kept
}

// All of a space that's west of a hole, all that's east, all that's north and all that's south.
fn sides_of(space: Rect, hole: Rect) -> List<Rect> {
  Rect { x, y } = space
  [
    Rect { x: Span { ..x, high: hole.x.low }, y },
    Rect { x: Span { ..x, low: hole.x.high }, y },
    Rect { x, y: Span { ..y, high: hole.y.low } },
    Rect { x, y: Span { ..y, low: hole.y.high } },
  ].filter(side => not side.is_empty())
}
