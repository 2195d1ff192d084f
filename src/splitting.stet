// Splits a shape into rectangles, by taking the largest that's left again and again.
import ./geometry { Rect, Span, are_disjoint, cover }

spec fn area(rect: Rect) -> Int { (rect.x.high - rect.x.low) * (rect.y.high - rect.y.low) }

spec fn beats(a: Rect, b: Rect) -> Bool {
  if area(a) != area(b) { return area(a) > area(b) }
  if a.y.low != b.y.low { return a.y.low < b.y.low }
  if a.x.low != b.x.low { return a.x.low < b.x.low }
  a.x.high > b.x.high
}

spec fn lies_in(rect: Rect, shape: [Rect]) -> Bool {
  rect.has_area() and every x: Int, y: Int {
    if rect.has_square(x, y) { cover(shape, x, y) }
  }
}

spec fn is_left(rect: Rect, shape: [Rect], taken: [Rect]) -> Bool {
  lies_in(rect, shape) and every piece in taken { not piece.overlaps(rect) }
}

spec fn are_best_in_turn(pieces: [Rect], shape: [Rect]) -> Bool {
  every i, piece in pieces {
    every rect: Rect {
      if is_left(rect, shape, pieces[..i]) { not beats(rect, piece) }
    }
  }
}

spec fn is_in_one(rect: Rect, spaces: [Rect]) -> Bool {
  rect.has_area() and any space in spaces { space.holds(rect) }
}

// The shape is all that its pieces cover. They may overlap.
pub fn largest_first(shape: [Rect]) -> List<Rect> {
  claim every x: Int, y: Int { cover(result, x, y) == cover(shape, x, y) }
  claim are_disjoint(result) and every rect in result { rect.has_area() }

  // Each is the best of all the rectangles that were left at its turn.
  claim are_best_in_turn(result, shape)

  var spaces = spaces_in(shape), taken = List<Rect>()
  while best_of(spaces) is some(largest) {
    invariant every x: Int, y: Int {
      cover(shape, x, y) == (cover(taken, x, y) or cover(spaces, x, y))
        and not (cover(taken, x, y) and cover(spaces, x, y))
    }

    invariant every rect: Rect {
      if is_left(rect, shape, taken) { is_in_one(rect, spaces) }
    }

    taken.push(largest)
    spaces = spaces_around(spaces, largest)
  }

  taken
}

fn best_of(spaces: [Rect]) -> Rect? {
  claim match result {
    none => spaces.is_empty()
    some(best) => spaces.has(best) and every rect: Rect {
      if is_in_one(rect, spaces) { not beats(rect, best) }
    }
  }

  // A rectangle never beats one that it's inside, so only the spaces have to be compared.
  prove every rect: Rect, space: Rect {
    if rect.has_area() and space.holds(rect) { not beats(rect, space) }
  }

  spaces.min_by(space => rank(space))
}

// The largest comes first, then the northmost, the westmost and the widest.
fn rank(rect: Rect) -> (i128, Int, Int, Int) {
  (-i128(rect.x.length()) * rect.y.length(), rect.y.low, rect.x.low, -rect.x.length())
}

// A shape's spaces are the rectangles in it that can't grow any way. They overlap, and any other
// rectangle in the shape is inside one of them.
fn spaces_in(shape: [Rect]) -> List<Rect> {
  claim every x: Int, y: Int { cover(result, x, y) == cover(shape, x, y) }
  claim every space in result { space.has_area() }
  claim every rect: Rect {
    if lies_in(rect, shape) { is_in_one(rect, result) }
  }

  prove every rect: Rect {
    if lies_in(rect, shape) { cover(shape, rect.x.low, rect.y.low) }
  }

  if shape.is_empty() { return [] }
  whole = Rect.around(shape)
  var spaces = [whole].filter(rect => not rect.is_empty())
  prove every rect: Rect {
    if lies_in(rect, shape) { whole.holds(rect) }
  }

  // What's outside the shape is cut away a strip at a time. All at once, it would come in a huge
  // number of slivers.
  depth = whole.y.length() / shape.size.isqrt() + 1
  var north = whole.y.low
  while north < whole.y.high {
    invariant every x: Int, y: Int {
      cover(spaces, x, y) == if y < north { cover(shape, x, y) } else { whole.has_square(x, y) }
    }

    strip = Rect { x: whole.x, y: Span { low: north, high: north + depth } }
    holes = strip.without(shape)
    prove every rect: Rect {
      if lies_in(rect, shape) {
        every hole in holes { not hole.overlaps(rect) }
      }
    } by {
      prove every hole in holes { not hole.overlaps(rect) } by { misses_hole(rect, shape, hole) }
    }

    spaces = spaces_around_all(spaces, holes)
    north += depth
  }

  spaces
}

proof fn misses_hole(rect: Rect, shape: [Rect], hole: Rect) {
  require lies_in(rect, shape) and hole.has_area()
  require every x: Int, y: Int {
    if hole.has_square(x, y) { not cover(shape, x, y) }
  }

  claim not hole.overlaps(rect)
}

fn spaces_around_all(spaces: [Rect], holes: [Rect]) -> List<Rect> {
  proved require every space in spaces { space.has_area() }
  proved require every hole in holes { hole.has_area() }
  claim every x: Int, y: Int {
    cover(result, x, y) == (cover(spaces, x, y) and not cover(holes, x, y))
  }

  claim every space in result { space.has_area() }
  claim every rect: Rect {
    if is_in_one(rect, spaces) and (every hole in holes { not hole.overlaps(rect) }) {
      is_in_one(rect, result)
    }
  }

  var left = copy spaces
  for hole in holes { left = spaces_around(left, hole) }
  left
}

// The spaces that a shape has once a hole is cut in it.
fn spaces_around(spaces: [Rect], hole: Rect) -> List<Rect> {
  proved require hole.has_area() and every space in spaces { space.has_area() }
  claim every x: Int, y: Int {
    cover(result, x, y) == (cover(spaces, x, y) and not hole.has_square(x, y))
  }

  claim every space in result { space.has_area() }
  claim every rect: Rect {
    if is_in_one(rect, spaces) and not hole.overlaps(rect) { is_in_one(rect, result) }
  }

  kept = spaces.filter(space => not space.overlaps(hole))
  parts = all_sides(spaces, hole)
  with_new(kept, parts.sorted_by(part => rank(part)))
}

// Adds each part that isn't already inside a space. The largest come first, so none ends up inside
// a later one.
fn with_new(take spaces: List<Rect>, parts: [Rect]) -> List<Rect> {
  claim every space in result { (old spaces).has(space) or parts.has(space) }
  claim every space in old spaces { result.has(space) }
  claim every part in parts {
    any space in result { space.holds(part) }
  }

  for part in parts {
    if not spaces.any(space => space.holds(part)) { spaces.push(part) }
  }

  spaces
}

fn all_sides(spaces: [Rect], hole: Rect) -> List<Rect> {
  claim every side in result {
    side.has_area() and not side.overlaps(hole) and any space in spaces { space.holds(side) }
  }

  claim every space in spaces {
    every rect: Rect {
      if space.overlaps(hole)
          and rect.has_area()
          and space.holds(rect)
          and not hole.overlaps(rect) {
        is_in_one(rect, result)
      }
    }
  }

  claim every space in spaces {
    every x: Int, y: Int {
      if space.overlaps(hole) and space.has_square(x, y) and not hole.has_square(x, y) {
        cover(result, x, y)
      }
    }
  }

  var sides = List<Rect>()
  for space in spaces {
    if space.overlaps(hole) { sides.append(sides_of(space, hole)) }
  }

  sides
}

// All of a space that's west of a hole, all that's east, all that's north and all that's south.
fn sides_of(space: Rect, hole: Rect) -> List<Rect> {
  proved require space.overlaps(hole)
  claim every side in result {
    side.has_area() and space.holds(side) and not side.overlaps(hole)
  }

  claim every rect: Rect {
    if rect.has_area() and space.holds(rect) and not hole.overlaps(rect) { is_in_one(rect, result) }
  }

  claim every x: Int, y: Int {
    if space.has_square(x, y) and not hole.has_square(x, y) { cover(result, x, y) }
  }

  Rect { x, y } = space
  [
    Rect { x: Span { ..x, high: hole.x.low }, y },
    Rect { x: Span { ..x, low: hole.x.high }, y },
    Rect { x, y: Span { ..y, high: hole.y.low } },
    Rect { x, y: Span { ..y, low: hole.y.high } },
  ].filter(side => not side.is_empty())
}
