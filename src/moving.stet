// Looks for clear floor for a label that would be too small where it belongs. It only proposes a
// place, and the Board decides whether that's free.
import ./geometry { Point, Rect, Span }
import ./lines { Line }
import ./notes { Board, Note, Slot }

const longest_pointer = 20_000
const shortest_pointer = 1500
const search_pitch = 1000

// With this much floor around it, a label is plainly apart from others, and its pointer shows.
const roomy_margin = 1300

// A place counts as this much further away for each of these faults.
const later_shape_cost = 1500
const other_room_cost = 5000
const tight_cost = 8000
const upright_pointer_cost = 6000

// What a label is about.
pub type Target = room(floor: Rect) | point(Point)

// A label for a point always has a pointer, which starts right there.
pub spec fn Target.is_pointed_to(self, pointer: Line?) -> Bool {
  if self is :point(point) { pointer is some(line) and line.from == point }
}

// A pointer starts somewhere in this.
fn Target.source(self) -> Rect {
  match self {
    :room(floor) => floor.grown(_ => -min(floor.x.length(), floor.y.length()) * 2 / 5)
    :point(point) => Rect.at(point)
  }
}

// A pointer that doesn't slant can be lost in a wall, a door or a dimension line.
fn is_upright(pointer: Line) -> Bool {
  Rect { x, y } = pointer.bounds()
  3 * min(x.length(), y.length()) < max(x.length(), y.length())
}

// What's on the paper under the text. There's a box around each place's line. The `dashes` are a
// remodel's walls that go, with a margin, and only a room's label keeps off those.
pub data Ground {
  floors: List<Rect>,
  swings: List<Rect>,
  place_boxes: List<Rect>,
  dashes: List<Rect>,
}

// Which shape to use, and where to put it.
data Spot { rank: Size, shift: Point, pointer: Line? }

// What's within reach of a target. Each shape has a patch, and a pointer has to miss the `texts`.
type Search {
  target: Target,
  patches: List<Rect>,
  area: Rect,
  taken: List<Rect>,
  texts: List<Rect>,
  strokes: List<Line>,
  best: Spot? = none,
  best_cost: Int = Int.max_value(),
}
  claim if @best is some(spot) { @target.is_pointed_to(spot.pointer) }

// The nearest place for the note in this slot, in any of these shapes. The best shape comes first.
pub fn nearest_place(
  board: Board,
  slot: Slot,
  shapes: [Note],
  target: Target,
  ground: Ground,
) -> Note? {
  claim if result is some(note) {
    target.is_pointed_to(note.pointer) and any shape in shapes { note.reads_as(shape) }
  }

  source = target.source()
  patches = shapes.map(shape => shape.patch)
  longest = try patches.map(patch => max(patch.x.length(), patch.y.length())).max()
  area = source.grown(_ => longest_pointer + longest + roomy_margin)
  floors = ground.floors
    .filter(
      floor => floor.overlaps(area)
        and patches.any(patch => not shifts_into(floor, patch).is_empty())
    )
    .sorted_by(floor => distance(floor, source.center()))
  if floors.is_empty() { return none }

  var search = Search {
    target,
    patches,
    area,
    taken: ground.swings.filter(rect => rect.overlaps(area))
      + ground.place_boxes.filter(rect => rect.overlaps(area)),
    texts: [],
    strokes: board.strokes.filter(stroke => stroke.bounds().overlaps(area)),
  }

  for note in board.others_in(area, slot) {
    search.taken.push(note.patch)
    search.texts.push(note.patch.grown(_ => (note.lines.first()?.font_size else 0) / 8))
  }

  for floor in floors {
    if distance(floor, source.center()) >= search.best_cost { break }
    floor_cost = if floor.holds(source) { 0 } else { other_room_cost }
    for (margin, margin_cost) in [(roomy_margin, 0), (0, tight_cost)] {
      for rank in 0..shapes.size {
        search.try_floor(floor, rank, margin, floor_cost + margin_cost + rank * later_shape_cost)
      }
    }
  }

  spot = try search.best
  shapes[spot.rank].moved(spot.shift, spot.pointer)
}

fn Search.try_floor(edit self, floor: Rect, rank: Size, margin: Int, cost: Int) {
  patch = @patches[rank]
  source = @target.source()
  ideal = source.center()
  space = shifts_into(floor.common(@area).grown(_ => -margin), patch)
  if space.is_empty() or cost + distance(space, ideal) >= @best_cost { return }

  needs_pointer = @target != :room(floor)
  var obstacles = @taken.filter(rect => rect.overlaps(floor)).map(rect => rect.grown(_ => margin))
  if needs_pointer { obstacles.push(source.grown(_ => shortest_pointer)) }
  for free in space.without(obstacles.map(rect => shifts_onto(rect, patch))) {
    if cost + distance(free, ideal) >= @best_cost { continue }
    for x in stops(free.x, ideal.x) {
      for y in stops(free.y, ideal.y) {
        shift = Point { x, y }
        @try_shift(rank, shift, needs_pointer, cost + distance(Rect.at(shift), ideal))
      }
    }
  }
}

fn Search.try_shift(edit self, rank: Size, shift: Point, needs_pointer: Bool, cost: Int) {
  proved require needs_pointer or @target is :room(_)

  if cost >= @best_cost { return }
  patch = @patches[rank].shifted(shift)
  from = @target.source().nearest(shift)
  pointer = Line { from, to: patch.nearest(from) }
  total = cost + if needs_pointer and is_upright(pointer) { upright_pointer_cost } else { 0 }
  if total >= @best_cost or distance(patch, from) >= longest_pointer { return }
  if @strokes.any(stroke => stroke.crosses(patch)) { return }
  if needs_pointer and @texts.any(text => pointer.crosses(text)) { return }
  @best = Spot { rank, shift, pointer: if needs_pointer { pointer } else { none } }
  @best_cost = total
}

// A place anywhere on one floor, with no pointer, for the first of these shapes that has one.
pub fn place_on(floor: Rect, shapes: [Note], obstacles: [Rect], strokes: [Line]) -> Note? {
  claim if result is some(note) {
    any shape in shapes { note.reads_as(shape) }
  }

  near = strokes.filter(stroke => stroke.bounds().overlaps(floor))
  for shape in shapes {
    blocked = obstacles.map(rect => shifts_onto(rect, shape.patch))
    for free in shifts_into(floor, shape.patch).without(blocked).sorted_by(part => -part.area()) {
      for x in stops(free.x, free.x.middle()) {
        for y in stops(free.y, free.y.middle()) {
          note = shape.moved(Point { x, y }, none)
          if not near.any(stroke => stroke.crosses(note.patch)) { return note }
        }
      }
    }
  }

  none
}

// A patch is centered on the origin. These are the shifts that put it inside a space.
fn shifts_into(space: Rect, patch: Rect) -> Rect {
  Rect { x, y } = patch
  Rect {
    x: Span { low: space.x.low - x.low, high: space.x.high - x.high + 1 },
    y: Span { low: space.y.low - y.low, high: space.y.high - y.high + 1 },
  }
}

// And these are the shifts that put some of it on an obstacle.
fn shifts_onto(obstacle: Rect, patch: Rect) -> Rect {
  Rect { x, y } = patch
  Rect {
    x: Span { low: obstacle.x.low - x.high + 1, high: obstacle.x.high - x.low },
    y: Span { low: obstacle.y.low - y.high + 1, high: obstacle.y.high - y.low },
  }
}

// The places in a span that are worth trying, starting with the one that's nearest to the ideal.
fn stops(span: Span, ideal: Int) -> List<Int> {
  var places: List<Int> = [ideal.clamp(span.low, span.high - 1), span.high - 1]
  for at in span.low..span.high by search_pitch { places.push(at) }
  places
}

fn distance(rect: Rect, point: Point) -> Int {
  (rect.x.distance_to(point.x).pow(2) + rect.y.distance_to(point.y).pow(2)).isqrt()
}
