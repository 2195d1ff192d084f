// A slow, plain account of a plan, written from README.md and NOTES.md. It looks straight out from
// a room one grain at a time. Keep it apart from the code that it checks: it only borrows their
// types.
import ./geometry { Rect, Side, Span }
import ./plans { Hanging, Opening, Plan, Position }

// Turns a rectangle so that x runs along this side, and y runs out through it.
pub fn turned(side: Side, rect: Rect) -> Rect {
  match side {
    :north => Rect { x: rect.x, y: mirrored(rect.y) }
    :south => rect
    :west => Rect { x: rect.y, y: mirrored(rect.x) }
    :east => Rect { x: rect.y, y: rect.x }
  }
}

pub fn turned_back(side: Side, rect: Rect) -> Rect {
  if side == :west { Rect { x: mirrored(rect.y), y: rect.x } } else { turned(side, rect) }
}

fn mirrored(span: Span) -> Span { Span { low: -span.high, high: -span.low } }
pub fn from(low: Int, length: Int) -> Span { Span { low, high: low + length } }

// A grain is named by its lower end.
pub fn has_grain(span: Span, at: Int) -> Bool { span.low <= at < span.high }
pub fn covers(rect: Rect, x: Int, y: Int) -> Bool { has_grain(rect.x, x) and has_grain(rect.y, y) }
fn share_a_grain(a: Span, b: Span) -> Bool { max(a.low, b.low) < min(a.high, b.high) }
fn collide(a: Rect, b: Rect) -> Bool { share_a_grain(a.x, b.x) and share_a_grain(a.y, b.y) }

fn place_along(wall: Span, width: Int, position: Position) -> Span {
  match position {
    :from(:north | :west, distance) => from(wall.low + distance, width)
    :from(_, distance) => from(wall.high - width - distance, width)
    :centered => from((wall.low + wall.high - width).floor_div(2), width)
  }
}

// `masonry` is all that would be wall if no floor or opening were cut out of it.
pub data Model { plan: Plan, floors: List<Rect> = [], masonry: List<Rect> = [] }

pub fn model_of(take plan: Plan) -> Model {
  var model = Model { plan }
  for room in 0..model.plan.rooms.size { model.floors.push(model.floor_of(room)) }
  for room in 0..model.floors.size {
    model.masonry.push(model.shell(room))
    for other in 0..room {
      for side in Side.all {
        if model.gap(room, side, other) == model.between(room, other) {
          model.masonry.append(model.filling(room, side, other))
        }
      }
    }
  }

  model
}

fn Model.floor_of(self, index: Size) -> Rect {
  room = @plan.rooms[index]
  size = Rect { x: from(0, room.width), y: from(0, room.depth) }
  beside = room.beside else return size
  neighbor = turned(beside.side, @floors[beside.room])
  own = turned(beside.side, size)
  turned_back(beside.side, Rect {
    x: place_along(neighbor.x, own.x.high, beside.position),
    y: from(neighbor.y.high + @between(index, beside.room), own.y.high - own.y.low),
  })
}

// The thicknesses that were listed.
pub fn Model.between(self, a: Size, b: Size) -> Int {
  @plan.walls.exceptions.get(:shared(min(a, b), max(a, b))) else @plan.walls.inside
}

pub fn Model.outside(self, room: Size, side: Side) -> Int {
  @plan.walls.exceptions.get(:outer(room, side)) else @plan.walls.outside
}

fn Model.thinnest(self) -> Int {
  listed: List<Int> = [@plan.walls.outside, @plan.walls.inside]
  (listed + @plan.walls.exceptions.map((_, wall) => Int(wall))).filter(wall => wall > 0).sorted()[0]
}

pub fn Model.shell(self, room: Size) -> Rect {
  Rect { x, y } = @floors[room]
  Rect {
    x: Span { low: x.low - @outside(room, :west), high: x.high + @outside(room, :east) },
    y: Span { low: y.low - @outside(room, :north), high: y.high + @outside(room, :south) },
  }
}

// What two rooms' outside walls leave empty of the wall that they share.
fn Model.filling(self, room: Size, side: Side, other: Size) -> List<Rect> {
  (near, far) = (turned(side, @shell(room)), turned(side, @shell(other)))
  if far.y.low <= near.y.high { return [] }
  x = Span { low: max(near.x.low, far.x.low), high: min(near.x.high, far.x.high) }
  [turned_back(side, Rect { x, y: Span { low: near.y.high, high: far.y.low } })]
}

// How far away another room is, if this side faces it.
fn Model.gap(self, room: Size, side: Side, other: Size) -> Int? {
  (near, far) = (turned(side, @floors[room]), turned(side, @floors[other]))
  if share_a_grain(near.x, far.x) and far.y.low >= near.y.high {
    far.y.low - near.y.high
  } else {
    none
  }
}

// Places along this side of the span such that nothing changes between one and the next.
pub fn Model.probes(self, side: Side, span: Span) -> List<Int> {
  edges = (@floors + @masonry).map(rect => turned(side, rect).x).flat_map(x => [x.low, x.high])
  var places = ([span.low] + edges.filter(at => has_grain(span, at))).sorted()
  places.dedup()
  places
}

// A wall is `buried` where more wall lies against its far side.
pub type Backing = shared(room: Size, depth: Int) | outdoors(depth: Int) | buried

// What a drill would find, if it went through a room's wall at this place.
pub fn Model.backing(self, room: Size, side: Side, at: Int) -> Backing {
  var nearest: (Int, Size)? = none
  for other, floor in @floors {
    if has_grain(turned(side, floor).x, at) and @gap(room, side, other) is some(gap) {
      if nearest is not some((least, _)) or gap < least { nearest = (gap, other) }
    }
  }

  depth = @outside(room, side)
  if nearest is some((gap, other)) {
    if gap == @between(room, other) or gap <= depth + @outside(other, side.opposite()) {
      return :shared(other, gap)
    }
  }

  beyond = turned(side, @floors[room]).y.high + depth
  if @masonry.any(rect => covers(turned(side, rect), at, beyond)) {
    :buried
  } else {
    :outdoors(depth)
  }
}

fn Model.backings(self, room: Size, side: Side) -> List<Backing> {
  @probes(side, turned(side, @floors[room]).x).map(at => @backing(room, side, at))
}

fn corners_of(rect: Rect) -> List<(Int, Int)> {
  [rect.x.low, rect.x.high].flat_map(x => [(x, rect.y.low), (x, rect.y.high)])
}

// Whether two rooms that don't face each other have corners that are too close for any wall.
fn Model.is_pinched(self, a: Size, b: Size) -> Bool {
  if Side.all.any(side => @gap(a, side, b) is not none) { return false }
  corners_of(@floors[a]).any(
    ((x, y)) => corners_of(@floors[b])
      .any(((far_x, far_y)) => (x - far_x).pow(2) + (y - far_y).pow(2) < @thinnest().pow(2))
  ) and not @are_linked(a, b)
}

// Whether one room is open to both of these.
fn Model.are_linked(self, a: Size, b: Size) -> Bool {
  for third in 0..@floors.size {
    if [a, b].all(room => Side.all.any(side => @gap(room, side, third) == 0)) { return true }
  }

  false
}

pub fn Model.has_good_rooms(self) -> Bool {
  for room, floor in @floors {
    if @plan.rooms[room].beside is some(beside) and @gap(beside.room, beside.side, room) is none {
      return false
    }

    for other in 0..room {
      if collide(floor, @floors[other]) or @is_pinched(room, other) { return false }
      for side in Side.all {
        if @gap(room, side, other) is some(gap) and gap < @between(room, other) { return false }
      }
    }
  }

  // Each wall that has a line of its own is somewhere to be found, at that thickness.
  @plan.walls.exceptions.all((wall, thickness) => match wall {
    :outer(room, side) => @backings(room, side).has(:outdoors(thickness))
    :shared(a, b) => Side.all.any(side => @backings(a, side).has(:shared(b, thickness)))
  })
}

// The piece of wall that an opening takes out.
pub data Hole { rect: Rect, is_outside: Bool }

// There's none unless the same kind of wall, at one thickness, runs the opening's whole width.
pub fn Model.hole(self, opening: Opening) -> Hole? {
  floor = turned(opening.side, @floors[opening.room])
  x = place_along(floor.x, opening.width, opening.position)
  if x.low < floor.x.low or x.high > floor.x.high { return none }

  var walls = List<(Int, Bool)>()
  for at in @probes(opening.side, x) {
    match @backing(opening.room, opening.side, at) {
      :shared(_, 0) | :buried => return none
      :shared(_, depth) => walls.push_unique((depth, false))
      :outdoors(depth) => walls.push_unique((depth, true))
    }
  }

  [(depth, is_outside)] = walls else return none
  y = from(floor.y.high, depth)

  // Each jamb is solid for a wall's thickness, unless the wall ends at a room there.
  jambs = Rect { x: from(x.low - @thinnest(), opening.width + 2 * @thinnest()), y }
  for other in @floors.map(other => turned(opening.side, other)) {
    is_at_end = has_grain(other.y, y.low - 1) and has_grain(other.y, y.high)
    if collide(other, jambs) and not is_at_end { return none }
  }

  if opening.kind is :door(hanging) and @hits_wall(opening, hanging, Rect { x, y }) { return none }
  Hole { rect: turned_back(opening.side, Rect { x, y }), is_outside }
}

// Counts the grains out from a door's hinge, both ways. The wall that's nearest to the hinge has to
// begin right at it or at the edge of something, so only those places are tried.
fn Model.hits_wall(self, door: Opening, hanging: Hanging, hole: Rect) -> Bool {
  wall = turned(door.side, @floors[door.room]).x
  hangs_low = match hanging.hinge {
    some(end) => end is :north | :west
    none => hole.x.low - wall.low <= wall.high - hole.x.high
  }

  from_hinge = (@floors + @masonry).map(rect => {
    Rect { x, y } = turned(door.side, rect)
    Rect {
      x: if hangs_low { past(x, hole.x.low) } else { mirrored(past(x, hole.x.high)) },
      y: if hanging.swings_in { mirrored(past(y, hole.y.low)) } else { past(y, hole.y.high) },
    }
  })

  (floors, masonry) = (from_hinge[..@floors.size], from_hinge[@floors.size..])
  reach = from(0, door.width)
  ys = ([0] + from_hinge.flat_map(rect => [rect.y.low, rect.y.high])).filter(
    y => has_grain(reach, y)
  )
  xs = ([0] + from_hinge.flat_map(rect => [rect.x.low, rect.x.high])).filter(
    x => has_grain(reach, x)
  )
  xs.any(
    x => ys.any(
      y => x * x + y * y < door.width * door.width
        and not floors.any(rect => covers(rect, x, y))
        and masonry.any(rect => covers(rect, x, y))
    )
  )
}

fn past(span: Span, start: Int) -> Span { Span { low: span.low - start, high: span.high - start } }

// The holes, as far as the first opening that has to be refused.
pub fn Model.holes(self) -> List<Hole> {
  var holes = List<Hole>()
  for opening in @plan.openings {
    hole = @hole(opening) else break
    if holes.any(other => collide(other.rect, hole.rect)) { break }
    holes.push(hole)
  }

  holes
}

// Two places are in line if they're within 25 mm or an inch.
fn Model.are_in_line(self, a: Int?, b: Int?) -> Bool {
  a is some(near)
    and b is some(far)
    and (near - far).abs() <= if @plan.units == :metric { 25 } else { 16 }
}

// Where the house's outline jogs out of line as it's seen from a side, including its two ends.
pub fn Model.corners(self, side: Side) -> List<Int> {
  masonry = @masonry.map(rect => turned(side, rect))
  edges = masonry.flat_map(rect => [rect.x.low, rect.x.high])
  edges.filter(at => not @are_in_line(front(masonry, at - 1), front(masonry, at)))
}

fn front(masonry: [Rect], at: Int) -> Int? {
  masonry.filter(rect => has_grain(rect.x, at)).map(rect => rect.y.high).max()
}

// The faces of the walls that meet this side, leaving out those that are behind another room or
// its walls.
pub fn Model.faces(self, side: Side) -> List<Int> {
  floors = @floors.map(floor => turned(side, floor))
  var faces = List<Int>()
  for own, floor in floors {
    in_front = List
      .filled_by(floors.size, room => room)
      .filter(room => floors[room].y.high > floor.y.high and not @share_a_front(own, room, side))
      .map(room => turned(side, @shell(room)).x)
    for (face, grain) in [(floor.x.low, floor.x.low - 1), (floor.x.high, floor.x.high)] {
      is_wall = not floors.any(other => covers(other, grain, floor.y.high - 1))
      if is_wall and not in_front.any(x => x.low <= face <= x.high) { faces.push(face) }
    }
  }

  faces
}

// Whether two rooms stand side by side behind one straight outside face. A narrow room's own
// outside wall can be buried in its neighbors', and then it's their outline that counts.
fn Model.share_a_front(self, room: Size, other: Size, side: Side) -> Bool {
  if not side.ends().any(end => @gap(room, end, other) is some(gap) and gap > 0) { return false }
  (own, others) = (turned(side, @shell(room)), turned(side, @shell(other)))
  if @are_in_line(own.y.high, others.y.high) { return true }
  for third in 0..@floors.size {
    if @gap(room, side, third) is not none { return false }
  }

  not @corners(side).any(at => [own.x, others.x].all(x => x.low <= at <= x.high))
}

// Both edges of each outside opening on a side.
pub fn Model.jambs(self, side: Side) -> List<Int> {
  var jambs = List<Int>()
  for i, hole in @holes() {
    x = turned(side, hole.rect).x
    if hole.is_outside and @plan.openings[i].side == side { jambs.extend([x.low, x.high]) }
  }

  jambs
}

// Runs a tape along the wall from each edge of an opening, and keeps the shorter stretch.
pub fn Model.place(self, opening: Opening) -> Span {
  floors = @floors.map(floor => turned(opening.side, floor))
  own = floors[opening.room]
  x = place_along(own.x, opening.width, opening.position)
  var west = x.low, east = x.high
  while is_face(floors, west - 1, own.y.high) { west -= 1 }
  while is_face(floors, east, own.y.high) { east += 1 }
  if east - x.high < x.low - west {
    Span { low: x.high, high: east }
  } else {
    Span { low: west, high: x.low }
  }
}

fn is_face(floors: [Rect], x: Int, y: Int) -> Bool {
  floors.any(floor => covers(floor, x, y - 1)) and not floors.any(floor => covers(floor, x, y))
}
