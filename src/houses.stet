// Puts each room on the ground, and works out where there's wall.
import ./geometry { Point, Rect, Side, Span, cover, is_smallest_around }
import ./plans { Plan, Refusal, Room, Wall }

// The shell is the floor with its outside walls around it. The house's walls are whatever part of
// the shells isn't some room's floor, which is how they come to join.
pub data PlacedRoom { name: Text, floor: Rect, shell: Rect }

// A block of wall before the floors are cut out of it, and the room that it belongs to.
pub data Solid { room: Size, rect: Rect }

pub type House { pub readonly rooms: List<PlacedRoom>, pub readonly solids: List<Solid> }
  // Every room has some floor, inside its shell, and no two rooms overlap.
  claim every room in @rooms { room.floor.has_area() and room.shell.holds(room.floor) }
  claim every later in 0..@rooms.size {
    every earlier in 0..later { not @rooms[earlier].floor.overlaps(@rooms[later].floor) }
  }

// A square of ground is one grain each way, and is named by its northwest corner.
pub spec fn House.is_floor(self, x: Int, y: Int) -> Bool {
  any room in @rooms { room.floor.has_square(x, y) }
}

// No opening has been cut yet, so the place for a door or a window counts as wall.
pub spec fn House.is_wall(self, x: Int, y: Int) -> Bool {
  (any solid in @solids { solid.rect.has_square(x, y) }) and not @is_floor(x, y)
}

// Each room has wall of its listed outside thickness all around it, until floors and openings are
// cut out of that. No room that it faces is nearer than their wall is thick, and there's space for
// a wall at its corners too.
pub spec fn House.has_listed_walls(self, plan: Plan) -> Bool {
  every i, room in @rooms {
    is_shell(plan, i, room) and @solids.has(Solid { room: i, rect: room.shell })
  }
    and leave_space_for_walls(plan, @rooms)
    and leave_space_at_corners(@rooms, plan.walls.thinnest())
}

spec fn leave_space_for_walls(plan: Plan, rooms: [PlacedRoom]) -> Bool {
  every later, room in rooms {
    every earlier in 0..later {
      are_apart(room.floor, rooms[earlier].floor, plan.walls.thickness(:shared(earlier, later)))
    }
  }
}

spec fn are_apart(a: Rect, b: Rect, wall: Int) -> Bool {
  (if a.x.overlaps(b.x) { a.y.high + wall <= b.y.low or b.y.high + wall <= a.y.low })
    and (if a.y.overlaps(b.y) { a.x.high + wall <= b.x.low or b.x.high + wall <= a.x.low })
}

// Rooms that lie corner to corner are a wall apart, unless a third room's floor links the corners.
spec fn leave_space_at_corners(rooms: [PlacedRoom], wall: Int) -> Bool {
  every later in 0..rooms.size {
    every earlier in 0..later {
      (a, b) = (rooms[later].floor, rooms[earlier].floor)
      (x_low, x_high) = (min(a.x.high, b.x.high), max(a.x.low, b.x.low))
      (y_low, y_high) = (min(a.y.high, b.y.high), max(a.y.low, b.y.low))
      (x, y) = (x_high - x_low, y_high - y_low)
      if 0 <= x < wall and 0 <= y < wall and x * x + y * y < wall * wall {
        any third, room in rooms {
          third != later
            and third != earlier
            and room.floor.x.low <= x_low
            and x_high <= room.floor.x.high
            and room.floor.y.low <= y_low
            and y_high <= room.floor.y.high
        }
      }
    }
  }
}

spec fn is_shell(plan: Plan, index: Size, room: PlacedRoom) -> Bool {
  room.floor.x.low - room.shell.x.low == plan.walls.thickness(:outer(index, :west))
    and room.shell.x.high - room.floor.x.high == plan.walls.thickness(:outer(index, :east))
    and room.floor.y.low - room.shell.y.low == plan.walls.thickness(:outer(index, :north))
    and room.shell.y.high - room.floor.y.high == plan.walls.thickness(:outer(index, :south))
}

pub fn build(plan: Plan) -> House {
  // Every room has the size that was listed for it.
  claim if succeeds {
    result.rooms.size == plan.rooms.size and every i, room in result.rooms {
      room.floor.x.high - room.floor.x.low == plan.rooms[i].width
        and room.floor.y.high - room.floor.y.low == plan.rooms[i].depth
    }
  }

  claim if succeeds { result.has_listed_walls(plan) }

  var rooms = List<PlacedRoom>()
  for index, room in plan.rooms {
    invariant rooms.size == index and every i, placed in rooms { is_shell(plan, i, placed) }

    floor = place_floor(plan, room, rooms)
    if rooms.first_where(other => other.floor.overlaps(floor)) is some(other) {
      fail refusal(room, "overlaps \"{other.name}\"")
    }

    shell = floor.grown(side => plan.walls.thickness(:outer(index, side)))
    rooms.push(PlacedRoom { name: room.name, floor, shell })
  }

  solids = join_walls(plan, rooms)
  check_corners(plan, rooms)
  house = House { rooms, solids }
  for wall, _ in plan.walls.exceptions { check_exception(plan, house, wall) }
  house
}

fn refusal(room: Room, trouble: Str) -> Refusal {
  Refusal { line: room.line, message: "room \"{room.name}\" {trouble}" }
}

fn place_floor(plan: Plan, room: Room, earlier: [PlacedRoom]) -> Rect {
  beside = room.beside
    else return Rect { x: Span { low: 0, high: room.width }, y: Span { low: 0, high: room.depth } }

  side = beside.side
  neighbor = earlier[beside.room]
  wall = neighbor.floor.span(side.along)
  along = beside.position.locate(room.extent(side.along), wall)
  if not along.overlaps(wall) {
    fail refusal(room, "misses the {side.name} wall of \"{neighbor.name}\"")
  }

  thickness = plan.walls.thickness(Wall.between(beside.room, earlier.size))
  near = neighbor.floor.edge(side) + side.outward * thickness
  Rect.on(side.along, along, Span.between(near, near + side.outward * room.extent(side.across())))
}

fn join_walls(plan: Plan, rooms: [PlacedRoom]) -> List<Solid> {
  proved require every room in rooms { room.floor.has_area() }
  proved require every later in 0..rooms.size {
    every earlier in 0..later { not rooms[earlier].floor.overlaps(rooms[later].floor) }
  }

  claim if succeeds {
    every i, room in rooms { result.has(Solid { room: i, rect: room.shell }) }
  }

  claim if succeeds { leave_space_for_walls(plan, rooms) }

  var solids = List<Solid>()
  for later, room in rooms {
    solids.push(Solid { room: later, rect: room.shell })
    for earlier, other in rooms[..later] {
      side = facing_side(room.floor, other.floor) else continue
      gap = room.floor.gap_to(other.floor, side)
      thickness = plan.walls.thickness(:shared(earlier, later))
      if gap < thickness { fail wrong_gap(plan, earlier, later, gap) }

      // The two shells fill a shared wall, unless it's thicker than both of them together.
      shortfall = room.shell.gap_to(other.shell, side)
      if gap == thickness and shortfall > 0 {
        along = room.shell.span(side.along).common(other.shell.span(side.along))
        solids.push(Solid { room: later, rect: room.shell.beyond(side, along, shortfall) })
      }
    }
  }

  solids
}

// Rooms that don't face each other can still pinch off the wall between their corners.
fn check_corners(plan: Plan, rooms: [PlacedRoom]) {
  claim if succeeds { leave_space_at_corners(rooms, plan.walls.thinnest()) }

  wall = plan.walls.thinnest()
  for later, room in rooms {
    for earlier, other in rooms[..later] {
      neck = Rect { x: room.floor.x.gap(other.floor.x), y: room.floor.y.gap(other.floor.y) }
      (x, y) = (neck.x.length(), neck.y.length())
      is_pinched = 0 <= x < wall and 0 <= y < wall and x * x + y * y < wall * wall
      if is_pinched and not is_in_third_room(neck, rooms, later, earlier) {
        fail refusal(
          plan.rooms[later],
          "is too near a corner of \"{other.name}\" for a wall to go between them",
        )
      }
    }
  }
}

// That's so where an open space turns a corner.
fn is_in_third_room(neck: Rect, rooms: [PlacedRoom], first: Size, second: Size) -> Bool {
  for i, room in rooms {
    if i != first and i != second and room.floor.holds(neck) { return true }
  }

  false
}

// The side of `floor` that looks straight at some of `other`, however far away that is.
fn facing_side(floor: Rect, other: Rect) -> Side? {
  Side.all.first_where(side => floor.faces(other, side, floor.span(side.along)))
}

// A wall that was given its own thickness has to exist, or the drawing would quietly ignore it.
fn check_exception(plan: Plan, house: House, wall: Wall) {
  match wall {
    :shared(earlier, later) => {
      other = house.rooms[earlier]
      gap = house.gap_between(house.rooms[later].floor, other.floor)
        else fail refusal(plan.rooms[later], "shares no wall with \"{other.name}\"")
      if gap != plan.walls.thickness(wall) { fail wrong_gap(plan, earlier, later, gap) }
    }
    :outer(index, side) => if not house.has_outside_wall(house.rooms[index], side) {
      fail refusal(
        plan.rooms[index],
        "has no outside wall to the {side.name}, so use `wall between`",
      )
    }
  }
}

// How far apart two floors are, if they face each other anywhere with no other room in the way.
fn House.gap_between(self, floor: Rect, other: Rect) -> Int? {
  side = try facing_side(floor, other)
  gap = floor.gap_to(other, side)
  along = floor.span(side.along).common(other.span(side.along))
  in_the_way = @floors_in(floor.beyond(side, along, gap)).map(rect => rect.span(side.along))
  if along.without(in_the_way).is_empty() { none } else { gap }
}

// Whether any of this side has open air right behind the room's own outside wall.
fn House.has_outside_wall(self, room: PlacedRoom, side: Side) -> Bool {
  along = room.floor.span(side.along)
  just_outside = room.shell.beyond(side, along, 1)
  in_the_way = @floors_in(just_outside.including(room.floor.border(side)))
    + @solids.map(solid => solid.rect).filter(rect => rect.overlaps(just_outside))
  not along.without(in_the_way.map(rect => rect.span(side.along))).is_empty()
}

pub fn House.floors_in(self, area: Rect) -> List<Rect> {
  @rooms.map(room => room.floor).filter(floor => floor.overlaps(area))
}

// Pieces that cover just the wall that's in an area. They may overlap.
pub fn House.walls_in(self, area: Rect) -> List<Rect> {
  claim every x: Int, y: Int {
    cover(result, x, y) == (area.has_square(x, y) and @is_wall(x, y))
  }

  claim every piece in result { piece.has_area() }

  floors = @floors_in(area)
  var pieces = List<Rect>()
  for i, solid in @solids {
    invariant every x: Int, y: Int {
      cover(pieces, x, y)
        == (area.has_square(x, y)
          and not @is_floor(x, y)
          and any done in @solids[..i] { done.rect.has_square(x, y) })
    }

    if solid.rect.overlaps(area) { pieces.append(solid.rect.common(area).without(floors)) }
  }

  pieces
}

fn wrong_gap(plan: Plan, earlier: Size, later: Size, gap: Int) -> Refusal {
  thickness = plan.walls.thickness(:shared(earlier, later))
  wall = if thickness == 0 { "no wall" } else { "a wall of {plan.units.phrase(thickness)}" }
  other = plan.rooms[earlier].name
  refusal(
    plan.rooms[later],
    "is {plan.units.phrase(gap)} from \"{other}\", but they have {wall} between them",
  )
}

pub fn House.bounds(self) -> Rect {
  claim is_smallest_around(result, @solids.map(solid => solid.rect))

  Rect.around(@solids.map(solid => solid.rect))
}

pub fn House.shifted(self, shift: Point) -> House {
  House {
    rooms: @rooms.map(room => PlacedRoom {
      name: room.name,
      floor: room.floor.shifted(shift),
      shell: room.shell.shifted(shift),
    }),
    solids: @solids.map(solid => Solid { ..solid, rect: solid.rect.shifted(shift) }),
  }
}
