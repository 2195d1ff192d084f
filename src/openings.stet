// Cuts the doors and windows into the walls, and refuses those that don't fit.
import ./geometry { Rect, Side, Span }
import ./houses { House }
import ./plans { Hanging, Kind, Opening, Plan, Refusal, Wall }

// `gap` is the piece that's missing from the wall, which is on this `side` of its room.
pub data Cut { name: Text, side: Side, gap: Rect, is_outside: Bool, fitting: Fitting }

pub type Fitting = Kind<Swing>

// A door sweeps a quarter circle in this square. The hinge is where two of the square's sides meet:
// the one where the door lies when it's `shut`, and the one where it stands when it's `open`.
pub data Swing { square: Rect, shut: Side, open: Side }

pub data Misfit { opening: Opening, reason: Reason }

// These hold the name of the room or the opening that's in the way.
pub type Reason =
  | past_end(wall_length: Int, excess: Int)
  | past_shared_wall(Text)
  | into_wall(Text)
  | too_near(Text)
  | no_wall(Text)
  | overlaps(Text)
  | swings_into_wall

pub fn Cut.span(self) -> Span { @gap.span(@side.along) }

pub fn swept_squares(cuts: [Cut]) -> List<Rect> {
  cuts.filter_map(cut => if cut.fitting is :door(swing) { swing.square } else { none })
}

pub spec fn runs_past_end(opening: Opening, wall: Span) -> Bool {
  match opening.position {
    :from(_, distance) => distance < 0 or distance + opening.width > wall.high - wall.low
    :centered => opening.width > wall.high - wall.low
  }
}

// No opening cuts into a room or into another opening.
pub spec fn are_clear(cuts: [Cut], house: House) -> Bool {
  every i, cut in cuts {
    cut.gap.x.low <= cut.gap.x.high
      and cut.gap.y.low <= cut.gap.y.high
      and (every room in house.rooms { not room.floor.overlaps(cut.gap) })
      and (every earlier in 0..i { not cuts[earlier].gap.overlaps(cut.gap) })
  }
}

// The cut has the listed width, and starts at its room's floor on the listed side.
pub spec fn Cut.is_as_listed(self, opening: Opening, house: House) -> Bool {
  span = @gap.span(opening.side.along)
  @side == opening.side
    and span.high - span.low == opening.width
    and house.rooms.get(opening.room) is some(room)
    and room.floor.span(opening.side.along).holds(span)
    and @gap.edge(opening.side.opposite()) == room.floor.edge(opening.side)
}

// The wall's far side runs the cut's whole width too. Right behind an outside opening there's no
// wall, and behind every grain of any other there's a room.
pub spec fn Cut.comes_out(self, house: House) -> Bool {
  span = @gap.span(@side.along)
  if @is_outside {
    every solid in house.solids { not solid.rect.overlaps(@gap.beyond(@side, span, 1)) }
  } else {
    every grain in span.low..span.high {
      any room in house.rooms {
        room.floor.edge(@side.opposite()) == @gap.edge(@side)
          and room.floor.span(@side.along).has_grain(grain)
      }
    }
  }
}

// A room to one side of the cut still has a wall between them. That leaves out a room that runs on
// past both faces of the cut's wall, since that wall ends at the room, however they're joined.
pub spec fn Cut.spares_rooms_beside(self, house: House, wall: Int) -> Bool {
  (span, depth) = (@gap.span(@side.along), @gap.span(@side.across()))
  every room in house.rooms {
    (along, across) = (room.floor.span(@side.along), room.floor.span(@side.across()))
    across.high <= depth.low
      or depth.high <= across.low
      or (across.low < depth.low and depth.high < across.high)
      or along.high + wall <= span.low
      or span.high + wall <= along.low
  }
}

// Whether the door passes over any of this square of ground, and doesn't just touch it.
spec fn Swing.sweeps(self, x: Int, y: Int) -> Bool {
  @square.has_square(x, y) and @is_in_reach(x, y)
}

spec fn Swing.is_in_reach(self, x: Int, y: Int) -> Bool {
  hinge = @square.corner(@shut, @open)
  (east, south) = (max(x - hinge.x, hinge.x - x - 1), max(y - hinge.y, hinge.y - y - 1))
  radius = @square.x.high - @square.x.low
  east * east + south * south < radius * radius
}

// A door's swing has its width as the radius, and enters no wall.
pub spec fn Cut.can_open(self, house: House) -> Bool {
  span = @gap.span(@side.along)
  if @fitting is :door(swing) {
    swing.square.x.high - swing.square.x.low == span.high - span.low
      and swing.square.y.high - swing.square.y.low == span.high - span.low
      and every x: Int, y: Int { not (swing.sweeps(x, y) and house.is_wall(x, y)) }
  }
}

pub fn cut_all(plan: Plan, house: House) -> List<Cut> {
  // No plan is accepted with an opening that runs past the end of its wall.
  claim if succeeds {
    every opening in plan.openings {
      not runs_past_end(opening, house.rooms[opening.room].floor.span(opening.side.along))
    }
  }

  claim if succeeds {
    result.size == plan.openings.size and every i, cut in result {
      cut.is_as_listed(plan.openings[i], house) and cut.comes_out(house)
    }
  }

  claim if succeeds {
    every cut in result { cut.spares_rooms_beside(house, plan.walls.thinnest()) }
  }

  claim if succeeds {
    every cut in result { cut.can_open(house) }
  }

  claim if succeeds { are_clear(result, house) }
  claim if fails Misfit { opening, .. } { plan.openings.has(opening) }

  var cuts = List<Cut>()
  for opening in plan.openings {
    cut = cut_one(plan, house, opening)
    if cuts.first_where(other => other.gap.overlaps(cut.gap)) is some(other) {
      fail Misfit { opening, reason: :overlaps(other.name) }
    }

    if cut.fitting is :door(swing) and swing.enters_wall(house) {
      fail Misfit { opening, reason: :swings_into_wall }
    }

    cuts.push(cut)
  }

  cuts
}

fn cut_one(plan: Plan, house: House, opening: Opening) -> Cut {
  claim if succeeds { result.is_as_listed(opening, house) }
  claim if succeeds { result.comes_out(house) }
  claim if succeeds { result.spares_rooms_beside(house, plan.walls.thinnest()) }
  claim if succeeds {
    result.gap.x.low <= result.gap.x.high and result.gap.y.low <= result.gap.y.high
  }

  claim if succeeds {
    every room in house.rooms { not room.floor.overlaps(result.gap) }
  }

  side = opening.side
  floor = house.rooms[opening.room].floor
  span = span_in_wall(opening, floor.span(side.along))
  shared_depth = depth_to_neighbor(plan, house, opening, span)
  gap = floor.beyond(side, span, shared_depth else depth_to_outside(house, opening, span))
  check_jambs(plan, house, opening, gap)
  fitting: Fitting = match opening.kind {
    :door(hanging) => :door(hang(hanging, side, gap, floor))
    :window => :window
    :doorless => :doorless
  }

  Cut { name: opening.name, side, gap, is_outside: shared_depth is none, fitting }
}

fn span_in_wall(opening: Opening, wall: Span) -> Span {
  // Exactly those that run past an end are refused here, and by name.
  claim fails == runs_past_end(opening, wall)
  claim if fails Misfit { opening: refused, .. } { refused.name == opening.name }
  claim if succeeds {
    wall.low <= result.low and result.low + opening.width == result.high <= wall.high
  }

  span = opening.position.locate(opening.width, wall)
  if not wall.holds(span) {
    excess = wall.including(span).length() - wall.length()
    fail Misfit { opening, reason: :past_end(wall.length(), excess) }
  }

  span
}

// The thickness of the wall between the opening's room and the one behind it, if there is one.
fn depth_to_neighbor(plan: Plan, house: House, opening: Opening, span: Span) -> Int? {
  proved require span.low < span.high

  // No room is nearer than the far side of the wall, and a shared wall has rooms all along it.
  claim if succeeds {
    own = house.rooms[opening.room]
    wall = result else (own.shell.edge(opening.side) - own.floor.edge(opening.side)).abs()
    wall >= 0 and every other in house.rooms {
      if own.floor.faces(other.floor, opening.side, span) {
        own.floor.gap_to(other.floor, opening.side) >= wall
      }
    }
  }

  claim if succeeds and result is some(wall) {
    every grain in span.low..span.high {
      any other in house.rooms {
        house.rooms[opening.room].floor.gap_to(other.floor, opening.side) == wall
          and other.floor.span(opening.side.along).has_grain(grain)
      }
    }
  }

  side = opening.side
  room = house.rooms[opening.room]
  var behind = List<(Int, Size)>()
  for index, other in house.rooms {
    invariant every (distance, at) in behind {
      at < index and distance >= 0 and distance == room.floor.gap_to(house.rooms[at].floor, side)
    }

    invariant every at in 0..index {
      if room.floor.faces(house.rooms[at].floor, side, span) {
        behind.has((room.floor.gap_to(house.rooms[at].floor, side), at))
      }
    }

    if room.floor.faces(other.floor, side, span) {
      behind.push((room.floor.gap_to(other.floor, side), index))
    }
  }

  (depth, nearest) = try behind.min()
  neighbor = house.rooms[nearest]
  if is_across_a_yard(plan, house, opening, nearest) { return none }
  if depth == 0 { fail Misfit { opening, reason: :no_wall(neighbor.name) } }

  // Several rooms can be behind one opening, if there's no wall between them.
  floors = behind
    .filter(
      ((distance, index)) => distance == depth and not is_across_a_yard(plan, house, opening, index)
    )
    .map(((_, index)) => house.rooms[index].floor.span(side.along))
  if not span.without(floors).is_empty() {
    fail Misfit { opening, reason: :past_shared_wall(neighbor.name) }
  }

  depth
}

// Whether there's open air between the opening's room and another that it faces.
fn is_across_a_yard(plan: Plan, house: House, opening: Opening, other: Size) -> Bool {
  room = house.rooms[opening.room]
  room.shell.gap_to(house.rooms[other].shell, opening.side) > 0
    and room.floor.gap_to(house.rooms[other].floor, opening.side)
      > plan.walls.thickness(Wall.between(opening.room, other))
}

// The thickness of an outside wall. Where a wing meets it, the wing's own wall covers part of it.
fn depth_to_outside(house: House, opening: Opening, span: Span) -> Int {
  side = opening.side
  room = house.rooms[opening.room]
  just_outside = room.shell.beyond(side, span, 1)
  if house.solids.first_where(solid => solid.rect.overlaps(just_outside)) is some(solid) {
    fail Misfit { opening, reason: :into_wall(house.rooms[solid.room].name) }
  }

  (room.shell.edge(side) - room.floor.edge(side)).abs()
}

// A room can be set into a thick wall, so the gap may pass close by one without meeting its floor.
fn check_jambs(plan: Plan, house: House, opening: Opening, gap: Rect) {
  side = opening.side
  wall = plan.walls.thinnest()
  with_jambs = gap.grown(way => if way.along == side.along { 0 } else { wall })
  depth = gap.span(side.across())
  for room in house.rooms {
    across = room.floor.span(side.across())
    wall_ends_here = across.low < depth.low and depth.high < across.high
    if room.floor.overlaps(with_jambs) and not wall_ends_here {
      fail Misfit { opening, reason: :too_near(room.name) }
    }
  }
}

fn hang(hanging: Hanging, side: Side, gap: Rect, floor: Rect) -> Swing {
  span = gap.span(side.along)
  wall = floor.span(side.along)
  nearer_end = side.ends()[if span.low - wall.low <= wall.high - span.high { 0 } else { 1 }]
  toward = if hanging.swings_in { side.opposite() } else { side }
  Swing {
    square: gap.beyond(toward, span, span.length()),
    shut: toward.opposite(),
    open: hanging.hinge else nearer_end,
  }
}

// Nothing differs but perhaps a door's hinge, and if it could open before it still can.
pub spec fn Cut.stands_in_for(self, other: Cut, house: House) -> Bool {
  has_same_fitting = if @fitting is :door(swing) and other.fitting is :door(was) {
    swing.square == was.square and swing.shut == was.shut
  } else {
    @fitting == other.fitting
  }

  has_same_fitting
    and self == Cut { ..other, fitting: @fitting }
    and if other.can_open(house) { @can_open(house) }
}

// The same door with its hinge at this end, unless it would then swing into a wall.
pub fn Cut.hung_at(self, end: Side, house: House) -> Cut {
  claim result.stands_in_for(self, house)

  :door(swing) = @fitting else return self
  rehung = Swing { ..swing, open: end }
  if rehung.enters_wall(house) { self } else { Cut { ..self, fitting: :door(rehung) } }
}

fn Swing.enters_wall(self, house: House) -> Bool {
  claim result == any x: Int, y: Int { @sweeps(x, y) and house.is_wall(x, y) }

  for wall in house.walls_in(@square) {
    if @reaches(wall) { return true }
  }

  false
}

// Whether any of a rectangle is nearer to the hinge than the door is wide.
fn Swing.reaches(self, rect: Rect) -> Bool {
  proved require rect.has_area()
  claim every x: Int, y: Int {
    if rect.has_square(x, y) and @is_in_reach(x, y) { result }
  }

  claim if result {
    any x: Int, y: Int { rect.has_square(x, y) and @is_in_reach(x, y) }
  }

  hinge = @square.corner(@shut, @open)
  (east, south) = (rect.x.distance_to(hinge.x), rect.y.distance_to(hinge.y))
  radius = @square.x.length()
  prove every x: Int, y: Int {
    if rect.has_square(x, y) and @is_in_reach(x, y) {
      east * east + south * south < radius * radius
    }
  }

  // This square of the rectangle is the nearest to the hinge.
  spec x = max(rect.x.low, min(hinge.x, rect.x.high - 1))
  spec y = max(rect.y.low, min(hinge.y, rect.y.high - 1))
  prove rect.has_square(x, y)
    and @is_in_reach(x, y) == (east * east + south * south < radius * radius)
  east * east + south * south < radius * radius
}

pub fn Misfit.refusal(self, plan: Plan) -> Refusal {
  room = plan.rooms[@opening.room].name
  trouble = match @reason {
    :past_end(wall_length, excess) =>
      "runs {plan.units.phrase(excess)} past the end of the {@opening.side.name} wall of "
        + "\"{room}\", which is {plan.units.phrase(wall_length)} long"
    :past_shared_wall(other) => "runs past the end of the wall between \"{room}\" and \"{other}\""
    :into_wall(other) => "runs past the end of its outside wall, into a wall of \"{other}\""
    :too_near(other) => "cuts into a wall of \"{other}\""
    :no_wall(other) => "has no wall to go in, since \"{room}\" is open to \"{other}\" there"
    :overlaps(other) => "overlaps \"{other}\""
    :swings_into_wall => "would swing into a wall, so try changing its `swing` or `hinge`"
  }

  Refusal {
    line: @opening.line,
    message: "{@opening.kind.keyword()} \"{@opening.name}\" {trouble}",
  }
}
