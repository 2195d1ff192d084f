// Cuts the doors and windows into the walls, and refuses those that don't fit.
import ./geometry { Rect, Side, Span }
import ./houses { House }
import ./plans { Hanging, Opening, Plan, Refusal, Wall }

// `gap` is the piece that's missing from the wall, which is on this `side` of its room.
pub data Cut { name: Text, side: Side, gap: Rect, is_outside: Bool, fitting: Fitting }

pub type Fitting = door(Swing) | window | doorless

// A door sweeps a quarter circle in this square. The hinge is where two of the square's sides meet:
// the one where the door lies when it's `shut`, and the one where it stands when it's `open`.
pub data Swing { square: Rect, shut: Side, open: Side }

pub data Misfit { opening: Opening, reason: Reason }

// These hold the name of the room or the opening that's in the way.
pub type Reason =
  | past_end(wall_length: Int, excess: Int)
  | past_shared_wall(Text)
  | into_wall(Text)
  | no_wall(Text)
  | overlaps(Text)

pub fn Cut.span(self) -> Span { @gap.span(@side.along) }

pub fn swept_squares(cuts: [Cut]) -> List<Rect> {
  cuts.filter_map(cut => if cut.fitting is :door(swing) { swing.square } else { none })
}

spec fn runs_past_end(opening: Opening, wall: Span) -> Bool {
  match opening.position {
    :from(_, distance) => distance < 0 or distance + opening.width > wall.high - wall.low
    :centered => opening.width > wall.high - wall.low
  }
}

pub fn cut_all(plan: Plan, house: House) -> List<Cut> {
  // No plan is accepted with an opening that runs past the end of its wall.
  claim if succeeds {
    every opening in plan.openings {
      not runs_past_end(opening, house.rooms[opening.room].floor.span(opening.side.along))
    }
  }

  var cuts = List<Cut>()
  for opening in plan.openings {
    cut = cut_one(plan, house, opening)
    if cuts.first_where(other => other.gap.overlaps(cut.gap)) is some(other) {
      fail Misfit { opening, reason: :overlaps(other.name) }
    }

    cuts.push(cut)
  }

  cuts
}

fn cut_one(plan: Plan, house: House, opening: Opening) -> Cut {
  side = opening.side
  floor = house.rooms[opening.room].floor
  span = span_in_wall(opening, floor.span(side.along))
  shared_depth = depth_to_neighbor(plan, house, opening, span)
  gap = floor.beyond(side, span, shared_depth else depth_to_outside(house, opening, span))
  fitting: Fitting = match opening.kind {
    :door(hanging) => :door(hang(hanging, side, gap, floor))
    :window => :window
    :doorless => :doorless
  }

  Cut { name: opening.name, side, gap, is_outside: shared_depth is none, fitting }
}

fn span_in_wall(opening: Opening, wall: Span) -> Span {
  // Exactly those that run past an end are refused here, and by name.
  claim fails == runs_past_end(opening, wall)
  claim if fails Misfit { opening: refused, .. } { refused.name == opening.name }
  claim if succeeds {
    wall.low <= result.low and result.low + opening.width == result.high <= wall.high
  }

  span = opening.position.locate(opening.width, wall)
  if not wall.holds(span) {
    excess = wall.including(span).length() - wall.length()
    fail Misfit { opening, reason: :past_end(wall.length(), excess) }
  }

  span
}

// The thickness of the wall between the opening's room and the one behind it, if there is one.
fn depth_to_neighbor(plan: Plan, house: House, opening: Opening, span: Span) -> Int? {
  side = opening.side
  room = house.rooms[opening.room]
  var behind = List<(Int, Size)>()
  for index, other in house.rooms {
    if room.floor.faces(other.floor, side, span) {
      behind.push((room.floor.gap_to(other.floor, side), index))
    }
  }

  (depth, nearest) = try behind.min()
  neighbor = house.rooms[nearest]
  if is_across_a_yard(plan, house, opening, nearest) { return none }
  if depth == 0 { fail Misfit { opening, reason: :no_wall(neighbor.name) } }

  // Several rooms can be behind one opening, if there's no wall between them.
  floors = behind
    .filter(
      ((distance, index)) => distance == depth and not is_across_a_yard(plan, house, opening, index)
    )
    .map(((_, index)) => house.rooms[index].floor.span(side.along))
  if not span.without(floors).is_empty() {
    fail Misfit { opening, reason: :past_shared_wall(neighbor.name) }
  }

  depth
}

// Whether there's open air between the opening's room and another that it faces.
fn is_across_a_yard(plan: Plan, house: House, opening: Opening, other: Size) -> Bool {
  room = house.rooms[opening.room]
  room.shell.gap_to(house.rooms[other].shell, opening.side) > 0
    and room.floor.gap_to(house.rooms[other].floor, opening.side)
      > plan.walls.thickness(Wall.between(opening.room, other))
}

// The thickness of an outside wall. Where a wing meets it, the wing's own wall covers part of it.
fn depth_to_outside(house: House, opening: Opening, span: Span) -> Int {
  side = opening.side
  room = house.rooms[opening.room]
  just_outside = room.shell.beyond(side, span, 1)
  if house.solids.first_where(solid => solid.rect.overlaps(just_outside)) is some(solid) {
    fail Misfit { opening, reason: :into_wall(house.rooms[solid.room].name) }
  }

  (room.shell.edge(side) - room.floor.edge(side)).abs()
}

fn hang(hanging: Hanging, side: Side, gap: Rect, floor: Rect) -> Swing {
  span = gap.span(side.along)
  wall = floor.span(side.along)
  nearer_end = side.ends()[if span.low - wall.low <= wall.high - span.high { 0 } else { 1 }]
  toward = if hanging.swings_in { side.opposite() } else { side }
  Swing {
    square: gap.beyond(toward, span, span.length()),
    shut: toward.opposite(),
    open: hanging.hinge else nearer_end,
  }
}

pub fn Misfit.refusal(self, plan: Plan) -> Refusal {
  room = plan.rooms[@opening.room].name
  trouble = match @reason {
    :past_end(wall_length, excess) =>
      "runs {plan.units.phrase(excess)} past the end of the {@opening.side.name} wall of "
        + "\"{room}\", which is {plan.units.phrase(wall_length)} long"
    :past_shared_wall(other) => "runs past the end of the wall between \"{room}\" and \"{other}\""
    :into_wall(other) => "runs past the end of its outside wall, into a wall of \"{other}\""
    :no_wall(other) => "has no wall to go in, since \"{room}\" is open to \"{other}\" there"
    :overlaps(other) => "overlaps \"{other}\""
  }

  Refusal {
    line: @opening.line,
    message: "{@opening.kind.keyword()} \"{@opening.name}\" {trouble}",
  }
}
