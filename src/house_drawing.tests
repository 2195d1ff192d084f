// These tests measure the house in the finished SVG, and compare it with the plan and its model.
import ./geometry { Point, Rect, Side, Span }
import ./lengths { Units }
import ./model { covers, has_grain, model_of, turned, turned_back }
import ./plans { Hanging, Opening }
import ./remodel_model { line_up_models }
import ./ruler { is_to_scale }
import ./samples { printed, random_plan, random_remodel }
import ./sheets { Paper }

test "each room is drawn and labeled at its listed size" (seed: u32, units: Units, paper: Paper) {
  plan = random_plan(seed, units)
  (sheet, rule) = printed(plan, paper)
  floors = rule.boxes(sheet.house(), "floor")[..plan.rooms.size]
  expect floors == model_of(plan).floors
  unmoved = sheet.unmoved()
  for i, room in plan.rooms {
    expect floors[i].x.length() == room.width and floors[i].y.length() == room.depth
    expect not floors[..i].any(other => other.overlaps(floors[i]))

    floor = sheet.house().boxes("floor")[i]
    label = "{room.name} {units.figure(room.width)} × {units.figure(room.depth)}"
    lines = unmoved.filter(text => floor.holds(text.bounds()))
    expect lines.map(line => line.text).join(" ").contains(label)
      != sheet.pointed_from(floor).has(label)
  }
}

// How far a drill goes through these pieces of wall, if it starts at a place and goes up y.
fn drilled(pieces: [Rect], x: Int, start: Int) -> Int {
  var y = start
  while pieces.first_where(piece => covers(piece, x, y)) is some(piece) { y = piece.y.high }
  y - start
}

test "each wall is as thick as it was listed, apart from its openings" (seed: u32, units: Units) {
  plan = random_plan(seed, units)
  model = model_of(plan)
  (sheet, rule) = printed(plan, :a3)
  for side in Side.all {
    pieces = rule.boxes(sheet.house(), "wall").map(piece => turned(side, piece))
    holes = model.holes().map(hole => turned(side, hole.rect))
    edges = (pieces + holes).flat_map(rect => [rect.x.low, rect.x.high])
    for room in 0..plan.rooms.size {
      floor = turned(side, model.floors[room])
      for at in Set.of(model.probes(side, floor.x) + edges.filter(x => has_grain(floor.x, x))) {
        // An opening in the next wall may take a bite out of this one's far side.
        depth = drilled(pieces, at, floor.y.high)
        if holes.any(hole => covers(hole, at, floor.y.high + depth)) { continue }
        match model.backing(room, side, at) {
          :shared(other, gap) => expect depth == gap >= model.between(room, other)
          :outdoors(_) => expect depth == model.outside(room, side)
          :buried => expect depth > model.outside(room, side)
        }
      }
    }
  }
}

fn stops(spans: [Span]) -> List<Int> {
  var places = spans.flat_map(span => [span.low, span.high]).sorted()
  places.dedup()
  places
}

// The parts of one upright line that are in a solid and in no hole.
fn cross_section(x: Int, solids: [Rect], holes: [Rect]) -> List<Span> {
  crossed = (solids + holes).filter(rect => has_grain(rect.x, x))
  var runs = List<Span>()
  places = stops(crossed.map(rect => rect.y))
  for i in 1..places.size {
    (low, high) = (places[i - 1], places[i])
    if not solids.any(rect => covers(rect, x, low)) { continue }
    if holes.any(rect => covers(rect, x, low)) { continue }
    if runs.last()?.high == low {
      runs[runs.size - 1].high = high
    } else {
      runs.push(Span { low, high })
    }
  }

  runs
}

test "wall is drawn and outlined just where the model has it" (seed: u32, units: Units) {
  plan = random_plan(seed, units)
  model = model_of(plan)
  (sheet, rule) = printed(plan, :a3)
  for side in [Side.south, :east] {
    pieces = rule.boxes(sheet.house(), "wall").map(rect => turned(side, rect))
    outline = rule.boxes(sheet.house(), "outline").map(rect => turned(side, rect))
    masonry = model.masonry.map(rect => turned(side, rect))
    clear = (model.floors + model.holes().map(hole => hole.rect)).map(rect => turned(side, rect))
    for x in stops((pieces + outline + masonry + clear).map(rect => rect.x)) {
      expected = cross_section(x, masonry, clear)
      expect cross_section(x, pieces, []) == expected
      expect outline.filter(edge => has_grain(edge.x, x)).map(edge => edge.y.low).sorted()
        == stops(expected)
    }
  }
}

fn spot(side: Side, along: Int, out: Int) -> Point {
  rect = turned_back(side, Rect { x: Span.at(along), y: Span.at(out) })
  Point { x: rect.x.low, y: rect.y.low }
}

// Where a door's hinge is, and where its other edge is when it's shut and when it's open.
fn door_points(door: Opening, hanging: Hanging, floor: Rect, hole: Rect) -> (Point, Point, Point) {
  wall = turned(door.side, floor).x
  Rect { x, y } = turned(door.side, hole)
  hangs_low = match hanging.hinge {
    some(end) => end is :north | :west
    none => x.low - wall.low <= wall.high - x.high
  }

  (hinge, latch) = if hangs_low { (x.low, x.high) } else { (x.high, x.low) }
  (shut, open) = if hanging.swings_in {
    (y.low, y.low - door.width)
  } else {
    (y.high, y.high + door.width)
  }

  (spot(door.side, hinge, shut), spot(door.side, latch, shut), spot(door.side, hinge, open))
}

test "openings and swings are drawn where they were listed" (
  seed: u32,
  units: Units,
  paper: Paper,
) {
  plan = random_plan(seed, units)
  model = model_of(plan)
  holes = model.holes().map(hole => hole.rect)
  (sheet, rule) = printed(plan, paper)
  house = sheet.house()
  expect rule.boxes(house, "floor")[plan.rooms.size..] == holes

  var windows = List<Rect>(), doors = 0
  for i, opening in plan.openings {
    expect holes[i].span(opening.side.along).length() == opening.width
    match opening.kind {
      :window => windows.push(holes[i])
      :doorless => expect rule.boxes(house, "threshold").has(holes[i].border(opening.side))
      :door(hanging) => {
        (hinge, shut, open) = door_points(opening, hanging, model.floors[opening.room], holes[i])
        expect house.runs("leaf")[doors].map(end => rule.point(end)) == [hinge, open]
        arc = house.arcs[doors]
        expect (rule.point(arc.from), rule.point(arc.to)) == (shut, open)
        expect is_to_scale(arc.radius, opening.width, units, rule.ratio)

        // A quarter turn clockwise takes east to south.
        turned_clockwise = Point {
          x: hinge.x - (shut.y - hinge.y),
          y: hinge.y + (shut.x - hinge.x),
        }

        expect arc.is_clockwise == (open == turned_clockwise)
        doors += 1
      }
    }
  }

  expect rule.boxes(house, "window") == windows
  expect house.arcs.size == doors and house.runs("leaf").size == doors
}

test "a remodel's doors hang where the model has them" (seed: u32, units: Units) {
  (old_plan, plan) = random_remodel(seed, units)
  (_, now) = line_up_models(old_plan, plan)
  (sheet, rule) = printed(plan, :a1, old_plan)
  var leaves = List<List<Point>>()
  for i, door in now.model.plan.openings {
    :door(hanging) = door.kind else continue
    (hinge, _, open) = door_points(door, hanging, now.model.floors[door.room], now.holes[i])
    leaves.push([hinge, open])
  }

  expect sheet.house().runs("leaf").map(run => run.map(end => rule.point(end))) == leaves
}
