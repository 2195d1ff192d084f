import ./lengths { Units }
import ./model { model_of, turned }
import ./plans { Plan }
import ./reading { read_plan }
import ./samples { hall_with, random_building }

fn measured(lines: [Str], side: Side) -> List<List<Int>> {
  building = buildings.build(hall_with(lines))
  rows_along(building, side, :metric).map(row => row.spans.map(span => span.length()))
}

test "a side has rows for its openings, its walls and its overall length" {
  lines = [
    "room Den 2m x 3m east of Hall",
    "window W 1200mm north of Hall 500mm from west",
    "door D 800mm east of Hall centered",
  ]
  expect measured(lines, :north) == [[800, 1200, 4700], [300, 4000, 100, 2000, 300], [6700]]
  expect measured(lines, :east) == [[3600], [300, 3000, 300], [3600]]
}

test "a side measures the walls that can be seen from it" {
  lines = ["room Den 2m x 1m south of Hall"]
  expect measured(lines, :north)[1] == [300, 4000, 300]
  expect measured(lines, :south)[1] == [300, 2000, 300, 1700, 300]
  expect measured(lines, :west)[1] == [300, 3000, 100, 1000, 300]
}

test "there's no mark where there's no wall" {
  lines = ["room Den 2m x 3m east of Hall", "wall between Hall and Den none"]
  expect measured(lines, :north)[1] == [300, 6000, 300]
}

test "a jog of more than 25 mm is marked, in place of the face that's behind it" {
  expect measured(["room Den 2m x 3025mm east of Hall"], :south)[1] == [300, 4000, 100, 2000, 300]
  expect measured(["room Den 2m x 3026mm east of Hall"], :south)[1] == [300, 3800, 300, 2000, 300]
}

test "a partition in a back room isn't marked, however straight the front is" {
  lines = [
    "room Den 2m x 3m east of Hall",
    "room Back 4050mm x 2m south of Hall",
    "room Store 1950mm x 2m east of Back",
  ]
  expect measured(lines, :north)[1] == [300, 4000, 100, 2000, 300]
}

test "every row runs unbroken from one end to the other" (seed: u32, units: Units, side: Side) {
  building = random_building(seed, units)
  whole = building.house.bounds().span(side.along)
  for row in rows_along(building, side, units) {
    var places = row.marks.map(mark => mark.at)
    places.dedup()
    expect places == [whole.low] + row.spans.map(span => span.high)
    expect places == row.spans.map(span => span.low) + [whole.high]
  }
}

// One room of a terrace. Its outside face is some way ahead of the last room's, or behind it.
data Bay { shift: Shift, is_behind: Bool, wall: OutsideWall }
type Shift = nothing | least | limit | past_limit | far

// A room that's `buried` is so narrow that its neighbors' outside walls meet in front of it.
type OutsideWall = usual | thick | thin | buried

fn terrace(bays: [Bay], units: Units, side: Side) -> Plan {
  limit = if units == :metric { 25 } else { 16 }
  var text = "walls outside {units.as_typed(300)} inside {units.as_typed(100)}\n", front = 4000
  for i, bay in bays {
    front += (if bay.is_behind { -1 } else { 1 }) * match bay.shift {
      :nothing => 0
      :least => 1
      :limit => limit
      :past_limit => limit + 1
      :far => 400
    }

    (width, wall, recess) = match bay.wall {
      :usual => (3000, 300, 0)
      :thick => (3000, 450, 0)
      :thin => (3000, 200, 0)
      :buried => (350, 300, 150)
    }

    size = [width, front - wall - recess].map(grains => units.as_typed(grains))
    place = "{side.ends()[1].name} of R{i - 1} flush {side.opposite().name}"
    text += "room R{i} {(if side.along == :x { size } else { size.reversed() }).join(" x ")} "
      + "{if i == 0 { "" } else { place }}\n"
    if wall != 300 { text += "wall {side.name} of R{i} {units.as_typed(wall)}\n" }
  }

  read_plan(text)
}

test "behind a straight face a partition is marked, and so is just a large jog" (
  bays: [Bay; 5],
  units: Units,
  side: Side,
) {
  plan = terrace(bays, units, side)
  row = rows_along(buildings.build(plan), side, units)[1]
  ticks = [row.spans[0].low] + row.spans.map(span => span.high)
  model = model_of(plan)
  corners = model.corners(side)
  rooms = model.floors.map(floor => turned(side, floor).x)
  expect corners.all(corner => ticks.has(corner))
  expect ticks.all(tick => corners.has(tick) or rooms.any(x => tick == x.low or tick == x.high))

  // Each room's outside wall reaches 300 past its face, so that's as far off as its jog can be.
  for i in 1..rooms.size {
    (near, far) = (rooms[i - 1].high, rooms[i].low)
    if not corners.any(corner => far - 300 <= corner <= near + 300) {
      expect ticks.has(near) and ticks.has(far)
    }
  }
}
