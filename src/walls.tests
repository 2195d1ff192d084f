import ./geometry { Side }
import ./lengths { Units }
import ./samples { hall_with, random_building }

fn area(rect: Rect) -> Int { rect.x.length() * rect.y.length() }

fn wall_area_in(shape: Shape, rect: Rect) -> Int {
  shape.pieces
    .filter(piece => piece.overlaps(rect))
    .sum(piece => area(Rect { x: piece.x.common(rect.x), y: piece.y.common(rect.y) }))
}

test "the walls of two rooms join with no seams" {
  building = buildings.build(hall_with([
    "room Den 2m x 3m east of Hall",
    "door D 800mm west of Den centered",
  ]))
  shape = join(building)
  expect shape.pieces.sum(area) == 6700 * 3600 - 6000 * 3000 - 800 * 100

  // The outline goes around the house and each room, and turns in at the door's two jambs.
  expect shape.edges.sum(edge => edge.x.length() + edge.y.length())
    == 20_600 + 14_000 + 10_000 - 2 * 800 + 2 * 100
}

test "walls close around every room, apart from its openings" (seed: u32, units: Units) {
  building = random_building(seed, units)
  shape = join(building)
  clear = building.house.rooms.map(room => room.floor) + building.cuts.map(cut => cut.gap)
  for rect in clear { expect wall_area_in(shape, rect) == 0 }
  for room in building.house.rooms {
    for side in Side.all {
      border = room.floor.beyond(side, room.floor.span(side.along), 1)
      ways_out = clear.filter(rect => rect.overlaps(border)).map(rect => rect.span(side.along))
      for closed in border.span(side.along).without(ways_out) {
        expect wall_area_in(shape, room.floor.beyond(side, closed, 1)) == closed.length()
      }
    }
  }
}

test "no opening leads into a wall" (seed: u32, units: Units) {
  building = random_building(seed, units)
  uncut = join(building.uncut())
  for cut in building.cuts {
    expect wall_area_in(uncut, cut.gap) == area(cut.gap)
    for side in [cut.side, cut.side.opposite()] {
      expect wall_area_in(uncut, cut.gap.beyond(side, cut.span(), 1)) == 0
    }
  }
}

test "every edge has wall on just one side of it" (seed: u32, units: Units) {
  building = random_building(seed, units)
  shape = join(building)
  for edge in shape.edges {
    side = if edge.y.length() == 0 { Side.north } else { Side.west }
    span = edge.span(side.along)
    areas = [side, side.opposite()].map(way => wall_area_in(shape, edge.beyond(way, span, 1)))
    expect areas.sorted() == [0, span.length()]
  }
}
