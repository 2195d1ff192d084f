import ./samples { hall_with, random_building, rect }

fn lines_of(lines: [Str]) -> List<Rect?> {
  building = buildings.build(hall_with(lines))
  lay_out(building, Scale { units: :metric, ratio: 100 }).map(place => place?.line().bounds())
}

test "just an inside opening that's away from its corner has a line, which is in its own room" {
  expect lines_of([
    "room Den 4m x 2m south of Hall",
    "window Outside 1m north of Hall centered",
    "opening Flush 1m south of Hall flush west",
    "opening Away 1m north of Den 500mm from east",
  ]) == [none, none, rect(35_000, 32_000, 40_000, 32_000)]
}

test "lines to one corner are stacked, and close up in a shallow room" {
  (depth, near, far) = each(("2m", 32_000, 35_200), ("300mm", 31_500, 32_000))
  expect lines_of([
    "room Den 4m x {depth} south of Hall",
    "opening Far 500mm north of Den 1m from west",
    "opening Near 500mm north of Den 200mm from west",
  ]) == [rect(0, far, 10_000, far), rect(0, near, 2000, near)]
}

test "every line is on the floor, and none runs along another" (seed: u32, scale: Scale) {
  building = random_building(seed, scale.units)
  floors = building.house.rooms.map(room => scale.rect(room.floor))
  laid_out = lay_out(building, scale).filter_map(place => place)
  for i, place in laid_out {
    (along, across) = (place.side.along, place.side.across())
    line = place.line().bounds()
    under = floors.filter(floor => floor.span(across).overlaps(line.span(across)))
    expect line.span(along).without(under.map(floor => floor.span(along))).is_empty()
    for other in laid_out[..i].map(other => other.line().bounds()) {
      expect other.span(across) != line.span(across)
        or not other.span(along).overlaps(line.span(along))
    }
  }
}
