import ./lengths { Units }
import ./samples { built, hall_with, random_house }

fn measured(lines: [Str], side: Side) -> List<List<Int>> {
  sample = built(hall_with(lines))
  rows_along(sample.house, sample.cuts, side).map(row => row.spans.map(span => span.length()))
}

test "a side has rows for its openings, its walls and its overall length" {
  lines = [
    "room Den 2m x 3m east of Hall",
    "window W 1200mm north of Hall 500mm from west",
    "door D 800mm east of Hall centered",
  ]
  expect measured(lines, :north) == [[800, 1200, 4700], [300, 4000, 100, 2000, 300], [6700]]
  expect measured(lines, :east) == [[3600], [300, 3000, 300], [3600]]
}

test "a side measures the walls that can be seen from it" {
  lines = ["room Den 2m x 1m south of Hall"]
  expect measured(lines, :north)[1] == [300, 4000, 300]
  expect measured(lines, :south)[1] == [300, 2000, 300, 1700, 300]
  expect measured(lines, :west)[1] == [300, 3000, 100, 1000, 300]
}

test "there's no mark where there's no wall" {
  lines = ["room Den 2m x 3m east of Hall", "wall between Hall and Den none"]
  expect measured(lines, :north)[1] == [300, 6000, 300]
}

test "every row runs unbroken from one end to the other" (seed: u32, units: Units, side: Side) {
  sample = random_house(seed, units)
  whole = sample.house.bounds().span(side.along)
  for row in rows_along(sample.house, sample.cuts, side) {
    var places = row.marks.map(mark => mark.at)
    places.dedup()
    expect places == [whole.low] + row.spans.map(span => span.high)
    expect places == row.spans.map(span => span.low) + [whole.high]
  }
}
