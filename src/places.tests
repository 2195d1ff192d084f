import ./lengths { Units }
import ./model { model_of }
import ./samples { hall_with, random_plan }
import ./buildings

// The place of the last opening that's listed.
fn place_of(lines: [Str]) -> (Int, Int) {
  building = buildings.build(hall_with(lines))
  place = to_nearer_corner(building.cuts[building.cuts.size - 1], building.house)
  (place.low, place.high)
}

const den = "room Den 4m x 2m south of Hall"

test "a place runs to the nearer corner, and north or west wins a tie" {
  expect place_of([den, "opening O 1m south of Hall 1501mm from west"]) == (2501, 4000)
  expect place_of([den, "opening O 1m south of Hall centered"]) == (0, 1500)
  expect place_of(["room Den 2m x 3m east of Hall", "window W 1m west of Den centered"])
    == (0, 1000)
  expect place_of([den, "opening O 1m south of Hall flush east"]) == (4000, 4000)
}

test "a place is measured in the room that the opening is listed in" {
  closet = "room Closet 1m x 1m south of Hall 1m from west"
  expect place_of([closet, "opening O 800mm north of Closet centered"]) == (1000, 1100)
  expect place_of([closet, "opening O 800mm south of Hall 1100mm from west"]) == (0, 1100)
}

test "a place runs on into an open room, just as far as the face does" {
  back = "room Den 3m x 2m south of Hall 100mm from west"
  open = "wall between Hall and Nook none"
  hatch = "opening O 1m south of Hall 100mm from west"
  expect place_of([back, "room Nook 1m x 3m west of Hall", open, hatch]) == (-1000, 100)
  expect place_of([back, "room Nook 1m x 2999mm west of Hall", open, hatch]) == (0, 100)
  expect place_of([back, "room Nook 1m x 3001mm west of Hall", open, hatch]) == (0, 100)
}

test "a wall that stops partway along a room has a corner there" {
  expect place_of([
    "room Den 2m x 2m south of Hall",
    "room Nook 1.9m x 2m south of Hall flush east",
    "wall between Hall and Nook none",
    "opening O 1m south of Hall 900mm from west",
  ]) == (1900, 2100)
}

test "other openings aren't corners" {
  expect place_of([
    den,
    "opening Near 500mm south of Hall 200mm from west",
    "opening Beside 1m west of Hall flush south",
    "opening Far 500mm south of Hall 1m from west",
  ]) == (0, 1000)
}

test "each place agrees with the model" (seed: u32, units: Units) {
  plan = random_plan(seed, units)
  building = buildings.build(plan)
  model = model_of(plan)
  for i, cut in building.cuts {
    expect to_nearer_corner(cut, building.house) == model.place(plan.openings[i])
  }
}
