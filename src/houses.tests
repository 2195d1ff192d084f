import ./lengths { Units }
import ./model { model_of }
import ./samples { hall_with, random_attempts, rect }

fn den_floor(place: Str) -> Rect {
  build(hall_with(["room Den 2m x 1m {place}"])).rooms[1].floor
}

fn refusal_of(lines: [Str]) -> Text {
  _ = build(hall_with(lines)) catch refused { return refused.message }
  "accepted"
}

test "a room goes one wall away from its neighbor" {
  expect den_floor("east of Hall") == rect(4100, 0, 6100, 1000)
  expect den_floor("west of Hall flush south") == rect(-2100, 2000, -100, 3000)
  expect den_floor("north of Hall centered") == rect(1000, -1100, 3000, -100)
  expect den_floor("south of Hall -500mm from east") == rect(2500, 3100, 4500, 4100)
}

test "a wall can have its own thickness, or none" {
  expect den_floor("east of Hall\nwall between Hall and Den 250mm").x.low == 4250
  expect den_floor("east of Hall\nwall between Hall and Den none").x.low == 4000
  expect build(hall_with(["wall north of Hall 450mm"])).bounds() == rect(-300, -450, 4300, 3300)
}

test "a shared wall that's thicker than two outside walls is filled" {
  house = build(hall_with(["room Den 2m x 1m east of Hall", "wall between Hall and Den 1m"]))
  expect house.solids.any(solid => solid.rect == rect(4300, -300, 4700, 1300))
}

test "rooms that collide are refused by name" {
  den = "room Den 2m x 1m east of Hall"
  expect refusal_of([den, "room WC 1m x 2001mm east of Hall flush south"])
    == `room "WC" overlaps "Den"`
  expect refusal_of([den, "room WC 1m x 1901mm east of Hall flush south"])
    == `room "WC" is 99 mm from "Den", but they have a wall of 100 mm between them`
  expect refusal_of([den, "room WC 1m x 1900mm east of Hall flush south"]) == "accepted"
  expect refusal_of(["{den} 3m from north"]) == `room "Den" misses the east wall of "Hall"`
}

test "rooms that meet at a corner need a wall between them too" {
  den = "room Den 2m x 2.9m east of Hall"
  expect refusal_of([den, "room WC 1m x 1m south of Den flush west"]) == "accepted"
  expect refusal_of([den, "room WC 1m x 1m south of Den -100mm from west"])
    == `room "WC" is too near a corner of "Hall" for a wall to go between them`
}

test "a thickness for a wall that isn't there is refused" {
  den = "room Den 2m x 3m east of Hall"
  expect refusal_of([den, "wall east of Hall 200mm"]).starts_with(`room "Hall" has no outside wall`)
  expect refusal_of([den, "room WC 1m x 1m south of Hall", "wall between WC and Den none"])
    == `room "WC" shares no wall with "Den"`
  expect refusal_of([den, "room WC 5m x 1m south of Hall", "wall between WC and Den none"])
    == `room "WC" is 100 mm from "Den", but they have no wall between them`
}

test "a thickness that the drawing wouldn't show is refused" {
  // The space between Den and WC fills with 400 mm of wall, whichever thickness is asked for.
  rooms = "room Den 2m x 1m east of Hall\nroom WC 2m x 1600mm east of Hall flush south"
  expect refusal_of([rooms, "wall south of Den 200mm"])
    .starts_with(`room "Den" has no outside wall`)
  expect refusal_of([rooms, "wall south of Den 99mm"]) == "accepted"

  // Den is all that's between Hall and WC.
  row = "room Den 2m x 3m east of Hall\nroom WC 1m x 3m east of Den"
  expect refusal_of([row, "wall between Hall and WC 2200mm"])
    == `room "WC" shares no wall with "Hall"`
}

fn expect_as_modeled(plan: Plan) {
  model = model_of(plan)
  house = build(plan) catch _ {
    expect not model.has_good_rooms()
    return
  }

  expect model.has_good_rooms()
  expect house.rooms.map(room => room.floor) == model.floors
}

test "rooms are refused just when the model finds fault with them" (seed: u32, units: Units) {
  for plan in random_attempts(seed, units) {
    if plan.openings.is_empty() { expect_as_modeled(plan) }
  }
}

// Random houses seldom land on these limits. WC's corner is x and y away from Hall's.
test "a room near another's corner agrees with the model" {
  (first, second) = each(("east", "south"), ("east", "north"), ("west", "south"), ("west", "north"))
  (back, top) = (
    if first == "east" { "west" } else { "east" },
    if second == "south" { "north" } else { "south" },
  )
  (to_den, to_wc) = (each(0, 50, 100), each(0, 50, 100))
  for x in [-1, 0, 1, 49, 50, 60, 99, 100] {
    for y in [-1, 0, 1, 49, 50, 79, 80, 99, 100] {
      expect_as_modeled(hall_with([
        "room Den 2m x {3000 + y - to_wc}mm {first} of Hall flush {top}",
        "room WC 1m x 1m {second} of Den {x - to_den}mm from {back}",
        "wall between Hall and Den {if to_den == 0 { "none" } else { "{to_den}mm" }}",
        "wall between Den and WC {if to_wc == 0 { "none" } else { "{to_wc}mm" }}",
      ]))
    }
  }
}

test "an open space can turn a corner" {
  expect refusal_of([
    "room Den 2m x 3m east of Hall\nroom WC 2m x 1m south of Den",
    "wall between Hall and Den none\nwall between Den and WC none",
  ]) == "accepted"
}
