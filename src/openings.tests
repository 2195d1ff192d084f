import ./lengths { Units }
import ./model { Hole, model_of }
import ./samples { hall_with, random_attempts, rect }

const den = "room Den 2m x 1m east of Hall"

fn cuts_of(lines: [Str]) -> List<Cut> {
  plan = hall_with(lines)
  cut_all(plan, houses.build(plan)) catch Misfit(misfit) { fail misfit.refusal(plan) }
}

fn refusal_of(lines: [Str]) -> Text {
  _ = cuts_of(lines) catch refused { return refused.message }
  "accepted"
}

test "an opening cuts right through its wall" {
  cuts =
    cuts_of([den, "window W 1m north of Hall 500mm from east", "opening O 1m west of Den centered"])
  expect cuts[0].gap == rect(2500, -300, 3500, 0) and cuts[0].is_outside
  expect cuts[1].gap == rect(4000, 0, 4100, 1000) and not cuts[1].is_outside
}

test "a door swings in and hangs by the nearer corner, unless it's told otherwise" {
  door = "door D 900mm south of Hall 100mm from east"
  expect cuts_of([door])[0].fitting
    == :door(Swing { square: rect(3000, 2100, 3900, 3000), shut: :south, open: :east })
  expect cuts_of(["{door} hinge west swing out"])[0].fitting
    == :door(Swing { square: rect(3000, 3300, 3900, 4200), shut: :north, open: :west })
}

test "an opening that runs past the end of its wall is refused by name" {
  expect refusal_of(["window Bay 1m north of Hall 3m from {each("west", "east")}"]) == "accepted"
  expect refusal_of(["window Bay 4m north of Hall centered"]) == "accepted"
  place = each(
    "1m north of Hall 3001mm from west",
    "1m north of Hall 3001mm from east",
    "1m north of Hall -1mm from west",
    "4001mm north of Hall centered",
  )
  expect refusal_of(["window Bay {place}"])
    == `window "Bay" runs 1 mm past the end of the north wall of "Hall", which is 4000 mm long`
}

test "a wall also ends where another meets its far side" {
  expect refusal_of([den, "door D 800mm east of Hall 200mm from north"]) == "accepted"
  expect refusal_of([den, "door D 800mm east of Hall 201mm from north"])
    == `door "D" runs past the end of the wall between "Hall" and "Den"`
  expect refusal_of([den, "window W 1m east of Hall 1299mm from north"])
    == `window "W" runs past the end of its outside wall, into a wall of "Den"`
  expect refusal_of([den, "window W 1m east of Hall 1300mm from north"]) == "accepted"
}

test "an opening needs a wall to itself" {
  door = "door D 800mm west of Den centered"
  expect refusal_of([den, door, "wall between Hall and Den none"])
    == `door "D" has no wall to go in, since "Den" is open to "Hall" there`
  expect refusal_of([den, door, "opening Hatch 101mm east of Hall flush north"])
    == `opening "Hatch" overlaps "D"`
}

test "one door can lead to two rooms that are open to each other" {
  nook = "room Nook 2m x 1m south of Den\nwall between Den and Nook none"
  expect cuts_of([den, nook, "door D 1m east of Hall 500mm from north"])[0].gap
    == rect(4000, 500, 4100, 1500)
}

test "a door can't lead on into a room that's across a yard" {
  // Nook is as far from Hall as Den is, but has open air between its wall and Hall's.
  rooms = "{den}\nroom Nook 2m x 1m south of Den\nwall between Den and Nook none"
  thick = "wall between Hall and Den 900mm"
  expect refusal_of([rooms, thick, "door D 1m east of Hall flush north"]) == "accepted"
  expect refusal_of([rooms, thick, "door D 1m east of Hall 500mm from north"])
    == `door "D" runs past the end of the wall between "Hall" and "Den"`
}

test "a door can't cut through a closet that's inside a thick wall" {
  rooms = "room Den 2m x 3m east of Hall\nroom Closet 400mm x 1m west of Den"
  expect refusal_of([
    rooms,
    "wall between Hall and Den 1.5m",
    "door D 800mm east of Hall flush north",
  ]) == `door "D" runs past the end of its outside wall, into a wall of "Den"`
}

test "an opening can't take away the wall of a closet beside it" {
  rooms = "room Den 2m x 3m east of Hall\nroom Closet 1m x 1m east of Hall"
  thick = each(
    "{rooms}\nwall between Hall and Den 1.2m",
    "room Closet 400mm x 1m east of Hall\nwall east of Hall 1m",
  )
  expect refusal_of([thick, "opening Passage 900mm east of Hall 1100mm from north"]) == "accepted"
  expect refusal_of([thick, "opening Passage 900mm east of Hall {each(1000, 1099)}mm from north"])
    == `opening "Passage" cuts into a wall of "Closet"`
}

test "a window that looks across a yard is an outside one" {
  cuts =
    cuts_of([den, "room WC 2m x 1m east of Hall flush south", "window W 1m south of Den centered"])
  expect cuts[0].gap == rect(4600, 1000, 5600, 1300) and cuts[0].is_outside
}

fn expect_as_modeled(plan: Plan) {
  holes = model_of(plan).holes()
  cuts = cut_all(plan, houses.build(plan)) catch Misfit(misfit) {
    expect plan.openings.get(holes.size)?.name == misfit.opening.name
    expect misfit.refusal(plan).message.contains(" \"{misfit.opening.name}\" ")
    return
  }

  expect cuts.map(cut => Hole { rect: cut.gap, is_outside: cut.is_outside }) == holes
}

test "an opening is refused just when the model finds fault with it" (seed: u32, units: Units) {
  for plan in random_attempts(seed, units) {
    if not plan.openings.is_empty() { expect_as_modeled(plan) }
  }
}

// Random houses seldom land on these limits. The walls of Den and WC fill up to 600 mm between
// them.
test "an opening near the end of a thickened wall or a yard agrees with the model" {
  for space in [100, 101, 599, 600, 601] {
    wc = "room WC 1m x {2000 - space}mm east of Hall flush south"
    for start in [0, 199, 200, 500, 501, 1000, 1299, 1300, 1500, 1501] {
      for wall in ["south of Den", "north of WC"] {
        expect_as_modeled(hall_with([den, wc, "window W 500mm {wall} {start}mm from west"]))
      }
    }
  }
}

// Nor do they often have a room that's set into a wall, or that reaches part of the way across it.
test "an opening beside a third room agrees with the model" {
  wall = each("wall east of Hall 1m", "room Den 2m x 3m east of Hall\nwall between Hall and Den 1m")
  third = each(
    "room Closet 400mm x 1m east of Hall 1m from north",
    "room Closet 400mm x 1m east of Hall 1m from north\nwall between Hall and Closet none",
    "room Closet 400mm x 1m east of Hall 1m from north\nwall between Hall and Closet 50mm",
    "room Porch 4.2m x 1m north of Hall",
    "room Porch 4.2m x 1m north of Hall\nwall between Hall and Porch none",
  )
  for start in [0, 49, 50, 99, 100, 400, 401, 450, 451, 500, 2000, 2049, 2050, 2099, 2100] {
    expect_as_modeled(hall_with([wall, third, "door D 500mm east of Hall {start}mm from north"]))
  }
}

test "an opening can go at the very end of a wall that stops in an open room" {
  expect refusal_of([
    den,
    "room Porch 6.1m x 1m north of Hall",
    "wall between Porch and Hall none\nwall between Porch and Den none",
    "opening O 500mm east of Hall flush north",
  ]) == "accepted"
}

// The door's tip just reaches the back wall at 900 mm, and a corner that's 540 by 720 mm away.
test "a door that nearly touches a wall or a corner agrees with the model" {
  side = each(Side.all)
  (end, swing) = (each(side.ends()), each("in", "out"))
  for (width, depth) in [(540, 720), (539, 720), (540, 719), (1, 900), (1, 899), (900, 1)] {
    (den_size, nook_size) = if side.along == :x {
      ("2m x {depth}mm", "{width}mm x 1m")
    } else {
      ("{depth}mm x 2m", "1m x {width}mm")
    }

    wall = if swing == "in" { "{side.opposite().name} of Den" } else { "{side.name} of Hall" }
    for hinge in side.ends() {
      expect_as_modeled(hall_with([
        "room Den {den_size} {side.name} of Hall flush {end.name}",
        "room Nook {nook_size} {side.name} of Den flush {end.name}",
        "wall between Den and Nook none",
        "door D 900mm {wall} flush {end.name} hinge {hinge.name} swing {swing}",
      ]))
    }
  }
}

const blocked = "door \"D\" would swing into a wall, so try changing its `swing` or `hinge`"

test "a door may touch a corner, but not enter it" {
  for (width, answer) in [(540, "accepted"), (539, blocked)] {
    expect refusal_of([
      "room Lobby 2m x 720mm south of Hall",
      "room Passage {width}mm x 1m south of Lobby",
      "wall between Lobby and Passage none",
      "door D 900mm north of Lobby flush west hinge west",
    ]) == answer
  }
}

// Study and Store leave 600 mm of open air between their walls.
test "a door outdoors needs space to swing, but may lead into a narrow gap" {
  wings = "room Study 1.4m x 2m north of Hall\nroom Store 1.4m x 2m north of Hall flush east"
  expect refusal_of([wings, "door D 601mm east of Study centered swing out"]) == blocked
  expect refusal_of([wings, "door D 600mm east of Study centered swing out"]) == "accepted"
  expect refusal_of([wings, "door D 762mm east of Study centered"]) == "accepted"
}

test "a door can't swing into a window or another doorway" {
  expect refusal_of([
    "room Lobby 2m x 850mm south of Hall",
    "{each("window", "opening")} Wide 2m south of Lobby centered",
    "door D 900mm north of Lobby centered",
  ]) == blocked
}

test "two doors' swings may cross" {
  expect refusal_of([
    "door A 900mm north of Hall flush west",
    "door B 900mm west of Hall flush north",
  ]) == "accepted"
}
