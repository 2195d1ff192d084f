import ./geometry { Point }
import ./lettering { Label }
import ./samples { hall_with, random_building, rect }

fn board_of(building: Building, scale: Scale) -> Board {
  inside(building, place_lines.lay_out(building, scale), scale)
}

fn labels_of(lines: [Str]) -> List<Label> {
  board_of(buildings.build(hall_with(lines)), Scale { units: :metric, ratio: 100 }).labels()
}

test "rooms have a name and a size, and inside doors have a width" {
  labels = labels_of([
    "room Den 3m x 3m east of Hall",
    "door Inner 760mm east of Hall flush north",
    "door Outer 900mm west of Hall flush north",
  ])
  expect labels.map(label => label.text) == ["Hall", "4000 × 3000", "Den", "3000 × 3000", "760"]
}

test "a window has its width beside it if another splits its figure" {
  labels = labels_of([
    "room Den 3m x 1m east of Hall",
    "room WC 3m x 1m east of Hall flush south",
    "window Hidden 1500mm south of Den centered",
    "window Front 600mm south of WC centered",
  ])
  expect labels.any(label => label.text == "1500") and not labels.any(label => label.text == "600")
}

test "a narrow room's label is turned" {
  expect labels_of(["room Pantry 700mm x 3m east of Hall"]).map(label => label.along)
    == [:x, :x, :y, :y]
}

test "a label moves out of a door's way" {
  for label in labels_of(["door Wide 1800mm west of Hall centered"]) {
    expect label.bounds().x.low >= 18_000
  }
}

test "a room's label stays in the room, or has a pointer from it" (seed: u32, scale: Scale) {
  building = random_building(seed, scale.units)
  board = board_of(building, scale)
  for i, room in building.house.rooms {
    note = board.note(:room(i))
    expect note.lines[0].text.words().first() == room.name
    expect scale.rect(room.floor)
      .holds(if note.pointer is some(pointer) { Rect.at(pointer.from) } else { note.patch })
  }
}

test "a door that fills a small room doesn't make its label unreadable" {
  labels = labels_of(["room WC 900mm x 1.2m west of Hall", "door WC 700mm east of WC centered"])
  expect labels.all(label => label.font_size >= 1500)
}

test "no label is on top of another at any scale" (seed: u32, scale: Scale) {
  building = random_building(seed, scale.units)
  boxes = board_of(building, scale).labels().map(label => label.bounds())
  for i, box in boxes { expect not boxes[..i].any(other => other.overlaps(box)) }
}

test "a width with no space on either side, or within reach, goes in the opening itself" {
  labels = labels_of([
    "room A 100mm x 3m east of Hall",
    "room B 100mm x 3m east of A",
    "wall between Hall and A 2.1m",
    "opening Hatch 2m east of A centered",
  ])
  width = labels.first_where(label => label.text == "2000") else panic("no label")
  expect width.font_size == 700 and rect(62_000, 5000, 63_000, 25_000).holds(width.bounds())
}

// The pointer starts 1.2 mm in from the near side of the Duct, which is 3 mm square on paper.
test "a label moves only as far as 20 mm" {
  (wall, has_moved) = each(("1750mm", true), ("1900mm", false))
  building = buildings.build(hall_with([
    "room Duct 300mm x 300mm east of Hall centered",
    "wall between Hall and Duct {wall}",
  ]))
  note = board_of(building, Scale { units: :metric, ratio: 100 }).note(:room(1))
  expect note.is_legible() == has_moved and (note.pointer is not none) == has_moved
}

test "a label that finds clear floor in its own room needs no pointer" {
  building = buildings.build(hall_with(["room Gallery 30m x 250mm east of Hall"]))
  note = board_of(building, Scale { units: :metric, ratio: 100 }).note(:room(1))
  expect note.lines.map(line => (line.text, line.font_size)) == [("Gallery 30000 × 250", 1500)]
  expect note.pointer is none and rect(41_000, 0, 341_000, 2500).holds(note.patch)
}

test "all of a tiny room's labels get out past each other" {
  building = buildings.build(hall_with([
    "room Barn 60m x 30m south of Hall",
    "room Cupboard 700mm x 600mm south of Barn centered",
    "door Linen 533mm north of Cupboard centered swing {each("in", "out")}",
  ]))
  board = board_of(building, Scale { units: :metric, ratio: each(200, 500, 1000) })
  for slot in [Slot.room(1), :room(2), :width(0), :place(0)] {
    expect board.note(slot).is_legible() and not board.note(slot).lines.is_empty()
  }
}

test "a place stands on its line, between the ticks" {
  labels =
    labels_of(["room Den 4m x 2m south of Hall", "opening O 1m south of Hall 1.2m from west"])
  expect labels.last()
    == Label { text: "1200", center: Point { x: 6000, y: 27_600 }, font_size: 2000 }
}

test "no pointer or dimension line runs through a label at any scale" (seed: u32, scale: Scale) {
  board = board_of(random_building(seed, scale.units), scale)
  for label in board.labels() {
    expect not board.strokes.any(stroke => stroke.crosses(label.bounds()))
  }
}

// The Hall is 40 by 30 mm on paper, and its door swings in the 15 mm square at its northeast
// corner.
test "a label steps off the dashes, and only crosses a swing if it must" {
  (gone, free) = each(
    ([rect(0, 1400, 4000, 1700), rect(0, 1700, 4000, 2000)], rect(0, 0, 25_000, 14_000)),
    ([rect(0, 0, 2500, 1500), rect(0, 1500, 4000, 2780)], rect(0, 27_800, 40_000, 30_000)),
    ([rect(0, 0, 2500, 1500), rect(0, 1500, 4000, 3000)], rect(25_000, 0, 40_000, 15_000)),
  )
  building = buildings.build(hall_with(["door Wide 1500mm east of Hall flush north"]))
  note = inside(building, [none], Scale { units: :metric, ratio: 100 }, gone).note(:room(0))
  expect note.is_legible() and note.pointer is none and free.holds(note.trimmed().patch)
}
