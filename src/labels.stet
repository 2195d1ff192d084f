// The text inside the house: each room's name and size, the widths that no row gives, and the
// places of the inside openings.
import unicode
import ./buildings { Building }
import ./geometry { Axis, Rect }
import ./houses { House, PlacedRoom }
import ./lines { Line, clear_part }
import ./moving { Ground, Target }
import ./notes { Board, Note, Slot, legible_font_size, padding }
import ./opening_figures { OpeningFigure, OpeningFigures }
import ./openings { Cut }
import ./place_lines { PlaceLine }
import ./scales { Scale }

const room_font_size = 3000
const comfortable_font_size = 2000

// Text that's within 0.36 mm of wall that goes blanks out some of the dashes.
const dash_clearance = 360 - padding

// No pass loses a room's label or a line, or changes what a figure says.
spec fn still_has(
  board: Board,
  building: Building,
  figures: [OpeningFigure],
  strokes: [Line],
) -> Bool {
  board.room_count == building.house.rooms.size
    and board.opening_count == building.cuts.size
    and (every i in 0..board.room_count { board.note(:room(i)).lines.size > 0 })
    and (every figure in figures {
      board.has(figure.slot)
        and board.note(figure.slot).reads_as(figure.in_gap)
        and figure.may_be(board.note(figure.slot))
    })
    and every stroke in strokes { board.strokes.has(stroke) }
}

// A place's figure is on a pointer from its own line, or in its opening, or else has no other
// place's line between it and its own.
pub spec fn is_plainly_for(
  note: Note,
  line: PlaceLine,
  cut: Cut,
  places: [PlaceLine?],
  scale: Scale,
) -> Bool {
  (note.pointer is some(pointer) and line.line().bounds().holds(Rect.at(pointer.from)))
    or scale.is_within(note.patch, cut.gap)
    or not line.is_parted_from(note.patch, places)
}

// In a remodel, `gone` is the solid wall that goes.
pub fn inside(building: Building, places: [PlaceLine?], scale: Scale, gone: [Rect] = []) -> Board {
  proved require openings.are_clear(building.cuts, building.house)
    and places.size == building.cuts.size
  proved require every place in places {
    if place is some(line) { line.stretch.low < line.stretch.high }
  }

  claim result.room_count == building.house.rooms.size
    and result.opening_count == building.cuts.size
    and (every i in 0..building.house.rooms.size { result.note(:room(i)).lines.size > 0 })
    and every stroke in place_lines.strokes(places) { result.strokes.has(stroke) }

  claim every i, cut in building.cuts {
    cut.is_outside or result.note(:width(i)).says(scale.units.figure(cut.span().length()))
  }

  claim every i in 0..building.cuts.size {
    if places[i] is some(line) {
      result.note(:place(i)).says(scale.units.figure(line.stretch.length()))
    }
  }

  claim every i, cut in building.cuts {
    if places[i] is some(line) {
      is_plainly_for(result.note(:place(i)), line, cut, places, scale)
    }
  }

  Building { house, cuts } = building

  // At worst, a room's label goes in the middle of the room, and a figure in the opening itself.
  strokes = place_lines.strokes(places)
  swings = openings.swept_squares(cuts).map(square => scale.rect(square))
  cores = house.rooms.map(room => note_in_core(room, strokes, scale))
  by_opening = opening_figures.for_cuts(cuts, places, swings, strokes, scale)
  var board = first_board(cores, by_opening, strokes, building, scale)
  figures = by_opening.widths + by_opening.places

  for figure in figures {
    invariant still_has(board, building, figures, strokes)

    board.improve(figure.slot, figure.beside.filter(note => note.is_legible()))
  }

  place_boxes = places.filter_map(place => place?.bounds())
  written = figures.map(figure => board.note(figure.slot)).filter(note => not note.lines.is_empty())
  taken = written.map(note => note.patch) + place_boxes
  for index, room in house.rooms {
    invariant still_has(board, building, figures, strokes)

    note = room_note(room, taken, swings, scale)
    if note.font_size() >= min(legible_font_size, cores[index].font_size()) {
      board.improve(:room(index), [note])
    }
  }

  // One that moves may clear the way for another's pointer, so it goes round until none does.
  floors = house.rooms.map(room => scale.rect(room.floor))
  ground = Ground { floors, taken: swings + place_boxes }
  in_the_way = Obstacles {
    dashes: gone.map(piece => scale.rect(piece).grown(_ => dash_clearance)),
    swings,
    place_boxes,
  }

  var has_moved = true
  while has_moved {
    invariant still_has(board, building, figures, strokes)

    has_moved = false
    for i, room in house.rooms {
      invariant still_has(board, building, figures, strokes)

      if board.note(:room(i)).is_legible() { continue }
      nearest = moving.nearest_place(
        board,
        :room(i),
        room_shapes(room, scale),
        :room(floors[i]),
        ground,
      ) else continue
      board.improve(
        :room(i),
        in_the_way.places_instead_of(nearest, board, :room(i), room, scale) + [nearest],
      )
      if board.note(:room(i)).is_legible() { has_moved = true }
    }

    for figure in figures {
      invariant still_has(board, building, figures, strokes)

      if board.note(figure.slot).is_legible() { continue }
      if move_out(edit board, figure.slot, figure.shapes, figure.target, ground) {
        has_moved = true
      }
    }
  }

  // A figure that has to stay small still goes beside what it measures, if it can.
  for figure in figures {
    invariant still_has(board, building, figures, strokes)

    if board.note(figure.slot).is_legible() { continue }
    board.improve(figure.slot, figure.beside.filter(note => note.font_size() > 0))
  }

  // This comes last, so that no figure has to give way to a label that moves off the dashes.
  for i, room in house.rooms {
    invariant still_has(board, building, figures, strokes)

    board.improve(
      :room(i),
      in_the_way.places_instead_of(board.note(:room(i)), board, :room(i), room, scale),
    )
  }

  board
}

// A remodel's dashed walls, and what else a room's label has to keep off as it moves aside.
data Obstacles { dashes: List<Rect>, swings: List<Rect>, place_boxes: List<Rect> }

// If a room's label would hide any dashes, these are legible places in the room where it wouldn't.
// The best comes first, and the last ones may cross a door's swing.
fn Obstacles.places_instead_of(
  self,
  label: Note,
  board: Board,
  slot: Slot,
  room: PlacedRoom,
  scale: Scale,
) -> List<Note> {
  claim every note in result { note.lines.size > 0 }

  if not label.crowds_any(@dashes) { return [] }
  floor = scale.rect(room.floor)
  var taken = on_floor(@dashes, floor) + on_floor(@place_boxes, floor)
  for note in board.others_in(floor, slot) { taken.push(note.patch) }

  var choices = List<Note>()
  for avoided in [taken + on_floor(@swings, floor), taken] {
    obstacles = avoided.sorted_by(rect => -rect.area())
    large = note_clear_of(room, obstacles.map(rect => rect.grown(_ => padding)), scale)
    if large.is_legible() and not large.crowds_any(obstacles) { choices.push(large) }
    small = moving.place_on(floor, room_shapes(room, scale), obstacles, board.strokes)
    if small is some(note) { choices.push(note) }
  }

  choices
}

fn on_floor(rects: [Rect], floor: Rect) -> List<Rect> { rects.filter(rect => rect.overlaps(floor)) }

fn first_board(
  cores: [Note],
  figures: OpeningFigures,
  strokes: [Line],
  building: Building,
  scale: Scale,
) -> Board {
  proved require openings.are_clear(building.cuts, building.house)
  proved require figures.share_gaps(building.cuts, strokes, scale)
  proved require cores.size == building.house.rooms.size and every i, note in cores {
    scale.is_within(note.patch, building.house.rooms[i].floor)
      and note.is_clear_of(strokes)
      and note.pointer is none
      and note.lines.size > 0
  }

  claim still_has(result, building, figures.widths + figures.places, strokes)

  widths = figures.widths.map(figure => figure.in_gap)
  places = figures.places.map(figure => figure.in_gap)

  // Each patch is in a floor or a gap. Those are all apart, and so are the two patches in one gap.
  spec patches = (cores + widths + places).map(note => note.patch)
  spec gaps = building.cuts.map(cut => cut.gap)
  spec ground = building.house.rooms.map(room => room.floor) + gaps + gaps
  prove every later in 0..patches.size, earlier in 0..later {
    not ground[earlier].overlaps(ground[later]) or not patches[earlier].overlaps(patches[later])
  }

  prove every later in 0..patches.size, earlier in 0..later {
    not patches[earlier].overlaps(patches[later])
  } by {
    scale.keeps_apart(patches[earlier], patches[later], ground[earlier], ground[later])
  }

  Board(cores, widths, places, strokes)
}

// Returns whether it moved.
fn move_out(edit board: Board, slot: Slot, shapes: [Note], target: Target, ground: Ground) -> Bool {
  note = moving.nearest_place(board, slot, shapes, target, ground) else return false
  board.improve(slot, [note])
  board.note(slot).is_legible()
}

// The core is the middle third of the room, each way.
fn note_in_core(room: PlacedRoom, strokes: [Line], scale: Scale) -> Note {
  claim if room.floor.has_area() { scale.is_within(result.patch, room.floor) }
  claim result.is_clear_of(strokes) and result.pointer is none and result.lines.size > 0

  floor = scale.rect(room.floor)
  core = floor.grown(side => -floor.span(side.across()).length() / 3)
  best_arrangement(room, scale, clear_part(core, strokes))
}

// In a small room, it's better to write across a door's swing than too small to read.
fn room_note(room: PlacedRoom, taken: [Rect], swings: [Rect], scale: Scale) -> Note {
  floor = scale.rect(room.floor)
  figures = on_floor(taken, floor)
  clear = note_clear_of(room, figures + on_floor(swings, floor), scale)
  if clear.font_size() >= legible_font_size { clear } else { note_clear_of(room, figures, scale) }
}

fn note_clear_of(room: PlacedRoom, obstacles: [Rect], scale: Scale) -> Note {
  var space = scale.rect(room.floor)
  centered = best_arrangement(room, scale, space).trimmed()
  if not centered.patch.overlaps_any(obstacles) { return centered }

  for obstacle in obstacles {
    if obstacle.overlaps(space) { space = largest_part_clear_of(obstacle, space) }
  }

  best_arrangement(room, scale, space).trimmed()
}

// If a door sweeps the whole space, the text has to go in its swing.
fn largest_part_clear_of(obstacle: Rect, space: Rect) -> Rect {
  Axis.all.flat_map(axis => space.parts_beside(obstacle, axis)).max_by(part => part.area())
    else space
}

// Text is only broken into more lines, or turned, if it would otherwise be uncomfortably small.
fn best_arrangement(room: PlacedRoom, scale: Scale, space: Rect) -> Note {
  claim result.patch == space and result.pointer is none and result.lines.size > 0

  var choices = List<Note>()
  for axis in Axis.all {
    for lines in line_breaks(room, scale) {
      choices.push(Note.stacked(lines, axis, space, room_font_size))
    }
  }

  choices.first_where(note => note.font_size() >= comfortable_font_size)
    else choices.max_by(note => note.font_size())
    else panic("there are six choices")
}

fn line_breaks(room: PlacedRoom, scale: Scale) -> List<List<Text>> {
  claim every lines in result { lines.size > 0 }

  size: List<Text> = [
    scale.units.figure(room.floor.x.length()),
    "× {scale.units.figure(room.floor.y.length())}",
  ]
  words: List<Text> = unicode.words(room.name).map(word => "{word}")
  [[room.name, size.join(" ")], words + [size.join(" ")], words + size]
}

// A label that moves may also go on one line.
fn room_shapes(room: PlacedRoom, scale: Scale) -> List<Note> {
  claim every shape in result { shape.lines.size > 0 }

  var breaks = line_breaks(room, scale)
  breaks.push([breaks[0].join(" ")])
  breaks.dedup()
  Axis.all.flat_map(axis => breaks.map(lines => Note.loose(lines, axis)))
}
