// The text inside the house: each room's name and size, the widths that no row gives, and the
// places of the inside openings.
import unicode
import ./geometry { Axis, Rect }
import ./houses { House, PlacedRoom }
import ./lines { Line, clear_part }
import ./moving { Ground, Target }
import ./notes { Board, Note, legible_font_size }
import ./opening_figures
import ./openings { Cut }
import ./place_lines { PlaceLine }
import ./scales { Scale }

const room_font_size = 3000
const comfortable_font_size = 2000

// The board has a note for each room, then for each opening's width, and then for each one's place.
pub fn inside(house: House, cuts: [Cut], places: [PlaceLine?], scale: Scale) -> Board {
  proved require openings.are_clear(cuts, house)

  // At worst, a room's label goes in the middle of the room, and a figure in the opening itself.
  strokes = place_lines.strokes(places)
  swings = openings.swept_squares(cuts).map(square => scale.rect(square))
  rooms = house.rooms.map(room => note_in_core(room, strokes, scale))
  pairs = List.filled_by(
    cuts.size,
    i => opening_figures.for_cut(cuts[i], cuts, places[i], swings, strokes, scale),
  )
  figures = pairs.map(pair => pair.0) + pairs.map(pair => pair.1)
  var board = Board(rooms + figures.map(figure => figure.in_gap), strokes)

  for i, figure in figures {
    board.improve(rooms.size + i, figure.beside.filter(note => note.is_legible()))
  }

  place_boxes = places.filter_map(place => place?.bounds())
  taken = board.notes[rooms.size..]
      .filter(note => not note.lines.is_empty())
      .map(note => note.patch)
    + place_boxes
  for index, room in house.rooms {
    note = room_note(room, taken, swings, scale)
    if note.font_size() >= min(legible_font_size, rooms[index].font_size()) {
      board.improve(index, [note])
    }
  }

  ground = Ground {
    floors: house.rooms.map(room => scale.rect(room.floor)),
    taken: swings + place_boxes,
  }

  shapes =
    house.rooms.map(room => room_shapes(room, scale)) + figures.map(figure => copy figure.shapes)
  targets = ground.floors.map(floor => Target.room(floor)) + figures.map(figure => figure.target)
  move_small_notes(edit board, shapes, targets, ground)

  // A figure that has to stay small still goes beside what it measures, if it can.
  for i, figure in figures {
    if board.notes[rooms.size + i].is_legible() { continue }
    board.improve(rooms.size + i, figure.beside.filter(note => note.font_size() > 0))
  }

  board
}

// One that moves may clear the way for another's pointer, so it goes round until none does.
fn move_small_notes(edit board: Board, shapes: [List<Note>], targets: [Target], ground: Ground) {
  var has_moved = true
  while has_moved {
    has_moved = false
    for index, target in targets {
      if board.notes[index].is_legible() { continue }
      note = moving.nearest_place(board, index, shapes[index], target, ground) else continue
      board.improve(index, [note])
      if board.notes[index].is_legible() { has_moved = true }
    }
  }
}

// The core is the middle third of the room, each way.
fn note_in_core(room: PlacedRoom, strokes: [Line], scale: Scale) -> Note {
  claim if room.floor.has_area() { scale.is_within(result.patch, room.floor) }

  floor = scale.rect(room.floor)
  core = floor.grown(side => -floor.span(side.across()).length() / 3)
  best_arrangement(room, scale, clear_part(core, strokes))
}

// In a small room, it's better to write across a door's swing than too small to read.
fn room_note(room: PlacedRoom, taken: [Rect], swings: [Rect], scale: Scale) -> Note {
  floor = scale.rect(room.floor)
  figures = taken.filter(rect => rect.overlaps(floor))
  clear = note_clear_of(room, figures + swings.filter(rect => rect.overlaps(floor)), scale)
  if clear.font_size() >= legible_font_size { clear } else { note_clear_of(room, figures, scale) }
}

fn note_clear_of(room: PlacedRoom, obstacles: [Rect], scale: Scale) -> Note {
  var space = scale.rect(room.floor)
  centered = best_arrangement(room, scale, space).trimmed()
  if not obstacles.any(obstacle => obstacle.overlaps(centered.patch)) { return centered }

  for obstacle in obstacles {
    if obstacle.overlaps(space) { space = largest_part_clear_of(obstacle, space) }
  }

  best_arrangement(room, scale, space).trimmed()
}

// If a door sweeps the whole space, the text has to go in its swing.
fn largest_part_clear_of(obstacle: Rect, space: Rect) -> Rect {
  Axis.all.flat_map(axis => space.parts_beside(obstacle, axis)).max_by(part => part.area())
    else space
}

// Text is only broken into more lines, or turned, if it would otherwise be uncomfortably small.
fn best_arrangement(room: PlacedRoom, scale: Scale, space: Rect) -> Note {
  claim result.patch == space

  var choices = List<Note>()
  for axis in Axis.all {
    for lines in line_breaks(room, scale) {
      choices.push(Note.stacked(lines, axis, space, room_font_size))
    }
  }

  choices.first_where(note => note.font_size() >= comfortable_font_size)
    else choices.max_by(note => note.font_size())
    else panic("there are six choices")
}

fn line_breaks(room: PlacedRoom, scale: Scale) -> List<List<Text>> {
  size: List<Text> = [
    scale.units.figure(room.floor.x.length()),
    "× {scale.units.figure(room.floor.y.length())}",
  ]
  words: List<Text> = unicode.words(room.name).map(word => "{word}")
  [[room.name, size.join(" ")], words + [size.join(" ")], words + size]
}

// A label that moves may also go on one line.
fn room_shapes(room: PlacedRoom, scale: Scale) -> List<Note> {
  var breaks = line_breaks(room, scale)
  breaks.push([breaks[0].join(" ")])
  breaks.dedup()
  Axis.all.flat_map(axis => breaks.map(lines => Note.loose(lines, axis)))
}
