// The text inside the house: each room's name and size, and the widths that no row gives.
import unicode
import ./geometry { Axis, Rect }
import ./houses { House, PlacedRoom }
import ./lettering { Label }
import ./notes { Board, Note }
import ./openings { Cut }
import ./scales { Scale }

const room_font_size = 3000
const comfortable_font_size = 2000
const legible_font_size = 1400
const width_font_size = 2000

pub fn inside(house: House, cuts: [Cut], scale: Scale) -> List<Label> {
  proved require openings.are_clear(cuts, house)
  claim lettering.are_apart(result)

  // At worst, a room's label goes in the middle of the room, and a width in the opening itself.
  rooms = house.rooms.map(room => note_in_core(room, scale))
  widths = cuts.map(cut => note_in_gap(cut, cuts, scale))
  proof scale.keeps_apart(
    (rooms + widths).map(note => note.patch),
    house.rooms.map(room => room.floor) + cuts.map(cut => cut.gap),
  )
  var board = Board(rooms + widths)

  var taken = List<Rect>()
  for i, cut in cuts {
    index = rooms.size + i
    if board.notes[index].lines.is_empty() { continue }
    board.improve(index, notes_beside(cut, scale))
    taken.push(board.notes[index].patch)
  }

  swings = openings.swept_squares(cuts).map(square => scale.rect(square))
  for index, room in house.rooms {
    note = room_note(room, taken, swings, scale)
    if note.font_size() >= min(legible_font_size, rooms[index].font_size()) {
      board.improve(index, [note])
    }
  }

  board.labels()
}

// A row gives an outside opening's width, unless one in front of it or behind it splits the figure.
fn needs_width(cut: Cut, cuts: [Cut]) -> Bool {
  not cut.is_outside
    or cuts.any(
      other => other.is_outside
        and other.side == cut.side
        and other.span().overlaps(cut.span())
        and not other.span().holds(cut.span())
    )
}

// It has no lines if a row gives the width.
fn note_in_gap(cut: Cut, cuts: [Cut], scale: Scale) -> Note {
  claim scale.is_within(result.patch, cut.gap)

  gap = scale.rect(cut.gap)
  if not needs_width(cut, cuts) { return Note.blank(gap) }
  Note.stacked([scale.units.figure(cut.span().length())], cut.side.along, gap, width_font_size)
}

// A width is best inside a door's swing, or else on the side of the opening's own room. If that's
// taken, it tries the other side of the wall before it shrinks.
fn notes_beside(cut: Cut, scale: Scale) -> List<Note> {
  text = scale.units.figure(cut.span().length())
  span = scale.span(cut.span())
  full_size = min(width_font_size, lettering.size_to_fit(text, span.length() * 8 / 10))
  best = if cut.fitting is :door(swing) { swing.shut.opposite() } else { cut.side.opposite() }
  var choices = List<Note>()
  for font_size in [full_size, full_size * 3 / 4, full_size / 2] {
    for toward in [best, best.opposite()] {
      center = scale.rect(cut.gap).beyond(toward, span, font_size * 3 / 2).center()
      choices.push(Note.of(Label { text, center, font_size, along: cut.side.along }))
    }
  }

  choices
}

// The core is the middle third of the room, each way.
fn note_in_core(room: PlacedRoom, scale: Scale) -> Note {
  claim if room.floor.has_area() { scale.is_within(result.patch, room.floor) }

  floor = scale.rect(room.floor)
  best_arrangement(room, scale, floor.grown(side => -floor.span(side.across()).length() / 3))
}

// In a small room, it's better to write across a door's swing than too small to read.
fn room_note(room: PlacedRoom, taken: [Rect], swings: [Rect], scale: Scale) -> Note {
  floor = scale.rect(room.floor)
  widths = taken.filter(rect => rect.overlaps(floor))
  clear = note_clear_of(room, widths + swings.filter(rect => rect.overlaps(floor)), scale)
  if clear.font_size() >= legible_font_size { clear } else { note_clear_of(room, widths, scale) }
}

fn note_clear_of(room: PlacedRoom, obstacles: [Rect], scale: Scale) -> Note {
  var space = scale.rect(room.floor)
  centered = best_arrangement(room, scale, space).trimmed()
  if not obstacles.any(obstacle => obstacle.overlaps(centered.patch)) { return centered }

  for obstacle in obstacles {
    if obstacle.overlaps(space) { space = largest_part_clear_of(obstacle, space) }
  }

  best_arrangement(room, scale, space).trimmed()
}

// If a door sweeps the whole space, the text has to go in its swing.
fn largest_part_clear_of(obstacle: Rect, space: Rect) -> Rect {
  Axis.all.flat_map(axis => space.parts_beside(obstacle, axis)).max_by(part => part.area())
    else space
}

// Text is only broken into more lines, or turned, if it would otherwise be uncomfortably small.
fn best_arrangement(room: PlacedRoom, scale: Scale, space: Rect) -> Note {
  claim result.patch == space

  size: List<Text> = [
    scale.units.figure(room.floor.x.length()),
    "× {scale.units.figure(room.floor.y.length())}",
  ]
  words: List<Text> = unicode.words(room.name).map(word => "{word}")
  breaks: List<List<Text>> = [[room.name, size.join(" ")], words + [size.join(" ")], words + size]
  var choices = List<Note>()
  for axis in Axis.all {
    for lines in breaks {
      choices.push(Note.stacked(lines, axis, space, room_font_size))
    }
  }

  choices.first_where(note => note.font_size() >= comfortable_font_size)
    else choices.max_by(note => note.font_size())
    else panic("there are six choices")
}
