// A room's name and size, and the places in the room where they may go.
import unicode
import ./geometry { Axis, Rect }
import ./houses { PlacedRoom }
import ./lines { Line, clear_part }
import ./moving { Ground }
import ./notes { Board, Note, Slot, legible_font_size, padding }
import ./scales { Scale }

const largest_font_size = 3000
const comfortable_font_size = 2000

// A label starts out in the room's core, which is the middle third of its floor, each way. `breaks`
// has the ways to break its text into lines, with the fewest first.
pub type RoomLabel {
  pub readonly floor: Rect,
  pub readonly in_core: Note,
  breaks: List<List<Text>>,
}
  claim @in_core.lines.size > 0 and @in_core.pointer is none
  claim every lines in @breaks { lines.size > 0 }

pub fn RoomLabel.new(room: PlacedRoom, strokes: [Line], scale: Scale) -> RoomLabel {
  claim if room.floor.has_area() { scale.is_within(result.in_core.patch, room.floor) }
  claim result.in_core.is_clear_of(strokes)

  floor = scale.rect(room.floor)
  core = floor.grown(side => -floor.span(side.across()).length() / 3)
  breaks = line_breaks(room, scale)
  RoomLabel { floor, in_core: best_arrangement(breaks, clear_part(core, strokes)), breaks }
}

fn line_breaks(room: PlacedRoom, scale: Scale) -> List<List<Text>> {
  claim every lines in result { lines.size > 0 }

  size: List<Text> = [
    scale.units.figure(room.floor.x.length()),
    "× {scale.units.figure(room.floor.y.length())}",
  ]
  words: List<Text> = unicode.words(room.name).map(word => "{word}")
  [[room.name, size.join(" ")], words + [size.join(" ")], words + size]
}

// The label laid out on all of the floor that the figures leave free, unless it's easier to read in
// the core.
pub fn RoomLabel.spread_out(self, figures: [Rect], ground: Ground) -> Note? {
  claim if result is some(note) { note.lines.size > 0 }

  taken = @on_floor(figures) + @on_floor(ground.place_boxes)
  var note = @in_core
  for obstacles in @off_swings_then_across(taken, ground) {
    note = @clear_of(obstacles)
    if note.is_legible() { break }
  }

  if note.font_size() >= min(legible_font_size, @in_core.font_size()) { note } else { none }
}

// If the label would hide any dashes where it's `wanted`, these are legible places in the room
// where it wouldn't, with the best first.
pub fn RoomLabel.off_dashes(
  self,
  wanted: Note,
  board: Board,
  slot: Slot,
  ground: Ground,
) -> List<Note> {
  claim every note in result { note.lines.size > 0 }

  if not wanted.crowds_any(ground.dashes) { return [] }
  taken = @on_floor(ground.dashes)
    + @on_floor(ground.place_boxes)
    + board.others_in(@floor, slot).map(note => note.patch)
  var choices = List<Note>()
  for avoided in @off_swings_then_across(taken, ground) {
    obstacles = avoided.sorted_by(rect => -rect.area())
    large = @clear_of(obstacles.map(rect => rect.grown(_ => padding)))
    if large.is_legible() and not large.crowds_any(obstacles) { choices.push(large) }
    small = moving.place_on(@floor, @shapes(), obstacles, board.strokes)
    if small is some(note) { choices.push(note) }
  }

  choices
}

// What to keep off at the first try, and at the second. It's better to write across a door's swing
// than on the dashes, or too small to read.
fn RoomLabel.off_swings_then_across(self, taken: [Rect], ground: Ground) -> [List<Rect>; 2] {
  [taken + @on_floor(ground.swings), taken]
}

fn RoomLabel.on_floor(self, rects: [Rect]) -> List<Rect> {
  rects.filter(rect => rect.overlaps(@floor))
}

fn RoomLabel.clear_of(self, obstacles: [Rect]) -> Note {
  var space = @floor
  centered = best_arrangement(@breaks, space).trimmed()
  if not centered.patch.overlaps_any(obstacles) { return centered }

  for obstacle in obstacles {
    if obstacle.overlaps(space) { space = largest_part_clear_of(obstacle, space) }
  }

  best_arrangement(@breaks, space).trimmed()
}

// If a door sweeps the whole space, the text has to go in its swing.
fn largest_part_clear_of(obstacle: Rect, space: Rect) -> Rect {
  Axis.all.flat_map(axis => space.parts_beside(obstacle, axis)).max_by(part => part.area())
    else space
}

// Text is only broken into more lines, or turned, if it would otherwise be uncomfortably small.
fn best_arrangement(breaks: [List<Text>], space: Rect) -> Note {
  proved require every lines in breaks { lines.size > 0 }
  claim result.patch == space and result.pointer is none and result.lines.size > 0

  var choices = List<Note>()
  for axis in Axis.all {
    for lines in breaks {
      choices.push(Note.stacked(lines, axis, space, largest_font_size))
    }
  }

  choices.first_where(note => note.font_size() >= comfortable_font_size)
    else choices.max_by(note => note.font_size())
    else panic("there are six choices")
}

// A label that moves may also go on one line.
pub fn RoomLabel.shapes(self) -> List<Note> {
  claim every shape in result { shape.lines.size > 0 }

  var breaks = copy @breaks
  breaks.push([breaks[0].join(" ")])
  breaks.dedup()
  Axis.all.flat_map(axis => breaks.map(lines => Note.loose(lines, axis)))
}
