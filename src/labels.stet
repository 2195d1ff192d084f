// The text inside the house: each room's name and size, and the widths that no row gives.
import unicode
import ./geometry { Axis, Point, Rect, Side, Span }
import ./houses { House, PlacedRoom }
import ./lettering { Label }
import ./openings { Cut }
import ./scales { Scale }

const room_font_size = 3000
const comfortable_font_size = 2000
const legible_font_size = 1400
const width_font_size = 2000

pub fn inside(house: House, cuts: [Cut], scale: Scale) -> List<Label> {
  widths = cuts.filter(cut => needs_width(cut, cuts)).map(cut => width_label(cut, scale))
  taken = widths.map(label => label.bounds())
  swings = openings.swept_squares(cuts).map(square => scale.rect(square))
  house.rooms.flat_map(room => room_labels(room, taken, swings, scale)) + widths
}

// A row gives an outside opening's width, unless one in front of it or behind it splits the figure.
fn needs_width(cut: Cut, cuts: [Cut]) -> Bool {
  not cut.is_outside
    or cuts.any(
      other => other.is_outside
        and other.side == cut.side
        and other.span().overlaps(cut.span())
        and not other.span().holds(cut.span())
    )
}

// It goes inside a door's swing, or else on the side of the opening's own room.
fn width_label(cut: Cut, scale: Scale) -> Label {
  text = scale.units.figure(cut.span().length())
  span = scale.span(cut.span())
  font_size = min(width_font_size, lettering.size_to_fit(text, span.length() * 8 / 10))
  toward = if cut.fitting is :door(swing) { swing.shut.opposite() } else { cut.side.opposite() }
  center = scale.rect(cut.gap).beyond(toward, span, font_size * 3 / 2).center()
  Label { text, center, font_size, along: cut.side.along }
}

// In a small room, it's better to write across a door's swing than too small to read.
fn room_labels(room: PlacedRoom, taken: [Rect], swings: [Rect], scale: Scale) -> List<Label> {
  clear = labels_clear_of(room, taken + swings, scale)
  if clear[0].font_size >= legible_font_size { clear } else { labels_clear_of(room, taken, scale) }
}

fn labels_clear_of(room: PlacedRoom, obstacles: [Rect], scale: Scale) -> List<Label> {
  size: List<Text> = [
    scale.units.figure(room.floor.x.length()),
    "× {scale.units.figure(room.floor.y.length())}",
  ]
  var space = scale.rect(room.floor)
  centered = best_arrangement(room.name, size, space)
  if not centered.any(label => obstacles.any(obstacle => obstacle.overlaps(label.bounds()))) {
    return centered
  }

  for obstacle in obstacles {
    if obstacle.overlaps(space) { space = largest_part_clear_of(obstacle, space) }
  }

  best_arrangement(room.name, size, space)
}

// If a door sweeps the whole space, the text has to go in its swing.
fn largest_part_clear_of(obstacle: Rect, space: Rect) -> Rect {
  parts = Axis.all.flat_map(
    axis => space.span(axis).without([obstacle.span(axis)]).map(span => space.with_span(axis, span))
  )
  parts.max_by(part => part.x.length() * part.y.length()) else space
}

// Text is only broken into more lines, or turned, if it would otherwise be uncomfortably small.
fn best_arrangement(name: Str, size: [Text], space: Rect) -> List<Label> {
  words: List<Text> = unicode.words(name).map(word => "{word}")
  breaks: List<List<Text>> = [[name, size.join(" ")], words + [size.join(" ")], words + size]
  choices = Axis.all.flat_map(axis => breaks.map(lines => stack(lines, axis, space)))
  choices.first_where(labels => labels[0].font_size >= comfortable_font_size)
    else choices.max_by(labels => labels[0].font_size)
    else panic("there are six choices")
}

// Centers the lines in the space, as large as they can be.
fn stack(lines: [Text], along: Axis, space: Rect) -> List<Label> {
  across = space.span(along.other())
  var font_size = min(room_font_size, across.length() * 7 / (10 * lines.size))
  for line in lines {
    font_size = min(font_size, lettering.size_to_fit(line, space.span(along).length() * 85 / 100))
  }

  pitch = font_size * 13 / 10
  top = across.centered(pitch * (lines.size - 1)).low
  List.filled_by(lines.size, i => Label {
    text: lines[i],
    center: Point.on(along, space.span(along).middle(), top + i * pitch),
    font_size,
    along,
  })
}
