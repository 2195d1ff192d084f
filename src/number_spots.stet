// Looks for a place for an item's number. It only proposes one, and numbering.stet decides.
import ./geometry { Axis, Point, Rect, Span }
import ./lines { Line }
import ./notes { Note, legible_font_size }

const full_font_size = 2000
const wall_gap = 200  // This clears a wall's outline.

// Without a pointer, a number has to be this far from any other item's work.
const rival_gap = 600

const pointer_lengths = [2500, 4000, 6000, 8000, 10_000, 12_000, 14_000, 16_000, 18_000, 19_900]

// In thousandths. A pointer slants if it can, so that it isn't lost in a wall or a dimension line.
const headings: List<(Int, Int)> = [(707, 707), (383, 923), (923, 383), (1000, 0)].flat_map(
  ((x, y)) => [(x, y), (-y, x), (-x, -y), (y, -x)]
)

// A number stays in the `area`, and off the texts, rows and strokes. It only covers the `ink` of a
// wall or a swing as a last resort. Its pointer only has to miss the texts.
pub data Surroundings {
  area: Rect,
  texts: List<Rect>,
  rows: List<Rect>,
  strokes: List<Line>,
  ink: List<Rect>,
}

data Spot { center: Point, pointer: Line? = none }

// `works` has every item's piece of the paper, including this one's.
pub fn find(text: Str, work: Rect, works: [Rect], around: Surroundings) -> Note? {
  claim if result is some(note) { note.says(text) and note.lines[0].font_size >= 1500 }

  (full, small) = (Note.circled(text, full_font_size), Note.circled(text, legible_font_size))
  reach = work.grown(_ => pointer_lengths[pointer_lengths.size - 1] + full.patch.x.length())
  near = around.within(reach)

  // An opening's number can't help being beside the wall that it's in.
  rivals = works.filter(other => other.overlaps(reach) and not other.holds(work))
  near.first_free(full, work, rivals, near.ink)
    else near.first_free(small, work, rivals, near.ink)
    else near.first_free(small, work, rivals, [])
}

fn Surroundings.within(self, reach: Rect) -> Surroundings {
  Surroundings {
    area: @area,
    texts: @texts.filter(rect => rect.overlaps(reach)),
    rows: @rows.filter(rect => rect.overlaps(reach)),
    strokes: @strokes.filter(stroke => stroke.bounds().overlaps(reach)),
    ink: @ink.filter(rect => rect.overlaps(reach)),
  }
}

// It tries beside the work, then further and further out on a pointer, and then on the work.
fn Surroundings.first_free(self, shape: Note, work: Rect, rivals: [Rect], spared: [Rect]) -> Note? {
  claim if result is some(note) {
    note.reads_as(shape)
      and every i, line in note.lines { line.font_size == shape.lines[i].font_size }
  }

  all = points_along(work)
  own = all.filter(point => not rivals.any(rival => rival.holds(Rect.at(point))))
  anchors = if own.is_empty() { all } else { own }
  spots = anchors.flat_map(anchor => spots_beside(work, anchor, shape.patch.x.high + wall_gap))
    + spots_on_pointers(anchors, shape.radius())
    + anchors.map(center => Spot { center })
  spot = try spots.first_where(spot => {
    patch = shape.patch.shifted(spot.center)
    not patch.overlaps_any(spared) and @has_room_for(patch) and match spot.pointer {
      some(pointer) => not @texts.any(text => pointer.crosses(text))
      none => not patch.grown(_ => rival_gap).overlaps_any(rivals)
    }
  })

  shape.moved(spot.center, spot.pointer)
}

fn Surroundings.has_room_for(self, patch: Rect) -> Bool {
  @area.holds(patch)
    and not patch.overlaps_any(@texts)
    and not patch.overlaps_any(@rows)
    and not @strokes.any(stroke => stroke.crosses(patch))
}

fn long_axis(work: Rect) -> Axis {
  if work.x.length() >= work.y.length() { :x } else { :y }
}

// Points on the work's center line, from its middle outward.
fn points_along(work: Rect) -> List<Point> {
  axis = long_axis(work)
  (along, across) = (work.span(axis), work.span(axis.other()))
  [4, 3, 5, 2, 6, 1, 7].map(
    eighths => Point.on(axis, along.low + along.length() * eighths / 8, across.middle())
  )
}

fn spots_beside(work: Rect, anchor: Point, distance: Int) -> List<Spot> {
  axis = long_axis(work)
  along = if axis == :x { anchor.x } else { anchor.y }
  Span { low, high } = work.span(axis.other())
  [low - distance, high + distance].map(across => Spot { center: Point.on(axis, along, across) })
}

fn spots_on_pointers(anchors: [Point], radius: Int) -> List<Spot> {
  var spots = List<Spot>()
  for length in pointer_lengths {
    for from in anchors {
      for heading in headings {
        pointer = Line { from, to: toward(from, heading, length) }
        spots.push(Spot { center: toward(from, heading, length + radius), pointer })
      }
    }
  }

  spots
}

fn toward(from: Point, heading: (Int, Int), distance: Int) -> Point {
  Point { x: from.x + heading.0 * distance / 1000, y: from.y + heading.1 * distance / 1000 }
}
