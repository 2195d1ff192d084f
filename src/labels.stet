// The text inside the house: each room's name and size, the widths that no row gives, and the
// places of the inside openings.
import ./buildings { Building }
import ./geometry { Rect }
import ./lines { Line }
import ./moving { Ground, Target }
import ./notes { Board, Note, Slot, padding }
import ./opening_figures { OpeningFigure, OpeningFigures }
import ./openings { Cut }
import ./place_lines { PlaceLine }
import ./remodel_drawing { mask_reach }
import ./room_labels { RoomLabel }
import ./scales { Scale }

// A note's own padding makes up the rest.
const dash_clearance = mask_reach - padding

// No pass loses a room's label or a line, or changes what a figure says.
spec fn still_has(
  board: Board,
  building: Building,
  figures: [OpeningFigure],
  strokes: [Line],
) -> Bool {
  board.room_count == building.house.rooms.size
    and board.opening_count == building.cuts.size
    and (every i in 0..board.room_count { board.note(:room(i)).lines.size > 0 })
    and (every figure in figures {
      board.has(figure.slot)
        and board.note(figure.slot).reads_as(figure.in_gap)
        and figure.may_be(board.note(figure.slot))
    })
    and every stroke in strokes { board.strokes.has(stroke) }
}

// A place's figure is on a pointer from its own line, or in its opening, or else has no other
// place's line between it and its own.
pub spec fn is_plainly_for(
  note: Note,
  line: PlaceLine,
  cut: Cut,
  places: [PlaceLine?],
  scale: Scale,
) -> Bool {
  (note.pointer is some(pointer) and line.line().bounds().holds(Rect.at(pointer.from)))
    or scale.is_within(note.patch, cut.gap)
    or not line.is_parted_from(note.patch, places)
}

// In a remodel, `gone` is the solid wall that goes.
pub fn inside(building: Building, places: [PlaceLine?], scale: Scale, gone: [Rect] = []) -> Board {
  proved require openings.are_clear(building.cuts, building.house)
    and places.size == building.cuts.size
  proved require every place in places {
    if place is some(line) { line.stretch.low < line.stretch.high }
  }

  claim result.room_count == building.house.rooms.size
    and result.opening_count == building.cuts.size
    and (every i in 0..building.house.rooms.size { result.note(:room(i)).lines.size > 0 })
    and every stroke in place_lines.strokes(places) { result.strokes.has(stroke) }

  claim every i, cut in building.cuts {
    cut.is_outside or result.note(:width(i)).says(scale.units.figure(cut.span().length()))
  }

  claim every i in 0..building.cuts.size {
    if places[i] is some(line) {
      result.note(:place(i)).says(scale.units.figure(line.stretch.length()))
    }
  }

  claim every i, cut in building.cuts {
    if places[i] is some(line) {
      is_plainly_for(result.note(:place(i)), line, cut, places, scale)
    }
  }

  strokes = place_lines.strokes(places)
  rooms = building.house.rooms.map(room => RoomLabel(room, scale))
  ground = Ground {
    floors: rooms.map(room => room.floor),
    swings: openings.swept_squares(building.cuts).map(square => scale.rect(square)),
    place_boxes: places.filter_map(place => place?.bounds()),
    dashes: gone.map(piece => scale.rect(piece).grown(_ => dash_clearance)),
  }

  // At worst, a room's label goes in the middle of the room, and a figure in the opening itself.
  cores = rooms.map(room => room.in_core(strokes))
  by_opening = opening_figures.for_cuts(building.cuts, places, ground.swings, strokes, scale)
  var board = first_board(cores, by_opening, strokes, building, scale)
  figures = by_opening.widths + by_opening.places

  for figure in figures {
    invariant still_has(board, building, figures, strokes)

    board.improve(figure.slot, figure.beside.filter(note => note.is_legible()))
  }

  written = figures.map(figure => board.note(figure.slot)).filter(note => not note.lines.is_empty())
  taken = written.map(note => note.patch)
  for i, room in rooms {
    invariant still_has(board, building, figures, strokes)

    if room.spread_out(cores[i], taken, ground) is some(note) { board.improve(:room(i), [note]) }
  }

  // One that moves may clear the way for another's pointer, so it goes round until none does.
  var has_moved = true
  while has_moved {
    invariant still_has(board, building, figures, strokes)

    has_moved = false
    for i, room in rooms {
      invariant still_has(board, building, figures, strokes)

      if board.note(:room(i)).is_legible() { continue }
      nearest = moving.nearest_place(board, :room(i), room.shapes(), :room(room.floor), ground)
        else continue
      board.improve(:room(i), room.off_dashes(nearest, board, :room(i), ground) + [nearest])
      if board.note(:room(i)).is_legible() { has_moved = true }
    }

    for figure in figures {
      invariant still_has(board, building, figures, strokes)

      if board.note(figure.slot).is_legible() { continue }
      if move_out(edit board, figure.slot, figure.shapes, figure.target, ground) {
        has_moved = true
      }
    }
  }

  // A figure that has to stay small still goes beside what it measures, if it can.
  for figure in figures {
    invariant still_has(board, building, figures, strokes)

    if board.note(figure.slot).is_legible() { continue }
    board.improve(figure.slot, figure.beside.filter(note => note.font_size() > 0))
  }

  // This comes last, so that no figure has to give way to a label that moves off the dashes.
  for i, room in rooms {
    invariant still_has(board, building, figures, strokes)

    board.improve(:room(i), room.off_dashes(board.note(:room(i)), board, :room(i), ground))
  }

  board
}

fn first_board(
  cores: [Note],
  figures: OpeningFigures,
  strokes: [Line],
  building: Building,
  scale: Scale,
) -> Board {
  proved require openings.are_clear(building.cuts, building.house)
  proved require figures.share_gaps(building.cuts, strokes, scale)
  proved require cores.size == building.house.rooms.size and every i, note in cores {
    scale.is_within(note.patch, building.house.rooms[i].floor)
      and note.is_clear_of(strokes)
      and note.pointer is none
      and note.lines.size > 0
  }

  claim still_has(result, building, figures.widths + figures.places, strokes)

  widths = figures.widths.map(figure => figure.in_gap)
  places = figures.places.map(figure => figure.in_gap)

  // Each patch is in a floor or a gap. Those are all apart, and so are the two patches in one gap.
  spec patches = (cores + widths + places).map(note => note.patch)
  spec gaps = building.cuts.map(cut => cut.gap)
  spec ground = building.house.rooms.map(room => room.floor) + gaps + gaps
  prove every later in 0..patches.size, earlier in 0..later {
    not ground[earlier].overlaps(ground[later]) or not patches[earlier].overlaps(patches[later])
  }

  prove every later in 0..patches.size, earlier in 0..later {
    not patches[earlier].overlaps(patches[later])
  } by {
    scale.keeps_apart(patches[earlier], patches[later], ground[earlier], ground[later])
  }

  Board(cores, widths, places, strokes)
}

// Returns whether it moved.
fn move_out(edit board: Board, slot: Slot, shapes: [Note], target: Target, ground: Ground) -> Bool {
  note = moving.nearest_place(board, slot, shapes, target, ground) else return false
  board.improve(slot, [note])
  board.note(slot).is_legible()
}
