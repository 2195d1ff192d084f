// The text inside the house: each room's name and size, the widths that no row gives, and the
// places of the inside openings.
import ./buildings { Building }
import ./geometry { Rect }
import ./lines { Line }
import ./moving { Ground }
import ./notes { Board, Note, Slot, padding }
import ./opening_figures { OpeningFigure, OpeningFigures }
import ./openings { Cut }
import ./place_lines { PlaceLine }
import ./remodel_drawing { mask_reach }
import ./room_labels { RoomLabel }
import ./scales { Scale }

// A note's own padding makes up the rest.
const dash_clearance = mask_reach - padding

// A place's figure is on a pointer from its own line, or in its opening, or else has no other
// place's line between it and its own.
pub spec fn is_plainly_for(
  note: Note,
  line: PlaceLine,
  cut: Cut,
  places: [PlaceLine?],
  scale: Scale,
) -> Bool {
  (note.pointer is some(pointer) and line.line().bounds().holds(Rect.at(pointer.from)))
    or scale.is_within(note.patch, cut.gap)
    or not line.is_parted_from(note.patch, places)
}

// In a remodel, `gone` is the solid wall that goes.
pub fn inside(building: Building, places: [PlaceLine?], scale: Scale, gone: [Rect] = []) -> Board {
  proved require openings.are_clear(building.cuts, building.house)
    and places.size == building.cuts.size
  proved require every place in places {
    if place is some(line) { line.stretch.low < line.stretch.high }
  }

  claim result.room_count == building.house.rooms.size
    and result.opening_count == building.cuts.size
    and (every i in 0..building.house.rooms.size { result.note(:room(i)).lines.size > 0 })
    and every stroke in place_lines.strokes(places) { result.strokes.has(stroke) }

  claim every i, cut in building.cuts {
    cut.is_outside or result.note(:width(i)).says(scale.units.figure(cut.span().length()))
  }

  claim every i in 0..building.cuts.size {
    if places[i] is some(line) {
      result.note(:place(i)).says(scale.units.figure(line.stretch.length()))
    }
  }

  claim every i, cut in building.cuts {
    if places[i] is some(line) {
      is_plainly_for(result.note(:place(i)), line, cut, places, scale)
    }
  }

  strokes = place_lines.strokes(places)
  ground = ground_of(building, places, gone, scale)
  rooms = building.house.rooms.map(room => RoomLabel(room, strokes, scale))
  figures = opening_figures.for_cuts(building.cuts, places, ground.swings, strokes, scale)
  board = first_board(rooms.map(room => room.in_core), figures, strokes, building, scale)
  Labeler { board, rooms, figures: figures.widths + figures.places, strokes, ground }.make_passes()
}

fn ground_of(building: Building, places: [PlaceLine?], gone: [Rect], scale: Scale) -> Ground {
  Ground {
    floors: building.house.rooms.map(room => scale.rect(room.floor)),
    swings: openings.swept_squares(building.cuts).map(square => scale.rect(square)),
    place_boxes: places.filter_map(place => place?.bounds()),
    dashes: gone.map(piece => scale.rect(piece).grown(_ => dash_clearance)),
  }
}

// At worst, a room's label goes in the middle of the room, and a figure in the opening itself.
fn first_board(
  cores: [Note],
  figures: OpeningFigures,
  strokes: [Line],
  building: Building,
  scale: Scale,
) -> Board {
  proved require openings.are_clear(building.cuts, building.house)
  proved require figures.share_gaps(building.cuts, strokes, scale)
  proved require cores.size == building.house.rooms.size and every i, note in cores {
    scale.is_within(note.patch, building.house.rooms[i].floor)
      and note.is_clear_of(strokes)
      and note.pointer is none
      and note.lines.size > 0
  }

  claim result.room_count == cores.size and result.opening_count == building.cuts.size
  claim still_has(result, figures.widths + figures.places, strokes)

  widths = figures.widths.map(figure => figure.in_gap)
  places = figures.places.map(figure => figure.in_gap)

  // Each patch is in a floor or a gap. Those are all apart, and so are the two patches in one gap.
  spec patches = (cores + widths + places).map(note => note.patch)
  spec gaps = building.cuts.map(cut => cut.gap)
  spec ground = building.house.rooms.map(room => room.floor) + gaps + gaps
  prove every later in 0..patches.size, earlier in 0..later {
    not patches[earlier].overlaps(patches[later])
  } by {
    scale.keeps_apart(patches[earlier], patches[later], ground[earlier], ground[later])
  }

  Board(cores, widths, places, strokes)
}

// Each pass offers some notes better places, and the board takes those that are free. The `figures`
// are in the order that they get their turns, and `strokes` are the places' lines.
type Labeler {
  board: Board,
  rooms: List<RoomLabel>,
  figures: List<OpeningFigure>,
  strokes: List<Line>,
  ground: Ground,
}
  claim @board.room_count == @rooms.size and still_has(@board, @figures, @strokes)
  claim every i, figure in @figures {
    figure.slot is not :room(_) and every other in @figures[..i] { other.slot != figure.slot }
  }

// No pass loses a room's label or a line, or changes what a figure says.
spec fn still_has(board: Board, figures: [OpeningFigure], strokes: [Line]) -> Bool {
  (every i in 0..board.room_count { board.note(:room(i)).lines.size > 0 })
    and (every figure in figures {
      board.has(figure.slot)
        and board.note(figure.slot).reads_as(figure.in_gap)
        and figure.may_be(board.note(figure.slot))
    })
    and every stroke in strokes { board.strokes.has(stroke) }
}

fn Labeler.make_passes(take self) -> Board {
  claim result.room_count == old @board.room_count
    and result.opening_count == old @board.opening_count
  claim still_has(result, old @figures, old @strokes)

  @put_figures_beside()
  @spread_out_rooms()
  @move_small_text()
  @put_small_figures_beside()

  // This comes last, so that no figure has to give way to a label that moves off the dashes.
  @move_rooms_off_dashes()
  @board
}

// Each figure goes beside what it measures, if it can be read there.
fn Labeler.put_figures_beside(edit self) {
  for figure in @figures {
    @board.improve(figure.slot, figure.beside.filter(note => note.is_legible()))
  }
}

// Each room's label takes the floor that the figures have left.
fn Labeler.spread_out_rooms(edit self) {
  var written = List<Rect>()
  for figure in @figures {
    note = @board.note(figure.slot)
    if not note.lines.is_empty() { written.push(note.patch) }
  }

  for i, room in @rooms {
    note = room.spread_out(written, @ground) else continue
    @board.improve(:room(i), [note])
  }
}

// Text that's too small to read moves to clear floor nearby. One note that moves may clear the way
// for another's pointer, so it goes round until none does.
fn Labeler.move_small_text(edit self) {
  loop {
    has_moved_room = @move_small_rooms()
    has_moved_figure = @move_small_figures()
    if not has_moved_room and not has_moved_figure { return }
  }
}

// Returns whether any moved. If the nearest place is on dashes, the rest of the room is tried
// first.
fn Labeler.move_small_rooms(edit self) -> Bool {
  var has_moved = false
  for i, room in @rooms {
    slot = Slot.room(i)
    if @board.note(slot).is_legible() { continue }
    nearest =
      moving.nearest_place(@board, slot, room.shapes(), :room(room.floor), @ground) else continue
    @board.improve(slot, room.off_dashes(nearest, @board, slot, @ground) + [nearest])
    if @board.note(slot).is_legible() { has_moved = true }
  }

  has_moved
}

// Returns whether any moved.
fn Labeler.move_small_figures(edit self) -> Bool {
  var has_moved = false
  for figure in @figures {
    if @board.note(figure.slot).is_legible() { continue }
    nearest =
      moving.nearest_place(@board, figure.slot, figure.shapes, figure.target, @ground) else continue
    @board.improve(figure.slot, [nearest])
    if @board.note(figure.slot).is_legible() { has_moved = true }
  }

  has_moved
}

// A figure that has to stay small still goes beside what it measures, if it can.
fn Labeler.put_small_figures_beside(edit self) {
  for figure in @figures {
    if @board.note(figure.slot).is_legible() { continue }
    @board.improve(figure.slot, figure.beside.filter(note => note.font_size() > 0))
  }
}

// In a remodel, a room's label that hides any dashes goes elsewhere in its room, if it can.
fn Labeler.move_rooms_off_dashes(edit self) {
  for i, room in @rooms {
    slot = Slot.room(i)
    @board.improve(slot, room.off_dashes(@board.note(slot), @board, slot, @ground))
  }
}
