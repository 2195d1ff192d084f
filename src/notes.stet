// Shares out the paper inside the house, so that no text there is on top of another, or has a
// line through it.
import ./geometry { Axis, Point, Rect, Span, are_disjoint }
import ./lettering { Label, are_apart }
import ./lines { Line }

pub const legible_font_size = 1500
pub const padding = 250  // This is kept clear around a note that has moved.

// The lines of one measurement, and the patch of paper that's kept for them. If it has moved
// away from what it measures, a pointer leads from that to the patch.
pub type Note {
  pub readonly lines: List<Label>,
  pub readonly patch: Rect,
  pub readonly pointer: Line? = none,
}
  claim every line in @lines { line.is_in(@patch) }
  claim are_apart(@lines)

pub spec fn Note.says(self, text: Str) -> Bool { @lines.size == 1 and @lines[0].text == text }

pub spec fn Note.reads_as(self, other: Note) -> Bool {
  @lines.size == other.lines.size and every i, line in @lines { line.text == other.lines[i].text }
}

pub fn Note.blank(patch: Rect) -> Note { Note { lines: [], patch } }
pub fn Note.of(take line: Label) -> Note { Note { patch: line.bounds(), lines: [line] } }

// Centers the lines in the space, as large as they can be.
pub fn Note.stacked(texts: [Text], along: Axis, space: Rect, largest: Size) -> Note {
  require space.x.low <= space.x.high and space.y.low <= space.y.high
  claim result.patch == space and result.pointer is none
  claim result.lines.size == texts.size and every i, text in texts { result.lines[i].text == text }

  length = space.span(along)
  across = space.span(along.other())
  var font_size = min(largest, across.length() * 7 / (10 * texts.size))
  for i, text in texts {
    invariant every done in texts[..i] {
      every size in 0..=font_size {
        0 <= lettering.exact_width(done, size) <= length.length() * 85 / 100
      }
    }

    font_size = min(font_size, lettering.size_to_fit(text, length.length() * 85 / 100))
  }

  pitch = font_size * 13 / 10
  top = across.centered(pitch * (texts.size - 1)).low
  proof stack_fits(across, texts.size, font_size, pitch, top)
  lines = List.filled_by(texts.size, i => Label {
    text: texts[i],
    center: Point.on(along, length.middle(), top + i * pitch),
    font_size,
    along,
  })

  Note { lines, patch: space }
}

// Lines at this pitch are clear of each other, and of both edges of the space.
proof fn stack_fits(across: Span, count: Int, font_size: Int, pitch: Int, top: Int) {
  require count > 0 and across.low <= across.high
  require 0 <= font_size <= (across.high - across.low) * 7 / (10 * count)
  require pitch == font_size * 13 / 10
  require top == across.low + (across.high - across.low - pitch * (count - 1)).floor_div(2)
  claim every i in 0..count {
    low = top + i * pitch + (-font_size).floor_div(2)
    across.low <= low and low + font_size <= across.high
  }

  claim every later in 0..count {
    every earlier in 0..later { earlier * pitch + font_size <= later * pitch }
  }
}

pub fn Note.font_size(self) -> Int { @lines[0].font_size }

pub fn Note.is_legible(self) -> Bool { @lines.all(line => line.font_size >= legible_font_size) }

// The same lines, with no more paper than they need.
pub fn Note.trimmed(self) -> Note {
  Note { lines: @lines, patch: Rect.around(@lines.map(line => line.bounds())) }
}

// Whether its text is on any of these, or has less than its padding between them.
pub fn Note.crowds_any(self, rects: [Rect]) -> Bool {
  @trimmed().patch.grown(_ => padding).overlaps_any(rects)
}

// The lines at the smallest legible size, centered on the origin and ready to be moved.
pub fn Note.loose(texts: [Text], along: Axis) -> Note {
  claim result.lines.size == texts.size and every i, text in texts { result.lines[i].text == text }

  reach = texts.sum(text => lettering.width(text, legible_font_size) + legible_font_size)
  space = Rect.at(Point { x: 0, y: 0 }).grown(_ => reach)
  tight = Note.stacked(texts, along, space, legible_font_size).trimmed()
  Note { lines: tight.lines, patch: tight.patch.grown(_ => padding) }
}

// A number that's ready to be moved likewise. Its patch is a square, with space for a circle.
pub fn Note.circled(text: Str, font_size: Size) -> Note {
  line = Label { text, center: Point { x: 0, y: 0 }, font_size }
  width = max(lettering.width(text, font_size), font_size)
  radius = (width * width + font_size * font_size).isqrt() / 2 + font_size / 10
  square = Rect.at(line.center).grown(_ => radius + padding)
  Note { patch: square.including(line.bounds()), lines: [line] }
}

pub fn Note.radius(self) -> Int { @patch.x.length() / 2 - padding }

pub fn Note.moved(self, shift: Point, pointer: Line?) -> Note {
  claim result.reads_as(self)

  lines = @lines.map(line => Label {
    ..line,
    center: Point { x: line.center.x + shift.x, y: line.center.y + shift.y },
  })

  Note { lines, patch: @patch.shifted(shift), pointer }
}

// Which of a board's notes is meant, by the index of its room or its opening in the plan.
pub type Slot = room(Size) | width(Size) | place(Size)

// Each note starts in a patch of its own, and only moves to one that's free. So there's always a
// place for it, however crowded the house is. A figure that isn't needed has a blank note.
pub type Board {
  pub readonly room_count: Size,
  pub readonly opening_count: Size,
  pub readonly notes: List<Note>,
  pub readonly strokes: List<Line>,
}
  claim @notes.size == @room_count + 2 * @opening_count
  claim are_disjoint(@notes.map(note => note.patch))
  claim every note in @notes { note.is_clear_of(@strokes) }
  claim every note in @notes {
    if note.pointer is some(pointer) { @strokes.has(pointer) }
  }

pub spec fn Note.is_clear_of(self, strokes: [Line]) -> Bool {
  every stroke in strokes { stroke.is_clear_of(@patch) }
}

pub fn Board.new(
  take rooms: List<Note>,
  take widths: List<Note>,
  take places: List<Note>,
  take strokes: List<Line>,
) -> Board {
  proved require widths.size == places.size
  proved require are_disjoint((rooms + widths + places).map(note => note.patch))
  proved require every note in rooms + widths + places {
    note.is_clear_of(strokes) and note.pointer is none
  }

  Board {
    room_count: rooms.size,
    opening_count: widths.size,
    notes: rooms + widths + places,
    strokes,
  }
}

pub fn Board.has(self, slot: Slot) -> Bool {
  match slot {
    :room(i) => i < @room_count
    :width(i) | :place(i) => i < @opening_count
  }
}

// Nothing but this and `new` depends on the order of the notes.
fn Board.index_of(self, slot: Slot) -> Size {
  require @has(slot)

  match slot {
    :room(i) => i
    :width(i) => @room_count + i
    :place(i) => @room_count + @opening_count + i
  }
}

pub fn Board.note(self, slot: Slot) -> read Note { @notes[@index_of(slot)] }

// The notes that reach into an area, apart from the one in this slot.
pub fn Board.others_in(self, area: Rect, slot: Slot) -> List<read Note> {
  index = @index_of(slot)
  var others = List<read Note>()
  for i, other in @notes {
    if i != index and other.patch.overlaps(area) { others.push(other) }
  }

  others
}

// Replaces a note with the first of these choices that's clear of all the others, if any is.
pub fn Board.improve(edit self, slot: Slot, choices: [Note]) {
  require @has(slot)
  claim @room_count == old @room_count and @opening_count == old @opening_count
  claim every other: Slot {
    if @has(other) {
      @note(other) == (old self).note(other) or (other == slot and choices.has(@note(other)))
    }
  }

  claim every stroke in old @strokes { @strokes.has(stroke) }

  index = @index_of(slot)
  choice = choices.first_where(
    note => @is_free(note.patch, index) and @has_clear_pointer(note, index)
  ) else return
  @notes[index] = choice
  if choice.pointer is some(pointer) { @strokes.push(pointer) }
}

fn Board.is_free(self, patch: Rect, index: Size) -> Bool {
  for i, other in @notes {
    if i != index and other.patch.overlaps(patch) { return false }
  }

  not @strokes.any(stroke => stroke.crosses(patch))
}

fn Board.has_clear_pointer(self, note: Note, index: Size) -> Bool {
  pointer = note.pointer else return true
  for i, other in @notes {
    if i != index and pointer.crosses(other.patch) { return false }
  }

  not pointer.crosses(note.patch)
}

pub fn Board.labels(self) -> List<Label> {
  claim are_apart(result)
  claim every label in result {
    every stroke in @strokes { stroke.misses_text(label) }
  }

  claim every note in @notes {
    every line in note.lines { result.has(line) }
  }

  claim every label in result {
    any note in @notes { note.lines.has(label) }
  }

  var labels = List<Label>()
  for i, note in @notes {
    invariant every label in labels {
      any done in 0..i { label.is_in(@notes[done].patch) }
    }

    labels.extend(note.lines)
  }

  labels
}
