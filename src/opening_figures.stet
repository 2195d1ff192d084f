// The figures for an opening's width and place, and where each of them may go.
import ./geometry { Axis, Rect, Span }
import ./lettering { Label }
import ./lines { Line, clear_part }
import ./moving { Target }
import ./notes { Note, Slot }
import ./openings { Cut }
import ./place_lines { PlaceLine }
import ./scales { Scale }

const largest_font_size = 2000

// In the opening itself, a place could be taken for a width, so it never counts as readable there.
const place_in_gap_font_size = 1000

// A figure starts out in the opening itself, where no other text can be. It would rather be
// `beside` what it measures, in the first of those places that's free. Failing that, it moves
// away in one of its `shapes`, with a pointer from the `target`.
pub type OpeningFigure {
  pub readonly slot: Slot,
  pub readonly in_gap: Note,
  pub readonly beside: List<Note>,
  pub readonly shapes: List<Note>,
  pub readonly target: Target,
}
  // Wherever it goes, it says the same.
  claim every note in @beside { note.reads_as(@in_gap) }
  claim every note in @shapes { note.reads_as(@in_gap) }
  claim @in_gap.pointer is none

pub spec fn OpeningFigure.is_figure_for(self, span: Span, scale: Scale) -> Bool {
  length = span.high - span.low
  0 <= length <= Int.max_value() and @in_gap.says(scale.units.figure(length))
}

// These are all the places that a figure can end up in.
pub spec fn OpeningFigure.may_be(self, note: Note) -> Bool {
  note == @in_gap or @beside.has(note) or @target.is_pointed_to(note.pointer)
}

// Wherever a place's figure goes, it can't be taken for another line's.
spec fn OpeningFigure.belongs_to(self, place: PlaceLine, places: [PlaceLine?]) -> Bool {
  @target is :point(point)
    and place.line().bounds().holds(Rect.at(point))
    and every note in @beside { not place.is_parted_from(note.patch, places) }
}

// A row gives an outside opening's width, unless one in front of it or behind it splits the figure.
fn needs_width(cut: Cut, cuts: [Cut]) -> Bool {
  not cut.is_outside
    or cuts.any(
      other => other.is_outside
        and other.side == cut.side
        and other.span().overlaps(cut.span())
        and not other.span().holds(cut.span())
    )
}

// Each opening has one of each. One that isn't needed is blank.
pub data OpeningFigures { widths: List<OpeningFigure>, places: List<OpeningFigure> }

// An opening's two figures start out in different parts of its gap, and clear of these lines.
pub spec fn OpeningFigures.share_gaps(self, cuts: [Cut], lines: [Line], scale: Scale) -> Bool {
  @widths.size == cuts.size and @places.size == cuts.size and every i, cut in cuts {
    @widths[i].starts_in(:width(i), cut, lines, scale)
      and @places[i].starts_in(:place(i), cut, lines, scale)
      and not @widths[i].in_gap.patch.overlaps(@places[i].in_gap.patch)
  }
}

spec fn OpeningFigure.starts_in(self, slot: Slot, cut: Cut, lines: [Line], scale: Scale) -> Bool {
  @slot == slot and scale.is_within(@in_gap.patch, cut.gap) and @in_gap.is_clear_of(lines)
}

pub fn for_cuts(
  cuts: [Cut],
  places: [PlaceLine?],
  swings: [Rect],
  lines: [Line],
  scale: Scale,
) -> OpeningFigures {
  proved require places.size == cuts.size and every cut in cuts {
    cut.gap.x.low <= cut.gap.x.high and cut.gap.y.low <= cut.gap.y.high
  }

  claim result.share_gaps(cuts, lines, scale)
  claim every i, cut in cuts {
    cut.is_outside or result.widths[i].is_figure_for(cut.span(), scale)
  }

  claim every i, place in places {
    if place is some(line) {
      result.places[i].is_figure_for(line.stretch, scale)
        and result.places[i].belongs_to(line, places)
    }
  }

  pairs = List.filled_by(
    cuts.size,
    i => for_cut(i, cuts[i], cuts, places[i], places, swings, lines, scale),
  )
  OpeningFigures { widths: pairs.map(pair => pair.0), places: pairs.map(pair => pair.1) }
}

fn for_cut(
  index: Size,
  cut: Cut,
  cuts: [Cut],
  place: PlaceLine?,
  places: [PlaceLine?],
  swings: [Rect],
  lines: [Line],
  scale: Scale,
) -> (OpeningFigure, OpeningFigure) {
  proved require cut.gap.x.low <= cut.gap.x.high and cut.gap.y.low <= cut.gap.y.high
  claim cut.is_outside or result.0.is_figure_for(cut.span(), scale)
  claim if place is some(line) {
    result.1.is_figure_for(line.stretch, scale) and result.1.belongs_to(line, places)
  }

  claim result.0.starts_in(:width(index), cut, lines, scale)
  claim result.1.starts_in(:place(index), cut, lines, scale)
  claim not result.0.in_gap.patch.overlaps(result.1.in_gap.patch)

  (width_space, place_space) = share_gap(cut, place, scale)
  width = if needs_width(cut, cuts) {
    width_figure(:width(index), cut, clear_part(width_space, lines), scale)
  } else {
    blank(:width(index), clear_part(width_space, lines))
  }

  line = place else return (width, blank(:place(index), place_space))
  (width, place_figure(:place(index), line, places, clear_part(place_space, lines), swings, scale))
}

fn blank(slot: Slot, space: Rect) -> OpeningFigure {
  OpeningFigure {
    slot,
    in_gap: Note.blank(space),
    beside: [],
    shapes: [],
    target: :point(space.center()),
  }
}

// A place gets the quarter of the gap that's next to its line, and the width has the rest.
fn share_gap(cut: Cut, place: PlaceLine?, scale: Scale) -> (Rect, Rect) {
  gap = scale.rect(cut.gap)
  line = place else return (gap, Rect.at(gap.corner(:north, :west)))
  along = cut.side.along
  Span { low, high } = gap.span(along)
  quarter = (high - low) / 4
  (width, rest) = if line.jamb == low {
    (Span { low: low + quarter, high }, Span { low, high: low + quarter })
  } else {
    (Span { low, high: high - quarter }, Span { low: high - quarter, high })
  }

  (gap.with_span(along, width), gap.with_span(along, rest))
}

// A width is best inside a door's swing, or else on the side of the opening's own room. If that's
// taken, it tries the other side of the wall before it shrinks.
fn width_figure(slot: Slot, cut: Cut, space: Rect, scale: Scale) -> OpeningFigure {
  claim result.slot == slot and result.in_gap.patch == space
  claim result.is_figure_for(cut.span(), scale)

  text = scale.units.figure(cut.span().length())
  span = scale.span(cut.span())
  full_size = size_along(text, span)
  best = if cut.fitting is :door(swing) { swing.shut.opposite() } else { cut.side.opposite() }
  var beside = List<Note>()
  for font_size in [full_size, full_size * 3 / 4, full_size / 2] {
    for toward in [best, best.opposite()] {
      center = scale.rect(cut.gap).beyond(toward, span, font_size * 3 / 2).center()
      beside.push(Note.of(Label { text, center, font_size, along: cut.side.along }))
    }
  }

  OpeningFigure {
    slot,
    in_gap: Note.stacked([text], cut.side.along, space, largest_font_size),
    beside,
    shapes: shapes_of(text),
    target: :point(scale.rect(cut.gap).center()),
  }
}

// A place stands on its line, between the ticks. A door that swings over it makes it cramped, and
// so does another place's line that's too close above its own.
fn place_figure(
  slot: Slot,
  place: PlaceLine,
  places: [PlaceLine?],
  space: Rect,
  swings: [Rect],
  scale: Scale,
) -> OpeningFigure {
  claim result.slot == slot and result.in_gap.patch == space
  claim result.is_figure_for(place.stretch, scale)
  claim result.belongs_to(place, places)

  text = scale.units.figure(place.stretch.length())
  along = place.side.along
  foot = place.offset + place.tick_reach()
  full_size = min(size_along(text, place.span), (place.depth - foot) * 9 / 10)
  var beside = List<Note>()
  for font_size in [full_size, full_size * 3 / 4, full_size / 2] {
    center = place.point(place.span.middle(), foot + (font_size + 1) / 2)
    note = Note.of(Label { text, center, font_size, along })
    if place.is_parted_from(note.patch, places) { continue }
    if not note.is_legible() or not note.patch.overlaps_any(swings) { beside.push(note) }
  }

  OpeningFigure {
    slot,
    in_gap: Note.stacked([text], along, space, place_in_gap_font_size),
    beside,
    shapes: shapes_of(text),
    target: :point(place.line().bounds().center()),
  }
}

fn shapes_of(text: Str) -> List<Note> { Axis.all.map(axis => Note.loose([text], axis)) }

fn size_along(text: Str, span: Span) -> Int {
  min(largest_font_size, lettering.size_to_fit(text, span.length() * 8 / 10))
}
