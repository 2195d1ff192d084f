// Stacks the rows of measurements around the house, and picks the scale.
import ./buildings { Building }
import ./dimensions { Row }
import ./figures { Figure, Figures }
import ./geometry { Point, Rect, Side, is_smallest_around }
import ./lengths { Units }
import ./lettering { Label }
import ./openings
import ./rounding { Precision, Step }
import ./scales { Scale }
import ./sheets { Sheet }

// Going out through a tier, there are the figures between ticks, the pointers and the moved
// figures.
pub const pointers_start = 4000
const shortest_pointer = 2500
const moved_lane_depth = 3000

pub const tick_reach = 700

// An extension line stops this short of the house, and passes its row by as much.
pub const extension_gap = 1200

const clearance = 5000    // between the house and its first tier
const figure_lift = 2000  // from a dimension line to the middle of a figure on it
const tier_gap = 2000

// What has to go on the paper, in grains. The extent includes the doors' swings, and
// in a remodel the old house. The rows' figures are rounded to the step.
pub data Survey { units: Units, extent: Rect, rows: List<Row>, step: Step }

pub fn survey(
  units: Units,
  building: Building,
  precision: Precision = :exact,
  old_bounds: Rect? = none,
) -> Survey {
  claim result.units == units and result.step == precision.step() and result.rows.size == 12
  claim every i, row in result.rows {
    row.side == Side.all[i / 3] and row.adds_up_to(building.house.bounds().span(row.side.along))
  }

  claim every i, row in result.rows {
    if i % 3 == 0 {
      row.marks_openings(building.cuts, building.house.bounds().span(row.side.along))
    }
  }

  claim is_smallest_around(result.extent, match old_bounds {
    some(bounds) => [building.house.bounds()] + openings.swept_squares(building.cuts) + [bounds]
    none => [building.house.bounds()] + openings.swept_squares(building.cuts)
  })

  var drawn = [building.house.bounds()] + openings.swept_squares(building.cuts)
  if old_bounds is some(bounds) { drawn.push(bounds) }
  Survey {
    units,
    extent: Rect.around(drawn),
    rows: Side.all.flat_map(side => dimensions.rows_along(building, side, units)),
    step: precision.step(),
  }
}

// A row on paper. `start` is the coordinate of its edge that's nearer the house.
pub data Tier { row: Row, figures: Figures, start: Int }

// The point that's at a place along the tier, and a distance out through it.
pub fn Tier.point(self, along: Int, out: Int) -> Point {
  Point.on(@row.side.along, along, @start + @row.side.outward * out)
}

// Figures stand above their line as they're read, which is toward the house on the south and east.
pub fn Tier.line_offset(self) -> Int {
  if @row.side.outward < 0 { 0 } else { pointers_start }
}

// The further a figure has moved, the deeper the pointers fan out, so that they can be told apart.
pub fn Tier.pointers_end(self) -> Int {
  shifts =
    @figures.moved_out.map(figure => (figure.fills.middle() - figure.measures.middle()).abs())
  pointers_start + shortest_pointer + (shifts.max() else 0) / 4
}

fn Tier.depth(self) -> Int {
  if @figures.moved_out.is_empty() { pointers_start } else { @pointers_end() + moved_lane_depth }
}

fn Tier.label(self, figure: Figure, out: Int) -> Label {
  Label {
    text: figure.text,
    center: @point(figure.fills.middle(), out),
    font_size: figures.font_size,
    along: @row.side.along,
  }
}

pub fn Tier.labels_between_ticks(self) -> List<Label> {
  out = @line_offset() - @row.side.outward * figure_lift
  @figures.between_ticks.map(figure => @label(figure, out))
}

pub fn Tier.labels_moved_out(self) -> List<Label> {
  out = @pointers_end() + moved_lane_depth / 2
  @figures.moved_out.map(figure => @label(figure, out))
}

pub fn Tier.labels(self) -> List<Label> { @labels_between_ticks() + @labels_moved_out() }

// A box around the tier's line with its ticks and the ends of its extension lines, and one around
// each figure. The pointers run from the one to the others.
pub fn Tier.boxes(self, scale: Scale) -> List<Rect> {
  whole = scale.span(@row.spans[0].including(@row.spans[@row.spans.size - 1]))
  line = Rect.between(
    @point(whole.low - tick_reach, @line_offset() - tick_reach),
    @point(whole.high + tick_reach, @line_offset() + extension_gap),
  )
  [line] + @labels().map(label => label.bounds())
}

pub data Layout { tiers: List<Tier>, bounds: Rect }

pub fn Layout.labels(self) -> List<Label> { @tiers.flat_map(tier => tier.labels()) }

// The house with its swings, and all that the tiers draw.
pub fn Survey.boxes(self, tiers: [Tier], scale: Scale) -> List<Rect> {
  [scale.rect(@extent)] + tiers.flat_map(tier => tier.boxes(scale))
}

pub fn Survey.lay_out(self, scale: Scale) -> Layout {
  // Every row has a tier, with a figure for each of its measurements.
  claim result.tiers.size == @rows.size and every i, tier in result.tiers {
    tier.row == @rows[i]
      and tier.figures.are_for(tier.row.spans, scale, @step)
      and tier.figures.have_places()
      and tier.figures.total()
        == tier.row.spans.sum(span => rounding.between(span, tier.row.spans[0].low, @step))
  }

  // The bounds leave nothing out, and ask for no paper that isn't used.
  claim is_smallest_around(result.bounds, @boxes(result.tiers, scale))

  var tiers = @rows.map(row => Tier {
    row,
    figures: figures.place(row.spans, scale, row.tape(@step)),
    start: 0,
  })

  // The tiers go outside a frame that's as long as any of their figures reach, so that those of two
  // sides can't meet at a corner.
  var frame = scale.rect(@extent).grown(_ => clearance)
  for tier in tiers {
    for figure in tier.figures.moved_out {
      frame = frame.including(frame.with_span(tier.row.side.along, figure.fills))
    }
  }

  for edit tier in tiers {
    tier.start = frame.edge(tier.row.side)
    frame = frame.grown(side => if side == tier.row.side { tier.depth() + tier_gap } else { 0 })
  }

  // The frame now ends in a gap for a next tier, which mustn't count against the paper.
  bounds = Rect.around(@boxes(tiers, scale))
  Layout { tiers, bounds }
}

pub data Fit { scale: Scale, sheet: Sheet }

// The largest standard scale that fits one of the sheets, with the first sheet that it fits.
pub fn Survey.best_fit(self, choices: [Sheet]) -> Fit? {
  // The scale is a standard one, and the layout fits one of the sheets at it.
  claim if result is some(fit) {
    fit.scale.units == @units
      and scales.standard_ratios(@units).has(fit.scale.ratio)
      and choices.has(fit.sheet)
      and fit.sheet.has_room_for(@lay_out(fit.scale).bounds)
  }

  // If any standard scale fits any of the sheets, the one that's picked is at least as large.
  claim every ratio in scales.standard_ratios(@units) {
    every sheet in choices {
      if sheet.has_room_for(@lay_out(Scale { units: @units, ratio }).bounds) {
        result is some(fit) and fit.scale.ratio <= ratio
      }
    }
  }

  for ratio in scales.standard_ratios(@units) {
    scale = Scale { units: @units, ratio }
    bounds = @lay_out(scale).bounds
    if choices.first_where(sheet => sheet.has_room_for(bounds)) is some(sheet) {
      return Fit { scale, sheet }
    }
  }

  none
}
