// Draws the border, and the strip along the bottom with the title, the scale and a north arrow.
// A remodel's also has a key to its walls, and a rounded sheet's gives the step.
import markup
import ./geometry { Point, Rect, Span }
import ./layouts { Fit }
import ./lengths { Units, foot, inch }
import ./lettering { Label }
import ./rounding { Precision }
import ./scales { Scale, mm }
import ./sheets
import ./svg { Pen }

const longest_bar = 40 * mm
const key_width = 26 * mm
const smallest_whole_caption = 2000

pub fn draw(title: Str, fit: Fit, page: Rect, has_key: Bool, precision: Precision) -> Html {
  border = page.grown(_ => -sheets.margin)
  strip = border.beyond(:south, border.x, -sheets.title_block_height)
  arrow_cell = strip.beyond(:east, strip.y, -14 * mm)
  bar_cell = arrow_cell.beyond(:west, strip.y, longest_bar + 12 * mm)
  key_cell = bar_cell.beyond(:west, strip.y, if has_key { key_width } else { 0 })
  title_cell = strip.with_span(:x, Span { low: strip.x.low, high: key_cell.x.low })
  var parts: List<Html> = [
    svg.boxes(:outline, [border]),
    svg.boxes(:dimension, [title_cell, bar_cell, arrow_cell]),
    title_over(title, captions(fit, title_cell, has_key, precision), title_cell),
    scale_bar(bar_cell, fit.scale),
    north_arrow(arrow_cell),
  ]
  if has_key { parts.push(key(key_cell)) }
  svg.group("title-block", parts)
}

// The lines that go under the title.
fn captions(fit: Fit, cell: Rect, has_key: Bool, precision: Precision) -> List<Text> {
  units = match fit.scale.units {
    :metric => "millimeters"
    :imperial => "feet and inches"
  }

  scale = "Scale {fit.scale.name()} on {fit.sheet.paper.title},"
  rest = "printed at 100%. Sizes in {units}."
  whole = "{scale} {rest}"

  // On narrow paper, a key leaves too little space for that to be read on one line.
  is_split = has_key and size_in(cell, whole) < smallest_whole_caption
  var lines: List<Text> = if is_split { [scale, rest] } else { [whole] }
  if precision is :rounded(step) {
    lines.push("Outside dimensions rounded to {fit.scale.units.phrase(step)}.")
  }

  lines
}

// A size is the largest that a line's font may be, and a drop is how far it is below the cell's
// middle. `size` and `drop` are the first caption's, and each later one is a `pitch` further down.
table Spacing    | title_size: Int | title_drop: Int | size: Int | drop: Int | pitch: Int {
  one_caption    | 4500            | -2200           | 2800      | 3400      | 0
  two_captions   | 4500            | -3600           | 2400      | 1200      | 3200
  three_captions | 4000            | -4200           | 2200      | -500      | 2700
}

fn title_over(title: Str, lines: [Text], cell: Rect) -> Html {
  spacing = Spacing.all[lines.size - 1]
  var parts: List<Html> = [line_in(cell, title, spacing.title_size, spacing.title_drop)]
  for i, line in lines {
    parts.push(line_in(cell, line, spacing.size, spacing.drop + i * spacing.pitch))
  }

  Html.join(parts)
}

fn key(cell: Rect) -> Html {
  svg.group("key", [
    svg.boxes(:dimension, [cell]),
    key_entry(cell, -4 * mm, [:wall, :outline], "Wall that stays"),
    key_entry(cell, 0, [:new_wall, :fine], "New wall"),
    key_entry(cell, 4 * mm, [:removed_wall], "Wall to remove"),
  ])
}

fn key_entry(cell: Rect, drop: Int, pens: [Pen], text: Str) -> Html {
  font_size = 2000
  y = cell.y.middle() + drop
  sample = Rect {
    x: Span { low: cell.x.low + 2 * mm, high: cell.x.low + 8 * mm },
    y: Span.at(y).centered(2 * mm),
  }

  center = Point { x: sample.x.high + 2 * mm + lettering.width(text, font_size) / 2, y }
  Html.join(
    pens.map(pen => svg.boxes(pen, [sample]))
      + [svg.text(:black, Label { text, center, font_size })]
  )
}

fn size_in(cell: Rect, text: Str) -> Int { lettering.size_to_fit(text, cell.x.length() - 4 * mm) }

// Centers a line of text `drop` below the middle of a cell, and shrinks it if it's too long.
fn line_in(cell: Rect, text: Str, largest: Int, drop: Int) -> Html {
  font_size = min(largest, size_in(cell, text))
  svg.text(:black, Label {
    text,
    center: Point { x: cell.x.middle(), y: cell.y.middle() + drop },
    font_size,
  })
}

// The bar stays true if the sheet is copied at another size.
fn scale_bar(cell: Rect, scale: Scale) -> Html {
  length = bar_length(scale)
  top = cell.y.middle() + mm
  bar = Rect { x: cell.x.centered(scale.on_paper(length)), y: Span { low: top, high: top + 1500 } }
  var parts: List<Html> = [
    svg.boxes(:wall, [bar.beyond(:west, bar.y, -bar.x.length() / 2)]),
    svg.boxes(:dimension, [bar]),
  ]
  for grains in [0, length / 2, length] {
    center = Point { x: bar.x.low + scale.on_paper(grains), y: top - 2 * mm }
    parts.push(svg.text(:black, Label {
      text: scale.units.figure(grains),
      center,
      font_size: 2200,
    }))
  }

  svg.group("scale-bar", parts)
}

fn bar_length(scale: Scale) -> Int {
  round_lengths(scale.units).last_where(length => scale.on_paper(length) <= longest_bar)
    else panic("the shortest bar fits at the largest scale")
}

fn round_lengths(units: Units) -> List<Int> {
  match units {
    :metric => [40, 80, 200, 400, 800, 2000, 4000, 8000, 20_000, 40_000]
    :imperial => [6 * inch] + [1, 2, 4, 6, 8, 12, 16, 24, 48].map(feet => feet * foot)
  }
}

fn north_arrow(cell: Rect) -> Html {
  center = cell.center()
  outline = [(0, -1500), (2000, 5000), (0, 3500), (-2000, 5000), (0, -1500)].map(
    ((east, south)) => Point { x: center.x + east, y: center.y + south }
  )
  svg.group("north-arrow", [line_in(cell, "N", 3000, -3800), svg.polylines(:dimension, [outline])])
}

test "the scale bar is a handy length at every standard scale" {
  units = each(Units.all)
  for ratio in scales.standard_ratios(units) {
    scale = Scale { units, ratio }
    expect 25 * mm <= scale.on_paper(bar_length(scale)) <= 40 * mm
  }
}
