// Draws the border, and the strip along the bottom with the title, the scale and a north arrow.
import markup
import ./geometry { Point, Rect, Span }
import ./layouts { Fit }
import ./lengths { Units, foot, inch }
import ./lettering { Label }
import ./scales { Scale, mm }
import ./sheets
import ./svg

const longest_bar = 40 * mm

pub fn draw(title: Str, fit: Fit, page: Rect) -> Html {
  border = page.grown(_ => -sheets.margin)
  strip = border.beyond(:south, border.x, -sheets.title_block_height)
  arrow_cell = strip.beyond(:east, strip.y, -14 * mm)
  bar_cell = arrow_cell.beyond(:west, strip.y, longest_bar + 12 * mm)
  title_cell = strip.with_span(:x, Span { low: strip.x.low, high: bar_cell.x.low })
  units = match fit.scale.units {
    :metric => "millimeters"
    :imperial => "feet and inches"
  }

  note = "Scale {fit.scale.name()} on {fit.sheet.paper.title}, printed at 100%. Sizes in {units}."
  svg.group("title-block", [
    svg.boxes(:outline, [border]),
    svg.boxes(:dimension, [title_cell, bar_cell, arrow_cell]),
    line_in(title_cell, title, 4500, -2200),
    line_in(title_cell, note, 2800, 3400),
    scale_bar(bar_cell, fit.scale),
    north_arrow(arrow_cell),
  ])
}

// Centers a line of text `drop` below the middle of a cell, and shrinks it if it's too long.
fn line_in(cell: Rect, text: Str, largest: Int, drop: Int) -> Html {
  font_size = min(largest, lettering.size_to_fit(text, cell.x.length() - 4 * mm))
  svg.text(:black, Label {
    text,
    center: Point { x: cell.x.middle(), y: cell.y.middle() + drop },
    font_size,
  })
}

// The bar stays true if the sheet is copied at another size.
fn scale_bar(cell: Rect, scale: Scale) -> Html {
  length = bar_length(scale)
  top = cell.y.middle() + mm
  bar = Rect { x: cell.x.centered(scale.on_paper(length)), y: Span { low: top, high: top + 1500 } }
  var parts: List<Html> = [
    svg.boxes(:wall, [bar.beyond(:west, bar.y, -bar.x.length() / 2)]),
    svg.boxes(:dimension, [bar]),
  ]
  for steps in [0, length / 2, length] {
    center = Point { x: bar.x.low + scale.on_paper(steps), y: top - 2 * mm }
    parts.push(svg.text(:black, Label { text: scale.units.figure(steps), center, font_size: 2200 }))
  }

  svg.group("scale-bar", parts)
}

fn bar_length(scale: Scale) -> Int {
  round_lengths(scale.units).last_where(length => scale.on_paper(length) <= longest_bar)
    else panic("the shortest bar fits at the largest scale")
}

fn round_lengths(units: Units) -> List<Int> {
  match units {
    :metric => [40, 80, 200, 400, 800, 2000, 4000, 8000, 20_000, 40_000]
    :imperial => [6 * inch] + [1, 2, 4, 6, 8, 12, 16, 24, 48].map(feet => feet * foot)
  }
}

fn north_arrow(cell: Rect) -> Html {
  center = cell.center()
  outline = [(0, -1500), (2000, 5000), (0, 3500), (-2000, 5000), (0, -1500)].map(
    ((east, south)) => Point { x: center.x + east, y: center.y + south }
  )
  svg.group("north-arrow", [line_in(cell, "N", 3000, -3800), svg.polylines(:dimension, [outline])])
}

test "the scale bar is a handy length at every standard scale" {
  units = each(Units.all)
  for ratio in scales.standard_ratios(units) {
    scale = Scale { units, ratio }
    expect 25 * mm <= scale.on_paper(bar_length(scale)) <= 40 * mm
  }
}
