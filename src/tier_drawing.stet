// Draws the rows of measurements.
import markup
import ./figures { Figure }
import ./geometry { Point }
import ./layouts { Tier, extension_gap, pointers_start, tick_reach }
import ./scales { Scale }
import ./svg

// These go under the house, since one may have to pass a wing on its way out.
pub fn extension_lines(tiers: [Tier], scale: Scale) -> Html {
  var runs = List<List<Point>>()
  for tier in tiers {
    side = tier.row.side
    for mark in tier.row.marks {
      at = scale.on_paper(mark.at)
      start = Point.on(side.along, at, scale.on_paper(mark.from) + side.outward * extension_gap)
      runs.push([start, tier.point(at, tier.line_offset() + extension_gap)])
    }
  }

  // A patch of paper under each figure keeps these lines from striking it out.
  labels = tiers.flat_map(tier => tier.labels())
  patches = labels.map(label => label.bounds().grown(_ => 300))
  Html.join([svg.polylines(:extension, runs), svg.boxes(:paper, patches)])
}

pub fn draw(tiers: [Tier], scale: Scale) -> Html {
  Html.join(tiers.map(tier => draw_tier(tier, scale)))
}

fn draw_tier(tier: Tier, scale: Scale) -> Html {
  stops = [tier.row.spans[0].low] + tier.row.spans.map(span => span.high)
  points = stops.map(stop => tier.point(scale.on_paper(stop), tier.line_offset()))
  var parts: List<Html> = [
    svg.polylines(:dimension, [points]),
    svg.polylines(:tick, points.map(tick)),
  ]
  for label in tier.labels_between_ticks() { parts.push(svg.text(:black, label)) }
  for label in tier.labels_moved_out() { parts.push(svg.text(:blue, label)) }
  pointers_end = tier.pointers_end()
  for figure in tier.figures.moved_out { parts.push(pointer(tier, figure, pointers_end)) }
  svg.group("row {tier.row.side.name}", parts)
}

fn tick(center: Point) -> List<Point> {
  [-tick_reach, tick_reach].map(reach => Point { x: center.x + reach, y: center.y - reach })
}

// It runs straight out until it's clear of the figures on the line, and then slants to its own.
fn pointer(tier: Tier, figure: Figure, pointers_end: Int) -> Html {
  start = tier.point(figure.measures.middle(), tier.line_offset())
  bend =
    tier.point(figure.measures.middle(), max(pointers_start, tier.line_offset() + extension_gap))
  end = tier.point(figure.fills.middle(), pointers_end)
  Html.join([svg.polylines(:pointer, [[start, bend, end]]), svg.dot(:blue, start)])
}
