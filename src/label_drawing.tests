// These tests read the text inside the house from the finished SVG, as a builder would.
import ./geometry { Point, Rect, Span }
import ./lengths { Units }
import ./lettering { Label }
import ./model { model_of, turned }
import ./ruler { around, runs_through }
import ./samples { printed, random_house }
import ./sheets { Paper }

test "each inside opening has a line to its corner, with two ticks and the true figure" (
  seed: u32,
  units: Units,
  paper: Paper,
) {
  plan = random_house(seed, units).plan
  model = model_of(plan)
  (sheet, rule) = printed(plan, paper)
  floors = sheet.house().boxes("floor")
  unmoved = sheet.unmoved()
  var count = 0
  for i, hole in model.holes() {
    opening = plan.openings[i]
    place = model.place(opening)
    if hole.is_outside or place.length() == 0 { continue }
    drawn = sheet.all("place")[count]
    count += 1

    side = opening.side
    ends = drawn.runs("fine")[0]
    line = around(ends)
    span = line.span(side.along)
    expect Span { low: rule.steps(span.low), high: rule.steps(span.high) } == place
    expect drawn.boxes("fine_tick").map(tick => tick.center()) == ends
    expect turned(side, floors[opening.room]).y.holds(turned(side, line).y)

    // The figure stands on the line or has a pointer from it. At worst, it's small and in the
    // opening.
    figure = units.figure(place.length())
    on_line = line.beyond(side.opposite(), span, 2401)
    gap = floors[plan.rooms.size + i]
    expect sheet.pointed_from(line).has(figure)
      or unmoved.any(
        text => text.text == figure
          and (on_line.holds(text.bounds()) or (text.font_size < 1500 and gap.holds(text.bounds())))
      )
  }

  expect sheet.all("place").size == count
}

fn corners(text: Label) -> List<Point> {
  [text.bounds().corner(:north, :west), text.bounds().corner(:south, :east)]
}

test "a moved label is legible, on clear floor, and within 20 mm" (
  seed: u32,
  units: Units,
  paper: Paper,
) {
  plan = random_house(seed, units).plan
  (sheet, _) = printed(plan, paper)
  floors = sheet.house().boxes("floor")[..plan.rooms.size]
  swings = sheet.house().arcs.map(arc => around([arc.from, arc.to]))
  for callout in sheet.all("labels")[0].callouts {
    box = around(callout.texts.flat_map(corners))
    expect callout.texts.all(text => text.font_size >= 1500)
    expect floors.any(floor => floor.holds(box)) and not swings.any(swing => swing.overlaps(box))
    expect box.grown(_ => 250).holds(around([callout.to]))
    expect (callout.to.x - callout.from.x).pow(2) + (callout.to.y - callout.from.y).pow(2)
      <= 20_000 * 20_000
  }
}

test "no line for a place, and no pointer inside the house, runs through any text" (
  seed: u32,
  units: Units,
  paper: Paper,
) {
  (sheet, _) = printed(random_house(seed, units).plan, paper)
  boxes = sheet.groups.flat_map(group => group.texts.map(text => text.bounds()))
  for group in sheet.all("place") + sheet.all("labels") {
    for run in group.strokes.flat_map(stroke => copy stroke.runs) {
      expect not boxes.any(box => runs_through(run[0], run[1], box))
    }
  }
}
