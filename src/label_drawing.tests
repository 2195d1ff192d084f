// These tests read the text inside the house from the finished SVG, as a builder would.
import ./geometry { Rect, Span }
import ./lengths { Units }
import ./model { model_of, turned }
import ./ruler { around }
import ./samples { printed, random_house }
import ./sheets { Paper }

test "each inside opening has a line to its corner, with two ticks and the true figure" (
  seed: u32,
  units: Units,
  paper: Paper,
) {
  plan = random_house(seed, units).plan
  model = model_of(plan)
  (sheet, rule) = printed(plan, paper)
  floors = sheet.house().boxes("floor")
  var count = 0
  for i, hole in model.holes() {
    opening = plan.openings[i]
    place = model.place(opening)
    if hole.is_outside or place.length() == 0 { continue }
    drawn = sheet.all("place")[count]
    count += 1

    side = opening.side
    ends = drawn.runs("fine")[0]
    line = around(ends)
    span = line.span(side.along)
    expect Span { low: rule.steps(span.low), high: rule.steps(span.high) } == place
    expect drawn.boxes("fine_tick").map(tick => tick.center()) == ends
    expect turned(side, floors[opening.room]).y.holds(turned(side, line).y)

    // The figure stands on the line, or at worst is in the opening itself.
    homes: List<Rect> = [line.beyond(side.opposite(), span, 2401), floors[plan.rooms.size + i]]
    expect sheet.all("labels")[0].texts.any(
      text => text.text == units.figure(place.length())
        and homes.any(home => home.holds(text.bounds()))
    )
  }

  expect sheet.all("place").size == count
}
