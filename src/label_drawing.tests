// These tests read the text inside the house from the finished SVG, as a builder would.
import ./geometry { Point, Side, Span }
import ./lengths { Units }
import ./lettering { Label }
import ./model { model_of, turned }
import ./plans { Plan }
import ./reading { read_plan }
import ./ruler { around, runs_through }
import ./samples { printed, random_plan }
import ./sheets { Paper }

test "each inside opening has a line to its corner, with two ticks and the true figure" (
  seed: u32,
  units: Units,
  paper: Paper,
) {
  expect_places(random_plan(seed, units), paper)
}

// Random houses seldom have a long, narrow hall, where many lines to one corner have to close up.
test "each opening along a narrow hall has its own line and figure" (
  depth: u8,
  spacings: [u8; 6],
  side: Side,
  paper: Paper,
) {
  sizes: List<List<Text>> = [["24m", "{600 + 10 * Int(depth)}mm"], ["24m", "4m"]]
  [hall, rooms] = sizes.map(
    size => (if side.along == :x { size } else { size.reversed() }).join(" x ")
  ) else panic("there are two")
  var text =
    "walls outside 300mm inside 100mm\nroom Hall {hall}\nroom Rooms {rooms} {side.name} of Hall\n"
  var start = 0
  for spacing in spacings {
    start += 12 * Int(spacing)
    text += "opening O 800mm {side.name} of Hall {start}mm from {side.ends()[0].name}\n"
    start += 800
  }

  expect_places(read_plan(text), paper)
}

fn expect_places(plan: Plan, paper: Paper) {
  model = model_of(plan)
  (sheet, rule) = printed(plan, paper)
  floors = sheet.house().boxes("floor")
  unmoved = sheet.unmoved()
  lines = sheet.all("place").map(group => group.boxes("fine")[0])
  var count = 0
  for i, hole in model.holes() {
    opening = plan.openings[i]
    place = model.place(opening)
    if hole.is_outside or place.length() == 0 { continue }
    drawn = sheet.all("place")[count]
    count += 1

    side = opening.side
    ends = drawn.runs("fine")[0]
    line = around(ends)
    span = line.span(side.along)
    expect Span { low: rule.grains(span.low), high: rule.grains(span.high) } == place
    expect drawn.boxes("fine_tick").map(tick => tick.center()) == ends
    expect turned(side, floors[opening.room]).y.holds(turned(side, line).y)

    // The figure stands on the line, with no other between them, or has a pointer from it. At
    // worst, it's small and in the opening.
    figure = plan.units.figure(place.length())
    on_line = line.beyond(side.opposite(), span, 2401)
    gap = floors[plan.rooms.size + i]
    expect sheet.pointed_from(line).has(figure) or unmoved.any(text => {
      box = text.bounds()
      down_to_line = box.including(line).with_span(side.along, box.span(side.along))
      is_by_line = on_line.holds(box)
        and not lines.any(
          other => other.span(side.along).length() > 0 and other.overlaps(down_to_line)
        )
      text.text == figure and (is_by_line or (text.font_size < 1500 and gap.holds(box)))
    })
  }

  expect sheet.all("place").size == count
}

fn corners(text: Label) -> List<Point> {
  [text.bounds().corner(:north, :west), text.bounds().corner(:south, :east)]
}

test "a moved label is legible, on clear floor, and within 20 mm" (
  seed: u32,
  units: Units,
  paper: Paper,
) {
  plan = random_plan(seed, units)
  (sheet, _) = printed(plan, paper)
  floors = sheet.house().boxes("floor")[..plan.rooms.size]
  swings = sheet.house().arcs.map(arc => around([arc.from, arc.to]))
  for callout in sheet.all("labels")[0].callouts {
    box = around(callout.texts.flat_map(corners))
    expect callout.texts.all(text => text.font_size >= 1500)
    expect floors.any(floor => floor.holds(box)) and not swings.any(swing => swing.overlaps(box))
    expect box.grown(_ => 250).holds(around([callout.to]))
    expect (callout.to.x - callout.from.x).pow(2) + (callout.to.y - callout.from.y).pow(2)
      <= 20_000 * 20_000
  }
}

test "no line for a place, and no pointer inside the house, runs through any text" (
  seed: u32,
  units: Units,
  paper: Paper,
) {
  (sheet, _) = printed(random_plan(seed, units), paper)
  boxes = sheet.groups.flat_map(group => group.texts.map(text => text.bounds()))
  for group in sheet.all("place") + sheet.all("labels") {
    for run in group.strokes.flat_map(stroke => copy stroke.runs) {
      expect not boxes.any(box => runs_through(run[0], run[1], box))
    }
  }
}
