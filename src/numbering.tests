// These tests read the items' numbers from the finished SVG, as a builder would.
import ./geometry { Point }
import ./lengths { Units }
import ./ruler { read_svg, runs_through }
import ./samples { compared, drawn_on, printed, random_remodel }
import ./sheets { Paper }

fn distance(rect: Rect, point: Point) -> Int {
  (rect.x.distance_to(point.x).pow(2) + rect.y.distance_to(point.y).pow(2)).isqrt()
}

test "each item's number is circled at its work, or else it's warned of" (
  seed: u32,
  units: Units,
  paper: Paper,
) {
  (old_plan, plan) = random_remodel(seed, units)
  drawn = drawn_on(plan, paper, old_plan)
  numbers = read_svg(drawn.svg()).all("number")
  items = work_list.items(compared(old_plan, plan)).filter(item => not drawn.left_off.has(item))
  expect numbers.map(group => group.texts[0].text) == items.map(item => "{item.number}")
  for i, group in numbers {
    (center, radius) = group.circles[0]
    text = group.texts[0]
    expect text.font_size >= 1500 and text.center == center
    expect distance(Rect.at(center), text.bounds().corner(:north, :west)) < radius

    work = drawn.fit.scale.rect(items[i].work.ground())
    if group.runs("dimension") is [[from, to]] {
      expect work.holds(Rect.at(from)) and distance(Rect.at(from), to) < 20_000
      expect (distance(Rect.at(center), to) - radius).abs() <= 5
    } else {
      expect distance(work, center) <= radius + 500
    }
  }
}

test "no number or its pointer touches other text, and no line runs through a number" (
  seed: u32,
  units: Units,
  paper: Paper,
) {
  (old_plan, plan) = random_remodel(seed, units)
  (sheet, _) = printed(plan, paper, old_plan)
  for number in sheet.all("number") {
    (center, radius) = number.circles[0]
    circle = Rect.at(center).grown(_ => radius)
    pointers = number.runs("dimension")
    for other in sheet.groups[1..] {
      if other == number { continue }
      for box in other.texts.map(text => text.bounds().grown(_ => 100)) {
        expect not box.overlaps(circle)
          and not pointers.any(run => runs_through(run[0], run[1], box))
      }

      for stroke in other.strokes {
        for run in stroke.runs {
          for i in 1..run.size { expect not runs_through(run[i - 1], run[i], circle) }
        }
      }
    }
  }
}
