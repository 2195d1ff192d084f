// These tests read the finished SVG as a builder would, with a ruler and a calculator.
import ./geometry { Side, Span }
import ./lengths { Units }
import ./model { model_of, turned }
import ./ruler { is_to_scale, says }
import ./samples { either_way, hall_with, printed, random_house }
import ./sheets { Paper }

test "each figure is on its own span, agrees with a ruler, and adds up" (seed: u32, units: Units) {
  (sheet, rule) = printed(random_house(seed, units).plan, :a2)
  for side in Side.all {
    rows = sheet.rows(side)
    expect rows.size == 3 and rows[2].texts.size == 1
    for row in rows {
      ticks = row.ticks(side)
      expect row.texts.size == ticks.size - 1
      expect row.boxes("dimension")[0].span(side.along)
        == Span.between(ticks[0], ticks[ticks.size - 1])

      var total = 0
      for i in 1..ticks.size {
        figures = row.figures_for(side, Span { low: ticks[i - 1], high: ticks[i] })
        expect figures.size == 1
        length = says(figures[0], units)
        expect is_to_scale(ticks[i] - ticks[i - 1], length, units, rule.ratio)
        total += length
      }

      expect total == says(rows[2].texts[0].text, units)
    }
  }
}

test "the rows mark every outside opening, and the walls in front" (seed: u32, units: Units) {
  plan = random_house(seed, units).plan
  model = model_of(plan)
  (sheet, rule) = printed(plan, :a2)
  for side in Side.all {
    corners = model.corners(side).sorted()
    ends: List<Int> = [corners[0], corners[corners.size - 1]]
    expected = [ends + model.jambs(side), corners + model.faces(side), ends]
    for i, row in sheet.rows(side) {
      expect row.ticks(side).map(tick => rule.steps(tick)) == Set.of(expected[i]).keys().sorted()
    }
  }
}

test "an extension line leads from each tick toward the house" (seed: u32, units: Units) {
  (sheet, _) = printed(random_house(seed, units).plan, :a2)
  for side in Side.all {
    lines = sheet.house().boxes("extension").map(line => turned(side, line))
    for row in sheet.rows(side) {
      for tick in row.boxes("tick").map(tick => turned(side, tick).center()) {
        expect lines.any(line => line.x == Span.at(tick.x) and line.y.low < tick.y < line.y.high)
      }
    }
  }
}

test "the layout is inside the border and above the title block" (
  seed: u32,
  units: Units,
  paper: Paper,
) {
  sample = random_house(seed, units)
  survey = layouts.survey(units, sample.house, sample.cuts)
  fit = survey.best_fit(either_way(paper)) else return
  bounds = survey.lay_out(fit.scale).bounds
  page = fit.sheet.page_around(bounds)
  expect [page.x.length(), page.y.length()].sorted() == [paper.short, paper.long]
  expect page.grown(side => if side == :south { -22_000 } else { -8000 }).holds(bounds)
}

test "a name can't break the markup" {
  plan = hall_with([`title "<b>"`, `room "Bed & bath" 3m x 3m east of Hall`])
  text = draw(plan, either_way(:a4)).svg
  expect text.contains(">Bed &amp; bath<") and not text.contains("<b>")
}

test "a room and its door's arc are drawn to scale" {
  door = "door D 1m north of Hall flush west hinge"
  expect draw(hall_with([]), either_way(:a4)).svg.contains("d='M0 0H80V60H0Z'")
  expect draw(hall_with(["{door} west"]), either_way(:a4)).svg.contains("M20 0A20 20 0 0 1 0 20")
  expect draw(hall_with(["{door} east"]), either_way(:a4)).svg.contains("M0 0A20 20 0 0 0 20 20")
}
