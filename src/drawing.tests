// These tests read the finished SVG as a builder would, with a ruler and a calculator.
import ./geometry { Side, Span }
import ./lengths { Units }
import ./model { model_of, turned }
import ./reading { read_plan }
import ./ruler { Printout, is_to_scale, read_svg, says }
import ./samples { either_way, hall_with, printed, random_building, random_plan }
import ./scales { Ratio, Scale }
import ./sheets { Orientation, Paper }

test "each figure is on its own span, agrees with a ruler, and adds up" (seed: u32, units: Units) {
  (sheet, rule) = printed(random_plan(seed, units), :a2)
  for side in Side.all {
    rows = sheet.rows(side)
    expect rows.size == 3 and rows[2].texts.size == 1
    for row in rows {
      ticks = row.ticks(side)
      expect row.texts.size == ticks.size - 1
      expect row.boxes("dimension")[0].span(side.along)
        == Span.between(ticks[0], ticks[ticks.size - 1])

      var total = 0
      for i in 1..ticks.size {
        figures = row.figures_for(side, Span { low: ticks[i - 1], high: ticks[i] })
        expect figures.size == 1
        length = says(figures[0], units)
        expect is_to_scale(ticks[i] - ticks[i - 1], length, units, rule.ratio)
        total += length
      }

      expect total == says(rows[2].texts[0].text, units)
    }
  }
}

test "the rows mark every outside opening, and the walls in front" (seed: u32, units: Units) {
  plan = random_plan(seed, units)
  model = model_of(plan)
  (sheet, rule) = printed(plan, :a2)
  for side in Side.all {
    corners = model.corners(side).sorted()
    ends: List<Int> = [corners[0], corners[corners.size - 1]]
    expected = [ends + model.jambs(side), corners + model.faces(side), ends]
    for i, row in sheet.rows(side) {
      expect row.ticks(side).map(tick => rule.grains(tick)) == Set.of(expected[i]).keys().sorted()
    }
  }
}

test "an extension line leads from each tick toward the house" (seed: u32, units: Units) {
  (sheet, _) = printed(random_plan(seed, units), :a2)
  for side in Side.all {
    lines = sheet.house().boxes("extension").map(line => turned(side, line))
    for row in sheet.rows(side) {
      for tick in row.boxes("tick").map(tick => turned(side, tick).center()) {
        expect lines.any(line => line.x == Span.at(tick.x) and line.y.low < tick.y < line.y.high)
      }
    }
  }
}

test "the layout is inside the border and above the title block" (
  seed: u32,
  units: Units,
  paper: Paper,
) {
  building = random_building(seed, units)
  survey = layouts.survey(units, building)
  fit = survey.best_fit(either_way(paper)) else return
  bounds = survey.lay_out(fit.scale).bounds
  page = fit.sheet.page_around(bounds)
  expect [page.x.length(), page.y.length()].sorted() == [paper.short, paper.long]
  expect page.grown(side => if side == :south { -22_000 } else { -8000 }).holds(bounds)
}

// The standard scales and the papers are written out again here, so that a slip in a table shows.
fn ratios(units: Units) -> List<Ratio> {
  match units {
    :metric => [1, 2, 5, 10, 20, 50, 100, 200, 500, 1000]
    :imperial => [4, 8, 12, 16, 24, 32, 48, 64, 96, 128, 192, 384]
  }
}

fn landscape_size(paper: Paper) -> (Int, Int) {
  (long, short, unit) = match paper {
    :a5 => (210, 148, 1000)
    :a4 => (297, 210, 1000)
    :a3 => (420, 297, 1000)
    :a2 => (594, 420, 1000)
    :a1 => (841, 594, 1000)
    :a0 => (1189, 841, 1000)
    :letter => (110, 85, 2540)
    :legal => (140, 85, 2540)
    :tabloid => (17, 11, 25_400)
    :arch_c => (24, 18, 25_400)
    :arch_d => (36, 24, 25_400)
    :arch_e => (48, 36, 25_400)
  }

  (long * unit, short * unit)
}

test "a sheet is printed at its paper's size" {
  paper = each(Paper.all)
  (long, short) = landscape_size(paper)
  for (orientation, size) in [
    (Orientation.landscape, (long, short)),
    (Orientation.portrait, (short, long)),
  ] {
    sheet = read_svg(draw(hall_with([]), [Sheet { paper, orientation }]).svg())
    expect sheet.printed == size and (sheet.page.x.length(), sheet.page.y.length()) == size
  }
}

test "the scale is the largest at which the ink would fit" (seed: u32, units: Units, paper: Paper) {
  plan = random_plan(seed, units)
  building = buildings.build(plan)
  survey = layouts.survey(units, building)
  (long, short) = landscape_size(paper)
  for ratio in ratios(units) {
    fit = Fit { scale: Scale { units, ratio }, sheet: either_way(paper)[0] }
    tried = arrange(plan, :alone(building), survey, fit)
    ink = read_svg(tried.svg()).ink()
    expect tried.layout.bounds == ink

    // The margins are 10 mm, and the title block takes 14 more.
    (width, height) = (ink.x.length() + 20_000, ink.y.length() + 34_000)
    size = [(long, short), (short, long)].first_where(((x, y)) => width <= x and height <= y)
      else continue
    sheet = read_svg(draw(plan, either_way(paper)).svg())
    expect sheet.stated_ratio() == ratio and sheet.printed == size
    expect sheet.page
      .grown(side => if side == :south { -24_000 } else { -10_000 })
      .holds(sheet.ink())
    return
  }

  expect draw(plan, either_way(paper)) fails Refusal { line: none, .. }
}

test "the scale bar agrees with the stated scale" {
  units = each(Units.all)
  plan = random_plan(0, units)
  building = buildings.build(plan)
  survey = layouts.survey(units, building)
  for ratio in ratios(units) {
    fit = Fit { scale: Scale { units, ratio }, sheet: either_way(:a4)[0] }
    sheet = read_svg(arrange(plan, :alone(building), survey, fit).svg())
    expect sheet.stated_ratio() == ratio

    bar = sheet.all("scale-bar")[0]
    span = bar.boxes("dimension")[0].x
    expect bar.texts.size == 3 and bar.texts[2].center.x == span.high
    for text in bar.texts {
      expect is_to_scale(text.center.x - span.low, says(text.text, units), units, ratio)
    }
  }
}

fn expect_no_text_on_other_text(sheet: Printout) {
  texts = sheet.groups.flat_map(group => copy group.texts)
  boxes = texts.map(text => text.bounds())
  for i, text in texts {
    expect text.font_size > 0
    expect boxes[..i].find_where(other => other.overlaps(boxes[i])).map(at => texts[at]) is none
  }
}

test "no text on the sheet is on top of another" (seed: u32, units: Units, paper: Paper) {
  expect_no_text_on_other_text(printed(random_plan(seed, units), paper).0)
}

test "two doors in one corner both have their widths" {
  plan = read_plan("""
    walls outside 300mm inside 100mm
    room Living 22m x 6m
    room Bed 4m x 4m south of Living flush east
    room Bath 2m x 4m west of Bed
    door Bed 762mm north of Bed flush west
    door Bath 686mm west of Bed flush north
    """)
  (sheet, _) = printed(plan, :a4)
  expect_no_text_on_other_text(sheet)
  expect sheet.labels().last_items(2).map(text => (text.text, text.font_size))
    == [("762", 1827), ("686", 1645)]
}

test "a row gives each opening's width, or it's written there" (
  seed: u32,
  units: Units,
  paper: Paper,
) {
  plan = random_plan(seed, units)
  (sheet, rule) = printed(plan, paper)
  gaps = sheet.house().boxes("floor")[plan.rooms.size..]
  unmoved = sheet.unmoved()
  for i, hole in model_of(plan).holes() {
    side = plan.openings[i].side
    span = gaps[i].span(side.along)
    row = sheet.rows(side)[0]
    is_in_row = hole.is_outside
      and row.ticks(side).filter(tick => span.holds(Span.at(tick))) == [span.low, span.high]
    figures = if is_in_row {
      row.figures_for(side, span)
    } else {
      near = gaps[i].grown(way => if way.along == side.along { 3000 } else { 0 })
      unmoved
          .filter(text => text.along == side.along and near.holds(text.bounds()))
          .map(text => text.text)
        + sheet.pointed_from(Rect.at(gaps[i].center()))
    }

    expect figures.has(rule.units.figure(plan.openings[i].width))
  }
}

test "a plan is refused if a label would shrink to nothing, and has nowhere to move to" {
  wide_yard = "room Yard 150m x 3m east of Hall"
  expect draw(hall_with([wide_yard, "room Pipe 3mm x 3mm south of Hall"]), either_way(:a4)) succeeds

  yard = "room Yard 150m x 1m east of Hall"
  expect draw(hall_with([yard, "room Duct 100mm x 100mm south of Hall"]), either_way(:a4)) succeeds
  expect draw(
    hall_with([yard, "room Pipe 3mm x 3mm south of Hall"]),
    either_way(:a4),
  ) fails Refusal {
    line: none,
    message: `there's no space to write "Pipe" inside the house at 1:1000`,
  }
}

test "a name can't break the markup" {
  plan = hall_with([`title "<b>"`, `room "Bed & bath" 3m x 3m east of Hall`])
  text = draw(plan, either_way(:a4)).svg()
  expect text.contains(">Bed &amp; bath<") and not text.contains("<b>")
}

test "a room and its door's arc are drawn to scale" {
  door = "door D 1m north of Hall flush west hinge"
  expect draw(hall_with([]), either_way(:a4)).svg().contains("d='M0 0H80V60H0Z'")
  expect draw(hall_with(["{door} west"]), either_way(:a4)).svg().contains("M20 0A20 20 0 0 1 0 20")
  expect draw(hall_with(["{door} east"]), either_way(:a4)).svg().contains("M0 0A20 20 0 0 0 20 20")
}

type AnyStep = Int where 1 <= it <= 100

test "rounded figures are within a step of a ruler, and add up" (
  seed: u32,
  units: Units,
  step: AnyStep,
) {
  (sheet, rule) = printed(random_plan(seed, units), :a2, precision: :rounded(step))
  expect_no_text_on_other_text(sheet)
  for side in Side.all {
    rows = sheet.rows(side)
    overall = says(rows[2].texts[0].text, units)
    for row in rows {
      ticks = row.ticks(side)
      expect row.texts.size == ticks.size - 1
      for i in 1..ticks.size {
        figures = row.figures_for(side, Span { low: ticks[i - 1], high: ticks[i] })
        expect figures.size == 1
        figure = says(figures[0], units)
        length = rule.grains(ticks[i]) - rule.grains(ticks[i - 1])
        expect figure % step == 0 and (figure - length).abs() < step
      }

      expect row.texts.sum(text => says(text.text, units)) == overall
      whole = rule.grains(ticks[ticks.size - 1]) - rule.grains(ticks[0])
      over = whole % step
      expect overall == if 2 * over < step { whole - over } else { whole - over + step }
    }
  }
}

test "rounding moves no wall, opening or tick" (seed: u32, units: Units, step: AnyStep) {
  plan = random_plan(seed, units)
  (sheet, rule) = printed(plan, :a2, precision: :rounded(step))
  (plain, plain_rule) = printed(plan, :a2)
  for pen in ["floor", "wall", "outline", "leaf"] {
    expect rule.boxes(sheet.house(), pen) == plain_rule.boxes(plain.house(), pen)
  }

  for side in Side.all {
    for i, row in sheet.rows(side) {
      expect row.ticks(side).map(tick => rule.grains(tick))
        == plain.rows(side)[i].ticks(side).map(tick => plain_rule.grains(tick))
    }
  }

  // Text is laid out afresh if the rounded figures lead to another scale.
  if rule == plain_rule {
    expect sheet.all("labels") == plain.all("labels") and sheet.all("place") == plain.all("place")
  }
}

test "shorter figures can allow a larger scale" {
  // At 1:48 a wall is 7.4 mm thick on paper, which holds 1'-2" but not 1'-2 1/16".
  plan = read_plan("walls outside 14-1/16in inside 4in\nroom Den 34ft x 10ft")
  expect printed(plan, :a4).1.ratio == 64
  expect printed(plan, :a4, precision: :rounded(lengths.inch)).1.ratio == 48
}

test "the title block gives the step legibly on any paper, with or without a key" {
  (text, step, phrase) = each(
    ("walls outside 300mm inside 100mm\nroom Den 3m x 4m", 100, "100 mm"),
    ("walls outside 300mm inside 100mm\nroom Den 3m x 4m", 1, "1 mm"),
    ("walls outside 6in inside 4in\nroom Den 12ft x 11ft", 95, `5 15/16"`),
  )
  plan = read_plan(text)
  old_plan: Plan? = if each(true, false) { plan } else { none }
  choice = Sheet { paper: each(Paper.all), orientation: each(Orientation.all) }
  sheet = read_svg(draw(plan, [choice], old_plan, :rounded(step)).svg())
  block = sheet.all("title-block")[0]
  expect block.texts.last()?.text == "Outside dimensions rounded to {phrase}."
  for line in block.texts {
    expect line.font_size >= 1500 and block.boxes("dimension")[0].holds(line.bounds())
  }

  expect_no_text_on_other_text(sheet)
  expect not draw(plan, [choice], old_plan).svg().contains("rounded")
}
