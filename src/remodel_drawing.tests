// These tests measure a remodel in the finished SVG, and compare it with the plain model.
import ./drawing
import ./geometry { Side, Span }
import ./lengths { Units }
import ./model { covers, has_step }
import ./reading { read_plan }
import ./remodel_cases
import ./remodel_model { grid, line_up_models }
import ./ruler { read_svg }
import ./samples { either_way, hall_with, printed, random_remodel }
import ./sheets { Orientation, Paper, Sheet }

test "solid wall is gray if it stays, hatched if it's new, and dashed if it goes" (
  seed: u32,
  units: Units,
) {
  (old_plan, plan) = random_remodel(seed, units)
  (was, now) = line_up_models(old_plan, plan)
  (sheet, rule) = printed(plan, :a1, old_plan)
  gray = rule.boxes(sheet.house(), "wall")
  hatched = rule.boxes(sheet.house(), "new_wall")
  dashed = rule.boxes(sheet.house(), "removed_wall")
  (xs, ys) = grid(was.rects() + now.rects() + gray + hatched + dashed)
  goes = xs.map(x => ys.map(y => was.is_solid(x, y) and not now.is_solid(x, y)))
  for i, x in xs {
    for j, y in ys {
      (was_solid, is_solid) = (was.is_solid(x, y), now.is_solid(x, y))
      expect gray.any(piece => covers(piece, x, y)) == (is_solid and was_solid)
      expect hatched.any(piece => covers(piece, x, y)) == (is_solid and not was_solid)
      expect dashed.any(edge => edge.x == Span.at(x) and has_step(edge.y, y))
        == (goes[i][j] != (i > 0 and goes[i - 1][j]))
      expect dashed.any(edge => edge.y == Span.at(y) and has_step(edge.x, x))
        == (goes[i][j] != (j > 0 and goes[i][j - 1]))
    }
  }
}

test "the sheet has just the new house's doors, windows, rows and labels" {
  case = each(remodel_cases.all)
  plan = read_plan(case.new_plan)
  (sheet, _) = printed(plan, :a4, read_plan(case.old_plan))
  (plain, _) = printed(plan, :a4)
  expect sheet.house().arcs == plain.house().arcs
  expect sheet.house().runs("window") == plain.house().runs("window")
  expect sheet.all("labels") == plain.all("labels") and sheet.all("place") == plain.all("place")
  expect Side.all.all(side => sheet.rows(side) == plain.rows(side))
}

test "a door may swing over wall that goes" {
  old_plan = hall_with(["room Porch 4m x 400mm north of Hall"])
  plan = hall_with(["door Front 900mm north of Hall centered swing out"])
  expect printed(plan, :a4, old_plan).0.house().arcs.size == 1
}

test "a dashed line passes behind a label" {
  case = remodel_cases.knock_through
  (sheet, _) = printed(read_plan(case.new_plan), :a4, read_plan(case.old_plan))
  label = sheet.all("labels")[0].texts[1].bounds()
  crossing = sheet.house().boxes("removed_wall").filter(dash => dash.overlaps(label))
  expect crossing.size == 2
  for dash in crossing {
    expect sheet.house().boxes("mask").any(mask => mask.holds(dash.common(label)))
  }
}

test "the rows stand clear of both houses, and all is inside the margins" (
  seed: u32,
  units: Units,
  paper: Paper,
) {
  (old_plan, plan) = random_remodel(seed, units)
  (sheet, _) = printed(plan, paper, old_plan)
  both = Rect.around(sheet.house().boxes("outline") + sheet.house().boxes("removed_wall"))
  for row in Side.all.flat_map(side => sheet.rows(side)) {
    boxes = row.boxes("dimension") + row.texts.map(text => text.bounds())
    expect not boxes.any(box => box.overlaps(both))
  }

  expect sheet.page.grown(side => if side == :south { -24_000 } else { -10_000 }).holds(sheet.ink())
}

test "the scale steps down as soon as the old house doesn't fit" {
  // As in layouts.tests, 11,725 fit at 1:50. The Hall is 4 m of that, and the walls are 700.
  (barn, ratio) = each((7025, 50), (7026, 100))
  old_plan = hall_with([
    "room Barn {barn}mm x 3m {each("east", "west")} of Hall",
    "door Gate 3m south of Barn centered swing out",
    "door Gate 3m north of Barn centered swing out",
  ])
  expect printed(hall_with([]), :a4, old_plan).1.ratio == ratio
}

test "the key is in the title block, where all the text stays legible and apart" {
  case = each(remodel_cases.knock_through, remodel_cases.new_openings)
  choice = Sheet { paper: each(Paper.all), orientation: each(Orientation.all) }
  sheet = read_svg(drawing.draw(read_plan(case.new_plan), [choice], read_plan(case.old_plan)).svg())
  key = sheet.all("key")[0]
  expect ["wall", "new_wall", "removed_wall"].all(pen => key.runs(pen).size == 1)

  strip = Rect.around(sheet.all("title-block")[0].boxes("dimension"))
  texts = key.texts + sheet.all("title-block")[0].texts + sheet.all("scale-bar")[0].texts
  for i, text in texts {
    expect text.font_size >= 1500 and strip.holds(text.bounds())
    expect not texts[..i].any(other => other.bounds().overlaps(text.bounds()))
  }
}

test "only a remodel has hatching, dashes and a key" {
  mark = each("<pattern id='hatching'", "url(#hatching)", "stroke-dasharray", "class='key'")
  plan = hall_with([])
  expect drawing.draw(plan, either_way(:a4), plan).svg().contains(mark)
  expect not drawing.draw(plan, either_way(:a4)).svg().contains(mark)
}
