// These tests measure a remodel in the finished SVG, and compare it with the plain model.
import ./drawing
import ./geometry { Side, Span }
import ./lengths { Units }
import ./lettering { Label }
import ./model { covers, from, has_grain }
import ./plans { Plan }
import ./reading { read_plan }
import ./remodel_cases
import ./remodel_model { grid, line_up_models }
import ./ruler { Group, Printout, Rule, around, read_svg }
import ./scales { Scale }
import ./samples { either_way, hall_with, printed, random_remodel }
import ./sheets { Orientation, Paper, Sheet }

test "solid wall is gray if it stays, hatched if it's new, and dashed if it goes" (
  seed: u32,
  units: Units,
) {
  (old_plan, plan) = random_remodel(seed, units)
  (was, now) = line_up_models(old_plan, plan)
  (sheet, rule) = printed(plan, :a1, old_plan)
  gray = rule.boxes(sheet.house(), "wall")
  hatched = rule.boxes(sheet.house(), "new_wall")
  dashed = rule.boxes(sheet.house(), "removed_wall")
  (xs, ys) = grid(was.rects() + now.rects() + gray + hatched + dashed)
  goes = xs.map(x => ys.map(y => was.is_solid(x, y) and not now.is_solid(x, y)))
  for i, x in xs {
    for j, y in ys {
      (was_solid, is_solid) = (was.is_solid(x, y), now.is_solid(x, y))
      expect gray.any(piece => covers(piece, x, y)) == (is_solid and was_solid)
      expect hatched.any(piece => covers(piece, x, y)) == (is_solid and not was_solid)
      expect dashed.any(edge => edge.x == Span.at(x) and has_grain(edge.y, y))
        == (goes[i][j] != (i > 0 and goes[i - 1][j]))
      expect dashed.any(edge => edge.y == Span.at(y) and has_grain(edge.x, x))
        == (goes[i][j] != (j > 0 and goes[i][j - 1]))
    }
  }
}

// So a wall that's 0.35 mm thick shows 0.25 mm of hatching, and one that stays never shows any
// white.
test "nothing is drawn over new wall but 0.05 mm of its own edge" (
  seed: u32,
  units: Units,
  paper: Paper,
) {
  (old_plan, plan) = random_remodel(seed, units)
  house = printed(plan, paper, old_plan).0.house()
  ink = house.ink_over("new_wall")
  for middle in house.boxes("new_wall").map(piece => piece.grown(_ => -50)) {
    expect middle.is_empty() or not ink.any(line => line.overlaps(middle))
  }
}

// The widths of the lines that are drawn over the north edge of the northmost wall of one kind.
fn edge_widths(group: Group, pen: Str) -> List<Int> {
  piece = group.boxes(pen).min_by(piece => piece.y.low) else panic("there's no {pen}")
  edge = piece.border(:north)
  fill = group.strokes.find_where(stroke => stroke.class == pen) else panic("it has a piece")
  group.strokes[fill + 1..]
    .filter(stroke => stroke.runs.any(run => around(run).holds(Rect.at(edge.center()))))
    .map(stroke => stroke.width)
}

test "in the house and in the key, new wall has a fine outline, and old wall a heavy one" {
  (sheet, _) = printed(hall_with(["room Den 2m x 3m east of Hall"]), :a4, hall_with([]))
  for group in [sheet.house(), sheet.all("key")[0]] {
    expect edge_widths(group, "wall") == [350] and edge_widths(group, "new_wall") == [100]
  }
}

test "the sheet has just the new house's doors, windows, rows and labels" {
  case = each(remodel_cases.all)
  plan = read_plan(case.new_plan)
  (sheet, _) = printed(plan, :a4, read_plan(case.old_plan))
  (plain, _) = printed(plan, :a4)
  expect sheet.house().arcs == plain.house().arcs
  expect sheet.house().runs("window") == plain.house().runs("window")
  expect sheet.all("place") == plain.all("place")

  // Only the kitchen's label is on wall that goes, and it steps aside.
  var labels = plain.all("labels")
  if case == remodel_cases.knock_through {
    for edit line in labels[0].texts { line.center.x = 97_180 }
  }

  expect sheet.all("labels") == labels
  expect Side.all.all(side => sheet.rows(side) == plain.rows(side))
}

test "a door may swing over wall that goes" {
  old_plan = hall_with(["room Porch 4m x 400mm north of Hall"])
  plan = hall_with(["door Front 900mm north of Hall centered swing out"])
  expect printed(plan, :a4, old_plan).0.house().arcs.size == 1
}

test "a label with no free place stays where it is, and a dashed line passes behind it" {
  barn = "room Barn 30m x 3m west of Hall"
  plan = hall_with([barn, "room Store 1.9m x 1m east of Hall"])
  old_plan =
    hall_with([barn, "room Coats 900mm x 1m east of Hall", "room Boots 900mm x 1m east of Coats"])
  (sheet, _) = printed(plan, :a4, old_plan)
  expect sheet.all("labels") == printed(plan, :a4).0.all("labels")

  label = sheet.labels()[5].bounds()
  crossing = sheet.house().boxes("removed_wall").filter(dash => dash.overlaps(label))
  expect crossing.size == 2
  for dash in crossing {
    expect sheet.house().boxes("mask").any(mask => mask.holds(dash.common(label)))
  }
}

// The paper that's taken by solid wall that goes, and by its dashes.
fn dashed_cells(old_plan: Plan, plan: Plan, rule: Rule) -> List<Rect> {
  (was, now) = line_up_models(old_plan, plan)
  (xs, ys) = grid(was.rects() + now.rects())
  var cells = List<Rect>()
  for i in 1..xs.size {
    for j in 1..ys.size {
      (x, y) = (Span { low: xs[i - 1], high: xs[i] }, Span { low: ys[j - 1], high: ys[j] })
      if was.is_solid(x.low, y.low) and not now.is_solid(x.low, y.low) { cells.push(Rect { x, y }) }
    }
  }

  cells.map(cell => Scale { units: rule.units, ratio: rule.ratio }.rect(cell).grown(_ => 175))
}

// The rooms' labels come first, and each ends with the line that has its depth.
fn room_labels(sheet: Printout) -> List<List<Label>> {
  var labels = List<List<Label>>(), lines = List<Label>()
  for line in sheet.labels() {
    lines.push(line)
    if line.text.contains("×") { labels.push(replace(edit lines, [])) }
  }

  labels
}

// Whether a label hides any of these, with the 0.18 mm of floor that's kept around it.
fn hides_any(lines: [Label], cells: [Rect]) -> Bool {
  box = Rect.around(lines.map(line => line.bounds())).grown(_ => 180)
  cells.any(cell => cell.overlaps(box))
}

// Whether these words fit on the floor at 1.5 mm, with a little over 0.5 mm to spare all around. If
// they fit anywhere, they can slide west and north until they meet something.
fn has_free_place(words: [Text], floor: Rect, taken: [Rect]) -> Bool {
  near = taken.filter(rect => rect.overlaps(floor))
  xs = [floor.x.low] + near.map(rect => rect.x.high)
  ys = [floor.y.low] + near.map(rect => rect.y.high)
  breaks: List<List<Text>> = [[words.join(" ")], [words[0], words[1..].join(" ")], words]
  breaks.any(lines => {
    long = 1020 + (lines.map(line => lettering.width(line, 1500)).max() else 0)
    short = 1020 + 1500 + 1950 * (lines.size - 1)
    [(long, short), (short, long)].any(((east, south)) => xs.any(x => ys.any(y => {
      box = Rect { x: from(x, east), y: from(y, south) }
      floor.holds(box) and not near.any(rect => rect.overlaps(box))
    })))
  })
}

test "a room's label only hides wall that goes if its room has no free place" (
  seed: u32,
  units: Units,
  paper: Paper,
) {
  (old_plan, plan) = random_remodel(seed, units)
  (sheet, rule) = printed(plan, paper, old_plan)
  dashed = dashed_cells(old_plan, plan, rule)
  inside = sheet.all("labels")[0]
  drawn = inside.boxes("pointer")
    + sheet.all("place").map(place => Rect.around(place.boxes("fine") + place.boxes("fine_tick")))
  for i, lines in room_labels(sheet) {
    if not hides_any(lines, dashed) { continue }
    room = plan.rooms[i]
    words: List<Text> = [room.name, units.figure(room.width), "× {units.figure(room.depth)}"]
    others = inside.texts.filter(text => not lines.has(text)).map(text => text.bounds())
    expect not has_free_place(words, sheet.house().boxes("floor")[i], dashed + others + drawn)
  }
}

test "no label moves for the work unless a room's label is on it" (
  seed: u32,
  units: Units,
  paper: Paper,
) {
  (old_plan, plan) = random_remodel(seed, units)
  (sheet, rule) = printed(plan, paper, old_plan)
  (plain, plain_rule) = printed(plan, paper)
  if rule != plain_rule { return }
  dashed = dashed_cells(old_plan, plan, rule).map(cell => cell.grown(_ => 5))
  if not room_labels(plain).any(lines => hides_any(lines, dashed)) {
    expect sheet.all("labels") == plain.all("labels")
  }
}

test "the rows stand clear of both houses, and all is inside the margins" (
  seed: u32,
  units: Units,
  paper: Paper,
) {
  (old_plan, plan) = random_remodel(seed, units)
  (sheet, _) = printed(plan, paper, old_plan)
  both = Rect.around(["outline", "fine", "removed_wall"].flat_map(pen => sheet.house().boxes(pen)))
  for row in Side.all.flat_map(side => sheet.rows(side)) {
    boxes = row.boxes("dimension") + row.texts.map(text => text.bounds())
    expect not boxes.any(box => box.overlaps(both))
  }

  expect sheet.page.grown(side => if side == :south { -24_000 } else { -10_000 }).holds(sheet.ink())
}

test "the scale steps down as soon as the old house doesn't fit" {
  // As in layouts.tests, 11,725 fit at 1:50. The Hall is 4 m of that, and the walls are 700.
  (barn, ratio) = each((7025, 50), (7026, 100))
  old_plan = hall_with([
    "room Barn {barn}mm x 3m {each("east", "west")} of Hall",
    "door Gate 3m south of Barn centered swing out",
    "door Gate 3m north of Barn centered swing out",
  ])
  expect printed(hall_with([]), :a4, old_plan).1.ratio == ratio
}

test "the key is in the title block, where all the text stays legible and apart" {
  case = each(remodel_cases.knock_through, remodel_cases.new_openings)
  choice = Sheet { paper: each(Paper.all), orientation: each(Orientation.all) }
  sheet = read_svg(drawing.draw(read_plan(case.new_plan), [choice], read_plan(case.old_plan)).svg())
  key = sheet.all("key")[0]
  expect ["wall", "new_wall", "removed_wall"].all(pen => key.runs(pen).size == 1)

  strip = Rect.around(sheet.all("title-block")[0].boxes("dimension"))
  texts = key.texts + sheet.all("title-block")[0].texts + sheet.all("scale-bar")[0].texts
  for i, text in texts {
    expect text.font_size >= 1500 and strip.holds(text.bounds())
    expect not texts[..i].any(other => other.bounds().overlaps(text.bounds()))
  }
}

test "only a remodel has hatching, dashes and a key" {
  mark = each("<pattern id='hatching'", "url(#hatching)", "stroke-dasharray", "class='key'")
  plan = hall_with([])
  expect drawing.draw(plan, either_way(:a4), plan).svg().contains(mark)
  expect not drawing.draw(plan, either_way(:a4)).svg().contains(mark)
}
