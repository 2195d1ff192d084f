import ./reading
import ./samples { random_building }

const landscape = Sheet { paper: :a4, orientation: :landscape }
const portrait = Sheet { paper: :a4, orientation: :portrait }

// The ratio and the sheet for a plan of one room.
fn fit_of(room: Str, choices: [Sheet]) -> (Int, Sheet)? {
  building =
    buildings.build(reading.read_plan("walls outside 300mm inside 100mm\nroom Hall {room}"))
  fit = try survey(:metric, building).best_fit(choices)
  (fit.scale.ratio, fit.sheet)
}

test "the scale steps down as soon as the dimensions don't fit" {
  // Of 297 mm, margins take 20. The last line on each side is 17 mm out on the west, where a figure
  // takes 3.3 more, and 21 on the east, where extension lines take 1.2. The other 234.5 are 11,725
  // at 1:50, with the walls.
  expect fit_of("10951mm x 3m", [landscape]) == (50, landscape)
  expect fit_of("11125mm x 3m", [landscape]) == (50, landscape)
  expect fit_of("11126mm x 3m", [landscape]) == (100, landscape)

  // Of 210 mm, the title block takes another 14, which leaves 133.5.
  expect fit_of("3m x 6075mm", [landscape]) == (50, landscape)
  expect fit_of("3m x 6076mm", [landscape]) == (100, landscape)
}

test "the paper is turned if that allows a larger scale" {
  expect fit_of("4m x 4m", [landscape, portrait]) == (50, landscape)
  expect fit_of("3m x 9m", [landscape, portrait]) == (50, portrait)
}

test "door swings and moved figures need room too" {
  extra =
    each("door D 900mm east of Hall centered swing out", "window W 100mm east of Hall centered")
  expect fit_of("11125mm x 3m\n{extra}", [landscape]) == (100, landscape)
}

test "a plan can be too large for any scale" {
  // At 1:1000 every row at the two ends is cramped, so the tiers take 74.6 mm. The figures for the
  // walls move 4.81 mm aside, which deepens the pointers at each end by 1.202.
  expect fit_of("199.396m x 3m", [landscape]) == (1000, landscape)
  expect fit_of("{each("199.397m", "200m", "300m")} x 3m", [landscape]) is none
}

test "figures keep clear of each other and of the house" (seed: u32, scale: Scale) {
  building = random_building(seed, scale.units)
  survey = survey(scale.units, building)
  layout = survey.lay_out(scale)
  boxes = layout.tiers
    .flat_map(tier => tier.labels_between_ticks() + tier.labels_moved_out())
    .map(label => label.bounds())
  expect boxes.size == survey.rows.sum(row => row.spans.size)
  for i, box in boxes {
    expect layout.bounds.holds(box) and not box.overlaps(scale.rect(survey.extent))
    expect not boxes[..i].any(other => other.overlaps(box))
  }
}
