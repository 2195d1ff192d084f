import ./reading { read_plan }
import ./remodel_cases
import ./remodel_model { line_up_models }
import ./samples { compared, hall_with, random_remodel }

test "everyday remodels are listed" {
  case = each(remodel_cases.all)
  plan = read_plan(case.new_plan)
  expect write(compared(read_plan(case.old_plan), plan), plan.units) == "{case.list}\n"
}

test "with no work, there's only the floor" {
  plan = hall_with(["door D 1m north of Hall centered"])
  expect write(compared(plan, plan), :metric) == "Floor: 12.0 sq m before, 12.0 sq m after\n"
}

test "the floors are added up before they're rounded, and a half goes up" {
  (rooms, area) = each(
    ("1m x 1049mm", "1.0 sq m"),
    ("1m x 1050mm", "1.1 sq m"),
    ("1m x 9950mm", "10.0 sq m"),
    ("1m x 1025mm\nroom B 1m x 1025mm east of A", "2.1 sq m"),
    ("10000m x 10000m", "100000000.0 sq m"),
  )
  house = houses.build(read_plan("walls outside 300mm inside 100mm\nroom A {rooms}"))
  expect floor_area(house, :metric) == area
}

test "any remodel is listed as the plain model says" (seed: u32, units: Units) {
  (old_plan, plan) = random_remodel(seed, units)
  (was, now) = line_up_models(old_plan, plan)
  expected = remodel_model.list(was, now, units).map(line => "{line}\n").join("")
  expect write(compared(old_plan, plan), units).cut_text("Floor: ").0 == expected
}
