import ./lengths { Units }
import ./model { covers }
import ./reading { read_plan }
import ./remodel_model { grid, line_up_models }
import ./samples { compared, hall_with, random_remodel, rect }

fn one_room(lines: Str) -> Plan { read_plan("walls outside 300mm inside 100mm\nroom {lines}") }

test "the new plan's fixed corner is the one that doesn't move" {
  (line, floor) = each(
    ("", rect(0, 0, 4000, 3000)),
    ("fixed northwest of hall", rect(0, 0, 4000, 3000)),
    ("fixed northeast of hall", rect(1000, 0, 5000, 3000)),
    ("fixed southeast of hall", rect(1000, 2000, 5000, 5000)),
    ("fixed southwest of hall", rect(0, 2000, 4000, 5000)),
  )
  remodel = compared(hall_with(["fixed southeast of Hall"]), one_room("HALL 5m x 5m\n{line}"))
  expect remodel.existing.house.rooms[0].floor == floor
}

test "plans that can't be lined up are refused" {
  expect compared(hall_with([]), one_room("Studio 4m x 3m")) fails Refusal {
    line: 2,
    message: "the existing plan has no room called \"Studio\" to line up by, so name one that both plans have in a `fixed` line",
  }

  expect compared(
    hall_with([]),
    read_plan("walls outside 6in inside 4in\nroom Hall 9' x 9'"),
  ) fails Refusal {
    line: none,
    message: "the plans' units differ: the new one is imperial, and the existing one is metric",
  }
}

test "a mistake in the old plan's rooms or openings is told apart" {
  line = each("room Den 1m x 1m east of Hall 5m from north", "window W 5m north of Hall centered")
  expect compared(hall_with([line]), hall_with([])) fails OldPlanMistake {
    refusal: Refusal { line: 3, .. },
  }
}

test "the old walls, less what's removed, plus what's built, are the new walls" (
  seed: u32,
  units: Units,
) {
  (old_plan, plan) = random_remodel(seed, units)
  remodel = compared(old_plan, plan)
  (was, now) = line_up_models(old_plan, plan)
  (xs, ys) = grid(was.rects() + now.rects() + remodel.removed + remodel.built)
  for x in xs {
    for y in ys {
      change = remodel.built.count(piece => covers(piece, x, y))
        - remodel.removed.count(piece => covers(piece, x, y))
      expect Int(was.is_wall(x, y)) + change == Int(now.is_wall(x, y))
    }
  }
}
