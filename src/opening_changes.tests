import ./geometry { Side }
import ./samples { compared, hall_with }

const den = "room Den 2m x 3m east of Hall"

fn changes(was: Str, now: Str) -> List<Text> {
  compared(hall_with([den, was]), hall_with([den, now])).changes
    .map(change => "{change.action.verb} {change.cut.name}")
}

test "an opening stays, whatever its name or room" {
  kind = each("window", "opening")
  expect changes("{kind} A 1m east of Hall centered", "{kind} B 1m west of Den 1m from south") == []
  expect changes(
    "door A 1m east of Hall centered",
    "door B 1m west of Den centered hinge north swing out",
  ) == []
}

test "a door that hinges or swings differently is rehung" {
  now = each(
    "east of Hall centered hinge south",
    "east of Hall centered swing out",
    "west of Den centered",
  )
  expect changes("door A 1m east of Hall centered", "door B 1m {now}") == ["Rehang B"]
}

test "one grain of solid wall makes it a blocking up or a cutting in" {
  was = "window A 1m north of Hall 1m from west"
  expect changes(was, "window B 1m north of Hall 1001mm from west") == ["Block up A", "Cut in B"]
  expect changes(was, "window B 1001mm north of Hall 1m from west") == ["Remove A", "Cut in B"]
  expect changes(was, "window B 999mm north of Hall 1m from west") == ["Block up A", "Add B"]
  expect changes(was, "opening B 1m north of Hall 1m from west") == ["Remove A", "Add B"]
}

test "a gap isn't the same in a wall of another thickness" {
  window = "window A 1m north of Hall centered"
  expect changes(window, "{window}\nwall north of Hall 400mm") == ["Remove A", "Add A"]
}

test "a door with no hinge isn't listed, however its room grows and however it hung" (
  side: Side,
  distance: u8,
  growth: u8,
  old_end: Bool?,
  swings_in: Bool,
) {
  door = "door D 400mm {side.name} of Hall {10 * Int(distance)}mm from {side.ends()[0].name}"
  hinge = old_end.map(is_far => "hinge {side.ends()[Int(is_far)].name}") else ""
  swing = if swings_in { "swing in" } else { "swing out" }
  var plan = hall_with(["{door} {swing}"])
  if side.along == :x {
    plan.rooms[0].width += 20 * Int(growth)
  } else {
    plan.rooms[0].depth += 20 * Int(growth)
  }

  remodel = compared(hall_with(["{door} {hinge} {swing}"]), plan)
  expect remodel.changes == [] and remodel.proposed.cuts == remodel.existing.cuts
}

test "a door that only changes its swing is rehung on its old hinge" {
  door = "door D 1m north of Hall flush west"
  remodel = compared(hall_with(["{door} hinge east"]), hall_with(["{door} swing out"]))
  expect remodel.changes.map(change => change.action) == [:rehang]
  expect remodel.proposed.cuts[0].fitting is :door(swing) and swing.open == :east
}
