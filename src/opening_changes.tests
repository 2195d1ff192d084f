import ./samples { compared, hall_with }

const den = "room Den 2m x 3m east of Hall"

fn changes(was: Str, now: Str) -> List<Text> {
  compared(hall_with([den, was]), hall_with([den, now])).changes
    .map(change => "{change.action.verb} {change.cut.name}")
}

test "an opening stays, whatever its name or room" {
  kind = each("window", "opening")
  expect changes("{kind} A 1m east of Hall centered", "{kind} B 1m west of Den 1m from south") == []
  expect changes(
    "door A 1m east of Hall centered",
    "door B 1m west of Den centered hinge north swing out",
  ) == []
}

test "a door that hinges or swings differently is rehung" {
  now = each(
    "east of Hall centered hinge south",
    "east of Hall centered swing out",
    "west of Den centered",
  )
  expect changes("door A 1m east of Hall centered", "door B 1m {now}") == ["Rehang B"]
}

test "one step of solid wall makes it a blocking up or a cutting in" {
  was = "window A 1m north of Hall 1m from west"
  expect changes(was, "window B 1m north of Hall 1001mm from west") == ["Block up A", "Cut in B"]
  expect changes(was, "window B 1001mm north of Hall 1m from west") == ["Remove A", "Cut in B"]
  expect changes(was, "window B 999mm north of Hall 1m from west") == ["Block up A", "Add B"]
  expect changes(was, "opening B 1m north of Hall 1m from west") == ["Remove A", "Add B"]
}

test "a gap isn't the same in a wall of another thickness" {
  window = "window A 1m north of Hall centered"
  expect changes(window, "{window}\nwall north of Hall 400mm") == ["Remove A", "Add A"]
}
