const start = "walls outside 300mm inside 100mm\nroom Hall 2m x 3m\n"

// Why a plan is refused when this is its third line.
fn refusal_of(line: Str) -> Text {
  _ = read_plan(start + line) catch refusal {
    expect refusal.line == 3
    return refusal.message
  }

  "accepted"
}

test "rooms and walls are read" {
  plan = read_plan("""
    # A comment
    title "Flat #2"
    walls outside 300mm inside 10cm

    room "Front hall" 2m x 3m  # Another
    Room Den 4m x 3.5m east of "front HALL" -500mm from south
    wall between Den and "Front hall" none
    wall north of Den 450mm
    """)
  expect plan.title == "Flat #2" and plan.units == :metric
  expect plan.rooms[0]
    == Room { line: 5, name: "Front hall", width: 2000, depth: 3000, beside: none }
  expect plan.rooms[1].beside == Beside { room: 0, side: :east, position: :from(:south, -500) }
  expect plan.walls.thickness(Wall.between(0, 1)) == 0
  expect plan.walls.thickness(:outer(1, :north)) == 450
  expect plan.walls.thickness(:outer(0, :north)) == 300
}

test "a title doesn't need quotes" {
  expect read_plan(start + "title My house  # for now").title == "My house"
}

test "feet and inches may have spaces and curly quotes" {
  plan =
    read_plan("\u{feff}walls outside 6in inside 4 1/2”\r\nroom “Big room” 12’ 6 1/2” × 10'\r\n")
  expect plan.units == :imperial and plan.walls.inside == 72
  expect plan.rooms == [Room { line: 2, name: "Big room", width: 2408, depth: 1920, beside: none }]
}

test "a mistake in a room is explained" {
  expect refusal_of("room hall 1m x 1m") == `there's already a room called "hall"`
  expect refusal_of("room Den 1m x 1m").starts_with(`room "Den" needs a place`)
  expect refusal_of("room Den 1m by 1m") == "expected `x`, but found `by`"
  expect refusal_of("room Den 1m x") == "expected a length, but the line ends"
  expect refusal_of("room Den 0m x 1m") == "a size has to be more than zero"
  expect refusal_of("room Den 3 x 4").starts_with("`3` isn't a length")
  expect refusal_of("room Den 3ft x 1m")
    == "`3ft` is imperial, but the lengths before it are metric"
  expect refusal_of("room Den 1m x 1m east of Den")
    == `no room called "Den" is listed above this line`
  expect refusal_of("room Den 1m x 1m east of Hall flush west") == "the east wall has no west end"
  expect refusal_of("room Den 1m x 1m east of Hall centered up").starts_with("expected the end")
}

test "a mistake in a name or a wall is explained" {
  expect refusal_of(`room "Den`) == "a name's closing quote is missing"
  expect refusal_of(`title " "`) == "a name can't be blank"
  expect refusal_of("title a\u{1b}b") == "a name can't have control characters"
  expect refusal_of("walls outside 1m inside 1m") == "the plan already has a `walls` line"
  expect refusal_of("wall between Hall and Hall 1m") == "a wall goes between two different rooms"
  expect refusal_of("wall north of Hall none").starts_with("`none` isn't a length")
  expect refusal_of("stairs").starts_with("a line begins with")
}

test "a plan needs a room and its wall thicknesses" {
  expect read_plan("") fails Refusal { line: none, message: "the plan has no rooms" }
  expect read_plan("room Hall 2m x 3m") fails Refusal { line: none, .. }
}

test "doors, windows and plain openings are read" {
  plan = read_plan(
    start + """
      door Front 900mm south of Hall 200mm from west hinge east swing out
      door Back 800mm north of Hall flush east
      window Side 1m east of Hall centered
      opening Arch 1m west of Hall centred
      """
  )
  expect plan.openings[0].width == 900 and plan.openings[0].position == :from(:west, 200)
  expect plan.openings.map(opening => opening.kind) == [
    :door(Hanging { hinge: :east, swings_in: false }),
    :door(Hanging { hinge: none, swings_in: true }),
    :window,
    :doorless,
  ]
}

test "a mistake in an opening is explained" {
  expect refusal_of("window W 1m east of Hall").starts_with("expected `centered`")
  expect refusal_of("window W 1m east of Hall centered swing in").starts_with("expected the end")
  expect refusal_of("door D 1m east of Hall centered hinge west") == "the east wall has no west end"
  expect refusal_of("door D 1m east of Hall centered swing up").starts_with("expected `in` or")
}

test "a comment ends at a lone carriage return" {
  plan = read_plan(start + "# The way in\rdoor Front 900mm south of Hall centered\n")
  expect plan.openings.map(opening => opening.line) == [4]
}

// These are all the line breaks that Unicode has.
test "a plan reads the same however its lines end" (choices: [u8; 8]) {
  breaks: List<Str> = ["\n", "\r\n", "\r", "\u{b}", "\u{c}", "\u{85}", "\u{2028}", "\u{2029}"]
  lines: List<Str> = [
    "title My house",
    "walls outside 300mm inside 100mm  # As measured",
    "room Hall 2m x 3m",
    " ",
    "# The way in",
    "door Front 900mm south of Hall centered  # Oak",
    "window Side 1m east of Hall centered",
    "# The end",
  ]
  var text = ""
  for i, line in lines { text += line + breaks[choices[i] % breaks.size] }
  expect read_plan(text) == read_plan(lines.join("\n"))
}

test "the fixed corner is the first room's northwest, unless a line names another" {
  rooms = start + "room Den 2m x 3m east of Hall\n"
  expect read_plan(rooms).fixed == Fixed { line: 2, room: 0, corner: :northwest }

  corner = each(Corner.all)
  expect read_plan("{rooms}Fixed {corner.name} of den").fixed == Fixed { line: 4, room: 1, corner }
}

test "a mistake in the fixed corner is explained" {
  expect refusal_of("fixed north of Hall")
    == "expected northwest, northeast, southeast or southwest, but found `north`"
  expect refusal_of("fixed northeast of Den") == `no room called "Den" is listed above this line`
  expect read_plan(start + "fixed northeast of Hall\n".repeat(2)) fails Refusal {
    line: 4,
    message: "the plan already has a `fixed` line",
  }
}

type TitleWord = plain | quoted | number(u8) | hash | hash_and_letter | two_hashes | inner_hash

test "a title runs up to the first word that starts with a # and no digit" (
  words: List<TitleWord>,
) {
  var line = "title", kept = List<Text>(), is_comment = false
  for word in words {
    (written, meant): (Text, Text?) = match word {
      :plain => ("Elm", "Elm")
      :quoted => (`"# A"`, "# A")
      :number(n) => ("#{n},", "#{n},")
      :inner_hash => ("C#", "C#")
      :hash => ("# 2", none)
      :hash_and_letter => ("#b2", none)
      :two_hashes => ("##2", none)
    }

    line += " {written}"
    if meant is some(text) and not is_comment { kept.push(text) } else { is_comment = true }
  }

  if kept.is_empty() {
    expect refusal_of(line) == "expected a name, but the line ends"
  } else {
    expect read_plan(start + line).title == kept.join(" ")
  }
}

test "outside a title, a # before a digit still begins a comment" {
  plan = read_plan("title Flat #2\n{start}#3 is next door\nroom Den 2m x 3m east of Hall #4")
  expect plan.rooms.size == 2
  expect refusal_of("room #4 2m x 3m east of Hall") == "expected a name, but the line ends"
}
