// Which plans the command accepts, and what it says of the others.
import server/scenarios { CommandResult, run_command, write_file }
import ./main {
  coats, cottage, remodel, saved_sheet, uneven_rooms, usual_walls, with_tool, write_plans,
}
import ./ruler { read_svg }

const starter: Str = embed "../examples/starter.plan"

test "README.md's first plan comes out as it says" with scenarios {
  with_tool(() => {
    expect run_command("- --out o", input: starter)
      == CommandResult { stderr: "Drawn at 1:50 on A4 landscape.\n" }
    sheet = saved_sheet("o")
    expect sheet.readings(:north) == ["1200 1200 4800", "300 3000 100 3500 300", "7200"]
    expect sheet.labels().last_items(2).map(label => label.text) == ["762", "200"]
    expect run_command("-", input: starter.replace("1.2m", "3.2m")) == CommandResult {
      exit_code: 1,
      stderr: `floorplan: line 5: window "Sink" runs 200 mm past the end of the north wall of `
        + "\"Kitchen\", which is 3000 mm long\n",
    }
  })
}

test "both examples draw on their default paper with no warning" with scenarios {
  with_tool(() => {
    result = run_command(each("cottage", "ranch"))
    expect result.exit_code == 0 and result.stderr == ""
    expect read_svg(result.stdout).labels().all(label => label.font_size >= 1500)
  })
}

test "a flat's number stays in the title" with scenarios {
  with_tool(() => {
    result =
      run_command("-", input: "title Flat #2, Elm St  # draft\n{usual_walls}\n{uneven_rooms}")
    expect read_svg(result.stdout).all("title-block")[0].texts[0].text == "Flat #2, Elm St"
  })
}

test "a fixed corner doesn't change a plain drawing" with scenarios {
  with_tool(() => {
    expect run_command("-", input: "{cottage}fixed southeast of Bath") == run_command("cottage")
  })
}

test "rooms that overlap by 1 mm are refused" with scenarios {
  with_tool(() => {
    result = run_command("-", input: """
      {usual_walls}
      room Kitchen 3m x 4m
      room Pantry 2m x 2m east of Kitchen
      room Laundry 2m x 2001mm east of Kitchen flush south
      """)
    expect result == CommandResult {
      exit_code: 1,
      stderr: "floorplan: line 4: room \"Laundry\" overlaps \"Pantry\"\n",
    }
  })
}

test "a door that would swing through the back of a cupboard is refused" with scenarios {
  with_tool(() => {
    expect run_command("-", input: "{usual_walls}\n{coats}") == CommandResult {
      exit_code: 1,
      stderr: "floorplan: line 4: door \"Coats\" would swing into a wall, "
        + "so try changing its `swing` or `hinge`\n",
    }

    expect run_command("- -o o", input: "{usual_walls}\n{coats} swing out")
      == CommandResult { stderr: "Drawn at 1:50 on A4 landscape.\n" }
  })
}

test "a door's swing is checked indoors and out" with scenarios {
  with_tool(() => {
    hall = "{usual_walls}\nroom Hall 2m x 720mm"
    front =
      "wall between Hall and Passage none\ndoor Front 900mm north of Hall flush west hinge west"
    touching =
      run_command("- -o o", input: "{hall}\nroom Passage 540mm x 1m south of Hall\n{front}")
    expect touching.exit_code == 0 and touching.stderr.starts_with("Drawn")

    yard = """
      {usual_walls}
      room Hall 5.2m x 3m
      room Study 2m x 2m north of Hall
      room Store 2m x 2m north of Hall flush east
      door Yard 762mm east of Study centered swing out
      """
    (plan, name) =
      each(("{hall}\nroom Passage 539mm x 1m south of Hall\n{front}", "Front"), (yard, "Yard"))
    result = run_command("-", input: plan)
    expect result.exit_code == 1 and result.stdout == ""
    expect result.stderr.contains("door \"{name}\" would swing into a wall")
  })
}

test "a remodel is refused if the old plan lacks the fixed room" with scenarios {
  with_tool(() => {
    write_plans("room Kitchen 3m x 4m", "room Studio 3m x 4m")
    result = run_command(remodel)
    expect result.exit_code == 1 and result.stdout == ""
    expect result.stderr.starts_with(
      `floorplan: line 2: the existing plan has no room called "Studio"`
    )
  })
}

test "a remodel is refused if the plans' units differ" with scenarios {
  with_tool(() => {
    write_file("old.plan", "walls outside 12in inside 4in\nroom Kitchen 10ft x 13ft\n")
    write_file("new.plan", "{usual_walls}\nroom Kitchen 3m x 4m\n")
    result = run_command("{remodel} --list")
    expect result.exit_code == 1 and result.stdout == "" and result.stderr.contains("units differ")
  })
}

test "a mistake in the old plan names its file" with scenarios {
  with_tool(() => {
    sink = "window Sink 1.2m north of Kitchen 2m from west"
    (rooms, message) = each(
      ("room Kitchen 3m x 4m\n{sink}", `line 3: window "Sink" runs 200 mm past the end`),
      ("room Kitchen 3m by 4m", "line 2: expected `x`"),
      ("", "the plan has no rooms"),
    )
    write_plans(rooms, "room Kitchen 4m x 4m\n{sink}")
    (file, name) = each(("old.plan", "old.plan"), ("-", "standard input"))
    result = run_command(
      "new.plan --existing {file} {each("", "--list")}",
      input: "{usual_walls}\n{rooms}",
    )
    expect result.exit_code == 1 and result.stdout == ""
    expect result.stderr.starts_with("floorplan: {name}: {message}")
  })
}
