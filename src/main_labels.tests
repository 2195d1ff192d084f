// The text inside the house, and the warnings when it's too small.
import server/scenarios { CommandResult, run_command }
import ./geometry { Span }
import ./main { coats, saved_sheet, saved_text, usual_walls, with_tool }
import ./ruler { read_svg }

test "an inside opening's place is measured to the nearer real corner" with scenarios {
  with_tool(() => {
    cupboard = run_command("-", input: "{usual_walls}\n{coats} swing out")
    expect read_svg(cupboard.stdout).labels().last_items(2).map(label => label.text)
      == ["762", "69"]
    expect read_svg(cupboard.stdout).all("place")[0].boxes("fine")[0].x
      == Span { low: 0, high: 1380 }

    open_plan = run_command("- -o o", input: """
      walls outside 6-1/2" inside 4-1/2"
      room Kitchen 12' x 11'
      room Dining 10'6" x 11' east of Kitchen
      room Living 22'6" x 14' south of Kitchen
      wall between Kitchen and Dining none
      opening Arch 4' south of Dining 1' from west
      window Hatch 3' south of Kitchen flush west
      """)
    expect open_plan == CommandResult { stderr: "Drawn at 3/16\" = 1'-0\" on Letter landscape.\n" }
    expect saved_sheet("o").labels()[6..].map(label => label.text) == [`4'-0"`, `3'-0"`, `5'-6"`]
  })
}

test "a place's figure that would stand on the next door's line moves out on a pointer"
    with scenarios {
  with_tool(() => {
    expect run_command("- --out o", input: """
      {usual_walls}
      room Hall 24m x 900mm
      room Rooms 24m x 4m north of Hall
      door A 800mm north of Hall 500mm from west swing out
      door B 800mm north of Hall 3.5m from west swing out
      door C 800mm north of Hall 6.5m from west swing out
      door D 800mm north of Hall 7.7m from west swing out
      """)
      == CommandResult { stderr: "Drawn at 1:200 on A4 landscape.\n" }
    sheet = saved_sheet("o")
    expect sheet.pointed_from(sheet.all("place")[2].boxes("fine")[0]) == ["6500"]
  })
}

test "a cupboard's labels move to the next room, and need no warning" with scenarios {
  with_tool(() => {
    result = run_command("- --paper A4 -o o", input: """
      {usual_walls}
      room Barn 26m x 6m
      room "Airing cupboard" 700mm x 600mm north of Barn centered
      door Linen 533mm south of "Airing cupboard" centered swing out
      """)
    expect result == CommandResult { stderr: "Drawn at 1:200 on A4 landscape.\n" }
    labels = saved_sheet("o").labels()
    expect labels.all(label => label.font_size >= 1500)
    expect labels[2..].map(label => label.text) == ["Airing cupboard", "700 × 600", "533", "83"]
  })
}

test "a label with nowhere to go is warned of, with or without --out" with scenarios {
  with_tool(() => {
    plan = "{usual_walls}\nroom Gallery 90m x 900mm"
    warning =
      "floorplan: line 2: the text for room \"Gallery\" is hard to read, so try larger paper\n"
    expect run_command("- --paper A5 -o o", input: plan)
      == CommandResult { stderr: "{warning}Drawn at 1:1000 on A5 landscape.\n" }
    saved = saved_text("o")
    expect run_command("- --paper A5", input: plan)
      == CommandResult { stdout: saved, stderr: warning }
  })
}

test "each opening is warned of once, even if two have the same name" with scenarios {
  with_tool(() => {
    result = run_command("- --paper A5", input: """
      {usual_walls}
      room Gallery 90m x 900mm
      room Store 90m x 900mm south of Gallery
      door Side 700mm south of Gallery 1m from west
      door Side 700mm south of Gallery flush east
      """)
    expect result.exit_code == 0
    expect result.stderr
      == [(2, `room "Gallery"`), (3, `room "Store"`), (4, `door "Side"`), (5, `door "Side"`)]
        .map(
          ((
            line,
            what,
          )) => "floorplan: line {line}: the text for {what} is hard to read, so try larger paper\n"
        )
        .join("")
  })
}
