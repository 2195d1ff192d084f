// These tests run the real main on a simulated machine.
import file_details
import server/scenarios { CommandResult, main_host, read_file, run_command, write_file }
import ./geometry { Rect, Span }
import ./remodel_cases
import ./ruler { Printout, read_svg }

const cottage: Str = embed "../examples/cottage.plan"
const ranch: Str = embed "../examples/ranch.plan"
const old_kitchen: Str = embed "../examples/kitchen-old.plan"
const new_kitchen: Str = embed "../examples/kitchen-new.plan"

fn with_tool(scene: fn()) {
  scenarios.run(main, autostart: false, files: [("cottage", cottage), ("ranch", ranch)], scene)
}

fn saved_text(name: Str) -> Text { read_file(name) else panic("nothing was saved") }
fn saved_sheet(name: Str) -> Printout { read_svg(saved_text(name)) }

test "a drawing is printed or saved" with scenarios {
  with_tool(() => {
    expect run_command("cottage -o out.svg")
      == CommandResult { stderr: "Drawn at 1:100 on A4 landscape.\n" }
    saved = saved_text("out.svg")
    expect saved.starts_with("<svg") and saved.count("class='swing'") == 6
    expect run_command("-", input: cottage) == CommandResult { stdout: saved }
  })
}

test "the paper decides the scale" with scenarios {
  with_tool(() => {
    expect run_command("cottage -o o -p A3").stderr == "Drawn at 1:50 on A3 landscape.\n"
    expect run_command("cottage -o o -p a3 --orientation portrait").stderr
      == "Drawn at 1:50 on A3 portrait.\n"
    expect run_command("ranch -o o").stderr == "Drawn at 1/8\" = 1'-0\" on Letter landscape.\n"
    expect run_command("ranch").stdout.contains("width='279.4mm' height='215.9mm'")
  })
}

test "a refused plan draws nothing, and leaves an earlier drawing alone" with scenarios {
  with_tool(() => {
    write_file("out.svg", "earlier")
    plan = "walls outside 300mm inside 100mm\nroom Den 3m x 2m\nwindow Bay 2m north of Den 1.2m from west"
    expect run_command(each("-", "- -o out.svg"), input: plan) == CommandResult {
      exit_code: 1,
      stderr: `floorplan: line 3: window "Bay" runs 200 mm past the end of the north wall of "Den", `
        + "which is 3000 mm long\n",
    }

    expect read_file("out.svg") == "earlier"
  })
}

test "a plan that fits at no scale is refused" with scenarios {
  with_tool(() => {
    result = run_command("-", input: "walls outside 1m inside 1m\nroom Field 10000m x 10000m")
    expect result.exit_code == 1 and result.stderr.contains("don't fit A4 landscape or A4 portrait")
  })
}

test "trouble with files or options exits with 2" with scenarios {
  with_tool(() => {
    expect run_command("x")
      == CommandResult { exit_code: 2, stderr: "floorplan: \"x\": no such file or folder\n" }
    expect run_command("cottage --paper napkin").exit_code == 2
    expect run_command("cottage -o cottage").exit_code == 2
    expect read_file("cottage") == cottage
  })
}

test "a plan that's read from standard input isn't overwritten" with scenarios {
  with_tool(() => {
    expect run_command("- -o cottage", input: cottage).exit_code == 2
    expect read_file("cottage") == cottage
  })
}

test "--out replaces any file but the plan, however the plan was read" with scenarios {
  with_tool(() => {
    // The decoy is as long as the plan, and differs from it only at its end.
    write_file("decoy", "{cottage[..cottage.size - 1]}?")
    main_host().edit_disk(disk => {
      with Fs, Disk, FileInfo, FileControl = edit disk {
        file_details.make_symlink("cottage", "link")
      }
    })

    source = each("cottage", "./cottage", "link", "-")
    (out, is_plan) =
      each(("cottage", true), ("./cottage", true), ("link", true), ("decoy", false), ("new", false))
    result = run_command("{source} -o {out}", input: cottage)
    expect read_file("cottage") == cottage
    if is_plan {
      expect result == CommandResult {
        exit_code: 2,
        stderr: "floorplan: --out would overwrite the plan (see --help)\n",
      }
    } else {
      expect result.exit_code == 0 and read_file(out) == run_command("cottage").stdout
    }
  })
}

const usual_walls = "walls outside 300mm inside 100mm"

const coats = """
  room Hall 3m x 3m
  room Cupboard 900mm x 500mm north of Hall
  door Coats 762mm south of Cupboard centered
  """

test "a door that would swing through the back of a cupboard is refused" with scenarios {
  with_tool(() => {
    expect run_command("-", input: "{usual_walls}\n{coats}") == CommandResult {
      exit_code: 1,
      stderr: "floorplan: line 4: door \"Coats\" would swing into a wall, "
        + "so try changing its `swing` or `hinge`\n",
    }

    expect run_command("- -o o", input: "{usual_walls}\n{coats} swing out")
      == CommandResult { stderr: "Drawn at 1:50 on A4 landscape.\n" }
  })
}

test "a door's swing is checked indoors and out" with scenarios {
  with_tool(() => {
    hall = "{usual_walls}\nroom Hall 2m x 720mm"
    front =
      "wall between Hall and Passage none\ndoor Front 900mm north of Hall flush west hinge west"
    touching =
      run_command("- -o o", input: "{hall}\nroom Passage 540mm x 1m south of Hall\n{front}")
    expect touching.exit_code == 0 and touching.stderr.starts_with("Drawn")

    yard = """
      {usual_walls}
      room Hall 5.2m x 3m
      room Study 2m x 2m north of Hall
      room Store 2m x 2m north of Hall flush east
      door Yard 762mm east of Study centered swing out
      """
    (plan, name) =
      each(("{hall}\nroom Passage 539mm x 1m south of Hall\n{front}", "Front"), (yard, "Yard"))
    result = run_command("-", input: plan)
    expect result.exit_code == 1 and result.stdout == ""
    expect result.stderr.contains("door \"{name}\" would swing into a wall")
  })
}

test "an inside opening's place is measured to the nearer real corner" with scenarios {
  with_tool(() => {
    cupboard = run_command("-", input: "{usual_walls}\n{coats} swing out")
    expect read_svg(cupboard.stdout).labels().last_items(2).map(label => label.text)
      == ["762", "69"]
    expect read_svg(cupboard.stdout).all("place")[0].boxes("fine")[0].x
      == Span { low: 0, high: 1380 }

    open_plan = run_command("- -o o", input: """
      walls outside 6-1/2" inside 4-1/2"
      room Kitchen 12' x 11'
      room Dining 10'6" x 11' east of Kitchen
      room Living 22'6" x 14' south of Kitchen
      wall between Kitchen and Dining none
      opening Arch 4' south of Dining 1' from west
      window Hatch 3' south of Kitchen flush west
      """)
    expect open_plan == CommandResult { stderr: "Drawn at 3/16\" = 1'-0\" on Letter landscape.\n" }
    expect saved_sheet("o").labels()[6..].map(label => label.text) == [`4'-0"`, `3'-0"`, `5'-6"`]
  })
}

test "a cupboard's labels move to the next room, and need no warning" with scenarios {
  with_tool(() => {
    result = run_command("- --paper A4 -o o", input: """
      {usual_walls}
      room Barn 26m x 6m
      room "Airing cupboard" 700mm x 600mm north of Barn centered
      door Linen 533mm south of "Airing cupboard" centered swing out
      """)
    expect result == CommandResult { stderr: "Drawn at 1:200 on A4 landscape.\n" }
    labels = saved_sheet("o").labels()
    expect labels.all(label => label.font_size >= 1500)
    expect labels[2..].map(label => label.text) == ["Airing cupboard", "700 × 600", "533", "83"]
  })
}

test "a label with nowhere to go is warned of, with or without --out" with scenarios {
  with_tool(() => {
    plan = "{usual_walls}\nroom Gallery 90m x 900mm"
    warning =
      "floorplan: line 2: the text for room \"Gallery\" is hard to read, so try larger paper\n"
    expect run_command("- --paper A5 -o o", input: plan)
      == CommandResult { stderr: "{warning}Drawn at 1:1000 on A5 landscape.\n" }
    saved = saved_text("o")
    expect run_command("- --paper A5", input: plan)
      == CommandResult { stdout: saved, stderr: warning }
  })
}

test "each opening is warned of once, even if two have the same name" with scenarios {
  with_tool(() => {
    result = run_command("- --paper A5", input: """
      {usual_walls}
      room Gallery 90m x 900mm
      room Store 90m x 900mm south of Gallery
      door Side 700mm south of Gallery 1m from west
      door Side 700mm south of Gallery flush east
      """)
    expect result.exit_code == 0
    expect result.stderr
      == [(2, `room "Gallery"`), (3, `room "Store"`), (4, `door "Side"`), (5, `door "Side"`)]
        .map(
          ((
            line,
            what,
          )) => "floorplan: line {line}: the text for {what} is hard to read, so try larger paper\n"
        )
        .join("")
  })
}

test "both examples draw on their default paper with no warning" with scenarios {
  with_tool(() => {
    result = run_command(each("cottage", "ranch"))
    expect result.exit_code == 0 and result.stderr == ""
    expect read_svg(result.stdout).labels().all(label => label.font_size >= 1500)
  })
}

fn write_plans(old_rooms: Str, new_rooms: Str) {
  write_file("old.plan", "{usual_walls}\n{old_rooms}\n")
  write_file("new.plan", "{usual_walls}\n{new_rooms}\n")
}

const remodel = "new.plan --existing old.plan"

test "everyday remodels are drawn with no warning, and either plan can be piped in" with scenarios {
  with_tool(() => {
    case = each(remodel_cases.all)
    write_file("old.plan", case.old_plan)
    write_file("new.plan", case.new_plan)
    result = run_command(remodel)
    expect result.exit_code == 0 and result.stderr == "" and result.stdout.contains("class='key'")
    expect run_command("- --existing old.plan", input: case.new_plan) == result
    expect run_command("new.plan --existing -", input: case.old_plan) == result
  })
}

test "a wing that goes counts toward the scale" with scenarios {
  with_tool(() => {
    hall = "room Hall 5m x 4m"
    write_plans("{hall}\nroom Barn 12m x 4m east of Hall\nwall between Hall and Barn 300mm", hall)
    expect run_command("{remodel} --out work.svg")
      == CommandResult { stderr: "Drawn at 1:100 on A4 landscape.\n" }
  })
}

test "a remodel is refused if the old plan lacks the fixed room" with scenarios {
  with_tool(() => {
    write_plans("room Kitchen 3m x 4m", "room Studio 3m x 4m")
    result = run_command(remodel)
    expect result.exit_code == 1 and result.stdout == ""
    expect result.stderr.starts_with(
      `floorplan: line 2: the existing plan has no room called "Studio"`
    )
  })
}

test "a mistake in the old plan names its file" with scenarios {
  with_tool(() => {
    sink = "window Sink 1.2m north of Kitchen 2m from west"
    (rooms, message) = each(
      ("room Kitchen 3m x 4m\n{sink}", `line 3: window "Sink" runs 200 mm past the end`),
      ("room Kitchen 3m by 4m", "line 2: expected `x`"),
      ("", "the plan has no rooms"),
    )
    write_plans(rooms, "room Kitchen 4m x 4m\n{sink}")
    (file, name) = each(("old.plan", "old.plan"), ("-", "standard input"))
    result = run_command(
      "new.plan --existing {file} {each("", "--list")}",
      input: "{usual_walls}\n{rooms}",
    )
    expect result.exit_code == 1 and result.stdout == ""
    expect result.stderr.starts_with("floorplan: {name}: {message}")
  })
}

test "--out spares both plans" with scenarios {
  with_tool(() => {
    write_plans("room Kitchen 3m x 4m", "room Kitchen 4m x 4m")
    out = each("old.plan", "new.plan")
    text = saved_text(out)
    plans = each("{remodel}", remodel.replace(out, "-"))
    result = run_command("{plans} --out {out} {each("", "--list")}", input: text)
    expect result.exit_code == 2 and result.stdout == "" and result.stderr.contains("overwrite")
    expect read_file(out) == text
  })
}

test "trouble with a remodel's files or options exits with 2" with scenarios {
  with_tool(() => {
    result = run_command(
      each("- --existing -", "cottage --existing missing", "cottage --list"),
      input: cottage,
    )
    expect result.exit_code == 2 and result.stdout == ""
  })
}

test "a fixed corner doesn't change a plain drawing" with scenarios {
  with_tool(() => {
    expect run_command("-", input: "{cottage}fixed southeast of Bath") == run_command("cottage")
  })
}

test "the list is printed or saved" with scenarios {
  with_tool(() => {
    case = each(remodel_cases.all)
    write_file("old.plan", case.old_plan)
    write_file("new.plan", case.new_plan)
    expect run_command("{remodel} --list") == CommandResult { stdout: "{case.list}\n" }
    expect run_command("{remodel} --list -o work.txt") == CommandResult {}
    expect read_file("work.txt") == "{case.list}\n"
  })
}

test "a remodel that fits no paper can still be listed" with scenarios {
  with_tool(() => {
    write_plans("room Field 10000m x 10000m", "room Field 3m x 3m")
    expect run_command("{remodel} -p A5").exit_code == 1
    expect run_command("{remodel} -p A5 --list").stdout
      .ends_with("Floor: 100000000.0 sq m before, 9.0 sq m after\n")
  })
}

test "a number that finds no place is warned of, and the sheet is still drawn" with scenarios {
  with_tool(() => {
    barn = "room Barn 90m x 30m"
    slits = List.filled_by(80, i => "window W{i + 1} 10mm north of Barn {20 * i}mm from west")
    write_plans("{barn}\n{slits.join("\n")}", barn)
    result = run_command("{remodel} -p A5")
    shown = read_svg(result.stdout).all("number").map(group => group.texts[0].text)
    missing = List.filled_by(80, i => "{i + 1}").filter(number => not shown.has(number))
    expect result.exit_code == 0 and 0 < missing.size < 80
    expect result.stderr
      == missing
        .map(
          number => "floorplan: there's no place on the sheet for number {number} "
            + "(Block up window \"W{number}\": 10 wide), so try larger paper\n"
        )
        .join("")
  })
}

test "README.md's kitchen has to grow by the wall that's taken out" with scenarios {
  with_tool(() => {
    write_file("old.plan", old_kitchen)
    command = "- --existing old.plan --list"
    expect run_command(command, input: new_kitchen).stdout == "{remodel_cases.knock_through.list}\n"

    too_short = run_command(command, input: new_kitchen.replace("6.6m", "6.5m")).stdout
    expect too_short.contains("Remove wall: 4600 long, 100 thick")
    expect too_short.contains("Build wall: 4000 long, 100 thick")
  })
}

const odd_kitchen = """
  walls outside 300mm inside 100mm
  room Kitchen 3002mm x 4007mm
  window Sink 1200mm north of Kitchen centered
  """

const odd_den = """
  walls outside 6" inside 4-1/2"
  room Den 12'3-1/16" x 10'11-7/8"
  """

test "--round rounds the rows of a metric plan" with scenarios {
  with_tool(() => {
    expect run_command("- --round 10mm --out o", input: odd_kitchen)
      == CommandResult { stderr: "Drawn at 1:50 on A4 landscape.\n" }
    expect saved_sheet("o").readings(:north) == ["1200 1200 1200", "300 3000 300", "3600"]
    expect saved_sheet("o").readings(:east) == ["4610", "300 4010 300", "4610"]
  })
}

test "--round rounds the rows of a plan in feet and inches" with scenarios {
  with_tool(() => {
    expect run_command(`- --round '1/2"' --out o`, input: odd_den)
      == CommandResult { stderr: "Drawn at 3/8\" = 1'-0\" on Letter landscape.\n" }
    expect saved_sheet("o").readings(:north)[1] == `6" 12'-3" 6"`
    expect saved_sheet("o").readings(:east)[1] == `6" 11'-0" 6"`
  })
}

test "a half is rounded up, and the room's label stays exact" with scenarios {
  with_tool(() => {
    expect run_command("- --round 100mm --out o", input: "{usual_walls}\nroom Study 3050mm x 4m")
      == CommandResult { stderr: "Drawn at 1:50 on A4 landscape.\n" }
    expect saved_sheet("o").readings(:north) == ["3700", "300 3100 300", "3700"]
    expect saved_sheet("o").labels().map(label => label.text) == ["Study", "3050 × 4000"]
  })
}

test "a figure that comes to nothing is written, and a door's stay exact" with scenarios {
  with_tool(() => {
    metric = run_command("- --round 100mm", input: """
      walls outside 300mm inside 40mm
      room Hall 3m x 3m
      room Den 3m x 3m east of Hall
      door Den 762mm east of Hall 213mm from north
      """)
    expect read_svg(metric.stdout).readings(:north)[1] == "300 3000 0 3000 300"
    expect read_svg(metric.stdout).labels().last_items(2).map(label => label.text) == ["762", "213"]

    shed = run_command("- --round 6in", input: "walls outside 1in inside 1in\nroom Shed 8ft x 6ft")
    expect read_svg(shed.stdout).readings(:north)[1] == `0" 8'-0" 0"`
  })
}

test "a remodel's rows are rounded, but not its list" with scenarios {
  with_tool(() => {
    old_rooms = """
      room Kitchen 3m x 4007mm
      room Dining 3.5m x 4007mm east of Kitchen
      door Dining 762mm east of Kitchen 200mm from south
      """
    write_plans(old_rooms, "room Kitchen 6.6m x 4007mm")
    list = """
      1. Remove wall: 4007 long, 100 thick
      2. Remove door "Dining": 762 wide
      Total to remove: 4007 long, 100 thick
      Floor: 26.0 sq m before, 26.4 sq m after
      """
    expect run_command("{remodel} --list --round 5cm") == CommandResult { stdout: "{list}\n" }

    sheet = run_command("{remodel} --round 5cm").stdout
    expect read_svg(sheet).readings(:east) == ["4600", "300 4000 300", "4600"]
    expect sheet.contains(">Outside dimensions rounded to 50 mm.<")
  })
}

test "a refusal isn't rounded" with scenarios {
  with_tool(() => {
    sink = "window Sink 1200mm north of Kitchen 1803mm from west"
    result = run_command("- --round 10mm", input: "{usual_walls}\nroom Kitchen 3m x 4m\n{sink}")
    expect result.exit_code == 1 and result.stdout == ""
    expect result.stderr.contains(`window "Sink" runs 3 mm past the end`)
  })
}

test "a step can be written in any way that a plan could have it" with scenarios {
  with_tool(() => {
    step = each(`1-1/2"`, `1 1/2"`, ` 1  1/2" `, "1-1/2”", "1.5\u{2033}", "0.125ft")
    result = run_command("- --round '{step}'", input: odd_den)
    expect result.exit_code == 0 and result == run_command("- --round 1.5in", input: odd_den)
  })
}

test "a bad step exits with 2 and names --round, even for a list" with scenarios {
  with_tool(() => {
    (plan, step) = if each(true, false) {
      (odd_kitchen, each("0mm", "101mm", "-10mm", "0.5mm", "10", "", "ten", "99999m", "1in"))
    } else {
      (odd_den, each("10mm", `0"`, `6-1/16"`, `1/32"`, "1ft"))
    }

    write_file("plan", plan)
    result = run_command("plan --round '{step}' {each("", "--existing plan --list")}")
    expect result.exit_code == 2 and result.stdout == "" and result.stderr.contains("--round")
  })
}

test "a bath and a WC that are knocked together show all of the old wall" with scenarios {
  with_tool(() => {
    living = "room Living 9m x 7m"
    write_plans(
      "{living}\nroom Bath 1.7m x 1.5m east of Living\nroom WC 1.7m x 1.5m south of Bath",
      "{living}\nroom \"Shower room\" 1.7m x 3.1m east of Living",
    )
    expect run_command("{remodel} --out work.svg")
      == CommandResult { stderr: "Drawn at 1:100 on A4 landscape.\n" }
    sheet = saved_sheet("work.svg")
    expect sheet.house().boxes("mask") == []

    shower_room = sheet.house().boxes("floor")[1]
    (center, radius) = sheet.all("number")[0].circles[0]
    expect shower_room.holds(Rect.at(center).grown(_ => radius))
    for line in sheet.labels()[2..] {
      expect line.font_size >= 2000 and shower_room.holds(line.bounds())
    }
  })
}

test "the wall row keeps a partition where the outside wall changes thickness" with scenarios {
  with_tool(() => {
    expect run_command("- --out o", input: """
      {usual_walls}
      room Old 3m x 4m
      room New 3m x 4150mm east of Old flush south
      wall north of Old 450mm
      """)
      == CommandResult { stderr: "Drawn at 1:50 on A4 landscape.\n" }
    expect saved_sheet("o").readings(:north)[1] == "300 3000 100 3000 300"
  })
}

const uneven_rooms = "room A 3m x 4m\nroom B 3m x 4002mm east of A"

test "the wall row keeps a partition where one room is 2 mm deeper" with scenarios {
  with_tool(() => {
    expect run_command("- --out o", input: "{usual_walls}\n{uneven_rooms}")
      == CommandResult { stderr: "Drawn at 1:50 on A4 landscape.\n" }
    expect saved_sheet("o").readings(:south)[1] == "300 3000 100 3000 300"
    expect saved_sheet("o").readings(:west)[1] == "300 4000 300 2"
  })
}

test "a place's figure that would stand on the next door's line moves out on a pointer"
    with scenarios {
  with_tool(() => {
    expect run_command("- --out o", input: """
      {usual_walls}
      room Hall 24m x 900mm
      room Rooms 24m x 4m north of Hall
      door A 800mm north of Hall 500mm from west swing out
      door B 800mm north of Hall 3.5m from west swing out
      door C 800mm north of Hall 6.5m from west swing out
      door D 800mm north of Hall 7.7m from west swing out
      """)
      == CommandResult { stderr: "Drawn at 1:200 on A4 landscape.\n" }
    sheet = saved_sheet("o")
    expect sheet.pointed_from(sheet.all("place")[2].boxes("fine")[0]) == ["6500"]
  })
}

const two_rooms = """
  room Kitchen 3m x 4m
  room Dining 3.5m x 4m east of Kitchen
  door Dining 762mm east of Kitchen 200mm from south
  """

const back_door = "door Back 800mm north of Kitchen 2m from west"

test "a door keeps its hinge when its room grows, unless the new plan gives one" with scenarios {
  with_tool(() => {
    (hinge, item, hinge_at) =
      each(("", "", 56_000), ("hinge west", "3. Rehang door \"Back\": 800 wide\n", 40_000))
    write_plans("{two_rooms}\n{back_door}", "room Kitchen 6.6m x 4m\n{back_door} {hinge}")
    expect run_command("{remodel} --list") == CommandResult {
      stdout: "1. Remove wall: 4000 long, 100 thick\n2. Remove door \"Dining\": 762 wide\n{item}"
        + "Total to remove: 4000 long, 100 thick\nFloor: 26.0 sq m before, 26.4 sq m after\n",
    }

    expect read_svg(run_command(remodel).stdout).house().boxes("leaf")[0].x == Span.at(hinge_at)
  })
}

const porch =
  "room Porch 3m x 700mm\nroom Hall 3m x 3m south of Porch\nwall between Porch and Hall none"

const front_door = "door Front 800mm north of Porch 1m from west"

test "a door is rehung if a new wall is in the way of its old swing" with scenarios {
  with_tool(() => {
    closet = "room Coats 1.2m x 2.9m east of Hall flush south"
    write_plans(
      "{porch}\n{front_door} hinge east",
      "{porch.replace("Hall 3m", "Hall 1.7m")}\n{closet}\n{front_door}",
    )
    list = """
      1. Build wall: 3000 long, 100 thick
      2. Build wall: 1200 long, 100 thick
      3. Rehang door "Front": 800 wide
      Total to build: 4200 long, 100 thick
      Floor: 11.1 sq m before, 10.7 sq m after
      """
    expect run_command("{remodel} --list") == CommandResult { stdout: "{list}\n" }
    expect read_svg(run_command(remodel).stdout).house().boxes("leaf")[0].x == Span.at(20_000)
  })
}

test "a new plan that's refused by itself isn't saved by the old hinge" with scenarios {
  with_tool(() => {
    rooms = porch.replace("Hall 3m x 3m south of Porch", "Hall 1.9m x 3m south of Porch flush east")
    write_plans("{rooms}\n{front_door} hinge east", "{rooms}\n{front_door}")
    result = run_command("{remodel} {each("", "--list")}")
    expect result == run_command("new.plan") and run_command("old.plan").exit_code == 0
    expect result.exit_code == 1 and result.stderr.contains(`"Front" would swing into a wall`)
  })
}

test "a new partition at 1:200 shows its hatching" with scenarios {
  with_tool(() => {
    start = "walls outside 300mm inside 75mm\nroom Living 8m x 7m"
    garage = "room Garage 6m x 13075mm east of Living"
    study = "room Study 3925mm x 6m east of Bed"
    write_file("old.plan", "{start}\nroom Bed 8m x 6m south of Living\n{garage}\n")
    write_file("new.plan", "{start}\nroom Bed 4m x 6m south of Living\n{study}\n{garage}\n")
    expect run_command("{remodel} --out work.svg")
      == CommandResult { stderr: "Drawn at 1:200 on A4 landscape.\n" }

    house = saved_sheet("work.svg").house()
    [partition] = house.boxes("new_wall") else panic("there's one new wall")
    expect partition.x.length() == 375
    expect not house.ink_over("new_wall").any(ink => ink.overlaps(partition.grown(_ => -50)))
  })
}

test "a flat's number stays in the title" with scenarios {
  with_tool(() => {
    result =
      run_command("-", input: "title Flat #2, Elm St  # draft\n{usual_walls}\n{uneven_rooms}")
    expect read_svg(result.stdout).all("title-block")[0].texts[0].text == "Flat #2, Elm St"
  })
}

test "the help says that - is only for input" with scenarios {
  with_tool(() => {
    result = run_command(each("--help", "-h", "cottage --help"))
    expect result.exit_code == 0 and result.stderr == "" and result.stdout.starts_with("usage:")
    expect result.stdout.contains("from this plan (- for standard input)\n")
    expect not result.stdout.contains("output")
  })
}
