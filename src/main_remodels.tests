// A remodel's list and its sheet.
import server/scenarios { CommandResult, run_command, write_file }
import ./geometry { Rect, Span }
import ./main { remodel, saved_sheet, usual_walls, with_tool, write_plans }
import ./remodel_cases
import ./ruler { read_svg }

const old_kitchen: Str = embed "../examples/kitchen-old.plan"
const new_kitchen: Str = embed "../examples/kitchen-new.plan"

const two_rooms = """
  room Kitchen 3m x 4m
  room Dining 3.5m x 4m east of Kitchen
  door Dining 762mm east of Kitchen 200mm from south
  """

const back_door = "door Back 800mm north of Kitchen 2m from west"

const porch =
  "room Porch 3m x 700mm\nroom Hall 3m x 3m south of Porch\nwall between Porch and Hall none"

const front_door = "door Front 800mm north of Porch 1m from west"

test "README.md's kitchen has to grow by the wall that's taken out" with scenarios {
  with_tool(() => {
    write_file("old.plan", old_kitchen)
    command = "- --existing old.plan --list"
    expect run_command(command, input: new_kitchen).stdout == "{remodel_cases.knock_through.list}\n"

    too_short = run_command(command, input: new_kitchen.replace("6.6m", "6.5m")).stdout
    expect too_short.contains("Remove wall: 4600 long, 100 thick")
    expect too_short.contains("Build wall: 4000 long, 100 thick")
  })
}

test "an outside wall that ends up indoors is thinned, unless it's given its old thickness"
    with scenarios {
  with_tool(() => {
    kitchen = "room Kitchen 3m x 4m"
    extended = "{kitchen}\nroom Utility 2m x 4m east of Kitchen"
    write_plans(kitchen, extended)
    thinned = """
      1. Remove wall: 4000 long, 200 thick
      2. Build wall: 4600 long, 300 thick
      3. Build wall: 1800 long, 300 thick
      4. Build wall: 1800 long, 300 thick
      Total to remove: 4000 long, 200 thick
      Total to build: 8200 long, 300 thick
      Floor: 12.0 sq m before, 20.0 sq m after
      """
    expect run_command("{remodel} --list") == CommandResult { stdout: "{thinned}\n" }

    write_plans(kitchen, "{extended}\nwall between Kitchen and Utility 300mm")
    kept = """
      1. Build wall: 4600 long, 300 thick
      2. Build wall: 2000 long, 300 thick
      3. Build wall: 2000 long, 300 thick
      Total to build: 8600 long, 300 thick
      Floor: 12.0 sq m before, 20.0 sq m after
      """
    expect run_command("{remodel} --list") == CommandResult { stdout: "{kept}\n" }
  })
}

test "openings that are only renamed, and listed from the next room, need no work" with scenarios {
  with_tool(() => {
    rooms = "{usual_walls}\nroom Kitchen 3m x 4m\nroom Den 3m x 4m east of Kitchen"
    write_file(
      "new.plan",
      """
        {rooms}
        opening Pass 1m west of Den 2.5m from north
        door Study 800mm west of Den 500mm from north swing out
        """,
    )
    result = run_command("new.plan --existing - --list", input: """
      {rooms}
      door Den 800mm east of Kitchen 500mm from north
      opening Hatch 1m east of Kitchen 500mm from south
      """)
    expect result == CommandResult { stdout: "Floor: 24.0 sq m before, 24.0 sq m after\n" }
  })
}

test "a remodel that fits no paper can still be listed" with scenarios {
  with_tool(() => {
    write_plans("room Field 10000m x 10000m", "room Field 3m x 3m")
    expect run_command("{remodel} -p A5").exit_code == 1
    expect run_command("{remodel} -p A5 --list").stdout
      .ends_with("Floor: 100000000.0 sq m before, 9.0 sq m after\n")
  })
}

test "a door keeps its hinge when its room grows, unless the new plan gives one" with scenarios {
  with_tool(() => {
    (hinge, item, hinge_at) =
      each(("", "", 56_000), ("hinge west", "3. Rehang door \"Back\": 800 wide\n", 40_000))
    write_plans("{two_rooms}\n{back_door}", "room Kitchen 6.6m x 4m\n{back_door} {hinge}")
    expect run_command("{remodel} --list") == CommandResult {
      stdout: "1. Remove wall: 4000 long, 100 thick\n2. Remove door \"Dining\": 762 wide\n{item}"
        + "Total to remove: 4000 long, 100 thick\nFloor: 26.0 sq m before, 26.4 sq m after\n",
    }

    expect read_svg(run_command(remodel).stdout).house().boxes("leaf")[0].x == Span.at(hinge_at)
  })
}

test "a door is rehung if a new wall is in the way of its old swing" with scenarios {
  with_tool(() => {
    closet = "room Coats 1.2m x 2.9m east of Hall flush south"
    write_plans(
      "{porch}\n{front_door} hinge east",
      "{porch.replace("Hall 3m", "Hall 1.7m")}\n{closet}\n{front_door}",
    )
    list = """
      1. Build wall: 3000 long, 100 thick
      2. Build wall: 1200 long, 100 thick
      3. Rehang door "Front": 800 wide
      Total to build: 4200 long, 100 thick
      Floor: 11.1 sq m before, 10.7 sq m after
      """
    expect run_command("{remodel} --list") == CommandResult { stdout: "{list}\n" }
    expect read_svg(run_command(remodel).stdout).house().boxes("leaf")[0].x == Span.at(20_000)
  })
}

test "a new plan that's refused by itself isn't saved by the old hinge" with scenarios {
  with_tool(() => {
    rooms = porch.replace("Hall 3m x 3m south of Porch", "Hall 1.9m x 3m south of Porch flush east")
    write_plans("{rooms}\n{front_door} hinge east", "{rooms}\n{front_door}")
    result = run_command("{remodel} {each("", "--list")}")
    expect result == run_command("new.plan") and run_command("old.plan").exit_code == 0
    expect result.exit_code == 1 and result.stderr.contains(`"Front" would swing into a wall`)
  })
}

test "everyday remodels are drawn with no warning, and either plan can be piped in" with scenarios {
  with_tool(() => {
    case = each(remodel_cases.all)
    write_file("old.plan", case.old_plan)
    write_file("new.plan", case.new_plan)
    result = run_command(remodel)
    expect result.exit_code == 0 and result.stderr == "" and result.stdout.contains("class='key'")
    expect run_command("- --existing old.plan", input: case.new_plan) == result
    expect run_command("new.plan --existing -", input: case.old_plan) == result
  })
}

test "a bath and a WC that are knocked together show all of the old wall" with scenarios {
  with_tool(() => {
    living = "room Living 9m x 7m"
    write_plans(
      "{living}\nroom Bath 1.7m x 1.5m east of Living\nroom WC 1.7m x 1.5m south of Bath",
      "{living}\nroom \"Shower room\" 1.7m x 3.1m east of Living",
    )
    expect run_command("{remodel} --out work.svg")
      == CommandResult { stderr: "Drawn at 1:100 on A4 landscape.\n" }
    sheet = saved_sheet("work.svg")
    expect sheet.house().boxes("mask") == []

    shower_room = sheet.house().boxes("floor")[1]
    (center, radius) = sheet.all("number")[0].circles[0]
    expect shower_room.holds(Rect.at(center).grown(_ => radius))
    for line in sheet.labels()[2..] {
      expect line.font_size >= 2000 and shower_room.holds(line.bounds())
    }
  })
}

test "a new partition at 1:200 shows its hatching" with scenarios {
  with_tool(() => {
    start = "walls outside 300mm inside 75mm\nroom Living 8m x 7m"
    garage = "room Garage 6m x 13075mm east of Living"
    study = "room Study 3925mm x 6m east of Bed"
    write_file("old.plan", "{start}\nroom Bed 8m x 6m south of Living\n{garage}\n")
    write_file("new.plan", "{start}\nroom Bed 4m x 6m south of Living\n{study}\n{garage}\n")
    expect run_command("{remodel} --out work.svg")
      == CommandResult { stderr: "Drawn at 1:200 on A4 landscape.\n" }

    house = saved_sheet("work.svg").house()
    [partition] = house.boxes("new_wall") else panic("there's one new wall")
    expect partition.x.length() == 375
    expect not house.ink_over("new_wall").any(ink => ink.overlaps(partition.grown(_ => -50)))
  })
}

test "a number that finds no place is warned of, and the sheet is still drawn" with scenarios {
  with_tool(() => {
    barn = "room Barn 90m x 30m"
    slits = List.filled_by(80, i => "window W{i + 1} 10mm north of Barn {20 * i}mm from west")
    write_plans("{barn}\n{slits.join("\n")}", barn)
    result = run_command("{remodel} -p A5")
    shown = read_svg(result.stdout).all("number").map(group => group.texts[0].text)
    missing = List.filled_by(80, i => "{i + 1}").filter(number => not shown.has(number))
    expect result.exit_code == 0 and 0 < missing.size < 80
    expect result.stderr
      == missing
        .map(
          number => "floorplan: there's no place on the sheet for number {number} "
            + "(Block up window \"W{number}\": 10 wide), so try larger paper\n"
        )
        .join("")
  })
}
