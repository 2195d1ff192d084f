// What the rows of measurements say, exactly and with --round.
import server/scenarios { CommandResult, run_command, write_file }
import ./main { remodel, saved_sheet, uneven_rooms, usual_walls, with_tool, write_plans }
import ./ruler { read_svg }

const odd_kitchen = """
  walls outside 300mm inside 100mm
  room Kitchen 3002mm x 4007mm
  window Sink 1200mm north of Kitchen centered
  """

const odd_den = """
  walls outside 6" inside 4-1/2"
  room Den 12'3-1/16" x 10'11-7/8"
  """

test "the wall row keeps a partition where the outside wall changes thickness" with scenarios {
  with_tool(() => {
    expect run_command("- --out o", input: """
      {usual_walls}
      room Old 3m x 4m
      room New 3m x 4150mm east of Old flush south
      wall north of Old 450mm
      """)
      == CommandResult { stderr: "Drawn at 1:50 on A4 landscape.\n" }
    expect saved_sheet("o").readings(:north)[1] == "300 3000 100 3000 300"
  })
}

test "the wall row keeps a partition where one room is 2 mm deeper" with scenarios {
  with_tool(() => {
    expect run_command("- --out o", input: "{usual_walls}\n{uneven_rooms}")
      == CommandResult { stderr: "Drawn at 1:50 on A4 landscape.\n" }
    expect saved_sheet("o").readings(:south)[1] == "300 3000 100 3000 300"
    expect saved_sheet("o").readings(:west)[1] == "300 4000 300 2"
  })
}

test "--round rounds the rows of a metric plan" with scenarios {
  with_tool(() => {
    expect run_command("- --round 10mm --out o", input: odd_kitchen)
      == CommandResult { stderr: "Drawn at 1:50 on A4 landscape.\n" }
    expect saved_sheet("o").readings(:north) == ["1200 1200 1200", "300 3000 300", "3600"]
    expect saved_sheet("o").readings(:east) == ["4610", "300 4010 300", "4610"]
  })
}

test "--round rounds the rows of a plan in feet and inches" with scenarios {
  with_tool(() => {
    expect run_command(`- --round '1/2"' --out o`, input: odd_den)
      == CommandResult { stderr: "Drawn at 3/8\" = 1'-0\" on Letter landscape.\n" }
    expect saved_sheet("o").readings(:north)[1] == `6" 12'-3" 6"`
    expect saved_sheet("o").readings(:east)[1] == `6" 11'-0" 6"`
  })
}

test "a half is rounded up, and the room's label stays exact" with scenarios {
  with_tool(() => {
    expect run_command("- --round 100mm --out o", input: "{usual_walls}\nroom Study 3050mm x 4m")
      == CommandResult { stderr: "Drawn at 1:50 on A4 landscape.\n" }
    expect saved_sheet("o").readings(:north) == ["3700", "300 3100 300", "3700"]
    expect saved_sheet("o").labels().map(label => label.text) == ["Study", "3050 × 4000"]
  })
}

test "a figure that comes to nothing is written, and a door's stay exact" with scenarios {
  with_tool(() => {
    metric = run_command("- --round 100mm", input: """
      walls outside 300mm inside 40mm
      room Hall 3m x 3m
      room Den 3m x 3m east of Hall
      door Den 762mm east of Hall 213mm from north
      """)
    expect read_svg(metric.stdout).readings(:north)[1] == "300 3000 0 3000 300"
    expect read_svg(metric.stdout).labels().last_items(2).map(label => label.text) == ["762", "213"]

    shed = run_command("- --round 6in", input: "walls outside 1in inside 1in\nroom Shed 8ft x 6ft")
    expect read_svg(shed.stdout).readings(:north)[1] == `0" 8'-0" 0"`
  })
}

test "a remodel's rows are rounded, but not its list" with scenarios {
  with_tool(() => {
    old_rooms = """
      room Kitchen 3m x 4007mm
      room Dining 3.5m x 4007mm east of Kitchen
      door Dining 762mm east of Kitchen 200mm from south
      """
    write_plans(old_rooms, "room Kitchen 6.6m x 4007mm")
    list = """
      1. Remove wall: 4007 long, 100 thick
      2. Remove door "Dining": 762 wide
      Total to remove: 4007 long, 100 thick
      Floor: 26.0 sq m before, 26.4 sq m after
      """
    expect run_command("{remodel} --list --round 5cm") == CommandResult { stdout: "{list}\n" }

    sheet = run_command("{remodel} --round 5cm").stdout
    expect read_svg(sheet).readings(:east) == ["4600", "300 4000 300", "4600"]
    expect sheet.contains(">Outside dimensions rounded to 50 mm.<")
  })
}

test "a refusal isn't rounded" with scenarios {
  with_tool(() => {
    sink = "window Sink 1200mm north of Kitchen 1803mm from west"
    result = run_command("- --round 10mm", input: "{usual_walls}\nroom Kitchen 3m x 4m\n{sink}")
    expect result.exit_code == 1 and result.stdout == ""
    expect result.stderr.contains(`window "Sink" runs 3 mm past the end`)
  })
}

test "a step can be written in any way that a plan could have it" with scenarios {
  with_tool(() => {
    step = each(`1-1/2"`, `1 1/2"`, ` 1  1/2" `, "1-1/2”", "1.5\u{2033}", "0.125ft")
    result = run_command("- --round '{step}'", input: odd_den)
    expect result.exit_code == 0 and result == run_command("- --round 1.5in", input: odd_den)
  })
}

test "a bad step exits with 2 and names --round, even for a list" with scenarios {
  with_tool(() => {
    (plan, step) = if each(true, false) {
      (odd_kitchen, each("0mm", "101mm", "-10mm", "0.5mm", "10", "", "ten", "99999m", "1in"))
    } else {
      (odd_den, each("10mm", `0"`, `6-1/16"`, `1/32"`, "1ft"))
    }

    write_file("plan", plan)
    result = run_command("plan --round '{step}' {each("", "--existing plan --list")}")
    expect result.exit_code == 2 and result.stdout == "" and result.stderr.contains("--round")
  })
}
