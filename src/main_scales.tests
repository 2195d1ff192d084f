// The scale and the paper that the command picks.
import server/scenarios { CommandResult, run_command }
import ./main { remodel, usual_walls, with_tool, write_plans }

test "the paper decides the scale" with scenarios {
  with_tool(() => {
    expect run_command("cottage -o o -p A3").stderr == "Drawn at 1:50 on A3 landscape.\n"
    expect run_command("cottage -o o -p a3 --orientation portrait").stderr
      == "Drawn at 1:50 on A3 portrait.\n"
    expect run_command("ranch -o o").stderr == "Drawn at 1/8\" = 1'-0\" on Letter landscape.\n"
    expect run_command("ranch").stdout.contains("width='279.4mm' height='215.9mm'")
  })
}

test "the paper isn't turned from the way that was asked for" with scenarios {
  with_tool(() => {
    plan = "{usual_walls}\nroom Hall 14m x 4m"
    expect run_command("- --paper A3 --orientation portrait --out house.svg", input: plan)
      == CommandResult { stderr: "Drawn at 1:100 on A3 portrait.\n" }
  })
}

test "a plan that's too long for a small paper is refused" with scenarios {
  with_tool(() => {
    result = run_command("- --paper A5", input: "{usual_walls}\nroom Barn 200m x 10m")
    expect result.exit_code == 1 and result.stdout == ""
    expect result.stderr.contains("any standard scale")
  })
}

test "a plan that fits at no scale is refused" with scenarios {
  with_tool(() => {
    result = run_command("-", input: "walls outside 1m inside 1m\nroom Field 10000m x 10000m")
    expect result.exit_code == 1 and result.stderr.contains("don't fit A4 landscape or A4 portrait")
  })
}

test "a wing that goes counts toward the scale" with scenarios {
  with_tool(() => {
    hall = "room Hall 5m x 4m"
    write_plans("{hall}\nroom Barn 12m x 4m east of Hall\nwall between Hall and Barn 300mm", hall)
    expect run_command("{remodel} --out work.svg")
      == CommandResult { stderr: "Drawn at 1:100 on A4 landscape.\n" }
  })
}
