// The command's options, and the files that it reads and saves.
import file_details
import server/scenarios { CommandResult, main_host, read_file, run_command, write_file }
import ./main { cottage, remodel, saved_text, usual_walls, with_tool, write_plans }
import ./remodel_cases

test "a drawing is printed or saved" with scenarios {
  with_tool(() => {
    expect run_command("cottage -o out.svg")
      == CommandResult { stderr: "Drawn at 1:100 on A4 landscape.\n" }
    saved = saved_text("out.svg")
    expect saved.starts_with("<svg") and saved.count("class='swing'") == 6
    expect run_command("-", input: cottage) == CommandResult { stdout: saved }
  })
}

test "the list is printed or saved" with scenarios {
  with_tool(() => {
    case = each(remodel_cases.all)
    write_file("old.plan", case.old_plan)
    write_file("new.plan", case.new_plan)
    expect run_command("{remodel} --list") == CommandResult { stdout: "{case.list}\n" }
    expect run_command("{remodel} --list -o work.txt") == CommandResult {}
    expect read_file("work.txt") == "{case.list}\n"
  })
}

test "a refused plan draws nothing, and leaves an earlier drawing alone" with scenarios {
  with_tool(() => {
    write_file("out.svg", "earlier")
    plan = "walls outside 300mm inside 100mm\nroom Den 3m x 2m\nwindow Bay 2m north of Den 1.2m from west"
    expect run_command(each("-", "- -o out.svg"), input: plan) == CommandResult {
      exit_code: 1,
      stderr: `floorplan: line 3: window "Bay" runs 200 mm past the end of the north wall of "Den", `
        + "which is 3000 mm long\n",
    }

    expect read_file("out.svg") == "earlier"
  })
}

test "a plan that's read from standard input isn't overwritten" with scenarios {
  with_tool(() => {
    expect run_command("- -o cottage", input: cottage).exit_code == 2
    expect read_file("cottage") == cottage
  })
}

test "--out replaces any file but the plan, however the plan was read" with scenarios {
  with_tool(() => {
    // The decoy is as long as the plan, and differs from it only at its end.
    write_file("decoy", "{cottage[..cottage.size - 1]}?")
    main_host().edit_disk(disk => {
      with Fs, Disk, FileInfo, FileControl = edit disk {
        file_details.make_symlink("cottage", "link")
      }
    })

    source = each("cottage", "./cottage", "link", "-")
    (out, is_plan) =
      each(("cottage", true), ("./cottage", true), ("link", true), ("decoy", false), ("new", false))
    result = run_command("{source} -o {out}", input: cottage)
    expect read_file("cottage") == cottage
    if is_plan {
      expect result == CommandResult {
        exit_code: 2,
        stderr: "floorplan: --out would overwrite the plan (see --help)\n",
      }
    } else {
      expect result.exit_code == 0 and read_file(out) == run_command("cottage").stdout
    }
  })
}

test "--out spares both plans" with scenarios {
  with_tool(() => {
    write_plans("room Kitchen 3m x 4m", "room Kitchen 4m x 4m")
    out = each("old.plan", "new.plan")
    text = saved_text(out)
    plans = each("{remodel}", remodel.replace(out, "-"))
    result = run_command("{plans} --out {out} {each("", "--list")}", input: text)
    expect result.exit_code == 2 and result.stdout == "" and result.stderr.contains("overwrite")
    expect read_file(out) == text
  })
}

test "trouble with files or options exits with 2" with scenarios {
  with_tool(() => {
    expect run_command("x")
      == CommandResult { exit_code: 2, stderr: "floorplan: \"x\": no such file or folder\n" }
    expect run_command("cottage --paper napkin").exit_code == 2
    expect run_command("cottage -o cottage").exit_code == 2
    expect read_file("cottage") == cottage
  })
}

test "trouble with a remodel's files or options exits with 2" with scenarios {
  with_tool(() => {
    result = run_command(
      each("- --existing -", "cottage --existing missing", "cottage --list"),
      input: cottage,
    )
    expect result.exit_code == 2 and result.stdout == ""
  })
}

test "--list says that it needs --existing" with scenarios {
  with_tool(() => {
    write_file("house.plan", "{usual_walls}\nroom Kitchen 3m x 4m\n")
    expect run_command("house.plan --list")
      == CommandResult { exit_code: 2, stderr: "floorplan: --list needs --existing (see --help)\n" }
  })
}

test "the help says that - is only for input" with scenarios {
  with_tool(() => {
    result = run_command(each("--help", "-h", "cottage --help"))
    expect result.exit_code == 0 and result.stderr == "" and result.stdout.starts_with("usage:")
    expect result.stdout.contains("from this plan (- for standard input)\n")
    expect not result.stdout.contains("output")
  })
}
