// These tests run the real main on a simulated machine.
import server/scenarios { CommandResult, run_command, write_file }

fn with_tool(scene: fn()) {
  scenarios.run(main, autostart: false, files: [("box.plan", "let a = 5mm\n")], scene)
}

test "a plan is read from a file or from standard input" with scenarios {
  with_tool(() => {
    expected = CommandResult { stdout: "Cut list\n  nothing to cut yet\n\nLengths\n  a  5mm\n" }
    expect run_command("box.plan") == expected
    expect run_command("", input: "let a = 5mm") == expected
    expect run_command("-", input: "let a = 5mm") == expected
    expect run_command("--steps box.plan").stdout
      == "Steps\n  line 1: let a = 5mm\n    so a = 5mm\n\n{expected.stdout}"
    expect run_command("--help").stdout.contains("usage")
  })
}

test "--group works with --steps in either order, and the help describes it" with scenarios {
  with_tool(() => {
    write_file("pair.plan", "part a: 3mm by 2mm by 1mm\npart b: 3mm by 2mm by 1mm\nlet free")
    both = run_command("--group --steps pair.plan")
    expect both.exit_code == 1 and both.stdout.starts_with("Steps\n")
    expect both.stdout.contains("2  1 of a, 1 of b  3mm")
    expect run_command("--steps --group pair.plan") == both
    expect run_command("--group pair.plan")
      == CommandResult { exit_code: 1, stdout: both.stdout.cut_text("\n\n").1 else "" }
    expect not run_command("pair.plan").stdout.contains("1 of a")
    expect run_command("--help").stdout.contains("--group  put parts on one row")
  })
}

test "an unfinished plan exits with 1" with scenarios {
  with_tool(() => {
    expect run_command("", input: "let a").exit_code == 1
    expect run_command("", input: "part a: 0 by 1mm by 1mm").exit_code == 1
    expect run_command("", input: "1mm = 2mm").exit_code == 1
  })
}

fn refusal(message: Str) -> CommandResult {
  CommandResult { exit_code: 2, stderr: "cutlist: {message}\n" }
}

test "a plan that can't be read exits with 2, and prints no report" with scenarios {
  with_tool(() => {
    expect run_command("x") == refusal("\"x\": no such file or folder")
    expect run_command("", input: "let a = 1mm\nb = a") == refusal("line 2: `b` isn't declared")
    write_file("latin.plan", [u8(0xe9)])
    expect run_command("latin.plan") == refusal("the plan isn't UTF-8 text")
  })
}

test "a count of 0 is refused, even as an argument" with scenarios {
  with_tool(() => {
    bay = "assembly bay(shelves) \{\npart shelf: shelves of 20in by 10in by 3/4in\n}"
    expect run_command("", input: "{bay}\nuse open: bay(0)\n")
      == refusal("line 2: a count has to be a whole number, and at least 1 (in `open`)")
  })
}

test "feet and inches that are joined by a hyphen are refused" with scenarios {
  with_tool(() => {
    side = "let depth = 12in\npart side: 2 of 6ft-2in by depth by 3/4in\n"
    expect run_command("", input: side) == refusal(
      "line 2: `6ft-2in` could mean two things. For feet and inches write `(6ft + 2in)`, "
        + "and to subtract write `6ft - 2in`"
    )

    // Without the parentheses, the inches would be added to the wall.
    run = "let wall = 10ft\nlet run\nrun = wall - 5 ft-6 1/2\"\n"
    expect run_command("", input: run) == refusal(
      "line 3: `5 ft-6 1/2\"` could mean two things. For feet and inches write `(5 ft + 6 1/2\")`, "
        + "and to subtract write `5 ft - 6 1/2\"`"
    )
  })
}

test "a whole number and a fraction that are joined by a hyphen are refused" with scenarios {
  with_tool(() => {
    door = "number ratio = 1-1/2\npart door: ratio * 10in by 10in by 3/4in\n"
    expect run_command("", input: door) == refusal(
      "line 1: `1-1/2` could mean two things. For a mixed number write `1 1/2`, "
        + "and to subtract write `1 - 1/2`"
    )

    half = "let w = 20in, ply = 3/4in\nlet half = w/2-1/2*ply\n"
    expect run_command("", input: half) == refusal(
      "line 2: `2-1/2` could mean two things. For a mixed number write `2 1/2`, "
        + "and to subtract write `2 - 1/2`"
    )
  })
}

test "a part that's not on its sheet exits with 1, and a mistake with sheets with 2"
    with scenarios {
  with_tool(() => {
    oak = "sheet oak: 2m by 1m by 18mm, kerf 3mm\npart side: "
    expect run_command("", input: "{oak}2 of 2m by 1m from oak").exit_code == 0
    expect run_command("", input: "{oak}2 of 1m by 2m from oak").exit_code == 1
    expect run_command("", input: "{oak}10001 of 2m by 1m from oak")
      == refusal("line 2: the plan would lay out more than 10,000 pieces")
    expect run_command("", input: "let ply = 18mm\npart side: 2 of 720mm by 560mm from ply\n")
      == refusal("line 2: `ply` isn't a sheet")
  })
}
