// These tests run the real main on a simulated machine.
import server/scenarios { CommandResult, read_file, run_command, write_file }

const cup = "name Cup\nwall 5\nshrink 12\n0 30\n80 40\n"

fn with_tool(scene: fn()) {
  scenarios.run(main, autostart: false, files: [("cup.txt", cup)], scene)
}

const cup_plan = """
  Cup
  80.0 mm tall and 80.0 mm wide, with a 5.0 mm wall, after shrinking by 12%

  Start with 167,176 units of clay, about 318 g. A unit is 1 mm³, wet.
  Lengths are in mm. No pull thins the wall by more than 30%.

  Stage                Height  Width  Wall  Thinned  In the pot  Trimmings
  Center the lump        61.7   64.8                    167,176          0
  Open it                61.7   65.5                    167,176          0
  Widen the floor        51.8   68.2  20.3              167,176          0
  Pull 1 of 4            59.1   68.2  15.3    24.3%     167,176          0
  Pull 2 of 4            69.5   68.2  11.6    24.3%     167,176          0
  Pull 3 of 4            83.6   68.2   8.8    24.3%     167,176          0
  Pull 4 of 4           102.5   68.2   6.6    24.3%     167,176          0
  Rough out the shape    95.1   81.5                    167,176          0
  Finish the shape       90.9   90.9   5.7              167,176          0
  Trim the side          90.9   90.9   5.7              150,897     16,279
  Hollow the foot        90.9   90.9   5.7              136,490     30,686
  Dry and fire           80.0   80.0   5.0              136,490     30,686

  Fired, it's within 0.01 mm of the drawing. The tolerance is 0.5 mm.
  No overhang beyond the limit of 45°.

  """

test "the plan is printed, and the picture is saved" with scenarios {
  with_tool(() => {
    expect run_command("cup.txt cup.svg") == CommandResult { stdout: cup_plan }
    expect (read_file("cup.svg") else "").starts_with("<svg ")
  })
}

test "overhangs are flagged, and the pot is still planned" with scenarios {
  with_tool(() => {
    write_file("cup.txt", "wall 4\nshrink 12\noverhang 40\n0 30\n30 70 corner\n60 40")
    outcome = run_command("cup.txt cup.svg")
    expect outcome.exit_code == 0
    expect outcome.stdout.ends_with("""
      Warning: 2 overhangs beyond the limit of 40°.
        0.0 to 30.0 mm: leans out up to 53.2°
        30.0 to 60.0 mm: leans in up to 45°

      """)
  })
}

test "a pot that can't be made exits with 1" with scenarios {
  with_tool(() => {
    write_file("cup.txt", "wall 30\nshrink 12\n0 30\n80 30\n")
    expect run_command("cup.txt cup.svg") == CommandResult {
      exit_code: 1,
      stderr: "wheel: the wall closes the pot at a height of 60.0 mm: "
        + "draw it wider, thin the wall, or raise the floor above there\n",
    }
  })
}

test "a mistake in the drawing exits with 1" with scenarios {
  with_tool(() => {
    write_file("cup.txt", cup + "wall 6")
    expect run_command("cup.txt cup.svg")
      == CommandResult { exit_code: 1, stderr: "wheel: line 6: wall is given twice\n" }
    expect read_file("cup.svg") is none
  })
}

test "a drawing that can't be read exits with 2" with scenarios {
  with_tool(() => {
    expect run_command("x cup.svg")
      == CommandResult { exit_code: 2, stderr: "wheel: \"x\": no such file or folder\n" }
  })
}

test "the drawing is never overwritten" with scenarios {
  with_tool(() => {
    expect run_command("cup.txt ./cup.txt")
      == CommandResult { exit_code: 2, stderr: "wheel: the picture would overwrite the drawing\n" }
    expect read_file("cup.txt") == cup
  })
}
