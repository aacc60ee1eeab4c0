// These tests run the real main on a simulated machine.
import server/scenarios { CommandResult, run_command, write_file }

const cup = "name Cup\nwall 5\nshrink 12\n0 30\n80 40\n"

fn with_tool(scene: fn()) {
  scenarios.run(main, autostart: false, files: [("cup.txt", cup)], scene)
}

test "the plan is printed" with scenarios {
  with_tool(() => {
    expect run_command("cup.txt") == CommandResult {
      stdout: "Cup\n80.0 mm tall and 80.0 mm wide, with a 5.0 mm wall, after shrinking by 12%\n",
    }
  })
}

test "a mistake in the drawing exits with 1" with scenarios {
  with_tool(() => {
    write_file("cup.txt", cup + "wall 6")
    expect run_command("cup.txt")
      == CommandResult { exit_code: 1, stderr: "wheel: line 6: wall is given twice\n" }
  })
}

test "a drawing that can't be read exits with 2" with scenarios {
  with_tool(() => {
    expect run_command("x")
      == CommandResult { exit_code: 2, stderr: "wheel: \"x\": no such file or folder\n" }
  })
}
