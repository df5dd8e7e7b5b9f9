// These tests run the real main on a simulated machine.
import server/scenarios { CommandResult, run_command }

const counts = "0 10 900\n10 10 500\n"

fn with_tool(scene: fn()) {
  scenarios.run(main, autostart: false, files: [("counts", counts)], scene)
}

fn stopped(exit_code: u8, message: Str) -> CommandResult {
  CommandResult { exit_code, stderr: "deadtime: {message}\n" }
}

test "reads a file or standard input" with scenarios {
  with_tool(() => {
    expected = CommandResult { stdout: "2 intervals\n" }
    expect run_command("counts") == expected
    expect run_command("", input: counts) == expected
    expect run_command("-", input: counts) == expected
  })
}

test "input that can't be used is reported" with scenarios {
  with_tool(() => {
    expect run_command("", input: "0 10 900\n10 0 500\n")
      == stopped(1, "line 2: the live time must be above zero")
    expect run_command("", input: "0 10 -1\n") == stopped(1, "line 1: the count is negative")
    expect run_command("", input: "# nothing yet\n") == stopped(1, "there are no intervals")
    expect run_command("x") == stopped(2, "\"x\": no such file or folder")
  })
}
