// These tests run the real main on a simulated machine.
import server/scenarios { CommandResult, run_command }

const counts_file: [u8] = embed "../examples/barium-137m.txt"
const report_file: [u8] = embed "../examples/barium-137m.out"
const counts = counts_file.utf8_lossy()

fn with_tool(scene: fn()) {
  scenarios.run(main, autostart: false, files: [("counts", counts)], scene)
}

fn stopped(exit_code: u8, message: Str) -> CommandResult {
  CommandResult { exit_code, stderr: "deadtime: {message}\n" }
}

test "fits a series from a file or standard input" with scenarios {
  with_tool(() => {
    expected = CommandResult { stdout: report_file.utf8_lossy() }
    expect run_command("counts") == expected
    expect run_command("", input: counts) == expected
    expect run_command("-", input: counts) == expected
  })
}

test "input that can't be used is reported" with scenarios {
  with_tool(() => {
    expect run_command("", input: "0 10 900\n10 0 500\n")
      == stopped(1, "line 2: the live time must be above zero")
    expect run_command("", input: "0 10 -1\n") == stopped(1, "line 1: the count is negative")
    expect run_command("", input: "# nothing yet\n") == stopped(1, "there are no intervals")
    expect run_command("x") == stopped(2, "\"x\": no such file or folder")
  })
}

test "a refusal names the pair, and prints no fit" with scenarios {
  rate_and_dead_time = "no fit: the data can't tell the initial rate from the dead time"
  with_tool(() => {
    expect run_command("counts --max-condition 200")
      == stopped(3, "{rate_and_dead_time}: the condition number is 286.5, and the limit is 200")
    expect run_command("", input: "0 10 500\n10 10 500\n20 10 500\n30 10 500\n") == stopped(
      3,
      "{rate_and_dead_time}: the condition number is infinite, and the limit is 1000000",
    )
    expect run_command("", input: "0 10 0\n10 10 0\n20 10 0\n") == stopped(
      3,
      "no fit: the data can't tell the half-life from the dead time: every count is zero",
    )
  })
}

test "a search that finds no peak, and numbers that overflow, print no fit" with scenarios {
  with_tool(() => {
    expect run_command("--max-condition 1e12", input: "0 0.68 3\n0.68 0.65 2\n1.33 0.93 0\n")
      == stopped(
        3,
        "no fit: the data can't tell the initial rate from the half-life: "
          + "the search found no peak in the likelihood",
      )
    expect run_command("", input: "0 1e-306 53\n1e-306 1e-306 36\n2e-306 1e-306 22\n")
      == stopped(3, "no fit: the times or rates are too large or too small to compute with")
  })
}

test "a limit that's out of range is a usage error" with scenarios {
  limit = each("0.5", "1e13")
  with_tool(() => {
    expect run_command("counts --max-condition {limit}")
      == stopped(2, "--max-condition: must be from 1 to 1e12 (see --help)")
  })
}

test "the clock's zero doesn't change the fit" with scenarios {
  with_tool(() => {
    early = run_command("", input: "0 10 7000\n10 10 4000\n20 10 2100\n30 10 1030\n")
    late = run_command(
      "",
      input: "1800000000 10 7000\n1800000010 10 4000\n1800000020 10 2100\n1800000030 10 1030\n",
    )
    expect late.stdout.lines()[..4] == early.stdout.lines()[..4]
    expect late.stdout.contains("the true rate at 1800000000 s")
  })
}
