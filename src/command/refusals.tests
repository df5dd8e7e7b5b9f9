// Series that get no fit.
import server/scenarios { run_command, write_file }
import ./tool { stopped, with_tool }

test "a refusal names the pair, and prints no fit" with scenarios {
  rate_and_dead_time = "no fit: the data can't tell the initial rate from the dead time"
  with_tool(() => {
    expect run_command("counts --max-condition 200")
      == stopped(3, "{rate_and_dead_time}: the condition number is 286.5, and the limit is 200")
    expect run_command("", input: "0 10 500\n10 10 500\n20 10 500\n30 10 500\n") == stopped(
      3,
      "{rate_and_dead_time}: the condition number is infinite, and the limit is 1000000",
    )
    expect run_command("", input: "0 10 0\n10 10 0\n20 10 0\n") == stopped(
      3,
      "no fit: the data can't tell the half-life from the dead time: every count is zero",
    )
  })
}

test "a search that finds no peak, and numbers that overflow, print no fit" with scenarios {
  with_tool(() => {
    expect run_command("--max-condition 1e12", input: "0 0.68 3\n0.68 0.65 2\n1.33 0.93 0\n")
      == stopped(
        3,
        "no fit: the data can't tell the initial rate from the half-life: "
          + "the search found no peak in the likelihood",
      )
    expect run_command("", input: "0 1e-306 53\n1e-306 1e-306 36\n2e-306 1e-306 22\n")
      == stopped(3, "no fit: the times or rates are too large or too small to compute with")
  })
}

test "a background with no source is refused" with scenarios {
  with_tool(() => {
    result = run_command(
      "--background 5",
      input: "0 100 500\n100 100 500\n200 100 500\n300 100 500\n400 100 500\n",
    )
    expect result.exit_code == 3 and result.stdout == "" and result.stderr.contains("no fit")
    expect not result.stderr.contains("background")
  })
}

test "a refusal may name a fitted background" with scenarios {
  input = """
    0 60 2116195
    60 60 1895106
    120 60 1734746
    180 60 1621815
    240 60 1543931
    300 60 1490991
    360 60 1455359
    420 60 1431537
    480 60 1415681
    540 60 1405159
    """
  with_tool(() => {
    result = run_command("--background fit --max-condition 10000", input: input)
    expect result.exit_code == 3 and result.stdout == ""
    expect result.stderr.contains(
      "can't tell the dead time from the background: the condition number"
    )
  })
}

test "a series without counts is refused in words that are true of the blank" with scenarios {
  (count, aside) = each((0, ""), (7, ", apart from the blank's"))
  live = each(10, 600)
  with_tool(() => {
    write_file("blank.txt", "0 {live} {count}\n")
    expect run_command("--blank blank.txt", input: "0 10 0\n10 10 0\n20 10 0\n") == stopped(
      3,
      "no fit: the data can't tell the half-life from the dead time: every count is zero{aside}",
    )
  })
}
