// Reading a series and a blank, and rejecting them.
import server/scenarios { CommandResult, run_command, write_file }
import ./tool { counts, report_file, stopped, with_tool }

test "fits a series from a file or standard input" with scenarios {
  with_tool(() => {
    expected = CommandResult { stdout: report_file.utf8_lossy() }
    expect run_command("counts") == expected
    expect run_command("", input: counts) == expected
    expect run_command("-", input: counts) == expected
  })
}

test "the clock's zero doesn't change the fit" with scenarios {
  with_tool(() => {
    early = run_command("", input: "0 10 7000\n10 10 4000\n20 10 2100\n30 10 1030\n")
    late = run_command(
      "",
      input: "1800000000 10 7000\n1800000010 10 4000\n1800000020 10 2100\n1800000030 10 1030\n",
    )
    expect late.stdout.lines()[..4] == early.stdout.lines()[..4]
    expect late.stdout.contains("the true rate at 1800000000 s")
  })
}

test "input that can't be used is reported" with scenarios {
  with_tool(() => {
    expect run_command("", input: "0 10 900\n10 0 500\n")
      == stopped(1, "line 2: the live time must be above zero")
    expect run_command("", input: "0 10 -1\n") == stopped(1, "line 1: the count is negative")
    expect run_command("", input: "# nothing yet\n") == stopped(1, "there are no intervals")
    expect run_command("x") == stopped(2, "\"x\": no such file or folder")
  })
}

test "a blank that can't be used is named, after any fault in the series" with scenarios {
  with_tool(() => {
    write_file("blank.txt", "# no source\n0 600 309\n500 300 141\n900 0 1\n")
    write_file("empty.txt", "# nothing yet\n")
    expect run_command("tube --blank blank.txt")
      == stopped(1, "blank.txt: line 3: the interval starts before the previous one ends")
    expect run_command("tube --blank empty.txt") == stopped(1, "empty.txt: there are no intervals")
    expect run_command("tube --blank x") == stopped(2, "\"x\": no such file or folder")

    for name in ["blank.txt", "empty.txt", "x"] {
      expect run_command("--blank {name}", input: "0 10 -1\n")
        == stopped(1, "line 1: the count is negative")
      expect run_command("--blank {name}", input: "") == stopped(1, "there are no intervals")
    }
  })
}
