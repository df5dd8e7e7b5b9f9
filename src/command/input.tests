// Reading a series and a blank, and rejecting them.
import server/scenarios { CommandResult, run_command, write_file }
import ./tool { counts, late_run, report_file, stopped, with_tool }

test "fits a series from a file or standard input" with scenarios {
  with_tool(() => {
    expected = CommandResult { stdout: report_file.utf8_lossy() }
    expect run_command("counts") == expected
    expect run_command("", input: counts) == expected
    expect run_command("-", input: counts) == expected
  })
}

const readme: [u8] = embed "../../README.md"

test "README.md shows the whole of that report" {
  lines = report_file.utf8_lossy().lines()
  expect readme.contains(lines.map(line => if line == "" { "" } else { "    {line}" }).join("\n"))
}

test "a file may have a header, comments, commas, CR LF and counts that are written as floats"
    with scenarios {
  with_tool(() => {
    write_file(
      "run.csv",
      "# shelf 2\r\nStart, Live, Count\r\n0, 30, 82150\r\n30, 30, 4.002e4  # door open\r\n"
        + "\r\n60, 30, 19930.0\r\n90, 30, 10060\r\n",
    )
    stdout = """
      parameter     estimate  standard error  unit
      initial rate   3801.65             128  1/s
      half-life      29.5027           0.448  s
      dead time            0        1.06e-05  s

      The initial rate is the true rate at 0 s.
      The dead time is at its bound of zero, so the standard errors are only a guide.
      The condition number is 924, and the limit is 1000000.
      The deviance is 9.16, with 1 degree of freedom.

      start  live  count  expected  residual
          0    30  82150  81845.45      1.06
         30    30  40020  40447.41     -2.13
         60    30  19930  19988.81     -0.42
         90    30  10060   9878.32      1.82

      """
    expect run_command("run.csv") == CommandResult { stdout }
  })
}

test "the clock's zero doesn't change the fit" with scenarios {
  with_tool(() => {
    early = run_command("", input: "0 10 7000\n10 10 4000\n20 10 2100\n30 10 1030\n")
    late = run_command(
      "",
      input: "1800000000 10 7000\n1800000010 10 4000\n1800000020 10 2100\n1800000030 10 1030\n",
    )
    expect late.stdout.lines()[..4] == early.stdout.lines()[..4]
    expect late.stdout.contains("the true rate at 1800000000 s")
  })
}

test "input that can't be used is reported" with scenarios {
  with_tool(() => {
    expect run_command("", input: "0 10 900\n10 0 500\n")
      == stopped(1, "line 2: the live time must be above zero")
    expect run_command("", input: "0 10 -1\n") == stopped(1, "line 1: the count is negative")
    expect run_command("", input: "# nothing yet\n") == stopped(1, "there are no intervals")
    expect run_command("x") == stopped(2, "\"x\": no such file or folder")
  })
}

test "a blank that can't be used is named, after any fault in the series" with scenarios {
  with_tool(() => {
    write_file("blank.txt", "# no source\n0 600 309\n500 300 141\n900 0 1\n")
    write_file("empty.txt", "# nothing yet\n")
    expect run_command("tube --blank blank.txt")
      == stopped(1, "blank.txt: line 3: the interval starts before the previous one ends")
    expect run_command("tube --blank empty.txt") == stopped(1, "empty.txt: there are no intervals")
    expect run_command("tube --blank x") == stopped(2, "\"x\": no such file or folder")

    for name in ["blank.txt", "empty.txt", "x"] {
      expect run_command("--blank {name}", input: "0 10 -1\n")
        == stopped(1, "line 1: the count is negative")
      expect run_command("--blank {name}", input: "") == stopped(1, "there are no intervals")
    }
  })
}

test "a missing blank is named only if the series has no bad line" with scenarios {
  with_tool(() => {
    expect run_command("--blank missing.txt", input: "# run 7\n0 10 900\n\n10 0 500\n20 10 -1\n")
      == stopped(1, "line 4: the live time must be above zero")
    expect run_command("--blank missing.txt", input: late_run)
      == stopped(2, "\"missing.txt\": no such file or folder")
  })
}
