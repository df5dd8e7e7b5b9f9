// These tests run the real main on a simulated machine.
import server/scenarios { CommandResult, run_command, write_file }

const counts_file: [u8] = embed "../examples/barium-137m.txt"
const report_file: [u8] = embed "../examples/barium-137m.out"
const tube_file: [u8] = embed "../examples/barium-137m-tube.txt"
const blank_file: [u8] = embed "../examples/tube-blank.txt"
const counts = counts_file.utf8_lossy()

fn with_tool(scene: fn()) {
  scenarios.run(
    main,
    autostart: false,
    files: [("counts", counts), ("tube", tube_file.utf8_lossy())],
    scene,
  )
}

fn stopped(exit_code: u8, message: Str) -> CommandResult {
  CommandResult { exit_code, stderr: "deadtime: {message}\n" }
}

test "fits a series from a file or standard input" with scenarios {
  with_tool(() => {
    expected = CommandResult { stdout: report_file.utf8_lossy() }
    expect run_command("counts") == expected
    expect run_command("", input: counts) == expected
    expect run_command("-", input: counts) == expected
  })
}

test "input that can't be used is reported" with scenarios {
  with_tool(() => {
    expect run_command("", input: "0 10 900\n10 0 500\n")
      == stopped(1, "line 2: the live time must be above zero")
    expect run_command("", input: "0 10 -1\n") == stopped(1, "line 1: the count is negative")
    expect run_command("", input: "# nothing yet\n") == stopped(1, "there are no intervals")
    expect run_command("x") == stopped(2, "\"x\": no such file or folder")
  })
}

test "a refusal names the pair, and prints no fit" with scenarios {
  rate_and_dead_time = "no fit: the data can't tell the initial rate from the dead time"
  with_tool(() => {
    expect run_command("counts --max-condition 200")
      == stopped(3, "{rate_and_dead_time}: the condition number is 286.5, and the limit is 200")
    expect run_command("", input: "0 10 500\n10 10 500\n20 10 500\n30 10 500\n") == stopped(
      3,
      "{rate_and_dead_time}: the condition number is infinite, and the limit is 1000000",
    )
    expect run_command("", input: "0 10 0\n10 10 0\n20 10 0\n") == stopped(
      3,
      "no fit: the data can't tell the half-life from the dead time: every count is zero",
    )
  })
}

test "a search that finds no peak, and numbers that overflow, print no fit" with scenarios {
  with_tool(() => {
    expect run_command("--max-condition 1e12", input: "0 0.68 3\n0.68 0.65 2\n1.33 0.93 0\n")
      == stopped(
        3,
        "no fit: the data can't tell the initial rate from the half-life: "
          + "the search found no peak in the likelihood",
      )
    expect run_command("", input: "0 1e-306 53\n1e-306 1e-306 36\n2e-306 1e-306 22\n")
      == stopped(3, "no fit: the times or rates are too large or too small to compute with")
  })
}

test "a limit that's out of range is a usage error" with scenarios {
  limit = each("0.5", "1e13")
  with_tool(() => {
    expect run_command("counts --max-condition {limit}")
      == stopped(2, "--max-condition: must be from 1 to 1e12 (see --help)")
  })
}

test "the clock's zero doesn't change the fit" with scenarios {
  with_tool(() => {
    early = run_command("", input: "0 10 7000\n10 10 4000\n20 10 2100\n30 10 1030\n")
    late = run_command(
      "",
      input: "1800000000 10 7000\n1800000010 10 4000\n1800000020 10 2100\n1800000030 10 1030\n",
    )
    expect late.stdout.lines()[..4] == early.stdout.lines()[..4]
    expect late.stdout.contains("the true rate at 1800000000 s")
  })
}

test "a held background gets a row of its own" with scenarios {
  with_tool(() => {
    stdout = """
      parameter        estimate  standard error  unit
      initial rate      2029.62            23.8  1/s
      half-life          152.34           0.641  s
      dead time     0.000110736        7.41e-06  s
      background            0.5            held  1/s

      The initial rate is the true rate at 0 s, without the background.
      The condition number is 211.7, and the limit is 1000000.
      The deviance is 7.88, with 9 degrees of freedom.

      start  live   count   expected  residual
          0   120  159517  159520.75     -0.01
        180   120   76772   76799.46     -0.10
        360   120   35438   35319.43      0.63
        540   120   15838   15899.86     -0.49
        720   120    7014    7102.30     -1.05
        900   120    3195    3176.35      0.33
       1080   120    1470    1436.18      0.89
       1260   120     705     667.16      1.45
       1440   120     311     327.76     -0.93
       1620   120     167     178.06     -0.84
       1800   120     114     112.05      0.18
       1980   120      72      82.95     -1.23

      """
    expect run_command("tube --background 0.5") == CommandResult { stdout }
  })
}

test "a background of zero gives the numbers that none does" with scenarios {
  zero = each("0", "-0", "0.0e5")
  with_tool(() => {
    stdout = report_file.utf8_lossy()
      .replace("\n\nThe initial", "\nbackground              0            held  1/s\n\nThe initial")
      .replace("at 0 s.", "at 0 s, without the background.")
    expect run_command("counts --background {zero}") == CommandResult { stdout }
  })
}

test "a held rate is printed in full" with scenarios {
  with_tool(() => {
    expect run_command("tube --background 0.51234567890123").stdout.contains(" 0.51234567890123 ")
  })
}

test "a bad rate is a usage error" with scenarios {
  rate = each("-1", "-1e-9", "inf", "nan", "1e999", "Fit", "0.5/s", "")
  with_tool(() => {
    expect run_command("tube --background={rate}") == stopped(
      2,
      "--background must be a finite rate of zero or more, or the word fit (see --help)",
    )
  })
}

test "a background with no source is refused" with scenarios {
  with_tool(() => {
    result = run_command(
      "--background 5",
      input: "0 100 500\n100 100 500\n200 100 500\n300 100 500\n400 100 500\n",
    )
    expect result.exit_code == 3 and result.stdout == "" and result.stderr.contains("no fit")
    expect not result.stderr.contains("background")
  })
}

test "a fitted background has an error, and takes a degree of freedom" with scenarios {
  with_tool(() => {
    stdout = """
      parameter      estimate  standard error  unit
      initial rate    2019.75            25.6  1/s
      half-life       152.671            0.72  s
      dead time     0.0001079        7.94e-06  s
      background     0.447034          0.0516  1/s

      The initial rate is the true rate at 0 s, without the background.
      The condition number is 255.7, and the limit is 1000000.
      The deviance is 6.88, with 8 degrees of freedom.

      start  live   count   expected  residual
          0   120  159517  159540.84     -0.06
        180   120   76772   76754.14      0.06
        360   120   35438   35316.89      0.64
        540   120   15838   15915.26     -0.61
        720   120    7014    7116.61     -1.22
        900   120    3195    3184.41      0.19
       1080   120    1470    1438.59      0.83
       1260   120     705     665.75      1.51
       1440   120     311     324.07     -0.73
       1620   120     167     173.09     -0.47
       1800   120     114     106.40      0.73
       1980   120      72      76.94     -0.57

      """
    expect run_command("tube --background fit") == CommandResult { stdout }
  })
}

test "a refusal may name a fitted background" with scenarios {
  input = """
    0 60 2116195
    60 60 1895106
    120 60 1734746
    180 60 1621815
    240 60 1543931
    300 60 1490991
    360 60 1455359
    420 60 1431537
    480 60 1415681
    540 60 1405159
    """
  with_tool(() => {
    result = run_command("--background fit --max-condition 10000", input: input)
    expect result.exit_code == 3 and result.stdout == ""
    expect result.stderr.contains(
      "can't tell the dead time from the background: the condition number"
    )
  })
}

test "a blank joins the fit, and has a table of its own" with scenarios {
  with_tool(() => {
    write_file(
      "run.txt",
      "0 120 159517\n180 120 76772\n360 120 35438\n540 120 15838\n720 120 7014\n",
    )
    write_file(
      "blank.txt",
      "# before and after the run\nstart live count\n0 600 309\n4000 300 141\n",
    )
    stdout = """
      parameter        estimate  standard error  unit
      initial rate      2056.86              34  1/s
      half-life         151.432               1  s
      dead time     0.000118303        9.87e-06  s
      background       0.499878          0.0236  1/s

      The initial rate is the true rate at 0 s, without the background.
      The condition number is 346.6, and the limit is 1000000.
      The deviance is 1.69, with 3 degrees of freedom.

      start  live   count   expected  residual
          0   120  159517  159477.64      0.10
        180   120   76772   76910.28     -0.50
        360   120   35438   35307.69      0.69
        540   120   15838   15838.72     -0.01
        720   120    7014    7044.81     -0.37

      blank  live  count  expected  residual
          0   600    309    299.91      0.52
       4000   300    141    149.95     -0.74

      """
    expect run_command("run.txt --blank blank.txt") == CommandResult { stdout }
  })
}

test "counts that call for a negative background get zero, with a remark" with scenarios {
  input = """
    0 100 164588
    150 100 26248
    300 100 4141
    450 100 646
    600 100 102
    750 100 10
    900 100 2
    1050 100 0
    1200 100 0
    1350 100 0
    """
  with_tool(() => {
    write_file("blank.txt", "0 1000 0\n")
    stdout = """
      parameter        estimate  standard error  unit
      initial rate      2942.79            71.3  1/s
      half-life         56.0098           0.422  s
      dead time     1.35571e-05         1.1e-05  s
      background              0        0.000661  1/s

      The initial rate is the true rate at 0 s, without the background.
      The background is at its bound of zero, so the standard errors are only a guide.
      The condition number is 709.2, and the limit is 1000000.
      The deviance is 3.56, with 7 degrees of freedom.

      start  live   count   expected  residual
          0   100  164588  164584.99      0.01
        150   100   26248   26270.36     -0.14
        300   100    4141    4118.56      0.35
        450   100     646     643.85      0.08
        600   100     102     100.61      0.14
        750   100      10      15.72     -1.55
        900   100       2       2.46     -0.30
       1050   100       0       0.38     -0.88
       1200   100       0       0.06     -0.35
       1350   100       0       0.01     -0.14

      blank  live  count  expected  residual
          0  1000      0      0.00      0.00

      """
    expect run_command("--background fit --blank blank.txt", input: input)
      == CommandResult { stdout }
  })
}

test "README.md's example of a blank is right" with scenarios {
  with_tool(() => {
    write_file("blank", blank_file)
    stdout = run_command("tube --blank blank").stdout
    expect stdout.contains("dead time     0.000110287         7.5e-06  s\n")
    expect stdout.contains("background       0.491441          0.0214  1/s\n")
  })
}

test "a blank that can't be used is named, after any fault in the series" with scenarios {
  with_tool(() => {
    write_file("blank.txt", "# no source\n0 600 309\n500 300 141\n900 0 1\n")
    write_file("empty.txt", "# nothing yet\n")
    expect run_command("tube --blank blank.txt")
      == stopped(1, "blank.txt: line 3: the interval starts before the previous one ends")
    expect run_command("tube --blank empty.txt") == stopped(1, "empty.txt: there are no intervals")
    expect run_command("tube --blank x") == stopped(2, "\"x\": no such file or folder")

    for name in ["blank.txt", "empty.txt", "x"] {
      expect run_command("--blank {name}", input: "0 10 -1\n")
        == stopped(1, "line 1: the count is negative")
      expect run_command("--blank {name}", input: "") == stopped(1, "there are no intervals")
    }
  })
}

test "a blank can't go with a held rate, or be standard input" with scenarios {
  options =
    each("--background 0.5 --blank tube", "--blank tube --background 0", "--blank -", "--blank=-")
  with_tool(() => {
    result = run_command("tube {options}", input: "0 600 309\n")
    expect result.exit_code == 2 and result.stdout == "" and result.stderr.contains("--blank")
  })
}

test "a series without counts is refused in words that are true of the blank" with scenarios {
  (count, aside) = each((0, ""), (7, ", apart from the blank's"))
  with_tool(() => {
    write_file("blank.txt", "0 10 {count}\n")
    expect run_command("--blank blank.txt", input: "0 10 0\n10 10 0\n20 10 0\n") == stopped(
      3,
      "no fit: the data can't tell the half-life from the dead time: every count is zero{aside}",
    )
  })
}
