// These tests run the real main on a simulated machine.
import server/scenarios { CommandResult, run_command, write_file }

const counts_file: [u8] = embed "../examples/barium-137m.txt"
const report_file: [u8] = embed "../examples/barium-137m.out"
const tube_file: [u8] = embed "../examples/barium-137m-tube.txt"
const blank_file: [u8] = embed "../examples/tube-blank.txt"
const counts = counts_file.utf8_lossy()

fn with_tool(scene: fn()) {
  scenarios.run(
    main,
    autostart: false,
    files: [("counts", counts), ("tube", tube_file.utf8_lossy())],
    scene,
  )
}

fn stopped(exit_code: u8, message: Str) -> CommandResult {
  CommandResult { exit_code, stderr: "deadtime: {message}\n" }
}

test "fits a series from a file or standard input" with scenarios {
  with_tool(() => {
    expected = CommandResult { stdout: report_file.utf8_lossy() }
    expect run_command("counts") == expected
    expect run_command("", input: counts) == expected
    expect run_command("-", input: counts) == expected
  })
}

test "input that can't be used is reported" with scenarios {
  with_tool(() => {
    expect run_command("", input: "0 10 900\n10 0 500\n")
      == stopped(1, "line 2: the live time must be above zero")
    expect run_command("", input: "0 10 -1\n") == stopped(1, "line 1: the count is negative")
    expect run_command("", input: "# nothing yet\n") == stopped(1, "there are no intervals")
    expect run_command("x") == stopped(2, "\"x\": no such file or folder")
  })
}

test "a refusal names the pair, and prints no fit" with scenarios {
  rate_and_dead_time = "no fit: the data can't tell the initial rate from the dead time"
  with_tool(() => {
    expect run_command("counts --max-condition 200")
      == stopped(3, "{rate_and_dead_time}: the condition number is 286.5, and the limit is 200")
    expect run_command("", input: "0 10 500\n10 10 500\n20 10 500\n30 10 500\n") == stopped(
      3,
      "{rate_and_dead_time}: the condition number is infinite, and the limit is 1000000",
    )
    expect run_command("", input: "0 10 0\n10 10 0\n20 10 0\n") == stopped(
      3,
      "no fit: the data can't tell the half-life from the dead time: every count is zero",
    )
  })
}

test "a search that finds no peak, and numbers that overflow, print no fit" with scenarios {
  with_tool(() => {
    expect run_command("--max-condition 1e12", input: "0 0.68 3\n0.68 0.65 2\n1.33 0.93 0\n")
      == stopped(
        3,
        "no fit: the data can't tell the initial rate from the half-life: "
          + "the search found no peak in the likelihood",
      )
    expect run_command("", input: "0 1e-306 53\n1e-306 1e-306 36\n2e-306 1e-306 22\n")
      == stopped(3, "no fit: the times or rates are too large or too small to compute with")
  })
}

test "a limit that's out of range is a usage error" with scenarios {
  limit = each("0.5", "1e13")
  with_tool(() => {
    expect run_command("counts --max-condition {limit}")
      == stopped(2, "--max-condition: must be from 1 to 1e12 (see --help)")
  })
}

test "the clock's zero doesn't change the fit" with scenarios {
  with_tool(() => {
    early = run_command("", input: "0 10 7000\n10 10 4000\n20 10 2100\n30 10 1030\n")
    late = run_command(
      "",
      input: "1800000000 10 7000\n1800000010 10 4000\n1800000020 10 2100\n1800000030 10 1030\n",
    )
    expect late.stdout.lines()[..4] == early.stdout.lines()[..4]
    expect late.stdout.contains("the true rate at 1800000000 s")
  })
}

test "a held background gets a row of its own" with scenarios {
  with_tool(() => {
    stdout = """
      parameter        estimate  standard error  unit
      initial rate      2029.62            23.8  1/s
      half-life          152.34           0.641  s
      dead time     0.000110736        7.41e-06  s
      background            0.5            held  1/s

      The initial rate is the true rate at 0 s, without the background.
      The condition number is 211.7, and the limit is 1000000.
      The deviance is 7.88, with 9 degrees of freedom.

      start  live   count   expected  residual
          0   120  159517  159520.75     -0.01
        180   120   76772   76799.46     -0.10
        360   120   35438   35319.43      0.63
        540   120   15838   15899.86     -0.49
        720   120    7014    7102.30     -1.05
        900   120    3195    3176.35      0.33
       1080   120    1470    1436.18      0.89
       1260   120     705     667.16      1.45
       1440   120     311     327.76     -0.93
       1620   120     167     178.06     -0.84
       1800   120     114     112.05      0.18
       1980   120      72      82.95     -1.23

      """
    expect run_command("tube --background 0.5") == CommandResult { stdout }
  })
}

test "a background of zero gives the numbers that none does" with scenarios {
  zero = each("0", "-0", "0.0e5")
  with_tool(() => {
    stdout = report_file.utf8_lossy()
      .replace("\n\nThe initial", "\nbackground              0            held  1/s\n\nThe initial")
      .replace("at 0 s.", "at 0 s, without the background.")
    expect run_command("counts --background {zero}") == CommandResult { stdout }
  })
}

test "a held rate is printed in full" with scenarios {
  with_tool(() => {
    expect run_command("tube --background 0.51234567890123").stdout.contains(" 0.51234567890123 ")
  })
}

test "a bad rate is a usage error" with scenarios {
  rate = each("-1", "-1e-9", "inf", "nan", "1e999", "Fit", "0.5/s", "")
  with_tool(() => {
    expect run_command("tube --background={rate}") == stopped(
      2,
      "--background must be a finite rate of zero or more, or the word fit (see --help)",
    )
  })
}

test "a background with no source is refused" with scenarios {
  with_tool(() => {
    result = run_command(
      "--background 5",
      input: "0 100 500\n100 100 500\n200 100 500\n300 100 500\n400 100 500\n",
    )
    expect result.exit_code == 3 and result.stdout == "" and result.stderr.contains("no fit")
    expect not result.stderr.contains("background")
  })
}

test "a fitted background has an error, and takes a degree of freedom" with scenarios {
  with_tool(() => {
    stdout = """
      parameter      estimate  standard error  unit
      initial rate    2019.75            25.6  1/s
      half-life       152.671            0.72  s
      dead time     0.0001079        7.94e-06  s
      background     0.447034          0.0516  1/s

      The initial rate is the true rate at 0 s, without the background.
      The condition number is 255.7, and the limit is 1000000.
      The deviance is 6.88, with 8 degrees of freedom.

      start  live   count   expected  residual
          0   120  159517  159540.84     -0.06
        180   120   76772   76754.14      0.06
        360   120   35438   35316.89      0.64
        540   120   15838   15915.26     -0.61
        720   120    7014    7116.61     -1.22
        900   120    3195    3184.41      0.19
       1080   120    1470    1438.59      0.83
       1260   120     705     665.75      1.51
       1440   120     311     324.07     -0.73
       1620   120     167     173.09     -0.47
       1800   120     114     106.40      0.73
       1980   120      72      76.94     -0.57

      """
    expect run_command("tube --background fit") == CommandResult { stdout }
  })
}

test "a refusal may name a fitted background" with scenarios {
  input = """
    0 60 2116195
    60 60 1895106
    120 60 1734746
    180 60 1621815
    240 60 1543931
    300 60 1490991
    360 60 1455359
    420 60 1431537
    480 60 1415681
    540 60 1405159
    """
  with_tool(() => {
    result = run_command("--background fit --max-condition 10000", input: input)
    expect result.exit_code == 3 and result.stdout == ""
    expect result.stderr.contains(
      "can't tell the dead time from the background: the condition number"
    )
  })
}

test "a blank joins the fit, and has a table of its own" with scenarios {
  with_tool(() => {
    write_file(
      "run.txt",
      "0 120 159517\n180 120 76772\n360 120 35438\n540 120 15838\n720 120 7014\n",
    )
    write_file(
      "blank.txt",
      "# before and after the run\nstart live count\n0 600 309\n4000 300 141\n",
    )
    stdout = """
      parameter        estimate  standard error  unit
      initial rate      2056.86              34  1/s
      half-life         151.432               1  s
      dead time     0.000118303        9.87e-06  s
      background       0.499878          0.0236  1/s

      The initial rate is the true rate at 0 s, without the background.
      The condition number is 346.6, and the limit is 1000000.
      The deviance is 1.69, with 3 degrees of freedom.

      start  live   count   expected  residual
          0   120  159517  159477.64      0.10
        180   120   76772   76910.28     -0.50
        360   120   35438   35307.69      0.69
        540   120   15838   15838.72     -0.01
        720   120    7014    7044.81     -0.37

      blank  live  count  expected  residual
          0   600    309    299.91      0.52
       4000   300    141    149.95     -0.74

      """
    expect run_command("run.txt --blank blank.txt") == CommandResult { stdout }
  })
}

test "counts that call for a negative background get zero, with a remark" with scenarios {
  input = """
    0 100 164588
    150 100 26248
    300 100 4141
    450 100 646
    600 100 102
    750 100 10
    900 100 2
    1050 100 0
    1200 100 0
    1350 100 0
    """
  with_tool(() => {
    write_file("blank.txt", "0 1000 0\n")
    stdout = """
      parameter        estimate  standard error  unit
      initial rate      2942.79            71.3  1/s
      half-life         56.0098           0.422  s
      dead time     1.35571e-05         1.1e-05  s
      background              0        0.000661  1/s

      The initial rate is the true rate at 0 s, without the background.
      The background is at its bound of zero, so the standard errors are only a guide.
      The condition number is 709.2, and the limit is 1000000.
      The deviance is 3.56, with 7 degrees of freedom.

      start  live   count   expected  residual
          0   100  164588  164584.99      0.01
        150   100   26248   26270.36     -0.14
        300   100    4141    4118.56      0.35
        450   100     646     643.85      0.08
        600   100     102     100.61      0.14
        750   100      10      15.72     -1.55
        900   100       2       2.46     -0.30
       1050   100       0       0.38     -0.88
       1200   100       0       0.06     -0.35
       1350   100       0       0.01     -0.14

      blank  live  count  expected  residual
          0  1000      0      0.00      0.00

      """
    expect run_command("--background fit --blank blank.txt", input: input)
      == CommandResult { stdout }
  })
}

test "README.md's example of a blank is right" with scenarios {
  with_tool(() => {
    write_file("blank", blank_file)
    stdout = run_command("tube --blank blank").stdout
    expect stdout.contains("dead time     0.000110287         7.5e-06  s\n")
    expect stdout.contains("background       0.491441          0.0214  1/s\n")
  })
}

test "README.md's example of a chosen time is right" with scenarios {
  with_tool(() => {
    stdout = report_file.utf8_lossy()
      .replace("49945.8             147", "85955.1             308")
      .replace("at 0 s.", "at -120 s.")
    expect run_command("counts --at -120") == CommandResult { stdout }
  })
}

test "a blank that can't be used is named, after any fault in the series" with scenarios {
  with_tool(() => {
    write_file("blank.txt", "# no source\n0 600 309\n500 300 141\n900 0 1\n")
    write_file("empty.txt", "# nothing yet\n")
    expect run_command("tube --blank blank.txt")
      == stopped(1, "blank.txt: line 3: the interval starts before the previous one ends")
    expect run_command("tube --blank empty.txt") == stopped(1, "empty.txt: there are no intervals")
    expect run_command("tube --blank x") == stopped(2, "\"x\": no such file or folder")

    for name in ["blank.txt", "empty.txt", "x"] {
      expect run_command("--blank {name}", input: "0 10 -1\n")
        == stopped(1, "line 1: the count is negative")
      expect run_command("--blank {name}", input: "") == stopped(1, "there are no intervals")
    }
  })
}

test "a blank can't go with a held rate, or be standard input" with scenarios {
  options =
    each("--background 0.5 --blank tube", "--blank tube --background 0", "--blank -", "--blank=-")
  with_tool(() => {
    result = run_command("tube {options}", input: "0 600 309\n")
    expect result.exit_code == 2 and result.stdout == "" and result.stderr.contains("--blank")
  })
}

test "a series without counts is refused in words that are true of the blank" with scenarios {
  (count, aside) = each((0, ""), (7, ", apart from the blank's"))
  with_tool(() => {
    write_file("blank.txt", "0 10 {count}\n")
    expect run_command("--blank blank.txt", input: "0 10 0\n10 10 0\n20 10 0\n") == stopped(
      3,
      "no fit: the data can't tell the half-life from the dead time: every count is zero{aside}",
    )
  })
}

const late_run = """
  300 60 556807
  390 60 395295
  480 60 274568
  570 60 188126
  660 60 127705
  750 60 86478
  840 60 57848
  930 60 38622
  """

test "the rate may be given before the run" with scenarios {
  with_tool(() => {
    stdout = """
      parameter        estimate  standard error  unit
      initial rate      51004.9             596  1/s
      half-life          152.59           0.491  s
      dead time     2.01121e-05        6.78e-07  s

      The initial rate is the true rate at 0 s.
      The condition number is 373.2, and the limit is 1000000.
      The deviance is 1.85, with 5 degrees of freedom.

      start  live   count   expected  residual
        300    60  556807  556969.12     -0.22
        390    60  395295  394914.82      0.60
        480    60  274568  274652.02     -0.16
        570    60  188126  188335.27     -0.48
        660    60  127705  127858.72     -0.43
        750    60   86478   86199.64      0.95
        840    60   57848   57837.47      0.04
        930    60   38622   38681.94     -0.30

      """
    expect run_command("--at 0", input: late_run) == CommandResult { stdout }
  })
}

test "the first interval's start gives the answer that no time does" with scenarios {
  time = each("300", "3e2", "+300.0")
  with_tool(() => {
    result = run_command("--at {time}", input: late_run)
    expect result == run_command("", input: late_run)
    expect result.stdout.contains("initial rate      13054.8            96.2  1/s\n")
    expect result.stdout.contains("The initial rate is the true rate at 300 s.\n")
  })
}

test "the rate may be given during the run, whatever the blank's clock" with scenarios {
  run = """
    60 120 160943
    240 120 76484
    420 120 35326
    600 120 15922
    780 120 7197
    960 120 3120
    1140 120 1436
    1320 120 657
    1500 120 313
    1680 120 176
    """
  with_tool(() => {
    write_file("run.txt", run)
    write_file("blank.txt", "0 900 432\n")
    stdout = """
      parameter        estimate  standard error  unit
      initial rate      198.165            0.83  1/s
      half-life         152.973           0.658  s
      dead time     9.54544e-05        7.55e-06  s
      background       0.475183          0.0224  1/s

      The initial rate is the true rate at 570 s, without the background.
      The condition number is 223.9, and the limit is 1000000.
      The deviance is 5.28, with 7 degrees of freedom.

      start  live   count   expected  residual
         60   120  160943  160842.73      0.25
        240   120   76484   76764.29     -1.01
        420   120   35326   35212.89      0.60
        600   120   15922   15861.13      0.48
        780   120    7197    7098.82      1.16
        960   120    3120    3182.09     -1.10
       1140   120    1436    1441.42     -0.14
       1320   120     657     669.82     -0.50
       1500   120     313     328.18     -0.84
       1680   120     176     176.99     -0.07

      blank  live  count  expected  residual
          0   900    432    427.64      0.21

      """
    expect run_command("run.txt --blank blank.txt --at 570") == CommandResult { stdout }

    write_file("blank.txt", "-86400 900 432\n")
    expect run_command("run.txt --blank blank.txt --at 570").stdout.lines()[..9]
      == stdout.lines()[..9]
  })
}

test "the time may be negative and fractional, with a held background" with scenarios {
  input = """
    0 80 2251606
    100 80 1429957
    200 80 886098
    300 80 544040
    400 80 330016
    500 80 199742
    600 80 121557
    700 80 73345
    """
  with_tool(() => {
    stdout = """
      parameter        estimate  standard error  unit
      initial rate      63609.5             251  1/s
      half-life         134.866           0.182  s
      dead time     4.95754e-06        1.04e-07  s
      background             25            held  1/s

      The initial rate is the true rate at -90.5 s, without the background.
      The condition number is 313.1, and the limit is 1000000.
      The deviance is 6.08, with 5 degrees of freedom.

      start  live    count    expected  residual
          0    80  2251606  2252075.03     -0.31
        100    80  1429957  1428662.36      1.08
        200    80   886098   887157.16     -1.12
        300    80   544040   543527.31      0.70
        400    80   330016   330389.57     -0.65
        500    80   199742   200060.21     -0.71
        600    80   121557   121060.27      1.43
        700    80    73345    73427.69     -0.31

      """
    expect run_command("--background 25 --at -90.5", input: input) == CommandResult { stdout }
  })
}

test "the rate may be given after the run, on a Unix clock and with a fitted background"
    with scenarios {
  input = """
    1799300000 60 4565857
    1799307200 60 2330084
    1799314400 60 1139470
    1799321600 60 546812
    1799328800 60 260404
    1799336000 60 123806
    1799343200 60 59740
    1799350400 60 28973
    1799357600 60 14940
    """
  with_tool(() => {
    stdout = """
      parameter        estimate  standard error  unit
      initial rate      98.8153           0.565  1/s
      half-life         6593.14            7.85  s
      dead time     1.97892e-06        3.11e-08  s
      background        38.6703            2.36  1/s

      The initial rate is the true rate at 1799364800 s, without the background.
      The condition number is 275.8, and the limit is 1000000.
      The deviance is 3.45, with 5 degrees of freedom.

           start  live    count    expected  residual
      1799300000    60  4565857  4566144.58     -0.13
      1799307200    60  2330084  2329153.15      0.61
      1799314400    60  1139470  1140192.91     -0.68
      1799321600    60   546812   546943.93     -0.18
      1799328800    60   260404   260261.01      0.28
      1799336000    60   123806   123868.16     -0.18
      1799343200    60    59740    59459.40      1.15
      1799350400    60    28973    29150.74     -1.04
      1799357600    60    14940    14912.13      0.23

      """
    expect run_command("--background fit --at 1799364800", input: input) == CommandResult { stdout }
  })
}

test "a time that isn't a finite number is a usage error, ahead of a bad series" with scenarios {
  time = each("noon", "inf", "-inf", "nan", "1e999", "5s", "1,5", "")
  with_tool(() => {
    for input in [late_run, "0 10 -1\n"] {
      result = run_command("--at={time}", input: input)
      expect result.exit_code == 2 and result.stdout == "" and result.stderr.contains("--at")
    }
  })
}

test "a series that's refused gets the same words at any time" with scenarios {
  time = each("500", "-1e300")
  with_tool(() => {
    expect run_command("--at {time} --max-condition 100", input: late_run) == stopped(
      3,
      "no fit: the data can't tell the initial rate from the dead time: "
        + "the condition number is 373.2, and the limit is 100",
    )

    for input in [
      "",
      "0 10 -1\n",
      "0 10 0\n10 10 0\n20 10 0\n",
      "0 0.68 3\n0.68 0.65 2\n1.33 0.93 0\n",
      "0 1e-306 53\n1e-306 1e-306 36\n2e-306 1e-306 22\n",
    ] {
      refused = run_command("--max-condition 1e12", input: input)
      expect refused.exit_code != 0
      expect run_command("--max-condition 1e12 --at {time}", input: input) == refused
    }
  })
}

test "a time whose rate is beyond the range of floats is named, and prints no fit" with scenarios {
  time = each("-1000000", "1800000000", "1e+308")
  with_tool(() => {
    expect run_command("counts --at {time}") == stopped(
      3,
      "no fit: the times or rates are too large or too small to compute with: "
        + "--at {time} is too far from the run",
    )
  })
}

const short_run = "0 20 165510\n20 20 162722\n40 20 160310\n60 20 157804\n80 20 153986\n"

// The counts were drawn with a half-life of 153.1 s. The last is only background.
test "a half-life that rests on one late count is warned of" with scenarios {
  with_tool(() => {
    stdout = """
      parameter        estimate  standard error  unit
      initial rate      17201.9        1.38e+03  1/s
      half-life         402.259            23.5  s
      dead time     6.15874e-05        4.83e-06  s
      background            0.5            held  1/s

      The initial rate is the true rate at 0 s, without the background.
      A half-life 5 errors away fits nearly as well, so the standard errors may all be far too small.
      The condition number is 1.008e+04, and the limit is 1000000.
      The deviance is 4.01, with 3 degrees of freedom.

      start  live   count   expected  residual
          0    20  165510  165659.87     -0.37
         20    20  162722  162862.60     -0.35
         40    20  160310  160065.04      0.61
         60    20  157804  157268.85      1.35
         80    20  153986  154475.70     -1.25
       7200   600     327     326.31      0.04

      """
    expect run_command("--background 0.5", input: "{short_run}7200 600 327\n")
      == CommandResult { stdout }

    input = "{short_run}7200 600 340\n"
    write_file("blank.txt", "0 3600 1800\n")
    for result in [
      run_command("--blank blank.txt", input: input),
      run_command("--background fit", input: "{input}14400 3600 1800\n"),
    ] {
      expect result.exit_code == 0
      expect result.stdout.contains("background.\n{stdout.lines()[7]}\nThe condition number")
    }
  })
}

test "the same run is only called loose if its late count is just the background" with scenarios {
  with_tool(() => {
    stdout = """
      parameter       estimate  standard error  unit
      initial rate      104963        7.47e+04  1/s
      half-life        89.8836            45.1  s
      dead time     0.00011067         7.1e-06  s
      background           0.5            held  1/s

      The initial rate is the true rate at 0 s, without the background.
      The initial rate or the half-life is uncertain by over 10%, so the standard errors may all be far too small.
      The condition number is 5.736e+05, and the limit is 1000000.
      The deviance is 1.74, with 3 degrees of freedom.

      start  live   count   expected  residual
          0    20  165510  165331.74      0.44
         20    20  162722  163017.61     -0.73
         40    20  160310  160398.28     -0.22
         60    20  157804  157446.74      0.90
         80    20  153986  154137.63     -0.39
       7200   600     300     299.98      0.00

      """
    expect run_command("--background 0.5", input: "{short_run}7200 600 300\n")
      == CommandResult { stdout }
  })
}

fn barium_ending_in(count: Int) -> Text { counts.replace(" 67003", " {count}") }

test "a series whose last digit is cut off is warned of" with scenarios {
  with_tool(() => {
    stdout = """
      parameter       estimate  standard error  unit
      initial rate     66361.1             195  1/s
      half-life        134.324           0.148  s
      dead time     9.6927e-06        5.83e-08  s

      The initial rate is the true rate at 0 s.
      The model fits the counts poorly, so the standard errors may all be far too small.
      The condition number is 225, and the limit is 1000000.
      The deviance is 74798.23, with 7 degrees of freedom.

      start  live    count    expected  residual
          0    60  2233931  2200659.16     22.37
         90    60  1566118  1594496.91    -22.54
        180    60  1077832  1108750.50    -29.50
        270    60   736413   746826.24    -12.08
        360    60   497423   491551.27      8.36
        450    60   334661   318396.31     28.58
        540    60   225348   204038.27     46.39
        630    60   150150   129839.21     54.99
        720    60   100183    82249.31     60.44
        810    60     6700    51951.83   -251.11

      """
    expect run_command("", input: barium_ending_in(6700)) == CommandResult { stdout }
  })
}

test "a deviance that's high, but within its limit, isn't warned of" with scenarios {
  with_tool(() => {
    stdout = """
      parameter        estimate  standard error  unit
      initial rate      50282.1             148  1/s
      half-life         152.716           0.183  s
      dead time     4.12177e-06        7.21e-08  s

      The initial rate is the true rate at 0 s.
      The condition number is 284.3, and the limit is 1000000.
      The deviance is 28.30, with 7 degrees of freedom.

      start  live    count    expected  residual
          0    60  2233931  2233651.88      0.19
         90    60  1566118  1565535.58      0.47
        180    60  1077832  1079674.70     -1.77
        270    60   736413   736014.44      0.46
        360    60   497423   497680.13     -0.36
        450    60   334661   334643.44      0.03
        540    60   225348   224159.98      2.51
        630    60   150150   149766.55      0.99
        720    60   100183    99889.45      0.93
        810    60    65503    66545.85     -4.05

      """
    expect run_command("", input: barium_ending_in(65503)) == CommandResult { stdout }
  })
}

// These were drawn with a background of 0.002 a second.
const days_run = """
  0 10800 641773
  10800 10800 207058
  21600 10800 66160
  32400 10800 21457
  43200 10800 6974
  54000 10800 2216
  64800 10800 674
  75600 10800 252
  """

test "a background that an empty blank makes look too well known is warned of" with scenarios {
  with_tool(() => {
    write_file("blank.txt", "0 600 0\n")
    stdout = """
      parameter        estimate  standard error  unit
      initial rate      99.5581           0.757  1/s
      half-life         6600.45              17  s
      dead time     2.89349e-05        0.000103  s
      background     7.9159e-06        0.000138  1/s

      The initial rate is the true rate at 0 s, without the background.
      A background 5 errors higher fits nearly as well, so its standard error is too small.
      The condition number is 417.9, and the limit is 1000000.
      The deviance is 8.15, with 5 degrees of freedom.

      start   live   count   expected  residual
          0  10800  641773  641839.17     -0.08
      10800  10800  207058  206740.25      0.70
      21600  10800   66160   66534.13     -1.45
      32400  10800   21457   21406.34      0.35
      43200  10800    6974    6886.58      1.05
      54000  10800    2216    2215.44      0.01
      64800  10800     674     712.75     -1.46
      75600  10800     252     229.34      1.47

      blank  live  count  expected  residual
          0   600      0      0.00     -0.10

      """
    expect run_command("--blank blank.txt", input: days_run) == CommandResult { stdout }
  })
}

test "a second blank is a usage error, ahead of a bad series" with scenarios {
  with_tool(() => {
    write_file("before.txt", "0 600 309\n")
    write_file("after.txt", "4000 300 141\n")
    for input in [tube_file.utf8_lossy(), "0 10 -1\n"] {
      result = run_command("--blank before.txt --blank after.txt", input: input)
      expect result.exit_code == 2 and result.stdout == "" and result.stderr.contains("--blank")
    }
  })
}

test "any other option that's repeated takes its last value" with scenarios {
  (first, last) = each(
    ("--at 60", "--at -120"),
    ("--max-condition 2", "--max-condition 1000"),
    ("--background fit", "--background 0.5"),
    ("--background 0.5", "--background fit --blank blank"),
  )
  with_tool(() => {
    write_file("blank", blank_file)
    result = run_command("tube {first} {last}")
    expect result.exit_code == 0 and result == run_command("tube {last}")
  })
}

type BlankName = before | after
type Argument = blank(name: BlankName) | joined_blank(name: BlankName) | fit | at | limit

test "whatever the command line, every blank that it names is in the fit, or there's no fit" (
  arguments: [Argument?; 4],
) with scenarios {
  with_tool(() => {
    write_file("before", "0 600 309\n")
    write_file("after", "4000 300 141\n5000 100 47\n")
    var command = "tube", blanks = 0, counts_named = List<Text>()
    for argument in arguments.filter_map(each => each) {
      command += match argument {
        :blank(name) => " --blank {name.name}"
        :joined_blank(name) => " --blank={name.name}"
        :fit => " --background fit"
        :at => " --at 60"
        :limit => " --max-condition 1e5"
      }

      if argument is :blank(name) | :joined_blank(name) {
        blanks += 1
        counts_named.append(if name == :before { ["309"] } else { ["141", "47"] })
      }
    }

    result = run_command(command)
    if result.exit_code != 0 {
      expect blanks > 1 and result.exit_code == 2 and result.stdout == ""
      return
    }

    (_, rows) = result.stdout.cut_text("blank  live  count  expected  residual\n")
    expect (rows else "").lines().map(row => "{row.words().list()[2]}") == counts_named
  })
}

test "a file that's called --blank isn't a second blank" with scenarios {
  with_tool(() => {
    write_file("blank", blank_file)
    write_file("--blank", tube_file)
    expect run_command("--blank blank -- --blank") == run_command("tube --blank blank")
    expect run_command("--blank=--blank tube").exit_code == 0
  })
}

test "a warning names the first start, if the rate that's loose isn't the table's" with scenarios {
  input = """
    0 2 976
    150 2 953
    300 2 911
    450 2 838
    600 2 725
    750 2 572
    900 2 404
    1050 2 256
    1200 2 148
    1350 2 81
    1500 2 43
    1650 2 22
    """
  with_tool(() => {
    stdout = """
      parameter       estimate  standard error  unit
      initial rate     340.316            17.8  1/s
      half-life        152.997            5.55  s
      dead time     0.00200025        4.61e-05  s

      The initial rate is the true rate at 900 s.
      The rate at 0 s or the half-life is uncertain by over 10%, so the standard errors may all be far too small.
      The condition number is 607.8, and the limit is 1000000.
      The deviance is 0.00, with 9 degrees of freedom.

      start  live  count  expected  residual
          0     2    976    975.47      0.02
        150     2    953    952.84      0.01
        300     2    911    911.15      0.00
        450     2    838    838.73     -0.03
        600     2    725    725.03      0.00
        750     2    572    572.03      0.00
        900     2    404    403.87      0.01
       1050     2    256    255.62      0.02
       1200     2    148    148.25     -0.02
       1350     2     81     81.06     -0.01
       1500     2     43     42.80      0.03
       1650     2     22     22.16     -0.03

      """
    expect run_command("--at 900", input: input) == CommandResult { stdout }
    expect run_command("--at 0", input: input).stdout
      .contains("\nThe initial rate or the half-life is")
  })
}

test "a rate that's loose only at the chosen time casts no doubt on the other errors"
    with scenarios {
  with_tool(() => {
    write_file("blank.txt", "0 600 0\n")
    stdout = """
      parameter        estimate  standard error  unit
      initial rate  1.56428e-21        2.01e-22  1/s
      half-life         6600.45              17  s
      dead time     2.89349e-05        0.000103  s
      background     7.9159e-06        0.000138  1/s

      The initial rate is the true rate at 500000 s, without the background.
      A background 5 errors higher fits nearly as well, so its standard error is too small.
      The rate at 500000 s is uncertain by over 10%, so its standard error is only a guide.
      The condition number is 417.9, and the limit is 1000000.
      The deviance is 8.15, with 5 degrees of freedom.

      start   live   count   expected  residual
          0  10800  641773  641839.17     -0.08
      10800  10800  207058  206740.25      0.70
      21600  10800   66160   66534.13     -1.45
      32400  10800   21457   21406.34      0.35
      43200  10800    6974    6886.58      1.05
      54000  10800    2216    2215.44      0.01
      64800  10800     674     712.75     -1.46
      75600  10800     252     229.34      1.47

      blank  live  count  expected  residual
          0   600      0      0.00     -0.10

      """
    expect run_command("--blank blank.txt --at 500000", input: days_run) == CommandResult { stdout }
  })
}
