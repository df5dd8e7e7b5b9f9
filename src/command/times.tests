// The rate at the time that --at chooses.
import server/scenarios { CommandResult, run_command, write_file }
import ./tool { late_run, report_file, stopped, with_tool }

test "README.md's example of a chosen time is right" with scenarios {
  with_tool(() => {
    stdout = report_file.utf8_lossy()
      .replace("49945.8             147", "85955.1             308")
      .replace("at 0 s.", "at -120 s.")
    expect run_command("counts --at -120") == CommandResult { stdout }
  })
}

test "the rate may be given before the run" with scenarios {
  with_tool(() => {
    stdout = """
      parameter        estimate  standard error  unit
      initial rate      51004.9             596  1/s
      half-life          152.59           0.491  s
      dead time     2.01121e-05        6.78e-07  s

      The initial rate is the true rate at 0 s.
      The condition number is 373.2, and the limit is 1000000.
      The deviance is 1.85, with 5 degrees of freedom.

      start  live   count   expected  residual
        300    60  556807  556969.12     -0.22
        390    60  395295  394914.82      0.60
        480    60  274568  274652.02     -0.16
        570    60  188126  188335.27     -0.48
        660    60  127705  127858.72     -0.43
        750    60   86478   86199.64      0.95
        840    60   57848   57837.47      0.04
        930    60   38622   38681.94     -0.30

      """
    expect run_command("--at 0", input: late_run) == CommandResult { stdout }
  })
}

test "the first interval's start gives the answer that no time does" with scenarios {
  time = each("300", "3e2", "+300.0")
  with_tool(() => {
    result = run_command("--at {time}", input: late_run)
    expect result == run_command("", input: late_run)
    expect result.stdout.contains("initial rate      13054.8            96.2  1/s\n")
    expect result.stdout.contains("The initial rate is the true rate at 300 s.\n")
  })
}

test "the rate may be given during the run, whatever the blank's clock" with scenarios {
  run = """
    60 120 160943
    240 120 76484
    420 120 35326
    600 120 15922
    780 120 7197
    960 120 3120
    1140 120 1436
    1320 120 657
    1500 120 313
    1680 120 176
    """
  with_tool(() => {
    write_file("run.txt", run)
    write_file("blank.txt", "0 900 432\n")
    stdout = """
      parameter        estimate  standard error  unit
      initial rate      198.165            0.83  1/s
      half-life         152.973           0.658  s
      dead time     9.54544e-05        7.55e-06  s
      background       0.475183          0.0224  1/s

      The initial rate is the true rate at 570 s, without the background.
      The condition number is 223.9, and the limit is 1000000.
      The deviance is 5.28, with 7 degrees of freedom.

      start  live   count   expected  residual
         60   120  160943  160842.73      0.25
        240   120   76484   76764.29     -1.01
        420   120   35326   35212.89      0.60
        600   120   15922   15861.13      0.48
        780   120    7197    7098.82      1.16
        960   120    3120    3182.09     -1.10
       1140   120    1436    1441.42     -0.14
       1320   120     657     669.82     -0.50
       1500   120     313     328.18     -0.84
       1680   120     176     176.99     -0.07

      blank  live  count  expected  residual
          0   900    432    427.64      0.21

      """
    expect run_command("run.txt --blank blank.txt --at 570") == CommandResult { stdout }

    write_file("blank.txt", "-86400 900 432\n")
    expect run_command("run.txt --blank blank.txt --at 570").stdout.lines()[..9]
      == stdout.lines()[..9]
  })
}

test "the time may be negative and fractional, with a held background" with scenarios {
  input = """
    0 80 2251606
    100 80 1429957
    200 80 886098
    300 80 544040
    400 80 330016
    500 80 199742
    600 80 121557
    700 80 73345
    """
  with_tool(() => {
    stdout = """
      parameter        estimate  standard error  unit
      initial rate      63609.5             251  1/s
      half-life         134.866           0.182  s
      dead time     4.95754e-06        1.04e-07  s
      background             25            held  1/s

      The initial rate is the true rate at -90.5 s, without the background.
      The condition number is 313.1, and the limit is 1000000.
      The deviance is 6.08, with 5 degrees of freedom.

      start  live    count    expected  residual
          0    80  2251606  2252075.03     -0.31
        100    80  1429957  1428662.36      1.08
        200    80   886098   887157.16     -1.12
        300    80   544040   543527.31      0.70
        400    80   330016   330389.57     -0.65
        500    80   199742   200060.21     -0.71
        600    80   121557   121060.27      1.43
        700    80    73345    73427.69     -0.31

      """
    expect run_command("--background 25 --at -90.5", input: input) == CommandResult { stdout }
  })
}

test "the rate may be given after the run, on a Unix clock and with a fitted background"
    with scenarios {
  input = """
    1799300000 60 4565857
    1799307200 60 2330084
    1799314400 60 1139470
    1799321600 60 546812
    1799328800 60 260404
    1799336000 60 123806
    1799343200 60 59740
    1799350400 60 28973
    1799357600 60 14940
    """
  with_tool(() => {
    stdout = """
      parameter        estimate  standard error  unit
      initial rate      98.8153           0.565  1/s
      half-life         6593.14            7.85  s
      dead time     1.97892e-06        3.11e-08  s
      background        38.6703            2.36  1/s

      The initial rate is the true rate at 1799364800 s, without the background.
      The condition number is 275.8, and the limit is 1000000.
      The deviance is 3.45, with 5 degrees of freedom.

           start  live    count    expected  residual
      1799300000    60  4565857  4566144.58     -0.13
      1799307200    60  2330084  2329153.15      0.61
      1799314400    60  1139470  1140192.91     -0.68
      1799321600    60   546812   546943.93     -0.18
      1799328800    60   260404   260261.01      0.28
      1799336000    60   123806   123868.16     -0.18
      1799343200    60    59740    59459.40      1.15
      1799350400    60    28973    29150.74     -1.04
      1799357600    60    14940    14912.13      0.23

      """
    expect run_command("--background fit --at 1799364800", input: input) == CommandResult { stdout }
  })
}

test "a series that's refused gets the same words at any time" with scenarios {
  time = each("500", "-1e300")
  with_tool(() => {
    expect run_command("--at {time} --max-condition 100", input: late_run) == stopped(
      3,
      "no fit: the data can't tell the initial rate from the dead time: "
        + "the condition number is 373.2, and the limit is 100",
    )

    for input in [
      "",
      "0 10 -1\n",
      "0 10 0\n10 10 0\n20 10 0\n",
      "0 0.68 3\n0.68 0.65 2\n1.33 0.93 0\n",
      "0 1e-306 53\n1e-306 1e-306 36\n2e-306 1e-306 22\n",
    ] {
      refused = run_command("--max-condition 1e12", input: input)
      expect refused.exit_code != 0
      expect run_command("--max-condition 1e12 --at {time}", input: input) == refused
    }
  })
}

test "a time whose rate is beyond the range of floats is named, and prints no fit" with scenarios {
  time = each("-1000000", "1800000000", "1e+308")
  with_tool(() => {
    expect run_command("counts --at {time}") == stopped(
      3,
      "no fit: the times or rates are too large or too small to compute with: "
        + "--at {time} is too far from the run",
    )
  })
}

test "a Unix time is too far from a run whose clock starts near zero" with scenarios {
  with_tool(() => {
    expect run_command("--at 1800000000", input: late_run) == stopped(
      3,
      "no fit: the times or rates are too large or too small to compute with: "
        + "--at 1800000000 is too far from the run",
    )
  })
}
