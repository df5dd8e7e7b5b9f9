// Reports with a background that's held, is fitted, or has a blank.
import server/scenarios { CommandResult, run_command, write_file }
import ./tool { blank_file, report_file, with_tool }

test "a held background gets a row of its own" with scenarios {
  with_tool(() => {
    stdout = """
      parameter        estimate  standard error  unit
      initial rate      2029.62            23.8  1/s
      half-life          152.34           0.641  s
      dead time     0.000110736        7.41e-06  s
      background            0.5            held  1/s

      The initial rate is the true rate at 0 s, without the background.
      The condition number is 211.7, and the limit is 1000000.
      The deviance is 7.88, with 9 degrees of freedom.

      start  live   count   expected  residual
          0   120  159517  159520.75     -0.01
        180   120   76772   76799.46     -0.10
        360   120   35438   35319.43      0.63
        540   120   15838   15899.86     -0.49
        720   120    7014    7102.30     -1.05
        900   120    3195    3176.35      0.33
       1080   120    1470    1436.18      0.89
       1260   120     705     667.16      1.45
       1440   120     311     327.76     -0.93
       1620   120     167     178.06     -0.84
       1800   120     114     112.05      0.18
       1980   120      72      82.95     -1.23

      """
    expect run_command("tube --background 0.5") == CommandResult { stdout }
  })
}

test "a background of zero gives the numbers that none does" with scenarios {
  zero = each("0", "-0", "0.0e5")
  with_tool(() => {
    stdout = report_file.utf8_lossy()
      .replace("\n\nThe initial", "\nbackground              0            held  1/s\n\nThe initial")
      .replace("at 0 s.", "at 0 s, without the background.")
    expect run_command("counts --background {zero}") == CommandResult { stdout }
  })
}

test "a held rate is printed in full" with scenarios {
  with_tool(() => {
    expect run_command("tube --background 0.51234567890123").stdout.contains(" 0.51234567890123 ")
  })
}

test "a fitted background has an error, and takes a degree of freedom" with scenarios {
  with_tool(() => {
    stdout = """
      parameter      estimate  standard error  unit
      initial rate    2019.75            25.6  1/s
      half-life       152.671            0.72  s
      dead time     0.0001079        7.94e-06  s
      background     0.447034          0.0516  1/s

      The initial rate is the true rate at 0 s, without the background.
      The condition number is 255.7, and the limit is 1000000.
      The deviance is 6.88, with 8 degrees of freedom.

      start  live   count   expected  residual
          0   120  159517  159540.84     -0.06
        180   120   76772   76754.14      0.06
        360   120   35438   35316.89      0.64
        540   120   15838   15915.26     -0.61
        720   120    7014    7116.61     -1.22
        900   120    3195    3184.41      0.19
       1080   120    1470    1438.59      0.83
       1260   120     705     665.75      1.51
       1440   120     311     324.07     -0.73
       1620   120     167     173.09     -0.47
       1800   120     114     106.40      0.73
       1980   120      72      76.94     -0.57

      """
    expect run_command("tube --background fit") == CommandResult { stdout }
  })
}

test "a blank joins the fit, and has a table of its own" with scenarios {
  with_tool(() => {
    write_file(
      "run.txt",
      "0 120 159517\n180 120 76772\n360 120 35438\n540 120 15838\n720 120 7014\n",
    )
    write_file(
      "blank.txt",
      "# before and after the run\nstart live count\n0 600 309\n4000 300 141\n",
    )
    stdout = """
      parameter        estimate  standard error  unit
      initial rate      2056.86              34  1/s
      half-life         151.432               1  s
      dead time     0.000118303        9.87e-06  s
      background       0.499878          0.0236  1/s

      The initial rate is the true rate at 0 s, without the background.
      The condition number is 346.6, and the limit is 1000000.
      The deviance is 1.69, with 3 degrees of freedom.

      start  live   count   expected  residual
          0   120  159517  159477.64      0.10
        180   120   76772   76910.28     -0.50
        360   120   35438   35307.69      0.69
        540   120   15838   15838.72     -0.01
        720   120    7014    7044.81     -0.37

      blank  live  count  expected  residual
          0   600    309    299.91      0.52
       4000   300    141    149.95     -0.74

      """
    expect run_command("run.txt --blank blank.txt") == CommandResult { stdout }
  })
}

test "three intervals and a blank are fitted, with no degrees of freedom" with scenarios {
  with_tool(() => {
    write_file("blank.txt", "0 600 1500\n")
    stdout = """
      parameter        estimate  standard error  unit
      initial rate      34876.2             460  1/s
      half-life         151.644            1.11  s
      dead time     7.18162e-06        4.09e-07  s
      background        2.50004          0.0646  1/s

      The initial rate is the true rate at 0 s, without the background.
      The condition number is 1455, and the limit is 1000000.
      The deviance is 0.00, with 0 degrees of freedom.

      start  live    count    expected  residual
          0    60  1500000  1500000.00      0.00
        150    60   830000   830000.00      0.00
        300    60   440000   440000.00      0.00

      blank  live  count  expected  residual
          0   600   1500   1500.00      0.00

      """
    expect run_command("--blank blank.txt", input: "0 60 1500000\n150 60 830000\n300 60 440000\n")
      == CommandResult { stdout }
  })
}

test "counts that call for a negative background get zero, with a remark" with scenarios {
  input = """
    0 100 164588
    150 100 26248
    300 100 4141
    450 100 646
    600 100 102
    750 100 10
    900 100 2
    1050 100 0
    1200 100 0
    1350 100 0
    """
  with_tool(() => {
    write_file("blank.txt", "0 1000 0\n")
    stdout = """
      parameter        estimate  standard error  unit
      initial rate      2942.79            71.3  1/s
      half-life         56.0098           0.422  s
      dead time     1.35571e-05         1.1e-05  s
      background              0        0.000661  1/s

      The initial rate is the true rate at 0 s, without the background.
      The background is at its bound of zero, so the standard errors are only a guide.
      The condition number is 709.2, and the limit is 1000000.
      The deviance is 3.56, with 7 degrees of freedom.

      start  live   count   expected  residual
          0   100  164588  164584.99      0.01
        150   100   26248   26270.36     -0.14
        300   100    4141    4118.56      0.35
        450   100     646     643.85      0.08
        600   100     102     100.61      0.14
        750   100      10      15.72     -1.55
        900   100       2       2.46     -0.30
       1050   100       0       0.38     -0.88
       1200   100       0       0.06     -0.35
       1350   100       0       0.01     -0.14

      blank  live  count  expected  residual
          0  1000      0      0.00      0.00

      """
    expect run_command("--background fit --blank blank.txt", input: input)
      == CommandResult { stdout }
  })
}

test "README.md's example of a blank is right" with scenarios {
  with_tool(() => {
    write_file("blank", blank_file)
    stdout = run_command("tube --blank blank").stdout
    expect stdout.contains("dead time     0.000110287         7.5e-06  s\n")
    expect stdout.contains("background       0.491441          0.0214  1/s\n")
  })
}
