// Whole reports with each warning. ../warning.tests tests when each one is given.
import server/scenarios { CommandResult, run_command, write_file }
import ./tool { counts, with_tool }

fn barium_ending_in(count: Int) -> Text { counts.replace(" 67003", " {count}") }

test "a series whose last digit is cut off is warned of" with scenarios {
  with_tool(() => {
    stdout = """
      parameter       estimate  standard error  unit
      initial rate     66361.1             195  1/s
      half-life        134.324           0.148  s
      dead time     9.6927e-06        5.83e-08  s

      The initial rate is the true rate at 0 s.
      The model fits the counts poorly, so the standard errors may all be far too small.
      The condition number is 225, and the limit is 1000000.
      The deviance is 74798.23, with 7 degrees of freedom.

      start  live    count    expected  residual
          0    60  2233931  2200659.16     22.37
         90    60  1566118  1594496.91    -22.54
        180    60  1077832  1108750.50    -29.50
        270    60   736413   746826.24    -12.08
        360    60   497423   491551.27      8.36
        450    60   334661   318396.31     28.58
        540    60   225348   204038.27     46.39
        630    60   150150   129839.21     54.99
        720    60   100183    82249.31     60.44
        810    60     6700    51951.83   -251.11

      """
    expect run_command("", input: barium_ending_in(6700)) == CommandResult { stdout }
  })
}

// With 7 degrees of freedom the limit is 2 * 7 + 20, and not 2 * (7 + 20).
test "a deviance of 47 with 7 degrees of freedom is warned of" with scenarios {
  with_tool(() => {
    stdout = """
      parameter        estimate  standard error  unit
      initial rate      50395.6             149  1/s
      half-life          152.55           0.183  s
      dead time     4.17247e-06         7.2e-08  s

      The initial rate is the true rate at 0 s.
      The model fits the counts poorly, so the standard errors may all be far too small.
      The condition number is 283.6, and the limit is 1000000.
      The deviance is 47.09, with 7 degrees of freedom.

      start  live    count    expected  residual
          0    60  2233931  2233400.22      0.36
         90    60  1566118  1565777.65      0.27
        180    60  1077832  1079902.76     -1.99
        270    60   736413   736095.12      0.37
        360    60   497423   497627.84     -0.29
        450    60   334661   334510.31      0.26
        540    60   225348   223993.38      2.86
        630    60   150150   149598.29      1.43
        720    60   100183    99736.97      1.41
        810    60    65000    66416.46     -5.52

      """
    expect run_command("", input: barium_ending_in(65000)) == CommandResult { stdout }
  })
}

test "a deviance that's high, but within its limit, isn't warned of" with scenarios {
  with_tool(() => {
    stdout = """
      parameter        estimate  standard error  unit
      initial rate      50282.1             148  1/s
      half-life         152.716           0.183  s
      dead time     4.12177e-06        7.21e-08  s

      The initial rate is the true rate at 0 s.
      The condition number is 284.3, and the limit is 1000000.
      The deviance is 28.30, with 7 degrees of freedom.

      start  live    count    expected  residual
          0    60  2233931  2233651.88      0.19
         90    60  1566118  1565535.58      0.47
        180    60  1077832  1079674.70     -1.77
        270    60   736413   736014.44      0.46
        360    60   497423   497680.13     -0.36
        450    60   334661   334643.44      0.03
        540    60   225348   224159.98      2.51
        630    60   150150   149766.55      0.99
        720    60   100183    99889.45      0.93
        810    60    65503    66545.85     -4.05

      """
    expect run_command("", input: barium_ending_in(65503)) == CommandResult { stdout }
  })
}

const short_run = "0 20 165510\n20 20 162722\n40 20 160310\n60 20 157804\n80 20 153986\n"

// The counts were drawn with a half-life of 153.1 s. The last is only background.
test "a half-life that rests on one late count is warned of" with scenarios {
  with_tool(() => {
    stdout = """
      parameter        estimate  standard error  unit
      initial rate      17201.9        1.38e+03  1/s
      half-life         402.259            23.5  s
      dead time     6.15874e-05        4.83e-06  s
      background            0.5            held  1/s

      The initial rate is the true rate at 0 s, without the background.
      A half-life 5 errors away fits nearly as well, so the standard errors may all be far too small.
      The condition number is 1.008e+04, and the limit is 1000000.
      The deviance is 4.01, with 3 degrees of freedom.

      start  live   count   expected  residual
          0    20  165510  165659.87     -0.37
         20    20  162722  162862.60     -0.35
         40    20  160310  160065.04      0.61
         60    20  157804  157268.85      1.35
         80    20  153986  154475.70     -1.25
       7200   600     327     326.31      0.04

      """
    expect run_command("--background 0.5", input: "{short_run}7200 600 327\n")
      == CommandResult { stdout }

    input = "{short_run}7200 600 340\n"
    write_file("blank.txt", "0 3600 1800\n")
    for result in [
      run_command("--blank blank.txt", input: input),
      run_command("--background fit", input: "{input}14400 3600 1800\n"),
    ] {
      expect result.exit_code == 0
      expect result.stdout.contains("background.\n{stdout.lines()[7]}\nThe condition number")
    }
  })
}

test "the same run is only called loose if its late count is just the background" with scenarios {
  with_tool(() => {
    stdout = """
      parameter       estimate  standard error  unit
      initial rate      104963        7.47e+04  1/s
      half-life        89.8836            45.1  s
      dead time     0.00011067         7.1e-06  s
      background           0.5            held  1/s

      The initial rate is the true rate at 0 s, without the background.
      The initial rate or the half-life is uncertain by over 10%, so the standard errors may all be far too small.
      The condition number is 5.736e+05, and the limit is 1000000.
      The deviance is 1.74, with 3 degrees of freedom.

      start  live   count   expected  residual
          0    20  165510  165331.74      0.44
         20    20  162722  163017.61     -0.73
         40    20  160310  160398.28     -0.22
         60    20  157804  157446.74      0.90
         80    20  153986  154137.63     -0.39
       7200   600     300     299.98      0.00

      """
    expect run_command("--background 0.5", input: "{short_run}7200 600 300\n")
      == CommandResult { stdout }
  })
}

// These were drawn with a background of 0.002 a second.
const days_run = """
  0 10800 641773
  10800 10800 207058
  21600 10800 66160
  32400 10800 21457
  43200 10800 6974
  54000 10800 2216
  64800 10800 674
  75600 10800 252
  """

test "a background that an empty blank makes look too well known is warned of" with scenarios {
  with_tool(() => {
    write_file("blank.txt", "0 600 0\n")
    stdout = """
      parameter        estimate  standard error  unit
      initial rate      99.5581           0.757  1/s
      half-life         6600.45              17  s
      dead time     2.89349e-05        0.000103  s
      background     7.9159e-06        0.000138  1/s

      The initial rate is the true rate at 0 s, without the background.
      A background 5 errors higher fits nearly as well, so its standard error is too small.
      The condition number is 417.9, and the limit is 1000000.
      The deviance is 8.15, with 5 degrees of freedom.

      start   live   count   expected  residual
          0  10800  641773  641839.17     -0.08
      10800  10800  207058  206740.25      0.70
      21600  10800   66160   66534.13     -1.45
      32400  10800   21457   21406.34      0.35
      43200  10800    6974    6886.58      1.05
      54000  10800    2216    2215.44      0.01
      64800  10800     674     712.75     -1.46
      75600  10800     252     229.34      1.47

      blank  live  count  expected  residual
          0   600      0      0.00     -0.10

      """
    expect run_command("--blank blank.txt", input: days_run) == CommandResult { stdout }
  })
}

test "a warning names the first start, if the rate that's loose isn't the table's" with scenarios {
  input = """
    0 2 976
    150 2 953
    300 2 911
    450 2 838
    600 2 725
    750 2 572
    900 2 404
    1050 2 256
    1200 2 148
    1350 2 81
    1500 2 43
    1650 2 22
    """
  with_tool(() => {
    stdout = """
      parameter       estimate  standard error  unit
      initial rate     340.316            17.8  1/s
      half-life        152.997            5.55  s
      dead time     0.00200025        4.61e-05  s

      The initial rate is the true rate at 900 s.
      The rate at 0 s or the half-life is uncertain by over 10%, so the standard errors may all be far too small.
      The condition number is 607.8, and the limit is 1000000.
      The deviance is 0.00, with 9 degrees of freedom.

      start  live  count  expected  residual
          0     2    976    975.47      0.02
        150     2    953    952.84      0.01
        300     2    911    911.15      0.00
        450     2    838    838.73     -0.03
        600     2    725    725.03      0.00
        750     2    572    572.03      0.00
        900     2    404    403.87      0.01
       1050     2    256    255.62      0.02
       1200     2    148    148.25     -0.02
       1350     2     81     81.06     -0.01
       1500     2     43     42.80      0.03
       1650     2     22     22.16     -0.03

      """
    expect run_command("--at 900", input: input) == CommandResult { stdout }
    expect run_command("--at 0", input: input).stdout
      .contains("\nThe initial rate or the half-life is")
  })
}

test "a rate that's loose only at the chosen time casts no doubt on the other errors"
    with scenarios {
  with_tool(() => {
    write_file("blank.txt", "0 600 0\n")
    stdout = """
      parameter        estimate  standard error  unit
      initial rate  1.56428e-21        2.01e-22  1/s
      half-life         6600.45              17  s
      dead time     2.89349e-05        0.000103  s
      background     7.9159e-06        0.000138  1/s

      The initial rate is the true rate at 500000 s, without the background.
      A background 5 errors higher fits nearly as well, so its standard error is too small.
      The rate at 500000 s is uncertain by over 10%, so its standard error is only a guide.
      The condition number is 417.9, and the limit is 1000000.
      The deviance is 8.15, with 5 degrees of freedom.

      start   live   count   expected  residual
          0  10800  641773  641839.17     -0.08
      10800  10800  207058  206740.25      0.70
      21600  10800   66160   66534.13     -1.45
      32400  10800   21457   21406.34      0.35
      43200  10800    6974    6886.58      1.05
      54000  10800    2216    2215.44      0.01
      64800  10800     674     712.75     -1.46
      75600  10800     252     229.34      1.47

      blank  live  count  expected  residual
          0   600      0      0.00     -0.10

      """
    expect run_command("--blank blank.txt --at 500000", input: days_run) == CommandResult { stdout }
  })
}
