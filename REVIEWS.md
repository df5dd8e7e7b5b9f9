# Reviews

## 2027-01-07, of commit 7f1db39

One bug was found.

### Bug: a half-life that's 10 errors from the truth, and a rate that's 24, with no warning

This is a short run at a high rate, and one more count two hours later, when the source is gone:

    printf '0 20 165510\n20 20 162722\n40 20 160310\n60 20 157804\n80 20 153986\n7200 600 327\n' |
      tmp/main --background 0.5

The counts were drawn from the program's own model, with the truth below. The last interval holds
only background: 327 counts where 300 are expected. The program exits with 0 and gives no warning or
remark. The deviance is 4.01 with 3 degrees of freedom, and no residual is over 1.35.

| | Truth | Printed | Errors away |
|-|-|-|-|
| initial rate | 50000 | 17201.9 ± 1380 | 24 |
| half-life | 153.1 | 402.259 ± 23.5 | 10.6 |
| dead time | 1e-4 | 6.15874e-05 ± 4.83e-06 | 8 |
| rate with `--at -120` | 86083 | 21153.3 ± 1920 | 34 |

**The right answer** is a warning that the errors may be far too small, or a refusal. NOTES.md's
rule 4 says "Where the model holds, the standard errors say how far the estimates really scatter, or
else the report warns me", and README.md calls them reliable while the rate and the half-life are
known to within 10%. These counts can't tell 402 s from 153 s: with the half-life held at 153.1 s,
the best deviance is 4.74, only 0.73 more. Change the last count to 300, or leave its line out, and
the program itself prints 89.9 ± 45.1 s, with the warning. As it is, the physicist would conclude
that it's another nuclide.

It isn't a rare draw. Each row below is 1,000 simulated runs, with a half-life of 153.1 s, a
background of 0.5/s, and a last count of 600 s at the time shown. A blank is 3,600 s long. With
`fit`, that hour is a further interval of the series, at 14,400 s.

| Rate, dead time | Intervals | Background | Fits with no warning | Of those, over 5 errors off |
|-|-|-|-|-|
| 5e4, 100 µs | 5 × 20 s, and 7,200 s | held | 82 | 82 |
| 5e4, 100 µs | the same | `--blank`, or `fit` | 117 | 117 |
| 1e6, 2 µs | 4 × 5 s, and 7,200 s | held | 177 | 177 |
| 1e6, 2 µs | the same | `--blank`, or `fit` | 214 | 214 |
| 2e4, 100 µs | 4 × 30 s, and 3,600 s | held | 95 | 79 |

It was seen only with a background, and with a run of under a half-life or so before the gap.

### For the owner to decide

README.md or NOTES.md names each of these, but they could hurt a user.

- **Should a very poor fit get a warning?** Cut the last digit from examples/barium-137m.txt, as a
  file cut short would, and the half-life reads 134.324 ± 0.148 s, not 153.2. Give that series as
  its own `--blank`, and it reads 44.0056 ± 0.124 s. Both exit with 0, and only the residuals and
  the deviance (74798 with 7 degrees of freedom, and 8606859 with 16) show it.
- **Should README.md say what "live time" means?** Only NOTES.md says that it's the time that the
  counter was on. Many instruments report it with the dead time taken off. With such figures, that
  example's 4 µs reads 0.378 ± 0.066 µs, with a good deviance and no warning.

### What was tried, and found right

- 30,000 random series against a separate search, cliff and information matrix, with each way of
  giving the background and random `--at` times. They had gaps, unequal intervals, saturation,
  spikes, a second nuclide and wrong held rates. No lesser peak was reported, no good fit was
  refused, and the estimates, errors and condition numbers of fits with no warning agreed.
- 40,000 odd series, with times from 1e-300 to 1e300 and counts up to 2^63 - 1. There was no panic,
  no NaN and no fit from too few intervals. `--at` the first start never changed a report.
- Odd numbers in fields and options, a repeated file, links, pipes, and the report as its own input.
- Series of 16,384 intervals that were good, steady, weak or saturated. The slowest took 15 s.

## 2027-01-07, a second review, of commit bba3814

One more bug was found. It's smaller than the one above, which is still open.

### Bug: after a blank with no counts, the background is 14 errors off, with no warning

This is a day's run on a counter with a low background, and a blank of ten minutes:

    echo '0 600 0' > blank.txt
    printf '%s 10800 %s\n' 0 641773 10800 207058 21600 66160 32400 21457 \
      43200 6974 54000 2216 64800 674 75600 252 | tmp/main --blank blank.txt

The counts were drawn from the program's own model, with a rate of 100/s, a half-life of 6,586 s, a
dead time of 100 µs and a background of 0.002/s. Such a blank expects 1.2 counts, and is empty 30%
of the time. The program prints a background of **7.9159e-06 ± 0.000138**, which is 14 errors from
the truth. It exits with 0, and gives no warning or remark. The other three estimates are fine.

**The right answer** is an error of about 0.001, or a warning, by NOTES.md's rule 4. Ten empty
minutes can't rule out 0.002/s: with the background held there, the deviance of the series and the
blank is 10.22, only 2.07 more than the fit's. The program itself gives ± 0.00142 with no blank
(`--background fit`), and ± 0.00104 if the blank has one count. README.md does call this error
"rough if it rests on only a few counts". But it's ten times too small, and the same bullet says
that empty intervals don't make the background look exactly known.

In 2,000 such runs, the background was over 5 errors off in 176. Ten of those had no warning or
remark. The rest said only that a parameter is at its bound, "so the standard errors are only a
guide". With 200/s and 8 intervals of 7,200 s, all 616 runs with an empty blank were that far off,
each with that remark.

### For the owner to decide

- **Should a second `--blank` be refused, or be added to the first?** With the blanks from before
  and after a run in two files, `--blank before.txt --blank after.txt` silently drops the first, and
  exits with 0. Split examples/tube-blank.txt that way, and the background reads 0.462 ± 0.031, not
  0.491 ± 0.021. The last value wins for `--at` and `--background` too, as is usual for options. But
  no page says so, and rule 8 says that every line of my blank counts.
- **Should a longer blank be able to get a fit refused?** Take ten intervals of 30 s, end to end,
  with the counts 187524, 171704, 157922, 145940, 134964, 125946, 117305, 110009, 103993 and 97889.
  With an hour's blank, `0 3600 7058824`, the half-life is 153.2 ± 4.05 s, with no warning and a
  condition number of 3.01e4. With an overnight one at the same rate, `0 57600 112941176`, it's
  refused: "the data can't tell the dead time from the background", at 1.085e6. Raise the limit, and
  the errors are the same as before. This keeps to README.md's condition number, and was seen only
  with a background of a quarter of the source's rate or more.
- **Should README.md say that a real counter scatters less than Poisson counts do?** With a
  non-paralyzable detector simulated event by event, and a rate times dead time of 5 at the start,
  the estimates scattered by 0.5 to 0.7 of their errors. The deviance averaged 2.8, with 7 degrees
  of freedom. The errors are on the safe side, and the spec asks for Poisson, but a poor fit is then
  harder to see in the deviance.

### What was tried, and found right

- The estimates against the truth, on 120,000 simulated series with even, gapped, doubling and
  random schedules, and each way of giving the background. Half had `--max-condition 1e12` and a
  random `--at`. No fit was less likely than the truth. The few that were over 5 errors off with no
  warning were like the two bugs, or had a blank of a few counts, or were rare draws.
- A short run and one late count, as in the first bug, but with no background: of 30,000 fits with
  no warning, one was over 5 errors off.
- The pair that's named, on 10,000 refusals, against a separate matrix with each parameter held in
  turn. There was no case where holding another parameter mended it and neither of the two helped.
- Decimal commas, thousands separators, quoted fields, semicolons, clock times and UTF-16. Each was
  rejected with its line. A Unix clock with `--at` gave the same numbers as a clock from zero.
- A day of one-second intervals that were good, weak, steady or only background: 39 s at worst. A
  million intervals took 32 s, or 81 s with a fitted background, and 330 MB.

## Since those reviews

The input of each bug now gets a warning, and so does a very poor fit. A second `--blank` is
refused, and README.md says that a long blank can raise the condition number.
