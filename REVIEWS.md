# Reviews

## 2027-01-07, of commit 7f1db39

One bug was found.

### Bug: a half-life that's 10 errors from the truth, and a rate that's 24, with no warning

This is a short run at a high rate, and one more count two hours later, when the source is gone:

    printf '0 20 165510\n20 20 162722\n40 20 160310\n60 20 157804\n80 20 153986\n7200 600 327\n' |
      tmp/main --background 0.5

The counts were drawn from the program's own model, with the truth below. The last interval holds
only background: 327 counts where 300 are expected. The program exits with 0 and gives no warning or
remark. The deviance is 4.01 with 3 degrees of freedom, and no residual is over 1.35.

| | Truth | Printed | Errors away |
|-|-|-|-|
| initial rate | 50000 | 17201.9 ± 1380 | 24 |
| half-life | 153.1 | 402.259 ± 23.5 | 10.6 |
| dead time | 1e-4 | 6.15874e-05 ± 4.83e-06 | 8 |
| rate with `--at -120` | 86083 | 21153.3 ± 1920 | 34 |

**The right answer** is a warning that the errors may be far too small, or a refusal. NOTES.md's
rule 4 says "Where the model holds, the standard errors say how far the estimates really scatter, or
else the report warns me", and README.md calls them reliable while the rate and the half-life are
known to within 10%. These counts can't tell 402 s from 153 s: with the half-life held at 153.1 s,
the best deviance is 4.74, only 0.73 more. Change the last count to 300, or leave its line out, and
the program itself prints 89.9 ± 45.1 s, with the warning. As it is, the physicist would conclude
that it's another nuclide.

It isn't a rare draw. Each row below is 1,000 simulated runs, with a half-life of 153.1 s, a
background of 0.5/s, and a last count of 600 s at the time shown. A blank is 3,600 s long. With
`fit`, that hour is a further interval of the series, at 14,400 s.

| Rate, dead time | Intervals | Background | Fits with no warning | Of those, over 5 errors off |
|-|-|-|-|-|
| 5e4, 100 µs | 5 × 20 s, and 7,200 s | held | 82 | 82 |
| 5e4, 100 µs | the same | `--blank`, or `fit` | 117 | 117 |
| 1e6, 2 µs | 4 × 5 s, and 7,200 s | held | 177 | 177 |
| 1e6, 2 µs | the same | `--blank`, or `fit` | 214 | 214 |
| 2e4, 100 µs | 4 × 30 s, and 3,600 s | held | 95 | 79 |

It was seen only with a background, and with a run of under a half-life or so before the gap.

### For the owner to decide

README.md or NOTES.md names each of these, but they could hurt a user.

- **Should a very poor fit get a warning?** Cut the last digit from examples/barium-137m.txt, as a
  file cut short would, and the half-life reads 134.324 ± 0.148 s, not 153.2. Give that series as
  its own `--blank`, and it reads 44.0056 ± 0.124 s. Both exit with 0, and only the residuals and
  the deviance (74798 with 7 degrees of freedom, and 8606859 with 16) show it.
- **Should README.md say what "live time" means?** Only NOTES.md says that it's the time that the
  counter was on. Many instruments report it with the dead time taken off. With such figures, that
  example's 4 µs reads 0.378 ± 0.066 µs, with a good deviance and no warning.

### What was tried, and found right

- 30,000 random series against a separate search, cliff and information matrix, with each way of
  giving the background and random `--at` times. They had gaps, unequal intervals, saturation,
  spikes, a second nuclide and wrong held rates. No lesser peak was reported, no good fit was
  refused, and the estimates, errors and condition numbers of fits with no warning agreed.
- 40,000 odd series, with times from 1e-300 to 1e300 and counts up to 2^63 - 1. There was no panic,
  no NaN and no fit from too few intervals. `--at` the first start never changed a report.
- Odd numbers in fields and options, a repeated file, links, pipes, and the report as its own input.
- Series of 16,384 intervals that were good, steady, weak or saturated. The slowest took 15 s.
