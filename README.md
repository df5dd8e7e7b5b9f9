# deadtime

A radiation detector is blind for a moment after each count, so it undercounts at high rates. That
moment is its dead time. If you count a short-lived source again and again as it decays, this
command works out the dead time from those counts, together with the source's half-life and its
initial rate. You can then check the dead time against the detector's specification, and the
half-life against the nuclide's.

It fits all three at once by Poisson likelihood, and prints each with its standard error. It warns
you of errors that may mislead, and it refuses to fit if the counts can't tell two of the three
apart. Its rules for accepting input, refusing a fit and warning you are proved, but the numbers
themselves are only tested, as [the last section](#whats-proved-and-whats-tested) explains.

## A first run

From the top of this project, build the command with the Stet toolchain, and run it on an example:

    stet build -o tmp/deadtime
    tmp/deadtime examples/barium-137m.txt

The second command prints this:

    parameter        estimate  standard error  unit
    initial rate      49945.8             147  1/s
    half-life         153.214           0.185  s
    dead time     3.97024e-06        7.25e-08  s

    The initial rate is the true rate at 0 s.
    The condition number is 286.5, and the limit is 1000000.
    The deviance is 6.32, with 7 degrees of freedom.

    start  live    count    expected  residual
        0    60  2233931  2234399.51     -0.31
       90    60  1566118  1564814.31      1.04
      180    60  1077832  1078996.51     -1.12
      270    60   736413   735774.91      0.74
      360    60   497423   497836.04     -0.59
      450    60   334661   335039.91     -0.65
      540    60   225348   224656.27      1.46
      630    60   150150   150268.09     -0.30
      720    60   100183   100344.32     -0.51
      810    60    67003    66932.14      0.27

So the half-life is 153.2 ± 0.2 s, and the dead time is 3.97 ± 0.07 µs. The initial rate is the
source's true rate at the start of the first interval, wherever the clock's zero is.

The lines below the estimates say how far to trust them. Any warning would be there, and this fit
has none. The condition number is high when the parameters are hard to tell apart. The deviance
measures how far the counts are from the fitted ones, and should be near the degrees of freedom. The
last table has a residual for each interval, and most of those should lie between -2 and 2.

## The input

The input has a line for each interval that you counted. The example's file begins like this:

    # Simulated: 50,000 counts a second at first, a half-life of 153.1 s and a dead time of 4 us.
    start  live  count
    0      60    2233931
    90     60    1566118

Each line has a start time, a live time and a count, separated by spaces, tabs or commas. Both
times are in seconds. A `#` begins a comment, and a header of `start live count` is allowed.

**The live time is the time that the counter was switched on, with no dead time taken off.** An
interval runs from its start to its start plus its live time. Many instruments report a "live time"
that has the dead time taken off already. Don't use that figure, or the fit will find little or no
dead time, and may not warn you.

Intervals must be in order and must not overlap, but they may have gaps between them. A live time
must be above zero, and a count can't be negative. If a line breaks a rule, the command names that
line and fits nothing. With no file, or with `-`, it reads standard input.

## When there's no fit

Counts that never fall, for example, can't show a dead time, and the command says so:

    $ printf '0 10 500\n10 10 500\n20 10 500\n' | tmp/deadtime
    deadtime: no fit: the data can't tell the initial rate from the dead time: the condition number is infinite, and the limit is 1000000

A fit is refused if its condition number is over the limit. Counting for several half-lives usually
mends that. The limit is 1e6, and `--max-condition N` sets another, from 1 to 1e12.

| Exit code | Meaning |
|-|-|
| 0 | A fit was printed, with or without warnings. |
| 1 | A line was rejected, or the series or the blank is empty. |
| 2 | An option is bad, or a file can't be read. |
| 3 | The fit was refused. |
| 4 | The report couldn't be written. |
| 141 | The output's pipe was closed, as by `head`. There's no message. |

If you repeat an option other than `--blank`, its last value is used.

## Allowing for the background

A detector counts something with no source near it. Ignoring that spoils a fit, and the deviance
doesn't always show it. There are three ways to allow for it:

| Option | What it does | When to choose it |
|-|-|-|
| `--blank FILE` | Fits the background, helped by intervals counted with no source | Whenever you have a blank. The errors then include its uncertainty, and the run needn't reach the background |
| `--background fit` | Fits it from the series alone | You have no blank, or the background may have changed since, and the run goes on until the counts level off |
| `--background RATE` | Holds it at a true rate per second, of zero or more | You know it far better than this run could tell it. The errors take it as exact |

A blank is a count with no source. It has the form and rules of a series, on its own clock. It has
to be a file, not `-`, and can't go with a held rate. A second `--blank` is a bad option, so put the
blanks from before and after a run in one file.

    tmp/deadtime examples/barium-137m-tube.txt --blank examples/tube-blank.txt

That prints the following, with ten more residuals. Without the option, the dead time reads 73 µs.

    parameter        estimate  standard error  unit
    initial rate      2028.05            24.1  1/s
    half-life         152.392           0.655  s
    dead time     0.000110287         7.5e-06  s
    background       0.491441          0.0214  1/s

    The initial rate is the true rate at 0 s, without the background.
    The condition number is 219.1, and the limit is 1000000.
    The deviance is 8.54, with 10 degrees of freedom.

    start  live   count   expected  residual
        0   120  159517  159523.93     -0.02
      180   120   76772   76792.30     -0.07

    blank  live  count  expected  residual
        0   600    309    294.85      0.82
     4000   300    141    147.42     -0.53

A fit is refused if a cliff explains the counts as well. A cliff is a level rate that drops at once
to the background, or to nothing if there's none. The background with no source counts as one too.

## The rate at another time

`--at TIME` gives the rate at the end of an irradiation, say, or at the time on a certificate. TIME
is in seconds on the series' own clock, and may be before, during or after the run. If the first
example's source was drawn two minutes before counting began:

    tmp/deadtime examples/barium-137m.txt --at -120

That begins as follows. The rest of the report is as it is without the option.

    parameter        estimate  standard error  unit
    initial rate      85955.1             308  1/s
    half-life         153.214           0.185  s
    dead time     3.97024e-06        7.25e-08  s

    The initial rate is the true rate at -120 s.

The row has the source's true rate then, by the fitted half-life and without any background. Its
error is to first order, and includes the half-life's error and the correlation of the two. It works
with each way of giving the background, and a blank's clock plays no part.

The report warns you if that rate is uncertain by over 10%. A fit that's warned of without `--at`
keeps its warning, even at a time where the rate looks precise. About 1,000 half-lives from the run,
the rate is too large or too small to compute with, and the command refuses with exit code 3.

## Warnings

Warnings come just above the condition number, one to a line. They change no number, and the exit
code stays 0.

Three warnings doubt the whole fit, and end with "so the standard errors may all be far too small".
The report prints only the first of them that applies, and then no other warning.

1. **"The model fits the counts poorly."** You get this if the deviance is over 2n + 20, where n is
   the number of degrees of freedom.
2. **"The initial rate or the half-life is uncertain by over 10%."** You get this if the standard
   error of the half-life, or of the rate at the first start, is over a tenth of its estimate. If
   `--at` gives another time, the warning names the first start, as in "The rate at 0 s or the
   half-life".
3. **"A half-life 5 errors away fits nearly as well."** You get this if a half-life five standard
   errors above or below the estimate fits nearly as well.

Two more warnings each doubt just one error. If none of those three applies, the report prints each
of these that does, in this order.

4. **"A background 5 errors higher fits nearly as well."** You get this if the background was
   fitted, and one that's five standard errors higher fits nearly as well.
5. **"The rate at 900 s is uncertain by over 10%."** You get this if the standard error of the rate
   at the time that `--at` gives is over a tenth of that rate.

A value fits "nearly as well" if the deviance rises by less than 8 when the parameter is held at
that value, and the other fitted ones are refitted within their bounds.

### A report with no warning can still mislead

- Damage or a wrong model passes if the deviance stays within its limit. With 1,500 taken off the
  first example's last count, the half-life moves by 2.7 errors and there's no warning. A long
  series may scatter 1.4 times as much as it should, and a fit with no degrees of freedom can match
  wrong counts exactly. So look at the residuals too.
- At a high load, when the detector is dead for much of the time, a real counter scatters less than
  Poisson counts do. The errors are then on the safe side, but the deviance is low, so a poor fit is
  harder to see.
- Some mistakes hardly raise the deviance, such as a wrong held background, or live times that an
  instrument has already corrected for dead time.
- Only those two half-lives and that one background are tried. A good fit that's nearer or further
  off isn't looked for, nor is another rate or dead time, or a lower background.
- The refit climbs from the peaks that the search found, so it can miss a fit that lies elsewhere.
- Even where the model holds, a rare draw can look like another source. A few stray counts in a late
  interval, after a short run and a long gap, can put the half-life far more than 5 errors off.

## What the numbers mean

**The model.** The source's true rate halves with each half-life, and any background adds a constant
to it. The detector is taken to be non-paralyzable, so of a total rate r it sees r / (1 + r × dead
time), in a blank too. That's integrated exactly over each interval.

**Standard errors** come from the inverse of the expected (Fisher) information matrix. They describe
only the top of the likelihood's peak. Where a warning doubts them all, the truth can be many errors
away, even from a dead time that looks precise. Even a steady source can get such a fit. Collect
more counts, for longer.

Empty intervals could make a fitted background look exactly known. So the matrix and its units take
it as at least one count in the total live time, with any blank's. Its error can still be ten times
too small if it rests on only a few counts, which is what its warning is for.

**The condition number** is that matrix's largest eigenvalue over its smallest. The rate and the
half-life are in units of their estimates, and the dead time is in units of the mean time between
counts at the start, background included. A held background has no row in the matrix. A fitted one's
unit gives it the same diagonal entry as the initial rate. A refusal names the two parameters whose
effects on the counts are most alike. In the number and in that pair, the rate is the one at the
first start, even with `--at`.

The number takes no account of how many counts there are, so a fit that passes can still be
imprecise. A long blank on a high background can raise it, even past the limit, though the errors
are no worse. If so, raise `--max-condition`.

**Residuals** are deviance residuals, and are roughly standard normal if the model holds and the
counts aren't tiny. The deviance is the sum of their squares, a blank's included. If it's far above
the degrees of freedom, the model doesn't describe the data, and the standard errors are too small.

## What's proved and what's tested

What's proved holds for every input, and `stet prove` checks it. What's tested holds for the inputs
that `stet test --scripts` tries.

The proofs cover which input is accepted, which numbers reach the report, when a fit is refused, and
which warnings it may get. They don't show that the numbers are right, or that a series with a good
fit gets one. Those are only tested, as the last list says.

**These are proved,** for every run that ends without a panic (a crash):

- **Reading.** Every data line becomes an interval, unchanged and in order, and nothing else does.
  The input is rejected exactly when it has a bad line, and the first one is named.
  [src/format.stet](src/format.stet) says what a bad line is, and leaves the meaning of a number to
  the standard library. Parsing never panics.
- **Intervals.** One is accepted exactly when its live time is above zero, its count isn't negative,
  its end is finite, it starts after the previous one starts, and it doesn't overlap that one by
  more than rounding (1e-15 of the times, which is about 2 µs on a Unix clock, however short the
  intervals are).
- **Blanks.** A blank is read by the same rules, and all of it is handed to the fit and the report.
  If it's empty or has a bad line, the command exits with 1 and names the file and any first bad
  line. A bad series is reported first.
- **Held backgrounds.** A fit's background is exactly the rate that was read from the option.
- **Fits.** The estimates are those that the search ended on. The standard errors and the condition
  number follow from the eigenvalues and eigenvectors that were computed for those estimates. A
  condition number of 1e14 or more counts as infinite.
- **The chosen time.** The rate that's handed to the report is the fitted source's at the time read
  from `--at`, or else at the first start. Its error is the first-order one, from the same matrix.
  The time changes nothing else in the fit, nor the words in which a series is refused. The first
  start gives the fit's own rate and error. Any other time is refused exactly when its rate or error
  is too large or too small to compute with.
- **Refusals.** "Every count is zero" is the reason exactly when that's so of the series. A
  condition number that's refused is over the limit, and is the one where the search ended. For that
  refusal, and for "no peak", the pair is the two fitted parameters that are most alike there. "No
  peak" is said only if the search reports none, and "too large or too small" only if an estimate or
  an error is out of range or no matrix was computed.
- **Warnings.** A fit whose computed deviance is over its limit, or whose half-life or rate (at the
  first start or the chosen time) is uncertain by over 10%, always gets a warning. The warnings for
  those are chosen only when they're true, and all come in the order above. Choosing them never
  panics, unless the stack runs out.
- **The command.** It fits the input with the limit, the background and the time that were read from
  the command line. Once it has read the input, it exits with 0 only after printing that fit's
  report and nothing else. A rejected line exits with 1, and a refused fit or time with 3, with
  nothing on standard output.

**These are checked on every run,** with a proof that no fit can skip the check:

- The dead time and the background are zero or more. The half-life, the rate and the standard errors
  are positive, at a chosen time too. All are finite.
- The computed condition number is within the limit, however the background is given.
- The fit is more likely than the best cliff that was found, by over 1e-6 in the log-likelihood.
- A warning that another half-life or background fits nearly as well rests on a source that was
  found with that value, within the bounds, and with a computed deviance that's less than 8 higher.

**These are only tested:**

- **The likelihood.** The expected counts, their derivatives and the likelihood are tested against
  textbook formulas. That includes the use of a held rate, and of every interval of a blank.
- **The search.** That it finds a peak, and the highest one, is tested against a grid of sources. It
  covers true rates of up to e^256 times the observed one, and can miss a peak that's narrow, is
  further out, or all but ties with another. With a background, the tests check only that the peak
  is as likely as the truth, and the search can fall slightly short of the highest one.
- **The best cliff.** Finding it is tested against grids, and cases worked by hand. So is counting
  the background with no source as a cliff.
- **The information matrix.** It and its eigenvalues and eigenvectors decide the standard errors,
  the condition number and a refusal's pair. Those are tested against a separate reference, and the
  errors also against the scatter of simulated experiments. So are the rate at a chosen time and its
  error.
- **The refits.** That a half-life or background that fits nearly as well is found is tested against
  a separate search.
- **Errors with no warning.** That they cover the truth is tested on weak data, on short runs with a
  long gap, and on blanks with few counts or none.
- **Options, files and printing.** Reading the options' values and the files is tested through the
  whole command, and so is refusing a second blank. The messages and the report are tested by
  reading them back. That includes the printed time, rate and error, the degrees of freedom, the
  words of each warning, that each line of a blank gets a residual, and that `--at` changes no
  residual.
