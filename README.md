# deadtime

Fits the initial rate, the half-life and the detector's dead time together to the counts from a
decaying source, by Poisson likelihood. It prints the estimates, their standard errors and a
residual for each interval, or refuses if the data can't tell two of the parameters apart. It warns
you of errors that may mislead. It can also allow for a constant background, and give the rate at a
time that you choose.

## Running it

    stet build -o tmp/deadtime
    tmp/deadtime examples/barium-137m.txt

That prints the following, with [seven more residuals](examples/barium-137m.out).

    parameter        estimate  standard error  unit
    initial rate      49945.8             147  1/s
    half-life         153.214           0.185  s
    dead time     3.97024e-06        7.25e-08  s

    The initial rate is the true rate at 0 s.
    The condition number is 286.5, and the limit is 1000000.
    The deviance is 6.32, with 7 degrees of freedom.

    start  live    count    expected  residual
        0    60  2233931  2234399.51     -0.31
       90    60  1566118  1564814.31      1.04
      180    60  1077832  1078996.51     -1.12

Each line of the input has a start time, a live time (both in seconds) and a count, separated by
blanks or commas. `#` begins a comment, and a header of `start live count` is allowed. Intervals
must be in order and not overlap, and may have gaps between them. With no file, or `-`, it reads
standard input:

    $ printf '0 10 500\n10 10 500\n20 10 500\n' | tmp/deadtime
    deadtime: no fit: the data can't tell the initial rate from the dead time: the condition number is infinite, and the limit is 1000000

`--max-condition N` sets the limit on the condition number, from 1 to 1e12. If an option other than
`--blank` is repeated, its last value is used.

The exit code is 0 for a fit, 1 for a rejected line or an empty series or blank, 2 for a bad option
or an unreadable file, 3 for a refused fit and 4 if the report couldn't be written. A closed pipe,
as with `| head`, ends it quietly with 141.

## Allowing for the background

A detector counts something with no source near it. Ignoring that spoils a fit, and the deviance
doesn't always show it. There are three ways to allow for it:

| Option | What it does | When to choose it |
|-|-|-|
| `--blank FILE` | Fits the background, helped by intervals counted with no source | Whenever you have a blank. The errors then include its uncertainty, and the run needn't reach the background |
| `--background fit` | Fits it from the series alone | You have no blank, or the background may have changed since, and the run goes on until the counts level off |
| `--background RATE` | Holds it at a true rate per second, of zero or more | You know it far better than this run could tell it. The errors take it as exact |

A blank has the form and rules of a series, on its own clock. It has to be a file, not `-`, and
can't go with a held rate. A second `--blank` is a bad option, so put the blanks from before and
after a run in one file.

    tmp/deadtime examples/barium-137m-tube.txt --blank examples/tube-blank.txt

That prints the following, with ten more residuals. Without the option, the dead time reads 73 µs.

    parameter        estimate  standard error  unit
    initial rate      2028.05            24.1  1/s
    half-life         152.392           0.655  s
    dead time     0.000110287         7.5e-06  s
    background       0.491441          0.0214  1/s

    The initial rate is the true rate at 0 s, without the background.
    The condition number is 219.1, and the limit is 1000000.
    The deviance is 8.54, with 10 degrees of freedom.

    start  live   count   expected  residual
        0   120  159517  159523.93     -0.02
      180   120   76772   76792.30     -0.07

    blank  live  count  expected  residual
        0   600    309    294.85      0.82
     4000   300    141    147.42     -0.53

A fit is refused if the background with no source, or a level rate that drops at once to the
background, explains the counts as well.

## The rate at another time

`--at TIME` gives the rate at the end of an irradiation, say, or at the time on a certificate. TIME
is in seconds on the series' own clock, and may be before, during or after the run. If the first
example's source was drawn two minutes before counting began:

    tmp/deadtime examples/barium-137m.txt --at -120

That begins as follows. The rest of the report is as it is without the option.

    parameter        estimate  standard error  unit
    initial rate      85955.1             308  1/s
    half-life         153.214           0.185  s
    dead time     3.97024e-06        7.25e-08  s

    The initial rate is the true rate at -120 s.

The row has the source's true rate then, by the fitted half-life and without any background. Its
error is to first order, and includes the half-life's error and the correlation of the two. It works
with each way of giving the background, and a blank's clock plays no part.

The report warns you if that rate is uncertain by over 10%. A fit that's warned of without `--at`
keeps its warning, even at a time where the rate looks precise. About 1,000 half-lives from the run,
the rate is too large or too small to compute with, and the command refuses with exit code 3.

## Warnings

Warnings come just above the condition number, one to a line. They change no number, and the exit
code stays 0. "Nearly as well" means that the deviance rises by less than 8 when the parameter is
held there, and the other fitted ones are refitted within their bounds.

The first of these that applies is printed alone. Each ends "so the standard errors may all be far
too small".

| It begins | When |
|-|-|
| The model fits the counts poorly | The deviance is over 2 × the degrees of freedom + 20 |
| The initial rate or the half-life is uncertain by over 10% | That's so of the rate at the first start, or of the half-life. If `--at` gives another time, it names the first start, as in "The rate at 0 s or the half-life" |
| A half-life 5 errors away fits nearly as well | That's so of one five standard errors above or below the estimate |

Otherwise each of these that applies is printed, in this order. Each doubts just one error.

| It begins | When |
|-|-|
| A background 5 errors higher fits nearly as well | That's so of a fitted background |
| The rate at 900 s is uncertain by over 10% | That's so of the rate at the time that `--at` gives |

**A report with no warning can still mislead:**

- Damage or a wrong model passes if the deviance stays within its limit. With 1,500 taken off the
  first example's last count, the half-life moves by 2.7 errors and there's no warning. A long
  series may scatter 1.4 times as much as it should, and a fit with no degrees of freedom can match
  wrong counts exactly. So look at the residuals too.
- Some mistakes hardly raise the deviance, such as a wrong held background, or live times that an
  instrument has already corrected for dead time.
- Only those two half-lives and that one background are tried. A good fit that's nearer or further
  off isn't looked for, nor is another rate or dead time, or a lower background.
- The refit climbs from the peaks that the search found, so it can miss a fit that lies elsewhere.
- A rare draw looks like another source. In simulations where the model held, many with a short run
  and a long gap, one of about 31,000 fits with no warning was over 5 errors off. It was 16 errors
  off in the half-life, after a late interval had 7 counts where the background gives 1.4.

## What the numbers mean

- **The model.** The source's true rate halves with each half-life, and any background adds a
  constant to it. Of that total r, a non-paralyzable detector sees r / (1 + r × dead time), in a
  blank too. That's integrated exactly over each interval.
- **Standard errors** come from the inverse of the expected (Fisher) information matrix. They
  describe only the top of the likelihood's peak. Where a warning doubts them all, the truth can be
  many errors away, even from a dead time that looks precise. Even a steady source can get such a
  fit. Collect more counts, for longer. So that empty intervals don't make it look exactly known,
  the matrix takes a fitted background as at least one count in the total live time. Its error can
  still be ten times too small if it rests on only a few counts, which its warning is for.
- **The condition number** is that matrix's largest eigenvalue over its smallest, with the rate and
  the half-life in units of their estimates, and the dead time in units of the mean time between
  counts at the start, background included. A held background has no row in the matrix. A fitted
  one's unit gives it the same diagonal entry as the initial rate. A refusal names the two
  parameters whose effects on the counts are most alike. Counting for several half-lives usually
  mends it. The number takes no account of how many counts there are, so a fit that passes can still
  be imprecise. Here, and in the pair, the rate is the one at the first start, even with `--at`.
  A long blank on a high background can raise the number, even past the limit, though the errors are
  no worse. If so, raise `--max-condition`.
- **Residuals** are deviance residuals, and are roughly standard normal if the model holds and the
  counts aren't tiny. The deviance is the sum of their squares, a blank's included. If it's far
  above the degrees of freedom, the model doesn't describe the data, and the standard errors are too
  small.

## What's proved and what's tested

The proofs cover which input is accepted, which numbers reach the report, when a fit is refused, and
which warnings it may get. They don't show that the numbers are right, or that a series with a good
fit gets one. Those are only tested, as the last list says.

**Proved,** for every run that ends without a panic:

- **Reading.** Every data line becomes an interval, unchanged and in order, and nothing else does.
  The input is rejected exactly when it has a bad line, and the first one is named.
  [src/format.stet](src/format.stet) says what a bad line is, and leaves the meaning of a number to
  the standard library. Parsing never panics.
- **Intervals.** One is accepted exactly when its live time is above zero, its count isn't negative,
  its end is finite, it starts after the previous one starts, and it doesn't overlap that one by
  more than rounding (1e-15 of the times, which is about 2 µs on a Unix clock).
- **Blanks.** A blank is read by the same rules, and all of it is handed to the fit and the report.
  If it's empty or has a bad line, the command exits with 1 and names the file and any first bad
  line. A bad series is reported first.
- **Held backgrounds.** A fit's background is exactly the rate that was read from the option.
- **Fits.** The estimates are those that the search ended on. The standard errors and the condition
  number follow from the eigenvalues and eigenvectors that were computed for those estimates. A
  condition number of 1e14 or more counts as infinite.
- **The chosen time.** The rate that's handed to the report is the fitted source's at the time read
  from `--at`, or else at the first start. Its error is the first-order one, from the same matrix.
  The time changes nothing else in the fit, nor the words in which a series is refused. The first
  start gives the fit's own rate and error. Any other time is refused exactly when its rate or error
  is too large or too small to compute with.
- **Refusals.** "Every count is zero" is the reason exactly when that's so of the series. A
  condition number that's refused is over the limit, and is the one where the search ended. For that
  refusal, and for "no peak", the pair is the two fitted parameters that are most alike there. "No
  peak" is said only if the search reports none, and "too large or too small" only if an estimate or
  an error is out of range or no matrix was computed.
- **Warnings.** A fit whose computed deviance is over its limit, or whose half-life or rate (at the
  first start or the chosen time) is uncertain by over 10%, always gets a warning. The warnings for
  those are chosen only when they're true, and all come in the order above. Choosing them never
  panics, unless the stack runs out.
- **The command.** It fits the input with the limit, the background and the time that were read from
  the command line. Once it has read the input, it exits with 0 only after printing that fit's
  report and nothing else. A rejected line exits with 1, and a refused fit or time with 3, with
  nothing on standard output.

**Checked on every run,** with a proof that no fit can skip the check:

- The dead time and the background are zero or more. The half-life, the rate and the standard errors
  are positive, at a chosen time too. All are finite.
- The computed condition number is within the limit, however the background is given.
- The fit is more likely than the best cliff that was found, by over 1e-6 in the log-likelihood. A
  cliff is a level rate that drops at once to the background, or to nothing if there's none.
- A warning that another half-life or background fits nearly as well rests on a source that was
  found with that value, within the bounds, and with a computed deviance that's less than 8 higher.

**Only tested:**

- **The likelihood.** The expected counts, their derivatives and the likelihood are tested against
  textbook formulas. That includes the use of a held rate, and of every interval of a blank.
- **The search.** That it finds a peak, and the highest one, is tested against a grid of sources. It
  covers true rates of up to e^256 times the observed one, and can miss a peak that's narrow, is
  further out, or all but ties with another. Against a separate search, none of about 24,000 random
  fits was off by more than 0.01 in the deviance. With a background, the tests check only that the
  peak is as likely as the truth. In one comparison on about 18,000 such series, it fell short by
  over 0.01 once, by 0.02, on a series that was over the condition limit.
- **The best cliff.** Finding it is tested against grids, and cases worked by hand. So is counting
  the background with no source as a cliff.
- **The information matrix.** It and its eigenvalues and eigenvectors decide the standard errors,
  the condition number and a refusal's pair. Those are tested against a separate reference, and the
  errors also against the scatter of simulated experiments. So are the rate at a chosen time and its
  error.
- **The refits.** That a half-life or background that fits nearly as well is found is tested against
  a separate search.
- **Errors with no warning.** That they cover the truth is tested on weak data, on short runs with a
  long gap, and on blanks with few counts or none.
- **Options, files and printing.** Reading the options' values and the files is tested through the
  whole command, and so is refusing a second blank. The messages and the report are tested by
  reading them back. That includes the printed time, rate and error, the degrees of freedom, the
  words of each warning, that each line of a blank gets a residual, and that `--at` changes no
  residual.
