# deadtime

Fits the initial rate, the half-life and the detector's dead time together to the counts from a
decaying source, by Poisson likelihood. It prints the estimates, their standard errors and a
residual for each interval, or refuses if the data can't tell two of the parameters apart.

## Running it

    stet build -o tmp/deadtime
    tmp/deadtime examples/barium-137m.txt

That prints the following, with [seven more residuals](examples/barium-137m.out).

    parameter        estimate  standard error  unit
    initial rate      49945.8             147  1/s
    half-life         153.214           0.185  s
    dead time     3.97024e-06        7.25e-08  s

    The initial rate is the true rate at 0 s.
    The condition number is 286.5, and the limit is 1000000.
    The deviance is 6.32, with 7 degrees of freedom.

    start  live    count    expected  residual
        0    60  2233931  2234399.51     -0.31
       90    60  1566118  1564814.31      1.04
      180    60  1077832  1078996.51     -1.12

Each line of the input has a start time, a live time (both in seconds) and a count, separated by
blanks or commas. `#` begins a comment, and a header of `start live count` is allowed. Intervals
must be in order and not overlap, and may have gaps between them. With no file, or `-`, it reads
standard input:

    $ printf '0 10 500\n10 10 500\n20 10 500\n' | tmp/deadtime
    deadtime: no fit: the data can't tell the initial rate from the dead time: the condition number is infinite, and the limit is 1000000

`--max-condition N` sets the limit on the condition number, from 1 to 1e12.

The exit code is 0 for a fit, 1 for a rejected line or an empty series, 2 for a bad option or an
unreadable file, 3 for a refused fit and 4 if the report couldn't be written. A closed pipe, as
with `| head`, ends it quietly with 141.

## What the numbers mean

- **The model.** The true rate r halves with each half-life, and a non-paralyzable detector sees
  r / (1 + r × dead time). That's integrated exactly over each interval. There's no background.
- **Standard errors** come from the inverse of the expected (Fisher) information matrix. If the
  model is right, they're reliable while the initial rate and the half-life are known to within 10%.
  Beyond that, the truth can be many errors away, even from a dead time that looks precise, and the
  report warns you. Even a steady source can get such a fit. Collect more counts, for longer.
- **The condition number** is that matrix's largest eigenvalue over its smallest, with the rate and
  the half-life in units of their estimates, and the dead time in units of the mean time between
  counts at the start. A refusal names the two parameters whose effects on the counts are most
  alike. Counting for several half-lives usually mends it. The number takes no account of how many
  counts there are, so a fit that passes can still be imprecise.
- **Residuals** are deviance residuals, and are roughly standard normal if the model holds and the
  counts aren't tiny. The deviance is the sum of their squares. If it's far above the degrees of
  freedom, the model doesn't describe the data, and the standard errors are too small.

## What's proved and what's tested

**Proved,** for every run that ends without a panic:

- **Reading.** Every data line becomes an interval, unchanged and in order, and nothing else does.
  The input is rejected exactly when it has a bad line, and the line that's named is the first bad
  one. [src/format.stet](src/format.stet) says what a bad line is. It leaves the meaning of a number
  to the standard library. Parsing never panics.
- **Intervals.** One is accepted exactly when its live time is above zero, its count isn't negative,
  its end is finite, it starts after the previous one starts, and it doesn't overlap that one by
  more than rounding (1e-15 of the times, which is about 2 µs on a Unix clock).
- **Fits.** The estimates are where the search settled. The condition number and each parameter's
  standard error come from the information matrix at those estimates, by the formulas above, applied
  to its computed eigenvalues and eigenvectors. A ratio of 1e14 or more counts as infinite.
- **Refusals.** The reason is true of the place where the search ended. A condition number that's
  refused is the one there, and is over the limit. For that refusal, or a search that found no peak,
  no two parameters are more alike in the matrix than the pair that's named. "Every count is zero"
  is said exactly when it's so. A fit is otherwise refused only if its numbers are out of range.
- **The command.** It fits the input and uses the limit that the command line gives. Once it has
  read the input, it exits with 0 only after printing that fit's report and nothing else. A rejected
  line exits with 1 and a refused fit with 3, and neither prints anything on standard output.

**Checked on every run,** with a proof that no fit can skip the check: the dead time is zero or
more, the half-life, the rate and the standard errors are positive, and all are finite. The computed
condition number is within the limit. The fit is more likely, by more than a tie (1e-6 in the
log-likelihood, plus rounding), than a level rate that drops to nothing at once, which the model
nears as the detector saturates.

**Only tested:** the proofs stop at the numerical work, the wording and the reading of files.

- The expected counts, their derivatives and the likelihoods are tested against textbook formulas.
- The information matrix, its units, its eigenvalues and its eigenvectors decide the values of the
  condition number, the standard errors and the pair. Those are tested against a separate reference,
  and the errors also against the scatter of simulated experiments. So is the warning about them.
- The messages, and the report's digits and residuals, are tested by reading them back. Opening and
  reading the input is tested through the whole command.
- That the search finds a peak, and the highest one, is tested against a grid of sources. The search
  covers true rates of up to e^256 times the observed one. It can still miss a peak that's narrow,
  is further out, or all but ties with another. Against a separate search, none of about 24,000
  random fits was off by more than 0.01 in the deviance.
