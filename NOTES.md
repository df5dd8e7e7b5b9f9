# Notes

## Open questions about the spec

- **What is "the stated limit" on the condition number?** The spec states none. It's 1e6 unless
  `--max-condition` gives another, and every report prints it. A raw condition number changes with
  the units, so each parameter is first measured against its own size, as README.md describes.
- **Which kind of dead time?** We take the detector to be non-paralyzable, and fit no background.
  A paralyzable detector agrees with that only while its losses are small. With README.md's example,
  one would read 4.6 ± 0.07 µs for a true 4 µs, and a background of 20 counts a second would put the
  half-life over four standard errors too high. The deviance wouldn't show either.
- **Should a loose fit be refused?** The spec goes by the condition number, which ignores how many
  counts there are. So a steady source with few counts can get a fit. We print it with a warning and
  exit with 0. The alternative is to refuse every fit that gets that warning.
- **Should a poor fit be refused, or get a warning?** It gets neither, and only its deviance and
  residuals show it. Its standard errors are then too small.
- **Do you count in microseconds on a Unix clock?** Times are read as floats, which at 1.8e9 s are
  0.24 µs apart. So starts are rounded by that much, and an overlap of up to 1.8 µs passes as
  rounding, even between intervals of 2 µs. Timing from the start of the run avoids both. The
  alternatives are to read times as exact decimals, or to reject intervals that are so short.
- **What is a "live duration"?** We take it as the time that the counter was switched on, so an
  interval runs from its start to its start plus its live time. If an instrument has already taken
  its dead time off that figure, the fit will find little or none.
- **When is "initial"?** At the start of the first interval, wherever the clock's zero is.
- **Does a rejected interval stop the run?** Yes. Nothing is fitted to the other lines.

## Rules that must always hold

1. A series is fitted only if its intervals are in order and don't overlap, and each has a live
   time above zero and a count of zero or more. No such series is turned away as malformed.
2. Every data line is fitted, or else the first bad line is rejected and the message names it.
3. The estimates are the ones that make my counts most likely.
4. The standard errors say how far the estimates really scatter, or else the report warns me.
5. I never get a fit whose condition number is over the limit. I'm told instead which two
   parameters my data can't tell apart. The reason that I'm given for a refusal is true.
6. I never get a negative dead time, or a half-life that isn't positive.

## Other rules

- Line numbers count blank lines and comments.
- Lines end with LF or CR LF. One with a carriage return within its text, even in a comment, is
  rejected.
- A count may be written as `12.0` or `1.2e3`, but must be a whole number that fits in 64 bits.
- A header with other names, or in another order, is rejected like any line that isn't numbers. So
  is one below the first interval.
- If the counts call for a negative dead time, it's reported as exactly zero, with a remark. The
  standard errors still treat all three parameters as free.
- Fewer than three intervals give a singular matrix, and are refused as any other singular fit is.
- A fit is also refused, with exit code 3, if every count is zero, if the search finds no peak, or
  if an estimate or a standard error is beyond the range of floats. Only the last of these names
  no pair.
- If every count is zero, the pair that's named is always the half-life and the dead time.
- The search counts as having found no peak if a level count rate that drops to nothing at once is
  as likely as its best fit. The model only nears that, as the detector saturates ever more.
- A condition number is shown to four digits, or to more if it takes more to keep it on its own side
  of the limit.
