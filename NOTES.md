# Notes

## Open questions about the spec

- **What is "the stated limit" on the condition number?** The spec states none. It's 1e6 unless
  `--max-condition` gives another, and every report prints it. A raw condition number changes with
  the units, so each parameter is first measured against its own size, as README.md describes.
- **Which kind of dead time?** We take the detector to be non-paralyzable, and fit no background.
  A paralyzable detector agrees with that only while its losses are small.
- **What is a "live duration"?** We take it as the time that the counter was switched on, so an
  interval runs from its start to its start plus its live time. If an instrument has already taken
  its dead time off that figure, the fit will find little or none.
- **When is "initial"?** At the start of the first interval, wherever the clock's zero is.
- **Does a rejected interval stop the run?** Yes. Nothing is fitted to the other lines.

## Rules that must always hold

1. A series is fitted only if its intervals are in order and don't overlap, and each has a live
   time above zero and a count of zero or more. No such series is turned away as malformed.
2. When a line is rejected, the message names that line.
3. The estimates are the ones that make my counts most likely.
4. The standard errors say how far the estimates really scatter.
5. I never get a fit whose condition number is over the limit. I'm told instead which two
   parameters my data can't tell apart.
6. I never get a negative dead time, or a half-life that isn't positive.
