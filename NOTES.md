# Notes

## Rules that must always hold

1. A series is fitted only if its intervals are in order and don't overlap, and each has a live
   time above zero and a count of zero or more. No such series is turned away as malformed.
2. Every data line of my series, and of every blank that I name, counts in the fit and gets a
   residual, or I get no fit. A bad line stops the run, and the message names the first one.
3. The estimates are the ones that make my counts most likely, except that the search may miss a
   peak that's narrow or nearly tied with another, as README.md says.
4. Where the model holds, the standard errors say how far the estimates really scatter, or else the
   report warns me, except that its rules can miss a misleading fit, as README.md says. Where it
   doesn't hold, they promise nothing. I'm always warned if the half-life, or the rate at the first
   start or at my time, is uncertain by over 10%. A warning is true of its report, and never changes
   a number or the exit code.
5. However the background is given, I never get a fit whose condition number is over the limit. I'm
   told instead which two parameters my data can't tell apart. The reason that I'm given for a
   refusal is true, and it never names a parameter that wasn't fitted.
6. I never get a negative dead time or background, or a half-life that isn't positive. A held
   background is used exactly as I gave it.
7. The rate that I get is the fitted source's at the time that the report names. The time that I
   choose never changes the half-life, the dead time, the background or a residual.

## Other rules

- A time is refused if the rate then, or its error, is over 1.8e308, or is under 2.2e-308, where
  floats begin to lose digits. The message names the time. Any other refusal comes first, and the
  first interval's start is never refused.
- The warnings go by the numbers before they're rounded, so a deviance that's printed as just its
  limit may be warned of.
- Line numbers count blank lines and comments.
- Lines end with LF or CR LF. One with a carriage return within its text, even in a comment, is
  rejected.
- A count may be written as `12.0` or `1.2e3`, but must be a whole number that fits in 64 bits.
- A header with other names, or in another order, is rejected like any line that isn't numbers. So
  is one below the first interval.
- If the counts call for a negative dead time or background, it's reported as exactly zero, with a
  remark. The standard errors still treat every fitted parameter as free.
- Fewer intervals than fitted parameters give a singular matrix, and are refused as any other
  singular fit is. For this, a blank counts as one interval, however many it has.
- A fit is also refused, with exit code 3, if every count is zero, if the search finds no peak, or
  if an estimate or a standard error is beyond the range of floats. Only the last of these names
  no pair.
- If every count of the series is zero, it's refused whatever the blank holds, and the pair that's
  named is always the half-life and the dead time.
- If a cliff is as likely as the best fit, the refusal says that the search found no peak. A refusal
  of the series for any other reason comes first.
- A cliff has the dead time, and any fitted background, that suit it best. The level that drops to a
  held background may be any that the dead time allows, and needn't saturate the detector, since
  counts that a cliff explains as well tell no half-life.
- A condition number is shown to four digits, or to more if it takes more to keep it on its own side
  of the limit.
- A bad option is reported first, then a bad series, and then a blank that's bad or unreadable.
- `--background 0` gives the numbers that no option gives, in a report that has a background's row
  and wording. `-0` is 0.
