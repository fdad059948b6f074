# Notes

## Rules that must always hold
1. The response is never negative, and carries exactly the volume of one unit of rain.
2. A fit is called exact only when it reproduces every reading.
3. A missing reading is left out of the fit and adds no error, even if it was bridged to find a loss.
   It never counts as zero flow.
4. No other response of that length and volume has less total absolute error. A report without the
   note on ties has the only closest response, and one with it shows the earliest and the latest.
5. The leftover errors and the prediction follow from the response, and the predicted flow never
   drops below the background flow.
6. Without `--hours`, the response is long enough to put runoff in every hour that follows rain.
7. With `--losses`, every rule on the fit and on smoothing holds of the net rain, which in every hour
   is between 0 and the gauge rain.
8. Where a loss is found and the runoff depth is between 0 and the storm's rain, the net rain adds up
   to exactly that depth.
9. `--smooth` only adds its columns. Rules 1, 3 and 5 hold of the smoothed response too, with its own
   errors and prediction, while rules 2 and 4 are about the fitted one.
10. The notes on storms that ran off unlike the model, and on those that fall well below their
    background, name exactly the storms that their rules in README.md give, and change no number.

## Other rules
These are the ones that neither SPEC.md nor README.md gives.

### The records
- Columns may be in any order and case, and unknown ones are ignored, but no two may share a name.
  Storms' rows may be mixed.
- Spaces of any kind around a cell's text are ignored, but spaces outside a cell's quotes are refused,
  as in `0, "May 3", 1, 1`. Otherwise storms' names have to match exactly, so `May` and `may` are two
  storms.
- `?`, `-`, `n/a` and `NaN` also mark a missing reading, in upper or lower case. Missing rain is refused.
- An amount has no sign, so `-0.0`, `+1` and a reading of -999 are refused. So is an exponent outside
  -999 to 999, and an hour that's written as `1.0`.
- A storm's own `background` or `loss` may be on any of its rows, but can't change.

### The fit
- No rain falls before a storm's first row. Runoff that's left from a storm with another name counts as
  this one's, with no note.
- Every reading counts equally, even one before the rain or in a storm with no rain. One below the
  background is kept, and counts as error.
- Rows with missing readings count toward the default length, even in a storm with no readings at all.
  If that length is too short, the report at most hints at `--hours`.
- `--hours` can't be longer than every storm's record from its first rain, and records are refused if
  no reading depends on any rain.
- The prediction uses `--background`, even if storms have their own.

### Losses
- A bridge may start at a reading from before the rain, and in the hour before its first row, a storm is
  at its background. Only the hours in the sum for the runoff depth count as bridged.
- For the note on storms that end high, the greatest rise is that of a reading, from the first gauge rain
  on. A bridged hour doesn't count.
- The refusal for a missing last reading names the first such storm.
- A given loss is used and shown as it is, even if it's more than the rain. It counts toward the median,
  as a found one does.
- `--predict-loss` needs `--losses` and `--predict`. A share over 1 is exit 2 there, and exit 1 in the
  `loss` column.

### The report
- The notes on losses follow the others, in this order: for storms that ran off more than their rain, for
  those that end high, and for those that fall well below their background. Any note lists storms in the
  order in which they first appear.
- The `smoothed` column comes last, after any `latest`.
- Decimals are rounded half to even.
- A control character in a storm's name, such as a line break, is printed as � in the report, and
  escaped in a refusal.
