# Notes

## Rules that must always hold
1. The response is never negative.
2. The response carries exactly the volume of one unit of rain.
3. A fit is called exact only when it reproduces every reading.
4. A missing reading is left out of the fit, and never counts as zero flow.
5. No other response of that length and volume has less total absolute error.
6. The leftover errors and the prediction follow from the response, and the predicted flow never
   drops below the background flow.
7. A report without the note on ties has the only closest response. One with it shows the earliest
   and the latest.
8. Without `--hours`, the response is long enough to put runoff in every hour that follows rain.
9. With `--losses`, every rule above holds of the net rain. A bridged reading is still missing: it's
   never fitted and adds no error.
10. In every hour, net rain is between 0 and the gauge rain.
11. Where a loss is found and the runoff depth is between 0 and the storm's rain, the net rain adds up
    to exactly that depth.
12. Without `--losses`, no loss is read, taken out or reported.
13. Rules 1, 2, 4 and 6 hold of the smoothed response too, with its own errors and prediction. Rules
    3, 5 and 7 are about the fitted one.
14. `--smooth` only adds its columns. Without it, nothing is smoothed or reported as smoothed.
15. The notes on storms that ran off unlike the model, and on those that fall well below their
    background, name exactly the storms that their rules in README.md give, and change no number.

## Other rules
- Storms with different names never overlap. Runoff that's left from one counts as the next one's,
  with no note.
- The volume of one unit of rain is 1 unless `--volume` or `--area` gives it. It's never guessed from
  the readings. Without `--losses`, all of the rain runs off.
- Unless `--hours` says, the response is as long as the longest stretch in any record from an hour of
  rain through the dry hours after it. If that's too short, the report at most hints at `--hours`.
- Rows with missing readings count toward that length, even in a storm with no readings at all.
- Only flow can be missing. Missing rain is refused.
- A tie goes to the response with the most flow in hour 0, then in hour 1, and so on. The report shows
  the latest too.
- Hour 0 of the response is the hour in which the rain falls. No rain falls before a storm's first row.
- Every reading counts equally, even one before the rain or in a storm with no rain.
- A reading below the background is kept, and counts as error. A negative one, such as -999, is refused.
- `?`, `-`, `n/a` and `NaN` also mark a missing reading, in upper or lower case.
- `--hours` can't be longer than every storm's record from its first rain, and records are refused if
  no reading depends on any rain.
- The prediction uses `--background`, even if storms have their own. A storm's own may be on any of
  its rows, but can't change.
- Columns may be in any order and case, and unknown ones are ignored, but no two may share a name.
  Storms' rows may be mixed.
- Spaces of any kind around a cell's text are ignored, but spaces outside a cell's quotes are refused,
  as in `0, "May 3", 1, 1`. Otherwise storms' names have to match exactly, so `May` and `may` are two
  storms.
- An amount has no sign, so `-0.0` and `+1` are refused. So is an hour that's written as `1.0`.
- A control character in a storm's name, such as a line break, is printed as � in the report, and
  escaped in a refusal.
- An exponent has to be between -999 and 999. Decimals are rounded half to even.
- The report has a note for a tie, for hours of the response that no reading covers, and for runoff
  that's over twice or under half of the model's, in all of the storms together.
- A note lists storms in the order in which they first appear.

### With `--losses`
- The `rain` column and `--predict` are gauge rain. Each storm has one loss, which turns its rain into
  net rain: `constant` takes that depth off every hour, `initial` takes it off the first rain, and
  `proportional` takes that share off every hour. Everything else works on net rain.
- A storm's runoff depth is the sum of flow less its background, from its first gauge rain to its last
  row, divided by the volume. A reading below the background counts as minus, and a negative depth as 0.
- The loss is the least that leaves exactly that depth. It's 0 if the depth is more than the rain, or
  if there's no rain.
- For that sum alone, a gap is bridged by a straight line between the readings on either side, even
  if one is from before the rain. In the hour before its first row, a storm is at its background.
  Only the hours in the sum count as bridged.
- A storm with rain, no given loss and no last reading is refused (exit 1). The message names the
  first such storm.
- A `loss` column follows the rules of `background`. A given loss is used and shown as it is, even if
  it's more than the rain, and its storm gets no note on losses. A share over 1 is exit 1.
- The new rain loses `--predict-loss`, or else the median loss of the storms that have net rain, given
  or found. That option needs `--losses` and `--predict`, and a share over 1 in it is exit 2.
- Three notes follow the others, in this order: for storms that ran off more than their rain, for those
  that end high, and for those that fall well below their background.
- A storm ends high if its last reading is further above its background than a tenth of the greatest
  such rise from its first gauge rain on. A bridged hour isn't such a rise.

### With `--smooth`
- Each hour's smoothed flow is a quarter of the fitted flow in the hour before, half of its own and a
  quarter of that in the hour after. The first and last hours each keep the quarter that would fall
  outside the response, so 4, 8, 4 becomes 5, 6, 5, and a response of one hour is unchanged.
- The response is smoothed once, in exact fractions, and keeps its hours. In a tie, it's the earliest
  that's smoothed.
- The response, the leftover errors and the prediction each gain a last column, `smoothed`, which comes
  after any `latest`. With `--losses`, its errors and prediction are from the net rain.
- The lines on the fit, the notes and the total error speak of the fitted response.
