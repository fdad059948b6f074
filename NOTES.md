# Notes

## Open questions
- **Do storms with different names overlap?** "Overlapping storms" is taken to mean bursts of rain
  within one record. Hours aren't compared between names, so runoff that's left from one storm counts
  as the next one's, with no note. The alternative is one clock for all storms, which would rule out
  records that each start at hour 0.
- **Should rows with missing readings count toward the default length?** They do, since leaving them
  out would take their runoff to be zero. But then a storm with no readings at all can lengthen the
  response, and make a fit exact by giving spare volume somewhere to go. The report has a note for
  such hours. The alternative is to ignore a storm that has no readings.
- **What is the volume of one unit of rain?** SPEC.md gives no units and no area. It's 1 unless the
  user gives `--volume` or `--area`, so by default rain and flow share a unit. It's never guessed
  from the readings, and all of the rain runs off, so users have to take out losses first.
- **How long is the response?** Unless `--hours` says, it's the longest stretch in any record from an
  hour of rain through the dry hours after it. That's too short if no record has a dry spell in which
  the river settles, and only one hour if it never stops raining. The report then only hints at
  `--hours`. The alternative is to require `--hours`.
- **Can rain be missing too?** "Missing readings" is taken to mean flow. Missing rain is refused.
- **Which response wins a tie?** The one with the most flow in hour 0, then in hour 1, and so on.
  The report says that there was a tie, and shows the latest too. Ties are usual when the volume is
  off, and the two can then be far apart without bounding the peak. The alternative is to show each
  hour's least and greatest flow, at the cost of two more searches for each hour.

## Rules that must always hold
1. The response is never negative.
2. The response carries exactly the volume of one unit of rain.
3. A fit is called exact only when it reproduces every reading.
4. A missing reading is left out of the fit, and never counts as zero flow.
5. No other response of that length and volume has less total absolute error.
6. The leftover errors and the prediction follow from the response, and the predicted flow never
   drops below the background flow.
7. A report without the note on ties has the only closest response. One with it shows the earliest
   and the latest.
8. Without `--hours`, the response is long enough to put runoff in every hour that follows rain.

## Other rules
- Hour 0 of the response is the hour in which the rain falls. No rain falls before a storm's first row.
- Every reading counts equally, even one before the rain or in a storm with no rain.
- A reading below the background is kept, and counts as error. A negative one, such as -999, is refused.
- `?`, `-`, `n/a` and `NaN` also mark a missing reading, in upper or lower case.
- `--hours` can't be longer than every storm's record from its first rain, and records are refused if
  no reading depends on any rain.
- The prediction uses `--background`, even if storms have their own. A storm's own may be on any of
  its rows, but can't change.
- Columns may be in any order and case, and unknown ones are ignored, but no two may share a name.
  Storms' rows may be mixed.
- Spaces of any kind around a cell are ignored. Otherwise storms' names have to match exactly, so
  `May` and `may` are two storms.
- An amount has no sign, so `-0.0` and `+1` are refused. So is an hour that's written as `1.0`.
- A control character in a storm's name, such as a line break, is printed as �.
- An exponent has to be between -999 and 999. Decimals are rounded half to even.
- The report has a note for a tie, for hours of the response that no reading covers, and for runoff
  that's over twice or under half of the model's.
