# Notes

## Open questions
- **What is the volume of one unit of rain?** SPEC.md gives no units and no area. It's 1 unless the
  user gives `--volume` or `--area`, so by default rain and flow share a unit. It's never guessed
  from the readings, and all of the rain runs off, so users have to take out losses first.
- **How long is the response?** Unless `--hours` says, it's as long as polynomial division makes it:
  from a storm's last rain to the end of its record, in the storm where that's longest.
- **Can rain be missing too?** "Missing readings" is taken to mean flow. Missing rain is refused.
- **Which response wins a tie?** The one with the most flow in hour 0, then in hour 1, and so on.
  The report says that there was a tie.

## Rules that must always hold
1. The response is never negative.
2. The response carries exactly the volume of one unit of rain.
3. A fit is called exact only when it reproduces every reading.
4. A missing reading is left out of the fit, and never counts as zero flow.
5. No other response of that length and volume has less total absolute error.
6. The leftover errors and the prediction follow from the response, and the predicted flow never
   drops below the background flow.

## Other rules
