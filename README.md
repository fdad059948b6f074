# River response from storms

`hydrograph` works out how a river responds to rain, and predicts its flow for a storm that hasn't
happened yet. You give it the hourly rain and flow of several past storms, the river's steady
background flow and the catchment's area. It finds the river's unit hydrograph, here called its
*response*, which is the flow that one unit of rain adds in each of the hours that follow.

The program tries polynomial division first. If that doesn't work, as when the storms disagree, it
finds the response with the least total absolute error. It works in exact fractions, and it leaves a
missing reading out of the fit. The response is never negative, and it carries exactly the volume of
one unit of rain.

## Fitting a response
Run these commands from the project's top folder. They build the program, fit the three storms in
[examples/storms.csv](examples/storms.csv), and predict the flow for three hours with 2, 0 and 1.5 mm
of rain.

    stet build -o tmp/hydrograph
    tmp/hydrograph examples/storms.csv --background 5 --area 36 --predict 2,0,1.5

The program prints this report:

    Fit: approximate, by least total absolute error.
    Division didn't work: it leaves a remainder, so the readings disagree or the response is too short (see --hours).

    Response to one unit of rain (volume 10.0000)
    hour    flow
       0  1.0000
       1  4.0000
       2  3.0000
       3  2.0000

    Leftover error (total 0.8000)
    storm    background  readings  missing   error
    March        5.0000         5        0  0.0000
    June         5.0000         5        1  0.0000
    October      5.0000         5        0  0.8000

    Predicted flow, with the background
    hour     flow
       0   7.0000
       1  13.0000
       2  12.5000
       3  15.0000
       4   9.5000
       5   8.0000

The first line calls the fit exact only if it reproduces every reading. Here it doesn't, since October
disagrees a little with the other storms. In the response, hour 0 is the hour in which the rain falls.
A storm's leftover error is the sum of the distances from its readings to the modeled flow. Before you
rely on the prediction, read [what can mislead you](#what-can-mislead-you).

## The records
Give a CSV file, or `-` for standard input, with a row for every hour of every storm, as in
[examples/storms.csv](examples/storms.csv). Numbers look like `2`, `0.25`, `2.5e-3` or `1/3`.

| Column | Holds |
|-|-|
| `storm` | the storm's name |
| `hour` | a whole number, which goes up by one within a storm |
| `rain` | the rain that runs off, or gauge rain with `--losses`; 0 for a dry hour |
| `flow` | the river's flow, background included; blank or `NA` if the reading is missing |
| `background` | optional: this storm's own background flow |
| `loss` | optional, and only read with `--losses`: this storm's loss, which is then not found |

Each name is a record of its own, with no runoff from any other. So if rain falls while an earlier
storm is still running off, give both storms one name, and the fit will separate them.

## Options
| Option | Gives |
|-|-|
| `-b`, `--background FLOW` | the river's steady flow when there's no rain (required) |
| `--area KM2` | the volume of one unit of rain, from the area, for rain in mm and flow in m³/s |
| `--volume SUM` | that volume in any units, as the sum of the response's flows; 1 without either option |
| `--hours N` | the response's length; by default, the longest stretch from an hour of rain through the dry hours after it |
| `-p`, `--predict RAIN` | hourly rain to predict the flow for |
| `--losses METHOD` | how to take the [losses](#losses) out of gauge rain: `constant`, `initial` or `proportional` |
| `--predict-loss X` | the loss of the rain in `--predict`; by default, the median loss of the storms that have net rain |
| `--smooth` | a [smoothed](#smoothing) response, with its errors and its prediction, beside the fitted one |
| `--fractions` | exact fractions, in place of four decimal places with `~` on what's rounded |

The exit code is 0 for a fit, exact or not, 1 for records that can't be used, 2 for a wrong option
or an unreadable file, and 3 if the output was lost.

## What can mislead you
### A wrong area or background
The records can't settle the true area or background, so the fit takes yours as given, and never
guesses them from the readings. **A wrong one can predict a false flood.** Two notes warn of this:
- One appears if the readings, all together, show under half or over twice the modeled runoff.
- Otherwise each storm is checked by itself. Over its hours that have a reading, its flow less its
  background is summed, and so is the runoff that the fitted response gives. A note names the storm if
  the sums differ by more than a tenth of the modeled one, unless that's 0. This uses the earliest
  response in a tie, never the smoothed one, and net rain with `--losses`.

**A smaller mistake gets no note, and can still move the peak.** In the first example, `--area 39`
raises the predicted peak from 15 to 16.25.

### Ties
Several responses may fit equally well. A note then says so, and the program chooses the earliest,
which has the most flow in hour 0, then in hour 1, and so on. The report shows the latest beside it.
**Those two aren't the ends of a range.** Another response that ties may have a higher peak than both,
and so may its prediction.

### The response's length
The default length comes from the dry hours in the records. Give `--hours` if the river never settles
before more rain falls or the record ends, or if it stays above its background through dry spells that
are much longer than the response. A note lists any hours of the response that no reading covers, since
they take any spare volume.

[Losses](#losses) and [smoothing](#smoothing) have warnings of their own, below.

## Losses
Much of the rain in a gauge never runs off. Without `--losses`, the program assumes that all of the
rain does. With `--losses`, the `rain` column and `--predict` are gauge rain, and each storm has one
loss that turns it into net rain. Everything else, including the default length and the limit on
`--hours`, then works on net rain.

| Method | The loss is |
|-|-|
| `constant` | a depth that comes off every hour, or all that falls if that's less |
| `initial` | a depth that comes off the storm's first rain, over as many hours as it takes |
| `proportional` | a share, from 0 to 1, that comes off every hour |

A storm's runoff depth is the sum of its flow less its background, from its first gauge rain to its
last row, divided by the volume. A negative depth counts as 0. The storm's loss is the least that leaves
exactly that depth of net rain. A storm with no rain has no loss. Nor does one that ran off more than
its rain, and a note names it.

    tmp/hydrograph examples/gauge.csv -b 5 --area 36 --losses constant --predict 3.5,1,3

That command prints this report:

    Fit: exact, by polynomial division.

    Losses (constant)
    storm    rain     net    loss  bridged
    March  5.5000  3.0000  1.0000        0
    June   9.2000  4.0000  2.0000        0

    Response to one unit of rain (volume 10.0000)
    hour    flow
       0  1.0000
       1  4.0000
       2  3.0000
       3  2.0000
       4  0.0000

    Leftover error (total 0.0000)
    storm  background  readings  missing   error
    March      5.0000         6        0  0.0000
    June       5.0000         7        0  0.0000

    Predicted flow, with the background (loss 1.5000)
    hour     flow
       0   7.0000
       1  13.0000
       2  12.5000
       3  15.0000
       4   9.5000
       5   8.0000
       6   5.0000

A loss is only as good as the sum that gives the runoff depth, which can go wrong in five ways:
- **A gap** is bridged by a straight line between the readings on either side, and `bridged` counts
  those hours. A gap over the peak cuts it off, so the loss comes out too large. One in the tail, where
  the flow curves below the line, makes it too small. The bridge is only for the sum, and is never fitted.
- **A missing last reading** can't be bridged, so the records are refused. Give that storm's loss in
  the `loss` column, or end its rows at a reading.
- **A short record** leaves out the runoff that was still to come, so its loss comes out too large.
  There's a note if the last reading is further above the background than a tenth of the greatest
  rise. A long, low tail can be cut off without one.
- **Flow below the background** counts as minus, so a long tail just under it can cancel a storm. A
  note names the storm if, over the hours in the sum, bridged ones included, their total below the
  background is more than a tenth of their total above it. A storm with no gauge rain, or a given loss,
  isn't named. Here too, a smaller mistake gets no note, and can still move the peak.
- **A volume or background that's too large** also makes the losses too large, and there may be no
  note, since the net rain is made to match the runoff.

## Smoothing
Noisy readings give a saw-toothed response. `--smooth` shows a smoothed one beside it, in which each
hour's flow is a quarter of the fitted flow in the hour before, half of its own and a quarter of that in
the hour after. So 0, 4, 8, 4, 0 becomes 1, 4, 6, 4, 1. The first and last hours keep the quarter that
would fall outside the response, so it still carries exactly one unit of rain: 4, 8, 4 becomes 5, 6, 5.

    tmp/hydrograph examples/storms.csv -b 5 --area 36 --smooth --predict 2,0,1.5

That command prints this report:

    Fit: approximate, by least total absolute error.
    Division didn't work: it leaves a remainder, so the readings disagree or the response is too short (see --hours).

    Response to one unit of rain (volume 10.0000)
    hour    flow  smoothed
       0  1.0000    1.7500
       1  4.0000    3.0000
       2  3.0000    3.0000
       3  2.0000    2.2500

    Leftover error (total 0.8000)
    storm    background  readings  missing   error  smoothed
    March        5.0000         5        0  0.0000    4.5000
    June         5.0000         5        1  0.0000    4.7500
    October      5.0000         5        0  0.8000    4.0500

    Predicted flow, with the background
    hour     flow  smoothed
       0   7.0000    8.5000
       1  13.0000   11.0000
       2  12.5000   13.6250
       3  15.0000   14.0000
       4   9.5000    9.5000
       5   8.0000    8.3750

**Smoothing lowers a sharp peak,** even a real one, so the smoothed prediction can understate a flood.
Above, the response's peak falls from 4 to 3, and the predicted peak from 15 to 14. It also spreads
flow an hour each way, so the river may seem to rise an hour early.

The `smoothed` errors show what it costs. The lines on the fit, the notes and the total error still
speak of the fitted response. In a tie, it's the earliest response that's smoothed.

## How long it takes
Division is quick, but the search for the closest fit slows as the response gets longer. On four cores,
fitting twenty storms that disagree took half a second for a response of 48 hours, 1.5 seconds for 72
hours, 6 for 120 and 70 for 240. Rain with 17 digits takes about three times as long as rain with one
decimal place.

Hours at or below the background add little. One storm and two months of them take under a second,
with or without gaps, and a year takes 2 to 5 seconds. But **a month of steady flow just above the
background** is fitted as runoff, and without `--hours` that takes several minutes.

Losses are quick to find, and slow the fit only a little. On four cores, storms that disagree took:

| Storms | Response | Net rain given | `initial` | `constant` | `proportional` |
|-|-|-|-|-|-|
| 20 | 48 hours | 0.4 s | 0.4 s | 0.5 s | 0.5 s |
| 20 | 72 hours | 1.2 s | 1.0 s | 1.6 s | 1.5 s |
| 80 | 48 hours | 1.7 s | 1.2 s | 2.1 s | 2.6 s |

## What's proved and what's tested
In short, the errors, the predictions, each storm's loss and the smoothing are proved to follow their
rules. The search for the closest response isn't proved, but its answer is checked on every run.
Reading the file and printing the report are mostly only tested, and nothing is proved about how long
a run takes.

The proofs start from the records as they were read, and end at the exact fractions that the report is
given, all in your own units. With `--losses`, the rules on the fit and on smoothing are about the net
rain.

### The fit
These rules are **checked on every run,** by checks that are proved to let no wrong answer through. If
one failed, the program would panic and print no response.
- The response is never negative, and carries exactly the given volume.
- No other such response of that length has less total error.
- If no tie is found, every other such response has more error.
- If a tie is found, its two responses differ and have the same error. No response with that error
  is earlier than the first, or later than the second.
- Scaling the records to whole numbers loses nothing.

These are **proved:**
- A fit is called exact if, and only if, it reproduces every reading. Its total error is zero then,
  and only then.
- A missing reading adds nothing to any error, including the one that's minimized.
- A storm's leftover error is the sum of the distances from its readings to the modeled flow. The total
  is the sum of those errors, and the counts of readings and missing ones are right.
- A prediction is `--background` plus the response to each hour's rain, until all of it has run off.
  It's never below `--background`. The same goes for the latest response's prediction, in a tie.
- The storms that are found to have run off over a tenth more or less than modeled are exactly those
  that [the rule](#a-wrong-area-or-background) gives, in order.

It's **only tested** that the search ends and passes the checks, and that division finds the quotient
when there is one.

### The response's length
These are **proved:**
- With `--hours`, the response has that length. The fit doesn't refuse the records if some reading was
  taken in an hour with rain, and some record runs that long from its first rain.
- Without `--hours`, the response lasts through every dry spell that follows rain. The fit doesn't
  refuse the records if some reading was taken during or after rain.

It's **only tested** that the default length is no longer than it has to be. So are the refusals in
other cases.

### Losses
These are **proved:**
- Net rain is the gauge rain less the loss, as its method says, and in every hour it's between 0 and the
  gauge rain. The same goes for the rain in `--predict`. A storm's totals of gauge and net rain are right.
- A given loss is the one that's used. Any other follows [the rule](#losses) on the runoff depth, with
  its gaps bridged.
- A storm's readings are left as they were, so a bridged one is still missing.
- For a storm with rain and no given loss, the count of bridged hours is right, and so is whether it ran
  off more than its rain, ends high or falls well below its background. Other storms aren't checked:
  they show 0 bridged hours and get none of those three notes, whatever their readings.
- Records are refused for a missing last reading if, and only if, a storm with rain and no given loss
  has one.

It's **only tested** that the search for a loss ends, that the new rain's default loss is the median,
that storms with net rain aren't refused for having none, and that the fit is handed the net rain.

### Smoothing
These are **proved:**
- The smoothed response follows [the rule](#smoothing) from the fitted one, or from the earliest in a
  tie, and has the same hours. It's never negative, and carries exactly the given volume.
- The smoothed errors and prediction follow from the smoothed response, just as the others do from the
  fitted one. That prediction is never below `--background` either.
- Smoothing is done if, and only if, it's asked for. The fit's results and refusals are the same with
  it as without.

### Reading and printing
Three single steps in reading are **proved:**
- An amount is never read as negative, and a cell that's marked as missing gives no number.
- Adding a row to a storm keeps its rain and flow in step.
- The volume from `--area` is the area divided by 3.6.

The rest of reading the records and options is **only tested.** That covers the value of a number, which
storm a row belongs to, and how the steps are put together, including that a blank flow reaches the fit
as missing and not as 0.

The whole report is **only tested** too. The tests check that it shows the fractions it's given, how it
rounds them, and its reason why division didn't work. They also check which notes it prints, that those
name the storms that were found, and that `--smooth` only adds columns.

## Checking it yourself
These commands prove the claims, and run all of the tests:

    stet prove --thorough
    stet test --thorough --scripts

The claims on the fit and on smoothing are those of `study` and `smoothing_only_adds` in
[src/study.stet](src/study.stet), in terms that [src/rules.stet](src/rules.stet) defines. Those on losses
are the claims of `take_out` in [src/losses.stet](src/losses.stet), in the terms of
[src/loss_rules.stet](src/loss_rules.stet).

A module's tests are beside it in src/. [src/main.tests](src/main.tests) runs this page's examples, and
[src/command/](src/command) has the other tests of the whole command, with a file for each topic.

The scripts in test/ run the built program, by way of [test/harness.py](test/harness.py). Some compare
it with [test/model.py](test/model.py), a plain version of the command in Python that has a search of
its own.

| Script | What it checks |
|-|-|
| [reports.py](test/reports.py) | The whole report is the model's, on 1,024 cases that mix the options and kinds of record, and on 512 more for each method of losses, all with and without `--smooth`. |
| [ties.py](test/ties.py) | The ties are the model's, for responses of up to 12 hours. |
| [audit.py](test/audit.py) | The errors and predictions follow from responses of up to 72 hours, by arithmetic that isn't the model's. |
| [gauge.py](test/gauge.py) | Twenty storms' gauge rain gives the same fit as their net rain. |
| [pace.py](test/pace.py) | A wrong volume or background doesn't slow the fit much. |
| [quiet.py](test/quiet.py) | Long, quiet records take only a few seconds. |
| [shares.py](test/shares.py) | Proportional losses take at most three times as long as constant ones. |
