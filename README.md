# River response from storms

`hydrograph` recovers a river's unit hydrograph, the flow that follows one unit of rain over
successive hours, from the records of several storms. It tries polynomial division first. If that
doesn't work, it finds the nonnegative response with the least total absolute error, in exact
fractions.

    stet build -o tmp/hydrograph
    tmp/hydrograph examples/storms.csv --background 5 --area 36 --predict 2,0,1.5

prints

    Fit: approximate, by least total absolute error.
    Division didn't work: it leaves a remainder, so the readings disagree or the response is too short (see --hours).

    Response to one unit of rain (volume 10.0000)
    hour    flow
       0  1.0000
       1  4.0000
       2  3.0000
       3  2.0000

    Leftover error (total 0.8000)
    storm    background  readings  missing   error
    March        5.0000         5        0  0.0000
    June         5.0000         5        1  0.0000
    October      5.0000         5        0  0.8000

    Predicted flow, with the background
    hour     flow
       0   7.0000
       1  13.0000
       2  12.5000
       3  15.0000
       4   9.5000
       5   8.0000

## The records
Give a CSV file, or `-` for standard input, with a row for every hour of every storm, as in
[examples/storms.csv](examples/storms.csv). Numbers look like `2`, `0.25`, `2.5e-3` or `1/3`.

| Column | Holds |
|-|-|
| `storm` | the storm's name |
| `hour` | a whole number, which goes up by one within a storm |
| `rain` | the rain that runs off, after losses; 0 for a dry hour |
| `flow` | the river's flow, background included; blank or `NA` if the reading is missing |
| `background` | optional: this storm's own background flow |

Each name is a record of its own, with no runoff from any other. So if rain falls while an earlier
storm is still running off, give both storms one name, and the fit will separate them.

## Options
| Option | Gives |
|-|-|
| `-b`, `--background FLOW` | the river's steady flow when there's no rain (required) |
| `--area KM2` | the volume of one unit of rain, from the area, for rain in mm and flow in m³/s |
| `--volume SUM` | that volume in any units, as the sum of the response's flows; 1 without either option |
| `--hours N` | the response's length; by default, the longest stretch from an hour of rain through the dry hours after it |
| `-p`, `--predict RAIN` | hourly rain to predict the flow for |
| `--fractions` | exact fractions, in place of four decimal places with `~` on what's rounded |

Give `--hours` if the river never settles before more rain falls or the record ends, or if the records
have dry spells that are much longer than the response.

The exit code is 0 for a fit, exact or not, 1 for records that can't be used, 2 for a wrong option
or an unreadable file, and 3 if the output was lost.

In a tie, the earliest and the latest response aren't the ends of a range. Another that ties may have
a higher peak than both, and so may its prediction.

Division is quick. On four cores, fitting twenty storms that disagree took 2 seconds for a response
of 48 hours, 5 for 72 hours, 20 for 120 and 200 for 240. Rain with 17 digits takes about ten times
as long as rain with one decimal place.

## What's proved and what's tested
The proofs start from the records as they were read, and end at the exact fractions that the report
is given, all in your own units. They're the claims of `study` in [src/study.stet](src/study.stet),
in terms that [src/rules.stet](src/rules.stet) defines. They cover the runs that end without a panic.

**Proved:**
- A fit is called exact if, and only if, it reproduces every reading, and just then the total error
  is zero.
- A storm's leftover error is the sum of the distances from its readings to the flow that its rain,
  its background and the response give. The total is the sum of those errors, and the counts of
  readings and missing ones are right.
- A missing reading adds nothing to any error, including the one that's minimized.
- A prediction is the background plus the response to each hour's rain, until all of it has run off.
  It's never below the background. The same goes for the latest response's, in a tie.
- Records aren't refused for having nothing to fit, or for `--hours`, if some reading was taken in an
  hour with rain and some record is long enough. The response is as long as `--hours` says.
- Without `--hours`, one reading during or after rain is enough not to be refused, and the response
  lasts through every dry spell that follows rain.
- Single steps on the way in: reading an amount never gives a negative one, reading a cell gives no
  number if it's marked as missing, adding a row keeps its rain and flow in step, and the volume from
  `--area` is the area divided by 3.6.

**Checked on every run,** by checks that are proved to let no wrong answer through:
- The response is never negative, and carries exactly the given volume.
- No other such response of that length has less total error.
- If no tie is found, every other such response has more error.
- If a tie is found, its two responses differ and have the same error. No response with that error
  is earlier than the first, or later than the second.
- Scaling the records to whole numbers loses nothing.

If one of those checks failed, the program would panic and print no response.

**Only tested:**
- that the search ends and passes the checks, and that division finds the quotient when there is one
- the rest of reading the records and options: how those steps are put together, the value of a
  number, and which storm a row belongs to
- that the default length is no longer than it has to be, and the refusals in other cases
- the report: that it shows the fractions it's given, how it rounds them, its notes and its reason
  why division didn't work

[test/model.py](test/model.py) is a plain version of the command in Python, with a search of its own.
The built program has to give its whole report on 1,024 cases that mix the options and kinds of
record, and its ties for responses of up to 12 hours. Responses of 72 hours are audited without it.
[test/pace.py](test/pace.py) checks that a wrong volume or background doesn't slow the fit much.
