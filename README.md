# River response from storms

`hydrograph` recovers a river's unit hydrograph, the flow that follows one unit of rain over
successive hours, from the records of several storms. It tries polynomial division first. If that
doesn't work, it finds the nonnegative response with the least total absolute error, in exact
fractions.

    stet build -o tmp/hydrograph
    tmp/hydrograph examples/storms.csv --background 5 --area 36 --predict 2,0,1.5

prints

    Fit: approximate, by least total absolute error.
    Division didn't work: it leaves a remainder, so the readings disagree.

    Response to one unit of rain (volume 10.0000)
    hour    flow
       0  1.0000
       1  4.0000
       2  3.0000
       3  2.0000

    Leftover error (total 0.8000)
    storm    background  readings  missing   error
    March        5.0000         5        0  0.0000
    June         5.0000         5        1  0.0000
    October      5.0000         5        0  0.8000

    Predicted flow, with the background
    hour     flow
       0   7.0000
       1  13.0000
       2  12.5000
       3  15.0000
       4   9.5000
       5   8.0000

## The records
Give a CSV file, or `-` for standard input, with a row for every hour of every storm, as in
[examples/storms.csv](examples/storms.csv). Numbers look like `2`, `0.25`, `2.5e-3` or `1/3`.

| Column | Holds |
|-|-|
| `storm` | the storm's name |
| `hour` | a whole number, which goes up by one within a storm |
| `rain` | the rain that runs off, after losses; 0 for a dry hour |
| `flow` | the river's flow, background included; blank or `NA` if the reading is missing |
| `background` | optional: this storm's own background flow |

## Options
| Option | Gives |
|-|-|
| `-b`, `--background FLOW` | the river's steady flow when there's no rain (required) |
| `--area KM2` | the volume of one unit of rain, from the area, for rain in mm and flow in m³/s |
| `--volume SUM` | that volume in any units, as the sum of the response's flows; 1 without either option |
| `--hours N` | the response's length; by default, the longest stretch from a storm's last rain to its last row |
| `-p`, `--predict RAIN` | hourly rain to predict the flow for |
| `--fractions` | exact fractions, in place of four decimal places with `~` on what's rounded |

Give `--hours` if the records end before the river has settled, or long after.

The exit code is 0 for a fit, exact or not, 1 for records that can't be used, 2 for a wrong option
or an unreadable file, and 3 if the output was lost.

Division is instant. On four cores, fitting storms that disagree took under a second for a response
of 48 hours, 4 seconds for 72 hours, 15 for 120 and 90 for 240.

## What's proved and what's tested
**Proved,** of the fit in exact fractions, before it's printed:
- A fit is called exact if, and only if, it reproduces every reading.
- A storm's error is the sum of the distances from its readings to the modeled flow. A missing
  reading adds nothing to it, or to the error that's minimized.
- A prediction is the background plus the response to each hour's rain. It's never below the
  background, as long as no rain is negative. Refusing negative rain is only tested.

**Checked on every run,** by checks that are proved to let no wrong answer through:
- The response is never negative, and carries exactly the given volume.
- No other such response of that length has less total error.

If the search ever failed those checks, the program would panic and print no response.

**Only tested:** that the search ends and passes the checks; that division finds the quotient; finding
and breaking ties; reading the records and options; the volume from `--area`; the default length;
putting errors and predictions back in your units; and the report with its notes. The tests include
a model that tries every corner, and an audit of the built program's reports in Python.
