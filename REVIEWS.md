# Reviews

## 2027-01-08, at e2073e6

I found no wrong answer and no panic. I found two kinds of record that take minutes where seconds
would do.

### What I tried
- 10,000 small random studies, against a model of my own that tries every corner. They mixed gaps,
  ties, interleaved storms, their own backgrounds and losses, each method of losses, `--hours`,
  `--smooth` and amounts from 1e-40 to 1e40. The 6,428 that were fitted had the right losses,
  responses, errors and predictions, and `--smooth` only added columns. The rest were rightly refused.
- Odd files: a byte-order mark, CR LF, quotes, blank columns, an empty file, repeated rows and headers,
  a file cut short, a link, the program's own report as input, and names with control characters.
  Also malformed numbers and options, and a full or closed output.
- Large records: up to 100 storms, a year of hourly rows, readings every sixth hour, and long dry tails.

### Bugs
Times are on four cores. Both inputs come from this script, `storms.py`:

```python
import math, random, sys
count, wet, hours, rows, noise, least = map(eval, sys.argv[1:])
rng = random.Random(1)
shape = [(h + 0.5) ** 2 * math.exp(-10 * h / hours) for h in range(hours)]
unit = [10 * flow / sum(shape) for flow in shape]
print("storm,hour,rain,flow")
for name in range(count):
    rain = [rng.randint(1, 99) / 10 for _ in range(wet)] + [0] * (rows - wet)
    share = rng.uniform(least, 1)
    for h in range(rows):
        runoff = share * sum(rain[h - lag] * unit[lag] for lag in range(min(hours, h + 1)))
        print(f"s{name},{h},{rain[h]},{5 + runoff * rng.gauss(1, noise):.2f}")
```

**1. One storm and a month of steady flow take ten minutes.**

    python3 storms.py 1 6 24 720 0.02 1 > month.csv
    hydrograph month.csv -b 5 --area 36

- The input is 720 rows: six hours of rain, a day of runoff with 2% noise, and then a river that reads
  exactly its background, 5.00.
- The right answer is the fit, in seconds. With `--hours 48`, the same flows and the same total error,
  0.7400, take 0.07 s. The length alone doesn't explain it: with 2% more noise on every reading, the
  same 720 rows take 21 s without `--hours`.
- The program printed nothing for 585 s (29 minutes of processor time), and then gave that answer. The
  first 336 rows take 23 s. README.md advises `--hours` for long dry spells, but the program doesn't.

**2. Eighty storms take over two minutes with `--losses proportional`.**

    python3 storms.py 80 12 48 59 0.02 0.3 > many.csv
    hydrograph many.csv -b 5 --area 36 --losses proportional

- The input is 80 storms of 59 rows, with a 48-hour response and readings to two decimal places.
- The right answer is the fit, in seconds. The same file takes 3 s with `initial` and 8 s with
  `constant`. With the found shares in a `loss` column, rounded to four places, `proportional` takes 6 s.
- The program took 156 s. Forty such storms take 54 s, and twenty take 15 s. README.md shows that this
  method is the slowest, but only for twenty storms.

### For the owner to decide
README.md or NOTES.md names each of these, so I don't count them as bugs. Each exits with 0, and could
mislead a user.

1. **Drizzle cuts the default response short.** Rain 10, 0.1, 0.1, 0.1 and flow 1, 4.01, 3.05, 2.08,
   with `-b 0 -p 10`, give a response of one hour and a predicted peak of 10, where the river's was
   about 4. The only hint is "see --hours", in the line on division. Should there be a note?
2. **With `--losses`, a wrong area can hide a flood.** examples/gauge.csv with
   `-b 5 --area 360 --losses constant -p 3.5,1,3` predicts no rise at all, where `--area 36` predicts
   a peak of 15. No note mentions the units. Should one say when the loss takes all of the new rain?
3. **A gap over the peak lowers the prediction.** Blank June's reading of 19 in that file, and with
   `--area 36` its loss goes from 2 to 2.325, and the predicted peak from 15 to 14.025. The table
   counts one bridged hour, but there's no note.
4. **A given loss silences the notes on its storm.** Rain 2, 0, 0 and flow 9, blank, 30, with
   `-b 0 --losses constant`, get both notes on losses. With a `loss` of 1 they get neither, and
   `bridged` is 0. README.md called these findings proved right for every storm, which I've corrected.
5. **Overlapping storms with different names aren't separated,** even if their hours run on. With
   `-b 0 --volume 10`, take A at hours 0 and 1 (rain 1, 0 and flow 1, 4) and B at hours 2 to 5
   (rain 1, 0, 0, 0 and flow 4, 6, 3, 2). The response 1, 4, 3, 2 explains every reading, but B is
   charged an error of 5, with no note. SPEC.md's "overlapping storms" could be read to cover this.
6. **A storm with no readings can make a fit exact.** Rain 1, 0 and flow 1, 4, with `-b 0 --volume 10`,
   can't be fitted exactly. Add a storm with rain 1, 0, 0 and no readings, and the fit is exact, with
   its peak in an hour that nobody measured. A note names that hour.
7. **A tie's two responses don't bound the peak.** Rain 1, 3, 2, 1, 3 with one reading, 20, in the last
   hour, and `-b 0 --volume 10 --hours 5`, shows two responses that peak at 5. Yet 0, 0, 10, 0, 0 fits
   as well.
8. **The prediction ignores the storms' own backgrounds.** If every storm has a `background` of 50, and
   `-b 0` is given only because it's required, the predicted flow is 50 too low, with no note.
9. **Smoothing depends on a last hour with no flow.** The response 8, 4, 0 becomes 7, 4, 1, but with
   `--hours 2` the same records give 7, 5. This follows from the open question in NOTES.md.

## 2027-01-08, second review, at bb894bd

I found no wrong answer and no panic either. I found two ways in which one cell turns seconds into
minutes. The code is the same as in the review above, and I didn't repeat its cases.

### What I tried
- 1,000 studies with responses of 10 to 30 hours, built from a known response, with and without noise,
  gaps and losses. Their rain was uniform, alternating, binomial, doubling or led by a trace, and 214
  of them tied. Reversing or repeating the storms, adding a dry start, raising the background and changing
  the units all kept the response, and a shorter one never fitted better. Without losses, a prediction
  that was fed back as a record gave its response again.
- One changed cell in a large study: a blank, floating-point residue, and fill values up to 1e308.
- Other shapes of record: 1,000 short storms (2 s with `proportional`), and one unbroken record of
  overlapping storms with `--hours 48` (6 s for a year, and 82 s for ten).
- The notes, when a wrong area or background meets a light shower, a gap or a long tail.
- A pipe by its name, a folder, closed input and odd file names. Also semicolons, decimal commas, lone
  CRs, hours that wrap at midnight, and storms' names that look alike or reverse the text.

### Bugs
Times are on four cores.

**1. One missing reading turns a third of a second into three minutes.** This is `flat.py`:

```python
import sys
rows, odd = int(sys.argv[1]), sys.argv[2]
rain, flow = [2, 1], [7, 14, 15, 12, 7, 5, odd]
print("storm,hour,rain,flow")
for h in range(rows):
    print(f"March,{h},{rain[h] if h < 2 else 0},{flow[h] if h < 7 else 5}")
```

    python3 flat.py 1440 NA | hydrograph - -b 5 --area 36

- The input is March from examples/storms.csv, and then two months at the background, with hour 6 missing.
- The right answer is the exact fit, 1, 4, 3, 2 and then zeros, in seconds. It takes 0.3 s with `5` in
  place of `NA`, and 0.1 s with `NA` and `--hours 48`.
- The program printed nothing for 194 s, and then gave that answer. 720 rows take 28 s. A year's rows
  had taken 5 GB of memory when I stopped the run at 40 s.
- This is close to bug 1 above, but it needs no noise, and every reading agrees.

**2. One cell of floating-point residue makes a fit ten times slower.** With `storms.py` from above:

    python3 storms.py 20 12 120 131 0.02 1 > twenty.csv
    sed 's/^s6,1,0.3,/s6,1,0.30000000000000004,/' twenty.csv | hydrograph - -b 5 --area 36

- The input is 2,620 rows, whose rain has one decimal place, except that one 0.3 is written as Python
  prints 0.1 + 0.2.
- The right answer is the fit, in about the 19 s that twenty.csv takes.
- The program took 178 s, and printed the same report, byte for byte. README.md warns that rain with 17
  digits is slow, but not that one such cell is enough.

### For the owner to decide
Each of these follows from SPEC.md, README.md or NOTES.md, or could fairly be wanted, so I don't count
them as bugs.

1. **A light shower turns a wrong area into a false flood, and silences the note on units.** Add a storm
   to examples/storms.csv with rain 0.1, 0, 0, 0, 0, 0, 0 and flow 5.1, 5.4, 5.3, 5.2, 5, 5, 5, which
   agrees with the others. With `-b 5 --area 360 -p 2,0,1.5`, the response is 1, 4, 3, 2, 0, 0, 90, and
   the predicted peak is 185, against 15 with `--area 36`. March and June show no error, and there's no
   note. Without the shower, the note on units appears. Should there be one when much of the volume
   lies in hours that only a trace of rain covers?
2. **An area that's a little too large raises the peak much more.** In 100 studies of four storms with
   2% noise, an area 20% too large gave 96 responses whose peak was 50% to 82% too high, with no note.
   On examples/storms.csv, `-b 5 --area 54` puts all of the spare volume on the peak: 1, 9, 3, 2.
3. **With `--losses`, a long tail just under the background cancels the storm.** Take rain 5 in the first
   hour, and flow 7, 13, 11, 9 and then 80 hours of 4.8, with
   `-b 5 --volume 10 --hours 4 --losses constant -p 5`. The net rain is 0.4 in place of 2, so the very rain
   that gave a peak of 13 is predicted to give 7. The only note is on a tie.
4. **A refusal can point away from its cause.** examples/gauge.csv with
   `-b 11 --area 36 --losses constant` says that "no flow reading depends on any rain", though the river
   rises to 19 after rain. It means net rain, and mentions neither the losses nor the background.
5. **A misnamed optional column is dropped without a word.** With `baseflow` as the heading for
   `background`, every storm gets `--background`. Should the report name the columns that it ignored?
6. **Spaces around a quoted cell are refused,** as in the row `0, "May 3", 1, 1` under
   `hour, storm, rain, flow`. That's strict CSV, and the message gives the line, but NOTES.md says that
   spaces around a cell are ignored.
