// The notes on the fit: on ties, on hours that no reading covers, and on runoff that's unlike the
// model's. Those on losses are in losses.tests.
import server/scenarios { CommandResult, run_command }
import ../main { example, rows_of, run_on, with_tool }
import ../samples { Amount }

test "a tie shows both responses and both predictions, here as fractions" with scenarios {
  expected = """
    Fit: exact, by least total absolute error.
    Division didn't work: no storm has enough readings in a row from its first rain.
    Note: several responses fit equally well. The earliest is chosen, and the latest is beside it.
    Note: no reading covers these hours of the response, which take any spare volume: 1, 2.

    Response to one unit of rain (volume 1)
    hour  flow  latest
       0   1/3     1/3
       1   2/3       0
       2     0     2/3

    Leftover error (total 0)
    storm  background  readings  missing  error
    a               1         1        2      0

    Predicted flow, with the background
    hour  flow  latest
       0   5/3     5/3
       1   7/3       1
       2     1     7/3

    """
  with_tool(() => {
    expect run_on("a,0,3,2 a,1,0, a,2,0,NA", "-b 1 -p 2 --fractions")
      == CommandResult { stdout: expected }
  })
}

test "without --area or --volume, the volume is 1, and the note on units follows that on a tie"
    with scenarios {
  rows = "March,0,2,7 March,1,1,14 March,2,0,15 March,3,0,12 March,4,0,7"
  expected = """
    Fit: approximate, by least total absolute error.
    Division didn't work: the quotient has the wrong volume, 10.
    Note: several responses fit equally well. The earliest is chosen, and the latest is beside it.
    Note: the readings show over twice the modeled runoff. Check the units, the background, and --area or --volume.

    Response to one unit of rain (volume 1.0000)
    hour    flow  latest
       0  1.0000  0.0000
       1  0.0000  0.0000
       2  0.0000  0.0000
       3  0.0000  1.0000

    Leftover error (total 27.0000)
    storm  background  readings  missing    error
    March      5.0000         5        0  27.0000

    """
  with_tool(() => {
    expect run_on(rows, "-b 5") == CommandResult { stdout: expected }
  })
}

test "the note on units leaves out the one that names storms" with scenarios {
  expected = """
    Fit: approximate, by least total absolute error.
    Division didn't work: it leaves a remainder, so the readings disagree or the response is too short (see --hours).
    Note: the readings show under half of the modeled runoff. Check the units, the background, and --area or --volume.

    Response to one unit of rain (volume 100.0000)
    hour     flow
       0   1.0000
       1  94.0000
       2   3.0000
       3   2.0000

    Leftover error (total 539.6000)
    storm    background  readings  missing     error
    March        5.0000         5        0  270.0000
    June         5.0000         5        1   90.0000
    October      5.0000         5        0  179.6000

    """
  with_tool(() => {
    expect run_command("storms.csv -b 5 --area 360") == CommandResult { stdout: expected }
  })
}

test "a light shower that takes up a wrong area's spare volume is named" with scenarios {
  shower = """
    Shower,0,0.1,5.1 Shower,1,0,5.4 Shower,2,0,5.3
    Shower,3,0,5.2 Shower,4,0,5 Shower,5,0,5 Shower,6,0,5
    """
  expected = """
    Fit: approximate, by least total absolute error.
    Division didn't work: it leaves a remainder, so the readings disagree or the response is too short (see --hours).
    Note: these storms ran off over a tenth more or less than modeled, so check the background and --area or --volume: Shower.

    Response to one unit of rain (volume 100.0000)
    hour     flow
       0   1.0000
       1   4.0000
       2   3.0000
       3   2.0000
       4   0.0000
       5   0.0000
       6  90.0000

    Leftover error (total 9.8000)
    storm    background  readings  missing   error
    March        5.0000         5        0  0.0000
    June         5.0000         5        1  0.0000
    October      5.0000         5        0  0.8000
    Shower       5.0000         7        0  9.0000

    Predicted flow, with the background
    hour      flow
       0    7.0000
       1   13.0000
       2   12.5000
       3   15.0000
       4    9.5000
       5    8.0000
       6  185.0000
       7    5.0000
       8  140.0000

    """
  with_tool(() => {
    expect run_on(rows_of(example) + shower, "-b 5 --area 360 -p 2,0,1.5")
      == CommandResult { stdout: expected }
  })
}

test "a storm is named if it's off by over a tenth of the fitted runoff, in the hours that were read"
    with scenarios {
  rows = """
    Big,0,10,15 Big,1,0,45 Big,2,0,35 Big,3,0,25
    Tenth,0,1,6 Tenth,1,0,10 Tenth,2,0,8 Tenth,3,0,7
    Over,0,1,6 Over,1,0,9 Over,2,0,9.01 Over,3,0,7
    Gap,0,1,6 Gap,1,0, Gap,2,0,8 Gap,3,0,7
    Short,0,1,6 Short,1,0,9 Short,2,0,8 Short,3,0,6
    Under,0,1,6 Under,1,0,7.99 Under,2,0,8 Under,3,0,7
    Dry,0,0,5 Dry,1,0,5.2
    """
  expected = """
    Fit: approximate, by least total absolute error.
    Division didn't work: it leaves a remainder, so the readings disagree or the response is too short (see --hours).
    Note: these storms ran off over a tenth more or less than modeled, so check the background and --area or --volume: Over, Under.

    Response to one unit of rain (volume 10.0000)
    hour    flow  smoothed
       0  1.0000    1.7500
       1  4.0000    3.0000
       2  3.0000    3.0000
       3  2.0000    2.2500

    Leftover error (total 4.2200)
    storm  background  readings  missing   error  smoothed
    Big        5.0000         4        0  0.0000   20.0000
    Tenth      5.0000         4        0  1.0000    3.0000
    Over       5.0000         4        0  1.0100    3.0100
    Gap        5.0000         3        1  0.0000    1.0000
    Short      5.0000         4        0  1.0000    3.0000
    Under      5.0000         4        0  1.0100    1.0100
    Dry        5.0000         2        0  0.2000    0.2000

    """
  with_tool(() => {
    expect run_on(rows, "-b 5 --area 36 --smooth") == CommandResult { stdout: expected }
  })
}

// How many hours a record goes on after its storm has run off.
type Quiet = Int where 0 <= it <= 4

test "in full records, a volume that's over an eighth off always gets a note, and the right one none" (
  response: [Amount; 3],
  storms: [(Amount, Quiet); 3],
) with scenarios {
  flows = [1] + response.map(flow => Int(flow))
  var rows = List<Text>()
  for name, (weight, quiet) in storms {
    tenths = 10.pow(weight)  // from a light shower to a cloudburst
    for hour in 0..flows.size + quiet {
      rain = if hour == 0 { tenths } else { 0 }
      rows.push("{name},{hour},{rain}/10,{tenths * (flows.get(hour) else 0)}/10")
    }
  }

  with_tool(() => {
    for percent in [10, 87, 100, 113, 150, 1000] {
      output = run_on(rows.join(" "), "-b 0 --volume {percent * flows.sum()}/100").stdout
      expect output.contains("--area or --volume") == (percent != 100)
    }
  })
}
