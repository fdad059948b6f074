// These tests run the real main on a simulated machine.
import server/scenarios { CommandResult, run_command }
import ./samples { csv_of }

pub const example: Str = embed "../examples/storms.csv"
pub const gauge_example: Str = embed "../examples/gauge.csv"

pub fn with_tool(scene: fn()) {
  scenarios.run(
    main,
    autostart: false,
    files: [("storms.csv", example), ("gauge.csv", gauge_example)],
    scene,
  )
}

// Gives the command those rows on its standard input, as `csv_of` writes them.
pub fn run_on(rows: Str, options: Str = "-b 0", extra_column: Str? = none) -> CommandResult {
  run_command("- {options}", input: csv_of(rows, extra_column))
}

pub fn rows_of(file: Str) -> Str { file.trim_prefix(csv_of("")) }

test "the README's example" with scenarios {
  expected = """
    Fit: approximate, by least total absolute error.
    Division didn't work: it leaves a remainder, so the readings disagree or the response is too short (see --hours).

    Response to one unit of rain (volume 10.0000)
    hour    flow
       0  1.0000
       1  4.0000
       2  3.0000
       3  2.0000

    Leftover error (total 0.8000)
    storm    background  readings  missing   error
    March        5.0000         5        0  0.0000
    June         5.0000         5        1  0.0000
    October      5.0000         5        0  0.8000

    Predicted flow, with the background
    hour     flow
       0   7.0000
       1  13.0000
       2  12.5000
       3  15.0000
       4   9.5000
       5   8.0000

    """
  with_tool(() => {
    expect run_command("storms.csv --background 5 --area 36 --predict 2,0,1.5")
      == CommandResult { stdout: expected }
  })
}

test "a tie shows both responses and both predictions, here as fractions" with scenarios {
  expected = """
    Fit: exact, by least total absolute error.
    Division didn't work: no storm has enough readings in a row from its first rain.
    Note: several responses fit equally well. The earliest is chosen, and the latest is beside it.
    Note: no reading covers these hours of the response, which take any spare volume: 1, 2.

    Response to one unit of rain (volume 1)
    hour  flow  latest
       0   1/3     1/3
       1   2/3       0
       2     0     2/3

    Leftover error (total 0)
    storm  background  readings  missing  error
    a               1         1        2      0

    Predicted flow, with the background
    hour  flow  latest
       0   5/3     5/3
       1   7/3       1
       2     1     7/3

    """
  with_tool(() => {
    expect run_on("a,0,3,2 a,1,0, a,2,0,NA", "-b 1 -p 2 --fractions")
      == CommandResult { stdout: expected }
  })
}

test "a wrong volume is explained, and the right one divides exactly" with scenarios {
  with_tool(() => {
    rows = "a,0,1,2 a,1,0,3"
    wrong = run_on(rows).stdout
    expect wrong.starts_with("Fit: approximate") and wrong.contains("the wrong volume, 5.")
    expect wrong.contains("over twice the modeled runoff")
    expect run_on(rows, "-b 0 --volume 11").stdout.contains("under half of the modeled runoff")

    for option in ["--volume 5", "--area 18"] {
      expect run_on(rows, "-b 0 {option}").stdout
        .starts_with("Fit: exact, by polynomial division.\n\n")
    }
  })
}

test "when it never stops raining, the report points to the response's length" with scenarios {
  with_tool(() => {
    rows = "a,0,10,1 a,1,10,5 a,2,10,8 a,3,10,10 a,4,10,10"
    expect run_on(rows).stdout.contains("--hours")
    expect run_on(rows, "-b 0 --hours 4").stdout.starts_with("Fit: exact, by polynomial division.")
  })
}

type Amount = Int where 0 <= it <= 3

test "readings that come from one response are fitted exactly, or the report points to --hours" (
  response: [Amount; 3],
  later_rain: [Amount; 5],
) with scenarios {
  flows = [1] + response.map(flow => Int(flow))
  rain = [1] + later_rain.map(depth => Int(depth))
  var rows = List<Text>()
  for hour, depth in rain {
    var reading = 0
    for lag, flow in flows { reading += flow * (rain.get(hour - lag) else 0) }
    rows.push("a,{hour},{depth},{reading}")
  }

  with_tool(() => {
    output = run_on(rows.join(" "), "-b 0 --volume {flows.sum()}").stdout
    expect output.starts_with("Fit: exact") or output.contains("--hours")
  })
}

test "a negative quotient is explained and not printed" with scenarios {
  with_tool(() => {
    output = run_on("a,0,1,7 a,1,0,4", "-b 5").stdout
    expect output.contains("the quotient has a negative flow") and not output.contains("-")
  })
}

test "an error that's too small to print still isn't exact" with scenarios {
  with_tool(() => {
    output = run_on("a,0,1,1.000000000000000000000000000001").stdout
    expect output.starts_with("Fit: approximate") and output.contains("(total ~0.0000)")
  })
}

test "a storm's name can't add a line to the report" with scenarios {
  with_tool(() => {
    output = run_on("\"a\nFit:exact\",0,1,2").stdout
    expect output.lines().count(line => line.starts_with("Fit:")) == 1
  })
}

test "the README's example of losses" with scenarios {
  expected = """
    Fit: exact, by polynomial division.

    Losses (constant)
    storm    rain     net    loss  bridged
    March  5.5000  3.0000  1.0000        0
    June   9.2000  4.0000  2.0000        0

    Response to one unit of rain (volume 10.0000)
    hour    flow
       0  1.0000
       1  4.0000
       2  3.0000
       3  2.0000
       4  0.0000

    Leftover error (total 0.0000)
    storm  background  readings  missing   error
    March      5.0000         6        0  0.0000
    June       5.0000         7        0  0.0000

    Predicted flow, with the background (loss 1.5000)
    hour     flow
       0   7.0000
       1  13.0000
       2  12.5000
       3  15.0000
       4   9.5000
       5   8.0000
       6   5.0000

    """
  with_tool(() => {
    expect run_command("gauge.csv -b 5 --area 36 --losses constant -p 3.5,1,3")
      == CommandResult { stdout: expected }
  })
}

test "initial losses may be found or given" with scenarios {
  rows = """
    April,0,1,2, April,1,3,3.5, April,2,1,6, April,3,0,5.5, April,4,0,3, April,5,0,2,
    May,0,2,2,3 May,1,3,4, May,2,0,6, May,3,0,,
    """
  expected = """
    Fit: exact, by polynomial division.

    Losses (initial)
    storm  rain  net  loss  bridged
    April     5  5/2   5/2        0
    May       5    2     3        0

    Response to one unit of rain (volume 4)
    hour  flow
       0     1
       1     2
       2     1
       3     0

    Leftover error (total 0)
    storm  background  readings  missing  error
    April           2         6        0      0
    May             2         3        1      0

    Predicted flow, with the background (loss 3/2)
    hour  flow
       0     2
       1   7/2
       2     6
       3  11/2
       4     3
       5     2

    """
  with_tool(() => {
    expect run_on(
      rows,
      "-b 2 --volume 4 --losses initial -p 1,2,1 --predict-loss 1.5 --fractions",
      "loss",
    ) == CommandResult { stdout: expected }
  })
}

test "proportional losses are found across gaps" with scenarios {
  rows = "A,0,4,3, A,1,2,6, A,2,0,, A,3,0,2, A,4,0,1, B,0,3,,3 B,1,0,5, B,2,0,4, B,3,0,2.9,"
  expected = """
    Fit: approximate, by least total absolute error.
    Division didn't work: no storm has enough readings in a row from its first rain.

    Losses (proportional)
    storm  rain    net   loss  bridged
    A         6   11/4  13/24        1
    B         3  39/40  27/40        1

    Response to one unit of rain (volume 4)
    hour     flow
       0    12/11
       1    80/39
       2  368/429

    Leftover error (total 9223/12870)
    storm  background  readings  missing   error
    A               1         4        1  53/117
    B               3         3        1  29/110

    Predicted flow, with the background (loss 73/120)
    hour       flow
       0      58/11
       1   1057/117
       2  5611/1287

    """
  with_tool(() => {
    expect run_on(
      rows,
      "-b 1 --volume 4 --hours 3 --losses proportional -p 10 --fractions",
      "background",
    ) == CommandResult { stdout: expected }
  })
}

test "losses that can't be trusted are noted" with scenarios {
  rows = """
    Thaw,0,1,3 Thaw,1,0,5 Thaw,2,0,3 Thaw,3,0,1
    Cut,0,4,3 Cut,1,0,5 Cut,2,0,3
    Summer,0,2,1 Summer,1,3,0.5 Summer,2,0,1
    Dry,0,0,1 Dry,1,0,
    Wet,0,6,3 Wet,1,0,6 Wet,2,0,2.5 Wet,3,0,1.5
    """
  expected = """
    Fit: approximate, by least total absolute error.
    Division didn't work: it leaves a remainder, so the readings disagree or the response is too short (see --hours).
    Note: several responses fit equally well. The earliest is chosen, and the latest is beside it.
    Note: these storms ran off over a tenth more or less than modeled, so check the background and --area or --volume: Thaw.
    Note: these storms ran off more than their rain, so they have no loss: Thaw.
    Note: these storms end with the river still high, so their losses may be too large: Cut.
    Note: these storms fall well below their background, so their losses may be too large: Summer.

    Losses (constant)
    storm     rain     net    loss  bridged
    Thaw    1.0000  1.0000  0.0000        0
    Cut     4.0000  2.0000  2.0000        0
    Summer  5.0000  0.0000  3.0000        0
    Dry     0.0000  0.0000  0.0000        0
    Wet     6.0000  2.2500  3.7500        0

    Response to one unit of rain (volume 4.0000)
    hour     flow   latest
       0   1.0000  ~0.8889
       1  ~2.2222  ~2.2222
       2  ~0.7778  ~0.8889

    Leftover error (total ~6.3889)
    storm   background  readings  missing    error
    Thaw        1.0000         4        0   4.0000
    Cut         1.0000         3        0  ~0.8889
    Summer      1.0000         3        0   0.5000
    Dry         1.0000         1        1   0.0000
    Wet         1.0000         4        0   1.0000

    Predicted flow, with the background (loss 2.0000)
    hour     flow   latest
       0   2.0000  ~1.8889
       1  ~3.2222  ~3.2222
       2  ~1.7778  ~1.8889
       3   1.0000   1.0000

    """
  with_tool(() => {
    expect run_on(rows, "-b 1 --volume 4 --hours 3 --losses constant -p 3,1")
      == CommandResult { stdout: expected }
  })
}

test "without --losses, the loss column is ignored" with scenarios {
  rows = "A,0,2,3,heavy A,1,0,5, A,2,0,3,"
  expected = """
    Fit: exact, by polynomial division.

    Response to one unit of rain (volume 4.0000)
    hour    flow
       0  1.0000
       1  2.0000
       2  1.0000

    Leftover error (total 0.0000)
    storm  background  readings  missing   error
    A          1.0000         3        0  0.0000

    Predicted flow, with the background
    hour    flow
       0  3.0000
       1  5.0000
       2  3.0000

    """
  with_tool(() => {
    expect run_on(rows, "-b 1 --volume 4 -p 2", "loss") == CommandResult { stdout: expected }
  })
}

test "a storm's name can't add a line to a note, or to a refusal" with scenarios {
  with_tool(() => {
    output = run_on("\"a\nb\",0,1,2 c,0,1,2", "-b 0 --losses initial").stdout
    expect output.contains("so they have no loss: a\u{fffd}b, c.\n")
    expect output.contains("may be too large: a\u{fffd}b, c.\n")
    expect run_on("\"a\nb\",0,1,2 c,0,1,2").stdout.contains("or --volume: a\u{fffd}b, c.\n")
    expect run_on("\"a\nb\",0,1,", "-b 0 --losses initial").stderr.lines().size == 1
  })
}

test "the README's example of smoothing, whose ends keep their flow" with scenarios {
  expected = """
    Fit: approximate, by least total absolute error.
    Division didn't work: it leaves a remainder, so the readings disagree or the response is too short (see --hours).

    Response to one unit of rain (volume 10.0000)
    hour    flow  smoothed
       0  1.0000    1.7500
       1  4.0000    3.0000
       2  3.0000    3.0000
       3  2.0000    2.2500

    Leftover error (total 0.8000)
    storm    background  readings  missing   error  smoothed
    March        5.0000         5        0  0.0000    4.5000
    June         5.0000         5        1  0.0000    4.7500
    October      5.0000         5        0  0.8000    4.0500

    Predicted flow, with the background
    hour     flow  smoothed
       0   7.0000    8.5000
       1  13.0000   11.0000
       2  12.5000   13.6250
       3  15.0000   14.0000
       4   9.5000    9.5000
       5   8.0000    8.3750

    """
  with_tool(() => {
    expect run_command("storms.csv -b 5 --area 36 --smooth --predict 2,0,1.5")
      == CommandResult { stdout: expected }
  })
}

test "a light shower that takes up a wrong area's spare volume is named" with scenarios {
  shower = """
    Shower,0,0.1,5.1 Shower,1,0,5.4 Shower,2,0,5.3
    Shower,3,0,5.2 Shower,4,0,5 Shower,5,0,5 Shower,6,0,5
    """
  expected = """
    Fit: approximate, by least total absolute error.
    Division didn't work: it leaves a remainder, so the readings disagree or the response is too short (see --hours).
    Note: these storms ran off over a tenth more or less than modeled, so check the background and --area or --volume: Shower.

    Response to one unit of rain (volume 100.0000)
    hour     flow
       0   1.0000
       1   4.0000
       2   3.0000
       3   2.0000
       4   0.0000
       5   0.0000
       6  90.0000

    Leftover error (total 9.8000)
    storm    background  readings  missing   error
    March        5.0000         5        0  0.0000
    June         5.0000         5        1  0.0000
    October      5.0000         5        0  0.8000
    Shower       5.0000         7        0  9.0000

    Predicted flow, with the background
    hour      flow
       0    7.0000
       1   13.0000
       2   12.5000
       3   15.0000
       4    9.5000
       5    8.0000
       6  185.0000
       7    5.0000
       8  140.0000

    """
  with_tool(() => {
    expect run_on(rows_of(example) + shower, "-b 5 --area 360 -p 2,0,1.5")
      == CommandResult { stdout: expected }
  })
}

test "the note on units leaves out the one that names storms" with scenarios {
  expected = """
    Fit: approximate, by least total absolute error.
    Division didn't work: it leaves a remainder, so the readings disagree or the response is too short (see --hours).
    Note: the readings show under half of the modeled runoff. Check the units, the background, and --area or --volume.

    Response to one unit of rain (volume 100.0000)
    hour     flow
       0   1.0000
       1  94.0000
       2   3.0000
       3   2.0000

    Leftover error (total 539.6000)
    storm    background  readings  missing     error
    March        5.0000         5        0  270.0000
    June         5.0000         5        1   90.0000
    October      5.0000         5        0  179.6000

    """
  with_tool(() => {
    expect run_command("storms.csv -b 5 --area 360") == CommandResult { stdout: expected }
  })
}

test "a storm is named if it's off by over a tenth of the fitted runoff, in the hours that were read"
    with scenarios {
  rows = """
    Big,0,10,15 Big,1,0,45 Big,2,0,35 Big,3,0,25
    Tenth,0,1,6 Tenth,1,0,10 Tenth,2,0,8 Tenth,3,0,7
    Over,0,1,6 Over,1,0,9 Over,2,0,9.01 Over,3,0,7
    Gap,0,1,6 Gap,1,0, Gap,2,0,8 Gap,3,0,7
    Short,0,1,6 Short,1,0,9 Short,2,0,8 Short,3,0,6
    Under,0,1,6 Under,1,0,7.99 Under,2,0,8 Under,3,0,7
    Dry,0,0,5 Dry,1,0,5.2
    """
  expected = """
    Fit: approximate, by least total absolute error.
    Division didn't work: it leaves a remainder, so the readings disagree or the response is too short (see --hours).
    Note: these storms ran off over a tenth more or less than modeled, so check the background and --area or --volume: Over, Under.

    Response to one unit of rain (volume 10.0000)
    hour    flow  smoothed
       0  1.0000    1.7500
       1  4.0000    3.0000
       2  3.0000    3.0000
       3  2.0000    2.2500

    Leftover error (total 4.2200)
    storm  background  readings  missing   error  smoothed
    Big        5.0000         4        0  0.0000   20.0000
    Tenth      5.0000         4        0  1.0000    3.0000
    Over       5.0000         4        0  1.0100    3.0100
    Gap        5.0000         3        1  0.0000    1.0000
    Short      5.0000         4        0  1.0000    3.0000
    Under      5.0000         4        0  1.0100    1.0100
    Dry        5.0000         2        0  0.2000    0.2000

    """
  with_tool(() => {
    expect run_on(rows, "-b 5 --area 36 --smooth") == CommandResult { stdout: expected }
  })
}

// How many hours a record goes on after its storm has run off.
type Quiet = Int where 0 <= it <= 4

test "in full records, a volume that's over an eighth off always gets a note, and the right one none" (
  response: [Amount; 3],
  storms: [(Amount, Quiet); 3],
) with scenarios {
  flows = [1] + response.map(flow => Int(flow))
  var rows = List<Text>()
  for name, (weight, quiet) in storms {
    tenths = 10.pow(weight)  // from a light shower to a cloudburst
    for hour in 0..flows.size + quiet {
      rain = if hour == 0 { tenths } else { 0 }
      rows.push("{name},{hour},{rain}/10,{tenths * (flows.get(hour) else 0)}/10")
    }
  }

  with_tool(() => {
    for percent in [10, 87, 100, 113, 150, 1000] {
      output = run_on(rows.join(" "), "-b 0 --volume {percent * flows.sum()}/100").stdout
      expect output.contains("--area or --volume") == (percent != 100)
    }
  })
}

test "a long tail just under the background is noted" with scenarios {
  rows = "May,0,5,7 May,1,0,13 May,2,0,11 May,3,0,9 "
    + List.filled_by(80, at => "May,{4 + at},0,4.8").join(" ")
  expected = """
    Fit: approximate, by least total absolute error.
    Division didn't work: it leaves a remainder, so the readings disagree or the response is too short (see --hours).
    Note: several responses fit equally well. The earliest is chosen, and the latest is beside it.
    Note: these storms fall well below their background, so their losses may be too large: May.

    Losses (constant)
    storm    rain     net    loss  bridged
    May    5.0000  0.4000  4.6000        0

    Response to one unit of rain (volume 10.0000)
    hour    flow   latest
       0  5.0000   0.0000
       1  5.0000   0.0000
       2  0.0000   0.0000
       3  0.0000  10.0000

    Leftover error (total 32.0000)
    storm  background  readings  missing    error
    May        5.0000        84        0  32.0000

    Predicted flow, with the background (loss 4.6000)
    hour    flow  latest
       0  7.0000  5.0000
       1  7.0000  5.0000
       2  5.0000  5.0000
       3  5.0000  9.0000

    """
  with_tool(() => {
    expect run_on(rows, "-b 5 --volume 10 --hours 4 --losses constant -p 5")
      == CommandResult { stdout: expected }
  })
}

test "a storm is named if over a tenth as much is below its background as above it" with scenarios {
  rows = """
    Big,0,21,25, Big,1,0,85, Big,2,0,65, Big,3,0,45, Big,4,0,5,
    Tenth,0,0,1, Tenth,1,3,7, Tenth,2,0,13, Tenth,3,0,11, Tenth,4,0,9, Tenth,5,0,4, Tenth,6,0,4,
    Bridged,0,3,7, Bridged,1,0,13, Bridged,2,0,11, Bridged,3,0,9,
    Bridged,4,0,4, Bridged,5,0,, Bridged,6,0,4,
    Given,0,3,7,1 Given,1,0,13, Given,2,0,11, Given,3,0,9, Given,4,0,3, Given,5,0,3,
    High,0,3,7, High,1,0,13, High,2,0,11, High,3,0,9,
    """
  expected = """
    Fit: approximate, by least total absolute error.
    Division didn't work: it leaves a remainder, so the readings disagree or the response is too short (see --hours).
    Note: these storms ran off over a tenth more or less than modeled, so check the background and --area or --volume: Tenth, Given.
    Note: these storms end with the river still high, so their losses may be too large: High.
    Note: these storms fall well below their background, so their losses may be too large: Bridged.

    Losses (constant)
    storm       rain      net    loss  bridged
    Big      21.0000  20.0000  1.0000        0
    Tenth     3.0000   1.8000  1.2000        0
    Bridged   3.0000   1.7000  1.3000        1
    Given     3.0000   2.0000  1.0000        0
    High      3.0000   2.0000  1.0000        0

    Response to one unit of rain (volume 10.0000)
    hour    flow
       0  1.0000
       1  4.0000
       2  3.0000
       3  2.0000

    Leftover error (total 17.0000)
    storm    background  readings  missing   error
    Big          5.0000         5        0  0.0000
    Tenth        5.0000         7        0  8.0000
    Bridged      5.0000         6        1  5.0000
    Given        5.0000         6        0  4.0000
    High         5.0000         4        0  0.0000

    """
  with_tool(() => {
    expect run_on(rows, "-b 5 --volume 10 --hours 4 --losses constant", "loss")
      == CommandResult { stdout: expected }
  })
}

type Level = Int where 0 <= it <= 12

test "low readings take over a tenth of a storm's net rain only with a note" (
  peak: Level,
  tail: [Level; 4],
  method: LossMethod,
) with scenarios {
  flows = [20 + peak] + tail.map(level => Int(level))
  rows =
    List.filled_by(flows.size, hour => "a,{hour},{if hour == 0 { 99 } else { 0 }},{flows[hour]}")

  // The background is 3 and the volume is 1, so this would be the net rain without low readings.
  risen = flows.sum(flow => max(flow - 3, 0))
  with_tool(() => {
    output = run_on(rows.join(" "), "-b 3 --losses {method.name} --fractions").stdout
    loss_row = output.lines().first_where(line => line.starts_with("a ")) else panic("a has a loss")
    net = loss_row.words().list()[2].to_int() else panic("the net rain is whole")
    expect output.contains("fall well below") == (10 * net < 9 * risen)
  })
}
