// How --losses finds and shows each storm's loss, and the notes on losses that can't be trusted.
import server/scenarios { CommandResult }
import ../main { run_on, with_tool }
import ../net_rain { LossMethod }

test "initial losses may be found or given" with scenarios {
  rows = """
    April,0,1,2, April,1,3,3.5, April,2,1,6, April,3,0,5.5, April,4,0,3, April,5,0,2,
    May,0,2,2,3 May,1,3,4, May,2,0,6, May,3,0,,
    """
  expected = """
    Fit: exact, by polynomial division.

    Losses (initial)
    storm  rain  net  loss  bridged
    April     5  5/2   5/2        0
    May       5    2     3        0

    Response to one unit of rain (volume 4)
    hour  flow
       0     1
       1     2
       2     1
       3     0

    Leftover error (total 0)
    storm  background  readings  missing  error
    April           2         6        0      0
    May             2         3        1      0

    Predicted flow, with the background (loss 3/2)
    hour  flow
       0     2
       1   7/2
       2     6
       3  11/2
       4     3
       5     2

    """
  with_tool(() => {
    expect run_on(
      rows,
      "-b 2 --volume 4 --losses initial -p 1,2,1 --predict-loss 1.5 --fractions",
      "loss",
    ) == CommandResult { stdout: expected }
  })
}

test "proportional losses are found across gaps" with scenarios {
  rows = "A,0,4,3, A,1,2,6, A,2,0,, A,3,0,2, A,4,0,1, B,0,3,,3 B,1,0,5, B,2,0,4, B,3,0,2.9,"
  expected = """
    Fit: approximate, by least total absolute error.
    Division didn't work: no storm has enough readings in a row from its first rain.

    Losses (proportional)
    storm  rain    net   loss  bridged
    A         6   11/4  13/24        1
    B         3  39/40  27/40        1

    Response to one unit of rain (volume 4)
    hour     flow
       0    12/11
       1    80/39
       2  368/429

    Leftover error (total 9223/12870)
    storm  background  readings  missing   error
    A               1         4        1  53/117
    B               3         3        1  29/110

    Predicted flow, with the background (loss 73/120)
    hour       flow
       0      58/11
       1   1057/117
       2  5611/1287

    """
  with_tool(() => {
    expect run_on(
      rows,
      "-b 1 --volume 4 --hours 3 --losses proportional -p 10 --fractions",
      "background",
    ) == CommandResult { stdout: expected }
  })
}

test "without --losses, the loss column is ignored" with scenarios {
  rows = "A,0,2,3,heavy A,1,0,5, A,2,0,3,"
  expected = """
    Fit: exact, by polynomial division.

    Response to one unit of rain (volume 4.0000)
    hour    flow
       0  1.0000
       1  2.0000
       2  1.0000

    Leftover error (total 0.0000)
    storm  background  readings  missing   error
    A          1.0000         3        0  0.0000

    Predicted flow, with the background
    hour    flow
       0  3.0000
       1  5.0000
       2  3.0000

    """
  with_tool(() => {
    expect run_on(rows, "-b 1 --volume 4 -p 2", "loss") == CommandResult { stdout: expected }
  })
}

test "losses that can't be trusted are noted" with scenarios {
  rows = """
    Thaw,0,1,3 Thaw,1,0,5 Thaw,2,0,3 Thaw,3,0,1
    Cut,0,4,3 Cut,1,0,5 Cut,2,0,3
    Summer,0,2,1 Summer,1,3,0.5 Summer,2,0,1
    Dry,0,0,1 Dry,1,0,
    Wet,0,6,3 Wet,1,0,6 Wet,2,0,2.5 Wet,3,0,1.5
    """
  expected = """
    Fit: approximate, by least total absolute error.
    Division didn't work: it leaves a remainder, so the readings disagree or the response is too short (see --hours).
    Note: several responses fit equally well. The earliest is chosen, and the latest is beside it.
    Note: these storms ran off over a tenth more or less than modeled, so check the background and --area or --volume: Thaw.
    Note: these storms ran off more than their rain, so they have no loss: Thaw.
    Note: these storms end with the river still high, so their losses may be too large: Cut.
    Note: these storms fall well below their background, so their losses may be too large: Summer.

    Losses (constant)
    storm     rain     net    loss  bridged
    Thaw    1.0000  1.0000  0.0000        0
    Cut     4.0000  2.0000  2.0000        0
    Summer  5.0000  0.0000  3.0000        0
    Dry     0.0000  0.0000  0.0000        0
    Wet     6.0000  2.2500  3.7500        0

    Response to one unit of rain (volume 4.0000)
    hour     flow   latest
       0   1.0000  ~0.8889
       1  ~2.2222  ~2.2222
       2  ~0.7778  ~0.8889

    Leftover error (total ~6.3889)
    storm   background  readings  missing    error
    Thaw        1.0000         4        0   4.0000
    Cut         1.0000         3        0  ~0.8889
    Summer      1.0000         3        0   0.5000
    Dry         1.0000         1        1   0.0000
    Wet         1.0000         4        0   1.0000

    Predicted flow, with the background (loss 2.0000)
    hour     flow   latest
       0   2.0000  ~1.8889
       1  ~3.2222  ~3.2222
       2  ~1.7778  ~1.8889
       3   1.0000   1.0000

    """
  with_tool(() => {
    expect run_on(rows, "-b 1 --volume 4 --hours 3 --losses constant -p 3,1")
      == CommandResult { stdout: expected }
  })
}

test "a long tail just under the background is noted" with scenarios {
  rows = "May,0,5,7 May,1,0,13 May,2,0,11 May,3,0,9 "
    + List.filled_by(80, at => "May,{4 + at},0,4.8").join(" ")
  expected = """
    Fit: approximate, by least total absolute error.
    Division didn't work: it leaves a remainder, so the readings disagree or the response is too short (see --hours).
    Note: several responses fit equally well. The earliest is chosen, and the latest is beside it.
    Note: these storms fall well below their background, so their losses may be too large: May.

    Losses (constant)
    storm    rain     net    loss  bridged
    May    5.0000  0.4000  4.6000        0

    Response to one unit of rain (volume 10.0000)
    hour    flow   latest
       0  5.0000   0.0000
       1  5.0000   0.0000
       2  0.0000   0.0000
       3  0.0000  10.0000

    Leftover error (total 32.0000)
    storm  background  readings  missing    error
    May        5.0000        84        0  32.0000

    Predicted flow, with the background (loss 4.6000)
    hour    flow  latest
       0  7.0000  5.0000
       1  7.0000  5.0000
       2  5.0000  5.0000
       3  5.0000  9.0000

    """
  with_tool(() => {
    expect run_on(rows, "-b 5 --volume 10 --hours 4 --losses constant -p 5")
      == CommandResult { stdout: expected }
  })
}

test "a storm is named if over a tenth as much is below its background as above it" with scenarios {
  rows = """
    Big,0,21,25, Big,1,0,85, Big,2,0,65, Big,3,0,45, Big,4,0,5,
    Tenth,0,0,1, Tenth,1,3,7, Tenth,2,0,13, Tenth,3,0,11, Tenth,4,0,9, Tenth,5,0,4, Tenth,6,0,4,
    Bridged,0,3,7, Bridged,1,0,13, Bridged,2,0,11, Bridged,3,0,9,
    Bridged,4,0,4, Bridged,5,0,, Bridged,6,0,4,
    Given,0,3,7,1 Given,1,0,13, Given,2,0,11, Given,3,0,9, Given,4,0,3, Given,5,0,3,
    High,0,3,7, High,1,0,13, High,2,0,11, High,3,0,9,
    """
  expected = """
    Fit: approximate, by least total absolute error.
    Division didn't work: it leaves a remainder, so the readings disagree or the response is too short (see --hours).
    Note: these storms ran off over a tenth more or less than modeled, so check the background and --area or --volume: Tenth, Given.
    Note: these storms end with the river still high, so their losses may be too large: High.
    Note: these storms fall well below their background, so their losses may be too large: Bridged.

    Losses (constant)
    storm       rain      net    loss  bridged
    Big      21.0000  20.0000  1.0000        0
    Tenth     3.0000   1.8000  1.2000        0
    Bridged   3.0000   1.7000  1.3000        1
    Given     3.0000   2.0000  1.0000        0
    High      3.0000   2.0000  1.0000        0

    Response to one unit of rain (volume 10.0000)
    hour    flow
       0  1.0000
       1  4.0000
       2  3.0000
       3  2.0000

    Leftover error (total 17.0000)
    storm    background  readings  missing   error
    Big          5.0000         5        0  0.0000
    Tenth        5.0000         7        0  8.0000
    Bridged      5.0000         6        1  5.0000
    Given        5.0000         6        0  4.0000
    High         5.0000         4        0  0.0000

    """
  with_tool(() => {
    expect run_on(rows, "-b 5 --volume 10 --hours 4 --losses constant", "loss")
      == CommandResult { stdout: expected }
  })
}

type Level = Int where 0 <= it <= 12

test "low readings take over a tenth of a storm's net rain only with a note" (
  peak: Level,
  tail: [Level; 4],
  method: LossMethod,
) with scenarios {
  flows = [20 + peak] + tail.map(level => Int(level))
  rows =
    List.filled_by(flows.size, hour => "a,{hour},{if hour == 0 { 99 } else { 0 }},{flows[hour]}")

  // The background is 3 and the volume is 1, so this would be the net rain without low readings.
  risen = flows.sum(flow => max(flow - 3, 0))
  with_tool(() => {
    output = run_on(rows.join(" "), "-b 3 --losses {method.name} --fractions").stdout
    loss_row = output.lines().first_where(line => line.starts_with("a ")) else panic("a has a loss")
    net = loss_row.words().list()[2].to_int() else panic("the net rain is whole")
    expect output.contains("fall well below") == (10 * net < 9 * risen)
  })
}
