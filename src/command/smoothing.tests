// The columns that --smooth adds to the report.
import server/scenarios { CommandResult }
import ../main { run_on, with_tool }

test "--smooth adds a last column to the response, the errors and the prediction" with scenarios {
  rows = """
    March,0,1,5 March,1,0,9 March,2,0,13 March,3,0,9 March,4,0,5
    June,0,2,5 June,1,1,13 June,2,0,25 June,3,0,21 June,4,0,9 June,5,0,5
    """
  expected = """
    Fit: exact, by polynomial division.

    Response to one unit of rain (volume 16.0000)
    hour    flow  smoothed
       0  0.0000    1.0000
       1  4.0000    4.0000
       2  8.0000    6.0000
       3  4.0000    4.0000
       4  0.0000    1.0000

    Leftover error (total 0.0000)
    storm  background  readings  missing   error  smoothed
    March      5.0000         5        0  0.0000    4.0000
    June       5.0000         6        0  0.0000   12.0000

    Predicted flow, with the background
    hour     flow  smoothed
       0   5.0000    7.0000
       1  13.0000   13.0000
       2  21.0000   18.5000
       3  19.0000   19.0000
       4  17.0000   16.0000
       5  11.0000   11.0000
       6   5.0000    6.5000

    """
  with_tool(() => {
    expect run_on(rows, "-b 5 --volume 16 --smooth -p 2,0,1.5")
      == CommandResult { stdout: expected }
  })
}

test "each end of a smoothed response keeps its quarter" with scenarios {
  expected = """
    Fit: exact, by polynomial division.

    Response to one unit of rain (volume 16.0000)
    hour    flow  smoothed
       0  4.0000    5.0000
       1  8.0000    6.0000
       2  4.0000    5.0000

    Leftover error (total 0.0000)
    storm  background  readings  missing   error  smoothed
    May        0.0000         3        0  0.0000    4.0000

    """
  with_tool(() => {
    expect run_on("May,0,1,4 May,1,0,8 May,2,0,4", "-b 0 --volume 16 --smooth")
      == CommandResult { stdout: expected }
  })
}

test "noisy readings are smoothed, and the lines on the fit still speak of the fitted response"
    with scenarios {
  rows = """
    April,0,2,3, April,1,0,7.2, April,2,0,5.6, April,3,0,10.4,
    April,4,0,5.8, April,5,0,6, April,6,0,3,
    May,0,1,1.5,1.5 May,1,1,3.4, May,2,0,, May,3,0,6.7,
    May,4,0,6.4, May,5,0,4.5, May,6,0,3.2, May,7,0,1.5,
    July,0,1,3, July,1,0,5, July,2,0,4.5, July,3,0,6.5, July,4,0,, July,5,0,4.4, July,6,0,3,
    """
  expected = """
    Fit: approximate, by least total absolute error.
    Division didn't work: it leaves a remainder, so the readings disagree or the response is too short (see --hours).
    Note: several responses fit equally well. The earliest is chosen, and the latest is beside it.

    Response to one unit of rain (volume 10.0000)
    hour    flow  latest  smoothed
       0  0.0000  0.0000    0.5250
       1  2.1000  2.0000    1.3750
       2  1.3000  1.4000    2.1000
       3  3.7000  3.7000    2.5250
       4  1.4000  1.4000    2.0000
       5  1.5000  1.5000    1.1000
       6  0.0000  0.0000    0.3750

    Leftover error (total 1.5000)
    storm  background  readings  missing   error  smoothed
    April      3.0000         7        0  0.0000    9.2000
    May        1.5000         7        1  0.9000    2.1750
    July       3.0000         6        1  0.6000    3.4000

    """
  with_tool(() => {
    expect run_on(rows, "-b 3 --area 36 --smooth", "background")
      == CommandResult { stdout: expected }
  })
}

test "the smoothed columns follow --fractions" with scenarios {
  rows = "A,0,3,0 A,1,0,1 A,2,0,2 A,3,0,0"
  expected = """
    Fit: exact, by polynomial division.

    Response to one unit of rain (volume 1)
    hour  flow  smoothed
       0     0      1/12
       1   1/3       1/3
       2   2/3      5/12
       3     0       1/6

    Leftover error (total 0)
    storm  background  readings  missing  error  smoothed
    A               0         4        0      0       3/2

    Predicted flow, with the background
    hour  flow  smoothed
       0     0      1/12
       1   1/3       1/2
       2   4/3     13/12
       3   4/3         1
       4     0       1/3

    """
  with_tool(() => {
    expect run_on(rows, "--smooth -b 0 --fractions -p 1,2") == CommandResult { stdout: expected }
  })
}

test "smoothed numbers are marked when rounded, and a dry storm's error stays the same"
    with scenarios {
  rows = """
    A,0,3,1 A,1,0,2 A,2,0,1 A,3,0,1 A,4,0,3 A,5,0,1 A,6,0,1 A,7,0,1
    dry,0,0,1 dry,1,0,1.5 dry,2,0,
    """
  expected = """
    Fit: approximate, by least total absolute error.
    Division didn't work: it leaves a remainder, so the readings disagree or the response is too short (see --hours).

    Response to one unit of rain (volume 1.0000)
    hour     flow  smoothed
       0   0.0000   ~0.0833
       1  ~0.3333   ~0.1667
       2   0.0000   ~0.0833
       3   0.0000   ~0.1667
       4  ~0.6667   ~0.3333
       5   0.0000   ~0.1667

    Leftover error (total 0.5000)
    storm  background  readings  missing   error  smoothed
    A          1.0000         8        0  0.0000    3.0000
    dry        1.0000         2        1  0.5000    0.5000

    """
  with_tool(() => {
    expect run_on(rows, "-b 1 --hours 6 --smooth") == CommandResult { stdout: expected }
  })
}

test "in a tie, the earliest response is smoothed, and its column follows the latest"
    with scenarios {
  rows = "A,0,1,2 A,1,0,6 A,2,0, A,3,0, A,4,0,3 A,5,0,2"
  expected = """
    Fit: exact, by least total absolute error.
    Division didn't work: no storm has enough readings in a row from its first rain.
    Note: several responses fit equally well. The earliest is chosen, and the latest is beside it.
    Note: no reading covers these hours of the response, which take any spare volume: 2, 3.

    Response to one unit of rain (volume 9.0000)
    hour    flow  latest  smoothed
       0  0.0000  0.0000    1.0000
       1  4.0000  4.0000    3.0000
       2  4.0000  0.0000    3.0000
       3  0.0000  4.0000    1.2500
       4  1.0000  1.0000    0.5000
       5  0.0000  0.0000    0.2500

    Leftover error (total 0.0000)
    storm  background  readings  missing   error  smoothed
    A          2.0000         4        2  0.0000    2.7500

    Predicted flow, with the background
    hour     flow  latest  smoothed
       0   2.0000  2.0000    3.0000
       1   6.0000  6.0000    6.0000
       2  10.0000  6.0000    8.0000
       3   6.0000  6.0000    6.2500
       4   3.0000  7.0000    3.7500
       5   3.0000  3.0000    2.7500
       6   2.0000  2.0000    2.2500

    """
  with_tool(() => {
    expect run_on(rows, "-b 2 --volume 9 --smooth -p 1,1") == CommandResult { stdout: expected }
  })
}

test "with --losses, the smoothed errors and prediction use the net rain" with scenarios {
  rows = """
    March,0,3,5 March,1,2,9 March,2,0.5,17 March,3,0,16 March,4,0,8 March,5,0,5
    June,0,3,5 June,1,1,7 June,2,5,10 June,3,0,14 June,4,0,20 June,5,0,14 June,6,0,5
    """
  expected = """
    Fit: exact, by polynomial division.

    Losses (constant)
    storm    rain     net    loss  bridged
    March  5.5000  3.0000  1.0000        0
    June   9.0000  4.0000  2.0000        0

    Response to one unit of rain (volume 10.0000)
    hour    flow  smoothed
       0  0.0000    0.5000
       1  2.0000    2.2500
       2  5.0000    3.7500
       3  3.0000    2.7500
       4  0.0000    0.7500

    Leftover error (total 0.0000)
    storm  background  readings  missing   error  smoothed
    March      5.0000         6        0  0.0000    8.0000
    June       5.0000         7        0  0.0000    7.5000

    Predicted flow, with the background (loss 1.5000)
    hour     flow  smoothed
       0   5.0000    6.0000
       1   9.0000    9.5000
       2  15.0000   13.2500
       3  14.0000   13.8750
       4  12.5000   12.1250
       5   9.5000    9.1250
       6   5.0000    6.1250

    """
  with_tool(() => {
    expect run_on(rows, "-b 5 --area 36 --losses constant --smooth -p 3.5,1,3")
      == CommandResult { stdout: expected }
  })
}
