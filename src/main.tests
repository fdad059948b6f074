// Runs the real main on a simulated machine. README.md's examples are here, and the other tests of
// the whole command are in command/, with a file for each topic.
import server/scenarios { CommandResult, run_command }
import ./samples { csv_of }

pub const example: Str = embed "../examples/storms.csv"
pub const gauge_example: Str = embed "../examples/gauge.csv"

pub fn with_tool(scene: fn()) {
  scenarios.run(
    main,
    autostart: false,
    files: [("storms.csv", example), ("gauge.csv", gauge_example)],
    scene,
  )
}

// Gives the command those rows on its standard input, as `csv_of` writes them.
pub fn run_on(rows: Str, options: Str = "-b 0", extra_column: Str? = none) -> CommandResult {
  run_command("- {options}", input: csv_of(rows, extra_column))
}

pub fn rows_of(file: Str) -> Str { file.trim_prefix(csv_of("")) }

test "the README's example" with scenarios {
  expected = """
    Fit: approximate, by least total absolute error.
    Division didn't work: it leaves a remainder, so the readings disagree or the response is too short (see --hours).

    Response to one unit of rain (volume 10.0000)
    hour    flow
       0  1.0000
       1  4.0000
       2  3.0000
       3  2.0000

    Leftover error (total 0.8000)
    storm    background  readings  missing   error
    March        5.0000         5        0  0.0000
    June         5.0000         5        1  0.0000
    October      5.0000         5        0  0.8000

    Predicted flow, with the background
    hour     flow
       0   7.0000
       1  13.0000
       2  12.5000
       3  15.0000
       4   9.5000
       5   8.0000

    """
  with_tool(() => {
    expect run_command("storms.csv --background 5 --area 36 --predict 2,0,1.5")
      == CommandResult { stdout: expected }
  })
}

test "the README's example of losses" with scenarios {
  expected = """
    Fit: exact, by polynomial division.

    Losses (constant)
    storm    rain     net    loss  bridged
    March  5.5000  3.0000  1.0000        0
    June   9.2000  4.0000  2.0000        0

    Response to one unit of rain (volume 10.0000)
    hour    flow
       0  1.0000
       1  4.0000
       2  3.0000
       3  2.0000
       4  0.0000

    Leftover error (total 0.0000)
    storm  background  readings  missing   error
    March      5.0000         6        0  0.0000
    June       5.0000         7        0  0.0000

    Predicted flow, with the background (loss 1.5000)
    hour     flow
       0   7.0000
       1  13.0000
       2  12.5000
       3  15.0000
       4   9.5000
       5   8.0000
       6   5.0000

    """
  with_tool(() => {
    expect run_command("gauge.csv -b 5 --area 36 --losses constant -p 3.5,1,3")
      == CommandResult { stdout: expected }
  })
}

test "the README's example of smoothing, whose ends keep their flow" with scenarios {
  expected = """
    Fit: approximate, by least total absolute error.
    Division didn't work: it leaves a remainder, so the readings disagree or the response is too short (see --hours).

    Response to one unit of rain (volume 10.0000)
    hour    flow  smoothed
       0  1.0000    1.7500
       1  4.0000    3.0000
       2  3.0000    3.0000
       3  2.0000    2.2500

    Leftover error (total 0.8000)
    storm    background  readings  missing   error  smoothed
    March        5.0000         5        0  0.0000    4.5000
    June         5.0000         5        1  0.0000    4.7500
    October      5.0000         5        0  0.8000    4.0500

    Predicted flow, with the background
    hour     flow  smoothed
       0   7.0000    8.5000
       1  13.0000   11.0000
       2  12.5000   13.6250
       3  15.0000   14.0000
       4   9.5000    9.5000
       5   8.0000    8.3750

    """
  with_tool(() => {
    expect run_command("storms.csv -b 5 --area 36 --smooth --predict 2,0,1.5")
      == CommandResult { stdout: expected }
  })
}
