// These tests run the real main on a simulated machine.
import server/scenarios { CommandResult, run_command }
import ./samples { Amount, csv_of }

pub const example: Str = embed "../examples/storms.csv"
pub const gauge_example: Str = embed "../examples/gauge.csv"

pub fn with_tool(scene: fn()) {
  scenarios.run(
    main,
    autostart: false,
    files: [("storms.csv", example), ("gauge.csv", gauge_example)],
    scene,
  )
}

// Gives the command those rows on its standard input, as `csv_of` writes them.
pub fn run_on(rows: Str, options: Str = "-b 0", extra_column: Str? = none) -> CommandResult {
  run_command("- {options}", input: csv_of(rows, extra_column))
}

pub fn rows_of(file: Str) -> Str { file.trim_prefix(csv_of("")) }

test "the README's example" with scenarios {
  expected = """
    Fit: approximate, by least total absolute error.
    Division didn't work: it leaves a remainder, so the readings disagree or the response is too short (see --hours).

    Response to one unit of rain (volume 10.0000)
    hour    flow
       0  1.0000
       1  4.0000
       2  3.0000
       3  2.0000

    Leftover error (total 0.8000)
    storm    background  readings  missing   error
    March        5.0000         5        0  0.0000
    June         5.0000         5        1  0.0000
    October      5.0000         5        0  0.8000

    Predicted flow, with the background
    hour     flow
       0   7.0000
       1  13.0000
       2  12.5000
       3  15.0000
       4   9.5000
       5   8.0000

    """
  with_tool(() => {
    expect run_command("storms.csv --background 5 --area 36 --predict 2,0,1.5")
      == CommandResult { stdout: expected }
  })
}

test "a wrong volume is explained, and the right one divides exactly" with scenarios {
  with_tool(() => {
    rows = "a,0,1,2 a,1,0,3"
    wrong = run_on(rows).stdout
    expect wrong.starts_with("Fit: approximate") and wrong.contains("the wrong volume, 5.")
    expect wrong.contains("over twice the modeled runoff")
    expect run_on(rows, "-b 0 --volume 11").stdout.contains("under half of the modeled runoff")

    for option in ["--volume 5", "--area 18"] {
      expect run_on(rows, "-b 0 {option}").stdout
        .starts_with("Fit: exact, by polynomial division.\n\n")
    }
  })
}

test "when it never stops raining, the report points to the response's length" with scenarios {
  with_tool(() => {
    rows = "a,0,10,1 a,1,10,5 a,2,10,8 a,3,10,10 a,4,10,10"
    expect run_on(rows).stdout.contains("--hours")
    expect run_on(rows, "-b 0 --hours 4").stdout.starts_with("Fit: exact, by polynomial division.")
  })
}

test "readings that come from one response are fitted exactly, or the report points to --hours" (
  response: [Amount; 3],
  later_rain: [Amount; 5],
) with scenarios {
  flows = [1] + response.map(flow => Int(flow))
  rain = [1] + later_rain.map(depth => Int(depth))
  var rows = List<Text>()
  for hour, depth in rain {
    var reading = 0
    for lag, flow in flows { reading += flow * (rain.get(hour - lag) else 0) }
    rows.push("a,{hour},{depth},{reading}")
  }

  with_tool(() => {
    output = run_on(rows.join(" "), "-b 0 --volume {flows.sum()}").stdout
    expect output.starts_with("Fit: exact") or output.contains("--hours")
  })
}

test "a negative quotient is explained and not printed" with scenarios {
  with_tool(() => {
    output = run_on("a,0,1,7 a,1,0,4", "-b 5").stdout
    expect output.contains("the quotient has a negative flow") and not output.contains("-")
  })
}

test "an error that's too small to print still isn't exact" with scenarios {
  with_tool(() => {
    output = run_on("a,0,1,1.000000000000000000000000000001").stdout
    expect output.starts_with("Fit: approximate") and output.contains("(total ~0.0000)")
  })
}

test "a storm's name can't add a line to the report" with scenarios {
  with_tool(() => {
    output = run_on("\"a\nFit:exact\",0,1,2").stdout
    expect output.lines().count(line => line.starts_with("Fit:")) == 1
  })
}

test "the README's example of losses" with scenarios {
  expected = """
    Fit: exact, by polynomial division.

    Losses (constant)
    storm    rain     net    loss  bridged
    March  5.5000  3.0000  1.0000        0
    June   9.2000  4.0000  2.0000        0

    Response to one unit of rain (volume 10.0000)
    hour    flow
       0  1.0000
       1  4.0000
       2  3.0000
       3  2.0000
       4  0.0000

    Leftover error (total 0.0000)
    storm  background  readings  missing   error
    March      5.0000         6        0  0.0000
    June       5.0000         7        0  0.0000

    Predicted flow, with the background (loss 1.5000)
    hour     flow
       0   7.0000
       1  13.0000
       2  12.5000
       3  15.0000
       4   9.5000
       5   8.0000
       6   5.0000

    """
  with_tool(() => {
    expect run_command("gauge.csv -b 5 --area 36 --losses constant -p 3.5,1,3")
      == CommandResult { stdout: expected }
  })
}

test "a storm's name can't add a line to a note, or to a refusal" with scenarios {
  with_tool(() => {
    output = run_on("\"a\nb\",0,1,2 c,0,1,2", "-b 0 --losses initial").stdout
    expect output.contains("so they have no loss: a\u{fffd}b, c.\n")
    expect output.contains("may be too large: a\u{fffd}b, c.\n")
    expect run_on("\"a\nb\",0,1,2 c,0,1,2").stdout.contains("or --volume: a\u{fffd}b, c.\n")
    expect run_on("\"a\nb\",0,1,", "-b 0 --losses initial").stderr.lines().size == 1
  })
}

test "the README's example of smoothing, whose ends keep their flow" with scenarios {
  expected = """
    Fit: approximate, by least total absolute error.
    Division didn't work: it leaves a remainder, so the readings disagree or the response is too short (see --hours).

    Response to one unit of rain (volume 10.0000)
    hour    flow  smoothed
       0  1.0000    1.7500
       1  4.0000    3.0000
       2  3.0000    3.0000
       3  2.0000    2.2500

    Leftover error (total 0.8000)
    storm    background  readings  missing   error  smoothed
    March        5.0000         5        0  0.0000    4.5000
    June         5.0000         5        1  0.0000    4.7500
    October      5.0000         5        0  0.8000    4.0500

    Predicted flow, with the background
    hour     flow  smoothed
       0   7.0000    8.5000
       1  13.0000   11.0000
       2  12.5000   13.6250
       3  15.0000   14.0000
       4   9.5000    9.5000
       5   8.0000    8.3750

    """
  with_tool(() => {
    expect run_command("storms.csv -b 5 --area 36 --smooth --predict 2,0,1.5")
      == CommandResult { stdout: expected }
  })
}
