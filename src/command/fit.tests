// Whether the report calls a fit exact, and how it explains a division that didn't work.
import server/scenarios { CommandResult }
import ../main { run_on, with_tool }
import ../samples { Amount }

test "a wrong volume is explained, and the right one divides exactly" with scenarios {
  with_tool(() => {
    rows = "a,0,1,2 a,1,0,3"
    wrong = run_on(rows).stdout
    expect wrong.starts_with("Fit: approximate") and wrong.contains("the wrong volume, 5.")
    expect wrong.contains("over twice the modeled runoff")
    expect run_on(rows, "-b 0 --volume 11").stdout.contains("under half of the modeled runoff")

    for option in ["--volume 5", "--area 18"] {
      expect run_on(rows, "-b 0 {option}").stdout
        .starts_with("Fit: exact, by polynomial division.\n\n")
    }
  })
}

test "a negative quotient is explained and not printed" with scenarios {
  with_tool(() => {
    output = run_on("a,0,1,7 a,1,0,4", "-b 5").stdout
    expect output.contains("the quotient has a negative flow") and not output.contains("-")
  })
}

test "a reading below the background is kept, and counts as error" with scenarios {
  rows = "Dip,0,1,8 Dip,1,0,4 Dip,2,0,7"
  expected = """
    Fit: approximate, by least total absolute error.
    Division didn't work: the quotient has a negative flow.
    Note: several responses fit equally well. The earliest is chosen, and the latest is beside it.

    Response to one unit of rain (volume 4.0000)
    hour    flow  latest
       0  3.0000  2.0000
       1  0.0000  0.0000
       2  1.0000  2.0000

    Leftover error (total 2.0000)
    storm  background  readings  missing   error
    Dip        5.0000         3        0  2.0000

    Predicted flow, with the background
    hour    flow  latest
       0  8.0000  7.0000
       1  8.0000  7.0000
       2  6.0000  7.0000
       3  6.0000  7.0000

    """
  with_tool(() => {
    expect run_on(rows, "-b 5 --volume 4 -p 1,1") == CommandResult { stdout: expected }
  })
}

test "an exact fit stays exact when its flows are rounded, half to even" with scenarios {
  rows = "Late,0,32,1 Late,1,0,3 Late,2,0,20 Late,3,0,8 Late,4,1,0.03125"
  expected = """
    Fit: exact, by polynomial division.

    Response to one unit of rain (volume 1.0000)
    hour     flow
       0  ~0.0312
       1  ~0.0938
       2   0.6250
       3   0.2500

    Leftover error (total 0.0000)
    storm  background  readings  missing   error
    Late       0.0000         5        0  0.0000

    """
  with_tool(() => { expect run_on(rows) == CommandResult { stdout: expected } })
}

test "an error that's too small to print still isn't exact" with scenarios {
  with_tool(() => {
    output = run_on("a,0,1,1.000000000000000000000000000001").stdout
    expect output.starts_with("Fit: approximate") and output.contains("(total ~0.0000)")
  })
}

test "when it never stops raining, the report points to the response's length" with scenarios {
  with_tool(() => {
    rows = "a,0,10,1 a,1,10,5 a,2,10,8 a,3,10,10 a,4,10,10"
    expect run_on(rows).stdout.contains("--hours")
    expect run_on(rows, "-b 0 --hours 4").stdout.starts_with("Fit: exact, by polynomial division.")
  })
}

test "readings that come from one response are fitted exactly, or the report points to --hours" (
  response: [Amount; 3],
  later_rain: [Amount; 5],
) with scenarios {
  flows = [1] + response.map(flow => Int(flow))
  rain = [1] + later_rain.map(depth => Int(depth))
  var rows = List<Text>()
  for hour, depth in rain {
    var reading = 0
    for lag, flow in flows { reading += flow * (rain.get(hour - lag) else 0) }
    rows.push("a,{hour},{depth},{reading}")
  }

  with_tool(() => {
    output = run_on(rows.join(" "), "-b 0 --volume {flows.sum()}").stdout
    expect output.starts_with("Fit: exact") or output.contains("--hours")
  })
}
