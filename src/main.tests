// These tests run the real main on a simulated machine.
import server/scenarios { CommandResult, run_command }

const example: Str = embed "../examples/storms.csv"

fn with_tool(scene: fn()) {
  scenarios.run(main, autostart: false, files: [("storms.csv", example)], scene)
}

// Each word of `rows` is a row of storm, hour, rain and flow.
fn run_on(rows: Str, options: Str = "-b 0") -> CommandResult {
  run_command("- {options}", input: "storm,hour,rain,flow\n" + rows.replace(" ", "\n"))
}

test "the README's example" with scenarios {
  expected = """
    Fit: approximate, by least total absolute error.
    Division didn't work: it leaves a remainder, so the readings disagree or the response is too short (see --hours).

    Response to one unit of rain (volume 10.0000)
    hour    flow
       0  1.0000
       1  4.0000
       2  3.0000
       3  2.0000

    Leftover error (total 0.8000)
    storm    background  readings  missing   error
    March        5.0000         5        0  0.0000
    June         5.0000         5        1  0.0000
    October      5.0000         5        0  0.8000

    Predicted flow, with the background
    hour     flow
       0   7.0000
       1  13.0000
       2  12.5000
       3  15.0000
       4   9.5000
       5   8.0000

    """
  with_tool(() => {
    expect run_command("storms.csv --background 5 --area 36 --predict 2,0,1.5")
      == CommandResult { stdout: expected }
  })
}

test "a tie shows both responses and both predictions, here as fractions" with scenarios {
  expected = """
    Fit: exact, by least total absolute error.
    Division didn't work: no storm has enough readings in a row from its first rain.
    Note: several responses fit equally well. The earliest is chosen, and the latest is beside it.
    Note: no reading covers these hours of the response, which take any spare volume: 1, 2.

    Response to one unit of rain (volume 1)
    hour  flow  latest
       0   1/3     1/3
       1   2/3       0
       2     0     2/3

    Leftover error (total 0)
    storm  background  readings  missing  error
    a               1         1        2      0

    Predicted flow, with the background
    hour  flow  latest
       0   5/3     5/3
       1   7/3       1
       2     1     7/3

    """
  with_tool(() => {
    expect run_on("a,0,3,2 a,1,0, a,2,0,NA", "-b 1 -p 2 --fractions")
      == CommandResult { stdout: expected }
  })
}

test "a wrong volume is explained, and the right one divides exactly" with scenarios {
  with_tool(() => {
    rows = "a,0,1,2 a,1,0,3"
    wrong = run_on(rows).stdout
    expect wrong.starts_with("Fit: approximate") and wrong.contains("the wrong volume, 5.")
    expect wrong.contains("over twice the modeled runoff")
    expect run_on(rows, "-b 0 --volume 11").stdout.contains("under half of the modeled runoff")

    for option in ["--volume 5", "--area 18"] {
      expect run_on(rows, "-b 0 {option}").stdout
        .starts_with("Fit: exact, by polynomial division.\n\n")
    }
  })
}

test "when it never stops raining, the report points to the response's length" with scenarios {
  with_tool(() => {
    rows = "a,0,10,1 a,1,10,5 a,2,10,8 a,3,10,10 a,4,10,10"
    expect run_on(rows).stdout.contains("--hours")
    expect run_on(rows, "-b 0 --hours 4").stdout.starts_with("Fit: exact, by polynomial division.")
  })
}

type Amount = Int where 0 <= it <= 3

test "readings that come from one response are fitted exactly, or the report points to --hours" (
  response: [Amount; 3],
  later_rain: [Amount; 5],
) with scenarios {
  flows = [1] + response.map(flow => Int(flow))
  rain = [1] + later_rain.map(depth => Int(depth))
  var rows = List<Text>()
  for hour, depth in rain {
    var reading = 0
    for lag, flow in flows { reading += flow * (rain.get(hour - lag) else 0) }
    rows.push("a,{hour},{depth},{reading}")
  }

  with_tool(() => {
    output = run_on(rows.join(" "), "-b 0 --volume {flows.sum()}").stdout
    expect output.starts_with("Fit: exact") or output.contains("--hours")
  })
}

test "a negative quotient is explained and not printed" with scenarios {
  with_tool(() => {
    output = run_on("a,0,1,7 a,1,0,4", "-b 5").stdout
    expect output.contains("the quotient has a negative flow") and not output.contains("-")
  })
}

test "an error that's too small to print still isn't exact" with scenarios {
  with_tool(() => {
    output = run_on("a,0,1,1.000000000000000000000000000001").stdout
    expect output.starts_with("Fit: approximate") and output.contains("(total ~0.0000)")
  })
}

test "records that can't be fitted exit with 1" with scenarios {
  with_tool(() => {
    for (rows, message) in [
      ("a,0,,1", "line 2: the rain can't be missing; write 0 for a dry hour"),
      ("a,0", "a row has a different number of cells than the header, on line 2"),
      ("a,0,0,1", "there's nothing to fit, since no flow reading depends on any rain"),
    ] {
      expect run_on(rows) == CommandResult { exit_code: 1, stderr: "hydrograph: {message}\n" }
    }
  })
}

test "a file that isn't a table of storms exits with 1" with scenarios {
  with_tool(() => {
    scenarios.write_file("latin1.csv", concat(["storm,hour,rain,flow\nM", [0xe4], "rz,0,1,1\n"]))
    scenarios.write_file("short.csv", "storm,hour,rain\n")
    scenarios.write_file("twice.csv", "storm,hour,rain,flow,Flow\na,0,1,1,2\n")
    for (name, message) in [
      ("latin1.csv", "the records aren't UTF-8"),
      ("short.csv", "the header has no column called flow"),
      ("twice.csv", "two columns have the same name, on line 1"),
    ] {
      expect run_command("{name} -b 0")
        == CommandResult { exit_code: 1, stderr: "hydrograph: {message}\n" }
    }
  })
}

test "a storm's name can't add a line to the report" with scenarios {
  with_tool(() => {
    output = run_on("\"a\nFit:exact\",0,1,2").stdout
    expect output.lines().count(line => line.starts_with("Fit:")) == 1
  })
}

test "wrong options and unreadable files exit with 2" with scenarios {
  with_tool(() => {
    for (arguments, message) in [
      ("absent.csv -b 0", "no such file"),
      ("storms.csv", "--background is needed"),
      ("storms.csv -b -1", "--background has to be a number"),
      ("storms.csv -b 5 --volume 0", "has to be more than 0"),
      ("storms.csv -b 5 --volume 1 --area 1", "not both"),
      ("storms.csv -b 5 --hours 0", "--hours"),
      ("storms.csv -b 5 --predict 1,,2", "--predict has to be numbers"),
      ("storms.csv -b 5 --predict 1,-2", "--predict has to be numbers"),
    ] {
      outcome = run_command(arguments)
      expect outcome.exit_code == 2 and outcome.stdout == "" and outcome.stderr.contains(message)
    }
  })
}
