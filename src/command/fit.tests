// Whether the report calls a fit exact, and how it explains a division that didn't work.
import server/scenarios
import ../main { run_on, with_tool }
import ../samples { Amount }

test "a wrong volume is explained, and the right one divides exactly" with scenarios {
  with_tool(() => {
    rows = "a,0,1,2 a,1,0,3"
    wrong = run_on(rows).stdout
    expect wrong.starts_with("Fit: approximate") and wrong.contains("the wrong volume, 5.")
    expect wrong.contains("over twice the modeled runoff")
    expect run_on(rows, "-b 0 --volume 11").stdout.contains("under half of the modeled runoff")

    for option in ["--volume 5", "--area 18"] {
      expect run_on(rows, "-b 0 {option}").stdout
        .starts_with("Fit: exact, by polynomial division.\n\n")
    }
  })
}

test "a negative quotient is explained and not printed" with scenarios {
  with_tool(() => {
    output = run_on("a,0,1,7 a,1,0,4", "-b 5").stdout
    expect output.contains("the quotient has a negative flow") and not output.contains("-")
  })
}

test "an error that's too small to print still isn't exact" with scenarios {
  with_tool(() => {
    output = run_on("a,0,1,1.000000000000000000000000000001").stdout
    expect output.starts_with("Fit: approximate") and output.contains("(total ~0.0000)")
  })
}

test "when it never stops raining, the report points to the response's length" with scenarios {
  with_tool(() => {
    rows = "a,0,10,1 a,1,10,5 a,2,10,8 a,3,10,10 a,4,10,10"
    expect run_on(rows).stdout.contains("--hours")
    expect run_on(rows, "-b 0 --hours 4").stdout.starts_with("Fit: exact, by polynomial division.")
  })
}

test "readings that come from one response are fitted exactly, or the report points to --hours" (
  response: [Amount; 3],
  later_rain: [Amount; 5],
) with scenarios {
  flows = [1] + response.map(flow => Int(flow))
  rain = [1] + later_rain.map(depth => Int(depth))
  var rows = List<Text>()
  for hour, depth in rain {
    var reading = 0
    for lag, flow in flows { reading += flow * (rain.get(hour - lag) else 0) }
    rows.push("a,{hour},{depth},{reading}")
  }

  with_tool(() => {
    output = run_on(rows.join(" "), "-b 0 --volume {flows.sum()}").stdout
    expect output.starts_with("Fit: exact") or output.contains("--hours")
  })
}
