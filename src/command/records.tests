// How the command reads the records, and prints the storms' names.
import server/scenarios
import ../main { run_on, with_tool }

test "a storm's name can't add a line to the report" with scenarios {
  with_tool(() => {
    output = run_on("\"a\nFit:exact\",0,1,2").stdout
    expect output.lines().count(line => line.starts_with("Fit:")) == 1
  })
}

test "a storm's name can't add a line to a note, or to a refusal" with scenarios {
  with_tool(() => {
    output = run_on("\"a\nb\",0,1,2 c,0,1,2", "-b 0 --losses initial").stdout
    expect output.contains("so they have no loss: a\u{fffd}b, c.\n")
    expect output.contains("may be too large: a\u{fffd}b, c.\n")
    expect run_on("\"a\nb\",0,1,2 c,0,1,2").stdout.contains("or --volume: a\u{fffd}b, c.\n")
    expect run_on("\"a\nb\",0,1,", "-b 0 --losses initial").stderr.lines().size == 1
  })
}
