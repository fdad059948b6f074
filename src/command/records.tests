// How the command reads the records, and prints the storms' names.
import server/scenarios { CommandResult, run_command }
import ../main { run_on, with_tool }

test "a spreadsheet's file is read, with its mixed rows, quotes, spaces and marks for gaps"
    with scenarios {
  lines = """
    Flow, RAIN ,Gauge,hour,Storm
    5,0,g1,-1,May
    5.5,1/2,g2,22,may
    7, 2 ,g1,0, May\u{20}
    n/a,0,g2,23,may
    ,,,,
    1.3e1,0,g1,1,May
    ?,1,g1,0,"June, late"
    11,0,g1,2,May
    6.5,0,g2,24,may
    9,0,g1,1,"June, late"
    9,0,g1,3,May
    NaN,0,g1,2,"June, late"
    6,0,g2,25,may
    7,0,g1,3,"June, late"

    """
  input = "\u{feff}" + lines.replace("\n", "\r\n")
  expected = """
    Fit: exact, by polynomial division.

    Response to one unit of rain (volume 10.0000)
    hour    flow
       0  1.0000
       1  4.0000
       2  3.0000
       3  2.0000

    Leftover error (total 0.0000)
    storm       background  readings  missing   error
    May             5.0000         5        0  0.0000
    may             5.0000         3        1  0.0000
    June, late      5.0000         2        2  0.0000

    """
  with_tool(() => {
    expect run_command("- -b 5 --area 36", input: input) == CommandResult { stdout: expected }
  })
}

test "a storm's name can't add a line to the report" with scenarios {
  with_tool(() => {
    output = run_on("\"a\nFit:exact\",0,1,2").stdout
    expect output.lines().count(line => line.starts_with("Fit:")) == 1
  })
}

test "a storm's name can't add a line to a note, or to a refusal" with scenarios {
  with_tool(() => {
    output = run_on("\"a\nb\",0,1,2 c,0,1,2", "-b 0 --losses initial").stdout
    expect output.contains("so they have no loss: a\u{fffd}b, c.\n")
    expect output.contains("may be too large: a\u{fffd}b, c.\n")
    expect run_on("\"a\nb\",0,1,2 c,0,1,2").stdout.contains("or --volume: a\u{fffd}b, c.\n")
    expect run_on("\"a\nb\",0,1,", "-b 0 --losses initial").stderr.lines().size == 1
  })
}
