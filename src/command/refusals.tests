// What the command refuses, and its exit codes.
import server/scenarios { CommandResult, run_command }
import ../main { gauge_example, rows_of, run_on, with_tool }

test "records that can't be fitted exit with 1" with scenarios {
  with_tool(() => {
    for (rows, message) in [
      ("a,0,,1", "line 2: the rain can't be missing; write 0 for a dry hour"),
      ("a,0", "a row has a different number of cells than the header, on line 2"),
      ("a,0,0,1", "there's nothing to fit, since no flow reading depends on any rain"),
    ] {
      expect run_on(rows) == CommandResult { exit_code: 1, stderr: "hydrograph: {message}\n" }
    }
  })
}

test "a file that isn't a table of storms exits with 1" with scenarios {
  with_tool(() => {
    scenarios.write_file("latin1.csv", concat(["storm,hour,rain,flow\nM", [0xe4], "rz,0,1,1\n"]))
    scenarios.write_file("short.csv", "storm,hour,rain\n")
    scenarios.write_file("twice.csv", "storm,hour,rain,flow,Flow\na,0,1,1,2\n")
    for (name, message) in [
      ("latin1.csv", "the records aren't UTF-8"),
      ("short.csv", "the header has no column called flow"),
      ("twice.csv", "two columns have the same name, on line 1"),
    ] {
      expect run_command("{name} -b 0")
        == CommandResult { exit_code: 1, stderr: "hydrograph: {message}\n" }
    }
  })
}

test "spaces outside a cell's quotes are refused" with scenarios {
  with_tool(() => {
    for row in [`0, "May 3", 1, 1`, `0,"May 3" ,1,1`] {
      outcome = run_command("- -b 0", input: "hour, storm, rain, flow\n{row}\n")
      expect outcome.exit_code == 1 and outcome.stdout == "" and outcome.stderr.contains("quote")
    }
  })
}

test "a skipped hour is refused, with the remedy" with scenarios {
  message = "hydrograph: line 4: a storm's hours have to go up by one; "
    + "for a missing reading, keep the row and leave its flow blank\n"
  with_tool(() => {
    expect run_on("May,0,1,6 May,1,0,9 May,3,0,7", "-b 5 --area 36")
      == CommandResult { exit_code: 1, stderr: message }
  })
}

test "--hours can't be more than the longest record, counted from its first rain" with scenarios {
  rows = "May,0,0,5 May,1,1,6 May,2,0,9 May,3,0,8 May,4,0,7"
  message =
    "hydrograph: --hours can't be more than 4, since no record runs longer from its first rain\n"
  with_tool(() => {
    expect run_on(rows, "-b 5 --area 36 --hours 5")
      == CommandResult { exit_code: 1, stderr: message }
  })
}

test "a missing last reading is refused, with the storm and the remedy" with scenarios {
  rows = rows_of(gauge_example).replace("June,6,0.2,5", "June,6,0,NA")
  message = "hydrograph: the loss of storm June can't be found, since its last reading is missing; "
    + "give its loss in a loss column, or end its rows at a reading\n"
  with_tool(() => {
    expect run_on(rows, "-b 5 --area 36 --losses constant")
      == CommandResult { exit_code: 1, stderr: message }
  })
}

test "a share over 1 in the loss column exits with 1" with scenarios {
  rows = "A,0,2,3,1.5 A,1,0,5, A,2,0,3,"
  message = "hydrograph: line 2: a proportional loss is a share, so it can't be more than 1\n"
  with_tool(() => {
    expect run_on(rows, "-b 1 --volume 4 --losses proportional", "loss")
      == CommandResult { exit_code: 1, stderr: message }
  })
}

test "wrong options and unreadable files exit with 2" with scenarios {
  with_tool(() => {
    for (arguments, message) in [
      ("absent.csv -b 0", "no such file"),
      ("storms.csv", "--background is needed"),
      ("storms.csv -b -1", "--background has to be a number"),
      ("storms.csv -b 5 --volume 0", "has to be more than 0"),
      ("storms.csv -b 5 --volume 1 --area 1", "not both"),
      ("storms.csv -b 5 --area 36 --volume 10", "not both"),
      ("storms.csv -b 5 --hours 0", "--hours"),
      ("storms.csv -b 5 --predict 1,,2", "--predict has to be numbers"),
      ("storms.csv -b 5 --predict 1,-2", "--predict has to be numbers"),
      ("storms.csv -b 5 --smooth=2", "--smooth"),
      ("storms.csv -b 5 --losses linear", "--losses"),
      ("storms.csv -b 5 -p 2 --predict-loss 1", "needs both --losses and --predict"),
      ("storms.csv -b 5 --losses initial --predict-loss 1", "needs both --losses and --predict"),
      ("storms.csv -b 5 --losses initial -p 2 --predict-loss -1", "--predict-loss has to be a"),
      ("storms.csv -b 5 --losses proportional -p 2 --predict-loss 1.01", "can't be more than 1"),
    ] {
      outcome = run_command(arguments)
      expect outcome.exit_code == 2 and outcome.stdout == "" and outcome.stderr.contains(message)
    }
  })
}
