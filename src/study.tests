import ./records as reading
import ./samples { csv_of, number, written }

fn plain() -> Question { Question { background: number("0"), volume: number("1") } }

fn studied(rows: Str, question: Question, extra_column: Str? = none) -> Findings {
  study(reading.parse(csv_of(rows, extra_column)), question)
}

test "errors and predictions come back in the user's units" {
  question = Question { ..plain(), background: number("0.25"), new_rain: [number("1/7")] }
  findings = studied("a,0,0.4,0.35 a,1,0,0.55 b,0,0.2,0.301 b,1,0,", question)
  expect written(findings.fit.response.flows) == "1/4 3/4"
  expect findings.leftovers.map(left => (left.error.exact_text(), left.readings, left.missing))
    == [("0", 2, 0), ("1/1000", 1, 1)]
  expect findings.total_error.exact_text() == "1/1000"
  expect findings.predictions.map(written) == ["2/7 5/14"]
}

test "a storm's own background replaces the river's, for that storm alone" {
  question = Question { ..plain(), background: number("5"), new_rain: [number("4")] }
  findings = studied("a,0,2,4/3,1/3 a,1,0,4/3, b,0,2,6, b,1,0,6,", question, "background")
  expect findings.fit.is_exact
  expect findings.predictions.map(written) == ["7 7"]
}

test "the response is as long as the longest recession, unless a length is given" {
  rows = "a,0,2,1 a,1,2,2 a,2,0,1 b,0,0,0 b,1,2,1 dry,0,0,0 dry,1,0,0 dry,2,0,0 dry,3,0,0"
  expect written(studied(rows, plain()).fit.response.flows) == "1/2 1/2"
  expect written(studied(rows, Question { ..plain(), hours: 3 }).fit.response.flows) == "1/2 1/2 0"
  expect studied(rows, Question { ..plain(), hours: 4 }) fails Refusal.too_long(3)
}

test "drizzle in a record's last hour doesn't cut the response short" {
  findings = studied("a,0,10,1 a,1,0,4 a,2,0,3 a,3,0,2 a,4,0.1,0.01", plain())
  expect written(findings.fit.response.flows) == "1/10 2/5 3/10 1/5"
  expect findings.fit.is_exact
}

test "records aren't refused because the readings during rain are missing" {
  findings = studied("a,0,10, a,1,0,5 a,2,0,3 a,3,1,", plain())
  expect written(findings.fit.response.flows) == "1/5 1/2 3/10"
}

test "a missing last reading doesn't cut the response short" {
  findings = studied("a,0,10,2 a,1,0,5 a,2,0,", plain())
  expect written(findings.fit.response.flows) == "1/5 1/2 3/10"
  expect findings.fit.is_exact and findings.unseen_hours == [2]
}

test "there's nothing to fit without a reading after rain" {
  rows = each("", "a,0,0,1", "a,0,1,", "a,0,0,1 a,1,1, b,0,0,1")
  expect studied(rows, plain()) fails Refusal.nothing_to_fit
}

test "runoff that's off by more than a factor of two is noticed" {
  expect studied("a,0,2,0.9", plain()).overall_runoff == :under_half
  expect studied("a,0,2,{each(1..=4)}", plain()).overall_runoff == :similar
  expect studied("a,0,2,4.1", plain()).overall_runoff == :over_twice
}

test "in a tie, each storm's runoff is compared with the earliest response's" {
  findings = studied("a,0,4,1 a,1,0, b,0,4,3 b,1,0,", plain())
  expect findings.fit.candidates().map(written) == ["3/4 1/4", "1/4 3/4"]
  expect findings.off_by_a_tenth == ["a"]
}

test "the smoothed response has its own errors and prediction, and a gap adds no error" {
  question = Question {
    ..plain(),
    background: number("0.5"),
    new_rain: [number("1/7")],
    smooth: true,
  }

  findings = studied("a,0,0.4,0.6 a,1,0,0.8 b,0,0.2,0.55 b,1,0,", question)
  expect written(findings.fit.response.flows) == "1/4 3/4"
  expect findings.fit.is_exact

  smoothed = findings.smoothed else panic("it was asked for")
  expect written(smoothed.response.flows) == "3/8 5/8"
  expect smoothed.leftovers.map(left => left.error.exact_text()) == ["1/10", "1/40"]
  expect smoothed.prediction.map(written) == "31/56 33/56"
}

test "nothing is smoothed or predicted unless it's asked for" {
  expect studied("a,0,1,1", plain()).smoothed is none
  expect studied("a,0,1,1", Question { ..plain(), smooth: true }).smoothed
    is some(Smoothed { prediction: none, .. })
}
