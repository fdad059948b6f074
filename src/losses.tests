import ./records as reading
import ./samples { csv_of, listed, number, numbers }

// Each row ends with its loss. The background is 1, and the volume is 2.
fn taken_out(rows: Str, method: LossMethod = :constant, asked_loss: Fraction? = none) -> Losses {
  records = reading.parse(csv_of(rows, "loss"), method)
  question = Question { background: number("1"), volume: number("2"), new_rain: numbers("4 1") }
  take_out(records, question, method, asked_loss)
}

fn amounts(losses: Losses) -> Text { listed(losses.storms.map(storm => storm.loss.amount)) }

test "each method leaves the runoff depth, from the first gauge rain on" {
  (method, loss, net) = each(
    (LossMethod.constant, "1", "0 0 3 0"),
    (LossMethod.initial, "2", "0 0 3 0"),
    (LossMethod.proportional, "2/5", "0 3/5 12/5 0"),
  )

  losses = taken_out("a,0,0,9, a,1,1,2, a,2,4,6, a,3,0,1,", method)
  expect amounts(losses) == loss and listed(losses.storms[0].record.rain) == net
  expect listed([losses.storms[0].gauge_total, losses.storms[0].net_total]) == "5 3"
}

test "a bridged reading counts toward the loss, and stays missing" {
  storm = taken_out("a,0,5,5, a,1,0,, a,2,0,1,").storms[0]
  expect storm.loss.amount.exact_text() == "2" and storm.loss.bridged == 1
  expect storm.record.flow[1] is none
}

test "a storm has no loss without rain, or if as much ran off as fell" {
  losses = taken_out("dry,0,0,7, dry,1,0,, all,0,1,3, more,0,1,3.1,", each(LossMethod.all))
  expect amounts(losses) == "0 0 0"
  expect losses.storms.map(storm => storm.loss.exceeds_rain) == [false, false, true]
  expect losses.storms.map(storm => storm.loss.ends_high) == [false, true, true]
}

test "a given loss is used as it is, whatever the readings say" {
  losses = taken_out("a,0,3,99,1 a,1,0,, b,0,2,99,7 dry,0,0,1,4")
  expect amounts(losses) == "1 7 4"
  expect listed(losses.storms.map(storm => storm.net_total)) == "2 0 0"
  expect losses.storms.all(storm => storm.loss == Loss { amount: storm.loss.amount })
}

test "a loss can't be found without a last reading" {
  expect taken_out("a,0,1,2, b,0,1,2, b,1,0,, c,0,1,,") fails NoLastReading { storm: "b" }
}

test "there's nothing to fit if the losses take all of the rain" {
  rows = each("", "a,0,0,3,", "a,0,2,1,", "a,0,2,0,", "a,0,1,3,1")
  expect taken_out(rows, each(LossMethod.all)) fails Refusal.nothing_to_fit
}

test "the new rain loses the median of the storms that have net rain, unless its loss is given" {
  rows = "a,0,9,2,8 b,0,9,2,1/2 dry,0,0,1, lost,0,9,2,9 c,0,4,3,"
  expect listed(taken_out(rows).question.new_rain) == "1 0"
  expect taken_out("{rows} d,0,1,9,").predict_loss.exact_text() == "7/4"
  expect listed(taken_out(rows, :initial, number("1/3")).question.new_rain) == "11/3 1"
}
