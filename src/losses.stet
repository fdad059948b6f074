// Takes the losses out of gauge rain, so that the rest of the program only sees net rain.
import big { Integer }
import ./fractions { Fraction, add_up }
import ./loss_rules {
  is_first_rain, is_least_loss, is_loss_of, is_net, is_net_of, is_within, keeps_runoff_depth,
  lacks_an_end, net_to, runoff_depth, runoff_to,
}
import ./net_rain { LossMethod, least_loss, net_rain, totals_agree }
import ./questions { Question, Refusal }
import ./ratios { Ratio, at_most, equals, equals_through, ratio, same_order, sum_of_all, zero }
import ./records { Record }
import ./rules { is_rain }
import ./runoff

part proofs/losses

// The defaults are for a storm that wasn't measured, since it has a given loss or no rain.
pub data Loss {
  amount: Fraction,
  bridged: Size = 0,
  exceeds_rain: Bool = false,  // more ran off than fell
  ends_high: Bool = false,
  falls_low: Bool = false,  // readings below the background cancel over a tenth of the runoff
}

// A storm's record with net rain in place of gauge rain, and the total of each.
pub data NetStorm { record: Record, gauge_total: Fraction, net_total: Fraction, loss: Loss }

// `question` has the new rain after it has lost `predict_loss`.
pub data Losses {
  method: LossMethod,
  storms: List<NetStorm>,
  predict_loss: Fraction,
  question: Question,
}

pub data NoLastReading { storm: Text }

pub fn NoLastReading.message(self) -> Text {
  "the loss of storm {@storm} can't be found, since its last reading is missing; "
    + "give its loss in a loss column, or end its rows at a reading"
}

fn loss_of(record: Record, question: Question, method: LossMethod) -> Loss {
  proved require is_rain(record.rain)
  claim fails == lacks_an_end(record)
  claim if succeeds { is_loss_of(result, record, question, method) }

  if record.loss is some(amount) { return Loss { amount } }
  first = record.rain.find_where(depth => not depth.numerator.is_zero())
    else return Loss { amount: Fraction.whole(0) }

  prove is_first_rain(record, first)

  background = record.background else question.background
  measured = runoff.measure(record.flow, background, first)
    else fail NoLastReading { storm: record.name }
  depth = measured.total.divided_by(question.volume).beyond(Fraction.whole(0))
  amount = least_loss(record.rain, method, depth)
  gauge_total = add_up(record.rain)

  spec true_depth = runoff_depth(record.flow, background, first, question.volume)
  prove equals(ratio(depth), true_depth) by {
    same_depth(
      measured.total,
      runoff_to(record.flow, background, first, record.flow.size - first),
      question.volume,
    )
  }

  proof same_least_loss(ratio(amount), record.rain, method, ratio(depth), true_depth)
  proof same_order(ratio(depth), ratio(gauge_total), true_depth, sum_of_all(record.rain))

  Loss {
    amount,
    bridged: measured.bridged,
    exceeds_rain: depth.compare(gauge_total) > 0,
    ends_high: measured.ends_high,
    falls_low: measured.falls_low,
  }
}

fn net_storm(record: Record, question: Question, method: LossMethod) -> NetStorm {
  proved require is_rain(record.rain)
  claim fails == lacks_an_end(record)
  claim if succeeds { is_net_of(result, record, method) }
  claim if succeeds { is_loss_of(result.loss, record, question, method) }
  claim if succeeds { keeps_runoff_depth(result.record.rain, record, question) }

  loss = loss_of(record, question, method)
  rain = net_rain(record.rain, method, loss.amount)
  proof loss_keeps_runoff_depth(rain, loss, record, question, method)
  NetStorm {
    record: Record { ..record, rain },
    gauge_total: add_up(record.rain),
    net_total: add_up(rain),
    loss,
  }
}

// Of an even number, this is the mean of the middle two.
fn median(take amounts: List<Fraction>) -> Fraction {
  require amounts.size > 0

  amounts.sort_with((a, b) => a.compare(b) < 0)
  amounts[(amounts.size - 1) / 2].plus(amounts[amounts.size / 2]).over(Integer.from_int(2))
}

// The new rain loses `asked_loss`, or else the median loss of the storms that have net rain.
pub fn take_out(
  records: [Record],
  question: Question,
  method: LossMethod,
  asked_loss: Fraction?,
) -> Losses {
  proved require is_rain(question.new_rain), every record in records { is_rain(record.rain) }

  claim if succeeds {
    result.method == method
      and result.storms.size == records.size
      and every at, record in records { is_net_of(result.storms[at], record, method) }
  }

  claim if succeeds {
    every at, record in records { is_loss_of(result.storms[at].loss, record, question, method) }
  }

  claim if succeeds {
    every at, record in records {
      keeps_runoff_depth(result.storms[at].record.rain, record, question)
    }
  }

  claim (fails NoLastReading) == any record in records { lacks_an_end(record) }

  // Only the new rain changes in the question, and it loses what the report says.
  claim if succeeds {
    result.question == Question { ..question, new_rain: result.question.new_rain }
      and is_net(result.question.new_rain, question.new_rain, method, ratio(result.predict_loss))
      and is_within(result.question.new_rain, question.new_rain)
      and is_rain(result.question.new_rain)
  }

  claim if succeeds and asked_loss is some(loss) { result.predict_loss == loss }

  storms = records.map(record => net_storm(record, question, method))
  wet_losses = storms.filter(storm => storm.net_total.sign() > 0).map(storm => storm.loss.amount)
  if wet_losses.is_empty() { fail Refusal.nothing_to_fit }

  predict_loss = asked_loss else median(wet_losses)
  Losses {
    method,
    storms,
    predict_loss,
    question: Question { ..question, new_rain: net_rain(question.new_rain, method, predict_loss) },
  }
}
