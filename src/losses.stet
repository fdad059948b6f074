// Takes the losses out of gauge rain, so that the rest of the program only sees net rain.
import big { Integer }
import ./fractions { Fraction, add_up }
import ./net_rain { LossMethod, least_loss, net_rain }
import ./records { Record }
import ./runoff
import ./study { Question, Refusal }

// The defaults are for a storm that wasn't measured, since it has a given loss or no rain.
pub data Loss {
  amount: Fraction,
  bridged: Size = 0,
  exceeds_rain: Bool = false,  // more ran off than fell
  ends_high: Bool = false,
}

// A storm's record with net rain in place of gauge rain, and the total of each.
pub data NetStorm { record: Record, gauge_total: Fraction, net_total: Fraction, loss: Loss }

// `question` has the new rain after it has lost `predict_loss`.
pub data Losses {
  method: LossMethod,
  storms: List<NetStorm>,
  predict_loss: Fraction,
  question: Question,
}

pub data NoLastReading { storm: Text }

pub fn NoLastReading.message(self) -> Text {
  "the loss of storm {@storm} can't be found, since its last reading is missing; "
    + "give its loss in a loss column, or end its rows at a reading"
}

fn loss_of(record: Record, question: Question, method: LossMethod) -> Loss {
  if record.loss is some(amount) { return Loss { amount } }
  first = record.rain.find_where(depth => not depth.numerator.is_zero())
    else return Loss { amount: Fraction.whole(0) }

  measured = runoff.measure(record.flow, record.background else question.background, first)
    else fail NoLastReading { storm: record.name }
  depth = measured.total.divided_by(question.volume).beyond(Fraction.whole(0))
  Loss {
    amount: least_loss(record.rain, method, depth),
    bridged: measured.bridged,
    exceeds_rain: depth.compare(add_up(record.rain)) > 0,
    ends_high: measured.ends_high,
  }
}

fn net_storm(record: Record, question: Question, method: LossMethod) -> NetStorm {
  loss = loss_of(record, question, method)
  rain = net_rain(record.rain, method, loss.amount)
  NetStorm {
    record: Record { ..record, rain },
    gauge_total: add_up(record.rain),
    net_total: add_up(rain),
    loss,
  }
}

// Of an even number, this is the mean of the middle two.
fn median(take amounts: List<Fraction>) -> Fraction {
  require amounts.size > 0

  amounts.sort_with((a, b) => a.compare(b) < 0)
  amounts[(amounts.size - 1) / 2].plus(amounts[amounts.size / 2]).over(Integer.from_int(2))
}

// The new rain loses `asked_loss`, or else the median loss of the storms that have net rain.
pub fn take_out(
  records: [Record],
  question: Question,
  method: LossMethod,
  asked_loss: Fraction?,
) -> Losses {
  storms = records.map(record => net_storm(record, question, method))
  wet_losses = storms.filter(storm => storm.net_total.sign() > 0).map(storm => storm.loss.amount)
  if wet_losses.is_empty() { fail Refusal.nothing_to_fit }

  predict_loss = asked_loss else median(wet_losses)
  Losses {
    method,
    storms,
    predict_loss,
    question: Question { ..question, new_rain: net_rain(question.new_rain, method, predict_loss) },
  }
}
