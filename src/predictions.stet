// The flow that a response predicts for the new rain, in the user's own units.
import big { Integer }
import ./fitting { Fit }
import ./questions { Question }
import ./ratios { equals, ratio_at }
import ./responses { is_nonnegative }
import ./rules
import ./scaling { scaled }
import ./series { Series }
import ./storms { predict }

pub fn prediction(question: Question, response: Series, scale: Integer) -> Series {
  proved require scale.value() > 0, rules.is_rain(question.new_rain), is_nonnegative(response)
  claim rules.predicts(result, question.new_rain, question.background, response)
  claim rules.stays_above(result, question.background)

  rain = question.new_rain.map(depth => scaled(depth, scale))
  background = scaled(question.background, scale)
  flows = predict(rain, background, response).over(scale)
  prove every hour in 0..flows.numerators.size {
    equals(
      ratio_at(flows, hour),
      rules.flow_in(question.new_rain, question.background, response, hour),
    )
  } by {
    scaling.prediction_carries_over(
      rain, background, question.new_rain, question.background, scale, response, flows, hour,
    )
  }

  proof scaling.background_carries_over(
    background, question.background, scale, response.denominator, flows,
  )
  flows
}

pub fn predictions_for(question: Question, fit: Fit, scale: Integer) -> List<Series> {
  proved require scale.value() > 0, rules.is_rain(question.new_rain)
  claim rules.are_predictions(result, question, fit)
  claim every flows in result { rules.stays_above(flows, question.background) }

  if question.new_rain.is_empty() { return [] }
  fit.candidates().map(response => prediction(question, response, scale))
}
