// What --smooth adds to the findings. The smoothing itself is `Response.smoothed`.
import big { Integer }
import ./leftovers { Leftover, leftovers_for }
import ./predictions { prediction }
import ./questions { Question }
import ./records { Record }
import ./responses { Response }
import ./rules
import ./scaling { are_scaled_storms }
import ./series { Series }
import ./storms { Storm }

// The smoothed response, the error that it leaves in each storm, and its prediction for any new
// rain.
pub data Smoothed { response: Response, leftovers: List<Leftover>, prediction: Series? }

pub fn smoothed_for(
  question: Question,
  fitted: Response,
  records: [Record],
  storms: [Storm],
  scale: Integer,
) -> Smoothed? {
  proved require are_scaled_storms(storms, records, question.background, scale)
  proved require rules.is_rain(question.new_rain)
  claim (result is not none) == question.smooth
  claim if result is some(smoothed) {
    rules.is_smoothed(smoothed.response.flows, fitted.flows)
      and smoothed.response.volume == fitted.volume
      and rules.follows_from_response(smoothed, records, question)
      and if smoothed.prediction is some(flows) { rules.stays_above(flows, question.background) }
  }

  if not question.smooth { return none }

  response = fitted.smoothed()
  Smoothed {
    response,
    leftovers: leftovers_for(records, storms, scale, response.flows),
    prediction: if question.new_rain.is_empty() {
      none
    } else {
      prediction(question, response.flows, scale)
    },
  }
}
