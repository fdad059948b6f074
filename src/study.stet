// Goes from the storms' records to all that the report says, in the user's own units. The claims of
// `study` are the program's promises about a fit, in terms that rules.stet defines.
import ./coverage { response_hours, unseen_in }
import ./fitting { Fit, settles }
import ./fractions { Fraction }
import ./leftovers { Leftover, leftovers_for }
import ./predictions { predictions_for }
import ./questions { Question, Refusal }
import ./ratios { equals, ratio }
import ./records { Record }
import ./responses { carries, is_nonnegative }
import ./rules
import ./runoff_checks { OverallRunoff, overall_runoff, storms_off_by_a_tenth }
import ./scaling { amounts_in, common_scale, scaled_storms }
import ./series { Series }
import ./smoothing { Smoothed, smoothed_for }
import ./storms { are_off_by_a_tenth, total_error }

pub data Findings {
  fit: Fit,
  leftovers: List<Leftover>,
  total_error: Fraction,
  overall_runoff: OverallRunoff,
  off_by_a_tenth: List<Text>,  // the storms that ran off over a tenth more or less than modeled
  unseen_hours: List<Int>,     // the hours of the response that no reading depends on
  predictions: List<Series>,   // one for each of `fit.candidates()`, if there's new rain
  smoothed: Smoothed?,         // if the question asks for it
}

pub fn study(records: [Record], question: Question) -> Findings {
  proved require rules.is_rain(question.new_rain)

  claim if succeeds {
    is_nonnegative(result.fit.response.flows)
      and carries(result.fit.response.flows, question.volume)
      and result.fit.response.volume == question.volume
  }

  // Records that can be fitted are never refused, and the response has the length that was asked
  // for.
  claim if rules.can_be_fitted(records, question.hours else 1) { succeeds }
  claim if succeeds and question.hours is some(asked) {
    result.fit.response.flows.numerators.size == asked
  }

  // Unless a length was asked for, the response never ends while a record is still showing it, and
  // any reading after rain is something to fit.
  claim if succeeds and question.hours is none {
    every record in records {
      rules.is_covered(record, result.fit.response.flows.numerators.size)
    }
  }

  claim if question.hours is none and any record in records { rules.is_read_after_rain(record) } {
    succeeds
  }

  // "Exact" means that every reading is reproduced.
  claim if succeeds {
    result.fit.is_exact == every record in records {
      rules.reproduces(record, question.background, result.fit.response.flows)
    }
  }

  // The error that's minimized is that of the records, where a missing reading adds none.
  claim if succeeds {
    rules.is_closest(result.fit.response.flows, records, question.background, question.volume)
  }

  // A rival is as good as the response. Without one, nothing else is.
  claim if succeeds and result.fit.rival is some(rival) {
    rules.ties_with(
      rival.flows, result.fit.response.flows, records, question.background, question.volume,
    )
  }

  claim if succeeds {
    every other: Series {
      if rules.ties_with(
        other, result.fit.response.flows, records, question.background, question.volume,
      ) {
        settles(result.fit, other)
      }
    }
  }

  // Each storm has its own leftover error, and the total is their sum.
  claim if succeeds {
    rules.describes_all(result.leftovers, records, question.background, result.fit.response.flows)
  }

  claim if succeeds {
    equals(
      ratio(result.total_error),
      rules.total_error(records, question.background, result.fit.response.flows),
    )
  }

  // The storms that ran off unlike the fitted response are named, in order, and no others.
  claim if succeeds {
    result.off_by_a_tenth == rules.names_off_by_a_tenth(
      records, question.background, result.fit.response.flows, records.size,
    )
  }

  // The verdict can't contradict the total.
  claim if succeeds {
    result.fit.is_exact == (result.total_error.numerator.value() == 0)
  }

  // The predictions follow from the response, and rain never lowers the river.
  claim if succeeds {
    rules.are_predictions(result.predictions, question, result.fit)
  }

  claim if succeeds {
    every flows in result.predictions { rules.stays_above(flows, question.background) }
  }

  // The fitted response is smoothed just when that's asked for, and the smoothed errors and
  // prediction follow from the result.
  claim if succeeds { (result.smoothed is not none) == question.smooth }
  claim if succeeds and result.smoothed is some(smoothed) {
    rules.is_smoothed(smoothed.response.flows, result.fit.response.flows)
      and rules.follows_from_response(smoothed, records, question)
  }

  // Smoothing neither loses water nor makes any, even at the ends, and rain still never lowers the
  // river.
  claim if succeeds and result.smoothed is some(smoothed) {
    is_nonnegative(smoothed.response.flows)
      and carries(smoothed.response.flows, question.volume)
      and if smoothed.prediction is some(flows) { rules.stays_above(flows, question.background) }
  }

  scale = common_scale(records.flat_map(amounts_in) + question.new_rain + [question.background])
  storms = scaled_storms(records, question.background, scale)

  proof scaling.readings_carry_over(
    storms,
    records,
    question.background,
    scale,
    question.hours else 1,
  )
  hours = response_hours(storms, question.hours)
  proof scaling.cover_carries_over(storms, records, question.background, scale, hours)
  unseen_hours = unseen_in(storms, hours)
  if unseen_hours.size == hours { fail Refusal.nothing_to_fit }

  fit = fitting.fit(storms, hours, question.volume)
  response = fit.response.flows
  proof scaling.all_carry_over(storms, records, question.background, scale, response)
  proof scaling.closest_carries_over(
    storms, records, question.background, scale, response, question.volume,
  )

  proof scaling.ties_carry_over(
    storms, records, question.background, scale, response, question.volume,
  )

  sums = storms.map(storm => storm.runoff_sums(response))
  prove every at, record in records {
    are_off_by_a_tenth(sums[at])
      == rules.is_storm_off_by_a_tenth(record, question.background, response)
  } by {
    scaling.off_by_a_tenth_carries_over(
      sums[at],
      storms[at],
      record,
      question.background,
      scale,
      response,
    )
  }

  Findings {
    fit,
    leftovers: leftovers_for(records, storms, scale, response),
    total_error: total_error(storms, response).over(scale),
    overall_runoff: overall_runoff(sums),
    off_by_a_tenth: storms_off_by_a_tenth(records, sums),
    unseen_hours,
    predictions: predictions_for(question, fit, scale),
    smoothed: smoothed_for(question, fit.response, records, storms, scale),
  }
}

// Asking for smoothing changes no refusal, and nothing else that's found.
pub proof fn smoothing_only_adds(records: [Record], question: Question) {
  require rules.is_rain(question.new_rain), question.smooth

  spec plain = Question { ..question, smooth: false }
  claim if study(records, plain) fails refusal { study(records, question) fails refusal }
  claim if study(records, question) fails refusal { study(records, plain) fails refusal }
  claim if study(records, plain) returns without and study(records, question) returns asked {
    without == Findings { ..asked, smoothed: none }
  }
}
