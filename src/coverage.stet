// How many hours the response lasts, and which of them no reading covers.
import ./questions { Hours, Refusal }
import ./storms { Storm, is_covered, is_read_after_rain, rain_in }

part proofs/coverage

// Returns the length that was asked for, or else that of the longest recession in any storm.
pub fn response_hours(storms: [Storm], asked: Hours?) -> Hours {
  claim if succeeds and asked is some(hours) { result == hours }
  claim if succeeds and asked is none {
    every storm in storms { is_covered(storm, result) }
  }

  claim if any storm in storms {
    storm.first_rain() is some(first) and first + (asked else 1) <= storm.flow.size
  } {
    succeeds
  }

  var longest_record = 0, longest_recession = 0
  for storm in storms {
    first = storm.first_rain() else continue
    longest_record = max(longest_record, storm.flow.size - first)
    longest_recession = max(longest_recession, storm.longest_recession())
  }

  if longest_record == 0 { fail Refusal.nothing_to_fit }
  hours = asked else return longest_recession
  if hours > longest_record { fail Refusal.too_long(longest_record) }
  hours
}

// Some reading was taken exactly `lag` hours after an hour of rain.
fn is_read_at_lag(storm: Storm, lag: Int) -> Bool {
  any hour in lag..storm.flow.size {
    storm.flow[hour] is not none and not storm.rain[hour - lag].is_zero()
  }
}

// Returns the hours of the response that no reading depends on.
pub fn unseen_in(storms: [Storm], hours: Hours) -> List<Int> {
  claim if any storm in storms { is_read_after_rain(storm, hours) } { result.size < hours }

  prove every storm in storms {
    if is_read_after_rain(storm, hours) {
      any lag in 0..hours { is_read_at_lag(storm, lag) }
    }
  } by {
    reading_has_lag(storm, hours)
  }

  List
    .filled_by(hours, lag => Int(lag))
    .filter(lag => not storms.any(storm => is_read_at_lag(storm, lag)))
}
