// The error that a response leaves in each storm, back in the user's own units.
import big { Integer }
import ./fractions { Fraction }
import ./records { Record }
import ./rules
import ./scaling { are_scaled_storms, is_scaled_storm }
import ./series { Series }
import ./storms { Storm }

pub data Leftover {
  storm: Text,
  background: Fraction,
  readings: Int,
  missing: Int,
  error: Fraction,
}

fn leftover(record: Record, storm: Storm, scale: Integer, response: Series) -> Leftover {
  claim every background: Fraction {
    if is_scaled_storm(storm, record, background, scale) {
      rules.describes(result, record, background, response)
    }
  } by {
    scaling.storm_carries_over(storm, record, background, scale, response)
  }

  Leftover {
    storm: record.name,
    background: Fraction { numerator: storm.background, denominator: scale },
    readings: record.flow.count(flow => flow is not none),
    missing: record.flow.count(flow => flow is none),
    error: storm.error(response).over(scale),
  }
}

pub fn leftovers_for(
  records: [Record],
  storms: [Storm],
  scale: Integer,
  response: Series,
) -> List<Leftover> {
  claim every background: Fraction {
    if are_scaled_storms(storms, records, background, scale) {
      rules.describes_all(result, records, background, response)
    }
  }

  List.filled_by(records.size, at => leftover(records[at], storms[at], scale, response))
}
