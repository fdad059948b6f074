// Compares the runoff in the readings with the model's, to catch a wrong volume or background.
import ./fractions { Fraction }
import ./records { Record }
import ./rules
import ./series { Series, sum }
import ./storms { RunoffSums, are_off_by_a_tenth }

// How the runoff in the readings compares with the model's, in all of the storms together. A factor
// of more than two suggests that the volume is in the wrong units.
pub type OverallRunoff = under_half | similar | over_twice

pub fn overall_runoff(sums: [RunoffSums]) -> OverallRunoff {
  observed = sum(sums.map(storm => storm.observed))
  modeled = sum(sums.map(storm => storm.modeled))
  if observed.compare(modeled.mul_int(2)) > 0 { return :over_twice }
  if observed.mul_int(2).compare(modeled) < 0 { :under_half } else { :similar }
}

// Returns the names of the storms that ran off over a tenth more or less than modeled, in order.
pub fn storms_off_by_a_tenth(records: [Record], sums: [RunoffSums]) -> List<Text> {
  proved require sums.size == records.size
  claim every background: Fraction, response: Series {
    if every at, record in records {
      are_off_by_a_tenth(sums[at]) == rules.is_storm_off_by_a_tenth(record, background, response)
    } {
      result == rules.names_off_by_a_tenth(records, background, response, records.size)
    }
  }

  var names = List<Text>()
  for at, record in records {
    invariant every background: Fraction, response: Series {
      if every done in 0..at {
        are_off_by_a_tenth(sums[done])
          == rules.is_storm_off_by_a_tenth(records[done], background, response)
      } {
        names == rules.names_off_by_a_tenth(records, background, response, at)
      }
    }

    if sums[at].is_off_by_a_tenth() { names.push(record.name) }
  }

  names
}
