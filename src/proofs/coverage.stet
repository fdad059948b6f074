part of coverage

proof fn reading_has_lag(storm: Storm, hours: Int) {
  claim if is_read_after_rain(storm, hours) {
    any lag in 0..hours { is_read_at_lag(storm, lag) }
  }

  prove every hour, flow in storm.flow {
    every start in 0..=hour {
      if flow is not none and rain_in(storm.rain, start) != 0 {
        is_read_at_lag(storm, hour - start)
      }
    }
  }
}
