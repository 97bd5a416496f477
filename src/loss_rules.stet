// What a loss is, and when a turn can't have one.
part of losses

pub spec fn Obstacle.applies(self, log: [Sample], maneuver: Maneuver) -> Bool {
  if maneuver.start >= log.size { return false }
  before = lead_in(log, maneuver.start)
  if samples.mean_heading(before) returns heading {
    if samples.mean_wind_direction(before) returns wind {
      match self {
        :back_to_back => maneuver.is_back_to_back()
        :unsteady => not steady.is_steady_about(before, heading, wind)
        :reaching => apart(heading, maneuver.turn.kind.mark(wind)) > 70 * degree
        :changed_course => maneuver.recovery is :changed_course
        :not_regained => maneuver.recovery is :not_regained
        :log_breaks_off => maneuver.recovery is :log_breaks_off
        :wind_shifted => apart(maneuver.wind_before, maneuver.wind_after) > 10 * degree
      }
    }
  }
}

// How fast the boat is going toward the bearing `goal`, in meters a second.
spec fn speed_toward(sample: Sample, goal: Bearing) -> F64 {
  off_goal = (F64(compass.rotation(goal, sample.heading)) / 1e6).to_radians()
  F64(sample.speed) * (1852.0 / 3600.0) * off_goal.cos()
}

// The meters made toward `goal`, if that speed changes evenly between samples.
spec fn meters_toward(run: [Sample], goal: Bearing) -> F64 {
  if run.size < 2 { return 0.0 }
  (previous, last) = (run[run.size - 2], run[run.size - 1])
  seconds = (last.time - previous.time).float_seconds()
  meters_toward(run[..run.size - 1], goal)
    + seconds * (speed_toward(previous, goal) + speed_toward(last, goal)) / 2.0
}

spec fn seconds_in(run: [Sample]) -> F64 {
  if run.is_empty() { 0.0 } else { (run[run.size - 1].time - run[0].time).float_seconds() }
}

// What sailing on as `before` would have made during `run`, less what the boat made.
spec fn shortfall(before: [Sample], run: [Sample], goal: Bearing) -> F64 {
  meters_toward(before, goal) / seconds_in(before) * seconds_in(run) - meters_toward(run, goal)
}

// At the end of each phase, the loss so far is the shortfall, to a tenth of a meter. It's measured
// straight upwind for a tack, and downwind for a gybe, midway between the winds before and after.
pub spec fn Loss.is_shortfall_of(self, log: [Sample], maneuver: Maneuver) -> Bool {
  if not maneuver.fits(log) { return false }
  before = lead_in(log, maneuver.start)
  if compass.mean([maneuver.wind_before, maneuver.wind_after]) returns midway {
    goal = maneuver.turn.kind.mark(midway)
    is_rounded(@entry.units, shortfall(before, log[maneuver.start..=maneuver.turn.start], goal))
      and is_rounded(
        @entry.units + @turning.units,
        shortfall(before, log[maneuver.start..=maneuver.turn.end], goal),
      )
      and is_rounded(
        @entry.units + @turning.units + @recovery.units,
        shortfall(before, log[maneuver.start..=maneuver.end], goal),
      )
  }
}

spec fn is_rounded(tenths: Int, meters: F64) -> Bool {
  Meters.from_float(meters, :half_even) is some(rounded) and rounded.units == tenths
}
