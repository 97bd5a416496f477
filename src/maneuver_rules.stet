// The terms that claims use to say where a maneuver begins and ends, and when it's back to back.
part of maneuvers

// Whether it starts too soon after the `last` maneuver. The second test only matters where uneven
// sampling has made the entry longer than 5 seconds.
pub spec fn Maneuver.closely_follows(self, log: [Sample], last: Maneuver?) -> Bool {
  @fits(log)
    and last is some(earlier)
    and earlier.end < log.size
    and (log[@turn.start].time - log[earlier.end].time < 25s
      or log[@start].time - log[earlier.end].time < 20s)
}

// Whether the next turn began before the boat could regain its speed and hold it, or before the
// added time was up. `has_right_phases` says just when a recovery ends for that reason.
pub spec fn Maneuver.is_cut_off(self, log: [Sample], next: Turn?) -> Bool {
  @fits(log) and @recovery is :cut_off and recoveries.is_just_before(log, @end, next)
}

spec fn Maneuver.ending(self) -> Ending { Ending { at: @end, reason: @recovery } }

// If the boat is still recovering when the next turn starts, the recovery is cut off there.
spec fn Maneuver.yields_to(self, log: [Sample], next: Turn?) -> Bool {
  @ending().yields_to_next(log, @turn, next, @full_speed, @wind_before)
}

// Its full speed is its mean beforehand. If it closely follows a turn of its own kind, with no gap
// between them, it's the higher of that and the `last` maneuver's.
pub spec fn Maneuver.has_right_full_speed(self, log: [Sample], last: Maneuver?) -> Bool {
  if not @fits(log) { return false }
  if samples.mean_speed(lead_in(log, @start)) returns own {
    if last is some(earlier)
        and @closely_follows(log, last)
        and earlier.turn.kind == @turn.kind
        and has_no_gap(log, earlier.end, @turn.start) {
      @full_speed == max(own, earlier.full_speed)
    } else {
      @full_speed == own
    }
  }
}

// The entry takes 5 seconds if there's room. The recovery is judged against the full speed, and the
// wind beforehand.
pub spec fn Maneuver.has_right_phases(
  self,
  log: [Sample],
  last: Maneuver?,
  next: Turn?,
  min_recovery: Duration,
) -> Bool {
  if not @fits(log) { return false }
  whole_entry = reach_back(log, @turn.start, 5s)
  @start == (if last is some(earlier) { max(earlier.end, whole_entry) } else { whole_entry })
    and if samples.mean_wind_direction(lead_in(log, @start)) returns wind {
      @ending().is_right(log, @turn, next, @full_speed, wind, min_recovery)
    }
}

// Its winds are the mean of the 20 seconds before it, and that of the 20 after.
pub spec fn Maneuver.has_mean_winds(self, log: [Sample], next: Turn?) -> Bool {
  if not @fits(log) or (next is some(later) and not @end <= later.start < log.size) { return false }
  if samples.mean_wind_direction(lead_in(log, @start)) returns before {
    if samples.mean_wind_direction(
      log[@end..=reach_ahead(until(log, next), @end, 20s)]
    ) returns after {
      @wind_before == before and @wind_after == after
    }
  }
}
