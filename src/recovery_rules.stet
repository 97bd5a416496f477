// The terms that claims use to say where a recovery ends, and why.
part of recoveries

// At `at` the boat has 95% of `speed`, keeps that on average for 5 seconds, and still has it then.
pub spec fn has_speed_back(log: [Sample], at: Int, speed: Knots) -> Bool {
  if not 0 <= at < log.size { return false }
  last = reach_ahead(log, at, 5s)
  log[last].time - log[at].time >= 5s
    and log[at].speed.units * 100 >= speed.units * 95
    and log[last].speed.units * 100 >= speed.units * 95
    and if samples.mean_speed(log[at..=last]) returns mean { mean.units * 100 >= speed.units * 95 }
}

// That happens within 90 seconds of the turn, with no gap, and without passing a beam reach.
pub spec fn recovers_at(log: [Sample], turn: Turn, at: Int, speed: Knots, wind: Bearing) -> Bool {
  turn.end < log.size
    and turn.end <= at <= reach_ahead(log, turn.end, 90s)
    and has_speed_back(log, at, speed)
    and every each in turn.end..=reach_ahead(log, at, 5s) {
      apart(log[each].heading, turn.kind.mark(wind)) <= 90 * degree
    }
}

// `log` stops under 90 seconds after the turn, before the speed is back, a gap or a beam reach.
pub spec fn is_still_recovering(log: [Sample], turn: Turn, speed: Knots, wind: Bearing) -> Bool {
  has_no_gap(log, turn.end, log.size - 1)
    and log[log.size - 1].time - log[turn.end].time < 90s
    and every at in turn.end..log.size {
      not has_speed_back(log, at, speed)
        and apart(log[at].heading, turn.kind.mark(wind)) <= 90 * degree
    }
}

// Before any time is added, a recovery counts as regained just when the boat recovers, and then
// ends at the first chance.
pub spec fn is_judged_rightly(
  log: [Sample],
  turn: Turn,
  end: Int,
  recovery: Recovery,
  speed: Knots,
  wind: Bearing,
) -> Bool {
  if recovery is :regained {
    recovers_at(log, turn, end, speed, wind)
      and every at in turn.end..end { not has_speed_back(log, at, speed) }
  } else {
    every at in turn.end..log.size { not recovers_at(log, turn, at, speed, wind) }
  }
}

// From `back`, where the speed is regained, the recovery runs on until `min_recovery` is up. It
// stops at the first sample past a beam reach, and at a gap or the end of `log`.
spec fn runs_on_rightly(
  log: [Sample],
  turn: Turn,
  back: Int,
  end: Int,
  recovery: Recovery,
  wind: Bearing,
  min_recovery: Duration,
) -> Bool {
  if not turn.end <= back <= end < log.size { return false }
  due = max(back, reach_ahead(log, turn.end, min_recovery))
  goal = turn.kind.mark(wind)
  (every at in back..end { apart(log[at].heading, goal) <= 90 * degree })
    and if apart(log[end].heading, goal) > 90 * degree {
      end <= due and recovery is :changed_course_late
    } else if log[end].time - log[turn.end].time >= min_recovery {
      end == due and recovery is :regained
    } else {
      end == due and recovery is :cut_short
    }
}

// Either the boat recovers and runs on from its first chance, or it never recovers.
pub spec fn ends_rightly(
  log: [Sample],
  turn: Turn,
  end: Int,
  recovery: Recovery,
  speed: Knots,
  wind: Bearing,
  min_recovery: Duration,
) -> Bool {
  (any back in turn.end..=end {
    is_judged_rightly(log, turn, back, :regained, speed, wind)
      and runs_on_rightly(log, turn, back, end, recovery, wind, min_recovery)
  })
    or (recovery is :not_regained | :changed_course | :cut_short
      and is_judged_rightly(log, turn, end, recovery, speed, wind))
}
