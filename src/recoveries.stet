// Finds where the recovery from a turn ends, and why.
part recovery_rules

import ./compass { Bearing, apart, degree, right_angle }
import ./samples { Knots, Sample, has_no_gap, reach_ahead }
import ./steady
import ./turns { Turn }

const max_recovery = 90s

// The boat has regained speed when it has this share of its full speed at both ends of this
// span, and on average. A boat that's on its way down lacks it at the end.
const regained_percent = 95
pub const hold_span = 5s

// Why a recovery ended. It's cut short by the next turn, a gap or the end of the log. A boat that
// changed course late had regained its speed first.
pub type Recovery = regained | not_regained | changed_course | changed_course_late | cut_short

// The log as far as the start of the next turn, if there is one.
pub fn until(log: [Sample], next: Turn?) -> [Sample] {
  claim result.is_prefix_of(log) and result.size - 1 == (next?.start else (log.size - 1))

  if next is some(later) { log[..=later.start] } else { log }
}

// Where the boat regains its speed after `turn`, or else where the wait for that ends, and why.
fn regain_speed(
  log: [Sample],
  has_next: Bool,
  turn: Turn,
  speed: Knots,
  wind: Bearing,
) -> (Size, Recovery) {
  require turn.end < log.size
  claim turn.end <= result.0 < log.size
  claim has_no_gap(log, turn.end, result.0)
  claim if samples.is_in_time_order(log) {
    is_judged_rightly(log, turn, result.0, result.1, speed, wind)
  }

  claim if has_next
      and samples.is_in_time_order(log)
      and is_still_recovering(log, turn, speed, wind) {
    result.0 == log.size - 1 and result.1 is :cut_short
  }

  target = (speed * regained_percent).div(100, :up)
  limit = reach_ahead(log, turn.end, max_recovery)
  for at in turn.end..limit + 1 {
    invariant every earlier in turn.end..at {
      not has_speed_back(log, earlier, speed)
        and apart(log[earlier].heading, turn.kind.mark(wind)) <= right_angle
    }

    // Speed that comes from rounding onto another leg isn't a recovery.
    hold = log[at..=reach_ahead(log, at, hold_span)]
    if hold.any(sample => turn.kind.off_axis(sample.heading, wind).abs() > right_angle) {
      return (at, :changed_course)
    }

    if samples.duration(hold) >= hold_span
        and log[at].speed >= target
        and hold[hold.size - 1].speed >= target
        and samples.mean_speed(hold) >= target {
      return (at, :regained)
    }
  }

  // A boat that's gaining slowly can seem settled, so that doesn't spare it from the next turn.
  is_time_up = samples.duration(log[turn.end..=limit]) >= max_recovery
  if has_next and limit == log.size - 1 and not is_time_up { return (limit, :cut_short) }

  // In a lull the old speed never returns. Ending where the boat settled leaves the sailing after
  // that for the next turn to be measured against.
  for at in turn.end..=limit {
    if steady.is_steady(log[at..=reach_ahead(log, at, steady.span)]) { return (at, :not_regained) }
  }

  (limit, if is_time_up { :not_regained } else { :cut_short })
}

// Where the recovery from `turn` ends, and why. If there's a next turn, `log` stops where it
// starts.
pub fn recover(
  log: [Sample],
  has_next: Bool,
  turn: Turn,
  speed: Knots,
  wind: Bearing,
  min_recovery: Duration,
) -> (Size, Recovery) {
  require turn.end < log.size
  claim turn.end <= result.0 < log.size
  claim has_no_gap(log, turn.end, result.0)
  claim if result.1 is :regained { log[result.0].time - log[turn.end].time >= min_recovery }
  claim if samples.is_in_time_order(log) {
    ends_rightly(log, turn, result.0, result.1, speed, wind, min_recovery)
  }

  claim if has_next
      and samples.is_in_time_order(log)
      and is_still_recovering(log, turn, speed, wind) {
    result.0 == log.size - 1 and result.1 is :cut_short
  }

  // No time is added unless some is asked for, and the speed is regained.
  claim if samples.is_in_time_order(log) {
    usual = regain_speed(log, has_next, turn, speed, wind)
    if min_recovery == 0s or usual.1 is not :regained { result == usual }
  }

  (end, recovery) = regain_speed(log, has_next, turn, speed, wind)
  if recovery is not :regained or samples.duration(log[turn.end..=end]) >= min_recovery {
    return (end, recovery)
  }

  limit = reach_ahead(log, turn.end, min_recovery)
  for at in end..limit + 1 {
    invariant every earlier in end..at {
      apart(log[earlier].heading, turn.kind.mark(wind)) <= right_angle
    }

    if turn.kind.off_axis(log[at].heading, wind).abs() > right_angle {
      return (at, :changed_course_late)
    }
  }

  is_time_up = samples.duration(log[turn.end..=limit]) >= min_recovery
  (limit, if is_time_up { :regained } else { :cut_short })
}
