// Finds where the recovery from a turn ends, and why.
part recovery_rules

import ./compass { Bearing, apart, degree, right_angle }
import ./samples { Knots, Sample, has_no_gap, reach_ahead }
import ./steady
import ./turns { Turn }

const max_recovery = 90s

// The boat has regained speed when it has this share of its full speed at both ends of this
// span, and on average. A boat that's on its way down lacks it at the end.
const regained_percent = 95
const hold_span = 5s

// Why a recovery ended.
pub type Recovery =
  | regained        // The speed was back, and any added time was up.
  | not_regained    // The boat settled at a lower speed, or ran out of time.
  | changed_course  // It passed a beam reach, onto another leg.
  | log_breaks_off  // It came to a gap, or to the end of the log.
  | cut_off         // The next turn began, which makes this one back to back.

pub data Ending { at: Size, reason: Recovery }

// The log as far as the start of the next turn, if there is one.
pub fn until(log: [Sample], next: Turn?) -> [Sample] {
  claim result.is_prefix_of(log) and result.size - 1 == (next?.start else (log.size - 1))

  if next is some(later) { log[..=later.start] } else { log }
}

// The wait for the speed is given up `at` a sample, for this reason. But if the next turn starts
// before the speed could have been held from there, it's that turn which cut the recovery off.
fn give_up(log: [Sample], next: Turn?, at: Size, reason: Recovery) -> Ending {
  is_cut_off = next is some(later) and later.start <= reach_ahead(log, at, hold_span)
  Ending { at, reason: if is_cut_off { :cut_off } else { reason } }
}

// Where the boat regains its speed after `turn`, or else where the wait for that ends.
fn regain_speed(log: [Sample], turn: Turn, next: Turn?, speed: Knots, wind: Bearing) -> Ending {
  require turn.end < log.size and if next is some(later) { turn.end <= later.start < log.size }
  claim result.fits(log, turn, next)
  claim if samples.is_in_time_order(log) {
    if result.reason is :regained {
      first_recovers_at(until(log, next), turn, result.at, speed, wind)
    } else {
      result.gives_up_rightly(log, turn, next, speed, wind)
    }
  }

  claim if samples.is_in_time_order(log) { result.yields_to_next(log, turn, next, speed, wind) }

  until_next = until(log, next)
  target = (speed * regained_percent).div(100, :up)
  limit = reach_ahead(until_next, turn.end, max_recovery)
  for at in turn.end..limit + 1 {
    invariant every earlier in turn.end..at {
      not has_speed_back(until_next, earlier, speed)
        and apart(log[earlier].heading, turn.kind.mark(wind)) <= right_angle
    }

    // Speed that comes from rounding onto another leg isn't a recovery.
    hold = until_next[at..=reach_ahead(until_next, at, hold_span)]
    if hold.any(sample => turn.kind.off_axis(sample.heading, wind).abs() > right_angle) {
      return give_up(log, next, at, :changed_course)
    }

    if samples.duration(hold) >= hold_span
        and hold[0].speed >= target
        and hold[hold.size - 1].speed >= target
        and samples.mean_speed(hold) >= target {
      return Ending { at, reason: :regained }
    }
  }

  // A boat that's gaining slowly can seem settled, so that doesn't spare it from the next turn.
  is_time_up = samples.duration(log[turn.end..=limit]) >= max_recovery
  if next?.start == limit and not is_time_up { return Ending { at: limit, reason: :cut_off } }

  // In a lull the old speed never returns. Ending where the boat settled leaves the sailing after
  // that for the next turn to be measured against.
  for at in turn.end..=limit {
    ahead = until_next[at..=reach_ahead(until_next, at, steady.span)]
    if steady.is_steady(ahead) { return give_up(log, next, at, :not_regained) }
  }

  give_up(log, next, limit, if is_time_up { :not_regained } else { :log_breaks_off })
}

// Runs on from `back`, where the speed was regained, until `min_recovery` is up.
fn add_time(
  log: [Sample],
  turn: Turn,
  next: Turn?,
  back: Size,
  wind: Bearing,
  min_recovery: Duration,
) -> Ending {
  limit = reach_ahead(until(log, next), turn.end, min_recovery)
  for at in back..limit + 1 {
    invariant every earlier in back..at {
      apart(log[earlier].heading, turn.kind.mark(wind)) <= right_angle
    }

    if turn.kind.off_axis(log[at].heading, wind).abs() > right_angle {
      return Ending { at, reason: :changed_course }
    }
  }

  is_time_up = samples.duration(log[turn.end..=limit]) >= min_recovery
  if is_time_up { return Ending { at: limit, reason: :regained } }
  Ending { at: limit, reason: if next?.start == limit { :cut_off } else { :log_breaks_off } }
}

// How the recovery from `turn` ends, which is at the start of the `next` turn at the latest.
pub fn recover(
  log: [Sample],
  turn: Turn,
  next: Turn?,
  speed: Knots,
  wind: Bearing,
  min_recovery: Duration,
) -> Ending {
  require turn.end < log.size and if next is some(later) { turn.end <= later.start < log.size }
  claim result.fits(log, turn, next)
  claim if result.reason is :regained { log[result.at].time - log[turn.end].time >= min_recovery }
  claim if samples.is_in_time_order(log) {
    result.is_right(log, turn, next, speed, wind, min_recovery)
  }

  claim if samples.is_in_time_order(log) { result.yields_to_next(log, turn, next, speed, wind) }

  // No time is added unless some is asked for, and the speed is regained.
  claim if samples.is_in_time_order(log) {
    usual = regain_speed(log, turn, next, speed, wind)
    if min_recovery == 0s or usual.reason is not :regained { result == usual }
  }

  ending = regain_speed(log, turn, next, speed, wind)
  if ending.reason is :regained and samples.duration(log[turn.end..=ending.at]) < min_recovery {
    add_time(log, turn, next, ending.at, wind, min_recovery)
  } else {
    ending
  }
}
