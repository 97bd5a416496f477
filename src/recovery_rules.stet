// The terms that claims use to say where a recovery ends, and why.
part of recoveries

// The next turn starts within 5 seconds of the sample `at`, with no gap between.
pub spec fn is_just_before(log: [Sample], at: Int, next: Turn?) -> Bool {
  0 <= at < log.size and next is some(later) and later.start <= reach_ahead(log, at, 5s)
}

// It comes between the turn and the next, before any gap. Only a turn that's near can cut it off.
pub spec fn Ending.fits(self, log: [Sample], turn: Turn, next: Turn?) -> Bool {
  has_no_gap(log, turn.end, @at)
    and (if next is some(later) { @at <= later.start })
    and if @reason is :cut_off { is_just_before(log, @at, next) }
}

// At `at` the boat has 95% of `speed`, keeps that on average for 5 seconds, and still has it then.
spec fn has_speed_back(log: [Sample], at: Int, speed: Knots) -> Bool {
  if not 0 <= at < log.size { return false }
  last = reach_ahead(log, at, 5s)
  log[last].time - log[at].time >= 5s
    and log[at].speed.units * 100 >= speed.units * 95
    and log[last].speed.units * 100 >= speed.units * 95
    and if samples.mean_speed(log[at..=last]) returns mean { mean.units * 100 >= speed.units * 95 }
}

// That happens within 90 seconds of the turn, with no gap, and without passing a beam reach.
pub spec fn recovers_at(log: [Sample], turn: Turn, at: Int, speed: Knots, wind: Bearing) -> Bool {
  turn.end < log.size
    and turn.end <= at <= reach_ahead(log, turn.end, 90s)
    and has_speed_back(log, at, speed)
    and every each in turn.end..=reach_ahead(log, at, 5s) {
      apart(log[each].heading, turn.kind.mark(wind)) <= 90 * degree
    }
}

// `log` stops under 90 seconds after the turn, before the speed is back, a gap or a beam reach.
spec fn is_still_recovering(log: [Sample], turn: Turn, speed: Knots, wind: Bearing) -> Bool {
  has_no_gap(log, turn.end, log.size - 1)
    and log[log.size - 1].time - log[turn.end].time < 90s
    and every at in turn.end..log.size {
      not has_speed_back(log, at, speed)
        and apart(log[at].heading, turn.kind.mark(wind)) <= 90 * degree
    }
}

// If the boat is still recovering when the next turn starts, the recovery is cut off there.
pub spec fn Ending.yields_to_next(
  self,
  log: [Sample],
  turn: Turn,
  next: Turn?,
  speed: Knots,
  wind: Bearing,
) -> Bool {
  later = next else return true
  if later.start >= log.size { return false }
  if is_still_recovering(until(log, next), turn, speed, wind) {
    @at == later.start and @reason is :cut_off
  }
}

spec fn first_recovers_at(log: [Sample], turn: Turn, at: Int, speed: Knots, wind: Bearing) -> Bool {
  recovers_at(log, turn, at, speed, wind)
    and every earlier in turn.end..at { not has_speed_back(log, earlier, speed) }
}

// The boat never recovers, and it's cut off just if the next turn starts within 5 seconds.
spec fn Ending.gives_up_rightly(
  self,
  log: [Sample],
  turn: Turn,
  next: Turn?,
  speed: Knots,
  wind: Bearing,
) -> Bool {
  if next is some(later) and later.start >= log.size { return false }
  until_next = until(log, next)
  @reason is not :regained
    and (@reason is :cut_off) == is_just_before(log, @at, next)
    and every at in turn.end..until_next.size { not recovers_at(until_next, turn, at, speed, wind) }
}

// From `back`, where the speed is regained, the recovery runs on until `min_recovery` is up. It
// stops at the first sample past a beam reach, and at the next turn, a gap or the end of the log.
spec fn Ending.runs_on_rightly(
  self,
  log: [Sample],
  turn: Turn,
  next: Turn?,
  back: Int,
  wind: Bearing,
  min_recovery: Duration,
) -> Bool {
  if next is some(later) and not @at <= later.start < log.size { return false }
  if not turn.end <= back <= @at < log.size { return false }
  due = max(back, reach_ahead(until(log, next), turn.end, min_recovery))
  goal = turn.kind.mark(wind)
  (every at in back..@at { apart(log[at].heading, goal) <= 90 * degree })
    and if apart(log[@at].heading, goal) > 90 * degree {
      @at <= due and @reason is :changed_course
    } else if log[@at].time - log[turn.end].time >= min_recovery {
      @at == due and @reason is :regained
    } else if next?.start == @at {
      @at == due and @reason is :cut_off
    } else {
      @at == due and @reason is :log_breaks_off
    }
}

// Either the boat recovers and runs on from its first chance, or it never recovers.
pub spec fn Ending.is_right(
  self,
  log: [Sample],
  turn: Turn,
  next: Turn?,
  speed: Knots,
  wind: Bearing,
  min_recovery: Duration,
) -> Bool {
  if next is some(later) and later.start >= log.size { return false }
  @gives_up_rightly(log, turn, next, speed, wind) or any back in turn.end..=@at {
    first_recovers_at(until(log, next), turn, back, speed, wind)
      and @runs_on_rightly(log, turn, next, back, wind, min_recovery)
  }
}
