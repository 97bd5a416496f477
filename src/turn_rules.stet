// What a turn has to be, and what never counts as one.
part of turns

// The heading that puts the bow, for a tack, or the stern, for a gybe, straight into the wind.
pub spec fn Kind.mark(self, wind: Bearing) -> Bearing {
  if self is :tack { wind } else { compass.bearing(wind + 180 * degree) }
}

// From `start` to `end`, the bow comes within 20° of this wind, or for a gybe the stern within 10°.
pub spec fn Kind.nears_wind(self, log: [Sample], start: Int, end: Int, wind: Bearing) -> Bool {
  comes_within(log, start, end, @mark(wind), if self is :tack { 20 * degree } else { 10 * degree })
}

// Whether the wind comes over this side of the boat. Dead ahead and astern are on neither.
pub spec fn Side.has_wind(self, heading: Bearing, wind: Bearing) -> Bool {
  from_bow = compass.bearing(wind - heading)
  if self is :starboard { 0 < from_bow < 180 * degree } else { from_bow > 180 * degree }
}

// Whether the turn is rightly named, for these winds at its start and its end.
pub spec fn Turn.ends_as_named(self, log: [Sample], before: Bearing, after: Bearing) -> Bool {
  if not @start < @end < log.size { return false }
  other: Side = if @from() is :port { :starboard } else { :port }

  // One huge step can leave a tack dead downwind, or a gybe head to wind, which is on neither side.
  faces_away = apart(log[@end].heading, @kind.mark(after)) == 180 * degree
  @from().has_wind(log[@start].heading, before) and match @outcome {
    :completed => other.has_wind(log[@end].heading, after) or faces_away
    :aborted => @from().has_wind(log[@end].heading, after) or faces_away
    :stalled => @kind is :tack and apart(log[@end].heading, after) <= 20 * degree
  }
}

// An aborted gybe whose heading never gets 25° from where it began.
pub spec fn Turn.is_small_aborted_gybe(self, log: [Sample]) -> Bool {
  (@kind, @outcome) is (:gybe, :aborted)
    and @start <= @end < log.size
    and every at in @start..=@end { apart(log[@start].heading, log[at].heading) < 25 * degree }
}

// A completed gybe whose heading never gets 40° from where it began.
pub spec fn Turn.is_narrow_gybe(self, log: [Sample]) -> Bool {
  (@kind, @outcome) is (:gybe, :completed)
    and @start <= @end < log.size
    and every at in @start..=@end { apart(log[@start].heading, log[at].heading) < 40 * degree }
}

// The log has all of the 10 seconds before the turning and the 10 after, and their mean headings
// are 15° or more apart.
pub spec fn Turn.changes_course(self, log: [Sample]) -> Bool {
  if not @start <= @end < log.size { return false }
  (first, last) = (samples.reach_back(log, @start, 10s), samples.reach_ahead(log, @end, 10s))
  if log[@start].time - log[first].time < 10s { return false }
  if log[last].time - log[@end].time < 10s { return false }
  if samples.mean_heading(log[first..=@start]) returns before {
    if samples.mean_heading(log[@end..=last]) returns after { apart(before, after) >= 15 * degree }
  }
}

// Whatever comes over 60 seconds after the sample `hang`, up to `end`, is the rest of one swing
// that began in that time.
spec fn ends_in_time(log: [Sample], hang: Int, end: Int) -> Bool {
  if not 0 <= hang <= end < log.size { return false }
  log[end].time - log[hang].time <= 60s or any last: Swing {
    last.is_one_movement(log) and last.end == end and log[last.start].time - log[hang].time <= 60s
  }
}

// The turn has no swing that begins over 60 seconds after the end of its first.
pub spec fn Turn.hangs_briefly(self, log: [Sample]) -> Bool {
  any first: Swing {
    first.is_one_movement(log) and first.start == @start and ends_in_time(log, first.end, @end)
  }
}

// No two headings from `first` to `last` are as much as 15° apart.
pub spec fn holds_heading(log: [Sample], first: Int, last: Int) -> Bool {
  0 <= first <= last < log.size and every a in first..=last {
    every b in first..=last { apart(log[a].heading, log[b].heading) < 15 * degree }
  }
}

// The heading never changes faster than 1° a second, which is a millionth each microsecond.
pub spec fn wanders(log: [Sample], first: Int, last: Int) -> Bool {
  0 <= first <= last < log.size and every at in first..last {
    apart(log[at].heading, log[at + 1].heading) <= (log[at + 1].time - log[at].time).micros()
  }
}

// Whatever the rest of the log holds, there's no turn within a stretch where the boat holds its
// heading. That gives two rules of SPEC.md:
// - A wind shift without a change of heading is no turn, since the wind may do anything here.
// - The compass passing north is no turn, since 353° and 7° are only 14° apart.
pub proof fn holding_a_heading_is_no_turn(log: [Sample], first: Size, last: Size) {
  require holds_heading(log, first, last)
  claim every turn in find(log) { turn.start < first or turn.end > last }
}

// Nor is there one where it follows the wind round at up to 1° a second, through north or not.
pub proof fn wandering_is_no_turn(log: [Sample], first: Size, last: Size) {
  require samples.is_in_time_order(log) and wanders(log, first, last)
  claim every turn in find(log) { turn.start < first or turn.end > last }

  // Steps of at most 1° a second add up to no lead, so there's no swing.
  prove every start in first..=last {
    every end in start..=last {
      (swings.turned(log, end) - swings.turned(log, start)).abs()
        <= (log[end].time - log[start].time).micros()
    }
  } by {
    wandering_adds_up(log, start, end)
  }
}

// Unless the wind moved, a completed turn put the bow or the stern right through it.
pub proof fn a_completed_turn_crosses_the_wind(log: [Sample], turn: Turn, wind: Bearing) {
  require find(log).has(turn) and turn.outcome is :completed
  require wind_before(log, turn.start) == wind and wind_after(log, turn.end) == wind
  claim comes_within(log, turn.start, turn.end, Kind.tack.mark(wind), 0)
    or comes_within(log, turn.start, turn.end, Kind.gybe.mark(wind), 0)

  changing_sides_crosses_the_wind(log, turn.start, turn.end, wind, turn.from())
}

// Anywhere in a log, steering that keeps the wind between 20° and 170° on one side isn't a turn,
// however far the compass moves and whether or not it passes north.
pub proof fn a_change_of_course_is_no_turn(log: [Sample], turn: Turn, side: Side, wind: Bearing) {
  require turn.start < turn.end < log.size and wind == wind_before(log, turn.start)
  require every at in turn.start..=turn.end {
    side.has_wind(log[at].heading, wind)
      and 20 * degree < apart(log[at].heading, wind) < 170 * degree
  }

  claim not find(log).has(turn)
}
