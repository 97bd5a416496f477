// Decides which swings of the heading are tacks and gybes. Only a swing can begin a turn, so the
// wind alone never does.
part turn_rules, plain_turns, proofs/turns, proofs/plain_turns

import ./compass { Angle, Bearing, apart, degree, half_circle, right_angle }
import ./samples { Sample, has_no_gap }
import ./swings { Direction, Swing, comes_within, heading_changes }

// Wind instruments read badly while the boat turns, so the wind is averaged over this long on each
// side of a swing.
const wind_span = 10s

// `axis` is the heading, relative to the wind, that the turn goes through. A boat within `zone` of
// it is in mid-turn, and may hang there for `max_pause` before it goes on or turns back.
pub table Kind | axis: Int   | zone: Int   | max_pause: Duration {
  tack         | 0           | 20 * degree | 60s
  gybe         | half_circle | 10 * degree | 10s
}

// Each swing starts a new pause, so this limits them all together, from the end of the first swing.
const max_hang = 60s

// This close to dead downwind, the instruments can't tell which gybe the boat is on.
const square = 5 * degree

// Waves yaw a boat on a run toward dead downwind and back, just as a small aborted gybe would.
const min_aborted_gybe = 25 * degree

// A yaw can also take the stern through the wind, so a gybe that's narrower than this has to change
// the mean heading too.
const wide_gybe = 40 * degree
const min_change_of_course = 15 * degree

// A stalled tack is one that the boat was never seen to sail out of.
pub type Outcome = completed | aborted | stalled

// The boat turns from the sample `start` to the sample `end`, at first toward `direction`.
pub data Turn { kind: Kind, outcome: Outcome, direction: Direction, start: Size, end: Size }

pub type Side = port | starboard

// The tack that the boat was on before the turn.
pub fn Turn.from(self) -> Side {
  if (@kind, @direction) is (:tack, :right) | (:gybe, :left) { :starboard } else { :port }
}

// The furthest that the boat turned, which for an aborted turn isn't at its end.
pub fn Turn.angle(self, log: [Sample]) -> Int {
  claim every at in @start..=@end { apart(log[@start].heading, log[at].heading) <= result }
  claim any at in @start..=@end { apart(log[@start].heading, log[at].heading) == result }

  turning = log[@start..=@end]
  angles = turning.map(sample => compass.rotation(turning[0].heading, sample.heading).abs())
  angles.max() else panic("a turn has samples")
}

// How far a heading is to the right of straight upwind for a tack, or of downwind for a gybe.
pub fn Kind.off_axis(self, heading: Bearing, wind: Bearing) -> Angle {
  claim result.abs() == apart(heading, @mark(wind))

  compass.rotation(compass.bearing(wind + @axis), heading)
}

// These stop short at a gap or an end of the log.
fn run_before(log: [Sample], at: Size) -> [Sample] {
  log[samples.reach_back(log, at, wind_span)..=at]
}

fn run_after(log: [Sample], at: Size) -> [Sample] {
  log[at..=samples.reach_ahead(log, at, wind_span)]
}

pub fn wind_before(log: [Sample], at: Size) -> Bearing {
  claim result == samples.mean_wind_direction(log[samples.reach_back(log, at, 10s)..=at])

  samples.mean_wind_direction(run_before(log, at))
}

pub fn wind_after(log: [Sample], at: Size) -> Bearing {
  claim result == samples.mean_wind_direction(log[at..=samples.reach_ahead(log, at, 10s)])

  samples.mean_wind_direction(run_after(log, at))
}

// Whether waves alone could have done this.
fn Turn.could_be_waves(self, log: [Sample]) -> Bool {
  require @start <= @end < log.size
  claim result
    == (@is_small_aborted_gybe(log) or (@is_narrow_gybe(log) and not @changes_course(log)))

  match (@kind, @outcome) {
    (:gybe, :aborted) => @angle(log) < min_aborted_gybe
    (:gybe, :completed) if @angle(log) < wide_gybe => {
      (before, after) = (run_before(log, @start), run_after(log, @end))
      if min(samples.duration(before), samples.duration(after)) < wind_span { return true }
      change = compass.rotation(samples.mean_heading(before), samples.mean_heading(after))
      change.abs() < min_change_of_course
    }
    else => false
  }
}

// Whether the boat stays out of mid-turn for a while from `at`, which a yaw doesn't do.
fn Kind.sails_clear(self, log: [Sample], at: Size) -> Bool {
  wind = wind_after(log, at)
  run_after(log, at).all(sample => @off_axis(sample.heading, wind).abs() > @zone)
}

fn Kind.first_clear(self, log: [Sample], first: Size, last: Size) -> Size? {
  claim if result is some(at) { first <= at <= last }
  claim every plain: PlainTurn {
    if plain.is_in(log) and first < plain.first <= last { result is some(at) and at <= plain.first }
  }

  for at in first..last + 1 {
    if @sails_clear(log, at) { return at }
    prove every plain: PlainTurn {
      if plain.is_in(log) and first < plain.first { plain.first != at }
    } by {
      first_course_is_clear(log, plain, self)
    }
  }

  none
}

// The turn that a swing is heading for, and the angle that it has to go to reach the wind.
type Attempt { kind: Kind, direction: Direction, to_go: Int }

fn Attempt.new(log: [Sample], swing: Swing) -> Attempt {
  claim result.direction == swing.direction and 0 <= result.to_go < half_circle
  claim result.to_go
    == -swing.direction.sign
      * result.kind.off_axis(log[swing.start].heading, wind_before(log, swing.start))

  to_wind = compass.rotation(log[swing.start].heading, wind_before(log, swing.start))
  ahead = compass.bearing(swing.direction.sign * to_wind)
  kind: Kind = if ahead < half_circle { :tack } else { :gybe }
  Attempt { kind, direction: swing.direction, to_go: ahead - kind.axis }
}

// How far the bow or stern has got past the wind. It's negative if it's short.
fn Attempt.past_wind(self, log: [Sample], at: Size) -> Int {
  @direction.sign * @kind.off_axis(log[at].heading, wind_after(log, at))
}

// The same on average, over the seconds before `at` or those after. A swing begins and ends on the
// furthest yaw, so one heading can't settle a matter of a few degrees.
fn Attempt.mean_past_before(self, log: [Sample], at: Size) -> Int {
  @direction.sign * @kind.off_axis(samples.mean_heading(run_before(log, at)), wind_before(log, at))
}

fn Attempt.mean_past_after(self, log: [Sample], at: Size) -> Int {
  @direction.sign * @kind.off_axis(samples.mean_heading(run_after(log, at)), wind_after(log, at))
}

// How long the boat may hang before the `next` swing. Neither half of a gybe that waits square is a
// turn by itself, so it gets as long as a tack.
fn Attempt.max_pause(self, log: [Sample], next: Swing?) -> Duration {
  goes_on_from_square = next is some(swing)
    and swing.direction == @direction
    and @mean_past_before(log, swing.start).abs() <= square
  if goes_on_from_square { Kind.tack.max_pause } else { @kind.max_pause }
}

// Where the attempt ends, after any more swings that the boat makes from hanging in mid-turn, and
// whether it would have gone on but for `max_hang`.
fn Attempt.end(self, log: [Sample], first_swing: Swing) -> (Size, Bool) {
  require first_swing.end < log.size
  claim first_swing.end <= result.0 < log.size
  claim has_no_gap(log, first_swing.end, result.0)
  claim if samples.is_in_time_order(log) { ends_in_time(log, first_swing.end, result.0) }
  claim if @past_wind(log, first_swing.end).abs() > @kind.zone {
    result.0 == first_swing.end and not result.1
  }

  claim every plain: PlainTurn {
    if plain.is_in(log) and first_swing.end < plain.start { result.0 < plain.start }
  }

  hang_began = log[first_swing.end].time
  var end = first_swing.end
  loop {
    past = @past_wind(log, end)
    if past.abs() > @kind.zone { return (end, false) }
    next = swings.next(log, end)
    limit = samples.reach_ahead(log, end, @max_pause(log, next))
    prove every plain: PlainTurn {
      if plain.is_in(log) and end < plain.start { end < plain.first }
    } by {
      hangs_before_it(log, plain, self, end)
    }

    // The helm or the wind may take the boat out of mid-turn with no swing. That finishes a tack,
    // but a boat on a run needn't have been gybing at all.
    last = if next is some(swing) { samples.reach_back(log, swing.start, wind_span) } else { limit }
    if @kind.first_clear(log, end, min(limit, last)) is some(clear) {
      if @kind is :gybe { return (end, false) }
      if log[clear].time - hang_began > max_hang { return (end, true) }
      return (clear, false)
    }

    swing = next else return (end, false)
    if swing.start > limit { return (end, false) }
    if log[swing.start].time - hang_began > max_hang { return (end, true) }
    to_beam = if swing.direction == @direction { right_angle - past } else { right_angle + past }
    whole = swing.follow(log, to_beam)
    prove every plain: PlainTurn {
      if plain.is_in(log) and end < plain.start { whole.end < plain.start }
    } by {
      search_meets_it(log, plain, end)
      earlier_swing_ends_first(log, plain, whole)
    }

    end = whole.end
  }
}

// Whether the boat was really on its old tack at `start`, and not just yawing or head to wind.
fn Attempt.leaves_old_side(self, log: [Sample], start: Size) -> Bool {
  claim if result { @to_go > 0 } else { @to_go <= @kind.zone }

  if @to_go <= 0 { return false }
  if @to_go > @kind.zone { return true }
  if @kind is :gybe { return @mean_past_before(log, start) < 0 }

  // It may have been headed, or have pinched.
  for at in samples.reach_back(log, start, @kind.max_pause)..start {
    if @past_wind(log, at) < 0 and @kind.sails_clear(log, at) { return true }
  }

  false
}

// What came of an attempt. It's none for a plain change of course, such as bearing away onto a run,
// or getting under way from head to wind.
fn Attempt.outcome(self, log: [Sample], start: Size, end: Size) -> Outcome? {
  zone = @kind.zone
  past = @past_wind(log, end)
  is_through = past > zone or (@kind is :gybe and past > 0 and @mean_past_after(log, end) > 0)
  if is_through and @leaves_old_side(log, start) { return :completed }
  if @to_go <= zone or @to_go > right_angle { return none }
  if past < -zone { return :aborted }
  if @kind is :tack { :stalled } else { none }
}

// Follows a swing that has begun. Returns the turn if it is one, and where to look for the next.
fn follow(log: [Sample], onset: Swing) -> (Turn?, Size) {
  require onset.end < log.size
  proved require onset.start < onset.end and onset.has_true_angle(log)
  claim onset.end <= result.1 < log.size
  claim has_no_gap(log, onset.end, result.1)
  claim if result.0 is some(turn) { turn.start == onset.start and turn.end == result.1 }
  claim if result.0 is some(turn) { not turn.is_small_aborted_gybe(log) }
  claim if result.0 is some(turn) and turn.is_narrow_gybe(log) { turn.changes_course(log) }
  claim if result.0 is some(turn) and samples.is_in_time_order(log) and onset.is_one_movement(log) {
    turn.hangs_briefly(log)
  }

  claim if result.0 is some(turn) {
    turn.ends_as_named(log, wind_before(log, turn.start), wind_after(log, turn.end))
      and turn.kind.nears_wind(log, turn.start, turn.end, wind_before(log, turn.start))
      and any at in turn.start + 1..=turn.end {
        turn.kind.nears_wind(log, turn.start, at, wind_after(log, at))
      }
  }

  // Stopping at the beam reach beyond the wind splits a penalty circle into a tack and a gybe.
  attempt = Attempt(log, onset)
  swing = onset.follow(log, attempt.to_go + right_angle)

  // The swing has to reach both the old wind and the new one. Otherwise it's the wind that crossed
  // the boat, or the boat is only following a shift.
  zone = attempt.kind.zone
  reaches_old = swing.angle >= attempt.to_go - zone
  reaches_new = -zone <= attempt.past_wind(log, swing.end) <= swing.angle + zone
  if not (reaches_old and reaches_new) { return (none, swing.end) }

  proof reaches_from_start(log, swing, attempt.kind, wind_before(log, swing.start))
  proof reaches_from_end(log, swing, attempt.kind, wind_after(log, swing.end))

  (end, hangs_too_long) = attempt.end(log, swing)
  if hangs_too_long and attempt.kind is :gybe { return (none, end) }
  outcome = attempt.outcome(log, swing.start, end) else return (none, end)
  turn = Turn { kind: attempt.kind, outcome, direction: swing.direction, start: swing.start, end }
  if turn.could_be_waves(log) { return (none, end) }

  proof outcome_is_right(log, turn, wind_before(log, turn.start), wind_after(log, end))
  (turn, end)
}

pub spec fn are_in_order(turns: [Turn]) -> Bool {
  every later in 0..turns.size {
    every earlier in 0..later { turns[earlier].end <= turns[later].start }
  }
}

pub fn find(log: [Sample]) -> List<Turn> {
  claim every turn in result { heading_changes(log, turn.start, turn.end) }
  claim are_in_order(result)
  claim every turn in result { has_no_gap(log, turn.start, turn.end) }

  // It begins with a swing of 15°, plus 1° for each second of that swing.
  claim every turn in result {
    if samples.is_in_time_order(log) {
      any at in turn.start..=turn.end { turn.direction.is_swing(log, turn.start, at) }
    }
  }

  // A completed turn ends with the wind on the other side, and an aborted one on the same side.
  claim every turn in result {
    turn.ends_as_named(log, wind_before(log, turn.start), wind_after(log, turn.end))
  }

  // The boat steered to the wind as it was before the turn, and as it was after some of the turn.
  claim every turn in result {
    turn.kind.nears_wind(log, turn.start, turn.end, wind_before(log, turn.start))
      and any at in turn.start + 1..=turn.end {
        turn.kind.nears_wind(log, turn.start, at, wind_after(log, at))
      }
  }

  // A yaw on a run is no turn, so it can't take samples from another or make that back to back.
  claim every turn in result { not turn.is_small_aborted_gybe(log) }
  claim every turn in result {
    if turn.is_narrow_gybe(log) { turn.changes_course(log) }
  }

  // No turn includes a swing that begins after its 60 seconds of hanging.
  claim every turn in result {
    if samples.is_in_time_order(log) { turn.hangs_briefly(log) }
  }

  // No plain tack or gybe is missed, wherever it is in the log.
  claim every plain: PlainTurn {
    if plain.is_in(log) {
      any turn in result { plain.is_found_as(log, turn) }
    }
  }

  var turns = List<Turn>(), from: Size = 0
  while swings.next(log, from) is some(onset) {
    invariant every turn in turns {
      turn.end <= from and heading_changes(log, turn.start, turn.end)
    }

    invariant every plain: PlainTurn {
      if plain.is_in(log) and from > plain.start {
        any turn in turns { plain.is_found_as(log, turn) }
      }
    }

    (found, resume) = follow(log, onset)
    prove every plain: PlainTurn {
      if plain.is_in(log) and from <= plain.start < resume {
        found is some(turn) and plain.is_found_as(log, turn)
      }
    } by {
      search_meets_it(log, plain, from)
      following_finds_it(log, plain, onset)
    }

    if found is some(turn) { turns.push(turn) }
    from = resume
  }

  turns
}
