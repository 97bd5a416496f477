// Decides which swings of the heading are tacks and gybes. Only a swing can begin a turn, so the
// wind alone never does.
part outcomes, turn_rules, plain_turns, proofs/turns, proofs/plain_turns

import ./compass { Angle, Bearing, apart, degree, half_circle, right_angle }
import ./samples { Sample, has_no_gap }
import ./swings { Direction, Swing, comes_within, heading_changes }

// Wind instruments read badly while the boat turns, so the wind is averaged over this long on each
// side of a swing.
const wind_span = 10s

// `axis` is the heading, relative to the wind, that the turn goes through. A boat within `zone` of
// it is in mid-turn, and may hang there for `max_pause` before it goes on or turns back. It has
// `max_square_pause` to go on from square, since neither half of that would be a turn by itself.
pub table Kind | axis: Int   | zone: Int   | max_pause: Duration | max_square_pause: Duration {
  tack         | 0           | 20 * degree | 60s                 | 60s
  gybe         | half_circle | 10 * degree | 10s                 | 60s
}

// Each swing starts a new pause, so this limits them all together, from the end of the first swing.
const max_hang = 60s

// A boat this close to the axis is square, and the instruments can't tell which side it's on.
const square = 5 * degree

// A stalled tack is one that the boat was never seen to sail out of.
pub type Outcome = completed | aborted | stalled

// The boat turns from the sample `start` to the sample `end`, at first toward `direction`.
pub data Turn { kind: Kind, outcome: Outcome, direction: Direction, start: Size, end: Size }

pub type Side = port | starboard

// The tack that the boat was on before the turn.
pub fn Turn.from(self) -> Side {
  if (@kind, @direction) is (:tack, :right) | (:gybe, :left) { :starboard } else { :port }
}

// The furthest that the boat turned, which for an aborted turn isn't at its end.
pub fn Turn.angle(self, log: [Sample]) -> Int {
  claim every at in @start..=@end { apart(log[@start].heading, log[at].heading) <= result }
  claim any at in @start..=@end { apart(log[@start].heading, log[at].heading) == result }

  turning = log[@start..=@end]
  angles = turning.map(sample => compass.rotation(turning[0].heading, sample.heading).abs())
  angles.max() else panic("a turn has samples")
}

// How far a heading is to the right of straight upwind for a tack, or of downwind for a gybe.
pub fn Kind.off_axis(self, heading: Bearing, wind: Bearing) -> Angle {
  claim result.abs() == apart(heading, @mark(wind))

  compass.rotation(compass.bearing(wind + @axis), heading)
}

// These stop short at a gap or an end of the log.
fn run_before(log: [Sample], at: Size) -> [Sample] {
  log[samples.reach_back(log, at, wind_span)..=at]
}

fn run_after(log: [Sample], at: Size) -> [Sample] {
  log[at..=samples.reach_ahead(log, at, wind_span)]
}

pub fn wind_before(log: [Sample], at: Size) -> Bearing {
  claim result == samples.mean_wind_direction(log[samples.reach_back(log, at, 10s)..=at])

  samples.mean_wind_direction(run_before(log, at))
}

pub fn wind_after(log: [Sample], at: Size) -> Bearing {
  claim result == samples.mean_wind_direction(log[at..=samples.reach_ahead(log, at, 10s)])

  samples.mean_wind_direction(run_after(log, at))
}

// Whether the boat stays out of mid-turn for a while from `at`, which a yaw doesn't do.
fn Kind.sails_clear(self, log: [Sample], at: Size) -> Bool {
  wind = wind_after(log, at)
  run_after(log, at).all(sample => @off_axis(sample.heading, wind).abs() > @zone)
}

fn Kind.first_clear(self, log: [Sample], first: Size, last: Size) -> Size? {
  claim if result is some(at) { first <= at <= last }
  claim every plain: PlainTurn {
    if plain.is_in(log) and first < plain.first <= last { result is some(at) and at <= plain.first }
  }

  for at in first..last + 1 {
    if @sails_clear(log, at) { return at }
    prove every plain: PlainTurn {
      if plain.is_in(log) and first < plain.first { plain.first != at }
    } by {
      first_course_is_clear(log, plain, self)
    }
  }

  none
}

// The turn that a swing from `start` is heading for, and the angle it has to go to reach the wind.
type Attempt { kind: Kind, direction: Direction, start: Size, to_go: Int }

fn Attempt.new(log: [Sample], swing: Swing) -> Attempt {
  claim result.direction == swing.direction and result.start == swing.start
  claim 0 <= result.to_go < half_circle
  claim result.to_go
    == -swing.direction.sign
      * result.kind.off_axis(log[swing.start].heading, wind_before(log, swing.start))

  to_wind = compass.rotation(log[swing.start].heading, wind_before(log, swing.start))
  ahead = compass.bearing(swing.direction.sign * to_wind)
  kind: Kind = if ahead < half_circle { :tack } else { :gybe }
  Attempt { kind, direction: swing.direction, start: swing.start, to_go: ahead - kind.axis }
}

// How far the bow or stern has got past the wind. It's negative if it's short.
fn Attempt.past_wind(self, log: [Sample], at: Size) -> Int {
  @direction.sign * @kind.off_axis(log[at].heading, wind_after(log, at))
}

// The same on average, over the seconds before `at` or those after. A swing begins and ends on the
// furthest yaw, so one heading can't settle a matter of a few degrees.
fn Attempt.mean_past_before(self, log: [Sample], at: Size) -> Int {
  @direction.sign * @kind.off_axis(samples.mean_heading(run_before(log, at)), wind_before(log, at))
}

fn Attempt.mean_past_after(self, log: [Sample], at: Size) -> Int {
  @direction.sign * @kind.off_axis(samples.mean_heading(run_after(log, at)), wind_after(log, at))
}

// How long the boat may hang before the `next` swing.
fn Attempt.max_pause(self, log: [Sample], next: Swing?) -> Duration {
  goes_on_from_square = next is some(swing)
    and swing.direction == @direction
    and @mean_past_before(log, swing.start).abs() <= square
  if goes_on_from_square { @kind.max_square_pause } else { @kind.max_pause }
}

// What the boat does after a swing.
type Move =
  | swings(Swing)    // It swings again from mid-turn.
  | eases_out(Size)  // By this sample the helm or the wind has taken it out of mid-turn.
  | stays            // It's out of mid-turn already, or pauses there for too long.

// The move that follows a swing that ended at `end`.
fn Attempt.next_move(self, log: [Sample], end: Size) -> Move {
  // No move runs into a plain turn that comes later.
  claim every plain: PlainTurn {
    if plain.is_in(log) and end < plain.start {
      match result {
        :swings(swing) => swing.end < plain.start
        :eases_out(clear) => clear < plain.start
        :stays => true
      }
    }
  }

  past = @past_wind(log, end)
  if past.abs() > @kind.zone { return :stays }
  next = swings.next(log, end)
  limit = samples.reach_ahead(log, end, @max_pause(log, next))
  prove every plain: PlainTurn {
    if plain.is_in(log) and end < plain.start { end < plain.first }
  } by {
    hangs_before_it(log, plain, self, end)
  }

  last = if next is some(swing) { samples.reach_back(log, swing.start, wind_span) } else { limit }
  if @kind.first_clear(log, end, min(limit, last)) is some(clear) { return :eases_out(clear) }

  swing = next else return :stays
  if swing.start > limit { return :stays }
  to_beam = if swing.direction == @direction { right_angle - past } else { right_angle + past }
  whole = swing.follow(log, to_beam)
  prove every plain: PlainTurn {
    if plain.is_in(log) and end < plain.start { whole.end < plain.start }
  } by {
    search_meets_it(log, plain, end)
    earlier_swing_ends_first(log, plain, whole)
  }

  :swings(whole)
}

// Why an attempt has no more swings.
type Exit =
  | stopped          // The boat made no other move that counts.
  | eased_out(Size)  // It was out of mid-turn by this sample, within `max_hang`.
  | swung_too_late   // Only `max_hang` keeps its next swing out.

// An attempt's swings, and the pauses between them, last until the sample `end`.
type Hang { end: Size, exit: Exit }

// Takes in each swing that the boat makes from mid-turn, until `max_hang` is up.
fn Attempt.hang(self, log: [Sample], first_swing: Swing) -> Hang {
  require first_swing.end < log.size
  claim may_end_at(log, first_swing, result.end)
  claim if result.exit is :eased_out(clear) { may_end_at(log, first_swing, clear) }
  claim if @past_wind(log, first_swing.end).abs() > @kind.zone {
    result.end == first_swing.end and result.exit is :stopped
  }

  began = log[first_swing.end].time
  var end = first_swing.end
  loop {
    match @next_move(log, end) {
      :swings(swing) if log[swing.start].time - began <= max_hang => end = swing.end
      :swings(_) => return Hang { end, exit: :swung_too_late }
      :eases_out(clear) if log[clear].time - began <= max_hang => return Hang {
        end,
        exit: :eased_out(clear),
      }
      :eases_out(_) | :stays => return Hang { end, exit: :stopped }
    }
  }
}

// The turn that a swing began, if it did, and the sample from which to look for the next.
type Finding { turn: Turn?, resume: Size }

fn examine(log: [Sample], onset: Swing) -> Finding {
  require onset.end < log.size
  proved require onset.start < onset.end and onset.has_true_angle(log)
  claim onset.end <= result.resume < log.size
  claim has_no_gap(log, onset.end, result.resume)
  claim if result.turn is some(turn) { turn.start == onset.start and turn.end == result.resume }
  claim if result.turn is some(turn) { not turn.is_small_aborted_gybe(log) }
  claim if result.turn is some(turn) and turn.is_narrow_gybe(log) { turn.changes_course(log) }
  claim if result.turn is some(turn)
      and samples.is_in_time_order(log)
      and onset.is_one_movement(log) {
    turn.hangs_briefly(log)
  }

  claim if result.turn is some(turn) {
    turn.ends_as_named(log, wind_before(log, turn.start), wind_after(log, turn.end))
      and turn.kind.nears_wind(log, turn.start, turn.end, wind_before(log, turn.start))
      and any at in turn.start + 1..=turn.end {
        turn.kind.nears_wind(log, turn.start, at, wind_after(log, at))
      }
  }

  // Stopping at the beam reach beyond the wind splits a penalty circle into a tack and a gybe.
  attempt = Attempt(log, onset)
  swing = onset.follow(log, attempt.to_go + right_angle)

  // The swing has to reach both the old wind and the new one. Otherwise it's the wind that crossed
  // the boat, or the boat is only following a shift.
  zone = attempt.kind.zone
  reaches_old = swing.angle >= attempt.to_go - zone
  reaches_new = -zone <= attempt.past_wind(log, swing.end) <= swing.angle + zone
  if not (reaches_old and reaches_new) { return attempt.finding(none, swing.end) }

  proof reaches_from_start(log, swing, attempt.kind, wind_before(log, swing.start))
  proof reaches_from_end(log, swing, attempt.kind, wind_after(log, swing.end))

  hang = attempt.hang(log, swing)
  finding = match attempt.kind {
    :tack => attempt.judge_tack(log, hang)
    :gybe => attempt.judge_gybe(log, hang)
  }

  if finding.turn is some(turn) {
    proof outcome_is_right(log, turn, wind_before(log, turn.start), wind_after(log, turn.end))
  }

  finding
}

pub spec fn are_in_order(turns: [Turn]) -> Bool {
  every later in 0..turns.size {
    every earlier in 0..later { turns[earlier].end <= turns[later].start }
  }
}

pub fn find(log: [Sample]) -> List<Turn> {
  claim every turn in result { heading_changes(log, turn.start, turn.end) }
  claim are_in_order(result)
  claim every turn in result { has_no_gap(log, turn.start, turn.end) }

  // It begins with a swing of 15°, plus 1° for each second of that swing.
  claim every turn in result {
    if samples.is_in_time_order(log) {
      any at in turn.start..=turn.end { turn.direction.is_swing(log, turn.start, at) }
    }
  }

  // A completed turn ends with the wind on the other side, and an aborted one on the same side.
  claim every turn in result {
    turn.ends_as_named(log, wind_before(log, turn.start), wind_after(log, turn.end))
  }

  // The boat steered to the wind as it was before the turn, and as it was after some of the turn.
  claim every turn in result {
    turn.kind.nears_wind(log, turn.start, turn.end, wind_before(log, turn.start))
      and any at in turn.start + 1..=turn.end {
        turn.kind.nears_wind(log, turn.start, at, wind_after(log, at))
      }
  }

  // A yaw on a run is no turn, so it can't take samples from another or make that back to back.
  claim every turn in result { not turn.is_small_aborted_gybe(log) }
  claim every turn in result {
    if turn.is_narrow_gybe(log) { turn.changes_course(log) }
  }

  // No turn includes a swing that begins after its 60 seconds of hanging.
  claim every turn in result {
    if samples.is_in_time_order(log) { turn.hangs_briefly(log) }
  }

  // No plain tack or gybe is missed, wherever it is in the log.
  claim every plain: PlainTurn {
    if plain.is_in(log) {
      any turn in result { plain.is_found_as(log, turn) }
    }
  }

  var turns = List<Turn>(), from: Size = 0
  while swings.next(log, from) is some(onset) {
    invariant every turn in turns {
      turn.end <= from and heading_changes(log, turn.start, turn.end)
    }

    invariant every plain: PlainTurn {
      if plain.is_in(log) and from > plain.start {
        any turn in turns { plain.is_found_as(log, turn) }
      }
    }

    finding = examine(log, onset)
    prove every plain: PlainTurn {
      if plain.is_in(log) and from <= plain.start < finding.resume {
        finding.turn is some(turn) and plain.is_found_as(log, turn)
      }
    } by {
      search_meets_it(log, plain, from)
      examining_finds_it(log, plain, onset)
    }

    if finding.turn is some(turn) { turns.push(turn) }
    from = finding.resume
  }

  turns
}
