// Why a plain turn is found. Any swing that begins before its first course ends before it turns, so
// the search can't step over it. The next swing is then its own, and ends on its second course.
part of turns

// `swing` is the plain turn's own, or the beginning of it.
spec fn PlainTurn.begins_with(self, log: [Sample], swing: Swing) -> Bool {
  swing.direction == @direction
    and @first <= swing.start <= @start < swing.end < log.size
    and log[@start].time - log[swing.start].time < 15s
}

proof fn past_adds_up(log: [Sample], plain: PlainTurn, at: Int) {
  require plain.first <= at <= plain.last < log.size
  require every each in plain.first..=plain.last { plain.past(log, each).abs() <= 80 * degree }
  claim plain.direction.sign * (swings.turned(log, at) - swings.turned(log, plain.first))
    == plain.past(log, at) - plain.past(log, plain.first)

  if at > plain.first { past_adds_up(log, plain, at - 1) }
}

// Between two samples of a plain turn, every measure of how far the boat turned agrees.
proof fn compare(log: [Sample], plain: PlainTurn, a: Int, b: Int) {
  require plain.is_steered(log)
    and plain.first <= a <= plain.last
    and plain.first <= b <= plain.last
  claim plain.direction.sign * (swings.turned(log, b) - swings.turned(log, a))
    == plain.past(log, b) - plain.past(log, a)
  claim apart(log[a].heading, log[b].heading) == (plain.past(log, b) - plain.past(log, a)).abs()

  past_adds_up(log, plain, a)
}

proof fn earlier_swing_ends_first(log: [Sample], plain: PlainTurn, swing: Swing) {
  require plain.is_in(log) and swing.is_one_movement(log) and swing.start < plain.first
  claim swing.end < plain.start

  compare(log, plain, plain.first, plain.start)
  prove swing.direction.lead_at(log, plain.first) - swing.direction.lead_at(log, plain.start)
    >= 15 * degree
}

proof fn later_swing_is_its_own(log: [Sample], plain: PlainTurn, swing: Swing, from: Size) {
  require plain.is_in(log) and from <= plain.start
  require swing.is_one_movement(log) and swing.starts_lowest(log, from)
  require plain.first <= swing.start and swing.end <= plain.end
  claim plain.begins_with(log, swing)

  compare(log, plain, swing.start, swing.end)
  compare(log, plain, swing.start, plain.start)
  compare(log, plain, plain.start, swing.end)
  prove swing.direction == plain.direction
  prove swing.start <= plain.start
}

proof fn search_meets_it(log: [Sample], plain: PlainTurn, from: Size) {
  require plain.is_in(log) and from <= plain.start
  claim if swings.next(log, from) returns found {
    found is some(swing) and (swing.start < plain.first or plain.begins_with(log, swing))
  }

  compare(log, plain, plain.start, plain.end)
  prove plain.direction.is_swing(log, plain.start, plain.end)
  if swings.next(log, from) returns found {
    if found is some(swing) and swing.start >= plain.first {
      later_swing_is_its_own(log, plain, swing, from)
    }
  }
}

// Measuring from a mean wind, and not the plain turn's own, moves an angle by 10° at most.
proof fn wind_is_close(log: [Sample], plain: PlainTurn, at: Size, mean: Bearing) {
  require at < log.size
    and plain.past(log, at).abs() <= 80 * degree
    and apart(mean, plain.wind) <= 10 * degree
  claim (
    plain.direction.sign * plain.kind.off_axis(log[at].heading, mean) - plain.past(log, at)
  ).abs() <= 10 * degree
  claim every kind: Kind {
    kind == plain.kind or kind.off_axis(log[at].heading, mean).abs() >= right_angle
  }
}

// An earlier attempt can't be hanging on the plain turn's first course.
proof fn hangs_before_it(log: [Sample], plain: PlainTurn, attempt: Attempt, end: Size) {
  require plain.is_in(log) and end < plain.start
  require attempt.past_wind(log, end) returns _
  require attempt.past_wind(log, end).abs() <= attempt.kind.zone
  claim end < plain.first

  if end >= plain.first { wind_is_close(log, plain, end, wind_after(log, end)) }
}

// And that course ends the pause of one that hung before it.
proof fn first_course_is_clear(log: [Sample], plain: PlainTurn, kind: Kind) {
  require plain.is_in(log)
  claim if plain.first > 0 and kind.sails_clear(log, plain.first) returns is_clear { is_clear }

  if plain.first > 0 and kind.sails_clear(log, plain.first) returns _ {
    prove samples.reach_ahead(log, plain.first, 10s) <= plain.start
    wind = wind_after(log, plain.first)
    prove every at in plain.first..=plain.start {
      kind.off_axis(log[at].heading, wind).abs() > kind.zone
    } by {
      wind_is_close(log, plain, at, wind)
    }
  }
}

proof fn swing_ends_on_new_course(log: [Sample], plain: PlainTurn, swing: Swing) {
  require plain.is_in(log) and plain.begins_with(log, swing)
  require swing.is_one_movement(log) and swing.has_true_angle(log)
  require swing.angle > 80 * degree - plain.past(log, swing.start)
    or not has_no_gap(log, swing.end, swing.end + 1)
    or swing.direction.lead_at(log, swing.end + 1) <= swing.direction.lead_at(log, swing.end)
  claim plain.end <= swing.end <= plain.last and log[swing.end].time - log[plain.end].time < 15s
  claim swing.angle == plain.past(log, swing.end) - plain.past(log, swing.start)

  compare(log, plain, plain.end, plain.last)
  prove swing.direction.lead_at(log, plain.end) - swing.direction.lead_at(log, plain.last)
    >= 15 * degree
  compare(log, plain, swing.start, swing.end)
  compare(log, plain, swing.end, swing.end + 1)
  prove plain.end <= swing.end
  compare(log, plain, plain.end, swing.end)
}

// An attempt from the first course is of the plain turn's kind, and has about as far to go.
proof fn attempt_is_its_own(log: [Sample], plain: PlainTurn, attempt: Attempt, mean: Bearing) {
  require attempt.start < log.size and apart(mean, plain.wind) <= 10 * degree
  require -80 * degree <= plain.past(log, attempt.start) < -20 * degree
  require 0 <= attempt.to_go < half_circle
  require attempt.to_go
    == -plain.direction.sign * attempt.kind.off_axis(log[attempt.start].heading, mean)
  claim attempt.kind == plain.kind
  claim (attempt.to_go + plain.past(log, attempt.start)).abs() <= 10 * degree
}

// What `examine` has in hand once it has the whole of the swing that began as `onset`.
proof fn attempt_succeeds(
  log: [Sample],
  plain: PlainTurn,
  onset: Swing,
  attempt: Attempt,
  swing: Swing,
  past: Int,
) {
  require plain.is_in(log) and plain.begins_with(log, onset)
  require onset.is_one_movement(log) and onset.has_true_angle(log)
  require Attempt(log, onset) returns _
  require Attempt(log, onset) == attempt
  require onset.follow(log, attempt.to_go + right_angle) returns _
  require onset.follow(log, attempt.to_go + right_angle) == swing
  require attempt.past_wind(log, swing.end) returns _
  require attempt.past_wind(log, swing.end) == past
  claim attempt.kind == plain.kind and attempt.kind.zone < attempt.to_go <= swing.angle
  claim attempt.kind.zone < past <= swing.angle
  claim plain.end <= swing.end <= plain.last and log[swing.end].time - log[plain.end].time < 15s

  attempt_is_its_own(log, plain, attempt, wind_before(log, onset.start))
  swing_ends_on_new_course(log, plain, swing)
  wind_is_close(log, plain, swing.end, wind_after(log, swing.end))
}

proof fn examining_finds_it(log: [Sample], plain: PlainTurn, onset: Swing) {
  require plain.is_in(log) and onset.is_one_movement(log) and onset.has_true_angle(log)
  claim if examine(log, onset) returns finding {
    (if onset.start < plain.first { finding.resume < plain.start })
      and if plain.begins_with(log, onset) {
        finding.turn is some(turn) and plain.is_found_as(log, turn)
      }
  }

  if examine(log, onset) returns _ {
    attempt = Attempt(log, onset)
    swing = onset.follow(log, attempt.to_go + right_angle)
    if onset.start < plain.first { earlier_swing_ends_first(log, plain, swing) }
    if plain.begins_with(log, onset) {
      attempt_succeeds(log, plain, onset, attempt, swing, attempt.past_wind(log, swing.end))

      // It's too wide to be taken for a yaw.
      compare(log, plain, swing.start, swing.end)
      prove apart(log[swing.start].heading, log[swing.end].heading) > 40 * degree
    }
  }
}
