// Lemmas that relate the angles that the code compares to the headings that the boat went through.
part of turns

// What `find` needs to know of any sample at which an attempt ends.
spec fn may_end_at(log: [Sample], first_swing: Swing, end: Int) -> Bool {
  has_no_gap(log, first_swing.end, end)
    and (if samples.is_in_time_order(log) { ends_in_time(log, first_swing.end, end) })
    and every plain: PlainTurn {
      if plain.is_in(log) and first_swing.end < plain.start { end < plain.start }
    }
}

proof fn reaches_from_start(log: [Sample], swing: Swing, kind: Kind, wind: Bearing) {
  require swing.start <= swing.end < log.size and swing.has_true_angle(log)
  require 0
    <= -swing.direction.sign * kind.off_axis(log[swing.start].heading, wind)
    <= swing.angle + kind.zone
  claim kind.nears_wind(log, swing.start, swing.end, wind)

  swings.wraps_only_at_mark(log, swing.start, swing.end, kind.mark(wind))
}

proof fn reaches_from_end(log: [Sample], swing: Swing, kind: Kind, wind: Bearing) {
  require swing.start <= swing.end < log.size and swing.has_true_angle(log)
  require -kind.zone
    <= swing.direction.sign * kind.off_axis(log[swing.end].heading, wind)
    <= swing.angle + kind.zone
  claim kind.nears_wind(log, swing.start, swing.end, wind)

  swings.wraps_only_at_mark(log, swing.start, swing.end, kind.mark(wind))
}

proof fn outcome_is_right(log: [Sample], turn: Turn, before: Bearing, after: Bearing) {
  require turn.start < turn.end < log.size

  spec to_go = -turn.direction.sign * turn.kind.off_axis(log[turn.start].heading, before)
  spec past = turn.direction.sign * turn.kind.off_axis(log[turn.end].heading, after)
  spec fits = match turn.outcome {
    :completed => past > 0
    :aborted => past < 0
    :stalled => turn.kind is :tack and past.abs() <= turn.kind.zone
  }

  claim if 0 < to_go < half_circle and fits { turn.ends_as_named(log, before, after) }
}

proof fn changing_sides_crosses_the_wind(
  log: [Sample],
  start: Size,
  end: Size,
  wind: Bearing,
  side: Side,
) {
  require start <= end < log.size and side.has_wind(log[start].heading, wind)
  claim side.has_wind(log[end].heading, wind)
    or comes_within(log, start, end, Kind.tack.mark(wind), 0)
    or comes_within(log, start, end, Kind.gybe.mark(wind), 0)

  if start < end {
    changing_sides_crosses_the_wind(log, start, end - 1, wind, side)
  }
}

proof fn wandering_adds_up(log: [Sample], start: Int, end: Int) {
  require wanders(log, start, end)
  claim (swings.turned(log, end) - swings.turned(log, start)).abs()
    <= (log[end].time - log[start].time).micros()

  if start < end { wandering_adds_up(log, start, end - 1) }
}
