// The turns that `find` is proved never to miss. It finds many that are rougher than this.
part of turns

// The boat holds a course from the sample `first` to `start`, turns through `wind` until `end`, and
// holds its new course until `last`. The rest of the log may hold anything.
pub data PlainTurn {
  kind: Kind,
  direction: Direction,
  wind: Bearing,
  first: Size,
  start: Size,
  end: Size,
  last: Size,
}

// How far the bow or stern is past the wind. It's negative if it's short.
pub spec fn PlainTurn.past(self, log: [Sample], at: Int) -> Int {
  if not 0 <= at < log.size { return 0 }
  @direction.sign * compass.rotation(@kind.mark(@wind), log[at].heading)
}

pub spec fn PlainTurn.is_in(self, log: [Sample]) -> Bool {
  samples.is_in_time_order(log) and @is_steered(log) and @has_even_wind(log)
}

pub spec fn PlainTurn.is_steered(self, log: [Sample]) -> Bool {
  clear = if @kind is :tack { 30 * degree } else { 20 * degree }
  @first <= @start < @end <= @last
    and has_no_gap(log, @first, @last)
    and (@first == 0 or log[@start].time - log[@first].time >= 30s)
    and log[@last].time - log[@end].time >= 30s
    and holds_heading(log, @first, @start)
    and holds_heading(log, @end, @last)
    and every at in @first..=@start { @past(log, at) < -clear }
    and every at in @end..=@last { @past(log, at) > clear }
    and every at in @first..=@last { @past(log, at).abs() <= 80 * degree }
    // It turns at 2° a second or more.
    and every later in @start..=@end {
      every earlier in @start..later {
        @past(log, later) - @past(log, earlier)
          >= 2 * (log[later].time - log[earlier].time).micros()
      }
    }
}

// The wind's ten-second mean stays within 10° of `wind`.
pub spec fn PlainTurn.has_even_wind(self, log: [Sample]) -> Bool {
  every at in @first..=@last {
    (if wind_before(log, at) returns mean { apart(mean, @wind) <= 10 * degree })
      and if wind_after(log, at) returns mean { apart(mean, @wind) <= 10 * degree }
  }
}

// `turn` is rightly named, and covers all of the turning and under 15 seconds more at each end.
pub spec fn PlainTurn.is_found_as(self, log: [Sample], turn: Turn) -> Bool {
  (turn.kind, turn.direction) == (@kind, @direction)
    and turn.outcome is :completed
    and @first <= turn.start <= @start <= @end <= turn.end <= @last < log.size
    and log[@start].time - log[turn.start].time < 15s
    and log[turn.end].time - log[@end].time < 15s
}
