// The terms that claims use to say how the heading moved.
part of swings

// At some point from `start` to `end`, the compass is 15° or more from where it began.
pub spec fn heading_changes(log: [Sample], start: Int, end: Int) -> Bool {
  0 <= start < end < log.size
    and any at in start..=end { apart(log[start].heading, log[at].heading) >= 15 * degree }
}

// From `start` to `end`, the heading comes within `margin` of `mark`, or passes it between samples.
pub spec fn comes_within(log: [Sample], start: Int, end: Int, mark: Int, margin: Int) -> Bool {
  0 <= start <= end < log.size and any at in start..=end {
    apart(log[at].heading, mark) <= margin
      or (at > start and compass.is_between(log[at - 1].heading, mark, log[at].heading))
  }
}

// How far the boat has turned to the right since the log began. It doesn't wrap at north.
pub spec fn turned(log: [Sample], at: Int) -> Int {
  if not 0 < at < log.size { return 0 }
  turned(log, at - 1) + compass.rotation(log[at - 1].heading, log[at].heading)
}

pub spec fn Swing.has_true_angle(self, log: [Sample]) -> Bool {
  @angle == @direction.sign * (turned(log, @end) - turned(log, @start))
}

// A swing's lead is the difference between this at its ends. A degree a second is a millionth of
// one each microsecond.
pub spec fn Direction.lead_at(self, log: [Sample], at: Int) -> Int {
  if 0 <= at < log.size { @sign * turned(log, at) - log[at].time.micros() } else { 0 }
}

// The heading turns this way by 15°, plus 1° for each second that it takes, with no gap.
pub spec fn Direction.is_swing(self, log: [Sample], start: Int, end: Int) -> Bool {
  has_no_gap(log, start, end) and @lead_at(log, end) - @lead_at(log, start) >= 15 * degree
}

// It runs from the lead's low point to its high point, and the lead never falls back by 15°.
pub spec fn Swing.is_one_movement(self, log: [Sample]) -> Bool {
  way = @direction
  way.is_swing(log, @start, @end)
    and every at in @start + 1..@end {
      way.lead_at(log, @start) < way.lead_at(log, at) < way.lead_at(log, @end)
    }
    and every later in @start..=@end {
      every earlier in @start..later {
        way.lead_at(log, earlier) - way.lead_at(log, later) < 15 * degree
      }
    }
}

// It wouldn't have had a greater lead by starting sooner, at or after `from`.
pub spec fn Swing.starts_lowest(self, log: [Sample], from: Int) -> Bool {
  every at in from..@start {
    if has_no_gap(log, at, @start) {
      @direction.lead_at(log, at) >= @direction.lead_at(log, @start)
    }
  }
}

pub spec fn Direction.has_no_swing(self, log: [Sample], first: Int, last: Int) -> Bool {
  every end in first..=last {
    every start in first..end { not @is_swing(log, start, end) }
  }
}
