// Finds where the heading swings, without looking at the wind.
//
// A swing's lead is how far the boat has turned, less what it might have wandered in that time. The
// swing runs from the lead's low point to its high point. Yaw and compass noise cancel out of a
// lead, so this needs no smoothing, and works alike at any sample rate.
import ./compass { Bearing, apart, degree }
import ./samples { Sample, has_no_gap }

const wander_per_second = 1 * degree

// A swing has begun when its lead reaches this, and is over when the lead has fallen back as much.
const threshold = 15 * degree

pub table Direction | sign: Int {
  left              | -1
  right             | 1
}

// The heading turns by `angle` from the sample `start` to the sample `end`.
pub data Swing { direction: Direction, start: Size, end: Size, angle: Int = 0 }

// At some point from `start` to `end`, the compass is 15° or more from where it began.
pub spec fn heading_changes(log: [Sample], start: Int, end: Int) -> Bool {
  0 <= start < end < log.size
    and any at in start..=end { apart(log[start].heading, log[at].heading) >= 15 * degree }
}

// From `start` to `end`, the heading comes within `margin` of `mark`, or passes it between samples.
pub spec fn comes_within(log: [Sample], start: Int, end: Int, mark: Int, margin: Int) -> Bool {
  0 <= start <= end < log.size and any at in start..=end {
    apart(log[at].heading, mark) <= margin
      or (at > start and compass.is_between(log[at - 1].heading, mark, log[at].heading))
  }
}

// How far the boat has turned to the right since the log began. It doesn't wrap at north.
pub spec fn turned(log: [Sample], at: Int) -> Int {
  if not 0 < at < log.size { return 0 }
  turned(log, at - 1) + compass.rotation(log[at - 1].heading, log[at].heading)
}

pub spec fn Swing.has_true_angle(self, log: [Sample]) -> Bool {
  @angle == @direction.sign * (turned(log, @end) - turned(log, @start))
}

// A heading that's measured from a mark only wraps round when it passes that mark.
pub proof fn wraps_only_at_mark(log: [Sample], start: Size, end: Size, mark: Bearing) {
  require start <= end < log.size
  claim comes_within(log, start, end, mark, 0)
    or compass.bearing(log[end].heading - mark) - compass.bearing(log[start].heading - mark)
      == turned(log, end) - turned(log, start)

  if start < end { wraps_only_at_mark(log, start, end - 1, mark) }
}

fn Swing.lead(self, log: [Sample]) -> Int {
  elapsed = (log[@end].time - log[@start].time).abs()
  @angle - elapsed.ms() * (wander_per_second / 1000)
}

// The swing with one more sample.
fn Swing.longer(self, log: [Sample]) -> Swing {
  step = compass.rotation(log[@end].heading, log[@end + 1].heading)
  Swing { ..self, end: @end + 1, angle: @angle + @direction.sign * step }
}

// Takes in one more sample, or starts again from it if that leaves no lead.
fn Swing.advance(edit self, log: [Sample]) {
  longer = @longer(log)
  if longer.lead(log) > 0 and not samples.is_gap(log[@end], log[longer.end]) {
    self = longer
  } else {
    self = Swing { direction: @direction, start: longer.end, end: longer.end }
  }
}

// The beginning of the first swing at or after `from`. `follow` finds the rest of it.
pub fn next(log: [Sample], from: Size) -> Swing? {
  claim if result is some(swing) {
    from <= swing.start and heading_changes(log, swing.start, swing.end)
  }

  claim if result is some(swing) {
    has_no_gap(log, swing.start, swing.end) and swing.has_true_angle(log)
  }

  var left = Swing { direction: :left, start: from, end: from }
  var right = Swing { direction: :right, start: from, end: from }
  while left.end + 1 < log.size {
    invariant left.end == right.end and from <= left.start and from <= right.start
    invariant is_real(left, log) and is_real(right, log)
    invariant left.has_true_angle(log) and right.has_true_angle(log)
    invariant if from < log.size {
      has_no_gap(log, left.start, left.end) and has_no_gap(log, right.start, right.end)
    }

    left.advance(log)
    right.advance(log)
    if left.lead(log) >= threshold { return left }
    if right.lead(log) >= threshold { return right }
  }

  none
}

// Until the heading has really changed, the sum of its steps is just the angle between its ends.
spec fn is_real(swing: Swing, log: [Sample]) -> Bool {
  if swing.start == swing.end { return swing.angle == 0 }
  if not swing.start < swing.end < log.size { return false }

  between_ends = compass.rotation(log[swing.start].heading, log[swing.end].heading)
  heading_changes(log, swing.start, swing.end) or swing.angle == swing.direction.sign * between_ends
}

// The whole swing, or as much of it as first exceeds `max_angle`.
pub fn Swing.follow(self, log: [Sample], max_angle: Int) -> Swing {
  require @end < log.size
  claim result.start == @start and @end <= result.end < log.size
  claim has_no_gap(log, @end, result.end)
  claim result.direction == @direction
  claim if @has_true_angle(log) { result.has_true_angle(log) }

  var best = self, trial = self
  while best.angle <= max_angle and trial.end + 1 < log.size {
    invariant @end <= best.end <= trial.end and has_no_gap(log, @end, trial.end)
    invariant if @has_true_angle(log) { best.has_true_angle(log) and trial.has_true_angle(log) }

    if samples.is_gap(log[trial.end], log[trial.end + 1]) { break }
    trial = trial.longer(log)
    if trial.lead(log) > best.lead(log) { best = trial }
    if trial.lead(log) <= best.lead(log) - threshold { break }
  }

  best
}
