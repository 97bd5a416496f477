// Finds where the heading swings, without looking at the wind.
//
// A swing's lead is how far the boat has turned, less what it might have wandered in that time. The
// swing runs from the lead's low point to its high point. Yaw and compass noise cancel out of a
// lead, so this needs no smoothing, and works alike at any sample rate.
part swing_rules, proofs/swings

import ./compass { Bearing, apart, degree }
import ./samples { Sample, has_no_gap, is_in_time_order }

const wander_per_second = 1 * degree

// A swing has begun when its lead reaches this, and is over when the lead has fallen back as much.
const threshold = 15 * degree

pub table Direction | sign: Int {
  left              | -1
  right             | 1
}

// The heading turns by `angle` from the sample `start` to the sample `end`.
pub data Swing { direction: Direction, start: Size, end: Size, angle: Int = 0 }

fn Swing.lead(self, log: [Sample]) -> Int {
  elapsed = (log[@end].time - log[@start].time).abs()
  @angle - compass.swept(wander_per_second, elapsed)
}

// The swing with one more sample.
fn Swing.longer(self, log: [Sample]) -> Swing {
  step = compass.rotation(log[@end].heading, log[@end + 1].heading)
  Swing { ..self, end: @end + 1, angle: @angle + @direction.sign * step }
}

// Takes in one more sample, or starts again from it if that leaves no lead.
fn Swing.advanced(self, log: [Sample]) -> Swing {
  longer = @longer(log)
  if longer.lead(log) > 0 and not samples.is_gap(log[@end], log[longer.end]) {
    longer
  } else {
    Swing { direction: @direction, start: longer.end, end: longer.end }
  }
}

// The beginning of the first swing at or after `from`. `follow` finds the rest of it.
pub fn next(log: [Sample], from: Size) -> Swing? {
  claim if result is some(swing) {
    from <= swing.start and heading_changes(log, swing.start, swing.end)
  }

  claim if result is some(swing) {
    has_no_gap(log, swing.start, swing.end) and swing.has_true_angle(log)
  }

  claim if is_in_time_order(log) and result is some(swing) {
    swing.is_one_movement(log) and swing.starts_lowest(log, from)
  }

  // No swing is passed over.
  claim every direction: Direction {
    if is_in_time_order(log) {
      direction.has_no_swing(log, from, (result?.end else log.size) - 1)
    }
  }

  var left = Swing { direction: :left, start: from, end: from }
  var right = Swing { direction: :right, start: from, end: from }
  while left.end + 1 < log.size {
    invariant left.end == right.end and from <= left.start and from <= right.start
    invariant is_real(left, log) and is_real(right, log)
    invariant left.has_true_angle(log) and right.has_true_angle(log)
    invariant if is_in_time_order(log) {
      is_watching(left, log, from) and is_watching(right, log, from)
    }

    invariant if from < log.size {
      has_no_gap(log, left.start, left.end) and has_no_gap(log, right.start, right.end)
    }

    proof advancing_keeps_watch(left, log, from)
    proof advancing_keeps_watch(right, log, from)
    left = left.advanced(log)
    right = right.advanced(log)
    if left.lead(log) >= threshold { return left }
    if right.lead(log) >= threshold { return right }
  }

  none
}

// The whole swing, or as much of it as first exceeds `max_angle`.
pub fn Swing.follow(self, log: [Sample], max_angle: Int) -> Swing {
  require @end < log.size
  claim result.start == @start and @end <= result.end < log.size
  claim has_no_gap(log, @end, result.end)
  claim result.direction == @direction
  claim if @has_true_angle(log) { result.has_true_angle(log) }

  claim if is_in_time_order(log) and @has_true_angle(log) and @is_one_movement(log) {
    result.is_one_movement(log)
      and (result.angle > max_angle
        or not has_no_gap(log, result.end, result.end + 1)
        or @direction.lead_at(log, result.end + 1) <= @direction.lead_at(log, result.end))
  }

  var best = self, trial = self
  while best.angle <= max_angle and trial.end + 1 < log.size {
    invariant @end <= best.end <= trial.end and has_no_gap(log, @end, trial.end)
    invariant (best.direction, best.start) == (@direction, @start)
    invariant if @has_true_angle(log) { best.has_true_angle(log) and trial.has_true_angle(log) }
    invariant if is_in_time_order(log) and @has_true_angle(log) and @is_one_movement(log) {
      best.is_one_movement(log) and every at in best.end..=trial.end {
        0 <= @direction.lead_at(log, best.end) - @direction.lead_at(log, at) < threshold
      }
    }

    if samples.is_gap(log[trial.end], log[trial.end + 1]) { break }
    trial = trial.longer(log)
    if trial.lead(log) > best.lead(log) { best = trial }
    if trial.lead(log) <= best.lead(log) - threshold { break }
  }

  best
}
