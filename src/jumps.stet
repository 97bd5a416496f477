// Tells when too many of a log's headings are false. If a boat holds due north and its logger takes
// plain means, the true headings are lost, and dropping spikes can't bring them back.
import ./compass { apart, degree }
import ./samples { Sample }

const max_step = 120 * degree
const burst_span = 300s

// The heading is over 120° from the one before, with no gap between them.
spec fn is_jump(log: [Sample], at: Int) -> Bool {
  samples.has_no_gap(log, at - 1, at) and apart(log[at - 1].heading, log[at].heading) > 120 * degree
}

// A burst is three jumps within 300 seconds.
spec fn is_burst(log: [Sample], first: Int, third: Int) -> Bool {
  is_jump(log, first)
    and is_jump(log, third)
    and log[third].time - log[first].time <= 300s
    and any second in first + 1..third { is_jump(log, second) }
}

spec fn starts_burst(log: [Sample], first: Int) -> Bool {
  any third in first..log.size { is_burst(log, first, third) }
}

pub spec fn starts_first_burst(log: [Sample], first: Int) -> Bool {
  starts_burst(log, first) and every at in 0..first { not starts_burst(log, at) }
}

pub spec fn has_no_burst(log: [Sample]) -> Bool {
  every at in 0..log.size { not starts_burst(log, at) }
}

// The sample that has the first jump of the earliest burst.
pub fn first_burst(log: [Sample]) -> Size? {
  claim if samples.is_in_time_order(log) {
    if result is some(first) { starts_first_burst(log, first) } else { has_no_burst(log) }
  }

  var older: Size? = none, newer: Size? = none  // The last two jumps.
  for at in 1..log.size {
    invariant if newer is some(second) { second < at and is_jump(log, second) }
    invariant if older is some(first) { first < (newer else 0) and is_jump(log, first) }
    invariant every other in (older else 0) + 1..at {
      other == (newer else 0) or not is_jump(log, other)
    }

    invariant if samples.is_in_time_order(log) {
      every third in 0..at {
        every first in 0..third { not is_burst(log, first, third) }
      }
    }

    step = compass.rotation(log[at - 1].heading, log[at].heading)
    if step.abs() <= max_step or samples.is_gap(log[at - 1], log[at]) { continue }
    if older is some(first) and log[at].time - log[first].time <= burst_span { return first }
    (older, newer) = (newer, at)
  }

  none
}
