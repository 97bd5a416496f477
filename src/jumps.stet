// Tells when too many of a log's headings are false. If a boat holds due north and its logger takes
// plain means, the true headings are lost, and dropping spikes can't bring them back.
import ./compass { apart, degree }
import ./samples { Sample }

// The heading is over 120° from the one before, with no gap between them.
spec fn is_jump(log: [Sample], at: Int) -> Bool {
  samples.has_no_gap(log, at - 1, at) and apart(log[at - 1].heading, log[at].heading) > 120 * degree
}

// A burst is three jumps within 300 seconds.
pub spec fn starts_burst(log: [Sample], first: Int) -> Bool {
  is_jump(log, first) and any third in first + 1..log.size {
    is_jump(log, third)
      and log[third].time - log[first].time <= 300s
      and any second in first + 1..third { is_jump(log, second) }
  }
}

pub spec fn has_no_burst(log: [Sample]) -> Bool {
  every at in 0..log.size { not starts_burst(log, at) }
}
