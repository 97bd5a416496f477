// Finds headings that the boat never had. A compass may drop to 0 for a moment, and a logger that
// averages 359° and 1° writes 180°, which would make passing north look like a whole circle.
import ./compass { degree }
import ./samples { Sample }

const min_leap = 25 * degree
const max_span = 2s

fn passes_north(before: Sample, sample: Sample, after: Sample) -> Bool {
  (after.heading - before.heading).abs() > compass.half_circle
    and not samples.is_gap(before, sample)
    and not samples.is_gap(sample, after)
}

// Whether the heading leaps away from `trusted`, and is over halfway back sooner than a boat could
// be.
fn is_spike(trusted: Sample, sample: Sample, later: [Sample]) -> Bool {
  leap = compass.rotation(trusted.heading, sample.heading).abs()
  if leap <= min_leap { return false }
  var soon = later.partition_point(next => next.time - sample.time <= max_span)

  // A slow log has no sample that soon, but passing north mustn't make a turn there either.
  if soon == 0 and later.first() is some(next) and passes_north(trusted, sample, next) { soon = 1 }
  later[..soon].any(next => compass.rotation(trusted.heading, next.heading).abs() * 2 < leap)
}

pub fn remove(log: [Sample]) -> List<Sample> {
  claim if samples.is_in_time_order(log) { samples.is_in_time_order(result) }

  var kept = List<Sample>()
  for at, sample in log {
    if kept.last() is some(trusted) and is_spike(trusted, sample, log[at + 1..]) { continue }
    kept.push(sample)
  }

  kept
}
