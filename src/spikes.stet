// Finds headings that the boat never had. A compass may drop to 0 for a moment, and a logger that
// averages 359° and 1° writes 180°, which would make passing north look like a whole circle.
import ./compass { degree }
import ./samples { Sample }

const min_leap = 25 * degree
const max_span = 2s

// No yacht keeps up this rate for most of a circle.
const spin_per_second = 40 * degree
const min_spin = 270 * degree

// Where the log breaks off in a spin, this much of it could pass for a swing.
const min_cut_spin = 15 * degree

// A boat that's turning through north is this far from it when the averaging begins and ends.
const north_margin = 45 * degree

fn passes_north(before: Sample, sample: Sample, after: Sample) -> Bool {
  (after.heading - before.heading).abs() > compass.half_circle
    and not samples.is_gap(before, sample)
    and not samples.is_gap(sample, after)
}

// Whether the heading leaps away from `trusted`, and is over halfway back sooner than a boat could
// be.
fn is_spike(trusted: Sample, sample: Sample, later: [Sample]) -> Bool {
  leap = compass.rotation(trusted.heading, sample.heading).abs()
  if leap <= min_leap { return false }
  var soon = later.partition_point(next => next.time - sample.time <= max_span)

  // A slow log has no sample that soon, but passing north mustn't make a turn there either.
  if soon == 0 and later.first() is some(next) and passes_north(trusted, sample, next) { soon = 1 }
  later[..soon].any(next => compass.rotation(trusted.heading, next.heading).abs() * 2 < leap)
}

// The heading has turned by `angle`, one way or the other, at the sample `end`.
type FastRun { end: Size, angle: Int }

// Follows the heading from `start` while it's ahead of `spin_per_second`, to where it's furthest
// ahead.
fn fast_run(log: [Sample], start: Size) -> FastRun {
  require start < log.size
  claim start <= result.end < log.size

  var best = FastRun { end: start, angle: 0 }, best_lead = 0, turned = 0
  for at in start + 1..log.size {
    if samples.is_gap(log[at - 1], log[at]) { break }
    turned += compass.rotation(log[at - 1].heading, log[at].heading)
    lead = turned.abs() - compass.swept(spin_per_second, log[at].time - log[start].time)
    if lead <= 0 { break }
    if lead > best_lead {
      best = FastRun { end: at, angle: turned.abs() }
      best_lead = lead
    }

    if turned.abs() >= compass.circle { break }
  }

  best
}

fn is_near_north(sample: Sample) -> Bool {
  compass.rotation(0, sample.heading).abs() <= north_margin
}

// A running mean that passes north spins the long way round. A spin's two ends are true headings,
// unless the log breaks off there. `resume` is the sample after its last false one.
type Spin { has_false_start: Bool, resume: Int }

fn spin_from(log: [Sample], start: Size) -> Spin? {
  require start < log.size

  FastRun { end, angle } = fast_run(log, start)
  starts_cut = start == 0 or samples.is_gap(log[start - 1], log[start])
  ends_cut = end + 1 == log.size or samples.is_gap(log[end], log[end + 1])
  min_angle = if starts_cut or ends_cut { min_cut_spin } else { min_spin }
  if angle < min_angle { return none }
  if not (starts_cut or is_near_north(log[start])) { return none }
  if not (ends_cut or is_near_north(log[end])) { return none }

  // A first heading isn't false just because the second is.
  if starts_cut and is_spike(log[start], log[start + 1], log[start + 2..]) { return none }
  Spin { has_false_start: starts_cut, resume: if ends_cut { end + 1 } else { end } }
}

pub fn remove(log: [Sample]) -> List<Sample> {
  claim if samples.is_in_time_order(log) { samples.is_in_time_order(result) }

  var kept = List<Sample>(), resume = 0
  for at, sample in log {
    if at < resume { continue }
    spin = spin_from(log, at)

    // A spin with a false start goes whole, since dropping part of it as spikes would leave the
    // rest as a swing.
    is_false_start = spin?.has_false_start else false
    if not is_false_start {
      if kept.last() is some(trusted) and is_spike(trusted, sample, log[at + 1..]) { continue }
      kept.push(sample)
    }

    if spin is some(found) { resume = found.resume }
  }

  kept
}
