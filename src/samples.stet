// What the instruments read at one moment, and ways to find and average a run of such readings.
import ./compass { Bearing }

// Nothing is assumed about what the boat did during a longer silence than this.
const max_interval = 5s

pub type Knots = Decimal(2)

// The limit is beyond any boat or racing wind, and catches a logger's 999 for "no reading".
pub type Speed = Knots where 0 <= it <= 200

pub data Sample {
  time: Moment,
  stamp: Text,  // The time as the log wrote it, which is how a coach will look it up.
  heading: Bearing,
  speed: Speed,
  wind_direction: Bearing,  // Where the true wind comes from.
  wind_speed: Speed,
}

pub spec fn is_in_time_order(log: [Sample]) -> Bool {
  every later in 0..log.size {
    every earlier in 0..later { log[earlier].time < log[later].time }
  }
}

pub fn is_gap(earlier: Sample, later: Sample) -> Bool { later.time - earlier.time > max_interval }

// There's no gap anywhere from the sample `first` to the sample `last`.
pub spec fn has_no_gap(log: [Sample], first: Int, last: Int) -> Bool {
  0 <= first <= last < log.size
    and every at in first..last { log[at + 1].time - log[at].time <= 5s }
}

pub fn is_unbroken(log: [Sample], first: Size, last: Size) -> Bool {
  require first <= last < log.size
  claim result == has_no_gap(log, first, last)

  for at in first..last {
    if is_gap(log[at], log[at + 1]) { return false }
  }

  true
}

// `first` is the latest sample that's `span` or more before `at`, or else the earliest that can be
// reached without crossing a gap.
pub spec fn reaches_back(log: [Sample], at: Int, span: Duration, first: Int) -> Bool {
  has_no_gap(log, first, at)
    and (first == 0
      or log[first].time - log[first - 1].time > 5s
      or log[at].time - log[first].time >= span)
    and every nearer in first + 1..=at { log[at].time - log[nearer].time < span }
}

// The same, looking forward.
pub spec fn reaches_ahead(log: [Sample], at: Int, span: Duration, last: Int) -> Bool {
  has_no_gap(log, at, last)
    and (last + 1 == log.size
      or log[last + 1].time - log[last].time > 5s
      or log[last].time - log[at].time >= span)
    and every nearer in at..last { log[nearer].time - log[at].time < span }
}

pub fn duration(run: [Sample]) -> Duration {
  require not run.is_empty()

  run[run.size - 1].time - run[0].time
}

// The latest sample that's at least `span` before `at`. It stops short at a gap or the log's start.
pub fn reach_back(log: [Sample], at: Size, span: Duration) -> Size {
  require at < log.size
  claim result <= at
  claim reaches_back(log, at, span, result)

  var first = at
  while first > 0 and log[at].time - log[first].time < span {
    if is_gap(log[first - 1], log[first]) { break }
    first -= 1
  }

  first
}

// The earliest sample that's at least `span` after `at`. It stops short at a gap or the log's end.
pub fn reach_ahead(log: [Sample], at: Size, span: Duration) -> Size {
  require at < log.size
  claim at <= result < log.size
  claim reaches_ahead(log, at, span, result)

  var last = at
  while last + 1 < log.size and log[last].time - log[at].time < span {
    if is_gap(log[last], log[last + 1]) { break }
    last += 1
  }

  last
}

pub fn mean_heading(run: [Sample]) -> Bearing {
  require not run.is_empty()

  compass.mean(run.map(sample => sample.heading))
}

pub fn mean_wind_direction(run: [Sample]) -> Bearing {
  require not run.is_empty()

  compass.mean(run.map(sample => sample.wind_direction))
}

pub fn mean_speed(run: [Sample]) -> Knots {
  require not run.is_empty()

  // It's the mean, to the nearest hundredth of a knot.
  claim (result.units * run.size - run.sum(sample => sample.speed.units)).abs() * 2 <= run.size

  Knots.units(run.sum(sample => sample.speed.units)).div(run.size, :half_even)
}
