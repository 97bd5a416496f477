// What the instruments read at one moment, and ways to find and average a run of such readings.
import ./compass { Bearing }

// Nothing is assumed about what the boat did during a longer silence than this.
const max_interval = 5s

pub type Knots = Decimal(2)

// The limit is beyond any boat or racing wind, and catches a logger's 999 for "no reading".
pub type Speed = Knots where 0 <= it <= 200

pub data Sample {
  time: Moment,
  stamp: Text,  // The time as the log wrote it, which is how a coach will look it up.
  heading: Bearing,
  speed: Speed,
  wind_direction: Bearing,  // Where the true wind comes from.
  wind_speed: Speed,
}

pub fn is_gap(earlier: Sample, later: Sample) -> Bool { later.time - earlier.time > max_interval }

pub fn duration(run: [Sample]) -> Duration {
  require not run.is_empty()

  run[run.size - 1].time - run[0].time
}

// The latest sample that's at least `span` before `at`. It stops short at a gap or the log's start.
pub fn reach_back(log: [Sample], at: Size, span: Duration) -> Size {
  require at < log.size
  claim result <= at

  var first = at
  while first > 0 and log[at].time - log[first].time < span {
    if is_gap(log[first - 1], log[first]) { break }
    first -= 1
  }

  first
}

// The earliest sample that's at least `span` after `at`. It stops short at a gap or the log's end.
pub fn reach_ahead(log: [Sample], at: Size, span: Duration) -> Size {
  require at < log.size
  claim at <= result < log.size

  var last = at
  while last + 1 < log.size and log[last].time - log[at].time < span {
    if is_gap(log[last], log[last + 1]) { break }
    last += 1
  }

  last
}

pub fn mean_heading(run: [Sample]) -> Bearing {
  require not run.is_empty()

  compass.mean(run.map(sample => sample.heading))
}

pub fn mean_wind_direction(run: [Sample]) -> Bearing {
  require not run.is_empty()

  compass.mean(run.map(sample => sample.wind_direction))
}

fn mean(speeds: [Knots]) -> Knots { speeds.sum().div(speeds.size, :half_even) }

pub fn mean_speed(run: [Sample]) -> Knots {
  require not run.is_empty()

  mean(run.map(sample => sample.speed))
}

pub fn mean_wind_speed(run: [Sample]) -> Knots {
  require not run.is_empty()

  mean(run.map(sample => sample.wind_speed))
}
