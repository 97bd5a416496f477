// Decides whether the boat was sailing steadily enough for a turn to be measured against it.
import ./compass { Bearing, apart, degree }
import ./samples { Knots, Sample }

pub const span = 20s

const min_speed: Knots = 1
const heading_tolerance = 10 * degree
const wind_tolerance = 20 * degree

// The least that steady sailing means: twenty unbroken seconds under way, with no large difference
// in heading, speed or wind direction between any two moments.
pub spec fn is_settled(run: [Sample]) -> Bool {
  run.size >= 2
    and run[run.size - 1].time - run[0].time >= 20s
    and every at in 1..run.size { run[at].time - run[at - 1].time <= 5s }
    and every a in run {
      a.speed >= 1 and every b in run {
        apart(a.heading, b.heading) <= 20 * degree
          and apart(a.wind_direction, b.wind_direction) <= 40 * degree
          and a.speed * 4 >= b.speed * 3
      }
    }
}

// All that steady sailing means, given the run's mean heading and wind direction.
pub spec fn is_steady_about(run: [Sample], heading: Bearing, wind: Bearing) -> Bool {
  is_settled(run)
    and every sample in run {
      apart(sample.heading, heading) <= 10 * degree
        and apart(sample.wind_direction, wind) <= 20 * degree
    }
    and if samples.mean_speed(run[..run.size / 2]) returns early {
      if samples.mean_speed(run[run.size / 2..]) returns late {
        (late.units - early.units).abs() * 100 <= early.units * 5
      }
    }
}

fn is_near(a: Bearing, b: Bearing, tolerance: Int) -> Bool {
  compass.rotation(a, b).abs() <= tolerance
}

fn holds_course(run: [Sample]) -> Bool {
  heading = samples.mean_heading(run)
  wind = samples.mean_wind_direction(run)
  run.all(
    sample => is_near(sample.heading, heading, heading_tolerance)
      and is_near(sample.wind_direction, wind, wind_tolerance)
  )
}

// This leaves room for surges on waves.
fn holds_speed(run: [Sample]) -> Bool {
  fastest = run.max_by(sample => sample.speed) else panic("the run has samples")
  run.all(sample => sample.speed >= min_speed and sample.speed * 4 >= fastest.speed * 3)
}

// Whether the speed in the run's second half is more than 5% from that in its first.
fn has_trend(run: [Sample]) -> Bool {
  early = samples.mean_speed(run[..run.size / 2])
  late = samples.mean_speed(run[run.size / 2..])
  (late - early).abs() * 20 > early
}

pub fn is_steady(run: [Sample]) -> Bool {
  claim if result { is_settled(run) }
  claim if not run.is_empty() {
    result == is_steady_about(run, samples.mean_heading(run), samples.mean_wind_direction(run))
  }

  if run.size < 2 or samples.duration(run) < span { return false }
  samples.is_unbroken(run, 0, run.size - 1)
    and holds_speed(run)
    and not has_trend(run)
    and holds_course(run)
}
