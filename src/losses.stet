// Measures the distance that a maneuver lost: upwind for a tack, and downwind for a gybe.
part loss_rules

import ./compass { Bearing, apart, degree }
import ./maneuvers { Maneuver, lead_in }
import ./samples { Sample }
import ./steady
import ./turns { Kind }

const meters_per_second_in_a_knot = 1852.0 / 3600.0

// Further than this from straight upwind or downwind, the boat isn't trying to make ground that
// way.
const max_off_axis = 70 * degree

// After a greater shift, a figure would say more about the weather than about the crew.
const max_wind_shift = 10 * degree

pub type Meters = Decimal(1)

// What each phase lost. A gain is negative.
pub data Loss { entry: Meters, turning: Meters, recovery: Meters }

pub fn Loss.total(self) -> Meters {
  claim result.units == @entry.units + @turning.units + @recovery.units

  @entry + @turning + @recovery
}

pub table Obstacle | text: Str {
  back_to_back     | "too close to another turn"
  unsteady         | "no steady sailing before it"
  reaching         | "began on a reach"
  changed_course   | "went on to another leg"
  not_regained     | "speed not regained"
  log_breaks_off   | "the log breaks off"
  wind_shifted     | "the wind shifted"
}

pub type Measurement = measured(Loss) | unmeasured(Obstacle)

// Velocity made good, in meters a second.
fn made_good(sample: Sample, kind: Kind, wind: Bearing) -> F64 {
  along_wind = compass.radians(kind.off_axis(sample.heading, wind)).cos()
  F64(sample.speed) * meters_per_second_in_a_knot * along_wind
}

// The meters made good from a run's first sample to its last.
fn progress(run: [Sample], kind: Kind, wind: Bearing) -> F64 {
  claim identical(result, meters_toward(run, kind.mark(wind)))

  var meters = 0.0
  for at in 1..run.size {
    invariant identical(meters, meters_toward(run.first_items(at), kind.mark(wind)))

    seconds = (run[at].time - run[at - 1].time).float_seconds()
    meters += seconds * (made_good(run[at - 1], kind, wind) + made_good(run[at], kind, wind)) / 2.0
  }

  meters
}

fn loss(log: [Sample], maneuver: Maneuver, before: [Sample]) -> Loss {
  claim if maneuver.fits(log) and before == lead_in(log, maneuver.start) {
    result.is_shortfall_of(log, maneuver)
  }

  kind = maneuver.turn.kind
  wind = maneuver.wind()
  pace = progress(before, kind, wind) / samples.duration(before).float_seconds()

  // Rounding the running total makes the phases add up to it exactly.
  so_far = [maneuver.turn.start, maneuver.turn.end, maneuver.end].map(end => {
    run = log[maneuver.start..=end]
    lost = pace * samples.duration(run).float_seconds() - progress(run, kind, wind)
    Meters.from_float(lost, :half_even) else panic("speeds and times are bounded")
  })

  Loss { entry: so_far[0], turning: so_far[1] - so_far[0], recovery: so_far[2] - so_far[1] }
}

pub fn measure(log: [Sample], maneuver: Maneuver) -> Measurement {
  require maneuver.start < log.size

  // A turn with no steady sailing before it gets no loss figure.
  claim if result is :measured(_) { steady.is_settled(lead_in(log, maneuver.start)) }
  claim if result is :measured(_) {
    not maneuver.is_back_to_back() and maneuver.recovery is :regained
  }

  // A figure is given just when no obstacle applies.
  claim match result {
    :measured(_) => every obstacle: Obstacle { not obstacle.applies(log, maneuver) }
    :unmeasured(obstacle) => obstacle.applies(log, maneuver)
  }

  // A shift is only given as the reason if there's no other.
  claim if result is :unmeasured(:wind_shifted) {
    every other: Obstacle { other is :wind_shifted or not other.applies(log, maneuver) }
  }

  if maneuver.is_back_to_back() { return :unmeasured(:back_to_back) }
  before = lead_in(log, maneuver.start)
  if not steady.is_steady(before) { return :unmeasured(:unsteady) }

  wind = samples.mean_wind_direction(before)
  off_axis = maneuver.turn.kind.off_axis(samples.mean_heading(before), wind)
  if off_axis.abs() > max_off_axis { return :unmeasured(:reaching) }

  shift = compass.rotation(maneuver.wind_before, maneuver.wind_after)
  match maneuver.recovery {
    :regained if shift.abs() > max_wind_shift => :unmeasured(:wind_shifted)
    :regained => :measured(loss(log, maneuver, before))
    :not_regained => :unmeasured(:not_regained)
    :changed_course => :unmeasured(:changed_course)
    :log_breaks_off => :unmeasured(:log_breaks_off)
    :cut_off => :unmeasured(:back_to_back)
  }
}
