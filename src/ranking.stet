// Decides where in the list each maneuver goes.
part ranking_rules

import ./compass { apart, degree }
import ./losses { Loss, Measurement, Meters }
import ./maneuvers { Maneuver }
import ./recoveries
import ./samples { Sample }
import ./steady
import ./turns { Kind }

// The width of a band of wind strength, in knots.
pub type BandWidth = Int where 1 <= it <= 200

// The wind is rounded before it's banded, so that a turn never shows a wind outside its band.
pub type WindSpeed = Decimal(1)

// A band runs from `low` knots up to, but not including, `high`.
pub type Section = ranked(kind: Kind, low: Int, high: Int) | aborted | back_to_back | unmeasured

pub data Listing {
  section: Section,
  maneuver: Maneuver,
  measurement: Measurement,
  wind_speed: WindSpeed,
}

fn section(
  maneuver: Maneuver,
  measurement: Measurement,
  wind_speed: WindSpeed,
  width: BandWidth,
) -> Section {
  claim (result is :ranked(_, _, _))
    == (maneuver.turn.outcome is :completed
      and not maneuver.is_back_to_back()
      and measurement is :measured(_))
  claim if result is :ranked(kind, low, high) {
    kind == maneuver.turn.kind and is_band_of(wind_speed, low, high, width)
  }

  if maneuver.turn.outcome is not :completed { return :aborted }
  if maneuver.is_back_to_back() { return :back_to_back }
  if measurement is :unmeasured(_) { return :unmeasured }
  low = wind_speed.to_int(:floor).floor_div(width) * width
  :ranked(maneuver.turn.kind, low, low + width)
}

fn mean_wind_speed(run: [Sample]) -> WindSpeed {
  claim is_mean_wind_speed(result, run)

  hundredths = run.sum(sample => sample.wind_speed.units)
  WindSpeed.from_ratio(hundredths, 100 * run.size, :half_up) else panic("the run has samples")
}

fn Listing.new(log: [Sample], maneuver: Maneuver, width: BandWidth) -> Listing {
  measurement = losses.measure(log, maneuver)
  wind_speed = mean_wind_speed(maneuvers.lead_in(log, maneuver.start))
  Listing {
    section: section(maneuver, measurement, wind_speed, width),
    maneuver,
    measurement,
    wind_speed,
  }
}

pub fn Listing.loss(self) -> Loss? {
  if @measurement is :measured(loss) { loss } else { none }
}

// Puts each section's turns together, and those that are ranked in order of loss.
pub fn Listing.sort_key(self) -> (Int, Int, Int, Int, Meters) {
  match (@section, @measurement) {
    (:ranked(kind, low, high), :measured(loss)) => (0, Int(kind), low, high, loss.total())
    (:ranked(_, _, _), :unmeasured(_)) => panic("a ranked turn has a loss")
    (:aborted, _) => (1, 0, 0, 0, 0)
    (:back_to_back, _) => (2, 0, 0, 0, 0)
    (:unmeasured, _) => (3, 0, 0, 0, 0)
  }
}

// A listing for each of the log's maneuvers, in order of time. `pool.merge` sorts them.
pub fn classify(log: [Sample], width: BandWidth, min_recovery: Duration = 0s) -> List<Listing> {
  claim result.map(listing => listing.maneuver) == maneuvers.find(log, min_recovery)
  claim every maneuver in maneuvers.find(log, min_recovery) {
    any listing in result { listing.maneuver == maneuver }
  }

  claim every listing in result { listing.measurement == losses.measure(log, listing.maneuver) }

  // A turn fits just one of these, so every completed turn that has a figure is ranked.
  claim every listing in result {
    maneuver = listing.maneuver
    is_completed = maneuver.turn.outcome is :completed
    is_clean = is_completed and not maneuver.is_back_to_back()
    match listing.section {
      :ranked(_, _, _) => is_clean and listing.measurement is :measured(_)
      :unmeasured => is_clean and listing.measurement is :unmeasured(_)
      :back_to_back => is_completed and maneuver.is_back_to_back()
      :aborted => not is_completed
    }
  }

  // A turn is ranked with its own kind, in the band that holds the mean wind before it.
  claim every listing in result {
    if listing.section is :ranked(kind, low, high) {
      kind == listing.maneuver.turn.kind and is_band_of(listing.wind_speed, low, high, width)
    }
  }

  claim every listing in result {
    is_mean_wind_speed(listing.wind_speed, maneuvers.lead_in(log, listing.maneuver.start))
  }

  maneuvers.find(log, min_recovery).map(maneuver => Listing(log, maneuver, width))
}
