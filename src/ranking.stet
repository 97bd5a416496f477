// Decides where in the list each maneuver goes.
import ./losses { Meters, Verdict }
import ./maneuvers { Maneuver }
import ./samples { Knots, Sample }
import ./steady
import ./turns { Kind }

// The width of a band of wind strength, in knots.
pub type BandWidth = Int where 1 <= it <= 200

// The wind is rounded before it's banded, so that a turn never shows a wind outside its band.
pub type WindSpeed = Decimal(1)

// A band runs from `low` knots up to, but not including, `high`.
pub type Section = ranked(kind: Kind, low: Int, high: Int) | aborted | back_to_back | unmeasured

pub data Listing { section: Section, maneuver: Maneuver, verdict: Verdict, wind_speed: WindSpeed }

fn section(
  maneuver: Maneuver,
  verdict: Verdict,
  wind_speed: WindSpeed,
  width: BandWidth,
) -> Section {
  claim (result is :ranked(_, _, _))
    == (maneuver.turn.outcome is :completed
      and not maneuver.is_back_to_back
      and verdict is :measured(_))
  claim if result is :ranked(kind, low, high) {
    kind == maneuver.turn.kind and low * 10 <= wind_speed.units < high * 10 and high - low == width
  }

  if maneuver.turn.outcome is not :completed { return :aborted }
  if maneuver.is_back_to_back { return :back_to_back }
  if verdict is :unmeasured(_) { return :unmeasured }
  low = wind_speed.to_int(:floor).floor_div(width) * width
  :ranked(maneuver.turn.kind, low, low + width)
}

fn Listing.new(log: [Sample], maneuver: Maneuver, width: BandWidth) -> Listing {
  verdict = losses.measure(log, maneuver)
  mean_wind = samples.mean_wind_speed(maneuvers.lead_in(log, maneuver.start))
  wind_speed = WindSpeed.from_decimal(mean_wind, :half_up) else panic("rounding can't overflow")
  Listing { section: section(maneuver, verdict, wind_speed, width), maneuver, verdict, wind_speed }
}

fn Listing.sort_key(self) -> (Int, Int, Int, Meters) {
  match (@section, @verdict) {
    (:ranked(kind, low, _), :measured(loss)) => (0, Int(kind), low, loss.total())
    (:ranked(_, _, _), :unmeasured(_)) => panic("a ranked turn has a loss")
    (:aborted, _) => (1, 0, 0, 0)
    (:back_to_back, _) => (2, 0, 0, 0)
    (:unmeasured, _) => (3, 0, 0, 0)
  }
}

// Puts each section's turns together. Those that aren't ranked, or that tie, keep their order.
fn arrange(listings: [Listing]) -> List<Listing> {
  claim is_permutation(result, listings)

  // No turn is ranked above one in its band that lost less.
  claim every lower in 0..result.size {
    every upper in 0..lower {
      if result[upper].section is :ranked(_, _, _)
          and result[upper].section == result[lower].section
          and result[upper].verdict is :measured(better)
          and result[lower].verdict is :measured(worse) {
        better.total() <= worse.total()
      }
    }
  }

  listings.sorted_by(listing => listing.sort_key())
}

pub fn rank(log: [Sample], width: BandWidth) -> List<Listing> {
  claim is_permutation(result.map(listing => listing.maneuver), maneuvers.find(log))
  claim every listing in result {
    if listing.section is :ranked(_, _, _) {
      listing.maneuver.turn.outcome is :completed and not listing.maneuver.is_back_to_back
    }
  }

  claim every listing in result {
    if listing.verdict is :measured(_) {
      steady.is_settled(maneuvers.lead_in(log, listing.maneuver.start))
    }
  }

  // There's no gap in a maneuver, or in the sailing before it that it's compared with.
  claim every listing in result {
    maneuver = listing.maneuver
    first = maneuver.start + 1 - maneuvers.lead_in(log, maneuver.start).size
    samples.has_no_gap(log, first, maneuver.end)
  }

  found = maneuvers.find(log)
  listings = found.map(maneuver => Listing(log, maneuver, width))
  prove listings.map(listing => listing.maneuver) == found
  arrange(listings)
}
