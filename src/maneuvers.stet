// Divides each turn into entry, turning and recovery.
part maneuver_rules

import ./compass { Bearing }
import ./recoveries { Ending, Recovery, until }
import ./samples { Knots, Sample, has_no_gap, reach_ahead, reach_back }
import ./steady
import ./turns { Turn }

const entry_span = 5s

// The entry is the samples `start..turn.start`, the turning `turn.start..turn.end`, and the
// recovery `turn.end..end`. Each sample stands for the time until the next, so the one at `end`
// isn't included.
pub data Maneuver {
  turn: Turn,
  start: Size,
  end: Size,
  recovery: Recovery,
  full_speed: Knots,  // What the recovery is judged against.
  crowds_last: Bool,  // Whether it starts too soon after the last maneuver.
  wind_before: Bearing,
  wind_after: Bearing,
}

pub fn Maneuver.is_back_to_back(self) -> Bool { @crowds_last or @recovery is :cut_off }

// The direction to measure a maneuver along. Wind instruments can't be trusted during one. Giving
// both sides equal weight cancels a small shift, or a vane that reads differently on each tack,
// where each degree would otherwise be worth a meter or so.
pub fn Maneuver.wind(self) -> Bearing { compass.mean([@wind_before, @wind_after]) }

pub spec fn Maneuver.has_sample(self, at: Int) -> Bool { @start <= at < @end }

pub spec fn Maneuver.fits(self, log: [Sample]) -> Bool {
  @start <= @turn.start < @turn.end <= @end < log.size
}

// The sailing just before a maneuver that starts at `start`, steady or not.
pub fn lead_in(log: [Sample], start: Size) -> [Sample] {
  claim result.size <= start + 1 and result == log[start + 1 - result.size..=start]
  claim samples.reaches_back(log, start, 20s, start + 1 - result.size)

  log[reach_back(log, start, steady.span)..=start]
}

fn entry_start(log: [Sample], turn: Turn, last: Maneuver?) -> Size {
  start = reach_back(log, turn.start, entry_span)
  if last is some(earlier) { max(earlier.end, start) } else { start }
}

// Whether the `last` maneuver leaves no room for steady sailing and then a whole entry. The entry
// from `start` may have been shortened by that maneuver, or lengthened by uneven sampling.
fn crowds(log: [Sample], turn: Turn, start: Size, last: Maneuver?) -> Bool {
  earlier = last else return false
  entry_time = min(log[start].time, log[turn.start].time - entry_span)
  entry_time - log[earlier.end].time < steady.span
}

// In a series of turns, the speed before each may still be down from the one before.
fn speed_to_regain(log: [Sample], turn: Turn, start: Size, last: Maneuver?) -> Knots {
  own = samples.mean_speed(lead_in(log, start))
  earlier = last else return own
  is_series = crowds(log, turn, start, last)
    and earlier.turn.kind == turn.kind
    and samples.is_unbroken(log, earlier.end, turn.start)
  if is_series { max(own, earlier.full_speed) } else { own }
}

fn mean_wind_before(log: [Sample], start: Size) -> Bearing {
  samples.mean_wind_direction(lead_in(log, start))
}

fn mean_wind_after(log: [Sample], end: Size, next: Turn?) -> Bearing {
  samples.mean_wind_direction(log[end..=reach_ahead(until(log, next), end, steady.span)])
}

// Makes a maneuver from the samples between the end of the `last` one and the `next` turn.
fn divide(
  log: [Sample],
  turn: Turn,
  last: Maneuver?,
  next: Turn?,
  min_recovery: Duration,
) -> Maneuver {
  require turn.start < turn.end < log.size
  require if last is some(earlier) { earlier.end <= turn.start }
  require if next is some(later) { turn.end <= later.start < log.size }
  claim result.turn == turn and result.fits(log)
  claim if last is some(earlier) { earlier.end <= result.start }
  claim if next is some(later) { result.end <= later.start }
  claim has_no_gap(log, result.start, turn.start) and has_no_gap(log, turn.end, result.end)
  claim if samples.is_in_time_order(log) {
    result.has_right_phases(log, last, next, min_recovery) and result.yields_to(log, next)
  }

  claim if result.recovery is :regained {
    log[result.end].time - log[turn.end].time >= min_recovery
  }

  claim result.has_mean_winds(log, next) and result.has_right_full_speed(log, last)
  claim result.is_back_to_back()
    == (result.closely_follows(log, last) or result.is_cut_off(log, next))

  start = entry_start(log, turn, last)
  crowds_last = crowds(log, turn, start, last)
  full_speed = speed_to_regain(log, turn, start, last)
  wind_before = mean_wind_before(log, start)
  ending = recoveries.recover(log, turn, next, full_speed, wind_before, min_recovery)
  Maneuver {
    turn,
    start,
    end: ending.at,
    recovery: ending.reason,
    full_speed,
    crowds_last,
    wind_before,
    wind_after: mean_wind_after(log, ending.at, next),
  }
}

// A recovery that regains its speed in less than `min_recovery` runs on until that's up.
pub fn find(log: [Sample], min_recovery: Duration = 0s) -> List<Maneuver> {
  claim result.map(maneuver => maneuver.turn) == turns.find(log)
  claim every maneuver in result { maneuver.fits(log) }
  claim every maneuver in result { has_no_gap(log, maneuver.start, maneuver.end) }
  claim every maneuver in result {
    if maneuver.recovery is :regained {
      log[maneuver.end].time - log[maneuver.turn.end].time >= min_recovery
    }
  }

  // No sample belongs to two maneuvers.
  claim every a in 0..result.size {
    every b in 0..result.size {
      every at in 0..log.size {
        if result[a].has_sample(at) and result[b].has_sample(at) { a == b }
      }
    }
  }

  // Each begins and ends where it should, and has the right winds on either side of it.
  claim every index, maneuver in result {
    if samples.is_in_time_order(log) {
      maneuver.has_right_phases(
        log,
        result.get(index - 1),
        result.get(index + 1)?.turn,
        min_recovery,
      )
    }
  }

  claim every index, maneuver in result {
    maneuver.has_mean_winds(log, result.get(index + 1)?.turn)
  }

  // The speed to regain carries along a series of back-to-back turns.
  claim every index, maneuver in result {
    maneuver.has_right_full_speed(log, result.get(index - 1))
  }

  // A maneuver is back to back just when it's too close to the one before it or the one after.
  claim every index, maneuver in result {
    maneuver.is_back_to_back()
      == (maneuver.closely_follows(log, result.get(index - 1))
        or maneuver.is_cut_off(log, result.get(index + 1)?.turn))
  }

  // A turn that starts while the boat is still recovering cuts that recovery off.
  claim every index, maneuver in result {
    if samples.is_in_time_order(log) { maneuver.yields_to(log, result.get(index + 1)?.turn) }
  }

  // One that isn't back to back is clear of all the earlier ones.
  claim every later in result {
    every earlier in result {
      if samples.is_in_time_order(log)
          and earlier.start < later.start
          and later.closely_follows(log, earlier) {
        later.is_back_to_back()
      }
    }
  }

  found = turns.find(log)
  var maneuvers = List<Maneuver>()
  for index, turn in found {
    invariant every at in 0..index { maneuvers[at].turn == found[at] and maneuvers[at].fits(log) }

    // This is why no sample is in two maneuvers.
    invariant every later in 0..index {
      every earlier in 0..later { maneuvers[earlier].end <= maneuvers[later].start }
    }

    invariant every at in 0..index {
      maneuvers[at].is_back_to_back()
        == (maneuvers[at].closely_follows(log, maneuvers.get(at - 1))
          or maneuvers[at].is_cut_off(log, found.get(at + 1)))
    }

    invariant every at in 0..index {
      if samples.is_in_time_order(log) {
        maneuvers[at].has_right_phases(log, maneuvers.get(at - 1), found.get(at + 1), min_recovery)
          and maneuvers[at].yields_to(log, found.get(at + 1))
      }
    }

    invariant every at in 0..index { maneuvers[at].has_mean_winds(log, found.get(at + 1)) }

    // A recovery never runs into the next turn.
    invariant if 0 < index < found.size { maneuvers[index - 1].end <= found[index].start }

    maneuvers.push(divide(log, turn, maneuvers.last(), found.get(index + 1), min_recovery))
  }

  maneuvers
}
