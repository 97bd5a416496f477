// Tells when two logs are exports of the same sailing, whose turns would count twice.
import ./compass { Bearing }
import ./pool { LoggedTurn }
import ./samples { Sample, Speed }

// The turns are in two logs, and begin swinging at samples with the same time and readings.
pub spec fn is_overlap(a: LoggedTurn, b: LoggedTurn) -> Bool {
  a.log_name != b.log_name
    and a.onset.time == b.onset.time
    and a.onset.heading == b.onset.heading
    and a.onset.speed == b.onset.speed
    and a.onset.wind_direction == b.onset.wind_direction
    and a.onset.wind_speed == b.onset.wind_speed
}

pub spec fn has_no_overlap(turns: [LoggedTurn]) -> Bool {
  every later in 0..turns.size {
    every earlier in 0..later { not is_overlap(turns[earlier], turns[later]) }
  }
}

// The stamp is left out, since two exports may write one time in different ways.
type Readings = (Moment, Bearing, Speed, Bearing, Speed)

fn readings(sample: Sample) -> Readings {
  (sample.time, sample.heading, sample.speed, sample.wind_direction, sample.wind_speed)
}

// The positions of one turn as two logs have it.
pub fn find(turns: [LoggedTurn]) -> (Size, Size)? {
  claim if result is some((earlier, later)) {
    earlier < later < turns.size and is_overlap(turns[earlier], turns[later])
  } else {
    has_no_overlap(turns)
  }

  var first_with = Map<Readings, Size>()
  for at, logged in turns {
    invariant every key, seen in first_with { seen < at and readings(turns[seen].onset) == key }
    invariant every earlier in 0..at {
      first_with.get(readings(turns[earlier].onset)) is some(seen)
        and turns[seen].log_name == turns[earlier].log_name
    }

    first = first_with.get_or_insert(readings(logged.onset), at)
    if turns[first].log_name != logged.log_name { return (first, at) }
  }

  none
}
