// What the list has to say: its bands and its order, and which turns have a figure in it.
part of ranking

// Bands start at multiples of their width, so a wind is in just one.
spec fn is_band_of(wind_speed: WindSpeed, low: Int, high: Int, width: BandWidth) -> Bool {
  low * 10 <= wind_speed.units < high * 10 and high - low == width and low % width == 0
}

// `mean` is the run's mean wind speed, to the nearest tenth of a knot.
spec fn is_mean_wind_speed(mean: WindSpeed, run: [Sample]) -> Bool {
  hundredths = run.sum(sample => sample.wind_speed.units)
  (mean.units * 10 * run.size - hundredths).abs() <= 5 * run.size
}

// No turn is ranked above one in its band that lost less.
pub spec fn is_in_order_of_loss(listings: [Listing]) -> Bool {
  every lower in 0..listings.size {
    every upper in 0..lower {
      if listings[upper].section is :ranked(_, _, _)
          and listings[upper].section == listings[lower].section
          and listings[upper].measurement is :measured(better)
          and listings[lower].measurement is :measured(worse) {
        better.total() <= worse.total()
      }
    }
  }
}

// The report starts a new table, ranked from 1 again, wherever the section changes.
pub spec fn keeps_sections_together(listings: [Listing]) -> Bool {
  every lower in 0..listings.size {
    every upper in 0..lower {
      if listings[upper].section == listings[lower].section {
        every at in upper..lower { listings[at].section == listings[lower].section }
      }
    }
  }
}

pub proof fn a_figure_is_measured_against_steady_sailing(
  log: [Sample],
  width: BandWidth,
  min_recovery: Duration,
) {
  claim every listing in classify(log, width, min_recovery) {
    if listing.measurement is :measured(_) {
      steady.is_settled(maneuvers.lead_in(log, listing.maneuver.start))
    }
  }

  // A loss is the progress along the wind that steady sailing would have made, less the boat's.
  claim every listing in classify(log, width, min_recovery) {
    if listing.measurement is :measured(loss) { loss.is_shortfall_of(log, listing.maneuver) }
  }
}

pub proof fn a_figure_has_its_whole_recovery(
  log: [Sample],
  width: BandWidth,
  min_recovery: Duration,
) {
  // No turn has a figure with a recovery that's shorter than was asked for.
  claim every listing in classify(log, width, min_recovery) {
    maneuver = listing.maneuver
    if listing.measurement is :measured(_) {
      log[maneuver.end].time - log[maneuver.turn.end].time >= min_recovery
    }
  }
}

pub proof fn a_turn_soon_after_another_has_no_figure(
  log: [Sample],
  width: BandWidth,
  min_recovery: Duration,
) {
  // A turn within 25 seconds of the end of any earlier maneuver has no figure, and isn't ranked.
  claim every later in classify(log, width, min_recovery) {
    every earlier in classify(log, width, min_recovery) {
      if samples.is_in_time_order(log)
          and earlier.maneuver.start < later.maneuver.start
          and later.maneuver.closely_follows(log, earlier.maneuver) {
        later.measurement is :unmeasured(_) and later.section is :back_to_back | :aborted
      }
    }
  }
}

pub proof fn no_yaw_is_listed(log: [Sample], width: BandWidth, min_recovery: Duration) {
  // No aborted gybe is listed with an angle under 25°.
  claim every listing in classify(log, width, min_recovery) {
    not listing.maneuver.turn.is_small_aborted_gybe(log)
  }

  // No completed gybe under 40° is listed unless its mean heading changed by 15°.
  claim every listing in classify(log, width, min_recovery) {
    turn = listing.maneuver.turn
    if turn.is_narrow_gybe(log) { turn.changes_course(log) }
  }
}

pub proof fn nothing_is_measured_across_a_gap(
  log: [Sample],
  width: BandWidth,
  min_recovery: Duration,
) {
  // There's no gap in a maneuver, or in the sailing before it that it's compared with.
  claim every listing in classify(log, width, min_recovery) {
    maneuver = listing.maneuver
    first = maneuver.start + 1 - maneuvers.lead_in(log, maneuver.start).size
    samples.has_no_gap(log, first, maneuver.end)
  }
}

// A turn has a figure if it's clear of the one before, follows steady sailing upwind or downwind,
// has its speed back `at` some sample, stays on its leg until `min_recovery` is up, and the wind
// has shifted by 10° at most. If it was completed, it's ranked.
pub proof fn a_good_turn_is_measured(
  log: [Sample],
  width: BandWidth,
  min_recovery: Duration,
  index: Size,
  at: Size,
) {
  require samples.is_in_time_order(log)

  spec found = maneuvers.find(log, min_recovery)

  require index < found.size

  spec maneuver = found[index]
  spec before = maneuvers.lead_in(log, maneuver.start)
  spec heading = samples.mean_heading(before)
  spec wind = samples.mean_wind_direction(before)
  spec until_next = recoveries.until(log, found.get(index + 1)?.turn)
  spec after = log[maneuver.end..=samples.reach_ahead(until_next, maneuver.end, 20s)]
  spec time_up = samples.reach_ahead(until_next, maneuver.turn.end, min_recovery)

  require not maneuver.closely_follows(log, found.get(index - 1))
  require steady.is_steady_about(before, heading, wind)
  require apart(heading, maneuver.turn.kind.mark(wind)) <= 70 * degree
  require recoveries.recovers_at(until_next, maneuver.turn, at, samples.mean_speed(before), wind)
  require log[time_up].time - log[maneuver.turn.end].time >= min_recovery
  require every each in maneuver.turn.end..=time_up {
    apart(log[each].heading, maneuver.turn.kind.mark(wind)) <= 90 * degree
  }

  require apart(wind, samples.mean_wind_direction(after)) <= 10 * degree

  claim if classify(log, width, min_recovery) returns listings {
    any listing in listings {
      listing.maneuver == maneuver
        and listing.measurement is :measured(_)
        and if maneuver.turn.outcome is :completed { listing.section is :ranked(_, _, _) }
    }
  }

  prove maneuver.has_right_phases(
    log,
    found.get(index - 1),
    found.get(index + 1)?.turn,
    min_recovery,
  )
  prove maneuver.recovery is :regained
  prove not maneuver.is_back_to_back()
}

// A turn has no figure or rank if the mean winds before and after it are over 10° apart.
pub proof fn a_wind_shift_leaves_no_figure(
  log: [Sample],
  width: BandWidth,
  min_recovery: Duration,
  index: Size,
) {
  spec found = maneuvers.find(log, min_recovery)

  require index < found.size

  spec maneuver = found[index]
  spec until_next = recoveries.until(log, found.get(index + 1)?.turn)
  spec before = maneuvers.lead_in(log, maneuver.start)
  spec after = log[maneuver.end..=samples.reach_ahead(until_next, maneuver.end, 20s)]

  require apart(samples.mean_wind_direction(before), samples.mean_wind_direction(after))
    > 10 * degree

  claim every listing in classify(log, width, min_recovery) {
    if listing.maneuver == maneuver {
      listing.measurement is :unmeasured(_) and listing.section is not :ranked(_, _, _)
    }
  }
}

// Neither turn has a figure or a rank when one cuts off the other's recovery.
pub proof fn a_cut_off_recovery_leaves_no_figures(
  log: [Sample],
  width: BandWidth,
  min_recovery: Duration,
  index: Size,
) {
  require samples.is_in_time_order(log)

  spec found = maneuvers.find(log, min_recovery)

  require index + 1 < found.size and found[index].is_cut_off(log, found[index + 1].turn)

  claim every listing in classify(log, width, min_recovery) {
    if listing.maneuver == found[index] or listing.maneuver == found[index + 1] {
      listing.measurement is :unmeasured(_) and listing.section is :back_to_back | :aborted
    }
  }
}
