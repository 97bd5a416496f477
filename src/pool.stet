// Puts several logs' turns in one list. Each log is analyzed alone, and only what the reports need
// is kept, so that its samples needn't be held while the next is read.
import ./compass { degree }
import ./maneuvers { Maneuver }
import ./ranking { BandWidth, Listing }
import ./samples { Knots, Sample }

// What helps a coach to see why one maneuver cost more than another.
pub data Figures {
  speed_before: Knots,
  lowest_speed: Knots,
  degrees: Int,
  entry: Duration,
  turning: Duration,
  recovery: Duration,
}

fn Figures.new(log: [Sample], maneuver: Maneuver) -> Figures {
  turn = maneuver.turn
  speeds = log[maneuver.start..=maneuver.end].map(sample => sample.speed)
  Figures {
    speed_before: samples.mean_speed(maneuvers.lead_in(log, maneuver.start)),
    lowest_speed: speeds.min() else panic("a maneuver has samples"),
    degrees: (turn.angle(log) + degree / 2) / degree,
    entry: samples.duration(log[maneuver.start..=turn.start]),
    turning: samples.duration(log[turn.start..=turn.end]),
    recovery: samples.duration(log[turn.end..=maneuver.end]),
  }
}

// `onset` is the sample at which the heading began to swing.
pub data LoggedTurn { log_name: Text, onset: Sample, listing: Listing, figures: Figures }

fn LoggedTurn.new(log_name: Str, log: [Sample], listing: Listing) -> LoggedTurn {
  maneuver = listing.maneuver
  LoggedTurn { log_name, onset: log[maneuver.turn.start], listing, figures: Figures(log, maneuver) }
}

// One log's turns, in order of time.
pub type Analysis {
  pub readonly name: Text,
  pub readonly sample_count: Size,
  pub readonly turns: List<LoggedTurn>,
}

pub fn analyze(
  name: Str,
  log: [Sample],
  width: BandWidth,
  min_recovery: Duration = 0s,
) -> Analysis {
  claim result.turns.map(logged => logged.listing) == ranking.classify(log, width, min_recovery)
  claim result.name == name and result.sample_count == log.size
  claim every logged in result.turns {
    maneuver = logged.listing.maneuver
    logged.log_name == name
      and logged.onset == log[maneuver.turn.start]
      and logged.figures == Figures(log, maneuver)
  }

  claim every logged in result.turns {
    if logged.listing.measurement is :measured(_) { logged.figures.recovery >= min_recovery }
  }

  turns = ranking.classify(log, width, min_recovery).map(listing => LoggedTurn(name, log, listing))
  Analysis { name, sample_count: log.size, turns }
}

// Ranks all the turns together. Those that aren't ranked, or that tie, stay in the order of their
// logs, and then of time.
pub fn merge(analyses: [Analysis]) -> List<LoggedTurn> {
  // Each turn is listed once, with the figures and the section that it has in its own log.
  claim is_permutation(result, analyses.flat_map(analysis => analysis.turns))
  claim ranking.is_in_order_of_loss(result.map(logged => logged.listing))
  claim ranking.keeps_sections_together(result.map(logged => logged.listing))

  analyses.flat_map(analysis => analysis.turns).sorted_by(logged => logged.listing.sort_key())
}
