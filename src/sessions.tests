// Tries the whole analysis on generated sessions, most of which no sane crew would sail.
import ./boat { Boat, track }
import ./compass { degree }
import ./jumps
import ./log_file
import ./maneuvers { Maneuver }
import ./pool
import ./ranking
import ./recoveries { Recovery }
import ./report
import ./samples { Sample }
import ./spikes

type Seconds = Int where 1 <= it <= 40
type Degrees = Int where -200 <= it <= 200
type Pace = Int where 0 <= it <= 50
type RecoverySeconds = Int where 0 <= it <= 90

type Step =
  | hold(Seconds)
  | steer(Seconds, Degrees)
  | shift(Seconds, Degrees)
  | reach_speed(Seconds, Pace)
  | cross_wind
  | silence(Seconds)

fn sail(steps: [Step]) -> Boat {
  var boat = Boat { heading: 315.5 }
  for step in steps {
    match step {
      :hold(seconds) => boat.sail(seconds)
      :steer(seconds, degrees) => boat.sail(seconds, turn: F64(degrees))
      :shift(seconds, degrees) => boat.sail(seconds, shift: F64(degrees))
      :reach_speed(seconds, knots) => boat.sail(seconds, gain: F64(knots) - boat.speed)
      :cross_wind => {
        to_wind =
          compass.rotation(compass.from_degrees(boat.heading), compass.from_degrees(boat.wind))
        boat.sail(30)
        boat.maneuver(
          F64(compass.rotation(0, compass.bearing(2 * to_wind)) / degree),
          dip: boat.speed / 2.0,
        )
      }
      :silence(seconds) => boat.now += 1s * seconds
    }
  }

  boat
}

fn report_of(log: [Sample]) -> Text {
  analysis = pool.analyze("-", log, 5)
  report.text([analysis], pool.merge([analysis]))
}

// The samples of a log that's rightly refused are reported too, since they're the wildest.
fn expect_reported(steps: [Step]) {
  boat = sail(steps)
  log = log_file.parse(boat.csv()).samples catch log_file.Problem.false_headings(_) {
    kept = spikes.remove(boat.log)
    expect jumps.first_burst(kept) is not none
    kept
  }

  expect report_of(log).count("°") == maneuvers.find(log).size
}

test "any session is reported, with a row for each turn, or refused for its jumps" (
  steps: List<Step>,
) {
  expect_reported(steps)
}

test "a session that swerves 121° in a second three times is refused" {
  steps: List<Step> = [:steer(1, 121), :cross_wind, :steer(1, -121), :steer(1, -121), :cross_wind]

  expect log_file.parse(sail(steps).csv()) fails log_file.Problem.false_headings("1")
  expect_reported(steps)
}

test "it makes no difference where north is" (steps: List<Step>, offset: Degrees) {
  log = sail(steps).log
  rotated = log.map(sample => Sample {
    ..sample,
    heading: compass.bearing(sample.heading + offset * degree),
    wind_direction: compass.bearing(sample.wind_direction + offset * degree),
  })

  expect report_of(rotated) == report_of(log)
}

// The report's rows, without their places in the ranking.
fn rows(log: [Sample]) -> List<Text> {
  analysis = pool.analyze("-", log, 5)
  analysis.turns.map(logged => report.spreadsheet([analysis], [logged])).sorted()
}

test "what's on one side of a gap makes no difference to the other" (
  steps: List<Step>,
  position: u16,
) {
  var log = sail([Step.cross_wind] + steps).log
  cut = Int(position) % log.size
  for at in cut..log.size { log[at].time += 25s }

  expect rows(log) == (rows(log[..cut]) + rows(log[cut..])).sorted()
}

type Years = Int where 1 <= it <= 17_000

test "a gap of many years is no different from one of a minute" (years: Years, position: u16) {
  boat = sail([:cross_wind, :cross_wind, :hold(10)])
  var brief = copy boat.log, long = copy boat.log
  for at in Int(position) % boat.log.size..boat.log.size {
    brief[at].time += 1m
    long[at].time += 24h * 365 * years
  }

  expect rows(spikes.remove(long)) == rows(spikes.remove(brief))
}

test "the shortest gap costs a turn its figure, from the steady sailing to the end of the recovery" {
  // The turn is from 30 to 40 seconds, and the speed is back at 58 and has been held by 63.
  whole = sail([:cross_wind, :hold(30)]).log
  for cut in 1..whole.size {
    var log = copy whole
    for at in cut..log.size { log[at].time += 4s + 1us }

    has_figure = ranking.classify(log, 5).any(listing => listing.measurement is :measured(_))
    expect has_figure == (cut <= 5 or cut > 63)
  }
}

fn expect_ghost_leads(log: [Sample], min_recovery: Duration) {
  positions = track(log)
  listings = ranking.classify(log, 5, min_recovery)
  expect listings.count(listing => listing.measurement is :measured(_)) >= 2
  for listing in listings {
    :measured(loss) = listing.measurement else continue
    maneuver = listing.maneuver
    began = log[maneuver.start].time
    first = log.find_last_where(sample => sample.time <= began - 20s) else panic("no lead-in")
    (earlier, start, end) = (positions[first], positions[maneuver.start], positions[maneuver.end])
    scale =
      (log[maneuver.end].time - began).float_seconds() / (began - log[first].time).float_seconds()
    east = start.0 + (start.0 - earlier.0) * scale - end.0
    north = start.1 + (start.1 - earlier.1) * scale - end.1
    wind = (F64(maneuver.wind()) / 1e6).to_radians()
    upwind = east * wind.sin() + north * wind.cos()
    lead = if maneuver.turn.kind is :tack { upwind } else { -upwind }
    expect (F64(loss.total()) - lead).abs() < 0.06

    // The sailing that the ghost copies is no part of another maneuver.
    expect not listings.any(other => first < other.maneuver.end <= maneuver.start)
  }
}

test "a loss is the lead of a ghost boat that sailed on" (steps: List<Step>, seed: Int) {
  // Few generated turns can be measured, so each session begins with two that can.
  warm_up: List<Step> = [:cross_wind, :hold(20), :cross_wind, :hold(20), :silence(40)]

  expect_ghost_leads(sail(warm_up + steps).log_at_sea(seed), 0s)
}

test "a loss over a longer recovery is the lead of a ghost boat too" (
  steps: List<Step>,
  seed: Int,
  seconds: RecoverySeconds,
) {
  long_leg: List<Step> = [:cross_wind, :hold(40), :hold(40), :silence(40)]

  expect_ghost_leads(sail(long_leg + long_leg + steps).log_at_sea(seed), 1s * seconds)
}

// A plain model of added time, which goes on a sample at a time from the usual end of a recovery.
fn run_on(
  log: [Sample],
  usual: Maneuver,
  next_start: Size?,
  min_recovery: Duration,
) -> (Size, Recovery) {
  if usual.recovery is not :regained { return (usual.end, usual.recovery) }
  var end = usual.end
  while log[end].time - log[usual.turn.end].time < min_recovery {
    if end == next_start { return (end, :cut_off) }
    if end + 1 == log.size or log[end + 1].time - log[end].time > 5s {
      return (end, :log_breaks_off)
    }

    end += 1
    past_beam = compass.rotation(usual.wind_before, log[end].heading).abs() - 90 * degree
    is_on_new_leg = if usual.turn.kind is :tack { past_beam > 0 } else { past_beam < 0 }
    if is_on_new_leg { return (end, :changed_course) }
  }

  (end, :regained)
}

test "longer recoveries follow the same turns, and end where a plain model's do" (
  steps: List<Step>,
  seconds: RecoverySeconds,
) {
  var boat = sail([Step.cross_wind, Step.hold(10)] + steps)
  boat.thin(each(1, 4))
  log = boat.log
  usual = maneuvers.find(log)
  longer = maneuvers.find(log, 1s * seconds)

  expect longer.map(maneuver => maneuver.turn) == usual.map(maneuver => maneuver.turn)
  for index, maneuver in longer {
    if maneuver.start != usual[index].start {
      // The maneuver before reaches its entry, so it has another speed to regain.
      expect max(maneuver.start, usual[index].start)
        == max(longer[index - 1].end, usual[index - 1].end)
    } else if maneuver.full_speed != usual[index].full_speed {
      // Added time has made it part of a series, so it has another speed to regain.
      last_end = max(longer[index - 1].end, usual[index - 1].end)
      expect log[maneuver.turn.start].time - log[last_end].time < 25s
        or log[maneuver.start].time - log[last_end].time < 20s
    } else {
      expect (maneuver.end, maneuver.recovery)
        == run_on(log, usual[index], usual.get(index + 1)?.turn.start, 1s * seconds)
    }
  }
}

test "a damaged log is refused or analyzed, and never crashes" (position: u16, new_byte: u8?) {
  var input = sail([:cross_wind, :hold(10)]).csv().into_bytes()
  index = Int(position) % input.size
  if new_byte is some(byte) { input[index] = byte } else { input.truncate(index) }

  contents = log_file.parse(input.utf8_lossy()) catch _ { return }
  expect report_of(contents.samples).contains("sample")
}
