import ./boat { Boat }
import ./turns

const glitches: List<List<F64>> = [[180.0], [250.0, 110.0], [45.0]]

fn expect_removed(glitch: [F64], hertz: Int) {
  var boat = Boat { heading: 359.0, wind: 45.0, hertz }
  boat.sail(30)
  boat.heading = 1.0
  boat.sail(30)
  for at, heading in glitch {
    boat.log[30 * hertz + at].heading = compass.from_degrees(heading)
  }

  kept = remove(boat.log)
  expect kept.size == boat.log.size - glitch.size
  expect turns.find(kept).is_empty()
}

test "a stray heading, or one averaged across north, is removed" {
  for glitch in glitches { expect_removed(glitch, hertz: 1) }
}

test "headings interpolated the long way round north are removed" {
  expect_removed(List.filled_by(9, step => 359.0 - 35.8 * F64(step + 1)), hertz: 10)
}

fn slow_log(headings: [F64], interval: Duration) -> List<Sample> {
  var boat = Boat { wind: 315.0 }
  for heading in headings {
    boat.heading = heading
    boat.sail(1)
    boat.now += interval - 1s
  }

  boat.log
}

test "a heading averaged across north is removed from a slow log too" {
  (before, after) = each((359.0, 1.0), (1.0, 359.0))
  kept = remove(slow_log([before, before, each(72.0, 180.0, 288.0), after, after], each(3s, 5s)))

  expect turns.find(kept).is_empty()
  expect kept.size == 4
}

test "headings averaged across north make no turn, in a run or at either end of the log" {
  logs: List<List<F64>> = [
    [359.0, 359.0, 269.5, 180.0, 90.5, 1.0, 1.0],
    [180.0, 1.0, 1.0],
    [1.0, 1.0, 180.0],
  ]
  for headings in logs { expect turns.find(remove(slow_log(headings, 1s))).is_empty() }
}

// What a logger writes if it takes the plain mean of each `window` of headings.
fn averaged(log: [Sample], window: Int) -> List<Sample> {
  List.filled_by(log.size - window, at => Sample {
    ..log[at],
    heading: log[at..at + window].sum(sample => sample.heading) / window,
  })
}

type Hertz = Int where 1 <= it <= 20
type Tenths = Int where 10 <= it <= 80
type Wind = Int where 0 <= it < 360

test "passing north is no turn, however the logger averages it and wherever the log is cut" (
  hertz: Hertz,
  tenths: Tenths,
  wind: Wind,
  goes_right: Bool,
  position: u16,
) {
  side = if goes_right { 1.0 } else { -1.0 }
  var boat = Boat { heading: -side, wind: F64(wind), hertz }
  boat.sail(10)
  boat.heading = side
  boat.sail(10)
  var log = averaged(boat.log, tenths * hertz / 10)
  expect turns.find(remove(log)).is_empty()

  cut = Int(position) % log.size
  expect turns.find(remove(log[..cut])).is_empty()
  expect turns.find(remove(log[cut..])).is_empty()

  for at in cut..log.size { log[at].time += 10s }
  expect turns.find(remove(log)).is_empty()
}

test "the tail of a spin is dropped after a gap" {
  var boat = Boat { heading: 1.0, hertz: 20 }
  boat.sail(10)
  boat.heading = 359.0
  boat.sail(10)
  var log = averaged(boat.log, 74)
  for at in 149..log.size { log[at].time += 10s }

  expect turns.find(remove(log)).is_empty()
}

test "a tack through north is still one tack if the logger averages it" (hertz: Hertz) {
  side = each(1.0, -1.0)
  var boat = Boat { heading: -side * 44.5, hertz }
  boat.sail(20)
  boat.maneuver(side * 90.0)

  expect turns.find(remove(averaged(boat.log, each(1..5) * hertz)))
    is [turns.Turn { kind: :tack, outcome: :completed, .. }]
}

test "a slow log keeps a luff that only one sample saw, and headings between gaps" {
  for log in [slow_log([1.0, 320.0, 2.0], 5s), slow_log([359.0, 180.0, 1.0], 6s)] {
    expect remove(log) == log
  }
}

test "a spike beside the first or the last row doesn't take that row with it" {
  kept = remove(slow_log([100.0, 0.0, 100.0, 100.0, 0.0, 100.0], 1s))

  expect kept.map(sample => sample.heading / degree) == [100, 100, 100, 100]
}

test "a foiler's tack is kept" {
  var boat = Boat {}
  boat.sail(10)
  boat.sail(2, turn: 100.0)
  boat.sail(2, turn: -10.0)
  boat.sail(10)

  expect remove(boat.log) == boat.log
}

test "two quick penalty circles are kept, even from north to north" (seed: Int) {
  var boat = Boat { heading: each(0.0, 315.0), hertz: each(1, 10) }
  boat.sail(10)
  boat.sail(22, turn: each(720.0, -720.0))
  boat.sail(10)

  expect remove(boat.log_at_sea(seed)) == boat.log_at_sea(seed)
}
