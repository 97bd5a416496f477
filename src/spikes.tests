import ./boat { Boat }
import ./turns

const glitches: List<List<F64>> = [[180.0], [250.0, 110.0], [45.0]]

fn expect_removed(glitch: [F64], hertz: Int) {
  var boat = Boat { heading: 359.0, wind: 45.0, hertz }
  boat.sail(30)
  boat.heading = 1.0
  boat.sail(30)
  for at, heading in glitch {
    boat.log[30 * hertz + at].heading = compass.from_degrees(heading)
  }

  kept = remove(boat.log)
  expect kept.size == boat.log.size - glitch.size
  expect turns.find(kept).is_empty()
}

test "a stray heading, or one averaged across north, is removed" {
  for glitch in glitches { expect_removed(glitch, hertz: 1) }
}

test "headings interpolated the long way round north are removed" {
  expect_removed(List.filled_by(9, step => 359.0 - 35.8 * F64(step + 1)), hertz: 10)
}

fn slow_log(headings: [F64], interval: Duration) -> List<Sample> {
  var boat = Boat { wind: 315.0 }
  for heading in headings {
    boat.heading = heading
    boat.sail(1)
    boat.now += interval - 1s
  }

  boat.log
}

test "a heading averaged across north is removed from a slow log too" {
  (before, after) = each((359.0, 1.0), (1.0, 359.0))
  kept = remove(slow_log([before, before, each(72.0, 180.0, 288.0), after, after], each(3s, 5s)))

  expect turns.find(kept).is_empty()
  expect kept.size == 4
}

test "headings averaged across north make no turn, in a run or at either end of the log" {
  logs: List<List<F64>> = [
    [359.0, 359.0, 269.5, 180.0, 90.5, 1.0, 1.0],
    [180.0, 1.0, 1.0],
    [1.0, 1.0, 180.0],
  ]
  for headings in logs { expect turns.find(remove(slow_log(headings, 1s))).is_empty() }
}

test "a slow log keeps a luff that only one sample saw, and headings between gaps" {
  for log in [slow_log([1.0, 320.0, 2.0], 5s), slow_log([359.0, 180.0, 1.0], 6s)] {
    expect remove(log) == log
  }
}

test "a foiler's tack is kept" {
  var boat = Boat {}
  boat.sail(10)
  boat.sail(2, turn: 100.0)
  boat.sail(2, turn: -10.0)
  boat.sail(10)

  expect remove(boat.log) == boat.log
}
