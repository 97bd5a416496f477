import ./boat { Boat }
import ./turns

const glitches: List<List<F64>> = [[180.0], [250.0, 110.0], [45.0]]

fn expect_removed(glitch: [F64], hertz: Int) {
  var boat = Boat { heading: 359.0, wind: 45.0, hertz }
  boat.sail(30)
  boat.heading = 1.0
  boat.sail(30)
  for at, heading in glitch {
    boat.log[30 * hertz + at].heading = compass.from_degrees(heading)
  }

  kept = remove(boat.log)
  expect kept.size == boat.log.size - glitch.size
  expect turns.find(kept).is_empty()
}

test "a stray heading, or one averaged across north, is removed" {
  for glitch in glitches { expect_removed(glitch, hertz: 1) }
}

test "headings interpolated the long way round north are removed" {
  expect_removed(List.filled_by(9, step => 359.0 - 35.8 * F64(step + 1)), hertz: 10)
}

test "a foiler's tack is kept" {
  var boat = Boat {}
  boat.sail(10)
  boat.sail(2, turn: 100.0)
  boat.sail(2, turn: -10.0)
  boat.sail(10)

  expect remove(boat.log) == boat.log
}
