import ./boat { Boat, knots }

test "twenty seconds on one course are steady, even in waves and due north" (seed: Int) {
  var boat = Boat { heading: each(0.0, 315.0), hertz: each(1, 10) }
  boat.sail(21)

  expect is_steady(boat.log)
  expect is_steady(boat.log_at_sea(seed))
}

test "less than twenty seconds isn't enough" {
  var boat = Boat {}
  boat.sail(each(0, 1, 20))

  expect not is_steady(boat.log)
}

test "turning, speeding up, slowing down or a large shift isn't steady" {
  (turn, gain, shift) = each((25.0, 0.0, 0.0), (0.0, 1.0, 0.0), (0.0, -1.0, 0.0), (0.0, 0.0, 50.0))
  var boat = Boat {}
  boat.sail(21, turn, gain, shift)

  expect not is_steady(boat.log)
}

test "the limits on heading, wind and speed" {
  // One sample in 21 draws the mean a little toward itself.
  (yaw, flutter, speed, expected) =
    each((10.4, 20.9, 6.0, true), (10.6, 0.0, 8.0, false), (0.0, 21.1, 8.0, false))
  var boat = Boat {}
  boat.sail(21)
  boat.log[10].heading = compass.from_degrees(315.0 + yaw)
  boat.log[10].wind_direction = compass.from_degrees(flutter)
  boat.log[10].speed = knots(speed)

  expect is_steady(boat.log) == expected
}

test "a deep dip in speed isn't steady" {
  var boat = Boat {}
  boat.sail(21)
  boat.log[10].speed = 5.99

  expect not is_steady(boat.log)
}

test "drifting isn't sailing" {
  var boat = Boat { speed: 0.9 }
  boat.sail(21)

  expect not is_steady(boat.log)
}

test "a gap could hide anything" {
  var boat = Boat {}
  boat.sail(10)
  boat.now += 5s
  boat.sail(10)

  expect not is_steady(boat.log)
}
