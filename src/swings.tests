import ./boat { Boat }

fn first_swing(boat: Boat) -> Swing? { (try next(boat.log, 0)).follow(boat.log, compass.circle) }

test "a swing runs from where the heading starts to change to where it stops" {
  hertz = each(1, 10)
  direction = each(Direction.all)
  var boat = Boat { hertz, heading: each(20.0, 180.0, 340.0) }
  boat.sail(30)
  boat.sail(9, turn: F64(90 * direction.sign))
  boat.sail(30)

  expect first_swing(boat)
    == Swing { direction, start: 30 * hertz, end: 39 * hertz, angle: 90 * degree }
}

test "a swing outlasts a hesitation, but not a rest" {
  (pause, end) = each((5, 15), (20, 5))
  var boat = Boat {}
  boat.sail(5, turn: 40.0)
  boat.sail(pause)
  boat.sail(5, turn: 40.0)
  boat.sail(5)

  expect first_swing(boat)?.end == end
}

test "a swing needs 15°, and 1° for each second" {
  (turn, is_found) = each((19.999, false), (20.0, true))
  var boat = Boat { heading: 350.0 }
  boat.sail(5, turn)
  boat.sail(5)

  expect (first_swing(boat) is not none) == is_found
}

test "a swing is cut once it exceeds its limit" {
  var boat = Boat {}
  boat.sail(100, turn: 1000.0)

  expect first_swing(boat)?.angle == 370 * degree
}

test "wandering, yawing across north and a new heading after a gap aren't swings" (seed: Int) {
  var boat = Boat { heading: 0.0, hertz: 5 }
  boat.sail(60)
  boat.sail(100, turn: 40.0)
  boat.now += 6s
  boat.heading += 90.0
  boat.sail(10)

  expect next(boat.log_at_sea(seed), 0) is none
}
