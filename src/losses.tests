import ./boat { Boat }

fn measurements(log: [Sample]) -> List<Measurement> {
  maneuvers.find(log).map(each => measure(log, each))
}

fn one_turn(take boat: Boat, turn: F64, dip: F64 = 4.0, lead_in_seconds: Int = 40) -> Boat {
  boat.sail(lead_in_seconds)
  boat.maneuver(turn, dip)
  boat.sail(30)
  boat
}

// By hand, in knot-seconds of 0.5144 m. Turning for 10 s at a mean 6 knots, and a mean cosine of
// 0.8985, makes 53.9 where 8 knots at 45° make 56.6. Recovering for 18 s, a mean 2.2 knots slow at
// 45°, loses 28.0.
const standard = Loss { entry: 0, turning: 1.4, recovery: 14.4 }

test "a tack or a gybe loses what it does by hand, on either tack and in any wind" {
  wind = each(0.0, 45.0, 180.0, 333.3)
  (angle, turn) = each((-45.0, 90.0), (45.0, -90.0), (135.0, 90.0), (-135.0, -90.0))
  boat = one_turn(Boat { wind, heading: wind + angle }, turn)

  expect measurements(boat.log) == [:measured(standard)]
}

test "a turn that keeps its speed gains ground" {
  // 8 knots for 10 s, at a mean cosine of 0.8985 and not 0.7071.
  expect measurements(one_turn(Boat {}, 90.0, dip: 0.0).log)
    == [:measured(Loss { entry: 0, turning: -7.9, recovery: 0 })]
}

test "slowing before the helm goes down is charged to the entry" {
  var boat = one_turn(Boat {}, 90.0)
  for at in 36..40 { boat.log[at].speed = 6 }

  expect measurements(boat.log) == [:measured(Loss { ..standard, entry: 2.9 })]
}

test "what the wind instruments read in the turn makes no difference" {
  var boat = one_turn(Boat {}, 90.0)
  for at in 41..50 { boat.log[at].wind_direction = 60 * degree }

  expect measurements(boat.log) == [:measured(standard)]
}

test "a vane that reads wide on each tack makes no difference" {
  var boat = one_turn(Boat {}, 90.0)
  for at in 0..boat.log.size {
    boat.log[at].wind_direction = compass.from_degrees(if at < 45 { 4.0 } else { -4.0 })
  }

  expect measurements(boat.log) == [:measured(standard)]
}

test "tacking on a header doesn't pass for good boat handling" {
  var boat = Boat { wind: 5.0 }
  boat.sail(40)
  boat.sail(10, turn: 90.0, gain: -4.0, shift: -10.0)
  boat.sail(20, gain: 4.0)
  boat.sail(30)

  expect measurements(boat.log) == [:measured(standard)]
}

test "uneven sampling is weighed by time" {
  boat = one_turn(Boat { hertz: 10 }, 90.0)
  thinned = boat.log.filter(sample => sample.time.seconds() < 55 or sample.time.ms() % 1000 == 0)

  expect measurements(thinned) == measurements(boat.log)
  expect measurements(thinned) is [:measured(loss)] and loss.total() == 15.7
}

// At one sample a second, the noise left in the mean wind scatters a figure by about a meter.
test "waves and noise scatter the figure a little, but don't bias it" {
  boat = one_turn(Boat { hertz: each(1, 10) }, 90.0)
  errors = List.filled_by(100, seed => {
    [:measured(loss)] = measurements(boat.log_at_sea(seed)) else panic("no figure with seed {seed}")
    loss.total() - standard.total()
  })

  expect errors.all(error => error.abs() < 4)
  expect errors.sum().div(100, :half_even).abs() < 0.5
}

test "a figure needs twenty steady seconds before the entry" {
  expect measurements(one_turn(Boat {}, 90.0, lead_in_seconds: 25).log) == [:measured(standard)]
  expect measurements(one_turn(Boat {}, 90.0, lead_in_seconds: each(0, 24)).log)
    == [:unmeasured(:unsteady)]

  var boat = Boat { speed: 4.0 }
  boat.sail(40, gain: 4.0)
  expect measurements(one_turn(boat, 90.0, lead_in_seconds: 0).log) == [:unmeasured(:unsteady)]
}

test "turns from or onto another leg get no figure" {
  expect measurements(one_turn(Boat { heading: 280.0 }, 125.0).log) == [:unmeasured(:reaching)]
  expect measurements(one_turn(Boat {}, 180.0).log) == [:unmeasured(:changed_course)]
}

test "an unfinished recovery gets no figure" {
  var boat = Boat {}
  boat.sail(40)
  boat.sail(10, turn: 90.0, gain: -4.0)
  boat.sail(10)
  expect measurements(boat.log) == [:unmeasured(:log_breaks_off)]
  expect measurements(one_turn(boat, -90.0, dip: 1.0, lead_in_seconds: 0).log)
    == [:unmeasured(:back_to_back), :unmeasured(:back_to_back)]

  boat.sail(100)
  expect measurements(boat.log) == [:unmeasured(:not_regained)]
}

type Tenths = Int where -1800 <= it <= 1800

test "a turn keeps its figure just if the wind shifts by 10° or less, from any direction" (
  wind: Bearing,
  shift: Tenths,
) {
  (angle, turn) = each((-45.0, 90.0), (45.0, -90.0), (135.0, 90.0), (-135.0, -90.0))
  var boat = one_turn(Boat { wind: F64(wind) / 1e6, heading: F64(wind) / 1e6 + angle }, turn)
  for at in 68..boat.log.size {  // The recovery ends at 68 seconds.
    boat.log[at].wind_direction = compass.bearing(wind + shift * degree / 10)
  }

  [measurement] = measurements(boat.log) else panic("it's one turn")
  expect (measurement is :measured(_)) == (shift.abs() <= 100)
}

test "any other reason for having no figure is given before a wind shift" {
  (heading, turn, dip, lead_in_seconds, seconds, reason) = each(
    (315.0, 90.0, 0.0, 40, 100, Obstacle.wind_shifted),
    (315.0, 90.0, 0.0, 20, 100, Obstacle.unsteady),
    (280.0, 125.0, 0.0, 40, 100, Obstacle.reaching),
    (315.0, 180.0, 0.0, 40, 100, Obstacle.changed_course),
    (315.0, 90.0, 4.0, 40, 100, Obstacle.not_regained),
    (315.0, 90.0, 4.0, 40, 10, Obstacle.log_breaks_off),
  )
  var boat = Boat { heading }
  boat.sail(lead_in_seconds)
  boat.sail(10, turn, gain: -dip, shift: 15.0)
  boat.sail(seconds)

  expect measurements(boat.log) == [:unmeasured(reason)]
}
