import ./boat { Boat }

test "a run reaches as far as it's asked to, but not over a gap or off the log" {
  var boat = Boat {}
  boat.sail(20)
  boat.now += 5s
  boat.sail(20)

  expect reach_back(boat.log, 15, 10s) == 5
  expect reach_back(boat.log, 5, 10s) == 0
  expect reach_back(boat.log, 25, 10s) == 20
  expect reach_ahead(boat.log, 5, 10s) == 15
  expect reach_ahead(boat.log, 15, 10s) == 19
  expect reach_ahead(boat.log, 35, 10s) == 39
}

test "five seconds between samples isn't a gap" {
  var boat = Boat {}
  boat.sail(1)
  boat.now += 4s
  boat.sail(1)

  expect not is_gap(boat.log[0], boat.log[1])
}
