import ./boat { Boat }

// A log whose heading steps by `angle`, or back again, at each of these seconds.
fn stepping(seconds: [Int], angle: F64 = 150.0, heading: F64 = 0.0) -> List<Sample> {
  var boat = Boat {}
  for second in 0..700 {
    boat.heading = heading + angle * F64(seconds.count(step => step <= second) % 2)
    boat.sail(1)
  }

  boat.log
}

test "a jump is over 120°, the short way round" {
  heading = each(0.0, 300.0)
  expect first_burst(stepping([10, 20, 30], each(120.0, -120.0, 358.0), heading)) is none
  expect first_burst(stepping([10, 20, 30], each(120.1, -120.1, 180.0), heading)) == 10
}

test "a burst is three jumps in up to 300 seconds, and the earliest is found" {
  expect first_burst(stepping([10, 20])) is none
  expect first_burst(stepping([10, 20, 310])) == 10
  expect first_burst(stepping([10, 20, 311])) is none
  expect first_burst(stepping([10, 200, 400, 500, 501, 502])) == 200
}

test "there's no jump over a gap, but jumps on either side of one add up" {
  (cut, silence, is_found) = each((20, 4s, true), (20, 4s + 1us, false), (25, 60s, true))
  var log = stepping([10, 20, 30])
  for at in cut..log.size { log[at].time += silence }

  expect (first_burst(log) is not none) == is_found
}

expect first_burst([]) is none
