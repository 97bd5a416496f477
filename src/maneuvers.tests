import ./boat { Boat, knots }

fn bounds(boat: Boat, min_recovery: Duration = 0s) -> List<(Int, Int, Int, Int)> {
  find(boat.log, min_recovery)
    .map(each => (Int(each.start), Int(each.turn.start), Int(each.turn.end), Int(each.end)))
}

fn recoveries(boat: Boat, min_recovery: Duration = 0s) -> List<Recovery> {
  find(boat.log, min_recovery).map(each => each.recovery)
}

fn back_to_back(boat: Boat, min_recovery: Duration = 0s) -> List<Bool> {
  find(boat.log, min_recovery).map(each => each.is_back_to_back())
}

fn under_way() -> Boat {
  var boat = Boat {}
  boat.sail(40)
  boat
}

test "a tack is divided into entry, turning, and recovery to 95% of its speed" {
  var boat = under_way()
  boat.maneuver(90.0)
  boat.sail(30)

  expect bounds(boat) == [(35, 40, 50, 68)]
  expect recoveries(boat) == [:regained]
  expect back_to_back(boat) == [false]
}

test "one fast reading doesn't end a recovery" {
  var boat = under_way()
  boat.maneuver(90.0)
  boat.sail(30)
  boat.log[55].speed = 9

  expect bounds(boat) == [(35, 40, 50, 68)]
}

test "a boat that's still slowing when the turn ends hasn't recovered" {
  var boat = Boat { heading: 145.0 }
  boat.sail(40)
  boat.sail(6, turn: 70.0)
  boat.sail(12, gain: -1.8)
  boat.sail(20, gain: 1.8)
  boat.sail(30)

  expect bounds(boat) == [(35, 40, 46, 74)]
}

type Dip = Int where 16 <= it <= 60
type Slowing = Int where 1 <= it <= 15
type Delay = Int where 0 <= it <= 15
type Turning = Int where 3 <= it <= 15

test "a maneuver takes in its slowest moment, whether that's in the turn or after it" (
  percent: Dip,
  slowing: Slowing,
  turning: Turning,
  delay: Delay,
) {
  var boat = under_way()
  boat.sail(turning, turn: 90.0)
  boat.sail(80)
  dip = 8.0 * F64(percent) / 100.0
  first_slows = 40 + min(delay, turning)
  slowest = first_slows + slowing
  for at in first_slows..slowest + 20 {
    share = if at < slowest { F64(slowest - at) / F64(slowing) } else { F64(at - slowest) / 20.0 }
    boat.log[at].speed = knots(8.0 - dip * (1.0 - share))
  }

  expect find(boat.log) is [maneuver] and maneuver.end > slowest and maneuver.recovery is :regained
}

test "a turn during a recovery ends it, and both are back to back" {
  var boat = under_way()
  boat.sail(10, turn: 90.0, gain: -4.0)
  boat.sail(8, gain: 2.0)
  boat.maneuver(-90.0, dip: 2.0)
  boat.sail(30, gain: 2.0)

  expect bounds(boat)[0] == (35, 40, 50, 58)
  expect find(boat.log)[1].start == 58
  expect recoveries(boat) == [:cut_off, :regained]
  expect back_to_back(boat) == [true, true]
}

test "a yaw on a run doesn't cut off a gybe's recovery" {
  var boat = Boat { heading: 150.0 }
  boat.sail(40)
  boat.sail(10, turn: 55.0, gain: -4.0)
  boat.sail(8, gain: 1.6)
  boat.sail(2, turn: -20.0, gain: 0.4)
  boat.sail(2, turn: 20.0, gain: 0.4)
  boat.sail(8, gain: 1.6)
  boat.sail(30)

  expect bounds(boat) == [(35, 40, 50, 68)]
  expect recoveries(boat) == [:regained]
  expect back_to_back(boat) == [false]
}

test "a turn within 25 seconds of a recovery is back to back, but doesn't spoil the one before" {
  (rest, expected) = each((22, true), (23, false))
  var boat = under_way()
  boat.maneuver(90.0)  // The recovery ends two seconds before this does.
  boat.sail(rest)
  boat.maneuver(-90.0)
  boat.sail(10)

  expect back_to_back(boat) == [false, expected]
}

test "the 25 seconds run on through a gap" {
  (rest, expected) = each((12, true), (13, false))
  var boat = under_way()
  boat.maneuver(90.0)
  boat.sail(5)
  boat.now += 5s
  boat.sail(rest)
  boat.maneuver(-90.0)
  boat.sail(10)

  expect back_to_back(boat) == [false, expected]
}

test "an entry that starts early, for want of a sample, still needs 20 clear seconds" {
  var boat = under_way()
  boat.maneuver(90.0)
  boat.sail(18)
  boat.now += 1s
  boat.sail(4)
  boat.maneuver(-90.0)
  boat.sail(10)

  expect back_to_back(boat) == [false, true]
}

test "a lull ends the recovery where the boat settles, unless a turn starts within 90 seconds" {
  (rest, end, recovery, is_cut_off) = each(
    (40, 90, Recovery.cut_off, true),
    (89, 139, Recovery.cut_off, true),
    (90, 50, Recovery.not_regained, false),
  )
  var boat = under_way()
  boat.sail(10, turn: 90.0, gain: -2.0)
  boat.sail(rest)
  boat.maneuver(-90.0, dip: 2.0)
  boat.sail(30)

  expect bounds(boat)[0] == (35, 40, 50, end)
  expect recoveries(boat) == [recovery, if is_cut_off { :not_regained } else { :regained }]
  expect back_to_back(boat) == [is_cut_off, is_cut_off]
}

test "a turn doesn't cut off a recovery from beyond a gap or a beam reach" {
  recovery = each(Recovery.not_regained, Recovery.changed_course)
  var boat = under_way()
  boat.sail(10, turn: 90.0, gain: -2.0)
  boat.sail(25)
  if recovery is :not_regained {
    boat.now += 5s
  } else {
    boat.sail(5, turn: 50.0)
    boat.sail(5, turn: -50.0)
  }

  boat.sail(30)
  boat.maneuver(-90.0, dip: 2.0)
  boat.sail(10)

  expect recoveries(boat) == [recovery, :regained]
  expect back_to_back(boat) == [false, false]
}

test "a back-to-back turn has the last one's speed to regain, but not over a gap or another kind" {
  (turn, silence, speed) =
    each((-90.0, 0s, 8.0), (-90.0, 4s, 8.0), (-90.0, 5s, 7.6), (180.0, 0s, 7.6))
  var boat = under_way()
  boat.sail(10, turn: 90.0, gain: -0.4)
  boat.sail(10)
  boat.now += silence
  boat.sail(14 - silence.seconds())
  boat.maneuver(turn)
  boat.sail(10)

  expect back_to_back(boat) == [false, true]
  expect find(boat.log)[1].full_speed == knots(speed)
}

test "a back-to-back turn has its own speed to regain if that's higher" {
  var boat = under_way()
  boat.sail(10, turn: 90.0, gain: 1.0)
  boat.sail(24)
  boat.maneuver(-90.0)
  boat.sail(10)

  expect back_to_back(boat) == [false, true]
  expect bounds(boat)[1] == (69, 74, 84, 102)
}

test "a boat that never settles is given ninety seconds" {
  var boat = under_way()
  boat.sail(10, turn: 90.0, gain: -7.5)
  boat.sail(200)

  expect bounds(boat) == [(35, 40, 50, 140)]
  expect recoveries(boat) == [:not_regained]
}

test "bearing away round a mark isn't a recovery" {
  var boat = under_way()
  boat.sail(10, turn: 90.0, gain: -4.0)
  boat.sail(16, gain: 2.0)
  boat.sail(10, turn: 100.0, gain: 5.0)
  boat.sail(30)

  expect recoveries(boat) == [:changed_course]
}

test "a gap cuts a recovery short, and the turn after it isn't back to back" {
  var boat = under_way()
  boat.sail(10, turn: 90.0, gain: -4.0)
  boat.sail(5)
  boat.now += 10m
  boat.maneuver(-90.0, dip: 2.0)
  boat.sail(10)

  expect recoveries(boat) == [:log_breaks_off, :regained]
  expect back_to_back(boat) == [false, false]
}

// The turning ends at 50 seconds, the speed is back at 68, and the boat has sailed on until 80.
fn recovered() -> Boat {
  var boat = under_way()
  boat.maneuver(90.0)
  boat.sail(10)
  boat
}

test "only a recovery that's too short gets added time" {
  (min_recovery, end) = each((17s, 68), (18s, 68), (19s, 69), (90s, 140))
  var boat = recovered()
  boat.sail(100)

  expect bounds(boat, min_recovery) == [(35, 40, 50, end)]
  expect recoveries(boat, min_recovery) == [:regained]
}

test "the next turn cuts off added time, unless that's just up" {
  (min_recovery, recovery, is_cut_off) =
    each((30s, Recovery.regained, false), (31s, Recovery.cut_off, true))
  var boat = recovered()
  boat.maneuver(-90.0)
  boat.sail(30)

  expect bounds(boat, min_recovery) is [(35, 40, 50, 80), (80, 80, 90, _)]
  expect recoveries(boat, min_recovery) == [recovery, :regained]
  expect back_to_back(boat, min_recovery) == [is_cut_off, true]
}

test "the next turn's 25 seconds start when the added time is up" {
  (min_recovery, expected) = each((35s, false), (36s, true))
  var boat = recovered()
  boat.sail(30)
  boat.maneuver(-90.0)
  boat.sail(30)

  expect back_to_back(boat, min_recovery) == [false, expected]
}

test "a turn that added time makes back to back has the last one's speed to regain" {
  (min_recovery, speed) = each((35s, 7.6), (36s, 8.0))
  var boat = recovered()
  boat.speed = 7.6
  boat.sail(30)
  boat.maneuver(-90.0)
  boat.sail(30)

  expect find(boat.log, min_recovery)[1].full_speed == knots(speed)
}

test "added time stops at a gap, and the turn after that doesn't cut it off" {
  var boat = recovered()
  boat.now += 5s
  boat.maneuver(-90.0)
  boat.sail(30)

  expect bounds(boat, 40s)[0] == (35, 40, 50, 79)
  expect recoveries(boat, 40s) == [:log_breaks_off, :regained]
  expect back_to_back(boat, 40s) == [false, true]
}

test "a beam reach counts up to the last sample of the added time, and only once it's passed" {
  (min_recovery, end, recovery) = each(
    (39s, 89, Recovery.regained),
    (40s, 90, Recovery.changed_course),
    (90s, 90, Recovery.changed_course),
  )
  var boat = recovered()
  boat.sail(12, turn: 60.0)  // It's at 90° at 89 seconds.
  boat.sail(10)

  expect bounds(boat, min_recovery) == [(35, 40, 50, end)]
  expect recoveries(boat, min_recovery) == [recovery]
}

test "a tack that had its speed back at a mark isn't cut off by a gybe just after" {
  var boat = recovered()
  boat.sail(51, turn: 45.9)
  boat.sail(2)
  boat.maneuver(130.0)
  boat.sail(60)

  expect bounds(boat, 90s) is [(35, 40, 50, 131), (131, 133, _, _)]
  expect recoveries(boat, 90s)[0] == :changed_course
  expect back_to_back(boat, 90s) == [false, true]
}
