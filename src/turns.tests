import ./boat { Boat }

fn names(log: [Sample]) -> Text {
  find(log).map(turn => "{turn.outcome.name} {turn.kind.name}").join(", ")
}

// Sails legs of (seconds, turn, wind shift) from a starboard-tack wind angle, and expects the same
// turns on either tack, in any wind, at any sample rate, and in flat water or waves.
fn expect_turns(wind_angle: F64, legs: [(Int, F64, F64)], expected: Str) {
  wind = each(0.0, 45.0, 170.0, 300.0)
  side = each(1.0, -1.0)
  var boat = Boat { wind, heading: wind - side * wind_angle, hertz: each(1, 10) }
  boat.sail(40)
  for (seconds, turn, shift) in legs { boat.sail(seconds, turn: side * turn, shift: side * shift) }
  boat.sail(90)

  expect names(boat.log) == expected
  for seed in 0..10 { expect names(boat.log_at_sea(seed)) == expected }
}

test "a turn has its kind, direction and place" {
  var boat = Boat {}
  boat.sail(30)
  boat.sail(9, turn: 90.0)
  boat.sail(30)

  expect find(boat.log)
    == [Turn { kind: :tack, outcome: :completed, direction: :right, start: 30, end: 39 }]
}

test "tacks, quick or slow" {
  expect_turns(45.0, [(each(3, 8, 40), 90.0, 0.0)], "completed tack")
}

test "gybes, wide or narrow" {
  angle = each(120.0, 145.0, 160.0)
  expect_turns(angle, [(8, 2.0 * (angle - 180.0), 0.0)], "completed gybe")
}

test "a tack on a header is a tack" { expect_turns(45.0, [(6, 60.0, -30.0)], "completed tack") }

test "a tack some seconds after a big header is a tack" {
  expect_turns(40.0, [(3, 0.0, -24.0), (10, 0.0, 0.0), (6, 56.0, 0.0)], "completed tack")
}

type Pinch = Int where 3 <= it <= 40
type Wait = Int where 10 <= it <= 25

test "sailing on one tack and steering onto the other is a tack, however close to the wind it began" (
  pinch: Pinch,
  is_headed: Bool,
  wait: Wait,
  direction: Direction,
) {
  side = F64(direction.sign)
  closer = side * F64(40 - pinch)
  var boat = Boat { heading: -side * 40.0 }
  boat.sail(40)
  if is_headed { boat.sail(5, shift: -closer) } else { boat.sail(40, turn: closer) }
  boat.sail(wait)
  boat.maneuver(side * F64(pinch + 40))

  expect names(boat.log) == "completed tack"
}

test "getting under way from head to wind is no turn, even through the wind" {
  expect_turns(each(0.0, 12.0), [(8, each(60.0, -40.0), 0.0)], "")
}

test "a wind shift across the bow or the stern is no turn" {
  expect_turns(each(45.0, 150.0), [(each(1, 20), 0.0, each(-100.0, 100.0, 360.0))], "")
}

test "following a shift past where the wind was is no turn" {
  shift = each(-70.0, 70.0)
  expect_turns(each(45.0, 150.0), [(8, shift, shift)], "")
}

test "a wind that crosses the boat while it steers away from the new wind is no turn" {
  // The bow goes from 35° to 65° off the new wind, and the stern from 20° to 45°.
  (angle, turn, shift) = each((45.0, 30.0, -80.0), (150.0, -25.0, 50.0))
  expect_turns(angle, [(4, turn, shift)], "")
}

test "bearing away from 345° to 40° in a wind from 300° is no turn" {
  var boat = Boat { heading: 345.0, wind: 300.0 }
  boat.sail(40)
  boat.maneuver(55.0)
  boat.sail(40)

  expect names(boat.log) == ""
}

test "changes of course on one tack are no turns, even through north" {
  expect_turns(40.0, [(8, -110.0, 0.0), (30, 0.0, 0.0), (8, 110.0, 0.0)], "")
}

test "bearing away onto a run is no turn" { expect_turns(135.0, [(8, -37.0, 0.0)], "") }

test "bearing away almost square isn't a gybe, though a wave takes the stern through" {
  expect_turns(140.0, [(5, -37.0, 0.0)], "")
}

test "a gybe that waits dead downwind for the pole is one gybe" {
  expect_turns(140.0, [(5, -40.0, 0.0), (20, 0.0, 0.0), (5, -40.0, 0.0)], "completed gybe")
}

type OffSquare = Int where -9 <= it <= 9
type Pause = Int where 1 <= it <= 50

test "a spell on a run makes one gybe if the boat leaves it on the other side" (
  off_square: OffSquare,
  pause: Pause,
  direction: Direction,
  seed: Int,
) {
  side = F64(direction.sign)
  var boat = Boat { heading: 180.0 - side * 40.0, hertz: 5 }
  boat.sail(40)
  boat.sail(5, turn: side * F64(40 + off_square))
  boat.sail(pause)
  if off_square <= -3 and pause >= 15 { expect names(boat.log_at_sea(seed)) == "" }

  boat.maneuver(side * F64(40 - off_square))
  expect names(boat.log) == "completed gybe"
  expect names(boat.log_at_sea(seed)) == "completed gybe"
}

test "a tack that turns back is aborted, even from just past the wind" {
  luff = each(35.0, 55.0)
  expect_turns(45.0, [(5, luff, 0.0), (each(1, 30), 0.0, 0.0), (5, -luff, 0.0)], "aborted tack")
}

test "a gybe that turns back is aborted" {
  expect_turns(140.0, [(5, -40.0, 0.0), (5, 40.0, 0.0)], "aborted gybe")
}

test "a gybe that eases back before it swings back is aborted" {
  var boat = Boat { heading: 140.0 }
  boat.sail(40)
  boat.sail(5, turn: 34.0)
  boat.sail(6, turn: -5.0)
  boat.maneuver(-29.0)

  expect names(boat.log) == "aborted gybe"
}

type Tenths = Int where 180 <= it <= 320

test "an aborted gybe is a turn from 25° up, and an aborted tack below that too" (
  tenths: Tenths,
  kind: Kind,
  direction: Direction,
  wind: Bearing,
) {
  // The swing stops 5° short of the wind.
  (side, angle) = (F64(direction.sign), F64(tenths) / 10.0)
  var boat = Boat {
    wind: F64(wind) / 1e6,
    heading: F64(wind + kind.axis) / 1e6 - side * (angle + 5.0),
  }

  boat.sail(40)
  boat.sail(2, turn: side * angle)
  boat.sail(2, turn: -side * angle)
  boat.sail(40)

  expect names(boat.log) == if kind is :gybe and tenths < 250 { "" } else { "aborted {kind.name}" }
}

test "a gybe under 40° has to change the mean heading by 15°" {
  (change, expected) = each((14.9, ""), (15.0, "completed gybe"))
  wind = each(0.0, 180.0)

  // It takes an overshoot to make this a swing, and the next yaw cancels that out of the mean.
  var boat = Boat { wind, heading: wind + 173.0 }
  boat.sail(40)
  boat.sail(2, turn: change + 5.0)
  boat.sail(1, turn: -10.0)
  boat.sail(1, turn: 5.0)
  boat.sail(40)

  expect names(boat.log) == expected
}

test "a gybe under 40° needs 10 seconds of log on each side" {
  (before, after) = each((10, 10), (9, 10), (10, 9))
  angle = each(39.9, 40.0)
  var boat = Boat { heading: 160.0 }
  boat.sail(before)
  boat.sail(4, turn: angle)
  boat.sail(after + 1)

  expect names(boat.log)
    == if angle < 40.0 and min(before, after) < 10 { "" } else { "completed gybe" }
}

type Yaw = Int where 5 <= it <= 12
type Period = Int where 3 <= it <= 12
type Shift = Int where -30 <= it <= 30

test "a boat that holds its course through waves on a run makes no turn, whatever the wind does" (
  off_square: OffSquare,
  yaw: Yaw,
  period: Period,
  shift: Shift,
) {
  var boat = Boat { heading: F64(180 + off_square) }
  boat.yaw(200, F64(yaw), period)
  for at in 100..200 {
    boat.log[at].wind_direction = compass.bearing(shift * degree)
  }

  expect names(boat.log) == ""
}

test "a tack that hangs head to wind is one turn" {
  (pause, expected) = each((30, "completed tack"), (90, "stalled tack"))
  expect_turns(45.0, [(5, 45.0, 0.0), (pause, 0.0, 0.0), (5, 45.0, 0.0)], expected)
}

test "the last swing has to begin within 60 seconds of the first, however short each pause is" {
  (kind, delay, outcome, start, end) = each(
    (Kind.tack, 0us, Outcome.completed, 40, 110),
    (Kind.tack, 1us, Outcome.stalled, 40, 103),
    (Kind.gybe, 0us, Outcome.completed, 40, 110),
    (Kind.gybe, 1us, Outcome.completed, 106, 110),  // The last swing changes sides by itself.
  )
  var boat = Boat { heading: F64(kind.axis) / 1e6 - 45.0 }
  boat.sail(40)
  boat.sail(6, turn: 54.0)
  for yaw in 0..19 {
    boat.sail(2)
    boat.sail(1, turn: [-18.0, 18.0][yaw % 2])
  }

  boat.sail(3)
  boat.now += delay
  boat.sail(4, turn: 54.0)
  boat.sail(40)

  expect find(boat.log) == [Turn { kind, outcome, direction: :right, start, end }]
}

test "a tack has to be eased out of within those 60 seconds too" {
  (pause, outcome, end) = each((7, Outcome.completed, 105), (8, Outcome.stalled, 87))
  var boat = Boat {}
  boat.sail(40)
  boat.sail(5, turn: 35.0)
  boat.sail(40)
  boat.sail(2, turn: 20.0)
  boat.sail(pause)
  boat.sail(35, turn: 35.0)
  boat.sail(20)

  expect find(boat.log) == [Turn { kind: :tack, outcome, direction: :right, start: 40, end }]
}

test "a tack that's eased out of isn't stalled" {
  expect_turns(45.0, [(6, 60.0, 0.0), (30, 30.0, 0.0)], "completed tack")
}

test "a tack into a passing header isn't joined to the next tack" {
  expect_turns(
    40.0,
    [(8, 80.0, 22.0), (10, 0.0, 0.0), (10, 0.0, -22.0), (35, 0.0, 0.0), (8, -80.0, 0.0)],
    "completed tack, completed tack",
  )
}

test "a luff that's eased out of isn't joined to the next tack" {
  expect_turns(
    45.0,
    [(4, 33.0, 0.0), (33, -25.0, 0.0), (20, 0.0, 0.0), (8, 82.0, 0.0)],
    "aborted tack, completed tack",
  )
}

type Luff = Int where 30 <= it <= 60
type Rest = Int where 10 <= it <= 100

test "a tack is named by the side that the boat sails off on" (
  luff: Luff,
  goes_through: Bool,
  rest: Rest,
  wind: Bearing,
) {
  var boat = Boat { wind: F64(wind) / 1e6, heading: F64(wind) / 1e6 - 45.0 }
  boat.sail(40)
  boat.sail(5, turn: F64(luff))
  boat.sail(65, turn: F64(if goes_through { 90 - luff } else { -luff }))
  boat.sail(rest)
  boat.maneuver(if goes_through { -90.0 } else { 90.0 })

  first = if goes_through { "completed" } else { "aborted" }
  expect names(boat.log) == "{first} tack, completed tack"
}

test "a double tack is two turns" {
  expect_turns(45.0, [(8, 90.0, 0.0), (8, -90.0, 0.0)], "completed tack, completed tack")
}

test "a penalty circle is a tack and a gybe" {
  expect_turns(45.0, [(24, 360.0, 0.0)], "completed tack, completed gybe")
}

// The proof that plain turns are found would say nothing if no log had one.
test "an ordinary tack or gybe is a plain turn, even in waves" (seed: Int) {
  (kind, angle) = each((Kind.tack, 0.0), (Kind.gybe, 180.0))
  direction = each(Direction.all)
  var boat = Boat { wind: 20.0, heading: 20.0 + angle - F64(45 * direction.sign) }
  boat.sail(100)
  boat.sail(8, turn: F64(90 * direction.sign))
  boat.sail(40)

  plain = PlainTurn {
    kind,
    direction,
    wind: 20 * degree,
    first: 20,
    start: 100,
    end: 108,
    last: 138,
  }

  claim plain.is_in(boat.log_at_sea(seed))
}

expect find([]).is_empty()
