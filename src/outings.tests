// Short logs for the tests of several at once, with a sample every two seconds.
import ./boat { Boat }

// A tack takes so many seconds and slows the boat to so many knots. A luff is an aborted tack.
pub type Leg = hold(Int) | tack(Int, F64) | gybe(F64) | luff

// The boat sails at 6 knots in a northerly, and is back to that 10 seconds after each turn.
pub fn outing(wind_speed: F64, legs: [Leg], start: Int = 0, heading: F64 = 315.0) -> Boat {
  var boat = Boat { heading, speed: 6.0, wind_speed, now: Moment.from_seconds(start) }
  for leg in legs {
    to_wind = if boat.heading.to_radians().sin() < 0.0 { 1.0 } else { -1.0 }
    match leg {
      :hold(seconds) => boat.sail(seconds)
      :tack(seconds, lowest) => boat.sail(seconds, turn: 90.0 * to_wind, gain: lowest - 6.0)
      :gybe(lowest) => boat.sail(8, turn: -70.0 * to_wind, gain: lowest - 6.0)
      :luff => {
        boat.sail(6, turn: 40.0 * to_wind, gain: -1.5)
        boat.sail(6, turn: -40.0 * to_wind, gain: -0.5)
      }
    }

    if leg is not :hold(_) { boat.sail(10, gain: 6.0 - boat.speed) }
  }

  boat.sail(1)
  boat.thin(2)
  boat
}

// The same, with 30 steady seconds before each turn and after the last.
pub fn spaced(wind_speed: F64, turns: [Leg], start: Int = 0) -> Boat {
  var legs: List<Leg> = [:hold(30)]
  for turn in turns { legs += [turn, :hold(30)] }
  outing(wind_speed, legs, start)
}
