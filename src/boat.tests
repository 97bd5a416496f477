// A scripted boat that writes logs for the tests. Angles are in degrees and speeds in knots.
import math { tau }
import random
import ./compass
import ./samples { Knots, Sample, Speed }

pub data Boat {
  heading: F64 = 315.0,  // Close-hauled on starboard, in the default northerly.
  speed: F64 = 8.0,
  wind: F64 = 0.0,
  wind_speed: F64 = 12.0,
  hertz: Int = 1,
  now: Moment = Moment.epoch(),
  log: List<Sample> = [],
}

pub fn knots(value: F64) -> Speed { Knots.from_float(value, :half_even) else panic("a speed") }

// Changes the heading, the speed and the wind's direction evenly over some seconds.
pub fn Boat.sail(edit self, seconds: Int, turn: F64 = 0.0, gain: F64 = 0.0, shift: F64 = 0.0) {
  steps = seconds * @hertz
  for _ in 0..steps {
    @log.push(Sample {
      time: @now,
      stamp: "{F64(@now.ms()) / 1000.0}",
      heading: compass.from_degrees(@heading),
      speed: knots(@speed),
      wind_direction: compass.from_degrees(@wind),
      wind_speed: knots(@wind_speed),
    })

    @now += 1s / @hertz
    @heading += turn / F64(steps)
    @speed += gain / F64(steps)
    @wind += shift / F64(steps)
  }
}

// Turns for ten seconds while losing `dip` knots, and takes twenty more to get them back.
pub fn Boat.maneuver(edit self, turn: F64, dip: F64 = 4.0) {
  @sail(10, turn, gain: -dip)
  @sail(20, gain: dip)
}

// In an easterly, sails at 6 knots for 30 seconds from the time `start`. Then it tacks onto port
// for ten, slowing to 3 knots, and takes ten more to reach `speed`.
pub fn after_a_tack(start: Int, speed: F64 = 6.0, heading: F64 = 45.0) -> Boat {
  var boat = Boat { heading, speed: 6.0, wind: 90.0, now: Moment.from_seconds(start) }
  boat.sail(30)
  boat.sail(10, turn: 135.0 - heading, gain: -3.0)
  boat.sail(10, gain: speed - 3.0)
  boat
}

// Holds its course while the heading swings `degrees` each way, once every `period` seconds. The
// compass reads each swing to so many `decimals`.
pub fn Boat.yaw(edit self, seconds: Int, degrees: F64, period: Int, decimals: Int = 6) {
  (course, scale) = (@heading, F64(10.pow(decimals)))
  for at in 0..seconds {
    @heading = course + (scale * degrees * (tau * F64(at) / F64(period)).sin()).round() / scale
    @sail(1)
  }

  @heading = course
}

// Thins the log to a sample every `interval` seconds.
pub fn Boat.thin(edit self, interval: Int) {
  @log.retain(sample => sample.time.ms() % (1000 * interval) == 0)
}

// The log with the yaw and surge of seven-second waves, and noise on each instrument.
pub fn Boat.log_at_sea(self, seed: Int) -> List<Sample> {
  var rng = random.new(seed)
  @log.map(sample => {
    wave = ((sample.time - Moment.epoch()).float_seconds() * 0.9).sin()
    yaw = compass.from_degrees(3.0 * wave + 4.0 * (rng.float() - 0.5))
    flutter = compass.from_degrees(12.0 * (rng.float() - 0.5))
    surge = 1.0 + 0.02 * wave + 0.03 * (rng.float() - 0.5)
    Sample {
      ..sample,
      heading: compass.bearing(sample.heading + yaw),
      speed: knots(F64(sample.speed) * surge),
      wind_direction: compass.bearing(sample.wind_direction + flutter),
    }
  })
}

pub fn Boat.csv(self) -> Text {
  var text = "time,heading,speed,wind_direction,wind_speed\n"
  for sample in @log {
    heading = F64(sample.heading) / F64(compass.degree)
    wind = F64(sample.wind_direction) / F64(compass.degree)
    text += "{sample.stamp},{heading},{sample.speed},{wind},{sample.wind_speed}\n"
  }

  text
}

// Where the boat is at each sample, in meters east and north, by dead reckoning.
pub fn track(log: [Sample]) -> List<(F64, F64)> {
  var positions: List<(F64, F64)> = [(0.0, 0.0)], east = 0.0, north = 0.0
  for at in 1..log.size {
    for sample in log[at - 1..=at] {
      meters =
        F64(sample.speed) * 0.514444 * (log[at].time - log[at - 1].time).float_seconds() / 2.0
      heading = (F64(sample.heading) / 1e6).to_radians()
      east += meters * heading.sin()
      north += meters * heading.cos()
    }

    positions.push((east, north))
  }

  positions
}
