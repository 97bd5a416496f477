// Directions and the angles between them. They're whole millionths of a degree, so that adding up
// small changes of heading is exact.

pub const degree = 1_000_000
pub const right_angle = 90 * degree
pub const half_circle = 180 * degree
pub const circle = 360 * degree

const microseconds_in_a_second = 1_000_000

// A direction, clockwise from north.
pub type Bearing = Int where 0 <= it < circle

// A rotation, which is positive if it's clockwise.
pub type Angle = Int where -half_circle <= it < half_circle

// The bearing that's reached by rotating this far from north.
pub fn bearing(rotation: Int) -> Bearing { rotation.floor_mod(circle) }

pub fn from_degrees(degrees: F64) -> Bearing {
  bearing((degrees * F64(degree)).round().to_int() else panic("an angle is a few circles at most"))
}

pub fn radians(angle: Int) -> F64 { (F64(angle) / F64(degree)).to_radians() }

// The angle that's turned in `elapsed`, at a rate of so many whole degrees a second. The rate is
// divided first, which is exact for those, so that a gap of years can't overflow the product.
pub fn swept(per_second: Int, elapsed: Duration) -> Int {
  elapsed.micros() * (per_second / microseconds_in_a_second)
}

// How far apart two marks are on the compass card.
pub spec fn apart(a: Int, b: Int) -> Int { min((a - b).abs(), circle - (a - b).abs()) }

// Whether `mark` is passed on the shorter way from `a` to `b`.
pub spec fn is_between(a: Int, mark: Int, b: Int) -> Bool {
  apart(a, mark) + apart(mark, b) == apart(a, b)
}

// The shorter rotation from one bearing to another.
pub fn rotation(from: Bearing, to: Bearing) -> Angle {
  claim result.abs() == apart(from, to)
  claim bearing(from + result) == to

  change = to - from
  if change >= half_circle { return change - circle }
  if change < -half_circle { return change + circle }
  change
}

// The direction of the sum of the bearings' unit vectors, so 350° and 10° average to north.
pub fn mean(bearings: [Bearing]) -> Bearing {
  require not bearings.is_empty()

  east = bearings.sum(each => radians(each).sin())
  north = bearings.sum(each => radians(each).cos())
  from_degrees(east.atan2(north).to_degrees())
}

expect from_degrees(360.0) == 0
expect from_degrees(-45.0) == 315 * degree
expect rotation(359 * degree, 1 * degree) == 2 * degree
expect rotation(1 * degree, 359 * degree) == -2 * degree
expect swept(40 * degree, 1500ms) == 60 * degree
expect mean([350 * degree, 10 * degree]) == 0
expect mean([170 * degree, 200 * degree]) == 185 * degree
