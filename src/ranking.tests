import ./boat { Boat }
import ./pool

// Tacks once a minute, in each of these winds and with each of these dips in speed.
fn beat(tacks: [(F64, F64)]) -> Boat {
  var boat = Boat {}
  for index, (wind_speed, dip) in tacks {
    boat.wind_speed = wind_speed
    boat.sail(30)
    boat.maneuver(if index % 2 == 0 { 90.0 } else { -90.0 }, dip)
  }

  boat.sail(30)
  boat
}

// Each turn's section, and the second at which it began.
fn places(boat: Boat, width: BandWidth = 5) -> List<(Section, Int)> {
  listed = pool.merge([pool.analyze("-", boat.log, width)])
  listed.map(logged => (logged.listing.section, Int(logged.listing.maneuver.turn.start)))
}

test "the lightest wind comes first, then the smallest loss, then the earliest turn" {
  expect places(beat([(12.0, 4.0), (14.9, 3.0), (8.0, 5.0), (10.0, 4.0)])) == [
    (:ranked(:tack, 5, 10), 150),
    (:ranked(:tack, 10, 15), 90),
    (:ranked(:tack, 10, 15), 30),
    (:ranked(:tack, 10, 15), 210),
  ]
}

test "a wind that shows as 10.0 is in the band from 10" {
  expect places(beat([(9.94, 4.0), (9.95, 4.0)]), width: 2)
    == [(:ranked(:tack, 8, 10), 30), (:ranked(:tack, 10, 12), 90)]
}

test "a mean wind of 9.946 is in the band below 10" {
  var boat = beat([(10.0, 4.0)])
  boat.log[15].wind_speed = 8.87  // One of the 21 samples before the entry.

  expect places(boat) == [(:ranked(:tack, 5, 10), 30)]
}

test "gybes are ranked after tacks, and the rest are set apart" {
  var boat = beat([])
  boat.maneuver(180.0)  // A tack straight into a bear-away.
  boat.sail(30)
  boat.maneuver(90.0)
  boat.sail(30)
  boat.sail(10, turn: 90.0)  // The leeward mark.
  boat.sail(30)
  boat.sail(10, turn: 90.0)  // A double tack.
  boat.maneuver(-90.0)
  boat.sail(30)
  boat.sail(5, turn: 45.0)  // A luff to the wind and back.
  boat.maneuver(-45.0)
  boat.sail(30)
  boat.maneuver(90.0)
  boat.sail(30)

  expect places(boat) == [
    (:ranked(:tack, 10, 15), 325),
    (:ranked(:gybe, 10, 15), 90),
    (:aborted, 260),
    (:back_to_back, 190),
    (:back_to_back, 200),
    (:unmeasured, 30),
  ]
}
