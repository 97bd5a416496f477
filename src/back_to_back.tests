// Tries tacks that come before the boat has its speed back from the last.
import server/scenarios { CommandResult, run_command, write_file }
import ./boat { Boat, after_a_tack }
import ./commands { expect_rows, list_legend, save, with_tool }
import ./ranking

// Two tacks with `rest` seconds between them. The boat settles a knot slower after the first.
fn lull(start: Int, rest: Int) -> Boat {
  var boat = after_a_tack(start, speed: 5.0)
  boat.sail(rest - 10)
  boat.sail(10, turn: -90.0, gain: -2.0)
  boat.sail(10, gain: 2.0)
  boat.sail(100)
  boat
}

test "a tack cuts off a recovery for 90 seconds, even if the boat has settled" with scenarios {
  expected = [
    "Tacks in 10 to 15 knots,1,lull90.csv,1130,tack,completed,port,12.0,5.00,3.00,90,6,10,10,0.0,-0.2,3.7,3.5,",
    "Back-to-back turns,,lull88.csv,30,tack,completed,starboard,12.0,6.00,3.00,90,6,10,88,,,,,too close to another turn",
    "Back-to-back turns,,lull88.csv,128,tack,completed,port,12.0,5.00,3.00,90,0,10,8,,,,,too close to another turn",
    "Other turns with no loss figure,,lull90.csv,1030,tack,completed,starboard,12.0,6.00,3.00,90,6,10,8,,,,,speed not regained",
  ]
  with_tool(() => {
    save("lull88.csv", lull(start: 0, rest: 88))
    save("lull90.csv", lull(start: 1000, rest: 90))

    expect_rows("lull88.csv lull90.csv", expected)
  })
}

// Tacks that are steered alike, `rest` seconds apart. Each second after one, the boat makes up one
// part in `inertia` of what it lacks of 6 knots. With 30, it needs 61 seconds to regain its speed.
fn even_tacks(tacks: Int, rest: Int, inertia: Int = 30) -> Boat {
  var boat = Boat { heading: 45.0, speed: 6.0, wind: 90.0, wind_speed: 8.0 }
  boat.sail(60)
  for tack in 1..=tacks {
    for _ in 0..10 {
      boat.sail(1, turn: [-9.0, 9.0][tack % 2], gain: -0.05 * boat.speed)
    }

    seconds = if tack < tacks { rest } else { 101 }
    for _ in 0..seconds { boat.sail(1, gain: (6.0 - boat.speed) / F64(inertia)) }
  }

  boat
}

test "tacks that each cut off the last one's recovery are all back to back" with scenarios {
  expected = """
    4 turns in 381 samples

    Back-to-back turns
    Turn  Time  From       Wind  Speed  Lowest  Angle  Entry  Turning  Recovery  Loss
    tack  60    starboard   8.0   6.00    3.59    90°     5s      10s       60s     -
    tack  130   port        8.0   5.55    3.40    90°     0s      10s       60s     -
    tack  200   starboard   8.0   5.51    3.39    90°     0s      10s       60s     -
    tack  270   port        8.0   5.51    3.39    90°     0s      10s       64s     -

    {list_legend}
    """
  with_tool(() => {
    expect run_command("-", input: even_tacks(tacks: 4, rest: 60).csv())
      == CommandResult { stdout: expected }
  })
}

test "the speed to regain carries along a series of tacks" with scenarios {
  expected = [
    "Tacks in 5 to 10 knots,1,60,tack,completed,starboard,8.0,6.00,3.59,90,5,10,61,0.0,0.2,22.5,22.7,",
    "Back-to-back turns,,140,tack,completed,port,8.0,5.62,3.46,90,5,10,63,,,,,too close to another turn",
    "Back-to-back turns,,220,tack,completed,starboard,8.0,5.60,3.45,90,5,10,63,,,,,too close to another turn",
  ]
  with_tool(() => {
    write_file("series.csv", even_tacks(tacks: 3, rest: 70).csv())

    expect_rows("series.csv", expected)
  })
}

type Rest = Int where 1 <= it <= 150
type Inertia = Int where 2 <= it <= 40

test "in any even series, a tack is ranked only after 20 seconds at 95% of full speed" (
  rest: Rest,
  inertia: Inertia,
) {
  log = even_tacks(tacks: 5, rest: rest, inertia: inertia).log
  ranked = ranking.classify(log, 5).filter(listing => listing.section is :ranked(_, _, _))
  for listing in ranked {
    start = listing.maneuver.turn.start
    expect log[start - 20..=start].all(sample => sample.speed >= 5.7)
  }

  if rest >= 120 { expect ranked.size == 5 }
}
