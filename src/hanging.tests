// Runs the real main on boats that hang in mid-turn, head to wind or dead downwind.
import server/scenarios { CommandResult, run_command, write_file }
import ./boat { Boat }
import ./commands { expect_rows, list_legend, save, with_tool }

test "five minutes head to wind are one stalled tack, though the bow swings" with scenarios {
  expected = """
    1 turn in 500 samples

    Aborted turns
    Turn          Time  From       Wind  Speed  Lowest  Angle  Entry  Turning  Recovery  Loss
    stalled tack  60    starboard  12.0   6.00    0.50    60°     5s      69s       90s     -  speed not regained

    {list_legend}
    """
  var boat = Boat { heading: 45.0, speed: 6.0, wind: 90.0 }
  boat.sail(60)
  boat.sail(5, turn: 45.0, gain: -5.5)
  boat.yaw(300, degrees: 15.0, period: 20, decimals: 1)
  boat.sail(5, turn: 45.0)
  for _ in 0..130 { boat.sail(1, gain: (6.0 - boat.speed) / 8.0) }

  with_tool(() => {
    expect run_command("-", input: boat.csv()) == CommandResult { stdout: expected }
  })
}

test "two minutes yawing dead downwind are no gybe, but a tack may hang for 40 seconds"
    with scenarios {
  expected = [
    "Tacks in 10 to 15 knots,1,brief.csv,1030,tack,completed,starboard,12.0,6.00,1.00,90,5,50,14,0.0,77.8,10.8,88.6,",
  ]
  with_tool(() => {
    var square = Boat { heading: 150.0 }
    square.sail(30)
    square.sail(5, turn: 30.0, gain: -2.0)
    square.yaw(120, degrees: 9.8, period: 8, decimals: 1)
    square.sail(5, turn: 30.0, gain: 2.0)
    square.sail(31)
    write_file("square.csv", square.csv())

    var brief = Boat { heading: 45.0, speed: 6.0, wind: 90.0, now: Moment.from_seconds(1000) }
    brief.sail(30)
    brief.sail(5, turn: 45.0, gain: -5.0)
    brief.yaw(40, degrees: 15.0, period: 20, decimals: 1)
    brief.sail(5, turn: 45.0, gain: 1.0)
    brief.sail(15, gain: 4.0)
    brief.sail(31)
    write_file("brief.csv", brief.csv())

    expect_rows("square.csv brief.csv", expected)
  })
}

test "a tack may hang for 60 seconds in all, and is stalled at 61" with scenarios {
  expected = [
    "Tacks in 10 to 15 knots,1,hang60.csv,30,tack,completed,starboard,12.0,6.00,1.00,90,5,68,10,0.0,92.1,7.3,99.4,",
    "Aborted turns,,hang61.csv,1030,tack,stalled,starboard,12.0,6.00,1.00,54,5,36,43,0.0,39.1,61.9,101.0,",
  ]
  with_tool(() => {
    for (name, start, delay) in [("hang60.csv", 0, 0s), ("hang61.csv", 1000, 1s)] {
      var boat = Boat { heading: 45.0, speed: 6.0, wind: 90.0, now: Moment.from_seconds(start) }
      boat.sail(30)
      boat.sail(4, turn: 36.0, gain: -3.0)
      boat.sail(30, gain: -2.0)
      boat.sail(2, turn: 18.0)
      boat.sail(28)
      boat.now += delay
      boat.sail(4, turn: 36.0, gain: 1.0)
      boat.sail(10, gain: 4.0)
      boat.sail(26)
      save(name, boat, interval: 1)
    }

    expect_rows("hang60.csv hang61.csv", expected)
  })
}
