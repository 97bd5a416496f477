// Runs the real main on boats that yaw.
import server/scenarios { CommandResult, run_command, write_file }
import ./boat { Boat }
import ./commands { expect_rows, list_legend, with_tool }

test "a wind shift in waves is no gybe, but a narrow gybe is" with scenarios {
  expected = """
    1 turn in 280 samples from 2 logs

    Gybes in 10 to 15 knots, median loss 7.3m
    #  Log         Time  From  Wind  Speed  Lowest  Angle      Entry    Turning   Recovery  Loss
    1  narrow.csv  1030  port  12.0   8.00    6.00    30°  5s   0.0m  6s   2.5m  8s   4.8m  7.3m

    {list_legend}
    """
  with_tool(() => {
    var shift = Boat { heading: 172.0 }
    shift.yaw(100, degrees: 9.0, period: 4)
    shift.wind = -10.0
    shift.yaw(103, degrees: 9.0, period: 4)
    write_file("shift.csv", shift.csv())

    var narrow = Boat { heading: 165.0, now: Moment.from_seconds(1000) }
    narrow.sail(30)
    narrow.sail(6, turn: 30.0, gain: -2.0)
    narrow.sail(10, gain: 2.0)
    narrow.sail(31)
    write_file("narrow.csv", narrow.csv())

    expect run_command("shift.csv narrow.csv") == CommandResult { stdout: expected }
  })
}

// The boat holds 172°, yawing 10° each way.
fn in_waves(seconds: Int) -> Boat {
  var boat = Boat { heading: 172.0 }
  boat.yaw(seconds, degrees: 10.0, period: 8, decimals: 0)
  boat
}

test "a yaw beside a gap is no gybe, so the real one keeps its rank" with scenarios {
  expected = """
    1 turn in 153 samples

    Gybes in 10 to 15 knots, median loss 16.4m
    #  Time  From  Wind  Speed  Lowest  Angle      Entry    Turning   Recovery   Loss
    1  110   port  12.0   8.00    6.00    48°  5s  -0.1m  8s   5.5m  8s  11.0m  16.4m

    {list_legend}
    """
  var boat = in_waves(88)
  boat.sail(22)
  boat.sail(8, turn: 48.0, gain: -2.0)
  boat.sail(10, gain: 2.0)
  boat.sail(32)
  boat.log.remove_range(74, 81)

  with_tool(() => {
    expect run_command("-", input: boat.csv()) == CommandResult {
      stdout: expected,
      stderr: "tack-cost: gaps in the log, where no turn can be seen: 1\n",
    }
  })
}

test "nor is a yaw between two gaps, though its ends are 20° apart" with scenarios {
  var boat = in_waves(120)
  boat.log.remove_range(87, 94)
  boat.log.remove_range(75, 82)

  with_tool(() => {
    expect run_command("-", input: boat.csv()) == CommandResult {
      stdout: "0 turns in 106 samples\n",
      stderr: "tack-cost: gaps in the log, where no turn can be seen: 2\n",
    }
  })
}

test "five minutes head to wind are one stalled tack, though the bow swings" with scenarios {
  expected = """
    1 turn in 500 samples

    Aborted turns
    Turn          Time  From       Wind  Speed  Lowest  Angle  Entry  Turning  Recovery  Loss
    stalled tack  60    starboard  12.0   6.00    0.50    60°     5s      69s       90s     -  speed not regained

    {list_legend}
    """
  var boat = Boat { heading: 45.0, speed: 6.0, wind: 90.0 }
  boat.sail(60)
  boat.sail(5, turn: 45.0, gain: -5.5)
  boat.yaw(300, degrees: 15.0, period: 20, decimals: 1)
  boat.sail(5, turn: 45.0)
  for _ in 0..130 { boat.sail(1, gain: (6.0 - boat.speed) / 8.0) }

  with_tool(() => {
    expect run_command("-", input: boat.csv()) == CommandResult { stdout: expected }
  })
}

test "two minutes yawing dead downwind are no gybe, but a tack may hang for 40 seconds"
    with scenarios {
  expected = [
    "Tacks in 10 to 15 knots,1,brief.csv,1030,tack,completed,starboard,12.0,6.00,1.00,90,5,50,14,0.0,77.8,10.8,88.6,",
  ]
  with_tool(() => {
    var square = Boat { heading: 150.0 }
    square.sail(30)
    square.sail(5, turn: 30.0, gain: -2.0)
    square.yaw(120, degrees: 9.8, period: 8, decimals: 1)
    square.sail(5, turn: 30.0, gain: 2.0)
    square.sail(31)
    write_file("square.csv", square.csv())

    var brief = Boat { heading: 45.0, speed: 6.0, wind: 90.0, now: Moment.from_seconds(1000) }
    brief.sail(30)
    brief.sail(5, turn: 45.0, gain: -5.0)
    brief.yaw(40, degrees: 15.0, period: 20, decimals: 1)
    brief.sail(5, turn: 45.0, gain: 1.0)
    brief.sail(15, gain: 4.0)
    brief.sail(31)
    write_file("brief.csv", brief.csv())

    expect_rows("square.csv brief.csv", expected)
  })
}
