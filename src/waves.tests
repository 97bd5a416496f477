// Runs the real main on boats that yaw on a run, and on gybes that are nearly as small.
import server/scenarios { CommandResult, run_command, write_file }
import ./boat { Boat }
import ./commands { expect_rows, list_legend, with_tool }

// The boat holds 172°, yawing 10° each way.
fn in_waves(seconds: Int) -> Boat {
  var boat = Boat { heading: 172.0 }
  boat.yaw(seconds, degrees: 10.0, period: 8, decimals: 0)
  boat
}

test "yawing 10° each way on a run is no turn" with scenarios {
  with_tool(() => {
    expect run_command("-", input: in_waves(80).csv())
      == CommandResult { stdout: "0 turns in 80 samples\n" }
  })
}

test "an aborted gybe is listed at 25°, but not at 24°" with scenarios {
  var boat = Boat { heading: 150.0 }
  boat.sail(30)
  boat.sail(4, turn: 24.0)
  boat.sail(4, turn: -24.0)
  boat.sail(40)
  boat.sail(4, turn: 25.0, gain: -1.0)
  boat.sail(4, turn: -25.0)
  boat.sail(10, gain: 1.0)
  boat.sail(31)

  expected = ["Aborted turns,,78,gybe,aborted,port,12.0,8.00,7.00,25,5,8,6,0.0,0.3,1.9,2.2,"]
  with_tool(() => expect_rows("-", expected, input: boat.csv()))
}

test "a gybe just after some waves keeps its rank" with scenarios {
  var boat = Boat { heading: 163.0 }
  boat.yaw(32, degrees: 9.0, period: 4)
  boat.sail(8)
  boat.sail(8, turn: 37.0, gain: -2.0)
  boat.sail(10, gain: 2.0)
  boat.sail(31)

  expected = [
    "Gybes in 10 to 15 knots,1,40,gybe,completed,port,12.0,8.00,6.00,37,5,8,8,-0.1,3.0,4.9,7.8,",
  ]
  with_tool(() => expect_rows("-", expected, input: boat.csv()))
}

test "a wind shift in waves is no gybe, but a narrow gybe is" with scenarios {
  expected = """
    1 turn in 280 samples from 2 logs

    Gybes in 10 to 15 knots, median loss 7.3m
    #  Log         Time  From  Wind  Speed  Lowest  Angle      Entry    Turning   Recovery  Loss
    1  narrow.csv  1030  port  12.0   8.00    6.00    30°  5s   0.0m  6s   2.5m  8s   4.8m  7.3m

    {list_legend}
    """
  with_tool(() => {
    var shift = Boat { heading: 172.0 }
    shift.yaw(100, degrees: 9.0, period: 4)
    shift.wind = -10.0
    shift.yaw(103, degrees: 9.0, period: 4)
    write_file("shift.csv", shift.csv())

    var narrow = Boat { heading: 165.0, now: Moment.from_seconds(1000) }
    narrow.sail(30)
    narrow.sail(6, turn: 30.0, gain: -2.0)
    narrow.sail(10, gain: 2.0)
    narrow.sail(31)
    write_file("narrow.csv", narrow.csv())

    expect run_command("shift.csv narrow.csv") == CommandResult { stdout: expected }
  })
}

test "a yaw beside a gap is no gybe, so the real one keeps its rank" with scenarios {
  expected = """
    1 turn in 153 samples

    Gybes in 10 to 15 knots, median loss 16.4m
    #  Time  From  Wind  Speed  Lowest  Angle      Entry    Turning   Recovery   Loss
    1  110   port  12.0   8.00    6.00    48°  5s  -0.1m  8s   5.5m  8s  11.0m  16.4m

    {list_legend}
    """
  var boat = in_waves(88)
  boat.sail(22)
  boat.sail(8, turn: 48.0, gain: -2.0)
  boat.sail(10, gain: 2.0)
  boat.sail(32)
  boat.log.remove_range(74, 81)

  with_tool(() => {
    expect run_command("-", input: boat.csv()) == CommandResult {
      stdout: expected,
      stderr: "tack-cost: gaps in the log, where no turn can be seen: 1\n",
    }
  })
}

test "a yaw between two gaps is no gybe, though its ends are 20° apart" with scenarios {
  var boat = in_waves(120)
  boat.log.remove_range(87, 94)
  boat.log.remove_range(75, 82)

  with_tool(() => {
    expect run_command("-", input: boat.csv()) == CommandResult {
      stdout: "0 turns in 106 samples\n",
      stderr: "tack-cost: gaps in the log, where no turn can be seen: 2\n",
    }
  })
}
