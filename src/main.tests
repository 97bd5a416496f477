// These tests run the real main on a simulated machine.
import server/scenarios { CommandResult, run_command, write_file }
import ./boat { Boat }
import ./commands { expect_rows, list_legend, log_header, with_tool }

// A session with something for every section.
fn practice() -> Text {
  var boat = Boat {}
  boat.maneuver(90.0)
  for (turn, dip) in [(-90.0, 4.0), (90.0, 0.0), (90.0, 0.0), (90.0, 4.0)] {
    boat.sail(30)
    boat.maneuver(turn, dip)
  }

  boat.sail(30)
  boat.sail(5, turn: -45.0)
  boat.maneuver(45.0)
  boat.sail(30)
  boat.sail(10, turn: -90.0)
  boat.maneuver(90.0)
  boat.sail(10)
  boat.csv()
}

test "a session's report" with scenarios {
  expected = """
    7 turns in 415 samples

    Tacks in 10 to 15 knots, median loss 4.0m
    #  Time  From       Wind  Speed  Lowest  Angle      Entry     Turning    Recovery   Loss
    1  120   starboard  12.0   8.00    8.00    90°  5s   0.0m  10s  -7.9m   0s   0.0m  -7.9m
    2  60    port       12.0   8.00    4.00    90°  5s   0.0m  10s   1.4m  18s  14.4m  15.8m

    Gybes in 10 to 15 knots, median loss 15.8m
    #  Time  From  Wind  Speed  Lowest  Angle      Entry     Turning    Recovery   Loss
    1  240   port  12.0   8.00    4.00    90°  5s   0.0m  10s   1.4m  18s  14.4m  15.8m

    Aborted turns
    Turn  Time  From       Wind  Speed  Lowest  Angle      Entry     Turning    Recovery   Loss
    gybe  300   starboard  12.0   8.00    4.00    45°  5s   0.0m  15s  -3.1m  18s  14.4m  11.3m

    Back-to-back turns
    Turn  Time  From       Wind  Speed  Lowest  Angle  Entry  Turning  Recovery  Loss
    gybe  365   starboard  12.0   8.00    8.00    90°     5s      10s        0s     -
    gybe  375   port       12.0   8.00    4.00    90°     0s      10s       18s     -

    Other turns with no loss figure
    Turn  Time  From       Wind  Speed  Lowest  Angle  Entry  Turning  Recovery  Loss
    tack  0     starboard  12.0   8.00    4.00    90°     0s      10s       18s     -  no steady sailing before it

    {list_legend}
    """
  with_tool(() => {
    write_file("practice.csv", practice())

    expect run_command("practice.csv") == CommandResult { stdout: expected }
  })
}

test "the same list as CSV" with scenarios {
  expected = [
    "section,rank,time,turn,outcome,from,wind_knots,speed_before_knots,lowest_speed_knots,"
      + "angle_degrees,entry_seconds,turning_seconds,recovery_seconds,"
      + "entry_meters,turning_meters,recovery_meters,loss_meters,note",
    "Tacks in 10 to 15 knots,1,120,tack,completed,starboard,12.0,8.00,8.00,90,5,10,0,0.0,-7.9,0.0,-7.9,",
    "Tacks in 10 to 15 knots,2,60,tack,completed,port,12.0,8.00,4.00,90,5,10,18,0.0,1.4,14.4,15.8,",
    "Gybes in 10 to 15 knots,1,240,gybe,completed,port,12.0,8.00,4.00,90,5,10,18,0.0,1.4,14.4,15.8,",
    "Aborted turns,,300,gybe,aborted,starboard,12.0,8.00,4.00,45,5,15,18,0.0,-3.1,14.4,11.3,",
    "Back-to-back turns,,365,gybe,completed,starboard,12.0,8.00,8.00,90,5,10,0,,,,,too close to another turn",
    "Back-to-back turns,,375,gybe,completed,port,12.0,8.00,4.00,90,0,10,18,,,,,too close to another turn",
    "Other turns with no loss figure,,0,tack,completed,starboard,12.0,8.00,4.00,90,0,10,18,,,,,no steady sailing before it",
  ]
  with_tool(() => {
    write_file("practice.csv", practice())

    expect run_command("practice.csv --csv") == CommandResult { stdout: expected.join("\n") + "\n" }
  })
}

test "the bands can be narrower" with scenarios {
  with_tool(() => {
    write_file("practice.csv", practice())

    expect run_command("practice.csv --band 2").stdout.contains("Tacks in 12 to 14 knots")
    expect run_command("practice.csv --band 0").exit_code == 2
  })
}

test "what's missing from a log is reported" with scenarios {
  with_tool(() => {
    expect run_command("-", input: log_header) == CommandResult { stdout: "0 turns in 0 samples\n" }
    expect run_command(
      "-",
      input: log_header + "0,1,7,0,9\n0,1,7,0,9\n1,,7,0,9\n2,180,7,0,9\n3,359,7,0,9\n9,1,7,0,9\n",
    )
      == CommandResult {
        stdout: "0 turns in 3 samples\n",
        stderr: """
          tack-cost: rows left out for a missing reading: 1
          tack-cost: rows left out for a repeated time: 1
          tack-cost: rows left out for a spike in the heading: 1
          tack-cost: gaps in the log, where no turn can be seen: 1

          """,
      }
  })
}

test "a log that's damaged or missing is refused" with scenarios {
  with_tool(() => {
    expect run_command("-", input: log_header + "0,1,fast,0,9\n") == CommandResult {
      exit_code: 1,
      stderr: "tack-cost: line 2: speed should be knots from 0 to 200\n",
    }

    expect run_command("x")
      == CommandResult { exit_code: 2, stderr: "tack-cost: \"x\": no such file or folder\n" }
  })
}

test "a tack gets no figure if the wind shifts 20° just after its recovery" with scenarios {
  var boat = Boat {}
  boat.sail(30)
  boat.maneuver(90.0)
  boat.sail(1, shift: each(20.0, -20.0))
  boat.sail(31)

  expected = """
    1 turn in 92 samples

    Other turns with no loss figure
    Turn  Time  From       Wind  Speed  Lowest  Angle  Entry  Turning  Recovery  Loss
    tack  30    starboard  12.0   8.00    4.00    90°     5s      10s       18s     -  the wind shifted

    {list_legend}
    """
  with_tool(() => {
    expect run_command("-", input: boat.csv()) == CommandResult { stdout: expected }
  })
}

test "a gybe gets no figure if the wind shifts 10.1° across north" with scenarios {
  var boat = Boat { heading: 145.0 }
  boat.sail(30)
  boat.sail(10, turn: 60.0, gain: -2.0, shift: -10.1)
  boat.sail(15, gain: 2.0)
  boat.sail(31)

  expected = [
    "Other turns with no loss figure,,30,gybe,completed,port,12.0,8.00,6.00,60,5,10,12,,,,,the wind shifted",
  ]
  with_tool(() => expect_rows("-", expected, input: boat.csv()))
}

test "a tack is still ranked if the wind shifts exactly 10°" with scenarios {
  var boat = Boat { heading: 310.0, wind: 355.0 }
  boat.sail(30)
  boat.sail(10, turn: 100.0, gain: -4.0, shift: 10.0)
  boat.sail(20, gain: 4.0)
  boat.sail(31)

  expected = [
    "Tacks in 10 to 15 knots,1,30,tack,completed,starboard,12.0,8.00,4.00,100,5,10,18,0.0,-0.6,13.1,12.5,",
  ]
  with_tool(() => expect_rows("-", expected, input: boat.csv()))
}

test "an aborted or stalled tack stays with the aborted turns if the wind shifts" with scenarios {
  (back, outcome, seconds) = each((-45.0, "aborted", 10), (0.0, "stalled", 5))
  var boat = Boat {}
  boat.sail(30)
  boat.sail(5, turn: 45.0, shift: 12.0)
  boat.sail(5, turn: back)
  boat.sail(90)

  expected = [
    "Aborted turns,,30,tack,{outcome},starboard,12.0,8.00,8.00,45,5,{seconds},0,,,,,the wind shifted",
  ]
  with_tool(() => expect_rows("-", expected, input: boat.csv()))
}

// What a logger that takes plain means wrote every 2 seconds, while the boat held due north.
const averaged_headings = [
  91, 2, 2, 108, 180, 251, 162, 126, 20, 2, 3, 4, 2, 19, 144, 72, 2, 1, 3, 2, 4, 4, 3, 2, 4, 4, 2,
  91, 55, 37, 19, 144, 144, 19, 55, 37, 1, 2, 108, 73, 19, 216, 37, 3, 3, 3, 2, 1, 4, 5, 5, 3, 3, 3,
  20, 3, 4, 4, 3, 2, 2, 2, 73, 198, 37, 108, 252, 126, 55, 323, 234, 19, 3, 55, 72, 198, 91, 2, 19,
  2, 2, 2, 55, 38, 108, 359, 341, 357, 357, 358,
]

test "a log of headings averaged across north is refused" with scenarios {
  var input: Text = log_header
  for at, heading in averaged_headings { input += "{at * 2},{heading},6,42,12\n" }

  with_tool(() => {
    expect run_command(each("-", "- --csv"), input: input) == CommandResult {
      exit_code: 1,
      stderr: "tack-cost: the heading keeps jumping, starting at time 62: "
        + "the logger may be averaging headings across north\n",
    }
  })
}

test "a log is still read if its false headings can all be left out" with scenarios {
  var boat = Boat { speed: 6.0, wind: 42.0 }
  for at in 0..54 {
    boat.heading = if at % 11 == 10 { 180.0 } else if at / 11 % 2 == 0 { 358.0 } else { 2.0 }
    boat.sail(1)
  }

  with_tool(() => {
    expect run_command("-", input: boat.csv()) == CommandResult {
      stdout: "0 turns in 50 samples\n",
      stderr: "tack-cost: rows left out for a spike in the heading: 4\n",
    }
  })
}

test "yawing 10° each way on a run is no turn" with scenarios {
  var boat = Boat { heading: 172.0 }
  boat.yaw(80, degrees: 10.0, period: 8, decimals: 0)

  with_tool(() => {
    expect run_command("-", input: boat.csv())
      == CommandResult { stdout: "0 turns in 80 samples\n" }
  })
}

test "an aborted gybe is listed at 25°, but not at 24°" with scenarios {
  var boat = Boat { heading: 150.0 }
  boat.sail(30)
  boat.sail(4, turn: 24.0)
  boat.sail(4, turn: -24.0)
  boat.sail(40)
  boat.sail(4, turn: 25.0, gain: -1.0)
  boat.sail(4, turn: -25.0)
  boat.sail(10, gain: 1.0)
  boat.sail(31)

  expected = ["Aborted turns,,78,gybe,aborted,port,12.0,8.00,7.00,25,5,8,6,0.0,0.3,1.9,2.2,"]
  with_tool(() => expect_rows("-", expected, input: boat.csv()))
}

test "a gybe just after some waves keeps its rank" with scenarios {
  var boat = Boat { heading: 163.0 }
  boat.yaw(32, degrees: 9.0, period: 4)
  boat.sail(8)
  boat.sail(8, turn: 37.0, gain: -2.0)
  boat.sail(10, gain: 2.0)
  boat.sail(31)

  expected = [
    "Gybes in 10 to 15 knots,1,40,gybe,completed,port,12.0,8.00,6.00,37,5,8,8,-0.1,3.0,4.9,7.8,",
  ]
  with_tool(() => expect_rows("-", expected, input: boat.csv()))
}
