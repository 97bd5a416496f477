// Runs the real main on one log: its report, its warnings and its refusals.
import server/scenarios { CommandResult, run_command, write_file }
import ./boat { Boat }
import ./commands { list_legend, log_header, with_tool }

// A session with something for every section.
fn practice() -> Text {
  var boat = Boat {}
  boat.maneuver(90.0)
  for (turn, dip) in [(-90.0, 4.0), (90.0, 0.0), (90.0, 0.0), (90.0, 4.0)] {
    boat.sail(30)
    boat.maneuver(turn, dip)
  }

  boat.sail(30)
  boat.sail(5, turn: -45.0)
  boat.maneuver(45.0)
  boat.sail(30)
  boat.sail(10, turn: -90.0)
  boat.maneuver(90.0)
  boat.sail(10)
  boat.csv()
}

test "a session's report" with scenarios {
  expected = """
    7 turns in 415 samples

    Tacks in 10 to 15 knots, median loss 4.0m
    #  Time  From       Wind  Speed  Lowest  Angle      Entry     Turning    Recovery   Loss
    1  120   starboard  12.0   8.00    8.00    90°  5s   0.0m  10s  -7.9m   0s   0.0m  -7.9m
    2  60    port       12.0   8.00    4.00    90°  5s   0.0m  10s   1.4m  18s  14.4m  15.8m

    Gybes in 10 to 15 knots, median loss 15.8m
    #  Time  From  Wind  Speed  Lowest  Angle      Entry     Turning    Recovery   Loss
    1  240   port  12.0   8.00    4.00    90°  5s   0.0m  10s   1.4m  18s  14.4m  15.8m

    Aborted turns
    Turn  Time  From       Wind  Speed  Lowest  Angle      Entry     Turning    Recovery   Loss
    gybe  300   starboard  12.0   8.00    4.00    45°  5s   0.0m  15s  -3.1m  18s  14.4m  11.3m

    Back-to-back turns
    Turn  Time  From       Wind  Speed  Lowest  Angle  Entry  Turning  Recovery  Loss
    gybe  365   starboard  12.0   8.00    8.00    90°     5s      10s        0s     -
    gybe  375   port       12.0   8.00    4.00    90°     0s      10s       18s     -

    Other turns with no loss figure
    Turn  Time  From       Wind  Speed  Lowest  Angle  Entry  Turning  Recovery  Loss
    tack  0     starboard  12.0   8.00    4.00    90°     0s      10s       18s     -  no steady sailing before it

    {list_legend}
    """
  with_tool(() => {
    write_file("practice.csv", practice())

    expect run_command("practice.csv") == CommandResult { stdout: expected }
  })
}

test "the same list as CSV" with scenarios {
  expected = [
    "section,rank,time,turn,outcome,from,wind_knots,speed_before_knots,lowest_speed_knots,"
      + "angle_degrees,entry_seconds,turning_seconds,recovery_seconds,"
      + "entry_meters,turning_meters,recovery_meters,loss_meters,note",
    "Tacks in 10 to 15 knots,1,120,tack,completed,starboard,12.0,8.00,8.00,90,5,10,0,0.0,-7.9,0.0,-7.9,",
    "Tacks in 10 to 15 knots,2,60,tack,completed,port,12.0,8.00,4.00,90,5,10,18,0.0,1.4,14.4,15.8,",
    "Gybes in 10 to 15 knots,1,240,gybe,completed,port,12.0,8.00,4.00,90,5,10,18,0.0,1.4,14.4,15.8,",
    "Aborted turns,,300,gybe,aborted,starboard,12.0,8.00,4.00,45,5,15,18,0.0,-3.1,14.4,11.3,",
    "Back-to-back turns,,365,gybe,completed,starboard,12.0,8.00,8.00,90,5,10,0,,,,,too close to another turn",
    "Back-to-back turns,,375,gybe,completed,port,12.0,8.00,4.00,90,0,10,18,,,,,too close to another turn",
    "Other turns with no loss figure,,0,tack,completed,starboard,12.0,8.00,4.00,90,0,10,18,,,,,no steady sailing before it",
  ]
  with_tool(() => {
    write_file("practice.csv", practice())

    expect run_command("practice.csv --csv") == CommandResult { stdout: expected.join("\n") + "\n" }
  })
}

test "the bands can be narrower" with scenarios {
  with_tool(() => {
    write_file("practice.csv", practice())

    expect run_command("practice.csv --band 2").stdout.contains("Tacks in 12 to 14 knots")
    expect run_command("practice.csv --band 0").exit_code == 2
  })
}

test "what's missing from a log is reported" with scenarios {
  with_tool(() => {
    expect run_command("-", input: log_header) == CommandResult { stdout: "0 turns in 0 samples\n" }
    expect run_command(
      "-",
      input: log_header + "0,1,7,0,9\n0,1,7,0,9\n1,,7,0,9\n2,180,7,0,9\n3,359,7,0,9\n9,1,7,0,9\n",
    )
      == CommandResult {
        stdout: "0 turns in 3 samples\n",
        stderr: """
          tack-cost: rows left out for a missing reading: 1
          tack-cost: rows left out for a repeated time: 1
          tack-cost: rows left out for a spike in the heading: 1
          tack-cost: gaps in the log, where no turn can be seen: 1

          """,
      }
  })
}

test "a log that's damaged or missing is refused" with scenarios {
  with_tool(() => {
    expect run_command("-", input: log_header + "0,1,fast,0,9\n") == CommandResult {
      exit_code: 1,
      stderr: "tack-cost: line 2: speed should be knots from 0 to 200\n",
    }

    expect run_command("x")
      == CommandResult { exit_code: 2, stderr: "tack-cost: \"x\": no such file or folder\n" }
  })
}
