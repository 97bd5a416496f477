// Runs the real main to check its report, and what it reads, warns of and refuses.
import time
import server/scenarios { CommandResult, run_command, write_file }
import ./boat { Boat, after_a_tack }
import ./commands { expect_rows, list_legend, log_header, save, with_tool }
import ./compass { degree }

// A session with something for every section.
fn practice() -> Text {
  var boat = Boat {}
  boat.maneuver(90.0)
  for (turn, dip) in [(-90.0, 4.0), (90.0, 0.0), (90.0, 0.0), (90.0, 4.0)] {
    boat.sail(30)
    boat.maneuver(turn, dip)
  }

  boat.sail(30)
  boat.sail(5, turn: -45.0)
  boat.maneuver(45.0)
  boat.sail(30)
  boat.sail(10, turn: -90.0)
  boat.maneuver(90.0)
  boat.sail(10)
  boat.csv()
}

test "a session's report" with scenarios {
  expected = """
    7 turns in 415 samples

    Tacks in 10 to 15 knots, median loss 4.0m
    #  Time  From       Wind  Speed  Lowest  Angle      Entry     Turning    Recovery   Loss
    1  120   starboard  12.0   8.00    8.00    90°  5s   0.0m  10s  -7.9m   0s   0.0m  -7.9m
    2  60    port       12.0   8.00    4.00    90°  5s   0.0m  10s   1.4m  18s  14.4m  15.8m

    Gybes in 10 to 15 knots, median loss 15.8m
    #  Time  From  Wind  Speed  Lowest  Angle      Entry     Turning    Recovery   Loss
    1  240   port  12.0   8.00    4.00    90°  5s   0.0m  10s   1.4m  18s  14.4m  15.8m

    Aborted turns
    Turn  Time  From       Wind  Speed  Lowest  Angle      Entry     Turning    Recovery   Loss
    gybe  300   starboard  12.0   8.00    4.00    45°  5s   0.0m  15s  -3.1m  18s  14.4m  11.3m

    Back-to-back turns
    Turn  Time  From       Wind  Speed  Lowest  Angle  Entry  Turning  Recovery  Loss
    gybe  365   starboard  12.0   8.00    8.00    90°     5s      10s        0s     -
    gybe  375   port       12.0   8.00    4.00    90°     0s      10s       18s     -

    Other turns with no loss figure
    Turn  Time  From       Wind  Speed  Lowest  Angle  Entry  Turning  Recovery  Loss
    tack  0     starboard  12.0   8.00    4.00    90°     0s      10s       18s     -  no steady sailing before it

    {list_legend}
    """
  with_tool(() => {
    write_file("practice.csv", practice())

    expect run_command("practice.csv") == CommandResult { stdout: expected }
  })
}

test "the same list as CSV" with scenarios {
  expected = [
    "section,rank,time,turn,outcome,from,wind_knots,speed_before_knots,lowest_speed_knots,"
      + "angle_degrees,entry_seconds,turning_seconds,recovery_seconds,"
      + "entry_meters,turning_meters,recovery_meters,loss_meters,note",
    "Tacks in 10 to 15 knots,1,120,tack,completed,starboard,12.0,8.00,8.00,90,5,10,0,0.0,-7.9,0.0,-7.9,",
    "Tacks in 10 to 15 knots,2,60,tack,completed,port,12.0,8.00,4.00,90,5,10,18,0.0,1.4,14.4,15.8,",
    "Gybes in 10 to 15 knots,1,240,gybe,completed,port,12.0,8.00,4.00,90,5,10,18,0.0,1.4,14.4,15.8,",
    "Aborted turns,,300,gybe,aborted,starboard,12.0,8.00,4.00,45,5,15,18,0.0,-3.1,14.4,11.3,",
    "Back-to-back turns,,365,gybe,completed,starboard,12.0,8.00,8.00,90,5,10,0,,,,,too close to another turn",
    "Back-to-back turns,,375,gybe,completed,port,12.0,8.00,4.00,90,0,10,18,,,,,too close to another turn",
    "Other turns with no loss figure,,0,tack,completed,starboard,12.0,8.00,4.00,90,0,10,18,,,,,no steady sailing before it",
  ]
  with_tool(() => {
    write_file("practice.csv", practice())

    expect run_command("practice.csv --csv") == CommandResult { stdout: expected.join("\n") + "\n" }
  })
}

test "the bands can be narrower" with scenarios {
  with_tool(() => {
    write_file("practice.csv", practice())

    expect run_command("practice.csv --band 2").stdout.contains("Tacks in 12 to 14 knots")
    expect run_command("practice.csv --band 0").exit_code == 2
  })
}

test "a wind shift and a bear-away through north are no turns" with scenarios {
  with_tool(() => {
    var shift = Boat { heading: 45.0, speed: 6.0, wind: 90.0 }
    shift.sail(30)
    shift.sail(6, shift: -90.0)
    shift.sail(30)
    save("shift.csv", shift)

    var north = Boat { heading: 345.0, speed: 6.0, wind: 300.0, now: Moment.from_seconds(1000) }
    north.sail(30)
    north.sail(8, turn: 55.0, gain: 1.0)
    north.sail(30)
    save("north.csv", north)

    expect run_command("shift.csv north.csv")
      == CommandResult { stdout: "0 turns in 69 samples from 2 logs\n" }
  })
}

test "an export with short names and wind angles is read as the clocks go back" with scenarios {
  clocks_change = time.parse("2027-04-04T03:00:00+13:00") else panic("a time")
  var boat = after_a_tack(start: clocks_change.seconds() - 36)
  boat.sail(27)
  boat.thin(2)

  var input = "TWS,Heel,TWA,BSP,Hdg,Timestamp\n"
  for sample in boat.log {
    offset = if sample.time < clocks_change { 13 } else { 12 }
    stamp = time.format(sample.time + 1h * offset).replace(".000Z", "+{offset}:00")
    heading = sample.heading / degree
    input += "12,18,{90 - heading},{sample.speed},{heading},{stamp}\n"
  }

  expected = [
    "Tacks in 10 to 15 knots,1,2027-04-04T02:59:54+13:00,tack,completed,starboard,12.0,6.00,3.00,90,6,10,10,0.0,1.2,5.4,6.6,",
  ]
  with_tool(() => expect_rows("-", expected, input))
}

test "a patchy log is ranked by its speed column, though bsp comes first" with scenarios {
  var boat = after_a_tack(start: 0)
  boat.sail(40)
  boat.sail(10, turn: -90.0, gain: -2.0)
  boat.sail(10, gain: 2.0)
  boat.sail(27)
  boat.thin(2)

  var input = "time,heading,bsp,speed,wind_direction,wind_speed\n"
  for sample in boat.log {
    second = sample.time.seconds()
    heading = if second == 10 { "" } else { "{sample.heading / degree}" }
    speed = if second == 44 { "NaN" } else { "{sample.speed}" }
    wind_speed = if second < 56 { "9.94" } else { "9.95" }
    input += "{second},{heading},9,{speed},90,{wind_speed}\n"
    if second == 20 { input += "20,45,9,1,90,9.94\n" }
  }

  expected = [
    "Tacks in 5 to 10 knots,1,30,tack,completed,starboard,9.9,6.00,3.00,90,6,10,10,0.0,1.2,5.4,6.6,",
    "Tacks in 10 to 15 knots,1,90,tack,completed,port,10.0,6.00,4.00,90,6,10,10,0.0,-1.1,3.6,2.5,",
  ]
  warnings = """
    tack-cost: rows left out for a missing reading: 2
    tack-cost: rows left out for a repeated time: 1

    """
  with_tool(() => expect_rows("-", expected, input, warnings))
}

test "what's missing from a log is reported" with scenarios {
  with_tool(() => {
    expect run_command("-", input: log_header) == CommandResult { stdout: "0 turns in 0 samples\n" }
    expect run_command(
      "-",
      input: log_header + "0,1,7,0,9\n0,1,7,0,9\n1,,7,0,9\n2,180,7,0,9\n3,359,7,0,9\n9,1,7,0,9\n",
    )
      == CommandResult {
        stdout: "0 turns in 3 samples\n",
        stderr: """
          tack-cost: rows left out for a missing reading: 1
          tack-cost: rows left out for a repeated time: 1
          tack-cost: rows left out for a spike in the heading: 1
          tack-cost: gaps in the log, where no turn can be seen: 1

          """,
      }
  })
}

test "a log that's damaged or missing is refused" with scenarios {
  with_tool(() => {
    expect run_command("-", input: log_header + "0,1,fast,0,9\n") == CommandResult {
      exit_code: 1,
      stderr: "tack-cost: line 2: speed should be knots from 0 to 200\n",
    }

    expect run_command("x")
      == CommandResult { exit_code: 2, stderr: "tack-cost: \"x\": no such file or folder\n" }
  })
}

test "a log is refused for one speed astern" with scenarios {
  input = log_header + "0,90,0.1,90,12\n1,90,0,90,12\n2,90,-0.1,90,12\n"
  with_tool(() => {
    expect run_command("-", input: input) == CommandResult {
      exit_code: 1,
      stderr: "tack-cost: line 4: speed should be knots from 0 to 200\n",
    }
  })
}
