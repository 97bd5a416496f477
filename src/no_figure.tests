// Runs the real main on turns that get no loss figure, or only just keep it.
import server/scenarios { CommandResult, run_command }
import ./boat { Boat, after_a_tack }
import ./commands { expect_rows, list_legend, save, with_tool }

test "a tack gets no figure if the wind shifts 20° just after its recovery" with scenarios {
  var boat = Boat {}
  boat.sail(30)
  boat.maneuver(90.0)
  boat.sail(1, shift: each(20.0, -20.0))
  boat.sail(31)

  expected = """
    1 turn in 92 samples

    Other turns with no loss figure
    Turn  Time  From       Wind  Speed  Lowest  Angle  Entry  Turning  Recovery  Loss
    tack  30    starboard  12.0   8.00    4.00    90°     5s      10s       18s     -  the wind shifted

    {list_legend}
    """
  with_tool(() => {
    expect run_command("-", input: boat.csv()) == CommandResult { stdout: expected }
  })
}

test "a gybe gets no figure if the wind shifts 10.1° across north" with scenarios {
  var boat = Boat { heading: 145.0 }
  boat.sail(30)
  boat.sail(10, turn: 60.0, gain: -2.0, shift: -10.1)
  boat.sail(15, gain: 2.0)
  boat.sail(31)

  expected = [
    "Other turns with no loss figure,,30,gybe,completed,port,12.0,8.00,6.00,60,5,10,12,,,,,the wind shifted",
  ]
  with_tool(() => expect_rows("-", expected, input: boat.csv()))
}

test "a tack is still ranked if the wind shifts exactly 10°" with scenarios {
  var boat = Boat { heading: 310.0, wind: 355.0 }
  boat.sail(30)
  boat.sail(10, turn: 100.0, gain: -4.0, shift: 10.0)
  boat.sail(20, gain: 4.0)
  boat.sail(31)

  expected = [
    "Tacks in 10 to 15 knots,1,30,tack,completed,starboard,12.0,8.00,4.00,100,5,10,18,0.0,-0.6,13.1,12.5,",
  ]
  with_tool(() => expect_rows("-", expected, input: boat.csv()))
}

test "an aborted or stalled tack stays with the aborted turns if the wind shifts" with scenarios {
  (back, outcome, seconds) = each((-45.0, "aborted", 10), (0.0, "stalled", 5))
  var boat = Boat {}
  boat.sail(30)
  boat.sail(5, turn: 45.0, shift: 12.0)
  boat.sail(5, turn: back)
  boat.sail(90)

  expected = [
    "Aborted turns,,30,tack,{outcome},starboard,12.0,8.00,8.00,45,5,{seconds},0,,,,,the wind shifted",
  ]
  with_tool(() => expect_rows("-", expected, input: boat.csv()))
}

test "a tack from 70° off the wind has a figure, but not one from 71° or in a circle"
    with scenarios {
  expected = """
    4 turns in 124 samples from 3 logs

    Tacks in 10 to 15 knots, median loss -13.5m
    #  Log         Time  From       Wind  Speed  Lowest  Angle      Entry     Turning    Recovery    Loss
    1  from70.csv  30    starboard  12.0   6.00    3.00   115°  6s   0.0m  10s  -7.6m  10s  -5.9m  -13.5m

    Back-to-back turns
    Turn  Log         Time  From       Wind  Speed  Lowest  Angle  Entry  Turning  Recovery  Loss
    tack  circle.csv  2030  starboard  12.0   6.00    4.75   150°     6s      10s        0s     -
    gybe  circle.csv  2040  port       12.0   5.66    3.25   180°     0s      12s        0s     -

    Other turns with no loss figure
    Turn  Log         Time  From       Wind  Speed  Lowest  Angle  Entry  Turning  Recovery  Loss
    tack  from71.csv  1030  starboard  12.0   6.00    3.00   116°     6s      10s       10s     -  began on a reach

    {list_legend}
    """
  with_tool(() => {
    for (name, start, heading) in [("from70.csv", 0, 20.0), ("from71.csv", 1000, 19.0)] {
      var boat = after_a_tack(start, heading: heading)
      boat.sail(26)
      save(name, boat)
    }

    var circle = Boat { heading: 45.0, speed: 6.0, wind: 90.0, now: Moment.from_seconds(2000) }
    circle.sail(30)
    circle.sail(24, turn: 360.0, gain: -3.0)
    circle.sail(10, gain: 3.0)
    circle.sail(26)
    save("circle.csv", circle)

    expect run_command("from70.csv from71.csv circle.csv") == CommandResult { stdout: expected }
  })
}

test "the log's end or a gap is only the reason if the boat hadn't settled by then" with scenarios {
  expected = [
    "Tacks in 10 to 15 knots,1,gap.csv,2116,tack,completed,port,12.0,5.00,3.00,90,6,10,10,0.0,-0.2,3.7,3.5,",
    "Other turns with no loss figure,,settled.csv,30,tack,completed,starboard,12.0,6.00,3.00,90,6,10,8,,,,,speed not regained",
    "Other turns with no loss figure,,early.csv,1030,tack,completed,starboard,12.0,6.00,3.00,90,6,10,20,,,,,the log breaks off",
    "Other turns with no loss figure,,gap.csv,2030,tack,completed,starboard,12.0,6.00,3.00,90,6,10,8,,,,,speed not regained",
  ]
  with_tool(() => {
    for (name, start, seconds) in [("settled.csv", 0, 30), ("early.csv", 1000, 10)] {
      var boat = after_a_tack(start, speed: 5.0)
      boat.sail(seconds)
      save(name, boat)
    }

    var gap = after_a_tack(2000, speed: 5.0)
    gap.sail(31)
    gap.now += 5s
    gap.sail(30)
    gap.sail(10, turn: -90.0, gain: -2.0)
    gap.sail(10, gain: 2.0)
    gap.sail(26)
    save("gap.csv", gap)

    warning = "tack-cost: gap.csv: gaps in the log, where no turn can be seen: 1\n"
    expect_rows("settled.csv early.csv gap.csv", expected, warnings: warning)
  })
}
