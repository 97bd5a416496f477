// Runs the real main on turns that get no loss figure, or only just keep it.
import server/scenarios { CommandResult, run_command }
import ./boat { Boat }
import ./commands { expect_rows, list_legend, with_tool }

test "a tack gets no figure if the wind shifts 20° just after its recovery" with scenarios {
  var boat = Boat {}
  boat.sail(30)
  boat.maneuver(90.0)
  boat.sail(1, shift: each(20.0, -20.0))
  boat.sail(31)

  expected = """
    1 turn in 92 samples

    Other turns with no loss figure
    Turn  Time  From       Wind  Speed  Lowest  Angle  Entry  Turning  Recovery  Loss
    tack  30    starboard  12.0   8.00    4.00    90°     5s      10s       18s     -  the wind shifted

    {list_legend}
    """
  with_tool(() => {
    expect run_command("-", input: boat.csv()) == CommandResult { stdout: expected }
  })
}

test "a gybe gets no figure if the wind shifts 10.1° across north" with scenarios {
  var boat = Boat { heading: 145.0 }
  boat.sail(30)
  boat.sail(10, turn: 60.0, gain: -2.0, shift: -10.1)
  boat.sail(15, gain: 2.0)
  boat.sail(31)

  expected = [
    "Other turns with no loss figure,,30,gybe,completed,port,12.0,8.00,6.00,60,5,10,12,,,,,the wind shifted",
  ]
  with_tool(() => expect_rows("-", expected, input: boat.csv()))
}

test "a tack is still ranked if the wind shifts exactly 10°" with scenarios {
  var boat = Boat { heading: 310.0, wind: 355.0 }
  boat.sail(30)
  boat.sail(10, turn: 100.0, gain: -4.0, shift: 10.0)
  boat.sail(20, gain: 4.0)
  boat.sail(31)

  expected = [
    "Tacks in 10 to 15 knots,1,30,tack,completed,starboard,12.0,8.00,4.00,100,5,10,18,0.0,-0.6,13.1,12.5,",
  ]
  with_tool(() => expect_rows("-", expected, input: boat.csv()))
}

test "an aborted or stalled tack stays with the aborted turns if the wind shifts" with scenarios {
  (back, outcome, seconds) = each((-45.0, "aborted", 10), (0.0, "stalled", 5))
  var boat = Boat {}
  boat.sail(30)
  boat.sail(5, turn: 45.0, shift: 12.0)
  boat.sail(5, turn: back)
  boat.sail(90)

  expected = [
    "Aborted turns,,30,tack,{outcome},starboard,12.0,8.00,8.00,45,5,{seconds},0,,,,,the wind shifted",
  ]
  with_tool(() => expect_rows("-", expected, input: boat.csv()))
}
