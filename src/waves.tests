// Runs the real main on boats that yaw.
import server/scenarios { CommandResult, run_command, write_file }
import ./boat { Boat }
import ./main as tool

const legend = """
  Wind, Speed (beforehand) and Lowest are in knots. Each phase shows how long it took and what it
  lost. A loss is meters upwind for a tack and downwind for a gybe, and a negative one is a gain.

  """

fn with_tool(scene: fn()) { scenarios.run(tool.main, autostart: false, scene) }

test "a wind shift in waves is no gybe, but a narrow gybe is" with scenarios {
  expected = """
    1 turn in 280 samples from 2 logs

    Gybes in 10 to 15 knots, median loss 7.3m
    #  Log         Time  From  Wind  Speed  Lowest  Angle      Entry    Turning   Recovery  Loss
    1  narrow.csv  1030  port  12.0   8.00    6.00    30°  5s   0.0m  6s   2.5m  8s   4.8m  7.3m

    {legend}
    """
  with_tool(() => {
    var shift = Boat { heading: 172.0 }
    for at in 0..203 {
      if at == 100 { shift.wind = -10.0 }
      shift.sail(1, turn: [9.0, -9.0, -9.0, 9.0][at % 4])
    }

    write_file("shift.csv", shift.csv())

    var narrow = Boat { heading: 165.0, now: Moment.from_seconds(1000) }
    narrow.sail(30)
    narrow.sail(6, turn: 30.0, gain: -2.0)
    narrow.sail(10, gain: 2.0)
    narrow.sail(31)
    write_file("narrow.csv", narrow.csv())

    expect run_command("shift.csv narrow.csv") == CommandResult { stdout: expected }
  })
}
