// Runs the real main with `--recovery`.
import server/scenarios { CommandResult, run_command }
import ./boat { Boat, after_a_tack }
import ./commands { comparison_legend, expect_rows, list_legend, save, with_tool }

// The second tack comes out 15° low, and so has its speed back early.
fn day() -> Boat {
  var boat = Boat { speed: 6.0 }
  boat.sail(30)
  boat.maneuver(90.0, dip: 3.0)
  boat.sail(60)
  boat.sail(10, turn: -105.0, gain: -2.0)
  boat.sail(6, gain: 2.0)
  boat.sail(14, gain: 0.4)
  boat.sail(20, turn: 15.0, gain: -0.4)
  boat.sail(26)
  boat
}

// Loses 2 knots in a tack, gets `regain` back in 10 seconds, and sails on for `seconds`.
fn tack(start: Int, seconds: Int, regain: F64 = 2.0) -> Boat {
  var boat = Boat { speed: 6.0, now: Moment.from_seconds(start) }
  boat.sail(30)
  boat.sail(10, turn: 90.0, gain: -2.0)
  boat.sail(10, gain: regain)
  boat.sail(seconds)
  boat
}

test "a tack that comes out low is charged for it over 40 seconds" with scenarios {
  expected = """
    2 turns in 197 samples

    Tacks in 10 to 15 knots, median loss 15.0m
    #  Time  From       Wind  Speed  Lowest  Angle      Entry     Turning    Recovery   Loss
    1  30    starboard  12.0   6.00    3.00    90°  5s   0.0m  10s   1.0m  40s  10.9m  11.9m
    2  120   port       12.0   6.00    4.00   105°  5s   0.0m  10s  -0.4m  40s  18.6m  18.2m

    {list_legend}
    """
  with_tool(() => {
    save("day.csv", day(), interval: 1)

    expect run_command("--recovery 40 day.csv") == CommandResult { stdout: expected }
  })
}

test "with 0 seconds, or no option, the low tack ranks first" with scenarios {
  expected = [
    "Tacks in 10 to 15 knots,1,120,tack,completed,port,12.0,6.00,4.00,105,6,10,6,0.0,-0.2,5.4,5.2,",
    "Tacks in 10 to 15 knots,2,30,tack,completed,starboard,12.0,6.00,3.00,90,6,10,18,0.0,1.2,10.8,12.0,",
  ]
  with_tool(() => {
    save("day.csv", day())

    expect_rows(each("--recovery 0 day.csv", "day.csv"), expected)
  })
}

test "a comparison has the longer recovery, and one that was long enough as it was" with scenarios {
  expected = """
    2 turns in 99 samples

    Tacks in 12 to 14 knots
    Group      Turns  Wind  Entry  Turning  Recovery   Loss  Low  High  Verdict
    port           1  12.0   0.0m    -0.2m     11.4m  11.2m    -     -  too few turns
    starboard      1  12.0   0.0m     1.2m     10.8m  12.0m    -     -  too few turns

    {comparison_legend}
    """
  with_tool(() => {
    save("day.csv", day())

    expect run_command("--recovery 15 --band 2 --by side day.csv")
      == CommandResult { stdout: expected }
  })
}

test "a gybe and an aborted tack run on to the first sample that's late enough" with scenarios {
  expected = [
    "Gybes in 10 to 15 knots,1,run.csv,32,gybe,completed,port,12.0,8.00,6.00,80,8,12,32,0.0,1.4,13.9,15.3,",
    "Aborted turns,,abort.csv,30,tack,aborted,starboard,12.0,6.00,4.00,40,6,12,30,0.0,1.0,11.8,12.8,",
  ]
  with_tool(() => {
    var run = Boat { heading: 145.0 }
    run.sail(32)
    run.sail(12, turn: 80.0, gain: -2.0)
    run.sail(8, gain: 2.0)
    run.sail(12)
    run.sail(8, turn: -10.0)
    run.sail(32)
    save("run.csv", run, interval: 4)

    var abort = Boat { speed: 6.0 }
    abort.sail(30)
    abort.sail(6, turn: 40.0, gain: -1.5)
    abort.sail(6, turn: -50.0, gain: -0.5)
    abort.sail(8, gain: 2.0)
    abort.sail(10)
    abort.sail(10, turn: 10.0)
    abort.sail(40)
    save("abort.csv", abort)

    expect_rows("--recovery 30 run.csv abort.csv", expected)
  })
}

test "a mark or the log's end in the added time leaves no figure" with scenarios {
  expected = """
    3 turns in 137 samples from 3 logs

    Tacks in 10 to 15 knots, median loss 2.5m
    #  Log        Time  From       Wind  Speed  Lowest  Angle      Entry     Turning    Recovery  Loss
    1  exact.csv  430   starboard  12.0   6.00    4.00    90°  6s   0.0m  10s  -1.1m  40s   3.6m  2.5m

    Other turns with no loss figure
    Turn  Log        Time  From       Wind  Speed  Lowest  Angle  Entry  Turning  Recovery  Loss
    tack  mark.csv   30    starboard  12.0   6.00    4.00    90°     6s      10s       32s     -  went on to another leg
    tack  short.csv  230   starboard  12.0   6.00    4.00    90°     6s      10s       38s     -  the log breaks off

    {list_legend}
    """
  with_tool(() => {
    var mark = tack(start: 0, seconds: 10)
    mark.sail(20, turn: 80.0, gain: 1.0)
    mark.sail(30)
    save("mark.csv", mark)
    save("short.csv", tack(start: 200, seconds: 28))
    save("exact.csv", tack(start: 400, seconds: 30))

    expect run_command("--recovery 40 mark.csv short.csv exact.csv")
      == CommandResult { stdout: expected }
  })
}

test "Lowest and the wind after use the new end, and a lull gets no added time" with scenarios {
  expected = [
    "Tacks in 10 to 15 knots,1,sag.csv,30,tack,completed,starboard,12.0,6.00,3.50,90,6,10,40,0.0,-1.1,15.0,13.9,",
    "Other turns with no loss figure,,shift.csv,230,tack,completed,starboard,12.0,6.00,4.00,90,6,10,40,,,,,the wind shifted",
    "Other turns with no loss figure,,lull.csv,430,tack,completed,starboard,12.0,6.00,4.00,90,6,10,6,,,,,speed not regained",
  ]
  with_tool(() => {
    var sag = tack(start: 0, seconds: 10)
    sag.sail(10, gain: -2.5)
    sag.sail(20, gain: 2.5)
    sag.sail(20)
    save("sag.csv", sag)

    var shift = tack(start: 200, seconds: 20)
    shift.sail(10, shift: -12.0)
    shift.sail(30)
    save("shift.csv", shift)
    save("lull.csv", tack(start: 400, seconds: 100, regain: 1.0))

    expect_rows("--recovery 40 sag.csv shift.csv lull.csv", expected)
  })
}

test "a tack in the added time makes both back to back" with scenarios {
  with_tool(() => {
    save("day.csv", day())

    expect_rows("--recovery 90 day.csv", [
      "Back-to-back turns,,30,tack,completed,starboard,12.0,6.00,3.00,90,6,10,80,,,,,too close to another turn",
      "Back-to-back turns,,120,tack,completed,port,12.0,6.00,4.00,105,0,10,66,,,,,too close to another turn",
    ])
  })
}

test "a gybe just after a mark only cuts off a tack that hadn't its speed back" with scenarios {
  expected = [
    "Back-to-back turns,,back.csv,112,gybe,completed,port,12.0,6.00,4.00,130,0,10,40,,,,,too close to another turn",
    "Back-to-back turns,,slow.csv,1030,tack,completed,starboard,12.0,6.00,3.00,90,6,10,66,,,,,too close to another turn",
    "Back-to-back turns,,slow.csv,1112,gybe,completed,port,12.0,5.00,4.00,130,6,10,40,,,,,too close to another turn",
    "Other turns with no loss figure,,back.csv,30,tack,completed,starboard,12.0,6.00,3.00,90,6,10,72,,,,,went on to another leg",
  ]
  with_tool(() => {
    for (name, start, speed) in [("back.csv", 0, 6.0), ("slow.csv", 1000, 5.0)] {
      var boat = after_a_tack(start, speed)
      boat.sail(10)
      boat.sail(52, turn: 46.8)
      boat.sail(10, turn: 130.0, gain: 4.0 - speed)
      boat.sail(10, gain: 3.0)
      boat.sail(30)
      save(name, boat)
    }

    expect_rows("--recovery 90 back.csv slow.csv", expected)
  })
}

test "anything but a whole number from 0 to 90 is a wrong option" with scenarios {
  seconds = each("91", "-1", "1.5", "40s", "long", "''", "", "99999999999999999999")
  with_tool(() => {
    save("day.csv", tack(start: 0, seconds: 30))
    run = run_command("day.csv --recovery {seconds}")

    expect run.exit_code == 2 and run.stdout == "" and run.stderr.contains("--recovery")
  })
}
